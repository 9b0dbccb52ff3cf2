// The CSV files that describe a performance. Lengths in them are in millimeters.
import csv
import ./figure { Figure }
import ./motor { Track }
import ./performance { Miss }
import ./plan { Show }
import ./units { Point, add_exact_mm, add_mm, mm }

fn row(cells: [Text]) -> Text {
  var line = ""
  csv.add_exact_row(edit line, cells, ',', :lf)
  line
}

// For each tick and motor, the steps to take since the tick before, and where they leave it.
pub fn winches<E>(show: Show, tracks: [Track], add: fn([u8]) fails E) {
  var header: List<Text> = ["tick", "bar_steps", "bar_mm"]
  for winch in show.figure.winches { header.extend(["{winch.name}_steps", "{winch.name}_mm"]) }
  add(row(header))
  var line = List<u8>()
  for tick in 0..=show.script.last_tick {
    line.clear()
    line.extend_number(tick, 10)
    for track in tracks {
      line.push(',')
      line.extend_number(track.steps(tick), 10)
      line.push(',')
      add_exact_mm(edit line, track.grains(tick))
    }

    line.push('\n')
    add(line)
  }
}

// For each tick, where each joint is, and how much longer each string is than it needs to be.
pub fn frames_header(shape: Figure) -> Text {
  var header: List<Text> = ["tick"]
  for joint in shape.joints { header.extend(["{joint.name}_x", "{joint.name}_y"]) }
  for winch in shape.winches { header.push("{winch.name}_slack") }
  row(header)
}

pub fn add_frame(edit lines: List<u8>, tick: Size, places: [Point], slacks: [Int]) {
  lines.extend_number(tick, 10)
  for place in places {
    add_cell(edit lines, place.x)
    add_cell(edit lines, place.y)
  }

  for slack in slacks { add_cell(edit lines, slack) }
  lines.push('\n')
}

inline fn add_cell(edit lines: List<u8>, grains: Int) {
  lines.push(',')
  add_mm(edit lines, grains)
}

// For each mark of each strike, where the joint should have been, and where it was.
pub fn errors<E>(show: Show, all_misses: [List<Miss>], add: fn([u8]) fails E) {
  add("first_tick,last_tick,pose,joint,wanted_x,wanted_y,reached_x,reached_y,error\n")
  for index, misses in all_misses {
    strike = show.script.strikes[index]
    for at, miss in misses {
      mark = strike.marks[at]
      add(row([
        "{strike.first}",
        "{strike.last}",
        strike.pose,
        show.figure.joints[mark.joint].name,
        mm(mark.place.x),
        mm(mark.place.y),
        mm(miss.reached.x),
        mm(miss.reached.y),
        mm(miss.distance()),
      ]))
    }
  }
}

pub fn cues<E>(show: Show, add: fn([u8]) fails E) {
  add("tick,seconds,word,gloss\n")
  for cue in show.script.cues {
    add(row(["{cue.tick}", units.seconds(cue.tick), cue.word, cue.gloss]))
  }
}
