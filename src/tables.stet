// The CSV files that describe a performance. Lengths in them are in millimeters.
import csv
import ./motor { Track }
import ./performance
import ./plan { Show }
import ./units { exact_mm, mm }

fn row(cells: [Text]) -> Text {
  var line = ""
  csv.add_exact_row(edit line, cells, ',', :lf)
  line
}

// For each tick and motor, the steps to take since the tick before, and where they leave it.
pub fn winches<E>(show: Show, tracks: [Track], add: fn([u8]) fails E) {
  var header: List<Text> = ["tick", "bar_steps", "bar_mm"]
  for winch in show.figure.winches { header.extend(["{winch.name}_steps", "{winch.name}_mm"]) }
  add(row(header))
  for tick in 0..=show.script.last_tick {
    var line = "{tick}"
    for track in tracks {
      line.add(",{track.steps(tick)},{exact_mm(track.grains(tick))}")
    }

    add("{line}\n")
  }
}

// For each tick, where each joint is, and how much longer each string is than it needs to be.
pub fn frames<E>(show: Show, tracks: [Track], add: fn([u8]) fails E) {
  shape = show.figure
  var header: List<Text> = ["tick"]
  for joint in shape.joints { header.extend(["{joint.name}_x", "{joint.name}_y"]) }
  for winch in shape.winches { header.push("{winch.name}_slack") }
  add(row(header))
  performance.act(show, tracks, (tick, puppet) => {
    var line = "{tick}"
    for joint in 0..shape.joints.size {
      line.add(",{mm(puppet.place(joint).x)},{mm(puppet.place(joint).y)}")
    }

    for winch in 0..shape.winches.size { line.add(",{mm(puppet.slack(winch))}") }
    add("{line}\n")
  })
}

// For each mark of each strike, where the joint should have been, and where it was.
pub fn errors<E>(show: Show, tracks: [Track], add: fn([u8]) fails E) {
  add("first_tick,last_tick,pose,joint,wanted_x,wanted_y,reached_x,reached_y,error\n")
  for index, misses in performance.misses(show, tracks) {
    strike = show.script.strikes[index]
    for at, miss in misses {
      mark = strike.marks[at]
      add(row([
        "{strike.first}",
        "{strike.last}",
        strike.pose,
        show.figure.joints[mark.joint].name,
        mm(mark.place.x),
        mm(mark.place.y),
        mm(miss.reached.x),
        mm(miss.reached.y),
        mm(miss.distance()),
      ]))
    }
  }
}

pub fn cues<E>(show: Show, add: fn([u8]) fails E) {
  add("tick,seconds,word,gloss\n")
  for cue in show.script.cues {
    add(row(["{cue.tick}", units.seconds(cue.tick), cue.word, cue.gloss]))
  }
}
