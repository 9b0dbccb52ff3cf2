// The CSV files that describe a performance. Lengths in them are in millimeters.
import csv
import ./commands { Commands }
import ./figure { Figure }
import ./motor { Track }
import ./measure { Miss }
import ./plan { Show }
import ./units { Point, add_exact_mm, add_mm, exact_mm_text, mm, mm_text }
import ./written { Written }

fn row(cells: [Text]) -> Text {
  var line = ""
  csv.add_exact_row(edit line, cells, ',', :lf)
  line
}

fn winches_header(shape: Figure) -> Text {
  var header: List<Text> = ["tick", "bar_steps", "bar_mm"]
  for winch in shape.winches { header.extend(["{winch.name}_steps", "{winch.name}_mm"]) }
  row(header)
}

spec fn motor_cells(track: Track, tick: Int) -> List<u8> {
  grains = (track.motor.home + track.steps_by(tick)) * track.motor.rating.step
  [','] + signed_decimal(track.steps_at(tick)) + [','] + exact_mm_text(grains)
}

pub spec fn winches_line(tracks: [Track], tick: Int) -> List<u8> {
  signed_decimal(tick) + tracks.flat_map(track => motor_cells(track, tick)) + ['\n']
}

// For each tick and motor, the steps to take since the tick before, and where they leave it.
pub fn winches<E>(commands: Commands, add: fn([u8]) fails E) -> Written {
  claim if succeeds {
    result.bytes
      == winches_header(commands.stage.show.figure).bytes
        + range_list(0, commands.stage.show.script.last_tick + 1)
          .flat_map(tick => winches_line(commands.tracks, tick))
  }

  show = commands.stage.show
  tracks = commands.tracks
  var file = Written(), line = List<u8>()
  file.add(winches_header(show.figure), add)
  spec header = file.bytes
  for tick in 0..show.script.last_tick + 1 {
    invariant file.bytes
      == header + range_list(0, tick).flat_map(done => winches_line(tracks, done))

    line.clear()
    add_commands(edit line, tracks, tick)
    file.add(line, add)
  }

  file
}

fn add_commands(edit line: List<u8>, tracks: [Track], tick: Size) {
  claim line == old line + winches_line(tracks, tick)

  line.extend_number(tick, 10)
  spec start = line
  for index, track in tracks {
    invariant line == start + tracks[..index].flat_map(done => motor_cells(done, tick))

    line.push(',')
    line.extend_number(track.steps(tick), 10)
    line.push(',')
    add_exact_mm(edit line, track.grains(tick))
  }

  line.push('\n')
}

// For each tick, where each joint is, and how much longer each string is than it needs to be.
pub fn frames_header(shape: Figure) -> Text {
  var header: List<Text> = ["tick"]
  for joint in shape.joints { header.extend(["{joint.name}_x", "{joint.name}_y"]) }
  for winch in shape.winches { header.push("{winch.name}_slack") }
  row(header)
}

spec fn mm_cell(grains: Int) -> List<u8> { [','] + mm_text(grains) }

spec fn place_cells(place: Point) -> List<u8> { mm_cell(place.x) + mm_cell(place.y) }

pub spec fn frame_line(tick: Int, places: [Point], slacks: [Int]) -> List<u8> {
  opaque

  signed_decimal(tick)
    + places.flat_map(place => place_cells(place))
    + slacks.flat_map(slack => mm_cell(slack))
    + ['\n']
}

pub fn add_frame(edit lines: List<u8>, tick: Size, places: [Point], slacks: [Int]) {
  claim lines == old lines + frame_line(tick, places, slacks)

  lines.extend_number(tick, 10)
  spec before_places = lines
  for index, place in places {
    invariant lines == before_places + places[..index].flat_map(done => place_cells(done))

    add_cell(edit lines, place.x)
    add_cell(edit lines, place.y)
  }

  spec before_slacks = lines
  for index, slack in slacks {
    invariant lines == before_slacks + slacks[..index].flat_map(done => mm_cell(done))

    add_cell(edit lines, slack)
  }

  lines.push('\n')
}

inline fn add_cell(edit lines: List<u8>, grains: Int) {
  claim lines == old lines + mm_cell(grains)

  lines.push(',')
  add_mm(edit lines, grains)
}

// For each mark of each strike, where the joint should have been, and where it was.
pub fn errors<E>(show: Show, all_misses: [List<Miss>], add: fn([u8]) fails E) {
  add("first_tick,last_tick,pose,joint,wanted_x,wanted_y,reached_x,reached_y,error\n")
  for index, misses in all_misses {
    strike = show.script.strikes[index]
    for at, miss in misses {
      mark = strike.marks[at]
      add(row([
        "{strike.first}",
        "{strike.last}",
        strike.pose,
        show.figure.joints[mark.joint].name,
        mm(mark.place.x),
        mm(mark.place.y),
        mm(miss.reached.x),
        mm(miss.reached.y),
        mm(miss.distance()),
      ]))
    }
  }
}

pub fn cues<E>(show: Show, add: fn([u8]) fails E) {
  add("tick,seconds,word,gloss\n")
  for cue in show.script.cues {
    add(row(["{cue.tick}", units.seconds(cue.tick), cue.word, cue.gloss]))
  }
}
