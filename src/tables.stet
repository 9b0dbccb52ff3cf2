// The CSV files that describe a performance. Lengths in them are in millimeters.
import csv
import ./clips { Rehearsed }
import ./commands { Commands }
import ./figure { Figure }
import ./motor { Track }
import ./measure { Miss }
import ./performance { Performance }
import ./script { Cue, Script, Strike }
import ./units { Point, add_exact_mm, add_mm, exact_mm_text, mm_text, seconds_text }
import ./written { Written }

fn row(cells: [Text]) -> Text {
  claim result.bytes == csv.format_row(cells, cells.size, ',') + ['\n']

  var line = ""
  csv.add_exact_row(edit line, cells, ',', :lf)
  line
}

pub fn winches_header(shape: Figure) -> Text {
  var header: List<Text> = ["tick", "bar_steps", "bar_mm"]
  for winch in shape.winches { header.extend(["{winch.name}_steps", "{winch.name}_mm"]) }
  row(header)
}

spec fn motor_cells(track: Track, tick: Int) -> List<u8> {
  grains = (track.motor.home + track.steps_by(tick)) * track.motor.rating.step
  [','] + signed_decimal(track.steps_at(tick)) + [','] + exact_mm_text(grains)
}

pub spec fn winches_line(tracks: [Track], tick: Int) -> List<u8> {
  signed_decimal(tick) + tracks.flat_map(track => motor_cells(track, tick)) + ['\n']
}

// For each tick and motor, the steps to take since the tick before, and where they leave it.
pub fn winches<E>(commands: Commands, add: fn([u8]) fails E) -> Written {
  claim if succeeds {
    result.bytes
      == winches_header(commands.stage.show.figure).bytes
        + range_list(0, commands.last_tick + 1)
          .flat_map(tick => winches_line(commands.tracks, tick))
  }

  tracks = commands.tracks
  var file = Written(), line = List<u8>()
  file.add(winches_header(commands.stage.show.figure), add)
  for tick in 0..commands.last_tick + 1 {
    line.clear()
    add_commands(edit line, tracks, tick)
    file.add(line, add)
  }

  file
}

pub fn add_commands(edit line: List<u8>, tracks: [Track], tick: Size) {
  claim line == old line + winches_line(tracks, tick)

  line.extend_number(tick, 10)
  spec start = line
  for index, track in tracks {
    invariant line == start + tracks[..index].flat_map(done => motor_cells(done, tick))

    line.push(',')
    line.extend_number(track.steps(tick), 10)
    line.push(',')
    add_exact_mm(edit line, track.grains(tick))
  }

  line.push('\n')
}

// For each tick, where each joint is, and how much longer each string is than it needs to be.
pub fn frames_header(shape: Figure) -> Text {
  var header: List<Text> = ["tick"]
  for joint in shape.joints { header.extend(["{joint.name}_x", "{joint.name}_y"]) }
  for winch in shape.winches { header.push("{winch.name}_slack") }
  row(header)
}

spec fn mm_cell(grains: Int) -> List<u8> { [','] + mm_text(grains) }

spec fn place_cells(place: Point) -> List<u8> { mm_cell(place.x) + mm_cell(place.y) }

pub spec fn frame_line(tick: Int, places: [Point], slacks: [Int]) -> List<u8> {
  opaque

  signed_decimal(tick)
    + places.flat_map(place => place_cells(place))
    + slacks.flat_map(slack => mm_cell(slack))
    + ['\n']
}

pub fn add_frame(edit lines: List<u8>, tick: Size, places: [Point], slacks: [Int]) {
  claim lines == old lines + frame_line(tick, places, slacks)

  lines.extend_number(tick, 10)
  spec before_places = lines
  for index, place in places {
    invariant lines == before_places + places[..index].flat_map(done => place_cells(done))

    add_place(edit lines, place)
  }

  spec before_slacks = lines
  for index, slack in slacks {
    invariant lines == before_slacks + slacks[..index].flat_map(done => mm_cell(done))

    add_cell(edit lines, slack)
  }

  lines.push('\n')
}

inline fn add_place(edit lines: List<u8>, place: Point) {
  claim lines == old lines + place_cells(place)

  add_cell(edit lines, place.x)
  add_cell(edit lines, place.y)
}

inline fn add_cell(edit lines: List<u8>, grains: Int) {
  claim lines == old lines + mm_cell(grains)

  lines.push(',')
  add_mm(edit lines, grains)
}

// Appends two names, in quotes where they need them.
fn add_names(edit line: List<u8>, first: Text, second: Text) {
  claim line == old line + names_text(first, second)

  line.extend(row([first, second]))
  _ = line.pop()  // the line's ending
}

spec fn names_text(first: Text, second: Text) -> List<u8> {
  csv.format_row([first, second], 2, ',')
}

const errors_header =
  "first_tick,last_tick,pose,joint,wanted_x,wanted_y,reached_x,reached_y,error\n"

spec fn error_line(shape: Figure, strike: Strike, at: Int, misses: [Miss]) -> List<u8> {
  mark = strike.marks.get(at) else return []
  miss = misses.get(at) else return []
  joint = shape.joints.get(mark.joint) else return []
  signed_decimal(strike.first)
    + [',']
    + signed_decimal(strike.last)
    + [',']
    + names_text(strike.pose, joint.name)
    + place_cells(mark.place)
    + place_cells(miss.reached)
    + mm_cell(max(miss.squared_distance, 0).isqrt())
    + ['\n']
}

spec fn error_lines(best: Performance, index: Int, marks: Int) -> List<u8> {
  show = best.stage.show
  strike = show.script.strikes.get(index) else return []
  misses = best.misses.get(index) else return []
  range_list(0, marks).flat_map(at => error_line(show.figure, strike, at, misses))
}

spec fn all_error_lines(best: Performance, strikes: Int) -> List<u8> {
  range_list(0, strikes)
    .flat_map(index => error_lines(best, index, best.misses.get(index)?.size else 0))
}

// For each mark of each strike, where the joint should have been, and where it was.
pub fn errors<E>(best: Performance, add: fn([u8]) fails E) -> Written {
  claim if succeeds {
    result.bytes == errors_header.bytes + all_error_lines(best, best.misses.size)
  }

  show = best.stage.show
  var file = Written()
  file.add(errors_header, add)
  for index, misses in best.misses {
    invariant file.bytes == errors_header.bytes + all_error_lines(best, index)

    spec earlier = file.bytes
    for at in 0..misses.size {
      invariant file.bytes == earlier + error_lines(best, index, at)

      file.add(error_row(show.figure, show.script.strikes[index], at, misses), add)
    }
  }

  file
}

fn error_row(shape: Figure, strike: Strike, at: Size, misses: [Miss]) -> List<u8> {
  claim result == error_line(shape, strike, at, misses)

  (mark, miss) = (strike.marks[at], misses[at])
  var line = List<u8>()
  line.extend_number(strike.first, 10)
  line.push(',')
  line.extend_number(strike.last, 10)
  line.push(',')
  add_names(edit line, strike.pose, shape.joints[mark.joint].name)
  add_place(edit line, mark.place)
  add_place(edit line, miss.reached)
  add_cell(edit line, miss.distance())
  line.push('\n')
  line
}

const cues_header = "tick,seconds,word,gloss\n"

spec fn cue_line(cue: Cue) -> List<u8> {
  signed_decimal(cue.tick)
    + [',']
    + seconds_text(cue.tick)
    + [',']
    + names_text(cue.word, cue.gloss)
    + ['\n']
}

pub fn cues<E>(story: Script, add: fn([u8]) fails E) -> Written {
  claim if succeeds {
    result.bytes == cues_header.bytes + story.cues.flat_map(cue => cue_line(cue))
  }

  var file = Written()
  file.add(cues_header, add)
  for cue in story.cues { file.add(cue_row(cue), add) }

  file
}

fn cue_row(cue: Cue) -> List<u8> {
  claim result == cue_line(cue)

  var line = List<u8>()
  line.extend("{cue.tick},{units.seconds(cue.tick)},")
  add_names(edit line, cue.word, cue.gloss)
  line.push('\n')
  line
}

pub const clips_header = "clip,last_tick,error,strain\n"

pub spec fn clip_line(done: Rehearsed) -> List<u8> {
  csv.format_row([done.clip.name], 1, ',')
    + [',']
    + signed_decimal(done.best.commands.last_tick)
    + mm_cell(done.best.error)
    + mm_cell(done.best.strain.amount)
    + ['\n']
}

pub fn clip_list<E>(all: [Rehearsed], add: fn([u8]) fails E) -> Written {
  claim if succeeds {
    result.bytes == clips_header.bytes + all.flat_map(done => clip_line(done))
  }

  var file = Written()
  file.add(clips_header, add)
  for done in all { file.add(clip_row(done), add) }

  file
}

pub fn clip_row(done: Rehearsed) -> List<u8> {
  claim result == clip_line(done)

  var line = row([done.clip.name]).into_bytes()
  _ = line.pop()  // the line's ending
  line.push(',')
  line.extend_number(done.best.last_tick(), 10)
  add_cell(edit line, done.best.error)
  add_cell(edit line, done.best.strain.amount)
  line.push('\n')
  line
}
