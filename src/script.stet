// A storyteller's timed poses and words, as read from a script file.
import ./figure { Figure }
import ./lines { Line, Mistake }
import ./units { Offset, Point, ticks_per_second }

const max_tick = 24 * 60 * 60 * ticks_per_second

// The show goes on for this long after its last pose or word.
const closing_ticks = ticks_per_second

// Where a pose wants one joint to be.
pub data Mark { joint: Size, place: Point }

pub data Shift { x: Offset = 0, y: Offset = 0 }

// A pose that's held from tick `first` to tick `last`. Its marks have already been shifted.
pub data Strike { pose: Text, first: Size, last: Size, shift: Shift, marks: List<Mark> }

pub data Cue { tick: Size, word: Text, gloss: Text }

pub type Script {
  pub readonly strikes: List<Strike>,
  pub readonly cues: List<Cue>,
  pub readonly last_tick: Size,
}
  // Both lists are in order of time. No two strikes share a tick, and nor do two cues.
  claim are_apart(@strikes)
  claim every index in 1..@cues.size { @cues[index - 1].tick < @cues[index].tick }
  // The show lasts for all of them.
  claim every strike in @strikes { strike.first <= strike.last <= @last_tick }
  claim every cue in @cues { cue.tick <= @last_tick }
  claim @last_tick >= closing_ticks

// A name is never repeated, and can be that of a folder.
pub data Clip { name: Text, script: Script }

// What a script file holds. Its clips are in the order that they're written.
pub type Contents = show(Script) | clips(List<Clip>)

pub spec fn are_apart(strikes: [Strike]) -> Bool {
  every later in 0..strikes.size {
    every earlier in 0..later { strikes[earlier].last < strikes[later].first }
  }
}

pub fn Strike.ticks(self) -> Int { @last - @first + 1 }

pub fn Shift.apply(self, place: Point) -> Point { Point { x: place.x + @x, y: place.y + @y } }

// The poses that have been read so far, and the events since the latest `clip` line. Each strike
// and cue has its line's number.
type Parser {
  poses: Map<Text, List<Mark>>,
  open_pose: Text? = none,  // the pose that a `put` adds to
  strikes: List<(Size, Strike)> = [],
  cues: List<(Size, Cue)> = [],
}
  claim every entry in @strikes { entry.1.first <= entry.1.last }
  // No later line changes or drops a cue.
  claim every method { (old @cues).is_prefix_of(@cues) }

// A `clip` line.
data Heading { name: Text, line_number: Size }

pub fn parse(text: Str, shape: Figure) -> Contents {
  as_drawn =
    List.filled_by(shape.joints.size, joint => Mark { joint, place: shape.joints[joint].place })
  var parser = Parser { poses: Map.of_pairs([("rest", as_drawn)]) }
  var clips = List<Clip>(), names = Set<Text>(), open_clip: Heading? = none
  lines.each_line(text, (edit line) => {
    if line.accept("clip") {
      if open_clip is some(heading) {
        clips.push(parser.finish_clip(heading))
      } else if parser.first_event_line() is some(line_number) {
        fail Mistake { line_number, message: "in a script with clips, an at has to follow a clip" }
      }

      open_clip = read_heading(edit line, edit names)
      parser = Parser { poses: replace(edit parser.poses, Map()) }
    } else if line.accept("pose") {
      parser.read_pose(edit line)
    } else if line.accept("put") {
      parser.read_mark(edit line, shape)
    } else if line.accept("at") {
      parser.read_event(edit line)
    } else {
      fail line.expected("clip, pose, put or at")
    }
  })

  heading = open_clip else return :show(parser.finish())
  clips.push(parser.finish_clip(heading))
  :clips(clips)
}

// Reads "NAME", and adds it to `names`.
fn read_heading(edit line: Line, edit names: Set<Text>) -> Heading {
  name = line.word("the clip's name")
  if name.bytes.any(byte => byte is '/' | '\\' | '.') {
    fail line.mistake("a clip's name can't have a slash, a backslash or a dot")
  }

  if names.has(name) { fail line.mistake("\"{name}\" is already a clip") }
  names.add(name)
  Heading { name, line_number: line.number }
}

fn Parser.first_event_line(self) -> Size? {
  (@strikes.map(entry => entry.0) + @cues.map(entry => entry.0)).min()
}

fn Parser.finish_clip(self, heading: Heading) -> Clip {
  Heading { name, line_number } = heading
  if @strikes.is_empty() {
    fail Mistake { line_number, message: "a clip has to strike at least one pose" }
  }

  Clip { name, script: @finish() }
}

fn Parser.finish(self) -> Script {
  // The script has each cue that was read, just as it was read, and no others.
  claim if succeeds { is_permutation(result.cues, @cues.map(entry => entry.1)) }

  strikes = strikes_in_order(@strikes)
  cues = cues_in_order(@cues)
  finale = strikes.last()
    else fail Mistake { line_number: none, message: "a script has to strike at least one pose" }

  last_event = max(finale.last, cues.last()?.tick else 0)
  Script { strikes, cues, last_tick: last_event + closing_ticks }
}

fn Parser.read_pose(edit self, edit line: Line) {
  name = line.word("the pose's name")
  if @poses.has(name) { fail line.mistake("\"{name}\" is already a pose") }
  @poses[name] = []
  @open_pose = name
}

fn Parser.read_mark(edit self, edit line: Line, shape: Figure) {
  name = @open_pose else fail line.mistake("a put has to follow a pose or another put")
  edit marks = @poses.get(name) else panic("the open pose has been added")
  joint = figure.read_joint_name(edit line, shape.joints)
  if marks.any(mark => mark.joint == joint) {
    fail line.mistake("this pose has already put \"{shape.joints[joint].name}\" somewhere")
  }

  marks.push(Mark { joint, place: figure.read_place(edit line) })
}

fn Parser.read_event(edit self, edit line: Line) {
  // A cue's tick is the number that its line gives.
  claim before read_cue(_, tick) { last Line.whole_number returned number and number == tick }
  claim every read_cue(_, _) returned cue { @cues == old @cues + [(line.number, cue)] }

  @open_pose = none
  tick = line.whole_number(0, max_tick)
  if line.accept("say") {
    @cues.push((line.number, read_cue(edit line, tick)))
  } else if line.accept("strike") {
    @strikes.push((line.number, @read_strike(edit line, tick)))
  } else {
    fail line.expected("say or strike")
  }
}

// Reads "WORD [GLOSS]".
fn read_cue(edit line: Line, tick: Size) -> Cue {
  claim if succeeds { result.tick == tick }

  word = line.word("a word")
  Cue { tick, word, gloss: line.remainder() }
}

// Reads "POSE [until TICK] [shift X Y]".
fn Parser.read_strike(self, edit line: Line, first: Size) -> Strike {
  pose = line.word("a pose's name")
  marks = @poses.get(pose) else fail line.mistake("no pose above is named \"{pose}\"")
  if marks.is_empty() { fail line.mistake("\"{pose}\" puts no joint anywhere") }

  last = if line.accept("until") { line.whole_number(first, max_tick) } else { first }
  var shift = Shift {}
  if line.accept("shift") {
    shift.x = line.offset()
    shift.y = line.offset()
  }

  shifted = marks.map(mark => Mark { ..mark, place: shift.apply(mark.place) })
  Strike { pose, first, last, shift, marks: shifted }
}

fn strikes_in_order(numbered: [(Size, Strike)]) -> List<Strike> {
  proved require every entry in numbered { entry.1.first <= entry.1.last }
  claim if succeeds {
    are_apart(result) and every strike in result { strike.first <= strike.last }
  }

  var strikes = List<Strike>()
  for (line_number, strike) in numbered.sorted_by(entry => entry.1.first) {
    invariant are_apart(strikes) and every done in strikes { done.first <= done.last }

    if strikes.last() is some(earlier) and earlier.last >= strike.first {
      fail Mistake { line_number, message: "\"{earlier.pose}\" is held at tick {strike.first}" }
    }

    strikes.push(strike)
  }

  strikes
}

fn cues_in_order(numbered: [(Size, Cue)]) -> List<Cue> {
  // No cue is lost, added or moved to another tick.
  claim if succeeds { is_permutation(result, numbered.map(entry => entry.1)) }
  claim if succeeds {
    every later in 0..result.size {
      every earlier in 0..later { result[earlier].tick < result[later].tick }
    }
  }

  var cues = List<Cue>()
  sorted = numbered.sorted_by(entry => entry.1.tick)
  for index, (line_number, cue) in sorted {
    invariant cues == sorted[..index].map(entry => entry.1)

    if cues.last() is some(earlier) and earlier.tick == cue.tick {
      fail Mistake { line_number, message: "\"{earlier.word}\" is said at tick {cue.tick}" }
    }

    cues.push(cue)
  }

  cues
}
