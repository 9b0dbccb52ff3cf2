// A flat jointed figure and the stage that it hangs from, as read from a figure file.
import ./lines { Line, Mistake }
import ./motor { Motor, Rating }
import ./units { Offset, Point, exact_mm, grains_per_mm, max_length }

// No bone or string is shorter, so that it always has a clear direction.
pub const min_length = grains_per_mm

const max_grams = 100_000
const default_drag = 20
const least_limit = grains_per_mm / 10
const default_limit = 5 * grains_per_mm

pub type Grams = Int where 1 <= it <= max_grams

// The thousandths of its speed that a joint loses in each tick, to the air and to friction.
pub type Drag = Int where 0 <= it <= 1000

// How far something may be from what it should be, in grains.
pub type Limit = Int where least_limit <= it <= max_length

// `place` is where the joint is drawn, with the bar at 0.
pub data Joint { name: Text, place: Point, mass: Grams }

// `from` and `to` are indexes of joints. A bone keeps them as far apart as they're drawn.
pub data Bone { from: Size, to: Size, length: Offset }

// A winch's string leaves the bar `hook` to the right of the bar's middle, and is tied to a joint.
pub data Winch { name: Text, joint: Size, hook: Offset, motor: Motor }

pub data Bar { height: Offset, motor: Motor }

// A shape with a corner at each of some joints, and a round edge that's `width` thick. It's only
// for the picture, and weighs nothing. `color` is six hex digits.
pub data Paint { color: Text, width: Offset, joints: List<Size> }

pub type Figure {
  pub readonly bar: Bar,
  pub readonly joints: List<Joint>,
  pub readonly bones: List<Bone>,
  pub readonly winches: List<Winch>,
  pub readonly drag: Drag,
  pub readonly strain_limit: Limit,  // for a bone or a string, from its length
  pub readonly home_limit: Limit,    // for a joint that's at home, from its place at tick 0
  pub readonly paints: List<Paint>,
}
  claim every bone in @bones {
    bone.from < @joints.size and bone.to < @joints.size and bone.length >= min_length
  }
  claim every winch in @winches {
    winch.joint < @joints.size and winch.motor.rating.low >= min_length
  }

// Wherever there's a list with an item for each motor, the bar's is first, and then the winches'.
pub spec fn Figure.motor(self, index: Int) -> Motor {
  require 0 <= index <= @winches.size

  if index == 0 { @bar.motor } else { @winches[index - 1].motor }
}

pub fn Figure.motors(self) -> List<Motor> {
  claim result.size == @winches.size + 1
  claim every index in 0..result.size { result[index] == @motor(index) }

  [@bar.motor] + @winches.map(winch => winch.motor)
}

pub fn Figure.describe_motor(self, index: Size) -> Text {
  if index == 0 { "bar" } else { "string {@winches[index - 1].name}" }
}

pub fn Bar.hook_place(self, position: Offset, hook: Offset) -> Point {
  Point { x: position + hook, y: @height }
}

pub fn parse(text: Str) -> Figure {
  var bar: Bar? = none, drag: Drag? = none
  var strain_limit: Limit? = none, home_limit: Limit? = none
  var joints = List<Joint>(), bones = List<Bone>(), winches = List<Winch>()
  var paints = List<Paint>()
  lines.each_line(text, (edit line) => {
    invariant every bone in bones {
      bone.from < joints.size and bone.to < joints.size and bone.length >= min_length
    }

    invariant every winch in winches {
      winch.joint < joints.size and winch.motor.rating.low >= min_length
    }

    if line.accept("bar") {
      if bar is not none { fail line.mistake("there's already a bar") }
      bar = read_bar(edit line)
    } else if line.accept("drag") {
      if drag is not none { fail line.mistake("the drag is already given") }
      drag = line.whole_number(0, 1000)
    } else if line.accept("strain") {
      if strain_limit is not none { fail line.mistake("the limit on strain is already given") }
      strain_limit = line.millimeters(least_limit, max_length)
    } else if line.accept("home") {
      if home_limit is not none { fail line.mistake("the distance from home is already given") }
      home_limit = line.millimeters(least_limit, max_length)
    } else if line.accept("joint") {
      joints.push(read_joint(edit line, joints))
    } else if line.accept("bone") {
      bones.push(read_bone(edit line, joints))
    } else if line.accept("string") {
      overhead = bar else fail line.mistake("the bar has to come before its strings")
      winches.push(read_winch(edit line, overhead, joints, winches))
    } else if line.accept("paint") {
      paints.push(read_paint(edit line, joints))
    } else {
      fail line.expected("bar, drag, strain, home, joint, bone, string or paint")
    }
  })

  if bar is some(overhead) and not winches.is_empty() {
    return Figure {
      bar: overhead,
      joints,
      bones,
      winches,
      drag: drag else default_drag,
      strain_limit: strain_limit else default_limit,
      home_limit: home_limit else default_limit,
      paints,
    }
  }

  fail Mistake { line_number: none, message: "a figure needs a bar and at least one string" }
}

// Reads a joint's name, and returns its index.
pub fn read_joint_name(edit line: Line, joints: [Joint]) -> Size {
  claim if succeeds { result < joints.size }

  name = line.word("a joint's name")
  joints.find_where(joint => joint.name == name)
    else fail line.mistake("no joint is named \"{name}\"")
}

// Reads "at X Y".
pub fn read_place(edit line: Line) -> Point {
  line.keyword("at")
  x = line.offset()
  Point { x, y: line.height() }
}

fn read_bar(edit line: Line) -> Bar {
  line.keyword("height")
  height = line.height()
  line.keyword("travel")
  Bar { height, motor: read_motor(edit line, -max_length, 0) }
}

fn read_joint(edit line: Line, joints: [Joint]) -> Joint {
  name = line.word("the joint's name")
  if joints.any(joint => joint.name == name) { fail line.mistake("\"{name}\" is already a joint") }
  place = read_place(edit line)
  line.keyword("mass")
  Joint { name, place, mass: line.whole_number(1, max_grams) }
}

fn read_bone(edit line: Line, joints: [Joint]) -> Bone {
  from = read_joint_name(edit line, joints)
  to = read_joint_name(edit line, joints)
  length = joints[from].place.distance(joints[to].place)
  if not min_length <= length <= max_length {
    fail line.mistake("a bone is {exact_mm(min_length)} to {exact_mm(max_length)} mm long")
  }

  Bone { from, to, length: i32(length) }
}

fn read_winch(edit line: Line, bar: Bar, joints: [Joint], winches: [Winch]) -> Winch {
  name = line.word("the string's name")
  if name == "bar" or winches.any(winch => winch.name == name) {
    fail line.mistake("\"{name}\" is already the name of a motor")
  }

  line.keyword("to")
  joint = read_joint_name(edit line, joints)
  line.keyword("hook")
  hook = line.offset()
  line.keyword("length")
  drawn_length = bar.hook_place(0, hook).distance(joints[joint].place)
  Winch { name, joint, hook, motor: read_motor(edit line, min_length, drawn_length) }
}

fn read_paint(edit line: Line, joints: [Joint]) -> Paint {
  color = line.word("a color")
  if color.size != 6 or color.parse_digits(16) is none {
    fail line.mistake("a color is six hex digits, such as c0392b")
  }

  line.keyword("width")
  width = i32(line.millimeters(0, max_length))
  line.keyword("over")
  var corners: List<Size> = [read_joint_name(edit line, joints)]
  while not line.is_finished() { corners.push(read_joint_name(edit line, joints)) }
  Paint { color, width, joints: corners }
}

// Reads "LOW HIGH speed SPEED step STEP", where LOW is at least `least`.
fn read_motor(edit line: Line, least: Offset, start: Int) -> Motor {
  claim if succeeds { result.rating.low >= least }

  low = line.millimeters(least, max_length)
  high = line.millimeters(low, max_length)
  line.keyword("speed")
  speed = line.millimeters(1, 10 * max_length)
  line.keyword("step")
  step = line.millimeters(1, max_length)
  Motor(Rating { low: i32(low), high: i32(high), speed, step }, start) catch unfit {
    detail = if unfit is :out_of_range { ": as drawn, it's {units.mm(start)} mm" } else { "" }
    fail line.mistake("{unfit.message}{detail}")
  }
}
