// What one Verlet step does to one joint, in integers.
//
// A joint has no stored speed. It has a place and a previous place, so moving it also speeds it up,
// and each force here is just a move. These functions have no division, square root or guard, so
// that a loop over a row of joints compiles to vector instructions.
import ./figure { Drag, Grams, min_length }
import ./units { Offset, Place, Point, grains_per_mm, ticks_per_second, wall }

pub const steps_per_tick = 8

// 9,807 mm/s², in grains for each step squared.
pub const gravity = i32(9807 * grains_per_mm / (ticks_per_second * steps_per_tick).pow(2))

// A fraction from -1/2 to 1/2, in units of 2^-31.
const half = 1 << 30
type Fraction = i32 where -half <= it <= half

// The difference of two places.
type Gap = i32 where -2 * wall <= it <= 2 * wall

// Two points that are d apart and should be L apart have to close (d - L) / d of their gap. That's
// close to (d² - L²) / 2L², which needs no square root. A Gauge divides by L², as a shift and a
// multiplication.
pub type Shift = i32 where 0 <= it <= 31
pub type Gain = i32 where 0 <= it <= half
pub data Gauge { shift: Shift, gain: Gain }

pub fn Gauge.new(length: Offset) -> Gauge {
  require length >= min_length
  claim never panics
  claim half <= (Int(length) * length) >> result.shift < 2 * half and result.gain >= half / 2

  squared = Int(length) * length
  shift = squared.bit_width() - 31
  Gauge { shift: i32(shift), gain: i32((1 << 60) / (squared >> shift)) }
}

// A bone, ready to simulate. Its ends share each correction, and the lighter one moves farther.
pub data Rod { length: Offset, shift: Shift, from_gain: Gain, to_gain: Gain }

pub fn Rod.new(length: Offset, from_mass: Grams, to_mass: Grams) -> Rod {
  require length >= min_length
  claim never panics

  gauge = Gauge(length)
  from_gain = i32(Int(gauge.gain) * to_mass / (from_mass + to_mass))
  Rod { length, shift: gauge.shift, from_gain, to_gain: gauge.gain - from_gain }
}

pub inline fn in_room(place: i32) -> Place { place.clamp(-wall, wall) }

inline fn part_of(amount: Gap, fraction: Fraction) -> Place {
  i32((Int(amount) * Int(fraction) + half) >> 31)
}

// d² - L², scaled by a Gauge's shift. It's capped, so a large error is mended over several steps,
// and no step closes more than half of a gap.
inline fn excess(across: Gap, up: Gap, length: Offset, shift: Shift) -> Fraction {
  squared = Int(across) * Int(across) + Int(up) * Int(up)
  i32(((squared - Int(length) * Int(length)) >> shift).clamp(-half, half))
}

inline fn gauged(amount: Fraction, gain: Gain) -> Fraction { i32((Int(amount) * Int(gain)) >> 30) }

// Where a joint gets to by keeping its speed and falling.
pub inline fn coasted(joint: Point, previous: Point) -> Point {
  Point {
    x: in_room(joint.x + (joint.x - previous.x)),
    y: in_room(joint.y + (joint.y - previous.y) - gravity),
  }
}

// Where a bone's two ends get to when it restores its length.
pub inline fn braced(from: Point, to: Point, rod: Rod) -> (Point, Point) {
  across = to.x - from.x
  up = to.y - from.y
  error = excess(across, up, rod.length, rod.shift)
  from_part = gauged(error, rod.from_gain)
  to_part = gauged(error, rod.to_gain)
  (
    Point {
      x: in_room(from.x + part_of(across, from_part)),
      y: in_room(from.y + part_of(up, from_part)),
    },
    Point { x: in_room(to.x - part_of(across, to_part)), y: in_room(to.y - part_of(up, to_part)) },
  )
}

pub spec fn is_between(start: Int, place: Int, end: Int) -> Bool {
  start <= place <= end or end <= place <= start
}

pub spec fn squared_span(a: Point, b: Point) -> Int {
  (Int(a.x) - b.x) * (Int(a.x) - b.x) + (Int(a.y) - b.y) * (Int(a.y) - b.y)
}

// Where a string leaves its joint.
pub inline fn pulled(joint: Point, hook: Point, length: Offset, gauge: Gauge) -> Point {
  // A slack string does nothing.
  claim if squared_span(joint, hook) <= Int(length) * length { result == joint }

  // A string never moves its joint away from the hook, or past it.
  claim is_between(joint.x, result.x, hook.x) and is_between(joint.y, result.y, hook.y)

  across = hook.x - joint.x
  up = hook.y - joint.y
  tension = gauged(max(excess(across, up, length, gauge.shift), 0), gauge.gain)
  Point {
    x: in_room(joint.x + part_of(across, tension)),
    y: in_room(joint.y + part_of(up, tension)),
  }
}

// A string that's stretched 1% past the length that it's gauged for does move its joint.
pub proof fn a_taut_string_pulls(joint: Point, hook: Point, length: Offset, longest: Offset) {
  require 0 <= length <= longest, longest >= min_length
  require 50 * squared_span(joint, hook) >= 51 * Int(longest) * longest
  claim pulled(joint, hook, length, Gauge(longest)) != joint

  gauge = Gauge(longest)
  across = i32(hook.x - joint.x)
  up = i32(hook.y - joint.y)
  prove squared_span(joint, hook) - Int(length) * length >= (1 << 24) * (1 << gauge.shift)
  tension = gauged(max(excess(across, up, length, gauge.shift), 0), gauge.gain)
  prove tension >= 1 << 23
  prove across.abs() >= 1000 or up.abs() >= 1000
  prove part_of(across, tension) != 0 or part_of(up, tension) != 0
}

// Where the floor leaves a joint. Friction takes back up to half as much sliding as the floor had
// to lift it, so a foot grips by the weight that's on it.
pub inline fn grounded(joint: Point, previous: Point) -> Point {
  claim result.y >= 0

  grip = max(-joint.y, 0) >> 1
  slide = joint.x - previous.x
  Point { x: in_room(joint.x - min(max(slide, -grip), grip)), y: max(joint.y, 0) }
}

pub type Friction = i32 where 0 <= it <= half

pub fn friction(drag: Drag) -> Friction { i32(drag * half / 1000) }

// The previous place that leaves a joint with less of its speed.
pub inline fn slowed(joint: Point, previous: Point, loss: Friction) -> Point {
  Point {
    x: in_room(previous.x + 2 * part_of(joint.x - previous.x, loss)),
    y: in_room(previous.y + 2 * part_of(joint.y - previous.y, loss)),
  }
}
