// The moves of forces.stet for sixteen puppets at once, with the same results in fewer
// instructions.
//
// They leave out the caps on a correction and on a place, which a real show never meets. Instead
// they raise an Alarm whenever a cap could have mattered. While it's quiet, nothing here wraps.
// Once it's raised the rows mean nothing, and have to be worked out again by the `careful` moves.
import masks
import ./forces { Friction, Gain, Gauge, Rod, Shift, gravity, steps_per_tick }
import ./units { Offset, Place, Point, grains_per_mm }

// Sixteen 32-bit lanes fill the widest vector.
pub const lanes = 16
type Lane = Int where 0 <= it < lanes
pub type Row = [i32; lanes]

pub inline fn row_of(number: fn(Lane) -> i32) -> Row {
  var row = [i32(0); lanes]
  for lane in 0..lanes { row[lane] = number(lane) }
  row
}

// 64 bits for each lane. The even lanes come first and then the odd ones, which is how a processor
// multiplies them.
const pairs = lanes / 2
type Wide = [[Int; pairs]; 2]

// A place p is stored as 2p + 1 + 2^29. The spare bit rounds a move, and with the offset, one of
// the top two bits is set just when p is over 2.68 m from the middle.
const origin: i32 = (1 << 29) + 1
const far_bits: i32 = -1 << 30

pub inline fn stored(place: Place) -> i32 { 2 * place + origin }

inline fn place_of(number: i32) -> Place { forces.in_room((number >> 1) - (origin >> 1)) }

// One joint, in every lane.
pub data Joint { x: Row = [0; lanes], y: Row = [0; lanes] }

pub fn Joint.new(point: Point) -> Joint {
  Joint { x: [stored(point.x); lanes], y: [stored(point.y); lanes] }
}

pub inline fn Joint.point(self, lane: Size) -> Point {
  Point { x: place_of(@x[lane]), y: place_of(@y[lane]) }
}

inline fn Joint.set(edit self, lane: Size, point: Point) {
  @x[lane] = stored(point.x)
  @y[lane] = stored(point.y)
}

// It's raised if a joint coasts over 2.68 m from the middle, or an excess is over its limit. Until
// then, bones push joints at most `max_push` farther in a step, and a hook is at most 4 m out. So
// no joint meets a wall, and a gap that's too wide for `gaps` still wraps to one that's over 2.7 m,
// which is too much of an excess for any bone or string.
pub data Alarm {
  places: Row = [0; lanes],
  bones: [Int; pairs] = [0; pairs],
  strings: [Int; pairs] = [0; pairs],
}

const max_push = 1300 * grains_per_mm

// An excess has to be under 2 to this power, which is half of its cap.
pub const excess_bits = 29

pub inline fn Alarm.is_raised(self) -> Bool {
  var far: i32 = 0, strained = 0
  for lane in 0..lanes { far |= @places[lane] }
  for pair in 0..pairs { strained |= @bones[pair] | (@strings[pair] >> excess_bits) }
  (far & far_bits) != 0 or strained != 0
}

// The lower limit that a figure's bones need, if they're long enough together to push a joint
// farther than `max_push`. An excess under 2^n moves an end by at most 2^(n - 31) of the bone.
pub fn bone_excess_bits(lengths: [Offset]) -> Size {
  var bits = excess_bits
  while bits > 0 and lengths.sum(length => (Int(length) >> (31 - bits)) + 1) > max_push {
    bits -= 1
  }

  bits
}

// Four times the gap from one place to another.
inline fn gaps(from: Row, to: Row) -> Row { row_of(lane => (to[lane] -% from[lane]) <<% 1) }

inline fn products(a: Row, b: Row) -> Wide {
  var found = [[0; pairs]; 2]
  for side in 0..2 {
    for pair in 0..pairs {
      found[side][pair] = Int(a[2 * pair + side]) * Int(b[2 * pair + side])
    }
  }

  found
}

inline fn low_half(number: Int) -> Int { Int(i32.wrap(number)) }

// Twice a fraction of each gap, rounded down.
inline fn parts_of(gap: Row, fractions: Wide) -> Row {
  var even = [0; pairs], odd = [0; pairs], found = [i32(0); lanes]
  for pair in 0..pairs {
    even[pair] = Int(gap[2 * pair]) * low_half(fractions[0][pair])
  }

  for pair in 0..pairs {
    odd[pair] = Int(gap[2 * pair + 1]) * low_half(fractions[1][pair])
  }

  for lane in 0..lanes {
    found[lane] = if lane % 2 == 0 { i32(even[lane / 2] >> 32) } else { i32(odd[lane / 2] >> 32) }
  }

  found
}

// Setting the spare bit again rounds half of `part` to the nearest grain, as `forces` does.
inline fn plus(places: Row, part: Row) -> Row { row_of(lane => (places[lane] +% part[lane]) | 1) }

inline fn minus(places: Row, part: Row) -> Row {
  row_of(lane => (places[lane] -% 1 -% part[lane]) | 1)
}

// A Gauge's numbers in 64 bits. The shift is 4 more, for the squares of `gaps`.
type WideShift = Int where 4 <= it <= 35
type WideGain = Int where 0 <= it <= 1 << 30

// A Rod, with its numbers scaled for `gaps`. `alarm_bits` are those that have to be copies of the
// sign in d² - L².
pub data Bone { rod: Rod, minus_square: Int, shift: WideShift, alarm_bits: Int }

pub fn Bone.new(rod: Rod, bits: Size) -> Bone {
  require bits <= excess_bits

  shift = Int(rod.shift) + 4
  Bone {
    rod,
    minus_square: -16 * Int(rod.length) * rod.length,
    shift,
    alarm_bits: -1 << (shift + bits),
  }
}

pub inline fn braced(from: Joint, to: Joint, bone: Bone, edit alarm: Alarm) -> (Joint, Joint) {
  (across, up) = (gaps(from.x, to.x), gaps(from.y, to.y))
  (across_squares, up_squares) = (products(across, across), products(up, up))
  var from_parts = [[0; pairs]; 2], to_parts = [[0; pairs]; 2], strays = [0; pairs]
  for side in 0..2 {
    for pair in 0..pairs {
      unscaled = across_squares[side][pair] +% bone.minus_square +% up_squares[side][pair]
      excess = unscaled >> bone.shift
      strays[pair] |= unscaled ^ excess
      from_parts[side][pair] = (low_half(excess) * Int(bone.rod.from_gain)) >> 30
      to_parts[side][pair] = (low_half(excess) * Int(bone.rod.to_gain)) >> 30
    }
  }

  for pair in 0..pairs { alarm.bones[pair] |= strays[pair] & bone.alarm_bits }
  (
    Joint {
      x: plus(from.x, parts_of(across, from_parts)),
      y: plus(from.y, parts_of(up, from_parts)),
    },
    Joint { x: minus(to.x, parts_of(across, to_parts)), y: minus(to.y, parts_of(up, to_parts)) },
  )
}

pub inline fn braced_carefully(from: Joint, to: Joint, bone: Bone) -> (Joint, Joint) {
  var new_from = Joint {}, new_to = Joint {}
  for lane in 0..lanes {
    (from_point, to_point) = forces.braced(from.point(lane), to.point(lane), bone.rod)
    new_from.set(lane, from_point)
    new_to.set(lane, to_point)
  }

  (new_from, new_to)
}

// A string during a tick. `eighths` is its length in eighths of a grain, which grows by `change` in
// each step. It has a Gauge for each lane, scaled for `gaps`.
pub data Cord {
  eighths: Row = [0; lanes],
  change: Row = [0; lanes],
  shifts: [[WideShift; pairs]; 2] = [[4; pairs]; 2],
  gains: [[WideGain; pairs]; 2] = [[0; pairs]; 2],
}

// Starts a tick in which the string's length goes steadily from one row to the other.
pub inline fn Cord.start(edit self, from: [Offset; lanes], to: [Offset; lanes]) {
  @eighths = row_of(lane => steps_per_tick * from[lane])
  @change = row_of(lane => to[lane] - from[lane])
  longest = row_of(lane => max(from[lane], to[lane]))
  squares = products(longest, longest)
  widths =
    row_of(lane => i32(u32.wrap((Int(longest[lane]) * Int(longest[lane])) >> 31).bit_width()))
  for side in 0..2 {
    var shifts = [WideShift(4); pairs], divisors = [0; pairs], gains = [WideGain(0); pairs]
    for pair in 0..pairs { shifts[pair] = Int(widths[2 * pair + side] & 31) + 4 }
    for pair in 0..pairs { divisors[pair] = squares[side][pair] >> (shifts[pair] - 4) }

    // A float's quotient may round up to the next whole number, which the product shows.
    for pair in 0..pairs {
      gain = (F64(1 << 60) / F64(divisors[pair])).to_int_clamped(1, 1 << 30)
      gains[pair] = gain - Int(gain * low_half(divisors[pair]) > 1 << 60)
    }

    @shifts[side] = shifts
    @gains[side] = gains
  }
}

// Moves on by a Verlet step.
pub inline fn Cord.wind(edit self) { @eighths = row_of(lane => @eighths[lane] +% @change[lane]) }

pub inline fn pulled(joint: Joint, hook: Joint, cord: Cord, edit alarm: Alarm) -> Joint {
  (across, up) = (gaps(joint.x, hook.x), gaps(joint.y, hook.y))
  lengths = row_of(lane => (cord.eighths[lane] >> 1) & -4)
  (across_squares, up_squares) = (products(across, across), products(up, up))
  length_squares = products(lengths, lengths)
  var tensions = [[0; pairs]; 2]
  for side in 0..2 {
    for pair in 0..pairs {
      unscaled = across_squares[side][pair] -% length_squares[side][pair] +% up_squares[side][pair]
      excess = max(unscaled >> cord.shifts[side][pair], 0)
      alarm.strings[pair] |= excess
      tensions[side][pair] = (low_half(excess) * cord.gains[side][pair]) >> 30
    }
  }

  Joint { x: plus(joint.x, parts_of(across, tensions)), y: plus(joint.y, parts_of(up, tensions)) }
}

pub inline fn pulled_carefully(joint: Joint, hook: Joint, cord: Cord) -> Joint {
  var shifts = [Shift(0); lanes], gains = [Gain(0); lanes], lengths = [Offset(0); lanes]
  for lane in 0..lanes {
    shifts[lane] = i32(cord.shifts[lane % 2][lane / 2] - 4)
    gains[lane] = i32(cord.gains[lane % 2][lane / 2])
  }

  for lane in 0..lanes { lengths[lane] = cord.eighths[lane] >> 3 }
  var xs = [Place(0); lanes], ys = [Place(0); lanes]
  for lane in 0..lanes {
    gauge = Gauge { shift: shifts[lane], gain: gains[lane] }
    Point { x, y } = forces.pulled(joint.point(lane), hook.point(lane), lengths[lane], gauge)
    (xs[lane], ys[lane]) = (x, y)
  }

  Joint { x: row_of(lane => stored(xs[lane])), y: row_of(lane => stored(ys[lane])) }
}

// Where a joint gets to by keeping its speed and falling.
pub inline fn coasted(joint: Joint, previous: Joint, edit alarm: Alarm) -> Joint {
  var next = Joint {}
  for lane in 0..lanes {
    next.x[lane] = joint.x[lane] +% (joint.x[lane] -% previous.x[lane])
    next.y[lane] = joint.y[lane] +% (joint.y[lane] -% (previous.y[lane] +% 2 * gravity))
    alarm.places[lane] |= next.x[lane] | next.y[lane]
  }

  next
}

pub inline fn coasted_carefully(joint: Joint, previous: Joint) -> Joint {
  var next = Joint {}
  for lane in 0..lanes {
    next.set(lane, forces.coasted(joint.point(lane), previous.point(lane)))
  }

  next
}

pub inline fn Joint.is_under_floor(self) -> Bool {
  masks.bitmask_x16(lane => @y[lane] < origin) != 0
}

// This has no cap to leave out, since it only moves a joint toward its previous place.
pub inline fn grounded(joint: Joint, previous: Joint) -> Joint {
  Joint {
    x: row_of(lane => {
      grip = (max(origin -% joint.y[lane], 0) >> 1) & -2
      joint.x[lane] -% min(max(joint.x[lane] -% previous.x[lane], -grip), grip)
    }),
    y: row_of(lane => max(joint.y[lane], origin)),
  }
}

pub inline fn slowed(joint: Joint, previous: Joint, loss: Friction) -> Joint {
  var found = Joint {}
  for lane in 0..lanes {
    found.x[lane] = slowed_place(joint.x[lane], previous.x[lane], loss)
    found.y[lane] = slowed_place(joint.y[lane], previous.y[lane], loss)
  }

  found
}

inline fn slowed_place(place: i32, previous: i32, loss: Friction) -> i32 {
  part = i32((Int(place -% previous) * Int(loss) + (1 << 31)) >> 32)
  (previous +% (part <<% 2)).clamp(stored(-units.wall), stored(units.wall))
}

// Adds `weight` times the square of each lane's distance from a place, in grains.
pub inline fn add_misses(edit costs: [F64; lanes], joint: Joint, place: Point, weight: F64) {
  // The gaps are doubled, which changes no rounding.
  (x, y, quarter) = (stored(place.x), stored(place.y), weight / 4.0)
  for lane in 0..lanes {
    (across, up) = (F64(joint.x[lane] -% x), F64(joint.y[lane] -% y))
    costs[lane] += quarter * (across * across + up * up)
  }
}
