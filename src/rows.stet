// The moves of forces.stet for sixteen puppets at once, with the same results in fewer
// instructions.
//
// They leave out the caps on a correction and on a place, which a real show never meets. Instead
// they raise an Alarm whenever a cap could have mattered. While it's quiet, nothing here wraps.
// Once it's raised the rows mean nothing, and have to be worked out again by the `careful` moves.
part proofs/rows

import masks
import ./forces { Friction, Gain, Gauge, Rod, Shift, gravity, steps_per_tick }
import ./units { Offset, Place, Point, grains_per_mm }

// Sixteen 32-bit lanes fill the widest vector.
pub const lanes = 16
pub type Lane = Int where 0 <= it < lanes
pub type Row = [i32; lanes]

pub inline fn row_of(number: fn(Lane) -> i32) -> Row {
  var row = [i32(0); lanes]
  for lane in 0..lanes { row[lane] = number(lane) }
  row
}

// 64 bits for each lane. The even lanes come first and then the odd ones, which is how a processor
// multiplies them.
const pairs = lanes / 2
type Wide = [[Int; pairs]; 2]

// A place p is stored as 2p + 1 + 2^29. The spare bit rounds a move, and with the offset, one of
// the top two bits is set just when p is over 2.68 m from the middle.
const origin: i32 = (1 << 29) + 1
const far_bits: i32 = -1 << 30

pub inline fn stored(place: Place) -> i32 { 2 * place + origin }

inline fn place_of(number: i32) -> Place { forces.in_room((number >> 1) - (origin >> 1)) }

// One joint, in every lane.
pub data Joint { x: Row = [0; lanes], y: Row = [0; lanes] }

pub fn Joint.new(point: Point) -> Joint {
  Joint { x: [stored(point.x); lanes], y: [stored(point.y); lanes] }
}

pub inline fn Joint.point(self, lane: Size) -> Point {
  require lane < lanes

  Point { x: place_of(@x[lane]), y: place_of(@y[lane]) }
}

// Whether each lane holds a place, and isn't what's left of a wrap.
pub spec fn Joint.is_stored(self) -> Bool { @is_stored_before(lanes) }

spec fn Joint.is_stored_before(self, end: Int) -> Bool {
  every lane in 0..min(end, lanes) { @holds(lane, @point(lane)) }
}

pub spec fn Joint.holds(self, lane: Int, point: Point) -> Bool {
  0 <= lane < lanes and @x[lane] == stored(point.x) and @y[lane] == stored(point.y)
}

// Whether no lane's place is farther than this from the middle, along either axis.
pub spec fn Joint.is_within(self, limit: Int) -> Bool {
  every lane in 0..lanes {
    @holds(lane, @point(lane)) and is_within(@point(lane), limit)
  }
}

inline fn Joint.set(edit self, lane: Size, point: Point) {
  @x[lane] = stored(point.x)
  @y[lane] = stored(point.y)
}

// It's raised if a joint coasts beyond `coasting_reach`, or an excess is over its limit. Until
// then, bones push joints at most `max_push` farther in a step, so that they stay within `reach`,
// as the hooks do. No joint meets a wall then, and a gap that's too wide for `gaps` still wraps to
// one that's over 2.7 m, which is too much of an excess for any bone or string.
pub data Alarm {
  places: Row = [0; lanes],
  bones: [Int; pairs] = [0; pairs],
  strings: [Int; pairs] = [0; pairs],
}

pub const coasting_reach = 1 << 28
pub const reach = 2 * units.max_length

pub spec fn is_within(point: Point, limit: Int) -> Bool {
  -limit <= point.x <= limit and -limit <= point.y <= limit
}

pub spec fn is_near(point: Point, other: Point, limit: Int) -> Bool {
  -limit <= point.x - other.x <= limit and -limit <= point.y - other.y <= limit
}

const max_push = 1300 * grains_per_mm

// An excess has to be under 2 to this power, which is half of its cap.
pub const excess_bits = 29

pub spec fn Alarm.is_quiet(self) -> Bool {
  (every lane in 0..lanes { 0 <= @places[lane] < 1 << 30 })
    and every pair in 0..pairs { @bones[pair] == 0 and 0 <= @strings[pair] < 1 << excess_bits }
}

pub inline fn Alarm.is_raised(self) -> Bool {
  claim result or @is_quiet()

  var far: i32 = 0, strained = 0
  for lane in 0..lanes { far |= @places[lane] }
  for pair in 0..pairs { strained |= @bones[pair] | (@strings[pair] >> excess_bits) }
  (far & far_bits) != 0 or strained != 0
}

// The most that a bone moves an end while its excess is under 2^bits. It may be a quarter too long
// then, and closes 2^(bits - 31) of its gap.
pub fn push_of(length: Offset, bits: Size) -> Int {
  require bits <= excess_bits

  (((5 * Int(length) / 4 + 1) * (1 << bits)) >> 31) + 1
}

// The lower limit that a figure's bones need, if they're long enough together to push a joint
// farther than `max_push`.
pub fn bone_excess_bits(lengths: [Offset]) -> Size {
  var bits = excess_bits
  while bits > 0 and lengths.sum(length => push_of(length, bits)) > max_push { bits -= 1 }

  bits
}

// Four times the gap from one place to another.
inline fn gaps(from: Row, to: Row) -> Row {
  claim every lane in 0..lanes { result[lane] == gap_of(from[lane], to[lane]) }

  row_of(lane => (to[lane] -% from[lane]) <<% 1)
}

inline fn products(a: Row, b: Row) -> Wide {
  claim every side in 0..2 {
    every pair in 0..pairs {
      result[side][pair] == Int(a[2 * pair + side]) * b[2 * pair + side]
    }
  }

  var found = [[0; pairs]; 2]
  for side in 0..2 {
    for pair in 0..pairs {
      found[side][pair] = Int(a[2 * pair + side]) * Int(b[2 * pair + side])
    }
  }

  found
}

inline fn low_half(number: Int) -> Int { Int(i32.wrap(number)) }

// Twice a fraction of each gap, rounded down.
inline fn parts_of(gap: Row, fractions: Wide) -> Row {
  claim every lane in 0..lanes {
    result[lane] == part_in(gap[lane], fractions[lane % 2][lane / 2])
  }

  var even = [0; pairs], odd = [0; pairs], found = [i32(0); lanes]
  for pair in 0..pairs {
    even[pair] = Int(gap[2 * pair]) * low_half(fractions[0][pair])
  }

  for pair in 0..pairs {
    odd[pair] = Int(gap[2 * pair + 1]) * low_half(fractions[1][pair])
  }

  for lane in 0..lanes {
    found[lane] = if lane % 2 == 0 { i32(even[lane / 2] >> 32) } else { i32(odd[lane / 2] >> 32) }
  }

  found
}

// Setting the spare bit again rounds half of `part` to the nearest grain, as `forces` does.
inline fn plus(places: Row, part: Row) -> Row {
  claim every lane in 0..lanes { result[lane] == odd(places[lane] + part[lane]) }

  row_of(lane => (places[lane] +% part[lane]) | 1)
}

inline fn minus(places: Row, part: Row) -> Row {
  claim every lane in 0..lanes { result[lane] == odd(places[lane] - 1 - part[lane]) }

  row_of(lane => (places[lane] -% 1 -% part[lane]) | 1)
}

// A Gauge's numbers in 64 bits. The shift is 4 more, for the squares of `gaps`.
type WideShift = Int where 4 <= it <= 35
type WideGain = Int where 0 <= it <= 1 << 30

// A Rod, with its numbers scaled for `gaps`. `alarm_bits` are those that have to be copies of the
// sign in d² - L².
pub type Bone {
  pub readonly rod: Rod,
  minus_square: Int,
  shift: WideShift,
  alarm_bits: Int,
  pub readonly bits: ProofOnly<Size>,
}
  claim @rod.length > 0 and @minus_square == -16 * Int(@rod.length) * @rod.length
  claim @shift == @rod.shift + 4 and @rod.shift <= 25
  claim (1 << 30) * (1 << @rod.shift) <= Int(@rod.length) * @rod.length
  claim @bits <= excess_bits and @alarm_bits == -1 << (@shift + @bits)

pub spec fn Bone.push(self) -> Int { push_of(@rod.length, @bits) }

pub fn Bone.new(rod: Rod, bits: Size) -> Bone {
  require bits <= excess_bits
  require rod.length > 0, rod.shift <= 25, (Int(rod.length) * rod.length) >> rod.shift >= 1 << 30
  claim result.rod == rod and result.bits == bits

  shift = Int(rod.shift) + 4
  Bone {
    rod,
    minus_square: -16 * Int(rod.length) * rod.length,
    shift,
    alarm_bits: -1 << (shift + bits),
    bits: proof_only(bits),
  }
}

pub inline fn braced(from: Joint, to: Joint, bone: Bone, edit alarm: Alarm) -> (Joint, Joint) {
  proved require if alarm.is_quiet() { from.is_within(reach) and to.is_within(reach) }
  claim if alarm.is_quiet() {
    (old alarm).is_quiet() and every lane in 0..lanes { is_braced(from, to, bone, result, lane) }
  }

  (across, up) = (gaps(from.x, to.x), gaps(from.y, to.y))
  (from_parts, to_parts) = bone_fractions(across, up, bone, edit alarm)
  ends = (
    Joint {
      x: plus(from.x, parts_of(across, from_parts)),
      y: plus(from.y, parts_of(up, from_parts)),
    },
    Joint { x: minus(to.x, parts_of(across, to_parts)), y: minus(to.y, parts_of(up, to_parts)) },
  )

  prove if alarm.is_quiet() {
    every lane in 0..lanes { is_braced(from, to, bone, ends, lane) }
  } by {
    prove every lane in 0..lanes { is_braced(from, to, bone, ends, lane) } by {
      prove from.holds(lane, from.point(lane)) and to.holds(lane, to.point(lane))
      prove squares_of(across[lane], up[lane]) == span_of(from.point(lane), to.point(lane))
      a_quiet_bone_is_exact(from.point(lane), to.point(lane), bone)
    }
  }

  ends
}

// Whether a lane's ends are where the plain bone leaves them, and haven't moved far.
pub spec fn is_braced(
  from: Joint,
  to: Joint,
  bone: Bone,
  ends: (Joint, Joint),
  lane: Size,
) -> Bool {
  require lane < lanes

  plain = forces.braced(from.point(lane), to.point(lane), bone.rod)
  ends.0.holds(lane, plain.0)
    and ends.1.holds(lane, plain.1)
    and is_near(plain.0, from.point(lane), bone.push())
    and is_near(plain.1, to.point(lane), bone.push())
}

// The fraction of its gap that each end of a bone closes.
inline fn bone_fractions(across: Row, up: Row, bone: Bone, edit alarm: Alarm) -> (Wide, Wide) {
  claim if alarm.is_quiet() { (old alarm).is_quiet() }
  claim every lane in 0..lanes {
    are_fractions(across, up, bone, result, lane % 2, lane / 2)
      and if alarm.is_quiet() { strays_in(across[lane], up[lane], bone) == 0 }
  }

  (across_squares, up_squares) = (products(across, across), products(up, up))
  var from_parts = [[0; pairs]; 2], to_parts = [[0; pairs]; 2], strays = [0; pairs]
  for side in 0..2 {
    invariant is_gauged(across, up, bone, (from_parts, to_parts), strays, side, 0)

    for pair in 0..pairs {
      invariant is_gauged(across, up, bone, (from_parts, to_parts), strays, side, pair)

      unscaled = across_squares[side][pair] +% bone.minus_square +% up_squares[side][pair]
      prove unscaled == squares_of(across[2 * pair + side], up[2 * pair + side]) + bone.minus_square
      excess = unscaled >> bone.shift
      proof masked_or(strays[pair], unscaled ^ excess, bone.alarm_bits)
      strays[pair] |= unscaled ^ excess
      from_parts[side][pair] = (low_half(excess) * Int(bone.rod.from_gain)) >> 30
      to_parts[side][pair] = (low_half(excess) * Int(bone.rod.to_gain)) >> 30
    }
  }

  for pair in 0..pairs {
    invariant every other in 0..pairs {
      if alarm.bones[other] == 0 {
        (old alarm).bones[other] == 0 and (other >= pair or strays[other] & bone.alarm_bits == 0)
      }
    }

    alarm.bones[pair] |= strays[pair] & bone.alarm_bits
  }

  (from_parts, to_parts)
}

pub inline fn braced_carefully(from: Joint, to: Joint, bone: Bone) -> (Joint, Joint) {
  claim result.0.is_stored() and result.1.is_stored()

  var new_from = Joint {}, new_to = Joint {}
  for lane in 0..lanes {
    (from_point, to_point) = forces.braced(from.point(lane), to.point(lane), bone.rod)
    new_from.set(lane, from_point)
    new_to.set(lane, to_point)
  }

  (new_from, new_to)
}

// A string during a tick. `eighths` is its length in eighths of a grain, which grows by `change` in
// each step. It has a Gauge for each lane, scaled for `gaps`.
pub data Winding {
  eighths: Row = [0; lanes],
  change: Row = [0; lanes],
  shifts: [[WideShift; pairs]; 2] = [[4; pairs]; 2],
  gains: [[WideGain; pairs]; 2] = [[0; pairs]; 2],
}

pub spec fn Winding.length(self, lane: Size) -> Offset {
  require lane < lanes

  (@eighths[lane] >> 3).clamp(0, units.max_length)
}

pub spec fn Winding.gauge(self, lane: Size) -> Gauge {
  require lane < lanes

  Gauge { shift: i32(@shifts[lane % 2][lane / 2] - 4), gain: i32(@gains[lane % 2][lane / 2]) }
}

// Whether each lane has a length that a string can have, and a gauge for one.
pub spec fn Winding.is_sound(self) -> Bool {
  every lane in 0..lanes {
    8 <= @eighths[lane] <= 8 * units.max_length and @shifts[lane % 2][lane / 2] <= 29
  }
}

// Whether it's this many steps into such a tick.
pub spec fn Winding.is_wound(self, from: [Offset; lanes], to: [Offset; lanes], steps: Int) -> Bool {
  every lane in 0..lanes {
    from[lane] > 0
      and to[lane] > 0
      and @change[lane] == to[lane] - from[lane]
      and @eighths[lane] == steps_per_tick * from[lane] + steps * @change[lane]
      and @shifts[lane % 2][lane / 2] <= 29
  }
}

// Starts a tick in which the string's length goes steadily from one row to the other.
pub inline fn Winding.start(edit self, from: [Offset; lanes], to: [Offset; lanes]) {
  claim @is_wound(from, to, 0)

  if masks.bitmask_x16(lane => min(from[lane], to[lane]) <= 0) != 0 {
    panic("a string has a length")
  }

  @eighths = row_of(lane => steps_per_tick * from[lane])
  @change = row_of(lane => to[lane] - from[lane])
  longest = row_of(lane => max(from[lane], to[lane]))
  squares = products(longest, longest)
  widths =
    row_of(lane => i32(u32.wrap((Int(longest[lane]) * Int(longest[lane])) >> 31).bit_width()))
  prove every lane in 0..lanes { 0 <= widths[lane] <= 25 }
  for side in 0..2 {
    invariant every done in 0..side {
      every pair in 0..pairs { @shifts[done][pair] <= 29 }
    }

    var shifts = [WideShift(4); pairs], divisors = [0; pairs], gains = [WideGain(0); pairs]
    for pair in 0..pairs { shifts[pair] = Int(widths[2 * pair + side] & 31) + 4 }
    for pair in 0..pairs { divisors[pair] = squares[side][pair] >> (shifts[pair] - 4) }

    // A float's quotient may round up to the next whole number, which the product shows.
    for pair in 0..pairs {
      gain = (F64(1 << 60) / F64(divisors[pair])).to_int_clamped(1, 1 << 30)
      gains[pair] = gain - Int(gain * low_half(divisors[pair]) > 1 << 60)
    }

    @shifts[side] = shifts
    @gains[side] = gains
  }
}

// Moves on by a Verlet step.
pub inline fn Winding.wind(
  edit self,
  from: ProofOnly<[Offset; lanes]>,
  to: ProofOnly<[Offset; lanes]>,
  steps: ProofOnly<Int>,
) {
  proved require @is_wound(from, to, steps) and 0 <= steps < steps_per_tick
  claim @is_wound(from, to, steps + 1) and @is_sound()

  @eighths = row_of(lane => @eighths[lane] +% @change[lane])
}

pub inline fn pulled(joint: Joint, hook: Joint, winding: Winding, edit alarm: Alarm) -> Joint {
  proved require winding.is_sound() and hook.is_within(reach)
  proved require if alarm.is_quiet() { joint.is_within(reach) }
  claim if alarm.is_quiet() {
    (old alarm).is_quiet()
      and every lane in 0..lanes { is_pulled(joint, hook, winding, result, lane) }
  }

  (across, up) = (gaps(joint.x, hook.x), gaps(joint.y, hook.y))
  tensions = tensions_of(across, up, winding, edit alarm)
  end = Joint {
    x: plus(joint.x, parts_of(across, tensions)),
    y: plus(joint.y, parts_of(up, tensions)),
  }

  prove if alarm.is_quiet() {
    every lane in 0..lanes { is_pulled(joint, hook, winding, end, lane) }
  } by {
    prove every lane in 0..lanes { is_pulled(joint, hook, winding, end, lane) } by {
      prove stretch_in(across, up, winding, lane % 2, lane / 2) == stretch_of(
        joint.point(lane),
        hook.point(lane),
        winding.length(lane),
        winding.gauge(lane),
      )
      a_quiet_string_is_exact(
        joint.point(lane),
        hook.point(lane),
        winding.length(lane),
        winding.gauge(lane),
      )
    }
  }

  end
}

// Whether a lane's joint is where the plain string leaves it, and is still within reach.
pub spec fn is_pulled(joint: Joint, hook: Joint, winding: Winding, end: Joint, lane: Size) -> Bool {
  require lane < lanes

  plain =
    forces.pulled(joint.point(lane), hook.point(lane), winding.length(lane), winding.gauge(lane))
  end.holds(lane, plain) and is_within(plain, reach)
}

// The fraction of its gap that a string closes.
inline fn tensions_of(across: Row, up: Row, winding: Winding, edit alarm: Alarm) -> Wide {
  claim if alarm.is_quiet() { (old alarm).is_quiet() }
  claim if winding.is_sound() and alarm.is_quiet() {
    every lane in 0..lanes { is_tension(across, up, winding, result, lane % 2, lane / 2) }
  }

  lengths = row_of(lane => (winding.eighths[lane] >> 1) & -4)
  prove every lane in 0..lanes { lengths[lane] == 4 * (winding.eighths[lane] >> 3) }
  (across_squares, up_squares) = (products(across, across), products(up, up))
  length_squares = products(lengths, lengths)
  var tensions = [[0; pairs]; 2]
  for side in 0..2 {
    for pair in 0..pairs {
      invariant is_tensed(across, up, winding, tensions, old alarm, alarm, side, pair)

      unscaled = across_squares[side][pair] -% length_squares[side][pair] +% up_squares[side][pair]
      excess = max(unscaled >> winding.shifts[side][pair], 0)
      prove if winding.is_sound() { excess == stretch_in(across, up, winding, side, pair) }

      proof small_or(alarm.strings[pair], excess)
      alarm.strings[pair] |= excess
      tensions[side][pair] = (low_half(excess) * winding.gains[side][pair]) >> 30
    }
  }

  tensions
}

pub inline fn pulled_carefully(joint: Joint, hook: Joint, winding: Winding) -> Joint {
  claim result.is_stored()

  var shifts = [Shift(0); lanes], gains = [Gain(0); lanes], lengths = [Offset(0); lanes]
  for lane in 0..lanes {
    shifts[lane] = i32(winding.shifts[lane % 2][lane / 2] - 4)
    gains[lane] = i32(winding.gains[lane % 2][lane / 2])
  }

  for lane in 0..lanes { lengths[lane] = winding.eighths[lane] >> 3 }
  var xs = [Place(0); lanes], ys = [Place(0); lanes]
  for lane in 0..lanes {
    gauge = Gauge { shift: shifts[lane], gain: gains[lane] }
    Point { x, y } = forces.pulled(joint.point(lane), hook.point(lane), lengths[lane], gauge)
    (xs[lane], ys[lane]) = (x, y)
  }

  Joint { x: row_of(lane => stored(xs[lane])), y: row_of(lane => stored(ys[lane])) }
}

// Where a joint gets to by keeping its speed and falling.
pub inline fn coasted(joint: Joint, previous: Joint, edit alarm: Alarm) -> Joint {
  proved require if alarm.is_quiet() { joint.is_stored() and previous.is_stored() }
  claim if alarm.is_quiet() {
    (old alarm).is_quiet() and every lane in 0..lanes { is_coasted(joint, previous, result, lane) }
  }

  var next = Joint {}
  for lane in 0..lanes {
    invariant if alarm.is_quiet() {
      (old alarm).is_quiet() and every done in 0..lane { is_coasted(joint, previous, next, done) }
    }

    next.x[lane] = joint.x[lane] +% (joint.x[lane] -% previous.x[lane])
    next.y[lane] = joint.y[lane] +% (joint.y[lane] -% (previous.y[lane] +% 2 * gravity))
    proof near_or(alarm.places[lane], next.x[lane], next.y[lane])
    alarm.places[lane] |= next.x[lane] | next.y[lane]
  }

  next
}

pub spec fn is_coasted(joint: Joint, previous: Joint, next: Joint, lane: Size) -> Bool {
  require lane < lanes

  plain = forces.coasted(joint.point(lane), previous.point(lane))
  next.holds(lane, plain) and is_within(plain, coasting_reach)
}

pub inline fn coasted_carefully(joint: Joint, previous: Joint) -> Joint {
  claim result.is_stored()

  var next = Joint {}
  for lane in 0..lanes {
    next.set(lane, forces.coasted(joint.point(lane), previous.point(lane)))
  }

  next
}

pub inline fn Joint.is_under_floor(self) -> Bool {
  masks.bitmask_x16(lane => @y[lane] < origin) != 0
}

// This has no cap to leave out, since it only moves a joint toward its previous place.
pub inline fn grounded(joint: Joint, previous: Joint, alarm: ProofOnly<Alarm>) -> Joint {
  proved require if alarm.is_quiet() { joint.is_stored() and previous.is_stored() }
  claim if alarm.is_quiet() {
    every lane in 0..lanes {
      result.holds(lane, forces.grounded(joint.point(lane), previous.point(lane)))
    }
  }

  Joint {
    x: row_of(lane => {
      grip = (max(origin -% joint.y[lane], 0) >> 1) & -2
      joint.x[lane] -% min(max(joint.x[lane] -% previous.x[lane], -grip), grip)
    }),
    y: row_of(lane => max(joint.y[lane], origin)),
  }
}

pub inline fn slowed(joint: Joint, previous: Joint, loss: Friction) -> Joint {
  proved require joint.is_stored() and previous.is_stored()
  claim every lane in 0..lanes {
    result.holds(lane, forces.slowed(joint.point(lane), previous.point(lane), loss))
  }

  var found = Joint {}
  for lane in 0..lanes {
    prove joint.holds(lane, joint.point(lane)) and previous.holds(lane, previous.point(lane))
    proof slowing_is_exact(joint.point(lane), previous.point(lane), loss)
    found.x[lane] = slowed_place(joint.x[lane], previous.x[lane], loss)
    found.y[lane] = slowed_place(joint.y[lane], previous.y[lane], loss)
  }

  found
}

inline fn slowed_place(place: i32, previous: i32, loss: Friction) -> i32 {
  part = i32((Int(place -% previous) * Int(loss) + (1 << 31)) >> 32)
  (previous +% (part <<% 2)).clamp(stored(-units.wall), stored(units.wall))
}

// Adds `weight` times the square of each lane's distance from a place, in grains.
pub inline fn add_misses(edit costs: [F64; lanes], joint: Joint, place: Point, weight: F64) {
  proved require joint.is_stored()

  // The gaps are doubled, which changes no rounding.
  (x, y, quarter) = (stored(place.x), stored(place.y), weight / 4.0)
  for lane in 0..lanes {
    (across, up) = (F64(doubled_gap(x, joint.x[lane])), F64(doubled_gap(y, joint.y[lane])))
    costs[lane] += quarter * (across * across + up * up)
  }
}

inline fn doubled_gap(from: i32, to: i32) -> i32 {
  proved require stored(-units.wall) <= min(from, to) and max(from, to) <= stored(units.wall)
  claim result == to - from

  to -% from
}
