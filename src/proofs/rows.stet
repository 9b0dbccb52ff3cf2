// Why the quick moves give the plain ones' answers, one lane at a time.
part of rows

// What `gaps`, `parts_of`, `plus` and `minus` do in one lane.
spec fn gap_of(from: i32, to: i32) -> i32 { i32.wrap(2 * (Int(to) - from)) }

spec fn part_in(gap: i32, fraction: Int) -> i32 { i32((Int(gap) * i32.wrap(fraction)) >> 32) }

spec fn odd(number: Int) -> i32 { i32.wrap(number) | 1 }

// 16 times the square of the distance, unless a gap has wrapped.
spec fn span_of(from: Point, to: Point) -> Int {
  squares_of(gap_of(stored(from.x), stored(to.x)), gap_of(stored(from.y), stored(to.y)))
}

spec fn squares_of(across: i32, up: i32) -> Int { Int(across) * across + Int(up) * up }

// A gap that's too wide wraps to one that's still over 2.7 m.
proof fn a_gap_is_true_or_wide(from: Place, to: Place) {
  require -reach <= from <= reach, -reach <= to <= reach

  spec gap = Int(gap_of(stored(from), stored(to)))
  claim gap == 4 * (to - from) or gap * gap >= 16 * 70_000_000_000_000_000
  claim 0 <= gap * gap <= 1 << 62
}

proof fn a_short_span_is_true(from: Point, to: Point) {
  require is_within(from, reach), is_within(to, reach)
  require span_of(from, to) <= 16 * 60_000_000_000_000_000
  claim gap_of(stored(from.x), stored(to.x)) == 4 * (to.x - from.x)
  claim gap_of(stored(from.y), stored(to.y)) == 4 * (to.y - from.y)
  claim span_of(from, to) == 16 * forces.squared_span(from, to)

  a_gap_is_true_or_wide(from.x, to.x)
}

// Setting the spare bit rounds a move just as the plain one does.
proof fn a_move_rounds(place: Place, gap: Int, fraction: Int) {
  require -reach <= place <= reach, -(1 << 28) <= gap <= 1 << 28, -(1 << 29) <= fraction <= 1 << 29

  spec part = part_in(i32(4 * gap), fraction)
  spec move = (gap * fraction + (1 << 30)) >> 31
  claim -(1 << 26) <= move <= 1 << 26
  claim odd(stored(place) + part) == 2 * (place + move) + origin
  claim odd(stored(place) - 1 - part) == 2 * (place - move) + origin
}

proof fn same_under_mask(a: Int, b: Int, count: Int) {
  require -(1 << 63) <= a < 1 << 63, -(1 << 63) <= b < 1 << 63, 0 <= count < 63
  require (a ^ b) & (-1 << count) == 0
  claim a >> count == b >> count
}

// The alarm's bits show whether d² - L² is under its limit.
proof fn quiet_means_small(unscaled: Int, shift: Int, bits: Int) {
  require -(1 << 63) <= unscaled < 1 << 63, 4 <= shift <= 29, 0 <= bits <= excess_bits
  require (unscaled ^ (unscaled >> shift)) & (-1 << (shift + bits)) == 0
  claim -(1 << bits) <= unscaled >> shift < 1 << bits

  top = unscaled >> (shift + bits)
  same_under_mask(unscaled, unscaled >> shift, shift + bits)
  prove top == 0 or top == -1
  prove top == (unscaled >> shift) >> bits
}

spec fn unscaled_of(from: Point, to: Point, length: Int) -> Int {
  span_of(from, to) - 16 * length * length
}

spec fn fraction_of(excess: Int, gain: Int) -> Int { (Int(i32.wrap(excess)) * gain) >> 30 }

spec fn strays_in(across: i32, up: i32, bone: Bone) -> Int {
  unscaled = squares_of(across, up) + bone.minus_square
  (unscaled ^ (unscaled >> bone.shift)) & bone.alarm_bits
}

spec fn strays_of(from: Point, to: Point, bone: Bone) -> Int {
  strays_in(gap_of(stored(from.x), stored(to.x)), gap_of(stored(from.y), stored(to.y)), bone)
}

spec fn are_fractions(
  across: Row,
  up: Row,
  bone: Bone,
  parts: (Wide, Wide),
  side: Int,
  pair: Int,
) -> Bool {
  require 0 <= side < 2, 0 <= pair < pairs

  excess =
    (squares_of(across[2 * pair + side], up[2 * pair + side]) + bone.minus_square) >> bone.shift
  parts.0[side][pair] == fraction_of(excess, bone.rod.from_gain)
    and parts.1[side][pair] == fraction_of(excess, bone.rod.to_gain)
}

// How far `bone_fractions` has got, when it's about to work on this side and pair.
spec fn is_gauged(
  across: Row,
  up: Row,
  bone: Bone,
  parts: (Wide, Wide),
  strays: [Int; pairs],
  next_side: Int,
  next_pair: Int,
) -> Bool {
  every side in 0..2 {
    every pair in 0..pairs {
      if side < next_side or (side == next_side and pair < next_pair) {
        are_fractions(across, up, bone, parts, side, pair)
          and if strays[pair] & bone.alarm_bits == 0 {
            strays_in(across[2 * pair + side], up[2 * pair + side], bone) == 0
          }
      }
    }
  }
}

proof fn masked_or(a: Int, b: Int, mask: Int) {
  require -(1 << 63) <= a < 1 << 63, -(1 << 63) <= b < 1 << 63, -(1 << 63) <= mask < 1 << 63
  claim ((a | b) & mask == 0) == (a & mask == 0 and b & mask == 0)
}

// One end's new place on one axis, in a row.
spec fn moved(place: Place, from: Place, to: Place, fraction: Int) -> i32 {
  odd(Int(stored(place)) + part_in(gap_of(stored(from), stored(to)), fraction))
}

spec fn moved_back(place: Place, from: Place, to: Place, fraction: Int) -> i32 {
  odd(Int(stored(place)) - 1 - part_in(gap_of(stored(from), stored(to)), fraction))
}

// An excess under 2^n leaves a bone under 1.25 times its length, and closes 2^(n - 31) of that.
proof fn a_push_is_small(gap: Int, length: Offset, excess: Int, gain: Gain, bits: Size) {
  require bits <= excess_bits, -(1 << bits) <= excess < 1 << bits
  require length > 0, 2 * gap * gap <= 3 * length * length

  spec fraction = (excess * gain) >> 30
  spec move = (gap * fraction + (1 << 30)) >> 31
  claim -(1 << 28) <= gap <= 1 << 28 and -(1 << 29) <= fraction <= 1 << 29
  claim -push_of(length, bits) <= move <= push_of(length, bits)

  most = 5 * length / 4 + 1
  prove -most <= gap <= most
  prove -(1 << bits) <= fraction <= 1 << bits
}

// While its excess is under the alarm's limit, a plain bone meets no cap, and moves its ends
// little.
pub proof fn a_quiet_bone_meets_no_cap(from: Point, to: Point, bone: Bone, excess: Int) {
  require is_within(from, reach), is_within(to, reach)
  require excess
    == (forces.squared_span(from, to) - Int(bone.rod.length) * bone.rod.length) >> bone.rod.shift
  require -(1 << bone.bits) <= excess < 1 << bone.bits

  spec from_part = (excess * bone.rod.from_gain) >> 30
  spec to_part = (excess * bone.rod.to_gain) >> 30
  spec across = Int(to.x) - from.x
  spec up = Int(to.y) - from.y
  spec ends = forces.braced(from, to, bone.rod)
  claim ends.0.x == from.x + ((across * from_part + (1 << 30)) >> 31)
  claim ends.0.y == from.y + ((up * from_part + (1 << 30)) >> 31)
  claim ends.1.x == to.x - ((across * to_part + (1 << 30)) >> 31)
  claim ends.1.y == to.y - ((up * to_part + (1 << 30)) >> 31)
  claim is_near(ends.0, from, bone.push()) and is_near(ends.1, to, bone.push())

  length = Int(bone.rod.length)
  prove forces.squared_span(from, to) == across * across + up * up
  prove -(1 << 29) <= excess < 1 << 29
  prove across * across + up * up - length * length < (1 << 29) * (1 << bone.rod.shift)
  a_push_is_small(across, bone.rod.length, excess, bone.rod.from_gain, bone.bits)
  a_push_is_small(up, bone.rod.length, excess, bone.rod.from_gain, bone.bits)
  a_push_is_small(across, bone.rod.length, excess, bone.rod.to_gain, bone.bits)
  a_push_is_small(up, bone.rod.length, excess, bone.rod.to_gain, bone.bits)
  prove bone.push() <= 100_000_000
}

proof fn a_quiet_bone_is_exact(from: Point, to: Point, bone: Bone) {
  require is_within(from, reach), is_within(to, reach), strays_of(from, to, bone) == 0

  spec excess = unscaled_of(from, to, bone.rod.length) >> bone.shift
  spec from_part = fraction_of(excess, bone.rod.from_gain)
  spec to_part = fraction_of(excess, bone.rod.to_gain)
  spec ends = forces.braced(from, to, bone.rod)
  claim moved(from.x, from.x, to.x, from_part) == stored(ends.0.x)
  claim moved(from.y, from.y, to.y, from_part) == stored(ends.0.y)
  claim moved_back(to.x, from.x, to.x, to_part) == stored(ends.1.x)
  claim moved_back(to.y, from.y, to.y, to_part) == stored(ends.1.y)
  claim is_near(ends.0, from, bone.push()) and is_near(ends.1, to, bone.push())

  length = Int(bone.rod.length)
  unscaled = unscaled_of(from, to, length)
  (across, up) = (Int(to.x) - from.x, Int(to.y) - from.y)
  quiet_means_small(unscaled, bone.shift, bone.bits)
  prove -(1 << 29) <= excess < 1 << 29
  prove unscaled < (1 << 29) * (1 << bone.shift)
  prove 1 << bone.shift == 16 * (1 << bone.rod.shift)
  a_short_span_is_true(from, to)
  prove excess == (across * across + up * up - length * length) >> bone.rod.shift
  a_push_is_small(across, bone.rod.length, excess, bone.rod.from_gain, bone.bits)
  a_push_is_small(up, bone.rod.length, excess, bone.rod.from_gain, bone.bits)
  a_push_is_small(across, bone.rod.length, excess, bone.rod.to_gain, bone.bits)
  a_push_is_small(up, bone.rod.length, excess, bone.rod.to_gain, bone.bits)
  prove from_part == (excess * bone.rod.from_gain) >> 30
    and to_part == (excess * bone.rod.to_gain) >> 30
  a_move_rounds(from.x, across, from_part)
  a_move_rounds(from.y, up, from_part)
  a_move_rounds(to.x, across, to_part)
  a_move_rounds(to.y, up, to_part)
  prove ends.0.x == from.x + ((across * from_part + (1 << 30)) >> 31)
  prove ends.1.x == to.x - ((across * to_part + (1 << 30)) >> 31)
  prove ends.1.y == to.y - ((up * to_part + (1 << 30)) >> 31)
}

spec fn stretch_of(joint: Point, hook: Point, length: Offset, gauge: Gauge) -> Int {
  max(unscaled_of(joint, hook, length) >> (gauge.shift + 4), 0)
}

proof fn a_quiet_string_is_exact(joint: Point, hook: Point, length: Offset, gauge: Gauge) {
  require is_within(joint, reach), is_within(hook, reach), gauge.shift <= 25
  require stretch_of(joint, hook, length, gauge) < 1 << excess_bits

  spec tension = fraction_of(stretch_of(joint, hook, length, gauge), gauge.gain)
  spec end = forces.pulled(joint, hook, length, gauge)
  claim moved(joint.x, joint.x, hook.x, tension) == stored(end.x)
  claim moved(joint.y, joint.y, hook.y, tension) == stored(end.y)
  claim is_within(end, reach)

  square = Int(length) * length
  unscaled = unscaled_of(joint, hook, length)
  excess = stretch_of(joint, hook, length, gauge)
  (across, up) = (Int(hook.x) - joint.x, Int(hook.y) - joint.y)
  a_short_span_is_true(joint, hook)
  prove unscaled == 16 * (across * across + up * up - square)
  prove excess == max((across * across + up * up - square) >> gauge.shift, 0)
  prove tension == (excess * gauge.gain) >> 30
  a_move_rounds(joint.x, across, tension)
  a_move_rounds(joint.y, up, tension)
}

spec fn stretch_in(across: Row, up: Row, winding: Winding, side: Int, pair: Int) -> Int {
  require 0 <= side < 2, 0 <= pair < pairs

  lane = 2 * pair + side
  unscaled =
    squares_of(across[lane], up[lane]) - 16 * Int(winding.length(lane)) * winding.length(lane)
  max(unscaled >> winding.shifts[side][pair], 0)
}

spec fn is_tension(
  across: Row,
  up: Row,
  winding: Winding,
  tensions: Wide,
  side: Int,
  pair: Int,
) -> Bool {
  require 0 <= side < 2, 0 <= pair < pairs

  stretch = stretch_in(across, up, winding, side, pair)
  stretch < 1 << excess_bits
    and tensions[side][pair] == fraction_of(stretch, winding.gains[side][pair])
}

// How far `tensions_of` has got, when it's about to work on this side and pair.
spec fn is_tensed(
  across: Row,
  up: Row,
  winding: Winding,
  tensions: Wide,
  before: Alarm,
  alarm: Alarm,
  next_side: Int,
  next_pair: Int,
) -> Bool {
  alarm.places == before.places and alarm.bones == before.bones and every pair in 0..pairs {
    if 0 <= alarm.strings[pair] < 1 << excess_bits {
      0 <= before.strings[pair] < 1 << excess_bits and every side in 0..2 {
        if winding.is_sound() and (side < next_side or (side == next_side and pair < next_pair)) {
          is_tension(across, up, winding, tensions, side, pair)
        }
      }
    }
  }
}

proof fn small_or(a: Int, b: Int) {
  require -(1 << 63) <= a < 1 << 63, -(1 << 63) <= b < 1 << 63
  claim (0 <= (a | b) < 1 << excess_bits)
    == (0 <= a < 1 << excess_bits and 0 <= b < 1 << excess_bits)
}

proof fn near_or(a: i32, b: i32, c: i32) {
  claim (0 <= (a | (b | c)) < 1 << 30)
    == (0 <= a < 1 << 30 and 0 <= b < 1 << 30 and 0 <= c < 1 << 30)
}

proof fn slowing_is_exact(joint: Point, previous: Point, loss: Friction) {
  spec plain = forces.slowed(joint, previous, loss)
  claim slowed_place(stored(joint.x), stored(previous.x), loss) == stored(plain.x)
  claim slowed_place(stored(joint.y), stored(previous.y), loss) == stored(plain.y)
}
