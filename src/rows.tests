import ./figure { Grams, min_length }
import ./units { max_length }

type Length = i32 where min_length <= it <= max_length

// How far apart two points are drawn, in thousandths of the length that they should have.
type Span = Int where 0 <= it <= 1500

// As far out as a joint can be while the alarm is quiet.
type Inner = i32 where -2 * max_length <= it <= 2 * max_length

// A place that's about `span` thousandths of `length` from `from`, toward `toward`.
fn beside(from: Point, toward: Point, length: Length, span: Span) -> Point {
  (whole, part) = (max(from.distance(toward), 1), Int(length) * span / 1000)
  Point {
    x: i32(
      (from.x + (Int(toward.x) - from.x) * part / whole).clamp(-2 * max_length, 2 * max_length)
    ),
    y: i32(
      (from.y + (Int(toward.y) - from.y) * part / whole).clamp(-2 * max_length, 2 * max_length)
    ),
  }
}

test "a bone moves its ends as the plain one does, or raises the alarm" (
  place: (Inner, Inner),
  toward: (Inner, Inner),
  length: Length,
  span: Span?,
  masses: (Grams, Grams),
) {
  (from, far) = (Point { x: place.0, y: place.1 }, Point { x: toward.0, y: toward.1 })
  to = if span is some(part) { beside(from, far, length, part) } else { far }
  rod = Rod(length, masses.0, masses.1)
  var alarm = Alarm {}
  (new_from, new_to) = braced(Joint(from), Joint(to), Bone(rod, excess_bits), edit alarm)
  if alarm.is_raised() {
    expect (from.distance(to) - length).abs() > length / 10
  } else {
    for lane in 0..lanes {
      expect (new_from.point(lane), new_to.point(lane)) == forces.braced(from, to, rod)
    }
  }
}

test "a string moves its joint as the plain one does, or raises the alarm" (
  place: (Inner, Inner),
  toward: (Inner, Inner),
  length: Length,
  span: Span?,
) {
  (hook, far) = (Point { x: place.0, y: place.1 }, Point { x: toward.0, y: toward.1 })
  joint = if span is some(part) { beside(hook, far, length, part) } else { far }
  var alarm = Alarm {}, winding = Winding {}
  winding.start([length; lanes], [length; lanes])
  found = pulled(Joint(joint), Joint(hook), winding, edit alarm)
  if alarm.is_raised() {
    expect joint.distance(hook) > length + length / 10
  } else {
    for lane in 0..lanes {
      expect found.point(lane) == forces.pulled(joint, hook, length, Gauge(length))
    }
  }
}

test "a joint that's over 4 m from its hook raises the alarm" {
  var alarm = Alarm {}, winding = Winding {}
  winding.start([93_420_341; lanes], [93_420_341; lanes])
  _ = pulled(
    Joint(Point { x: 0, y: -400_000_000 }),
    Joint(Point { x: 0, y: 43_450_571 }),
    winding,
    edit alarm,
  )
  expect alarm.is_raised()
}

test "a move of exactly half a grain rounds as the plain one does" {
  // The gap is 2^23, so the move ends in a half whenever its fraction is an odd multiple of 2^7.
  (from, to) = (Point { x: 0, y: 0 }, Point { x: each(1 << 23, -1 << 23), y: 0 })
  for length in (1 << 23) - 300..(1 << 23) + 300 {
    rod = Rod(i32(length), 3, 5)
    var alarm = Alarm {}
    (new_from, new_to) = braced(Joint(from), Joint(to), Bone(rod, excess_bits), edit alarm)
    expect (new_from.point(0), new_to.point(1)) == forces.braced(from, to, rod)
  }
}

test "each lane of a string has the plain gauge" (from: [Length; lanes], to: [Length; lanes]) {
  var winding = Winding {}
  var first = [Offset(0); lanes], last = [Offset(0); lanes]
  for lane in 0..lanes { (first[lane], last[lane]) = (from[lane], to[lane]) }
  winding.start(first, last)
  for lane in 0..lanes {
    gauge = Gauge(max(from[lane], to[lane]))
    expect winding.shifts[lane % 2][lane / 2] == gauge.shift + 4
    expect winding.gains[lane % 2][lane / 2] == gauge.gain
  }
}

test "a gain is rounded down even where a float's quotient rounds up to a whole number" {
  var winding = Winding {}, length: Length = 12145852
  divisor = (Int(length) * length) >> Gauge(length).shift
  expect F64(1 << 60) / F64(divisor) == F64(Gauge(length).gain + 1)
  winding.start([length; lanes], [length; lanes])
  expect winding.gains[0][0] == Gauge(length).gain
}

test "long bones together have a lower limit on their excess" {
  expect bone_excess_bits([max_length; 2]) == excess_bits
  expect bone_excess_bits([max_length; 3]) == excess_bits - 1
}
