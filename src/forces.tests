fn at(x_mm: Int, y_mm: Int) -> Point {
  Point { x: i32(x_mm * grains_per_mm), y: i32(y_mm * grains_per_mm) }
}

type Length = i32 where min_length <= it <= units.max_length

test "a string never leaves its joint farther from the hook" (
  joint: Point,
  hook: Point,
  length: Length,
) {
  after = pulled(joint, hook, length, Gauge(length))
  expect after.squared_distance(hook) <= joint.squared_distance(hook)
  if joint.distance(hook) < length { expect after == joint }
  if joint.distance(hook) > length + 2 { expect after != joint }
}

test "a string of any length takes up a small stretch in one step" (length: Length) {
  stretch = length / 1000
  after = pulled(Point { x: 0, y: -length - stretch }, at(0, 0), length, Gauge(length))
  expect after.x == 0 and (after.y + length).abs() <= stretch / 100
}

test "a bone pulls and pushes, and its lighter end moves farther" {
  length: Offset = 100 * grains_per_mm
  error = each(-1, 1)
  (heavy, light) = braced(at(0, 0), at(100 + error, 0), Rod(length, 30, 10))
  expect (light.x - heavy.x - length).abs() < grains_per_mm / 50
  expect (heavy.x - error * grains_per_mm / 4).abs() < grains_per_mm / 100
}

test "the floor grips a joint by how hard it's pressed" {
  expect grounded(at(3, 1), at(0, 1)) == at(3, 1)
  expect grounded(at(3, -2), at(0, 0)) == at(2, 0)
  expect grounded(at(-3, -8), at(0, 0)) == at(0, 0)
}

test "drag takes its share of the speed" {
  expect slowed(at(100, -100), at(0, 0), friction(0)) == at(0, 0)
  expect slowed(at(100, -100), at(0, 0), friction(250)) == at(25, -25)
  expect slowed(at(100, -100), at(0, 0), friction(1000)) == at(100, -100)
}
