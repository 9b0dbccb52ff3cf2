// Lengths are whole numbers of grains, and times are whole numbers of ticks.
//
// A grain is 10 nanometers. It's that small so that gravity still moves a joint by over a thousand
// of them in one Verlet step, which keeps rounding out of the motion.

pub const grains_per_mm = 100_000
pub const ticks_per_second = 100

// The walls and the ceiling of the simulated room are 5 m from the middle of the stage's floor. So
// the difference of two places fits in 32 bits, and the square of a distance in 64.
pub const wall = 5000 * grains_per_mm
pub type Place = i32 where -wall <= it <= wall

// A length that the user gives is at most 2 m, so that the sum of two is still in the room.
pub const max_length = 2000 * grains_per_mm
pub type Offset = i32 where -max_length <= it <= max_length

// x grows to the right, and y grows upward from the floor.
pub data Point { x: Place, y: Place }

pub fn Point.squared_distance(self, other: Point) -> Int {
  across = Int(other.x) - @x
  up = Int(other.y) - @y
  across * across + up * up
}

pub fn Point.distance(self, other: Point) -> Int {
  claim never panics

  @squared_distance(other).isqrt()
}

type ExactMm = Decimal(5)
type ShownMm = Decimal(2)

// Reads millimeters, such as "-12.5", as grains.
pub fn read_mm(text: Str) -> Int? { (try ExactMm.read(text)).units }

// Writes grains as millimeters, with nothing rounded.
pub fn exact_mm(grains: Int) -> Text { ExactMm.units(grains).text().without_trailing_zeros() }

// Writes grains as millimeters, to the nearest hundredth.
pub fn mm(grains: Int) -> Text {
  ShownMm.units(divide_to_nearest(grains, grains_per_mm / 100)).text()
}

spec fn sign_of(number: Int) -> List<u8> {
  if number < 0 { ['-'] } else { [] }
}

spec fn last_digit(number: Int) -> u8 { u8('0' + number.floor_mod(10)) }

// The digits of `grains` from the one that counts `unit`s down to the last that isn't 0.
spec fn decimals(grains: Int, unit: Int) -> List<u8> {
  decreases unit

  if unit <= 0 or grains % (10 * unit) == 0 { return [] }
  [last_digit(grains / unit)] + decimals(grains, unit / 10)
}

// What `exact_mm` and `mm` return, for claims.
pub spec fn exact_mm_text(grains: Int) -> List<u8> {
  opaque

  size = max(grains, -grains)
  point: List<u8> = if size % grains_per_mm == 0 { [] } else { ['.'] }
  sign_of(grains)
    + signed_decimal(size / grains_per_mm)
    + point
    + decimals(size % grains_per_mm, 10_000)
}

pub spec fn mm_text(grains: Int) -> List<u8> {
  opaque

  hundredths = (grains + 500).floor_div(1000)
  size = max(hundredths, -hundredths)
  sign_of(hundredths) + signed_decimal(size / 100) + ['.', last_digit(size / 10), last_digit(size)]
}

// Appends what `exact_mm` returns, more quickly.
pub fn add_exact_mm(edit out: List<u8>, grains: Int) {
  claim out == old out + exact_mm_text(grains)

  if grains < 0 { out.push('-') }
  out.extend_number(grains.abs() / grains_per_mm, 10)
  var rest = grains.abs() % grains_per_mm
  if rest > 0 { out.push('.') }
  spec start = out
  spec fraction = rest
  spec var unit = 10_000
  while rest > 0 {
    invariant unit is 10_000 | 1000 | 100 | 10 | 1 | 0
    invariant rest == if unit == 0 { 0 } else { fraction % (10 * unit) * (10_000 / unit) }
    invariant out + decimals(fraction, unit) == start + decimals(fraction, 10_000)

    prove digit(10 * rest / grains_per_mm) == last_digit(fraction / unit)
    out.push(digit(10 * rest / grains_per_mm))
    rest = 10 * rest % grains_per_mm
    spec unit = unit / 10
  }
}

// Appends what `mm` returns, more quickly.
pub inline fn add_mm(edit out: List<u8>, grains: Int) {
  claim out == old out + mm_text(grains)

  hundredths = divide_to_nearest(grains, grains_per_mm / 100)
  size = hundredths.abs()
  if hundredths < 0 { out.push('-') }
  out.extend_number(size / 100, 10)
  out.extend([u8('.'), digit(size / 10 % 10), digit(size % 10)])
}

inline fn digit(value: Int) -> u8 { u8(value) + '0' }

pub spec fn seconds_text(ticks: Size) -> List<u8> {
  signed_decimal(ticks / 100) + ['.', last_digit(ticks / 10), last_digit(ticks)]
}

pub fn seconds(ticks: Size) -> Text {
  claim result.bytes == seconds_text(ticks)

  "{ticks / ticks_per_second}.{(ticks % ticks_per_second).zero_pad(2)}"
}

// A half rounds up.
pub fn divide_to_nearest(amount: Int, divisor: Int) -> Int {
  require divisor > 0

  (amount + divisor / 2).floor_div(divisor)
}

expect read_mm("-12.5") == -1_250_000 and read_mm("0.00625") == 625
expect read_mm("0.000001") is none and read_mm("12mm") is none
expect exact_mm(-1_250_000) == "-12.5" and exact_mm(625) == "0.00625" and exact_mm(0) == "0"
expect mm(-1_250_000) == "-12.50" and mm(1500) == "0.02" and mm(-499) == "0.00"
expect seconds(1205) == "12.05"
expect Point { x: -1, y: 2 }.distance(Point { x: 2, y: 6 }) == 5

test "millimeters are appended just as they're written" (grains: i32, scale: u8) {
  var out = List<u8>()
  number = Int(grains) / 10.pow(scale % 9) * each(1, 100)
  add_mm(edit out, number)
  add_exact_mm(edit out, number)
  expect out == (mm(number) + exact_mm(number)).bytes
}
