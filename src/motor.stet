// Stepper motors, and the commands that are safe to give them. Each winch has a motor, whose
// position is the length of its string. So has the bar, whose position is its place on the rail.
import ./units { Offset, divide_to_nearest, max_length, ticks_per_second }

pub type StepSize = Int where 1 <= it <= max_length
pub type Speed = Int where 1 <= it <= 10 * max_length

// A motor as the user describes it, in grains and grains a second.
pub data Rating { low: Offset, high: Offset, speed: Speed, step: StepSize }

pub spec fn Rating.allows_position(self, position: Int) -> Bool {
  @low <= position * @step <= @high
}

// Whether the motor can go from one position to the other in a tick.
pub spec fn Rating.allows_move(self, from: Int, to: Int) -> Bool {
  -@speed <= (to - from) * @step * ticks_per_second <= @speed
}

pub table Unfit | message: Str {
  too_slow      | "the speed is less than one step a tick"
  out_of_range  | "the starting position is outside the range"
  no_whole_step | "no whole number of steps is inside the range"
}

// Positions are counted in steps from 0. `home` is the one at tick 0.
pub type Motor {
  pub readonly rating: Rating,
  pub readonly home: Offset,
  pub readonly lowest: Offset,
  pub readonly highest: Offset,
  pub readonly steps_per_tick: Size,
}
  claim @lowest <= @home <= @highest
  claim @rating.allows_position(@lowest) and @rating.allows_position(@highest)
  claim @rating.allows_move(0, @steps_per_tick)
  // These limits are the rating's own, and no tighter.
  claim not @rating.allows_position(@lowest - 1) and not @rating.allows_position(@highest + 1)
  claim not @rating.allows_move(0, @steps_per_tick + 1)

// `start` is in grains, and the motor's home is the allowed position that's nearest to it.
pub fn Motor.new(rating: Rating, start: Int) -> Motor {
  claim if succeeds { result.rating == rating }

  steps_per_tick = rating.speed / (rating.step * ticks_per_second)
  if steps_per_tick == 0 { fail Unfit.too_slow }
  if not rating.low <= start <= rating.high { fail Unfit.out_of_range }

  lowest = Int(rating.low).ceil_div(rating.step)
  highest = Int(rating.high).floor_div(rating.step)
  if lowest > highest { fail Unfit.no_whole_step }

  home = divide_to_nearest(start, rating.step).clamp(lowest, highest)
  Motor { rating, home: i32(home), lowest: i32(lowest), highest: i32(highest), steps_per_tick }
}

// Returns the position a tick after `from`: as near to `wish`, in grains, as the motor can get.
pub fn Motor.follow(self, from: Offset, wish: Int) -> Offset {
  claim if @rating.allows_position(from) {
    @rating.allows_position(result) and @rating.allows_move(from, result)
  }

  // A wish that the rating allows is met.
  claim every to: Offset {
    if wish == to * @rating.step and @rating.allows_position(to) and @rating.allows_move(from, to) {
      result == to
    }
  }

  goal = divide_to_nearest(wish, @rating.step).clamp(@lowest, @highest)
  i32(goal.clamp(from - @steps_per_tick, from + @steps_per_tick))
}

// The limit that a move would pass.
pub type Excess = speed | range

// Returns none if the motor may go from one position to the other in a tick.
pub fn Motor.excess(self, from: Offset, to: Int) -> Excess? {
  claim (result is none) == (@rating.allows_move(from, to) and @rating.allows_position(to))
  claim (result is some(:speed)) == not @rating.allows_move(from, to)

  if not from - @steps_per_tick <= to <= from + @steps_per_tick { return :speed }
  if @lowest <= to <= @highest { none } else { :range }
}

pub fn Motor.grains(self, position: Offset) -> Offset { i32(position * @rating.step) }

// A motor's position at each tick of a show. Only a Track is ever written out as commands.
pub type Track { pub readonly motor: Motor, pub readonly positions: List<Offset> }
  claim @positions.size > 0 and @positions[0] == @motor.home
  claim every position in @positions { @motor.rating.allows_position(position) }
  claim every tick in 1..@positions.size {
    @motor.rating.allows_move(@positions[tick - 1], @positions[tick])
  }

// It has room for `ticks` more.
pub fn Track.new(motor: Motor, ticks: Size = 0) -> Track {
  var positions: List<Offset> = [motor.home]
  positions.reserve(ticks)
  Track { motor, positions }
}

// Adds a tick, in which the motor heads for `wish`.
pub fn Track.follow(edit self, wish: Int) {
  claim @motor == old @motor and @positions.size == old @positions.size + 1

  // A wish that the rating allows is met.
  spec rating = (old @motor).rating
  spec last = (old @positions)[old @positions.size - 1]
  claim every to: Offset {
    if wish == to * rating.step and rating.allows_position(to) and rating.allows_move(last, to) {
      @positions.last() == to
    }
  }

  @positions.push(@motor.follow(@positions[@positions.size - 1], wish))
}

// The steps to take between the tick before and this one.
pub spec fn Track.steps_at(self, tick: Int) -> Int {
  if 0 < tick < @positions.size { @positions[tick] - @positions[tick - 1] } else { 0 }
}

// All the steps up to this tick. They lead from the motor's home to its position then.
pub spec fn Track.steps_by(self, tick: Int) -> Int {
  decreases tick
  claim if 0 <= tick < @positions.size { @motor.home + result == @positions[tick] }

  if tick <= 0 { 0 } else { @steps_by(tick - 1) + @steps_at(tick) }
}

pub fn Track.steps(self, tick: Size) -> Int {
  require tick < @positions.size
  claim result == @steps_at(tick)
  claim -@motor.rating.speed
    <= result * @motor.rating.step * ticks_per_second
    <= @motor.rating.speed
  claim @positions[tick] == result + if tick == 0 { @motor.home } else { @positions[tick - 1] }

  if tick == 0 { 0 } else { Int(@positions[tick]) - @positions[tick - 1] }
}

pub fn Track.grains(self, tick: Size) -> Offset {
  require tick < @positions.size
  claim result == @positions[tick] * @motor.rating.step
  claim @motor.rating.low <= result <= @motor.rating.high

  @motor.grains(@positions[tick])
}
