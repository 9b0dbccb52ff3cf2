// Works a motor in sixteen lanes at once, each with its own nudge to the same wish.
part proofs/drive

import ./motor { Motor }
import ./plan { whole }
import ./rows { lanes }
import ./units { Offset, max_length }

// The part of a nudge's height that applies at a tick.
pub type Bump = i32 where 0 <= it <= whole

type Shift = Int where 30 <= it <= 60

// A Motor, with its numbers in grains and in 32 bits. To find the nearest step, `rounding` is added
// to a wish, which counts it from `base` and makes it positive and under 2^30. Multiplying that by
// `reciprocal`, and shifting it, divides it by the step.
pub type Drive {
  pub readonly motor: Motor,
  lowest: Offset,
  highest: Offset,
  stride: Offset,
  step: Offset,
  base: i32 where -2 * max_length <= it <= max_length,
  rounding: i32 where -max_length <= it <= 3 * max_length,
  reciprocal: i32,
  shift: Shift,
}
  claim @step == @motor.rating.step and @stride == @motor.steps_per_tick * @step
  claim @lowest == @motor.lowest * @step and @highest == @motor.highest * @step
  claim @base == Int(@motor.rating.low).floor_div(@step) * @step and @rounding == @step / 2 - @base
  claim @reciprocal == (1 << @shift) / @step + 1 and @step * (1 << 30) <= 1 << @shift

pub fn Drive.new(motor: Motor) -> Drive {
  claim result.motor == motor

  step = motor.rating.step
  base = Int(motor.rating.low).floor_div(step) * step
  shift = 30 + (step - 1).bit_width()
  Drive {
    motor,
    lowest: motor.grains(motor.lowest),
    highest: motor.grains(motor.highest),
    stride: i32(motor.steps_per_tick * step),
    step: i32(step),
    base: i32(base),
    rounding: i32(step / 2 - base),
    reciprocal: i32((1 << shift) / step + 1),
    shift,
  }
}

// A wish is kept in its motor's range, or a later nudge would have no effect on it.
pub inline fn Drive.nudged(self, wish: Offset, height: Offset, bump: Bump) -> Offset {
  claim @motor.rating.low <= result <= @motor.rating.high

  max(min(wish + i32(Int(height) * Int(bump) / whole), @motor.rating.high), @motor.rating.low)
}

// Whether Motor.follow would go from one position to the other, if they're in grains.
pub spec fn Drive.is_followed(self, from: Offset, wish: Offset, to: Offset) -> Bool {
  every steps in @motor.lowest..=@motor.highest {
    if from == steps * @step { to == @motor.follow(i32(steps), wish) * @step }
  }
}

// Motor.follow, in grains, for a wish that's in the motor's range.
pub inline fn Drive.follow(self, from: Offset, wish: Offset) -> Offset {
  claim if @motor.rating.low <= wish <= @motor.rating.high { @is_followed(from, wish, result) }

  steps = i32((Int(wish + @rounding) * Int(@reciprocal)) >> @shift)

  nearest = @base +% steps *% @step
  prove if @motor.rating.low <= wish <= @motor.rating.high {
    nearest == (wish + @step / 2).floor_div(@step) * @step
  } by {
    multiplying_divides(wish + @rounding, @step, 1 << @shift)
    prove steps == (wish + @rounding) / @step
    counting_from(wish + @step / 2, Int(@motor.rating.low).floor_div(@step), @step)
  }

  prove every start in @motor.lowest..=@motor.highest {
    if @motor.rating.low <= wish <= @motor.rating.high and from == start * @step {
      max(min(max(min(nearest, from + @stride), from - @stride), @highest), @lowest)
        == @motor.follow(i32(start), wish) * @step
    }
  } by {
    clamping_in_grains(@motor, start, (wish + @step / 2).floor_div(@step))
  }

  max(min(max(min(nearest, from + @stride), from - @stride), @highest), @lowest)
}

pub inline fn Drive.follow_nudged(
  self,
  from: [Offset; lanes],
  wish: Offset,
  heights: [Offset; lanes],
  bump: Bump,
) -> [Offset; lanes] {
  claim every lane in 0..lanes {
    @is_followed(from[lane], @nudged(wish, heights[lane], bump), result[lane])
  }

  var wishes = [Offset(0); lanes], found = [Offset(0); lanes]
  for lane in 0..lanes { wishes[lane] = @nudged(wish, heights[lane], bump) }
  for lane in 0..lanes { found[lane] = @follow(from[lane], wishes[lane]) }
  found
}
