// Works a motor in sixteen lanes at once, each with its own nudge to the same wish.
import ./motor { Motor }
import ./plan { whole }
import ./rows { lanes }
import ./units { Offset, max_length }

// The part of a nudge's height that applies at a tick.
pub type Bump = i32 where 0 <= it <= whole

type Shift = Int where 30 <= it <= 60

// A Motor, with its numbers in grains and in 32 bits. To find the nearest step, `rounding` is added
// to a wish, which counts it from `base` and makes it positive and under 2^30. Multiplying that by
// `reciprocal`, and shifting it, divides it by the step.
pub type Drive {
  motor: Motor,
  lowest: Offset,
  highest: Offset,
  stride: Offset,
  step: Offset,
  base: i32 where -2 * max_length <= it <= max_length,
  rounding: i32 where -max_length <= it <= 3 * max_length,
  reciprocal: i32,
  shift: Shift,
}

pub fn Drive.new(motor: Motor) -> Drive {
  step = motor.rating.step
  base = Int(motor.rating.low).floor_div(step) * step
  shift = 30 + (step - 1).bit_width()
  Drive {
    motor,
    lowest: motor.grains(motor.lowest),
    highest: motor.grains(motor.highest),
    stride: i32(motor.steps_per_tick * step),
    step: i32(step),
    base: i32(base),
    rounding: i32(step / 2 - base),
    reciprocal: i32((1 << shift) / step + 1),
    shift,
  }
}

// A wish is kept in its motor's range, or a later nudge would have no effect on it.
pub inline fn Drive.nudged(self, wish: Offset, height: Offset, bump: Bump) -> Offset {
  max(min(wish + i32(Int(height) * Int(bump) / whole), @motor.rating.high), @motor.rating.low)
}

// Motor.follow, in grains, for a wish that's in the motor's range.
pub inline fn Drive.follow(self, from: Offset, wish: Offset) -> Offset {
  steps = i32((Int(wish + @rounding) * Int(@reciprocal)) >> @shift)

  // The steps come to no more than what was divided, so they can't wrap.
  nearest = @base +% steps *% @step
  max(min(max(min(nearest, from + @stride), from - @stride), @highest), @lowest)
}

pub inline fn Drive.follow_nudged(
  self,
  from: [Offset; lanes],
  wish: Offset,
  heights: [Offset; lanes],
  bump: Bump,
) -> [Offset; lanes] {
  var wishes = [Offset(0); lanes], found = [Offset(0); lanes]
  for lane in 0..lanes { wishes[lane] = @nudged(wish, heights[lane], bump) }
  for lane in 0..lanes { found[lane] = @follow(from[lane], wishes[lane]) }
  found
}
