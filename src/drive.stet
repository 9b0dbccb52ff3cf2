// Works a motor in sixteen lanes at once, each with its own nudge to the same wish.
import ./motor { Motor }
import ./plan { whole }
import ./rows { lanes }
import ./units { Offset }

// The part of a nudge's height that applies at a tick.
pub type Bump = i32 where 0 <= it <= whole

type Shift = Int where 30 <= it <= 60

// A Motor, with its numbers in 32 bits. To divide by the step, a wish is counted from the step at
// `base`, which makes it positive and under 2^30, and is then multiplied by `reciprocal` and
// shifted.
pub type Drive {
  pub readonly motor: Motor,
  stride: i32 where 0 <= it <= 20_000_000,
  step: Offset,
  base: Offset,
  rounding: i32 where -(1 << 30) <= it <= 1 << 30,
  reciprocal: i32,
  shift: Shift,
}

pub fn Drive.new(motor: Motor) -> Drive {
  step = motor.rating.step
  base = Int(motor.rating.low).floor_div(step)
  shift = 30 + (step - 1).bit_width()
  Drive {
    motor,
    stride: i32(motor.steps_per_tick),
    step: i32(step),
    base: i32(base),
    rounding: i32(step / 2 - base * step),
    reciprocal: i32((1 << shift) / step + 1),
    shift,
  }
}

// A wish is kept in its motor's range, or a later nudge would have no effect on it.
pub inline fn Drive.nudged(self, wish: Offset, height: Offset, bump: Bump) -> Offset {
  max(min(wish + i32(Int(height) * Int(bump) / whole), @motor.rating.high), @motor.rating.low)
}

// What Motor.follow returns for each lane's nudged wish.
pub inline fn Drive.follow(
  self,
  from: [Offset; lanes],
  wish: Offset,
  heights: [Offset; lanes],
  bump: Bump,
) -> [Offset; lanes] {
  var found = [Offset(0); lanes]
  for lane in 0..lanes {
    rounded = @nudged(wish, heights[lane], bump) + @rounding
    nearest = @base + i32((Int(rounded) * Int(@reciprocal)) >> @shift)
    goal = max(min(nearest, @motor.highest), @motor.lowest)
    found[lane] = max(min(goal, from[lane] + @stride), from[lane] - @stride)
  }

  found
}

pub inline fn Drive.grains(self, positions: [Offset; lanes]) -> [Offset; lanes] {
  var found = [Offset(0); lanes]
  for lane in 0..lanes { found[lane] = positions[lane] * @step }
  found
}
