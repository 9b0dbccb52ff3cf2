// Why a Drive's arithmetic in grains gives the Motor's answers in steps.
part of drive

proof fn counting_from(number: Int, base: Int, step: Int) {
  require step > 0, number >= base * step
  claim base * step + (number - base * step) / step * step == number.floor_div(step) * step

  prove (number - base * step) / step == number.floor_div(step) - base
}

proof fn clamping_in_grains(motor: Motor, from: Int, goal: Int) {
  require motor.lowest <= from <= motor.highest

  spec step = motor.rating.step
  spec most = motor.steps_per_tick
  spec near = max(min(goal * step, from * step + most * step), from * step - most * step)
  claim max(min(near, motor.highest * step), motor.lowest * step)
    == max(min(max(min(goal, motor.highest), motor.lowest), from + most), from - most) * step

  steps = max(min(goal, from + most), from - most)
  prove near == steps * step
  prove max(min(steps * step, motor.highest * step), motor.lowest * step)
    == max(min(steps, motor.highest), motor.lowest) * step
  prove max(min(steps, motor.highest), motor.lowest)
    == max(min(max(min(goal, motor.highest), motor.lowest), from + most), from - most)
}

proof fn multiplying_divides(number: Int, step: Int, scale: Int) {
  require 0 <= number < 1 << 30, step > 0, step * (1 << 30) <= scale
  claim number * (scale / step + 1) / scale == number / step

  reciprocal = scale / step + 1
  quotient = number / step
  prove scale < reciprocal * step <= scale + step
  prove number * step < scale
  prove number * scale <= number * reciprocal * step < (number + 1) * scale
  prove quotient * step * scale <= number * scale
    and (number + 1) * scale <= (quotient + 1) * step * scale
  prove quotient * scale <= number * reciprocal < (quotient + 1) * scale
}
