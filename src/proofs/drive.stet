// Why a Drive's arithmetic in grains gives the Motor's answers in steps.
part of drive

proof fn counting_from(number: Int, base: Int, step: Int) {
  require step > 0, number >= base * step
  claim base * step + (number - base * step) / step * step == number.floor_div(step) * step
}

proof fn clamping_in_grains(motor: Motor, from: Int, goal: Int) {
  require motor.lowest <= from <= motor.highest

  spec step = motor.rating.step
  spec most = motor.steps_per_tick
  spec near = max(min(goal * step, from * step + most * step), from * step - most * step)
  claim max(min(near, motor.highest * step), motor.lowest * step)
    == max(min(max(min(goal, motor.highest), motor.lowest), from + most), from - most) * step
}

proof fn multiplying_divides(number: Int, step: Int, scale: Int) {
  require 0 <= number < 1 << 30, step > 0, step * (1 << 30) <= scale
  claim number * (scale / step + 1) / scale == number / step

  reciprocal = scale / step + 1
  quotient = number / step
  prove number * scale <= number * reciprocal * step < (number + 1) * scale
  prove quotient * step * scale <= number * scale
    and (number + 1) * scale <= (quotient + 1) * step * scale
}
