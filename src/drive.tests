import ./motor { Rating }

test "each lane follows its nudged wish as the motor does" (
  rating: Rating,
  wish: Offset,
  heights: [Offset; lanes],
  earlier_wishes: [Offset; lanes],
  bump: Bump,
) {
  motor = Motor(rating, (Int(rating.low) + rating.high) / 2) catch _ { return }
  from = earlier_wishes.map(earlier => motor.follow(motor.home, earlier))
  var grains = [Offset(0); lanes]
  for lane, steps in from { grains[lane] = motor.grains(steps) }
  found = Drive(motor).follow_nudged(grains, wish, heights, bump)
  for lane, height in heights {
    nudged = (wish + Int(height) * bump / whole).clamp(rating.low, rating.high)
    expect found[lane] == motor.grains(motor.follow(from[lane], nudged))
  }
}

test "a wish is rounded to the nearest step, for a step of any size" (step: motor.StepSize) {
  longest = units.max_length
  motor = Motor(
    Rating { low: i32(-longest), high: i32(longest), speed: 10 * longest, step },
    0,
  ) catch _ {
    return
  }

  for whole_steps in [0, -1, motor.lowest, motor.highest - 1] {
    for beyond in -1..=1 {
      wish = i32((whole_steps * step + step / 2 + beyond).clamp(-longest, longest))
      from = i32(whole_steps)
      expect Drive(motor).follow(motor.grains(from), wish) == motor.grains(motor.follow(from, wish))
    }
  }
}
