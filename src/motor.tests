// Its speed is 3.5 steps a tick, and its range is from 2.5 to 20.5 steps.
const winch = Rating { low: 25, high: 205, speed: 3500, step: 10 }

fn positions_after(wishes: [Int]) -> List<Offset> {
  var track = Track(Motor(winch, 100))
  for wish in wishes { track.follow(wish) }
  track.positions
}

test "a wish within reach is met, to the nearest step" {
  expect positions_after([114, 116, 90]) == [10, 11, 12, 9]
}

test "a far wish is chased at full speed, as far as the last whole step in range" {
  expect positions_after([999; 5]) == [10, 13, 16, 19, 20, 20]
  expect positions_after([-999; 4]) == [10, 7, 4, 3, 3]
}

test "home is rounded into the range" {
  expect Motor(winch, 205).home == 20
  expect Motor(Rating { ..winch, low: -205 }, -204).home == -20
}

test "a motor that can't work is refused" {
  expect Motor(Rating { ..winch, speed: 999 }, 100) fails :too_slow
  expect Motor(winch, each(24, 206)) fails :out_of_range
  expect Motor(Rating { ..winch, low: 21, high: 29 }, 25) fails :no_whole_step
}

test "a driver that counts the steps stays within the rating" (rating: Rating, wishes: List<i32>) {
  motor = Motor(rating, rating.low) catch _ { return }
  var track = Track(motor), count = Int(motor.home)
  for wish in wishes { track.follow(wish) }
  for tick in 0..=wishes.size {
    count += track.steps(tick)
    expect track.steps(tick).abs() * rating.step * 100 <= rating.speed
    expect rating.low <= count * rating.step <= rating.high
    expect track.grains(tick) == count * rating.step
  }
}
