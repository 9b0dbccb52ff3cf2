import random
import ./samples

test "each lane moves just as a puppet would alone" (is_wild: Bool, seed: u8) {
  shape = figure.parse(samples.any_figure(is_wild))
  (start, motors) = (puppets.released(shape), shape.motors())
  joints = start.joints.map(point => places_of(_ => point))
  var together = Chorus { joints, previous: joints }, alone = List.filled(lanes, start)
  var from = start.motors.map(grains => [grains; lanes]), rng = random.new(seed)
  for _ in 0..4 {
    var to = copy from
    for index, motor in motors {
      sway = if is_wild { units.max_length } else { units.grains_per_mm }
      for edit goal in to[index] {
        goal = i32((goal + rng.below(2 * sway) - sway).clamp(motor.rating.low, motor.rating.high))
      }
    }

    together.tick(start, from, to)
    for lane, edit puppet in alone {
      puppet.tick(to.map(goals => goals[lane]))
      expect points(together.joints, lane) == puppet.joints
      expect points(together.previous, lane) == puppet.previous
    }

    from = to
  }
}
