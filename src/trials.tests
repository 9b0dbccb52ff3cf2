import ./plain
import ./samples

// Acts out the whole plan with one puppet, and adds up the passage's aims.
fn plain_cost(show: Show, plan: Plan, passage: Passage, aims: [trail.Aim]) -> F64 {
  var cost = 0.0
  plain.act(show, plain.tracks(show, plan), (tick, puppet) => {
    if not passage.start < tick <= passage.end { return }
    for joint, place in puppet.joints {
      aim = aims[(tick - passage.start - 1) * puppet.joints.size + joint]
      cost += aim.weight * F64(place.squared_distance(aim.place))
    }
  })

  cost
}

test "a trial costs what the nudged plan would in a real performance" {
  show = samples.show(samples.arm, samples.wave)
  (stage, first, passage) = (Stage(show), plan.first_plan(show), Passage(show, 15, 10))
  var trail = Trail(show, stage.puppet, 10, 5), trials = Trials()
  trail.play_to(first, 15)
  trail.leave(show, 15)

  // There's more than a batch of them, and the largest are beyond the motors' speed and range.
  nudges = List.filled_by(lanes + 2, i => [i, -i * i, i * i].map(mm => mm * units.grains_per_mm))
  costs = trials.costs(stage, first, passage, nudges, edit trail)
  expect costs[0] == trail.cost()
  for index in [0, 1, 7, lanes - 1, lanes, lanes + 1] {
    var changed = copy first
    passage.apply(nudges[index], stage.drives, edit changed)
    expect (costs[index] / plain_cost(show, changed, passage, trail.aims) - 1.0).abs() < 1e-9
  }
}

test "a nudge is a smooth bump, which leaves the ticks before it alone" {
  show = samples.show(samples.pendulum, "at 0 strike rest")
  var changed = plan.first_plan(show)
  Passage(show, 2, 4).apply([64, 0], Stage(show).drives, edit changed)
  expect List.filled_by(12, tick => Int(changed.wish(tick, 0)))
    == [0, 0, 0, 10, 32, 54, 64, 54, 32, 10, 0, 0]
}
