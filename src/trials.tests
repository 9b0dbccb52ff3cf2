import ./performance
import ./samples

// Acts out the whole plan with one puppet, and adds up the passage's aims.
fn plain_cost(show: Show, plan: Plan, passage: Passage) -> F64 {
  var cost = 0.0
  performance.act(show, plan.tracks(show), (tick, puppet) => {
    beat = passage.beats.first_where(beat => beat.tick == tick) else return
    for aim in beat.aims {
      cost += aim.weight * F64(puppet.place(aim.joint).squared_distance(aim.place)) / 1e10
    }
  })

  cost
}

test "a trial costs what the nudged plan would in a real performance" {
  show = samples.show(samples.arm, samples.wave)
  first = plan.first_plan(show)
  var playhead = Playhead(show)
  playhead.play_to(first, 15)
  passage = Passage(show, playhead, 25, 10)

  // There's more than a batch of them, and the largest are beyond the motors' speed and range.
  nudges = List.filled_by(lanes + 2, i => [i, -i * i, i * i].map(mm => mm * grains_per_mm))
  costs = passage.costs(first, nudges)
  for index in [0, 1, 7, lanes - 1, lanes, lanes + 1] {
    var changed = copy first
    passage.apply(nudges[index], edit changed)
    expect (costs[index] / plain_cost(show, changed, passage) - 1.0).abs() < 1e-9
  }
}

test "a nudge is a smooth bump, which leaves the ticks before it alone" {
  show = samples.show(samples.pendulum, "at 0 strike rest")
  var changed = plan.first_plan(show), playhead = Playhead(show)
  playhead.play_to(changed, 2)
  Passage(show, playhead, 6, 4).apply([64, 0], edit changed)
  expect List.filled_by(12, tick => Int(changed.wish(tick, 0)))
    == [0, 0, 0, 10, 32, 54, 64, 54, 32, 10, 0, 0]
}
