import ./samples
import ./plain
import ./plan

test "a revision with the same error isn't kept" {
  stage = Stage(samples.show(samples.pendulum, "at 0 strike rest shift 5 0"))
  var changed = plan.first_plan(stage.show)
  first = plain.performance_of(stage, changed)
  changed.wish(50, 0) = 0
  other = plain.performance_of(stage, changed)
  var best = copy first
  expect other.error == first.error and other.make_commands().tracks != first.make_commands().tracks
  expect not keep_if_better(edit best, other)
  expect best.make_commands().tracks == first.make_commands().tracks and best.cuts == first.cuts
}

test "a revision is kept just when it beats all before it" {
  show = samples.show(samples.pendulum, "at 20 strike rest shift 20 5")
  stage = Stage(show)
  var schedule = Schedule(performance.first_pages(show), 10, cores: 1)
  first = Performance(stage, schedule.perform(stage).0)
  schedule.settle(is_kept: true)
  var verdicts = List<Verdict>(), lowest = first.error
  best = rehearse(edit schedule, first, 10, verdict => verdicts.push(verdict))
  for verdict in verdicts {
    expect verdict.is_kept == (verdict.error < lowest)
    lowest = min(lowest, verdict.error)
  }

  expect verdicts.any(verdict => verdict.is_kept) and verdicts.any(verdict => not verdict.is_kept)
  expect plain.measured_error(show, best.make_commands().tracks) == lowest
}
