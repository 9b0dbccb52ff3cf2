import ./samples
import ./plan

test "a revision with the same error isn't kept" {
  show = samples.show(samples.pendulum, "at 0 strike rest shift 5 0")
  first = Performance(show, plan.first_plan(show))
  var other_plan = first.plan, best = copy first
  other_plan.wish(50, 0) = 0
  other = Performance(show, other_plan)
  expect other.error == first.error and other.plan.tracks(show) != first.plan.tracks(show)
  expect not keep_if_better(edit best, other) and best == first
}

test "a revision is kept just when it beats all before it" {
  show = samples.show(samples.pendulum, "at 20 strike rest shift 20 5")
  first = Performance(show, plan.first_plan(show))
  var verdicts = List<Verdict>(), lowest = first.error
  best = rehearse(Stage(show), first, 10, verdict => verdicts.push(verdict))
  for verdict in verdicts {
    expect verdict.is_kept == (verdict.error < lowest)
    lowest = min(lowest, verdict.error)
  }

  expect verdicts.any(verdict => verdict.is_kept) and verdicts.any(verdict => not verdict.is_kept)
  expect measured_error(show, best.plan.tracks(show)) == lowest
}
