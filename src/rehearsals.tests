import ./samples
import ./plain
import ./plan

test "a revision with the same error isn't kept" {
  show = samples.show(samples.pendulum, "at 0 strike rest shift 5 0")
  pages = performance.first_pages(show)
  first = Performance { pages, error: plain.error(show, plan.first_plan(show)) }
  var other = copy first, best = copy first
  var page = pages[0].plan.unpacked()
  page.wish(50, 0) = 0
  other.pages[0].plan = Frozen.of(page.packed())
  stage = Stage(show)
  expect measured_error(show, Commands(stage, other.pages).tracks) == first.error
  expect Commands(stage, other.pages).tracks != Commands(stage, first.pages).tracks
  expect not keep_if_better(edit best, other) and best == first
}

test "a revision is kept just when it beats all before it" {
  show = samples.show(samples.pendulum, "at 20 strike rest shift 20 5")
  stage = Stage(show)
  var schedule = Schedule(performance.first_pages(show), 10, cores: 1)
  first = schedule.perform(stage)
  schedule.settle(is_kept: true)
  var verdicts = List<Verdict>(), lowest = first.error
  best = rehearse(stage, edit schedule, first, 10, verdict => verdicts.push(verdict))
  for verdict in verdicts {
    expect verdict.is_kept == (verdict.error < lowest)
    lowest = min(lowest, verdict.error)
  }

  expect verdicts.any(verdict => verdict.is_kept) and verdicts.any(verdict => not verdict.is_kept)
  expect measured_error(show, Commands(stage, best.pages).tracks) == lowest
}
