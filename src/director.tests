import ./performance { Performance }
import ./samples

test "a suggestion is the bottom of the parabola, within four probes" {
  expect suggestion(100, 2.25, 0.25, 0.25) == 50
  expect suggestion(100, 1.0, 2.0, 3.0) == -400
  expect suggestion(100, 5.0, 5.0, 5.0) == 0
}

test "the director learns to stop a weight from swinging after a quick move" {
  show = samples.show(samples.pendulum, "at 60 strike rest until 110 shift 80 0")
  first = Performance(show, plan.first_plan(show))
  var revised = first.plan
  for rehearsal in 0..3 { revised = revise(show, revised, rehearsal) }
  expect Performance(show, revised).error < first.error / 5
}

test "a plan that can't be bettered is left alone" {
  show = samples.show(samples.pendulum, "at 10 strike rest")
  expect revise(show, plan.first_plan(show), 0).tracks(show) == plan.first_plan(show).tracks(show)
}
