import ./plain
import ./samples

test "a suggestion is the bottom of the parabola, within four probes" {
  expect suggestion(100, 2.25, 0.25, 0.25) == 50
  expect suggestion(100, 1.0, 2.0, 3.0) == -400
  expect suggestion(100, 5.0, 5.0, 5.0) == 0
}

test "the director learns to stop a weight from swinging after a quick move" {
  show = samples.show(samples.pendulum, "at 60 strike rest until 110 shift 80 0")
  first = Performance(show, plan.first_plan(show))
  var revised = first.plan
  for rehearsal in 0..3 { revised = revise(Stage(show), revised, rehearsal).plan }
  expect Performance(show, revised).error < first.error / 5
}

test "a plan that can't be bettered is left alone" {
  show = samples.show(samples.pendulum, "at 10 strike rest")
  expect revise(Stage(show), plan.first_plan(show), 0).plan.tracks(show)
    == plan.first_plan(show).tracks(show)
}

fn expect_plain_revision(show: plan.Show, rehearsal: Size) {
  first = plan.first_plan(show)
  expect revise(Stage(show), first, rehearsal)
    == Performance(show, plain.revise(show, first, rehearsal))
}

test "the example's figure is revised just as the plain director would" {
  set_time_limit(120s)
  script = "pose up\nput front_hand at 112 325\nat 30 strike up until 34 shift 20 0"
  expect_plain_revision(samples.show(samples.runa, script), each(0..3))
}

test "any figure is revised just as the plain director would" (is_wild: Bool, rehearsal: u8) {
  set_time_limit(120s)
  (figure_text, script_text) = (samples.any_figure(is_wild), samples.any_script(is_wild))
  trace(figure_text + script_text)
  expect_plain_revision(samples.show(figure_text, script_text), rehearsal)
}
