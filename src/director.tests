import sim
import ./plain
import ./plain_director
import ./samples

test "a suggestion is the bottom of the parabola, within four probes" {
  expect suggestion(100, 2.25, 0.25, 0.25) == 50
  expect suggestion(100, 1.0, 2.0, 3.0) == -400
  expect suggestion(100, 5.0, 5.0, 5.0) == 0
}

// Returns the revised plan, and its error.
fn revise(show: Show, plan: Plan, rehearsal: Size, page_ticks: Size = 64) -> (Plan, Int) {
  stage = Stage(show)
  var revision = Revision(stage, rehearsal), unread = copy plan, wishes = List<i32>()
  while not unread.wishes.is_empty() {
    page = unread.tear_off(min(unread.first + page_ticks, unread.end()))
    for finished in revision.read(stage, Page { plan: Frozen.of(page.packed()) }) {
      wishes.extend(finished.plan.unpacked().wishes)
    }
  }

  (Plan { motors: plan.motors, wishes }, revision.finish([]).estimate)
}

test "the director learns to stop a weight from swinging after a quick move" {
  show = samples.show(samples.pendulum, "at 60 strike rest until 110 shift 80 0")
  first = plan.first_plan(show)
  var revised = first
  for rehearsal in 1..=3 { revised = revise(show, revised, rehearsal).0 }
  expect plain.error(show, revised) < plain.error(show, first) / 5
}

test "a plan that can't be bettered is left alone" {
  show = samples.show(samples.pendulum, "at 10 strike rest")
  first = plan.first_plan(show)
  expect plain.tracks(show, revise(show, first, 1).0) == plain.tracks(show, first)
}

fn expect_plain_revision(show: Show, rehearsal: Size, page_ticks: Size) {
  first = plan.first_plan(show)
  revised = if rehearsal == 0 { first } else { plain_director.revise(show, first, rehearsal - 1) }
  expect revise(show, first, rehearsal, page_ticks) == (revised, plain.error(show, revised))
}

test "the example's figure is revised just as the plain director would" {
  set_time_limit(120s)
  script = "pose up\nput front_hand at 112 325\nat 30 strike up until 34 shift 20 0"
  expect_plain_revision(samples.show(samples.runa, script), each(0..=3), 64)
}

test "any figure is revised just as the plain director would" (is_wild: Bool, rehearsal: u8) {
  set_time_limit(120s)
  (figure_text, script_text) = (samples.any_figure(is_wild), samples.any_script(is_wild))
  trace(figure_text + script_text)
  expect_plain_revision(samples.show(figure_text, script_text), rehearsal, sim.one_of([1, 64, 500]))
}
