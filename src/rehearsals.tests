import ./samples
import ./plain
import ./plain_director
import ./plan
import ./motor
import ./units

test "a revision with the same error isn't kept" {
  stage = Stage(samples.show(samples.pendulum, "at 0 strike rest shift 5 0"))
  var changed = plan.first_plan(stage.show)
  first = samples.performance_of(stage, changed)
  changed.wish(50, 0) = 0
  other = samples.performance_of(stage, changed)
  var best = copy first
  expect other.error == first.error and other.make_commands().tracks != first.make_commands().tracks
  expect keep_if_better(edit best, other) == :no_better
  expect best.make_commands().tracks == first.make_commands().tracks and best.cuts == first.cuts
}

test "a revision is kept just when it beats all before it" {
  show = samples.show(samples.pendulum, "at 20 strike rest shift 20 5")
  var (schedule, first) = begin(Stage(show), 10, cores: 1)
  var verdicts = List<Verdict>(), lowest = first.error
  best = rehearse(edit schedule, first, 10, verdict => verdicts.push(verdict))
  for verdict in verdicts {
    expect verdict.outcome == if verdict.error < lowest { :kept } else { :no_better }
    lowest = min(lowest, verdict.error)
  }

  expect verdicts.any(verdict => verdict.outcome is :kept)
  expect verdicts.any(verdict => verdict.outcome is :no_better)
  expect plain.measured_error(show, best.make_commands().tracks) == lowest
}

// The verdicts of the plain director's revisions, and the steps that they end with.
fn plain_rehearsals(show: plan.Show, count: Size) -> (List<Verdict>, List<motor.Track>) {
  var best = plan.first_plan(show), verdicts = List<Verdict>()
  limit = show.figure.strain_limit
  for done in 0..count {
    revised = plain_director.revise(show, best, done)
    error = plain.error(show, revised)
    strain = plain.worst_strain(show, plain.tracks(show, revised))
    was_within = plain.worst_strain(show, plain.tracks(show, best)).amount <= limit
    outcome: Outcome = if error >= plain.error(show, best) {
      :no_better
    } else if was_within and strain.amount > limit {
      :too_strained(strain)
    } else {
      :kept
    }

    if outcome is :kept { best = revised }
    verdicts.push(Verdict { rehearsal: done + 1, error, outcome })
  }

  (verdicts, plain.tracks(show, best))
}

test "a show that comes within the limit stays there, and is still improved" {
  set_time_limit(120s)

  // The first plan's strain is 105.54 mm, and the first revision's is 90.21.
  show = samples.show("{samples.bone}\nstrain 97", samples.spread(240))
  var (schedule, first) = begin(Stage(show), 3, cores: 1)
  expect first.is_over()

  var verdicts = List<Verdict>()
  best = rehearse(edit schedule, first, 3, verdict => verdicts.push(verdict))
  expect verdicts.map(verdict => verdict.outcome) is [:kept, :too_strained(_), :kept]
  expect (verdicts, best.make_commands().tracks) == plain_rehearsals(show, 3)
  expect not best.is_over()
}

test "a revision that would keep a clip from getting home is dropped, unless it's over already" {
  // The winch winds 1 mm a second, so it can get back from 20 mm in time, and not from 35.
  slow = samples.pendulum.replace("700 speed 400 step 0.1", "700 speed 1 step 0.01")
  stage = Stage.for_clip(samples.show(slow, "at 4000 strike rest shift 0 40"), 0)
  [near, far, farther] = [20, 35, 38].map(lift => {
    wishes = List.filled(4101, [0, i32((250 - lift) * units.grains_per_mm)]).flat_map(tick => tick)
    samples.performance_of(stage, plan.Plan { motors: 2, wishes })
  }) else panic("there are three")

  expect far.error < near.error and not near.is_over() and far.is_over()
  var best = copy near
  expect keep_if_better(edit best, far) == :astray and best.error == near.error

  best = copy far
  expect keep_if_better(edit best, near) == :no_better
  expect keep_if_better(edit best, farther) == :kept
}
