// Revises a plan, by working through it from start to end and nudging each passage.
//
// The director is free to guess, since a revision is measured before it's kept.
import random
import ./performance { Performance }
import ./plan { Plan }
import ./trail { Trail }
import ./trials { Nudge, Passage, Stage, Trials }
import ./units { grains_per_mm }

// How far a bump reaches each way, in ticks. Rehearsals take turns at broad and fine changes.
const reaches = [40, 24, 14]

// A motor is probed with a bump of 0.25 to 8 mm. The larger ones can take up a string's slack.
const min_probe = grains_per_mm / 4
const probe_sizes = 6

const blend_count = 16

// The same arguments always give the same revision, and each rehearsal's number gives another.
pub fn revise(stage: Stage, take plan: Plan, rehearsal: Size) -> Performance {
  show = stage.show
  reach = reaches[rehearsal % reaches.size]
  var rng = random.new(rehearsal), trials = Trials()
  offset = rng.below(reach)
  var trail = Trail(show, stage.puppet, reach, offset)
  trail.play_to(plan, offset)
  for start in offset..=show.script.last_tick - reach by reach {
    trail.leave(show, start)
    improve(stage, Passage(show, start, reach), edit plan, edit trail, edit trials, edit rng)
  }

  trail.leave(show, show.script.last_tick)
  Performance { plan, error: trail.tally.error() }
}

// Probes each motor alone, up and down, and then tries blends of what the probes suggest.
fn improve(
  stage: Stage,
  passage: Passage,
  edit plan: Plan,
  edit trail: Trail,
  edit trials: Trials,
  edit rng: random.Rng,
) {
  heights = List.filled_by(plan.motors, _ => min_probe << rng.below(probe_sizes))
  var probes = List<Nudge>()
  for motor, height in heights {
    for signed in [height, -height] {
      probes.push(List.filled_by(plan.motors, index => if index == motor { signed } else { 0 }))
    }
  }

  costs = trials.costs(stage, plan, passage, probes, edit trail)
  still = trail.cost()
  suggested = List.filled_by(plan.motors, motor => {
    suggestion(heights[motor], costs[2 * motor + 1], still, costs[2 * motor])
  })

  blends = List.filled_by(blend_count, index => blend(suggested, index, edit rng))
  _ = trials.costs(stage, plan, passage, blends, edit trail)
  trials.conclude(stage, passage, still, edit plan, edit trail)
}

// The height at the bottom of the parabola through three costs, but not too far beyond them.
fn suggestion(height: Int, below: F64, here: F64, above: F64) -> Int {
  curvature = below + above - 2.0 * here
  slope = (below - above) / 2.0
  if slope == 0.0 { return 0 }

  multiple = slope / max(curvature, slope.abs() / 4.0)
  (F64(height) * multiple).to_int() else panic("it's at most four times the height")
}

// The motors affect each other, so their suggestions may be too much when they're taken together.
// The first few blends scale them all alike, and the others scale each at random.
fn blend(suggested: Nudge, index: Size, edit rng: random.Rng) -> Nudge {
  suggested.map(height => height * (if index < 4 { index + 1 } else { rng.below(6) }) / 4)
}
