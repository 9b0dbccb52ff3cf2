// Revises a plan, by working through it from start to end and nudging each passage.
//
// The director is free to guess, since a revision is measured before it's kept.
import random
import ./plan { Plan, Show }
import ./trials { Nudge, Passage, Playhead }
import ./units { grains_per_mm }

// How far a bump reaches each way, in ticks. Rehearsals take turns at broad and fine changes.
const reaches = [40, 24, 14]

// A motor is probed with a bump of 0.25 to 8 mm. The larger ones can take up a string's slack.
const min_probe = grains_per_mm / 4
const probe_sizes = 6

const blend_count = 16

// The same arguments always give the same revision, and each rehearsal's number gives another.
pub fn revise(show: Show, take plan: Plan, rehearsal: Size) -> Plan {
  var rng = random.new(rehearsal), playhead = Playhead(show)
  reach = reaches[rehearsal % reaches.size]
  for peak in reach + rng.below(reach)..=show.script.last_tick by reach {
    playhead.play_to(plan, peak - reach)
    passage = Passage(show, playhead, peak, reach)
    passage.apply(best_nudge(passage, plan, edit rng), edit plan)
  }

  plan
}

// Probes each motor alone, up and down, and then tries blends of what the probes suggest.
fn best_nudge(passage: Passage, plan: Plan, edit rng: random.Rng) -> Nudge {
  still = List.filled(plan.motors, 0)
  heights = List.filled_by(plan.motors, _ => min_probe << rng.below(probe_sizes))
  var nudges: List<Nudge> = [still]
  for motor, height in heights {
    for signed in [height, -height] {
      var probe = still
      probe[motor] = signed
      nudges.push(probe)
    }
  }

  var costs = passage.costs(plan, nudges)
  suggested = List.filled_by(plan.motors, motor => {
    suggestion(heights[motor], costs[2 * motor + 2], costs[0], costs[2 * motor + 1])
  })

  blends = List.filled_by(blend_count, index => blend(suggested, index, edit rng))
  costs.extend(passage.costs(plan, blends))
  nudges.extend(blends)

  // On a tie this is the first, which changes nothing.
  nudges[costs.find_min_by(cost => cost) else panic("there are costs")]
}

// The height at the bottom of the parabola through three costs, but not too far beyond them.
fn suggestion(height: Int, below: F64, here: F64, above: F64) -> Int {
  curvature = below + above - 2.0 * here
  slope = (below - above) / 2.0
  if slope == 0.0 { return 0 }

  multiple = slope / max(curvature, slope.abs() / 4.0)
  (F64(height) * multiple).to_int() else panic("it's at most four times the height")
}

// The motors affect each other, so their suggestions may be too much when they're taken together.
// The first few blends scale them all alike, and the others scale each at random.
fn blend(suggested: Nudge, index: Size, edit rng: random.Rng) -> Nudge {
  suggested.map(height => height * (if index < 4 { index + 1 } else { rng.below(6) }) / 4)
}
