// Revises a plan, by working through it from start to end and nudging each passage.
//
// The director is free to guess, since a revision is measured before it's kept.
import random
import ./commands { Checkpoint }
import ./performance { Draft, Origin, Page }
import ./plan { Plan, Show }
import ./stages { Stage }
import ./trail { Trail }
import ./trials { Nudge, Passage, Trials }
import ./units { grains_per_mm }

// How far a bump reaches each way, in ticks. Rehearsals take turns at broad and fine changes.
const reaches = [40, 24, 14]

// A motor is probed with a bump of 0.25 to 8 mm. The larger ones can take up a string's slack.
const min_probe = grains_per_mm / 4
const probe_sizes = 6

const blend_count = 16

// A rehearsal that's under way. It has read the pages up to the end of `plan`, and has handed on
// those before it. `start` is that of its next passage, and `handed_on` is the total of their
// misses.
pub type Revision {
  pub readonly origin: Origin,
  reach: Size?,
  rng: random.Rng,
  start: Size,
  plan: Plan,
  trail: Trail,
  handed_on: i128 = 0,
  checkpoints: List<Checkpoint> = [],
}

// The same pages always get the same revision, and each rehearsal's number gives another. Rehearsal
// 0 changes nothing, and so only measures the plan.
pub fn Revision.new(stage: Stage, rehearsal: Size) -> Revision {
  claim result.origin == Origin { rehearsal }

  origin = Origin { rehearsal }
  plan = Plan { motors: stage.drives.size, wishes: [] }
  if rehearsal == 0 {
    ticks = performance.page_ticks(stage.show)
    trail = Trail(stage.show, stage.puppet, ticks, ticks - 1)
    return Revision { origin, reach: none, rng: random.new(0), start: 0, plan, trail }
  }

  reach = reaches[(rehearsal - 1) % reaches.size]
  var rng = random.new(rehearsal - 1)
  start = rng.below(reach)
  Revision { origin, reach, rng, start, plan, trail: Trail(stage.show, stage.puppet, reach, start) }
}

// Takes the next page of the plan, and returns any pages whose revision is now finished.
pub fn Revision.read(edit self, stage: Stage, page: Page) -> List<Page> {
  claim @origin.rehearsal == old @origin.rehearsal and @origin.pages == old @origin.pages + [page]

  show = stage.show
  var finished = List<Page>(), trials = Trials()
  @origin.pages.push(page)
  @plan.wishes.extend(page.plan.unpacked().wishes)
  while @reach is some(reach) and @start + reach <= show.script.last_tick {
    passage = Passage(show, @start, reach)
    if passage.end >= @plan.end() { return finished }

    @leave(show, @start, edit finished)
    improve(stage, passage, edit @plan, edit @trail, edit trials, edit @rng)
    @start += reach
  }

  @leave(show, @plan.end() - 1, edit finished)
  finished
}

// Leaves the ticks up to `last` as they are, and adds any pages that they finish.
fn Revision.leave(edit self, show: Show, last: Size, edit finished: List<Page>) {
  @trail.play_to(@plan, last)
  while @plan.first <= show.script.last_tick {
    end = min(@plan.first + performance.page_ticks(show), show.script.last_tick + 1)
    if end > last + 1 { break }

    @trail.leave(show, end - 1)
    total = @trail.tally.total
    finished.push(Page {
      plan: Frozen.of(@plan.tear_off(end).packed()),
      misses: total - @handed_on,
    })

    @handed_on = total
    if @trail.stops.first() is some(stop) { @checkpoints.push(Checkpoint(stop.tick, stop.puppet)) }
  }

  @trail.leave(show, last)
}

// `pages` are all those that it has returned, once it has read the last.
pub fn Revision.finish(take self, take pages: List<Page>) -> Draft {
  Draft { pages, estimate: @trail.tally.error(), guesses: take @checkpoints }
}

// Probes each motor alone, up and down, and then tries blends of what the probes suggest.
fn improve(
  stage: Stage,
  passage: Passage,
  edit plan: Plan,
  edit trail: Trail,
  edit trials: Trials,
  edit rng: random.Rng,
) {
  heights = List.filled_by(plan.motors, _ => min_probe << rng.below(probe_sizes))
  var probes = List<Nudge>()
  for motor, height in heights {
    for signed in [height, -height] {
      probes.push(List.filled_by(plan.motors, index => if index == motor { signed } else { 0 }))
    }
  }

  costs = trials.costs(stage, plan, passage, probes, edit trail)
  still = trail.cost()
  suggested = List.filled_by(plan.motors, motor => {
    suggestion(heights[motor], costs[2 * motor + 1], still, costs[2 * motor])
  })

  blends = List.filled_by(blend_count, index => blend(suggested, index, edit rng))
  _ = trials.costs(stage, plan, passage, blends, edit trail)
  trials.conclude(stage, passage, still, edit plan, edit trail)
}

// The height at the bottom of the parabola through three costs, but not too far beyond them.
fn suggestion(height: Int, below: F64, here: F64, above: F64) -> Int {
  curvature = below + above - 2.0 * here
  slope = (below - above) / 2.0
  if slope == 0.0 { return 0 }

  multiple = slope / max(curvature, slope.abs() / 4.0)
  (F64(height) * multiple).to_int() else panic("it's at most four times the height")
}

// The motors affect each other, so their suggestions may be too much when they're taken together.
// The first few blends scale them all alike, and the others scale each at random.
fn blend(suggested: Nudge, index: Size, edit rng: random.Rng) -> Nudge {
  suggested.map(height => height * (if index < 4 { index + 1 } else { rng.below(6) }) / 4)
}
