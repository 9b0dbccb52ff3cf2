// Improves a performance, one revision at a time. The director proposes, and the measured error,
// the strain and a clip's homecoming decide.
import ./measure { mean_square_error }
import ./performance { Page, Performance, are_over }
import ./schedule { Schedule }
import ./stages { Stage }
import ./strains { Strain }

// A revision is `too_strained` if its error is lower, but it would take the show over the limit.
// It's `astray` if the only trouble is that the clip would no longer get home.
pub type Outcome = kept | no_better | too_strained(Strain) | astray

// Rehearsals are numbered from 1. `error` is that of the revision, in grains.
pub data Verdict { rehearsal: Size, error: Int, outcome: Outcome }

// A lower error doesn't count if it comes from making a performance over that wasn't.
spec fn beats(revised: Performance, best: Performance) -> Bool {
  revised.error < best.error and (not are_over(revised.commands) or are_over(best.commands))
}

spec fn is_unbeaten(performance: Performance) -> Bool {
  every perform(_, _, _, _) returned revised { not beats(revised, performance) }
}

// Plans a show, and measures that first plan. The schedule is then ready for `rehearse`.
pub fn begin(stage: Stage, count: Size, cores: Int) -> (Schedule, Performance) {
  claim result.1.stage == stage

  var schedule = Schedule(performance.first_pages(stage.show), count, cores)
  first = Performance(stage, schedule.perform(stage).0)
  schedule.settle(is_kept: true)
  (schedule, first)
}

// Calls `announce` after each rehearsal, and returns the best performance.
pub fn rehearse(
  edit schedule: Schedule,
  take first: Performance,
  count: Size,
  announce: fn(Verdict),
) -> Performance {
  claim result.stage == old first.stage

  // Whatever the director does, the show is either the first one or a better one.
  claim result == old first
    or mean_square_error(result.commands) < mean_square_error(old first.commands)

  // Rehearsing never tears a figure that the first plan spared and, in a clip, brought home.
  claim if are_over(result.commands) { are_over(old first.commands) }

  // Every rehearsal is measured, and none did better than the one that's returned.
  claim perform.calls.size == count
  claim is_unbeaten(result)

  // Each rehearsal revises the first plan, or one that no rehearsal before it has beaten.
  claim before perform(_, _, rehearsal, pages) {
    rehearsal == perform.calls.size + 1
      and ((pages == old first.pages and is_unbeaten(old first))
        or any perform(_, _, _, _) returned kept {
          pages == kept.pages and beats(kept, old first) and is_unbeaten(kept)
        })
  }

  stage = first.stage
  var best = first
  for done in 0..count {
    invariant perform.calls.size == done and is_unbeaten(best) and best.stage == stage
    invariant best == old first
      or (beats(best, old first) and any perform(_, _, _, _) returned kept { kept == best })

    revised = perform(edit schedule, stage, done + 1, best.pages)
    error = revised.error
    outcome = keep_if_better(edit best, revised)
    schedule.settle(is_kept: outcome is :kept)
    announce(Verdict { rehearsal: done + 1, error, outcome })
  }

  best
}

// Measures the rehearsal that's due, which has to be this revision of these pages.
//
// A proof can't follow a job to another core and back, so each revision notes what it really read.
fn perform(edit schedule: Schedule, stage: Stage, rehearsal: Size, pages: [Page]) -> Performance {
  claim result.stage == stage
  claim last Schedule.perform returned made
    and made.1.rehearsal == rehearsal
    and made.1.pages == pages
    and made.0.pages == result.pages

  (draft, origin) = schedule.perform(stage)
  if origin.rehearsal != rehearsal or origin.pages != pages {
    panic("a rehearsal didn't revise the best plan so far")
  }

  Performance(stage, draft)
}

fn keep_if_better(edit best: Performance, take revised: Performance) -> Outcome {
  claim (result is :kept) == beats(old revised, old best)
  claim (result is :no_better) == ((old revised).error >= (old best).error)
  claim best == if result is :kept { old revised } else { old best }
  claim if result is :kept {
    mean_square_error(best.commands) < mean_square_error(old best.commands)
  }

  if revised.error >= best.error { return :no_better }
  if revised.is_over() and not best.is_over() {
    return if revised.is_too_strained() { :too_strained(revised.strain) } else { :astray }
  }

  best = revised
  :kept
}
