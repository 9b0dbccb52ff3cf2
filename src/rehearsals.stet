// Improves a performance, one revision at a time. The director proposes, and the measured error
// decides.
import ./measure { mean_square_error }
import ./performance { Page, Performance }
import ./schedule { Schedule }
import ./strains { are_safe }
import ./trials { Stage }

// Rehearsals are numbered from 1. `error` is that of the revision, in grains.
pub data Verdict { rehearsal: Size, error: Int, is_kept: Bool }

spec fn is_unbeaten(performance: Performance) -> Bool {
  every perform(_, _, _, _) returned revised { performance.error <= revised.error }
}

// Calls `announce` after each rehearsal, and returns the best performance.
pub fn rehearse(
  edit schedule: Schedule,
  take first: Performance,
  count: Size,
  announce: fn(Verdict),
) -> Performance {
  claim result.stage == old first.stage

  // Whatever the director does, the show is either the first one or a better one.
  claim result == old first
    or mean_square_error(result.commands) < mean_square_error(old first.commands)

  // Rehearsing never tears a figure that the first plan spared.
  claim if are_safe(old first.commands) { are_safe(result.commands) }

  // Every rehearsal is measured, and none did better than the one that's returned.
  claim perform.calls.size == count
  claim is_unbeaten(result)

  // Each rehearsal revises the first plan, or one that no rehearsal before it has beaten.
  claim before perform(_, _, rehearsal, pages) {
    rehearsal == perform.calls.size + 1
      and ((pages == old first.pages and is_unbeaten(old first))
        or any perform(_, _, _, _) returned kept {
          pages == kept.pages and kept.error < old first.error and is_unbeaten(kept)
        })
  }

  stage = first.stage
  var best = first
  for done in 0..count {
    invariant perform.calls.size == done and is_unbeaten(best) and best.stage == stage
    invariant best == old first
      or (best.error < old first.error and any perform(_, _, _, _) returned kept { kept == best })

    revised = perform(edit schedule, stage, done + 1, best.pages)
    error = revised.error
    is_kept = keep_if_better(edit best, revised)
    schedule.settle(is_kept)
    announce(Verdict { rehearsal: done + 1, error, is_kept })
  }

  best
}

// Measures the rehearsal that's due, which has to be this revision of these pages.
//
// A proof can't follow a job to another core and back, so each revision notes what it really read.
fn perform(edit schedule: Schedule, stage: Stage, rehearsal: Size, pages: [Page]) -> Performance {
  from stage
  claim result.stage == stage
  claim last Schedule.perform returned made
    and made.1.rehearsal == rehearsal
    and made.1.pages == pages
    and made.0.pages == result.pages

  (draft, origin) = schedule.perform(stage)
  if origin.rehearsal != rehearsal or origin.pages != pages {
    panic("a rehearsal didn't revise the best plan so far")
  }

  Performance(stage, draft)
}

fn keep_if_better(edit best: Performance, take revised: Performance) -> Bool {
  claim result == ((old revised).error < (old best).error)
  claim best == if result { old revised } else { old best }
  claim if result {
    mean_square_error(best.commands) < mean_square_error(old best.commands)
  }

  if revised.error >= best.error { return false }
  best = revised
  true
}
