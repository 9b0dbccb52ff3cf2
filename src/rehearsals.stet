// Improves a performance, one revision at a time. The director proposes, and the measured error
// decides.
import ./commands { Commands }
import ./performance { Performance, measured_error }
import ./schedule { Schedule }
import ./trials { Stage }

// Rehearsals are numbered from 1. `error` is that of the revision, in grains.
pub data Verdict { rehearsal: Size, error: Int, is_kept: Bool }

// Calls `announce` after each rehearsal, and returns the best performance.
pub fn rehearse(
  stage: Stage,
  edit schedule: Schedule,
  take first: Performance,
  count: Size,
  announce: fn(Verdict),
) -> Performance {
  tested claim result == old first
    or result.error == measured_error(stage.show, Commands(stage, result.pages).tracks)

  // Whatever the director does, the show is either the first one or a better one.
  claim result == old first or result.error < (old first).error

  var best = first
  for done in 0..count {
    revised = schedule.perform(stage)
    error = revised.error
    is_kept = keep_if_better(edit best, revised)
    schedule.settle(is_kept)
    announce(Verdict { rehearsal: done + 1, error, is_kept })
  }

  best
}

fn keep_if_better(edit best: Performance, take revised: Performance) -> Bool {
  claim result == ((old revised).error < (old best).error)
  claim best == if result { old revised } else { old best }

  if revised.error >= best.error { return false }
  best = revised
  true
}
