// Improves a performance, one revision at a time. The director proposes, and the measured error
// decides.
import ./measure { mean_square_error }
import ./performance { Performance }
import ./schedule { Schedule }

// Rehearsals are numbered from 1. `error` is that of the revision, in grains.
pub data Verdict { rehearsal: Size, error: Int, is_kept: Bool }

// Calls `announce` after each rehearsal, and returns the best performance.
pub fn rehearse(
  edit schedule: Schedule,
  take first: Performance,
  count: Size,
  announce: fn(Verdict),
) -> Performance {
  claim result.commands.stage == old first.commands.stage

  // Whatever the director does, the show is either the first one or a better one.
  claim result == old first
    or mean_square_error(result.commands) < mean_square_error(old first.commands)

  // Every rehearsal is measured, and none did better than the one that's returned.
  claim Performance.new.calls.size == count
  claim every Performance.new(_, _) returned revised { result.error <= revised.error }

  stage = first.commands.stage
  var best = first
  for done in 0..count {
    revised = Performance(stage, schedule.perform(stage))
    error = revised.error
    is_kept = keep_if_better(edit best, revised)
    schedule.settle(is_kept)
    announce(Verdict { rehearsal: done + 1, error, is_kept })
  }

  best
}

fn keep_if_better(edit best: Performance, take revised: Performance) -> Bool {
  claim result == ((old revised).error < (old best).error)
  claim best == if result { old revised } else { old best }
  claim if result {
    mean_square_error(best.commands) < mean_square_error(old best.commands)
  }

  if revised.error >= best.error { return false }
  best = revised
  true
}
