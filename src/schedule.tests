import random
import ./samples

const rehearsals = 7

// A test has only one thread, so this plays the part of several cores, whose jobs end in any order.
// Returns each rehearsal's draft, and the number of takes that were begun.
fn perform_all(stage: Stage, cores: Size, seed: u8) -> (List<Draft>, Size) {
  var schedule = Schedule(performance.first_pages(stage.show), rehearsals, cores)
  var running = List<Job>(), found = List<Draft>(), rng = random.new(seed)
  var lowest = Int.max_value()
  for _ in 0..=rehearsals {
    loop {
      while running.size < cores { running.push(schedule.next_job(stage) else break) }

      if running.is_empty() { break }
      schedule.add(running.swap_remove(rng.below(running.size)).run(stage))
    }

    expect schedule.is_due_finished()
    done = schedule.perform(stage)
    schedule.settle(is_kept: done.estimate < lowest)
    lowest = min(lowest, done.estimate)
    found.push(done)
  }

  expect schedule.takes.size == 1
  (found, schedule.takes_begun)
}

test "rehearsals that overlap have the results that they would one after another" {
  set_time_limit(120s)
  script = "at 20 strike rest shift 20 5\nat 150 strike rest shift -90 0\nat 290 strike rest"
  stage = Stage(samples.show(samples.pendulum, script))
  (alone, needed) = perform_all(stage, 1, 0)
  expect needed == rehearsals + 2
  expect any index in 1..=rehearsals { alone[index].estimate >= alone[index - 1].estimate }

  (overlapped, begun) = perform_all(stage, 8, each(0, 1, 2))
  expect overlapped == alone

  // Some guesses were wrong.
  expect begun > needed
}
