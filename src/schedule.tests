import random
import ./samples

const rehearsals = 7

// A test has only one thread, so this plays the part of several cores, whose jobs end in any order.
fn perform_on_cores(
  edit schedule: Schedule,
  stage: Stage,
  edit rng: random.Rng,
) -> (Draft, Origin) {
  var running = List<Job>()
  loop {
    while running.size < schedule.cores { running.push(schedule.next_job(stage) else break) }

    if running.is_empty() { break }
    schedule.add(running.swap_remove(rng.below(running.size)).run(stage))
  }

  expect schedule.is_due_finished()
  schedule.perform(stage)
}

// Returns each rehearsal's draft, and the number of takes that were begun.
fn perform_all(stage: Stage, cores: Size, seed: u8) -> (List<Draft>, Size) {
  var best = performance.first_pages(stage.show)
  var schedule = Schedule(best, rehearsals, cores)
  var found = List<Draft>(), rng = random.new(seed)
  var lowest = Int.max_value()
  for rehearsal in 0..=rehearsals {
    (done, origin) = perform_on_cores(edit schedule, stage, edit rng)
    expect origin == Origin { rehearsal, pages: best }
    if done.estimate < lowest { best = done.pages }
    schedule.settle(is_kept: done.estimate < lowest)
    lowest = min(lowest, done.estimate)
    found.push(done)
  }

  expect schedule.takes.size == 1
  (found, schedule.takes_begun)
}

test "rehearsals that overlap have the results that they would one after another" {
  set_time_limit(120s)
  script = "at 20 strike rest shift 20 5\nat 150 strike rest shift -90 0\nat 290 strike rest"
  stage = Stage(samples.show(samples.pendulum, script))
  (alone, needed) = perform_all(stage, 1, 0)
  expect needed == rehearsals + 2
  expect any index in 1..=rehearsals { alone[index].estimate >= alone[index - 1].estimate }

  (overlapped, begun) = perform_all(stage, 8, each(0, 1, 2))
  expect overlapped == alone

  // Some guesses were wrong.
  expect begun > needed
}

type Cores = Int where 2 <= it <= most_cores

// The verdicts take no notice of the errors, so the schedule's surest guesses are often wrong.
test "whatever is kept, each rehearsal revises the last plan that was" (
  verdicts: [Bool; 4],
  cores: Cores,
  seed: u8,
) {
  set_time_limit(120s)
  stage = Stage(samples.show(samples.pendulum, "at 20 strike rest shift 20 5\nat 160 strike rest"))
  var best = performance.first_pages(stage.show), rng = random.new(seed)
  var schedule = Schedule(best, verdicts.size, cores)
  for rehearsal in 0..=verdicts.size {
    var alone = Revision(stage, rehearsal), pages = List<Page>()
    for page in best { pages.extend(alone.read(stage, page)) }
    expect perform_on_cores(edit schedule, stage, edit rng)
      == (alone.finish(pages), Origin { rehearsal, pages: best })

    is_kept = rehearsal == 0 or verdicts[rehearsal - 1]
    schedule.settle(is_kept)
    if is_kept { best = pages }
  }
}
