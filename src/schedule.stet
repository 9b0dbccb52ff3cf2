// Runs several rehearsals at once, with the results that they'd have one after another.
//
// A rehearsal revises the best plan so far, a page at a time, so the next can follow a few pages
// behind it. But it's not known until its end whether it will be kept, and so which plan the next
// should revise. Each free core takes the work that's likeliest to be needed, going by the errors
// so far. A wrong guess only wastes time.
import parallel
import ./director { Revision }
import ./performance { Draft, Origin, Page }
import ./stages { Stage }

// Work that's less likely to be needed isn't worth its memory.
const least_chance = 0.1

// Before there's any evidence, a rehearsal is a little likelier to be kept than not.
const first_chance = 0.6

// More rehearsals than this can't be guessed well enough to run at once.
const most_cores = 8

// One rehearsal of the plan that `base` makes. Rehearsal 0 only measures the first plan.
data Take {
  rehearsal: Size,
  base: Size,
  revision: Revision?,  // none while a job has it, and once it's finished
  pages_read: Size = 0,
  pages: List<Page> = [],
  draft: Draft? = none,
  origin: Origin? = none,  // the draft's, until it's performed
  lead: F64 = 0.0,         // how far its pages' misses are below its base's
  spread: F64 = 0.0,       // the sum of the square of each page's part in that
}

// `best` is the take that has the best plan, and `due` is the next rehearsal to be judged.
pub type Schedule {
  takes: Map<Size, Take>,
  takes_begun: Size,
  best: Size,
  due: Size,
  last: Size,
  page_count: Size,
  cores: Int,
}

// A revision, and the next page for it to read.
data Job { take_id: Size, revision: Revision, page: Page }

data FinishedJob { take_id: Size, revision: Revision, pages: List<Page> }

pub fn Schedule.new(take first_plan: List<Page>, rehearsals: Size, cores: Int) -> Schedule {
  page_count = first_plan.size
  first = Take { rehearsal: 0, base: 0, revision: none, pages: first_plan }
  Schedule {
    takes: Map.of_pairs([(0, first)]),
    takes_begun: 1,
    best: 0,
    due: 0,
    last: rehearsals,
    page_count,
    cores: min(cores, most_cores),
  }
}

fn Schedule.get(self, id: Size) -> edit Take {
  @takes.get(id) else panic("the take is still needed")
}

// The first take is only a base, and isn't found.
fn Schedule.find(self, rehearsal: Size, base: Size) -> Size? {
  for id, found in @takes {
    if id > 0 and found.rehearsal == rehearsal and found.base == base { return id }
  }

  none
}

// Takes the pages so far as a sample of all of them, and their mean gain as normally distributed.
fn Schedule.chance_of_keeping(self, candidate: Take) -> F64 {
  if candidate.rehearsal == 0 { return 1.0 }
  if candidate.draft?.estimate is some(error)
      and @get(candidate.base).draft?.estimate is some(to_beat) {
    return if error < to_beat { 1.0 } else { 0.0 }
  }

  if candidate.spread == 0.0 { return first_chance }
  unseen = F64(@page_count - candidate.pages.size) / F64(@page_count)
  deviations = candidate.lead / (candidate.spread * unseen).sqrt()
  (-deviations / 2.0.sqrt()).erfc() / 2.0
}

data Choice { rehearsal: Size, base: Size, chance: F64 }

// The likeliest work that's ready, in this rehearsal or any that may follow it.
fn Schedule.choose(self, choice: Choice) -> Choice? {
  if choice.rehearsal > @last or choice.chance < least_chance { return none }

  written = @get(choice.base).pages.size
  id = @find(choice.rehearsal, choice.base) else return if written > 0 { choice } else { none }
  found = @get(id)
  if found.revision is not none and found.pages_read < written { return choice }

  keeping = @chance_of_keeping(found)
  rehearsal = choice.rehearsal + 1
  if_kept = @choose(Choice { rehearsal, base: id, chance: choice.chance * keeping })
  if_dropped =
    @choose(Choice { rehearsal, base: choice.base, chance: choice.chance * (1.0 - keeping) })
  if (if_kept?.chance else 0.0) >= (if_dropped?.chance else 0.0) { if_kept } else { if_dropped }
}

// No job starts once the rehearsal that's due has finished, so that it can be judged and announced.
fn Schedule.next_job(edit self, stage: Stage) -> Job? {
  if @is_due_finished() { return none }

  Choice { rehearsal, base, .. } = try @choose(Choice { rehearsal: @due, base: @best, chance: 1.0 })
  take_id = @find(rehearsal, base) else {
    @takes[@takes_begun] = Take { rehearsal, base, revision: Revision(stage, rehearsal) }
    @takes_begun += 1
    @takes_begun - 1
  }

  page = copy @get(base).pages[@get(take_id).pages_read]
  edit chosen = @get(take_id)
  chosen.pages_read += 1
  Job { take_id, revision: chosen.revision.take() else panic("it was ready"), page }
}

fn Job.run(take self, stage: Stage) -> FinishedJob {
  var revision = take @revision
  pages = revision.read(stage, @page)
  FinishedJob { take_id: @take_id, revision, pages }
}

fn Schedule.add(edit self, take finished: FinishedJob) {
  FinishedJob { take_id, revision, pages } = take finished
  for page in take pages {
    gain = F64(@get(@get(take_id).base).pages[@get(take_id).pages.size].misses - page.misses)
    edit done = @get(take_id)
    done.lead += gain
    done.spread += gain * gain
    done.pages.push(page)
  }

  page_count = @page_count
  edit done = @get(take_id)
  if done.pages.size == page_count {
    done.origin = revision.origin
    done.draft = revision.finish(done.pages)
  } else {
    done.revision = revision
  }
}

fn Schedule.is_due_finished(self) -> Bool {
  @find(@due, @best) is some(id) and @get(id).draft is not none
}

// Works until the rehearsal that's due has finished, and returns its draft and where that came
// from.
pub fn Schedule.perform(edit self, stage: Stage) -> (Draft, Origin) {
  require @due <= @last

  cores = @cores
  self = parallel.work_through(
    replace(edit self, Schedule([], 0, cores)),
    at_once: cores,
    next: (edit schedule) => schedule.next_job(stage),
    run: (take job) => job.run(stage),
    finish: (edit schedule, take finished) => schedule.add(finished),
  )

  id = @find(@due, @best) else panic("a rehearsal that's due is always ready")
  edit done = @get(id)
  (done.draft else panic("it has finished"), done.origin.take() else panic("it's performed once"))
}

// Moves on to the next rehearsal, and forgets the work that this verdict makes useless.
pub fn Schedule.settle(edit self, is_kept: Bool) {
  if is_kept {
    @best = @find(@due, @best) else panic("it has been performed")
  }

  @due += 1

  // A take comes after its base.
  (best, due) = (@best, @due)
  var needed = Set.of([best])
  for id, found in @takes {
    if found.rehearsal >= due and needed.has(found.base) { needed.add(id) }
  }

  @takes.retain((id, _) => needed.has(id))
}
