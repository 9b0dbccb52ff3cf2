// Rehearses a script's clips. Each has a stage of its own, so none can affect another.
import cores
import ./commands { Commands }
import ./figure { Figure }
import ./measure
import ./performance { Performance, are_over }
import ./plan { Show }
import ./rehearsals
import ./script { Clip }
import ./soundtrack { Clash, Layout }
import ./watches
import ./stages { Stage }

// A clip that's ready to rehearse.
pub type Prepared {
  pub readonly name: Text,
  pub readonly stage: Stage,
  pub readonly sound: Layout?,
}
  // It may end at just the ticks when its acting and all of its words have.
  claim @stage.earliest_end is some(earliest) and every tick: Size {
    (tick >= earliest)
      == (tick >= @stage.show.script.last_tick
        and if @sound is some(layout) { soundtrack.have_ended(layout.words, tick) })
  }

// Whether it's made of this clip and this figure.
pub spec fn Prepared.is_of(self, shape: Figure, clip: Clip) -> Bool {
  @name == clip.name and @stage.show.figure == shape and @stage.show.script == clip.script
}

// Fails unless the soundtrack would fit however late the clip ends, so that no rehearsal can get it
// refused for that.
pub fn Prepared.new(shape: Figure, clip: Clip, take sound: Layout?) -> Prepared fails Clash {
  claim if succeeds { result.is_of(shape, clip) and result.sound == old sound }

  words_end = if sound is some(layout) { soundtrack.end_of(layout.words) } else { 0 }
  stage = Stage.for_clip(Show(shape, clip.script), words_end)
  if sound is some(layout) and layout.until(watches.latest_end(stage)) is none { fail :too_long }
  Prepared { name: clip.name, stage, sound }
}

// A clip and its best performance. `first` is what its first plan gave.
pub type Rehearsed {
  pub readonly clip: Prepared,
  pub readonly first: ProofOnly<Commands>,
  pub readonly first_error: Int,
  pub readonly best: Performance,
}
  claim @best.stage == @clip.stage and @first.stage == @clip.stage
  claim measure.is_error(@first, @first_error) and @best.error <= @first_error
  claim if are_over(@best.commands) { are_over(@first) }

fn Prepared.rehearse(self, count: Size, core_count: Int) -> Rehearsed {
  claim result.clip == self
  claim last rehearsals.rehearse(_, first, given, _) returned best
    and first.commands == result.first
    and given == count
    and best == result.best

  var (schedule, first) = rehearsals.begin(@stage, count, core_count)
  (commands, first_error) = (first.commands, first.error)
  best = rehearsals.rehearse(edit schedule, first, count, _ => {})
  Rehearsed { clip: self, first: commands, first_error, best }
}

// Gives each clip `count` rehearsals. A short clip's can hardly overlap, so the clips share out the
// cores.
pub fn rehearse_all(all: [Prepared], count: Size) -> List<Rehearsed> {
  claim result.size == all.size and every index, done in result { done.clip == all[index] }

  core_count = cores.count().ceil_div(all.size)
  cores.map(all, clip => clip.rehearse(count, core_count))
}

// The index of the clip whose best error is the worst. A tie goes to the earlier.
pub fn find_worst(all: [Rehearsed]) -> Size {
  require all.size > 0
  claim result < all.size and every index, other in all {
    other.best.error < all[result].best.error
      or (other.best.error == all[result].best.error and index >= result)
  }

  all.find_max_by(done => done.best.error) else panic("there's a clip")
}
