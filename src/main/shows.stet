// Runs a script that has no clips.
part of main

fn run_show(take shape: Figure, take story: Script, options: Options) {
  // What's written is the best performance, of this figure and this script, and the soundtrack is
  // that script's.
  claim before write_outputs(best, sound, _, _) {
    (last rehearsals.rehearse returned kept and kept == best)
      and best.stage.show.figure == old shape
      and best.stage.show.script == old story
      and best.stage.earliest_end is none
      and is_sound_of(sound, old story, options)
  }

  // A show is only refused for strain if its first plan and its best are both over the limit.
  claim if fails Failure.over_limit(_) {
    last rehearsals.rehearse(_, first, _, _) returned best
      and not strains.are_safe(first.commands)
      and not strains.are_safe(best.commands)
  }

  sound = lay_out_soundtrack(story, options)
  if sound is some(layout) { warn_of_empty_recordings(layout.words) }
  stage = Stage(Show(shape, story))
  best = rehearse(stage, options.rehearsals)
  if best.is_over() { fail Failure.over_limit([best.why_over()]) }

  write_outputs(best, sound, options.out.path(), options) catch e {
    fail Failure.write_failed("{e}")
  }

  Console.print(
    "performance: {units.seconds(stage.show.script.last_tick)} s, error {mm(best.error)} mm"
  )
  Console.print("worst strain: {mm(best.strain.amount)} mm, at tick {best.strain.tick}")
}

fn rehearse(stage: Stage, count: Size) -> Performance {
  var (schedule, first) = rehearsals.begin(stage, count, cores.count())
  Console.print("first plan: error {mm(first.error)} mm")
  rehearsals.rehearse(edit schedule, first, count, verdict => {
    outcome = match verdict.outcome {
      :kept => "kept"
      :no_better | :astray => "dropped"
      :too_strained(strain) => "dropped for strain {mm(strain.amount)} mm at tick {strain.tick}"
    }

    Console.print("rehearsal {verdict.rehearsal}: error {mm(verdict.error)} mm, {outcome}")
  })
}
