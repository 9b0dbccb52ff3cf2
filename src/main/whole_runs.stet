// Runs all of a script's clips. A clip that's redone is prepared, rehearsed and written by the same
// functions.
part of main

fn run_clips(shape: Figure, scripted: [Clip], options: Options) {
  // What's written is each of these clips, in order, with its own words.
  claim before write_clips(all, _) {
    all.size == scripted.size
      and every index, done in all { is_prepared(done.clip, shape, scripted[index], options) }
  }

  // If a clip is refused as over, none is written.
  claim if fails Failure.over_limit(_) { write_clips never called and was_a_clip_beyond_help() }

  var prepared = List<Prepared>()
  for at, clip in scripted {
    invariant prepared.size == at

    prepared.push(prepare(shape, clip, options))
  }

  protect_from_clips(prepared, scripted, options)
  all = rehearse_clips(prepared, options)
  write_clips(all, options) catch io.Error(e) { fail Failure.write_failed("{e}") }
  worst = all[clips.find_worst(all)]
  Console.print("clips: {all.size}, worst error {mm(worst.best.error)} mm in {worst.clip.name}")
}

spec fn is_prepared(ready: Prepared, shape: Figure, clip: Clip, options: Options) -> Bool {
  opaque

  ready.is_of(shape, clip) and is_sound_of(ready.sound, clip.script, options)
}

fn prepare(shape: Figure, clip: Clip, options: Options) -> Prepared {
  claim if succeeds { is_prepared(result, shape, clip, options) }

  sound = lay_out_soundtrack(clip.script, options) catch Failure.bad_input(message) {
    fail Failure.bad_input("clip {clip.name}: {message}")
  }

  Prepared(shape, clip, sound) catch _ { fail Failure.bad_input("clip {clip.name}: {too_long}") }
}

// Whether a clip that was just rehearsed had both its first plan and its best over. Nothing else
// may get a run refused as over.
spec fn was_a_clip_beyond_help() -> Bool {
  last clips.rehearse_all returned all and any done in all {
    performance.are_over(done.first) and performance.are_over(done.best.commands)
  }
}

// Prints each clip's line, and fails if any is over.
fn rehearse_clips(prepared: [Prepared], options: Options) -> List<Rehearsed> {
  claim before clips.rehearse_all(_, count) { count == options.rehearsals }
  claim if succeeds {
    result.size == prepared.size and every index, done in result {
      done.clip == prepared[index] and not performance.are_over(done.best.commands)
    }
  }

  claim if fails { was_a_clip_beyond_help() }

  warn_of_empty_recordings(prepared.flat_map(clip => copy clip.sound?.words else []))

  all = clips.rehearse_all(prepared, options.rehearsals)
  var refusals = List<Text>()
  for done in all {
    (name, best) = (done.clip.name, done.best)
    Console.print("{name}: error {mm(done.first_error)} mm, rehearsed to {mm(best.error)} mm")
    if best.is_over() { refusals.push("clip {name}: {best.why_over()}") }
  }

  if not refusals.is_empty() { fail Failure.over_limit(refusals) }
  all
}

fn write_clips(all: [Rehearsed], options: Options) {
  proved require every done in all { not performance.are_over(done.best.commands) }
  claim before tables.clip_list(listed, _) { listed == all }

  io.make_folders(options.out.path())
  _lock = io.lock("{options.out.path()}/")

  // A player trusts the list, so there's none while the clips are changing.
  io.remove(list_path(options))
  make_clip_folders(all, options)
  _ = cores.map(all, done => write_clip(done, options))
  io.save_with(list_path(options), add => { _ = tables.clip_list(all, add) })
}

fn make_clip_folders(all: [Rehearsed], options: Options) {
  var folders = Folders(options)
  for done in all {
    name = done.clip.name
    io.make_folders(clip_folder(name, options))
    if folders.assign(name, options) is not none {
      fail Failure.write_failed("clip {name}: its folder has another name in this run")
    }
  }
}

fn write_clip(done: Rehearsed, options: Options) {
  require not done.best.is_over()

  // The clip's own folder gets its best performance and its words, which end by its last tick.
  claim before write_outputs(best, sound, folder, _) {
    best == done.best
      and folder == clip_folder(done.clip.name, options)
      and sound?.words == done.clip.sound?.words
      and if sound is some(layout) { soundtrack.have_ended(layout.words, best.commands.last_tick) }
  }

  sound = done.clip.sound.map(layout => {
    layout.until(done.best.last_tick()) else panic("there was room for the latest end")
  })

  write_outputs(done.best, sound, clip_folder(done.clip.name, options), options)
}
