// Redoes one clip for --only, and leaves the others as they are.
part of main

fn redo_clip(shape: Figure, scripted: [Clip], name: Str, options: Options) {
  // What's written is the script's clip of that name, prepared as it is for a whole run.
  claim before add_clip(done, _) {
    any clip in scripted {
      clip.name == name and is_prepared(done.clip, shape, clip, options)
    }
  }

  // No other clip's folder is written to.
  claim before write_outputs(_, _, folder, _) { folder == clip_folder(name, options) }

  // If it's refused as over, it isn't written.
  claim if fails Failure.over_limit(_) { add_clip never called and was_a_clip_beyond_help() }

  clip = scripted.first_where(found => found.name == name) else fail no_such_clip(name, options)
  ready = prepare(shape, clip, options)
  protect_from_clips([ready], scripted, options)

  // Other runs may write while this one rehearses.
  (lock, _) = open_list(ready, options)
  _ = take lock

  done = rehearse_clips([ready], options)[0]
  count = add_clip(done, options) catch io.Error(e) { fail Failure.write_failed("{e}") }
  Console.print("clips: {count}, redone {name}")
}

fn no_such_clip(name: Str, options: Options) -> Failure {
  :cannot_start("{options.script.text()}: no clip is named \"{name}\"")
}

// Writes one clip beside those that are listed, and returns how many there now are.
fn add_clip(done: Rehearsed, options: Options) -> Size {
  proved require not performance.are_over(done.best.commands)

  // No other clip is written, and this one only once the list has gone.
  claim never uses files except [open_list, io.remove, write_clip, save_list]
  claim before write_clip(redone, _) {
    redone == done
      and not save_list called
      and last io.remove(removed, _) returned _
      and removed == list_path(options)
  }

  // A clip that says a word is only written without a soundtrack if it had none.
  claim before write_clip(redone, _) {
    redone.clip.sound is not none
      or redone.clip.stage.show.script.cues.is_empty()
      or (last io.exists(path) returned false
        and path == Output.soundtrack.path(clip_folder(redone.clip.name, options)))
  }

  // Even after a failure, the list has each other line that it had, and no line for a clip that
  // isn't whole.
  claim before save_list(saved, _) {
    (last read_list returned found and saved.keeps_others(found, done.clip.name))
      and every entry in saved.entries {
        if entry.name == done.clip.name {
          write_clip returned _ and entry.line == tables.clip_line(done)
        }
      }
  }

  claim if succeeds {
    last save_list(saved, _) returned _
      and result == saved.entries.size
      and any entry in saved.entries { entry.name == done.clip.name }
  }

  // Another run may have written since the rehearsals began, so the list is read again.
  var (_lock, list) = open_list(done.clip, options)
  io.remove(list_path(options))
  write_clip(done, options) catch failure {
    // The other clips are still whole, and without a list they'd all have to be redone.
    list.remove(done.clip.name)
    save_list(list, options)
    fail failure
  }

  list.put(Entry { name: done.clip.name, line: tables.clip_row(done) })
  save_list(list, options)
  list.entries.size
}

fn save_list(list: Listing, options: Options) { io.save(list_path(options), list.bytes()) }
