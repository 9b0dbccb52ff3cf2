// marionette FIGURE SCRIPT --out FOLDER [--recordings FOLDER] [--rehearsals N] [--only NAME]
//
// This is the only module that reads or writes anything.
part main/options, main/inputs, main/recordings, main/outputs
part main/shows, main/whole_runs, main/obstacles

import cli
import cores
import file_details
import io
import system
import unix { FileInfo }
import ./clips { Prepared, Rehearsed }
import ./figure { Figure }
import ./homecoming
import ./kinship { Misfit }
import ./lines { Mistake }
import ./listing { Entry, Listing }
import ./performance { Performance }
import ./picture
import ./plan { Show }
import ./rehearsals
import ./replay
import ./script { Clip, Cue, Script }
import ./soundtrack { Layout, Word }
import ./strains { Strain }
import ./tables
import ./trials { Stage }
import ./units { Point, mm }
import ./wav { Recording }
import ./written { Written }

// Nobody is given steps that would tear the figure.
claim before tables.winches(commands, _) { strains.are_safe(commands) }

// Nobody is given a clip that doesn't end at home and stay there, or that ends too soon or too
// late.
claim before tables.winches(commands, _) {
  homecoming.gets_home(commands) and homecoming.ends_on_time(commands)
}

// The ways that a run can fail. Each one holds its messages for the user.
type Failure = bad_input(Text) | over_limit(List<Text>) | cannot_start(Text) | write_failed(Text)

fn save_list(list: Listing, options: Options) { io.save(list_path(options), list.bytes()) }

// Writes one clip beside those that are listed, and returns how many there now are.
fn add_clip(done: Rehearsed, options: Options) -> Size {
  proved require not performance.are_over(done.best.commands)

  // No other clip is written, and this one only once the list has gone.
  claim never uses files except [open_list, io.remove, write_clip, save_list]
  claim before write_clip(written, _) {
    written == done
      and not save_list called
      and last io.remove(removed, _) returned _
      and removed == list_path(options)
  }

  // A clip that says a word is only written without a soundtrack if it had none.
  claim before write_clip(written, _) {
    written.clip.sound is not none
      or written.clip.stage.show.script.cues.is_empty()
      or (last io.exists(path) returned false
        and path == Output.soundtrack.path(clip_folder(written.clip.name, options)))
  }

  // Even after a failure, the list has each other line that it had, and no line for a clip that
  // isn't whole.
  claim before save_list(saved, _) {
    (last read_list returned found and saved.keeps_others(found, done.clip.name))
      and every entry in saved.entries {
        if entry.name == done.clip.name {
          write_clip returned _ and entry.line == tables.clip_line(done)
        }
      }
  }

  claim if succeeds {
    last save_list(saved, _) returned _
      and result == saved.entries.size
      and any entry in saved.entries { entry.name == done.clip.name }
  }

  // Another run may have written since the rehearsals began, so the list is read again.
  var (_lock, list) = open_list(done.clip, options)
  io.remove(list_path(options))
  write_clip(done, options) catch failure {
    // The other clips are still whole, and without a list they'd all have to be redone.
    list.remove(done.clip.name)
    save_list(list, options)
    fail failure
  }

  list.put(Entry { name: done.clip.name, line: tables.clip_row(done) })
  save_list(list, options)
  list.entries.size
}

fn no_such_clip(name: Str, options: Options) -> Failure {
  :cannot_start("{options.script.text()}: no clip is named \"{name}\"")
}

fn redo_clip(shape: Figure, written: [Clip], name: Str, options: Options) {
  // What's written is the script's clip of that name, prepared as it is for a whole run.
  claim before add_clip(done, _) {
    any clip in written {
      clip.name == name and is_prepared(done.clip, shape, clip, options)
    }
  }

  // No other clip's folder is written to.
  claim before write_outputs(_, _, folder, _) { folder == clip_folder(name, options) }

  // It's only refused as over if its first plan and its best are, and then it isn't written.
  claim if fails Failure.over_limit(_) {
    add_clip never called and last clips.rehearse_all returned all and any done in all {
      performance.are_over(done.first) and performance.are_over(done.best.commands)
    }
  }

  clip = written.first_where(found => found.name == name) else fail no_such_clip(name, options)
  ready = prepare(shape, clip, options)
  protect_inputs([ready], written, options) catch io.Error(e) { fail Failure.cannot_start("{e}") }

  // Other runs may write while this one rehearses.
  (lock, _) = open_list(ready, options)
  _ = take lock

  done = rehearse_clips([ready], options)[0]
  count = add_clip(done, options) catch io.Error(e) { fail Failure.write_failed("{e}") }
  Console.print("clips: {count}, redone {name}")
}

fn run(options: Options) {
  // What's performed is the figure and the script that were read.
  claim before run_show(shape, story, _) {
    (last figure.parse returned drawn and drawn == shape)
      and (last script.parse returned :show(read) and read == story)
  }

  claim before run_clips(shape, written, _) {
    (last figure.parse returned drawn and drawn == shape)
      and (last script.parse returned :clips(read) and read == written)
  }

  claim before redo_clip(shape, written, name, _) {
    (last figure.parse returned drawn and drawn == shape)
      and (last script.parse returned :clips(read) and read == written)
      and options.only == name
  }

  // With --only, nothing else is performed.
  claim if options.only is not none { run_show never called and run_clips never called }

  shape = parse_file(options.figure, options, text => figure.parse(text))
  match take parse_file(options.script, options, text => script.parse(text, shape)) {
    :show(story) => match options.only {
      none => run_show(shape, story, options)
      some(name) => fail no_such_clip(name, options)
    }
    :clips(written) => match options.only {
      none => run_clips(shape, written, options)
      some(name) => redo_clip(shape, written, name, options)
    }
  }
}

// Prints the message on standard error, with any control characters escaped.
fn print_message(message: Str) { Log.line("marionette: {system.unquoted_line(message)}") }

fn report_error(exit_code: u8, message: Str) -> u8 {
  print_message(message)
  exit_code
}

fn main() -> u8 {
  options = cli.read<Options>("marionette", reject_repeats: true) catch e { return cli.report(e) }
  run(options) catch failure {
    return match failure {
      :bad_input(message) => report_error(1, message)
      :over_limit(messages) => {
        for message in messages { print_message(message) }
        1
      }
      :cannot_start(message) => report_error(2, message)
      :write_failed(message) => report_error(3, message)
    }
  }

  0
}
