// marionette FIGURE SCRIPT --out FOLDER [--recordings FOLDER] [--rehearsals N] [--only NAME]
//
// This is the only module that reads or writes anything. This file chooses the kind of run and
// reports its failure, and the rest is in the module's parts.
part main/options, main/inputs, main/recordings, main/outputs
part main/shows, main/whole_runs, main/redoing, main/obstacles

import cli
import cores
import file_details
import io
import system
import unix { FileInfo }
import ./clips { Prepared, Rehearsed }
import ./figure { Figure }
import ./homecoming
import ./kinship { Misfit }
import ./lines { Mistake }
import ./listing { Entry, Listing }
import ./performance { Performance }
import ./picture
import ./plan { Show }
import ./rehearsals
import ./replay
import ./script { Clip, Cue, Script }
import ./soundtrack { Layout, Word }
import ./stages { Stage }
import ./strains { Strain }
import ./tables
import ./units { Point, mm }
import ./wav { Recording }
import ./written { Written }

// Nobody is given steps that would tear the figure.
claim before tables.winches(commands, _) { strains.are_safe(commands) }

// Nobody is given a clip that doesn't end at home and stay there, or that ends too soon or too
// late.
claim before tables.winches(commands, _) {
  homecoming.gets_home(commands) and homecoming.ends_on_time(commands)
}

// The ways that a run can fail. Each one holds its messages for the user.
type Failure = bad_input(Text) | over_limit(List<Text>) | cannot_start(Text) | write_failed(Text)

fn run(options: Options) {
  // What's performed is the figure and the script that were read.
  claim before run_show(shape, story, _) {
    (last figure.parse returned drawn and drawn == shape)
      and (last script.parse returned :show(read) and read == story)
  }

  claim before run_clips(shape, scripted, _) {
    (last figure.parse returned drawn and drawn == shape)
      and (last script.parse returned :clips(read) and read == scripted)
  }

  claim before redo_clip(shape, scripted, name, _) {
    (last figure.parse returned drawn and drawn == shape)
      and (last script.parse returned :clips(read) and read == scripted)
      and options.only == name
  }

  // With --only, nothing else is performed.
  claim if options.only is not none { run_show never called and run_clips never called }

  shape = parse_file(options.figure, options, text => figure.parse(text))
  match take parse_file(options.script, options, text => script.parse(text, shape)) {
    :show(story) => match options.only {
      none => run_show(shape, story, options)
      some(name) => fail no_such_clip(name, options)
    }
    :clips(scripted) => match options.only {
      none => run_clips(shape, scripted, options)
      some(name) => redo_clip(shape, scripted, name, options)
    }
  }
}

// Prints the message on standard error, with any control characters escaped.
fn print_message(message: Str) { Log.line("marionette: {system.unquoted_line(message)}") }

fn report_error(exit_code: u8, message: Str) -> u8 {
  print_message(message)
  exit_code
}

fn main() -> u8 {
  options = cli.read<Options>("marionette", reject_repeats: true) catch e { return cli.report(e) }
  run(options) catch failure {
    return match failure {
      :bad_input(message) => report_error(1, message)
      :over_limit(messages) => {
        for message in messages { print_message(message) }
        1
      }
      :cannot_start(message) => report_error(2, message)
      :write_failed(message) => report_error(3, message)
    }
  }

  0
}
