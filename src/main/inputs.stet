// Reads the inputs, and makes sure that no output will replace one.
part of main

// Reads an input, after making sure that the run won't write over it.
fn read_input(path: Path, options: Options) -> List<u8> {
  {
    for output in Output.all {
      if io.is_same_file(path, output.path(options.out.path())) {
        fail Failure.cannot_start("the output {output.file_name} would replace an input")
      }
    }

    io.read(path)
  } catch io.Error(e) {
    fail Failure.cannot_start("{e}")
  }
}

fn parse_file<T: Owned>(file: cli.File, options: Options, parse: fn(Str) -> T fails Mistake) -> T {
  text = read_input(file.path(), options).into_text()
    else fail Failure.bad_input("{file.text()}: it isn't UTF-8")

  parse(text) catch mistake {
    fail Failure.bad_input(describe_mistake(file.text(), mistake))
  }
}

fn describe_mistake(file_name: Str, mistake: Mistake) -> Text {
  line = if mistake.line_number is some(number) { ":{number}" } else { "" }
  "{file_name}{line}: {mistake.message}"
}

// Makes sure that the clips' files won't replace an input. There may be thousands of each, so they
// aren't compared in pairs.
fn protect_inputs(all: [Prepared], written: [Clip], options: Options) {
  claim never fails Failure.over_limit(_)

  var paths: List<Path> = [options.figure.path(), options.script.path()]
  if options.recordings is some(folder) {
    for clip in written {
      for cue in clip.script.cues { paths.push(recording_path(folder.path(), cue.word)) }
    }
  }

  // With --only, the other clips' recordings are protected too, but needn't be within reach.
  inputs = Set.of(paths.filter_map(path => {
    file_id(path) catch io.Error { reason: :invalid | :denied, .. } { none }
  }))

  protect(inputs, list_path(options), "clips.csv")
  for clip in all {
    folder = clip_folder(clip.name, options)
    for output in Output.all {
      protect(inputs, output.path(folder), "{clip.name}/{output.file_name}")
    }
  }
}

fn protect(inputs: Set<FileId>, output: Path, name: Str) {
  if file_id(output) is some(id) and inputs.has(id) {
    fail Failure.cannot_start("the output {name} would replace an input")
  }
}
