// Reads the inputs, and makes sure that no output will replace one.
part of main

// Reads an input, after making sure that a show's files wouldn't replace it.
fn read_input(path: Path, options: Options) -> List<u8> {
  {
    if file_id(path) is some(id) { protect_in_folder(Set.of([id]), options.out.path()) }
    io.read(path)
  } catch io.Error(e) {
    fail Failure.cannot_start("{e}")
  }
}

fn parse_file<T: Owned>(file: cli.File, options: Options, parse: fn(Str) -> T fails Mistake) -> T {
  text = read_input(file.path(), options).into_text()
    else fail Failure.bad_input("{file.text()}: it isn't UTF-8")

  parse(text) catch mistake {
    fail Failure.bad_input(describe_mistake(file.text(), mistake))
  }
}

fn describe_mistake(file_name: Str, mistake: Mistake) -> Text {
  line = if mistake.line_number is some(number) { ":{number}" } else { "" }
  "{file_name}{line}: {mistake.message}"
}

// Makes sure that neither the list nor the files of the `prepared` clips will replace an input.
fn protect_from_clips(prepared: [Prepared], scripted: [Clip], options: Options) {
  claim never fails Failure.over_limit(_)

  {
    inputs = find_inputs(scripted, options)
    protect(inputs, list_path(options), "clips.csv")
    for clip in prepared {
      protect_in_folder(inputs, clip_folder(clip.name, options), prefix: "{clip.name}/")
    }
  } catch io.Error(e) {
    fail Failure.cannot_start("{e}")
  }
}

// The figure, the script and every clip's recordings.
fn find_inputs(scripted: [Clip], options: Options) -> Set<FileId> {
  var paths: List<Path> = [options.figure.path(), options.script.path()]
  if options.recordings is some(folder) {
    for clip in scripted {
      for cue in clip.script.cues { paths.push(recording_path(folder.path(), cue.word)) }
    }
  }

  // With --only, the other clips' recordings are protected too, but needn't be within reach.
  Set.of(paths.filter_map(path => {
    file_id(path) catch io.Error { reason: :invalid | :denied, .. } { none }
  }))
}

// `prefix` is the folder's name in a message.
fn protect_in_folder(inputs: Set<FileId>, folder: Path, prefix: Str = "") {
  for output in Output.all {
    protect(inputs, output.path(folder), "{prefix}{output.file_name}")
  }
}

// An output never replaces an input. There may be thousands of each, so they aren't compared in
// pairs.
fn protect(inputs: Set<FileId>, output: Path, name: Str) {
  if file_id(output) is some(id) and inputs.has(id) {
    fail Failure.cannot_start("the output {name} would replace an input")
  }
}
