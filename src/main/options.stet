// The command line, and the paths that follow from it.
part of main

// Works out the winch steps and bar moves that make a string puppet act out a script.
data Options {
  figure: cli.File,
  script: cli.File,
  out: cli.File,          // the folder to write to
  recordings: cli.File?,  // the folder that has WORD.wav for each word, to make a soundtrack
  rehearsals: Size = 20,  // how many revisions to try
  only: Text?,            // the one clip to redo, beside those that are already in --out
}

Options is cli.Cli {
  figure as "FIGURE"
  script as "SCRIPT"
  out as "-o --out FOLDER"
  recordings as "-r --recordings FOLDER"
  rehearsals as "-n --rehearsals"
  only as "--only NAME"
}

fn clip_folder(name: Str, options: Options) -> Path { "{options.out.path()}/{name}" }

fn list_path(options: Options) -> Path { "{options.out.path()}/clips.csv" }

fn recording_path(folder: Path, word: Str) -> Path { "{folder}/{word}.wav" }
