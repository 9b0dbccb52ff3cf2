// Writes the files of one show or one clip, and tells whose folder is whose.
part of main

table Output | file_name: Str {
  winches    | "winches.csv"
  frames     | "frames.csv"
  errors     | "errors.csv"
  cues       | "cues.csv"
  picture    | "stage.svg"
  soundtrack | "soundtrack.wav"
}

fn Output.path(self, folder: Path) -> Path { "{folder}/{@file_name}" }

fn write_outputs(best: Performance, sound: Layout?, folder: Path, options: Options) {
  // The frames, the steps and the errors are all of this one performance.
  claim before replay.act_out(acted, _, _) { acted == best }
  claim before tables.winches(steps, _) { steps == best.commands }
  claim before tables.errors(measured, _) { measured == best }
  claim before tables.cues(story, _) { story == best.stage.show.script }
  claim before save_soundtrack(layout, _, _) { sound == layout }

  io.make_folders(folder)
  _lock = io.lock("{folder}/")

  // The old files go first, so that a run that fails or has no soundtrack can't leave one show's
  // sound beside another's steps.
  for output in Output.all { io.remove(output.path(folder)) }

  // The frames use every core, and then each of the other files has one.
  commands = best.make_commands()
  show = best.stage.show
  var stills = List<Point>()
  io.save_with(Output.frames.path(folder), add => {
    stills = replay.act_out(best, commands, add).0
  })

  _ = cores.map(Output.all, output => {
    path = output.path(folder)
    match output {
      :winches => io.save_with(path, add => { _ = tables.winches(commands, add) })
      :frames => {}
      :errors => io.save_with(path, add => { _ = tables.errors(best, add) })
      :cues => io.save_with(path, add => { _ = tables.cues(show.script, add) })
      :picture => io.save_with(path, add => picture.draw(show, commands.tracks, stills, add))
      :soundtrack => if sound is some(layout) { save_soundtrack(layout, path, options) }
    }
  })
}

// What tells a file or a folder from any other, whatever its name.
data FileId { device: Int, inode: Int }

fn file_id(path: Path) -> FileId? {
  found = try io.stat(path)
  FileId { device: found.device, inode: found.inode }
}

// --out itself, or the clip of this name.
type Owner = out | clip(Text)

// A clip's folder has to be its own. Two names may lead to one folder, by a link or on a disk that
// ignores case, and one clip's files would then replace another's.
type Folders { owners: Map<FileId?, Owner> }

fn Folders.new(options: Options) -> Folders {
  Folders { owners: Map.of_pairs([(file_id(options.out.path()), Owner.out)]) }
}

// Gives a clip its folder, or returns the owner that the folder already has.
fn Folders.assign(edit self, name: Str, options: Options) -> Owner? {
  id = file_id(clip_folder(name, options))
  if @owners.get(id) is some(owner) { return owner }
  @owners[id] = :clip(name)
  none
}
