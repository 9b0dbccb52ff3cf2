// Finds what would keep --only from adding a clip to those that are already in --out.
part of main

// Why a clip can't be added to those in --out.
data Obstacle { reason: Text }

const no_list = "it has no clips.csv, so run once without --only"

// Returns the list, if the clip can be added to it. This waits for a turn at --out, since a run
// that's writing there has removed the list.
fn open_list(clip: Prepared, options: Options) -> (io.Lock, Listing) {
  claim never fails Failure.over_limit(_)

  {
    lock = io.lock("{options.out.path()}/") catch io.Error { reason: :missing, .. } {
      fail Obstacle { reason: no_list }
    }

    list = read_list(options)
    check_folder(clip.name, list, options)
    check_figure(clip, list, options)
    check_soundtrack(clip, options)
    (lock, list)
  } catch failure {
    reason = match failure {
      Obstacle(obstacle) => obstacle.reason
      io.Error(e) => "{e}"
    }

    fail Failure.cannot_start("can't add to {options.out.text()}: {reason}")
  }
}

fn read_list(options: Options) -> Listing {
  if not io.exists(list_path(options)) { fail Obstacle { reason: no_list } }
  listing.parse(io.read_text(list_path(options))) catch Mistake(mistake) {
    fail Obstacle { reason: describe_mistake("clips.csv", mistake) }
  }
}

// Makes sure that the clip's files can be written, and won't be another clip's.
fn check_folder(name: Str, list: Listing, options: Options) {
  check_writable(options.out.path())
  folder = clip_folder(name, options)
  if file_details.metadata(folder, follow: false) is none { return }
  if io.stat(folder)?.kind != :folder { fail io.error(folder, :not_folder) }
  check_writable(folder)
  for output in Output.all {
    path = output.path(folder)
    if io.stat(path)?.kind == :folder { fail io.error(path, :is_folder) }
  }

  var folders = Folders(options)
  if folders.assign(name, options) is not none {
    fail Obstacle { reason: "clip {name} has no folder of its own" }
  }

  // It's no obstacle if two of the others share a folder.
  for other in list.entries {
    if other.name != name and folders.assign(other.name, options) == Owner.clip(name) {
      fail Obstacle { reason: "clip {name} would share a folder with clip {other.name}" }
    }
  }
}

// If the system can't tell, the writing will.
fn check_writable(folder: Path) {
  if FileInfo.check_access(folder, :write) is :failed(reason) { fail io.error(folder, reason) }
}

// Makes sure that this figure can play each of the other clips, though it may have changed since
// they were written.
fn check_figure(clip: Prepared, list: Listing, options: Options) {
  for other in list.entries {
    if other.name == clip.name { continue }
    misfit = find_misfit(clip.stage, clip_folder(other.name, options)) else continue
    trouble = match misfit {
      :other_figure => "is for another figure"
      :overdrives(motor, excess) => {
        "would take {clip.stage.show.figure.describe_motor(motor)} past its {excess.name}"
      }
    }

    fail Obstacle { reason: "clip {other.name} {trouble}, so run once without --only" }
  }
}

fn find_misfit(stage: Stage, folder: Path) -> Misfit? {
  var winches = open_table(Output.winches.path(folder))
  var frames = open_table(Output.frames.path(folder))
  if not kinship.frames_agree(stage, () => next_line(edit frames)) { return :other_figure }
  kinship.winches_misfit(stage.show.figure, () => next_line(edit winches))
}

// A clip stays in the list even if its files have gone.
fn open_table(path: Path) -> io.Reader? {
  if io.stat(path)?.kind == :file { io.reader(path) } else { none }
}

fn next_line(edit table: io.Reader?) -> List<u8>? {
  if edit table is some(reader) { reader.read_line() } else { none }
}

// Without --recordings, a clip's old soundtrack would be removed and not replaced.
fn check_soundtrack(clip: Prepared, options: Options) {
  if clip.sound is not none or clip.stage.show.script.cues.is_empty() { return }
  path = Output.soundtrack.path(clip_folder(clip.name, options))
  if io.exists(path) {
    fail Obstacle {
      reason: "clip {clip.name} would lose its soundtrack, so give --recordings or remove {path}",
    }
  }
}
