// The command's tests run the real main on a simulated machine. Each of main's parts has its own
// beside it, in main/, and they share the scripts and helpers here.
import sim
import server/scenarios {
  CommandResult, main_host, read_file, read_file_bytes, run_command, write_file,
}
import ./samples

const lift = """
  at 4 strike rest until 5 shift 0 1
  at 4 say wichay to climb, to go up
  """

const doll = """
  bar height 500 travel -200 200 speed 300 step 0.1
  joint body at 0 300 mass 20
  string back to body hook 0 length 50 600 speed 500 step 0.1
  """

const up = "pose up\nput body at 0 360"
const sayariy = "clip sayariy\nat 0 say sayariy to stand\nat 10 strike up until 40"
const puriy = "clip puriy\nat 0 say puriy to walk\nat 60 strike rest until 90 shift 80 0"

// Two clips in which nothing moves, so that they're quick to run. Only the first says a word.
const still_clips = "clip a\nat 0 strike rest\nat 0 say a\nclip b\nat 1 strike rest"

// Two clips that work the motors of the sample bone. Only puriy says a word, and it alone moves the
// bar: from 0 to 80 mm, at up to 200 mm a second.
const moving_clips = "{puriy}\nclip sayariy\nat 60 strike rest until 90 shift 0 30"

// A clip of the doll that moves, and one that doesn't. Neither says a word.
const silent_clips = """
  clip sayariy
  at 60 strike rest until 90 shift 0 30
  clip suyay
  at 20 strike rest
  """

const title_tag = "ID3\u{3}\0\0\0\0\0\u{e}TIT2\0\0\0\u{4}\0\0\0pur"

fn with_tool(scene: fn()) {
  files: [(Str, [u8])] = [
    ("bob", samples.pendulum),
    ("lift", lift),
    ("arm", samples.arm),
    ("wave", samples.wave),
  ]
  scenarios.run(main, autostart: false, files: files, scene)
}

// Runs this figure and this script into the folder "show". A run that's refused, with exit code 1
// or 2, mustn't change any file.
fn run_tool(figure_text: Str, script_text: Str, options: Str = "--rehearsals 0") -> CommandResult {
  write_file("puppet.figure", figure_text)
  write_file("verbs.script", script_text)
  before = disk_files()
  result = run_command("puppet.figure verbs.script --out show {options}")
  if result.exit_code is 1 | 2 { expect disk_files() == before }
  result
}

fn lines_of(path: Str) -> List<Text> {
  text = read_file(path) else panic("{path} wasn't written")
  text.lines().map(line => Text(line))
}

fn files_in(folder: Str) -> List<List<u8>?> {
  Output.all.map(output => read_file_bytes("{folder}/{output.file_name}"))
}

fn disk_files() -> Map<Text, List<u8>> { main_host().edit_disk(disk => copy disk.files) }

fn refusal(exit_code: u8, message: Str) -> CommandResult {
  CommandResult { exit_code, stderr: "marionette: {message}\n" }
}

// What --only prints, given the clip's line and the number of clips in the list.
fn redone(line: Str, count: Size) -> CommandResult {
  CommandResult { stdout: "{line}\nclips: {count}, redone {line.cut(':').0}\n" }
}

// Writes a recording with two samples of a byte to a tick, unless the rate says otherwise.
fn record(path: Str, sound: [u8], rate: wav.Rate = 200) {
  format = wav.Format { is_float: false, channels: 1, rate, frame_size: 1, bits: 8 }
  write_file(path, format.header(sound.size) + sound)
}

// Gives the folder "show" both of `moving_clips`, with a soundtrack for puriy.
fn make_moving_clips() {
  record("words/puriy.wav", "pxpxpxpx", 8000)
  write_file("words/puriy.wav", concat([read_file_bytes("words/puriy.wav") else [], title_tag]))
  expect run_tool(samples.bone, moving_clips, "-n 0 --recordings words") == CommandResult {
    stdout: """
      puriy: error 18.28 mm, rehearsed to 18.28 mm
      sayariy: error 0.03 mm, rehearsed to 0.03 mm
      clips: 2, worst error 18.28 mm in puriy

      """,
  }
}

// What a player would find in the folder "show", after a run of `still_clips`.
data Snapshot { list: Text?, a: List<List<u8>?>, b: List<List<u8>?> }

fn snapshot() -> Snapshot {
  Snapshot { list: read_file("show/clips.csv"), a: files_in("show/a"), b: files_in("show/b") }
}

// Replaces `still_clips` by longer ones again and again, and pauses each run at a later point.
// There may only be a list while the clips are all old or all new. Returns what was found at each
// pause.
fn expect_no_list_midway(options: Str) -> List<Snapshot> {
  longer = still_clips.replace("rest", "rest until 9")
  expect run_tool(doll, still_clips).exit_code == 0
  before = snapshot()
  expect run_tool(doll, longer, options).exit_code == 0
  after = snapshot()

  var pauses = List<Snapshot>()
  for operation in 1..1000 by 7 {
    expect run_tool(doll, still_clips, options).exit_code == 0
    write_file("verbs.script", longer)
    (_, midway) = sim.pause_at_file_operation(
      operation,
      1m,
      () => run_command("puppet.figure verbs.script --out show {options}"),
      _ => snapshot(),
    )

    found = midway else break
    expect found == before or found == after or found.list is none
    pauses.push(found)
  }

  // The pauses began before the writing did, and some fell within it.
  expect pauses.first() == before and pauses.any(found => found.list is none)
  pauses
}

test "each failure has its message and its exit code" with scenarios {
  with_tool(() => {
    write_file("binary", [u8(255)])
    write_file("empty", "")
    write_file("cues.csv", lift)
    expect run_command("bob wave --out o") == refusal(1, `wave:2: no joint is named "hand"`)
    expect run_command("bob empty --out o")
      == refusal(1, "empty: a script has to strike at least one pose")
    expect run_command("binary lift --out o") == refusal(1, "binary: it isn't UTF-8")
    expect run_command("bob x --out o") == refusal(2, `"x": no such file or folder`)
    expect run_command("bob cues.csv --out .")
      == refusal(2, "the output cues.csv would replace an input")
    expect run_command("bob lift").exit_code == 2
    expect read_file("o/winches.csv") is none

    write_file("full/frames.csv/file", "")
    expect run_command("bob lift --out full -n 0").exit_code == 3
  })
}
