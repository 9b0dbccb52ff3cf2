// These tests run the real main on a simulated machine.
import sim
import server/scenarios {
  CommandResult, check_concurrent, main_host, read_file, read_file_bytes, run_command, write_file,
}
import ./samples

const lift = """
  at 4 strike rest until 5 shift 0 1
  at 4 say wichay to climb, to go up
  """

const doll = """
  bar height 500 travel -200 200 speed 300 step 0.1
  joint body at 0 300 mass 20
  string back to body hook 0 length 50 600 speed 500 step 0.1
  """

const up = "pose up\nput body at 0 360"
const sayariy = "clip sayariy\nat 0 say sayariy to stand\nat 10 strike up until 40"
const puriy = "clip puriy\nat 0 say puriy to walk\nat 60 strike rest until 90 shift 80 0"

// Two clips in which nothing moves, so that they're quick to run. Only the first says a word.
const still_clips = "clip a\nat 0 strike rest\nat 0 say a\nclip b\nat 1 strike rest"

// Two clips that work the motors of the sample bone. Only puriy says a word, and it alone moves the
// bar: from 0 to 80 mm, at up to 200 mm a second.
const moving_clips = "{puriy}\nclip sayariy\nat 60 strike rest until 90 shift 0 30"

const title_tag = "ID3\u{3}\0\0\0\0\0\u{e}TIT2\0\0\0\u{4}\0\0\0pur"

fn with_tool(scene: fn()) {
  files: [(Str, [u8])] = [
    ("bob", samples.pendulum),
    ("lift", lift),
    ("arm", samples.arm),
    ("wave", samples.wave),
  ]
  scenarios.run(main, autostart: false, files: files, scene)
}

// Runs this figure and this script into the folder "show". A run that's refused, with exit code 1
// or 2, mustn't change any file.
fn run_tool(figure_text: Str, script_text: Str, options: Str = "--rehearsals 0") -> CommandResult {
  write_file("puppet.figure", figure_text)
  write_file("verbs.script", script_text)
  before = disk_files()
  result = run_command("puppet.figure verbs.script --out show {options}")
  if result.exit_code is 1 | 2 { expect disk_files() == before }
  result
}

fn lines_of(path: Str) -> List<Text> {
  text = read_file(path) else panic("{path} wasn't written")
  text.lines().map(line => Text(line))
}

fn files_in(folder: Str) -> List<List<u8>?> {
  Output.all.map(output => read_file_bytes("{folder}/{output.file_name}"))
}

fn disk_files() -> Map<Text, List<u8>> { main_host().edit_disk(disk => copy disk.files) }

fn refusal(exit_code: u8, message: Str) -> CommandResult {
  CommandResult { exit_code, stderr: "marionette: {message}\n" }
}

// Writes a recording with two samples of a byte to a tick, unless the rate says otherwise.
fn record(path: Str, sound: [u8], rate: wav.Rate = 200) {
  format = wav.Format { is_float: false, channels: 1, rate, frame_size: 1, bits: 8 }
  write_file(path, format.header(sound.size) + sound)
}

// Gives the folder "show" both of `moving_clips`, with a soundtrack for puriy.
fn make_moving_clips() {
  record("words/puriy.wav", "pxpxpxpx", 8000)
  write_file("words/puriy.wav", concat([read_file_bytes("words/puriy.wav") else [], title_tag]))
  expect run_tool(samples.bone, moving_clips, "-n 0 --recordings words") == CommandResult {
    stdout: """
      puriy: error 18.28 mm, rehearsed to 18.28 mm
      sayariy: error 0.03 mm, rehearsed to 0.03 mm
      clips: 2, worst error 18.28 mm in puriy

      """,
  }
}

// What a player would find in the folder "show", after a run of `still_clips`.
data Snapshot { list: Text?, a: List<List<u8>?>, b: List<List<u8>?> }

fn snapshot() -> Snapshot {
  Snapshot { list: read_file("show/clips.csv"), a: files_in("show/a"), b: files_in("show/b") }
}

// Replaces `still_clips` by longer ones again and again, and pauses each run at a later point.
// There may only be a list while the clips are all old or all new. Returns what was found at each
// pause.
fn expect_no_list_midway(options: Str) -> List<Snapshot> {
  longer = still_clips.replace("rest", "rest until 9")
  expect run_tool(doll, still_clips).exit_code == 0
  before = snapshot()
  expect run_tool(doll, longer, options).exit_code == 0
  after = snapshot()

  var pauses = List<Snapshot>()
  for operation in 1..1000 by 7 {
    expect run_tool(doll, still_clips, options).exit_code == 0
    write_file("verbs.script", longer)
    (_, midway) = sim.pause_at_file_operation(
      operation,
      1m,
      () => run_command("puppet.figure verbs.script --out show {options}"),
      _ => snapshot(),
    )

    found = midway else break
    expect found == before or found == after or found.list is none
    pauses.push(found)
  }

  // The pauses began before the writing did, and some fell within it.
  expect pauses.first() == before and pauses.any(found => found.list is none)
  pauses
}

test "each failure has its message and its exit code" with scenarios {
  with_tool(() => {
    write_file("binary", [u8(255)])
    write_file("empty", "")
    write_file("cues.csv", lift)
    expect run_command("bob wave --out o") == refusal(1, `wave:2: no joint is named "hand"`)
    expect run_command("bob empty --out o")
      == refusal(1, "empty: a script has to strike at least one pose")
    expect run_command("binary lift --out o") == refusal(1, "binary: it isn't UTF-8")
    expect run_command("bob x --out o") == refusal(2, `"x": no such file or folder`)
    expect run_command("bob cues.csv --out .")
      == refusal(2, "the output cues.csv would replace an input")
    expect run_command("bob lift").exit_code == 2
    expect read_file("o/winches.csv") is none

    write_file("full/frames.csv/file", "")
    expect run_command("bob lift --out full -n 0").exit_code == 3
  })
}

fn redone(line: Str, count: Size) -> CommandResult {
  CommandResult { stdout: "{line}\nclips: {count}, redone {line.cut(':').0}\n" }
}

test "clips are redone one at a time, as their script changes" with scenarios {
  set_time_limit(120s)
  with_tool(() => {
    standing = "clip sayariy\nat 0 say sayariy to stand\nat 60 strike rest until 90 shift 0 30"
    first = "{puriy}\n{standing}"
    expect run_tool(samples.bone, first).stdout == """
      puriy: error 18.28 mm, rehearsed to 18.28 mm
      sayariy: error 0.03 mm, rehearsed to 0.03 mm
      clips: 2, worst error 18.28 mm in puriy

      """
    (listed, stood) = (lines_of("show/clips.csv"), files_in("show/sayariy"))
    expect run_tool(samples.bone, first, "--rehearsals 3 --only puriy")
      == redone("puriy: error 18.28 mm, rehearsed to 2.71 mm", 2)
    expect lines_of("show/clips.csv")[1].contains(",2.71,")

    sitting = "clip tiyay\nat 0 say tiyay to sit\nat 80 strike rest until 120 shift -20 -60"
    later = "{sitting}\nclip mastay\n{samples.spread(240)}\n{puriy}"
    expect run_tool(samples.bone, later, "--rehearsals 3 --only tiyay")
      == redone("tiyay: error 3.04 mm, rehearsed to 0.22 mm", 3)
    expect run_tool(samples.bone, later, "-n 0 --only mastay") == CommandResult {
      ..refusal(
        1,
        "clip mastay: bone a b is 105.54 mm off its length at tick 92, over the limit of 5.00 mm",
      ),
      stdout: "mastay: error 67.43 mm, rehearsed to 67.43 mm\n",
    }

    record("words/puriy.wav", "pxpxpxpx", 8000)
    expect run_tool(samples.bone, later, "-n 0 --only puriy --recordings words")
      == redone("puriy: error 18.28 mm, rehearsed to 18.28 mm", 3)
    expect run_tool(samples.bone, later, "-n 0 --only sayariy")
      == refusal(2, `verbs.script: no clip is named "sayariy"`)

    mistaken = "{puriy}\nclip rimay\nat 10 strike open"
    expect run_tool(samples.bone, mistaken, "-n 0 --only puriy")
      == refusal(1, `verbs.script:5: no pose above is named "open"`)

    now = lines_of("show/clips.csv")
    expect now.size == 4 and now[..3] == listed and now[3].starts_with("tiyay,")
    expect files_in("show/sayariy") == stood
  })
}

test "a redone clip is just what a whole run gives, and nothing else changes" with scenarios {
  set_time_limit(120s)
  with_tool(() => {
    record("r/puriy.wav", [1, 2])
    record("r/sayariy.wav", [3, 4])
    (name, options) = each(("a,\"b", "-n 1"), ("puriy", "-n 1 -r r"))
    script = "{up}\n{puriy.replace("clip puriy", "clip {name}")}\n{sayariy}"
    expect run_tool(doll, script, "-n 0 -r r").exit_code == 0
    expect run_command("puppet.figure verbs.script --out whole {options}").exit_code == 0
    if options == "-n 1" { io.remove("show/{name}/soundtrack.wav") }

    var expected = disk_files(), listed = lines_of("show/clips.csv")
    expect listed[1] != lines_of("whole/clips.csv")[1]
    listed[1] = lines_of("whole/clips.csv")[1]
    expected["show/clips.csv"] = concat([listed.join("\n"), "\n"])
    for output in Output.all {
      path = "show/{name}/{output.file_name}"
      match read_file_bytes("whole/{name}/{output.file_name}") {
        some(file) => expected[path] = file
        none => _ = expected.swap_remove(path)
      }
    }

    expect run_tool(doll, script, "{options} --only '{name}'").exit_code == 0
    expect disk_files() == expected
  })
}

test "there's no list while a clip is being redone" with scenarios {
  set_time_limit(120s)
  with_tool(() => {
    pauses = expect_no_list_midway("-n 0 --only a")
    expect pauses.all(found => found.b == pauses[0].b)
  })
}

test "a clip that's redone during another run loses none of its lines" with scenarios {
  set_time_limit(120s)
  with_tool(() => {
    write_file("o/clips.csv", tables.clips_header)
    write_file("one", still_clips)
    write_file("two", "clip b\nat 2 strike rest")
    check_concurrent(
      "bob one --out o -n 0 --only a",
      each("bob two --out o -n 0 --only b", "bob two --out o -n 0"),
    )
  })
}

test "a redone clip that can't be written leaves the others in the list" with scenarios {
  with_tool(() => {
    expect run_tool(doll, still_clips).exit_code == 0
    (listed, other) = (lines_of("show/clips.csv"), files_in("show/b"))
    main_host().edit_disk(disk => disk.max_file_size = 500)
    result = run_tool(doll, still_clips, "-n 0 --only a")
    expect result.exit_code == 3 and result.stdout == "a: error 0.00 mm, rehearsed to 0.00 mm\n"
    expect lines_of("show/clips.csv") == [listed[0], listed[2]] and files_in("show/b") == other

    main_host().edit_disk(disk => disk.max_file_size = 1 << 30)
    expect run_tool(doll, still_clips, "-n 0 --only a").exit_code == 0
    expect lines_of("show/clips.csv") == [listed[0], listed[2], listed[1]]
  })
}
