// These tests run the real main on a simulated machine.
import random
import sim
import server/scenarios {
  CommandResult, check_concurrent, main_host, read_file, read_file_bytes, run_command, write_file,
}
import ./samples
import ./units { exact_mm }

const lift = """
  at 4 strike rest until 5 shift 0 1
  at 4 say wichay to climb, to go up
  """

const doll = """
  bar height 500 travel -200 200 speed 300 step 0.1
  joint body at 0 300 mass 20
  string back to body hook 0 length 50 600 speed 500 step 0.1
  """

const up = "pose up\nput body at 0 360"
const sayariy = "clip sayariy\nat 0 say sayariy to stand\nat 10 strike up until 40"
const puriy = "clip puriy\nat 0 say puriy to walk\nat 60 strike rest until 90 shift 80 0"

// Two clips in which nothing moves, so that they're quick to run. Only the first says a word.
const still_clips = "clip a\nat 0 strike rest\nat 0 say a\nclip b\nat 1 strike rest"

// Two clips that work the motors of the sample bone. Only puriy says a word, and it alone moves the
// bar: from 0 to 80 mm, at up to 200 mm a second.
const moving_clips = "{puriy}\nclip sayariy\nat 60 strike rest until 90 shift 0 30"

const title_tag = "ID3\u{3}\0\0\0\0\0\u{e}TIT2\0\0\0\u{4}\0\0\0pur"

fn with_tool(scene: fn()) {
  files: [(Str, [u8])] = [
    ("bob", samples.pendulum),
    ("lift", lift),
    ("arm", samples.arm),
    ("wave", samples.wave),
  ]
  scenarios.run(main, autostart: false, files: files, scene)
}

// Runs this figure and this script into the folder "show". A run that's refused, with exit code 1
// or 2, mustn't change any file.
fn run_tool(figure_text: Str, script_text: Str, options: Str = "--rehearsals 0") -> CommandResult {
  write_file("puppet.figure", figure_text)
  write_file("verbs.script", script_text)
  before = disk_files()
  result = run_command("puppet.figure verbs.script --out show {options}")
  if result.exit_code is 1 | 2 { expect disk_files() == before }
  result
}

fn lines_of(path: Str) -> List<Text> {
  text = read_file(path) else panic("{path} wasn't written")
  text.lines().map(line => Text(line))
}

fn files_in(folder: Str) -> List<List<u8>?> {
  Output.all.map(output => read_file_bytes("{folder}/{output.file_name}"))
}

fn disk_files() -> Map<Text, List<u8>> { main_host().edit_disk(disk => copy disk.files) }

fn refusal(exit_code: u8, message: Str) -> CommandResult {
  CommandResult { exit_code, stderr: "marionette: {message}\n" }
}

// Writes a recording with two samples of a byte to a tick, unless the rate says otherwise.
fn record(path: Str, sound: [u8], rate: wav.Rate = 200) {
  format = wav.Format { is_float: false, channels: 1, rate, frame_size: 1, bits: 8 }
  write_file(path, format.header(sound.size) + sound)
}

// Gives the folder "show" both of `moving_clips`, with a soundtrack for puriy.
fn make_moving_clips() {
  record("words/puriy.wav", "pxpxpxpx", 8000)
  write_file("words/puriy.wav", concat([read_file_bytes("words/puriy.wav") else [], title_tag]))
  expect run_tool(samples.bone, moving_clips, "-n 0 --recordings words") == CommandResult {
    stdout: """
      puriy: error 18.28 mm, rehearsed to 18.28 mm
      sayariy: error 0.03 mm, rehearsed to 0.03 mm
      clips: 2, worst error 18.28 mm in puriy

      """,
  }
}

// What a player would find in the folder "show", after a run of `still_clips`.
data Snapshot { list: Text?, a: List<List<u8>?>, b: List<List<u8>?> }

fn snapshot() -> Snapshot {
  Snapshot { list: read_file("show/clips.csv"), a: files_in("show/a"), b: files_in("show/b") }
}

// Replaces `still_clips` by longer ones again and again, and pauses each run at a later point.
// There may only be a list while the clips are all old or all new. Returns what was found at each
// pause.
fn expect_no_list_midway(options: Str) -> List<Snapshot> {
  longer = still_clips.replace("rest", "rest until 9")
  expect run_tool(doll, still_clips).exit_code == 0
  before = snapshot()
  expect run_tool(doll, longer, options).exit_code == 0
  after = snapshot()

  var pauses = List<Snapshot>()
  for operation in 1..1000 by 7 {
    expect run_tool(doll, still_clips, options).exit_code == 0
    write_file("verbs.script", longer)
    (_, midway) = sim.pause_at_file_operation(
      operation,
      1m,
      () => run_command("puppet.figure verbs.script --out show {options}"),
      _ => snapshot(),
    )

    found = midway else break
    expect found == before or found == after or found.list is none
    pauses.push(found)
  }

  // The pauses began before the writing did, and some fell within it.
  expect pauses.first() == before and pauses.any(found => found.list is none)
  pauses
}

test "each failure has its message and its exit code" with scenarios {
  with_tool(() => {
    write_file("binary", [u8(255)])
    write_file("empty", "")
    write_file("cues.csv", lift)
    expect run_command("bob wave --out o") == refusal(1, `wave:2: no joint is named "hand"`)
    expect run_command("bob empty --out o")
      == refusal(1, "empty: a script has to strike at least one pose")
    expect run_command("binary lift --out o") == refusal(1, "binary: it isn't UTF-8")
    expect run_command("bob x --out o") == refusal(2, `"x": no such file or folder`)
    expect run_command("bob cues.csv --out .")
      == refusal(2, "the output cues.csv would replace an input")
    expect run_command("bob lift").exit_code == 2
    expect read_file("o/winches.csv") is none

    write_file("full/frames.csv/file", "")
    expect run_command("bob lift --out full -n 0").exit_code == 3
  })
}

fn redone(line: Str, count: Size) -> CommandResult {
  CommandResult { stdout: "{line}\nclips: {count}, redone {line.cut(':').0}\n" }
}

test "clips are redone one at a time, as their script changes" with scenarios {
  set_time_limit(120s)
  with_tool(() => {
    standing = "clip sayariy\nat 0 say sayariy to stand\nat 60 strike rest until 90 shift 0 30"
    first = "{puriy}\n{standing}"
    expect run_tool(samples.bone, first).stdout == """
      puriy: error 18.28 mm, rehearsed to 18.28 mm
      sayariy: error 0.03 mm, rehearsed to 0.03 mm
      clips: 2, worst error 18.28 mm in puriy

      """
    (listed, stood) = (lines_of("show/clips.csv"), files_in("show/sayariy"))
    expect run_tool(samples.bone, first, "--rehearsals 3 --only puriy")
      == redone("puriy: error 18.28 mm, rehearsed to 2.71 mm", 2)
    expect lines_of("show/clips.csv")[1].contains(",2.71,")

    sitting = "clip tiyay\nat 0 say tiyay to sit\nat 80 strike rest until 120 shift -20 -60"
    later = "{sitting}\nclip mastay\n{samples.spread(240)}\n{puriy}"
    expect run_tool(samples.bone, later, "--rehearsals 3 --only tiyay")
      == redone("tiyay: error 3.04 mm, rehearsed to 0.22 mm", 3)
    expect run_tool(samples.bone, later, "-n 0 --only mastay") == CommandResult {
      ..refusal(
        1,
        "clip mastay: bone a b is 105.54 mm off its length at tick 92, over the limit of 5.00 mm",
      ),
      stdout: "mastay: error 67.43 mm, rehearsed to 67.43 mm\n",
    }

    record("words/puriy.wav", "pxpxpxpx", 8000)
    expect run_tool(samples.bone, later, "-n 0 --only puriy --recordings words")
      == redone("puriy: error 18.28 mm, rehearsed to 18.28 mm", 3)
    expect run_tool(samples.bone, later, "-n 0 --only sayariy")
      == refusal(2, `verbs.script: no clip is named "sayariy"`)

    mistaken = "{puriy}\nclip rimay\nat 10 strike open"
    expect run_tool(samples.bone, mistaken, "-n 0 --only puriy")
      == refusal(1, `verbs.script:5: no pose above is named "open"`)

    now = lines_of("show/clips.csv")
    expect now.size == 4 and now[..3] == listed and now[3].starts_with("tiyay,")
    expect files_in("show/sayariy") == stood
  })
}

test "a redone clip is just what a whole run gives, and nothing else changes" with scenarios {
  set_time_limit(120s)
  with_tool(() => {
    record("r/puriy.wav", [1, 2])
    record("r/sayariy.wav", [3, 4])
    (name, options) = each(("a,\"b", "-n 1"), ("puriy", "-n 1 -r r"))
    script = "{up}\n{puriy.replace("clip puriy", "clip {name}")}\n{sayariy}"
    expect run_tool(doll, script, "-n 0 -r r").exit_code == 0
    expect run_command("puppet.figure verbs.script --out whole {options}").exit_code == 0
    if options == "-n 1" { io.remove("show/{name}/soundtrack.wav") }

    var expected = disk_files(), listed = lines_of("show/clips.csv")
    expect listed[1] != lines_of("whole/clips.csv")[1]
    listed[1] = lines_of("whole/clips.csv")[1]
    expected["show/clips.csv"] = concat([listed.join("\n"), "\n"])
    for output in Output.all {
      path = "show/{name}/{output.file_name}"
      match read_file_bytes("whole/{name}/{output.file_name}") {
        some(file) => expected[path] = file
        none => _ = expected.swap_remove(path)
      }
    }

    expect run_tool(doll, script, "{options} --only '{name}'").exit_code == 0
    expect disk_files() == expected
  })
}

test "redoing needs a script with the clip, and a list to add it to" with scenarios {
  with_tool(() => {
    expect run_tool(doll, "at 0 strike rest", "--only a")
      == refusal(2, `verbs.script: no clip is named "a"`)

    no_list_yet = refusal(2, "can't add to show: it has no clips.csv, so run once without --only")
    expect run_tool(doll, still_clips, "--only a") == no_list_yet
    expect not main_host().edit_disk(disk => disk.is_folder("show"))
    expect run_tool(doll, "at 0 strike rest").exit_code == 0
    expect run_tool(doll, still_clips, "--only a") == no_list_yet

    write_file("show/clips.csv", "{tables.clips_header}b,101,0")
    expect run_tool(doll, still_clips, "--only a") == refusal(
      2,
      "can't add to show: clips.csv:2: expected a clip's name, last tick, error and strain",
    )

    write_file("show/clips.csv", [u8(255)])
    expect run_tool(doll, still_clips, "--only a").exit_code == 2
  })
}

test "there's no list while a clip is being redone" with scenarios {
  set_time_limit(120s)
  with_tool(() => {
    pauses = expect_no_list_midway("-n 0 --only a")
    expect pauses.all(found => found.b == pauses[0].b)
  })
}

test "a clip that's redone during another run loses none of its lines" with scenarios {
  set_time_limit(120s)
  with_tool(() => {
    write_file("o/clips.csv", tables.clips_header)
    write_file("one", still_clips)
    write_file("two", "clip b\nat 2 strike rest")
    check_concurrent(
      "bob one --out o -n 0 --only a",
      each("bob two --out o -n 0 --only b", "bob two --out o -n 0"),
    )
  })
}

test "a clip isn't redone if something is in the way of its files" with scenarios {
  with_tool(() => {
    expect run_tool(doll, "clip a\nat 0 strike rest").exit_code == 0
    (path, reason) = each(
      ("show/b", `"show/b": it isn't a folder`),
      ("show/b/stage.svg/file", `"show/b/stage.svg": it's a folder`),
    )
    write_file(path, "in the way")
    expect run_tool(doll, still_clips, "--only b") == refusal(2, "can't add to show: {reason}")
  })
}

test "a clip isn't redone through a link that leads nowhere" with scenarios {
  with_tool(() => {
    expect run_tool(doll, "clip a\nat 0 strike rest").exit_code == 0
    file_details.make_symlink("nowhere", "show/b")
    expect run_tool(doll, still_clips, "--only b")
      == refusal(2, `can't add to show: "show/b": it isn't a folder`)
  })
}

test "a clip isn't redone in a folder that the user may not write to" with scenarios {
  with_tool(() => {
    expect run_tool(doll, still_clips).exit_code == 0
    folder: Path = each("show", "show/a")
    file_details.chmod(folder, 0o555)
    expect run_tool(doll, still_clips, "--only a")
      == refusal(2, "can't add to show: \"{folder}\": access is denied")
  })
}

test "a clip isn't redone in a folder that isn't its own" with scenarios {
  with_tool(() => {
    main_host().edit_disk(disk => disk.ignores_case = true)
    expect run_tool(doll, still_clips).exit_code == 0
    file_details.make_symlink("b", "show/linked")
    file_details.make_symlink(".", "show/top")
    (name, reason) = each(
      ("B", "would share a folder with clip b"),
      ("linked", "would share a folder with clip b"),
      ("top", "has no folder of its own"),
    )
    expect run_tool(doll, "clip {name}\nat 0 strike rest", "--only {name}")
      == refusal(2, "can't add to show: clip {name} {reason}")
  })
}

test "a clip isn't redone for a figure whose clips couldn't follow the others" with scenarios {
  with_tool(() => {
    script = "{puriy}\nclip suyay\nat 0 strike rest"
    expect run_tool(doll, script).exit_code == 0
    changed = each(
      doll.replace("at 0 300", "at 0 310"),
      doll.replace("height 500", "height 510"),
      doll.replace("at 0 300", "at 20 300").replace("hook 0", "hook 20"),
      doll.replace("300 step 0.1", "300 step 0.2"),
      doll.replace("back", "wasa"),
      "{doll}\njoint tail at 0 280 mass 1\nbone body tail",
    )

    expect run_tool(changed, script, "--only suyay") == refusal(
      2,
      "can't add to show: clip puriy is for another figure, so run once without --only",
    )
  })
}

test "a clip is redone for a changed figure if the others can still follow it" with scenarios {
  with_tool(() => {
    expect run_tool(doll, "{puriy}\n{still_clips}").exit_code == 0
    changed = "# mended\n{doll}\nhome 8\nstrain 3\npaint c0392b width 40 over body"
    expect run_tool(changed, still_clips, "-n 0 --only a").exit_code == 0

    // Neither its own files nor those that have gone are compared.
    for name in ["puriy", "b"] { io.remove_tree("show/{name}") }
    expect run_tool(samples.bone, still_clips, "-n 0 --only a")
      == redone("a: error 0.01 mm, rehearsed to 0.01 mm", 3)
  })
}

test "a redone clip that can't be written leaves the others in the list" with scenarios {
  with_tool(() => {
    expect run_tool(doll, still_clips).exit_code == 0
    (listed, other) = (lines_of("show/clips.csv"), files_in("show/b"))
    main_host().edit_disk(disk => disk.max_file_size = 500)
    result = run_tool(doll, still_clips, "-n 0 --only a")
    expect result.exit_code == 3 and result.stdout == "a: error 0.00 mm, rehearsed to 0.00 mm\n"
    expect lines_of("show/clips.csv") == [listed[0], listed[2]] and files_in("show/b") == other

    main_host().edit_disk(disk => disk.max_file_size = 1 << 30)
    expect run_tool(doll, still_clips, "-n 0 --only a").exit_code == 0
    expect lines_of("show/clips.csv") == [listed[0], listed[2], listed[1]]
  })
}

fn overdriven(clip: Str, motor: Str, limit: Str) -> CommandResult {
  reason = "clip {clip} would take {motor} past its {limit}, so run once without --only"
  refusal(2, "can't add to show: {reason}")
}

test "a clip isn't redone for a figure whose motors another clip would overdrive" with scenarios {
  with_tool(() => {
    make_moving_clips()
    slower = samples.bone.replace("speed 300", "speed 199")
    expect run_tool(slower, moving_clips, "-n 0 -r words --only sayariy")
      == overdriven("puriy", "bar", "speed")

    shorter = samples.bone.replace("hook 150 length 50", "hook 150 length 197.3")
    expect run_tool(shorter, moving_clips, "-n 0 -r words --only puriy")
      == overdriven("sayariy", "string right", "range")

    just_enough = samples.bone.replace("-200 200 speed 300", "0 80 speed 200")
    write_file("puppet.figure", just_enough)
    before = disk_files()
    expect run_tool(just_enough, moving_clips, "-n 0 --only sayariy")
      == redone("sayariy: error 0.03 mm, rehearsed to 0.03 mm", 2)
    expect disk_files() == before

    // The clip's own old steps don't count, and nor does a table that's gone.
    expect run_tool(shorter, moving_clips, "-n 0 --only sayariy").exit_code == 0
    io.remove("show/puriy/winches.csv")
    expect run_tool(slower, moving_clips, "-n 0 --only sayariy").exit_code == 0
  })
}

// What a motor has to be able to do, in grains and grains a second.
data Demand { low: Int, high: Int, speed: Int }

// What some listed clips ask of a motor, by the positions that their tables give.
fn demand_of(names: [Str], motor: Size) -> Demand {
  var found = Demand { low: units.max_length, high: -units.max_length, speed: 0 }
  for name in names {
    positions = lines_of("show/{name}/winches.csv")[1..].map(line => {
      units.read_mm(line.split(',').list()[2 + 2 * motor]) else panic("no position")
    })

    for tick, position in positions {
      found.low = min(found.low, position)
      found.high = max(found.high, position)
      found.speed = max(found.speed, 100 * (position - positions[max(tick - 1, 0)]).abs())
    }
  }

  found
}

// The sample bone, with motors that can do just this much.
fn bone_for(demands: [Demand]) -> Text {
  limits = demands.map(demand => {
    "{exact_mm(demand.low)} {exact_mm(demand.high)} speed {exact_mm(demand.speed)}"
  })

  samples.bone
    .replace("-200 200 speed 300", limits[0])
    .replace("hook -150 length 50 600 speed 500", "hook -150 length {limits[1]}")
    .replace("hook 150 length 50 600 speed 500", "hook 150 length {limits[2]}")
}

test "a clip is redone just when every motor can do all that the listed clips ask" with scenarios {
  set_time_limit(120s)
  with_tool(() => {
    // Each clip goes to both sides of home, and the strings wind by different amounts.
    var rng = random.new(each(0..3)), script = "clip suyay\nat 0 strike rest\n"
    for name in ["a", "b"] {
      script.add("clip {name}\n")
      for index, side in [1, -1] {
        (x, y) = (side * rng.between(5, 30), side * rng.between(10, 20))
        script.add("pose {name}{index}\nput a at -50 300\nput b at 50 {300 + rng.between(-3, 3)}\n")
        script.add("at {40 * index + rng.between(20, 40)} strike {name}{index} shift {x} {y}\n")
      }
    }

    expect run_tool(samples.bone, script).exit_code == 0
    needed = List.filled_by(3, motor => demand_of(["a", "b"], motor))
    expect run_tool(bone_for(needed), script, "-n 0 --only suyay").exit_code == 0

    // A grain less of any one limit is too little.
    for motor, name in ["bar", "string left", "string right"] {
      Demand { low, high, speed } = needed[motor]
      for (limit, less) in [
        ("range", Demand { low: low + 1, high, speed }),
        ("range", Demand { low, high: high - 1, speed }),
        ("speed", Demand { low, high, speed: speed - 1 }),
      ] {
        var demands = copy needed
        demands[motor] = less
        first = demand_of(["a"], motor)
        is_first_over = first.low < less.low or first.high > less.high or first.speed > less.speed
        expect run_tool(bone_for(demands), script, "-n 0 --only suyay")
          == overdriven(if is_first_over { "a" } else { "b" }, name, limit)
      }
    }
  })
}

fn silenced(clip: Str) -> CommandResult {
  advice = "so give --recordings or remove show/{clip}/soundtrack.wav"
  refusal(2, "can't add to show: clip {clip} would lose its soundtrack, {advice}")
}

test "a clip isn't redone without the recordings of its soundtrack" with scenarios {
  with_tool(() => {
    make_moving_clips()
    expect run_tool(samples.bone, moving_clips, "-n 0 --only puriy") == silenced("puriy")

    // A mistake comes first.
    expect run_tool("{samples.bone}\ndrag", moving_clips, "--only puriy").exit_code == 1
    expect run_tool(samples.bone, "{moving_clips}\nat", "--only puriy").exit_code == 1

    expect run_tool(samples.bone, moving_clips).exit_code == 0
    expect read_file_bytes("show/puriy/soundtrack.wav") is none
  })
}

test "a redone clip is refused just when its word would be silenced" with scenarios {
  set_time_limit(120s)
  with_tool(() => {
    (has_soundtrack, says_word) = (each(true, false), each(true, false))
    (has_recordings, is_listed) = (each(true, false), each(true, false))
    record("r/a.wav", [1, 2])
    expect run_tool(doll, still_clips, "-n 0 -r r").exit_code == 0
    if not has_soundtrack { io.remove("show/a/soundtrack.wav") }
    if not is_listed { write_file("show/clips.csv", tables.clips_header) }

    script = if says_word { still_clips } else { "clip a\nat 0 strike rest" }
    options = if has_recordings { "-n 0 --only a -r r" } else { "-n 0 --only a" }
    if has_soundtrack and says_word and not has_recordings {
      expect run_tool(doll, script, options) == silenced("a")
    } else {
      expect run_tool(doll, script, options).exit_code == 0
      expect io.exists("show/a/soundtrack.wav") == (says_word and has_recordings)
    }
  })
}

test "a soundtrack that's made while its clip is being redone isn't lost" with scenarios {
  set_time_limit(120s)
  with_tool(() => {
    write_file("o/clips.csv", tables.clips_header)
    write_file("one", still_clips)
    record("r/a.wav", [1, 2])
    check_concurrent("bob one --out o -n 0 --only a", "bob one --out o -n 0 --only a -r r")
  })
}
