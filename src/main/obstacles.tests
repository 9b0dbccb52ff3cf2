import random
import server/scenarios { CommandResult, check_concurrent, main_host, read_file_bytes, write_file }
import ../samples
import ../units { exact_mm }

fn overdriven(clip: Str, motor: Str, limit: Str) -> CommandResult {
  reason = "clip {clip} would take {motor} past its {limit}, so run once without --only"
  refusal(2, "can't add to show: {reason}")
}

fn silenced(clip: Str) -> CommandResult {
  advice = "so give --recordings or remove show/{clip}/soundtrack.wav"
  refusal(2, "can't add to show: clip {clip} would lose its soundtrack, {advice}")
}

// What a motor has to be able to do, in grains and grains a second.
data Demand { low: Int, high: Int, speed: Int }

// What some listed clips ask of a motor, by the positions that their tables give.
fn demand_of(names: [Str], motor: Size) -> Demand {
  var found = Demand { low: units.max_length, high: -units.max_length, speed: 0 }
  for name in names {
    positions = lines_of("show/{name}/winches.csv")[1..].map(line => {
      units.read_mm(line.split(',').list()[2 + 2 * motor]) else panic("no position")
    })

    for tick, position in positions {
      found.low = min(found.low, position)
      found.high = max(found.high, position)
      found.speed = max(found.speed, 100 * (position - positions[max(tick - 1, 0)]).abs())
    }
  }

  found
}

// The sample bone, with motors that can do just this much.
fn bone_for(demands: [Demand]) -> Text {
  limits = demands.map(demand => {
    "{exact_mm(demand.low)} {exact_mm(demand.high)} speed {exact_mm(demand.speed)}"
  })

  samples.bone
    .replace("-200 200 speed 300", limits[0])
    .replace("hook -150 length 50 600 speed 500", "hook -150 length {limits[1]}")
    .replace("hook 150 length 50 600 speed 500", "hook 150 length {limits[2]}")
}

test "redoing needs a script with the clip, and a list to add it to" with scenarios {
  with_tool(() => {
    expect run_tool(doll, "at 0 strike rest", "--only a")
      == refusal(2, `verbs.script: no clip is named "a"`)

    no_list_yet = refusal(2, "can't add to show: it has no clips.csv, so run once without --only")
    expect run_tool(doll, still_clips, "--only a") == no_list_yet
    expect not main_host().edit_disk(disk => disk.is_folder("show"))
    expect run_tool(doll, "at 0 strike rest").exit_code == 0
    expect run_tool(doll, still_clips, "--only a") == no_list_yet

    write_file("show/clips.csv", "{tables.clips_header}b,101,0")
    expect run_tool(doll, still_clips, "--only a") == refusal(
      2,
      "can't add to show: clips.csv:2: expected a clip's name, last tick, error and strain",
    )

    write_file("show/clips.csv", [u8(255)])
    expect run_tool(doll, still_clips, "--only a").exit_code == 2
  })
}

test "a clip isn't redone if something is in the way of its files" with scenarios {
  with_tool(() => {
    expect run_tool(doll, "clip a\nat 0 strike rest").exit_code == 0
    (path, reason) = each(
      ("show/b", `"show/b": it isn't a folder`),
      ("show/b/stage.svg/file", `"show/b/stage.svg": it's a folder`),
    )
    write_file(path, "in the way")
    expect run_tool(doll, still_clips, "--only b") == refusal(2, "can't add to show: {reason}")
  })
}

test "a clip isn't redone through a link that leads nowhere" with scenarios {
  with_tool(() => {
    expect run_tool(doll, "clip a\nat 0 strike rest").exit_code == 0
    file_details.make_symlink("nowhere", "show/b")
    expect run_tool(doll, still_clips, "--only b")
      == refusal(2, `can't add to show: "show/b": it isn't a folder`)
  })
}

test "a clip isn't redone in a folder that the user may not write to" with scenarios {
  with_tool(() => {
    expect run_tool(doll, still_clips).exit_code == 0
    folder: Path = each("show", "show/a")
    file_details.chmod(folder, 0o555)
    expect run_tool(doll, still_clips, "--only a")
      == refusal(2, "can't add to show: \"{folder}\": access is denied")
  })
}

test "a clip isn't redone in a folder that isn't its own" with scenarios {
  with_tool(() => {
    main_host().edit_disk(disk => disk.ignores_case = true)
    expect run_tool(doll, still_clips).exit_code == 0
    file_details.make_symlink("b", "show/linked")
    file_details.make_symlink(".", "show/top")
    (name, reason) = each(
      ("B", "would share a folder with clip b"),
      ("linked", "would share a folder with clip b"),
      ("top", "has no folder of its own"),
    )
    expect run_tool(doll, "clip {name}\nat 0 strike rest", "--only {name}")
      == refusal(2, "can't add to show: clip {name} {reason}")
  })
}

test "a clip isn't redone for a figure whose clips couldn't follow the others" with scenarios {
  with_tool(() => {
    script = "{puriy}\nclip suyay\nat 0 strike rest"
    expect run_tool(doll, script).exit_code == 0
    changed = each(
      doll.replace("at 0 300", "at 0 310"),
      doll.replace("height 500", "height 510"),
      doll.replace("at 0 300", "at 20 300").replace("hook 0", "hook 20"),
      doll.replace("300 step 0.1", "300 step 0.2"),
      doll.replace("back", "wasa"),
      "{doll}\njoint tail at 0 280 mass 1\nbone body tail",
    )

    expect run_tool(changed, script, "--only suyay") == refusal(
      2,
      "can't add to show: clip puriy is for another figure, so run once without --only",
    )
  })
}

test "a clip is redone for a changed figure if the others can still follow it" with scenarios {
  with_tool(() => {
    expect run_tool(doll, "{puriy}\n{still_clips}").exit_code == 0
    changed = "# mended\n{doll}\nhome 8\nstrain 3\npaint c0392b width 40 over body"
    expect run_tool(changed, still_clips, "-n 0 --only a").exit_code == 0

    // Neither its own files nor those that have gone are compared.
    for name in ["puriy", "b"] { io.remove_tree("show/{name}") }
    expect run_tool(samples.bone, still_clips, "-n 0 --only a")
      == redone("a: error 0.01 mm, rehearsed to 0.01 mm", 3)
  })
}

test "a new drag that leaves tick 0 as it was is allowed, and a higher bar isn't" with scenarios {
  with_tool(() => {
    script = "clip puriy\nat 200 strike rest shift 80 0\nclip suyay\nat 20 strike rest"
    expect run_tool(samples.stilt, script) == CommandResult {
      stdout: """
        puriy: error 5.71 mm, rehearsed to 5.71 mm
        suyay: error 0.00 mm, rehearsed to 0.00 mm
        clips: 2, worst error 5.71 mm in puriy

        """,
    }

    expect run_tool("{samples.stilt}\ndrag 21", script, "-n 0 --only suyay")
      == redone("suyay: error 0.00 mm, rehearsed to 0.00 mm", 2)

    higher = samples.stilt.replace("height 500", "height 510")
    expect run_tool(higher, script, "-n 0 --only suyay") == refusal(
      2,
      "can't add to show: clip puriy is for another figure, so run once without --only",
    )
  })
}

test "a clip isn't redone for a figure whose motors another clip would overdrive" with scenarios {
  with_tool(() => {
    make_moving_clips()
    slower = samples.bone.replace("speed 300", "speed 199")
    expect run_tool(slower, moving_clips, "-n 0 -r words --only sayariy")
      == overdriven("puriy", "bar", "speed")

    shorter = samples.bone.replace("hook 150 length 50", "hook 150 length 197.3")
    expect run_tool(shorter, moving_clips, "-n 0 -r words --only puriy")
      == overdriven("sayariy", "string right", "range")

    just_enough = samples.bone.replace("-200 200 speed 300", "0 80 speed 200")
    write_file("puppet.figure", just_enough)
    before = disk_files()
    expect run_tool(just_enough, moving_clips, "-n 0 --only sayariy")
      == redone("sayariy: error 0.03 mm, rehearsed to 0.03 mm", 2)
    expect disk_files() == before

    // The clip's own old steps don't count, and nor does a table that's gone.
    expect run_tool(shorter, moving_clips, "-n 0 --only sayariy").exit_code == 0
    io.remove("show/puriy/winches.csv")
    expect run_tool(slower, moving_clips, "-n 0 --only sayariy").exit_code == 0
  })
}

test "a clip is redone just when every motor can do all that the listed clips ask" with scenarios {
  set_time_limit(120s)
  with_tool(() => {
    // Each clip goes to both sides of home, and the strings wind by different amounts.
    var rng = random.new(each(0..3)), script = "clip suyay\nat 0 strike rest\n"
    for name in ["a", "b"] {
      script.add("clip {name}\n")
      for index, side in [1, -1] {
        (x, y) = (side * rng.between(5, 30), side * rng.between(10, 20))
        script.add("pose {name}{index}\nput a at -50 300\nput b at 50 {300 + rng.between(-3, 3)}\n")
        script.add("at {40 * index + rng.between(20, 40)} strike {name}{index} shift {x} {y}\n")
      }
    }

    expect run_tool(samples.bone, script).exit_code == 0
    needed = List.filled_by(3, motor => demand_of(["a", "b"], motor))
    expect run_tool(bone_for(needed), script, "-n 0 --only suyay").exit_code == 0

    // A grain less of any one limit is too little.
    for motor, name in ["bar", "string left", "string right"] {
      Demand { low, high, speed } = needed[motor]
      for (limit, less) in [
        ("range", Demand { low: low + 1, high, speed }),
        ("range", Demand { low, high: high - 1, speed }),
        ("speed", Demand { low, high, speed: speed - 1 }),
      ] {
        var demands = copy needed
        demands[motor] = less
        first = demand_of(["a"], motor)
        is_first_over = first.low < less.low or first.high > less.high or first.speed > less.speed
        expect run_tool(bone_for(demands), script, "-n 0 --only suyay")
          == overdriven(if is_first_over { "a" } else { "b" }, name, limit)
      }
    }
  })
}

test "a clip isn't redone without the recordings of its soundtrack" with scenarios {
  with_tool(() => {
    make_moving_clips()
    expect run_tool(samples.bone, moving_clips, "-n 0 --only puriy") == silenced("puriy")

    // A mistake comes first.
    expect run_tool("{samples.bone}\ndrag", moving_clips, "--only puriy").exit_code == 1
    expect run_tool(samples.bone, "{moving_clips}\nat", "--only puriy").exit_code == 1

    expect run_tool(samples.bone, moving_clips).exit_code == 0
    expect read_file_bytes("show/puriy/soundtrack.wav") is none
  })
}

test "a redone clip is refused just when its word would be silenced" with scenarios {
  set_time_limit(120s)
  with_tool(() => {
    (has_soundtrack, says_word) = (each(true, false), each(true, false))
    (has_recordings, is_listed) = (each(true, false), each(true, false))
    record("r/a.wav", [1, 2])
    expect run_tool(doll, still_clips, "-n 0 -r r").exit_code == 0
    if not has_soundtrack { io.remove("show/a/soundtrack.wav") }
    if not is_listed { write_file("show/clips.csv", tables.clips_header) }

    script = if says_word { still_clips } else { "clip a\nat 0 strike rest" }
    options = if has_recordings { "-n 0 --only a -r r" } else { "-n 0 --only a" }
    if has_soundtrack and says_word and not has_recordings {
      expect run_tool(doll, script, options) == silenced("a")
    } else {
      expect run_tool(doll, script, options).exit_code == 0
      expect io.exists("show/a/soundtrack.wav") == (says_word and has_recordings)
    }
  })
}

test "a soundtrack that's made while its clip is being redone isn't lost" with scenarios {
  set_time_limit(120s)
  with_tool(() => {
    write_file("o/clips.csv", tables.clips_header)
    write_file("one", still_clips)
    record("r/a.wav", [1, 2])
    check_concurrent("bob one --out o -n 0 --only a", "bob one --out o -n 0 --only a -r r")
  })
}
