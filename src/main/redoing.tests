import server/scenarios {
  CommandResult, check_concurrent, main_host, read_file_bytes, run_command, write_file,
}
import ../samples

test "clips are redone one at a time, as their script changes" with scenarios {
  set_time_limit(120s)
  with_tool(() => {
    standing = "clip sayariy\nat 0 say sayariy to stand\nat 60 strike rest until 90 shift 0 30"
    first = "{puriy}\n{standing}"
    expect run_tool(samples.bone, first).stdout == """
      puriy: error 18.28 mm, rehearsed to 18.28 mm
      sayariy: error 0.03 mm, rehearsed to 0.03 mm
      clips: 2, worst error 18.28 mm in puriy

      """
    (listed, stood) = (lines_of("show/clips.csv"), files_in("show/sayariy"))
    expect run_tool(samples.bone, first, "--rehearsals 3 --only puriy")
      == redone("puriy: error 18.28 mm, rehearsed to 2.71 mm", 2)
    expect lines_of("show/clips.csv")[1].contains(",2.71,")

    sitting = "clip tiyay\nat 0 say tiyay to sit\nat 80 strike rest until 120 shift -20 -60"
    later = "{sitting}\nclip mastay\n{samples.spread(240)}\n{puriy}"
    expect run_tool(samples.bone, later, "--rehearsals 3 --only tiyay")
      == redone("tiyay: error 3.04 mm, rehearsed to 0.22 mm", 3)
    expect run_tool(samples.bone, later, "-n 0 --only mastay") == CommandResult {
      ..refusal(
        1,
        "clip mastay: bone a b is 105.54 mm off its length at tick 92, over the limit of 5.00 mm",
      ),
      stdout: "mastay: error 67.43 mm, rehearsed to 67.43 mm\n",
    }

    record("words/puriy.wav", "pxpxpxpx", 8000)
    expect run_tool(samples.bone, later, "-n 0 --only puriy --recordings words")
      == redone("puriy: error 18.28 mm, rehearsed to 18.28 mm", 3)
    expect run_tool(samples.bone, later, "-n 0 --only sayariy")
      == refusal(2, `verbs.script: no clip is named "sayariy"`)

    mistaken = "{puriy}\nclip rimay\nat 10 strike open"
    expect run_tool(samples.bone, mistaken, "-n 0 --only puriy")
      == refusal(1, `verbs.script:5: no pose above is named "open"`)

    now = lines_of("show/clips.csv")
    expect now.size == 4 and now[..3] == listed and now[3].starts_with("tiyay,")
    expect files_in("show/sayariy") == stood
  })
}

test "a redone clip is just what a whole run gives, and nothing else changes" with scenarios {
  set_time_limit(120s)
  with_tool(() => {
    record("r/puriy.wav", [1, 2])
    record("r/sayariy.wav", [3, 4])
    (name, options) = each(("a,\"b", "-n 1"), ("puriy", "-n 1 -r r"))
    script = "{up}\n{puriy.replace("clip puriy", "clip {name}")}\n{sayariy}"
    expect run_tool(doll, script, "-n 0 -r r").exit_code == 0
    expect run_command("puppet.figure verbs.script --out whole {options}").exit_code == 0
    if options == "-n 1" { io.remove("show/{name}/soundtrack.wav") }

    var expected = disk_files(), listed = lines_of("show/clips.csv")
    expect listed[1] != lines_of("whole/clips.csv")[1]
    listed[1] = lines_of("whole/clips.csv")[1]
    expected["show/clips.csv"] = concat([listed.join("\n"), "\n"])
    for output in Output.all {
      path = "show/{name}/{output.file_name}"
      match read_file_bytes("whole/{name}/{output.file_name}") {
        some(file) => expected[path] = file
        none => _ = expected.swap_remove(path)
      }
    }

    expect run_tool(doll, script, "{options} --only '{name}'").exit_code == 0
    expect disk_files() == expected
  })
}

test "there's no list while a clip is being redone" with scenarios {
  set_time_limit(120s)
  with_tool(() => {
    pauses = expect_no_list_midway("-n 0 --only a")
    expect pauses.all(found => found.b == pauses[0].b)
  })
}

test "a redone clip that can't be written leaves the others in the list" with scenarios {
  with_tool(() => {
    expect run_tool(doll, still_clips).exit_code == 0
    (listed, other) = (lines_of("show/clips.csv"), files_in("show/b"))
    main_host().edit_disk(disk => disk.max_file_size = 500)
    result = run_tool(doll, still_clips, "-n 0 --only a")
    expect result.exit_code == 3 and result.stdout == "a: error 0.00 mm, rehearsed to 0.00 mm\n"
    expect lines_of("show/clips.csv") == [listed[0], listed[2]] and files_in("show/b") == other

    main_host().edit_disk(disk => disk.max_file_size = 1 << 30)
    expect run_tool(doll, still_clips, "-n 0 --only a").exit_code == 0
    expect lines_of("show/clips.csv") == [listed[0], listed[2], listed[1]]
  })
}

test "a clip that's redone during another run loses none of its lines" with scenarios {
  set_time_limit(120s)
  with_tool(() => {
    write_file("o/clips.csv", tables.clips_header)
    write_file("one", still_clips)
    write_file("two", "clip b\nat 2 strike rest")
    check_concurrent(
      "bob one --out o -n 0 --only a",
      each("bob two --out o -n 0 --only b", "bob two --out o -n 0"),
    )
  })
}
