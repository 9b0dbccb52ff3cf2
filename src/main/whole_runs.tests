import server/scenarios { CommandResult, check_concurrent, read_file, write_file }
import ../samples

test "each clip has a line, a folder and a place in the list" with scenarios {
  with_tool(() => {
    expect run_tool(doll, "{up}\n{sayariy}\n{puriy}") == CommandResult {
      stdout: """
        sayariy: error 4.11 mm, rehearsed to 4.11 mm
        puriy: error 25.49 mm, rehearsed to 25.49 mm
        clips: 2, worst error 25.49 mm in puriy

        """,
    }

    expect lines_of("show/clips.csv")
      == ["clip,last_tick,error,strain", "sayariy,288,4.11,0.00", "puriy,441,25.49,0.00"]
    expect lines_of("show/sayariy/winches.csv").last() == "288,0,0,0,200"
    expect lines_of("show/sayariy/frames.csv").last() == "288,0.00,300.00,0.00"
    expect lines_of("show/puriy/cues.csv")[1..] == ["0,0.00,puriy,to walk"]
    expect (read_file("show/sayariy/stage.svg") else "").contains(`dur="2.88s"`)
    expect files_in("show").all(file => file is none)
  })
}

test "each clip is rehearsed, and the last line names the worst of the best" with scenarios {
  set_time_limit(120s)
  with_tool(() => {
    third = "clip t'aqsay\nat 60 strike up until 90 shift -50 0"
    script = "{puriy}\n{sayariy.replace("clip sayariy", "clip sayariy\n{up}")}\n{third}"
    expect run_tool(doll, script, "--rehearsals 3") == CommandResult {
      stdout: """
        puriy: error 25.49 mm, rehearsed to 1.92 mm
        sayariy: error 4.11 mm, rehearsed to 4.11 mm
        t'aqsay: error 13.73 mm, rehearsed to 1.32 mm
        clips: 3, worst error 4.11 mm in sayariy

        """,
    }
  })
}

test "a figure sets how near it has to be to home" with scenarios {
  with_tool(() => {
    expect run_tool("{doll}\ndrag 0\nhome 2000", puriy) == CommandResult {
      stdout: """
        puriy: error 40.82 mm, rehearsed to 40.82 mm
        clips: 1, worst error 40.82 mm in puriy

        """,
    }

    expect run_tool("{doll}\ndrag 0", puriy).stderr
      == "marionette: clip puriy: joint body doesn't get home\n"
  })
}

test "a mistake in any clip stops the run before a clip is rehearsed" with scenarios {
  with_tool(() => {
    expect run_tool(doll, "at 10 strike rest\n{puriy}")
      == refusal(1, "verbs.script:1: in a script with clips, an at has to follow a clip")
    expect run_tool(doll, "{puriy}\n{puriy.replace("clip ", "clip ../")}")
      == refusal(1, "verbs.script:4: a clip's name can't have a slash, a backslash or a dot")
    expect run_tool(doll, "clip rimay\nat 0 say rimay to speak\n{puriy}")
      == refusal(1, "verbs.script:1: a clip has to strike at least one pose")

    script = "{up}\n{sayariy}\n{puriy}\nat 1 say sayariy"
    record("r/sayariy.wav", [1, 2])
    expect run_tool(doll, script, "-r r") == refusal(2, `"r/puriy.wav": no such file or folder`)
    record("r/puriy.wav", [1, 2, 3, 4])
    expect run_tool(doll, script, "-r r")
      == refusal(1, "clip puriy: puriy.wav is still playing at tick 1, when the next word begins")
    expect files_in("show/sayariy").all(file => file is none)
  })
}

test "a clip that doesn't get home is refused, and no file changes" with scenarios {
  with_tool(() => {
    expect run_tool(doll, "clip suyay\nat 20 strike rest").exit_code == 0
    earlier = (read_file("show/clips.csv"), files_in("show/suyay"))

    slow = doll.replace("speed 500 step 0.1", "speed 1 step 0.01")
    script = "{up}\nclip sayariy\nat 9000 strike up\nclip suyay\nat 10 strike rest"
    expect run_tool(slow, script) == CommandResult {
      ..refusal(1, "clip sayariy: string back doesn't get home"),
      stdout: """
        sayariy: error 0.00 mm, rehearsed to 0.00 mm
        suyay: error 0.00 mm, rehearsed to 0.00 mm

        """,
    }

    expect (read_file("show/clips.csv"), files_in("show/suyay")) == earlier
    expect files_in("show/sayariy").all(file => file is none)
  })
}

test "a clip is refused if the puppet would topple after its end" with scenarios {
  with_tool(() => {
    balanced = """
      bar height 600 travel -200 200 speed 300 step 0.1
      joint body at 0 300 mass 50
      joint head at 0 450 mass 20
      bone body head
      string left to body hook -150 length 50 600 speed 500 step 0.1
      string right to body hook 150 length 50 600 speed 500 step 0.1
      """
    script = "clip phinkiy\nat 20 strike rest shift 0 10\nclip suyay\nat 20 strike rest"
    expect run_tool(balanced, script, "-n 0") == CommandResult {
      ..refusal(1, "clip phinkiy: joint head doesn't get home"),
      stdout: """
        phinkiy: error 0.02 mm, rehearsed to 0.02 mm
        suyay: error 0.01 mm, rehearsed to 0.01 mm

        """,
    }
  })
}

test "each clip that's over is named, with its strain before anything astray" with scenarios {
  with_tool(() => {
    script = "clip mastay\n{samples.spread(240)}\n{puriy}"
    torn = "marionette: clip mastay: bone a b is 105.54 mm off its length at tick 92, "
      + "over the limit of 5.00 mm"
    expect run_tool(samples.bone, script) == CommandResult {
      exit_code: 1,
      stdout: """
        mastay: error 67.43 mm, rehearsed to 67.43 mm
        puriy: error 18.28 mm, rehearsed to 18.28 mm

        """,
      stderr: "{torn}\n",
    }

    // With no drag, neither clip gets home.
    [first, second] = run_tool("{samples.bone}\ndrag 0", script).stderr.lines()
      else panic("there should be two lines")
    expect first.starts_with("marionette: clip mastay: bone a b is ")
    expect second == "marionette: clip puriy: joint a doesn't get home"
  })
}

test "a run replaces its own clips' files, and leaves all else alone" with scenarios {
  with_tool(() => {
    others = ["show/winches.csv", "show/gone/winches.csv", "show/a/notes.txt"]
    for path in others { write_file(path, "mine") }
    write_file("show/a/soundtrack.wav", "old")
    expect run_tool(doll, still_clips).exit_code == 0
    expect others.all(path => read_file(path) == "mine")
    expect read_file("show/a/soundtrack.wav") is none
  })
}

test "there's no list of clips if one can't be written" with scenarios {
  with_tool(() => {
    write_file("show/clips.csv", "old")
    write_file(each("show/b", "show/b/stage.svg/file"), "in the way")
    result = run_tool(doll, still_clips)
    expect result.exit_code == 3 and result.stdout.lines().size == 2
    expect read_file("show/clips.csv") is none
  })
}

test "a file in the place of a clip's folder is named after the rehearsals" with scenarios {
  with_tool(() => {
    write_file("show/suyay", "in the way")
    expect run_tool(doll, silent_clips) == CommandResult {
      ..refusal(3, `"show/suyay": it isn't a folder`),
      stdout: """
        sayariy: error 0.00 mm, rehearsed to 0.00 mm
        suyay: error 0.00 mm, rehearsed to 0.00 mm

        """,
    }

    expect read_file("show/clips.csv") is none
  })
}

test "whenever there's a list of clips, they're all of its own run" with scenarios {
  set_time_limit(120s)
  with_tool(() => { _ = expect_no_list_midway("-n 0") })
}

test "two runs of clips into one folder don't mix their files" with scenarios {
  set_time_limit(120s)
  with_tool(() => {
    write_file("one", still_clips)
    write_file("two", "clip b\nat 2 strike rest\nclip a\nat 3 strike rest")
    check_concurrent("bob one --out o -n 0", "bob two --out o -n 0")
  })
}
