import server/scenarios { CommandResult, read_file, run_command, write_file }

test "a script in an output's place is refused, and no file changes" with scenarios {
  with_tool(() => {
    (name, script) = each(("cues.csv", "at 20 strike rest"), ("suyay/cues.csv", silent_clips))
    write_file("puppet.figure", doll)
    write_file("show/{name}", script)
    before = disk_files()
    expect run_command("puppet.figure show/{name} --out show")
      == refusal(2, "the output {name} would replace an input")
    expect disk_files() == before
  })
}

test "a clip's files never replace an input" with scenarios {
  with_tool(() => {
    name = each("clips.csv", "puriy/cues.csv")
    write_file("o/{name}", puriy)
    expect run_command("bob o/{name} --out o")
      == refusal(2, "the output {name} would replace an input")
    expect read_file("o/{name}") == puriy

    record("show/puriy/soundtrack.wav", [1, 2])
    script = "clip puriy\nat 0 strike rest\nclip other\nat 0 strike rest\nat 0 say soundtrack"
    expect run_tool(doll, script, "-r show/puriy")
      == refusal(2, "the output puriy/soundtrack.wav would replace an input")
  })
}

test "only the redone clip's recordings are read, but none is replaced" with scenarios {
  with_tool(() => {
    script = "{still_clips}\nat 0 say b\nat 1 say soundtrack\nat 2 say ../c"
    expect run_tool(doll, script).exit_code == 0
    write_file("r/b.wav", "OggS")
    expect run_tool(doll, script, "-r r --only a")
      == refusal(2, `"r/a.wav": no such file or folder`)

    record("r/a.wav", [])
    expect run_tool(doll, script, "-r r -n 0 --only a") == CommandResult {
      ..redone("a: error 0.00 mm, rehearsed to 0.00 mm", 2),
      stderr: "marionette: a.wav has no sound\n",
    }

    record("show/a/a.wav", [1, 2])
    expect run_tool(doll, script, "-r show/a --only a")
      == refusal(2, "the output a/soundtrack.wav would replace an input")
  })
}
