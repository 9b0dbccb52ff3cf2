import sim
import server/scenarios { CommandResult, read_file, read_file_bytes, run_command, write_file }
import ../samples

test "a word is on its cue, even if the puppet is late and has been rehearsed" with scenarios {
  with_tool(() => {
    write_file("late", "at 2 strike rest shift 150 0\nat 9 say ñawi\nat 2 say t'inkuy")
    record("r/t'inkuy.wav", [1, 2])
    record("r/ñawi.wav", [3, 4])
    expect run_command("bob late --out o -r r -n 1").exit_code == 0

    var expected = List.filled(218, u8(128))
    expected[4..6].copy_from([1, 2])
    expected[18..20].copy_from([3, 4])
    expect wav.decode(read_file_bytes("o/soundtrack.wav") else []).sound == expected
    expect lines_of("o/cues.csv")[1..] == ["2,0.02,t'inkuy,", "9,0.09,ñawi,"]

    expect run_command("bob lift --out o -n 0").exit_code == 0
    expect read_file_bytes("o/soundtrack.wav") is none
  })
}

test "a clip waits for its last word, and its soundtrack is as long as it is" with scenarios {
  with_tool(() => {
    record("r/unay.wav", List.filled(602, u8(7)))
    record("r/sayariy.wav", [1, 2], 400)
    script =
      "{up}\nclip a,\"b\nat 10 strike rest\nat 5 say unay\n{sayariy}\nclip c\nat 0 strike rest"
    expect run_tool(doll, script, "-r r -n 0").exit_code == 0
    expect lines_of("show/clips.csv")[1] == `"a,""b",306,0.00,0.00`
    expect wav.decode(read_file_bytes(`show/a,"b/soundtrack.wav`) else []).sound
      == List.filled(10, u8(128)) + List.filled(602, u8(7))
    expect wav.decode(read_file_bytes("show/sayariy/soundtrack.wav") else []).sound.size == 4 * 288
    expect read_file_bytes("show/c/soundtrack.wav") is none
  })
}

test "a recording that can't be used stops the run before it writes anything" with scenarios {
  with_tool(() => {
    command = "bob two --out o -r r"
    write_file("two", "at 0 strike rest\nat 0 say a\nat 1 say b")
    record("r/a.wav", [1, 2, 3, 4])
    expect run_command(command) == refusal(2, `"r/b.wav": no such file or folder`)
    write_file("r/b.wav", "OggS")
    expect run_command(command) == refusal(1, "b.wav: it isn't a WAV file")
    record("r/b.wav", [1, 2], 400)
    expect run_command(command)
      == refusal(1, "b.wav: its rate, channels or bits differ from those of a.wav")
    record("r/b.wav", [1, 2])
    expect run_command(command)
      == refusal(1, "a.wav is still playing at tick 1, when the next word begins")

    record("outside.wav", [1, 2])
    write_file("two", "at 0 strike rest\nat 0 say ../outside")
    expect run_command(command).exit_code == 2
    expect read_file("o/winches.csv") is none
  })
}

test "a word that runs two samples into the next one's cue is refused" with scenarios {
  with_tool(() => {
    record("words/rimay.wav", "px".repeat(41), 8000)
    record("words/ari.wav", "qwqwqwqw", 8000)
    script = "clip rimay\nat 0 say rimay\nat 1 say ari\nat 20 strike rest"
    expect run_tool(doll, script, "--rehearsals 0 --recordings words")
      == refusal(1, "clip rimay: rimay.wav is still playing at tick 1, when the next word begins")
  })
}

test "a recording whose header was never finished isn't taken for silence" with scenarios {
  with_tool(() => {
    record("r/wichay.wav", [])
    write_file("r/wichay.wav", (read_file_bytes("r/wichay.wav") else []) + [1, 2, 3, 4])
    expect run_command("bob lift --out o -r r -n 0")
      == refusal(1, "wichay.wav: it goes on past the end that its header gives")
  })
}

test "two takes aren't cut to the first by a tag between them" with scenarios {
  with_tool(() => {
    record("one.wav", "pxpxpxpx", 8000)
    record("two.wav", "qwqwqwqw", 8000)
    write_file("words/puriy.wav", concat([
      read_file_bytes("one.wav") else [],
      title_tag,
      read_file_bytes("two.wav") else [],
    ]))

    expect run_tool(samples.bone, "at 0 say puriy to walk\nat 5 strike rest", "-n 0 -r words")
      == refusal(1, "puriy.wav: it goes on past the end that its header gives")
  })
}

test "a wrong byte rate is neither copied nor taken for another format" with scenarios {
  with_tool(() => {
    write_file("two", "at 0 strike rest\nat 0 say a\nat 1 say b")
    record("r/b.wav", [1, 2])
    var file = read_file_bytes("r/b.wav") else []
    file.store_le32(28, 400)
    write_file("r/a.wav", file)
    expect run_command("bob two --out o -r r -n 0").stderr == ""
    expect (read_file_bytes("o/soundtrack.wav") else []).le32(28) == 200
  })
}

test "a recording that grows during a run is heard whole, or stops the run" with scenarios {
  with_tool(() => {
    var outcomes = List<Text>()
    for operation in 1..1000 by 4 {
      record("r/wichay.wav", [1, 2])
      (run, change) = sim.pause_at_file_operation(
        operation,
        1m,
        () => run_command("bob lift --out o -r r -n 0"),
        _ => record("r/wichay.wav", [3, 4, 5]),
      )

      if change is none { break }
      outcomes.push(match read_file_bytes("o/soundtrack.wav") {
        some(file) => "{run.exit_code} {wav.decode(file).sound[8..12].map(byte => Int(byte))}"
        none => "{run.exit_code} {run.stderr}"
      })
    }

    // It grows before it's checked, before it's copied, or after.
    outcomes.dedup()
    expect outcomes == [
      "0 [3, 4, 5, 128]",
      "3 marionette: \"r/wichay.wav\": it has changed since it was read\n",
      "0 [1, 2, 128, 128]",
    ]
  })
}

test "each recording with no samples is named once, and the run goes on" with scenarios {
  with_tool(() => {
    command = "bone.figure lift.script --out show --rehearsals 0 --recordings words"
    script = """
      pose wide
      put a at -50 350
      put b at 50 350
      at 100 strike wide until 150
      at 10 say puriy to walk
      at 120 say puriy to walk
      """
    write_file("bone.figure", samples.bone)
    write_file("lift.script", script)
    record("words/puriy.wav", [], 8000)
    expect run_command(command) == CommandResult {
      stdout: """
        first plan: error 0.04 mm
        performance: 2.50 s, error 0.04 mm
        worst strain: 0.02 mm, at tick 94

        """,
      stderr: "marionette: puriy.wav has no sound\n",
    }

    // A recording of silence has samples.
    write_file("lift.script", "{script}\nat 20 say ñawi\nat 30 say upallay")
    record("words/ñawi.wav", [], 8000)
    record("words/upallay.wav", [128], 8000)
    expect run_command(command).stderr
      == "marionette: puriy.wav has no sound\nmarionette: ñawi.wav has no sound\n"
    expect read_file_bytes("show/soundtrack.wav") is not none
  })
}

test "an empty recording is named even if the show is then refused" with scenarios {
  with_tool(() => {
    write_file("bone", samples.bone)
    write_file("wide", "{samples.spread(240)}\nat 10 say puriy")
    record("r/puriy.wav", [])
    expect run_command("bone wide --out o -r r -n 0").stderr.lines() == [
      "marionette: puriy.wav has no sound",
      "marionette: bone a b is 105.54 mm off its length at tick 92, over the limit of 5.00 mm",
    ]
  })
}

test "an empty recording is named once, however many clips say it" with scenarios {
  with_tool(() => {
    record("r/puriy.wav", [])
    script = "{puriy}\n{puriy.replace("clip puriy", "clip again")}"
    expect run_tool(doll, script, "-r r -n 0").stderr == "marionette: puriy.wav has no sound\n"
  })
}
