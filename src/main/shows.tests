import server/scenarios { CommandResult, read_file, run_command, write_file }
import ../plain
import ../samples
import ../units { exact_mm }

test "each rehearsal of a show is announced, and then the best" with scenarios {
  with_tool(() => {
    arm = samples.arm.replace("step 0.2", "step 0.1") + "\npaint c0392b width 40 over body"
    script = """
      pose raised
        put hand at 60 310
      at 50 say napaykuy to greet
      at 80 strike raised until 100
      at 170 strike rest shift 30 0
      """
    expect run_tool(arm, script, "-n 3") == CommandResult {
      stdout: """
        first plan: error 13.38 mm
        rehearsal 1: error 7.12 mm, kept
        rehearsal 2: error 5.03 mm, kept
        rehearsal 3: error 3.14 mm, kept
        performance: 2.70 s, error 3.14 mm
        worst strain: 0.06 mm, at tick 115

        """,
    }
  })
}

test "a pose that's only out of reach isn't refused" with scenarios {
  with_tool(() => {
    write_file("far", "at 100 strike rest shift 1500 0")
    expect run_command("bob far --out o -n 1").exit_code == 0
  })
}

test "a show that would tear the figure is refused" with scenarios {
  with_tool(() => {
    expect run_tool(samples.bone, samples.spread(240)) == CommandResult {
      ..refusal(1, "bone a b is 105.54 mm off its length at tick 92, over the limit of 5.00 mm"),
      stdout: "first plan: error 67.43 mm\n",
    }

    expect read_file("show/winches.csv") is none

    rehearsed = run_tool(samples.bone, samples.spread(240), "-n 20")
    expect rehearsed.exit_code == 1 and rehearsed.stdout.lines().size == 21
  })
}

test "a figure sets its own limit on strain, once" with scenarios {
  with_tool(() => {
    expect run_tool("{samples.bone}\nstrain 105.6", samples.spread(240)) == CommandResult {
      stdout: """
        first plan: error 67.43 mm
        performance: 2.50 s, error 67.43 mm
        worst strain: 105.54 mm, at tick 92

        """,
    }

    expect run_tool("{samples.bone}\nstrain 105.5", samples.spread(240)) == CommandResult {
      ..refusal(1, "bone a b is 105.54 mm off its length at tick 92, over the limit of 105.50 mm"),
      stdout: "first plan: error 67.43 mm\n",
    }

    expect run_tool("{samples.bone}\nstrain 5\nstrain 6", samples.spread(130))
      == refusal(1, "puppet.figure:8: the limit on strain is already given")
  })
}

test "a strain that equals the limit isn't over it, and a grain more is" with scenarios {
  show = samples.show(samples.bone, samples.spread(240))
  amount = plain.worst_strain(show, plain.tracks(show, plan.first_plan(show))).amount
  with_tool(() => {
    expect run_tool("{samples.bone}\nstrain {exact_mm(amount)}", samples.spread(240)).exit_code == 0
    expect run_tool("{samples.bone}\nstrain {exact_mm(amount - 1)}", samples.spread(240)).exit_code
      == 1
  })
}

test "a refused show leaves an earlier run's files as they were" with scenarios {
  with_tool(() => {
    record("r/wichay.wav", [1, 2])
    expect run_command("bob lift --out show -r r -n 0").exit_code == 0
    earlier = files_in("show")
    expect earlier.all(file => file is not none)
    expect run_tool(samples.bone, samples.spread(240)).exit_code == 1
    expect files_in("show") == earlier
  })
}

test "a refusal names a string if that's what is most strained" with scenarios {
  with_tool(() => {
    write_file(
      "tug",
      """
        bar height 500 travel 0 0 speed 100 step 0.1
        joint bob at 0 400 mass 10
        string left to bob hook -150 length 10 400 speed 500 step 0.1
        string right to bob hook 150 length 10 400 speed 500 step 0.1
        string stay to bob hook 0 length 100 100 speed 500 step 0.1
        """,
    )
    write_file("pull", "at 100 strike rest shift 120 90")
    expect run_command("tug pull --out o -n 0").stderr
      == "marionette: string right is 22.16 mm off its length at tick 98, over the limit of 5.00 mm\n"
  })
}

test "a revision that would take a show over the limit is dropped" with scenarios {
  with_tool(() => {
    expect run_tool("{samples.bone}\nstrain 20", samples.spread(140), "-n 1") == CommandResult {
      stdout: """
        first plan: error 51.61 mm
        rehearsal 1: error 50.57 mm, dropped for strain 56.94 mm at tick 204
        performance: 2.50 s, error 51.61 mm
        worst strain: 13.01 mm, at tick 103

        """,
    }
  })
}

test "a first plan that's over is still rehearsed, and may come within the limit" with scenarios {
  with_tool(() => {
    expect run_tool(samples.bone, samples.spread(140), "-n 1") == CommandResult {
      ..refusal(1, "bone a b is 56.94 mm off its length at tick 204, over the limit of 5.00 mm"),
      stdout: "first plan: error 51.61 mm\nrehearsal 1: error 50.57 mm, kept\n",
    }

    expect run_tool("{samples.bone}\nstrain 1", samples.spread(130)).exit_code == 1
    expect run_tool("{samples.bone}\nstrain 1", samples.spread(130), "-n 1") == CommandResult {
      stdout: """
        first plan: error 50.84 mm
        rehearsal 1: error 30.69 mm, kept
        performance: 2.50 s, error 30.69 mm
        worst strain: 0.63 mm, at tick 151

        """,
    }
  })
}
