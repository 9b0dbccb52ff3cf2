import csv
import server/scenarios { CommandResult, check_concurrent, read_file, run_command, write_file }
import ../puppets
import ../samples

test "a small lift, in each table" with scenarios {
  with_tool(() => {
    expect run_command("bob lift --out o -n 0") == CommandResult {
      stdout: """
        first plan: error 0.00 mm
        performance: 1.05 s, error 0.00 mm
        worst strain: 0.00 mm, at tick 2

        """,
    }

    expect lines_of("o/winches.csv")[..6] == [
      "tick,bar_steps,bar_mm,line_steps,line_mm",
      "0,0,0,0,250",
      "1,0,0,-2,249.8",
      "2,0,0,-3,249.5",
      "3,0,0,-3,249.2",
      "4,0,0,-2,249",
    ]
    expect lines_of("o/frames.csv")[..3]
      == ["tick,bob_x,bob_y,line_slack", "0,0.00,250.00,0.00", "1,0.00,250.20,0.00"]
    expect lines_of("o/frames.csv").size == 107 and lines_of("o/winches.csv").size == 107
    expect lines_of("o/errors.csv") == [
      "first_tick,last_tick,pose,joint,wanted_x,wanted_y,reached_x,reached_y,error",
      "4,5,rest,bob,0.00,251.00,0.00,251.00,0.00",
    ]
    expect lines_of("o/cues.csv")
      == ["tick,seconds,word,gloss", `4,0.04,wichay,"to climb, to go up"`]
  })
}

test "the winch steps, played again, give the frames" with scenarios {
  with_tool(() => {
    expect run_command("arm wave --out o -n 1").stdout.lines()[1].ends_with("kept")
    shape = figure.parse(samples.arm)
    var puppet = puppets.settled(shape), counts = shape.motors().map(motor => Int(motor.home))
    frames = csv.rows(read_file("o/frames.csv") else "", ',')
    for tick, steps in csv.rows(read_file("o/winches.csv") else "", ',')[1..] {
      for motor, edit count in counts {
        count += steps[1 + 2 * motor].to_int() else panic("no steps")
      }

      if tick > 0 {
        puppet.tick(
          List.filled_by(3, at => units.Offset(i32(counts[at] * shape.motors()[at].rating.step)))
        )
      }

      expect frames[tick + 1][5..7] == [mm(puppet.place(2).x), mm(puppet.place(2).y)]
    }

    expect frames.size == 172
  })
}

test "a name with a comma or a quote is quoted in each table" with scenarios {
  with_tool(() => {
    write_file("odd", samples.pendulum.replace("bob", "a,b").replace("line", `"`))
    write_file("bow", "pose p\"\nput a,b at 0 250\nat 0 strike p\"\nat 7 say w,x \"y\"")
    expect run_command("odd bow --out o -n 0").exit_code == 0
    expect lines_of("o/winches.csv")[0] == `tick,bar_steps,bar_mm,"""_steps","""_mm"`
    expect lines_of("o/frames.csv")[0] == `tick,"a,b_x","a,b_y","""_slack"`
    expect lines_of("o/errors.csv")[1] == `0,0,"p""","a,b",0.00,250.00,0.00,250.00,0.00`
    expect lines_of("o/cues.csv")[1] == `7,0.07,"w,x","""y"""`
  })
}

test "two runs into one folder don't mix their files" with scenarios {
  with_tool(() => {
    write_file("drop", "at 1 strike rest shift 0 -9\nat 0 say urmay")
    check_concurrent("bob lift --out o -n 0", "bob drop --out o -n 0")
  })
}
