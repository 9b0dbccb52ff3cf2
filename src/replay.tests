import ./plain
import ./plan { Show }
import ./samples
import ./script { Mark }
import ./trials { Stage }
import ./schedule { Schedule }
import ./units { exact_mm, mm }

// The performance that this rehearsal gives, if all before it are kept.
fn rehearsed(stage: Stage, rehearsal: Size) -> Performance {
  var schedule = Schedule(performance.first_pages(stage.show), rehearsal, cores: 1)
  for _ in 0..rehearsal {
    _ = schedule.perform(stage)
    schedule.settle(is_kept: true)
  }

  (draft, _) = schedule.perform(stage)
  found = Performance(stage, draft)

  // The director's quick simulation agrees with the proved one.
  expect draft.estimate == found.error and found.cuts[1..found.cuts.size - 1] == draft.guesses
  found
}

// Acts the show out in one run, and prints it in the plain way.
fn expect_plain_outputs(show: Show, rehearsal: Size) {
  stage = Stage(show)
  best = rehearsed(stage, rehearsal)
  commands = best.make_commands()
  tracks = commands.tracks
  var frames = List<u8>(), winches = List<u8>()
  review = act_out(best, commands, bytes => frames.extend(bytes)).0
  _ = tables.winches(commands, bytes => winches.extend(bytes))

  var plain_frames = "", plain_winches = "", strain = Strain {}
  plain.act(show, tracks, (tick, puppet) => {
    slacks = List.filled_by(tracks.size - 1, winch => puppet.slack(winch))
    numbers = puppet.joints.flat_map(place => [place.x, place.y].map(at => Int(at))) + slacks
    plain_frames.add("{tick},{numbers.map(grains => mm(grains)).join(",")}\n")
    cells = tracks.map(track => "{track.steps(tick)},{exact_mm(track.grains(tick))}")
    plain_winches.add("{tick},{cells.join(",")}\n")

    strains = slacks.map(slack => -slack) + show.figure.bones.map(bone => {
      (puppet.place(bone.from).distance(puppet.place(bone.to)) - bone.length).abs()
    })

    for amount in strains {
      if amount > strain.amount { strain = Strain { amount, tick } }
    }
  })

  expect frames.cut('\n').1 == plain_frames.bytes and winches.cut('\n').1 == plain_winches.bytes
  expect review == Review { strain, stills: plain.stills(show, tracks) }
  expect best.misses == plain.misses(show, tracks)

  var errors = List<u8>(), plain_errors = ""
  _ = tables.errors(best, bytes => errors.extend(bytes))
  for index, strike in show.script.strikes {
    for at, Mark { joint, place } in strike.marks {
      miss = best.misses[index][at]
      numbers: [Int] = [place.x, place.y, miss.reached.x, miss.reached.y, miss.distance()]
      plain_errors.add(
        "{strike.first},{strike.last},{strike.pose},{show.figure.joints[joint].name},"
      )
      plain_errors.add("{numbers.map(grains => mm(grains)).join(",")}\n")
    }
  }

  expect errors.cut('\n').1 == plain_errors.bytes
}

test "the example's scenes are those of one plain run" {
  set_time_limit(120s)
  expect_plain_outputs(samples.show(samples.runa, samples.verbs), 0)
}

test "any show's scenes are those of one plain run" (is_wild: Bool, is_rehearsed: Bool) {
  (figure_text, script_text) = (samples.any_figure(is_wild), samples.any_script(is_wild))
  trace(figure_text + script_text)
  expect_plain_outputs(samples.show(figure_text, script_text), Int(is_rehearsed))
}

fn worst_strain(stage: Stage, plan: plan.Plan) -> Strain {
  best = plain.performance_of(stage, plan)
  act_out(best, best.make_commands(), _ => {}).0.strain
}

test "strings that pull a bone apart show up as strain" {
  // The bone is 100 mm long, and its hooks are 300 mm apart.
  trapeze = """
    bar height 500 travel 0 0 speed 100 step 0.1
    joint left at -50 400 mass 10
    joint right at 50 400 mass 10
    bone left right
    string a to left hook -150 length 10 400 speed 500 step 0.1
    string b to right hook 150 length 10 400 speed 500 step 0.1
    """
  show =
    samples.show(trapeze, "pose wide\nput left at -70 500\nput right at 70 500\nat 50 strike wide")
  first = plan.first_plan(show)
  homes = List.filled_by(first.wishes.size, index => first.wishes[index % first.motors])
  expect worst_strain(Stage(show), plan.Plan { ..first, wishes: homes }).amount
    < units.grains_per_mm / 20
  expect worst_strain(Stage(show), first).amount > 20 * units.grains_per_mm
}
