import ./plain
import ./plan { Show }
import ./samples
import ./script { Mark }
import ./schedule { Schedule }
import ./stages { Stage }
import ./units { exact_mm, mm }

// The performance that this rehearsal gives, if all before it are kept.
fn rehearsed(stage: Stage, rehearsal: Size) -> Performance {
  var schedule = Schedule(performance.first_pages(stage.show), rehearsal, cores: 1)
  for _ in 0..rehearsal {
    _ = schedule.perform(stage)
    schedule.settle(is_kept: true)
  }

  (draft, _) = schedule.perform(stage)
  found = Performance(stage, draft)

  // The director's quick simulation agrees with the proved one.
  expect draft.estimate == found.error and found.cuts[1..found.cuts.size - 1] == draft.guesses
  found
}

// Acts the show out in one run, and prints it in the plain way.
fn expect_plain_outputs(show: Show, rehearsal: Size) {
  stage = Stage(show)
  best = rehearsed(stage, rehearsal)
  commands = best.make_commands()
  tracks = commands.tracks
  var frames = List<u8>(), winches = List<u8>()
  stills = act_out(best, commands, bytes => frames.extend(bytes)).0
  _ = tables.winches(commands, bytes => winches.extend(bytes))

  var plain_frames = "", plain_winches = ""
  plain.act(show, tracks, (tick, puppet) => {
    slacks = List.filled_by(tracks.size - 1, winch => puppet.slack(winch))
    numbers = puppet.joints.flat_map(place => [place.x, place.y].map(at => Int(at))) + slacks
    plain_frames.add("{tick},{numbers.map(grains => mm(grains)).join(",")}\n")
    cells = tracks.map(track => "{track.steps(tick)},{exact_mm(track.grains(tick))}")
    plain_winches.add("{tick},{cells.join(",")}\n")
  })

  expect frames.cut('\n').1 == plain_frames.bytes and winches.cut('\n').1 == plain_winches.bytes
  expect stills == plain.stills(show, tracks)
  expect best.strain == plain.worst_strain(show, tracks)
  expect best.misses == plain.misses(show, tracks)

  var errors = List<u8>(), plain_errors = ""
  _ = tables.errors(best, bytes => errors.extend(bytes))
  for index, strike in show.script.strikes {
    for at, Mark { joint, place } in strike.marks {
      miss = best.misses[index][at]
      numbers: [Int] = [place.x, place.y, miss.reached.x, miss.reached.y, miss.distance()]
      plain_errors.add(
        "{strike.first},{strike.last},{strike.pose},{show.figure.joints[joint].name},"
      )
      plain_errors.add("{numbers.map(grains => mm(grains)).join(",")}\n")
    }
  }

  expect errors.cut('\n').1 == plain_errors.bytes
}

test "the example's scenes are those of one plain run" {
  set_time_limit(120s)
  expect_plain_outputs(samples.show(samples.runa, samples.verbs), 0)
}

test "any show's scenes are those of one plain run" (is_wild: Bool, is_rehearsed: Bool) {
  (figure_text, script_text) = (samples.any_figure(is_wild), samples.any_script(is_wild))
  trace(figure_text + script_text)
  expect_plain_outputs(samples.show(figure_text, script_text), Int(is_rehearsed))
}
