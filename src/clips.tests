import ./samples
import ./soundtrack { Word }
import ./wav

fn prepared(script_text: Str, take sound: Layout? = none) -> Prepared {
  show = samples.show(samples.pendulum, script_text)
  Prepared(show.figure, Clip { name: "puriy", script: show.script }, sound)
}

test "each clip gets all of the rehearsals that it would as a show" {
  set_time_limit(120s)
  scripts = ["at 60 strike rest until 90 shift 80 0", "at 20 strike rest shift 20 5"]
  for index, done in rehearse_all(scripts.map(text => prepared(text)), 4) {
    stage = Stage(samples.show(samples.pendulum, scripts[index]))
    var (schedule, first) = rehearsals.begin(stage, 4, cores: 1)
    expect done.first_error == first.error
    best = rehearsals.rehearse(edit schedule, first, 4, _ => {})
    expect done.best.pages == best.pages and done.best.error == best.error
    expect best.error < done.first_error and not done.best.is_over()
  }
}

test "the worst clip is found before rounding, and is the earliest on a tie" {
  // Nothing can move by tick 0, so each error is its shift.
  all = ["1", "9.001", "9.002", "9.002"].map(shift => prepared("at 0 strike rest shift {shift} 0"))
  expect find_worst(rehearse_all(all, 0)) == 2
}

test "a clip's soundtrack needs room for the latest end that the clip could have" {
  // A byte is a tick.
  format = wav.Format { is_float: false, channels: 1, rate: 100, frame_size: 1, bits: 8 }
  [fits, too_long] = [3000, 2999].map(room => {
    word = Word { name: "unay", tick: 0, format, size: u32(wav.max_sound_size - room) }
    soundtrack.lay_out(format, [word], 100)
  }) else panic("there are two")

  expect prepared("at 0 strike rest", fits).stage.earliest_end == wav.max_sound_size - 3000
  expect prepared("at 0 strike rest", too_long) fails :too_long
}
