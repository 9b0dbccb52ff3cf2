import sim
import ./plain
import ./plain_homecoming
import ./samples
import ./units { exact_mm }
import ./plan

// A clip's last tick, and what's astray then.
fn ending(figure_text: Str, script_text: Str, words_end: Size = 0) -> Text {
  stage = Stage.for_clip(samples.show(figure_text, script_text), words_end)
  found = samples.first_performance(stage)
  stray = found.stray.map(part => part.describe(stage.show.figure)) else "home"
  "{found.make_commands().last_tick} {stray}"
}

test "a clip that's at home already ends as soon as its acting and its words have" {
  expect ending(samples.pendulum, "at 10 strike rest") == "110 home"
  expect ending(samples.pendulum, "at 10 strike rest", words_end: 109) == "110 home"
  expect ending(samples.pendulum, "at 10 strike rest", words_end: 4000) == "4000 home"
}

test "a motor that's one step off isn't at home" {
  // It's back on its step halfway through the usual second.
  expect ending(samples.pendulum, "at 10 strike rest shift 0 0.1") == "209 home"
}

test "a clip that doesn't get home has 30 seconds after its words, and names a motor first" {
  slow_bar = samples.pendulum.replace("200 speed 400 step 0.1", "200 speed 1 step 0.01")
  expect ending(slow_bar, "at 4000 strike rest shift 40 0") == "7100 bar"

  slow_winch = samples.pendulum.replace("700 speed 400 step 0.1", "700 speed 1 step 0.01")
  expect ending(slow_winch, "at 4000 strike rest shift 0 40") == "7100 string line"
  expect ending(slow_winch, "at 4000 strike rest shift 0 40", words_end: 4200) == "7200 string line"
  expect ending("{samples.pendulum}\ndrag 0", "at 40 strike rest shift 80 0") == "3140 joint bob"
}

test "a joint that's just as far as the figure allows is at home, and a grain more isn't" {
  stage = Stage(samples.show("{samples.pendulum}\nhome 2.5", "at 0 strike rest"))
  home = stage.puppet
  (across, up) = (150_000, 200_000 + each(0, 1))
  place = units.Point { x: home.joints[0].x + i32(across), y: home.joints[0].y - i32(up) }
  stray = find_stray(stage, home.placed([place], [place], home.motors))
  expect stray == if up == 200_000 { none } else { Stray.joint(0) }
}

test "any clip is acted as its show is, and then ends just where the plain rule says" (
  is_wild: Bool,
  words_end: u8,
) {
  set_time_limit(120s)
  limit = sim.one_of([10_000, 500_000, 5_000_000, units.max_length])
  figure_text = "home {exact_mm(limit)}\n{samples.any_figure(is_wild)}"
  script_text = samples.any_script(is_wild)
  trace(figure_text + script_text)
  show = samples.show(figure_text, script_text)
  stage = Stage.for_clip(show, words_end)
  found = samples.first_performance(stage)
  commands = found.make_commands()

  acted = plain.tracks(show, plan.first_plan(show))
  for motor, track in commands.tracks {
    expect track.positions[..show.script.last_tick + 1] == acted[motor].positions
  }

  expect found.error == plain.measured_error(show, acted)
  expect found.strain == plain.worst_strain(show, commands.tracks)

  end = plain_homecoming.end_of_clip(show, commands.tracks, words_end)
  expect (found.stray is none) == (end is not none)
  expect commands.last_tick == (end else max(show.script.last_tick, words_end) + 3000)
}

test "a slow swing, which takes over 50 ticks to cross home, ends just where the plain rule says" (
  shift: u8,
  words_end: u8,
) {
  set_time_limit(120s)
  figure_text = """
    bar height 2000 travel -300 300 speed 400 step 0.1
    joint bob at 0 {Sim.below(1500)} mass 10
    string line to bob hook 0 length 50 2000 speed 400 step 0.1
    drag {Sim.below(12)}
    home {1 + Sim.below(20)}
    """
  show = samples.show(figure_text, "at {Sim.below(100)} strike rest shift {shift} 0")
  found = samples.first_performance(Stage.for_clip(show, 4 * Int(words_end)))
  end = plain_homecoming.end_of_clip(show, found.make_commands().tracks, 4 * Int(words_end))
  expect (found.stray is none) == (end is not none)
  expect found.last_tick() == (end else max(show.script.last_tick, 4 * Int(words_end)) + 3000)
}
