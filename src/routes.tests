import ./samples
import ./rehearsals

// Whether the usual route gets a clip's first plan home safely, and whether any does.
fn outcomes(figure_text: Str, script_text: Str) -> (Bool, Bool) {
  stage = Stage.for_clip(samples.show(figure_text, script_text), 0)
  found = samples.first_performance(stage)
  start = Walk(Commands(stage, found.pages), [])
  (start.straight_home(usual_ticks).has_succeeded(), not found.is_over())
}

test "a knee that stays folded the wrong way is let down first" {
  poses = samples.verbs.cut_text("\nat ").0
  script = "{poses}\nat 40 strike hand_high shift 50 0\nat 100 strike crouch shift -50 -10"
  expect outcomes(samples.runa, script) == (false, true)
}

test "a foot that the floor holds back is lifted" {
  expect outcomes(samples.stilt, "at 200 strike rest shift 80 0") == (false, true)
}

test "a figure that would tear on the usual route goes slowly" {
  frail = """
    bar height 2000 travel -200 200 speed 400 step 0.1
    joint light at 0 1900 mass 1
    joint heavy at 0 1850 mass 20
    bone light heavy
    string line to light hook 0 length 50 2000 speed 20000 step 0.1
    strain 0.5
    """
  expect outcomes(frail, "at 900 strike rest shift 0 -1000") == (false, true)
}

test "a slow motor gets home if its full speed is enough, to the tick" {
  // It winds 0.01 mm a tick, and 2,951 ticks of that leave it at home for the last 50 ticks of the
  // 3,000.
  slow = samples.pendulum.replace("700 speed 400 step 0.1", "700 speed 1 step 0.001")
  expect outcomes(slow, "at 9000 strike rest shift 0 29.51") == (false, true)
  expect outcomes(slow, "at 9000 strike rest shift 0 29.511") == (false, false)
}

test "a way home is the same with the director's guesses as without them" {
  stage = Stage.for_clip(samples.show(samples.arm, samples.wave), each(0, 200))
  guessed = rehearsals.begin(stage, 0, cores: 1).1
  expect guessed.cuts.size > 2 and guessed.way_home == samples.first_performance(stage).way_home
}
