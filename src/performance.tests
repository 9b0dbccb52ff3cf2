import sim
import ./plain
import ./samples
import ./units { mm }

// A plan for the sample pendulum, in which the winch lifts the weight by this much in each tick.
fn lifting(show: Show, grains: Int) -> plan.Plan {
  var wishes = List<i32>()
  for tick in 0..=show.script.last_tick { wishes.extend([0, i32(25_000_000 - tick * grains)]) }
  plan.Plan { motors: 2, wishes }
}

test "each mark counts once, however long it's held" {
  stage = Stage(samples.show(samples.pendulum, """
    at 0 strike rest shift 6 8
    at 10 strike rest until 90 shift 0 -70
    """))
  found = samples.performance_of(stage, lifting(stage.show, 0))
  expect found.misses.map(marks => mm(marks[0].distance())) == ["10.00", "70.00"]
  expect mm(found.misses[1][0].reached.y) == "250.00"
  expect mm(found.error) == "50.00"
}

test "a pose is measured on its own ticks, and no others" {
  stage = Stage(samples.show(samples.pendulum, "at 50 strike rest\nat 60 strike rest until 62"))
  found = samples.performance_of(stage, lifting(stage.show, 20_000))
  expect found.misses.map(marks => mm(marks[0].reached.y)) == ["260.00", "262.20"]
}

test "a performance has the plain misses and strain, whatever the director guessed" (
  is_wild: Bool,
  wrong: u8?,
) {
  (figure_text, script_text) = (samples.any_figure(is_wild), samples.any_script(is_wild))
  trace(figure_text + script_text)
  stage = Stage(samples.show(figure_text, script_text))
  tracks = plain.tracks(stage.show, plan.first_plan(stage.show))
  var guesses = List<Checkpoint>()
  rarity = sim.one_of([1, 5, 50])
  plain.act(stage.show, tracks, (tick, puppet) => {
    if Sim.below(rarity) == 0 { guesses.push(Checkpoint(tick, puppet)) }
  })

  trusted = if wrong is some(number) and number < guesses.size { number } else { guesses.size }
  if edit guesses.get(trusted) is some(guess) {
    guess.previous[0].x += if guess.previous[0].x > 0 { -1 } else { 1 }
  }

  found = Performance(stage, Draft { pages: first_pages(stage.show), estimate: 0, guesses })
  expect found.make_commands().tracks == tracks
  expect found.misses == plain.misses(stage.show, tracks)
  expect found.error == plain.measured_error(stage.show, tracks)
  expect found.strain == plain.worst_strain(stage.show, tracks)

  // The right guesses aren't wasted.
  expect found.cuts[1..][..trusted] == guesses[..trusted]
}

test "the first plan meets a slow lift, but leaves the weight swinging after a quick move" {
  lift = samples.show(samples.pendulum, "at 100 strike rest until 150 shift 0 50")
  expect mm(plain.error(lift, plan.first_plan(lift))) == "0.00"

  dash = samples.show(samples.pendulum, "at 40 strike rest until 100 shift 80 0")
  expect plain.error(dash, plan.first_plan(dash)) > 20 * units.grains_per_mm
}

test "strings that pull a bone apart show up as strain" {
  // The bone is 100 mm long, and its hooks are 300 mm apart.
  trapeze = """
    bar height 500 travel 0 0 speed 100 step 0.1
    joint left at -50 400 mass 10
    joint right at 50 400 mass 10
    bone left right
    string a to left hook -150 length 10 400 speed 500 step 0.1
    string b to right hook 150 length 10 400 speed 500 step 0.1
    """
  show =
    samples.show(trapeze, "pose wide\nput left at -70 500\nput right at 70 500\nat 50 strike wide")
  (stage, first) = (Stage(show), plan.first_plan(show))
  homes = List.filled_by(first.wishes.size, index => first.wishes[index % first.motors])
  expect samples.performance_of(stage, plan.Plan { ..first, wishes: homes }).strain.amount
    < units.grains_per_mm / 20
  expect samples.performance_of(stage, first).strain.amount > 20 * units.grains_per_mm
}
