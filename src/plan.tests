import ./plain
import ./samples
import ./units { grains_per_mm, mm }

fn wishes_at(plan: Plan, tick: Size) -> List<Text> {
  List.filled_by(plan.motors, motor => mm(plan.wish(tick, motor)))
}

test "a raised hand drags its elbow, and hardly moves the body" {
  show = samples.show(samples.arm, samples.wave)
  [body, elbow, hand] = show.path(30) else panic("the arm has three joints")
  expect hand == show.script.strikes[0].marks[0].place
  expect mm(body.distance(elbow)) == "50.00" and mm(elbow.distance(hand)) == "50.00"
  expect body.distance(show.figure.joints[0].place) < grains_per_mm
}

test "a head that's lowered by more than its neck's length stays above the body" {
  doll = "{samples.pendulum}\njoint body at 0 210 mass 50\nbone bob body"
  show = samples.show(doll, "pose low\nput bob at 0 150\nat 50 strike low")
  expect show.path(50).map(place => mm(place.y)) == ["150.00", "110.00"]
}

test "the path eases from the drawing to each pose, holds it, and stays on the last" {
  show = samples.show(samples.pendulum, """
    at 40 strike rest until 50 shift 64 0
    at 60 strike rest
    """)
  expect [0, 10, 20, 40, 50, 55, 60, 160].map(tick => units.exact_mm(show.path(tick)[0].x))
    == ["0", "10", "32", "64", "64", "32", "0", "0"]
}

test "a pose may be struck at tick 0, or a tick after another" {
  show = samples.show(samples.pendulum, "at 0 strike rest shift 1 0\nat 1 strike rest shift 2 0")
  expect [0, 1, 2].map(tick => mm(show.path(tick)[0].x)) == ["1.00", "2.00", "2.00"]
}

test "the bar follows the figure, and past the rail's end the string makes up the rest" {
  show = samples.show(samples.pendulum, """
    at 100 strike rest shift 80 50
    at 200 strike rest shift 500 -150
    """)
  plan = first_plan(show)
  expect wishes_at(plan, 0) == ["0.00", "250.00"]
  expect wishes_at(plan, 100) == ["80.00", "200.00"]
  expect wishes_at(plan, 200) == ["200.00", "500.00"]
}

test "the tracks lag behind a plan that's too quick for the motors" {
  show = samples.show(samples.pendulum, "at 1 strike rest shift -10 9")
  tracks = plain.tracks(show, first_plan(show))
  expect tracks[0].positions[..5] == [0, -40, -80, -100, -100]
  expect tracks[1].positions[..5] == [2500, 2460, 2420, 2410, 2410]
  expect tracks.all(track => track.positions.size == 102)
}

test "any plan is the same after it's packed" (ticks: List<[i32; 3]>, first: u16) {
  plan = Plan { motors: 3, first, wishes: ticks.flat_map(wishes => wishes.map(wish => wish)) }
  expect plan.packed().unpacked() == plan
}
