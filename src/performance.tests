import ./plain
import ./samples
import ./units { mm }

// Commands that leave every motor at its home.
fn standing_still(show: Show) -> List<Track> {
  var tracks = show.figure.motors().map(motor => Track(motor))
  for edit track in tracks {
    for _ in 0..show.script.last_tick { track.follow(track.grains(0)) }
  }

  tracks
}

test "each mark counts once, however long it's held" {
  show = samples.show(samples.pendulum, """
    at 0 strike rest shift 6 8
    at 10 strike rest until 90 shift 0 -70
    """)
  found = misses(show, standing_still(show))
  expect found.map(marks => mm(marks[0].distance())) == ["10.00", "70.00"]
  expect mm(found[1][0].reached.y) == "250.00"
  expect mm(measured_error(show, standing_still(show))) == "50.00"
}

test "a pose is measured on its own ticks, and no others" {
  // The winch lifts the weight by 0.2 mm a tick.
  show = samples.show(samples.pendulum, "at 50 strike rest\nat 60 strike rest until 62")
  var tracks = standing_still(show)
  tracks[1] = Track(tracks[1].motor)
  for tick in 1..=show.script.last_tick { tracks[1].follow(25_000_000 - tick * 20_000) }
  expect misses(show, tracks).map(marks => mm(marks[0].reached.y)) == ["260.00", "262.20"]
}

test "the first plan meets a slow lift, but leaves the weight swinging after a quick move" {
  lift = samples.show(samples.pendulum, "at 100 strike rest until 150 shift 0 50")
  expect mm(plain.error(lift, plan.first_plan(lift))) == "0.00"

  dash = samples.show(samples.pendulum, "at 40 strike rest until 100 shift 80 0")
  expect plain.error(dash, plan.first_plan(dash)) > 20 * units.grains_per_mm
}
