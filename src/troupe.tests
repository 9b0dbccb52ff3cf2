import random
import sim
import ./puppets
import ./samples

// Runs a troupe beside sixteen plain puppets, with each motor heading for a new place now and then.
// Returns the number of ticks before it needed more care.
fn ticks_in_step(figure_text: Str, ticks: Size, sway_mm: Int, is_careful: Bool) -> Size {
  shape = figure.parse(figure_text)
  (rig, motors, start) = (Rig(shape), shape.motors(), puppets.released(shape))
  var together = Troupe(start), alone = List.filled(lanes, start), rng = random.new(ticks)
  var positions = motors.map(motor => [motor.home; lanes])
  var goals = motors.map(motor => [motor.grains(motor.home); lanes]), wishes = copy goals
  for tick in 0..ticks {
    for index, motor in motors {
      for lane in 0..lanes {
        if tick % 8 == 0 {
          sway = sway_mm * units.grains_per_mm
          wish = motor.grains(motor.home) + rng.below(2 * sway) - sway
          wishes[index][lane] = i32(wish.clamp(motor.rating.low, motor.rating.high))
        }

        positions[index][lane] = motor.follow(positions[index][lane], wishes[index][lane])
        goals[index][lane] = motor.grains(positions[index][lane])
      }
    }

    if is_careful {
      together.tick_carefully(rig, goals)
    } else if tick % 2 == 0 {
      together.tick(rig, goals)
    } else {
      var rider = copy alone[0], plain = copy alone[0]
      together.tick_beside(rig, goals, edit rider, goals.map(row => row[1]))
      plain.tick(goals.map(row => row[1]))
      expect rider.joints == plain.joints and rider.previous == plain.previous
      expect rider.motors == plain.motors
    }

    if together.needs_care { return tick }

    for lane, edit puppet in alone {
      puppet.tick(goals.map(row => row[lane]))
      for joint, place in puppet.joints {
        expect together.joint(joint).point(lane) == place
        expect together.joints[2 * joint + 1].point(lane) == puppet.previous[joint]
      }
    }
  }

  ticks
}

test "each lane moves just as a puppet would alone" (is_wild: Bool, is_careful: Bool) {
  text = samples.any_figure(is_wild)
  trace(text)
  ticks = ticks_in_step(text, 12, if is_wild { sim.one_of([1, 4000]) } else { 30 }, is_careful)
  expect ticks == 12 or not is_careful
}

test "the example needs no care" {
  expect ticks_in_step(samples.runa, 40, 30, is_careful: false) == 40
}

test "a string that's wound in at 20 m a second needs care" {
  whip = samples.pendulum.replace("length 50 700 speed 400", "length 1 2000 speed 20000")
  expect ticks_in_step(whip, 20, 2000, is_careful: false) < 20
  expect ticks_in_step(whip, 20, 2000, is_careful: true) == 20
}

test "a figure that's dragged over 2.68 m from the middle needs care" {
  far = """
    bar height 1500 travel -2000 2000 speed 5000 step 0.1
    joint bob at 2000 500 mass 10
    string line to bob hook 2000 length 999 1000 speed 400 step 0.1
    """
  expect 8 < ticks_in_step(far, 150, 2000, is_careful: false) < 150
  expect ticks_in_step(far, 150, 2000, is_careful: true) == 150
}

// A hub with this many bones of 2 m.
fn star(bones: Size) -> Figure {
  var text = "{samples.pendulum}\njoint end at 2000 250 mass 1\n"
  for _ in 0..bones { text.add("bone bob end\n") }
  figure.parse(text)
}

test "however many long bones meet at a joint, the rig keeps it within reach" {
  bones = each(1, 2, 3, 5, 6, 300)
  expect Rig(star(bones)).takes_rider == (bones <= 2)
}

test "a routine that could take a joint out of reach, or wind a string twice, is refused" {
  shape = star(2)
  moves = Rig(shape).moves
  expect are_safe(moves, rows.excess_bits, shape)
  for extra in [
    moves.first_where(move => move is :brace(_, _, _)),
    moves.first_where(move => move is :pull(_, _, _, _)),
  ] {
    expect not are_safe([extra else panic("it has one")] + moves, rows.excess_bits, shape)
  }
}
