import math { tau }
import ./samples
import ./units { grains_per_mm }

fn in_mm(grains: Int) -> F64 { F64(grains) / F64(grains_per_mm) }

fn goals_in_mm(positions: [Int]) -> List<Offset> {
  positions.map(position => Offset(i32(position * grains_per_mm)))
}

// The sample pendulum with no drag, released at this place under a string that's taut there.
fn pendulum_from(x: Int, y: Int) -> Puppet {
  released(figure.parse("drag 0\n" + samples.pendulum.replace("at 0 250", "at {x} {y}")))
}

test "a weight hangs still at the end of its string" {
  puppet = settled(figure.parse(samples.pendulum))
  expect puppet.place(0).x == 0 and units.mm(puppet.place(0).y) == "250.00"
}

test "a string that's let out quickly goes slack, and the weight falls freely to the floor" {
  var puppet = pendulum_from(0, 250)
  for tick in 1..=40 {
    puppet.tick(goals_in_mm([0, 700]))
    time = F64(tick) / 100.0
    expect (in_mm(puppet.place(0).y) - max(250.0 - 9807.0 * time * time / 2.0, 0.0)).abs() < 1.5
  }

  expect puppet.place(0) == Point { x: 0, y: 0 }
}

test "a weight that's jerked up flies on above its slack string, and is caught again" {
  var puppet = pendulum_from(0, 250), highest = 0.0
  for tick in 1..=60 {
    puppet.tick(goals_in_mm([0, 250 - 10 * min(tick, 5)]))
    highest = max(highest, in_mm(puppet.place(0).y))
  }

  // It leaves 300 mm at 1 m/s, and so rises by v² / 2g.
  expect (highest - 351.0).abs() < 1.0
  expect units.mm(puppet.place(0).y) == "300.00"
}

test "a pendulum swings with the textbook's period" {
  var puppet = pendulum_from(20, 250), crossings = List<Int>()
  homes = puppet.motors
  for tick in 0..600 {
    was_right = puppet.place(0).x > 0
    puppet.tick(homes)
    if was_right and puppet.place(0).x <= 0 { crossings.push(tick) }
  }

  period = F64(crossings[5] - crossings[0]) / 500.0
  expect (period - tau * (250.8 / 9807.0).sqrt()).abs() < 0.004
}

// The commands for the sample arm: each motor sways by up to 30 mm from its home.
type Sway = Int where -30 <= it <= 30

fn swayed(sways: [Sway; 3], tick: Int) -> List<Offset> {
  homes = [0, 200, 240]
  wave = (1.0 - (F64(tick) / 8.0).cos()) / 2.0
  List.filled_by(3, motor => {
    millimeters = F64(homes[motor]) + F64(sways[motor]) * wave
    Offset(i32((millimeters * F64(grains_per_mm)).to_int() else panic("it's under 2 m")))
  })
}

// The plain version is position-based dynamics in millimeters and floats. The textbook's method
// takes square roots. The program's shortcut, which is described at Gauge, differs from it most
// when a string snaps taut. Each tolerance is just over the largest gap for any of the 61³ sways.
table Method | tolerance_mm: F64 {
  textbook   | 0.011
  shortcut   | 0.0005
}

// The part of their gap that two points close. `longest` is the most that `length` is in this tick.
fn Method.closing(self, gap: F64, length: F64, longest: F64) -> F64 {
  match self {
    :textbook => 1.0 - length / gap
    :shortcut => (gap * gap - length * length) / (2.0 * longest * longest)
  }
}

data Particle { x: F64, y: F64, last_x: F64, last_y: F64 }

fn plain_tick(shape: Figure, method: Method, edit particles: [Particle], from: [F64], to: [F64]) {
  for edit particle in particles {
    particle.last_x += (particle.x - particle.last_x) * F64(shape.drag) / 1000.0
    particle.last_y += (particle.y - particle.last_y) * F64(shape.drag) / 1000.0
  }

  for step in 1..=8 {
    motors = List.filled_by(from.size, i => from[i] + (to[i] - from[i]) * F64(step) / 8.0)
    for edit particle in particles {
      Particle { x, y, last_x, last_y } = particle
      particle = Particle {
        x: 2.0 * x - last_x,
        y: 2.0 * y - last_y - 9807.0 / 640_000.0,
        last_x: x,
        last_y: y,
      }
    }

    for bone in shape.bones {
      (a, b) = (particles[bone.from], particles[bone.to])
      (a_mass, b_mass) = (F64(shape.joints[bone.from].mass), F64(shape.joints[bone.to].mass))
      length = in_mm(bone.length)
      part = method.closing((b.x - a.x).hypot(b.y - a.y), length, length) / (a_mass + b_mass)
      particles[bone.from].x += (b.x - a.x) * part * b_mass
      particles[bone.from].y += (b.y - a.y) * part * b_mass
      particles[bone.to].x -= (b.x - a.x) * part * a_mass
      particles[bone.to].y -= (b.y - a.y) * part * a_mass
    }

    for index, winch in shape.winches {
      edit particle = particles[winch.joint]
      across = motors[0] + in_mm(winch.hook) - particle.x
      up = in_mm(shape.bar.height) - particle.y
      longest = max(from[index + 1], to[index + 1])
      part = max(method.closing(across.hypot(up), motors[index + 1], longest), 0.0)
      particle.x += across * part
      particle.y += up * part
    }
  }
}

// Both start each tick from the same state, since a swinging arm magnifies any rounding over time.
test "each tick agrees with the plain version" (sways: [Sway; 3], method: Method) {
  shape = figure.parse(samples.arm)
  var puppet = released(shape)
  for tick in 1..=50 {
    var particles = List.filled_by(3, joint => {
      (now, last) = (puppet.place(joint), puppet.previous[joint])
      Particle { x: in_mm(now.x), y: in_mm(now.y), last_x: in_mm(last.x), last_y: in_mm(last.y) }
    })

    (from, to) = (swayed(sways, tick - 1), swayed(sways, tick))
    puppet.tick(to)
    plain_tick(shape, method, edit particles, from.map(at => in_mm(at)), to.map(at => in_mm(at)))
    for joint, particle in particles {
      place = puppet.place(joint)
      expect (in_mm(place.x) - particle.x).hypot(in_mm(place.y) - particle.y) < method.tolerance_mm
    }
  }
}
