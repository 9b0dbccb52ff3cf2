// Simulates n copies of a figure side by side, each under its own commands. A performance has one,
// and the director tries many at once.
//
// The state is in flat arrays. A row has one number for each copy, or lane, so a loop over the
// lanes is a few vector instructions, and no lane affects another.
import ./figure { Figure }
import ./forces { Friction, Gain, Gauge, Rod, Shift, steps_per_tick }
import ./units { Offset, Place, Point, ticks_per_second }

// The figure hangs from still motors for this long before tick 0, as the real one would.
const settling_ticks = 3 * ticks_per_second

// One joint, in every lane.
pub data Row<n> { x: [Place; n], y: [Place; n] }

inline fn Row.point(self, lane: Size) -> Point { Point { x: @x[lane], y: @y[lane] } }

inline fn Row.set(edit self, lane: Size, point: Point) {
  @x[lane] = point.x
  @y[lane] = point.y
}

data Link { from: Size, to: Size, rod: Rod }

// A string, with a Gauge for each lane.
data Cord<n> { joint: Size, hook: Offset, shifts: [Shift; n], gains: [Gain; n] }

pub type Puppets<n> {
  pub readonly joints: List<Row<n>>,
  previous: List<Row<n>>,
  motors: List<[Offset; n]>,  // each one's position, in grains
  links: List<Link>,
  cords: List<Cord<n>>,
  bar_height: Offset,
  friction: Friction,
}

pub type Puppet = Puppets<1>

// The figure just as it's drawn, and not moving.
fn released(figure: Figure) -> Puppet {
  joints = figure.joints.map(joint => Row<1> { x: [joint.place.x], y: [joint.place.y] })
  Puppets {
    joints,
    previous: joints,
    motors: figure.motors().map(motor => [motor.grains(motor.home)]),
    links: figure.bones.map(bone => Link {
      from: bone.from,
      to: bone.to,
      rod: rod_for(figure, bone),
    }),
    cords: figure.winches.map(winch => {
      Cord<1> { joint: winch.joint, hook: winch.hook, shifts: [0], gains: [0] }
    }),
    bar_height: figure.bar.height,
    friction: forces.friction(figure.drag),
  }
}

pub fn rod_for(figure: Figure, bone: figure.Bone) -> Rod {
  Rod(bone.length, figure.joints[bone.from].mass, figure.joints[bone.to].mass)
}

// The puppet at tick 0.
pub fn settled(figure: Figure) -> Puppet {
  var puppet = released(figure)
  homes = puppet.motors
  for _ in 0..settling_ticks { puppet.tick(homes) }
  puppet
}

pub fn Puppets.place(self, joint: Size, lane: Size = 0) -> Point { @joints[joint].point(lane) }

// Where a winch's string leaves the bar.
pub fn Puppets.hook(self, winch: Size) -> Point {
  Point { x: @motors[0][0] + @cords[winch].hook, y: @bar_height }
}

// How much longer a winch's string is than the distance to its joint. A load stretches it a little,
// which makes this negative.
pub fn Puppets.slack(self, winch: Size) -> Int {
  @motors[winch + 1][0] - @hook(winch).distance(@place(@cords[winch].joint))
}

// Moves on by a tick, during which each motor goes steadily to its row of `goals`, in grains.
pub simd fn Puppets.tick(edit self, goals: [[Offset; n]]) {
  require goals.size == @motors.size

  // A string's gauge is set once a tick, for its longest length, so it never pulls too hard.
  for index, edit cord in @cords {
    for lane in 0..n {
      gauge = Gauge(max(@motors[index + 1][lane], goals[index + 1][lane]))
      cord.shifts[lane] = gauge.shift
      cord.gains[lane] = gauge.gain
    }
  }

  for index, joint in @joints { slow(joint, edit @previous[index], @friction) }
  for step in 1..=steps_per_tick {
    for index, edit joint in @joints { coast(edit joint, edit @previous[index]) }
    for link in @links {
      var from = @joints[link.from], to = @joints[link.to]
      brace(edit from, edit to, link.rod)
      @joints[link.from] = from
      @joints[link.to] = to
    }

    bar = partway(@motors[0], goals[0], step)
    for index, cord in @cords {
      lengths = partway(@motors[index + 1], goals[index + 1], step)
      pull(edit @joints[cord.joint], cord, lengths, bar, @bar_height)
    }

    for index, edit joint in @joints { ground(edit joint, @previous[index]) }
  }

  @motors.copy_from(goals)
}

type Step = Int where 1 <= it <= steps_per_tick

inline fn partway<n>(from: [Offset; n], to: [Offset; n], step: Step) -> [Offset; n] {
  var between = from
  for lane in 0..n {
    weighted = from[lane] * i32(steps_per_tick - step) + to[lane] * i32(step)
    between[lane] = weighted / steps_per_tick
  }

  between
}

inline fn slow<n>(joint: Row<n>, edit previous: Row<n>, friction: Friction) {
  for lane in 0..n {
    previous.set(lane, forces.slowed(joint.point(lane), previous.point(lane), friction))
  }
}

inline fn coast<n>(edit joint: Row<n>, edit previous: Row<n>) {
  for lane in 0..n {
    now = joint.point(lane)
    joint.set(lane, forces.coasted(now, previous.point(lane)))
    previous.set(lane, now)
  }
}

inline fn brace<n>(edit from: Row<n>, edit to: Row<n>, rod: Rod) {
  for lane in 0..n {
    (new_from, new_to) = forces.braced(from.point(lane), to.point(lane), rod)
    from.set(lane, new_from)
    to.set(lane, new_to)
  }
}

inline fn pull<n>(
  edit joint: Row<n>,
  cord: Cord<n>,
  lengths: [Offset; n],
  bar: [Offset; n],
  height: Offset,
) {
  for lane in 0..n {
    hook = Point { x: bar[lane] + cord.hook, y: height }
    gauge = Gauge { shift: cord.shifts[lane], gain: cord.gains[lane] }
    joint.set(lane, forces.pulled(joint.point(lane), hook, lengths[lane], gauge))
  }
}

inline fn ground<n>(edit joint: Row<n>, previous: Row<n>) {
  for lane in 0..n {
    joint.set(lane, forces.grounded(joint.point(lane), previous.point(lane)))
  }
}

// Makes n copies of a puppet.
pub fn copies<n>(puppet: Puppet) -> Puppets<n> {
  Puppets {
    joints: puppet.joints.map(row => Row<n> { x: [row.x[0]; n], y: [row.y[0]; n] }),
    previous: puppet.previous.map(row => Row<n> { x: [row.x[0]; n], y: [row.y[0]; n] }),
    motors: puppet.motors.map(row => [row[0]; n]),
    links: puppet.links,
    cords: puppet.cords.map(cord => {
      Cord<n> { joint: cord.joint, hook: cord.hook, shifts: [0; n], gains: [0; n] }
    }),
    bar_height: puppet.bar_height,
    friction: puppet.friction,
  }
}
