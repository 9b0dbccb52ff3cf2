// Simulates one puppet, in the plain way, and is proved to follow motion.stet. The frames come from
// here, and the director's quicker troupes are tested against it. README.md says how all of the
// simulations relate.
import ./figure { Figure }
import ./forces { Friction, Gauge, Rod, steps_per_tick }
import ./motion { Motion, Sweep }
import ./units { Offset, Point, ticks_per_second }

// The figure hangs from still motors for this long before tick 0, as the real one would.
const settling_ticks = 3 * ticks_per_second

pub data Link { from: Size, to: Size, rod: Rod }

pub data Cord { joint: Size, hook: Offset, gauge: Gauge }

pub type Puppet {
  pub readonly joints: List<Point>,
  pub readonly previous: List<Point>,
  pub readonly motors: List<Offset>,  // each one's position, in grains
  pub readonly links: List<Link>,
  pub readonly cords: List<Cord>,
  pub readonly bar_height: Offset,
  pub readonly friction: Friction,
  pub readonly shape: ProofOnly<Figure>,
}
  claim @joints.size == @shape.joints.size and @previous.size == @joints.size
  claim @motors.size == @shape.winches.size + 1
  claim @bar_height == @shape.bar.height and @friction == forces.friction(@shape.drag)
  claim are_bones(@links, @shape) and are_strings(@cords, @shape)

spec fn are_bones(links: [Link], shape: Figure) -> Bool {
  links.size == shape.bones.size and every index, link in links {
    link.from == shape.bones[index].from
      and link.to == shape.bones[index].to
      and link.rod == motion.rod_of(shape, index)
  }
}

spec fn are_strings(cords: [Cord], shape: Figure) -> Bool {
  cords.size == shape.winches.size and every index, cord in cords {
    cord.joint == shape.winches[index].joint and cord.hook == shape.winches[index].hook
  }
}

pub spec fn Puppet.motion(self) -> Motion { Motion { joints: @joints, previous: @previous } }

// The figure just as it's drawn, and not moving.
pub fn released(figure: Figure) -> Puppet {
  claim result.shape == figure and result.motors == motion.homes(figure)
  claim result.motion() == motion.after_hanging(figure, 0)

  joints = figure.joints.map(joint => joint.place)
  Puppet {
    joints,
    previous: joints,
    motors: figure.motors().map(motor => motor.grains(motor.home)),
    links: figure.bones.map(bone => Link {
      from: bone.from,
      to: bone.to,
      rod: rod_for(figure, bone),
    }),
    cords: figure.winches.map(winch => {
      Cord { joint: winch.joint, hook: winch.hook, gauge: Gauge { shift: 0, gain: 0 } }
    }),
    bar_height: figure.bar.height,
    friction: forces.friction(figure.drag),
    shape: proof_only(figure),
  }
}

pub fn rod_for(figure: Figure, bone: figure.Bone) -> Rod {
  Rod(bone.length, figure.joints[bone.from].mass, figure.joints[bone.to].mass)
}

// The puppet at tick 0.
pub fn settled(figure: Figure) -> Puppet {
  claim result.shape == figure and result.motors == motion.homes(figure)
  claim result.motion() == motion.settled(figure)

  var puppet = released(figure)
  homes = puppet.motors
  for ticks in 0..settling_ticks {
    invariant puppet.shape == figure and puppet.motors == homes
    invariant puppet.motion() == motion.after_hanging(figure, ticks)

    puppet.tick(homes)
  }

  puppet
}

pub fn Puppet.place(self, joint: Size) -> Point { @joints[joint] }

// Where a winch's string leaves the bar.
pub fn Puppet.hook(self, winch: Size) -> Point {
  Point { x: @motors[0] + @cords[winch].hook, y: @bar_height }
}

// How much longer a winch's string is than the distance to its joint. A load stretches it a little,
// which makes this negative.
pub fn Puppet.slack(self, winch: Size) -> Int {
  @motors[winch + 1] - @hook(winch).distance(@place(@cords[winch].joint))
}

// Puts the puppet where a copy of it got to. `places` returns a joint's place and its previous one.
pub inline fn Puppet.pose(
  edit self,
  places: fn(Size) -> (Point, Point),
  grains: fn(Size) -> Offset,
) {
  for index in 0..@joints.size { (@joints[index], @previous[index]) = places(index) }
  for index, edit motor in @motors { motor = grains(index) }
}

// The same figure, somewhere else.
pub fn Puppet.placed(self, joints: [Point], previous: [Point], motors: [Offset]) -> Puppet {
  require joints.size == @joints.size, previous.size == joints.size, motors.size == @motors.size

  Puppet { ..self, joints, previous, motors }
}

// Moves on by a tick, during which each motor goes steadily to its goal, in grains.
pub fn Puppet.tick(edit self, goals: [Offset]) {
  require goals.size == @motors.size

  spec sweep = Sweep { from: old @motors, to: goals }
  spec start = (old self).motion()
  claim @motion() == motion.after_tick(@shape, sweep, start)
  claim @motors == goals and @shape == old @shape

  // A string's gauge is set once a tick, for its longest length, so it never pulls too hard.
  for index, edit cord in @cords {
    invariant every done in 0..index { @cords[done].gauge == sweep.gauge(done + 1) }

    cord.gauge = Gauge(max(@motors[index + 1], goals[index + 1]))
  }

  edit joints = @joints[..]
  edit previous = @previous[..joints.size]
  for index, joint in joints {
    previous[index] = forces.slowed(joint, previous[index], @friction)
  }

  for step in 1..steps_per_tick + 1 {
    invariant Motion { joints, previous } == motion.after_steps(@shape, sweep, start, step - 1)

    spec before = Motion { joints, previous }
    for index in 0..joints.size {
      invariant every done in 0..index {
        joints[done] == forces.coasted(before.joints[done], before.previous[done])
          and previous[done] == before.joints[done]
      }

      now = joints[index]
      joints[index] = forces.coasted(now, previous[index])
      previous[index] = now
    }

    spec coasted = joints
    for index, link in @links {
      invariant joints == motion.after_bones(@shape, coasted, index)

      (joints[link.from], joints[link.to]) =
        forces.braced(joints[link.from], joints[link.to], link.rod)
    }

    bar = partway(@motors[0], goals[0], step)
    spec braced = joints
    for index, cord in @cords {
      invariant joints == motion.after_strings(@shape, sweep, step, braced, index)

      hook = Point { x: bar + cord.hook, y: @bar_height }
      length = partway(@motors[index + 1], goals[index + 1], step)
      joints[cord.joint] = forces.pulled(joints[cord.joint], hook, length, cord.gauge)
    }

    for index in 0..joints.size {
      joints[index] = forces.grounded(joints[index], previous[index])
    }
  }

  @motors.copy_from(goals)
}

// The number of Verlet steps that have ended in a tick.
pub type Step = Int where 1 <= it <= steps_per_tick

pub inline fn partway(from: Offset, to: Offset, step: Step) -> Offset {
  (from * i32(steps_per_tick - step) + to * i32(step)) / steps_per_tick
}
