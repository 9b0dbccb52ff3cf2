// What a figure does under its commands, in the plainest terms. It's only for claims, and is never
// built. The code that simulates a puppet is proved to follow it.
//
// It says which of the moves in forces.stet are made, in what order, and with which of the figure's
// numbers. It shares nothing else with that code, so that one slip can't change both.
import ./figure { Figure, min_length }
import ./forces { Gauge, Rod, is_between, squared_span, steps_per_tick }
import ./units { Offset, Point, ticks_per_second }

// Each joint's place, and its place a Verlet step earlier.
pub spec data Motion { joints: List<Point>, previous: List<Point> }

pub spec fn Motion.suits(self, shape: Figure) -> Bool {
  @joints.size == shape.joints.size and @previous.size == shape.joints.size
}

// Each motor's position, in grains, at the start of a tick and at its end.
pub spec data Sweep { from: List<Offset>, to: List<Offset> }

pub spec fn Sweep.suits(self, shape: Figure) -> Bool {
  @from.size == shape.winches.size + 1 and @to.size == shape.winches.size + 1
}

// Where a motor is once this many of the tick's steps have ended.
pub spec fn Sweep.position(self, motor: Int, step: Int) -> Offset {
  require 0 <= motor < @from.size and motor < @to.size, 1 <= step <= steps_per_tick

  i32((@from[motor] * (steps_per_tick - step) + @to[motor] * step) / steps_per_tick)
}

pub spec fn Sweep.gauge(self, motor: Int) -> Gauge {
  require 0 <= motor < @from.size and motor < @to.size

  Gauge(max(max(@from[motor], @to[motor]), min_length))
}

pub spec fn rod_of(shape: Figure, index: Int) -> Rod {
  require 0 <= index < shape.bones.size

  bone = shape.bones[index]
  Rod(bone.length, shape.joints[bone.from].mass, shape.joints[bone.to].mass)
}

// The joints once the first `count` bones have restored their lengths.
pub spec fn after_bones(shape: Figure, joints: [Point], count: Int) -> List<Point> {
  require joints.size == shape.joints.size, 0 <= count <= shape.bones.size
  decreases count
  claim result.size == joints.size

  if count == 0 { return joints }
  earlier = after_bones(shape, joints, count - 1)
  bone = shape.bones[count - 1]
  (from, to) = forces.braced(earlier[bone.from], earlier[bone.to], rod_of(shape, count - 1))
  earlier.with_item_at(bone.from, from).with_item_at(bone.to, to)
}

// The joints once a winch's string has had its turn in a step.
pub spec fn after_string(
  shape: Figure,
  sweep: Sweep,
  step: Int,
  joints: [Point],
  winch: Int,
) -> List<Point> {
  require joints.size == shape.joints.size, sweep.suits(shape)
  require 1 <= step <= steps_per_tick, 0 <= winch < shape.winches.size

  tied = shape.winches[winch].joint
  hook = Point { x: i32(sweep.position(0, step) + shape.winches[winch].hook), y: shape.bar.height }
  length = sweep.position(winch + 1, step)
  joints.with_item_at(tied, forces.pulled(joints[tied], hook, length, sweep.gauge(winch + 1)))
}

// A string only pulls. It moves no joint but its own, and that one only toward its hook on the bar.
// If its winch has let out enough to reach the joint, it does nothing.
pub proof fn a_string_only_pulls(
  shape: Figure,
  sweep: Sweep,
  step: Int,
  joints: [Point],
  winch: Int,
) {
  require joints.size == shape.joints.size, sweep.suits(shape)
  require 1 <= step <= steps_per_tick, 0 <= winch < shape.winches.size

  spec tied = shape.winches[winch].joint
  spec hook = Point {
    x: i32(sweep.position(0, step) + shape.winches[winch].hook),
    y: shape.bar.height,
  }

  spec length = sweep.position(winch + 1, step)
  spec moved = after_string(shape, sweep, step, joints, winch)
  claim every joint in 0..joints.size { joint == tied or moved[joint] == joints[joint] }
  claim is_between(joints[tied].x, moved[tied].x, hook.x)
  claim is_between(joints[tied].y, moved[tied].y, hook.y)
  claim squared_span(moved[tied], hook) <= squared_span(joints[tied], hook)
  claim if squared_span(joints[tied], hook) <= length * length { moved == joints }
}

// The joints once the first `count` strings have had their turns.
pub spec fn after_strings(
  shape: Figure,
  sweep: Sweep,
  step: Int,
  joints: [Point],
  count: Int,
) -> List<Point> {
  require joints.size == shape.joints.size, sweep.suits(shape)
  require 1 <= step <= steps_per_tick, 0 <= count <= shape.winches.size
  decreases count
  claim result.size == joints.size

  if count == 0 { return joints }
  after_string(shape, sweep, step, after_strings(shape, sweep, step, joints, count - 1), count - 1)
}

pub spec fn after_coasting(joints: [Point], previous: [Point]) -> List<Point> {
  require joints.size == previous.size

  range_list(0, joints.size).map(joint => forces.coasted(joints[joint], previous[joint]))
}

pub spec fn after_floor(joints: [Point], previous: [Point]) -> List<Point> {
  require joints.size == previous.size

  range_list(0, joints.size).map(joint => forces.grounded(joints[joint], previous[joint]))
}

pub spec fn after_step(shape: Figure, sweep: Sweep, step: Int, start: Motion) -> Motion {
  require start.suits(shape), sweep.suits(shape), 1 <= step <= steps_per_tick
  claim result.suits(shape)

  coasted = after_coasting(start.joints, start.previous)
  braced = after_bones(shape, coasted, shape.bones.size)
  pulled = after_strings(shape, sweep, step, braced, shape.winches.size)
  Motion { joints: after_floor(pulled, start.joints), previous: start.joints }
}

pub spec fn after_drag(shape: Figure, start: Motion) -> Motion {
  require start.suits(shape)

  previous = range_list(0, start.joints.size).map(joint => {
    forces.slowed(start.joints[joint], start.previous[joint], forces.friction(shape.drag))
  })

  Motion { joints: start.joints, previous }
}

// A tick is the drag, and then `steps_per_tick` steps. This is how far it gets in `count` of them.
pub spec fn after_steps(shape: Figure, sweep: Sweep, start: Motion, count: Int) -> Motion {
  require start.suits(shape), sweep.suits(shape), 0 <= count <= steps_per_tick
  decreases count
  claim result.suits(shape)

  if count == 0 { return after_drag(shape, start) }
  after_step(shape, sweep, count, after_steps(shape, sweep, start, count - 1))
}

pub spec fn after_tick(shape: Figure, sweep: Sweep, start: Motion) -> Motion {
  opaque

  require start.suits(shape), sweep.suits(shape)
  claim result.suits(shape)

  after_steps(shape, sweep, start, steps_per_tick)
}

// The figure once its motors have been still at these positions for some ticks.
pub spec fn after_waiting(shape: Figure, motors: [Offset], start: Motion, ticks: Int) -> Motion {
  require start.suits(shape), motors.size == shape.winches.size + 1
  decreases ticks
  claim result.suits(shape)

  if ticks <= 0 { return start }
  after_tick(
    shape,
    Sweep { from: motors, to: motors },
    after_waiting(shape, motors, start, ticks - 1),
  )
}

// A wait is its first tick, and then the rest.
pub proof fn waiting_goes_on(shape: Figure, motors: [Offset], start: Motion, ticks: Int) {
  require start.suits(shape), motors.size == shape.winches.size + 1, ticks >= 0
  decreases ticks
  claim after_waiting(shape, motors, start, ticks + 1)
    == after_waiting(shape, motors, after_waiting(shape, motors, start, 1), ticks)

  if ticks > 0 { waiting_goes_on(shape, motors, start, ticks - 1) }
}

// Each motor's position at tick 0, in grains.
pub spec fn homes(shape: Figure) -> List<Offset> {
  claim result.size == shape.winches.size + 1

  range_list(0, shape.winches.size + 1).map(index => home_of(shape, index))
}

pub spec fn home_of(shape: Figure, index: Int) -> Offset {
  if not 0 <= index <= shape.winches.size { return 0 }
  i32(shape.motor(index).home * shape.motor(index).rating.step)
}

// The figure is let go just as it's drawn, and hangs from still motors for this many ticks.
pub spec fn after_hanging(shape: Figure, ticks: Int) -> Motion {
  decreases ticks
  claim result.suits(shape)

  drawn = shape.joints.map(joint => joint.place)
  if ticks <= 0 { return Motion { joints: drawn, previous: drawn } }
  after_tick(shape, Sweep { from: homes(shape), to: homes(shape) }, after_hanging(shape, ticks - 1))
}

// The figure at tick 0.
pub spec fn settled(shape: Figure) -> Motion {
  opaque

  claim result.suits(shape)

  after_hanging(shape, 3 * ticks_per_second)
}
