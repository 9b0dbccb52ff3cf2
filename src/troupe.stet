// Simulates sixteen copies of a figure side by side, each under its own commands, and each just as
// a Puppet would move.
//
// The state is in flat arrays. A row has one number for each copy, or lane, so a loop over the
// lanes is a few vector instructions, and no lane affects another.
import ./figure { Figure }
import ./forces { Friction, steps_per_tick }
import ./puppets { Puppet }
import ./rider { Rider }
import ./routine
import ./rows { Alarm, Bone, Cord, Joint, lanes, row_of }
import ./units { Offset, Point }

type Step = u8 where it < steps_per_tick

// A move of the routine, with its joints as indexes of a Troupe's rows. Coasting writes a joint's
// new place over its previous one, so its two rows swap roles in each step.
type Move =
  | fall(row: u32, previous: u32)
  | brace(from: u32, to: u32, bone: Bone)
  | pull(row: u32, winch: u32, step: Step, hook: Offset)

// What every troupe of one figure shares. A rider's alarm has only the usual limit on an excess.
pub type Rig { moves: List<Move>, bar_height: Offset, friction: Friction, takes_rider: Bool }

pub fn Rig.new(shape: Figure) -> Rig {
  bits = rows.bone_excess_bits(shape.bones.map(bone => bone.length))
  moves = routine.of(shape).map(move => {
    side = (move.step + 1) % 2
    match move.action {
      :fall(joint) => Move.fall(u32(2 * joint + 1 - side), u32(2 * joint + side))
      :brace(index) => {
        bone = shape.bones[index]
        rod = puppets.rod_for(shape, bone)
        Move.brace(u32(2 * bone.from + side), u32(2 * bone.to + side), Bone(rod, bits))
      }
      :pull(index) => {
        winch = shape.winches[index]
        Move.pull(u32(2 * winch.joint + side), u32(index), u8(move.step), winch.hook)
      }
    }
  })

  Rig {
    moves,
    bar_height: shape.bar.height,
    friction: forces.friction(shape.drag),
    takes_rider: bits == rows.excess_bits,
  }
}

pub type Troupe {
  pub readonly joints: List<Joint>,            // each one's place, and then its previous place
  pub readonly motors: List<[Offset; lanes]>,  // each one's position, in grains
  cords: List<Cord>,
  rider: Rider,
  pub readonly needs_care: Bool = false,  // if so, its joints mean nothing
}

pub fn Troupe.new(puppet: Puppet) -> Troupe {
  Troupe {
    joints: List.filled_by(2 * puppet.joints.size, row => {
      Joint(if row % 2 == 0 { puppet.place(row / 2) } else { puppet.previous[row / 2] })
    }),
    motors: puppet.motors.map(grains => [grains; lanes]),
    cords: List.filled(puppet.motors.size - 1, Cord {}),
    rider: Rider(puppet),
  }
}

pub inline fn Troupe.joint(self, joint: Size) -> Joint { load(@joints, 2 * joint) }

// Moves on by a tick, during which each motor goes steadily to its row of `goals`, in grains.
pub simd fn Troupe.tick(edit self, rig: Rig, goals: [[Offset; lanes]]) {
  @play(rig, goals, is_careful: false, _ => {})
}

// The same, but slower, and it never needs more care.
pub simd fn Troupe.tick_carefully(edit self, rig: Rig, goals: [[Offset; lanes]]) {
  @play(rig, goals, is_careful: true, _ => {})
}

// Ticks another puppet of the same figure too, in little more time.
pub simd fn Troupe.tick_beside(
  edit self,
  rig: Rig,
  goals: [[Offset; lanes]],
  edit puppet: Puppet,
  puppet_goals: [Offset],
) {
  if not rig.takes_rider {
    puppet.tick(puppet_goals)
    return @tick(rig, goals)
  }

  var seat = replace(edit @rider, Rider { spots: [], lines: [] })
  var alarm = seat.mount(puppet, puppet_goals)
  edit spots = seat.spots[..]
  lines = seat.lines[..]
  @play(rig, goals, is_careful: false, move => {
    match move {
      :brace(from, to, bone) => rider.brace(edit spots, from, to, bone.rod, edit alarm)
      :fall(row, other) => rider.fall(edit spots, row, other, edit alarm)
      :pull(row, winch, step, _) =>
        rider.pull(edit spots, row, lines[Int(winch) * steps_per_tick + step], edit alarm)
    }
  })

  seat.dismount(edit puppet, puppet_goals, alarm)
  @rider = seat
}

// Calls `also` after each move.
inline fn Troupe.play(
  edit self,
  rig: Rig,
  goals: [[Offset; lanes]],
  is_careful: Bool,
  also: fn(Move),
) {
  require goals.size == @motors.size

  var bars = [[i32(0); lanes]; steps_per_tick], alarm = Alarm {}
  (bar_from, bar_to) = (@motors[0], goals[0])
  for step in 0..steps_per_tick {
    bars[step] =
      row_of(lane => rows.stored(puppets.partway(bar_from[lane], bar_to[lane], step + 1)))
  }

  height = rows.stored(rig.bar_height)
  edit joints = @joints[..]
  edit cords = @cords[..]
  for index, edit cord in cords { cord.start(@motors[index + 1], goals[index + 1]) }
  for row in 0..joints.size by 2 {
    joint = load(joints, row)
    previous = rows.slowed(joint, load(joints, row + 1), rig.friction)
    store(edit joints, row + 1, coasted(joint, previous, is_careful, edit alarm))
  }

  for move in rig.moves {
    match move {
      :brace(from_row, to_row, bone) => {
        (from, to) = (load(joints, from_row), load(joints, to_row))
        (new_from, new_to) = if is_careful {
          rows.braced_carefully(from, to, bone)
        } else {
          rows.braced(from, to, bone, edit alarm)
        }

        store(edit joints, from_row, new_from)
        store(edit joints, to_row, new_to)
      }
      :fall(row, other) => {
        var joint = load(joints, row)
        previous = load(joints, other)
        if joint.is_under_floor() {
          joint = rows.grounded(joint, previous)
          store(edit joints, row, joint)
        }

        store(edit joints, other, coasted(joint, previous, is_careful, edit alarm))
      }
      :pull(row, winch, step, offset) => {
        joint = load(joints, row)
        hook = Joint { x: row_of(lane => bars[step][lane] +% 2 * offset), y: row_of(_ => height) }
        edit cord = cords[winch]
        cord.wind()
        pulled = if is_careful {
          rows.pulled_carefully(joint, hook, cord)
        } else {
          rows.pulled(joint, hook, cord, edit alarm)
        }

        store(edit joints, row, pulled)
      }
    }

    also(move)
  }

  for row in 0..joints.size by 2 {
    joint = load(joints, row)
    if joint.is_under_floor() {
      store(edit joints, row, rows.grounded(joint, load(joints, row + 1)))
    }
  }

  @motors.copy_from(goals)
  @needs_care = @needs_care or alarm.is_raised()
}

inline fn coasted(joint: Joint, previous: Joint, is_careful: Bool, edit alarm: Alarm) -> Joint {
  if is_careful {
    rows.coasted_carefully(joint, previous)
  } else {
    rows.coasted(joint, previous, edit alarm)
  }
}

// A row at a time, since a whole Joint would be copied by way of the stack.
inline fn load(joints: [Joint], row: Size) -> Joint {
  Joint { x: row_of(lane => joints[row].x[lane]), y: row_of(lane => joints[row].y[lane]) }
}

inline fn store(edit joints: [Joint], row: Size, joint: Joint) {
  joints[row].x = joint.x
  joints[row].y = joint.y
}
