// Simulates sixteen copies of a figure side by side, each under its own commands, and each just as
// a Puppet would move.
//
// The state is in flat arrays. A row has one number for each copy, or lane, so a loop over the
// lanes is a few vector instructions, and no lane affects another.
part proofs/troupe

import ./figure { Figure }
import ./forces { Friction, steps_per_tick }
import ./puppets { Puppet }
import ./rider { Tether, Rider, Spot }
import ./routine
import ./rows { Alarm, Bone, Winding, Joint, Row, lanes, row_of }
import ./units { Offset, Point }

type Step = u8 where it < steps_per_tick

// A move of the routine, with its joints as indexes of a Troupe's rows. Coasting writes a joint's
// new place over its previous one, so its two rows swap roles in each step.
type Move =
  | fall(row: u32, previous: u32)
  | brace(from: u32, to: u32, bone: Bone)
  | pull(row: u32, winch: u32, step: Step, hook: Offset)

// What every troupe of one figure shares. A rider's alarm has only the usual limit on an excess.
pub type Rig { moves: List<Move>, bar_height: Offset, friction: Friction, takes_rider: Bool }
  claim every index in 0..@moves.size { is_safe(@moves, index) }
  claim if @takes_rider {
    every move in @moves {
      if move is :brace(_, _, bone) { bone.bits == rows.excess_bits }
    }
  }

pub fn Rig.new(shape: Figure) -> Rig {
  bits = rows.bone_excess_bits(shape.bones.map(bone => bone.length))
  moves = routine.of(shape).map(move => {
    side = (move.step + 1) % 2
    match move.action {
      :fall(joint) => Move.fall(u32(2 * joint + 1 - side), u32(2 * joint + side))
      :brace(index) => {
        bone = shape.bones[index]
        rod = puppets.rod_for(shape, bone)
        Move.brace(u32(2 * bone.from + side), u32(2 * bone.to + side), Bone(rod, bits))
      }
      :pull(index) => {
        winch = shape.winches[index]
        Move.pull(u32(2 * winch.joint + side), u32(index), u8(move.step), winch.hook)
      }
    }
  })

  if not are_safe(moves, bits, shape) { panic("the routine lets a joint get out of reach") }
  Rig {
    moves,
    bar_height: shape.bar.height,
    friction: forces.friction(shape.drag),
    takes_rider: bits == rows.excess_bits,
  }
}

// Checks that while the alarm is quiet, no bone or string can be given a joint that's beyond
// `rows.reach`, and that each string pulls in the order of its steps.
fn are_safe(moves: [Move], bits: Size, shape: Figure) -> Bool {
  require bits <= rows.excess_bits
  proved require every move in moves {
    if move is :brace(_, _, bone) { bone.bits == bits }
  }

  claim if result {
    every index in 0..moves.size { is_safe(moves, index) }
  }

  var bounds = List.filled_by(2 * shape.joints.size, row => {
    if row % 2 == 1 { rows.coasting_reach } else { units.wall }
  })

  var steps = List.filled(shape.winches.size, 0)
  for index, move in moves {
    invariant every row in 0..bounds.size { bounds[row] == bound(moves, index, row) }
    invariant every winch in 0..steps.size { steps[winch] == winds(moves, index, winch) }

    match move {
      :fall(row, other) => {
        bounds[row] = units.wall
        bounds[other] = rows.coasting_reach
      }
      :brace(from, to, bone) => {
        if from == to or max(bounds[from], bounds[to]) > rows.reach { return false }
        bounds[from] += rows.push_of(bone.rod.length, bits)
        bounds[to] += rows.push_of(bone.rod.length, bits)
      }
      :pull(row, winch, step, _) => {
        if bounds[row] > rows.reach or steps[winch] != step { return false }
        bounds[row] = rows.reach
        steps[winch] += 1
      }
    }
  }

  true
}

pub type Troupe {
  pub readonly joints: List<Joint>,            // each one's place, and then its previous place
  pub readonly motors: List<[Offset; lanes]>,  // each one's position, in grains
  windings: List<Winding>,
  rider: Rider,
  pub readonly needs_care: Bool = false,  // if so, its joints mean nothing
}
  claim @joints.size % 2 == 0 and @motors.size == @windings.size + 1
  claim @needs_care or are_stored(@joints)

pub fn Troupe.new(puppet: Puppet) -> Troupe {
  Troupe {
    joints: List.filled_by(2 * puppet.joints.size, row => {
      Joint(if row % 2 == 0 { puppet.place(row / 2) } else { puppet.previous[row / 2] })
    }),
    motors: puppet.motors.map(grains => [grains; lanes]),
    windings: List.filled(puppet.motors.size - 1, Winding {}),
    rider: Rider(puppet),
  }
}

pub inline fn Troupe.joint(self, joint: Size) -> Joint {
  claim @needs_care or result.is_stored()

  load(@joints, 2 * joint)
}

// Moves on by a tick, during which each motor goes steadily to its row of `goals`, in grains.
pub simd fn Troupe.tick(edit self, rig: Rig, goals: [[Offset; lanes]]) { @play(rig, goals, :quick) }

// The same, but slower, and it never needs more care.
pub simd fn Troupe.tick_carefully(edit self, rig: Rig, goals: [[Offset; lanes]]) {
  @play(rig, goals, :careful)
}

// Ticks another puppet of the same figure too, in little more time.
pub simd fn Troupe.tick_beside(
  edit self,
  rig: Rig,
  goals: [[Offset; lanes]],
  edit puppet: Puppet,
  puppet_goals: [Offset],
) {
  if not rig.takes_rider {
    puppet.tick(puppet_goals)
    return @tick(rig, goals)
  }

  @rider.mount(puppet, puppet_goals)
  @play(rig, goals, :beside)
  @rider.dismount(edit puppet, puppet_goals)
}

type Mode = quick | careful | beside

// Each quick move is proved to be the plain one as long as it's given joints that are within reach,
// and the alarm is quiet after it. The invariants show that they are, so no wrap goes unnoticed.
inline fn Troupe.play(edit self, rig: Rig, goals: [[Offset; lanes]], mode: Mode) {
  require goals.size == @motors.size, not @needs_care
  proved require if mode is :beside {
    rig.takes_rider and is_riding(@rider.spots, @rider.alarm, rig.moves, 0)
  }

  is_careful = mode is :careful
  var bars = [[i32(0); lanes]; steps_per_tick], alarm = Alarm {}
  (bar_from, bar_to) = (@motors[0], goals[0])
  for step in 0..steps_per_tick {
    bars[step] =
      row_of(lane => rows.stored(puppets.partway(bar_from[lane], bar_to[lane], step + 1)))
  }

  height = rows.stored(rig.bar_height)
  edit joints = @joints[..]
  edit windings = @windings[..]
  for index, edit winding in windings { winding.start(@motors[index + 1], goals[index + 1]) }

  for index in 0..joints.size / 2 {
    invariant if alarm.is_quiet() {
      every row in 0..2 * index { is_held(joints[row], rig.moves, 0, row, is_careful) }
    }

    row = 2 * index
    joint = load(joints, row)
    previous = rows.slowed(joint, load(joints, row + 1), rig.friction)
    store(edit joints, row + 1, coasted(joint, previous, is_careful, edit alarm))
  }

  edit spots = @rider.spots[..]
  tethers = @rider.tethers[..]
  var rider_alarm = @rider.alarm
  for index, move in rig.moves {
    // While its alarm is quiet, each row is within the bound that the Rig checked for this move.
    invariant if alarm.is_quiet() { are_held(joints, rig.moves, index, is_careful) }

    // So is each of the rider's.
    invariant if mode is :beside { is_riding(spots, rider_alarm, rig.moves, index) }
    invariant are_wound(windings, @motors, goals, rig.moves, index)

    make(
      edit joints,
      edit windings,
      move,
      bars,
      height,
      is_careful,
      edit alarm,
      proof_only(Progress { moves: rig.moves, done: index, from: @motors, to: goals }),
    )

    if mode is :beside {
      ride(edit spots, tethers, move, edit rider_alarm, proof_only(rig.moves), proof_only(index))
    }
  }

  for row in 0..joints.size by 2 {
    invariant if alarm.is_quiet() { are_stored(joints) }

    joint = load(joints, row)
    if joint.is_under_floor() {
      store(edit joints, row, rows.grounded(joint, load(joints, row + 1), proof_only(alarm)))
    }
  }

  @motors.copy_from(goals)
  @needs_care = alarm.is_raised()
  @rider.alarm = rider_alarm
}

// Makes the next move, in every lane.
inline fn make(
  edit joints: [Joint],
  edit windings: [Winding],
  move: Move,
  bars: [Row; steps_per_tick],
  height: i32,
  is_careful: Bool,
  edit alarm: Alarm,
  tick: ProofOnly<Progress>,
) {
  proved require is_next(move, tick.moves, tick.done)
  proved require is_offset(height) and every bar in bars { is_on_rail(bar) }
  proved require if alarm.is_quiet() { are_held(joints, tick.moves, tick.done, is_careful) }
  proved require are_wound(windings, tick.from, tick.to, tick.moves, tick.done)
  claim if alarm.is_quiet() { are_held(joints, tick.moves, tick.done + 1, is_careful) }
  claim are_wound(windings, tick.from, tick.to, tick.moves, tick.done + 1)

  match move {
    :brace(from_row, to_row, bone) => {
      (from, to) = (load(joints, from_row), load(joints, to_row))
      (new_from, new_to) = if is_careful {
        rows.braced_carefully(from, to, bone)
      } else {
        rows.braced(from, to, bone, edit alarm)
      }

      prove if alarm.is_quiet() {
        is_held(new_from, tick.moves, tick.done + 1, from_row, is_careful)
          and is_held(new_to, tick.moves, tick.done + 1, to_row, is_careful)
      }

      store(edit joints, from_row, new_from)
      store(edit joints, to_row, new_to)
    }
    :fall(row, other) => {
      var joint = load(joints, row)
      previous = load(joints, other)
      if joint.is_under_floor() {
        joint = rows.grounded(joint, previous, proof_only(alarm))
        store(edit joints, row, joint)
      }

      store(edit joints, other, coasted(joint, previous, is_careful, edit alarm))
    }
    :pull(row, winch, step, offset) => {
      joint = load(joints, row)
      hook = hook_on(bars[step], offset, height)
      edit winding = windings[winch]
      winding.wind(
        proof_only(tick.from[winch + 1]),
        proof_only(tick.to[winch + 1]),
        proof_only(step),
      )
      pulled = if is_careful {
        rows.pulled_carefully(joint, hook, winding)
      } else {
        rows.pulled(joint, hook, winding, edit alarm)
      }

      prove if alarm.is_quiet() { is_held(pulled, tick.moves, tick.done + 1, row, is_careful) }
      store(edit joints, row, pulled)
    }
  }
}

// Makes the next move for the rider.
inline fn ride(
  edit spots: [Spot],
  tethers: [Tether],
  move: Move,
  edit alarm: Int,
  moves: ProofOnly<List<Move>>,
  done: ProofOnly<Int>,
) {
  proved require is_next(move, moves, done) and is_riding(spots, alarm, moves, done)
  proved require if move is :brace(_, _, bone) { bone.bits == rows.excess_bits }
  claim is_riding(spots, alarm, moves, done + 1)

  match move {
    :brace(from, to, bone) => rider.brace(edit spots, from, to, bone, edit alarm)
    :fall(row, other) => rider.fall(edit spots, row, other, edit alarm)
    :pull(row, winch, step, _) =>
      rider.pull(edit spots, row, tethers[Int(winch) * steps_per_tick + step], edit alarm)
  }
}

inline fn hook_on(bar: Row, offset: Offset, height: i32) -> Joint {
  proved require is_on_rail(bar) and is_offset(height)
  claim every lane in 0..lanes { result.x[lane] == bar[lane] + 2 * offset }
  claim result.is_within(rows.reach)

  Joint { x: row_of(lane => bar[lane] +% 2 * offset), y: row_of(_ => height) }
}

inline fn coasted(joint: Joint, previous: Joint, is_careful: Bool, edit alarm: Alarm) -> Joint {
  proved require if alarm.is_quiet() { joint.is_stored() and previous.is_stored() }
  claim if alarm.is_quiet() {
    (old alarm).is_quiet()
      and result.is_stored()
      and (is_careful or result.is_within(rows.coasting_reach))
  }

  if is_careful {
    rows.coasted_carefully(joint, previous)
  } else {
    rows.coasted(joint, previous, edit alarm)
  }
}

// A row at a time, since a whole Joint would be copied by way of the stack.
inline fn load(joints: [Joint], row: Size) -> Joint {
  claim row < joints.size and result == joints[row]

  Joint { x: row_of(lane => joints[row].x[lane]), y: row_of(lane => joints[row].y[lane]) }
}

inline fn store(edit joints: [Joint], row: Size, joint: Joint) {
  claim row < joints.size and joints == (old joints).with_item_at(row, joint)

  joints[row].x = joint.x
  joints[row].y = joint.y
}
