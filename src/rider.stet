// Takes one more puppet through a tick beside a troupe. Its moves don't use the vector units, and
// are short enough to fit in the time that the troupe's spend waiting.
//
// Like those of rows.stet, they leave out the caps and raise an alarm instead, at the same limits.
// Nothing here wraps while it's quiet, and if it's raised, the puppet has a plain tick after all.
part proofs/rider

import ./forces { Gain, Gauge, Rod, gravity, steps_per_tick }
import ./puppets { Puppet, partway }
import ./rows { Bone, coasting_reach, excess_bits, is_near, is_within, reach }
import ./units { Offset, Point, wall }

// With this added, a place is from 0 to 2^29 unless it's over 2.68 m from the middle.
const origin = 1 << 28

pub data Spot { x: Int = 0, y: Int = 0 }

inline fn Spot.new(point: Point) -> Spot { Spot { x: point.x + origin, y: point.y + origin } }

inline fn Spot.point(self) -> Point { Point { x: i32(@x - origin), y: i32(@y - origin) } }

pub spec fn Spot.holds(self, point: Point) -> Bool {
  @x == point.x + origin and @y == point.y + origin
}

pub spec fn Spot.place(self) -> Point {
  Point { x: i32(max(min(@x - origin, wall), -wall)), y: i32(max(min(@y - origin, wall), -wall)) }
}

pub spec fn Spot.is_within(self, limit: Int) -> Bool {
  @holds(@place()) and is_within(@place(), limit)
}

spec fn has_within(spots: [Spot], row: Size, limit: Int) -> Bool {
  row >= spots.size or spots[row].is_within(limit)
}

// Bits from the 30th up raise the alarm.
pub spec fn is_quiet(alarm: Int) -> Bool { 0 <= alarm < 1 << 30 }

inline fn Spot.alarm(self) -> Int {
  claim if is_quiet(result) and -(1 << 40) <= min(@x, @y) and max(@x, @y) <= 1 << 40 {
    0 <= @x < 1 << 29 and 0 <= @y < 1 << 29
  }

  (@x | @y) <<% 1
}

// A string in one step, with the square of its length.
pub type Tether {
  hook: Spot = Spot {},
  square: Int = 0,
  gauge: Gauge = Gauge { shift: 0, gain: 0 },
  length: ProofOnly<Offset> = proof_only(0),
}
  claim @hook.is_within(reach) and @square == Int(@length) * @length

// `spots` are laid out as a troupe's joints are. `tethers` has each step of each string.
pub data Rider { spots: List<Spot>, tethers: List<Tether>, alarm: Int = 0 }

pub fn Rider.new(puppet: Puppet) -> Rider {
  Rider {
    spots: List.filled(2 * puppet.joints.size, Spot {}),
    tethers: List.filled(steps_per_tick * puppet.cords.size, Tether {}),
  }
}

// Starts a tick of the puppet's, as far as the first step's coasting.
pub inline fn Rider.mount(edit self, puppet: Puppet, goals: [Offset]) {
  require @spots.size == 2 * puppet.joints.size
  claim if is_quiet(@alarm) {
    every row, spot in @spots { is_mounted(spot, row) }
  }

  var bars = [0; steps_per_tick], alarm = 0
  for step in 0..steps_per_tick {
    invariant every done in 0..step { -reach / 2 <= bars[done] - origin <= reach / 2 }

    bars[step] = partway(puppet.motors[0], goals[0], step + 1) + origin
  }

  for index, cord in puppet.cords {
    (from, to) = (puppet.motors[index + 1], goals[index + 1])
    gauge = Gauge(max(from, to))
    edit tethers = @tethers[index * steps_per_tick..][..steps_per_tick]
    for step in 0..steps_per_tick {
      length = Int(partway(from, to, step + 1))
      hook = Spot { x: bars[step] + cord.hook, y: puppet.bar_height + origin }
      tethers[step] = Tether {
        hook,
        square: length * length,
        gauge,
        length: proof_only(i32(length)),
      }
    }
  }

  for index, joint in puppet.joints {
    invariant if is_quiet(alarm) {
      every row in 0..2 * index { is_mounted(@spots[row], row) }
    }

    next =
      Spot(forces.coasted(joint, forces.slowed(joint, puppet.previous[index], puppet.friction)))
    @spots[2 * index] = Spot(joint)
    @spots[2 * index + 1] = next
    alarm |= next.alarm()
  }

  @alarm = alarm
}

pub spec fn is_mounted(spot: Spot, row: Int) -> Bool {
  spot.is_within(if row % 2 == 1 { coasting_reach } else { wall })
}

inline fn part_of(gap: Int, fraction: Int) -> Int { (gap *% fraction +% (1 << 30)) >> 31 }

pub inline fn brace(edit spots: [Spot], from_row: Size, to_row: Size, bone: Bone, edit alarm: Int) {
  require from_row < spots.size, to_row < spots.size
  proved require bone.bits == excess_bits
  proved require if is_quiet(alarm) {
    has_within(spots, from_row, reach) and has_within(spots, to_row, reach)
  }

  spec starts = ((old spots)[from_row].place(), (old spots)[to_row].place())
  spec ends = forces.braced(starts.0, starts.1, bone.rod)
  claim if is_quiet(alarm) {
    is_quiet(old alarm)
      and spots
        == (old spots).with_item_at(from_row, Spot(ends.0)).with_item_at(to_row, Spot(ends.1))
      and is_near(ends.0, starts.0, bone.push())
      and is_near(ends.1, starts.1, bone.push())
  }

  (from, to, rod) = (spots[from_row], spots[to_row], bone.rod)
  (across, up) = (to.x -% from.x, to.y -% from.y)
  excess = (across *% across -% Int(rod.length) * rod.length +% up *% up) >> rod.shift
  proof quiet_or(alarm, excess +% (1 << excess_bits))
  alarm |= excess +% (1 << excess_bits)
  from_part = (excess *% Int(rod.from_gain)) >> 30
  to_part = (excess *% Int(rod.to_gain)) >> 30
  prove if is_quiet(alarm) {
    Spot { x: from.x +% part_of(across, from_part), y: from.y +% part_of(up, from_part) }.holds(
      ends.0
    )
      and Spot { x: to.x -% part_of(across, to_part), y: to.y -% part_of(up, to_part) }.holds(
        ends.1
      )
      and is_near(ends.0, starts.0, bone.push())
      and is_near(ends.1, starts.1, bone.push())
  } by {
    prove across == starts.1.x - starts.0.x and up == starts.1.y - starts.0.y
    a_span_is_exact(across, up, Int(rod.length) * rod.length)
    prove -(1 << excess_bits) <= excess < 1 << excess_bits
    a_part_is_exact(up, excess, rod.from_gain)
    rows.a_quiet_bone_meets_no_cap(starts.0, starts.1, bone, excess)
  }

  spots[from_row].x = from.x +% part_of(across, from_part)
  spots[from_row].y = from.y +% part_of(up, from_part)
  spots[to_row].x = to.x -% part_of(across, to_part)
  spots[to_row].y = to.y -% part_of(up, to_part)
}

pub inline fn pull(edit spots: [Spot], row: Size, tether: Tether, edit alarm: Int) {
  require row < spots.size
  proved require if is_quiet(alarm) { has_within(spots, row, reach) }

  spec start = (old spots)[row].place()
  spec end = forces.pulled(start, tether.hook.place(), tether.length, tether.gauge)
  claim if is_quiet(alarm) {
    is_quiet(old alarm)
      and spots == (old spots).with_item_at(row, Spot(end))
      and is_within(end, reach)
  }

  joint = spots[row]
  (across, up) = (tether.hook.x -% joint.x, tether.hook.y -% joint.y)
  excess = max((across *% across -% tether.square +% up *% up) >> tether.gauge.shift, 0)
  proof quiet_or(alarm, excess)
  alarm |= excess
  tension = (excess *% Int(tether.gauge.gain)) >> 30
  prove if is_quiet(alarm) {
    Spot { x: joint.x +% part_of(across, tension), y: joint.y +% part_of(up, tension) }.holds(end)
  } by {
    prove across == tether.hook.place().x - start.x and up == tether.hook.place().y - start.y
    a_span_is_exact(across, up, tether.square)
    a_part_is_exact(across, excess, tether.gauge.gain)
    a_part_is_exact(up, excess, tether.gauge.gain)
    prove end.x == start.x + part_in(across, tension) and end.y == start.y + part_in(up, tension)
  }

  spots[row].x = joint.x +% part_of(across, tension)
  spots[row].y = joint.y +% part_of(up, tension)
}

pub inline fn fall(edit spots: [Spot], row: Size, other: Size, edit alarm: Int) {
  require row < spots.size, other < spots.size
  proved require if is_quiet(alarm) {
    has_within(spots, row, wall) and has_within(spots, other, wall)
  }

  spec before = (old spots)[other].place()
  spec landed = forces.grounded((old spots)[row].place(), before)
  spec end = forces.coasted(landed, before)
  claim if is_quiet(alarm) {
    is_quiet(old alarm)
      and spots == (old spots).with_item_at(row, Spot(landed)).with_item_at(other, Spot(end))
      and is_within(end, coasting_reach)
  }

  var joint = spots[row]
  previous = spots[other]
  if joint.y < origin {
    grip = (origin -% joint.y) >> 1
    joint = Spot { x: joint.x -% min(max(joint.x -% previous.x, -grip), grip), y: origin }
    spots[row] = joint
  }

  next = Spot {
    x: joint.x +% (joint.x -% previous.x),
    y: joint.y +% (joint.y -% previous.y) -% Int(gravity),
  }

  alarm |= next.alarm()
  spots[other].x = next.x
  spots[other].y = next.y
}

// Ends the tick, and gives the puppet its outcome.
pub inline fn Rider.dismount(self, edit puppet: Puppet, goals: [Offset]) {
  if @alarm >> 30 != 0 {
    puppet.tick(goals)
  } else {
    puppet.pose(
      joint => {
        previous = @spots[2 * joint + 1].point()
        (forces.grounded(@spots[2 * joint].point(), previous), previous)
      },
      motor => goals[motor],
    )
  }
}
