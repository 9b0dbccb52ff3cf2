// Takes one more puppet through a tick beside a troupe. Its moves don't use the vector units, and
// are short enough to fit in the time that the troupe's spend waiting.
//
// Like those of rows.stet, they leave out the caps and raise an alarm instead, at the same limits.
// Nothing here wraps while it's quiet, and if it's raised, the puppet has a plain tick after all.
import ./forces { Gauge, Rod, gravity, steps_per_tick }
import ./puppets { Puppet, partway }
import ./rows { excess_bits }
import ./units { Offset, Point }

// With this added, a place is from 0 to 2^29 unless it's over 2.68 m from the middle.
const origin = 1 << 28

pub data Spot { x: Int = 0, y: Int = 0 }

inline fn Spot.new(point: Point) -> Spot { Spot { x: point.x + origin, y: point.y + origin } }

inline fn Spot.point(self) -> Point { Point { x: i32(@x - origin), y: i32(@y - origin) } }

// Bits from the 30th up raise the alarm.
inline fn Spot.alarm(self) -> Int { (@x | @y) <<% 1 }

// A string in one step, with the square of its length.
pub data Line { hook: Spot = Spot {}, square: Int = 0, gauge: Gauge = Gauge { shift: 0, gain: 0 } }

// `spots` are laid out as a troupe's joints are. `lines` has each step of each string.
pub data Rider { spots: List<Spot>, lines: List<Line> }

pub fn Rider.new(puppet: Puppet) -> Rider {
  Rider {
    spots: List.filled(2 * puppet.joints.size, Spot {}),
    lines: List.filled(steps_per_tick * puppet.cords.size, Line {}),
  }
}

// Starts a tick of the puppet's, as far as the first step's coasting, and returns the alarm.
pub inline fn Rider.mount(edit self, puppet: Puppet, goals: [Offset]) -> Int {
  var bars = [0; steps_per_tick], alarm = 0
  for step in 0..steps_per_tick {
    bars[step] = partway(puppet.motors[0], goals[0], step + 1) + origin
  }

  for index, cord in puppet.cords {
    (from, to) = (puppet.motors[index + 1], goals[index + 1])
    gauge = Gauge(max(from, to))
    edit lines = @lines[index * steps_per_tick..][..steps_per_tick]
    for step in 0..steps_per_tick {
      length = Int(partway(from, to, step + 1))
      hook = Spot { x: bars[step] + cord.hook, y: puppet.bar_height + origin }
      lines[step] = Line { hook, square: length * length, gauge }
    }
  }

  for index, joint in puppet.joints {
    next =
      Spot(forces.coasted(joint, forces.slowed(joint, puppet.previous[index], puppet.friction)))
    @spots[2 * index] = Spot(joint)
    @spots[2 * index + 1] = next
    alarm |= next.alarm()
  }

  alarm
}

inline fn part_of(gap: Int, fraction: Int) -> Int { (gap *% fraction +% (1 << 30)) >> 31 }

pub inline fn brace(edit spots: [Spot], from_row: Size, to_row: Size, rod: Rod, edit alarm: Int) {
  (from, to) = (spots[from_row], spots[to_row])
  (across, up) = (to.x -% from.x, to.y -% from.y)
  excess = (across *% across -% Int(rod.length) * rod.length +% up *% up) >> rod.shift
  alarm |= excess +% (1 << excess_bits)
  from_part = (excess *% Int(rod.from_gain)) >> 30
  to_part = (excess *% Int(rod.to_gain)) >> 30
  spots[from_row].x = from.x +% part_of(across, from_part)
  spots[from_row].y = from.y +% part_of(up, from_part)
  spots[to_row].x = to.x -% part_of(across, to_part)
  spots[to_row].y = to.y -% part_of(up, to_part)
}

pub inline fn pull(edit spots: [Spot], row: Size, line: Line, edit alarm: Int) {
  joint = spots[row]
  (across, up) = (line.hook.x -% joint.x, line.hook.y -% joint.y)
  excess = max((across *% across -% line.square +% up *% up) >> line.gauge.shift, 0)
  alarm |= excess
  tension = (excess *% Int(line.gauge.gain)) >> 30
  spots[row].x = joint.x +% part_of(across, tension)
  spots[row].y = joint.y +% part_of(up, tension)
}

pub inline fn fall(edit spots: [Spot], row: Size, other: Size, edit alarm: Int) {
  var joint = spots[row]
  previous = spots[other]
  if joint.y < origin {
    grip = (origin -% joint.y) >> 1
    joint = Spot { x: joint.x -% min(max(joint.x -% previous.x, -grip), grip), y: origin }
    spots[row] = joint
  }

  next = Spot {
    x: joint.x +% (joint.x -% previous.x),
    y: joint.y +% (joint.y -% previous.y) -% Int(gravity),
  }

  alarm |= next.alarm()
  spots[other].x = next.x
  spots[other].y = next.y
}

// Ends the tick, and gives the puppet its outcome.
pub inline fn Rider.dismount(self, edit puppet: Puppet, goals: [Offset], alarm: Int) {
  if alarm >> 30 != 0 {
    puppet.tick(goals)
  } else {
    puppet.pose(
      joint => {
        previous = @spots[2 * joint + 1].point()
        (forces.grounded(@spots[2 * joint].point(), previous), previous)
      },
      motor => goals[motor],
    )
  }
}
