// Turns poses into a first guess at the commands, by geometry alone. The guess knows nothing of
// swing or slack, which are left to rehearsals.
import leb128
import parallel
import ./figure { Figure }
import ./forces
import ./motor { Track }
import ./puppets
import ./script { Script, Strike }
import ./units { Point }

// Enough passes for a posed joint to drag a long chain of bones after it.
const posing_passes = 200

// A figure and its script. `stances` has a place for every joint, for each of the script's strikes.
pub type Show {
  pub readonly figure: Figure,
  pub readonly script: Script,
  stances: List<List<Point>>,
}

pub fn Show.new(take shape: Figure, take script: Script) -> Show {
  stances = parallel.map(script.strikes, strike => stance(shape, strike))
  Show { figure: shape, script, stances }
}

// Completes a pose. The joints that it leaves out stay as they're drawn, apart from the strike's
// shift, unless a bone moves them. The posed joints travel to their marks over the first half of
// the passes, since a jump could turn a bone inside out.
fn stance(shape: Figure, strike: Strike) -> List<Point> {
  rods = shape.bones.map(bone => puppets.rod_for(shape, bone))
  var places = shape.joints.map(joint => strike.shift.apply(joint.place))
  start = places
  for pass in 0..posing_passes {
    for index, bone in shape.bones {
      (places[bone.from], places[bone.to]) =
        forces.braced(places[bone.from], places[bone.to], rods[index])
    }

    for edit place in places { place = forces.grounded(place, place) }
    progress = eased(min(2 * pass, posing_passes), posing_passes)
    for mark in strike.marks {
      places[mark.joint] = blend(start[mark.joint], mark.place, progress)
    }
  }

  places
}

// The index of the strike that's held at this tick, or else of the next one, or else the number of
// strikes.
fn Show.coming_strike(self, tick: Size) -> Size {
  @script.strikes.partition_point(strike => strike.last < tick)
}

// The index of the strike that's held at this tick.
pub fn Show.held_strike(self, tick: Size) -> Size? {
  claim if result is some(index) { index < @script.strikes.size }
  claim every index, strike in @script.strikes {
    (result == index) == (strike.first <= tick <= strike.last)
  }

  coming = @coming_strike(tick)
  if (try @script.strikes.get(coming)).first <= tick { coming } else { none }
}

// Where the joints would ideally be at this tick, as they ease from each stance to the next.
pub fn Show.path(self, tick: Size) -> List<Point> {
  coming = @coming_strike(tick)
  if coming == @stances.size { return @stances[coming - 1] }

  arrival = @script.strikes[coming].first
  if tick >= arrival { return @stances[coming] }

  departure = if coming == 0 { 0 } else { @script.strikes[coming - 1].last }
  progress = eased(tick - departure, arrival - departure)
  List.filled_by(@figure.joints.size, joint => {
    from = if coming == 0 { @figure.joints[joint].place } else { @stances[coming - 1][joint] }
    blend(from, @stances[coming][joint], progress)
  })
}

// The unit of `eased`.
pub const whole = 1 << 16

// Rises from 0 to `whole` as `elapsed` goes from 0 to `duration`, and starts and stops gently.
pub fn eased(elapsed: Int, duration: Int) -> Int {
  require 0 <= elapsed <= duration, duration > 0

  part = elapsed * whole / duration
  part * part * (3 * whole - 2 * part) / (whole * whole)
}

fn blend(from: Point, to: Point, progress: Int) -> Point {
  Point {
    x: i32(from.x + (Int(to.x) - from.x) * progress / whole),
    y: i32(from.y + (Int(to.y) - from.y) * progress / whole),
  }
}

// The position that's wished of each motor at each tick from `first`, in grains. A wish may be more
// than its motor can do. `wishes` is flat, with all of a tick's motors together.
pub data Plan { motors: Size, first: Size = 0, wishes: List<i32> }

pub fn Plan.wish(self, tick: Size, motor: Size) -> edit i32 {
  @wishes[(tick - @first) * @motors + motor]
}

// The tick after its last.
pub fn Plan.end(self) -> Size { @first + @wishes.size / @motors }

// Removes the ticks before `end`, and returns them.
pub fn Plan.tear_off(edit self, end: Size) -> Plan {
  size = (end - @first) * @motors
  front = Plan { motors: @motors, first: @first, wishes: copy @wishes[..size] }
  @wishes.remove_range(0, size)
  @first = end
  front
}

// A Plan in about half the bytes. Wishes change smoothly, so each is stored as its difference from
// the parabola through the three before it.
pub type PackedPlan { motors: Size, first: Size, ticks: Size, bytes: List<u8> }

pub fn Plan.packed(self) -> PackedPlan {
  var bytes = List<u8>()
  bytes.reserve(3 * @wishes.size)
  for motor in 0..@motors {
    var last = 0, speed = 0, acceleration = 0
    for at in motor..@wishes.size by @motors {
      jerk = @wishes[at] - (last + speed + acceleration)
      leb128.put_zigzag(edit bytes, jerk)
      acceleration += jerk
      speed += acceleration
      last += speed
    }
  }

  // A copy has no spare room.
  PackedPlan { motors: @motors, first: @first, ticks: @end() - @first, bytes: copy bytes[..] }
}

pub fn PackedPlan.unpacked(self) -> Plan {
  var wishes = List.filled(@ticks * @motors, i32(0)), cursor = 0
  for motor in 0..@motors {
    var last = 0, speed = 0, acceleration = 0
    for at in motor..wishes.size by @motors {
      acceleration += leb128.from_zigzag(
        leb128.read(@bytes, edit cursor) else panic("it was packed")
      )
      speed += acceleration
      last += speed
      wishes[at] = i32(last)
    }
  }

  Plan { motors: @motors, first: @first, wishes }
}

// Keeps the bar over the path's center of mass, and each string just long enough to reach its
// joint. It covers the ticks from `first` and before `end`, or as many as the show has.
pub fn first_plan(show: Show, first: Size = 0, end: Int = Int.max_value()) -> Plan {
  shape = show.figure
  rail = shape.bar.motor.rating
  total_mass = shape.joints.sum(joint => Int(joint.mass))
  last = min(end - 1, show.script.last_tick)
  var wishes = List<i32>()
  wishes.reserve((last + 1 - first) * (1 + shape.winches.size))
  for tick in first..=last {
    path = show.path(tick)
    var moment = 0
    for index, joint in shape.joints { moment += (Int(path[index].x) - joint.place.x) * joint.mass }
    bar = i32((moment / total_mass).clamp(rail.low, rail.high))
    wishes.push(bar)
    for winch in shape.winches {
      reach = shape.bar.hook_place(bar, winch.hook).distance(path[winch.joint])
      wishes.push(i32(reach.clamp(winch.motor.rating.low, winch.motor.rating.high)))
    }
  }

  Plan { motors: 1 + shape.winches.size, first, wishes }
}

// Takes each track up to the tick before `end`, as near to the plan as its motor can get.
pub fn Plan.command(self, edit tracks: [Track], end: Size) {
  claim every motor, track in tracks {
    track.motor == (old tracks)[motor].motor
      and track.positions.size == max((old tracks)[motor].positions.size, end)
  }

  for motor, edit track in tracks { @command_motor(motor, edit track, end) }
}

fn Plan.command_motor(self, motor: Size, edit track: Track, end: Size) {
  claim track.motor == old track.motor
    and track.positions.size == max(old track.positions.size, end)

  while track.positions.size < end { track.follow(@wish(track.positions.size, motor)) }
}
