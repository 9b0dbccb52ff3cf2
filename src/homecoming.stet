// Says when a clip is at home and when it ends, and judges a clip's commands by that.
import ./commands { Checkpoint, Commands }
import ./figure { Figure }
import ./forces { squared_span }
import ./motion
import ./puppets { Puppet }
import ./scenes { are_cuts }
import ./stages { Stage }
import ./units { Point, ticks_per_second }

// A clip ends once it's been at home for `resting_ticks` running, and would stay there for
// `staying_ticks` more with the motors still.
const resting_ticks = 50
const staying_ticks = 3 * ticks_per_second

// It has this long to reach such a tick, from its earliest end.
pub const allowed_ticks = 30 * ticks_per_second

// Something that keeps a clip from being at home. Each number is an index of the figure's motors or
// of its joints.
pub type Stray = motor(Size) | joint(Size)

pub fn Stray.describe(self, shape: Figure) -> Text {
  match self {
    :motor(index) => shape.describe_motor(index)
    :joint(index) => "joint {shape.joints[index].name}"
  }
}

spec fn is_motor_astray(commands: Commands, tick: Int, motor: Int) -> Bool {
  positions = commands.tracks.get(motor)?.positions else return false
  positions.get(tick) != positions[0]
}

spec fn is_joint_astray(commands: Commands, tick: Int, joint: Int) -> Bool {
  place = commands.motion_at(tick).joints.get(joint) else return false
  limit = commands.stage.show.figure.home_limit
  squared_span(place, commands.motion_at(0).joints[joint]) > limit * limit
}

spec fn Stray.is_astray(self, commands: Commands, tick: Int) -> Bool {
  match self {
    :motor(index) => is_motor_astray(commands, tick, index)
    :joint(index) => is_joint_astray(commands, tick, index)
  }
}

spec fn is_at_home(commands: Commands, tick: Int) -> Bool {
  shape = commands.stage.show.figure
  (every motor in 0..shape.winches.size + 1 { not is_motor_astray(commands, tick, motor) })
    and every joint in 0..shape.joints.size { not is_joint_astray(commands, tick, joint) }
}

spec fn has_rested(commands: Commands, last: Int) -> Bool {
  last >= 49 and every tick in last - 49..last + 1 { is_at_home(commands, tick) }
}

// Whether a joint would be astray this many ticks after `last`, if the motors were still.
spec fn would_stray(commands: Commands, last: Int, ticks: Int, joint: Int) -> Bool {
  shape = commands.stage.show.figure
  later = motion.after_waiting(shape, commands.positions_at(last), commands.motion_at(last), ticks)
  place = later.joints.get(joint) else return false
  squared_span(place, commands.motion_at(0).joints[joint]) > shape.home_limit * shape.home_limit
}

spec fn would_stay(commands: Commands, last: Int) -> Bool {
  every ticks in 1..301 {
    every joint in 0..commands.stage.show.figure.joints.size {
      not would_stray(commands, last, ticks, joint)
    }
  }
}

spec fn may_end(commands: Commands, last: Int) -> Bool {
  has_rested(commands, last) and would_stay(commands, last)
}

// Whether a clip is at home for its last 50 ticks, and would stay there. A show doesn't have to be.
pub spec fn gets_home(commands: Commands) -> Bool {
  commands.stage.earliest_end is none or may_end(commands, commands.last_tick)
}

// Whether a clip ends at the first tick that it may, or else has had all of its 30 seconds. A show
// ends with its script.
pub spec fn ends_on_time(commands: Commands) -> Bool {
  last = commands.last_tick
  earliest = commands.stage.earliest_end else return last == commands.stage.show.script.last_tick
  earliest <= last <= earliest + 3000
    and (may_end(commands, last) or last == earliest + 3000)
    and every tick in earliest..last { not may_end(commands, tick) }
}

spec fn is_far(stage: Stage, places: [Point], joint: Int) -> Bool {
  place = places.get(joint) else return false
  home = stage.puppet.joints.get(joint) else return false
  squared_span(place, home) > stage.show.figure.home_limit * stage.show.figure.home_limit
}

// The farthest joint from home, if that's too far.
fn find_far_joint(stage: Stage, puppet: Puppet) -> Size? {
  claim match result {
    none => every joint in 0..puppet.joints.size { not is_far(stage, puppet.joints, joint) }
    some(joint) => is_far(stage, puppet.joints, joint)
  }

  limit = stage.show.figure.home_limit
  var found: Size? = none, farthest = limit * limit
  for index, place in puppet.joints {
    invariant if found is some(joint) {
      farthest >= limit * limit and is_far(stage, puppet.joints, joint)
    } else {
      farthest == limit * limit
        and every done in 0..index { not is_far(stage, puppet.joints, done) }
    }

    squared = place.squared_distance(stage.puppet.joints[index])
    if squared > farthest { (found, farthest) = (index, squared) }
  }

  found
}

// The first motor that's off its step, or else the farthest joint if that's too far.
fn find_stray(stage: Stage, puppet: Puppet) -> Stray? {
  claim match result {
    none => every joint in 0..puppet.joints.size { not is_far(stage, puppet.joints, joint) }
    some(:motor(index)) =>
      index < puppet.motors.size and puppet.motors.get(index) != stage.puppet.motors.get(index)
    some(:joint(index)) => is_far(stage, puppet.joints, index)
  }

  claim if result is none {
    every motor, grains in puppet.motors { stage.puppet.motors.get(motor) == grains }
  }

  for index, grains in puppet.motors {
    if grains != stage.puppet.motors[index] { return :motor(index) }
  }

  :joint(try find_far_joint(stage, puppet))
}

// What a puppet that's at home would do in the next `staying_ticks`, if its motors were still.
type Outlook = unknown | stays | leaves(ticks: Size, joint: Size)

spec fn would_be_far(stage: Stage, puppet: Puppet, ticks: Int, joint: Int) -> Bool {
  later = motion.after_waiting(puppet.shape, puppet.motors, puppet.motion(), ticks)
  is_far(stage, later.joints, joint)
}

fn look_ahead(stage: Stage, puppet: Puppet) -> Outlook {
  claim match result {
    :unknown => false
    :stays => every ticks in 1..301 {
      every joint in 0..puppet.joints.size { not would_be_far(stage, puppet, ticks, joint) }
    }
    :leaves(ticks, joint) => 1 <= ticks <= 300 and would_be_far(stage, puppet, ticks, joint)
  }

  var ahead = copy puppet
  for ticks in 1..staying_ticks + 1 {
    invariant ahead.shape == puppet.shape and ahead.motors == puppet.motors
    invariant ahead.motion()
      == motion.after_waiting(puppet.shape, puppet.motors, puppet.motion(), ticks - 1)

    ahead.tick(puppet.motors)
    if find_far_joint(stage, ahead) is some(joint) { return :leaves(ticks, joint) }
  }

  :stays
}

// Follows a clip a tick at a time. `stray` is from the latest tick that had one.
pub type Watch { ticks_at_home: Size = 0, stray: Stray? = none, outlook: Outlook = :unknown }

pub fn Watch.new() -> Watch { Watch {} }

pub fn Watch.add(edit self, stage: Stage, earliest_end: Size, tick: Size, puppet: Puppet) {
  if find_stray(stage, puppet) is some(stray) {
    self = Watch { stray }
    return
  }

  @ticks_at_home += 1
  if @outlook is :leaves(ticks, joint) {
    // The motors have been still, so the puppet is doing just what was foreseen.
    @outlook = :leaves(ticks - 1, joint)
  } else if @ticks_at_home >= resting_ticks and tick >= earliest_end {
    @outlook = look_ahead(stage, puppet)
  }
}

// Whether it has been given the ticks after `start` and up to `last`.
spec fn Watch.covers(self, commands: Commands, start: Int, last: Int) -> Bool {
  away = last - @ticks_at_home
  (every tick in away + 1..last + 1 { is_at_home(commands, tick) })
    and (away == start
      or (away > start
        and @stray is some(stray)
        and stray.is_astray(commands, away)
        and not is_at_home(commands, away)))
}

// Whether its outlook is true of the tick `last`, and is only unknown if the clip can't end there.
spec fn Watch.foresees(self, commands: Commands, earliest_end: Int, last: Int) -> Bool {
  is_due = @ticks_at_home >= 50 and last >= earliest_end
  match @outlook {
    :unknown => not is_due
    :stays => is_due and would_stay(commands, last)
    :leaves(ticks, joint) =>
      is_due and 1 <= ticks <= 300 and would_stray(commands, last, ticks, joint)
  }
}

fn Watch.add_played(
  edit self,
  commands: Commands,
  start: Size,
  earliest_end: Size,
  tick: Size,
  puppet: Puppet,
) {
  proved require start < tick <= commands.last_tick and commands.lead_to(puppet, tick)
  proved require @covers(commands, start, tick - 1)
  proved require @foresees(commands, earliest_end, tick - 1)
  claim @covers(commands, start, tick) and @foresees(commands, earliest_end, tick)

  prove every motor in 0..commands.tracks.size {
    is_motor_astray(commands, tick, motor)
      == (puppet.motors[motor] != commands.stage.puppet.motors[motor])
  }

  prove every joint in 0..puppet.joints.size {
    is_joint_astray(commands, tick, joint) == is_far(commands.stage, puppet.joints, joint)
  }

  prove every ticks in 1..301 {
    every joint: Size {
      would_stray(commands, tick, ticks, joint)
        == would_be_far(commands.stage, puppet, ticks, joint)
    }
  }

  if @outlook is :leaves(ticks, joint) {
    prove if is_at_home(commands, tick) {
      ticks > 1 and would_stray(commands, tick, ticks - 1, joint)
    } by {
      prove is_at_home(commands, tick - 1)
      prove commands.positions_at(tick) == commands.positions_at(tick - 1)
      motion.waiting_goes_on(
        commands.stage.show.figure,
        commands.positions_at(tick),
        commands.motion_at(tick - 1),
        ticks - 1,
      )
    }
  }

  @add(commands.stage, earliest_end, tick, puppet)
}

pub fn Watch.is_home_to_stay(self) -> Bool { @outlook is :stays }

// Whether the clip ends at this tick, which is the latest that was added.
pub fn Watch.is_at_end(self, tick: Size, earliest_end: Size) -> Bool {
  @is_home_to_stay() or tick >= earliest_end + allowed_ticks
}

// The latest place to start a Watch, for it to see all of the ticks that count.
pub fn watch_from(commands: Commands, checkpoints: [Checkpoint], earliest_end: Size) -> Checkpoint {
  checkpoints.last_where(found => found.tick + resting_ticks <= earliest_end) else commands.start()
}

// Returns what kept a clip from getting home, or none if it did.
pub fn judge(commands: Commands, cuts: [Checkpoint]) -> Stray? {
  proved require are_cuts(commands, cuts, commands.last_tick)
  claim (result is none) == gets_home(commands)
  claim if result is some(stray) {
    (any tick in commands.last_tick - 49..commands.last_tick + 1 {
      stray.is_astray(commands, tick)
    })
      or (stray is :joint(joint)
        and any ticks in 1..301 { would_stray(commands, commands.last_tick, ticks, joint) })
  }

  // This is checked on every call, since the way home is found by code that isn't proved.
  claim commands.stage.earliest_end is none or ends_on_time(commands)

  earliest_end = try commands.stage.earliest_end
  start = watch_from(commands, cuts, earliest_end)
  var puppet = commands.puppet_at(start), watch = Watch(), tick = start.tick
  while not watch.is_at_end(tick, earliest_end) {
    invariant start.tick <= tick <= min(commands.last_tick, earliest_end + allowed_ticks)

    // The watch has seen the true puppet, and there was no earlier tick for the clip to end at.
    invariant commands.lead_to(puppet, tick) and watch.covers(commands, start.tick, tick)
    invariant watch.foresees(commands, earliest_end, tick)
    invariant every done in earliest_end..tick { not may_end(commands, done) }

    if tick == commands.last_tick { panic("a way home stops before its clip ends") }
    tick += 1
    commands.play(edit puppet, tick)
    watch.add_played(commands, start.tick, earliest_end, tick, puppet)
  }

  if tick != commands.last_tick { panic("a way home goes on after its clip ends") }
  match watch.outlook {
    :unknown => watch.stray
    :stays => none
    :leaves(_, joint) => :joint(joint)
  }
}
