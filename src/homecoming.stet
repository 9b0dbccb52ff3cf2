// Says when a clip is at home and when it ends. watches.stet has the code that's proved to keep to
// this.
import ./commands { Commands }
import ./figure { Figure }
import ./forces { squared_span }
import ./motion

// These are only for claims. The code has numbers of its own, so that one slip can't change both.
const resting_ticks = 50    // how long a clip has to have been at home when it ends
const staying_ticks = 300   // how long it would then stay there, with the motors still
const allowed_ticks = 3000  // how long it has to manage that, from its earliest end

// A clip is at home when every motor is on its step of tick 0, and every joint is within the
// figure's `home` distance of its place then.
pub spec fn is_at_home(commands: Commands, tick: Int) -> Bool {
  shape = commands.stage.show.figure
  (every motor in 0..shape.winches.size + 1 { not is_motor_astray(commands, tick, motor) })
    and every joint in 0..shape.joints.size { not is_joint_astray(commands, tick, joint) }
}

pub spec fn is_motor_astray(commands: Commands, tick: Int, motor: Int) -> Bool {
  positions = commands.tracks.get(motor)?.positions else return false
  positions.get(tick) != positions[0]
}

pub spec fn is_joint_astray(commands: Commands, tick: Int, joint: Int) -> Bool {
  place = commands.motion_at(tick).joints.get(joint) else return false
  limit = commands.stage.show.figure.home_limit
  squared_span(place, commands.motion_at(0).joints[joint]) > limit * limit
}

spec fn has_rested(commands: Commands, last: Int) -> Bool {
  first = last + 1 - resting_ticks
  first >= 0 and every tick in first..last + 1 { is_at_home(commands, tick) }
}

// Whether a joint would be astray this many ticks after `last`, if the motors were still.
pub spec fn would_stray(commands: Commands, last: Int, ticks: Int, joint: Int) -> Bool {
  shape = commands.stage.show.figure
  later = motion.after_waiting(shape, commands.positions_at(last), commands.motion_at(last), ticks)
  place = later.joints.get(joint) else return false
  squared_span(place, commands.motion_at(0).joints[joint]) > shape.home_limit * shape.home_limit
}

pub spec fn would_stay(commands: Commands, last: Int) -> Bool {
  every ticks in 1..staying_ticks + 1 {
    every joint in 0..commands.stage.show.figure.joints.size {
      not would_stray(commands, last, ticks, joint)
    }
  }
}

pub spec fn may_end(commands: Commands, last: Int) -> Bool {
  has_rested(commands, last) and would_stay(commands, last)
}

// Whether a clip has rested at home as it ends, and would stay there. A show doesn't have to be.
pub spec fn gets_home(commands: Commands) -> Bool {
  commands.stage.earliest_end is none or may_end(commands, commands.last_tick)
}

// Whether a clip ends at the first tick that it may, or else has had all of its time. A show
// ends with its script.
pub spec fn ends_on_time(commands: Commands) -> Bool {
  last = commands.last_tick
  earliest = commands.stage.earliest_end else return last == commands.stage.show.script.last_tick
  earliest <= last <= earliest + allowed_ticks
    and (may_end(commands, last) or last == earliest + allowed_ticks)
    and every tick in earliest..last { not may_end(commands, tick) }
}

// Something that keeps a clip from being at home. Each number is an index of the figure's motors or
// of its joints.
pub type Stray = motor(Size) | joint(Size)

pub fn Stray.describe(self, shape: Figure) -> Text {
  match self {
    :motor(index) => shape.describe_motor(index)
    :joint(index) => "joint {shape.joints[index].name}"
  }
}

pub spec fn Stray.is_astray(self, commands: Commands, tick: Int) -> Bool {
  match self {
    :motor(index) => is_motor_astray(commands, tick, index)
    :joint(index) => is_joint_astray(commands, tick, index)
  }
}

// Whether it keeps a clip from getting home: it's astray when it should be resting, or it's a joint
// that wouldn't stay.
pub spec fn Stray.is_to_blame(self, commands: Commands) -> Bool {
  last = commands.last_tick
  (any tick in last + 1 - resting_ticks..last + 1 { @is_astray(commands, tick) })
    or (self is :joint(joint)
      and any ticks in 1..staying_ticks + 1 { would_stray(commands, last, ticks, joint) })
}
