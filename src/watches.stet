// Follows a clip a tick at a time to find where it ends, and judges its commands by the rule in
// homecoming.stet.
part proofs/watches

import ./commands { Checkpoint, Commands }
import ./forces { squared_span }
import ./homecoming { Stray, is_at_home, is_joint_astray, is_motor_astray, would_stay, would_stray }
import ./motion
import ./puppets { Puppet }
import ./scenes { are_cuts }
import ./stages { Stage }
import ./units { Point, ticks_per_second }

// A clip ends once it's been at home for `resting_ticks` running, and would stay there for
// `staying_ticks` more with the motors still.
const resting_ticks = 50
const staying_ticks = 3 * ticks_per_second

// It has this long to reach such a tick, from its earliest end.
const allowed_ticks = 30 * ticks_per_second

fn earliest_end(stage: Stage) -> Size {
  claim stage.earliest_end == result

  stage.earliest_end else panic("only a clip is watched")
}

// The tick when a clip's time to get home runs out.
pub fn latest_end(stage: Stage) -> Int { earliest_end(stage) + allowed_ticks }

// The farthest joint from home, if that's too far.
fn find_far_joint(stage: Stage, puppet: Puppet) -> Size? {
  claim match result {
    none => every joint in 0..puppet.joints.size { not is_far(stage, puppet.joints, joint) }
    some(joint) => is_far(stage, puppet.joints, joint)
  }

  limit = stage.show.figure.home_limit
  var found: Size? = none, farthest = limit * limit
  for index, place in puppet.joints {
    invariant if found is some(joint) {
      farthest >= limit * limit and is_far(stage, puppet.joints, joint)
    } else {
      farthest == limit * limit
        and every done in 0..index { not is_far(stage, puppet.joints, done) }
    }

    squared = place.squared_distance(stage.puppet.joints[index])
    if squared > farthest { (found, farthest) = (index, squared) }
  }

  found
}

// The first motor that's off its step, or else the farthest joint if that's too far.
fn find_stray(stage: Stage, puppet: Puppet) -> Stray? {
  claim match result {
    none => every joint in 0..puppet.joints.size { not is_far(stage, puppet.joints, joint) }
    some(:motor(index)) =>
      index < puppet.motors.size and puppet.motors.get(index) != stage.puppet.motors.get(index)
    some(:joint(index)) => is_far(stage, puppet.joints, index)
  }

  claim if result is none {
    every motor, grains in puppet.motors { stage.puppet.motors.get(motor) == grains }
  }

  for index, grains in puppet.motors {
    if grains != stage.puppet.motors[index] { return :motor(index) }
  }

  :joint(try find_far_joint(stage, puppet))
}

// What a puppet that's at home would do in the next `staying_ticks`, if its motors were still.
type Outlook = unknown | stays | leaves(ticks: Size, joint: Size)

fn look_ahead(stage: Stage, puppet: Puppet) -> Outlook {
  claim match result {
    :unknown => false
    :stays => every ticks in 1..staying_ticks + 1 {
      every joint in 0..puppet.joints.size { not would_be_far(stage, puppet, ticks, joint) }
    }
    :leaves(ticks, joint) =>
      1 <= ticks <= staying_ticks and would_be_far(stage, puppet, ticks, joint)
  }

  var ahead = copy puppet
  for ticks in 1..staying_ticks + 1 {
    invariant ahead.shape == puppet.shape and ahead.motors == puppet.motors
    invariant ahead.motion()
      == motion.after_waiting(puppet.shape, puppet.motors, puppet.motion(), ticks - 1)

    ahead.tick(puppet.motors)
    if find_far_joint(stage, ahead) is some(joint) { return :leaves(ticks, joint) }
  }

  :stays
}

// Follows a clip a tick at a time. `stray` is from the latest tick that had one.
pub type Watch { ticks_at_home: Size = 0, stray: Stray? = none, outlook: Outlook = :unknown }

pub fn Watch.new() -> Watch { Watch {} }

pub fn Watch.add(edit self, stage: Stage, tick: Size, puppet: Puppet) {
  if find_stray(stage, puppet) is some(stray) {
    self = Watch { stray }
    return
  }

  @ticks_at_home += 1
  if @outlook is :leaves(ticks, joint) {
    // The motors have been still, so the puppet is doing just what was foreseen.
    @outlook = :leaves(ticks - 1, joint)
  } else if @ticks_at_home >= resting_ticks and tick >= earliest_end(stage) {
    @outlook = look_ahead(stage, puppet)
  }
}

fn Watch.add_played(edit self, commands: Commands, start: Size, tick: Size, puppet: Puppet) {
  proved require start < tick <= commands.last_tick and commands.lead_to(puppet, tick)
  proved require @covers(commands, start, tick - 1)
  proved require @foresees(commands, tick - 1)
  claim @covers(commands, start, tick) and @foresees(commands, tick)

  proof a_watch_sees_the_commands(commands, tick, puppet)
  proof an_outlook_draws_nearer(self, commands, start, tick)
  @add(commands.stage, tick, puppet)
}

pub fn Watch.is_home_to_stay(self) -> Bool { @outlook is :stays }

// Whether the clip ends at this tick, which is the latest that was added.
pub fn Watch.is_at_end(self, stage: Stage, tick: Size) -> Bool {
  @is_home_to_stay() or tick >= latest_end(stage)
}

// The latest place to start a Watch, for it to see all of the ticks that count.
pub fn watch_from(commands: Commands, checkpoints: [Checkpoint]) -> Checkpoint {
  earliest = earliest_end(commands.stage)
  checkpoints.last_where(found => found.tick + resting_ticks <= earliest) else commands.start()
}

// Returns what kept a clip from getting home, or none if it did.
pub fn judge(commands: Commands, cuts: [Checkpoint]) -> Stray? {
  proved require are_cuts(commands, cuts, commands.last_tick)
  claim (result is none) == homecoming.gets_home(commands)
  claim if result is some(stray) { stray.is_to_blame(commands) }

  // This is checked on every call, since the way home is found by code that isn't proved.
  claim commands.stage.earliest_end is none or homecoming.ends_on_time(commands)

  earliest = try commands.stage.earliest_end
  start = watch_from(commands, cuts)
  var puppet = commands.puppet_at(start), watch = Watch(), tick = start.tick
  while not watch.is_at_end(commands.stage, tick) {
    invariant start.tick <= tick <= min(commands.last_tick, earliest + allowed_ticks)

    // The watch has seen the true puppet, and there was no earlier tick for the clip to end at.
    invariant commands.lead_to(puppet, tick) and watch.covers(commands, start.tick, tick)
    invariant watch.foresees(commands, tick)
    invariant every done in earliest..tick { not homecoming.may_end(commands, done) }

    if tick == commands.last_tick { panic("a way home stops before its clip ends") }
    tick += 1
    commands.play(edit puppet, tick)
    watch.add_played(commands, start.tick, tick, puppet)
  }

  if tick != commands.last_tick { panic("a way home goes on after its clip ends") }
  match watch.outlook {
    :unknown => watch.stray
    :stays => none
    :leaves(_, joint) => :joint(joint)
  }
}
