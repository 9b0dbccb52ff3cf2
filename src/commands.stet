// The steps that the motors take in a show. Whatever is measured or written out comes from these.
import ./motion { Motion, Sweep }
import ./motor { Track }
import ./performance { Page, page_ticks }
import ./plan { Plan }
import ./puppets { Puppet }
import ./stages { Stage }
import ./units { Offset, Point, ticks_per_second }

pub type Commands {
  pub readonly stage: read Stage,
  pub readonly tracks: List<Track>,
  pub readonly last_tick: Size,
}
  // There's a track for each of the figure's motors, with a position for each tick.
  claim @tracks.size == @stage.show.figure.winches.size + 1
  claim every motor, track in @tracks {
    track.motor == @stage.show.figure.motor(motor) and track.positions.size == @last_tick + 1
  }
  // They last for all of the script.
  claim @last_tick >= @stage.show.script.last_tick

// The commands that come as near to a plan as the motors can. `way_home` is a plan for the ticks
// after the script's last.
pub fn Commands.new(stage: Stage, pages: [Page], way_home: Plan? = none) -> Commands {
  from stage

  claim result.stage == stage
  claim if way_home is none { result.last_tick == stage.show.script.last_tick }

  show = stage.show
  (ticks, end) = (page_ticks(show), show.script.last_tick + 1)
  var tracks = show.figure.motors().map(motor => Track(motor, end - 1)), first = 0
  while first < end {
    invariant every motor, track in tracks {
      track.motor == show.figure.motor(motor) and track.positions.size == max(first, 1)
    }

    page = pages[first / ticks].plan.unpacked()
    first = min(first + ticks, end)
    page.command(edit tracks, first)
  }

  if way_home is some(way) { way.command(edit tracks, way.end()) }
  Commands { stage, tracks, last_tick: tracks[0].positions.size - 1 }
}

// A driver that counts a motor's steps from its home stays inside the range that the figure gives
// that motor, and is never asked for more than its speed.
pub proof fn no_motor_is_overdriven(commands: Commands, motor: Size, tick: Size) {
  require motor <= commands.stage.show.figure.winches.size
  require tick <= commands.last_tick

  spec rated = commands.stage.show.figure.motor(motor)
  spec track = commands.tracks[motor]
  spec speed = track.steps_at(tick) * rated.rating.step * ticks_per_second
  spec position = (rated.home + track.steps_by(tick)) * rated.rating.step
  claim -rated.rating.speed <= speed <= rated.rating.speed
  claim rated.rating.low <= position <= rated.rating.high
}

// Where a motor is at a tick, in grains.
pub spec fn position_at(track: Track, tick: Int) -> Offset {
  if not 0 <= tick < track.positions.size { return 0 }
  i32(track.positions[tick] * track.motor.rating.step)
}

pub spec fn Commands.positions_at(self, tick: Int) -> List<Offset> {
  @tracks.map(track => position_at(track, tick))
}

// What the commands have done to the figure by a tick. This is what the frames and the errors mean.
pub spec fn Commands.motion_at(self, tick: Int) -> Motion {
  decreases tick
  claim result.suits(@stage.show.figure)

  if tick <= 0 { return motion.settled(@stage.show.figure) }
  sweep = Sweep { from: @positions_at(tick - 1), to: @positions_at(tick) }
  motion.after_tick(@stage.show.figure, sweep, @motion_at(tick - 1))
}

// How much longer a winch's string is than the distance from its hook to its joint.
pub spec fn Commands.slack_at(self, tick: Int, index: Int) -> Int {
  shape = @stage.show.figure
  winch = shape.winches.get(index) else return 0
  positions = @positions_at(tick)
  hook = Point { x: i32(positions[0] + winch.hook), y: shape.bar.height }
  positions[index + 1] - hook.distance(@motion_at(tick).joints[winch.joint])
}

// Whether this is the puppet at a tick.
pub spec fn Commands.lead_to(self, puppet: Puppet, tick: Int) -> Bool {
  puppet.shape == @stage.show.figure
    and puppet.motors == @positions_at(tick)
    and puppet.motion() == @motion_at(tick)
}

// Takes a puppet from the tick before to this one.
pub fn Commands.play(self, edit puppet: Puppet, tick: Size) {
  require tick > 0
  claim if @lead_to(old puppet, tick - 1) { @lead_to(puppet, tick) }

  puppet.tick(@goals(tick))
}

fn Commands.goals(self, tick: Size) -> List<Offset> {
  claim result == @positions_at(tick)

  @tracks.map(track => track.grains(tick))
}

// Each joint's place and its previous one, at some tick.
pub data Checkpoint { tick: Size, joints: List<Point>, previous: List<Point> }

pub fn Checkpoint.new(tick: Size, puppet: Puppet) -> Checkpoint {
  Checkpoint { tick, joints: puppet.joints, previous: puppet.previous }
}

pub spec fn Commands.pass_through(self, checkpoint: Checkpoint) -> Bool {
  checkpoint.tick <= @last_tick
    and Motion { joints: checkpoint.joints, previous: checkpoint.previous }
      == @motion_at(checkpoint.tick)
}

pub fn Commands.start(self) -> Checkpoint {
  claim result.tick == 0 and @pass_through(result)

  Checkpoint(0, @stage.puppet)
}

pub fn Commands.puppet_at(self, checkpoint: Checkpoint) -> Puppet {
  claim if @pass_through(checkpoint) { @lead_to(result, checkpoint.tick) }

  @stage.puppet.placed(checkpoint.joints, checkpoint.previous, @goals(checkpoint.tick))
}
