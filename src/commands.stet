// The steps that the motors take in a show. Whatever is measured or written out comes from these.
import ./motor { Track }
import ./performance { Page, page_ticks }
import ./trials { Stage }
import ./units { ticks_per_second }

pub type Commands { pub readonly stage: read Stage, pub readonly tracks: List<Track> }
  // There's a track for each of the figure's motors, with a position for each tick.
  claim @tracks.size == @stage.show.figure.winches.size + 1
  claim every motor, track in @tracks {
    track.motor == @stage.show.figure.motor(motor)
      and track.positions.size == @stage.show.script.last_tick + 1
  }

// The commands that come as near to a plan as the motors can.
pub fn Commands.new(stage: Stage, pages: [Page]) -> Commands {
  from stage

  claim result.stage == stage

  show = stage.show
  (ticks, end) = (page_ticks(show), show.script.last_tick + 1)
  var tracks = show.figure.motors().map(motor => Track(motor, end - 1)), first = 0
  while first < end {
    invariant tracks.size == show.figure.winches.size + 1 and 0 <= first <= end
    invariant every motor, track in tracks {
      track.motor == show.figure.motor(motor) and track.positions.size == max(first, 1)
    }

    page = pages[first / ticks].plan.unpacked()
    first = min(first + ticks, end)
    page.command(edit tracks, first)
  }

  Commands { stage, tracks }
}

// A driver that counts a motor's steps from its home stays inside the range that the figure gives
// that motor, and is never asked for more than its speed.
pub proof fn no_motor_is_overdriven(commands: Commands, motor: Size, tick: Size) {
  require motor <= commands.stage.show.figure.winches.size
  require tick <= commands.stage.show.script.last_tick

  spec rated = commands.stage.show.figure.motor(motor)
  spec track = commands.tracks[motor]
  spec speed = track.steps_at(tick) * rated.rating.step * ticks_per_second
  spec position = (rated.home + track.steps_by(tick)) * rated.rating.step
  claim -rated.rating.speed <= speed <= rated.rating.speed
  claim rated.rating.low <= position <= rated.rating.high
}
