// Acts out stretches of a show, each from a checkpoint, so that they can be acted side by side.
import parallel
import ./chorus { Chorus, Positions }
import ./commands { Checkpoint, Commands, position_at }
import ./measure { Miss, Misses, are_misses, are_places }
import ./motor { Track }
import ./rows { lanes }
import ./strains { Strain }
import ./units { Offset, Point }

// Each core acts out a scene in each lane of a chorus, and this many scenes are held at a time.
const scenes_at_once = 4 * lanes

// `places` has the joints at each tick after the start, but is empty where no pose is held.
// `strain` is the worst in those ticks.
pub data Scene { start: Checkpoint, places: List<List<Point>>, strain: Strain, end: Checkpoint }

// Whether the rest of it is true, as long as its start is.
pub spec fn Scene.follows(self, commands: Commands) -> Bool {
  @end.tick == @start.tick + @places.size
    and if commands.pass_through(@start) {
      commands.pass_through(@end)
        and @strain.is_worst(commands, @start.tick + 1, @end.tick + 1)
        and every index, places in @places { are_places(commands, @start.tick + 1 + index, places) }
    }
}

fn act(commands: Commands, start: Checkpoint, last: Size) -> Scene {
  require start.tick <= last <= commands.last_tick
  claim result.start == start and result.end.tick == last and result.follows(commands)

  var puppet = commands.puppet_at(start), places = List<List<Point>>(), strain = Strain {}
  for tick in start.tick + 1..last + 1 {
    invariant if commands.pass_through(start) {
      commands.lead_to(puppet, tick - 1)
        and strain.is_worst(commands, start.tick + 1, tick)
        and every index, done in places { are_places(commands, start.tick + 1 + index, done) }
    }

    commands.play(edit puppet, tick)
    places.push(if commands.stage.show.held_strike(tick) is none { [] } else { puppet.joints })
    strain.add(strains.at_tick(commands, tick, puppet.joints))
  }

  Scene { start, places, strain, end: Checkpoint(last, puppet) }
}

// Acts out the scene from each of these checkpoints to the tick of the next, each in its own lane.
fn act_together(commands: Commands, cuts: [Checkpoint]) -> List<Scene> {
  require 2 <= cuts.size <= lanes + 1
  require every index in 1..cuts.size {
    cuts[index - 1].tick <= cuts[index].tick <= commands.last_tick
  }

  claim every scene in result { scene.follows(commands) }

  starts = cuts[..cuts.size - 1]
  var players = chorus_at(commands, starts), motors = positions_after(commands, starts, 0)
  var scenes = starts.map(start => Scene { start, places: [], strain: Strain {}, end: start })
  var longest = 0
  for lane, start in starts {
    invariant every done in 0..lane { cuts[done + 1].tick - cuts[done].tick <= longest }

    longest = max(longest, cuts[lane + 1].tick - start.tick)
  }

  for elapsed in 0..longest {
    invariant every lane, scene in scenes {
      scene.start == starts[lane]
        and scene.is_under_way(commands, cuts[lane + 1].tick, elapsed)
        and is_playing(commands, players, lane, starts[lane], elapsed)
        and chorus.positions_in(motors, lane)
          == commands.positions_at(tick_after(commands, starts[lane], elapsed))
    }

    goals = positions_after(commands, starts, elapsed + 1)
    players.tick(commands.stage.puppet, motors, goals)
    motors = goals
    prove every lane, start in starts { is_playing(commands, players, lane, start, elapsed + 1) }
    for lane, edit scene in scenes {
      invariant every other in 0..scenes.size {
        scenes[other].start == starts[other]
          and scenes[other].is_under_way(
            commands,
            cuts[other + 1].tick,
            if other < lane { elapsed + 1 } else { elapsed },
          )
      }

      scene.film(commands, players, lane, cuts[lane + 1].tick, elapsed + 1)
    }
  }

  scenes
}

// A lane that has finished its scene plays on, but not past the end of the show.
fn tick_after(commands: Commands, start: Checkpoint, elapsed: Size) -> Size {
  min(start.tick + elapsed, commands.last_tick)
}

spec fn is_playing(
  commands: Commands,
  players: Chorus,
  lane: Size,
  start: Checkpoint,
  elapsed: Int,
) -> Bool {
  lane < lanes
    and if commands.pass_through(start) and start.tick + elapsed <= commands.last_tick {
      players.motion(lane) == commands.motion_at(start.tick + elapsed)
    }
}

// Whether a scene that ends at `last` has the ticks that have elapsed so far.
spec fn Scene.is_under_way(self, commands: Commands, last: Int, elapsed: Int) -> Bool {
  @places.size == min(elapsed, last - @start.tick)
    and (if commands.pass_through(@start) {
      @strain.is_worst(commands, @start.tick + 1, @start.tick + 1 + @places.size)
        and every index, places in @places { are_places(commands, @start.tick + 1 + index, places) }
    })
    and if @start.tick + elapsed >= last {
      @end.tick == last and if commands.pass_through(@start) { commands.pass_through(@end) }
    }
}

// Adds the tick that a lane has just played, if it's part of the scene.
fn Scene.film(
  edit self,
  commands: Commands,
  players: Chorus,
  lane: Size,
  last: Size,
  elapsed: Size,
) {
  proved require elapsed > 0 and last <= commands.last_tick
  proved require @is_under_way(commands, last, elapsed - 1)
    and is_playing(commands, players, lane, @start, elapsed)
  claim @start == old @start and @is_under_way(commands, last, elapsed)

  tick = @start.tick + elapsed
  if tick > last { return }

  joints = chorus.points(players.joints, lane)
  @places.push(if commands.stage.show.held_strike(tick) is none { [] } else { joints })
  @strain.add(strains.at_tick(commands, tick, joints))
  if tick == last {
    @end = Checkpoint { tick, joints, previous: chorus.points(players.previous, lane) }
  }
}

// The lanes that are left over copy the last start.
fn chorus_at(commands: Commands, starts: [Checkpoint]) -> Chorus {
  require 1 <= starts.size <= lanes
  claim every lane, start in starts { is_playing(commands, result, lane, start, 0) }

  (count, last) = (commands.stage.puppet.joints.size, starts.size - 1)
  Chorus {
    joints: List.filled_by(
      count,
      joint => chorus.places_of(lane => starts[min(lane, last)].joints[joint]),
    ),
    previous: List.filled_by(
      count,
      joint => chorus.places_of(lane => starts[min(lane, last)].previous[joint]),
    ),
  }
}

fn positions_after(commands: Commands, starts: [Checkpoint], elapsed: Size) -> List<Positions> {
  require 1 <= starts.size <= lanes
  claim every lane, start in starts {
    chorus.positions_in(result, lane) == commands.positions_at(tick_after(commands, start, elapsed))
  }

  commands.tracks.map(track => track_after(commands, track, starts, elapsed))
}

inline fn track_after(
  commands: Commands,
  track: Track,
  starts: [Checkpoint],
  elapsed: Size,
) -> Positions {
  require 1 <= starts.size <= lanes
  claim every lane, start in starts {
    result[lane] == position_at(track, tick_after(commands, start, elapsed))
  }

  var positions = [Offset(0); lanes]
  for lane in 0..lanes {
    positions[lane] =
      track.grains(tick_after(commands, starts[min(lane, starts.size - 1)], elapsed))
  }

  positions
}

// Whether these are true checkpoints, in order, from the show's first tick to `last`.
pub spec fn are_cuts(commands: Commands, cuts: [Checkpoint], last: Int) -> Bool {
  cuts.size > 0
    and cuts[0].tick == 0
    and cuts[cuts.size - 1].tick == last
    and (every cut in cuts { commands.pass_through(cut) })
    and every index in 1..cuts.size { cuts[index - 1].tick <= cuts[index].tick }
}

// The scenes so far, joined end to end. `cuts` has where each begins, and where the last ends.
type Reel { misses: Misses, strain: Strain, cuts: List<Checkpoint> }

spec fn Reel.is_of(self, commands: Commands) -> Bool {
  @cuts.last() is some(end)
    and are_cuts(commands, @cuts, end.tick)
    and @misses.cover(commands, end.tick + 1)
    and @strain.is_worst(commands, 0, end.tick + 1)
}

fn Reel.end(self) -> read Checkpoint { @cuts[@cuts.size - 1] }

// Adds a scene, unless it began from a wrong guess.
fn Reel.join(edit self, commands: Commands, scene: Scene) {
  proved require @is_of(commands) and scene.follows(commands)
  claim @is_of(commands)
  claim if scene.start == (old self).end() { @end() == scene.end }

  if scene.start != @end() { return }
  for index, places in scene.places { @misses.add(commands, scene.start.tick + 1 + index, places) }

  @strain.add(scene.strain)
  @cuts.push(scene.end)
}

// Acts out the whole show. Returns its misses, its worst strain, and checkpoints that cut it into
// scenes.
//
// `guesses` are where a rehearsal found the puppet to be, in order of time. They only save time.
// The scenes that begin at them are acted side by side, and if one doesn't begin just where the
// last ended, the rest of the show is acted in one run.
pub fn act_all(
  commands: Commands,
  guesses: [Checkpoint],
) -> (List<List<Miss>>, Strain, List<Checkpoint>) {
  claim are_misses(commands, result.0)
  claim result.1.is_worst(commands, 0, commands.last_tick + 1)
  claim are_cuts(commands, result.2, commands.last_tick)

  start = commands.start()
  strain = strains.at_tick(commands, 0, start.joints)
  var reel = Reel { misses: Misses(commands), strain, cuts: [start] }
  reel.misses.add(commands, 0, start.joints)
  cuts = [start] + guesses
  for first in 0..guesses.size by scenes_at_once {
    batch = cuts[first..].first_items(scenes_at_once + 1)
    groups = parallel.filled_by((batch.size - 1).ceil_div(lanes), index => {
      act_together(commands, batch[index * lanes..].first_items(lanes + 1))
    })

    for group in groups {
      for scene in group { reel.join(commands, scene) }
    }
  }

  reel.join(commands, act(commands, reel.end(), commands.last_tick))
  (reel.misses.means(commands), reel.strain, reel.cuts)
}
