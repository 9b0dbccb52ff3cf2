// Acts out stretches of a show, each from a checkpoint, so that they can be acted side by side.
import parallel
import ./commands { Checkpoint, Commands }
import ./measure { Miss, Misses, are_misses, are_places }
import ./units { Point }

// This many scenes are held at a time.
const scenes_at_once = 64

// `places` has the joints at each tick after the start, but is empty where no pose is held.
pub data Scene { start: Checkpoint, places: List<List<Point>>, end: Checkpoint }

// Whether the rest of it is true, as long as its start is.
pub spec fn Scene.follows(self, commands: Commands) -> Bool {
  @end.tick == @start.tick + @places.size
    and if commands.pass_through(@start) {
      commands.pass_through(@end)
        and every index, places in @places { are_places(commands, @start.tick + 1 + index, places) }
    }
}

fn act(commands: Commands, start: Checkpoint, last: Size) -> Scene {
  require start.tick <= last <= commands.stage.show.script.last_tick
  claim result.start == start and result.end.tick == last and result.follows(commands)

  var puppet = commands.puppet_at(start), places = List<List<Point>>()
  for tick in start.tick + 1..last + 1 {
    invariant places.size == tick - start.tick - 1
    invariant if commands.pass_through(start) {
      commands.lead_to(puppet, tick - 1)
        and every index, done in places { are_places(commands, start.tick + 1 + index, done) }
    }

    commands.play(edit puppet, tick)
    places.push(if commands.stage.show.held_strike(tick) is none { [] } else { puppet.joints })
  }

  Scene { start, places, end: Checkpoint(last, puppet) }
}

// Whether these are true checkpoints, in order, from the show's first tick to `last`.
pub spec fn are_cuts(commands: Commands, cuts: [Checkpoint], last: Int) -> Bool {
  cuts.size > 0
    and cuts[0].tick == 0
    and cuts[cuts.size - 1].tick == last
    and (every cut in cuts { commands.pass_through(cut) })
    and every index in 1..cuts.size { cuts[index - 1].tick <= cuts[index].tick }
}

// The scenes so far, joined end to end. `cuts` has where each begins, and where the last ends.
type Reel { misses: Misses, cuts: List<Checkpoint> }

spec fn Reel.is_of(self, commands: Commands) -> Bool {
  @cuts.last() is some(end)
    and are_cuts(commands, @cuts, end.tick)
    and @misses.cover(commands, end.tick + 1)
}

fn Reel.end(self) -> read Checkpoint { @cuts[@cuts.size - 1] }

// Adds a scene, unless it began from a wrong guess.
fn Reel.join(edit self, commands: Commands, scene: Scene) {
  proved require @is_of(commands) and scene.follows(commands)
  claim @is_of(commands)
  claim if scene.start == (old self).end() { @end() == scene.end }

  if scene.start != @end() { return }
  for index, places in scene.places {
    invariant @misses.cover(commands, scene.start.tick + 1 + index)

    @misses.add(commands, scene.start.tick + 1 + index, places)
  }

  @cuts.push(scene.end)
}

// Acts out the whole show. Returns its misses, and checkpoints that cut it into scenes.
//
// `guesses` are where a rehearsal found the puppet to be, in order of time. They only save time.
// The scenes that begin at them are acted side by side, and if one doesn't begin just where the
// last ended, the rest of the show is acted in one run.
pub fn act_all(commands: Commands, guesses: [Checkpoint]) -> (List<List<Miss>>, List<Checkpoint>) {
  claim are_misses(commands, result.0)
  claim are_cuts(commands, result.1, commands.stage.show.script.last_tick)

  start = commands.start()
  var reel = Reel { misses: Misses(commands), cuts: [start] }
  reel.misses.add(commands, 0, start.joints)
  for first in 0..guesses.size by scenes_at_once {
    invariant reel.is_of(commands)

    scenes = parallel.filled_by(min(scenes_at_once, guesses.size - first), index => {
      act(commands, guesses.get(first + index - 1) else start, guesses[first + index].tick)
    })

    for scene in scenes {
      invariant reel.is_of(commands)

      reel.join(commands, scene)
    }
  }

  reel.join(commands, act(commands, reel.end(), commands.stage.show.script.last_tick))
  (reel.misses.means(commands), reel.cuts)
}
