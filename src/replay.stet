// Acts out the final commands once, with the plain puppet, for everything that's written out.
//
// The show is cut into scenes at the places that its rehearsal noted, so that they can be acted out
// side by side. Each scene is checked to end just as the next begins. So it all follows from the
// whole steps that the motors really take, as if from one run.
import parallel
import ./commands { Checkpoint, Commands }
import ./performance { Performance }
import ./picture { ticks_per_frame }
import ./puppets { Puppet }
import ./tables
import ./trials { Stage }
import ./units { Point }

// This many scenes are held at a time.
const scenes_at_once = 8

// The most that any bone or string is off its length, in grains, and the first tick when it is.
//
// The simulation gives way where a real stage would stall or snap, as when two strings pull against
// each other. This shows whether a performance relies on that.
pub data Strain { amount: Int = 0, tick: Size = 0 }

// `stills` has the joints at each frame of the picture.
pub data Review { strain: Strain = Strain {}, stills: List<Point> = [] }

// The ticks from `first`, as lines of frames.csv and as every joint's place.
data Scene {
  first: Size,
  lines: List<u8> = [],
  places: List<Point> = [],
  strain: Strain = Strain {},
}

fn Scene.add(edit self, stage: Stage, tick: Size, puppet: Puppet) {
  slacks = List.filled_by(puppet.cords.size, winch => puppet.slack(winch))
  tables.add_frame(edit @lines, tick, puppet.joints, slacks)
  @places.extend(puppet.joints)

  var amount = 0
  for slack in slacks { amount = max(amount, -slack) }
  for bone in stage.show.figure.bones {
    length = puppet.place(bone.from).distance(puppet.place(bone.to))
    amount = max(amount, (length - bone.length).abs())
  }

  if amount > @strain.amount { @strain = Strain { amount, tick } }
}

// With no `from`, it begins with the show, and with no `to`, it ends with it.
fn act_scene(commands: Commands, from: read Checkpoint?, to: read Checkpoint?) -> Scene {
  stage = commands.stage
  var puppet = copy stage.puppet, scene = Scene { first: 0 }
  if from is some(start) {
    puppet = commands.puppet_at(start)
    scene.first = start.tick + 1
  } else {
    scene.add(stage, 0, puppet)
  }

  last = to?.tick else stage.show.script.last_tick
  scene.places.reserve((last + 1 - scene.first) * puppet.joints.size)
  for tick in max(scene.first, 1)..=last {
    commands.play(edit puppet, tick)
    scene.add(stage, tick, puppet)
  }

  if to is some(end) and Checkpoint(end.tick, puppet) != end {
    panic("the commands don't lead to where their rehearsal did")
  }

  scene
}

// Passes frames.csv to `add`, and returns what the other outputs need.
pub fn act_out<E>(best: Performance, add: fn([u8]) fails E) -> Review {
  commands = best.commands
  show = commands.stage.show
  joints = show.figure.joints.size
  cuts = best.cuts[1..best.cuts.size - 1]
  var strain = Strain {}, stills = List<Point>()
  stills.reserve((show.script.last_tick / ticks_per_frame + 1) * joints)
  add(tables.frames_header(show.figure))
  for first in 0..=cuts.size by scenes_at_once {
    scenes = parallel.filled_by(min(scenes_at_once, cuts.size + 1 - first), index => {
      act_scene(commands, cuts.get(first + index - 1), cuts.get(first + index))
    })

    for scene in scenes {
      add(scene.lines)
      if scene.strain.amount > strain.amount { strain = scene.strain }
      for index in 0..scene.places.size / joints {
        places = scene.places[index * joints..][..joints]
        if (scene.first + index) % ticks_per_frame == 0 { stills.extend(places) }
      }
    }
  }

  Review { strain, stills }
}
