// Finds a clip's way home, from where its acting leaves the puppet.
//
// Like the director, this only proposes. The way that it gives is measured with the rest of the
// performance.
import ./commands { Checkpoint, Commands }
import ./homecoming { Watch }
import ./plan { Plan, eased, whole }
import ./puppets { Puppet }
import ./trials { Stage }
import ./units { Offset }

// How long the motors take to ease from one place to the next, if they can keep up.
const usual_ticks = 100

// A way home so far, and the puppet at its last tick.
data Walk { stage: read Stage, earliest_end: Size, way: Plan, puppet: Puppet, watch: Watch }

// The walk that has yet to leave the end of the acting.
fn Walk.new(acting: Commands, guesses: [Checkpoint], earliest_end: Size) -> Walk {
  start = homecoming.watch_from(acting, guesses, earliest_end)
  var puppet = acting.puppet_at(start), watch = Watch()
  for tick in start.tick + 1..=acting.last_tick {
    acting.play(edit puppet, tick)
    watch.add(acting.stage, puppet)
  }

  way = Plan { motors: acting.tracks.size, first: acting.last_tick + 1, wishes: [] }
  Walk { stage: acting.stage, earliest_end, way, puppet, watch }
}

fn Walk.has_ended(self) -> Bool { @watch.is_at_end(@way.end() - 1, @earliest_end) }

fn Walk.step(edit self, wishes: [Offset]) {
  goals = List.filled_by(wishes.size, motor => {
    @stage.drives[motor].follow(@puppet.motors[motor], wishes[motor])
  })

  @way.wishes.extend(wishes)
  @puppet.tick(goals)
  @watch.add(@stage, @puppet)
}

// Eases all of the motors together, so that their strings don't pull against each other.
fn Walk.glide(edit self, to: [Offset], ticks: Size) {
  from = copy @puppet.motors
  for elapsed in 1..=ticks {
    if @has_ended() { return }
    progress = eased(elapsed, ticks)
    @step(List.filled_by(to.size, motor => {
      Offset(i32(from[motor] + (Int(to[motor]) - from[motor]) * progress / whole))
    }))
  }
}

// Winds the motors back, and waits for the clip to end.
fn Walk.finish(take self, ticks: Size) -> Walk {
  homes = @stage.puppet.motors
  var walk = self
  walk.glide(homes, ticks)
  while not walk.has_ended() { walk.step(homes) }
  walk
}

// A plan from the end of the acting to the end of the clip. `guesses` are where a rehearsal found
// the puppet to be.
pub fn way_home(acting: Commands, guesses: [Checkpoint], earliest_end: Size) -> Plan {
  Walk(acting, guesses, earliest_end).finish(usual_ticks).way
}
