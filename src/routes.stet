// Finds a clip's way home, from where its acting leaves the puppet.
//
// Like the director, this only proposes. The way that it gives is measured with the rest of the
// performance.
import ./commands { Checkpoint, Commands }
import ./plan { Plan, eased, whole }
import ./puppets { Puppet }
import ./stages { Stage }
import ./strains
import ./units { Offset, grains_per_mm }
import ./watches { Watch }

// Where a route stops on its way, beside home. Each number is in millimeters.
type Detour =
  | direct
  | loosen(Int)  // lets out the strings of the joints that went astray, so that a knee can unfold
  | lift(Int)    // winds in every string, so that the feet can leave the floor

// The motors take `ticks` to ease from one place to the next, if they can keep up, and stop at a
// detour for as long again.
data Route { detour: Detour, ticks: Size }

// The usual route is straight home, in this many ticks.
const usual_ticks = 100

// These are tried in order if the usual route fails. A slow one strains the figure less, and the
// last has every motor at full speed, for one that has no time to spare.
const other_routes = [
  Route { detour: :loosen(30), ticks: 70 },
  Route { detour: :direct, ticks: 400 },
  Route { detour: :loosen(90), ticks: 150 },
  Route { detour: :lift(30), ticks: 300 },
  Route { detour: :direct, ticks: 1600 },
  Route { detour: :direct, ticks: 1 },
]

// A way home so far, and the puppet at its last tick.
data Walk { stage: read Stage, way: Plan, puppet: Puppet, watch: Watch, has_torn: Bool = false }

// The walk that has yet to leave the end of the acting.
fn Walk.new(acting: Commands, guesses: [Checkpoint]) -> Walk {
  start = watches.watch_from(acting, guesses)
  var puppet = acting.puppet_at(start), watch = Watch()
  for tick in start.tick + 1..=acting.last_tick {
    acting.play(edit puppet, tick)
    watch.add(acting.stage, tick, puppet)
  }

  way = Plan { motors: acting.tracks.size, first: acting.last_tick + 1, wishes: [] }
  Walk { stage: acting.stage, way, puppet, watch }
}

fn Walk.has_ended(self) -> Bool { @watch.is_at_end(@stage, @way.end() - 1) }

fn Walk.step(edit self, wishes: [Offset]) {
  goals = List.filled_by(wishes.size, motor => {
    @stage.drives[motor].follow(@puppet.motors[motor], wishes[motor])
  })

  @way.wishes.extend(wishes)
  @puppet.tick(goals)
  (shape, tick) = (@stage.show.figure, @way.end() - 1)
  @watch.add(@stage, tick, @puppet)
  @has_torn = @has_torn or strains.of_puppet(shape, tick, @puppet).is_over_limit(shape)
}

// Eases all of the motors together, so that their strings don't pull against each other.
fn Walk.glide(edit self, to: [Offset], ticks: Size) {
  from = copy @puppet.motors
  for elapsed in 1..=ticks {
    if @has_ended() { return }
    progress = eased(elapsed, ticks)
    @step(List.filled_by(to.size, motor => {
      Offset(i32(from[motor] + (Int(to[motor]) - from[motor]) * progress / whole))
    }))
  }
}

// Eases the motors home, and waits for the clip to end.
fn Walk.straight_home(take self, ticks: Size) -> Walk {
  homes = @stage.puppet.motors
  @glide(homes, ticks)
  while not @has_ended() { @step(homes) }
  self
}

// Takes one of the other routes. `stuck` is where the usual one left the puppet.
fn Walk.along(self, route: Route, stuck: Puppet) -> Walk {
  var walk = copy self
  if route.detour.stop(@stage, stuck) is some(stop) {
    walk.glide(stop, route.ticks)
    walk.glide(stop, route.ticks)
  }

  walk.straight_home(route.ticks)
}

// Each motor's position at the detour, in grains.
fn Detour.stop(self, stage: Stage, stuck: Puppet) -> List<Offset>? {
  (winches, home) = (stage.show.figure.winches, stage.puppet)
  distances = winches.map(winch => stuck.place(winch.joint).distance(home.place(winch.joint)))

  // A folded limb tugs the rest of the figure a little, and that has to stay where it hangs.
  far = (distances.max() else panic("a figure has a string")) / 2
  var stop = copy home.motors
  for index, winch in winches {
    change = match self {
      :direct => return none
      :loosen(length) => if distances[index] >= far { length } else { 0 }
      :lift(length) => -length
    }

    rating = winch.motor.rating
    stop[index + 1] = i32((stop[index + 1] + change * grains_per_mm).clamp(rating.low, rating.high))
  }

  stop
}

fn Walk.has_succeeded(self) -> Bool { @watch.is_home_to_stay() and not @has_torn }

// A plan from the end of the acting to the end of the clip. It takes the first route that gets home
// without tearing the figure, or else the usual one. `guesses` are where a rehearsal found the
// puppet to be.
pub fn way_home(acting: Commands, guesses: [Checkpoint]) -> Plan {
  start = Walk(acting, guesses)
  usual = start.straight_home(usual_ticks)
  if usual.has_succeeded() { return usual.way }

  for route in other_routes {
    other = start.along(route, usual.puppet)
    if other.has_succeeded() { return other.way }
  }

  usual.way
}
