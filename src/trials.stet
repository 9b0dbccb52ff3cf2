// Tries out changes to a short passage of a plan, many at once, and says what each would cost.
//
// A change is a nudge: a smooth bump that's added to the wishes of each motor, with a height for
// each. Costs only guide the director. They have no say in whether its revision is kept.
import parallel
import ./motor { Motor }
import ./plan { Plan, Show, eased, whole }
import ./drive { Drive }
import ./puppets { Puppet }
import ./rows { lanes }
import ./troupe { Rig, Troupe }
import ./units { Offset, Point, grains_per_mm }

// A trial runs on for this long after its bump, to see the swing that it leaves behind.
const aftermath_ticks = 50

// What straying from the path costs for a joint and a tick, beside missing a mark. It's enough to
// keep the puppet from flailing between poses.
const path_weight = 0.001

// The height of the bump for each motor, in grains.
pub type Nudge = List<Int>

// The puppet and its motors' positions, in steps, at some tick of a plan.
pub type Playhead {
  pub readonly tick: Size,
  puppet: Puppet,
  motors: List<Motor>,
  positions: List<Offset>,
  rig: Rig,
  drives: List<Drive>,
}

pub fn Playhead.new(show: Show) -> Playhead {
  motors = show.figure.motors()
  positions = motors.map(motor => motor.home)
  Playhead {
    tick: 0,
    puppet: puppets.settled(show.figure),
    motors,
    positions,
    rig: Rig(show.figure),
    drives: motors.map(motor => Drive(motor)),
  }
}

pub fn Playhead.play_to(edit self, plan: Plan, end: Size) {
  var goals = List.filled(@motors.size, Offset(0))
  while @tick < end {
    @tick += 1
    for index, motor in @motors {
      @positions[index] = motor.follow(@positions[index], plan.wish(@tick, index))
      goals[index] = motor.grains(@positions[index])
    }

    @puppet.tick(goals)
  }
}

data Aim { joint: Size, place: Point, weight: F64 }

// One tick of a passage. `bump` is the part of a nudge's height that applies, out of `whole`.
data Beat { tick: Size, bump: Int, aims: List<Aim> }

// The ticks after a playhead, with a bump that peaks at tick `peak` and reaches `reach` each way.
pub type Passage { start: read Playhead, beats: List<Beat> }

pub fn Passage.new(show: Show, start: Playhead, peak: Size, reach: Size) -> Passage {
  var beats = List<Beat>()
  for tick in start.tick + 1..=min(peak + reach + aftermath_ticks, show.script.last_tick) {
    bump = eased(max(reach - (tick - peak).abs(), 0), reach)
    beats.push(Beat { tick, bump, aims: aims(show, tick) })
  }

  Passage { start, beats }
}

fn aims(show: Show, tick: Size) -> List<Aim> {
  path = show.path(tick)
  var found =
    List.filled_by(path.size, joint => Aim { joint, place: path[joint], weight: path_weight })
  if show.held_strike(tick) is some(index) {
    strike = show.script.strikes[index]
    for mark in strike.marks { found[mark.joint].weight += 1.0 / F64(strike.ticks()) }
  }

  found
}

pub fn Passage.apply(self, nudge: Nudge, edit plan: Plan) {
  for beat in @beats {
    for index, drive in @start.drives {
      edit wish = plan.wish(beat.tick, index)
      wish = drive.nudged(wish, i32(nudge[index]), i32(beat.bump))
    }
  }
}

// Returns the cost of each nudge, in square millimeters.
pub fn Passage.costs(self, plan: Plan, nudges: [Nudge]) -> List<F64> {
  batches = parallel.filled_by(nudges.size.ceil_div(lanes), batch => {
    some_nudges = nudges[batch * lanes..].first_items(lanes)
    @batch_costs(plan, some_nudges, is_careful: false)
      else @batch_costs(plan, some_nudges, is_careful: true)
      else panic("care is always enough")
  })

  List.filled_by(nudges.size, index => batches[index / lanes][index % lanes])
}

// Returns none if the batch needed more care.
simd fn Passage.batch_costs(self, plan: Plan, nudges: [Nudge], is_careful: Bool) -> [F64; lanes]? {
  require nudges.size <= lanes

  var heights = List.filled(plan.motors, [Offset(0); lanes])
  for lane, nudge in nudges {
    for index, height in nudge { heights[index][lane] = i32(height) }
  }

  var troupe = Troupe(@start.puppet), costs = [0.0; lanes]
  var positions = @start.positions.map(position => [position; lanes])
  var goals = List.filled(plan.motors, [Offset(0); lanes])
  for beat in @beats {
    for index, drive in @start.drives {
      positions[index] =
        drive.follow(positions[index], plan.wish(beat.tick, index), heights[index], i32(beat.bump))
      goals[index] = drive.grains(positions[index])
    }

    if is_careful {
      troupe.tick_carefully(@start.rig, goals)
    } else if not troupe.tick(@start.rig, goals) {
      return none
    }

    for aim in beat.aims {
      weight = aim.weight / F64(grains_per_mm * grains_per_mm)
      rows.add_misses(edit costs, troupe.joint(aim.joint), aim.place, weight)
    }
  }

  costs
}
