// Tries out changes to a short passage of a plan, many at once, and says what each would cost.
//
// A change is a nudge: a smooth bump that's added to the wishes of each motor, with a height for
// each. Costs only guide the director. They have no say in whether its revision is kept.
import parallel
import ./motor { Motor }
import ./plan { Plan, Show, eased, whole }
import ./puppets { Puppet, Puppets }
import ./units { Offset, Point, grains_per_mm }

// Sixteen 32-bit lanes fill the widest vector.
const lanes = 16

// A trial runs on for this long after its bump, to see the swing that it leaves behind.
const aftermath_ticks = 50

// What straying from the path costs for a joint and a tick, beside missing a mark. It's enough to
// keep the puppet from flailing between poses.
const path_weight = 0.001

// The height of the bump for each motor, in grains.
pub type Nudge = List<Int>

// The puppet and its motors' positions, in steps, at some tick of a plan.
pub type Playhead {
  pub readonly tick: Size,
  puppet: Puppet,
  motors: List<Motor>,
  positions: List<Offset>,
}

pub fn Playhead.new(show: Show) -> Playhead {
  motors = show.figure.motors()
  positions = motors.map(motor => motor.home)
  Playhead { tick: 0, puppet: puppets.settled(show.figure), motors, positions }
}

pub fn Playhead.play_to(edit self, plan: Plan, end: Size) {
  var goals = List.filled(@motors.size, [Offset(0)])
  while @tick < end {
    @tick += 1
    for index, motor in @motors {
      @positions[index] = motor.follow(@positions[index], plan.wish(@tick, index))
      goals[index][0] = motor.grains(@positions[index])
    }

    @puppet.tick(goals)
  }
}

data Aim { joint: Size, place: Point, weight: F64 }

// One tick of a passage. `bump` is the part of a nudge's height that applies, out of `whole`.
data Beat { tick: Size, bump: Int, aims: List<Aim> }

// The ticks after a playhead, with a bump that peaks at tick `peak` and reaches `reach` each way.
pub type Passage { start: read Playhead, beats: List<Beat> }

pub fn Passage.new(show: Show, start: Playhead, peak: Size, reach: Size) -> Passage {
  var beats = List<Beat>()
  for tick in start.tick + 1..=min(peak + reach + aftermath_ticks, show.script.last_tick) {
    bump = eased(max(reach - (tick - peak).abs(), 0), reach)
    beats.push(Beat { tick, bump, aims: aims(show, tick) })
  }

  Passage { start, beats }
}

fn aims(show: Show, tick: Size) -> List<Aim> {
  path = show.path(tick)
  var found =
    List.filled_by(path.size, joint => Aim { joint, place: path[joint], weight: path_weight })
  if show.held_strike(tick) is some(index) {
    strike = show.script.strikes[index]
    for mark in strike.marks { found[mark.joint].weight += 1.0 / F64(strike.ticks()) }
  }

  found
}

// A wish is kept in its motor's range, or a later nudge would have no effect on it.
fn nudged(wish: i32, motor: Motor, height: Int, bump: Int) -> i32 {
  i32((wish + height * bump / whole).clamp(motor.rating.low, motor.rating.high))
}

pub fn Passage.apply(self, nudge: Nudge, edit plan: Plan) {
  for beat in @beats {
    for index, motor in @start.motors {
      edit wish = plan.wish(beat.tick, index)
      wish = nudged(wish, motor, nudge[index], beat.bump)
    }
  }
}

// Returns the cost of each nudge, in square millimeters.
pub fn Passage.costs(self, plan: Plan, nudges: [Nudge]) -> List<F64> {
  batches = parallel.filled_by(nudges.size.ceil_div(lanes), batch => {
    @batch_costs(plan, nudges[batch * lanes..].first_items(lanes))
  })

  List.filled_by(nudges.size, index => batches[index / lanes][index % lanes])
}

simd fn Passage.batch_costs(self, plan: Plan, nudges: [Nudge]) -> [F64; lanes] {
  require nudges.size <= lanes

  motors = @start.motors
  var troupe = puppets.copies<lanes>(@start.puppet), costs = [0.0; lanes]
  var positions = @start.positions.map(position => [position; lanes])
  var goals =
    List.filled_by(motors.size, index => [motors[index].grains(@start.positions[index]); lanes])
  for beat in @beats {
    for index, motor in motors {
      wish = plan.wish(beat.tick, index)
      for lane, nudge in nudges {
        edit position = positions[index][lane]
        position = motor.follow(position, nudged(wish, motor, nudge[index], beat.bump))
        goals[index][lane] = motor.grains(position)
      }
    }

    troupe.tick(goals)
    for aim in beat.aims {
      row = troupe.joints[aim.joint]
      weight = aim.weight / F64(grains_per_mm * grains_per_mm)
      for lane in 0..lanes {
        (across, up) = (F64(row.x[lane] - aim.place.x), F64(row.y[lane] - aim.place.y))
        costs[lane] += weight * (across * across + up * up)
      }
    }
  }

  costs
}
