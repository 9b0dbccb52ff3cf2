// Tries out changes to a short passage of a plan, many at once, and says what each would cost.
//
// A change is a nudge: a smooth bump that's added to the wishes of each motor, with a height for
// each. Costs only guide the director. They have no say in whether its revision is kept.
import ./drive { Bump, Drive }
import ./plan { Plan, Show, eased }
import ./rows { Joint, lanes }
import ./stages { Stage }
import ./trail { Trail }
import ./troupe { Troupe }
import ./units { Offset }

// A trial runs on for this long after its bump, to see the swing that it leaves behind.
const aftermath_ticks = 50

// The height of the bump for each motor, in grains.
pub type Nudge = List<Int>

// The ticks after `start` and up to `end`, with a bump that reaches `reach` each way from its peak.
pub data Passage { start: Size, reach: Size, end: Size }

pub fn Passage.new(show: Show, start: Size, reach: Size) -> Passage {
  Passage { start, reach, end: min(start + 2 * reach + aftermath_ticks, show.script.last_tick) }
}

pub fn Passage.peak(self) -> Size { @start + @reach }

fn Passage.bump(self, tick: Size) -> Bump {
  i32(eased(max(@reach - (tick - @peak()).abs(), 0), @reach))
}

fn Passage.apply(self, nudge: Nudge, drives: [Drive], edit plan: Plan) {
  for tick in @start + 1..=min(@peak() + @reach, @end) {
    bump = @bump(tick)
    for index, drive in drives {
      edit wish = plan.wish(tick, index)
      wish = drive.nudged(wish, i32(nudge[index]), bump)
    }
  }
}

// What a batch of trials did. `places` has every tick's joints. The other lists have a troupe's
// joints and its motors, at each of the trail's stops after the start, and at the end.
data Footage {
  places: List<Joint> = [],
  joints: List<Joint> = [],
  motors: List<[Offset; lanes]> = [],
}

data Leader { nudge: Nudge, cost: F64, lane: Size }

// The trials of one passage so far. The leader is the first of the cheapest, and `best` has its
// batch. A Trials is used again for the next passage, to save allocating its footage.
pub type Trials { leader: Leader?, best: Footage, latest: Footage }

pub fn Trials.new() -> Trials {
  Trials { leader: none, best: Footage {}, latest: Footage {} }
}

// Returns the cost of each nudge, in square millimeters, and takes the trail to the passage's end.
pub fn Trials.costs(
  edit self,
  stage: Stage,
  plan: Plan,
  passage: Passage,
  nudges: [Nudge],
  edit trail: Trail,
) -> List<F64> {
  trail.aim_to(stage.show, passage.end)
  var costs = List<F64>()
  for batch in nudges.chunks(lanes) {
    var heights = List.filled(plan.motors, [Offset(0); lanes])
    for lane, nudge in batch {
      for index, height in nudge { heights[index][lane] = i32(height) }
    }

    found = @latest.shoot(stage, plan, passage, heights, edit trail, is_careful: false)
      else @latest.shoot(stage, plan, passage, heights, edit trail, is_careful: true)
      else panic("care is always enough")
    costs.extend(found[..batch.size])

    lane = found[..batch.size].find_min_by(cost => cost) else panic("a batch isn't empty")
    if found[lane] < (@leader?.cost else F64.infinity()) {
      @leader = Leader { nudge: batch[lane], cost: found[lane], lane }
      swap(edit @best, edit @latest)
    }
  }

  trail.play_to(plan, passage.end)
  costs
}

// Ends the passage. If the leader costs less than `to_beat`, the plan and its trail get its nudge.
pub fn Trials.conclude(
  edit self,
  stage: Stage,
  passage: Passage,
  to_beat: F64,
  edit plan: Plan,
  edit trail: Trail,
) {
  Leader { nudge, cost, lane } = @leader.take() else return
  if cost >= to_beat { return }

  passage.apply(nudge, stage.drives, edit plan)
  trail.follow(
    index => @best.places[index].point(lane),
    (stop, edit playhead) => {
      first = stop * 2 * stage.puppet.joints.size
      playhead.puppet.pose(
        joint => (
          @best.joints[first + 2 * joint].point(lane),
          @best.joints[first + 2 * joint + 1].point(lane),
        ),
        index => @best.motors[stop * plan.motors + index][lane],
      )
    },
  )
}

// Runs a batch, and returns its costs, or none if it needed more care. While the trail is short of
// the passage's end, its puppet rides along.
simd fn Footage.shoot(
  edit self,
  stage: Stage,
  plan: Plan,
  passage: Passage,
  heights: [[Offset; lanes]],
  edit trail: Trail,
  is_careful: Bool,
) -> [F64; lanes]? {
  var troupe = Troupe(trail.start().puppet), costs = [0.0; lanes]
  var goals = List.filled(plan.motors, [Offset(0); lanes])
  joints = stage.puppet.joints.size
  @places.grow_to(trail.aims.size, Joint {})
  @joints.clear()
  @motors.clear()
  for tick in passage.start + 1..=passage.end {
    bump = passage.bump(tick)
    for index, drive in stage.drives {
      goals[index] =
        drive.follow_nudged(troupe.motors[index], plan.wish(tick, index), heights[index], bump)
    }

    if is_careful {
      troupe.tick_carefully(stage.rig, goals)
    } else if trail.head.tick < passage.end {
      trail.step(plan, (edit rider, rider_goals) => {
        troupe.tick_beside(stage.rig, goals, edit rider, rider_goals)
      })
    } else {
      troupe.tick(stage.rig, goals)
    }

    if troupe.needs_care { return none }
    first = (tick - passage.start - 1) * joints
    edit places = @places[first..][..joints]
    for index, aim in trail.aims[first..][..joints] {
      joint = troupe.joint(index)
      rows.add_misses(edit costs, joint, aim.place, aim.weight)
      places[index].x = joint.x
      places[index].y = joint.y
    }

    if trail.is_stop(tick) { @add_stop(troupe) }
  }

  @add_stop(troupe)
  costs
}

fn Footage.add_stop(edit self, troupe: Troupe) {
  @joints.extend(troupe.joints)
  @motors.extend(troupe.motors)
}
