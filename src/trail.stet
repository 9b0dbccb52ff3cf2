// What the puppet does under a plan as it stands, over the passage that the director is working on.
//
// Passages overlap, and the trial that wins one has already acted out most of the next. So a trail
// is copied from that trial, and only its last few ticks have to be simulated.
import ./drive { Drive }
import ./plan { Plan, Show }
import ./puppets { Puppet }
import ./units { Offset, Point, grains_per_mm }

// What straying from the path costs for a joint and a tick, beside missing a mark. It's enough to
// keep the puppet from flailing between poses.
const path_weight = 0.001

// The puppet at some tick of a plan.
pub data Playhead { tick: Size, puppet: Puppet }

// Where a joint should be at a tick, and the cost of each square grain by which it isn't.
pub data Aim { place: Point, weight: F64 }

// The director's own reckoning of the measured error, a tick at a time. `total` adds up the mean
// squared distances of `count` marks, and `held` has a sum for each mark of the strike that's being
// held.
pub data Tally { total: i128 = 0, count: Size = 0, held: List<i128> = [] }

// `places` has each joint's place at this tick. Ticks have to be added in order.
fn Tally.add(edit self, show: Show, tick: Size, places: [Point]) {
  strike = show.script.strikes[show.held_strike(tick) else return]
  @held.grow_to(strike.marks.size, 0)
  for index, mark in strike.marks {
    @held[index] += places[mark.joint].squared_distance(mark.place)
  }

  if tick < strike.last { return }

  for sum in @held { @total += sum / strike.ticks() }
  @count += @held.size
  @held.clear()
}

pub fn Tally.error(self) -> Int { Int(@total / @count).isqrt() }

// `places` and `aims` are flat, with all of a tick's joints together, and begin at tick `first`.
// Passages start at the ticks that are `offset` past a multiple of `spacing`, which are the stops.
pub type Trail {
  pub readonly head: Playhead,
  pub readonly aims: List<Aim>,
  pub readonly tally: Tally,  // of the ticks before `first`
  first: Size,
  places: List<Point>,
  pub readonly stops: List<Playhead>,
  spacing: Size,
  offset: Size,
  drives: List<Drive>,
}

// `puppet` is the one at tick 0.
pub fn Trail.new(show: Show, puppet: Puppet, spacing: Size, offset: Size) -> Trail {
  drives = show.figure.motors().map(motor => Drive(motor))
  head = Playhead { tick: 0, puppet }
  var trail = Trail {
    head,
    aims: [],
    tally: Tally {},
    first: 0,
    places: [],
    stops: [],
    spacing,
    offset,
    drives,
  }

  trail.note_head()
  trail
}

pub fn Trail.is_stop(self, tick: Size) -> Bool { tick % @spacing == @offset }

// Where the passage starts.
pub fn Trail.start(self) -> read Playhead { @stops[0] }

fn Trail.note_head(edit self) {
  @places.extend(@head.puppet.joints)
  if @is_stop(@head.tick) { @stops.push(@head) }
}

// Adds a tick, in which `play` takes the puppet to its motors' goals.
pub inline fn Trail.step(edit self, plan: Plan, play: fn(edit Puppet, [Offset])) {
  @head.tick += 1
  goals = List.filled_by(@drives.size, index => {
    @drives[index].follow(@head.puppet.motors[index], plan.wish(@head.tick, index))
  })

  play(edit @head.puppet, goals)
  @note_head()
}

pub fn Trail.play_to(edit self, plan: Plan, end: Size) {
  while @head.tick < end { @step(plan, (edit puppet, goals) => puppet.tick(goals)) }
}

pub fn Trail.aim_to(edit self, show: Show, end: Size) {
  joints = show.figure.joints.size
  for tick in @first + @aims.size / joints..=end {
    for place in show.path(tick) { @aims.push(Aim { place, weight: path_weight }) }
    edit aims = @aims[@aims.size - joints..]
    if show.held_strike(tick) is some(index) {
      strike = show.script.strikes[index]
      for mark in strike.marks { aims[mark.joint].weight += 1.0 / F64(strike.ticks()) }
    }

    for edit aim in aims { aim.weight /= F64(grains_per_mm * grains_per_mm) }
  }
}

// The cost of leaving the passage as it is, in square millimeters.
pub fn Trail.cost(self) -> F64 {
  require @aims.size == @places.size

  var cost = 0.0
  for index, aim in @aims {
    (across, up) = (F64(@places[index].x - aim.place.x), F64(@places[index].y - aim.place.y))
    cost += aim.weight * (across * across + up * up)
  }

  cost
}

// Changes the passage to a trial's. `place` takes an index of `aims`, and `retake` is called for
// each stop after the start, and then for the head, with a count of its calls so far.
pub inline fn Trail.follow(edit self, place: fn(Size) -> Point, retake: fn(Size, edit Playhead)) {
  for index, edit point in @places { point = place(index) }
  for index, edit stop in @stops[1..] { retake(index, edit stop) }
  retake(@stops.size - 1, edit @head)
}

// Measures the ticks up to `last`, which no trial will change again, and forgets them.
pub fn Trail.leave(edit self, show: Show, last: Size) {
  joints = show.figure.joints.size
  count = (last + 1 - @first) * joints
  for tick in @first..=last {
    @tally.add(show, tick, @places[(tick - @first) * joints..][..joints])
  }

  @places.remove_range(0, count)
  @aims.remove_range(0, min(count, @aims.size))
  @stops.retain(stop => stop.tick >= last)
  @first = last + 1
}
