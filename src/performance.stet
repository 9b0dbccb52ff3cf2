// Acts out a set of commands, and measures how far the puppet is from each pose.
import parallel
import ./commands { Checkpoint }
import ./motor { Track }
import ./plan { PackedPlan, Show }
import ./puppets { Puppet }
import ./units { Offset, Point }

// Calls `watch` with the plain puppet at each tick of the show.
pub fn act<E>(show: Show, tracks: [Track], watch: fn(Size, Puppet) fails E) {
  var puppet = puppets.settled(show.figure), goals = List.filled(tracks.size, Offset(0))
  watch(0, puppet)
  for tick in 1..=show.script.last_tick {
    for motor, track in tracks { goals[motor] = track.grains(tick) }
    puppet.tick(goals)
    watch(tick, puppet)
  }
}

// How a joint did against its mark, on average over the ticks for which the pose is held.
pub data Miss { reached: Point, squared_distance: Int }

pub fn Miss.distance(self) -> Int { @squared_distance.isqrt() }

data Totals { x: Int = 0, y: Int = 0, squared_distance: i128 = 0 }

// The totals for each mark of each strike, as a show is acted out.
pub type Misses { totals: List<List<Totals>> }

pub fn Misses.new(show: Show) -> Misses {
  Misses { totals: show.script.strikes.map(strike => List.filled(strike.marks.size, Totals {})) }
}

// `places` has each joint's place at this tick.
pub fn Misses.add(edit self, show: Show, tick: Size, places: [Point]) {
  held = show.held_strike(tick) else return
  for index, mark in show.script.strikes[held].marks {
    place = places[mark.joint]
    edit total = @totals[held][index]
    total.x += place.x
    total.y += place.y
    total.squared_distance += place.squared_distance(mark.place)
  }
}

pub fn Misses.means(self, show: Show) -> List<List<Miss>> {
  List.filled_by(@totals.size, index => {
    ticks = show.script.strikes[index].ticks()
    @totals[index].map(total => Miss {
      reached: Point { x: i32(total.x / ticks), y: i32(total.y / ticks) },
      squared_distance: Int(total.squared_distance / ticks),
    })
  })
}

// Returns a Miss for each mark of each strike.
pub fn misses(show: Show, tracks: [Track]) -> List<List<Miss>> {
  var found = Misses(show)
  act(show, tracks, (tick, puppet) => found.add(show, tick, puppet.joints))
  found.means(show)
}

// The root mean square of the misses, in grains.
pub fn error_of(all: [List<Miss>]) -> Int {
  var total: i128 = 0, count = 0
  for strike_misses in all {
    for miss in strike_misses { total += miss.squared_distance }
    count += strike_misses.size
  }

  Int(total / count).isqrt()
}

pub fn measured_error(show: Show, tracks: [Track]) -> Int { error_of(misses(show, tracks)) }

// The same measure, taken a tick at a time. `total` adds up the mean squared distances of `count`
// marks, and `held` has a sum for each mark of the strike that's being held.
pub data Tally { total: i128 = 0, count: Size = 0, held: List<i128> = [] }

// `places` has each joint's place at this tick. Ticks have to be added in order.
pub fn Tally.add(edit self, show: Show, tick: Size, places: [Point]) {
  strike = show.script.strikes[show.held_strike(tick) else return]
  @held.grow_to(strike.marks.size, 0)
  for index, mark in strike.marks {
    @held[index] += places[mark.joint].squared_distance(mark.place)
  }

  if tick < strike.last { return }

  for sum in @held { @total += sum / strike.ticks() }
  @count += @held.size
  @held.clear()
}

pub fn Tally.error(self) -> Int { Int(@total / @count).isqrt() }

// A plan is kept in pages, which rehearsals hand to each other. `misses` is what a page added to
// its rehearsal's Tally.
pub data Page { plan: Frozen<PackedPlan>, misses: i128 = 0 }

// Enough pages for rehearsals to follow each other closely, and few enough to be worth a job each.
pub fn page_ticks(show: Show) -> Size { (show.script.last_tick / 200).clamp(64, 512) }

pub fn first_pages(show: Show) -> List<Page> {
  ticks = page_ticks(show)
  parallel.filled_by((show.script.last_tick + 1).ceil_div(ticks), page => {
    Page { plan: Frozen.of(plan.first_plan(show, page * ticks, (page + 1) * ticks).packed()) }
  })
}

// A plan, the measured error of the commands that it gives, and where they take the puppet by the
// end of each page or so.
pub data Performance { pages: List<Page>, error: Int, checkpoints: List<Checkpoint> = [] }
