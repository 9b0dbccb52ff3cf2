// Acts out a set of commands, and measures how far the puppet is from each pose.
import parallel
import ./motor { Track }
import ./plan { Plan, Show }
import ./puppets { Puppet }
import ./units { Offset, Point }

// Calls `watch` with the puppet at each tick of the show. Whatever is measured or drawn comes from
// here, so it all follows from the whole steps that the motors really take.
pub fn act<E>(show: Show, tracks: [Track], watch: fn(Size, Puppet) fails E) {
  var puppet = puppets.settled(show.figure), goals = List.filled(tracks.size, Offset(0))
  watch(0, puppet)
  for tick in 1..=show.script.last_tick {
    for motor, track in tracks { goals[motor] = track.grains(tick) }
    puppet.tick(goals)
    watch(tick, puppet)
  }
}

// How a joint did against its mark, on average over the ticks for which the pose is held.
pub data Miss { reached: Point, squared_distance: Int }

pub fn Miss.distance(self) -> Int { @squared_distance.isqrt() }

data Totals { x: Int = 0, y: Int = 0, squared_distance: i128 = 0 }

// Returns a Miss for each mark of each strike.
pub fn misses(show: Show, tracks: [Track]) -> List<List<Miss>> {
  strikes = show.script.strikes
  var totals = strikes.map(strike => List.filled(strike.marks.size, Totals {}))
  act(show, tracks, (tick, puppet) => {
    if show.held_strike(tick) is some(held) {
      for index, mark in strikes[held].marks {
        place = puppet.place(mark.joint)
        edit total = totals[held][index]
        total.x += place.x
        total.y += place.y
        total.squared_distance += place.squared_distance(mark.place)
      }
    }
  })

  List.filled_by(strikes.size, index => {
    ticks = strikes[index].ticks()
    totals[index].map(total => Miss {
      reached: Point { x: i32(total.x / ticks), y: i32(total.y / ticks) },
      squared_distance: Int(total.squared_distance / ticks),
    })
  })
}

// The root mean square of the misses, in grains.
pub fn measured_error(show: Show, tracks: [Track]) -> Int {
  var total: i128 = 0, count = 0
  for strike_misses in misses(show, tracks) {
    for miss in strike_misses { total += miss.squared_distance }
    count += strike_misses.size
  }

  Int(total / count).isqrt()
}

// The same measure, taken a tick at a time. `total` adds up the mean squared distances of `count`
// marks, and `held` has a sum for each mark of the strike that's being held.
pub data Tally { total: i128 = 0, count: Size = 0, held: List<i128> = [] }

// `places` has each joint's place at this tick. Ticks have to be added in order.
pub fn Tally.add(edit self, show: Show, tick: Size, places: [Point]) {
  strike = show.script.strikes[show.held_strike(tick) else return]
  @held.grow_to(strike.marks.size, 0)
  for index, mark in strike.marks {
    @held[index] += places[mark.joint].squared_distance(mark.place)
  }

  if tick < strike.last { return }

  for sum in @held { @total += sum / strike.ticks() }
  @count += @held.size
  @held.clear()
}

pub fn Tally.error(self) -> Int { Int(@total / @count).isqrt() }

// The most that any bone or string is off its length, in grains, and the first tick when it is.
pub data Strain { amount: Int, tick: Size }

// The simulation gives way where a real stage would stall or snap, as when two strings pull against
// each other. This shows whether a performance relies on that.
pub fn worst_strain(show: Show, tracks: [Track]) -> Strain {
  var worst = Strain { amount: 0, tick: 0 }
  act(show, tracks, (tick, puppet) => {
    var amount = 0
    for winch in 0..show.figure.winches.size { amount = max(amount, -puppet.slack(winch)) }
    for bone in show.figure.bones {
      length = puppet.place(bone.from).distance(puppet.place(bone.to))
      amount = max(amount, (length - bone.length).abs())
    }

    if amount > worst.amount { worst = Strain { amount, tick } }
  })

  worst
}

// A plan is kept in pages, which rehearsals hand to each other. `misses` is what a page added to
// its rehearsal's Tally.
pub data Page { plan: Frozen<Plan>, misses: F64 = 0.0 }

// Enough pages for rehearsals to follow each other closely, and few enough to be worth a job each.
pub fn page_ticks(show: Show) -> Size { (show.script.last_tick / 200).clamp(64, 512) }

pub fn first_pages(show: Show) -> List<Page> {
  ticks = page_ticks(show)
  parallel.filled_by((show.script.last_tick + 1).ceil_div(ticks), page => {
    Page { plan: Frozen.of(plan.first_plan(show, page * ticks, (page + 1) * ticks)) }
  })
}

// A plan, and the measured error of the commands that it gives.
pub data Performance { pages: List<Page>, error: Int }

pub fn Performance.tracks(self, show: Show) -> List<Track> {
  var tracks = show.figure.motors().map(motor => Track(motor))
  for page in @pages { page.plan.command(edit tracks) }
  tracks
}
