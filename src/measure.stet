// Measures how far a show's commands leave the puppet from each pose.
import ./commands { Commands }
import ./forces { squared_span }
import ./script { Mark, Strike }
import ./units { Point }

// How a joint did against its mark, on average over the ticks for which the pose is held.
pub data Miss { reached: Point, squared_distance: Int }

pub fn Miss.distance(self) -> Int { @squared_distance.isqrt() }

spec fn place_at(commands: Commands, tick: Int, mark: Mark) -> Point {
  commands.motion_at(tick).joints.get(mark.joint) else mark.place
}

spec data Sums { x: Int, y: Int, squared_distance: Int }

// Adds up where a mark's joint is, and how far off, in the ticks from `first` and before `end`.
spec fn sums(commands: Commands, mark: Mark, first: Int, end: Int) -> Sums {
  decreases end - first

  if end <= first { return Sums { x: 0, y: 0, squared_distance: 0 } }
  (earlier, place) = (sums(commands, mark, first, end - 1), place_at(commands, end - 1, mark))
  Sums {
    x: earlier.x + place.x,
    y: earlier.y + place.y,
    squared_distance: earlier.squared_distance + squared_span(place, mark.place),
  }
}

spec fn means(commands: Commands, strike: Strike, mark: Mark) -> Sums {
  all = sums(commands, mark, strike.first, strike.last + 1)
  ticks = max(strike.last + 1 - strike.first, 1)
  Sums { x: all.x / ticks, y: all.y / ticks, squared_distance: all.squared_distance / ticks }
}

spec fn are_misses_of(commands: Commands, strike: Strike, misses: [Miss]) -> Bool {
  misses.size == strike.marks.size and every at, miss in misses {
    means(commands, strike, strike.marks[at])
      == Sums { x: miss.reached.x, y: miss.reached.y, squared_distance: miss.squared_distance }
  }
}

// Whether these are the commands' misses, for each mark of each strike.
pub spec fn are_misses(commands: Commands, all: [List<Miss>]) -> Bool {
  all.size == commands.stage.show.script.strikes.size and every index, misses in all {
    are_misses_of(commands, commands.stage.show.script.strikes[index], misses)
  }
}

spec fn strike_total(commands: Commands, strike: Strike) -> Int {
  strike.marks.sum(mark => means(commands, strike, mark).squared_distance)
}

// The square of the measured error. Each mark of each strike counts once.
pub spec fn mean_square_error(commands: Commands) -> Int {
  opaque

  strikes = commands.stage.show.script.strikes
  strikes.sum(strike => strike_total(commands, strike))
    / max(strikes.sum(strike => strike.marks.size), 1)
}

// Whether this is the commands' measured error, in whole grains.
pub spec fn is_error(commands: Commands, error: Int) -> Bool {
  error >= 0 and error * error <= mean_square_error(commands) < (error + 1) * (error + 1)
}

data Totals { x: Int = 0, y: Int = 0, squared_distance: i128 = 0 }

// The totals for each mark of each strike, as a show is acted out.
pub type Misses { totals: List<List<Totals>> }

spec fn Totals.sums(self) -> Sums { Sums { x: @x, y: @y, squared_distance: @squared_distance } }

spec fn are_totals_of(commands: Commands, strike: Strike, totals: [Totals], end: Int) -> Bool {
  totals.size == strike.marks.size and every at, total in totals {
    total.sums() == sums(commands, strike.marks[at], strike.first, min(strike.last + 1, end))
  }
}

// Whether it has added each of the ticks before `end`, once.
pub spec fn Misses.cover(self, commands: Commands, end: Int) -> Bool {
  @totals.size == commands.stage.show.script.strikes.size and every index, totals in @totals {
    are_totals_of(commands, commands.stage.show.script.strikes[index], totals, end)
  }
}

pub fn Misses.new(commands: Commands) -> Misses {
  claim result.cover(commands, 0)

  strikes = commands.stage.show.script.strikes
  Misses { totals: strikes.map(strike => List.filled(strike.marks.size, Totals {})) }
}

// Whether these are the joints' places at a tick. They only matter if a pose is held then.
pub spec fn are_places(commands: Commands, tick: Int, places: [Point]) -> Bool {
  places == commands.motion_at(tick).joints or every strike in commands.stage.show.script.strikes {
    not strike.first <= tick <= strike.last
  }
}

pub fn Misses.add(edit self, commands: Commands, tick: Size, places: [Point]) {
  proved require @cover(commands, tick) and are_places(commands, tick, places)
  claim @cover(commands, tick + 1)

  show = commands.stage.show
  held = show.held_strike(tick) else return
  add_marks(edit @totals[held], show.script.strikes[held].marks, places)
}

fn add_marks(edit totals: [Totals], marks: [Mark], places: [Point]) {
  require totals.size == marks.size
  claim every at, mark in marks { is_added((old totals)[at], totals[at], mark, places) }

  for at, mark in marks {
    place = places[mark.joint]
    edit total = totals[at]
    total.x += place.x
    total.y += place.y
    total.squared_distance += place.squared_distance(mark.place)
  }
}

spec fn is_added(before: Totals, after: Totals, mark: Mark, places: [Point]) -> Bool {
  places.get(mark.joint) is some(place)
    and after.x == before.x + place.x
    and after.y == before.y + place.y
    and after.squared_distance == before.squared_distance + squared_span(place, mark.place)
}

// Returns a Miss for each mark of each strike.
pub fn Misses.means(self, commands: Commands) -> List<List<Miss>> {
  proved require @cover(commands, commands.last_tick + 1)
  claim are_misses(commands, result)

  List.filled_by(@totals.size, index => {
    ticks = commands.stage.show.script.strikes[index].ticks()
    @totals[index].map(total => Miss {
      reached: Point { x: i32(total.x / ticks), y: i32(total.y / ticks) },
      squared_distance: Int(total.squared_distance / ticks),
    })
  })
}

// The root mean square of the misses, in grains.
pub fn error_of(commands: Commands, all: [List<Miss>]) -> Int {
  proved require are_misses(commands, all)
  claim is_error(commands, result)

  strikes = commands.stage.show.script.strikes
  var total: i128 = 0, count = 0
  for index, strike in strikes {
    invariant total == strikes[..index].sum(done => strike_total(commands, done))
    invariant count == strikes[..index].sum(done => done.marks.size)

    spec earlier = total
    for at, miss in all[index] {
      invariant total
        == earlier + strike.marks[..at].sum(mark => means(commands, strike, mark).squared_distance)

      total += miss.squared_distance
    }

    count += strike.marks.size
  }

  Int(total / count).isqrt()
}
