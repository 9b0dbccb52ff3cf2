// The director in its plain form, which the real one has to match exactly. It acts out each trial
// with one puppet, and shares no code with the real one.
import random
import ./measure { Miss }
import ./motor { Track }
import ./performance
import ./plan { Plan, Show, eased, whole }
import ./puppets { Puppet }
import ./stages { Stage }
import ./strains { Strain }
import ./units { Offset, Point }

data Playhead { tick: Size, puppet: Puppet, positions: List<Offset> }

fn Playhead.step(edit self, show: Show, plan: Plan) {
  @tick += 1
  var goals = List<Offset>()
  for index, motor in show.figure.motors() {
    @positions[index] = motor.follow(@positions[index], plan.wish(@tick, index))
    goals.push(motor.grains(@positions[index]))
  }

  @puppet.tick(goals)
}

fn nudged(show: Show, take plan: Plan, peak: Size, reach: Size, nudge: [Int]) -> Plan {
  for index, motor in show.figure.motors() {
    for tick in peak - reach + 1..=min(peak + reach, show.script.last_tick) {
      change = nudge[index] * eased(reach - (tick - peak).abs(), reach) / whole
      edit wish = plan.wish(tick, index)
      wish = i32((wish + change).clamp(motor.rating.low, motor.rating.high))
    }
  }

  plan
}

fn cost(show: Show, plan: Plan, take playhead: Playhead, end: Size) -> F64 {
  var total = 0.0
  while playhead.tick < min(end, show.script.last_tick) {
    playhead.step(show, plan)
    for joint, aim in show.path(playhead.tick) {
      var weight = 0.001
      if show.held_strike(playhead.tick) is some(held) {
        strike = show.script.strikes[held]
        if strike.marks.any(mark => mark.joint == joint) { weight += 1.0 / F64(strike.ticks()) }
      }

      place = playhead.puppet.place(joint)
      (across, up) = (F64(place.x - aim.x), F64(place.y - aim.y))
      total += weight / 1e10 * (across * across + up * up)
    }
  }

  total
}

// Rehearsals are numbered from 0 here.
pub fn revise(show: Show, take plan: Plan, rehearsal: Size) -> Plan {
  homes = show.figure.motors().map(motor => motor.home)
  var playhead = Playhead { tick: 0, puppet: puppets.settled(show.figure), positions: homes }
  var rng = random.new(rehearsal)
  reach = [40, 24, 14][rehearsal % 3]
  for peak in reach + rng.below(reach)..=show.script.last_tick by reach {
    while playhead.tick < peak - reach { playhead.step(show, plan) }
    end = peak + reach + 50
    heights = List.filled_by(plan.motors, _ => 25_000 << rng.below(6))
    var nudges = List.filled(1 + 2 * plan.motors, List.filled(plan.motors, 0))
    for motor, height in heights {
      nudges[2 * motor + 1][motor] = height
      nudges[2 * motor + 2][motor] = -height
    }

    var costs =
      nudges.map(nudge => cost(show, nudged(show, plan, peak, reach, nudge), playhead, end))
    suggested = List.filled_by(plan.motors, motor => {
      (above, below) = (costs[2 * motor + 1], costs[2 * motor + 2])
      slope = (below - above) / 2.0
      multiple = slope / max(below + above - 2.0 * costs[0], slope.abs() / 4.0)
      if slope == 0.0 {
        0
      } else {
        (F64(heights[motor]) * multiple).to_int() else panic("too far")
      }
    })

    for index in 0..16 {
      blend =
        suggested.map(height => height * (if index < 4 { index + 1 } else { rng.below(6) }) / 4)
      costs.push(cost(show, nudged(show, plan, peak, reach, blend), playhead, end))
      nudges.push(blend)
    }

    best = costs.find_min_by(found => found) else panic("there are costs")
    plan = nudged(show, plan, peak, reach, nudges[best])
  }

  plan
}

pub fn tracks(show: Show, plan: Plan) -> List<Track> {
  var found = show.figure.motors().map(motor => Track(motor))
  plan.command(edit found, plan.end())
  found
}

// Cuts a whole plan into pages.
pub fn pages(show: Show, take plan: Plan) -> List<performance.Page> {
  var found = List<performance.Page>()
  while not plan.wishes.is_empty() {
    page = plan.tear_off(min(plan.first + performance.page_ticks(show), plan.end()))
    found.push(performance.Page { plan: Frozen.of(page.packed()) })
  }

  found
}

// Calls `watch` with one puppet at each tick of the commands.
pub fn act<E>(show: Show, commands: [Track], watch: fn(Size, Puppet) fails E) {
  var puppet = puppets.settled(show.figure)
  watch(0, puppet)
  for tick in 1..commands[0].positions.size {
    puppet.tick(commands.map(track => track.grains(tick)))
    watch(tick, puppet)
  }
}

pub fn misses(show: Show, commands: [Track]) -> List<List<Miss>> {
  var frames = List<List<Point>>()
  act(show, commands, (_, puppet) => frames.push(puppet.joints))
  show.script.strikes.map(strike => strike.marks.map(mark => {
    places = frames[strike.first..strike.last + 1].map(frame => frame[mark.joint])
    x = places.sum(place => Int(place.x)) / places.size
    y = places.sum(place => Int(place.y)) / places.size
    squares = places.sum(place => i128(place.squared_distance(mark.place)))
    Miss { reached: Point { x: i32(x), y: i32(y) }, squared_distance: Int(squares / places.size) }
  }))
}

pub fn measured_error(show: Show, commands: [Track]) -> Int {
  all = misses(show, commands).flat_map(marks => marks)
  Int(all.sum(miss => i128(miss.squared_distance)) / all.size).isqrt()
}

pub fn error(show: Show, plan: Plan) -> Int { measured_error(show, tracks(show, plan)) }

// On a tie, it's the first tick's, and then the first part's, with the bones before the strings.
pub fn worst_strain(show: Show, commands: [Track]) -> Strain {
  var worst = Strain {}
  act(show, commands, (tick, puppet) => {
    for index, bone in show.figure.bones {
      amount = (puppet.place(bone.from).distance(puppet.place(bone.to)) - bone.length).abs()
      if amount > worst.amount { worst = Strain { amount, tick, part: :bone(index) } }
    }

    for index in 0..show.figure.winches.size {
      amount = -puppet.slack(index)
      if amount > worst.amount { worst = Strain { amount, tick, part: :string(index) } }
    }
  })

  worst
}

// The real code's performance of a whole plan, with no guesses to go by.
pub fn performance_of(stage: Stage, plan: Plan) -> performance.Performance {
  performance.Performance(stage, performance.Draft { pages: pages(stage.show, plan), estimate: 0 })
}

// Every joint's place at every fourth tick.
pub fn stills(show: Show, commands: [Track]) -> List<Point> {
  var found = List<Point>()
  act(show, commands, (tick, puppet) => {
    if tick % 4 == 0 { found.extend(puppet.joints) }
  })

  found
}

// A clip's last tick by the ticket's words, or none if it doesn't get home in time. The motors stay
// where they are once the commands run out.
pub fn end_of_clip(show: Show, commands: [Track], words_end: Size) -> Size? {
  held = commands.map(track => {
    var longer = copy track
    for _ in 0..words_end + 3000 { longer.follow(longer.grains(longer.positions.size - 1)) }
    longer
  })

  first = puppets.settled(show.figure)
  earliest = max(show.script.last_tick, words_end)
  var puppet = copy first, at_home: List<Bool> = [true]
  for tick in 1..=earliest + 3000 {
    puppet.tick(held.map(track => track.grains(tick)))
    at_home.push(
      held.all(track => track.positions[tick] == track.positions[0])
        and is_near(show, first, puppet)
    )

    if tick < earliest or at_home.last_items(50).has(false) { continue }
    if stays_near(show, first, puppet) { return tick }
  }

  none
}

fn is_near(show: Show, first: Puppet, puppet: Puppet) -> Bool {
  for joint, place in puppet.joints {
    if first.place(joint).squared_distance(place) > show.figure.home_limit.pow(2) { return false }
  }

  true
}

fn stays_near(show: Show, first: Puppet, take puppet: Puppet) -> Bool {
  still = copy puppet.motors
  for _ in 0..300 {
    puppet.tick(still)
    if not is_near(show, first, puppet) { return false }
  }

  true
}

// The real code's performance of a clip's first plan.
pub fn first_performance(stage: Stage) -> performance.Performance {
  performance_of(stage, plan.first_plan(stage.show))
}
