// The director in its plain form, which the real one has to match exactly. It acts out each trial
// with one puppet, and uses nothing from director.stet, trials.stet, trail.stet or the troupe.
import random
import ./plan { Plan, Show, eased, whole }
import ./puppets { Puppet }
import ./units { Offset }

data Playhead { tick: Size, puppet: Puppet, positions: List<Offset> }

fn Playhead.step(edit self, show: Show, plan: Plan) {
  @tick += 1
  var goals = List<Offset>()
  for index, motor in show.figure.motors() {
    @positions[index] = motor.follow(@positions[index], plan.wish(@tick, index))
    goals.push(motor.grains(@positions[index]))
  }

  @puppet.tick(goals)
}

fn nudged(show: Show, take plan: Plan, peak: Size, reach: Size, nudge: [Int]) -> Plan {
  for index, motor in show.figure.motors() {
    for tick in peak - reach + 1..=min(peak + reach, show.script.last_tick) {
      change = nudge[index] * eased(reach - (tick - peak).abs(), reach) / whole
      edit wish = plan.wish(tick, index)
      wish = i32((wish + change).clamp(motor.rating.low, motor.rating.high))
    }
  }

  plan
}

fn cost(show: Show, plan: Plan, take playhead: Playhead, end: Size) -> F64 {
  var total = 0.0
  while playhead.tick < min(end, show.script.last_tick) {
    playhead.step(show, plan)
    for joint, aim in show.path(playhead.tick) {
      var weight = 0.001
      if show.held_strike(playhead.tick) is some(held) {
        strike = show.script.strikes[held]
        if strike.marks.any(mark => mark.joint == joint) { weight += 1.0 / F64(strike.ticks()) }
      }

      place = playhead.puppet.place(joint)
      (across, up) = (F64(place.x - aim.x), F64(place.y - aim.y))
      total += weight / 1e10 * (across * across + up * up)
    }
  }

  total
}

// Rehearsals are numbered from 0 here.
pub fn revise(show: Show, take plan: Plan, rehearsal: Size) -> Plan {
  homes = show.figure.motors().map(motor => motor.home)
  var playhead = Playhead { tick: 0, puppet: puppets.settled(show.figure), positions: homes }
  var rng = random.new(rehearsal)
  reach = [40, 24, 14][rehearsal % 3]
  for peak in reach + rng.below(reach)..=show.script.last_tick by reach {
    while playhead.tick < peak - reach { playhead.step(show, plan) }
    end = peak + reach + 50
    heights = List.filled_by(plan.motors, _ => 25_000 << rng.below(6))
    var nudges = List.filled(1 + 2 * plan.motors, List.filled(plan.motors, 0))
    for motor, height in heights {
      nudges[2 * motor + 1][motor] = height
      nudges[2 * motor + 2][motor] = -height
    }

    var costs =
      nudges.map(nudge => cost(show, nudged(show, plan, peak, reach, nudge), playhead, end))
    suggested = List.filled_by(plan.motors, motor => {
      (above, below) = (costs[2 * motor + 1], costs[2 * motor + 2])
      slope = (below - above) / 2.0
      multiple = slope / max(below + above - 2.0 * costs[0], slope.abs() / 4.0)
      if slope == 0.0 {
        0
      } else {
        (F64(heights[motor]) * multiple).to_int() else panic("too far")
      }
    })

    for index in 0..16 {
      blend =
        suggested.map(height => height * (if index < 4 { index + 1 } else { rng.below(6) }) / 4)
      costs.push(cost(show, nudged(show, plan, peak, reach, blend), playhead, end))
      nudges.push(blend)
    }

    best = costs.find_min_by(found => found) else panic("there are costs")
    plan = nudged(show, plan, peak, reach, nudges[best])
  }

  plan
}
