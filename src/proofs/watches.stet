// Why a watch that follows a puppet tells the truth about its commands.
part of watches

spec fn is_far(stage: Stage, places: [Point], joint: Int) -> Bool {
  place = places.get(joint) else return false
  home = stage.puppet.joints.get(joint) else return false
  squared_span(place, home) > stage.show.figure.home_limit * stage.show.figure.home_limit
}

spec fn would_be_far(stage: Stage, puppet: Puppet, ticks: Int, joint: Int) -> Bool {
  later = motion.after_waiting(puppet.shape, puppet.motors, puppet.motion(), ticks)
  is_far(stage, later.joints, joint)
}

// Whether it has been given the ticks after `start` and up to `last`.
spec fn Watch.covers(self, commands: Commands, start: Int, last: Int) -> Bool {
  away = last - @ticks_at_home
  (every tick in away + 1..last + 1 { is_at_home(commands, tick) })
    and (away == start
      or (away > start
        and @stray is some(stray)
        and stray.is_astray(commands, away)
        and not is_at_home(commands, away)))
}

// Whether its outlook is true of the tick `last`, and is only unknown if the clip can't end there.
spec fn Watch.foresees(self, commands: Commands, last: Int) -> Bool {
  is_due = @ticks_at_home >= resting_ticks
    and commands.stage.earliest_end is some(earliest)
    and last >= earliest
  match @outlook {
    :unknown => not is_due
    :stays => is_due and would_stay(commands, last)
    :leaves(ticks, joint) =>
      is_due and 1 <= ticks <= staying_ticks and would_stray(commands, last, ticks, joint)
  }
}

proof fn a_watch_sees_the_commands(commands: Commands, tick: Size, puppet: Puppet) {
  require tick <= commands.last_tick, commands.lead_to(puppet, tick)
  claim every motor in 0..commands.tracks.size {
    is_motor_astray(commands, tick, motor)
      == (puppet.motors[motor] != commands.stage.puppet.motors[motor])
  }

  claim every joint in 0..puppet.joints.size {
    is_joint_astray(commands, tick, joint) == is_far(commands.stage, puppet.joints, joint)
  }

  claim every ticks in 1..staying_ticks + 1 {
    every joint: Size {
      would_stray(commands, tick, ticks, joint)
        == would_be_far(commands.stage, puppet, ticks, joint)
    }
  }
}

// While the puppet is at home its motors are still, so it does just what was foreseen.
proof fn an_outlook_draws_nearer(watch: Watch, commands: Commands, start: Size, tick: Size) {
  require start < tick <= commands.last_tick
  require watch.covers(commands, start, tick - 1), watch.foresees(commands, tick - 1)
  claim if watch.outlook is :leaves(ticks, joint) and is_at_home(commands, tick) {
    ticks > 1 and would_stray(commands, tick, ticks - 1, joint)
  }

  if watch.outlook is :leaves(ticks, _) and is_at_home(commands, tick) {
    // It was at home a tick ago too, so no motor has moved since.
    prove is_at_home(commands, tick - 1)
    prove commands.positions_at(tick) == commands.positions_at(tick - 1)
    motion.waiting_goes_on(
      commands.stage.show.figure,
      commands.positions_at(tick),
      commands.motion_at(tick - 1),
      ticks - 1,
    )
  }
}
