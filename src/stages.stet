// What's worked out once for a show or a clip, and is the same for all of its performances.
import ./drive { Drive }
import ./motion
import ./plan { Show }
import ./puppets { Puppet }
import ./troupe { Rig }

// A show, with what all of its rehearsals need. `puppet` is the one at tick 0. Only a clip has an
// `earliest_end`, which is the tick when its acting and its words are both done.
//
// Each performance has a copy, so that it can pass between cores, and they all share the show.
pub type Stage {
  pub readonly show: Frozen<Show>,
  pub readonly puppet: Puppet,
  pub readonly rig: Rig,
  pub readonly drives: List<Drive>,
  pub readonly earliest_end: Size? = none,
}
  claim @puppet.shape == @show.figure and @puppet.motors == motion.homes(@show.figure)
  claim @puppet.motion() == motion.settled(@show.figure)
  claim if @earliest_end is some(tick) { tick >= @show.script.last_tick }

pub fn Stage.new(take show: Show) -> Stage {
  shape = show.figure
  drives = shape.motors().map(motor => Drive(motor))
  Stage { puppet: puppets.settled(shape), rig: Rig(shape), drives, show: Frozen.of(show) }
}

// `words_end` is the tick by which the clip's recordings have ended.
pub fn Stage.for_clip(take show: Show, words_end: Size) -> Stage {
  earliest_end = max(show.script.last_tick, words_end)
  Stage { ..Stage(show), earliest_end }
}
