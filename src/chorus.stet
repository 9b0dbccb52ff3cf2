// Simulates sixteen puppets side by side with the plain forces, to measure sixteen scenes at once.
//
// A troupe is quicker still, but it reorders its moves and may give up. Each lane of a chorus is
// proved to follow motion.stet, just as a Puppet is, so a revision can be judged by it.
import ./figure { Figure }
import ./forces { Gain, Gauge, Rod, Shift, steps_per_tick }
import ./motion { Motion, Sweep }
import ./puppets { Puppet, partway }
import ./rows { Lane, lanes }
import ./units { Offset, Place, Point }

// One joint, in every lane.
pub data Places { x: [Place; lanes] = [0; lanes], y: [Place; lanes] = [0; lanes] }

pub type Positions = [Offset; lanes]

inline fn Places.point(self, lane: Size) -> Point {
  require lane < lanes

  Point { x: @x[lane], y: @y[lane] }
}

pub inline fn places_of(point: fn(Lane) -> Point) -> Places {
  claim every lane in 0..lanes { result.point(lane) == point(lane) }

  var found = Places {}
  for lane in 0..lanes {
    Point { x, y } = point(lane)
    (found.x[lane], found.y[lane]) = (x, y)
  }

  found
}

pub spec fn points_in(row: [Places], lane: Size) -> List<Point> {
  require lane < lanes

  row.map(places => places.point(lane))
}

pub spec fn positions_in(motors: [Positions], lane: Size) -> List<Offset> {
  require lane < lanes

  motors.map(positions => positions[lane])
}

pub fn points(row: [Places], lane: Size) -> List<Point> {
  require lane < lanes
  claim result == points_in(row, lane)

  row.map(places => places.point(lane))
}

pub data Chorus { joints: List<Places>, previous: List<Places> }

pub spec fn Chorus.motion(self, lane: Size) -> Motion {
  require lane < lanes

  Motion { joints: points_in(@joints, lane), previous: points_in(@previous, lane) }
}

spec fn Chorus.suits(self, shape: Figure) -> Bool {
  @joints.size == shape.joints.size and @previous.size == shape.joints.size
}

pub spec fn sweep_in(from: [Positions], to: [Positions], lane: Size) -> Sweep {
  require lane < lanes

  Sweep { from: positions_in(from, lane), to: positions_in(to, lane) }
}

// A string's Gauge in every lane.
data Gauges { shifts: [Shift; lanes] = [0; lanes], gains: [Gain; lanes] = [0; lanes] }

inline fn Gauges.gauge(self, lane: Size) -> Gauge {
  require lane < lanes

  Gauge { shift: @shifts[lane], gain: @gains[lane] }
}

spec fn are_gauges(gauges: [Gauges], from: [Positions], to: [Positions]) -> Bool {
  from.size == gauges.size + 1 and to.size == from.size and every winch, found in gauges {
    every lane in 0..lanes {
      found.gauge(lane) == sweep_in(from, to, lane).gauge(winch + 1)
    }
  }
}

fn Gauges.new(from: Positions, to: Positions) -> Gauges {
  claim every lane in 0..lanes {
    max(from[lane], to[lane]) >= figure.min_length
      and result.gauge(lane) == Gauge(max(from[lane], to[lane]))
  }

  var found = Gauges {}
  for lane in 0..lanes {
    Gauge { shift, gain } = Gauge(max(from[lane], to[lane]))
    found.shifts[lane] = shift
    found.gains[lane] = gain
  }

  found
}

// Moves on by a tick, during which each motor goes steadily from one position to the other. Only
// the figure of `model` is used.
pub simd fn Chorus.tick(edit self, model: Puppet, from: [Positions], to: [Positions]) {
  require @joints.size == model.joints.size, @previous.size == @joints.size
  require from.size == model.motors.size, to.size == from.size
  claim @suits(model.shape)
  claim every lane in 0..lanes {
    @motion(lane)
      == motion.after_tick(model.shape, sweep_in(from, to, lane), (old self).motion(lane))
  }

  gauges = List.filled_by(model.cords.size, winch => Gauges(from[winch + 1], to[winch + 1]))
  @slow(model)
  for step in 1..steps_per_tick + 1 {
    invariant every lane in 0..lanes {
      @motion(lane) == motion.after_steps(
        model.shape,
        sweep_in(from, to, lane),
        (old self).motion(lane),
        step - 1,
      )
    }

    @step(model, from, to, gauges, step)
  }
}

inline fn Chorus.slow(edit self, model: Puppet) {
  proved require @suits(model.shape)
  claim @suits(model.shape)
  claim every lane in 0..lanes {
    @motion(lane) == motion.after_drag(model.shape, (old self).motion(lane))
  }

  for index, edit previous in @previous {
    invariant every done in 0..index {
      every lane in 0..lanes {
        @previous[done].point(lane) == forces.slowed(
          @joints[done].point(lane),
          (old @previous)[done].point(lane),
          model.friction,
        )
      }
    }

    invariant every left in index..@previous.size { @previous[left] == (old @previous)[left] }

    previous = slowed(@joints[index], previous, model.friction)
  }
}

inline fn Chorus.step(
  edit self,
  model: Puppet,
  from: [Positions],
  to: [Positions],
  gauges: [Gauges],
  step: puppets.Step,
) {
  proved require @suits(model.shape)
    and gauges.size == model.cords.size
    and are_gauges(gauges, from, to)
  claim @suits(model.shape)
  claim every lane in 0..lanes {
    @motion(lane)
      == motion.after_step(model.shape, sweep_in(from, to, lane), step, (old self).motion(lane))
  }

  coast(@joints, edit @previous)
  swap(edit @joints, edit @previous)
  brace(edit @joints, model)
  pull(edit @joints, model, from, to, gauges, step)
  ground(edit @joints, @previous)
}

// Writes each joint's next place over its previous one.
inline fn coast(joints: [Places], edit others: [Places]) {
  require joints.size == others.size
  claim every lane in 0..lanes {
    points_in(others, lane)
      == motion.after_coasting(points_in(joints, lane), points_in(old others, lane))
  }

  for index, joint in joints {
    invariant every done in 0..index {
      every lane in 0..lanes {
        others[done].point(lane)
          == forces.coasted(joints[done].point(lane), (old others)[done].point(lane))
      }
    }

    others[index] = coasted(joint, others[index])
  }
}

inline fn ground(edit joints: [Places], previous: [Places]) {
  require joints.size == previous.size
  claim every lane in 0..lanes {
    points_in(joints, lane)
      == motion.after_floor(points_in(old joints, lane), points_in(previous, lane))
  }

  for index, before in previous {
    invariant every done in 0..index {
      every lane in 0..lanes {
        joints[done].point(lane)
          == forces.grounded((old joints)[done].point(lane), previous[done].point(lane))
      }
    }

    joints[index] = grounded(joints[index], before)
  }
}

inline fn brace(edit joints: [Places], model: Puppet) {
  proved require joints.size == model.joints.size
  claim every lane in 0..lanes {
    points_in(joints, lane)
      == motion.after_bones(model.shape, points_in(old joints, lane), model.shape.bones.size)
  }

  for index, link in model.links {
    invariant every lane in 0..lanes {
      points_in(joints, lane) == motion.after_bones(model.shape, points_in(old joints, lane), index)
    }

    spec before = joints
    (from, to) = braced(joints[link.from], joints[link.to], link.rod)
    joints[link.from] = from
    joints[link.to] = to
    prove every lane in 0..lanes {
      points_in(joints, lane)
        == points_in(before, lane)
          .with_item_at(link.from, from.point(lane))
          .with_item_at(link.to, to.point(lane))
    }
  }
}

inline fn pull(
  edit joints: [Places],
  model: Puppet,
  from: [Positions],
  to: [Positions],
  gauges: [Gauges],
  step: puppets.Step,
) {
  proved require joints.size == model.joints.size
  proved require gauges.size == model.cords.size and are_gauges(gauges, from, to)
  claim every lane in 0..lanes {
    points_in(joints, lane) == motion.after_strings(
      model.shape,
      sweep_in(from, to, lane),
      step,
      points_in(old joints, lane),
      model.shape.winches.size,
    )
  }

  bar = between(from[0], to[0], step)
  for index, cord in model.cords {
    invariant every lane in 0..lanes {
      points_in(joints, lane) == motion.after_strings(
        model.shape,
        sweep_in(from, to, lane),
        step,
        points_in(old joints, lane),
        index,
      )
    }

    spec before = joints
    lengths = between(from[index + 1], to[index + 1], step)
    end = pulled(joints[cord.joint], bar, cord.hook, model.bar_height, lengths, gauges[index])
    joints[cord.joint] = end
    prove every lane in 0..lanes {
      points_in(joints, lane) == motion.after_string(
        model.shape,
        sweep_in(from, to, lane),
        step,
        points_in(before, lane),
        index,
      )
    } by {
      prove points_in(joints, lane)
        == points_in(before, lane).with_item_at(cord.joint, end.point(lane))
      prove bar[lane] == sweep_in(from, to, lane).position(0, step)
      prove lengths[lane] == sweep_in(from, to, lane).position(index + 1, step)
    }
  }
}

inline fn between(from: Positions, to: Positions, step: puppets.Step) -> Positions {
  claim every lane in 0..lanes { result[lane] == partway(from[lane], to[lane], step) }

  var found = [Offset(0); lanes]
  for lane in 0..lanes { found[lane] = partway(from[lane], to[lane], step) }
  found
}

inline fn slowed(joint: Places, previous: Places, loss: forces.Friction) -> Places {
  claim every lane in 0..lanes {
    result.point(lane) == forces.slowed(joint.point(lane), previous.point(lane), loss)
  }

  places_of(lane => forces.slowed(joint.point(lane), previous.point(lane), loss))
}

inline fn coasted(joint: Places, previous: Places) -> Places {
  claim every lane in 0..lanes {
    result.point(lane) == forces.coasted(joint.point(lane), previous.point(lane))
  }

  places_of(lane => forces.coasted(joint.point(lane), previous.point(lane)))
}

inline fn grounded(joint: Places, previous: Places) -> Places {
  claim every lane in 0..lanes {
    result.point(lane) == forces.grounded(joint.point(lane), previous.point(lane))
  }

  places_of(lane => forces.grounded(joint.point(lane), previous.point(lane)))
}

inline fn braced(from: Places, to: Places, rod: Rod) -> (Places, Places) {
  claim every lane in 0..lanes {
    (result.0.point(lane), result.1.point(lane))
      == forces.braced(from.point(lane), to.point(lane), rod)
  }

  var new_from = Places {}, new_to = Places {}
  for lane in 0..lanes {
    (from_point, to_point) = forces.braced(from.point(lane), to.point(lane), rod)
    (new_from.x[lane], new_from.y[lane]) = (from_point.x, from_point.y)
    (new_to.x[lane], new_to.y[lane]) = (to_point.x, to_point.y)
  }

  (new_from, new_to)
}

inline fn pulled(
  joint: Places,
  bar: Positions,
  hook: Offset,
  height: Offset,
  lengths: Positions,
  gauges: Gauges,
) -> Places {
  claim every lane in 0..lanes {
    top = Point { x: i32(bar[lane] + hook), y: height }
    result.point(lane) == forces.pulled(joint.point(lane), top, lengths[lane], gauges.gauge(lane))
  }

  places_of(lane => {
    top = Point { x: bar[lane] + hook, y: height }
    forces.pulled(joint.point(lane), top, lengths[lane], gauges.gauge(lane))
  })
}
