// Tells from a clip's tables whether it's for the same puppet as one that's about to be written.
// One clip can only follow another if they have the same home, and a step is as long in both.
//
// `next_line` returns a table's lines in turn, without their endings. A table with no tick 0 can't
// be played, so there's nothing in it to disagree with.
import ./figure { Figure }
import ./motor { Motor, Track }
import ./tables
import ./trials { Stage }
import ./units { exact_mm }

// Whether the same joints start in the same places.
pub fn frames_agree<E>(stage: Stage, next_line: fn() -> List<u8>? fails E) -> Bool {
  found = read_opening(next_line) else return true
  puppet = stage.puppet
  slacks = List.filled_by(puppet.cords.size, winch => puppet.slack(winch))
  var opening = tables.frames_header(stage.show.figure).into_bytes()
  tables.add_frame(edit opening, 0, puppet.joints, slacks)
  found == opening
}

// Whether the same motors start in the same positions, and take steps of the same size.
pub fn winches_agree<E>(shape: Figure, next_line: fn() -> List<u8>? fails E) -> Bool {
  found = read_opening(next_line) else return true
  motors = shape.motors()
  var opening = tables.winches_header(shape).into_bytes()
  tables.add_commands(edit opening, motors.map(motor => Track(motor)), 0)
  if found != opening { return false }

  // A motor's first move shows the size of its step.
  var has_moved = List.filled(motors.size, false)
  while has_moved.has(false) {
    line = next_line() else break
    cells = line.split(',').list()
    if cells.size != 1 + 2 * motors.size { return false }
    for index, motor in motors {
      steps = cells[1 + 2 * index]
      if has_moved[index] or steps == "0" { continue }
      if not leads_to(motor, steps, cells[2 + 2 * index]) { return false }
      has_moved[index] = true
    }
  }

  true
}

// Whether these steps take the motor from its home to this position, in millimeters.
fn leads_to(motor: Motor, steps: [u8], position: [u8]) -> Bool {
  count = i32.of(steps.to_int() else return false) else return false
  position == exact_mm((Int(motor.home) + count) * motor.rating.step)
}

// The header and tick 0.
fn read_opening<E>(next_line: fn() -> List<u8>? fails E) -> List<u8>? {
  header = try next_line()
  first = try next_line()
  concat([header, "\n", first, "\n"])
}
