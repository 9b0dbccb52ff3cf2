// Tells from a clip's tables whether it's for the same puppet as one that's about to be written.
// One clip can only follow another if they have the same home, a step is as long in both, and the
// motors can take the steps of both.
//
// `next_line` returns a table's lines in turn, without their endings. A table with no tick 0 can't
// be played, so there's nothing in it to disagree with.
import ./figure { Figure }
import ./motor { Excess, Track }
import ./stages { Stage }
import ./tables
import ./units { exact_mm }

// Why a clip isn't for this puppet. The number is an index of the figure's motors.
pub type Misfit = other_figure | overdrives(Size, Excess)

// Whether the same joints start in the same places.
pub fn frames_agree<E>(stage: Stage, next_line: fn() -> List<u8>? fails E) -> Bool {
  found = read_opening(next_line) else return true
  puppet = stage.puppet
  slacks = List.filled_by(puppet.cords.size, winch => puppet.slack(winch))
  var opening = tables.frames_header(stage.show.figure).into_bytes()
  tables.add_frame(edit opening, 0, puppet.joints, slacks)
  found == opening
}

// Returns none if the same motors start in the same positions, take steps of the same size, and
// keep to this figure's speeds and ranges.
pub fn winches_misfit<E>(shape: Figure, next_line: fn() -> List<u8>? fails E) -> Misfit? {
  found = try read_opening(next_line)
  motors = shape.motors()
  var opening = tables.winches_header(shape).into_bytes()
  tables.add_commands(edit opening, motors.map(motor => Track(motor)), 0)
  if found != opening { return :other_figure }

  // The steps are counted as a driver would count them.
  var positions = motors.map(motor => motor.home), has_moved = List.filled(motors.size, false)
  loop {
    line = try next_line()
    cells = line.split(',').list()
    if cells.size != 1 + 2 * motors.size { return :other_figure }
    for index, motor in motors {
      steps = read_steps(cells[1 + 2 * index]) else return :other_figure
      if steps == 0 { continue }
      to = Int(positions[index]) + steps

      // A motor's first move shows the size of its step.
      if not has_moved[index] and cells[2 + 2 * index] != exact_mm(to * motor.rating.step) {
        return :other_figure
      }

      if motor.excess(positions[index], to) is some(excess) { return :overdrives(index, excess) }
      (positions[index], has_moved[index]) = (i32(to), true)
    }
  }
}

fn read_steps(cell: [u8]) -> i32? { i32.of(try cell.to_int()) }

// The header and tick 0.
fn read_opening<E>(next_line: fn() -> List<u8>? fails E) -> List<u8>? {
  header = try next_line()
  first = try next_line()
  concat([header, "\n", first, "\n"])
}
