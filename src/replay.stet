// Acts out the final commands with the plain puppet, for the frames and the picture.
//
// The show is cut into scenes at the performance's checkpoints, so that they can be acted out side
// by side. It all follows from the whole steps that the motors really take, as if from one run.
import parallel
import ./commands { Checkpoint, Commands }
import ./performance { Performance }
import ./picture { ticks_per_frame }
import ./puppets { Puppet }
import ./tables
import ./units { Point }
import ./written { Written }

// This many scenes are held at a time.
const scenes_at_once = 8

// A scene's ticks, as lines of frames.csv, and as the joints at each frame of the picture.
data Frames { lines: List<u8> = [], stills: List<Point> = [] }

spec fn line_at(commands: Commands, tick: Int) -> List<u8> {
  slacks = range_list(0, commands.tracks.size - 1).map(winch => commands.slack_at(tick, winch))
  tables.frame_line(tick, commands.motion_at(tick).joints, slacks)
}

spec fn lines_for(commands: Commands, first: Int, end: Int) -> List<u8> {
  range_list(first, end).flat_map(tick => line_at(commands, tick))
}

fn Frames.add(edit self, commands: Commands, tick: Size, puppet: Puppet) {
  proved require commands.lead_to(puppet, tick)
  claim @lines == old @lines + line_at(commands, tick)

  slacks = List.filled_by(puppet.cords.size, winch => puppet.slack(winch))
  prove every winch in 0..slacks.size { slacks[winch] == commands.slack_at(tick, winch) }
  tables.add_frame(edit @lines, tick, puppet.joints, slacks)
  if tick % ticks_per_frame == 0 { @stills.extend(puppet.joints) }
}

// The first tick of the scene that ends at a cut. The first scene is only tick 0.
spec fn first_tick(cuts: [Checkpoint], cut: Int) -> Int {
  if 0 < cut <= cuts.size { cuts[cut - 1].tick + 1 } else { 0 }
}

fn act_scene(best: Performance, commands: Commands, cut: Size) -> Frames {
  require cut < best.cuts.size
  proved require commands == best.commands
  claim result.lines
    == lines_for(commands, first_tick(best.cuts, cut), first_tick(best.cuts, cut + 1))

  start = best.cuts[max(cut - 1, 0)]
  var puppet = commands.puppet_at(start), frames = Frames {}
  if cut == 0 {
    frames.add(commands, 0, puppet)
    return frames
  }

  for tick in start.tick + 1..best.cuts[cut].tick + 1 {
    invariant commands.lead_to(puppet, tick - 1)
    invariant frames.lines == lines_for(commands, start.tick + 1, tick)

    commands.play(edit puppet, tick)
    frames.add(commands, tick, puppet)
  }

  frames
}

// Passes frames.csv to `add`, and returns the joints at each frame of the picture.
pub fn act_out<E>(
  best: Performance,
  commands: Commands,
  add: fn([u8]) fails E,
) -> (List<Point>, Written) {
  proved require commands == best.commands

  // After its header, the file has each tick's frame, just as the commands produce it.
  claim if succeeds {
    result.1.bytes
      == tables.frames_header(best.stage.show.figure).bytes
        + lines_for(commands, 0, commands.last_tick + 1)
  }

  shape = best.stage.show.figure
  var stills = List<Point>(), file = Written(), first = 0
  stills.reserve((commands.last_tick / ticks_per_frame + 1) * shape.joints.size)
  file.add(tables.frames_header(shape), add)
  spec header = file.bytes
  while first < best.cuts.size {
    invariant file.bytes == header + lines_for(commands, 0, first_tick(best.cuts, first))

    count = min(scenes_at_once, best.cuts.size - first)
    scenes = parallel.filled_by(count, index => act_scene(best, commands, first + index))
    for index, frames in scenes {
      invariant file.bytes == header + lines_for(commands, 0, first_tick(best.cuts, first + index))

      proof lines_join(
        commands,
        first_tick(best.cuts, first + index),
        first_tick(best.cuts, first + index + 1),
      )
      file.add(frames.lines, add)
      stills.extend(frames.stills)
    }

    first += count
  }

  (stills, file)
}

proof fn lines_join(commands: Commands, middle: Int, end: Int) {
  require 0 <= middle <= end
  claim lines_for(commands, 0, middle) + lines_for(commands, middle, end)
    == lines_for(commands, 0, end)
}
