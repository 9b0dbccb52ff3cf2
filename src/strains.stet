// Measures how far a show's commands put the figure's bones and strings off their lengths.
//
// The simulation gives way where a real stage would stall or snap, as when two strings pull against
// each other. Strain shows whether a performance relies on that.
import ./commands { Commands }
import ./figure { Figure }
import ./forces { squared_span }
import ./puppets { Puppet }
import ./units { Offset, Point }

// Each number is an index of the figure's bones or of its winches.
pub type Part = bone(Size) | string(Size)

pub fn Part.describe(self, shape: Figure) -> Text {
  match self {
    :bone(index) => {
      bone = shape.bones[index]
      "bone {shape.joints[bone.from].name} {shape.joints[bone.to].name}"
    }
    :string(index) => "string {shape.winches[index].name}"
  }
}

// The most that any part is off its length in some ticks, in grains, and the first tick when it is.
// `part` means nothing if there's no strain at all.
pub data Strain { amount: Int = 0, tick: Size = 0, part: Part = :string(0) }

// How much longer or shorter a bone is than it's drawn.
spec fn bone_strain(commands: Commands, tick: Int, index: Int) -> Int {
  bone = commands.stage.show.figure.bones.get(index) else return 0
  joints = commands.motion_at(tick).joints
  length = squared_span(joints[bone.from], joints[bone.to]).isqrt()
  max(length - bone.length, bone.length - length)
}

// A slack string isn't strained.
spec fn string_strain(commands: Commands, tick: Int, index: Int) -> Int {
  max(-commands.slack_at(tick, index), 0)
}

spec fn part_strain(commands: Commands, tick: Int, part: Part) -> Int {
  match part {
    :bone(index) => bone_strain(commands, tick, index)
    :string(index) => string_strain(commands, tick, index)
  }
}

// Whether no bone or string is more than `limit` off its length at a tick.
spec fn is_within(commands: Commands, tick: Int, limit: Int) -> Bool {
  shape = commands.stage.show.figure
  (every bone in 0..shape.bones.size { bone_strain(commands, tick, bone) <= limit })
    and every winch in 0..shape.winches.size { string_strain(commands, tick, winch) <= limit }
}

// Whether the commands keep every bone and string within the figure's limit, all through the show.
pub spec fn are_safe(commands: Commands) -> Bool {
  limit = commands.stage.show.figure.strain_limit
  every tick in 0..commands.last_tick + 1 { is_within(commands, tick, limit) }
}

// Whether its part really has this strain at its tick, which is from `first` and before `end`.
spec fn Strain.is_found_in(self, commands: Commands, first: Int, end: Int) -> Bool {
  (@amount == 0 and @tick == 0)
    or (@amount > 0 and first <= @tick < end and @amount == part_strain(commands, @tick, @part))
}

// Whether this is the commands' worst strain in the ticks from `first` and before `end`.
pub spec fn Strain.is_worst(self, commands: Commands, first: Int, end: Int) -> Bool {
  @is_found_in(commands, first, end) and every tick in first..end {
    is_within(commands, tick, if tick < @tick { @amount - 1 } else { @amount })
  }
}

// Adds the strain of some later ticks. A tie goes to the earlier.
pub fn Strain.add(edit self, later: Strain) {
  if later.amount > @amount { self = later }
}

pub fn Strain.is_over_limit(self, shape: Figure) -> Bool { @amount > shape.strain_limit }

inline fn of_bone(shape: Figure, index: Size, tick: Size, places: [Point]) -> Strain {
  bone = shape.bones[index]
  length = places[bone.from].distance(places[bone.to])
  Strain { amount: (length - bone.length).abs(), tick, part: :bone(index) }
}

// `bar` is the bar's place, and `length` is how much string the winch has let out. The amount is
// negative if that's slack.
inline fn of_string(
  shape: Figure,
  index: Size,
  tick: Size,
  places: [Point],
  bar: Offset,
  length: Offset,
) -> Strain {
  winch = shape.winches[index]
  span = shape.bar.hook_place(bar, winch.hook).distance(places[winch.joint])
  Strain { amount: span - length, tick, part: :string(index) }
}

// The strain at one tick, when the joints are at these places.
pub fn at_tick(commands: Commands, tick: Size, places: [Point]) -> Strain {
  spec are_true = places == commands.motion_at(tick).joints
  claim if are_true { result.is_worst(commands, tick, tick + 1) }

  shape = commands.stage.show.figure
  var worst = Strain {}
  for index in 0..shape.bones.size {
    invariant if are_true {
      worst.is_found_in(commands, tick, tick + 1)
        and every done in 0..index { bone_strain(commands, tick, done) <= worst.amount }
    }

    worst.add(of_bone(shape, index, tick, places))
  }

  bar = commands.tracks[0].grains(tick)
  for index in 0..shape.winches.size {
    invariant if are_true {
      worst.is_found_in(commands, tick, tick + 1)
        and (every done in 0..shape.bones.size {
          bone_strain(commands, tick, done) <= worst.amount
        })
        and every done in 0..index { string_strain(commands, tick, done) <= worst.amount }
    }

    worst.add(of_string(shape, index, tick, places, bar, commands.tracks[index + 1].grains(tick)))
  }

  worst
}

// The same, for a puppet on a way home that isn't in any commands yet.
pub fn of_puppet(shape: Figure, tick: Size, puppet: Puppet) -> Strain {
  (places, motors) = (puppet.joints, puppet.motors)
  var worst = Strain {}
  for index in 0..shape.bones.size { worst.add(of_bone(shape, index, tick, places)) }
  for index in 0..shape.winches.size {
    worst.add(of_string(shape, index, tick, places, motors[0], motors[index + 1]))
  }

  worst
}
