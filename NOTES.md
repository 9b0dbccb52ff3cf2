# Notes

## Open questions
SPEC.md is a short brief. These are the readings that the program takes, for the owner to confirm.
- **Does the bar tilt?** It's taken only to travel left and right, with each winch fixed to it.
- **Do the motors have limits on acceleration or force?** Only speed and length are limited, so a
  motor may change speed sharply. In the example, a winch changes by 350 mm a second in one tick.
- **Should a run fail if it would tear the figure?** Strings may pull against each other. The worst
  strain is printed, but doesn't stop a run, and rehearsals don't avoid it. If a pose puts the ends
  of a 100 mm bone 240 mm apart, two strings can stretch it by 120 mm. The run then succeeds with an
  error of 23 mm, where a real figure couldn't get under 70. To refuse that takes a limit on strain.
- **What is the measured error?** The root mean square of the distance between each posed joint and
  its place in the pose. Each joint of each pose counts once, however long the pose is held.
- **How long is a tick?** A hundredth of a second.
- **Who speaks the words?** The program lists the cues, and lays the project's recordings out on
  one soundtrack. It doesn't drive motors or play sound itself.
- **Where does a word begin?** At its recording's first sample. Silence before the voice isn't trimmed.
- **Is a recording with no samples a mistake?** It's accepted, so it can stand in for a word that
  hasn't been recorded yet. Nothing warns that the word is silent.
- **May a recording be a link to a file outside its folder?** It's refused, with "access is denied",
  so that a folder from someone else can't bring in other files. So is such a link in an output's place.

## Rules that must always hold
1. A string only pulls. It never pushes a joint away, and a slack one does nothing.
2. No winch turns faster than its speed, and neither does the bar.
3. No string gets shorter or longer than its winch allows, and the bar stays on its rail.
4. Rehearsing never makes the show worse: a revision is kept only if its measured error is lower.
5. Each word begins on its exact cue tick, however late the puppet is, and is heard whole.
6. The frames and the errors that I'm given are what the winch steps that I'm given produce.

## Other rules
- The puppet hangs from still motors for three seconds before tick 0. The show ends a second after
  its last pose or cue, and the soundtrack runs on if its last word is longer.
- A pose that can't be reached, or not in time, isn't refused. It shows in errors.csv.
- Events may be written in any order, but two poses can't share a tick, and nor can two words.
- A line ends with LF or CR LF. Any other line break inside one is refused, even in a comment.
- A script needs a pose to strike, and a figure needs a string. No string may be named `bar`.
- Joints that a pose leaves out stay near where they're drawn, apart from its shift.
- The floor stops joints and has friction. Limbs pass through each other, and strings weigh nothing.
- To fit the integers, a bone or a string is at least 1 mm long, a joint weighs 1 g to 100 kg, and a
  motor's speed is from one step a tick to 20 m a second. Walls and a ceiling are 5 m away.
- The picture is framed to show every pose's rings, even far out of reach. A long caption is made
  smaller to fit on one line.
- Errors are compared to 10 nm, so two that print alike may differ.
- Every input is checked before anything is written, and an output never replaces an input.
- A recording is refused if anything follows its sound but padding, chunks of notes and an ID3 tag,
  since that may be more of the word.
- A recording is read twice: to check it, before the rehearsals, and to copy it, after them. If it
  has gone by then, or has another length or format, that's a failure to write the soundtrack.
- A run removes the six outputs of an earlier run, including its soundtrack, before it writes its
  own. If writing fails, some files are missing, but they're never from two shows. Two runs into one
  folder take turns to write.
