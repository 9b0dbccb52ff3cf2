# Notes

## Rules that must always hold
Those about a show hold for each clip too, to its last tick.

1. A string only pulls. It never pushes a joint away, and a slack one does nothing.
2. No winch passes its speed or its range, and neither does the bar. After `--only` succeeds, that's
   true of every listed clip, for the figure that I gave it.
3. I'm never given steps that put a bone or a string further off its length than the figure's limit
   on strain, at any tick.
4. The frames and the errors that I'm given are what the winch steps that I'm given produce.
5. Rehearsing never makes a show worse. A revision is kept only if its measured error is lower, and
   no number of rehearsals gets a show refused if its first plan isn't over.
6. Each word begins on its exact cue tick, however late the puppet is, and is heard whole. No sound
   that follows a whole tag in its recording is left out without my being told.
7. Every clip that I'm given ends at home with its words finished, and the puppet stays there for
   three seconds with the motors still, so any clip can follow any other.
8. The same input gives the same bytes on any number of cores. A clip's files and its line in
   clips.csv are the same whatever the other clips are, and whether or not it's made by `--only`.
9. `--only` never changes a byte of another clip's files, or its line in clips.csv.
10. Every input is checked before anything is rehearsed or written, and an output never replaces an
    input.

## Figures and scripts
- A line ends with LF or CR LF. Any other line break inside one is refused, even in a comment.
- A figure needs a string, and no string may be named `bar`. It has at most one `strain` line and one
  `home` line.
- A bone or a string is at least 1 mm long, a joint weighs 1 g to 100 kg, and a motor's speed is from
  one step a tick to 20 m a second.
- A script has to strike a pose, and so does each clip. An `at` can't come before the first `clip`.
- Events may be written in any order, but two poses can't share a tick, and nor can two words.

## Acting and measuring
- The bar doesn't tilt. It only travels left and right, with each winch fixed to it.
- The floor stops joints and has friction, and walls and a ceiling are 5 m away. Limbs pass through
  each other, and strings weigh nothing.
- A show ends a second after its last pose or cue, and its soundtrack runs on if its last word is
  longer.
- Joints that a pose leaves out stay near where they're drawn, apart from its shift.
- A pose that can't be reached, or not in time, isn't refused for that. It shows in errors.csv.
- The measured error is the root mean square of the distance between each posed joint and its place
  in the pose. Each joint of each pose counts once, however long the pose is held.
- Strain is measured at each tick from 0 to the last, and not between ticks or outside them. A bone's
  counts whether it's stretched or squeezed, and a slack string has none.
- Errors and strains are compared to 10 nm, so two that print alike may differ. A strain, a distance
  from home, a speed or a position that's exactly at its limit is within it.
- A refusal for being over names what's most strained at the first worst tick, if the strain is over.
  Otherwise it names the first motor or the farthest joint that was last astray, or, if the clip has
  had its 50 ticks at home as its time runs out, the joint that would leave first.
- The picture is framed to show every pose's rings, even far out of reach. A long caption is made
  smaller to fit on one line.

## Recordings
- A word begins at its recording's first sample, so silence before the voice isn't trimmed. It has
  ended at the first tick that begins no sooner than its last sample is over.
- A recording with no samples is named once, before the rehearsals, however often it's said.
- A recording is refused if anything follows its sound but padding, chunks of notes and whole ID3
  tags of either version, in any order, since that may be more of the word. A tag ends where its own
  size says, and one that runs past the file's end gets the same message.
- A recording that has gone by the end of the rehearsals, or has another length or format by then, is
  a failure to write the soundtrack.
- Two clips' recordings may be of different formats. A clip with no words has no soundtrack.
- A clip's soundtrack has to fit in a WAV file even if the clip takes all of its 30 seconds.

## Files and folders
- A run removes the six outputs of an earlier run, including its soundtrack, from each folder that it
  writes them to, and leaves all else there alone. If writing fails, some files are missing, but
  they're never from two shows. Two runs into one folder take turns to write.
- The six outputs' places in `--out` can't hold an input, even if the script has clips. With `--only`,
  the other clips' recordings count as inputs too.
- A recording that's a link to a file outside its folder is refused, with "access is denied", so that
  a folder from someone else can't bring in other files. So is such a link in an output's place.
- A clip's folder can't also be `--out` or another clip's, by a link or on a disk that ignores case.
  In a whole run, that's a failure to write.

## Redoing one clip
- `--only` starts from the first plan, and replaces the clip even by a worse one.
- Beside the reasons in README.md, `--out` can't be added to if:
  - clips.csv isn't the header and then a line of four cells for each clip, with no name repeated.
    Its lines may end in CR LF, and a last line with no ending is given one.
  - a file or a broken link is in the place of the clip's folder, a folder is in the place of one of
    its files, or the user may not write to `--out` or to the clip's folder.
  - the clip's folder is also `--out` or another listed clip's.
  - another listed clip's winches.csv or frames.csv has other columns than this figure gives, or a
    line of steps that can't be read. That clip is said to be for another figure.
- If several clips would pass a motor's limits, the first is named, with its first such motor.
- Another clip's table that's gone, or has no tick 0, isn't checked.
- `--out` is checked again when it's the run's turn to write. If it can't be added to by then, that's
  still exit code 2.
- A clip that no longer says any word loses its soundtrack.
- If the clip's files can't be written, clips.csv is put back without that clip's line. If clips.csv
  itself can't be written, there's none.
