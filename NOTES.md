# Notes

## Rules that must always hold
1. A string only pulls. It never pushes a joint away, and a slack one does nothing.
2. No winch turns faster than its speed, and neither does the bar.
3. No string gets shorter or longer than its winch allows, and the bar stays on its rail.
4. Rehearsing never makes the show worse: a revision is kept only if its measured error is lower.
   Any number of cores gives the same bytes.
5. Each word begins on its exact cue tick, however late the puppet is, and is heard whole.
6. The frames and the errors that I'm given are what the winch steps that I'm given produce.
7. I'm never given steps that put a bone or a string further off its length than the figure's limit
   on strain, at any tick of the show.
8. If the first plan of a show or a clip isn't over, no number of rehearsals gets it refused.
9. Every clip that I'm given ends at home, with its words finished, so any clip can follow any
   other. Rules 1 to 7 hold to its last tick.
10. Adding, changing or moving one clip never changes a byte of another's files, on any number of
    cores.
11. A clip that's redone with `--only` has just the files and the line in the list that a whole run
    with the same options would give it.
12. `--only` never changes a byte of another clip's files, or its line in the list.
13. After `--only` succeeds, no listed clip has steps beyond the speed or the range of the figure
    that I gave it.
14. After any clip that I'm given, the puppet stays at home for three seconds with the motors still.
15. No sound that follows a tag in a recording is left out without my being told.

## Other rules
- The bar doesn't tilt. It only travels left and right, with each winch fixed to it.
- A motor's speed and range are limited, but not its acceleration or its force.
- A tick is a hundredth of a second.
- The measured error is the root mean square of the distance between each posed joint and its place
  in the pose. Each joint of each pose counts once, however long the pose is held.
- A figure may have one line `strain MM`, from 0.1 to 2,000, and its limit is 5 mm without one. A
  performance is *over* if its worst strain is greater than that. One that equals it isn't.
- Strain is measured at each tick from 0 to the last, and not between ticks or before tick 0. A
  bone's counts whether it's stretched or squeezed, and a slack string has none.
- A revision with a lower error is kept, unless it's over and the performance that it would replace
  isn't. So a first plan that's over is still rehearsed, and a show that gets within the limit stays
  there. A revision whose error isn't lower is dropped, even if it alone is within the limit.
- A performance that's over after the last rehearsal is refused with exit code 1. The message names
  what's most strained at the first worst tick. Nothing is written, and an earlier run's files stay.
- The program lists the cues, and lays the recordings out on one soundtrack. It doesn't drive motors
  or play sound itself.
- A word begins at its recording's first sample. Silence before the voice isn't trimmed.
- A recording with no samples may stand in for a word. Each such file is named once on standard
  error, before the rehearsals.
- A recording that's a link to a file outside its folder is refused, with "access is denied", so that
  a folder from someone else can't bring in other files. So is such a link in an output's place.
- The puppet hangs from still motors for three seconds before tick 0. The show ends a second after
  its last pose or cue, and the soundtrack runs on if its last word is longer.
- A pose that can't be reached, or not in time, isn't refused for that. It shows in errors.csv.
- Events may be written in any order, but two poses can't share a tick, and nor can two words.
- A line ends with LF or CR LF. Any other line break inside one is refused, even in a comment.
- A script needs a pose to strike, and a figure needs a string. No string may be named `bar`.
- Joints that a pose leaves out stay near where they're drawn, apart from its shift.
- The floor stops joints and has friction. Limbs pass through each other, and strings weigh nothing.
- To fit the integers, a bone or a string is at least 1 mm long, a joint weighs 1 g to 100 kg, and a
  motor's speed is from one step a tick to 20 m a second. Walls and a ceiling are 5 m away.
- The picture is framed to show every pose's rings, even far out of reach. A long caption is made
  smaller to fit on one line.
- Errors and strains are compared to 10 nm, so two that print alike may differ.
- Every input is checked before anything is written, and an output never replaces an input.
- A recording is refused if anything follows its sound but padding, chunks of notes and whole ID3
  tags of either version, in any order, since that may be more of the word. A tag that's cut short
  gets the same message. A tag ends where its own size says, and what's inside it isn't looked at.
- A recording is read twice: to check it, before the rehearsals, and to copy it, after them. If it
  has gone by then, or has another length or format, that's a failure to write the soundtrack.
- A show's run removes the six outputs of an earlier run, including its soundtrack, before it
  writes its own. If writing fails, some files are missing, but they're never from two shows. Two
  runs into one folder take turns to write.

## Other rules for clips
- `clip NAME` begins a clip, which has the `at` lines up to the next one, with ticks that count from
  0. A pose serves every line below it. An `at` before the first `clip`, a clip that strikes no
  pose, and a name that's repeated or has `/`, `\` or `.` are mistakes.
- A clip is planned, revised and acted as a script with only its events is. Then it goes home.
- It's *at home* when every motor is on its step of tick 0, and every joint is within 5 mm of its
  place at tick 0. A figure's one line `home MM`, from 0.1 to 2,000, replaces the 5. A joint that's
  just that far away is at home.
- A clip can't end before its acting and its last recording have. From then, it ends at the first
  tick when it's been at home for 50 ticks running, and would stay at home for the next 300 with the
  motors still. It has 30 seconds from then to reach such a tick.
- Those 300 ticks aren't written, and don't count against the 30 seconds or in the clip's strain.
- Those 50 ticks may begin before the acting and the words have ended, so a clip that's already at
  home to stay ends at once.
- A clip's performance includes the way home, where strain counts too. One that doesn't get home in
  time is also *over*, and the rules above decide what's kept and refused.
- If any clip is over, no file changes, and each such clip has a line on standard error. That gives
  its strain if that's over, or else the first motor or the farthest joint that was last astray. If
  it has had its 50 ticks at home as its time runs out, that's the joint that would leave first.
- Every input is checked before any clip is rehearsed. So a clip's soundtrack has to fit in a WAV
  file even if the clip takes all of its 30 seconds.
- A recording has ended at the first tick that begins no sooner than its last sample is over.
- The next clip's frames start from the puppet of tick 0, though the last may leave it up to `home`
  away, and still swinging within that for three seconds. Nothing is promised after those.
- One clip's recordings have to be of one format, but two clips' may differ. A clip with no words
  has no soundtrack.
- An earlier clips.csv is removed before any other file changes, and the new one is written last.
  In each clip's folder, the six outputs are replaced as a show's are. All else is left alone.
- Two clips whose names lead to one folder, by a link or on a disk that ignores case, are a failure
  to write.
- An input that's in the place of one of a show's six outputs is refused even if the script has clips.

## Other rules for redoing one clip
- `--only NAME` rehearses and writes just that clip. The whole script is checked, but only that
  clip's recordings are read. It starts from the first plan, and replaces the clip even by a worse one.
- Its line in clips.csv is replaced where it stands, or added at the end. The other lines stay, even
  those of clips that have left the script. The list is removed first and written last.
- It exits with 2, before rehearsing and with no file changed, if the script has no such clip, or
  `--out` has no clips.csv or can't be added to. It can't be added to if:
  - clips.csv isn't the header and then a line of four cells for each clip, with no name repeated.
    Its lines may end in CR LF, and a last line with no ending is given one.
  - a file or a broken link is in the place of the clip's folder, a folder is in the place of one of
    its files, or the user may not write to `--out` or to the clip's folder.
  - the clip's folder is also `--out` or another listed clip's, by a link or on a disk that ignores case.
  - another listed clip's winches.csv or frames.csv has other columns or another tick 0 than this
    figure gives, or a motor in it takes steps of another size. A line of steps that can't be read
    gets the same message. A drag or a mass that leaves tick 0 of frames.csv as it was is allowed.
  - another listed clip's steps, counted from tick 0, pass this figure's speed or range for any motor
    at any tick. Exactly at a limit is fine. The first such clip is named, with its first such motor.
  - the clip says a word, its folder has a soundtrack, and `--recordings` isn't given. A clip that no
    longer says any word loses its soundtrack, and so does any clip in a run without `--only`.
- A table that's gone, or has no tick 0, isn't checked. Nor is any other change to the figure.
- `--out` is checked and its list is read again when it's the run's turn to write, so runs at the same
  time keep each other's lines. If it can't be added to by then, that's still exit code 2.
- The other clips' recordings count as inputs, so an output never replaces one.
- If the clip's files can't be written, the list is put back without that clip's line. A run that's
  killed as it writes, or can't write the list, leaves none, and then a whole run is needed.
