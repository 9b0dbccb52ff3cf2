# marionette

Works out the winch steps and bar moves that make a flat string puppet act out timed poses, beside
recordings of spoken words. It makes a first plan by geometry, simulates the puppet with its swing
and its slack strings, and then rehearses to bring it nearer to the poses.

    stet build -o tmp/marionette
    tmp/marionette examples/runa.figure examples/verbs.script --out tmp/show

In a fifth of a second, that takes five Quechua verbs from an error of 13 mm to under 3 mm. Open
tmp/show/stage.svg in a browser to watch them. Green rings show where each pose wants its joints.
examples/clips.script has the same verbs as [clips](#clips), which can be played in any order.

- `--rehearsals N` sets how many revisions to try, 20 by default. The same input always gives the
  same output, on any number of cores.
- `--recordings FOLDER` makes a soundtrack from WORD.wav for each word. The files have to be
  uncompressed and of one format, and each has to end by the next word's cue. One with no
  samples may stand in for a word, and is named on standard error.
- `--only NAME` [redoes one clip](#redoing-one-clip), and leaves the others as they are.

It exits with 1 for a mistake in an input, steps that would tear the figure or a clip that doesn't
get home, 2 for a wrong option, a file that can't be read or a folder that `--only` can't add to, and
3 if it can't write.

## Input
Lengths are in millimeters, up to 2,000. x grows to the right, and y upward from the floor. A tick
is a hundredth of a second, and a script may last up to a day. `#` starts a comment. A name is any
one word, and is declared before it's used.

A **figure** is drawn with the bar at 0, and its bones and strings start as long as they're drawn.

    bar height 500 travel -200 200 speed 300 step 0.1   # mm a second, and mm a motor step
    drag 20                           # thousandths of speed lost in a tick (optional)
    strain 5                          # mm that a bone or a string may be off its length (optional)
    home 5                            # mm that a joint may be from home as a clip ends (optional)
    joint body at 0 300 mass 50       # whole grams
    joint elbow at 30 260 mass 5
    joint hand at 80 260 mass 5
    bone body elbow                   # joints turn freely, so use triangles for a rigid part
    bone elbow hand
    string back to body hook 0 length 50 600 speed 300 step 0.1     # hook: its place on the bar
    string wrist to hand hook 80 length 50 600 speed 500 step 0.1   # length: least and most
    paint c0392b width 40 over body   # a disc, a limb or a panel in the picture (optional)

A **script** names poses, and says when to strike them and when to speak.

    pose raised
      put hand at 60 310              # only the joints that a pose puts are measured
    at 50 say napaykuy to greet       # a word, and then any gloss
    at 80 strike raised until 100     # without until, it's for one tick
    at 170 strike rest shift 30 0     # rest is the figure as drawn, and shift moves a pose

## Output
| File | What it has |
|-|-|
| winches.csv | For each tick and motor, the steps to take since the tick before, and the string's length or the bar's place after them. A positive step lets string out, or moves the bar right. Tick 0 has the starting positions. |
| frames.csv | For each tick, where each joint is, and each string's slack |
| errors.csv | For each joint of each pose, where it's wanted, where it got to, and the remaining error |
| cues.csv | Each word's tick |
| stage.svg | The show as a looping animation, with captions |
| soundtrack.wav | The recordings, to be started at tick 0 |

A motor may change speed sharply, since neither its acceleration nor its force is limited. In the
example, a winch changes by 350 mm a second in one tick.

## Strain
A run also prints the *worst strain*, the most that a bone or a string is off its length at any tick.
A millimeter or so is normal when a string snaps taut. Much more means that strings are pulling
against each other, or that a very light joint carries a heavy one. So a figure has a limit, which is
5 mm unless its `strain` line gives another, from 0.1 to 2,000. Under a loose limit, don't trust the
errors, since a stretched figure reaches poses that a real one can't.

A revision that would take the show over the limit is dropped, even if its error is lower:

    rehearsal 1: error 50.57 mm, dropped for strain 56.94 mm at tick 204

A first plan that's over the limit is still rehearsed, and may come within it. If the show is still
over after the last rehearsal, the run fails. It writes nothing, and leaves an earlier run's files.

    marionette: bone a b is 105.54 mm off its length at tick 92, over the limit of 5.00 mm

## Clips
A line `clip NAME` begins a clip, which has the `at` lines up to the next one. Its ticks count from
0, and a pose serves every line below it. A name can't be repeated, or have `/`, `\` or `.`.

    $ tmp/marionette examples/runa.figure examples/clips.script --out tmp/clips
    napaykuy: error 6.20 mm, rehearsed to 1.82 mm
    puriy: error 11.71 mm, rehearsed to 1.89 mm
    phinkiy: error 14.26 mm, rehearsed to 3.56 mm
    tusuy: error 17.67 mm, rehearsed to 2.98 mm
    tiyay: error 17.85 mm, rehearsed to 2.64 mm
    clips: 5, worst error 3.56 mm in phinkiy

Each clip is rehearsed and acted as a script of its own would be, and then goes home. It's *at home*
when every motor is on its step of tick 0, and every joint is within 5 mm of its place then, or as
far as the figure's `home` line allows, from 0.1 to 2,000. Once its acting and its last recording are
done, it ends as soon as it's been at home for 50 ticks running, and has 30 seconds to manage that.
Those ticks may begin before they're done, so a clip that's already at home ends at once.

The motors usually ease back in a second, and wait for the swing to die down. If that leaves the
puppet astray or tears it, other routes are tried: letting a folded limb down, lifting the feet off
the floor, and going slower or faster. None of them steadies a swing, so a figure with almost no
drag needs a wider `home`, and so may one that stands on the floor.

Each clip gets the files above, to its own end, in a folder of its name. Beside the folders,
clips.csv lists each clip's `last_tick`, `error` and worst `strain`. It's removed first and written
last, so a player can trust it. Other folders, even of clips that have left the script, are left alone.

Strain counts on the way home too, and a clip that doesn't get home is over, just as one that tears
is. If any clip is still over after its rehearsals, each such is named, and no file changes.

    marionette: clip tiyay: joint front_knee doesn't get home

## Redoing one clip
`--only NAME` rehearses and writes just that clip, beside those that are already in `--out`. It gets
what a whole run with the same options would give it. The whole script is checked for mistakes, but
only this clip's recordings are needed.

    $ tmp/marionette examples/runa.figure examples/clips.script --out tmp/clips --only phinkiy -n 200
    phinkiy: error 14.26 mm, rehearsed to 3.06 mm
    clips: 5, redone phinkiy

Its line in clips.csv is replaced where it stands, or added at the end. The other lines stay, even
those of clips that have left the script. Several clips may be redone at once. A later run without
`--only` redoes them all with its own options, so it replaces this work.

If the script has no such clip, or `--out` has no clips.csv or can't be added to, the run says why
and exits with 2, before it rehearses or changes a file. That includes a figure that has changed so
that this clip couldn't follow the others, since its home or a motor's step is different:

    marionette: can't add to tmp/clips: clip napaykuy is for another figure, so run once without --only

Other changes to the figure are allowed, but the other clips aren't checked against them. So after
you lower a speed, for example, redo them all.

## Speed
Ten minutes of the example's figure, with 200 recorded verbs and 20 rehearsals, take about 6 s and
22 MB on four cores with AVX-512. That's 18 s on one core, and 14 s on four with only AVX2.
slow/dictionary.py writes that load. Rehearsals overlap on up to eight cores, and `STET_CORES=1`
keeps them to one, which also takes less memory.

The same 200 verbs as clips take about as long, and 27 MB. A clip that can't get home takes about seven
times as long as one that can, since every rehearsal tries every route. Redoing one of the 200
takes a third of a second, or 2 s with 200 rehearsals.

## What's proved
The numbers are those of the rules in NOTES.md. src/motion.stet says what a figure does under its
commands, src/measure.stet what its error is, src/strains.stet what its strain is, and
src/homecoming.stet when it's at home. The proofs tie the code to those four. What's said of a show
holds for each clip too, with its way home.

1. **Strings only pull.** In every Verlet step of every tick that's measured or written, a string
   moves no joint but the one that the figure ties it to, and never moves that one away from its
   hook or past it. It does nothing if its winch has let out enough to reach the joint. It does
   move the joint if it's stretched 1% past its longest length in that tick. That it pulls by the
   right amount is only tested.
2. **No motor is too fast.** winches.csv has a line for each tick, with steps for each of the
   figure's motors. They never exceed that motor's speed, whatever the plan asks for. A motor does
   go to any whole step that it's asked for, if its limits allow that. That it's asked for what the
   plan says is only tested.
3. **No motor leaves its range.** A driver that counts those steps stays in the range, and gets to
   just the positions that are printed. For both rules, reading the limits from the figure's file
   is only tested.
4. **Rehearsing never makes the show worse.** The first performance and every revision are judged
   by the measured error of their own winch steps. A revision is kept exactly when that's lower and
   it doesn't make a performance over that wasn't. What's written is the first performance or a
   better one, which no rehearsal beat by that rule. That each rehearsal revised the best plan so far
   is checked on every call, since no proof can follow a job between cores. That rehearsals improve
   anything, that the first performance is the plan made by geometry, and that any number of cores
   gives the same bytes, are only tested.
5. **Words are on cue.** A cue has the tick that its line gives, and sorting the script loses none.
   cues.csv lists each with that tick. The soundtrack has the whole of the sound in each word's own
   file, starting on the first sample of its tick, and its header has the right rate and size.
   Splitting the script into lines and words, finding the sound in a WAV file, the silence between
   words, the rest of the header, and which recordings are refused are only tested. That a
   recording's size and format haven't changed is checked as it's copied.
6. **The frames and the errors are the steps' own.** Each line of frames.csv and errors.csv is what
   the steps in winches.csv produce, for the figure and the script that were read. Reading the joints,
   bones and poses from their files, the picture, and the errors that are printed on the terminal are
   only tested.
7. **The steps never tear the figure.** The steps in winches.csv keep every bone and string within
   the figure's limit, to 10 nm, at each tick from 0 to the last. A performance's worst strain is
   that of its own steps, with the first tick that has it, and a bone or a string that has it then.
   Reading the limit from the figure's file, printing the strain and the part's name, and that a
   refused run exits with 1 and changes no file are only tested.
8. **Rehearsing never gets a show refused.** A run is refused as over only if both the first
   performance and the best one, of its show or of one of its clips, really are over. Such a run
   writes no clip. That it names the right clips, and that a soundtrack that was checked still fits
   its file at the clip's end, are only tested.
9. **Every clip ends at home.** The steps in a clip's winches.csv have every motor on its first step,
   and every joint within the figure's distance, for their last 50 ticks. Each of its words has ended
   by its last tick. That it ends at the first tick that it may, and within its 30 seconds, is
   checked on every call. A whole run's clips.csv has each clip's name, last tick, error and strain,
   in order. That `--only` refuses a clip that couldn't follow the others is only tested.
   Reading `home` and the `clip` lines, finding a way home, that a clip is acted as its own script
   would be, its soundtrack's length, what's printed, and that clips.csv is removed first and written
   last are only tested. A clip that's refused may have a way home that wasn't tried.
10. **Clips don't affect each other.** Each clip's stage is made of just the figure, its own events
    and its own words, and its best performance is written to the folder of its name. That its bytes
    are the same whatever the other clips are, and on any number of cores, is only tested.
11. **A redone clip is what a whole run gives.** `--only` writes the script's clip of that name, with
    a stage made of the same things as in a whole run, and the same form of line in the list. That
    the bytes are the same is only tested.
12. **`--only` leaves the other clips alone.** It writes no other clip, and writes this one only after
    removing the list. Any list that it saves has the other lines that it read, unchanged and in
    order, and has this clip's line only if its files were written. Splitting the list into lines and
    joining them again, that this clip's folder is no other's, and that runs at the same time keep
    each other's lines are only tested.

Where those proofs stop:
- The moves in src/forces.stet are the meaning of gravity, bones, drag and the floor, so a mistake
  there would be in the claims too. They're tested against a plain version in floats, a pendulum's
  period and a free fall. It hasn't been compared with a real puppet.
- A claim about a file covers the pieces that go through `Written.add`. That there are no others,
  that each file is saved and has the right name, that the recordings come from the right folder,
  and the tables' headers are only tested.
- They're about runs that finish. No WAV file can make its reader panic, but elsewhere, indexes and
  arithmetic that aren't proved safe are checked at run time.

No rule relies on the director's quick simulation, which only proposes revisions. It uses wrapping
arithmetic, and it's proved that no wrap goes unnoticed: each quick move gives just the plain
force's answer, or an alarm is raised by the end of the tick. That needs the moves to be in a safe
order, which is checked once in each run. Its motors are proved to move as the real ones do, for a
wish that's in their range. That it makes the right moves with the right numbers, and starts again
with the plain forces after an alarm, is only tested: the trials, the director and the outputs have
to match plain versions exactly, on generated shows. Nothing guarantees that rehearsals find the
best performance.
