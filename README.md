# marionette

Works out the winch steps and bar moves that make a flat string puppet act out timed poses, beside
recordings of spoken words. It makes a first plan by geometry, simulates the puppet with its swing
and its slack strings, and then rehearses to bring it nearer to the poses.

    stet build -o tmp/marionette
    tmp/marionette examples/runa.figure examples/verbs.script --out tmp/show

In a fifth of a second, that takes five Quechua verbs from an error of 13 mm to under 3 mm. Open
tmp/show/stage.svg in a browser to watch them. Green rings show where each pose wants its joints.

- `--rehearsals N` sets how many revisions to try, 20 by default. The same input always gives the
  same output, on any number of cores.
- `--recordings FOLDER` makes a soundtrack from WORD.wav for each word. The files have to be
  uncompressed and of one format, and each has to end by the next word's cue.

It exits with 1 for a mistake in an input, 2 for a wrong option or a file that can't be read, and 3
if it can't write.

## Input
Lengths are in millimeters, up to 2,000. x grows to the right, and y upward from the floor. A tick
is a hundredth of a second, and a script may last up to a day. `#` starts a comment. A name is any
one word, and is declared before it's used.

A **figure** is drawn with the bar at 0, and its bones and strings start as long as they're drawn.

    bar height 500 travel -200 200 speed 300 step 0.1   # mm a second, and mm a motor step
    drag 20                           # thousandths of speed lost in a tick (optional)
    joint body at 0 300 mass 50       # whole grams
    joint elbow at 30 260 mass 5
    joint hand at 80 260 mass 5
    bone body elbow                   # joints turn freely, so use triangles for a rigid part
    bone elbow hand
    string back to body hook 0 length 50 600 speed 300 step 0.1     # hook: its place on the bar
    string wrist to hand hook 80 length 50 600 speed 500 step 0.1   # length: least and most
    paint c0392b width 40 over body   # a disc, a limb or a panel in the picture (optional)

A **script** names poses, and says when to strike them and when to speak.

    pose raised
      put hand at 60 310              # only the joints that a pose puts are measured
    at 50 say napaykuy to greet       # a word, and then any gloss
    at 80 strike raised until 100     # without until, it's for one tick
    at 170 strike rest shift 30 0     # rest is the figure as drawn, and shift moves a pose

## Output
| File | What it has |
|-|-|
| winches.csv | For each tick and motor, the steps to take since the tick before, and the string's length or the bar's place after them. A positive step lets string out, or moves the bar right. Tick 0 has the starting positions. |
| frames.csv | For each tick, where each joint is, and each string's slack |
| errors.csv | For each joint of each pose, where it's wanted, where it got to, and the remaining error |
| cues.csv | Each word's tick |
| stage.svg | The show as a looping animation, with captions |
| soundtrack.wav | The recordings, to be started at tick 0 |

It also prints the *worst strain*, the most that a bone or a string is off its length. A millimeter
or so is normal when a string snaps taut. Much more means that strings are pulling against each
other, or that a very light joint carries a heavy one, so don't run those steps on a real stage.

## Speed
Ten minutes of the example's figure, with 200 recorded verbs and 20 rehearsals, take about 6 s and
19 MB on four cores with AVX-512. That's 18 s on one core, and 14 s on four with only AVX2.
slow/dictionary.py writes that load. Rehearsals overlap on up to eight cores, and `STET_CORES=1`
keeps them to one, which also takes less memory.

## What's proved
- In a Verlet step, a slack string leaves its joint where it is, and a taut one never moves it away
  from its hook or past it. That it pulls hard enough, and is given the right joint, hook and
  length, is only tested. So is the quicker string that rehearsals use, but every frame that's
  written comes from the proved one.
- The steps of each winch, and of the bar, never exceed its speed or take it out of its range,
  whatever the plan asks for. Reading those limits and printing the steps are only tested.
- A revision is kept exactly when its measured error is lower, so rehearsals end with the first plan
  or a better one. Calculating that measure, revising the right plan when rehearsals overlap, and
  that rehearsals improve anything, are only tested. Each run checks that the final steps have the
  error that their rehearsal measured.
- A soundtrack is laid out with every recording starting on the first sample of its cue tick, and
  ending by the next. Reading the cues, copying the recordings to those places, the file's header,
  and which recordings are refused are only tested.
- No WAV file can make its reader panic.

The rest is tested. The simulation is compared with a plain version in floats, a pendulum's period
and a free fall. The sixteen-lane trials, the director and the outputs have to match plain versions
exactly, on generated shows. Nothing guarantees that rehearsals find the best performance. Outside
the WAV module, indexes and arithmetic that aren't proved safe are checked at run time, apart from
the trials' inner loops. Those watch for values that are large enough to wrap, and then start again
with the plain forces. It hasn't been compared with a real puppet.
