# marionette

This program lets a small string puppet act out verbs beside the recordings of a Quechua dictionary.
You give it a flat jointed figure and a script of timed poses and words. It works out the steps for
the puppet's winches and for the bar that carries them. It makes a first plan by geometry, simulates
the puppet with its swing and its slack strings, and then rehearses to bring it nearer to the poses.
It only writes files, and doesn't drive motors or play sound itself.

To try it, run these commands from the top of the project:

    $ stet build -o tmp/marionette
    $ tmp/marionette examples/runa.figure examples/verbs.script --out tmp/show --rehearsals 3
    first plan: error 13.25 mm
    rehearsal 1: error 8.13 mm, kept
    rehearsal 2: error 6.12 mm, kept
    rehearsal 3: error 4.41 mm, kept
    performance: 14.20 s, error 4.41 mm
    worst strain: 0.56 mm, at tick 1198

That acts out five Quechua verbs. The *error* says how far the joints are from their poses, and the
usual 20 rehearsals take it under 3 mm in a fifth of a second. Open tmp/show/stage.svg in a browser
to watch the show. Green rings show where each pose wants its joints. The file examples/clips.script
has the same verbs as [clips](#clips), which can be played in any order.

Before you rely on the steps, read about the program's [limits](#limits), and about
[what's proved and what's only tested](#whats-proved-and-whats-only-tested).

## Options
- `--out FOLDER` says where to write the files, and is always needed.
- `--rehearsals N` sets how many revisions to try, 20 by default. The same input always gives the
  same output, on any number of cores.
- `--recordings FOLDER` makes a soundtrack from WORD.wav for each word. The files have to be
  uncompressed and of one format, and each has to end by the next word's cue. One with no
  samples may stand in for a word, and is named on standard error. Two takes that are joined end to
  end are refused, even with a tag between them.
- `--only NAME` [redoes one clip](#redoing-one-clip), and leaves the others as they are.

An option that's given twice is a wrong option, even with the same value.

The program exits with 1 for a mistake in an input, steps that would tear the figure or a clip that
doesn't get home. It exits with 2 for a wrong option, a file that can't be read or a folder that
`--only` can't add to, and with 3 if it can't write.

## Input
Lengths are in millimeters, up to 2,000. x grows to the right, and y upward from the floor. A tick
is a hundredth of a second, and a script may last up to a day. `#` starts a comment. A name is any
one word, and is declared before it's used.

A **figure** is drawn with the bar at 0, and its bones and strings start as long as they're drawn.

    bar height 500 travel -200 200 speed 300 step 0.1   # mm a second, and mm a motor step
    drag 20                           # thousandths of speed lost in a tick (optional)
    strain 5                          # mm that a bone or a string may be off its length (optional)
    home 5                            # mm that a joint may be from home as a clip ends (optional)
    joint body at 0 300 mass 50       # whole grams
    joint elbow at 30 260 mass 5
    joint hand at 80 260 mass 5
    bone body elbow                   # joints turn freely, so use triangles for a rigid part
    bone elbow hand
    string back to body hook 0 length 50 600 speed 300 step 0.1     # hook: its place on the bar
    string wrist to hand hook 80 length 50 600 speed 500 step 0.1   # length: least and most
    paint c0392b width 40 over body   # a disc, a limb or a panel in the picture (optional)

A **script** names poses, and says when to strike them and when to speak.

    pose raised
      put hand at 60 310              # only the joints that a pose puts are measured
    at 50 say napaykuy to greet       # a word, and then any gloss
    at 80 strike raised until 100     # without until, it's for one tick
    at 170 strike rest shift 30 0     # rest is the figure as drawn, and shift moves a pose

## Output
| File | What it has |
|-|-|
| winches.csv | For each tick and motor, the steps to take since the tick before, and the string's length or the bar's place after them. A positive step lets string out, or moves the bar right. Tick 0 has the starting positions. |
| frames.csv | For each tick, where each joint is, and each string's slack |
| errors.csv | For each joint of each pose, where it's wanted, where it got to, and the remaining error |
| cues.csv | Each word's tick |
| stage.svg | The show as a looping animation, with captions |
| soundtrack.wav | The recordings, to be started at tick 0 |

A motor may change speed sharply, since neither its acceleration nor its force is limited. In the
example, a winch changes by 350 mm a second in one tick.

## Strain
A run also prints the *worst strain*, the most that a bone or a string is off its length at any tick.
A millimeter or so is normal when a string snaps taut. Much more means that strings are pulling
against each other, or that a very light joint carries a heavy one. So a figure has a limit, which is
5 mm unless its `strain` line gives another, from 0.1 to 2,000. Under a loose limit, don't trust the
errors, since a stretched figure reaches poses that a real one can't.

A revision that would take the show over the limit is dropped, even if its error is lower:

    rehearsal 1: error 50.57 mm, dropped for strain 56.94 mm at tick 204

A first plan that's over the limit is still rehearsed, and may come within it. If the show is still
over after the last rehearsal, the run fails. It writes nothing, and leaves an earlier run's files.

    marionette: bone a b is 105.54 mm off its length at tick 92, over the limit of 5.00 mm

## Clips
A line `clip NAME` begins a clip, which has the `at` lines up to the next one. Its ticks count from
0, and a pose serves every line below it. A name can't be repeated, or have `/`, `\` or `.`.

    $ tmp/marionette examples/runa.figure examples/clips.script --out tmp/clips
    napaykuy: error 6.20 mm, rehearsed to 1.82 mm
    puriy: error 11.71 mm, rehearsed to 1.89 mm
    phinkiy: error 14.26 mm, rehearsed to 3.56 mm
    tusuy: error 17.67 mm, rehearsed to 2.98 mm
    tiyay: error 17.85 mm, rehearsed to 2.64 mm
    clips: 5, worst error 3.56 mm in phinkiy

Each clip is rehearsed and acted as a script of its own would be, and then goes home. It's *at home*
when every motor is on its step of tick 0, and every joint is within 5 mm of its place then, or as
far as the figure's `home` line allows, from 0.1 to 2,000. Once its acting and its last recording are
done, it ends as soon as it's been at home for 50 ticks running, and would stay there for the next
300 with the motors still. It has 30 seconds to manage that. The 50 may begin before they're done, so
a clip that's already home to stay ends at once. The 300 aren't written, and don't count against the
30 seconds. Nothing is promised beyond those three seconds: a balanced figure may still topple later.

The motors usually ease back in a second, and wait for the swing to die down. If that leaves the
puppet astray or tears it, other routes are tried: letting a folded limb down, lifting the feet off
the floor, and going slower or faster. None of them steadies a swing, so a figure with almost no
drag needs a wider `home`, and so may one that stands on the floor.

Each clip gets the files above, to its own end, in a folder of its name. Beside the folders,
clips.csv lists each clip's `last_tick`, `error` and worst `strain`. It's removed first and written
last, so a player can trust it. Other folders, even of clips that have left the script, are left alone.

Strain counts on the way home too, and a clip that doesn't get home is over, just as one that tears
is. If any clip is still over after its rehearsals, each such is named, and no file changes.

    marionette: clip tiyay: joint front_knee doesn't get home

## Redoing one clip
`--only NAME` rehearses and writes just that clip, beside those that are already in `--out`. It gets
what a whole run with the same options would give it. The whole script is checked for mistakes, but
only this clip's recordings are needed.

    $ tmp/marionette examples/runa.figure examples/clips.script --out tmp/clips --only phinkiy -n 200
    phinkiy: error 14.26 mm, rehearsed to 3.06 mm
    clips: 5, redone phinkiy

Its line in clips.csv is replaced where it stands, or added at the end. The other lines stay, even
those of clips that have left the script. Each clip needs a run of its own, but several such runs
may go at once. A later run without `--only` redoes them all with its own options, so it replaces this
work.

If the script has no such clip, or `--out` has no clips.csv or can't be added to, the run says why
and exits with 2, before it rehearses or changes a file. That includes a figure that has changed so
that this clip couldn't follow the others, since its home or a motor's step is different:

    marionette: can't add to tmp/clips: clip napaykuy is for another figure, so run once without --only

Even a new `drag` does that, if it moves tick 0 in frames.csv at all. The run is also refused if
another listed clip's steps would pass this figure's speed or range, for any motor at any tick:

    marionette: can't add to tmp/clips: clip puriy would take bar past its speed, so run once without --only

Other changes to the figure are allowed. A new `strain` or `home` isn't checked against the other
clips, and nor is a drag or a mass that leaves tick 0 as it was. To hold them to it, redo them all.

If the clip says a word and its folder has a soundtrack, a run without `--recordings` is refused in
the same way. Give that option, or remove the soundtrack. A run without `--only` does drop it.

## Limits
- **A clip may do worse straight after another.** It's measured from the exact puppet of tick 0, and
  the clip before may leave that up to `home` away and still swinging. Its error and its strain may
  then be several times what's listed, and even pass the limit on strain, though a pause between clips
  or a tighter `home` may help.
- **A real puppet may miss by more than the error says.** Part of what rehearsals gain is particular
  to this simulation, and a finer one more than doubled the errors of some clips. Try each clip on the
  real puppet, and compare it with its first plan, which `--rehearsals 0` gives.
- **Home may be in mid-swing.** It's where the figure is after hanging for three seconds, so a loose
  limb that's drawn far from rest can get even a still clip refused with "doesn't get home". Draw the
  figure as it hangs, or give it a wider `home`.
- **A thin triangle can turn inside out,** with too little strain to be refused. Make the triangles of
  a rigid part fat, and watch stage.svg.
- **A run that's stopped as it writes leaves no clips.csv,** and so may one that can't write. `--only`
  then asks for a whole run, which replaces every clip that you've redone, so keep a copy of the
  folder to put back.
- **A show can overwrite a clip.** A script without clips that's run into a listed clip's folder
  replaces that clip, and clips.csv keeps its old line. Give a show a folder of its own, or redo that
  clip with `--only` afterward.
- **Redoing a clip changes any other that links to its files.** A symbolic link, such as a tool that
  merges duplicates may leave, gets the new file with no warning. Use copies or hard links.
- **An ID3 tag that's cut short passes for a whole one** if the size that it states covers all of the
  sound after it, and that sound is then left out with no warning. So is sound past a header's end
  that happens to spell a chunk of notes. Save each word afresh from a sound editor, and don't join
  files end to end.

## Speed
Ten minutes of the example's figure, with 200 recorded verbs and 20 rehearsals, take about 6 s and
22 MB on four cores with AVX-512. That's 18 s on one core, and 14 s on four with only AVX2.
slow/dictionary.py writes that load. Rehearsals overlap on up to eight cores, and `STET_CORES=1`
keeps them to one, which also takes less memory.

The same 200 verbs as clips take about as long, and 27 MB. A clip that can't get home takes about seven
times as long as one that can, since every rehearsal tries every route. Redoing one of the 200
takes a third of a second, or 2 s with 200 rehearsals. It reads all of the other clips' steps, so
a day-long one adds a second or more.

## What's proved and what's only tested
What's *proved* holds for every input. What's *checked on every call* stops the program if it's ever
false. What's *only tested* has held for the inputs that the tests try. All that's said here of a
show holds for each clip too, with its way home.

### The motors and the figure
It's proved that:
- The file winches.csv has steps for every motor at every tick, and they never exceed its speed. A
  driver that counts them stays in the motor's range, and gets to just the positions that are printed.
- Within its limits, a motor goes to any whole step that it's asked for.
- A string moves only the joint that it's tied to, and only toward its hook. A slack one does nothing,
  and one that's stretched by 1% does pull.
- The steps keep every bone and string within the figure's limit on strain, to 10 nm, at each tick.
  The worst strain that's found, with its tick and its bone or string, is that of those steps.
- Each line of frames.csv and errors.csv is what those steps produce in the simulation.

It's only tested that a motor is asked for what the plan says, and that a string pulls as hard as it
should.

### Rehearsals
A performance is *over* if it passes the limit on strain, or is a clip that doesn't get home. It's
proved that:
- A revision is kept exactly when its own steps give a lower error, unless it's over and the best so
  far isn't. What's written is the first plan or a better one, and no rehearsal beat it by that rule.
- Rehearsing never gets a run refused. A run is refused as over only if a show's or a clip's first
  plan and its best are both over, and it then writes no clip.

That each rehearsal revised the best plan so far is checked on every call.

It's only tested that the first plan is the one made by geometry, and that rehearsals improve
anything. They may not find the best performance. It's also only tested that a refused run changes no
other file, and that any number of cores gives the same bytes.

### Words and recordings
It's proved that:
- The file cues.csv has every word, at the tick that its line gives.
- The soundtrack has all of the sound that was found in each word's own file, from the first sample
  of that tick.
- With `--recordings`, a clip's words have ended by its last tick.

That a recording's size and format haven't changed is checked as it's copied.

Finding a file's sound and its rate is only tested, and so is which recordings are refused, such as
those with more sound after a tag. It's also only tested that the recordings come from the right
folder, that there's silence between words, and that a clip's soundtrack ends with the clip and still
fits in a WAV file then.

### Clips
It's proved that:
- Every clip ends at home. For its last 50 ticks, every motor is on its first step, and every joint is
  within the figure's `home` distance.
- With the motors still, every joint stays within that distance for 300 more ticks. That's for the
  figure that the clip was made with.
- Each clip is rehearsed with the figure, its own events and its own words, and goes in the folder of
  its name.
- A whole run's clips.csv has each clip's name, last tick, error and strain, in order.

That a clip ends as soon as it may, and within its 30 seconds, is checked on every call.

Finding a way home is only tested, and a clip that's refused may have one that wasn't tried. It's also
only tested that a clip is acted as its own script would be, and that its bytes are the same whatever
the other clips are.

### Redoing one clip
It's proved that:
- A run with `--only` writes the script's clip of that name, from the same figure, events and words as
  a whole run, and with the same form of line in clips.csv.
- It writes no other clip, and writes this one only after removing clips.csv.
- Any clips.csv that it saves has the other lines that it read, unchanged and in order. It has this
  clip's line only if the clip's files were written.
- A clip that says a word is only redone without a soundtrack if its folder had none.
- The check of one move in another clip allows just what the motor's speed and range do.

It's only tested that the bytes are those of a whole run, that every move of every other listed clip
is read and checked, and that a figure that has changed is refused. It's also only tested that no
other clip's files are deleted, that this clip's folder is no other's, and that runs at the same time
keep each other's lines.

### Where all of the proofs stop
- **One clip after another.** What's proved of frames, errors, strain and home is for a puppet that
  starts exactly as at tick 0. It isn't proved or tested for a clip that follows another.
- **The physics.** The proofs take src/forces.stet as the meaning of gravity, bones, drag and the
  floor, so they'd miss a mistake there. It's tested against a plain version in floats, a pendulum's
  period and a free fall, but hasn't been compared with a real puppet.
- **Reading.** The proofs are about the figure, the script and clips.csv as they were read. Reading
  them is only tested, including the motors' limits, `strain`, `home` and the `clip` lines.
- **Saving.** The proofs cover the tables' rows, and the soundtrack's words, rate and size. It's only
  tested that the files have nothing else but the right headers, that each is saved under the right
  name and never over an input, and that a whole run removes clips.csv first and writes it last.
  Joining that file's lines again for `--only` is only tested too.
- **The rest of the command.** The picture, what's printed and the exit codes are only tested.
- **Crashes.** The proofs are about runs that finish. No WAV file can crash its reader, but elsewhere
  some indexes and arithmetic are only checked at run time.

## The simulations
The program simulates the figure in several ways, for speed. The rules rely only on the first four
of these files in src/. The other three just help the *director* to propose a revision, which is
then measured by a proved simulation before it's kept.

| File | What it is | How it's checked |
|-|-|-|
| forces.stet | It says what gravity, drag, a bone, a string and the floor each do to a joint in one Verlet step. | The proofs take it as the physics, and it's tested. |
| motion.stet | It says in what order those forces act in a tick. It's only for claims, and never runs. | It's what the claims mean by the figure's motion. |
| puppets.stet | A *puppet* is one figure, simulated plainly. It gives tick 0 and the frames, and judges whether a clip gets home. | It's proved to follow motion.stet. |
| chorus.stet | A *chorus* is sixteen puppets that each act a different scene of one performance, to measure its error and its strain. | Each is proved to follow motion.stet. |
| troupe.stet | A *troupe* is sixteen puppets that each try a different change to one passage, for the director. | It's tested to give just what a puppet does. |
| rows.stet | *Rows* are what a troupe is made of. They're the forces in fewer instructions, and raise an alarm where that could matter. | Each move is proved to be the plain one while the alarm is quiet. |
| rider.stet | The *rider* is one more puppet that goes along with a troupe, and acts the passage unchanged. | Its moves are proved in the same way, and it's tested with the troupe. |

It's also proved that no overflow in a troupe goes unnoticed, if its moves are in a safe order, which
is checked in each run. Its motors are proved to move as the real ones do, when they're asked for a
position in their range.

To see just what the other claims mean, read src/measure.stet for a performance's error,
src/strains.stet for its strain, and src/homecoming.stet for when a clip is at home.
