# Reviews

## 2027-01-09, at 30a52c1
One small bug, and six questions for the owner. The first question matters more than the bug.

### What I tried
- 1,500 random figures and scripts, as shows and as clips, with sizes, masses, steps and drags at
  their limits. None panicked. The 1,014 that were written had the same bytes on one core and on
  four, kept to their motors' limits, and had their words on cue. `--only` gave the same bytes again.
- A separate replay of winches.csv, for the five example clips and the 200 of slow/dictionary.py. It
  matched frames.csv to 0.01 mm. I then used it to play one clip after another.
- Odd names (apostrophes, commas, quotes, accents, odd spaces, 255 and 256 bytes), odd numbers,
  inputs from pipes, and WAV files that are 8-bit, 24-bit, float, tagged, cut short or joined.
- `--only` with links, missing folders, a cut or resaved list, a changed figure, a recording that
  changes during the run, a signal as it writes, and 45 runs at once.
- 5,000 clips (5 s), a day-long clip (30 s), and 4,000 rehearsals of one verb (18 s).

### Bug: sound that follows an ID3v2 tag is dropped without a word
The input is a recording that's joined from two takes, as by `cat one.wav two.wav`, where the first
ends with an ID3v2 tag:

    mkdir -p tmp/words && python3 - <<'END'
    import struct
    def wav(sound):
        header = struct.pack("<4sI8sIHHIIHH4sI", b"RIFF", 36 + len(sound), b"WAVEfmt ", 16, 1, 1,
                             8000, 16000, 2, 16, b"data", len(sound))
        return header + sound
    tag = b"ID3\3\0\0\0\0\0\x0d" + b"TIT2\0\0\0\3\0\0\0pu"
    open("tmp/words/puriy.wav", "wb").write(wav(b"AA" * 4000) + tag + wav(b"BB" * 4000))
    END
    printf 'at 0 say puriy\nat 5 strike rest\n' > tmp/script
    tmp/main examples/runa.figure tmp/script -r tmp/words -o tmp/show -n 0

- **The right answer** is exit code 1, and "it goes on past the end that its header gives". NOTES.md
  says that a recording is refused if anything follows its sound but padding, notes and an ID3 tag,
  since that may be more of the word. It is refused with no tag between the takes, or an ID3v1 tag.
- **The program** exits with 0 and no warning. The soundtrack has the first half second, and none of
  the second.

### For the owner to decide
These are gaps that NOTES.md or README.md names, or that follow from its rules. Each could hurt.

1. **Should a clip be checked as it plays after another?** Each is measured from the exact puppet of
   tick 0, but the one before may leave it 5 mm away and swinging, and that difference grows. With
   the default 20 rehearsals, and no pause between clips:
   - In the example, tusuy is listed at 2.98 mm, and has an error of 7.07 mm after tiyay. After
     phinkiy, a joint of tiyay gets 67 mm from where frames.csv has it.
   - Of the dictionary's 199 neighboring pairs, 26 more than double the second clip's error. verb144
     goes from 7.51 mm to 26.06 mm.
   - With `strain 1` added to the figure, verb100 and verb101 are accepted with strains of 0.46 and
     0.39 mm. Played in that order they reach 1.70 mm, which is over the limit.

   No pair passed the default limit of 5 mm, and each got home. A pause or a tighter `home` may help.
2. **Should `--only` refuse a figure with tighter limits?** This is the open question in NOTES.md. I
   cut the bar's speed from 300 to 50 and redid one clip. It exited with 0 and no warning, and the
   list kept a clip that drives the bar at 180 mm a second. Cutting the travel from -200 to -20 kept
   one that goes to -60.
3. **Should a lost list cost every clip that was redone?** Ctrl-C while `--only` writes leaves no
   clips.csv. So does a whole run that finds a file in the place of one clip's folder, though it has
   changed no clip. `--only` is then refused, and the whole run that it asks for replaces that work.
4. **Should `--only` without `--recordings` warn?** It deletes the clip's soundtrack.wav and exits
   with 0, so that one verb is silent among the rest. A whole run with those options has none either.
5. **Should home be where the figure comes to rest?** It's where the figure is after hanging for
   three seconds, which may be in mid-swing. With an unstrung arm of 200 mm that's drawn straight out,
   and the default drag, the hand is 11 mm from rest at tick 0. Even a clip that only strikes `rest`
   is then refused with "joint hand doesn't get home", which doesn't point to the drawing.
6. **Should `--only` refuse a clip whose file another clip links to?** If b/soundtrack.wav is a
   symbolic link to a/soundtrack.wav, as a tool that merges duplicates may leave it, then redoing a
   changes what b plays, with no warning. Hard links are safe.

## 2027-01-09, again, at b23b57b
The same code, where the review above didn't look. Two bugs, and four more questions for the owner.
The bug and the questions above are still open.

### What I tried
- What the puppet does after a clip's last tick, with the motors still. I ran each clip again with a
  long recording, which gives the same steps and more frames: the example's five, the dictionary's
  200 at three drags, and 400 random ones. None of those 400 was refused.
- The winch steps in a separate simulation in floats, with finer steps and stiffer bones. Strain
  between ticks was at most 1.5 mm in the 205 clips of the example and the dictionary.
- Poses far out of reach, thin triangles, balanced joints, and a minute of hanging still.
- A pose at every tick for ten minutes (17 s), 100,000 words (6 s), 5,000 bones on one joint (refused
  in 5 s), and 100 strings (10 s for a show of 1.5 s, and 64 s with 300). None panicked.
- Soundtracks at seven rates in three formats. Each word was on its sample, and each ended with its clip.
- Odd forms of `--out`, repeated options, words that look like paths, markup in names and glosses,
  links in the outputs' places, one run's output inside another's, and limits on files' size and number.

### Bug 1: a clip is given out though the puppet then leaves home
The input is a figure whose head is balanced on its body, and a hop of 10 mm:

    cat > tmp/figure <<'END'
    bar height 600 travel -200 200 speed 300 step 0.1
    joint body at 0 300 mass 50
    joint head at 0 450 mass 20
    bone body head
    string left to body hook -150 length 50 600 speed 500 step 0.1
    string right to body hook 150 length 50 600 speed 500 step 0.1
    END
    printf 'clip hop\nat 20 strike rest shift 0 10\n' > tmp/script
    tmp/main tmp/figure tmp/script -o tmp/clips && tail tmp/clips/hop/frames.csv

- **The right answer** is a clip that leaves the puppet within 5 mm of home, or else "joint head
  doesn't get home". NOTES.md says that a clip may leave it "up to `home` away, and still swinging
  within that", and rule 9 says that any clip can follow any other.
- **The program** exits with 0, and ends the clip at tick 173, with the head 3.20 mm away and
  toppling. I replayed the steps in integers, which matched frames.csv, and then held the motors
  still. The head is 6.6 mm away 10 ticks later and over 100 mm after 50, and ends upside down,
  300 mm from home. With no hop, it stays upright.

That figure is an extreme, but an ordinary swing leaves home too. With examples/runa.figure:

| Drag | The dictionary's clips that swing past 5 mm after their end | The farthest |
|-|-|-|
| 20, the default | 1 of 200 (verb138) | 5.03 mm |
| 10, with `-n 3` | 60 | 7.47 mm |
| 5, with `-n 3` | 185 | 8.84 mm |

Each of these clips does have its 50 ticks at home, as the owner asked and as is proved. So that rule
promises less than NOTES.md says, and the owner may have to choose between them.

### Bug 2, a small one: a second `--only` silently cancels the first

    tmp/main examples/runa.figure examples/clips.script -o tmp/verbs
    tmp/main examples/runa.figure examples/clips.script -o tmp/verbs --only phinkiy --only tusuy -n 200

- **The right answer** is to redo both, or to exit with 2 for a wrong option. README.md says "Several
  clips may be redone at once", and doesn't say that each needs a run of its own.
- **The program** redoes only tusuy, prints "clips: 5, redone tusuy" and exits with 0. Nothing
  mentions phinkiy, which keeps its old steps even if its poses have been mended.

### For the owner to decide
These go on from the six above.

7. **Should a rehearsed error hold up under slightly different physics?** README.md says that the
   physics hasn't been compared with a real puppet. Part of what rehearsals gain is particular to
   this simulation. I replayed the same steps with 16 to 256 Verlet steps a tick, in place of 8:
   - The example's first plans kept their errors to within a fifth. Its rehearsed clips didn't:
     napaykuy, listed at 1.82 mm, had 2.2 to 5.6, and tusuy, listed at 2.98 mm, had 5.1 to 19.9.
   - With 32 steps of four passes each, the dictionary's median error went from 4.9 mm to 8.2, and
     60 of its 200 clips more than doubled theirs.
8. **Should a show be refused in a listed clip's folder?** Running a script without clips with
   `--out clips/puriy`, say to try one verb, replaces that clip and exits with 0. clips.csv, which "a
   player can trust", keeps the old line. In my run it gave a last tick of 297, for steps that ran to
   400 and left the bar 80 mm from home. A later `--only` of another clip didn't notice.
9. **Should `--only` allow for a home that has barely moved?** NOTES.md gives "another drag" as a
   change that's allowed. But the example's figure is refused as "another figure" with a drag of 10,
   19, 21 or 30. At 21, its home has moved by 0.06 mm. The whole run that it asks for replaces every
   clip that was redone.
10. **Should a triangle that turns inside out be refused?** README.md says to use triangles for a
    rigid part. One that's 100 mm wide and 5 mm high, with a string at each corner, was posed with its
    tip on the other side. It got there, with an error of 0.01 mm and a strain of only 0.33 mm. One
    that's 10 mm high didn't, and nor did the example's trunk in 600 clips.

One message could be plainer. With `--recordings`, a word with a slash, such as `wasi/wasiy`, gets
exit code 2 and "an invalid path", with no word, line or clip named.
