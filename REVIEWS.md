# Reviews

## 2027-01-09, at 30a52c1
One small bug, and six questions for the owner. The first question matters more than the bug.

### What I tried
- 1,500 random figures and scripts, as shows and as clips, with sizes, masses, steps and drags at
  their limits. None panicked. The 1,014 that were written had the same bytes on one core and on
  four, kept to their motors' limits, and had their words on cue. `--only` gave the same bytes again.
- A separate replay of winches.csv, for the five example clips and the 200 of slow/dictionary.py. It
  matched frames.csv to 0.01 mm. I then used it to play one clip after another.
- Odd names (apostrophes, commas, quotes, accents, odd spaces, 255 and 256 bytes), odd numbers,
  inputs from pipes, and WAV files that are 8-bit, 24-bit, float, tagged, cut short or joined.
- `--only` with links, missing folders, a cut or resaved list, a changed figure, a recording that
  changes during the run, a signal as it writes, and 45 runs at once.
- 5,000 clips (5 s), a day-long clip (30 s), and 4,000 rehearsals of one verb (18 s).

### Bug: sound that follows an ID3v2 tag is dropped without a word
The input is a recording that's joined from two takes, as by `cat one.wav two.wav`, where the first
ends with an ID3v2 tag:

    mkdir -p tmp/words && python3 - <<'END'
    import struct
    def wav(sound):
        header = struct.pack("<4sI8sIHHIIHH4sI", b"RIFF", 36 + len(sound), b"WAVEfmt ", 16, 1, 1,
                             8000, 16000, 2, 16, b"data", len(sound))
        return header + sound
    tag = b"ID3\3\0\0\0\0\0\x0d" + b"TIT2\0\0\0\3\0\0\0pu"
    open("tmp/words/puriy.wav", "wb").write(wav(b"AA" * 4000) + tag + wav(b"BB" * 4000))
    END
    printf 'at 0 say puriy\nat 5 strike rest\n' > tmp/script
    tmp/main examples/runa.figure tmp/script -r tmp/words -o tmp/show -n 0

- **The right answer** is exit code 1, and "it goes on past the end that its header gives". NOTES.md
  says that a recording is refused if anything follows its sound but padding, notes and an ID3 tag,
  since that may be more of the word. It is refused with no tag between the takes, or an ID3v1 tag.
- **The program** exits with 0 and no warning. The soundtrack has the first half second, and none of
  the second.

### For the owner to decide
These are gaps that NOTES.md or README.md names, or that follow from its rules. Each could hurt.

1. **Should a clip be checked as it plays after another?** Each is measured from the exact puppet of
   tick 0, but the one before may leave it 5 mm away and swinging, and that difference grows. With
   the default 20 rehearsals, and no pause between clips:
   - In the example, tusuy is listed at 2.98 mm, and has an error of 7.07 mm after tiyay. After
     phinkiy, a joint of tiyay gets 67 mm from where frames.csv has it.
   - Of the dictionary's 199 neighboring pairs, 26 more than double the second clip's error. verb144
     goes from 7.51 mm to 26.06 mm.
   - With `strain 1` added to the figure, verb100 and verb101 are accepted with strains of 0.46 and
     0.39 mm. Played in that order they reach 1.70 mm, which is over the limit.

   No pair passed the default limit of 5 mm, and each got home. A pause or a tighter `home` may help.
2. **Should `--only` refuse a figure with tighter limits?** This is the open question in NOTES.md. I
   cut the bar's speed from 300 to 50 and redid one clip. It exited with 0 and no warning, and the
   list kept a clip that drives the bar at 180 mm a second. Cutting the travel from -200 to -20 kept
   one that goes to -60.
3. **Should a lost list cost every clip that was redone?** Ctrl-C while `--only` writes leaves no
   clips.csv. So does a whole run that finds a file in the place of one clip's folder, though it has
   changed no clip. `--only` is then refused, and the whole run that it asks for replaces that work.
4. **Should `--only` without `--recordings` warn?** It deletes the clip's soundtrack.wav and exits
   with 0, so that one verb is silent among the rest. A whole run with those options has none either.
5. **Should home be where the figure comes to rest?** It's where the figure is after hanging for
   three seconds, which may be in mid-swing. With an unstrung arm of 200 mm that's drawn straight out,
   and the default drag, the hand is 11 mm from rest at tick 0. Even a clip that only strikes `rest`
   is then refused with "joint hand doesn't get home", which doesn't point to the drawing.
6. **Should `--only` refuse a clip whose file another clip links to?** If b/soundtrack.wav is a
   symbolic link to a/soundtrack.wav, as a tool that merges duplicates may leave it, then redoing a
   changes what b plays, with no warning. Hard links are safe.
