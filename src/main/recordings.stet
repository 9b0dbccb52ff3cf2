// Checks the recordings before the rehearsals, and copies them to a soundtrack after them.
part of main

spec fn are_words_of(words: [Word], cues: [Cue]) -> Bool {
  words.size == cues.size and every index, word in words {
    word.name == cues[index].word and word.tick == cues[index].tick
  }
}

// Whether this is the script's soundtrack, or it's not to have one.
spec fn is_sound_of(sound: Layout?, story: Script, options: Options) -> Bool {
  layout = sound else return options.recordings is none or story.cues.is_empty()
  are_words_of(layout.words, story.cues)
}

const too_long = "the soundtrack would be over 4 GiB, which a WAV file can't hold"

// Checks every recording, but keeps only its format and size. Returns none if there are no
// recordings or no words.
fn lay_out_soundtrack(story: Script, options: Options) -> Layout? {
  // Each of the script's cues is laid out, with its own word and tick.
  claim if succeeds { is_sound_of(result, story, options) }

  folder = (try options.recordings).path()
  cues = story.cues
  var words = List<Word>()
  for cue in cues {
    recording = wav.decode(
      read_input(recording_path(folder, cue.word), options)
    ) catch wav.Problem(problem) {
      fail Failure.bad_input("{cue.word}.wav: {problem.message}")
    }

    words.push(Word {
      name: cue.word,
      tick: u32(cue.tick),
      format: recording.format,
      size: u32(recording.sound.size),
    })
  }

  format = (try words.first()).format
  soundtrack.lay_out(format, words, u32(story.last_tick)) catch clash {
    fail Failure.bad_input(match clash {
      :different_format(index) => {
        "{cues[index].word}.wav: its rate, channels or bits differ from those of {cues[0].word}.wav"
      }
      :interrupts(index) => {
        "{cues[index - 1].word}.wav is still playing at tick {cues[index].tick}, when the next word begins"
      }
      :too_long => too_long
    })
  }
}

// A recording with no samples may stand in for a word, but the user has to know.
fn warn_of_empty_recordings(words: [Word]) {
  var named = Set<Text>()
  for word in words {
    if word.size > 0 or named.has(word.name) { continue }
    named.add(word.name)
    print_message("{word.name}.wav has no sound")
  }
}

// Reads each recording again, so that only one is held at a time.
fn save_soundtrack(layout: Layout, path: Path, options: Options) {
  folder = (options.recordings else return).path()
  io.save_with(path, add => { _ = copy_sounds(layout, folder, add) })
}

fn copy_sounds(layout: Layout, folder: Path, add: fn([u8]) fails io.Error) -> Written {
  // What's heard at each word's cue is that word's own recording.
  claim if succeeds {
    every word in layout.words {
      any read_sound(source, asked) returned sound {
        source == folder
          and asked == word
          and appears_at(result.bytes, sound, soundtrack.cue_position(layout.format, word.tick))
      }
    }
  }

  layout.write(word => read_sound(folder, word), add)
}

fn read_sound(folder: Path, word: Word) -> List<u8> {
  claim if succeeds {
    any io.read(path, _) returned file {
      path == recording_path(folder, word.name)
        and wav.decode(file) == Recording { format: word.format, sound: result }
    }
  }

  path = recording_path(folder, word.name)
  Recording { format, sound } = wav.decode(io.read(path)) catch wav.Problem(_) {
    fail io.error(path, :changed)
  }

  if format != word.format or sound.size != word.size { fail io.error(path, :changed) }
  sound
}
