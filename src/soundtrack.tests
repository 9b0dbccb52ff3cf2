import sim
import ./wav { Recording }

fn mono(rate: wav.Rate, bits: u16) -> Format {
  Format { is_float: false, channels: 1, rate, frame_size: bits / 8, bits }
}

// Two frames to a tick, of one byte each.
const tiny = mono(200, 8)

data Spoken { tick: u32, recording: Recording }

fn word(tick: u32, sound: [u8], format: Format = tiny) -> Spoken {
  Spoken { tick, recording: Recording { format, sound } }
}

fn file_of(format: Format, words: [Spoken], last_tick: u32) -> List<u8> {
  sizes = words.map(spoken => {
    Word {
      name: "said at {spoken.tick}",
      tick: spoken.tick,
      format: spoken.recording.format,
      size: u32(spoken.recording.sound.size),
    }
  })

  var file = List<u8>()
  _ = lay_out(format, sizes, last_tick).write(
    asked => words[sizes.find(asked) else panic("it wasn't laid out")].recording.sound,
    bytes => file.extend(bytes),
  )

  file
}

fn sound_of(words: [Spoken], last_tick: u32) -> List<u8> {
  format = words[0].recording.format
  recording = wav.decode(file_of(format, words, last_tick))
  expect recording.format == format
  recording.sound
}

test "words begin on their ticks, with silence around them" {
  expect sound_of([word(1, [1, 2, 3]), word(3, [4])], 4) == [128, 128, 1, 2, 3, 128, 4, 128]
}

test "a word may begin just as another ends, but no sooner" {
  expect sound_of([word(0, [1, 2]), word(1, [3])], 2) == [1, 2, 3, 128]
  expect file_of(tiny, [word(0, [1, 2, 3]), word(1, [4])], 2) fails :interrupts(1)
}

test "a last word that outlasts the show is heard whole" {
  expect sound_of([word(0, [1, 2, 3])], 1) == [1, 2, 3]
}

test "where a tick isn't a whole number of frames, the cues don't drift" (tick: u8) {
  sound = sound_of([word(tick, [7, 7], mono(2205, 16))], 256)
  frame = (sound.find(7) else panic("the word is missing")) / 2
  expect frame * 100 / 2205 == tick and (frame - 1) * 100 < Int(tick) * 2205
  expect sound.count(byte => byte != 0) == 2
}

test "mixed formats, and more than a WAV file can hold, are refused" {
  expect file_of(tiny, [word(0, [1]), word(5, [2], mono(400, 8))], 9) fails :different_format(1)
  expect file_of(mono(48_000, 16), [], 8_640_000) fails :too_long
}

// The plain version makes the whole file in memory.
fn plain_file(format: Format, words: [Spoken], last_tick: u32) -> List<u8> {
  var sound = List<u8>()
  for spoken in words {
    sound.grow_to(
      (Int(spoken.tick) * format.rate).ceil_div(100) * format.frame_size,
      format.silence(),
    )
    sound.extend(spoken.recording.sound)
  }

  sound.grow_to((Int(last_tick) * format.rate).ceil_div(100) * format.frame_size, format.silence())
  format.header(sound.size) + sound + List.filled(sound.size % 2, u8(0))
}

test "the pieces make up the plain version's file" (sounds: List<List<u8>>, is_wide: Bool) {
  format = if is_wide { mono(44_101, 16) } else { mono(100, 8) }
  var words = List<Spoken>(), tick: u32 = 0
  for sound in sounds.first_items(3) {
    tick += u32(sim.one_of([0, 1, 160]))
    words.push(word(tick, sound, format))
    tick += u32(sound.size + 1)
  }

  last_tick = u32(Sim.below(tick + 100))
  expect file_of(format, words, last_tick) == plain_file(format, words, last_tick)
}

fn sized(tick: u32, size: u32, format: Format = tiny) -> Word {
  Word { name: "", tick, format, size }
}

test "words have ended at the first tick that begins after their last frame" {
  expect end_of([]) == 0 and end_of([sized(7, 0)]) == 7
  expect [1, 2, 3].map(size => end_of([sized(0, 2), sized(7, u32(size))])) == [8, 8, 9]

  // A tick is 220.5 frames, so a word at tick 1 begins half a frame after it.
  expect [220, 221].map(frames => end_of([sized(0, u32(2 * frames), mono(22050, 16))])) == [1, 2]
  expect [440, 441].map(frames => end_of([sized(1, u32(2 * frames), mono(22050, 16))])) == [3, 4]
}

test "a soundtrack can be made to last longer, as far as a WAV file allows" {
  words = [sized(1, 3)]
  layout = lay_out(tiny, words, 4)
  expect layout.until(9) == lay_out(tiny, words, 9)
  expect layout.until(max_sound_size / 2) is not none
  expect layout.until(each(max_sound_size / 2 + 1, 1 << 32)) is none
}
