fn mono(rate: wav.Rate, bits: u16) -> Format {
  frame_size = bits / 8
  Format {
    is_float: false,
    channels: 1,
    rate,
    bytes_per_second: rate * frame_size,
    frame_size,
    bits,
  }
}

// Two frames to a tick, of one byte each.
const tiny = mono(200, 8)

fn word(tick: u32, sound: [u8], format: Format = tiny) -> Word {
  Word { tick, recording: Recording { format, sound } }
}

fn sound_of(words: [Word], last_tick: u32) -> List<u8> {
  format = words[0].recording.format
  recording = wav.decode(lay_out(format, words, last_tick))
  expect recording.format == format
  recording.sound
}

test "words begin on their ticks, with silence around them" {
  expect sound_of([word(1, [1, 2, 3]), word(3, [4])], 4) == [128, 128, 1, 2, 3, 128, 4, 128]
}

test "a word may begin just as another ends, but no sooner" {
  expect sound_of([word(0, [1, 2]), word(1, [3])], 2) == [1, 2, 3, 128]
  expect lay_out(tiny, [word(0, [1, 2, 3]), word(1, [4])], 2) fails :interrupts(1)
}

test "a last word that outlasts the show is heard whole" {
  expect sound_of([word(0, [1, 2, 3])], 1) == [1, 2, 3]
}

test "where a tick isn't a whole number of frames, the cues don't drift" (tick: u8) {
  sound = sound_of([word(tick, [7, 7], mono(2205, 16))], 256)
  frame = (sound.find(7) else panic("the word is missing")) / 2
  expect frame * 100 / 2205 == tick and (frame - 1) * 100 < Int(tick) * 2205
  expect sound.count(byte => byte != 0) == 2
}

test "mixed formats, and more than a WAV file can hold, are refused" {
  expect lay_out(tiny, [word(0, [1]), word(5, [2], mono(400, 8))], 9) fails :different_format(1)
  expect lay_out(mono(48_000, 16), [], 8_640_000) fails :too_long
}
