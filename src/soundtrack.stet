// Lays the recordings of a script's words out as one WAV file, to be started at tick 0.
//
// Nothing here depends on the puppet or on rehearsals, so they can't move a word.
import ./units { ticks_per_second }
import ./wav { Format, Recording, header_size, max_sound_size }

pub data Word { tick: u32, recording: Recording }

// Each number is an index of a word.
pub type Clash = different_format(Size) | interrupts(Size) | too_long

// The first frame of sound that's played in a tick.
fn first_frame(tick: u32, format: Format) -> Size {
  claim result * ticks_per_second / format.rate == tick
  claim (result - 1) * ticks_per_second < Int(tick) * format.rate

  Int((i128(tick) * format.rate + ticks_per_second - 1) / ticks_per_second)
}

// Whether the file has the whole of a word, starting with the first frame of its tick.
spec fn is_on_cue(file: [u8], format: Format, word: Word) -> Bool {
  frame = (Int(word.tick) * format.rate).ceil_div(ticks_per_second)
  start = header_size + frame * format.frame_size
  sound = word.recording.sound
  start + sound.size <= file.size and every at in 0..sound.size { file[start + at] == sound[at] }
}

// `words` are in order of time. The file lasts until `last_tick`, or until the last word ends if
// that's later.
pub fn lay_out(format: Format, words: [Word], last_tick: u32) -> List<u8> fails Clash {
  claim if succeeds {
    every word in words {
      word.recording.format == format and is_on_cue(result, format, word)
    }
  }

  var file = List.filled(header_size, u8(0))
  for index, word in words {
    invariant every done in words[..index] {
      done.recording.format == format and is_on_cue(file, format, done)
    }

    if word.recording.format != format { fail :different_format(index) }
    start = position_of(word.tick, format)
    if start < file.size { fail :interrupts(index) }
    file.grow_to(start, format.silence())
    file.extend(word.recording.sound)
  }

  file.grow_to(position_of(last_tick, format), format.silence())
  sound_size = file.size - header_size
  if sound_size > max_sound_size { fail :too_long }
  file[..header_size].copy_from(format.header(sound_size))
  if sound_size % 2 == 1 { file.push(0) }
  file
}

// Where a tick begins in the file.
fn position_of(tick: u32, format: Format) -> Size fails Clash {
  sound_size = i128(first_frame(tick, format)) * format.frame_size
  if sound_size > max_sound_size { fail :too_long }
  header_size + Int(sound_size)
}
