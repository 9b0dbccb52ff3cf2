// Lays the recordings of a script's words out as one WAV file, to be started at tick 0.
//
// Nothing here depends on the puppet or on rehearsals, so they can't move a word.
import ./units { ticks_per_second }
import ./wav { Format, header_size, max_sound_size }

// `size` is that of its recording's sound, in bytes. The sound itself isn't held.
pub data Word { tick: u32, format: Format, size: u32 }

// Each number is an index of a word.
pub type Clash = different_format(Size) | interrupts(Size) | too_long

// The first frame of sound that's played in a tick.
fn first_frame(tick: u32, format: Format) -> Size {
  claim result * ticks_per_second / format.rate == tick
  claim (result - 1) * ticks_per_second < Int(tick) * format.rate

  Int((i128(tick) * format.rate + ticks_per_second - 1) / ticks_per_second)
}

// `starts` has where each word begins in the file, and `end` is where the sound ends.
pub data Layout { format: Format, words: List<Word>, starts: List<Size>, end: Size }

// Whether a word that begins at `start` does so with the first frame of its tick, and is over by
// `end`.
spec fn is_on_cue(format: Format, word: Word, start: Size, end: Size) -> Bool {
  frame = (Int(word.tick) * format.rate).ceil_div(ticks_per_second)
  word.format == format
    and start == header_size + frame * format.frame_size
    and start + word.size <= end
}

// `words` are in order of time. The file lasts until `last_tick`, or until the last word ends if
// that's later.
pub fn lay_out(format: Format, words: [Word], last_tick: u32) -> Layout fails Clash {
  claim if succeeds {
    result.format == format and result.words == words and result.starts.size == words.size
  }

  claim if succeeds {
    every index in 0..words.size {
      is_on_cue(format, words[index], result.starts[index], result.end)
    }
  }

  // No word is cut short by the next.
  claim if succeeds {
    every index in 1..words.size {
      result.starts[index - 1] + words[index - 1].size <= result.starts[index]
    }
  }

  var starts = List<Size>(), end = header_size
  for index, word in words {
    invariant every done in 0..index { is_on_cue(format, words[done], starts[done], end) }

    if word.format != format { fail :different_format(index) }
    start = position_of(word.tick, format)
    if start < end { fail :interrupts(index) }
    starts.push(start)
    end = start + word.size
  }

  end = max(end, position_of(last_tick, format))
  if end - header_size > max_sound_size { fail :too_long }
  Layout { format, words, starts, end }
}

// Passes the file to `add`, a piece at a time. `sound_of` returns the sound of the word at an
// index.
pub fn Layout.write<E>(self, sound_of: fn(Size) -> List<u8> fails E, add: fn([u8]) fails E) {
  sound_size = @end - header_size
  silence = List.filled(min(sound_size, 1 << 16), @format.silence())
  add(@format.header(sound_size))
  var written = header_size
  for index, start in @starts {
    add_silence(silence, start - written, add)
    sound = sound_of(index)
    if sound.size != @words[index].size { panic("a word's sound isn't the one that was laid out") }
    add(sound)
    written = start + sound.size
  }

  add_silence(silence, @end - written, add)
  if sound_size % 2 == 1 { add([0]) }
}

fn add_silence<E>(silence: [u8], size: Size, add: fn([u8]) fails E) {
  for done in 0..size by max(silence.size, 1) { add(silence.first_items(size - done)) }
}

// Where a tick begins in the file.
fn position_of(tick: u32, format: Format) -> Size fails Clash {
  sound_size = i128(first_frame(tick, format)) * format.frame_size
  if sound_size > max_sound_size { fail :too_long }
  header_size + Int(sound_size)
}
