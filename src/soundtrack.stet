// Lays the recordings of a script's words out as one WAV file, to be started at tick 0.
//
// Nothing here depends on the puppet or on rehearsals, so they can't move a word.
import ./units { ticks_per_second }
import ./wav { Format, header_size, max_sound_size }
import ./written { Written }

// `size` is that of its recording's sound, in bytes. The sound itself isn't held.
pub data Word { name: Text, tick: u32, format: Format, size: u32 }

// Each number is an index of a word.
pub type Clash = different_format(Size) | interrupts(Size) | too_long

// The first frame of sound that's played in a tick.
fn first_frame(tick: u32, format: Format) -> Size {
  claim result * ticks_per_second / format.rate == tick
  claim (result - 1) * ticks_per_second < Int(tick) * format.rate

  Int((i128(tick) * format.rate + ticks_per_second - 1) / ticks_per_second)
}

// Where the first frame of a tick is in the file.
pub spec fn cue_position(format: Format, tick: Int) -> Int {
  header_size + (tick * format.rate).ceil_div(ticks_per_second) * format.frame_size
}

// Whether a word's last frame has been played by the time that a tick begins.
spec fn has_ended(word: Word, tick: Int) -> Bool {
  bytes = cue_position(word.format, word.tick) - header_size + word.size
  bytes * ticks_per_second <= tick * word.format.rate * word.format.frame_size
}

pub spec fn have_ended(words: [Word], tick: Int) -> Bool {
  every word in words { has_ended(word, tick) }
}

// The first tick by which all of the words have ended.
pub fn end_of(words: [Word]) -> Size {
  claim every tick: Size { have_ended(words, tick) == (tick >= result) }

  var end = 0
  for word in words { end = max(end, word.end()) }
  end
}

fn Word.end(self) -> Size {
  claim every tick: Size { has_ended(self, tick) == (tick >= result) }

  bytes = first_frame(@tick, @format) * @format.frame_size + @size
  (bytes * ticks_per_second).ceil_div(Int(@format.rate) * @format.frame_size)
}

// `starts` has where each word begins in the file, and `end` is where the sound ends.
pub type Layout {
  pub readonly format: Format,
  pub readonly words: List<Word>,
  starts: List<Size>,
  end: Size,
}
  claim @starts.size == @words.size and header_size <= @end <= header_size + max_sound_size
  claim every index, word in @words { is_on_cue(@format, word, @starts[index], @end) }
  // No word is cut short by the next.
  claim every index in 1..@words.size {
    @starts[index - 1] + @words[index - 1].size <= @starts[index]
  }

// Whether a word that begins at `start` does so with the first frame of its tick, and is over by
// `end`.
spec fn is_on_cue(format: Format, word: Word, start: Size, end: Size) -> Bool {
  word.format == format and start == cue_position(format, word.tick) and start + word.size <= end
}

// `words` are in order of time. The file lasts until `last_tick`, or until the last word ends if
// that's later.
pub fn lay_out(format: Format, words: [Word], last_tick: u32) -> Layout fails Clash {
  claim if succeeds { result.format == format and result.words == words }

  var starts = List<Size>(), end = header_size
  for index, word in words {
    invariant every done in 0..index { is_on_cue(format, words[done], starts[done], end) }

    if word.format != format { fail :different_format(index) }
    start = position_of(word.tick, format)
    if start < end { fail :interrupts(index) }
    starts.push(start)
    end = start + word.size
  }

  end = max(end, position_of(last_tick, format))
  if end - header_size > max_sound_size { fail :too_long }
  Layout { format, words, starts, end }
}

// The same words in a file that lasts until another tick, or none if that would be too long.
pub fn Layout.until(self, last_tick: Size) -> Layout? {
  claim if result is some(layout) { layout.words == @words }

  lay_out(@format, @words, try u32.of(last_tick)) catch _ { return none }
}

// Passes the file to `add`, a piece at a time. `sound_of` returns a word's sound.
pub fn Layout.write<E>(
  self,
  sound_of: fn(Word) -> List<u8> fails E,
  add: fn([u8]) fails E,
) -> Written {
  // The file has the whole of each word's sound, starting with the first frame of its tick.
  claim if succeeds {
    every word in @words {
      any fetch(asked, _) returned sound {
        asked == word and appears_at(result.bytes, sound, cue_position(@format, word.tick))
      }
    }
  }

  // Its header gives the recordings' format, and counts all of that as sound.
  claim if succeeds {
    result.bytes.size == @end + @end % 2
      and appears_at(result.bytes, @format.header(@end - header_size), 0)
  }

  sound_size = @end - header_size
  silence = List.filled(sound_size.clamp(1, 1 << 16), @format.silence())
  var file = Written(), written = header_size
  header = @format.header(sound_size)
  file.add(header, add)
  for index, word in @words {
    invariant file.bytes.size == written and appears_at(file.bytes, header, 0)
    invariant every done in 0..index {
      any fetch(asked, _) returned sound {
        asked == @words[done] and appears_at(file.bytes, sound, @starts[done])
      }
    }

    add_silence(edit file, silence, @starts[index] - written, add)
    file.add(fetch(word, sound_of), add)
    written = @starts[index] + word.size
  }

  add_silence(edit file, silence, @end - written, add)
  if sound_size % 2 == 1 { file.add([0], add) }
  file
}

// Claims can name the calls of this function, but not those of `sound_of`.
fn fetch<E>(word: Word, sound_of: fn(Word) -> List<u8> fails E) -> List<u8> {
  claim if succeeds { result.size == word.size }

  sound = sound_of(word)
  if sound.size != word.size { panic("a word's sound isn't the one that was laid out") }
  sound
}

fn add_silence<E>(edit file: Written, silence: [u8], size: Size, add: fn([u8]) fails E) {
  require silence.size > 0
  claim if succeeds {
    (old file.bytes).is_prefix_of(file.bytes) and file.bytes.size == old file.bytes.size + size
  }

  var left = size
  while left > 0 {
    piece = silence.first_items(left)
    file.add(piece, add)
    left -= piece.size
  }
}

// Where a tick begins in the file.
fn position_of(tick: u32, format: Format) -> Size fails Clash {
  sound_size = i128(first_frame(tick, format)) * format.frame_size
  if sound_size > max_sound_size { fail :too_long }
  header_size + Int(sound_size)
}
