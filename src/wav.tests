import codec
import random
import sim

fn from_hex(digits: Str) -> List<u8> {
  codec.from_hex(digits.replace(" ", "")) else panic("not hex")
}

// Two 16-bit mono samples at 8,000 Hz, as Python's wave module writes them.
fn plain_file() -> List<u8> {
  from_hex(
    "52494646 28000000 57415645 666d7420 10000000 0100 0100 401f0000 803e0000 0200 1000"
      + "64617461 04000000 0100feff"
  )
}

test "a plain file is read, and written back the same" {
  Recording { format, sound } = decode(plain_file())
  expect format.rate == 8000 and format.frame_size == 2 and sound == [1, 0, 0xfe, 0xff]
  expect format.header(4) + sound == plain_file()
}

test "an extensible format is read, past a chunk of an odd size" {
  file = from_hex(
    "52494646 4c000000 57415645 4c495354 03000000 616263 00"
      + "666d7420 28000000 feff 0100 80bb0000 80320200 0300 1800 1600 1800 04000000"
      + "01000000 00001000 800000aa 00389b71 64617461 03000000 010203 00"
  )
  Recording { format, sound } = decode(file)
  expect format.rate == 48_000 and format.bits == 24 and not format.is_float and sound == [1, 2, 3]
}

fn patched(at: Size, byte: u8) -> List<u8> {
  var file = plain_file()
  file[at] = byte
  file
}

test "a file that can't be used is refused" {
  expect decode("ID3") fails :not_wav
  expect decode(patched(20, 7)) fails :compressed
  expect decode(patched(25, 0)) fails :damaged     // The rate is 64.
  expect decode(patched(27, 0x80)) fails :damaged  // A second has over 4 GiB.
  expect decode(patched(32, 4)) fails :damaged     // A frame is larger than its samples.
  expect decode(patched(40, 3)) fails :damaged     // The sound ends inside a frame.
  for size in 12..plain_file().size { expect decode(plain_file()[..size]) fails :damaged }
}

// `size` is what the chunk says that its body has.
fn chunk_of(name: Str, body: [u8], size: Size) -> List<u8> {
  concat([name, u32(size).le_bytes(), body])
}

// A mono file at 8,000 Hz, with these bytes after its format.
fn file_with(sample_size: Size, rest: [u8]) -> List<u8> {
  var format = from_hex("0100 0100 401f0000")
  format.put_le32(u32(8000 * sample_size))
  format.put_le16(u16(sample_size))
  format.put_le16(u16(8 * sample_size))
  body = concat(["WAVE", chunk_of("fmt ", format, 16), rest])
  chunk_of("RIFF", body, body.size)
}

// Noise, a quiet hum whose bytes are all letters, or noise after a pause.
fn any_sound(size: Size) -> List<u8> {
  var rng = random.new(Sim.below(1 << 30))
  (kind, pause) = (Sim.below(3), Sim.below(size))
  List.filled_by(size, at => match kind {
    0 => u8(rng.between(1, 255))
    1 => u8(rng.between('a', 'z'))
    else => if at < pause { 0 } else { u8(rng.between(1, 255)) }
  })
}

// An ID3 tag of version 1, or of version 2 with any footer. Its text may look like a file's own.
fn any_tag() -> List<u8> {
  text = sim.one_of(["", "p", "pu", "pur", "puri", "puriy", "RIFF", "data"])
  fill = sim.one_of([u8(0), ' ', 7])
  if Sim.below(2) == 0 {
    return concat(["TAG", text.pad_end(124, fill), [sim.one_of([u8(0), ' ', 0xff])]])
  }

  (version, flags) = sim.one_of([(2, 0), (3, 0), (3, 0x80), (4, 0), (4, 0x10)])
  body = text.pad_end(sim.one_of([0, 127, 128, 130, 17_000]), fill)
  numbers = [version, 0, flags, 0, body.size / 16_384, body.size / 128 % 128, body.size % 128]
  header = numbers.map(byte => u8(byte))
  concat(["ID3", header, body]) + if flags == 0x10 { concat(["3DI", header]) } else { [] }
}

// The byte that follows a sound of an odd size. It's a zero or silence, and some writers leave it
// out.
fn any_pad(size: Size) -> List<u8> {
  List.filled(size % 2 * Sim.below(2), sim.one_of([u8(0), 0x80]))
}

// What editors and taggers leave at the end of a file: tags, notes and padding, in any order.
fn any_ending() -> List<u8> {
  var found = List<u8>()
  for _ in 0..Sim.below(4) {
    notes = sim.one_of(["INFO", "INFO1"])
    found.extend(match Sim.below(4) {
      0 => any_tag()
      1 => chunk_of("LIST", notes, notes.size) + List.filled(Sim.below(2), u8(0))
      2 => chunk_of("cue ", [0; 4], 4)
      else => List.filled(1 + Sim.below(9), u8(0))
    })
  }

  found
}

// A take of one byte to a sample.
fn take_of(sound: [u8]) -> List<u8> {
  file_with(1, chunk_of("data", sound, sound.size) + any_pad(sound.size))
}

// Whether, after any zeros, these bytes have a chunk's printable name and a size that fits.
fn begins_as_notes(bytes: [u8]) -> Bool {
  start = bytes[bytes.skip(0, "\0")..]
  size = start.le32(4) else return false
  start[..4].all(byte => byte is ' '..='~') and size <= start.size - 8
}

type SampleSize = Int where 1 <= it <= 4

test "a finished recording is read whole, whatever follows it" (sample: SampleSize, count: u8) {
  sound = any_sound(sample * (1 + Int(count)))
  file = file_with(sample, chunk_of("data", sound, sound.size) + any_pad(sound.size) + any_ending())
  expect decode(file).sound == sound
}

// One byte more than an odd size can't be told from padding, so at least two samples are left out.
test "no recording is read in part" (sample: SampleSize, counted: u8, left_out: u8) {
  first = sample * Int(counted)
  sound = any_sound(first + sample * (2 + Int(left_out)))
  (start, rest) = (chunk_of("data", sound[..first], first), sound[first..])
  pad = List.filled(first % 2, u8(0))
  ending = rest + any_pad(sound.size) + any_ending()
  files: List<List<u8>> = [
    file_with(sample, start + ending),
    file_with(sample, start) + rest,
    file_with(sample, start + pad + chunk_of("data", rest, rest.size)),
    file_with(sample, start + pad) + file_with(sample, chunk_of("data", rest, rest.size)),
  ]

  // The next test has the one kind of ending that can't be told from notes.
  chosen = each(0..4)
  if chosen == 0 and (begins_as_notes(ending) or begins_as_notes(ending[first % 2..])) { return }
  expect decode(files[chosen]) fails :unfinished
}

test "a few samples that happen to spell the start of a chunk are taken for notes" {
  ending = each("abcd\0\0\0\0", "aTAG".pad_end(129, '\0'))
  expect decode(file_with(1, concat([chunk_of("data", "px", 2), ending]))).sound == "px".bytes
}

test "a whole tag is fine, with padding, notes and other tags after it" (count: u8) {
  sound = any_sound(1 + Int(count))
  expect decode(take_of(sound) + any_tag() + any_ending()).sound == sound
}

test "no sound after a tag is left out, and no tag is cut short" (count: u8, more: u8) {
  first = take_of(any_sound(1 + Int(count))) + any_ending()
  (tag, later) = (any_tag(), any_sound(1 + Int(more)))

  // A reader that skips too far would take a long silence for padding.
  fading = later + List.filled(40_000, u8(0))
  for sound in [later, chunk_of("data", fading, fading.size), take_of(fading) + any_ending()] {
    expect decode(first + tag + any_ending() + sound) fails :unfinished
  }

  expect decode(first + tag[..2 + Sim.below(tag.size - 2)]) fails :unfinished
  expect decode(first + tag[..tag.size - 1]) fails :unfinished
}
