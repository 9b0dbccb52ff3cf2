// Reads and writes uncompressed WAV files. Samples are only ever copied, so they stay as bytes.
must not panic

import cursor

const integer_tag = 1
const float_tag = 3
const extensible_tag = 0xfffe

pub const header_size = 44

// The most bytes of samples that a header's 32-bit sizes can describe, with a byte of padding.
pub const max_sound_size = (1 << 32) - header_size

// `rate` is in frames a second, and is enough for each tick to have one. A frame has a sample for
// each channel.
pub type Rate = u32 where it >= 100
pub type FrameSize = u16 where it > 0

// A header has 32 bits for the bytes in a second.
pub data Format { is_float: Bool, channels: u16, rate: Rate, frame_size: FrameSize, bits: u16 }
  where Int(rate) * frame_size < 1 << 32

pub data Recording { format: Format, sound: List<u8> }

pub table Problem | message: Str {
  not_wav         | "it isn't a WAV file"
  damaged         | "it's cut short or damaged"
  unfinished      | "it goes on past the end that its header gives"
  compressed      | "it's compressed, and only plain PCM or float samples can be used"
}

pub fn decode(file: [u8]) -> Recording fails Problem {
  if file.slice(0, 4) != "RIFF".bytes or file.slice(8, 12) != "WAVE".bytes { fail :not_wav }

  format = read_format(chunk(file[12..], "fmt ").body catch _ { fail :damaged })
  Chunk { body: sound, rest } = chunk(file[12..], "data") catch _ { fail :damaged }
  if sound.size % Int(format.frame_size) != 0 { fail :damaged }

  // Not every writer pads a chunk of an odd size.
  pad = if begins_with_tag(rest) { 0 } else { sound.size % 2 }
  if may_hold_sound(rest) and may_hold_sound(rest.slice(pad, rest.size) else rest) {
    fail :unfinished
  }

  Recording { format, sound }
}

// `rest` is all of the file after the chunk's body.
data Chunk { body: [u8], rest: [u8] }

// Returns the first chunk that has this name.
fn chunk(chunks: [u8], name: Str) -> Chunk fails cursor.Error {
  var input = cursor.new(chunks)
  loop {
    found = input.bytes(4)
    size = input.le32()
    body = input.bytes(size)
    if found == name.bytes { return Chunk { body, rest: input.rest } }
    _ = input.bytes(size % 2)
  }
}

const padding = ascii_set("\0")

// Whether the end of a file has anything but padding, chunks of notes and whole ID3 tags. A
// recorder that's stopped abruptly leaves sound there that its header doesn't count, and so does
// joining two takes.
fn may_hold_sound(ending: [u8]) -> Bool {
  var rest = ending
  loop {
    rest = rest[rest.skip(0, padding)..]
    if rest.is_empty() { return false }
    if begins_with_tag(rest) {
      rest = after_tag(rest) else return true
      continue
    }

    name = rest.first_items(4)
    if name == "data".bytes or name == "RIFF".bytes { return true }
    if not name.all(byte => byte is ' '..='~') { return true }
    size = rest.le32(4) else return true
    rest = rest.slice(8 + Int(size), rest.size) else return true
  }
}

fn begins_with_tag(bytes: [u8]) -> Bool {
  bytes.starts_with("TAG") or bytes is ['I', 'D', '3', 2..=4, 0, ..]
}

// What follows the tag that these bytes begin with, or none if it's cut short or damaged.
fn after_tag(bytes: [u8]) -> [u8]? {
  // Version 1 has a fixed size.
  if bytes.starts_with("TAG") { return bytes.slice(128, bytes.size) }

  // Version 2 has a header of ten bytes, which ends with its body's size in digits of seven bits.
  [_, _, _, version, _, flags, a, b, c, d, ..] = bytes else return none
  if (a | b | c | d) >= 128 { return none }
  size = ((Int(a) * 128 + b) * 128 + c) * 128 + d
  rest = try bytes.slice(10 + size, bytes.size)
  has_footer = version == 4 and (flags & 0x10) != 0
  if has_footer { rest.strip_prefix(concat(["3DI", bytes[3..10]])) } else { rest }
}

fn read_format(body: [u8]) -> Format fails Problem {
  if body.size < 16 { fail :damaged }

  var tag = body.load_le16(0)
  if tag == extensible_tag { tag = body.le16(24) else fail :damaged }
  if tag != integer_tag and tag != float_tag { fail :compressed }

  // The bytes in a second aren't read. They follow from the rest, and some tools get them wrong.
  (channels, bits) = (body.load_le16(2), body.load_le16(14))
  rate = Rate.of(body.load_le32(4)) else fail :damaged
  frame_size = FrameSize.of(body.load_le16(12)) else fail :damaged
  if Int(frame_size) != Int(channels) * Int(bits).ceil_div(8) { fail :damaged }
  if Int(rate) * frame_size >= 1 << 32 { fail :damaged }
  Format { is_float: tag == float_tag, channels, rate, frame_size, bits }
}

// The byte that silence is made of. Only samples of one byte are unsigned.
pub fn Format.silence(self) -> u8 {
  if @bits <= 8 { 0x80 } else { 0 }
}

// The start of a file, to be followed by `sound_size` bytes, and one more if that's odd.
pub fn Format.header(self, sound_size: Size) -> List<u8> {
  require sound_size <= max_sound_size
  claim result.size == header_size
  claim result.le32(24) == @rate
    and result.le16(32) == @frame_size
    and result.le32(40) == sound_size

  // A player that counts bytes keeps the same time as one that counts frames.
  claim result.le32(28) is some(bytes_per_second) and bytes_per_second == Int(@rate) * @frame_size

  var header = List<u8>()
  header.extend("RIFF")
  header.put_le32(u32(header_size - 8 + sound_size + sound_size % 2))
  header.extend("WAVEfmt ")
  header.put_le32(16)
  header.put_le16(if @is_float { float_tag } else { integer_tag })
  header.put_le16(@channels)
  header.put_le32(@rate)
  header.put_le32(u32(Int(@rate) * @frame_size))
  header.put_le16(@frame_size)
  header.put_le16(@bits)
  header.extend("data")
  header.put_le32(u32(sound_size))
  header
}
