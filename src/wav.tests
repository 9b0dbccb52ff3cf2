import codec

fn from_hex(digits: Str) -> List<u8> {
  codec.from_hex(digits.replace(" ", "")) else panic("not hex")
}

// Two 16-bit mono samples at 8,000 Hz, as Python's wave module writes them.
fn plain_file() -> List<u8> {
  from_hex(
    "52494646 28000000 57415645 666d7420 10000000 0100 0100 401f0000 803e0000 0200 1000"
      + "64617461 04000000 0100feff"
  )
}

test "a plain file is read, and written back the same" {
  Recording { format, sound } = decode(plain_file())
  expect format.rate == 8000 and format.frame_size == 2 and sound == [1, 0, 0xfe, 0xff]
  expect format.header(4) + sound == plain_file()
}

test "an extensible format is read, past a chunk of an odd size" {
  file = from_hex(
    "52494646 4c000000 57415645 4c495354 03000000 616263 00"
      + "666d7420 28000000 feff 0100 80bb0000 80320200 0300 1800 1600 1800 04000000"
      + "01000000 00001000 800000aa 00389b71 64617461 03000000 010203 00"
  )
  Recording { format, sound } = decode(file)
  expect format.rate == 48_000 and format.bits == 24 and not format.is_float and sound == [1, 2, 3]
}

fn patched(at: Size, byte: u8) -> List<u8> {
  var file = plain_file()
  file[at] = byte
  file
}

test "a file that can't be used is refused" {
  expect decode("ID3") fails :not_wav
  expect decode(patched(20, 7)) fails :compressed
  expect decode(patched(25, 0)) fails :damaged  // The rate is 64.
  expect decode(patched(32, 4)) fails :damaged  // A frame is larger than its samples.
  expect decode(patched(40, 3)) fails :damaged  // The sound ends inside a frame.
  for size in 12..plain_file().size { expect decode(plain_file()[..size]) fails :damaged }
}
