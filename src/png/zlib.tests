import codec

// These streams were made by the reference zlib.
const stored = "7801010400fbff73686f65044b01b0"
const fixed = "7801cbcf4b5528cec84fd5512829cf07b38a75148a5253a0824939a510790020ca0e13"

const dynamic = "78da6d8ed111c0300842f7df0c99aa14b4adbd1005cefc3c6054122537c75856e78426d9cdc5cfdd"
  + "451ffccfbb6d74dcc9b2b06006072e8e586d9845c50350215c5faa44ef638dc50d33ba007a79eb77"

fn bytes_of(hex: Str) -> List<u8> { codec.from_hex(hex) else panic("it isn't hex") }

test "reads each kind of block" {
  expect inflate(bytes_of(stored), 4) == "shoe".bytes
  expect inflate(bytes_of(fixed), 40) == "one shoe, two shoes, red shoe, blue shoe".bytes
  expect inflate(bytes_of(dynamic), 300) == List.filled_by(300, i => u8(200 + i * i / 97 % 3))
}

test "refuses a stream of another size than the one expected" {
  expect inflate(bytes_of(dynamic), each(0, 299, 301, 1 << 50)) fails Corrupt {}
}

test "refuses a stream that's cut short" {
  stream = bytes_of(dynamic)
  for size in 0..stream.size { expect inflate(stream[..size], 300) fails Corrupt {} }
}

test "a changed byte is refused, unless the checksum is still right" (position: u8, byte: u8) {
  var stream = bytes_of(dynamic)
  stream[Int(position) % stream.size] = byte
  decoded = inflate(stream, 300) catch _ { return }
  expect adler32(decoded) == adler32(inflate(bytes_of(dynamic), 300))
}

// The reference zlib accepts this too. In a PNG file, the chunk's CRC-32 catches it.
test "Adler-32 can miss a change that only reorders bytes" {
  var stream = bytes_of(dynamic)
  stream[62] = 86
  expect inflate(stream, 300) != inflate(bytes_of(dynamic), 300)
}

test "the checksum is right past the end of a chunk" {
  expect adler32(List.filled(10_000, u8(255))) == 0xb623eb2b
}

test "inflating undoes deflating" (runs: List<(u8, u8)>) {
  bytes = runs.flat_map(((byte, count)) => List.filled(count, byte))
  expect inflate(deflate(bytes), bytes.size) == bytes
}

test "a run of any length comes back" {
  bytes = List.filled(each(0..530), u8(7))
  expect inflate(deflate(bytes), bytes.size) == bytes
}

test "very uneven counts still get codes that fit" {
  lengths = code_lengths(List.filled_by(literal_symbols, symbol => 1 << (symbol % 40)))
  expect lengths.all(length => 1 <= length <= max_code_length)
  expect lengths.sum(length => 1 << (max_code_length - Int(length))) == 1 << max_code_length
}
