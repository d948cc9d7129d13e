// Builds a file from rows that are already filtered, with one more chunk before them.
fn file_with(header: [u8], rows: [u8], name: Str = "tEXt", contents: [u8] = []) -> List<u8> {
  var file = copy signature[..]
  put_chunk(edit file, "IHDR", header)
  put_chunk(edit file, name, contents)
  put_chunk(edit file, "IDAT", zlib.deflate(rows))
  put_chunk(edit file, "IEND", [])
  file
}

fn header(width: u32, height: u32, depth: u8, color: u8, interlace: u8 = 0) -> List<u8> {
  concat([width.be_bytes(), height.be_bytes(), [depth, color, 0, 0, interlace]])
}

test "a picture comes back as it was written" (
  width: u8,
  height: u8,
  is_opaque: Bool,
  pool: [Pixel; 5],
  chunks: ColorChunks,
) {
  var image = Picture.filled(Int(width) % 9 + 1, Int(height) % 9 + 1, [0; 4])
  for at, edit pixel in image.pixels {
    pixel = pool[at * at / 3 % 5]
    if is_opaque { pixel[3] = 255 }
  }

  image.color_chunks = chunks
  expect decode(encode(image)) == image
}

test "reads gray, palettes and transparent colors" {
  expect decode(file_with(header(2, 1, 2, 0), [0, 0b01_11_0000], "tRNS", [0, 3])).pixels
    == [[85, 85, 85, 255], [255, 255, 255, 0]]
  expect decode(file_with(header(1, 1, 8, 4), [0, 7, 9])).pixels == [[7, 7, 7, 9]]
  expect decode(file_with(header(2, 1, 1, 3), [0, 0b1000_0000], "PLTE", [1, 2, 3, 4, 5, 6])).pixels
    == [[4, 5, 6, 255], [1, 2, 3, 255]]
  expect decode(file_with(header(2, 1, 8, 2), [0, 1, 2, 3, 1, 2, 4], "tRNS", [
    0, 1, 0, 2, 0, 3,
  ])).pixels == [[1, 2, 3, 0], [1, 2, 4, 255]]
}

test "a white backdrop is transparent if tRNS names it with all sixteen bits set" {
  file = file_with(header(2, 1, 8, 2), [0, 255, 255, 255, 1, 2, 3], "tRNS", [255; 6])
  expect decode(file).pixels == [[255, 255, 255, 0], [1, 2, 3, 255]]
}

test "a profile is refused in a grayscale file, and any other color chunk is kept" {
  (color, kind) = (each(ColorType.all), each(Kind.all))
  var file = copy signature[..]
  put_chunk(edit file, "IHDR", header(1, 1, 8, color.code))
  if color is :palette { put_chunk(edit file, "PLTE", [1, 2, 3]) }
  put_chunk(edit file, kind.chunk_name, [5, 6])
  put_chunk(edit file, "IDAT", zlib.deflate(List.filled(1 + color.channels, u8(0))))
  put_chunk(edit file, "IEND", [])

  var expected = decode_levels(file)
  expect expected.color_chunks == ColorChunks {}
  if kind.chunk_name == "iCCP" and color.code is 0 | 4 {
    expect decode(file) fails :gray_profile
  } else {
    expected.color_chunks.contents[Int(kind)] = concat([[5, 6]])
    expect decode(file) == expected
  }
}

test "reads an interlaced file" {
  rows: List<u8> = [0, 1, 0, 3, 0, 7, 9, 0, 2, 0, 8, 0, 4, 5, 6]
  expect decode(file_with(header(3, 3, 8, 0, 1), rows)).pixels.map(pixel => pixel[0])
    == [1, 2, 3, 4, 5, 6, 7, 8, 9]
}

test "says why a file can't be read" {
  expect decode("GIF89a") fails :not_png
  expect decode(file_with(header(1, 1, 16, 0), [0, 0, 0])) fails :sixteen_bits
  expect decode(file_with(header(16_385, 1, 8, 0), [])) fails :too_large
  expect decode(file_with(header(0, 1, 8, 0), [])) fails :damaged
  expect decode(file_with(header(16_384, 16_384, 8, 6), [0])) fails :damaged
  expect decode(file_with(header(1, 1, 8, 3), [0, 1], "PLTE", [1, 2, 3])) fails :damaged
  expect decode(file_with(header(1, 1, 8, 0), [0, 1], "NEWS")) fails :damaged
}

test "a file that's cut short or has a changed byte is refused" {
  file = encode(Picture.filled(3, 2, [1, 2, 3, 4]))
  for at in 0..file.size {
    var changed = copy file
    changed[at] ^= 1
    expect decode(file[..at]) fails _
    expect decode(changed) fails _
  }
}

test "any row is read or refused, whatever the header says" (bytes: [u8; 13], filter: u8) {
  depth = each(0, 1, 2, 3, 4, 8)
  color = each(ColorType.all)
  row = concat([[filter % 6], bytes[..(3 * depth * color.channels).ceil_div(8)]])
  file = file_with(header(3, 1, u8(depth), color.code), row, "PLTE", bytes)
  decoded = decode(file) catch :damaged { return }
  expect decoded.pixels.size == 3
}
