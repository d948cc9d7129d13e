test "any chunks come back, whatever the reader had" (chunks: ColorChunks, base: ColorChunks) {
  bytes = encode(chunks, base) + [7, 8]
  var found = copy base
  expect apply(bytes, edit found) == [7, 8]
  expect found == chunks
}

test "changes that are cut short or unknown are refused" {
  var chunks = ColorChunks {}
  chunks.contents[4] = List.filled(200, u8(1))
  bytes = encode(chunks, ColorChunks {})
  expect apply(bytes[..each(0..bytes.size)], edit chunks) fails :damaged
  expect apply([0, 0, 3, 0, 0], edit chunks) fails :damaged
}
