// The chunks of a PNG file that say which colors its levels stand for. They're carried along
// unread, and never change a level.

// The file formats store them in this order.
pub table Kind | chunk_name: Str {
  code_points  | "cICP"
  profile      | "iCCP"
  srgb         | "sRGB"
  gamma        | "gAMA"
  primaries    | "cHRM"
}

// `contents` has a place for each kind, so the order that a file had them in doesn't matter.
pub data ColorChunks { contents: [List<u8>?; 5] = [none; 5] }

// Returns each chunk that more than half of these have.
pub fn usual(variants: [ColorChunks]) -> ColorChunks {
  var chunks = ColorChunks {}
  for at in 0..chunks.contents.size {
    var counts = Map<List<u8>, Int>()
    for variant in variants {
      if variant.contents[at] is some(contents) { counts.increment(contents) }
    }

    for contents, count in counts {
      if 2 * count > variants.size { chunks.contents[at] = contents }
    }
  }

  chunks
}
