import random

// Each kind is missing, empty, or one of two that are `size` bytes long. So two draws often agree.
pub fn drawn_chunks(edit rng: random.Rng, size: Size) -> ColorChunks {
  var chunks = ColorChunks {}
  for edit contents in chunks.contents {
    choice = rng.below(6)
    if choice < 3 { contents = List.filled(size * min(choice, 1), u8(choice)) }
  }

  chunks
}

test "a chunk is usual if more than half have it, whatever their other chunks" {
  (profile, other): (List<u8>, List<u8>) = ([1, 2], [3])
  variants = [
    ColorChunks { contents: [profile, profile, profile, none, other] },
    ColorChunks { contents: [profile, profile, profile, none, profile] },
    ColorChunks { contents: [profile, profile, none, none, profile] },
    ColorChunks { contents: [profile, none, other, other, profile] },
  ]

  expect usual(variants) == ColorChunks { contents: [profile, profile, none, none, profile] }
}
