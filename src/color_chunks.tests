import random

// Each kind is missing, empty, or one of two that are `size` bytes long. So two draws often agree.
pub fn drawn_chunks(edit rng: random.Rng, size: Size) -> ColorChunks {
  var chunks = ColorChunks {}
  for edit contents in chunks.contents {
    choice = rng.below(6)
    if choice < 3 { contents = List.filled(size * min(choice, 1), u8(choice)) }
  }

  chunks
}
