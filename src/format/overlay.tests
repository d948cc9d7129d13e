import random
import ../test_pictures { drawn_noise }

test "covered pixels come back within the tolerance, and the others are left alone" (
  width: u8,
  height: u8,
  limit: u8,
  seed: u8,
) {
  var rng = random.new(seed)
  original = drawn_noise(Int(width) % 30 + 1, Int(height) % 30 + 1, edit rng)
  covered = original.pixels.map(_ => rng.below(100) < [0, 1, 50, 100][seed % 4])
  swatches = original.pixels.map(_ => rng.below(5) == 0)
  bytes = encode(original, Tolerance { limit, swatches }, covered)

  under = drawn_noise(original.width, original.height, edit rng)
  var canvas = copy under.pixels
  if decode(bytes, original.width, original.height) is some(overlay) {
    overlay.lay_over(edit canvas)
  }

  for at, pixel in canvas {
    if covered[at] {
      expect picture.error_between(pixel, original.pixels[at])
        <= if swatches[at] { 0 } else { limit }
    } else {
      expect pixel == under.pixels[at]
    }
  }
}

test "the bytes don't depend on pixels that aren't covered" {
  var rng = random.new(1), changed = drawn_noise(40, 40, edit rng)
  original = drawn_noise(40, 40, edit rng)
  covered = List.filled_by(1600, at => at % 40 + at / 40 < 21)
  for at, is_covered in covered {
    if is_covered { changed.pixels[at] = original.pixels[at] }
  }

  tolerance = Tolerance.without_swatches(2, 1600)
  expect encode(changed, tolerance, covered) == encode(original, tolerance, covered)
  expect encode(original, tolerance, covered).size < 5 * covered.count(mark => mark)
  expect encode(original, tolerance, List.filled(1600, false)).is_empty()
}

test "an overlay that's cut short or extended is refused" {
  var rng = random.new(1)
  bytes =
    encode(drawn_noise(3, 3, edit rng), Tolerance.without_swatches(2, 9), List.filled(9, true))
  expect decode(bytes[..each(1..bytes.size)], 3, 3) fails :damaged
  expect decode(bytes + [0], 3, 3) fails :damaged
}
