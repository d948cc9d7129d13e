// Drops the color that nobody can see, under a picture's clear pixels.
import ./format/settings { Settings }
import ./picture { Picture, Pixel }
import ./tolerance { is_faithful, is_within }

const clear_black: Pixel = [0; 4]

// Whether `taken` is the picture that's packed for this original.
pub spec fn is_taken_as(original: Picture, taken: Picture, chosen: Settings) -> Bool {
  original.width == chosen.width
    and original.height == chosen.height
    and taken.width == original.width
    and taken.height == original.height
    and taken.color_chunks == original.color_chunks
    and every at, pixel in original.pixels {
      is_dropped = chosen.drops_hidden and pixel[3] == 0 and not chosen.tolerance.swatches[at]
      taken.pixels[at] == if is_dropped { [u8(0), 0, 0, 0] } else { pixel }
    }
}

// What the owner gets back, if an addition is faithful to the picture that was packed.
pub proof fn only_hidden_color_is_lost(
  original: Picture,
  taken: Picture,
  decoded: Picture,
  chosen: Settings,
) {
  require is_taken_as(original, taken, chosen), is_faithful(taken, decoded, chosen.tolerance)

  // A pixel that can be seen at all is within the limit of the original.
  claim every at, pixel in original.pixels {
    if pixel[3] > 0 { is_within(pixel, decoded.pixels[at], chosen.tolerance.limit) }
  }

  // A swatch is exact, even if it's clear.
  claim every at, pixel in original.pixels {
    if chosen.tolerance.swatches[at] { is_within(pixel, decoded.pixels[at], 0) }
  }

  // Without the option there's no exception.
  claim if not chosen.drops_hidden { is_faithful(original, decoded, chosen.tolerance) }

  // With it, any other clear pixel is within the limit of clear black.
  claim every at, pixel in original.pixels {
    if chosen.drops_hidden and pixel[3] == 0 and not chosen.tolerance.swatches[at] {
      is_within([0, 0, 0, 0], decoded.pixels[at], chosen.tolerance.limit)
    }
  }
}

// Leaves the pictures alone unless the settings drop hidden color. A swatch has to come back
// exactly, so it keeps its color even if it's clear.
pub fn drop_if_chosen(take pictures: List<Picture>, chosen: Settings) -> List<Picture> {
  require every image in pictures {
    image.width == chosen.width and image.height == chosen.height
  }

  claim result.size == (old pictures).size
  claim every at, original in old pictures { is_taken_as(original, result[at], chosen) }

  if not chosen.drops_hidden { return pictures }
  for edit image in pictures { blank(edit image.pixels, chosen.tolerance.swatches) }
  pictures
}

fn blank(edit pixels: [Pixel], swatches: [Bool]) {
  require swatches.size == pixels.size

  for at in 0..pixels.size {
    if pixels[at][3] == 0 and not swatches[at] { pixels[at] = clear_black }
  }
}
