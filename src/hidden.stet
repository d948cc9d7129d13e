// Drops the color that nobody can see, under a picture's clear pixels.
import ./format/settings { Settings }
import ./picture { Picture, Pixel }

const clear_black: Pixel = [0; 4]

// Whether `taken` is the picture that's packed for this original.
pub spec fn is_taken_as(original: Picture, taken: Picture, chosen: Settings) -> Bool {
  original.width == chosen.width
    and original.height == chosen.height
    and taken.width == original.width
    and taken.height == original.height
    and taken.color_chunks == original.color_chunks
    and every at, pixel in original.pixels {
      is_dropped = chosen.drops_hidden and pixel[3] == 0 and not chosen.tolerance.swatches[at]
      taken.pixels[at] == if is_dropped { [u8(0), 0, 0, 0] } else { pixel }
    }
}

// Leaves the pictures alone unless the settings drop hidden color. A swatch has to come back
// exactly, so it keeps its color even if it's clear.
pub fn drop_if_chosen(edit pictures: [Picture], chosen: Settings) {
  require every image in pictures {
    image.width == chosen.width and image.height == chosen.height
  }

  claim every at, original in old pictures { is_taken_as(original, pictures[at], chosen) }

  if not chosen.drops_hidden { return }
  for edit image in pictures { blank(edit image.pixels, chosen.tolerance.swatches) }
}

fn blank(edit pixels: [Pixel], swatches: [Bool]) {
  require swatches.size == pixels.size

  for at in 0..pixels.size {
    if pixels[at][3] == 0 and not swatches[at] { pixels[at] = clear_black }
  }
}
