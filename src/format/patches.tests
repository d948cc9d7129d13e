import random
import ../test_pictures { noise }

// Returns the size of the patches, after checking what they decode to.
fn patched_size(original: Picture, tolerance: Tolerance, base: Picture?) -> Int {
  bytes = write(Writer([]), original, tolerance, base)

  var reader = Reader(bytes), canvas = base else blank(original.width, original.height)
  read(edit reader, tolerance.limit, edit canvas)
  expect reader.is_at_end()
  expect tolerance.check(original, canvas) is not none
  bytes.size
}

type Base = missing | unrelated | close | tinted

test "patches meet any tolerance from any base" (
  width: u8,
  height: u8,
  limit: u8,
  kind: Base,
  seed: u8,
) {
  original = noise(Int(width) % 20 + 1, Int(height) % 20 + 1, seed)
  var rng = random.new(seed), base = copy original
  swatches = original.pixels.map(_ => rng.below(40) < seed % 8)
  for edit pixel in base.pixels {
    channel = rng.below(4)
    match kind {
      :missing => {}
      :unrelated => pixel = [u8(rng.below(256)); 4]
      :close => if rng.below(20) == 0 { pixel[channel] ^= u8(rng.below(256)) }
      :tinted => pixel[1] = pixel[1].saturating_add(40)
    }
  }

  _ = patched_size(
    original,
    Tolerance { limit, swatches },
    if kind is :missing { none } else { base },
  )
}

test "a base that's good enough needs almost nothing" {
  original = noise(64, 64, 1)
  expect patched_size(original, Tolerance.without_swatches(0, 64 * 64), original) < 8
}

test "a tint over a rough surface, and a flat sticker, each cost far less than the surface" {
  base = noise(32, 32, 1)
  tolerance = Tolerance.without_swatches(1, 32 * 32)
  var tinted = copy base
  for edit pixel in tinted.pixels { pixel[0] = pixel[0].saturating_sub(9) }
  surface = patched_size(base, tolerance, none)
  expect patched_size(tinted, tolerance, base) < surface / 10
  expect patched_size(Picture.filled(32, 32, [200, 0, 0, 255]), tolerance, base) < surface / 10
}

test "any bytes decode to something" (bytes: List<u8>, limit: u8) {
  var reader = Reader(bytes), canvas = noise(11, 10, 2)
  read(edit reader, limit, edit canvas)
  expect canvas.pixels.size == 110
}
