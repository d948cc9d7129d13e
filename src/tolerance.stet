// What a packed picture has to live up to: the error limit, the swatches that are exact, and its
// original's color chunks.
import ./picture { Picture, Pixel, error_between }

// `swatches` has one mark for each pixel.
pub data Tolerance { limit: u8, swatches: List<Bool> }

pub fn Tolerance.without_swatches(limit: u8, pixel_count: Size) -> Tolerance {
  Tolerance { limit, swatches: List.filled(pixel_count, false) }
}

pub inline fn Tolerance.limit_at(self, at: Int) -> u8 {
  if @swatches[at] { 0 } else { @limit }
}

pub spec fn is_within(original: Pixel, decoded: Pixel, limit: Int) -> Bool {
  every channel in 0..4 {
    -limit <= Int(original[channel]) - Int(decoded[channel]) <= limit
  }
}

// The promise to the user, in the spec's words.
pub spec fn is_faithful(original: Picture, decoded: Picture, tolerance: Tolerance) -> Bool {
  decoded.width == original.width
    and decoded.height == original.height
    and decoded.color_chunks == original.color_chunks
    and decoded.pixels.size == original.pixels.size
    and tolerance.swatches.size == original.pixels.size
    and every at in 0..original.pixels.size {
      is_within(original.pixels[at], decoded.pixels[at], tolerance.limit)
        and (not tolerance.swatches[at] or is_within(original.pixels[at], decoded.pixels[at], 0))
    }
}

// What a new addition promises besides: fully opaque pixels stay so, and so do fully clear ones.
// One that's already published may not keep this, and is still faithful.
pub spec fn keeps_opacity(original: Picture, decoded: Picture) -> Bool {
  decoded.pixels.size == original.pixels.size and every at, pixel in original.pixels {
    if pixel[3] == 0 or pixel[3] == 255 { decoded.pixels[at][3] == pixel[3] }
  }
}

pub fn is_opacity_kept(original: Picture, decoded: Picture) -> Bool {
  require decoded.pixels.size == original.pixels.size
  claim result == keeps_opacity(original, decoded)

  for at, pixel in original.pixels {
    if loses_opacity(decoded.pixels[at], pixel) { return false }
  }

  true
}

pub inline fn loses_opacity(found: Pixel, wanted: Pixel) -> Bool {
  wanted[3] is 0 | 255 and found[3] != wanted[3]
}

// Whether a new file has to correct this pixel.
pub inline fn is_miss(found: Pixel, wanted: Pixel, limit: Int) -> Bool {
  error_between(found, wanted) > limit or loses_opacity(found, wanted)
}

// Returns the largest error in the decoded picture, or none if it breaks the promise.
pub fn Tolerance.check(self, original: Picture, decoded: Picture) -> u8? {
  require @swatches.size == original.pixels.size
  claim (result is not none) == is_faithful(original, decoded, self)
  claim if result is some(worst) {
    worst <= @limit
      and every at, pixel in original.pixels { is_within(pixel, decoded.pixels[at], worst) }
  }

  if decoded.width != original.width or decoded.height != original.height { return none }
  if decoded.color_chunks != original.color_chunks { return none }

  var worst: u8 = 0
  for at in 0..original.pixels.size {
    error = error_between(original.pixels[at], decoded.pixels[at])
    if error > @limit_at(at) { return none }
    worst = max(worst, error)
  }

  worst
}

// Returns the correction that brings `guess` within the limit of `wanted`. One step of a
// correction is 2 * limit + 1 levels, which is the widest that can't jump over the target.
pub inline fn correction(guess: u8, wanted: u8, limit: u8) -> Int {
  claim (Int(corrected(guess, result, limit)) - Int(wanted)).abs() <= limit
  claim (result == 0) == ((Int(guess) - Int(wanted)).abs() <= limit)
  claim -255 <= result <= 255

  gap = u32(picture.difference(guess, wanted))
  if gap <= limit { return 0 }
  steps = Int((gap + u32(limit)) / (2 * u32(limit) + 1))
  if wanted > guess { steps } else { -steps }
}

// An alpha of 0 or 255 has to be met exactly. It's reached by stepping past it, since a corrected
// level stops there.
pub inline fn alpha_correction(guess: u8, wanted: u8, limit: u8) -> Int {
  claim (Int(corrected(guess, result, limit)) - Int(wanted)).abs() <= limit
  claim if wanted == 0 or wanted == 255 { corrected(guess, result, limit) == wanted }
  claim -255 <= result <= 255

  step = 2 * Int(limit) + 1
  match wanted {
    0 => -Int(guess).ceil_div(step)
    255 => (255 - Int(guess)).ceil_div(step)
    else => correction(guess, wanted, limit)
  }
}

// The last step may pass black or white, and stopping there only brings it closer to the target.
pub inline fn corrected(guess: u8, steps: Int, limit: u8) -> u8 {
  u8((Int(guess) + steps * (2 * Int(limit) + 1)).clamp(0, 255))
}
