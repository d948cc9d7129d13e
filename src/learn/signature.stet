// A pixel's signature is its color in every variant at once. Pixels of one material change color
// together, so their signatures lie along one curve, from its darkest shade to its lightest.
import ../format/ramp { Color }
import ../picture { Pixel, difference }

// A signature holds this many variants, so that each channel fills one AVX2 vector.
pub const lanes = 32
pub const dimensions = 3 * lanes

// All the reds, then the greens, then the blues. Lanes that have no variant are zero.
pub data Signature { levels: [u8; dimensions] = [0; dimensions] }

pub fn Signature.color(self, lane: Int) -> Color {
  [@levels[lane], @levels[lanes + lane], @levels[2 * lanes + lane]]
}

pub inline fn Signature.set(edit self, lane: Int, pixel: Pixel) {
  for c in 0..3 { @levels[c * lanes + lane] = pixel[c] }
}

pub inline fn Signature.brightness(self) -> Int {
  var sum: u32 = 0
  for k in 0..dimensions { sum = sum +% u32(@levels[k]) }
  sum
}

// The variants that signatures are made from. They're all of one size.
pub data Panel { width: Int, height: Int, variants: List<[Pixel]> }
  where 1 <= variants.size <= lanes

pub fn Panel.signature(self, at: Int) -> Signature {
  var signature = Signature {}
  for lane, pixels in @variants { signature.set(lane, pixels[at]) }
  signature
}

// Returns the position of a nearby pixel, if it's inside the picture.
pub inline fn Panel.beside(self, at: Int, across: Int, down: Int) -> Int? {
  (x, y) = (at % @width + across, at / @width + down)
  if 0 <= x < @width and 0 <= y < @height { y * @width + x } else { none }
}

// Does what `signature` does for a run of pixels, but reads each variant's in order.
pub simd fn Panel.read_signatures(self, start: Int, edit signatures: [Signature]) {
  var block = [[u32(0); lanes]; 16]
  for first in 0..signatures.size by 16 {
    count = min(16, signatures.size - first)
    for lane, pixels in @variants {
      for k, pixel in pixels[start + first..start + first + count] {
        block[k][lane] = pixel.load_le32(0)
      }
    }

    for k in 0..count {
      edit levels = signatures[first + k].levels
      for c in 0..3 {
        for lane in 0..lanes {
          levels[c * lanes + lane] = u8.wrap(block[k][lane] >> (8 * c))
        }
      }
    }
  }
}

// A number for each variant.
pub data Lanes { values: [u8; lanes] }

// Returns the error in each variant, as the limit measures it.
pub inline fn errors(a: Signature, b: Signature) -> Lanes {
  var values = [u8(0); lanes]
  for k in 0..lanes {
    red = difference(a.levels[k], b.levels[k])
    green = difference(a.levels[lanes + k], b.levels[lanes + k])
    blue = difference(a.levels[2 * lanes + k], b.levels[2 * lanes + k])
    values[k] = max(red, max(green, blue))
  }

  Lanes { values }
}

// Returns the errors once the lighter of the two is dimmed to match the other.
pub inline fn errors_apart_from_shading(a: Signature, b: Signature) -> Lanes {
  (dark, light) = if a.brightness() <= b.brightness() { (a, b) } else { (b, a) }
  factor = u16(256 * dark.brightness() / max(light.brightness(), 1))

  var dimmed = light
  for edit level in dimmed.levels { level = u8.wrap((u16(level) *% factor +% 128) >> 8) }
  errors(dark, dimmed)
}

// Estimates what each variant would pay to patch its error, in half bits.
pub inline fn Lanes.patch_costs(self, limit: u8) -> Lanes {
  var values = [u8(0); lanes]
  for k in 0..lanes {
    excess = @values[k].saturating_sub(limit)
    values[k] = 12 * min(excess, 1) + 2 * min(excess, 4) + min(excess, 16) + excess / 8
  }

  Lanes { values }
}

pub inline fn Lanes.sum(self) -> Int {
  var sum: u32 = 0
  for k in 0..lanes { sum = sum +% u32(@values[k]) }
  sum
}

pub inline fn Lanes.max(self) -> Int {
  var largest: u8 = 0
  for k in 0..lanes { largest = max(largest, @values[k]) }
  largest
}
