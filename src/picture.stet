// Pictures in memory.
import ./color_chunks { ColorChunks }

// Both file formats refuse a longer side, so a small file can't ask for endless memory.
pub const max_side = 16_384

pub type Side = Int where 1 <= it <= max_side

// Red, green, blue and alpha. The color isn't multiplied by the alpha.
pub type Pixel = [u8; 4]

// The pixels run from left to right, and then from top to bottom.
pub data Picture {
  width: Side,
  height: Side,
  pixels: List<Pixel>,
  color_chunks: ColorChunks = ColorChunks {},
} where pixels.size == width * height

pub fn Picture.filled(width: Side, height: Side, pixel: Pixel) -> Picture {
  Picture { width, height, pixels: List.filled(width * height, pixel) }
}

pub fn Picture.row(self, y: Int) -> [Pixel] { @pixels[y * @width..(y + 1) * @width] }

pub inline fn difference(a: u8, b: u8) -> u8 {
  claim Int(result) == (Int(a) - Int(b)).abs()

  max(a, b) - min(a, b)
}

// Returns the largest difference in any one channel.
pub inline fn error_between(a: Pixel, b: Pixel) -> u8 {
  claim every channel in 0..4 { (Int(a[channel]) - Int(b[channel])).abs() <= result }
  claim any channel in 0..4 { (Int(a[channel]) - Int(b[channel])).abs() == result }

  max(
    max(difference(a[0], b[0]), difference(a[1], b[1])),
    max(difference(a[2], b[2]), difference(a[3], b[3])),
  )
}
