// Pictures for the tests of several modules to pack.
import random
import ./picture { Picture, Pixel, Side }
import ./sample { Sneaker }

// The learner takes a list of borrowed pictures, so that a stand-in can take one's place without
// the rest being copied. A list of owned ones isn't converted to that by itself.
pub fn as_lessons(pictures: [Picture]) -> List<read Picture> { pictures.map(image => image) }

pub fn everyone(pictures: [Picture]) -> List<Int> { List.filled_by(pictures.size, at => at) }

pub fn drawn_noise(width: Side, height: Side, edit rng: random.Rng) -> Picture {
  pixels = List.filled_by(width * height, _ => u32.wrap(rng.next()).le_bytes())
  Picture { width, height, pixels }
}

pub fn noise(width: Side, height: Side, seed: Int) -> Picture {
  var rng = random.new(seed)
  drawn_noise(width, height, edit rng)
}

pub fn sneakers(count: Int, width: Side, grain: u8 = 0) -> List<Picture> {
  sneaker = Sneaker(width)
  List.filled_by(count, number => sneaker.colorway(number, grain))
}

pub fn with_profile(take pictures: List<Picture>) -> List<Picture> {
  for edit image in pictures { image.color_chunks.contents[1] = List.filled(3000, u8(7)) }
  pictures
}

// Puts a 64x64 logo on the side of a sneaker that's 600 pixels wide.
pub fn paste(logo: Picture, edit image: Picture) {
  for y in 0..64 {
    image.pixels.chunk(200 + y, 600)[260..324].copy_from(logo.row(y))
  }
}

pub fn sneakers_with_logo(count: Int) -> List<Picture> {
  var pictures = sneakers(count, 600), logo = noise(64, 64, 1)
  for edit pixel in logo.pixels { pixel[3] = 255 }
  for edit image in pictures { paste(logo, edit image) }
  pictures
}

pub type Design = random_colors | random_alphas | random_grays | gradient | blocks | faint_texture

pub fn Design.pixel_at(self, x: Int, y: Int, edit rng: random.Rng) -> Pixel {
  [red, green, blue, alpha] = u32.wrap(rng.next()).le_bytes()
  match self {
    :random_colors => [red, green, blue, 255]
    :random_alphas => [red, green, blue, alpha]
    :random_grays => [red, red, red, 255]
    :gradient => [u8(5 * x), u8(6 * y), u8(250 - 2 * x - 3 * y), 255]
    :blocks => [u8(x / 6 * 35), u8(y / 6 * 40), u8((x / 6 + y / 6) % 3 * 120), 255]
    :faint_texture => [200 + red % 12, 180 + green % 12, 150 + blue % 12, 255]
  }
}

// 48x40 colorways of two flat halves. They have the same artwork inside a square whose corner is
// drawn, or everywhere outside it if it's a backdrop.
pub fn with_artwork(count: Int, design: Design, is_backdrop: Bool, seed: Int) -> List<Picture> {
  var rng = random.new(seed)
  (left, top) = (rng.below(24), rng.below(16))
  drawn = List.filled_by(48 * 40, at => design.pixel_at(at % 48, at / 48, edit rng))
  List.filled_by(count, _ => {
    halves = List.filled_by(2, _ => Design.random_colors.pixel_at(0, 0, edit rng))
    pixels = List.filled_by(48 * 40, at => {
      is_inside = 0 <= at % 48 - left < 24 and 0 <= at / 48 - top < 24
      if is_inside == is_backdrop { halves[at / 48 / 20] } else { drawn[at] }
    })

    Picture { width: 48, height: 40, pixels }
  })
}

// Six 150x100 colorways of a flat oval. `artwork` is given each pixel's place and color.
pub fn ovals(artwork: fn(Int, Int, Pixel?) -> Pixel) -> List<Picture> {
  var rng = random.new(1)
  List.filled_by(6, _ => {
    color = Design.random_colors.pixel_at(0, 0, edit rng)
    pixels = List.filled_by(150 * 100, at => {
      (x, y) = (at % 150, at / 150)
      is_inside = (x - 75).pow(2) + 2 * (y - 50).pow(2) < 3600
      artwork(x, y, if is_inside { color } else { none })
    })

    Picture { width: 150, height: 100, pixels }
  })
}

// Two materials side by side, each with diagonal stripes of two shades.
pub fn flat_shaded(variant: Int) -> Picture {
  pixels: List<Pixel> = List.filled_by(600 * 400, at => {
    (x, y) = (at % 600, at / 600)
    (color, shade) = (2 * variant + x / 300, 5 - (x + y) / 20 % 2)
    levels = [17, 43, 61].map(factor => u8(factor * color % 256 * shade / 5))
    [levels[0], levels[1], levels[2], 255]
  })

  Picture { width: 600, height: 400, pixels }
}

// 48x40 colorways of materials side by side. `percents` says how light each pixel is in all of
// them.
fn shaded(count: Int, materials: Int, percents: [Int], edit rng: random.Rng) -> List<Picture> {
  List.filled_by(count, _ => {
    colors = List.filled_by(materials, _ => Design.random_colors.pixel_at(0, 0, edit rng))
    pixels = List.filled_by(48 * 40, at => {
      var pixel = colors[at % 48 * materials / 48]
      for edit level in pixel[..3] { level = u8(level * percents[at] / 100) }
      pixel
    })

    Picture { width: 48, height: 40, pixels }
  })
}

// Up to three materials, each with stripes of up to three shades.
pub fn striped(count: Int, seed: Int) -> List<Picture> {
  var rng = random.new(seed)
  materials = rng.between(1, 3)
  stripes = [100] + List.filled_by(rng.below(3), _ => rng.between(60, 95))
  percents = List.filled_by(48 * 40, at => stripes[(at % 48 + at / 48) / 7 % stripes.size])
  shaded(count, materials, percents, edit rng)
}

// Two materials, with a weave that all the colorways have.
pub fn woven(count: Int, edit rng: random.Rng) -> List<Picture> {
  percents = List.filled_by(48 * 40, at => 40 + at / 48 + rng.below(12))
  shaded(count, 2, percents, edit rng)
}
