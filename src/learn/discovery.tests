import ../format/ramp { Color, between }
import ../picture { Picture }
import ../sample { Part, Sneaker }
import ../test_pictures { as_lessons, everyone }
import ./artwork { Artwork }

fn materials_of(pictures: [Picture]) -> (Panel, List<Curve>) {
  first = pictures[0]
  panel = Panel {
    width: first.width,
    height: first.height,
    variants: pictures.map(image => image.pixels[..]),
  }

  artwork = Artwork.of(as_lessons(pictures), everyone(pictures))
  (panel, discover(panel, artwork.is_same, 3).materials.map(material => material.curve))
}

fn nearest_material(curves: [Curve], signature: Signature) -> Int? {
  curves.find_min_by(curve => errors(signature, curve.shades[curve.nearest(signature)]).sum())
}

test "each part of the sneaker gets a material of its own" {
  sneaker = Sneaker(150)
  grain = each(u8(0), u8(3))
  pictures = List.filled_by(12, number => sneaker.colorway(number, grain))
  (panel, curves) = materials_of(pictures)

  var owners = Map<Int, Part>()
  for at, part in sneaker.parts() {
    drawn = part else continue
    material = nearest_material(curves, panel.signature(at)) else panic("there's a material")
    expect owners.get_or_insert(material, drawn) == drawn
  }

  expect owners.size == Part.all.size and curves.size == Part.all.size
}

// The left half of a shaded square has another color in the first `changed` variants of six.
fn halves(changed: Int) -> List<Picture> {
  List.filled_by(6, variant => {
    pixels: List<picture.Pixel> = List.filled_by(400, at => {
      light = 100 + at / 4
      is_changed = variant < changed and at % 20 < 10
      [u8(light * (variant + 1) / 6), u8(if is_changed { light / 8 } else { light }), 0, 255]
    })

    Picture { width: 20, height: 20, pixels }
  })
}

test "what one variant has is a print, and what several have is a material" {
  expect [0, 1, 3].map(changed => materials_of(halves(changed)).1.size) == [1, 1, 2]
}

// Three shaded bands. `ramps` has each variant's darkest and lightest color for each of them.
fn banded(ramps: [[(Color, Color); 3]]) -> List<Picture> {
  ramps.map(bands => {
    pixels: List<picture.Pixel> = List.filled_by(60 * 40, at => {
      (dark, light) = bands[at % 60 / 20]
      shade = u8(6 * (at / 60) + at % 20 / 4)

      var pixel = [u8(255); 4]
      for c in 0..3 { pixel[c] = between(dark[c], light[c], shade) }
      pixel
    })

    Picture { width: 60, height: 40, pixels }
  })
}

test "a ramp from navy to gold is one material, though its blue falls" {
  navy_to_gold: (Color, Color) = ([10, 20, 120], [250, 200, 30])
  red: (Color, Color) = ([0; 3], [230, 30, 20])
  white: (Color, Color) = ([0; 3], [255; 3])
  pictures = banded([[navy_to_gold, red, white], [red, white, navy_to_gold], [white, white, red]])
  expect materials_of(pictures).1.size == 3
}

// Any two colors, of which the second is plainly the lighter.
fn any_ramp(edit rng: random.Rng) -> (Color, Color) {
  loop {
    dark: Color = [u8(rng.below(256)), u8(rng.below(256)), u8(rng.below(256))]
    light: Color = [u8(rng.below(256)), u8(rng.below(256)), u8(rng.below(256))]
    if lightness_of(light) >= lightness_of(dark) + 40 { return (dark, light) }
  }
}

fn lightness_of(color: Color) -> Int {
  (30 * Int(color[0]) + 59 * Int(color[1]) + 11 * Int(color[2])) / 100
}

test "any dark-to-light ramps give one material for each band" (seed: u8) {
  set_time_limit(120s)
  var rng = random.new(seed)
  ramps = List.filled_by(3 + rng.below(10), _ => {
    [any_ramp(edit rng), any_ramp(edit rng), any_ramp(edit rng)]
  })

  (panel, curves) = materials_of(banded(ramps))
  expect curves.size == 3

  var bands = Map<Int, Int>()
  for at in 0..60 * 40 {
    material = nearest_material(curves, panel.signature(at)) else panic("there's a material")
    expect bands.get_or_insert(material, at % 60 / 20) == at % 60 / 20
  }
}

// A cloth that changes color, with a disk that's red above and blue below in every variant. The
// disk fades out over this many pixels.
fn with_disk(softness: F64) -> List<Picture> {
  List.filled_by(6, variant => {
    cloth: Color = [u8(40 * variant), u8(250 - 30 * variant), u8(variant % 2 * 200)]
    pixels: List<picture.Pixel> = List.filled_by(48 * 48, at => {
      ink: Color = if at / 48 < 24 { [220, 20, 30] } else { [10, 40, 160] }
      beyond = (F64(at % 48) - 23.5).hypot(F64(at / 48) - 23.5) - 16.0
      share = u8((255.0 * beyond / softness).to_int_clamped(0, 255))

      var pixel = [u8(255); 4]
      for c in 0..3 { pixel[c] = between(ink[c], cloth[c], share) }
      pixel
    })

    Picture { width: 48, height: 48, pixels }
  })
}

test "a logo's colors are materials only if its edges mix with them" {
  expect materials_of(with_disk(0.0001)).1.size == 1
  expect materials_of(with_disk(1.0)).1.size == 3
}

test "pictures that are all artwork still have a material" {
  var rng = random.new(1)
  pixels = List.filled_by(400, _ => u32.wrap(rng.next()).le_bytes())
  expect materials_of(List.filled(3, Picture { width: 20, height: 20, pixels })).1.size == 1
}
