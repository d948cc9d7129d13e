// Draws a sneaker in any number of colorways, to try the packer on. It's lit and smoothed as a
// renderer would do it, in linear light, and knows nothing of how the packer stores it.
import parallel
import random
import ./picture { Picture, Pixel, Side }

pub table Part | gloss: F64 | weave: F64 {
  backdrop     | 0.0        | 0.0
  outsole      | 0.02       | 0.03
  midsole      | 0.05       | 0.01
  mesh         | 0.0        | 0.16
  toe          | 0.22       | 0.04
  heel         | 0.12       | 0.04
  stripes      | 0.30       | 0.0
  collar       | 0.0        | 0.08
  laces        | 0.0        | 0.10
}

// The share of a pixel that one part covers, and the light that falls there.
data Fragment { at: Int, part: Part, share: F64, diffuse: F64, shine: F64 }

pub type Sneaker { width: Side, height: Side, rows: List<List<Fragment>> }

pub fn Sneaker.new(width: Side) -> Sneaker {
  height = (2 * width).ceil_div(3)
  rows = parallel.filled_by(height, y => {
    var row = List<Fragment>()
    for x in 0..width { add_fragments(edit row, x, y, 1.5 / F64(width)) }
    row
  })

  Sneaker { width, height, rows }
}

// Returns the part at each pixel, or none where several meet.
pub fn Sneaker.parts(self) -> List<Part?> {
  @rows.flat_map(row => {
    var parts = List<Part?>()
    parts.grow_by(@width, none)
    for fragment in row {
      if fragment.share == 1.0 { parts[fragment.at] = fragment.part }
    }

    parts
  })
}

// Every fifth colorway has a print of its own on the mesh. `grain` adds a camera's noise, of up to
// that many levels.
pub fn Sneaker.colorway(self, number: Size, grain: u8 = 0) -> Picture {
  var rng = random.new(number)
  palette = [random_color(edit rng), random_color(edit rng), [0.85; 3], [0.03; 3]]
  colors = Part.all.map(part => if part is :backdrop { [0.92; 3] } else { palette[rng.below(4)] })
  ink = random_color(edit rng)

  var image = Picture.filled(@width, @height, [255; 4]), light = List.filled(@width, [0.0; 3])
  for y, row in @rows {
    light.fill([0.0; 3])
    for fragment in row {
      is_printed = fragment.part is :mesh
        and number % 5 == 4
        and is_in_print(number, F64(fragment.at) / F64(@width), F64(y) / F64(@width))
      color = if is_printed { ink } else { colors[Int(fragment.part)] }
      for c in 0..3 {
        light[fragment.at][c] += fragment.share * (color[c] * fragment.diffuse + fragment.shine)
      }
    }

    for x, edit pixel in image.pixels.chunk(y, @width) {
      for c in 0..3 {
        noise = if grain == 0 { 0 } else { rng.below(Int(grain) + 1) - rng.below(Int(grain) + 1) }
        level = srgb_levels[(light[x][c] * 16_383.0).to_int_clamped(0, 16_383)]
        pixel[c] = u8((level + noise).clamp(0, 255))
      }
    }
  }

  image
}

const srgb_levels: List<Int> = List.filled_by(16_384, step => {
  light = F64(step) / 16_383.0
  level = if light < 0.0031308 { 12.92 * light } else { 1.055 * light.pow(1.0 / 2.4) - 0.055 }
  (255.0 * level + 0.5).to_int_clamped(0, 255)
})

fn random_color(edit rng: random.Rng) -> [F64; 3] {
  var color = [0.0; 3]
  for edit channel in color { channel = 0.01 + 0.8 * rng.float().powi(2) }
  color
}

// A patch of dots, in a different place for each colorway.
fn is_in_print(number: Size, x: F64, y: F64) -> Bool {
  (dx, dy) = (x - 0.27 - 0.075 * F64(number / 5 % 6), y - 0.41)
  dx * dx + dy * dy < 0.0016 and (x * 260.0).sin() * (y * 260.0).sin() > 0.15
}

// Looks at 16 points of a pixel that's on an edge. `scale` is a pixel's size in the scene, which is
// 1.5 wide and 1 high.
fn add_fragments(edit row: List<Fragment>, at: Int, line: Int, scale: F64) {
  (x, y) = (F64(at) * scale, F64(line) * scale)
  var counts = [0; 9]
  corner = part_at(x, y)
  others = [part_at(x + scale, y), part_at(x, y + scale), part_at(x + scale, y + scale)]
  if others.all(part => part == corner) {
    counts[Int(corner)] = 16
  } else {
    for k in 0..16 {
      (dx, dy) = ((F64(k) + 0.5) / 16.0, (F64(k * 7 % 16) + 0.5) / 16.0)
      counts[Int(part_at(x + dx * scale, y + dy * scale))] += 1
    }
  }

  for part in Part.all {
    if counts[Int(part)] == 0 { continue }
    (diffuse, shine) = light_at(part, x, y)
    row.push(Fragment { at, part, share: F64(counts[Int(part)]) / 16.0, diffuse, shine })
  }
}

fn sole_line(x: F64) -> F64 { 0.80 - 0.55 * max(x - 1.0, 0.0).powi(2) }

fn bump(x: F64, center: F64, width: F64) -> F64 { (-((x - center) / width).powi(2)).exp() }

// How far the shoe rises above its sole line.
fn height_at(x: F64) -> F64 {
  ends = max(1.0 - ((x - 0.75) / 0.65).abs().powi(if x < 0.75 { 60 } else { 14 }), 0.0).sqrt()
  ends * (0.2 + 0.27 * bump(x, 0.12, 0.25) + 0.17 * bump(x, 0.6, 0.13) + 0.17 * bump(x, 0.68, 0.36))
}

fn part_at(x: F64, y: F64) -> Part {
  up = sole_line(x) - y
  if up < 0.0 or up > 0.6 { return :backdrop }
  down = height_at(x) - up
  slant = x + 0.6 * up
  if down <= 0.0 { return :backdrop }
  if up < 0.024 + 0.007 * (x * 70.0).sin() { return :outsole }
  if up < 0.125 - 0.035 * x + 0.008 * (x * 9.0).sin() { return :midsole }
  if x < 0.6 and down < 0.045 { return :collar }
  if 0.62 < x < 1.02 and down < 0.075 and ((x + 0.7 * down) * 85.0).sin() > 0.1 { return :laces }
  if x + 1.6 * up * up < 0.38 { return :heel }
  if x - 4.0 * (up - 0.1).powi(2) > 1.1 { return :toe }
  if 0.66 < slant < 0.86 and down > 0.1 and ((slant - 0.66) * 47.0).sin() > 0.0 { return :stripes }
  :mesh
}

fn light_at(part: Part, x: F64, y: F64) -> (F64, F64) {
  if part is :backdrop {
    return (1.0 - 0.6 * bump(y, 0.8, 0.04) * bump(x, 0.72, 0.6), 0.0)
  }

  rise = (sole_line(x) - y) / max(height_at(x), 0.05)
  folds = 0.07 * (x * 23.0 + 5.0 * rise).sin() * rise
  weave = part.weave * (x * 610.0 + y * 240.0).sin() * (y * 650.0 - x * 170.0).sin()
  diffuse = (0.42 + 0.55 * bump(rise, 0.6, 0.5) + folds) * (0.8 + 0.2 * bump(x, 0.9, 0.6))
  (diffuse * (1.0 + weave), part.gloss * max(diffuse - 0.75, 0.0).powi(2) * 12.0)
}
