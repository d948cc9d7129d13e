import ../format/common { Cell, Tone }
import ../format/mixing { Mixing }
import ../format/ramp { Color }
import ../picture { error_between }
import ../sample { Sneaker }
import ../test_pictures { as_lessons, everyone }

fn learn_at(pictures: [Picture], teachers: [Int], limit: u8) -> Learned {
  tolerance = Tolerance.without_swatches(limit, pictures[0].pixels.size)
  learn(as_lessons(pictures), teachers, tolerance, limit)
}

test "the ramps alone explain the inside of each part, even past a signature's lanes" {
  sneaker = Sneaker(150)
  pictures = List.filled_by(each(3, lanes + 4), number => sneaker.colorway(5 * number))
  learned = learn_at(pictures, everyone(pictures), 4)
  parts = sneaker.parts()
  for variant, original in pictures {
    painted = learned.layout.paint(learned.ramps[variant])

    var misses = 0
    for at, part in parts {
      if part is not none and error_between(painted.pixels[at], original.pixels[at]) > 4 {
        misses += 1
      }
    }

    expect misses <= parts.size / 100
  }
}

// A flat cloth, with a seam of another color in every thirtieth column.
fn seamed(variant: Int) -> Picture {
  var image = Picture.filled(600, 700, [u8(40 * variant), 200, 90, 255])
  for at in 1..image.pixels.size by 30 { image.pixels[at] = [220, u8(50 * variant), 20, 255] }
  image
}

test "a variant that wasn't learned from gets a ramp for a thin seam" {
  pictures = List.filled_by(4, seamed)
  learned = learn_at(pictures, [0, 1, 2], 3)
  expect learned.layout.materials.size == 2
  expect error_between(learned.layout.paint(learned.ramps[3]).pixels[1], pictures[3].pixels[1]) <= 3
}

test "whatever a layout can paint is fitted back, however few pixels a material has" (
  width: u8,
  regions: [(u16, u16); 3],
  colors: [Color; 4],
) {
  var cells = List.filled((600 + Int(width)) * 700, Cell {})
  for at, (first, step) in regions {
    for cell in Int(first)..cells.size by 15 * (Int(step) + 1) {
      cells[cell].tone = Tone { material: u8(at + 1) }
    }
  }

  layout = Layout { width: 600 + Int(width), height: 700, materials: [1, 1, 1, 1], cells }
  pictures = [layout.paint(colors.map(color => Ramp { stops: [color] }))]

  var ramps = [List<Ramp>()]
  for stops in fit_to_layout(
    panel_of(as_lessons(pictures), [0]),
    layout,
    members_of(layout, layout.cells.map(_ => false)),
  ) {
    deal(stops, [0], edit ramps)
  }

  is_same = layout.paint(ramps[0]) == pictures[0]
  expect is_same
}

// The lower half matches the upper, except in every `period`th variant from `first` on.
fn trimmed(count: Int, period: Int, first: Int) -> List<Picture> {
  List.filled_by(count, variant => {
    var image = Picture.filled(16, 16, [u8(variant), u8(255 - variant), 60, 255])
    if variant % period == first { image.pixels[128..].fill([250, 20, 200, 255]) }
    image
  })
}

test "a trim that every second one of 64 variants has is a material" {
  pictures = trimmed(64, 2, 1)
  expect learn_at(pictures, everyone(pictures), 3).layout.materials.size == 2
}

test "a trim is a material wherever its variants come in the list" {
  (count, period) = (lanes + 8 * each(0..=12), each(2..=4))
  pictures = trimmed(count, period, each(0..period))
  expect learn_at(pictures, everyone(pictures), 3).layout.materials.size == 2
}

test "a cell has the alpha that most variants have" {
  pictures = [9, 200, 200].map(alpha => Picture.filled(2, 1, [1, 2, 3, u8(alpha)]))
  expect learn_at(pictures, everyone(pictures), 0).layout.cells.map(cell => cell.alpha)
    == [200, 200]
}

test "reading a run of signatures agrees with reading each" (start: u8, count: u8) {
  sneaker = Sneaker(30)
  pictures = List.filled_by(3, number => sneaker.colorway(number, grain: 9))
  panel = panel_of(as_lessons(pictures), everyone(pictures))

  var signatures = List.filled(count, Signature {})
  panel.read_signatures(start, edit signatures)
  expect signatures == List.filled_by(count, at => panel.signature(start + at))
}

// Two flat materials meet at a slanted edge, which is smoothed by mixing their levels.
fn editor_picture(variant: Int) -> Picture {
  pixels: List<picture.Pixel> = List.filled_by(32 * 32, at => {
    share = (10 * (at % 32) - at / 32 - 140).clamp(0, 16)
    [u8(15 * share), u8((250 - 30 * variant) * (16 - share) / 16), u8(variant * share), 255]
  })

  Picture { width: 32, height: 32, pixels }
}

test "smooth edges need few patches, whether they mix light or levels" {
  mixing = each(Mixing.all)
  sneaker = Sneaker(150)
  pictures = List.filled_by(8, number => match mixing {
    :light => sneaker.colorway(5 * number)
    :levels => editor_picture(number)
  })

  learned = learn_at(pictures, everyone(pictures), 3)
  expect learned.layout.mixing == mixing

  mixed = learned.layout.cells.count(cell => cell.share > 0)
  for variant, original in pictures {
    painted = learned.layout.paint(learned.ramps[variant]).pixels
    misses = List
      .filled_by(painted.size, at => error_between(painted[at], original.pixels[at]))
      .count(error => error > 3)
    expect misses <= mixed / 4
  }
}

// Whether 24x16 pictures agree on eight pixels in a row, across or down, of which this is one.
fn is_in_a_run(pictures: [Picture], at: Int) -> Bool {
  [(1, at % 24, 24), (24, at / 24, 16)].any(((step, place, size)) => {
    List.filled_by(8, back => back).any(back => {
      0 <= place - back <= size - 8
        and List.filled_by(8, k => at + (k - back) * step).all(other => {
          pictures.all(image => image.pixels[other] == pictures[0].pixels[other])
        })
    })
  })
}

test "whatever all the teachers have is painted or covered, in each variant that has it too" (
  count: u8,
  limit: u8,
  seed: u8,
) {
  set_time_limit(120s)
  var rng = random.new(seed)
  sneaker = Sneaker(24)
  var pictures = List.filled_by(Int(count) % 40 + 3, number => sneaker.colorway(number))
  for _ in 0..rng.below(99) {
    (at, pixel) = (rng.below(24 * 16), u32.wrap(rng.next()).le_bytes())
    for edit image in pictures { image.pixels[at] = pixel }
  }

  tolerance = Tolerance { limit, swatches: List.filled_by(24 * 16, _ => rng.below(9) == 0) }
  teachers = pictures[1..]
  learned = learn(as_lessons(pictures), everyone(pictures)[1..], tolerance, limit)
  for variant, original in pictures {
    painted = learned.layout.paint(learned.ramps[variant])
    for at, pixel in original.pixels {
      if learned.covered[at] {
        expect teachers.all(image => image.pixels[at] == teachers[0].pixels[at])
      } else if teachers.all(image => image.pixels[at] == pixel) {
        grain = if teachers.size >= 4 or is_in_a_run(teachers, at) { 0 } else { 8 }
        expect error_between(painted.pixels[at], pixel) <= Int(tolerance.limit_at(at)) + grain
      }
    }
  }
}

test "pixels at which two grainy pictures agree by chance aren't covered" {
  sneaker = Sneaker(90)
  pictures = List.filled_by(2, number => sneaker.colorway(number, grain: 1))
  agreed = Artwork.of(as_lessons(pictures), [0, 1]).is_same.count(is_same => is_same)
  expect agreed > 100
  expect learn_at(pictures, [0, 1], 0).covered.count(is_covered => is_covered) <= agreed / 20
}

test "the rim of a faint logo isn't taken for chance, even if it's alone in its tiles" {
  pictures = List.filled_by(2, variant => {
    pixels: List<picture.Pixel> = List.filled_by(24 * 16, at => {
      if at % 24 > 8 {
        [u8(200 * variant), 0, 0, 255]
      } else {
        [u8(90 + at % 5), u8(90 + at % 3), 90, 255]
      }
    })

    Picture { width: 24, height: 16, pixels }
  })

  expect learn_at(pictures, [0, 1], 0).covered == List.filled_by(24 * 16, at => at % 24 <= 8)
}
