// The promises of `pack` and `add`. plan.tests and search.tests use these helpers too.
import random
import ./color_chunks { drawn_chunks }
import ./picture { Pixel }
import ./sample { Sneaker }
import ./test_pictures { Design, noise, ovals, sneakers, with_artwork, with_profile }

// Checks the spec's promises in its own words, with none of the packer's checks. Returns the file
// that the picture has if it's stored independently.
fn check_addition(
  added: Packed,
  common_file: [u8],
  original: Picture,
  tolerance: Tolerance,
) -> List<u8> {
  shared: Common? = if added.storage is :shared { common.decode(common_file) } else { none }
  decoded = addition.decode(added.file, shared)
  expect (decoded.width, decoded.height) == (original.width, original.height)
  expect decoded.color_chunks == original.color_chunks

  var worst = 0
  for at, pixel in original.pixels {
    for c in 0..4 {
      worst = max(worst, (Int(pixel[c]) - decoded.pixels[at][c]).abs())
    }

    if tolerance.swatches[at] { expect decoded.pixels[at] == pixel }
    if pixel[3] is 0 | 255 { expect decoded.pixels[at][3] == pixel[3] }
  }

  expect worst <= tolerance.limit and worst == added.worst_error

  alone = independent(original, tolerance).file
  expect added.file.size <= alone.size
  alone
}

fn pack_and_check(pictures: [Picture], tolerance: Tolerance) -> Pack {
  packed = pack(pictures, tolerance)

  var total = packed.common.size, total_alone = 0
  for variant, original in pictures {
    added = packed.additions[variant]
    total += added.file.size
    total_alone += check_addition(added, packed.common, original, tolerance).size
  }

  expect total <= total_alone
  packed
}

fn add_and_check(original: Picture, packed: Pack, tolerance: Tolerance) -> Packed {
  added = add(original, common.decode_if_any(packed.common), tolerance)
  alone = check_addition(added, packed.common, original, tolerance)
  expect if added.storage is :shared { added.file.size < alone.size } else { added.file == alone }
  added
}

fn pack_at(pictures: [Picture], limit: u8) -> Pack {
  pack_and_check(pictures, Tolerance.without_swatches(limit, pictures[0].pixels.size))
}

fn size_of(packed: Pack) -> Int {
  packed.common.size + packed.additions.sum(added => added.file.size)
}

// An addition has 22 bytes of header and checks. Here it needs only the halves' colors besides, and
// a ramp for the artwork if that's plain.
const most_for_two_halves = 140

// Returns how many bytes more the first picture takes if it's added than it took in the pack.
fn extra_cost_of_adding(pictures: [Picture], limit: u8) -> Int {
  tolerance = Tolerance.without_swatches(limit, pictures[0].pixels.size)
  packed = pack(pictures, tolerance)
  expect packed.additions[0].storage is :shared
  add_and_check(pictures[0], packed, tolerance).file.size - packed.additions[0].file.size
}

// Rule: every picture comes back within the limit, with its swatches exact and its opacity kept.

type Kind = colorway | grainy | cut_out | noise | flat(Pixel)

test "any mix of pictures keeps every promise" (
  first: Kind,
  kinds: [Kind?; 6],
  width: u8,
  limit: u8,
  seed: u8,
) {
  sneaker = Sneaker(Int(width) % 20 + 1)

  var pictures = List<Picture>(), rng = random.new(seed)
  for number, kind in [first] + kinds.filter_map(kind => kind) {
    var image = sneaker.colorway(number, grain: if kind is :grainy { 6 } else { 0 })
    match kind {
      :colorway | :grainy => {}
      :cut_out => for edit pixel in image.pixels { pixel[3] = 255 - pixel[0] }
      :noise => image = noise(image.width, image.height, rng.below(99))
      :flat(pixel) => image.pixels.fill(pixel)
    }

    pictures.push(image)
  }

  tolerance = Tolerance { limit, swatches: pictures[0].pixels.map(_ => rng.below(20) == 0) }
  packed = pack_and_check(pictures, tolerance)
  for later in [sneaker.colorway(9), noise(pictures[0].width, pictures[0].height, seed)] {
    _ = add_and_check(later, packed, tolerance)
  }
}

test "colorways of flat or repeated blocks keep every promise" (
  colors: [Pixel; 5],
  count: u8,
  limit: u8,
  seed: u8,
) {
  var rng = random.new(seed)
  regions = List.filled_by(16, _ => rng.below(6))
  pictures = List.filled_by(Int(count) % 40 + 2, _ => {
    palette = List.filled_by(6, _ => colors[rng.below(5)])
    Picture {
      width: 16,
      height: 16,
      pixels: List.filled_by(256, at => palette[regions[at / 64 * 4 + at % 16 / 4]]),
    }
  })

  _ = pack_at(pictures, limit)
}

test "colorways share, at any limit, and their swatches are exact" {
  set_time_limit(120s)
  pictures = sneakers(8, 120)
  swatches = List.filled_by(120 * 80, at => at % 97 == 0)
  packed = pack_and_check(pictures, Tolerance { limit: each(0, 1, 4, 12), swatches })
  expect packed.additions.all(added => added.storage is :shared)
}

test "opaque and clear pixels stay so, whatever alphas are beside them or in other variants" (
  limit: u8,
  seed: u8,
) {
  set_time_limit(120s)
  var rng = random.new(seed), pictures = sneakers(5, 24)
  alphas: [u8; 6] = [0, 1, limit, 255 - limit, 254, 255]
  usual = List.filled_by(24 * 16 / 6, _ => alphas[rng.below(6)])
  logo = noise(24, 3, seed)
  for edit image in pictures {
    image.pixels[..24 * 3].copy_from(logo.pixels)
    for at, edit pixel in image.pixels {
      pixel[3] = if rng.below(30) == 0 { alphas[rng.below(6)] } else { usual[at / 6] }
    }
  }

  tolerance = Tolerance.without_swatches(limit, 24 * 16)
  _ = add_and_check(pictures[4], pack_and_check(pictures[..4], tolerance), tolerance)
}

// Rule: a picture comes back with its own color chunks, and no others.

test "each variant keeps its own color chunks, and they count in its cost" (
  sources: [u8; 4],
  size: u8,
  seed: u8,
) {
  var rng = random.new(seed), pictures = sneakers(3, 24) + [noise(24, 16, seed)]
  choices = List.filled_by(2, _ => drawn_chunks(edit rng, 4 * Int(size)))
  for at, edit image in pictures { image.color_chunks = choices[sources[at] % 2] }
  _ = pack_at(pictures, 3)
}

test "an added colorway keeps its own color chunks, and doesn't pay for the common part's" {
  pictures = sneakers(4, 60)
  tolerance = Tolerance.without_swatches(3, 60 * 40)
  packed = pack(with_profile(copy pictures[..3]), tolerance)

  var other = copy pictures[3], rng = random.new(1)
  other.color_chunks = drawn_chunks(edit rng, 50)
  for image in [with_profile([pictures[3]])[0], pictures[3], other] {
    expect add_and_check(image, packed, tolerance).file.size < 1000
  }
}

// Rule: an added colorway doesn't pay again for what the common part holds.

test "an added colorway doesn't pay for the pack's artwork, and may have other artwork or none" {
  set_time_limit(120s)
  (design, is_backdrop) = (each(Design.all), each(false, true))
  pictures = with_artwork(5, design, is_backdrop, 3)
  swatches = List.filled_by(48 * 40, at => at % 48 > 30)
  tolerance = Tolerance { limit: each(0, 3), swatches }
  packed = pack(pictures[..4], tolerance)
  expect add_and_check(pictures[4], packed, tolerance).file.size <= most_for_two_halves

  _ = add_and_check(with_artwork(1, :random_colors, is_backdrop, 4)[0], packed, tolerance)
  _ = add_and_check(Picture.filled(48, 40, [200, 30, 30, 255]), packed, tolerance)
}

test "large plain colors need no patches in an added colorway, even at limit 0" {
  expect extra_cost_of_adding(ovals((_, _, color) => color else [250, 250, 250, 255]), 0) <= 0
}

test "an added colorway doesn't pay for a grainy backdrop that a ramp only just paints" {
  set_time_limit(120s)
  grain = noise(150, 100, 1)
  pictures = ovals((x, y, color) => {
    [red, green, blue, _] = grain.row(y)[x]
    base = u8(200 + y / 5)
    color else [base + red % 8, base + green % 8, base + blue % 8, 255]
  })

  expect extra_cost_of_adding(pictures, 3) <= 10
}

test "an added colorway doesn't pay for the soft edge of a plain color that the overlay covers" {
  set_time_limit(120s)
  logo = noise(150, 100, 1)

  // These are squares of random colors, each with a yellow frame and a rim that's half yellow.
  pictures = ovals((x, y, color) => {
    under = color else return [250, 250, 250, 255]
    if not (31 <= x <= 120 and 31 <= y <= 72) { return under }
    match min(min((x - 31) % 24, 17 - (x - 31) % 24), min((y - 31) % 24, 17 - (y - 31) % 24)) {
      0 => [under[0] / 2 + 120, under[1] / 2 + 100, under[2] / 2 + 10, 255]
      1 | 2 => [240, 200, 20, 255]
      3..=8 => logo.row(y)[x]
      else => under
    }
  })

  expect extra_cost_of_adding(pictures, 3) <= 10
}
