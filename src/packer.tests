import random
import ./color_chunks { drawn_chunks }
import ./picture { Pixel }
import ./sample { Sneaker }
import ./test_pictures {
  Design, as_lessons, everyone, flat_shaded, noise, ovals, paste, sneakers, sneakers_with_logo,
  striped, with_artwork, with_profile, woven,
}

// Checks the spec's promises in its own words, with none of the packer's checks. Returns the file
// that the picture has if it's stored independently.
fn check_addition(
  added: Packed,
  common_file: [u8],
  original: Picture,
  tolerance: Tolerance,
) -> List<u8> {
  shared: Common? = if added.storage is :shared { common.decode(common_file) } else { none }
  decoded = addition.decode(added.file, shared)
  expect (decoded.width, decoded.height) == (original.width, original.height)
  expect decoded.color_chunks == original.color_chunks

  var worst = 0
  for at, pixel in original.pixels {
    for c in 0..4 {
      worst = max(worst, (Int(pixel[c]) - decoded.pixels[at][c]).abs())
    }

    if tolerance.swatches[at] { expect decoded.pixels[at] == pixel }
    if pixel[3] is 0 | 255 { expect decoded.pixels[at][3] == pixel[3] }
  }

  expect worst <= tolerance.limit and worst == added.worst_error

  alone = independent(original, tolerance).file
  expect added.file.size <= alone.size
  alone
}

fn pack_and_check(pictures: [Picture], tolerance: Tolerance) -> Pack {
  packed = pack(pictures, tolerance)

  var total = packed.common.size, total_alone = 0
  for variant, original in pictures {
    added = packed.additions[variant]
    total += added.file.size
    total_alone += check_addition(added, packed.common, original, tolerance).size
  }

  expect total <= total_alone
  packed
}

fn add_and_check(original: Picture, packed: Pack, tolerance: Tolerance) -> Packed {
  added = add(original, common.decode_if_any(packed.common), tolerance)
  alone = check_addition(added, packed.common, original, tolerance)
  expect if added.storage is :shared { added.file.size < alone.size } else { added.file == alone }
  added
}

fn pack_at(pictures: [Picture], limit: u8) -> Pack {
  pack_and_check(pictures, Tolerance.without_swatches(limit, pictures[0].pixels.size))
}

type Kind = colorway | grainy | cut_out | noise | flat(Pixel)

test "any mix of pictures keeps every promise" (
  first: Kind,
  kinds: [Kind?; 6],
  width: u8,
  limit: u8,
  seed: u8,
) {
  sneaker = Sneaker(Int(width) % 20 + 1)

  var pictures = List<Picture>(), rng = random.new(seed)
  for number, kind in [first] + kinds.filter_map(kind => kind) {
    var image = sneaker.colorway(number, grain: if kind is :grainy { 6 } else { 0 })
    match kind {
      :colorway | :grainy => {}
      :cut_out => for edit pixel in image.pixels { pixel[3] = 255 - pixel[0] }
      :noise => image = noise(image.width, image.height, rng.below(99))
      :flat(pixel) => image.pixels.fill(pixel)
    }

    pictures.push(image)
  }

  tolerance = Tolerance { limit, swatches: pictures[0].pixels.map(_ => rng.below(20) == 0) }
  packed = pack_and_check(pictures, tolerance)
  for later in [sneaker.colorway(9), noise(pictures[0].width, pictures[0].height, seed)] {
    _ = add_and_check(later, packed, tolerance)
  }
}

test "opaque and clear pixels stay so, whatever alphas are beside them or in other variants" (
  limit: u8,
  seed: u8,
) {
  set_time_limit(120s)
  var rng = random.new(seed), pictures = sneakers(5, 24)
  alphas: [u8; 6] = [0, 1, limit, 255 - limit, 254, 255]
  usual = List.filled_by(24 * 16 / 6, _ => alphas[rng.below(6)])
  logo = noise(24, 3, seed)
  for edit image in pictures {
    image.pixels[..24 * 3].copy_from(logo.pixels)
    for at, edit pixel in image.pixels {
      pixel[3] = if rng.below(30) == 0 { alphas[rng.below(6)] } else { usual[at / 6] }
    }
  }

  tolerance = Tolerance.without_swatches(limit, 24 * 16)
  _ = add_and_check(pictures[4], pack_and_check(pictures[..4], tolerance), tolerance)
}

test "each variant keeps its own color chunks, and they count in its cost" (
  sources: [u8; 4],
  size: u8,
  seed: u8,
) {
  var rng = random.new(seed), pictures = sneakers(3, 24) + [noise(24, 16, seed)]
  choices = List.filled_by(2, _ => drawn_chunks(edit rng, 4 * Int(size)))
  for at, edit image in pictures { image.color_chunks = choices[sources[at] % 2] }
  _ = pack_at(pictures, 3)
}

test "a profile that all the pictures have is stored once" {
  plain = pack_at(sneakers(4, 60), 3)
  tagged = pack_at(with_profile(sneakers(4, 60)), 3)
  expect 3000 <= tagged.common.size - plain.common.size <= 3016
  expect tagged.additions.map(added => added.file.size)
    == plain.additions.map(added => added.file.size)
}

test "a shared profile can make sharing pay, but doesn't hide a stray" {
  pictures = with_profile(sneakers(3, 90) + [Picture.filled(90, 60, [1, 2, 3, 255])])
  expect pack_at(pictures, 3).additions.all(added => added.storage is :shared)

  recipe = Recipe { scope: :materials, teachers: [0, 1, 2], stand_ins: [], layout_limit: 3 }
  trial = trial_of(recipe, pictures, Tolerance.without_swatches(3, 90 * 60))
  expect trial.gains.map(gain => gain is :over_half) == [true, true, true, false]
}

test "colorways share, at any limit, and their swatches are exact" {
  set_time_limit(120s)
  pictures = sneakers(8, 120)
  swatches = List.filled_by(120 * 80, at => at % 97 == 0)
  packed = pack_and_check(pictures, Tolerance { limit: each(0, 1, 4, 12), swatches })
  expect packed.additions.all(added => added.storage is :shared)
}

test "a picture of something else is stored independently" {
  set_time_limit(120s)
  var pictures = sneakers(8, 120)
  pictures[2].pixels.reverse()
  packed = pack_at(pictures, 3)
  for at, added in packed.additions { expect (added.storage is :independent) == (at == 2) }
}

test "pictures of noise don't bloat the common part that the colorways need" {
  set_time_limit(120s)
  colorways = sneakers(8, 120)
  mixed = colorways + [noise(120, 80, 1), noise(120, 80, 2)]
  expect pack_at(mixed, 3).common == pack_at(colorways, 3).common
}

test "one picture, or several with nothing in common, have no common part" {
  expect pack_at(sneakers(1, 30), 3).common.is_empty()
  expect pack_at(List.filled_by(3, seed => noise(16, 16, seed)), 3).common.is_empty()
}

test "a variant shares only if that's smaller, to the byte" {
  original = sneakers(1, 20)[0]
  tolerance = Tolerance.without_swatches(2, original.pixels.size)
  alone = independent(original, tolerance)
  expect smaller_of(List.filled(alone.file.size, 0), original, tolerance) == alone
  expect smaller_of(List.filled(alone.file.size - 1, 0), original, tolerance).storage is :shared
}

test "the common part is kept only if it saves more than its size, to the byte" {
  pictures = sneakers(3, 20)
  tolerance = Tolerance.without_swatches(2, pictures[0].pixels.size)

  // The first and last variants each save 10 bytes.
  var additions = pictures.map(image => independent(image, tolerance))
  for at in [0, 2] {
    additions[at] = Draft { file: copy additions[at].file[10..], storage: :shared }
  }

  size = each(5, 19, 20, 21)
  expect pays_for_common(Plan { common: List.filled(size, 0), additions }, pictures, tolerance)
    == (size < 20)
}

test "colorways of flat or repeated blocks keep every promise" (
  colors: [Pixel; 5],
  count: u8,
  limit: u8,
  seed: u8,
) {
  var rng = random.new(seed)
  regions = List.filled_by(16, _ => rng.below(6))
  pictures = List.filled_by(Int(count) % 40 + 2, _ => {
    palette = List.filled_by(6, _ => colors[rng.below(5)])
    Picture {
      width: 16,
      height: 16,
      pixels: List.filled_by(256, at => palette[regions[at / 64 * 4 + at % 16 / 4]]),
    }
  })

  _ = pack_at(pictures, limit)
}

test "a logo of random colors that every colorway has is stored once" {
  set_time_limit(120s)
  packed = pack(sneakers_with_logo(12), Tolerance.without_swatches(3, 600 * 400))
  expect packed.additions.map(added => added.file.size).sorted()[6] < 600
  expect packed.material_count <= 14
}

test "one colorway with a plain red logo doesn't make the others pay for theirs" {
  set_time_limit(120s)
  var pictures = sneakers_with_logo(30)
  paste(Picture.filled(64, 64, [255, 0, 0, 255]), edit pictures[each(0, 14, 29)])
  packed = pack(pictures, Tolerance.without_swatches(3, 600 * 400))
  expect size_of(packed) < 60_000
  expect packed.additions.map(added => added.file.size).sorted()[15] < 500
}

// An addition has 22 bytes of header and checks. Here it needs only the halves' colors besides, and
// a ramp for the artwork if that's plain.
const most_for_two_halves = 140

// At a higher limit, two halves may be taken for one material, and one of them patched.
const highest_low_limit = 15
const most_for_a_patched_half = 260

// A common part has a header, and the outlines of the halves and the artwork.
const most_for_outlines = 200

test "no addition pays for artwork that all have, at any limit or under a swatch" (
  design: Design,
  is_backdrop: Bool,
  count: u8,
  limit: u8,
  has_swatch: Bool,
  seed: u8,
) {
  set_time_limit(240s)
  pictures = with_artwork([2, 2, 3, 3, 4, 6, 12, 34][count % 8], design, is_backdrop, seed)
  swatches = List.filled_by(48 * 40, at => {
    has_swatch and at % 48 > 10 and pictures[0].pixels[at] == pictures[1].pixels[at]
  })

  tolerance = Tolerance { limit, swatches }
  packed = pack_and_check(pictures, tolerance)
  most = most_for_two_halves + if limit > highest_low_limit { most_for_a_patched_half } else { 0 }
  for added in packed.additions {
    if added.storage is :shared { expect added.file.size <= most }
  }

  // If some are independent, it's because the artwork costs next to nothing.
  once = independent(pictures[0], tolerance).file.size + most_for_outlines
  if packed.additions.any(added => added.storage is :independent) {
    total = packed.common.size + packed.additions.sum(added => added.file.size)
    expect total <= once + pictures.size * most_for_two_halves
  }
}

type Oddity = plain | redrawn | off_by_one | chipped

test "among six or more, one that differs in any way at the artwork pays for that alone" (
  design: Design,
  is_backdrop: Bool,
  oddity: Oddity,
  limit: u8,
  seed: u8,
) {
  set_time_limit(240s)
  var rng = random.new(seed)
  var pictures = with_artwork([6, 6, 7, 12, 34][rng.below(5)], design, is_backdrop, seed)
  is_artwork = Artwork.of(as_lessons(pictures), everyone(pictures)).is_same
  odd = [0, 1, 2, rng.below(pictures.size)][rng.below(4)]
  for at, edit pixel in pictures[odd].pixels {
    if not is_artwork[at] { continue }
    match oddity {
      :plain => pixel = [255, 0, 0, 255]
      :redrawn => pixel = Design.random_colors.pixel_at(0, 0, edit rng)
      :off_by_one => pixel[0] ^= 1
      :chipped => if at % 48 < 30 { pixel = [0; 4] }
    }
  }

  most = most_for_two_halves + if limit > highest_low_limit { most_for_a_patched_half } else { 0 }
  for at, added in pack_at(pictures, limit).additions {
    if at != odd { expect added.file.size <= most }
  }
}

test "a picture that's stored independently doesn't keep the others from sharing their logo" {
  set_time_limit(120s)
  var pictures = with_artwork(each(2, 5), :random_colors, false, 1)

  // It's rough where they are, so it passes for a colorway, but it has nothing of theirs.
  var other = copy pictures[0]
  for at, edit pixel in other.pixels {
    if pixel != pictures[1].pixels[at] {
      pixel = [u8(at / 48 / 3 * 10), 90, u8(at % 48 / 5 * 20), 255]
    }

    if pixel == pictures[1].pixels[at] { pixel = [u8(at % 2 * 255); 4] }
  }

  pictures.insert(0, other)
  expect likeness.alike(pictures).has(0)
  limit = each(u8(0), u8(3))
  packed = pack_at(pictures, limit)
  expect packed.additions[0].storage is :independent
  for added in packed.additions[1..] { expect added.file.size <= most_for_two_halves }

  // Nor does it if a profile is reason enough for it to share.
  tagged = pack_at(with_profile(pictures), limit)
  expect tagged.additions[0].storage is :shared
  for at in 1..pictures.size {
    expect tagged.additions[at].file.size == packed.additions[at].file.size
  }
}

test "pictures with no materials in common still share a logo or a profile" {
  set_time_limit(120s)
  var pictures = List.filled_by(2, seed => noise(120, 80, seed))
  if each(false, true) {
    pictures = with_profile(pictures)
  } else {
    for edit image in pictures { image.pixels[..120 * 4].copy_from(noise(120, 4, 9).pixels) }
  }

  // Either takes more than 1,000 bytes.
  tolerance = Tolerance.without_swatches(3, 120 * 80)
  for at, added in pack_and_check(pictures, tolerance).additions {
    expect added.file.size < independent(pictures[at], tolerance).file.size - 1000
  }
}

test "a backdrop is shared even if its cells would cost more than two copies of it" {
  packed = pack_at(with_artwork(2, :random_alphas, true, each(0..4)), 200)
  expect packed.additions.all(added => added.file.size <= most_for_two_halves)
}

test "a strip of backdrop that's one pixel wide is stored once, among just a few variants" {
  (count, seed, limit) = each((3, 22, 28), (3, 140, 3), (2, 130, 6))
  pictures = with_artwork(count, :faint_texture, true, seed)
  swatches = Artwork.of(as_lessons(pictures), [0, 1]).is_same
  packed = pack_and_check(pictures, Tolerance { limit: u8(limit), swatches })
  expect packed.additions.all(added => added.file.size <= 80)
}

test "an added colorway shares, and a picture of something else doesn't" {
  set_time_limit(120s)
  pictures = sneakers(7, 90)
  tolerance = Tolerance { limit: each(0, 3), swatches: List.filled_by(90 * 60, at => at % 97 == 0) }
  packed = pack(pictures[..5], tolerance)
  for image in pictures[5..] {
    expect add_and_check(image, packed, tolerance).storage is :shared
  }

  expect add_and_check(Picture.filled(90, 60, [0; 4]), packed, tolerance).storage is :independent
}

test "an added colorway keeps its own color chunks, and doesn't pay for the common part's" {
  pictures = sneakers(4, 60)
  tolerance = Tolerance.without_swatches(3, 60 * 40)
  packed = pack(with_profile(copy pictures[..3]), tolerance)

  var other = copy pictures[3], rng = random.new(1)
  other.color_chunks = drawn_chunks(edit rng, 50)
  for image in [with_profile([pictures[3]])[0], pictures[3], other] {
    expect add_and_check(image, packed, tolerance).file.size < 1000
  }
}

test "an added colorway doesn't pay for the pack's artwork, and may have other artwork or none" {
  set_time_limit(120s)
  (design, is_backdrop) = (each(Design.all), each(false, true))
  pictures = with_artwork(5, design, is_backdrop, 3)
  swatches = List.filled_by(48 * 40, at => at % 48 > 30)
  tolerance = Tolerance { limit: each(0, 3), swatches }
  packed = pack(pictures[..4], tolerance)
  expect add_and_check(pictures[4], packed, tolerance).file.size <= most_for_two_halves

  _ = add_and_check(with_artwork(1, :random_colors, is_backdrop, 4)[0], packed, tolerance)
  _ = add_and_check(Picture.filled(48, 40, [200, 30, 30, 255]), packed, tolerance)
}

// Returns how many bytes more the first picture takes if it's added than it took in the pack.
fn extra_cost_of_adding(pictures: [Picture], limit: u8) -> Int {
  tolerance = Tolerance.without_swatches(limit, pictures[0].pixels.size)
  packed = pack(pictures, tolerance)
  expect packed.additions[0].storage is :shared
  add_and_check(pictures[0], packed, tolerance).file.size - packed.additions[0].file.size
}

test "large plain colors need no patches in an added colorway, even at limit 0" {
  expect extra_cost_of_adding(ovals((_, _, color) => color else [250, 250, 250, 255]), 0) <= 0
}

test "an added colorway doesn't pay for a grainy backdrop that a ramp only just paints" {
  set_time_limit(120s)
  grain = noise(150, 100, 1)
  pictures = ovals((x, y, color) => {
    [red, green, blue, _] = grain.row(y)[x]
    base = u8(200 + y / 5)
    color else [base + red % 8, base + green % 8, base + blue % 8, 255]
  })

  expect extra_cost_of_adding(pictures, 3) <= 10
}

test "an added colorway doesn't pay for the soft edge of a plain color that the overlay covers" {
  set_time_limit(120s)
  logo = noise(150, 100, 1)

  // These are squares of random colors, each with a yellow frame and a rim that's half yellow.
  pictures = ovals((x, y, color) => {
    under = color else return [250, 250, 250, 255]
    if not (31 <= x <= 120 and 31 <= y <= 72) { return under }
    match min(min((x - 31) % 24, 17 - (x - 31) % 24), min((y - 31) % 24, 17 - (y - 31) % 24)) {
      0 => [under[0] / 2 + 120, under[1] / 2 + 100, under[2] / 2 + 10, 255]
      1 | 2 => [240, 200, 20, 255]
      3..=8 => logo.row(y)[x]
      else => under
    }
  })

  expect extra_cost_of_adding(pictures, 3) <= 10
}

fn size_of(packed: Pack) -> Int {
  packed.common.size + packed.additions.sum(added => added.file.size)
}

test "thirty colorways with flat shading take under 5,000 bytes" {
  set_time_limit(120s)
  packed = pack(List.filled_by(30, flat_shaded), Tolerance.without_swatches(3, 600 * 400))
  expect size_of(packed) < 5000
}

test "no addition is over twice what add makes, at any limit and number of variants" (
  count: u8,
  limit: u8,
  seed: u8,
) {
  set_time_limit(240s)
  pictures = striped([2, 4, 6, 12, 30, 34][count % 6], seed)
  tolerance = Tolerance.without_swatches(limit, 48 * 40)
  packed = pack(pictures, tolerance)
  shared = common.decode_if_any(packed.common)
  for at, original in pictures {
    expect packed.additions[at].file.size <= 2 * add(original, shared, tolerance).file.size
  }
}

test "plain colors need no patches in the variants past a signature's lanes, even at limit 0" {
  set_time_limit(120s)
  var rng = random.new(1)
  pictures = List.filled_by(64, _ => {
    colors = List.filled_by(4, _ => Design.random_colors.pixel_at(0, 0, edit rng))
    pixels = List.filled_by(150 * 100, at => colors[(at % 150 + at / 150) / 20 % 4])
    Picture { width: 150, height: 100, pixels }
  })

  packed = pack(pictures, Tolerance.without_swatches(0, 150 * 100))
  expect (packed.additions.map(added => added.file.size).max() else 0) < 150
}

test "whatever part is kept exact, a higher limit doesn't swell the pack" (limit: u8, seed: u8) {
  set_time_limit(240s)
  var rng = random.new(seed)
  pictures = woven(rng.between(4, 8), edit rng)
  (x, y, radius) = (rng.below(48), rng.below(40), rng.between(2, 40))
  swatches =
    List.filled_by(48 * 40, at => (at % 48 - x).pow(2) + (at / 48 - y).pow(2) < radius.pow(2))

  lower = min(limit, [u8(0), 1, 3, 10][rng.below(4)])
  sizes =
    [lower, limit].map(chosen => size_of(pack(pictures, Tolerance { limit: chosen, swatches })))
  expect 100 * sizes[1] <= 110 * sizes[0]
}

test "a woven part that just one colorway changes is still a material" {
  var rng = random.new(1), pictures = woven(6, edit rng)
  for variant in 1..5 {
    for y in 0..40 {
      usual = copy pictures[0].row(y)[..24]
      pictures[variant].pixels.chunk(y, 48)[..24].copy_from(usual)
    }
  }

  for edit image in pictures { image.pixels[..48 * 20].fill([250, 250, 250, 255]) }
  expect pack_at(pictures, 3).additions.all(added => added.file.size <= most_for_two_halves)
}
