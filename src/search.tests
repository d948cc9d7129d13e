// What the search has to find, whichever of its steps finds it.
import random
import ./test_pictures {
  Design, as_lessons, everyone, noise, paste, sneakers, sneakers_with_logo, with_artwork,
  with_profile, woven,
}

// At a higher limit, two halves may be taken for one material, and one of them patched.
const highest_low_limit = 15
const most_for_a_patched_half = 260

// A common part has a header, and the outlines of the halves and the artwork.
const most_for_outlines = 200

// Rule: what all the variants have in common is downloaded once.

test "a profile that all the pictures have is stored once" {
  plain = pack_at(sneakers(4, 60), 3)
  tagged = pack_at(with_profile(sneakers(4, 60)), 3)
  expect 3000 <= tagged.common.size - plain.common.size <= 3016
  expect tagged.additions.map(added => added.file.size)
    == plain.additions.map(added => added.file.size)
}

test "a logo of random colors that every colorway has is stored once" {
  set_time_limit(120s)
  packed = pack(sneakers_with_logo(12), Tolerance.without_swatches(3, 600 * 400))
  expect packed.additions.map(added => added.file.size).sorted()[6] < 600
  expect packed.material_count <= 14
}

test "no addition pays for artwork that all have, at any limit or under a swatch" (
  design: Design,
  is_backdrop: Bool,
  count: u8,
  limit: u8,
  has_swatch: Bool,
  seed: u8,
) {
  set_time_limit(240s)
  pictures = with_artwork([2, 2, 3, 3, 4, 6, 12, 34][count % 8], design, is_backdrop, seed)
  swatches = List.filled_by(48 * 40, at => {
    has_swatch and at % 48 > 10 and pictures[0].pixels[at] == pictures[1].pixels[at]
  })

  tolerance = Tolerance { limit, swatches }
  packed = pack_and_check(pictures, tolerance)
  most = most_for_two_halves + if limit > highest_low_limit { most_for_a_patched_half } else { 0 }
  for added in packed.additions {
    if added.storage is :shared { expect added.file.size <= most }
  }

  // If some are independent, it's because the artwork costs next to nothing.
  once = independent(pictures[0], tolerance).file.size + most_for_outlines
  if packed.additions.any(added => added.storage is :independent) {
    expect size_of(packed) <= once + pictures.size * most_for_two_halves
  }
}

test "pictures with no materials in common still share a logo or a profile" {
  set_time_limit(120s)
  var pictures = List.filled_by(2, seed => noise(120, 80, seed))
  if each(false, true) {
    pictures = with_profile(pictures)
  } else {
    for edit image in pictures { image.pixels[..120 * 4].copy_from(noise(120, 4, 9).pixels) }
  }

  // Either takes more than 1,000 bytes.
  tolerance = Tolerance.without_swatches(3, 120 * 80)
  for at, added in pack_and_check(pictures, tolerance).additions {
    expect added.file.size < independent(pictures[at], tolerance).file.size - 1000
  }
}

test "a backdrop is shared even if its cells would cost more than two copies of it" {
  packed = pack_at(with_artwork(2, :random_alphas, true, each(0..4)), 200)
  expect packed.additions.all(added => added.file.size <= most_for_two_halves)
}

test "a strip of backdrop that's one pixel wide is stored once, among just a few variants" {
  (count, seed, limit) = each((3, 22, 28), (3, 140, 3), (2, 130, 6))
  pictures = with_artwork(count, :faint_texture, true, seed)
  swatches = Artwork.of(as_lessons(pictures), [0, 1]).is_same
  packed = pack_and_check(pictures, Tolerance { limit: u8(limit), swatches })
  expect packed.additions.all(added => added.file.size <= 80)
}

// Rule: among six or more, a single one that differs at the artwork pays for that alone.

test "one colorway with a plain red logo doesn't make the others pay for theirs" {
  set_time_limit(120s)
  var pictures = sneakers_with_logo(30)
  paste(Picture.filled(64, 64, [255, 0, 0, 255]), edit pictures[each(0, 14, 29)])
  packed = pack(pictures, Tolerance.without_swatches(3, 600 * 400))
  expect size_of(packed) < 60_000
  expect packed.additions.map(added => added.file.size).sorted()[15] < 500
}

type Oddity = plain | redrawn | off_by_one | chipped

test "among six or more, one that differs in any way at the artwork pays for that alone" (
  design: Design,
  is_backdrop: Bool,
  oddity: Oddity,
  limit: u8,
  seed: u8,
) {
  set_time_limit(240s)
  var rng = random.new(seed)
  var pictures = with_artwork([6, 6, 7, 12, 34][rng.below(5)], design, is_backdrop, seed)
  is_artwork = Artwork.of(as_lessons(pictures), everyone(pictures)).is_same
  odd = [0, 1, 2, rng.below(pictures.size)][rng.below(4)]
  for at, edit pixel in pictures[odd].pixels {
    if not is_artwork[at] { continue }
    match oddity {
      :plain => pixel = [255, 0, 0, 255]
      :redrawn => pixel = Design.random_colors.pixel_at(0, 0, edit rng)
      :off_by_one => pixel[0] ^= 1
      :chipped => if at % 48 < 30 { pixel = [0; 4] }
    }
  }

  most = most_for_two_halves + if limit > highest_low_limit { most_for_a_patched_half } else { 0 }
  for at, added in pack_at(pictures, limit).additions {
    if at != odd { expect added.file.size <= most }
  }
}

test "a woven part that just one colorway changes is still a material" {
  var rng = random.new(1), pictures = woven(6, edit rng)
  for variant in 1..5 {
    for y in 0..40 {
      usual = copy pictures[0].row(y)[..24]
      pictures[variant].pixels.chunk(y, 48)[..24].copy_from(usual)
    }
  }

  for edit image in pictures { image.pixels[..48 * 20].fill([250, 250, 250, 255]) }
  expect pack_at(pictures, 3).additions.all(added => added.file.size <= most_for_two_halves)
}

// Rule: a picture of something else doesn't make the colorways pay.

test "pictures of noise don't bloat the common part that the colorways need" {
  set_time_limit(120s)
  colorways = sneakers(8, 120)
  mixed = colorways + [noise(120, 80, 1), noise(120, 80, 2)]
  expect pack_at(mixed, 3).common == pack_at(colorways, 3).common
}

test "a shared profile can make sharing pay, but doesn't hide a stray" {
  pictures = with_profile(sneakers(3, 90) + [Picture.filled(90, 60, [1, 2, 3, 255])])
  expect pack_at(pictures, 3).additions.all(added => added.storage is :shared)

  recipe = Recipe { scope: :materials, teachers: [0, 1, 2], stand_ins: [], layout_limit: 3 }
  trial = trial_of(recipe, pictures, Tolerance.without_swatches(3, 90 * 60))
  expect trial.gains.map(gain => gain is :over_half) == [true, true, true, false]
}

test "a picture that's stored independently doesn't keep the others from sharing their logo" {
  set_time_limit(120s)
  var pictures = with_artwork(each(2, 5), :random_colors, false, 1)

  // It's rough where they are, so it passes for a colorway, but it has nothing of theirs.
  var other = copy pictures[0]
  for at, edit pixel in other.pixels {
    if pixel != pictures[1].pixels[at] {
      pixel = [u8(at / 48 / 3 * 10), 90, u8(at % 48 / 5 * 20), 255]
    }

    if pixel == pictures[1].pixels[at] { pixel = [u8(at % 2 * 255); 4] }
  }

  pictures.insert(0, other)
  expect likeness.alike(pictures).has(0)
  limit = each(u8(0), u8(3))
  packed = pack_at(pictures, limit)
  expect packed.additions[0].storage is :independent
  for added in packed.additions[1..] { expect added.file.size <= most_for_two_halves }

  // Nor does it if a profile is reason enough for it to share.
  tagged = pack_at(with_profile(pictures), limit)
  expect tagged.additions[0].storage is :shared
  for at in 1..pictures.size {
    expect tagged.additions[at].file.size == packed.additions[at].file.size
  }
}

// Rule: with swatches, a higher limit doesn't make the pack much larger.

test "whatever part is kept exact, a higher limit doesn't swell the pack" (limit: u8, seed: u8) {
  set_time_limit(240s)
  var rng = random.new(seed)
  pictures = woven(rng.between(4, 8), edit rng)
  (x, y, radius) = (rng.below(48), rng.below(40), rng.between(2, 40))
  swatches =
    List.filled_by(48 * 40, at => (at % 48 - x).pow(2) + (at / 48 - y).pow(2) < radius.pow(2))

  lower = min(limit, [u8(0), 1, 3, 10][rng.below(4)])
  sizes =
    [lower, limit].map(chosen => size_of(pack(pictures, Tolerance { limit: chosen, swatches })))
  expect 100 * sizes[1] <= 110 * sizes[0]
}
