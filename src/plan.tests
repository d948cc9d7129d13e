// Which variants share, and how their additions compare with those that `add` makes.
import random
import ./test_pictures { Design, flat_shaded, noise, sneakers, striped }

// Rule: sharing never costs bytes.

test "a variant shares only if that's smaller, to the byte" {
  original = sneakers(1, 20)[0]
  tolerance = Tolerance.without_swatches(2, original.pixels.size)
  alone = independent(original, tolerance)
  expect smaller_of(List.filled(alone.file.size, 0), original, tolerance) == alone
  expect smaller_of(List.filled(alone.file.size - 1, 0), original, tolerance).storage is :shared
}

test "the search chooses in the same way, and measures each gain to the byte" {
  pictures = sneakers(4, 60)
  tolerance = Tolerance.without_swatches(3, 60 * 40)
  shared = common.decode(pack(pictures, tolerance).common)
  alone = independent(pictures[0], tolerance)
  expect weigh(List.filled(alone.file.size, 0), pictures[0], tolerance, shared) == (alone, :nothing)

  half = alone.file.size.ceil_div(2)
  for size in [half - 1, half, alone.file.size - 1] {
    (draft, gain) = weigh(List.filled(size, 0), pictures[0], tolerance, shared)
    expect draft.storage is :shared and gain == if size < half { :over_half } else { :up_to_half }
  }
}

test "the common part is kept only if it saves more than its size, to the byte" {
  pictures = sneakers(3, 20)
  tolerance = Tolerance.without_swatches(2, pictures[0].pixels.size)

  // The first and last variants each save 10 bytes.
  var additions = pictures.map(image => independent(image, tolerance))
  for at in [0, 2] {
    additions[at] = Draft { file: copy additions[at].file[10..], storage: :shared }
  }

  size = each(5, 19, 20, 21)
  expect pays_for_common(Plan { common: List.filled(size, 0), additions }, pictures, tolerance)
    == (size < 20)
}

test "one picture, or several with nothing in common, have no common part" {
  expect pack_at(sneakers(1, 30), 3).common.is_empty()
  expect pack_at(List.filled_by(3, seed => noise(16, 16, seed)), 3).common.is_empty()
}

test "a picture of something else is stored independently" {
  set_time_limit(120s)
  var pictures = sneakers(8, 120)
  pictures[2].pixels.reverse()
  packed = pack_at(pictures, 3)
  for at, added in packed.additions { expect (added.storage is :independent) == (at == 2) }
}

test "an added colorway shares, and a picture of something else doesn't" {
  set_time_limit(120s)
  pictures = sneakers(7, 90)
  tolerance = Tolerance { limit: each(0, 3), swatches: List.filled_by(90 * 60, at => at % 97 == 0) }
  packed = pack(pictures[..5], tolerance)
  for image in pictures[5..] {
    expect add_and_check(image, packed, tolerance).storage is :shared
  }

  expect add_and_check(Picture.filled(90, 60, [0; 4]), packed, tolerance).storage is :independent
}

// Rule: `pack` does as well as `add`.

test "no addition is over twice what add makes, at any limit and number of variants" (
  count: u8,
  limit: u8,
  seed: u8,
) {
  set_time_limit(240s)
  pictures = striped([2, 4, 6, 12, 30, 34][count % 6], seed)
  tolerance = Tolerance.without_swatches(limit, 48 * 40)
  packed = pack(pictures, tolerance)
  shared = common.decode_if_any(packed.common)
  for at, original in pictures {
    expect packed.additions[at].file.size <= 2 * add(original, shared, tolerance).file.size
  }
}

test "thirty colorways with flat shading take under 5,000 bytes" {
  set_time_limit(120s)
  packed = pack(List.filled_by(30, flat_shaded), Tolerance.without_swatches(3, 600 * 400))
  expect size_of(packed) < 5000
}

test "plain colors need no patches in the variants past a signature's lanes, even at limit 0" {
  set_time_limit(120s)
  var rng = random.new(1)
  pictures = List.filled_by(64, _ => {
    colors = List.filled_by(4, _ => Design.random_colors.pixel_at(0, 0, edit rng))
    pixels = List.filled_by(150 * 100, at => colors[(at % 150 + at / 150) / 20 % 4])
    Picture { width: 150, height: 100, pixels }
  })

  packed = pack(pictures, Tolerance.without_swatches(0, 150 * 100))
  expect (packed.additions.map(added => added.file.size).max() else 0) < 150
}
