import random

// About `percent` of the pixels are swatches. A test that calls this runs for both versions.
fn drawn(width: Side, height: Side, limit: u8, percent: Int) -> Settings {
  var rng = random.new(limit)
  swatches = List.filled_by(width * height, _ => rng.below(100) < percent)
  drops_hidden = each(false, true)
  Settings { width, height, tolerance: Tolerance { limit, swatches }, drops_hidden }
}

test "settings come back as they were" (width: u8, height: u8, limit: u8, common_file: List<u8>) {
  settings = drawn(Int(width) % 40 + 1, Int(height) % 40 + 1, limit, each(0, 1, 50, 100))
  expect decode(encode(settings, common_file), common_file) == settings
}

test "settings are refused with any other common part" {
  (own, other) = (each("", "one", "two"), each("", "one", "two"))
  if own != other {
    expect decode(encode(drawn(3, 2, 1, 50), own), other) fails :other_pack
  }
}

test "a change to any byte is refused" {
  var file = encode(drawn(9, 7, 3, each(0, 30)), [])
  at = each(0..file.size)
  file[at] ^= 1
  expect decode(file, []) fails _
}

test "damage can't turn one version into the other, and a third is refused" {
  var file = encode(drawn(9, 7, 3, 30), [])
  file[3] ^= '1' ^ '2'
  expect decode(file, []) fails :damaged
  file[3] = '3'
  expect decode(envelope.seal(copy file[..file.size - 4]), []) fails :not_settings
}

test "settings that are cut short or extended are refused" {
  file = encode(drawn(9, 7, 3, each(0, 30)), [])
  expect decode(file[..each(0..file.size)], []) fails _
  expect decode(envelope.seal(file[..file.size - 4] + [0]), []) fails :damaged
  expect decode(envelope.seal(copy file[..file.size - 5]), []) fails :damaged
}
