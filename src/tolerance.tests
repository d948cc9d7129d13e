fn pair(second: Pixel) -> Picture {
  Picture { width: 2, height: 1, pixels: [[9, 9, 9, 9], second] }
}

test "the check accepts an error at the limit and refuses one above it, in any channel" {
  tolerance = Tolerance.without_swatches(3, 2)
  original = pair([100, 100, 100, 100])
  channel = each(0..4)
  value = each(96..105)
  var changed: Pixel = [100, 100, 100, 100]
  changed[channel] = u8(value)
  error = (value - 100).abs()
  expect tolerance.check(original, pair(changed)) == if error <= 3 { u8(error) } else { none }
}

test "the check allows no error in a swatch" {
  original = pair([1, 1, 1, 1])
  decoded = pair([1, 2, 1, 1])
  expect Tolerance { limit: 9, swatches: [false, true] }.check(original, decoded) is none
  expect Tolerance { limit: 9, swatches: [true, false] }.check(original, decoded) == 1
}

test "the check refuses a picture of another shape" {
  wide = Picture.filled(2, 1, [0; 4])
  expect Tolerance.without_swatches(255, 2).check(wide, Picture.filled(1, 2, [0; 4])) is none
}

test "the check refuses a picture with other color chunks" {
  plain = pair([1; 4])
  var tagged = copy plain
  tagged.color_chunks.contents[each(0..5)] = List<u8>()
  tolerance = Tolerance.without_swatches(255, 2)
  expect tolerance.check(plain, tagged) is none and tolerance.check(tagged, plain) is none
  expect tolerance.check(tagged, tagged) == 0
}

test correction {
  100, 102, 2 => 0
  100, 103, 2 => 1
  100, 92, 2  => -2
  0, 255, 0   => 255
  255, 0, 255 => 0
}
