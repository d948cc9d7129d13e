test "a color that's mixed with nothing, or with itself, stays the same" (
  mixing: Mixing,
  other: u8,
) {
  for level in 0..256 {
    expect mixing.mix(u8(level), other, 0) == level
    expect mixing.mix(u8(level), u8(level), other) == level
  }
}

test "half black and half white is lighter in light than in levels" {
  expect Mixing.levels.mix(0, 255, 255) == 127
  expect Mixing.light.mix(0, 255, 255) == 187
}
