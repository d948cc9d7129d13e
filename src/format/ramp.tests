test "a ramp runs in straight lines from its first stop to its last" {
  ramp = Ramp { stops: [[0, 10, 255], [100, 10, 255], [120, 20, 0]] }
  expect List.filled_by(5, shade => ramp.color_at(shade, 5))
    == [[0, 10, 255], [50, 10, 255], [100, 10, 255], [110, 15, 128], [120, 20, 0]]
}

test "the ends of the shades are the ends of the ramp" (shades: ShadeCount) {
  last = stop_count(shades) - 1
  expect place_of(0, shades, last + 1) == Place { stop: 0, next: min(1, last), fraction: 0 }
  expect place_of(shades - 1, shades, last + 1) == Place { stop: last, next: last, fraction: 0 }
}

test "ramps are read back as they were written" (materials: List<ShadeCount>, colors: [Color; 7]) {
  ramps = materials.map(shades => {
    Ramp { stops: List.filled_by(stop_count(shades), at => colors[(at + shades) % 7]) }
  })

  var writer = coder.Writer([])
  _ = code_ramps(edit writer, materials, ramps)
  bytes = writer.finish()

  var reader = coder.Reader(bytes)
  expect code_ramps(edit reader, materials, []) == ramps
}
