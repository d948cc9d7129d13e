// A red variant and a gray one, under plain shading.
fn lit(light: Int) -> Signature {
  var signature = Signature {}
  signature.set(0, [u8(light), u8(light / 4), 0, 255])
  signature.set(1, [u8(light / 2); 4])
  signature
}

fn error_on(curve: Curve, signature: Signature) -> Int {
  errors(signature, curve.shades[curve.nearest(signature)]).max()
}

test "descending finds the bottom of any valley" (start: u8, bottom: u8) {
  expect descend(start, 255, at => (at - bottom).abs()) == bottom
}

test "descending turns back after it overshoots" {
  expect descend(26, 255, at => (at - 2).abs()) == 2
}

test "one pixel is enough to guess its darker and lighter shades" {
  curve = Curve.fitted([Member { shade: 0, signature: lit(120) }], Spacing { step: 1, margin: 60 })
  for light in 60..=180 { expect error_on(curve, lit(light)) <= 1 }
  expect error_on(curve, lit(200)) == 20
}

test "shades are evenly spaced, however the members' were" {
  members = List.filled_by(33, at => Member { shade: 40 + at, signature: lit(100 + at * at / 8) })
  curve = Curve.fitted(members, Spacing { step: 4, margin: 0 })
  expect curve.shades.size <= 34
  for light in 100..=228 { expect error_on(curve, lit(light)) <= 2 }
}

test "pure black has a curve too" {
  curve = Curve.fitted([Member { shade: 0, signature: lit(0) }], Spacing { step: 1, margin: 60 })
  expect curve.shades == [lit(0)]
}

test "a curve from stops has the decoder's colors" (count: ShadeCount) {
  stops = List.filled_by(ramp.stop_count(count), at => lit(at * at % 256))
  decoded = ramp.Ramp { stops: stops.map(stop => stop.color(0)) }
  expect Curve.from_stops(stops, count).shades.map(signature => signature.color(0))
    == List.filled_by(count, shade => decoded.color_at(shade, count))
}
