// In the first variant red rises by 2 a shade. In the second, green is 200 throughout.
fn member(shade: Int, is_printed: Bool = false) -> Member {
  var signature = Signature {}
  signature.set(0, [u8(20 + 2 * shade), 0, 0, 255])
  signature.set(1, [0, if is_printed { 10 } else { 200 }, 0, 255])
  Member { shade, signature }
}

fn expect_true_ramps(members: [Member]) {
  stops = fit_stops(members, 97).map(rounded)
  expect stops.map(stop => stop.color(0)) == List.filled_by(33, at => [u8(20 + 2 * at * 3), 0, 0])
  expect stops.all(stop => stop.color(1) == [0, 200, 0])
}

test "a print on a third of the pixels doesn't bend the ramps" {
  expect_true_ramps(List.filled_by(97 * 3, at => member(at / 3, is_printed: at % 3 == 0)))
}

test "shades that have no pixels get a straight line" {
  expect_true_ramps(List.filled_by(80, at => member(96 * (at % 2))))
}

test "one pixel gives a flat ramp" (shades: ShadeCount) {
  stops = fit_stops([member(shades / 3)], shades).map(rounded)
  expect stops.all(stop => stop == member(shades / 3).signature)
}

test "spreading keeps the rare shades, and thins the common ones" {
  shades = List.filled(1000, 5) + [6, 7, 7]
  expect spread(shades, 30, shade => shade) == List.filled(19, 5) + [6, 7, 7]
}
