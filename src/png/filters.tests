// The PNG standard's own wording.
fn plain_paeth(left: Int, up: Int, corner: Int) -> Int {
  estimate = left + up - corner
  (to_left, to_up) = ((estimate - left).abs(), (estimate - up).abs())
  to_corner = (estimate - corner).abs()
  if to_left <= to_up and to_left <= to_corner {
    left
  } else if to_up <= to_corner {
    up
  } else {
    corner
  }
}

test "Paeth's guess is the standard's" (left: u8, up: u8) {
  for corner in 0..256 {
    expect paeth(left, up, u8(corner)) == plain_paeth(left, up, corner)
  }
}

test "each filter, worked by hand" {
  (filter, expected) = each((0, [1, 2]), (1, [1, 3]), (2, [11, 22]), (3, [6, 15]), (4, [11, 22]))
  var rows: List<u8> = [0, 10, 20, u8(filter), 1, 2]
  expect undo(edit rows, 2, 1)
  expect rows[4..].map(byte => Int(byte)) == expected
}

test "an unknown filter is refused" {
  var rows: List<u8> = [5, 0]
  expect not undo(edit rows, 1, 1)
}
