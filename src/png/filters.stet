// PNG's filters, which store each byte as its difference from a guess. A row starts with a byte
// that says how it guesses. `step` is the number of bytes in a pixel, and at least 1.

const paeth_filter = 4

// Filters every row with Paeth's guess, which suits photographs.
pub fn apply(samples: [u8], row_size: Int, step: Int) -> List<u8> {
  blank = List.filled(row_size, u8(0))
  var rows = List.filled(samples.size + samples.size / row_size, u8(paeth_filter))
  for y in 0..samples.size / row_size {
    above = if y == 0 { blank[..] } else { samples.chunk(y - 1, row_size) }
    apply_row(samples.chunk(y, row_size), above, step, edit rows.chunk(y, row_size + 1)[1..])
  }

  rows
}

simd fn apply_row(row: [u8], above: [u8], step: Int, edit out: [u8]) {
  require above.size == row.size, out.size == row.size, 1 <= step <= row.size

  for x in 0..step { out[x] = row[x] -% above[x] }
  for x in step..row.size {
    out[x] = row[x] -% paeth(row[x - step], above[x], above[x - step])
  }
}

// Restores the rows in place. Returns false if one names a filter that doesn't exist.
pub fn undo(edit rows: [u8], row_size: Int, step: Int) -> Bool {
  require 0 <= row_size < rows.size, rows.size % (row_size + 1) == 0

  var above = List.filled(row_size, u8(0))
  for y in 0..rows.size / (row_size + 1) {
    start = y * (row_size + 1)
    filter = rows[start]
    if filter > paeth_filter { return false }
    edit row = rows[start + 1..start + 1 + row_size]
    match step {
      1 => undo_row<1>(filter, edit row, above)
      2 => undo_row<2>(filter, edit row, above)
      3 => undo_row<3>(filter, edit row, above)
      else => undo_row<4>(filter, edit row, above)
    }

    above.copy_from(row)
  }

  true
}

fn undo_row<step>(filter: u8, edit row: [u8], above: [u8]) {
  require above.size == row.size

  match filter {
    0 => {}
    1 => add_guesses<step>(edit row, above, (left, _, _) => left)
    2 => for x in 0..row.size { row[x] = row[x] +% above[x] }
    3 => add_guesses<step>(edit row, above, (left, up, _) => u8((u16(left) + u16(up)) / 2))
    else => add_guesses<step>(edit row, above, paeth)
  }
}

// The pixels to the left are kept in small arrays, so that they stay in registers.
inline fn add_guesses<step>(edit row: [u8], above: [u8], guess: fn(u8, u8, u8) -> u8) {
  require above.size == row.size

  var left = [u8(0); step], corner = [u8(0); step], at = 0
  while at + step <= row.size {
    for k in 0..step {
      left[k] = row[at + k] +% guess(left[k], above[at + k], corner[k])
      corner[k] = above[at + k]
      row[at + k] = left[k]
    }

    at += step
  }
}

// The standard's rule: the neighbor that's nearest to left + up - corner, and the first in a tie.
spec fn nearest_neighbor(left: Int, up: Int, corner: Int) -> Int {
  estimate = left + up - corner
  (to_left, to_up) = ((estimate - left).abs(), (estimate - up).abs())
  to_corner = (estimate - corner).abs()
  if to_left <= to_up and to_left <= to_corner {
    left
  } else if to_up <= to_corner {
    up
  } else {
    corner
  }
}

// This form needs no branches.
inline fn paeth(left: u8, up: u8, corner: u8) -> u8 {
  claim result == nearest_neighbor(left, up, corner)

  threshold = 3 * i16(corner) - i16(left) - i16(up)
  (low, high) = (min(left, up), max(left, up))
  unless_high = if i16(high) <= threshold { low } else { corner }
  if threshold <= i16(low) { high } else { unless_high }
}
