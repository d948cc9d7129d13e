import ../sample { Sneaker }

fn independent(budget: Int) -> List<u8>? {
  encode_independent(Sneaker(18).colorway(0), Tolerance.without_swatches(2, 18 * 12), budget)
}

test "a budget is met to the byte" {
  file = independent(coder.no_budget) else panic("there's no budget")
  expect independent(file.size) == file
  expect independent(each(0, file.size / 2, file.size - 1)) is none
}

test "a file that's cut short, extended or changed anywhere is refused" {
  file = independent(coder.no_budget) else panic("there's no budget")
  expect decode(file).width == 18
  expect decode(file + [0]) fails :damaged
  for at in 0..file.size {
    var changed = copy file
    changed[at] ^= 0x10
    expect decode(changed) fails _
    expect decode(file[..at]) fails _
  }
}
