import ../sample { Sneaker }

test "every colorway is kept, and pictures from another side aren't" {
  sneaker = Sneaker(120)
  grain = each(u8(0), u8(3))

  var pictures = List.filled_by(12, number => sneaker.colorway(number, grain))
  expect alike(pictures).size == 12

  for at in [0, 5, 6] { pictures[at].pixels.reverse() }
  expect alike(pictures) == [1, 2, 3, 4, 7, 8, 9, 10, 11]
}

test "flat pictures are all kept" {
  expect alike(List.filled_by(3, at => Picture.filled(4, 4, [u8(at); 4]))) == [0, 1, 2]
}
