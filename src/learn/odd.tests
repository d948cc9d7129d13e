test "a stand-in differs from its picture just where all the others agree" (
  levels: [[Bool; 4]; 8],
  count: u8,
) {
  pictures = levels[..Int(count) % 7 + 2].map(row => {
    Picture { width: 4, height: 1, pixels: row.map(is_set => [9, 9, 9, u8(Int(is_set))]) }
  })

  found = stand_ins(pictures, [0, 1])
  for variant, original in pictures {
    others = pictures[..variant] + pictures[variant + 1..]
    wanted = List.filled_by(4, at => {
      is_agreed = others.all(image => image.pixels[at] == others[0].pixels[at])
      if pictures.size >= 6 and is_agreed { others[0].pixels[at] } else { original.pixels[at] }
    })

    own = found.first_where(stand_in => stand_in.variant == variant)
    expect (own is none) == (wanted == original.pixels)
    if own is some(stand_in) { expect stand_in.picture.pixels == wanted }
  }
}

test "a stray isn't a second odd one among six teachers" {
  pictures = [1, 2, 3, 3, 3, 3, 3].map(level => Picture.filled(1, 1, [u8(level); 4]))
  expect stand_ins(pictures, [1, 2, 3, 4, 5, 6]).map(stand_in => stand_in.variant) == [1]
}
