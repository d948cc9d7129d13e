import ../picture { error_between }
import ../sample { Sneaker }

fn everyone(pictures: [Picture]) -> List<Int> { List.filled_by(pictures.size, at => at) }

test "the ramps alone explain the inside of each part, even past a signature's lanes" {
  sneaker = Sneaker(150)
  pictures = List.filled_by(each(3, lanes + 4), number => sneaker.colorway(5 * number))
  learned = learn(pictures, everyone(pictures), 4)
  parts = sneaker.parts()
  for variant, original in pictures {
    painted = learned.layout.paint(learned.ramps[variant])

    var misses = 0
    for at, part in parts {
      if part is not none and error_between(painted.pixels[at], original.pixels[at]) > 4 {
        misses += 1
      }
    }

    expect misses <= parts.size / 100
  }
}

test "a cell has the alpha that most variants have" {
  pictures = [9, 200, 200].map(alpha => Picture.filled(2, 1, [1, 2, 3, u8(alpha)]))
  expect learn(pictures, everyone(pictures), 0).layout.cells.map(cell => cell.alpha) == [200, 200]
}

test "reading a run of signatures agrees with reading each" (start: u8, count: u8) {
  sneaker = Sneaker(30)
  pictures = List.filled_by(3, number => sneaker.colorway(number, grain: 9))
  panel = panel_of(pictures, everyone(pictures))

  var signatures = List.filled(count, Signature {})
  panel.read_signatures(start, edit signatures)
  expect signatures == List.filled_by(count, at => panel.signature(start + at))
}
