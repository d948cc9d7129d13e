// Codes a yes or a no for each pixel, such as whether it's a swatch.
import ../picture { Side }
import ./coder { Coder, Odds }

// Each mark is guessed from the one on its left and the three above. A Reader passes no marks.
pub fn code_marks<C: Coder>(
  edit coder: C,
  width: Side,
  height: Side,
  source: [Bool],
) -> List<Bool> {
  claim result.size == width * height

  var odds = [Odds {}; 16], marks = List.filled(width * height, false)

  // These have a spare mark at each end, so pixel x is at x + 1.
  var above = List.filled(width + 2, false), line = List.filled(width + 2, false)
  for y in 0..height {
    swap(edit above, edit line)
    for x in 0..width {
      at = y * width + x
      around = 8 * Int(line[x]) + 4 * Int(above[x]) + 2 * Int(above[x + 1]) + Int(above[x + 2])
      marks[at] = coder.bit(edit odds[around], C.is_writer and source[at])
      line[x + 1] = marks[at]
    }
  }

  marks
}
