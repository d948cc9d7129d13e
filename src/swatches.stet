// The two ways to mark pixels that have to stay exact: rectangles, and a mask picture.
import ./picture { Picture, Pixel, Side }

pub data Rectangle { left: u16, top: u16, width: Side, height: Side }

Rectangle is Shown {
  fn text(self) -> Text { "{@left},{@top},{@width},{@height}" }
}

pub Rectangle is FromText {
  misfit = "must be LEFT,TOP,WIDTH,HEIGHT"

  fn read(text: Str) -> Rectangle? {
    [left, top, width, height] = text.split(',').list() else return none
    Rectangle {
      left: try u16.of(try left.parse_digits(10)),
      top: try u16.of(try top.parse_digits(10)),
      width: try Side.of(try width.parse_digits(10)),
      height: try Side.of(try height.parse_digits(10)),
    }
  }
}

// Whether it covers the pixel at this position, in a picture that's `width` pixels wide.
pub spec fn Rectangle.covers(self, at: Int, width: Side) -> Bool {
  @left <= at % width < @left + @width and @top <= at / width < @top + @height
}

pub fn Rectangle.fits(self, width: Side, height: Side) -> Bool {
  claim result == (@left + @width <= width and @top + @height <= height)

  Int(@left) + @width <= width and Int(@top) + @height <= height
}

// `marks` covers a picture that's `width` pixels wide.
pub fn Rectangle.mark(self, edit marks: [Bool], width: Side) {
  require Int(@left) + @width <= width
  claim every at in 0..marks.size { marks[at] == ((old marks)[at] or @covers(at, width)) }

  for y in Int(@top)..Int(@top) + @height {
    start = y * width + @left
    marks[start..start + @width].fill(true)
  }
}

// A mask marks every pixel that isn't black or fully transparent.
pub spec fn is_mark(pixel: Pixel) -> Bool {
  is_black = pixel[0] == 0 and pixel[1] == 0 and pixel[2] == 0
  not (is_black or pixel[3] == 0)
}

pub fn marked_by(mask: Picture) -> List<Bool> {
  claim result.size == mask.pixels.size
  claim every at, pixel in mask.pixels { result[at] == is_mark(pixel) }

  mask.pixels.map(pixel => pixel[3] != 0 and (pixel[0] | pixel[1] | pixel[2]) != 0)
}
