// The two ways to mark pixels that have to stay exact: rectangles, and a mask picture.
import ./picture { Picture, Side }

pub data Rectangle { left: u16, top: u16, width: Side, height: Side }

Rectangle is Shown {
  fn text(self) -> Text { "{@left},{@top},{@width},{@height}" }
}

pub Rectangle is FromText {
  misfit = "must be LEFT,TOP,WIDTH,HEIGHT"

  fn read(text: Str) -> Rectangle? {
    [left, top, width, height] = text.split(',').list() else return none
    Rectangle {
      left: try u16.of(try left.parse_digits(10)),
      top: try u16.of(try top.parse_digits(10)),
      width: try Side.of(try width.parse_digits(10)),
      height: try Side.of(try height.parse_digits(10)),
    }
  }
}

pub fn Rectangle.fits(self, width: Side, height: Side) -> Bool {
  Int(@left) + @width <= width and Int(@top) + @height <= height
}

// `marks` covers a picture that's `width` pixels wide, and that the rectangle fits in.
pub fn Rectangle.mark(self, edit marks: [Bool], width: Side) {
  for y in Int(@top)..Int(@top) + @height {
    start = y * width + @left
    marks[start..start + @width].fill(true)
  }
}

// A mask marks every pixel that isn't black or fully transparent.
pub fn marked_by(mask: Picture) -> List<Bool> {
  mask.pixels.map(pixel => pixel[3] != 0 and (pixel[0] | pixel[1] | pixel[2]) != 0)
}
