// Pixels that are the same in every variant, such as a logo. They're stored once, in the common
// part, and laid over whatever a variant's ramps paint.
import ../picture { Picture, Side }
import ../tolerance { Tolerance }
import ./coder { Reader, Writer }
import ./envelope { Refusal }
import ./marks { code_marks }
import ./patches

// `covered` has a mark for each pixel of `artwork` that counts.
pub type Overlay { pub readonly covered: List<Bool>, artwork: Picture }
  where covered.size == artwork.pixels.size

// The covered pixels come back within the tolerance of `original`. With none, there are no bytes.
pub fn encode(original: Picture, tolerance: Tolerance, covered: [Bool]) -> List<u8> {
  if not covered.has(true) { return [] }

  var writer = Writer([tolerance.limit])
  _ = code_marks(edit writer, original.width, original.height, covered)
  patches.write(writer, original, tolerance, base: none, only: covered)
}

pub fn decode(bytes: [u8], width: Side, height: Side) -> Overlay? fails Refusal {
  claim if succeeds and result is some(overlay) { overlay.pixel_count() == width * height }

  limit = try bytes.first()
  var reader = Reader(bytes[1..]), artwork = patches.blank(width, height)
  covered = code_marks(edit reader, width, height, [])
  patches.read(edit reader, limit, edit artwork)
  if not reader.is_at_end() { fail Refusal.damaged }
  Overlay { covered, artwork }
}

pub fn Overlay.pixel_count(self) -> Int { @covered.size }

pub fn Overlay.lay_over(self, edit canvas: [picture.Pixel]) {
  require canvas.size == @pixel_count()

  for at, is_covered in @covered {
    if is_covered { canvas[at] = @artwork.pixels[at] }
  }
}
