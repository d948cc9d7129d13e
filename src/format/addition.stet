// The file that one variant has to itself.
import ../picture { Picture }
import ../tolerance { Tolerance }
import ./coder { Reader, Writer }
import ./envelope { Refusal }
import ./patches

const magic = "CWA1"
const independent_tag = 0

// Returns none if the file would be larger than `budget`, and stops working as soon as it knows.
pub fn encode_independent(original: Picture, tolerance: Tolerance, budget: Int) -> List<u8>? {
  var header = concat([magic, [independent_tag, tolerance.limit]])
  envelope.put_sides(edit header, original.width, original.height)

  var writer = Writer(header, budget)
  patches.write(edit writer, original, tolerance, none)
  file = envelope.seal(writer.finish())
  if file.size <= budget { file } else { none }
}

pub fn decode(file: [u8]) -> Picture fails Refusal {
  body = envelope.open(file, magic, :not_addition)
  [tag, limit, ..] = body else fail Refusal.damaged
  if tag != independent_tag { fail Refusal.damaged }
  (width, height, stream) = envelope.read_sides(body[2..])

  var reader = Reader(stream), canvas = patches.blank(width, height)
  patches.read(edit reader, limit, edit canvas)
  if not reader.is_at_end() { fail Refusal.damaged }
  canvas
}
