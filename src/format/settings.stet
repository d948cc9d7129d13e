// The file in which a pack remembers what it was packed to. Only `add` needs it.
import crc
import ../picture { Side }
import ../tolerance { Tolerance }
import ./coder { Reader, Writer }
import ./envelope { Refusal }
import ./marks { code_marks }

// The second version has the same fields, and means that hidden color is dropped.
const first_magic = "CWS1"
const second_magic = "CWS2"

pub data Settings { width: Side, height: Side, tolerance: Tolerance, drops_hidden: Bool = false }
  where tolerance.swatches.size == width * height

// The file names its common part by a CRC-64, as an addition does, even if that part is empty.
pub fn encode(settings: Settings, common_file: [u8]) -> List<u8> {
  claim decode(result, common_file) == settings

  Settings { width, height, tolerance, drops_hidden } = settings
  magic = if drops_hidden { second_magic } else { first_magic }
  var body = concat([magic, crc.crc64(0, common_file).be_bytes(), [tolerance.limit]])
  envelope.put_sides(edit body, width, height)
  if tolerance.swatches.has(true) {
    var writer = Writer(body)
    _ = code_marks(edit writer, width, height, tolerance.swatches)
    body = writer.finish()
  }

  // A slip here would only show months later, so it's checked as an addition is.
  file = envelope.seal(body)
  decoded = decode(file, common_file) catch e { panic("new settings were refused: {e.message}") }
  if decoded != settings { panic("new settings didn't read back") }
  file
}

pub fn decode(file: [u8], common_file: [u8]) -> Settings fails Refusal {
  claim never panics
  claim terminates
  claim if succeeds {
    envelope.is_sealed(file) and file.load_be64(4) == crc.crc64(0, common_file)
  }

  drops_hidden = file.starts_with(second_magic)
  body = envelope.open(file, if drops_hidden { second_magic } else { first_magic }, :not_settings)
  if body.size < 9 { fail Refusal.damaged }
  if body.load_be64(0) != crc.crc64(0, common_file) { fail Refusal.other_pack }
  (width, height, stream) = envelope.read_sides(body[9..])

  var tolerance = Tolerance.without_swatches(body[8], width * height)
  if not stream.is_empty() {
    var reader = Reader(stream)
    tolerance.swatches = code_marks(edit reader, width, height, [])
    if not reader.is_at_end() { fail Refusal.damaged }
  }

  Settings { width, height, tolerance, drops_hidden }
}
