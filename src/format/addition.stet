// The file that one variant has to itself.
import ../color_chunks { ColorChunks }
import ../picture { Picture }
import ../tolerance { Tolerance }
import ./chunk_changes
import ./coder { Reader, Writer }
import ./common { Common }
import ./envelope { Refusal }
import ./patches
import ./ramp { Ramp, code_ramps }

// The second version has changes to the color chunks after its header. It's only written if there
// are any.
const first_magic = "CWA1"
const second_magic = "CWA2"

const independent_tag = 0
const shared_tag = 1

pub fn encode_independent(original: Picture, tolerance: Tolerance) -> List<u8> {
  envelope.seal(patches.write(independent_header(original, tolerance), original, tolerance, none))
}

// Returns none if the file would be larger than `budget`, and stops working as soon as it knows.
pub fn encode_within(original: Picture, tolerance: Tolerance, budget: Int) -> List<u8>? {
  claim if encode_independent(original, tolerance) returns whole {
    if whole.size <= budget { result == whole } else { result is none }
  }

  writer = independent_header(original, tolerance)
  file = envelope.seal(try patches.write_within(writer, original, tolerance, budget))
  if file.size <= budget { file } else { none }
}

fn independent_header(original: Picture, tolerance: Tolerance) -> Writer {
  var fields: List<u8> = [independent_tag, tolerance.limit]
  envelope.put_sides(edit fields, original.width, original.height)
  Writer(header(fields, original.color_chunks, ColorChunks {}))
}

// `inherited` is the color chunks that the picture has unless its addition changes them.
fn header(fields: [u8], chunks: ColorChunks, inherited: ColorChunks) -> List<u8> {
  if chunks == inherited { return concat([first_magic, fields]) }
  concat([second_magic, fields, chunk_changes.encode(chunks, inherited)])
}

// Returns how many bytes of its color chunks a variant is spared by sharing.
pub fn chunk_savings(chunks: ColorChunks, shared: Common) -> Size {
  alone = header([], chunks, ColorChunks {}).size
  Size(max(alone - header([], chunks, shared.color_chunks).size, 0))
}

// This only reads the header, so it says nothing of a file that `decode` would refuse.
pub fn is_shared(file: [u8]) -> Bool { file.get(first_magic.size) == shared_tag }

// Returns the limit that it was made with. This too only reads the header.
pub fn limit_of(file: [u8]) -> u8? { file.get(first_magic.size + 1) }

// Whether it's a shared addition that names the common part with this id.
pub spec fn belongs_with(file: [u8], id: u64) -> Bool {
  file.size >= 18 and file[4] == shared_tag and file.load_be64(6) == id
}

pub fn encode_shared(
  original: Picture,
  tolerance: Tolerance,
  shared: Common,
  ramps: [Ramp],
) -> List<u8> {
  claim belongs_with(result, shared.id)

  var writer = Writer([])
  _ = code_ramps(edit writer, shared.layout.materials, ramps) catch _ { panic("a stop is a byte") }
  stream = patches.write(writer, original, tolerance, shared.paint(ramps))
  fields = concat([[shared_tag, tolerance.limit], shared.id.be_bytes()])
  envelope.seal(concat([header(fields, original.color_chunks, shared.color_chunks), stream]))
}

// An independent variant ignores the common part, and needs none.
pub fn decode(file: [u8], shared: read Common?) -> Picture fails Refusal {
  claim never panics
  claim terminates
  claim if succeeds { envelope.is_sealed(file) }
  claim every id: u64 {
    if succeeds and belongs_with(file, id) { shared is some(given) and given.id == id }
  }

  has_changes = file.starts_with(second_magic)
  body = envelope.open(file, if has_changes { second_magic } else { first_magic }, :not_addition)
  [tag, limit, ..] = body else fail Refusal.damaged
  if tag == independent_tag {
    (width, height, rest) = envelope.read_sides(body[2..])
    var chunks = ColorChunks {}
    stream = if has_changes { chunk_changes.apply(rest, edit chunks) } else { rest }
    return patched(patches.blank(width, height), chunks, Reader(stream), limit)
  }

  if tag != shared_tag { fail Refusal.damaged }
  id = body.be64(2) else fail Refusal.damaged
  given = shared else fail Refusal.needs_common
  if given.id != id { fail Refusal.other_pack }

  var chunks = given.color_chunks
  stream = if has_changes { chunk_changes.apply(body[10..], edit chunks) } else { body[10..] }
  var reader = Reader(stream)
  ramps = code_ramps(edit reader, given.layout.materials, [])
  patched(given.paint(ramps), chunks, reader, limit)
}

fn patched(
  take canvas: Picture,
  take chunks: ColorChunks,
  take reader: Reader,
  limit: u8,
) -> Picture {
  patches.read(edit reader, limit, edit canvas)
  if not reader.is_at_end() { fail Refusal.damaged }
  canvas.color_chunks = chunks
  canvas
}
