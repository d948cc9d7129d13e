// How a file stores color chunks: as changes to those that its reader has already, if any.
import cursor
import ../color_chunks { ColorChunks }
import ./envelope { Refusal }

// There's one of these for each kind. A replacement is followed by its size and its contents.
type Change = keep | drop | replace

pub fn encode(chunks: ColorChunks, base: ColorChunks) -> List<u8> {
  var bytes = List<u8>()
  for at, wanted in chunks.contents {
    if wanted == base.contents[at] {
      bytes.push(u8(Int(Change.keep)))
    } else if wanted is some(contents) {
      bytes.push(u8(Int(Change.replace)))
      cursor.put_length_prefixed(edit bytes, contents)
    } else {
      bytes.push(u8(Int(Change.drop)))
    }
  }

  bytes
}

// Applies the changes that `bytes` starts with, and returns the bytes after them.
pub fn apply(bytes: [u8], edit chunks: ColorChunks) -> [u8] fails Refusal {
  from bytes

  var input = cursor.new(bytes)
  {
    for edit contents in chunks.contents {
      match Change.all.get(input.u8()) else fail Refusal.damaged {
        :keep => {}
        :drop => contents = none
        :replace => contents = copy input.length_prefixed()
      }
    }
  } catch cursor.Error(_) {
    fail Refusal.damaged
  }

  input.rest
}
