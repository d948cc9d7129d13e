// What every kind of file has: four bytes that say which it is, and a CRC-32 at the end.
import crc
import ../picture { Side }

pub table Refusal | message: Str {
  not_addition    | "it isn't an addition, or is from another version"
  not_common      | "it isn't a common part, or is from another version"
  not_settings    | "it isn't a pack's settings, or is from another version"
  damaged         | "it's damaged"
  needs_common    | "it needs its pack's common part, which --common names"
  other_pack      | "it belongs with another common part"
}

pub fn seal(take file: List<u8>) -> List<u8> {
  claim is_sealed(result) and result[..result.size - 4] == old file

  file.put_be32(crc.crc32(0, file))
  file
}

pub spec fn is_sealed(file: [u8]) -> Bool {
  file.size >= 4 and file.load_be32(file.size - 4) == crc.crc32_of(0, file[..file.size - 4])
}

pub proof fn a_changed_byte_breaks_the_seal(file: [u8], at: Int, byte: u8) {
  require is_sealed(file), 0 <= at < file.size, byte != file[at]
  claim not is_sealed(file.with_item_at(at, byte))

  end = file.size - 4
  if at < end { crc.crc32_shows_change(0, file[..end], at, byte) }
}

// Returns what's between the magic bytes and the checksum.
pub fn open(file: [u8], magic: [u8], if_other: Refusal) -> [u8] fails Refusal {
  from file
  claim succeeds == (file.starts_with(magic) and file.size >= magic.size + 4 and is_sealed(file))
  claim if succeeds { result == file[magic.size..file.size - 4] }

  if not file.starts_with(magic) { fail if_other }
  end = file.size - 4
  if end < magic.size or file.load_be32(end) != crc.crc32(0, file[..end]) { fail Refusal.damaged }
  file[magic.size..end]
}

pub fn put_sides(edit file: List<u8>, width: Side, height: Side) {
  file.put_be16(u16(width))
  file.put_be16(u16(height))
}

// Returns the width, the height and the bytes after them.
pub fn read_sides(bytes: [u8]) -> (Side, Side, [u8]) fails Refusal {
  if bytes.size < 4 { fail Refusal.damaged }
  width = Side.of(bytes.load_be16(0)) else fail Refusal.damaged
  height = Side.of(bytes.load_be16(2)) else fail Refusal.damaged
  (width, height, bytes[4..])
}
