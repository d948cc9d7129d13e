// Real packs that were damaged, mixed up, or forged with a right checksum. The decoders are proved
// not to panic, so these tests are about what's refused, and about what's done with the rest.
import ../picture { Picture }
import ../png/png
import ../portrait
import ./addition
import ./common
import ./envelope
import ./published { golden_file }

type Pack = cut_out | lossless | lit | tagged

fn common_of(pack: Pack) -> List<u8> { golden_file("{pack.name}/common.cwc") }

fn addition_of(pack: Pack) -> List<u8> { golden_file("{pack.name}/printed.cwa") }

fn independent() -> List<u8> { golden_file("cut_out/independent.cwa") }

fn body_of(file: [u8]) -> List<u8> { copy file[..file.size - 4] }

fn unpacked(file: [u8], common_file: [u8]) -> Picture {
  addition.decode(file, common.decode_if_any(common_file))
}

test "a shared addition is refused with any other pack's common part" {
  (own, other) = (each(Pack.all), each(Pack.all))
  if own == other {
    expect unpacked(addition_of(own), common_of(other)) succeeds
  } else {
    expect unpacked(addition_of(own), common_of(other)) fails :other_pack
  }
}

test "so it is with a common part that differs in just one cell" {
  var layout = copy common.decode(common_of(:lit)).layout
  layout.cells[each(0, 3333, layout.cells.size - 1)].alpha = 254
  expect unpacked(addition_of(:lit), common.encode(layout)) fails :other_pack
}

test "an independent addition gives the same picture with any common part" {
  expect unpacked(independent(), common_of(each(Pack.all))) == unpacked(independent(), [])
}

type Change =
  | flip(at: u16, bits: u8)
  | zeros(at: u16, size: u8)
  | drop(at: u16, size: u8)
  | repeat(at: u16, size: u8)
  | end_as(at: u16, other: Pack)

// Leaves the bytes before `first` alone.
fn changed(file: [u8], changes: [Change], first: Int) -> List<u8> {
  var rest = copy file[first..]
  for change in changes {
    if rest.is_empty() { break }
    match change {
      :flip(at, bits) => rest[at % rest.size] ^= bits
      :zeros(at, size) => for edit byte in rest[at % rest.size..][..min(
        size,
        rest.size - at % rest.size,
      )] {
        byte = 0
      }
      :drop(at, size) => rest.remove_range(at % rest.size, min(at % rest.size + size, rest.size))
      :repeat(at, size) =>
        rest = concat([rest.first_items(at % rest.size + size), rest[at % rest.size..]])
      :end_as(at, other) =>
        rest = concat([rest[..at % rest.size], addition_of(other).last_items(at)])
    }
  }

  concat([file[..first], rest])
}

test "damage to either file is refused" (pack: Pack, changes: [Change; 3]) {
  (file, common_file) = (addition_of(pack), common_of(pack))
  (bad_file, bad_common) = (changed(file, changes, 0), changed(common_file, changes, 0))
  if bad_file != file { expect unpacked(bad_file, common_file) fails _ }
  if bad_common != common_file { expect unpacked(file, bad_common) fails _ }
}

test "a file that's cut short or extended is refused, even with a right checksum" {
  pack: Pack = each(:cut_out, :tagged)
  shared = common.decode(common_of(pack))
  kind = each(0..3)
  alone = golden_file("{pack.name}/independent.cwa")
  body = body_of([common_of(pack), addition_of(pack), alone][kind])
  for size in 4..body.size + 3 {
    if size == body.size or (30 < size < body.size - 6 and size % 97 != 0) { continue }
    file = envelope.seal(copy (body + [0, 0]).first_items(size))
    if kind == 0 {
      expect common.decode(file) fails :damaged
    } else {
      expect addition.decode(file, shared) fails :damaged
    }
  }
}

fn with_bytes(file: [u8], at: Int, bytes: [u8]) -> List<u8> {
  envelope.seal(concat([file[..at], bytes, body_of(file)[at + bytes.size..]]))
}

test "a header that's out of range is refused, even with a right checksum" {
  file = common_of(:lit)
  for side in [u16(0), 16_385, 65_535] {
    for at in [0, 2] {
      expect common.decode(with_bytes(file, 4 + at, side.be_bytes())) fails :damaged
      expect unpacked(with_bytes(independent(), 6 + at, side.be_bytes()), []) fails :damaged
    }
  }

  // These are the sides, the mixing, the count of materials, and the first one's shades.
  expect common.decode(with_bytes(file, 4, [0x40, 0, 0x40, 0])) fails :damaged
  expect common.decode(with_bytes(file, 8, [2])) fails :damaged
  expect common.decode(with_bytes(file, 9, [0])) fails :damaged
  expect common.decode(with_bytes(file, 9, [33])) fails :damaged
  expect common.decode(with_bytes(file, 10, [0])) fails :damaged

  expect common.decode(with_bytes(file, 3, "3")) fails :not_common
  expect unpacked(with_bytes(addition_of(:lit), 3, "3"), file) fails :not_addition
  expect unpacked(with_bytes(addition_of(:lit), 4, [2]), file) fails :damaged
}

test "forged ramps and patches are refused, or give a picture that can be saved" (
  pack: Pack,
  changes: [Change; 2],
) {
  shared = common.decode(common_of(pack))
  file = envelope.seal(changed(body_of(addition_of(pack)), changes, 14))
  image = addition.decode(file, shared) catch :damaged { return }
  expect (image.width, image.height) == (shared.layout.width, shared.layout.height)
  expect png.decode(png.encode(image)) == image
}

test "forged cells are refused, or can be shown" (pack: Pack, changes: [Change; 2]) {
  file = envelope.seal(changed(body_of(common_of(pack)), changes, 8))
  shared = common.decode(file) catch :damaged { return }
  layout = shared.layout
  expect shared.overlaid(portrait.materials(layout)).pixels.size == layout.cells.size
  expect shared.overlaid(portrait.shading(layout)).pixels.size == layout.cells.size
}
