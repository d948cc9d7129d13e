import ../png/png
import ../sample { Sneaker }
import ../swatches

fn independent() -> List<u8> {
  encode_independent(Sneaker(18).colorway(0), Tolerance.without_swatches(2, 18 * 12))
}

fn within(budget: Int) -> List<u8>? {
  encode_within(Sneaker(18).colorway(0), Tolerance.without_swatches(2, 18 * 12), budget)
}

test "a budget is met to the byte" {
  file = independent()
  expect within(file.size) == file
  expect within(each(0, file.size / 2, file.size - 1)) is none
}

// Two pixels of one material, which has three shades.
fn small_common(second_shade: u8) -> Common {
  cells: List<common.Cell> = [
    common.Cell {},
    common.Cell { tone: common.Tone { shade: second_shade } },
  ]
  common.decode(common.encode(common.Layout { width: 2, height: 1, materials: [3], cells }))
}

// The ramp is within the limit of the first pixel, and far from the second.
fn sharing(shared: Common) -> List<u8> {
  original = Picture { width: 2, height: 1, pixels: [[11, 11, 11, 255], [90, 20, 20, 255]] }
  ramps = [Ramp { stops: [[10, 10, 10], [20, 20, 20], [30, 30, 30]] }]
  encode_shared(original, Tolerance.without_swatches(2, 2), shared, ramps)
}

test "a shared addition has ramps and patches" {
  shared = small_common(1)
  expect decode(sharing(shared), shared).pixels == [[10, 10, 10, 255], [90, 20, 20, 255]]
}

test "a shared addition needs its own common part" {
  file = sharing(small_common(1))
  expect decode(file, none) fails :needs_common
  expect decode(file, small_common(2)) fails :other_pack
}

fn file_of_kind(is_shared: Bool) -> List<u8> {
  if is_shared { sharing(small_common(1)) } else { independent() }
}

test "a file that's cut short, extended or changed anywhere is refused" {
  (file, shared) = (file_of_kind(each(false, true)), small_common(1))
  _ = decode(file, shared)
  expect decode(file + [0], shared) fails :damaged
  for at in 0..file.size {
    var changed = copy file
    changed[at] ^= 0x10
    expect decode(changed, shared) fails _
    expect decode(file[..at], shared) fails _
  }
}

test "a forged file with a right checksum is refused or decoded" (
  is_shared: Bool,
  position: u8,
  byte: u8,
) {
  var file = file_of_kind(is_shared)
  file.truncate(file.size - 4)
  file[Int(position) % file.size] = byte
  decoded = decode(envelope.seal(file), small_common(1)) catch _ { return }
  expect decoded.pixels.size >= 1
}

const golden_common: [u8] = embed "golden/common.cwc"
const golden_shared: [u8] = embed "golden/shared.cwa"
const golden_independent: [u8] = embed "golden/independent.cwa"
const golden_original: [u8] = embed "golden/original.png"

// published.tests pins these files to their exact pixels.
test "files from the first version are still within their limit of the original" {
  original = png.decode(golden_original)

  var tolerance = Tolerance.without_swatches(10, original.pixels.size)
  swatches.Rectangle { left: 14, top: 15, width: 2, height: 2 }.mark(
    edit tolerance.swatches,
    original.width,
  )
  expect tolerance.check(original, decode(golden_shared, common.decode(golden_common))) == 10
  expect tolerance.check(original, decode(golden_independent, none)) == 10
}
