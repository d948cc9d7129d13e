import random
import ../tolerance { Tolerance }

// The cells come in runs, so that neighbors are sometimes alike.
fn random_layout(width: u8, height: u8, seed: Int) -> Layout {
  var rng = random.new(seed), cell = Cell {}
  materials = List.filled_by(rng.below(max_materials) + 1, _ => ShadeCount(rng.below(256) + 1))
  (columns, rows) = (Int(width) % 12 + 1, Int(height) % 12 + 1)
  cells = List.filled_by(columns * rows, _ => {
    if rng.below(9) == 0 {
      cell = Cell { tone: random_tone(edit rng, materials), alpha: u8(rng.below(256)) }
    }

    if rng.below(2) == 0 {
      cell.tone.shade = u8(rng.below(materials[cell.tone.material]))
    }

    if rng.below(4) > 0 { return cell }
    Cell { ..cell, share: u8(rng.between(1, 255)), second: random_tone(edit rng, materials) }
  })

  Layout { width: columns, height: rows, materials, cells, mixing: Mixing.all[rng.below(2)] }
}

fn random_tone(edit rng: random.Rng, materials: [ShadeCount]) -> Tone {
  material = rng.below(materials.size)
  Tone { material: u8(material), shade: u8(rng.below(materials[material])) }
}

test "a layout is read back as it was written" (width: u8, height: u8, seed: Int) {
  layout = random_layout(width, height, seed)
  expect decode(encode(layout)).layout == layout
}

test "a cell takes its color from its material's ramp, and keeps its alpha" {
  ramps = [Ramp { stops: [[1, 2, 3]] }, Ramp { stops: [[0, 0, 0], [200, 100, 50]] }]
  cells: List<Cell> = [Cell { alpha: 9 }, Cell { tone: Tone { material: 1, shade: 1 } }]
  expect Layout { width: 2, height: 1, materials: [1, 3], cells }.paint(ramps).pixels
    == [[1, 2, 3, 9], [100, 50, 25, 255]]
}

test "a cell at an edge mixes two ramps" {
  ramps = [Ramp { stops: [[0, 100, 7]] }, Ramp { stops: [[160, 20, 7]] }]
  cells: List<Cell> = [Cell { share: 128, second: Tone { material: 1 } }]
  expect Layout { width: 1, height: 1, materials: [1, 1], cells }.paint(ramps).pixels
    == [[20, 90, 7, 255]]
}

test "the overlay covers the cells under it, and color chunks are read back" (chunks: ColorChunks) {
  logo = Picture.filled(2, 1, [7, 8, 9, 10])
  overlay_bytes = overlay.encode(logo, Tolerance.without_swatches(0, 2), [false, true])
  layout = Layout { width: 2, height: 1, materials: [1], cells: [Cell {}, Cell {}] }
  shared = decode(encode(layout, chunks, overlay_bytes))
  expect shared.layout == layout and shared.color_chunks == chunks
  expect shared.paint([Ramp { stops: [[1, 2, 3]] }]).pixels == [[1, 2, 3, 255], [7, 8, 9, 10]]
}

test "a file that's cut short or changed anywhere is refused" {
  file = encode(random_layout(7, 5, 1))
  for at in 0..file.size {
    var changed = copy file
    changed[at] ^= 0x10
    expect decode(changed) fails _
    expect decode(file[..at]) fails _
  }
}

test "a forged file with a right checksum is refused or can be painted" (
  seed: u8,
  position: u16,
  byte: u8,
) {
  var file = encode(random_layout(5, 3, seed))
  file.truncate(file.size - 4)
  file[Int(position) % file.size] = byte
  layout = (decode(envelope.seal(file)) catch _ { return }).layout
  ramps =
    layout.materials.map(shades => Ramp { stops: List.filled(ramp.stop_count(shades), [u8(9); 3]) })
  expect layout.paint(ramps).pixels.all(pixel => pixel[0] == 9)
}
