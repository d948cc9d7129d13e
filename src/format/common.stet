// The part that all variants share: for each pixel, its material, its shade and its alpha, and
// at an edge, the second material that's mixed in. It also has their usual color chunks, and an
// overlay of what's the same in them all.
import crc
import cursor
import ../color_chunks { ColorChunks }
import ../picture { Picture, Pixel, Side }
import ./chunk_changes
import ./coder { Coder, NumberOdds, Odds, Reader, Writer, code_number, code_symbol }
import ./envelope { Refusal }
import ./mixing { Mixing }
import ./overlay { Overlay }
import ./patches { continued }
import ./ramp { Ramp, ShadeCount, max_shades }

part cells

// The second version has color chunks and an overlay before the layout. It's only written if
// there's either.
const first_magic = "CWC1"
const second_magic = "CWC2"

pub const max_materials = 32

// A point on a material's ramp.
pub data Tone { material: u8 = 0, shade: u8 = 0 }

// `share` is how much of `second` is mixed in. If that's 0, `second` is left as it starts.
pub data Cell { tone: Tone = Tone {}, alpha: u8 = 255, share: u8 = 0, second: Tone = Tone {} }

pub spec fn Cell.is_among(self, material_count: Int) -> Bool {
  @tone.material < material_count and @second.material < material_count
}

// `materials` has the number of shades in each.
pub data Layout {
  width: Side,
  height: Side,
  materials: List<ShadeCount>,
  cells: List<Cell>,
  mixing: Mixing = :levels,
} where cells.size == width * height and 1 <= materials.size <= max_materials

// A layout that was read from a file. Additions name the file by `id`, which is its CRC-64.
pub type Common {
  pub readonly layout: Layout,
  pub readonly color_chunks: ColorChunks,
  overlay: Overlay?,
  pub readonly id: u64,
}
  claim every cell in @layout.cells { cell.is_among(@layout.materials.size) }
  claim if @overlay is some(overlay) { overlay.pixel_count() == @layout.cells.size }

pub fn encode(
  layout: Layout,
  chunks: ColorChunks = ColorChunks {},
  overlay_bytes: [u8] = [],
) -> List<u8> {
  var header = copy first_magic.bytes
  if chunks != ColorChunks {} or not overlay_bytes.is_empty() {
    header = concat([second_magic, chunk_changes.encode(chunks, ColorChunks {})])
    cursor.put_length_prefixed(edit header, overlay_bytes)
  }

  envelope.put_sides(edit header, layout.width, layout.height)
  header.extend([u8(Int(layout.mixing)), u8(layout.materials.size)])
  header.extend(layout.materials.map(shades => u8(shades - 1)))

  var writer = Writer(header)
  _ = code_cells(edit writer, layout.width, layout.height, layout.materials, layout.cells) catch _ {
    panic("a cell's material or shade is out of range")
  }

  envelope.seal(writer.finish())
}

pub fn decode(file: [u8]) -> Common fails Refusal {
  claim never panics
  claim terminates
  claim if succeeds { envelope.is_sealed(file) and result.id == crc.crc64(0, file) }

  is_second = file.starts_with(second_magic)
  var body = envelope.open(file, if is_second { second_magic } else { first_magic }, :not_common)
  var chunks = ColorChunks {}, overlay_bytes: [u8] = []
  if is_second {
    var input = cursor.new(chunk_changes.apply(body, edit chunks))
    overlay_bytes = input.length_prefixed() catch _ { fail Refusal.damaged }
    body = input.rest
  }

  (width, height, rest) = envelope.read_sides(body)
  [mixing_code, count, ..] = rest else fail Refusal.damaged
  mixing = Mixing.all.get(mixing_code) else fail Refusal.damaged
  if count == 0 or count > max_materials or count > rest.size - 2 { fail Refusal.damaged }
  materials = rest[2..2 + count].map(last_shade => ShadeCount(Int(last_shade) + 1))

  var reader = Reader(rest[2 + count..])
  cells = code_cells(edit reader, width, height, materials, [])
  if not reader.is_at_end() { fail Refusal.damaged }
  layout = Layout { width, height, materials, cells, mixing }
  Common {
    layout,
    color_chunks: chunks,
    overlay: overlay.decode(overlay_bytes, width, height),
    id: crc.crc64(0, file),
  }
}

// Returns none for the empty common part of a pack in which nothing is shared.
pub fn decode_if_any(file: [u8]) -> Common? fails Refusal {
  if file.is_empty() { none } else { decode(file) }
}

// Returns the picture that a variant has before its patches.
pub inline fn Common.paint(self, ramps: [Ramp]) -> Picture {
  require ramps.size == @layout.materials.size

  @overlaid(@layout.paint(ramps))
}

pub fn Common.overlaid(self, take canvas: Picture) -> Picture {
  require canvas.pixels.size == @layout.cells.size

  if @overlay is some(overlay) { overlay.lay_over(edit canvas.pixels) }
  canvas
}

// Marks the pixels that the overlay covers.
pub fn Common.covered(self) -> List<Bool> {
  if @overlay is some(overlay) { overlay.covered } else { List.filled(@layout.cells.size, false) }
}

// Returns the picture that a variant's ramps give.
pub inline fn Layout.paint(self, ramps: [Ramp]) -> Picture {
  require ramps.size == @materials.size
  claim result.width == @width and result.height == @height

  palette = @palette(ramps)
  pixels = @cells.map(cell => @pixel_of(cell, palette))
  Picture { width: @width, height: @height, pixels }
}

// Returns the color that a variant's ramps give each tone, by its index.
pub inline fn Layout.palette(self, ramps: [Ramp]) -> List<Pixel> {
  require ramps.size == @materials.size

  var palette = List.filled(@materials.size * max_shades, [u8(0); 4])
  for material, shades in @materials {
    for shade in 0..shades {
      palette[material * max_shades + shade][..3].copy_from(ramps[material].color_at(shade, shades))
    }
  }

  palette
}

pub inline fn Layout.pixel_of(self, cell: Cell, palette: [Pixel]) -> Pixel {
  var pixel = palette[cell.tone.index()]
  if cell.share > 0 {
    second = palette[cell.second.index()]
    for c in 0..3 { pixel[c] = @mixing.mix(pixel[c], second[c], cell.share) }
  }

  pixel[3] = cell.alpha
  pixel
}

// The tone's position in a table that has room for every shade of each material.
pub inline fn Tone.index(self) -> Int { Int(@material) * max_shades + @shade }
