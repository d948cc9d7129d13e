// Reads and writes PNG files. Chunks that hold neither pixels nor their colors are skipped.
import crc
import cursor
import ../color_chunks { ColorChunks, Kind }
import ../picture { Picture, Pixel, Side }
import ./filters
import ./zlib

const signature: [u8; 8] = [0x89, 'P', 'N', 'G', '\r', '\n', 0x1a, '\n']

pub table Unreadable | message: Str {
  not_png            | "it isn't a PNG file"
  damaged            | "the PNG file is damaged"
  too_large          | "a side is longer than 16,384 pixels"
  sixteen_bits       | "it has 16 bits a channel, and only 8 can be kept"
  gray_profile       | "it's grayscale, and its iCCP profile wouldn't suit the unpacked RGB picture"
}

table ColorType | code: u8 | channels: Int {
  gray          | 0        | 1
  rgb           | 2        | 3
  palette       | 3        | 1
  gray_alpha    | 4        | 2
  rgba          | 6        | 4
}

data Header { width: Side, height: Side, depth: Int, color: ColorType, is_interlaced: Bool }
  where depth == 8 or (depth is 1 | 2 | 4 and color.channels == 1)

// `transparency` has the palette's alphas, or else the one color that's transparent.
data Chunks {
  header: Header,
  palette: [u8] = [],
  transparency: [u8] = [],
  compressed: List<u8> = [],
  color_chunks: ColorChunks = ColorChunks {},
}

pub fn decode(file: [u8]) -> Picture fails Unreadable {
  claim never panics
  claim terminates

  chunks = chunks_of(file)
  has_profile = chunks.color_chunks.contents[Int(Kind.profile)] is not none
  if has_profile and chunks.header.color is :gray | :gray_alpha { fail Unreadable.gray_profile }
  Picture { ..levels_of(chunks), color_chunks: chunks.color_chunks }
}

// Ignores the file's color chunks.
pub fn decode_levels(file: [u8]) -> Picture fails Unreadable {
  claim never panics
  claim terminates

  levels_of(chunks_of(file))
}

fn chunks_of(file: [u8]) -> Chunks {
  body = file.strip_prefix(signature) else fail Unreadable.not_png
  read_chunks(body) catch cursor.Error(_) { fail Unreadable.damaged }
}

fn levels_of(chunks: Chunks) -> Picture {
  header = chunks.header
  passes = passes_of(header)
  size = passes.sum(pass => header.stored_size(pass))
  var rows = zlib.inflate(chunks.compressed, size) catch _ { fail Unreadable.damaged }

  var decoded = Picture.filled(header.width, header.height, [0; 4]), at = 0
  for done, pass in passes {
    invariant at == passes[..done].sum(pass => header.stored_size(pass))

    end = at + header.stored_size(pass)
    chunks.read_pass(pass, edit rows[at..end], edit decoded.pixels)
    at = end
  }

  decoded
}

fn Chunks.read_pass(self, pass: Pass, edit rows: [u8], edit pixels: [Pixel]) {
  require pass.fits(@header), rows.size == @header.stored_size(pass)
  require pixels.size == @header.width * @header.height

  row_size = @header.row_size(pass.columns)
  if not filters.undo(edit rows, row_size, @header.row_size(1)) { fail Unreadable.damaged }
  for row in 0..pass.rows {
    edit line = pixels.chunk(pass.top + row * pass.down, @header.width)
    @read_row(rows.chunk(row, 1 + row_size)[1..], edit line[pass.left..], pass.across)
  }
}

fn read_chunks(body: [u8]) -> Chunks {
  var input = cursor.new(body)
  first = read_chunk(edit input)
  header = read_header(first.strip_prefix("IHDR") else fail Unreadable.damaged)

  var chunks = Chunks { header }, has_seen_pixels = false
  loop {
    chunk = read_chunk(edit input)
    name = chunk[..4].utf8() else ""
    if Kind.all.first_where(kind => kind.chunk_name == name) is some(kind) {
      edit contents = chunks.color_chunks.contents[Int(kind)]
      if contents is none and not has_seen_pixels { contents = copy chunk[4..] }
      continue
    }

    match name {
      "PLTE" => chunks.palette = chunk[4..]
      "tRNS" => chunks.transparency = chunk[4..]
      "IDAT" => {
        chunks.compressed.extend(chunk[4..])
        has_seen_pixels = true
      }
      "IEND" => return chunks

      // A name that starts with a capital is one that a reader mustn't skip.
      else => if chunk[0] is not 'a'..='z' { fail Unreadable.damaged }
    }
  }
}

// Returns a chunk's four-letter name and its contents together.
fn read_chunk(edit input: cursor.Cursor) -> [u8] {
  size = input.be32()
  chunk = input.bytes(Int(size) + 4)
  if input.be32() != crc.crc32(0, chunk) { fail Unreadable.damaged }
  chunk
}

fn read_header(bytes: [u8]) -> Header {
  [_, _, _, _, _, _, _, _, depth, code, 0, 0, interlace] = bytes else fail Unreadable.damaged
  color = ColorType.all.first_where(color => color.code == code) else fail Unreadable.damaged
  if depth == 16 { fail Unreadable.sixteen_bits }
  is_packed = depth is 1 | 2 | 4 and color.channels == 1
  if not (depth == 8 or is_packed) or interlace > 1 { fail Unreadable.damaged }

  width = read_side(bytes.load_be32(0))
  height = read_side(bytes.load_be32(4))
  Header { width, height, depth, color, is_interlaced: interlace == 1 }
}

fn read_side(length: u32) -> Side {
  if length == 0 { fail Unreadable.damaged }
  Side.of(length) else fail Unreadable.too_large
}

type RowSize = Int where 1 <= it <= 4 * picture.max_side

fn Header.row_size(self, columns: Side) -> RowSize {
  (columns * @color.channels * @depth).ceil_div(8)
}

// Each row has one more byte, for its filter.
fn Header.stored_size(self, pass: Pass) -> Int {
  claim 0 <= result <= 1 << 31

  pass.rows * (1 + @row_size(pass.columns))
}

// A grid of pixels that's stored as a picture of its own. An interlaced file has up to seven.
data Pass { left: Offset, top: Offset, across: Stride, down: Stride, columns: Side, rows: Side }

type Offset = Int where 0 <= it < 8
type Stride = Int where 1 <= it <= 8

fn Pass.fits(self, header: Header) -> Bool {
  @left < header.width
    and @columns == (header.width - @left).ceil_div(@across)
    and @top + (@rows - 1) * @down < header.height
}

// A pass's left, top, across and down.
type Grid = (Offset, Offset, Stride, Stride)

const interlaced_grids: List<Grid> = [
  (0, 0, 8, 8),
  (4, 0, 8, 8),
  (0, 4, 4, 8),
  (2, 0, 4, 4),
  (0, 2, 2, 4),
  (1, 0, 2, 2),
  (0, 1, 1, 2),
]

fn passes_of(header: Header) -> List<Pass> {
  claim result.size <= 7 and every pass in result { pass.fits(header) }

  grids: List<Grid> = if header.is_interlaced { interlaced_grids } else { [(0, 0, 1, 1)] }
  grids.filter_map(grid => {
    (left, top, across, down) = grid
    if left >= header.width or top >= header.height { return none }
    columns = (header.width - left).ceil_div(across)
    Pass { left, top, across, down, columns, rows: (header.height - top).ceil_div(down) }
  })
}

// Sets the first pixel, and each one that's `stride` further on.
fn Chunks.read_row(self, row: [u8], edit pixels: [Pixel], stride: Stride) {
  require 1 <= pixels.size <= picture.max_side,
    row.size == @header.row_size(pixels.size.ceil_div(stride))

  count = pixels.size.ceil_div(stride)
  match @header.color {
    :rgba => for x in 0..count { pixels[x * stride] = row.load_le32(4 * x).le_bytes() }
    :rgb => for x in 0..count {
      (red, green, blue) = (row[3 * x], row[3 * x + 1], row[3 * x + 2])
      is_clear = @is_transparent([red, green, blue])
      pixels[x * stride] = [red, green, blue, if is_clear { 0 } else { 255 }]
    }
    :gray_alpha => for x in 0..count {
      pixels[x * stride] = [row[2 * x], row[2 * x], row[2 * x], row[2 * x + 1]]
    }
    :gray => for x in 0..count {
      value = packed_value(row, x, @header.depth)
      gray = u8(value * 255 / ((1 << @header.depth) - 1))
      pixels[x * stride] = [gray, gray, gray, if @is_transparent([u8(value)]) { 0 } else { 255 }]
    }
    :palette => for x in 0..count {
      index = packed_value(row, x, @header.depth)
      [red, green, blue] = @palette.slice(3 * index, 3 * index + 3) else fail Unreadable.damaged

      // A file may leave out the alphas of its last entries, which are then opaque.
      pixels[x * stride] = [red, green, blue, @transparency.get(index) else 255]
    }
  }
}

// The file gives two bytes for each channel, and the bits above its depth have to be ignored.
inline fn Chunks.is_transparent<channels>(self, color: [u8; channels]) -> Bool {
  if @transparency.size != 2 * channels { return false }
  for c in 0..channels {
    if Int(@transparency[2 * c + 1]) % (1 << @header.depth) != color[c] { return false }
  }

  true
}

inline fn packed_value(row: [u8], x: Int, depth: Int) -> Int {
  require depth is 1 | 2 | 4 | 8, 0 <= x < picture.max_side, x * depth < 8 * row.size
  claim 0 <= result < 1 << depth

  bit = x * depth
  (Int(row[bit / 8]) >> (8 - depth - bit % 8)) & ((1 << depth) - 1)
}

pub fn encode(image: Picture) -> List<u8> {
  color: ColorType = if image.pixels.all(pixel => pixel[3] == 255) { :rgb } else { :rgba }
  channels = color.channels
  var samples = List.filled(image.pixels.size * channels + 1, u8(0))
  for at, pixel in image.pixels { samples[at * channels..at * channels + 4].copy_from(pixel) }
  rows = filters.apply(samples[..samples.size - 1], image.width * channels, channels)

  var file = copy signature[..]
  sides = concat([u32(image.width).be_bytes(), u32(image.height).be_bytes()])
  put_chunk(edit file, "IHDR", concat([sides, [8, color.code, 0, 0, 0]]))
  for kind in Kind.all {
    contents = image.color_chunks.contents[Int(kind)] else continue
    put_chunk(edit file, kind.chunk_name, contents)
  }

  for piece in zlib.deflate(rows).chunks(1 << 20) { put_chunk(edit file, "IDAT", piece) }
  put_chunk(edit file, "IEND", [])
  file
}

fn put_chunk(edit file: List<u8>, name: [u8], contents: [u8]) {
  file.put_be32(u32(contents.size))
  file.extend(name)
  file.extend(contents)
  file.put_be32(crc.crc32(crc.crc32(0, name), contents))
}
