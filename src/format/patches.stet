// Patches turn a base picture into one that meets the tolerance. The base is what the common part
// and the ramps give, or a blank picture if the variant is independent.
//
// Each row of tiles has its tiles' modes, and then the pixels of those that aren't kept, a whole
// line at a time. A pixel has a guess, which depends on the mode, and a correction to that guess.
import ../picture { Picture, Pixel, error_between }
import ../tolerance { Tolerance, alpha_correction, corrected, correction, is_miss, loses_opacity }
import ./coder { Coder, NumberOdds, Odds, Reader, Writer, code_number, code_symbol }

part tile_choice

pub const tile_side = 8

type Mode =
  | keep     // The base is good enough.
  | nudge    // The guess is the base. It suits noise and scattered pixels.
  | follow   // The guess is the base, changed as its neighbors were. It suits a shaded print.
  | repaint  // The guess comes from the neighbors alone.

data Tile { mode: Mode = :keep, has_swatches: Bool = false }

// What a Writer is aiming at. A Reader's has no pixels or swatches, and only its limit is used.
data Target { pixels: [Pixel], tolerance: read Tolerance, has_base: Bool, only: [Bool]? }

// Whether this pixel has to meet the tolerance.
inline fn Target.covers(self, at: Int) -> Bool {
  marks = @only else return true
  marks[at]
}

// Returns all of the writer's bytes. If `only` is given, a pixel that it doesn't mark is left as
// whatever costs least.
pub fn write(
  take writer: Writer,
  original: Picture,
  tolerance: Tolerance,
  take base: Picture?,
  only: [Bool]? = none,
) -> List<u8> {
  target = Target { pixels: original.pixels, tolerance, has_base: base is not none, only }
  var canvas = base else blank(original.width, original.height)
  var model = Model(canvas.width)
  for row in 0..tile_rows(original) { model.code_row(edit writer, edit canvas, target, row) }
  writer.finish()
}

// Writes with no base, and gives up once it has more than `budget` bytes. Its claim checks it
// against `write`, so don't merge the two.
pub fn write_within(
  take writer: Writer,
  original: Picture,
  tolerance: Tolerance,
  budget: Int,
) -> List<u8>? {
  claim if write(old writer, original, tolerance, none) returns whole {
    if result is some(bytes) { bytes == whole } else { whole.size > budget }
  }

  spec start = writer
  target = Target { pixels: original.pixels, tolerance, has_base: false, only: none }
  var canvas = blank(original.width, original.height)
  var model = Model(canvas.width)
  for row in 0..tile_rows(original) {
    // So far, it has done just what `write` does.
    invariant if write.given(start, original, tolerance, none).reaches(row) {
      identical(writer, write.given(start, original, tolerance, none).after(row).writer)
        and identical(canvas, write.given(start, original, tolerance, none).after(row).canvas)
        and identical(model, write.given(start, original, tolerance, none).after(row).model)
    }

    if writer.size() > budget {
      // The rows that are left could only add bytes.
      prove every later in row..tile_rows(original) + 1 {
        if write.given(start, original, tolerance, none).reaches(later) {
          write.given(start, original, tolerance, none).after(later).writer.size() > budget
        }
      }

      return none
    }

    model.code_row(edit writer, edit canvas, target, row)
  }

  writer.finish()
}

pub fn read(edit reader: Reader, limit: u8, edit canvas: Picture) {
  tolerance = Tolerance { limit, swatches: [] }
  target = Target { pixels: [], tolerance, has_base: true, only: none }
  var model = Model(canvas.width)
  for row in 0..tile_rows(canvas) {
    if reader.is_overrun() { return }
    model.code_row(edit reader, edit canvas, target, row)
  }
}

fn tile_rows(image: Picture) -> Int { image.height.ceil_div(tile_side) }

pub fn blank(width: picture.Side, height: picture.Side) -> Picture {
  Picture.filled(width, height, [0; 4])
}

// A level, or the difference between two.
pub type Change = i16 where -255 <= it <= 255

// What a pixel leaves for its neighbors: how far it moved from the base, and its corrections' size.
data Trace { change: [Change; 4] = [0; 4], effort: u8 = 0, is_swatch: Bool = false }

const effort_levels = 8
const slope_levels = 4
const contexts = 2 * 3 * effort_levels * slope_levels

data PixelOdds {
  is_corrected: Odds = Odds {},

  // By channel, and by the size and sign of the correction before.
  corrections: [[NumberOdds; 6]; 4] = [[NumberOdds {}; 6]; 4],
}

type Model {
  modes: [[Odds; 4]; 16] = [[Odds {}; 4]; 16],
  has_swatches: [Odds; 4] = [Odds {}; 4],
  is_swatch: [Odds; 4] = [Odds {}; 4],
  pixels: List<PixelOdds> = List.filled(contexts, PixelOdds {}),

  // These have a spare item at each end, so pixel x is at x + 1.
  above: List<Trace>,
  line: List<Trace>,

  tiles: List<Tile>,
}
  where pixels.size == contexts
    and above.size == line.size
    and line.size >= 2
    and tiles.size == (line.size - 2).ceil_div(tile_side)

fn Model.new(width: picture.Side) -> Model {
  traces = List.filled(width + 2, Trace {})
  Model { above: traces, line: traces, tiles: List.filled(width.ceil_div(tile_side), Tile {}) }
}

// Codes one row of tiles.
fn Model.code_row<C: Coder>(
  edit self,
  edit coder: C,
  edit canvas: Picture,
  target: Target,
  row: Int,
) {
  require @line.size == canvas.width + 2, 0 <= row < tile_rows(canvas)
  claim coder.size() >= (old coder).size()
  claim @line.size == old @line.size
    and canvas.width == old canvas.width
    and canvas.height == old canvas.height

  top = row * tile_side
  @code_tiles(edit coder, canvas, target, top)
  if @tiles.all(tile => tile.mode is :keep) {
    @line.fill(Trace {})
    return
  }

  for y in top..min(top + tile_side, canvas.height) {
    swap(edit @above, edit @line)
    @code_line(edit coder, edit canvas.pixels, canvas.width, target, y)
  }
}

// Replaces the tiles of the row above by this row's.
fn Model.code_tiles<C: Coder>(edit self, edit coder: C, canvas: Picture, target: Target, top: Int) {
  var left = Tile {}
  for column, edit tile in @tiles {
    chosen = if C.is_writer {
      choose_tile(canvas, target, column * tile_side, top)
    } else {
      Tile {}
    }

    modes_around = 4 * Int(left.mode) + Int(tile.mode)
    mode = Mode.all[code_symbol(edit coder, edit @modes[modes_around], Int(chosen.mode))]
    swatches_around = 2 * Int(left.has_swatches) + Int(tile.has_swatches)
    has_swatches =
      mode is not :keep and coder.bit(edit @has_swatches[swatches_around], chosen.has_swatches)
    tile = Tile { mode, has_swatches }
    left = tile
  }
}

fn Model.code_line<C: Coder>(
  edit self,
  edit coder: C,
  edit canvas: [Pixel],
  width: Int,
  target: Target,
  y: Int,
) {
  require @line.size == width + 2, 0 <= y < picture.max_side, (y + 1) * width <= canvas.size
  claim @line.size == old @line.size

  for column in 0..@tiles.size {
    tile = @tiles[column]
    (start, end) = (column * tile_side, min((column + 1) * tile_side, width))
    if tile.mode is :keep {
      @line[start + 1..end + 1].fill(Trace {})
      continue
    }

    for x in start..end {
      at = y * width + x
      (left, up) = (@line[x], @above[x + 1])
      is_swatch = tile.has_swatches
        and coder.bit(
          edit @is_swatch[2 * Int(left.is_swatch) + Int(up.is_swatch)],
          C.is_writer and target.tolerance.swatches[at],
        )

      limit = if is_swatch { 0 } else { target.tolerance.limit }
      base = canvas[at]
      (guess, slope) = match tile.mode {
        :keep | :nudge => (base, 0)
        :follow => guess_from_changes(base, left.change, up.change, @above[x].change)
        :repaint => guess_from_neighbors(canvas, width, x, y)
      }

      effort_around = 2 * (Int(left.effort) + up.effort) + @above[x].effort + @above[x + 2].effort
      context = context_of(tile.mode, is_swatch, effort_around, slope, limit)
      wanted = if C.is_writer and target.covers(at) { target.pixels[at] } else { guess }

      (pixel, effort) =
        code_pixel(edit coder, edit @pixels[context], guess, wanted, limit, tile.mode is not :nudge)
      canvas[at] = pixel
      @line[x + 1] = Trace { change: change_between(base, pixel), effort, is_swatch }
    }
  }
}

inline fn context_of(mode: Mode, is_swatch: Bool, effort: Int, slope: Int, limit: u8) -> Int {
  step = 2 * Int(limit) + 1
  slope_level = Int(slope > 0) + Int(slope > 2 * step) + Int(slope > 8 * step)
  kind = 2 * (Int(mode) - 1) + Int(is_swatch)
  (kind * effort_levels + min(effort.bit_width(), effort_levels - 1)) * slope_levels + slope_level
}

// Green goes first. If `is_linked`, the guesses for red and blue then move as far as green's did.
inline fn code_pixel<C: Coder>(
  edit coder: C,
  edit odds: PixelOdds,
  guess: Pixel,
  wanted: Pixel,
  limit: u8,
  is_linked: Bool,
) -> (Pixel, u8) {
  if not coder.bit(edit odds.is_corrected, is_miss(guess, wanted, limit)) { return (guess, 0) }

  var pixel = guess, effort = 0, previous = 0
  for done, channel in [1, 0, 2, 3] {
    invariant 0 <= effort <= 511 * done

    if is_linked and channel is 0 | 2 {
      pixel[channel] = u8((Int(guess[channel]) + pixel[1] - guess[1]).clamp(0, 255))
    }

    history = if effort == 0 { 5 } else { previous.clamp(-2, 2) + 2 }
    needed = if not C.is_writer {
      0
    } else if channel == 3 {
      alpha_correction(pixel[channel], wanted[channel], limit)
    } else {
      correction(pixel[channel], wanted[channel], limit)
    }

    previous = code_number(edit coder, edit odds.corrections[channel][history], needed)
    pixel[channel] = corrected(pixel[channel], previous, limit)
    effort += previous.abs()
  }

  (pixel, u8(min(effort, 255)))
}

// Continues the slope between three neighbors, but stops at an edge. It's JPEG-LS's guess.
pub inline fn continued(left: Change, up: Change, corner: Change) -> Change {
  max(min(left, up), min(max(left, up), left + up - corner))
}

inline fn change_between(base: Pixel, pixel: Pixel) -> [Change; 4] {
  var change: [Change; 4] = [0; 4]
  for c in 0..4 { change[c] = i16(pixel[c]) - i16(base[c]) }
  change
}

// Each guess comes with how steep the neighbors' green is, which says how far to trust it.
inline fn guess_from_changes(
  base: Pixel,
  left: [Change; 4],
  up: [Change; 4],
  corner: [Change; 4],
) -> (Pixel, Int) {
  var guess = base
  for c in 0..4 {
    guess[c] = u8((i16(base[c]) + continued(left[c], up[c], corner[c])).clamp(0, 255))
  }

  (guess, (Int(left[1]) - corner[1]).abs() + (Int(up[1]) - corner[1]).abs())
}

inline fn guess_from_neighbors(pixels: [Pixel], width: Int, x: Int, y: Int) -> (Pixel, Int) {
  at = y * width + x
  if y == 0 { return (pixels[max(at - 1, 0)], 0) }
  if x == 0 { return (pixels[at - width], 0) }
  (left, up, corner) = (pixels[at - 1], pixels[at - width], pixels[at - width - 1])

  var guess = left
  for c in 0..4 { guess[c] = u8(continued(left[c], up[c], corner[c])) }
  (guess, (Int(left[1]) - corner[1]).abs() + (Int(up[1]) - corner[1]).abs())
}
