// Finds the pixels that are the same in every variant, and which of them the overlay has to hold.
import parallel
import ../format/common { Layout }
import ../format/patches { tile_side }
import ../format/ramp { Ramp }
import ../picture { Picture }
import ../tolerance { Tolerance, is_miss }

const band_size = 16_384

// Fewer grainy pictures than this agree at scattered pixels by chance. Such a pixel costs the
// overlay more than it costs to patch, unless it's missed by more than grain could explain.
const least_to_rule_out_chance = 4
const most_grain = 8

// Chance doesn't make this many agree in a row, across or down.
const sure_run = 8

// `is_same` marks each pixel at which all the teachers have exactly what `first` has.
pub data Artwork { first: read Picture, is_same: List<Bool>, teacher_count: Int }

pub fn Artwork.of(pictures: [read Picture], teachers: [Int]) -> Artwork {
  from pictures

  first = pictures[teachers[0]]
  var is_same = List.filled(first.pixels.size, true)
  is_same.parallel_chunks(band_size, (start, edit band) => {
    for variant in teachers[1..] {
      unmark_differences(first.pixels[start..], pictures[variant].pixels[start..], edit band)
    }
  })

  Artwork { first, is_same, teacher_count: teachers.size }
}

simd fn unmark_differences(a: [picture.Pixel], b: [picture.Pixel], edit marks: [Bool]) {
  require a.size >= marks.size, b.size >= marks.size

  for at, edit mark in marks { mark = mark and a[at].load_le32(0) == b[at].load_le32(0) }
}

// Marks each pixel of the artwork that one of these variants has, and would have to patch.
pub fn Artwork.mark_misses(
  self,
  layout: Layout,
  pictures: [read Picture],
  ramps: [List<Ramp>],
  variants: [Int],
  tolerance: Tolerance,
  edit missed: [Bool],
) {
  palettes = parallel.map(variants, variant => layout.palette(ramps[variant]))
  missed.parallel_chunks(band_size, (start, edit band) => {
    for offset, edit is_missed in band {
      at = start + offset
      if is_missed or not @is_same[at] { continue }
      (cell, wanted) = (layout.cells[at], @first.pixels[at])
      limit = Int(tolerance.limit_at(at)) + if @may_be_chance(at) { most_grain } else { 0 }
      for lane, palette in palettes {
        if is_miss(layout.pixel_of(cell, palette), wanted, limit)
            and pictures[variants[lane]].pixels[at] == wanted {
          is_missed = true
          break
        }
      }
    }
  })
}

inline fn Artwork.may_be_chance(self, at: Int) -> Bool {
  if @teacher_count >= least_to_rule_out_chance { return false }

  (width, height) = (@first.width, @first.height)
  not @is_in_run(at, 1, at % width, width) and not @is_in_run(at, width, at / width, height)
}

// The pixel is at `place` in a row or a column of `size`, whose pixels are `step` apart.
inline fn Artwork.is_in_run(self, at: Int, step: Int, place: Int, size: Int) -> Bool {
  var length = 0
  for other in max(place - sure_run + 1, 0)..min(place + sure_run, size) {
    length = if @is_same[at + (other - place) * step] { length + 1 } else { 0 }
    if length == sure_run { return true }
  }

  false
}

// Returns all of the artwork in each tile that has a miss. Scattered pixels would cost more, since
// each is guessed from its neighbors.
pub fn Artwork.cover(self, missed: [Bool]) -> List<Bool> {
  width = @first.width
  var covered = List.filled(missed.size, false)
  covered.parallel_chunks(tile_side * width, (start, edit band) => {
    var has_miss = List.filled(width.ceil_div(tile_side), false)
    for at in 0..band.size {
      if missed[start + at] { has_miss[at % width / tile_side] = true }
    }

    if not has_miss.has(true) { return }
    for at, edit mark in band {
      mark = @is_same[start + at] and has_miss[at % width / tile_side]
    }
  })

  covered
}
