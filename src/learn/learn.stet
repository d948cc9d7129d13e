// Works out the common part's layout, and every variant's ramps, from the pictures alone.
//
// This folder and ../search.stet use these words for the variants:
// - A teacher is a variant that the common part is learned from. The others only get ramps for it.
// - A stray is a picture of something else, which shouldn't be a teacher. likeness.stet leaves out
//   the obvious ones. Afterward, the search takes any teacher that sharing doesn't halve for one.
// - The kin are the teachers that are left without those strays.
// - A voter is a variant that odd.stet compares, to find pixels at which just one of them differs.
//   The voters are the teachers, or all the variants if there are fewer than six teachers.
// - A stand-in is a voter's picture, with what the others have wherever it was that odd one.
// - A lesson is the picture that's learned from for a variant: its stand-in, or else its original.
//
// And these for the pixels:
// - Artwork is the pixels that are the same in every teacher's lesson, such as a logo or a
//   backdrop.
// - A covered pixel is artwork that the overlay holds, so no ramp has to paint it.
// - Hidden color is only ever what's under a clear pixel. ../hidden.stet deals with that
//   beforehand.
import random
import ../format/common { Cell, Layout }
import ../format/ramp { Ramp, ShadeCount }
import ../picture { Picture }
import ../tolerance { Tolerance }
import ./artwork { Artwork }
import ./assignment
import ./discovery { Discovery }
import ./edges { Mixer }
import ./fit { scattered }
import ./fitter { fit_to_layout, members_of }
import ./signature { Panel, Signature, lanes }

// `ramps` has a list for each variant, with a ramp for each material. `covered` marks the pixels
// that the overlay has to hold, which are the same in all the teachers.
pub data Learned { layout: Layout, ramps: List<List<Ramp>>, covered: List<Bool> }

// The layout suits the variants whose indexes are in `teachers`. If there are more than a signature
// holds, it's learned from an even spread of them, and the rest get ramps that are fitted to it.
//
// The shades and mixes are as fine as `layout_limit` needs, which may be below the tolerance's
// limit for a swatch's sake. The tolerance only decides which artwork the ramps miss.
pub fn learn(
  lessons: [read Picture],
  teachers: [Int],
  tolerance: Tolerance,
  layout_limit: u8,
) -> Learned {
  artwork = Artwork.of(lessons, teachers)
  var rng = random.new(1)
  chosen = scattered(teachers.size, lanes, edit rng).map(at => teachers[at])
  panel = panel_of(lessons, chosen)
  Discovery { materials, mixing } = discovery.discover(panel, artwork.is_same, layout_limit)
  curves = materials.map(material => material.curve)
  var layout = Layout {
    width: lessons[0].width,
    height: lessons[0].height,
    materials: curves.map(curve => ShadeCount(curve.shades.size)),
    cells: assignment.assign(panel, Mixer { curves, mixing, limit: layout_limit }),
    mixing,
  }

  var ramps = List.filled(lessons.size, List<Ramp>())
  for material in materials { deal(material.stops, chosen, edit ramps) }

  var missed = List.filled(layout.cells.size, false)
  artwork.mark_misses(layout, lessons, ramps, chosen, tolerance, edit missed)

  others = List.filled_by(lessons.size, at => at).filter(variant => not chosen.has(variant))
  for batch in others.chunks(lanes) {
    for stops in fit_to_layout(panel_of(lessons, batch), layout, members_of(layout, missed)) {
      deal(stops, batch, edit ramps)
    }
  }

  artwork.mark_misses(layout, lessons, ramps, others, tolerance, edit missed)
  covered = artwork.cover(missed)

  // A covered cell costs least if it's like those around it.
  for at, edit cell in layout.cells {
    if covered[at] { cell = Cell {} }
  }

  Learned { layout, ramps, covered }
}

// For pictures whose materials aren't worth sharing. The layout is black, so all that they share is
// the overlay.
pub fn artwork_only(lessons: [read Picture], teachers: [Int], tolerance: Tolerance) -> Learned {
  first = lessons[0]
  cells = List.filled(first.pixels.size, Cell {})
  layout = Layout { width: first.width, height: first.height, materials: [1], cells }
  ramps: List<List<Ramp>> = lessons.map(_ => [Ramp { stops: [[0; 3]] }])

  artwork = Artwork.of(lessons, teachers)
  var missed = List.filled(first.pixels.size, false)
  artwork.mark_misses(layout, lessons, ramps, teachers[..1], tolerance, edit missed)
  Learned { layout, ramps, covered: artwork.cover(missed) }
}

fn panel_of(pictures: [read Picture], variants: [Int]) -> Panel {
  from pictures

  first = pictures[0]
  Panel {
    width: first.width,
    height: first.height,
    variants: variants.map(at => pictures[at].pixels[..]),
  }
}

// Gives each of a panel's variants its lane of one material's stops.
fn deal(stops: [Signature], variants: [Int], edit ramps: [List<Ramp>]) {
  for lane, variant in variants {
    ramps[variant].push(Ramp { stops: stops.map(stop => stop.color(lane)) })
  }
}
