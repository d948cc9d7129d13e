// Works out the common part's layout, and every variant's ramps, from the pictures alone.
import random
import ../format/common { Cell, Layout }
import ../format/ramp { Ramp, ShadeCount }
import ../picture { Picture }
import ../tolerance { Tolerance }
import ./artwork { Artwork }
import ./assignment
import ./discovery { Discovery }
import ./edges { Mixer }
import ./fit { scattered }
import ./fitter { fit_to_layout, members_of }
import ./signature { Panel, Signature, lanes }

// `ramps` has a list for each variant, with a ramp for each material. `covered` marks the pixels
// that the overlay has to hold, which are the same in all the teachers.
pub data Learned { layout: Layout, ramps: List<List<Ramp>>, covered: List<Bool> }

// The layout suits the variants whose indexes are in `teachers`. If there are more than a signature
// holds, it's learned from an even spread of them, and the rest get ramps that are fitted to it.
// Its shades and mixes are as fine as `limit` needs, which may be below the tolerance's.
pub fn learn(
  pictures: [read Picture],
  teachers: [Int],
  tolerance: Tolerance,
  limit: u8,
) -> Learned {
  artwork = Artwork.of(pictures, teachers)
  var rng = random.new(1)
  chosen = scattered(teachers.size, lanes, edit rng).map(at => teachers[at])
  panel = panel_of(pictures, chosen)
  Discovery { materials, mixing } = discovery.discover(panel, artwork.is_same, limit)
  curves = materials.map(material => material.curve)
  var layout = Layout {
    width: pictures[0].width,
    height: pictures[0].height,
    materials: curves.map(curve => ShadeCount(curve.shades.size)),
    cells: assignment.assign(panel, Mixer { curves, mixing, limit }),
    mixing,
  }

  var ramps = List.filled(pictures.size, List<Ramp>())
  for material in materials { deal(material.stops, chosen, edit ramps) }

  var missed = List.filled(layout.cells.size, false)
  artwork.mark_misses(layout, pictures, ramps, chosen, tolerance, edit missed)

  others = List.filled_by(pictures.size, at => at).filter(variant => not chosen.has(variant))
  for batch in others.chunks(lanes) {
    for stops in fit_to_layout(panel_of(pictures, batch), layout, members_of(layout, missed)) {
      deal(stops, batch, edit ramps)
    }
  }

  artwork.mark_misses(layout, pictures, ramps, others, tolerance, edit missed)
  covered = artwork.cover(missed)

  // A hidden cell costs least if it's like those around it.
  for at, edit cell in layout.cells {
    if covered[at] { cell = Cell {} }
  }

  Learned { layout, ramps, covered }
}

// For pictures whose materials aren't worth sharing. The layout is black, so all that they share is
// the overlay.
pub fn artwork_only(pictures: [read Picture], teachers: [Int], tolerance: Tolerance) -> Learned {
  first = pictures[0]
  cells = List.filled(first.pixels.size, Cell {})
  layout = Layout { width: first.width, height: first.height, materials: [1], cells }
  ramps: List<List<Ramp>> = pictures.map(_ => [Ramp { stops: [[0; 3]] }])

  artwork = Artwork.of(pictures, teachers)
  var missed = List.filled(first.pixels.size, false)
  artwork.mark_misses(layout, pictures, ramps, teachers[..1], tolerance, edit missed)
  Learned { layout, ramps, covered: artwork.cover(missed) }
}

fn panel_of(pictures: [read Picture], variants: [Int]) -> Panel {
  from pictures

  first = pictures[0]
  Panel {
    width: first.width,
    height: first.height,
    variants: variants.map(at => pictures[at].pixels[..]),
  }
}

// Gives each of a panel's variants its lane of one material's stops.
fn deal(stops: [Signature], variants: [Int], edit ramps: [List<Ramp>]) {
  for lane, variant in variants {
    ramps[variant].push(Ramp { stops: stops.map(stop => stop.color(lane)) })
  }
}
