// Fits ramps to a layout that's already settled, for a variant that it wasn't learned from.
import parallel
import ../format/common { Common, Layout, Tone }
import ../format/ramp { Ramp }
import ../picture { Picture, Pixel }
import ../tolerance { Tolerance }
import ./fit { Member, fit_stops, rounded, spread }
import ./signature { Panel, Signature }
import ./tuning

part unmixing

const members_in_a_ramp_fit = 4000

// With thousands of members at one shade, as a plain color has, a fit's sums lose too much to
// rounding, and its ramp can miss them all.
const most_of_a_shade = 64

// Fits ramps to a finished common part. It holds what's the same for every picture.
pub type Fitter { pub readonly shared: read Common, covered: List<Bool>, members: List<List<Int>> }

pub fn Fitter.of(shared: Common) -> Fitter {
  covered = shared.covered()
  Fitter { shared, members: members_of(shared.layout, covered), covered }
}

pub fn Fitter.ramps_for(self, original: Picture, tolerance: Tolerance) -> List<Ramp> {
  panel = Panel { width: original.width, height: original.height, variants: [original.pixels[..]] }
  layout = @shared.layout

  var ramps = fit_to_layout(panel, layout, @members)
    .map(stops => Ramp { stops: stops.map(stop => stop.color(0)) })
  if @members.any(pixels => pixels.is_empty()) {
    fit_mix_only(edit ramps, original, layout, @covered)
  }

  tuning.tune(edit ramps, original, layout, @covered, tolerance)
  ramps
}

// Returns the positions of the pixels that each material is fitted to. `skipped` marks artwork that
// no material paints.
pub fn members_of(layout: Layout, skipped: [Bool]) -> List<List<Int>> {
  var pixels = List.filled(layout.materials.size, List<Int>())
  for at, cell in layout.cells {
    if cell.share == 0 and not skipped[at] { pixels[cell.tone.material].push(at) }
  }

  parallel.map(pixels, own => {
    spread(own, members_in_a_ramp_fit, at => layout.cells[at].tone.shade, most_of_a_shade)
  })
}

// Returns the stops of each material.
pub fn fit_to_layout(panel: Panel, layout: Layout, pixels: [List<Int>]) -> List<List<Signature>> {
  parallel.filled_by(pixels.size, material => {
    shades = layout.materials[material]

    // With no pixel to itself, a material stays black, and any mix that has it is patched.
    if pixels[material].is_empty() { return List.filled(ramp.stop_count(shades), Signature {}) }
    members = pixels[material].map(at => {
      Member { shade: layout.cells[at].tone.shade, signature: panel.signature(at) }
    })

    fit_stops(members, shades).map(rounded)
  })
}
