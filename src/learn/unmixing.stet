// A material can have no pixel to itself, as when the overlay hides a logo's plain color and leaves
// its soft edge. Its ramp then has to be worked back from the mixes that it's in.
import ../format/common { Layout, Tone }
import ../format/ramp { Ramp }
import ../picture { Picture, Pixel }
import ./fit { Member, fit_stops, rounded, spread }
import ./signature { Signature }

// Replaces the ramps of such materials. `covered` marks the pixels that the ramps don't paint.
pub fn fit_hidden(
  edit ramps: [Ramp],
  original: Picture,
  layout: Layout,
  covered: [Bool],
  budget: Int,
  most_of_a_shade: Int,
) {
  var is_seen = List.filled(ramps.size, false)
  for at, cell in layout.cells {
    if cell.share == 0 and not covered[at] { is_seen[cell.tone.material] = true }
  }

  // Each of these mixes has one hidden tone, and one whose color is known.
  var mixes = List.filled(ramps.size, List<(Int, Tone)>())
  for at, cell in layout.cells {
    if cell.share == 0 or is_seen[cell.tone.material] == is_seen[cell.second.material] { continue }
    hidden = if is_seen[cell.tone.material] { cell.second } else { cell.tone }
    mixes[hidden.material].push((at, hidden))
  }

  palette = layout.palette(ramps)
  for material, own in mixes {
    if own.is_empty() { continue }
    members = spread(own, budget, mix => mix.1.shade, most_of_a_shade).map(((at, hidden)) => {
      var signature = Signature {}
      signature.set(0, unmixed(layout, palette, at, hidden, original.pixels[at]))
      Member { shade: hidden.shade, signature }
    })

    stops = fit_stops(members, layout.materials[material])
    ramps[material] = Ramp { stops: stops.map(stop => rounded(stop).color(0)) }
  }
}

// Returns the color that the hidden tone of the cell at this position needs, to give `wanted`.
fn unmixed(layout: Layout, palette: [Pixel], at: Int, hidden: Tone, wanted: Pixel) -> Pixel {
  cell = layout.cells[at]

  var color = wanted
  for c in 0..3 {
    // Many levels can give the same mix, so this takes the middle of those that do.
    ends = [0, 1].map(past => {
      255.partition_point(level => {
        mixed = if hidden == cell.tone {
          layout.mixing.mix(u8(level), palette[cell.second.index()][c], cell.share)
        } else {
          layout.mixing.mix(palette[cell.tone.index()][c], u8(level), cell.share)
        }

        Int(mixed) < Int(wanted[c]) + past
      })
    })

    color[c] = u8(ends.sum() / 2)
  }

  color
}
