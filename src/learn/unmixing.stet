// A mix-only material has no pixel to itself, as when the overlay covers a logo's plain color and
// leaves its soft edge. Its ramp then has to be worked back from the mixes that it's in.
part of fitter

// Replaces the ramps of such materials. `covered` marks the pixels that the ramps don't paint.
fn fit_mix_only(edit ramps: [Ramp], original: Picture, layout: Layout, covered: [Bool]) {
  var is_seen = List.filled(ramps.size, false)
  for at, cell in layout.cells {
    if cell.share == 0 and not covered[at] { is_seen[cell.tone.material] = true }
  }

  // Each of these mixes has one tone of a mix-only material, and one whose color is known.
  var mixes = List.filled(ramps.size, List<(Int, Tone)>())
  for at, cell in layout.cells {
    if cell.share == 0 or is_seen[cell.tone.material] == is_seen[cell.second.material] { continue }
    unknown = if is_seen[cell.tone.material] { cell.second } else { cell.tone }
    mixes[unknown.material].push((at, unknown))
  }

  palette = layout.palette(ramps)
  for material, own in mixes {
    if own.is_empty() { continue }
    members = spread(own, members_in_a_ramp_fit, mix => mix.1.shade, most_of_a_shade)
      .map(((at, unknown)) => {
        var signature = Signature {}
        signature.set(0, unmixed(layout, palette, at, unknown, original.pixels[at]))
        Member { shade: unknown.shade, signature }
      })

    stops = fit_stops(members, layout.materials[material])
    ramps[material] = Ramp { stops: stops.map(stop => rounded(stop).color(0)) }
  }
}

// Returns the color that the `unknown` tone of the cell at this position needs, to give `wanted`.
fn unmixed(layout: Layout, palette: [Pixel], at: Int, unknown: Tone, wanted: Pixel) -> Pixel {
  cell = layout.cells[at]

  var color = wanted
  for c in 0..3 {
    // Many levels can give the same mix, so this takes the middle of those that do.
    ends = [0, 1].map(past => {
      255.partition_point(level => {
        mixed = if unknown == cell.tone {
          layout.mixing.mix(u8(level), palette[cell.second.index()][c], cell.share)
        } else {
          layout.mixing.mix(palette[cell.tone.index()][c], u8(level), cell.share)
        }

        Int(mixed) < Int(wanted[c]) + past
      })
    })

    color[c] = u8(ends.sum() / 2)
  }

  color
}
