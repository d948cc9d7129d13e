// Gives every pixel the material and shade that leave its variants the least to patch.
import ../format/common { Cell, Tone }
import ./curve { Curve }
import ./edges { Choice, Mix, Mixer, Nearby, mix_cost }
import ./signature { Panel, Signature, errors }

const band_height = 16

// What it costs the common part to leave a neighbor's material, in half bits.
const border_cost = 12

// A pixel is mixed from materials that are at most this many pixels away.
const mix_radius = 2

// A Choice in four bytes, since there's one for each pixel.
data Fit { tone: Tone = Tone {}, cost: u16 = 0 }

pub fn assign(panel: Panel, mixer: Mixer) -> List<Cell> {
  var fits = List.filled(panel.width * panel.height, Fit {})
  fits.parallel_chunks(band_height * panel.width, (start, edit band) => {
    assign_tones(panel, mixer.curves, mixer.limit, start, edit band)
  })

  var cells = List.filled(fits.size, Cell {})
  cells.parallel_chunks(band_height * panel.width, (start, edit band) => {
    for at, edit cell in band { cell = cell_at(panel, mixer, fits, start + at) }
    assign_alphas(panel, start, edit band)
  })

  cells
}

simd fn assign_tones(panel: Panel, curves: [Curve], limit: u8, start: Int, edit band: [Fit]) {
  width = panel.width

  var signatures = List.filled(width, Signature {})
  for row in 0..band.size by width {
    panel.read_signatures(start + row, edit signatures)
    for x, signature in signatures {
      at = row + x
      if x > 0 and signature == signatures[x - 1] {
        band[at] = band[at - 1]
        continue
      }

      left = band[max(at - 1, 0)].tone
      up = if row == 0 { left } else { band[at - width].tone }
      choice = best_tone(curves, signature, limit, left.material, up.material)
      band[at] = Fit { tone: choice.tone, cost: u16(choice.cost) }
    }
  }
}

// Tries a mix where one tone leaves a lot to patch.
inline fn cell_at(panel: Panel, mixer: Mixer, fits: [Fit], at: Int) -> Cell {
  fit = fits[at]
  if fit.cost > mix_cost
      and mix_at(panel, mixer, fits, at) is some(mix)
      and mix.cost + mix_cost < fit.cost {
    return Cell { tone: mix.main, share: mix.share, second: mix.second }
  }

  Cell { tone: fit.tone }
}

fn mix_at(panel: Panel, mixer: Mixer, fits: [Fit], at: Int) -> Mix? {
  (x, y) = (at % panel.width, at / panel.width)

  var nearby = Nearby()
  for row in max(y - mix_radius, 0)..min(y + mix_radius + 1, panel.height) {
    for column in max(x - mix_radius, 0)..min(x + mix_radius + 1, panel.width) {
      fit = fits[row * panel.width + column]
      nearby.add(Choice { tone: fit.tone, cost: fit.cost }, (row - y).abs() + (column - x).abs())
    }
  }

  if nearby.has_two() { mixer.best_mix(panel.signature(at), nearby) } else { none }
}

// Most pixels are explained by the material on their left, and need no search.
pub inline fn best_tone(
  curves: [Curve],
  signature: Signature,
  limit: u8,
  left: u8,
  up: u8,
) -> Choice {
  var best = best_shade(curves, left, signature, limit), lowest = best.cost
  for material in 0..curves.size {
    if lowest == 0 { break }
    if material == left { continue }
    choice = best_shade(curves, u8(material), signature, limit)
    cost = choice.cost + if material == up { 0 } else { border_cost }
    if cost < lowest { (best, lowest) = (choice, cost) }
  }

  best
}

inline fn best_shade(curves: [Curve], material: u8, signature: Signature, limit: u8) -> Choice {
  (shade, cost) = curves[material].cheapest(signature, limit)
  Choice { tone: Tone { material, shade: u8(shade) }, cost }
}

// A cell takes the median of its variants' alphas, which are nearly always the same.
simd fn assign_alphas(panel: Panel, start: Int, edit band: [Cell]) {
  first = panel.variants[0][start..start + band.size]

  var differences = List.filled(band.size, u32(0))
  for pixels in panel.variants[1..] {
    for at, pixel in pixels[start..start + band.size] {
      differences[at] |= pixel.load_le32(0) ^ first[at].load_le32(0)
    }
  }

  for at, edit cell in band {
    cell.alpha = if differences[at] >> 24 == 0 {
      first[at][3]
    } else {
      panel.variants.map(pixels => pixels[start + at][3]).sorted()[panel.variants.size / 2]
    }
  }
}
