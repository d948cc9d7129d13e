// Gives every pixel the material and shade that leave its variants the least to patch.
import ../format/common { Cell, Tone }
import ./curve { Curve }
import ./signature { Panel, Signature, errors }

const band_height = 16

// What it costs the common part to leave a neighbor's material, in half bits.
const border_cost = 12

// `cost` estimates the patches that the tone leaves, in half bits.
pub data Choice { tone: Tone, cost: Int }

pub fn assign(panel: Panel, curves: [Curve], limit: u8) -> List<Cell> {
  var cells = List.filled(panel.width * panel.height, Cell {})
  cells.parallel_chunks(band_height * panel.width, (start, edit band) => {
    assign_tones(panel, curves, limit, start, edit band)
    assign_alphas(panel, start, edit band)
  })

  cells
}

simd fn assign_tones(panel: Panel, curves: [Curve], limit: u8, start: Int, edit band: [Cell]) {
  width = panel.width

  var signatures = List.filled(width, Signature {})
  for row in 0..band.size by width {
    panel.read_signatures(start + row, edit signatures)
    for x, signature in signatures {
      at = row + x
      left = band[max(at - 1, 0)].tone
      up = if row == 0 { left } else { band[at - width].tone }
      band[at].tone = if x > 0 and signature == signatures[x - 1] {
        left
      } else {
        best_tone(curves, signature, limit, left.material, up.material).tone
      }
    }
  }
}

// Most pixels are explained by the material on their left, and need no search.
inline fn best_tone(curves: [Curve], signature: Signature, limit: u8, left: u8, up: u8) -> Choice {
  var best = best_shade(curves, left, signature, limit), lowest = best.cost
  for material in 0..curves.size {
    if lowest == 0 { break }
    if material == left { continue }
    choice = best_shade(curves, u8(material), signature, limit)
    cost = choice.cost + if material == up { 0 } else { border_cost }
    if cost < lowest { (best, lowest) = (choice, cost) }
  }

  best
}

pub inline fn best_shade(curves: [Curve], material: u8, signature: Signature, limit: u8) -> Choice {
  curve = curves[material]
  shade = curve.nearest(signature)
  cost = errors(signature, curve.shades[shade]).patch_costs(limit).sum()
  Choice { tone: Tone { material, shade: u8(shade) }, cost }
}

// A cell takes the median of its variants' alphas, which are nearly always the same.
simd fn assign_alphas(panel: Panel, start: Int, edit band: [Cell]) {
  first = panel.variants[0][start..start + band.size]

  var differences = List.filled(band.size, u32(0))
  for pixels in panel.variants[1..] {
    for at, pixel in pixels[start..start + band.size] {
      differences[at] |= pixel.load_le32(0) ^ first[at].load_le32(0)
    }
  }

  for at, edit cell in band {
    cell.alpha = if differences[at] >> 24 == 0 {
      first[at][3]
    } else {
      panel.variants.map(pixels => pixels[start + at][3]).sorted()[panel.variants.size / 2]
    }
  }
}
