import random
import ../format/common { Cell, Tone }
import ../format/mixing { Mixing }
import ../format/ramp { Color, stop_count }

// Enough that no stop's move costs more than it gains.
const pixels_of_a_shade = 30

fn shifted(take ramp: Ramp, most: Int, edit rng: random.Rng) -> Ramp {
  for edit stop in ramp.stops {
    for edit level in stop { level = u8((level + rng.between(-most, most)).clamp(0, 255)) }
  }

  ramp
}

fn repainted(
  take ramps: List<Ramp>,
  original: Picture,
  layout: Layout,
  tolerance: Tolerance,
) -> Picture {
  tune(edit ramps, original, layout, layout.cells.map(_ => false), tolerance)
  layout.paint(ramps)
}

test "a ramp that's a little off comes to meet the limit and the swatches" (
  shades: ShadeCount,
  limit: u8,
  seed: u8,
) {
  set_time_limit(120s)
  var rng = random.new(seed)
  cells =
    List.filled_by(shades * pixels_of_a_shade, at => Cell { tone: Tone { shade: u8(at % shades) } })
  layout = Layout { width: shades, height: pixels_of_a_shade, materials: [shades], cells }
  real = shifted(Ramp { stops: List.filled(stop_count(shades), [u8(128); 3]) }, 140, edit rng)
  original = layout.paint([real])

  tolerance = Tolerance { limit: limit % 3, swatches: cells.map(cell => cell.tone.shade % 5 == 0) }
  painted = repainted([shifted(real, 2, edit rng)], original, layout, tolerance)
  expect tolerance.check(original, painted) is not none
}

test "a color that's only seen in mixes is tuned too" {
  (mix_only, plain) = (Tone { material: 1 }, Tone {})
  is_main = each(false, true)
  cells = List.filled(200, Cell {}) + List.filled_by(100, at => {
    share = u8(255 - at)
    if is_main {
      Cell { tone: mix_only, second: plain, share }
    } else {
      Cell { tone: plain, second: mix_only, share }
    }
  })

  layout = Layout { width: 300, height: 1, materials: [1, 1], cells, mixing: each(Mixing.all) }
  colors: [Color; 3] = [[90, 100, 110], [200, 60, 130], [205, 56, 131]]
  [base, real, off] = colors.map(color => Ramp { stops: [color] }) else panic("there are three")
  original = layout.paint([base, real])
  is_same = repainted([base, off], original, layout, Tolerance.without_swatches(0, 300)) == original
  expect is_same
}
