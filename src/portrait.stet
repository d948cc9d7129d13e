// Draws what a common part holds, so that a person can judge what was discovered.
import ./format/common { Layout }
import ./format/ramp { Color, Ramp }
import ./picture { Picture }

// Each material has a flat color of its own.
pub fn materials(layout: Layout) -> Picture {
  layout.paint(List.filled_by(layout.materials.size, material => Ramp {
    stops: [label_color(material)],
  }))
}

// Each material runs from black at its darkest shade to white at its lightest.
pub fn shading(layout: Layout) -> Picture {
  layout.paint(layout.materials.map(_ => Ramp { stops: [[0; 3], [255; 3]] }))
}

// Steps through a cube of 4 by 4 by 4 colors, so that consecutive materials are far apart.
fn label_color(material: Int) -> Color {
  index = (63 + 39 * material) % 64
  [u8(45 + 65 * (index / 16)), u8(45 + 65 * (index / 4 % 4)), u8(45 + 65 * (index % 4))]
}
