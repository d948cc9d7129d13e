import ./format/common { Cell, Tone, max_materials }

test "every material has its own color" {
  expect Set.of(List.filled_by(max_materials, label_color)).size == max_materials
}

test "materials ignore the shade, and shading ignores the material" {
  cells = [(0, 0), (0, 2), (1, 0)].map(((material, shade)) => Cell {
    tone: Tone { material: u8(material), shade: u8(shade) },
  })

  layout = Layout { width: 3, height: 1, materials: [3, 9], cells }
  regions = materials(layout).pixels
  expect regions[0] == regions[1] and regions[0] != regions[2]
  expect shading(layout).pixels.map(pixel => pixel[0]) == [0, 255, 0]
}
