import ./tolerance { Tolerance }

// Returns what becomes of a picture of one pixel.
fn taken(pixel: Pixel, is_swatch: Bool, drops_hidden: Bool) -> Pixel {
  tolerance = Tolerance { limit: 3, swatches: [is_swatch] }
  chosen = Settings { width: 1, height: 1, tolerance, drops_hidden }
  drop_if_chosen([Picture.filled(1, 1, pixel)], chosen)[0].pixels[0]
}

test taken {
  [200, 30, 40, 0], false, true  => [0, 0, 0, 0]
  [200, 30, 40, 1], false, true  => [200, 30, 40, 1]
  [0, 0, 0, 255], false, true    => [0, 0, 0, 255]
  [200, 30, 40, 0], true, true   => [200, 30, 40, 0]
  [200, 30, 40, 0], false, false => [200, 30, 40, 0]
}
