// How the common part's cells are coded. Each is guessed from the four neighbors that come before
// it.
part of common

data Neighbors { left: Cell, up: Cell, corner: Cell, ahead: Cell }

// `at` is in column x. A neighbor that's outside the picture is replaced by one that's inside.
inline fn neighbors_of(cells: [Cell], width: Int, x: Int, at: Int) -> Neighbors {
  if at < width {
    left = if x == 0 { Cell {} } else { cells[at - 1] }
    return Neighbors { left, up: left, corner: left, ahead: left }
  }

  up = cells[at - width]
  Neighbors {
    left: if x == 0 { up } else { cells[at - 1] },
    up,
    corner: if x == 0 { up } else { cells[at - width - 1] },
    ahead: if x == width - 1 { up } else { cells[at - width + 1] },
  }
}

const roughness_levels = 8

type MaterialModel {
  shades: ShadeCount,
  last_shade: u8 = 0,

  // By how rough the shades around are, or last of all for a cell at the material's border.
  surprises: [NumberOdds; roughness_levels + 1] = [NumberOdds {}; roughness_levels + 1],
}

type CellModel {
  materials: List<MaterialModel>,
  is_like_left: [Odds; 16] = [Odds {}; 16],
  is_like_up: [Odds; 16] = [Odds {}; 16],
  material: [Odds; max_materials] = [Odds {}; max_materials],
  alphas: [NumberOdds; 2] = [NumberOdds {}; 2],
  is_mixed: [Odds; 32] = [Odds {}; 32],
  shares: [Odds; 256] = [Odds {}; 256],
  is_second_nearby: Odds = Odds {},
  second_surprises: [NumberOdds; 2] = [NumberOdds {}; 2],
}

// A Reader passes no cells. Memory grows only as cells are read, whatever the header says.
fn code_cells<C: Coder>(
  edit coder: C,
  width: Side,
  height: Side,
  materials: [ShadeCount],
  source: [Cell],
) -> List<Cell> {
  require materials.size >= 1
  claim if succeeds {
    result.size == width * height and every cell in result { cell.is_among(materials.size) }
  }

  var model = CellModel { materials: materials.map(shades => MaterialModel { shades }) }
  var cells = List<Cell>()
  for y in 0..height {
    invariant cells.size == y * width and model.materials.size == materials.size
    invariant every cell in cells { cell.is_among(materials.size) }

    if coder.is_overrun() { fail Refusal.damaged }
    cells.grow_by(width, Cell {})
    for x in 0..width {
      invariant cells.size == (y + 1) * width and model.materials.size == materials.size
      invariant every cell in cells { cell.is_among(materials.size) }

      at = y * width + x
      around = neighbors_of(cells, width, x, at)
      cell = if C.is_writer { source[at] } else { Cell {} }
      material = model.code_material(edit coder, around, cell.tone.material)
      shade = model.materials[material].code_shade(edit coder, around, material, cell.tone.shade)
      alpha = model.code_alpha(edit coder, around, cell.alpha)
      (share, second) = model.code_mix(edit coder, around, material, cell)
      cells[at] = Cell { tone: Tone { material, shade }, alpha, share, second }
    }
  }

  cells
}

inline fn CellModel.code_material<C: Coder>(
  edit self,
  edit coder: C,
  around: Neighbors,
  material: u8,
) -> u8 {
  (left, up) = (around.left.tone.material, around.up.tone.material)
  (corner, ahead) = (around.corner.tone.material, around.ahead.tone.material)
  shape = Int(left == up) + 2 * Int(left == corner) + 4 * Int(left == ahead) + 8 * Int(up == ahead)
  if coder.bit(edit @is_like_left[shape], material == left) { return left }

  other = if up != left { up } else { ahead }
  if other != left and coder.bit(edit @is_like_up[shape], material == other) { return other }
  @code_any_material(edit coder, material)
}

fn CellModel.code_any_material<C: Coder>(edit self, edit coder: C, material: u8) -> u8 {
  require material < max_materials

  named = code_symbol(edit coder, edit @material, material)
  if named >= @materials.size { fail Refusal.damaged }
  u8(named)
}

inline fn MaterialModel.code_shade<C: Coder>(
  edit self,
  edit coder: C,
  around: Neighbors,
  material: u8,
  shade: u8,
) -> u8 {
  (guess, context) = guess_shade(around, material, @last_shade)
  coded = guess + code_number(edit coder, edit @surprises[context], Int(shade) - guess)
  if coded < 0 or coded >= @shades { fail Refusal.damaged }
  @last_shade = u8(coded)
  @last_shade
}

// Only a neighbor of the same material says anything about the shade.
inline fn guess_shade(around: Neighbors, material: u8, last_shade: u8) -> (Int, Int) {
  (left, up, corner, ahead) =
    (around.left.tone, around.up.tone, around.corner.tone, around.ahead.tone)
  if [left, up, corner, ahead].all(tone => tone.material == material) {
    roughness = (Int(left.shade) - corner.shade).abs()
      + (Int(up.shade) - corner.shade).abs()
      + (Int(up.shade) - ahead.shade).abs()
    context = min(roughness.bit_width(), roughness_levels - 1)
    return (continued(left.shade, up.shade, corner.shade), context)
  }

  for tone in [left, up, ahead, corner] {
    if tone.material == material { return (tone.shade, roughness_levels) }
  }

  (last_shade, roughness_levels)
}

inline fn CellModel.code_alpha<C: Coder>(
  edit self,
  edit coder: C,
  around: Neighbors,
  alpha: u8,
) -> u8 {
  (left, up) = (around.left.alpha, around.up.alpha)
  guess = Int(continued(left, up, around.corner.alpha))
  is_flat = left == up and up == around.ahead.alpha
  coded = guess + code_number(edit coder, edit @alphas[Int(is_flat)], Int(alpha) - guess)
  u8.of(coded) else fail Refusal.damaged
}

// Returns the cell's share and second tone.
inline fn CellModel.code_mix<C: Coder>(
  edit self,
  edit coder: C,
  around: Neighbors,
  material: u8,
  cell: Cell,
) -> (u8, Tone) {
  neighbors = [around.left, around.up, around.ahead, around.corner]

  var context = Int(neighbors.any(neighbor => neighbor.tone.material != material))
  for done, neighbor in neighbors {
    invariant 0 <= context < 2 << done

    context = 2 * context + Int(neighbor.share > 0)
  }

  if not coder.bit(edit @is_mixed[context], cell.share > 0) { return (0, Tone {}) }

  share = u8(code_symbol(edit coder, edit @shares, cell.share))
  if share == 0 { fail Refusal.damaged }
  (share, @code_second(edit coder, other_tone(neighbors, material), cell.second))
}

fn CellModel.code_second<C: Coder>(edit self, edit coder: C, nearby: Tone?, second: Tone) -> Tone {
  require second.material < max_materials
    and if nearby is some(tone) { tone.material < @materials.size }

  (guess, is_nearby) = if nearby is some(tone)
      and coder.bit(edit @is_second_nearby, second.material == tone.material) {
    (tone, true)
  } else {
    material = @code_any_material(edit coder, second.material)
    (Tone { material, shade: @materials[material].last_shade }, false)
  }

  surprise = Int(second.shade) - guess.shade
  shade = code_number(edit coder, edit @second_surprises[Int(is_nearby)], surprise) + guess.shade
  if shade < 0 or shade >= @materials[guess.material].shades { fail Refusal.damaged }
  Tone { material: guess.material, shade: u8(shade) }
}

// Returns the first of the neighbors' tones that's of another material.
fn other_tone(neighbors: [Cell], material: u8) -> Tone? {
  claim if result is some(tone) {
    any neighbor in neighbors { tone == neighbor.tone or tone == neighbor.second }
  }

  for neighbor in neighbors {
    if neighbor.tone.material != material { return neighbor.tone }
    if neighbor.share > 0 and neighbor.second.material != material { return neighbor.second }
  }

  none
}
