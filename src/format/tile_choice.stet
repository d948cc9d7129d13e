// The writer's choice of a mode for each tile. Any mode but `keep` can meet any tolerance, so a
// poor estimate here only costs bytes.
part of patches

fn choose_tile(base: Picture, target: Target, left: Int, top: Int) -> Tile {
  (right, bottom) = (min(left + tile_side, base.width), min(top + tile_side, base.height))

  var has_swatches = false, is_covered = false, misses = 0
  for y in top..bottom {
    (start, end) = (y * base.width + left, y * base.width + right)
    has_swatches = has_swatches
      or (target.tolerance.limit > 0 and target.tolerance.swatches[start..end].has(true))
    is_covered = is_covered or target.covers_any(start, end)
    if target.has_base { misses += count_misses(base.pixels, target, start, end) }
  }

  if not is_covered { return Tile {} }
  if not target.has_base { return Tile { mode: :repaint, has_swatches } }
  if misses == 0 { return Tile {} }
  if misses <= tile_side { return Tile { mode: :nudge, has_swatches } }
  Tile { mode: cheapest_mode(base, target, left, top, right, bottom), has_swatches }
}

inline fn Target.covers_any(self, start: Int, end: Int) -> Bool {
  for at in start..end {
    if @covers(at) { return true }
  }

  false
}

inline fn count_misses(base: [Pixel], target: Target, start: Int, end: Int) -> Int {
  var misses = 0
  for at in start..end {
    misses += Int(is_miss(base[at], target.pixels[at], target.tolerance.limit_at(at)))
  }

  misses
}

// The neighbors that a reader sees are off by up to the limit, while the originals that stand in
// for them here aren't. So those modes are charged as if each guess were that much worse.
fn cheapest_mode(
  base: Picture,
  target: Target,
  left: Int,
  top: Int,
  right: Int,
  bottom: Int,
) -> Mode {
  width = base.width

  var nudge = 0, follow = 0, repaint = 0

  // The first line is left out, because the base above it has been patched already.
  for y in top + 1..bottom {
    for x in max(left, 1)..right {
      at = y * width + x
      wanted = target.pixels[at]
      step = 2 * Int(target.tolerance.limit_at(at)) + 1
      (followed, _) = guess_from_changes(
        base.pixels[at],
        change_between(base.pixels[at - 1], target.pixels[at - 1]),
        change_between(base.pixels[at - width], target.pixels[at - width]),
        change_between(base.pixels[at - width - 1], target.pixels[at - width - 1]),
      )

      (painted, _) = guess_from_neighbors(target.pixels, width, x, y)
      nudge += rough_cost(error_between(base.pixels[at], wanted), step)
      nudge += Int(loses_opacity(base.pixels[at], wanted))
      follow += rough_cost(Int(error_between(followed, wanted)) + step / 4, step)
      repaint += rough_cost(Int(error_between(painted, wanted)) + step / 4, step)
    }
  }

  if nudge <= min(follow, repaint) {
    :nudge
  } else if follow <= repaint {
    :follow
  } else {
    :repaint
  }
}

// Grows with the logarithm of the correction.
inline fn rough_cost(error: Int, step: Int) -> Int {
  if 2 * error < step { 0 } else { 1 + (2 * error).bit_width() - step.bit_width() }
}
