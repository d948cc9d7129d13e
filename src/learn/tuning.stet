// Moves the stops of one variant's ramps by a few levels, to where the fewest pixels need a patch.
//
// A fit is only close on average, and sees no mixed pixels. But a common part leaves out of its
// overlay whatever its own variants' ramps got right, sometimes with nothing to spare. A ramp
// that's off by one level there would pay again for a whole backdrop, or for all of a logo's edge.
import ../format/common { Layout }
import ../format/ramp { Ramp, ShadeCount, between, max_shades, place_of }
import ../picture { Picture, difference }
import ../tolerance { Tolerance }

// A move is an index, from 0 for `reach` levels down to `moves - 1` for `reach` levels up.
const reach = 8
const moves = 2 * reach + 1

// The second round judges each mix by what the first made of its other color.
const rounds = 2

// These are about in bits. A stop that moves costs one more for each level.
const miss_cost = 8
const moving_cost = 4

// For one tone, by channel and move, how many pixels would be within their limit.
type Hits = [[Int; moves]; 3]

// `covered` marks the pixels that the ramps don't paint.
pub fn tune(
  edit ramps: [Ramp],
  original: Picture,
  layout: Layout,
  covered: [Bool],
  tolerance: Tolerance,
) {
  census = Census.of(original, layout, covered, tolerance)
  for _ in 0..rounds {
    hits = count_hits(layout.palette(ramps), census, original, layout, tolerance)
    for material, shades in layout.materials {
      ramps[material] = tuned(ramps[material], shades, hits.chunk(material, max_shades))
    }
  }
}

// For one tone, by channel and level, how many of its unmixed pixels have that level.
type Tally = [[u32; 256]; 3]

// What every round needs of a picture. The tallies are by material and shade, and `mixed` has the
// positions of the pixels that are left.
data Census { loose: List<List<Tally>>, exact: List<List<Tally>>, mixed: List<Int> }

fn Census.of(original: Picture, layout: Layout, covered: [Bool], tolerance: Tolerance) -> Census {
  var loose = layout.materials.map(shades => List.filled(shades, [[u32(0); 256]; 3]))
  var exact = copy loose, mixed = List<Int>()
  for at, cell in layout.cells {
    if covered[at] { continue }
    if cell.share > 0 {
      mixed.push(at)
      continue
    }

    edit tallies = if tolerance.swatches[at] { exact } else { loose }
    edit tally = tallies[cell.tone.material][cell.tone.shade]
    for c in 0..3 { tally[c][original.pixels[at][c]] += 1 }
  }

  Census { loose, exact, mixed }
}

// Returns the hits of each tone, by its index.
fn count_hits(
  palette: [picture.Pixel],
  census: Census,
  original: Picture,
  layout: Layout,
  tolerance: Tolerance,
) -> List<Hits> {
  var hits = List.filled(palette.size, [[0; moves]; 3])
  for material, shades in layout.materials {
    for shade in 0..shades {
      tone = material * max_shades + shade
      for c in 0..3 {
        for move, edit count in hits[tone][c] {
          level = palette[tone][c] + move - reach
          count = count_near(census.loose[material][shade][c], level, tolerance.limit)
            + count_near(census.exact[material][shade][c], level, 0)
        }
      }
    }
  }

  for at in census.mixed {
    (cell, wanted, limit) = (layout.cells[at], original.pixels[at], tolerance.limit_at(at))
    (main, second) = (cell.tone.index(), cell.second.index())
    for c in 0..3 {
      (a, b) = (palette[main][c], palette[second][c])
      for move in 0..moves {
        with_main = layout.mixing.mix(moved(a, move), b, cell.share)
        with_second = layout.mixing.mix(a, moved(b, move), cell.share)
        hits[main][c][move] += Int(difference(with_main, wanted[c]) <= limit)
        hits[second][c][move] += Int(difference(with_second, wanted[c]) <= limit)
      }
    }
  }

  hits
}

// `level` may be past black or white.
inline fn count_near(counts: [u32], level: Int, limit: u8) -> Int {
  counts[(level - limit).clamp(0, 256)..(level + limit + 1).clamp(0, 256)].sum()
}

// A level stops at black and white.
inline fn moved(level: u8, move: Int) -> u8 { u8((Int(level) + move - reach).clamp(0, 255)) }

// The best gain that a ramp can have up to one move of a stop, and the move before that gives it.
data Step { gain: Int, previous: Int = reach }

// Finds each channel's best moves by Viterbi's algorithm, since a shade depends on just two stops.
fn tuned(fitted: Ramp, shades: ShadeCount, hits: [Hits]) -> Ramp {
  places = List.filled_by(shades, shade => (shade, place_of(shade, shades, fitted.stops.size)))

  var stops = copy fitted.stops
  for c in 0..3 {
    // A shade whose hits are the same for every move has no say.
    heard = places.filter(((shade, _)) => hits[shade][c] != [hits[shade][c][reach]; moves])

    var steps = List<[Step; moves]>()
    for stop, color in fitted.stops {
      // By this stop's move, and the move before.
      var gains = [[0; moves]; moves]
      for (shade, place) in heard {
        // Only the shades that are past the stop before, and not past this one, count here.
        if place.stop + Int(place.fraction > 0) != stop { continue }
        add_gains(edit gains, fitted.stops[place.stop][c], color[c], place.fraction, hits[shade][c])
      }

      var best = [Step { gain: 0 }; moves]
      before = steps.last() else best
      for move in 0..moves {
        var options = copy before
        for previous, edit option in options {
          option = Step { gain: option.gain + gains[move][previous] - cost_of(move), previous }
        }

        best[move] = options[best_of(options)]
      }

      steps.push(best)
    }

    var move = best_of(steps[stops.size - 1])
    for stop, edit color in reverse stops {
      color[c] = moved(color[c], move)
      move = steps[stop][move].previous
    }
  }

  Ramp { stops }
}

// Counts a shade that's `fraction` of the way from one stop to the next. At 0, both are one stop.
fn add_gains(
  edit gains: [[Int; moves]; moves],
  low: u8,
  high: u8,
  fraction: u8,
  hits: [Int; moves],
) {
  level = between(low, high, fraction)
  for move in 0..moves {
    for previous in 0..moves {
      start = moved(low, if fraction == 0 { move } else { previous })
      change = Int(between(start, moved(high, move), fraction)) - level
      gains[move][previous] += miss_cost * hits[change + reach]
    }
  }
}

fn cost_of(move: Int) -> Int {
  if move == reach { 0 } else { moving_cost + (move - reach).abs() }
}

fn best_of(steps: [Step]) -> Int {
  steps.find_max_by(step => step.gain) else panic("there's a step for each move")
}
