// Fits ramps to pixels whose shades are known, for all of a panel's variants at once.
//
// It's least squares, repeated with less and less weight on the pixels that fit badly. Each channel
// of each variant has its own weights, so a print in one variant doesn't bend any ramp.
import random
import ../format/ramp { ShadeCount, place_of, stop_count }
import ./signature { Signature, dimensions }

pub data Member { shade: Int, signature: Signature }

pub type Point = [F32; dimensions]

// The first rounds fit a straight line. With more stops, a print that covers about half of a
// material would win some of them and lose others, and the ramp would zigzag. `scale` is about the
// error beyond which a pixel stops counting, and `lean` breaks a tie between two such halves.
table Round | max_stops: Int | scale: F32 | lean: F32 {
  average   | 2              | 1000.0     | 0.0
  leaning   | 2              | 30.0       | 4.0
  line      | 2              | 20.0       | 2.0
  settled   | 2              | 15.0       | 0.0
  bent      | 5              | 15.0       | 0.0
  curved    | 33             | 10.0       | 0.0
  close     | 33             | 5.0        | 0.0
  final     | 33             | 4.0        | 0.0
}

// A faint pull between neighboring stops, which draws a straight line across shades with no pixels.
const stiffness: F32 = 0.002

// One stop's row of the normal equations, which involves only it and the stops on either side.
data Equation {
  own: Point = [0.0; dimensions],
  with_next: Point = [0.0; dimensions],
  total: Point = [0.0; dimensions],
}

// Returns the stops of a ramp with this many shades.
pub fn fit_stops(members: [Member], shades: ShadeCount) -> List<Point> {
  require members.size > 0

  var stops: List<Point> = [[0.0; dimensions]]
  for round in Round.all { stops = solve(equations_for(members, shades, stops, round)) }
  stops
}

simd fn equations_for(
  members: [Member],
  shades: ShadeCount,
  stops: [Point],
  round: Round,
) -> List<Equation> {
  var equations = List.filled(min(stop_count(shades), round.max_stops), Equation {})
  (squared_scale, lean) = (round.scale * round.scale, round.lean)
  for member in members {
    before = place_of(member.shade, shades, stops.size)
    share = F32(before.fraction) / 256.0
    (low, high) = (stops[before.stop], stops[before.next])

    var weights = [F32(0); dimensions], weighted = [F32(0); dimensions]
    for k in 0..dimensions {
      level = F32(member.signature.levels[k])
      error = level - lean - (low[k] + share * (high[k] - low[k]))
      closeness = squared_scale / (squared_scale + error * error)
      weights[k] = closeness * closeness
      weighted[k] = weights[k] * level
    }

    place = place_of(member.shade, shades, equations.size)
    far = F32(place.fraction) / 256.0
    near = 1.0 - far
    edit first = equations[place.stop]
    for k in 0..dimensions {
      first.own[k] += weights[k] * (near * near)
      first.with_next[k] += weights[k] * (near * far)
      first.total[k] += weighted[k] * near
    }

    edit second = equations[place.next]
    for k in 0..dimensions {
      second.own[k] += weights[k] * (far * far)
      second.total[k] += weighted[k] * far
    }
  }

  equations
}

// Thomas's algorithm: eliminate forward, and then substitute backward.
simd fn solve(take equations: List<Equation>) -> List<Point> {
  last = equations.size - 1
  for at in 0..last {
    var row = equations[at]
    edit next = equations[at + 1]
    for k in 0..dimensions {
      row.own[k] += stiffness
      row.with_next[k] -= stiffness
      factor = row.with_next[k] / row.own[k]
      next.own[k] += stiffness - factor * row.with_next[k]
      next.total[k] -= factor * row.total[k]
    }

    equations[at] = row
  }

  var stops = List.filled(equations.size, [F32(0); dimensions]), after = [F32(0); dimensions]
  for at, row in reverse equations {
    for k in 0..dimensions {
      // The clamp keeps a stop to a byte's range. It also stands in where rounding left no answer.
      level = (row.total[k] - row.with_next[k] * after[k]) / row.own[k]
      after[k] = if level > 0.0 { min(level, 255.0) } else { 0.0 }
    }

    stops[at] = after
  }

  stops
}

pub fn rounded(point: Point) -> Signature {
  var signature = Signature {}
  for k in 0..dimensions {
    signature.levels[k] = u8((point[k] + 0.5).to_int_clamped(0, 255))
  }

  signature
}

// Returns up to `budget` positions below `size`, one from each of that many equal stretches. A
// fixed step would miss whatever repeats in time with it, such as a seam or a catalog's options.
pub fn scattered(size: Int, budget: Int, edit rng: random.Rng) -> List<Int> {
  count = min(size, budget)
  List.filled_by(count, n => rng.between(n * size / count, (n + 1) * size / count - 1))
}

// Returns about `budget` of the items.
// Half of it is shared equally among the shades, so that rare ones are heard, and half by their
// counts.
pub fn spread<T: Copy>(
  items: [T],
  budget: Int,
  shade_of: fn(T) -> Int,
  most_of_a_shade: Int? = none,
) -> List<T> {
  var counts = [0; ramp.max_shades], seen = [0; ramp.max_shades]
  for item in items { counts[shade_of(item)] += 1 }
  equal_part = max(budget / 2 / max(counts.count(count => count > 0), 1), 2)
  items.filter(item => {
    shade = shade_of(item)
    share = equal_part + budget / 2 * counts[shade] / items.size
    quota = min(share, most_of_a_shade else share)
    seen[shade] += 1
    seen[shade] * quota % counts[shade] < quota
  })
}
