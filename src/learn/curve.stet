// A material as the learner sees it: a table of its signature at each shade.
import ../format/ramp { ShadeCount, between, max_shades, place_of }
import ./fit { Member, Point, fit_stops, rounded }
import ./signature { Signature, dimensions, errors, lanes }

// `first_guesses` gives a shade for each quarter of a brightness, to start a search from.
pub type Curve { pub readonly shades: List<Signature>, first_guesses: List<u8> }

fn Curve.of(take shades: List<Signature>) -> Curve {
  var first_guesses = List<u8>()
  for at in 1..shades.size {
    halfway = (shades[at - 1].brightness() + shades[at].brightness()) / 2
    first_guesses.grow_to(halfway / 4, u8(at - 1))
  }

  first_guesses.grow_to(dimensions * 255 / 4 + 1, u8(shades.size - 1))
  Curve { shades, first_guesses }
}

// Has exactly the colors that a decoder gets from these stops.
pub fn Curve.from_stops(stops: [Signature], count: ShadeCount) -> Curve {
  Curve.of(List.filled_by(count, shade => {
    place = place_of(shade, count, stops.size)
    var signature = stops[place.stop]
    for k, edit level in signature.levels {
      level = between(level, stops[place.next].levels[k], place.fraction)
    }

    signature
  }))
}

// How a curve is laid out, in levels of whichever channel changes most: how far apart its shades
// are, and how far it's continued past the darkest and lightest pixels that were seen.
pub data Spacing { step: F32, margin: F32 }

pub fn Curve.fitted(members: [Member], spacing: Spacing) -> Curve {
  darkest = members.map(member => member.shade).min() else panic("a curve needs members")
  lightest = members.map(member => member.shade).max() else panic("a curve needs members")
  shifted = members.map(member => Member { ..member, shade: member.shade - darkest })
  stops = dark_to_light(fit_stops(shifted, lightest - darkest + 1))
  dark_end = continuation(stops.reversed(), spacing.margin, -1.0)
  light_end = continuation(stops, spacing.margin, 1.0)
  Curve.of(evenly_spaced(dark_end.reversed() + stops + light_end, spacing.step))
}

// A channel that falls by no more than this along a curve is taken to be noise.
const most_noise: F32 = 4

// Lets no variant get darker as the light rises. Otherwise a growing curve could follow the mixed
// pixels at its material's edge, and carry on into the next material. One channel may still fall
// while the color gets lighter, as blue does from navy to gold.
fn dark_to_light(take stops: List<Point>) -> List<Point> {
  middle = stops.size / 2
  for k in 0..dimensions {
    may_fall = largest_fall(stops, k) > most_noise
    for at in middle + 1..stops.size {
      if may_fall and is_as_light(stops[at], stops[at - 1], k % lanes) { continue }
      stops[at][k] = max(stops[at][k], stops[at - 1][k])
    }

    for at in reverse 0..middle {
      if may_fall and is_as_light(stops[at + 1], stops[at], k % lanes) { continue }
      stops[at][k] = min(stops[at][k], stops[at + 1][k])
    }
  }

  stops
}

fn largest_fall(stops: [Point], k: Int) -> F32 {
  var peak: F32 = 0, fall: F32 = 0
  for stop in stops {
    peak = max(peak, stop[k])
    fall = max(fall, peak - stop[k])
  }

  fall
}

// Compares one variant's colors by BT.601's luma.
fn is_as_light(point: Point, other: Point, lane: Int) -> Bool {
  (red, green, blue) = (lane, lanes + lane, 2 * lanes + lane)
  0.299 * (point[red] - other[red])
      + 0.587 * (point[green] - other[green])
      + 0.114 * (point[blue] - other[blue])
    >= 0.0
}

// Carries a line on past its last point. If it's too short to have a direction, it goes the way
// that plain shading would, toward black if `sign` is negative, and otherwise away from it.
fn continuation(points: [Point], margin: F32, sign: F32) -> List<Point> {
  end = points[points.size - 1]
  black = [F32(0); dimensions]
  (origin, reach) = if points.last_where(point => gap(point, end) >= 12.0) is some(earlier) {
    (earlier, margin / gap(earlier, end))
  } else {
    (black, sign * margin / max(gap(black, end), 1.0))
  }

  // There are several points, since the line bends where a channel reaches black or white.
  List.filled_by(4, part => along(origin, end, 1.0 + reach * F32(part + 1) / 4.0))
}

fn gap(a: Point, b: Point) -> F32 {
  var largest: F32 = 0
  for k in 0..dimensions { largest = max(largest, (a[k] - b[k]).abs()) }
  largest
}

fn along(from: Point, to: Point, share: F32) -> Point {
  var point = from
  for k in 0..dimensions {
    point[k] = (from[k] + (to[k] - from[k]) * share).clamp(0.0, 255.0)
  }

  point
}

fn evenly_spaced(points: [Point], step: F32) -> List<Signature> {
  gaps = List.filled_by(points.size - 1, at => gap(points[at], points[at + 1]))
  length = gaps.sum()
  steps = (length / step).ceil().to_int_clamped(0, max_shades - 1)

  var at = 0, passed: F32 = 0
  List.filled_by(steps + 1, shade => {
    position = length * F32(shade) / F32(max(steps, 1))
    while at + 1 < gaps.size and passed + gaps[at] < position {
      passed += gaps[at]
      at += 1
    }

    share = if gaps[at] > 0.0 { (position - passed) / gaps[at] } else { 0.0 }
    rounded(along(points[at], points[at + 1], share))
  })
}

// Returns the shade whose errors add up to the least. Like a median, that ignores a few prints.
pub inline fn Curve.nearest(self, signature: Signature) -> Int {
  start = Int(@first_guesses[signature.brightness() / 4])
  descend(start, @shades.size - 1, shade => errors(signature, @shades[shade]).sum())
}

// Returns the shade that leaves the least to patch, which is at or beside the nearest, and that
// cost.
pub inline fn Curve.cheapest(self, signature: Signature, limit: u8) -> (Int, Int) {
  nearest = @nearest(signature)

  var best = (nearest, Int.max_value())
  for shade in [nearest, max(nearest - 1, 0), min(nearest + 1, @shades.size - 1)] {
    cost = errors(signature, @shades[shade]).patch_costs(limit).sum()
    if cost < best.1 { best = (shade, cost) }
    if cost == 0 { break }
  }

  best
}

// Walks downhill from `start`, within 0..=last, with strides that grow while they keep working.
pub inline fn descend(start: Int, last: Int, height: fn(Int) -> Int) -> Int {
  var best = start, lowest = height(start), stride = 1, blocked_sides = 0
  while blocked_sides < 2 {
    next = best + stride
    found = if 0 <= next <= last { height(next) } else { lowest }
    if found < lowest {
      (best, lowest, stride, blocked_sides) = (next, found, 2 * stride, 0)
    } else if stride.abs() > 1 {
      stride = stride.sign()
    } else {
      (stride, blocked_sides) = (-stride, blocked_sides + 1)
    }
  }

  best
}
