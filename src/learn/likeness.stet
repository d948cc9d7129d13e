// Picks out the pictures that seem to show the same scene, before anything is learned from them.
// Colorways differ in color, but are rough and smooth in the same places.
import parallel
import random
import ../picture { Picture, error_between }

const probes = 4000

// A picture is left out if it's less like the rest than this share of what's typical.
const least_likeness = 0.6

// Returns the indexes of at least two of the pictures.
pub fn alike(pictures: [Picture]) -> List<Int> {
  require pictures.size >= 2

  var rng = random.new(1)
  positions =
    List.filled_by(min(probes, pictures[0].pixels.size), _ => rng.below(pictures[0].pixels.size))
  profiles = parallel.map(pictures, image => positions.map(at => roughness(image, at)))
  typical = List.filled_by(positions.size, probe => median(profiles.map(profile => profile[probe])))
  scores = profiles.map(profile => correlation(profile, typical))
  threshold = least_likeness * median(scores)

  everyone = List.filled_by(pictures.size, at => at)
  chosen = everyone.filter(at => scores[at] >= threshold)
  if chosen.size >= 2 { chosen } else { everyone }
}

// Grows with the logarithm of the change to the right and downward.
fn roughness(image: Picture, at: Int) -> F64 {
  change = [1, image.width].sum(step => {
    Int(error_between(image.pixels[at], image.pixels[min(at + step, image.pixels.size - 1)]))
  })

  F64(change.bit_width())
}

fn median(take values: List<F64>) -> F64 {
  values.sort_by(value => value)
  values[values.size / 2]
}

// Pearson's coefficient, or 0 if either series never changes.
fn correlation(a: [F64], b: [F64]) -> F64 {
  (mean_a, mean_b) = (a.sum() / F64(a.size), b.sum() / F64(b.size))

  var both = 0.0, spread_a = 0.0, spread_b = 0.0
  for at in 0..a.size {
    both += (a[at] - mean_a) * (b[at] - mean_b)
    spread_a += (a[at] - mean_a).powi(2)
    spread_b += (b[at] - mean_b).powi(2)
  }

  if spread_a * spread_b > 0.0 { both / (spread_a * spread_b).sqrt() } else { 0.0 }
}
