// Explains a pixel as a mix of two of the materials around it.
import ../format/common { Tone }
import ../format/mixing { Mixing }
import ./curve { Curve, descend }
import ./signature { Signature, dimensions, errors }

// About what a mix costs the common part, in half bits. It's also more than one print can cost.
pub const mix_cost = 56

// How many of the materials around a pixel are tried, in pairs.
const max_candidates = 4
const refinements = 3

// `cost` estimates the patches that are left, in half bits.
pub data Choice { tone: Tone, cost: Int }
pub data Mix { main: Tone, second: Tone, share: u8, cost: Int }

// The best-fitting tone of each material that's been seen around a pixel.
pub type Nearby { choices: List<Choice> = [] }

pub fn Nearby.new() -> Nearby { Nearby {} }

// `distance` is in pixels, and favors the nearer of two neighbors that fit about as well.
pub inline fn Nearby.add(edit self, choice: Choice, distance: Int) {
  ranked = Choice { ..choice, cost: choice.cost + 8 * distance }
  if edit @choices.first_where(known => known.tone.material == choice.tone.material)
      is some(known) {
    if ranked.cost < known.cost { known = ranked }
  } else {
    @choices.push(ranked)
  }
}

pub fn Nearby.has_two(self) -> Bool { @choices.size >= 2 }

pub data Mixer { curves: [Curve], mixing: Mixing, limit: u8 }

// Returns none if there aren't two materials to mix.
pub simd fn Mixer.best_mix(self, signature: Signature, take nearby: Nearby) -> Mix? {
  nearby.choices.sort_by(choice => choice.cost)
  candidates = nearby.choices.first_items(max_candidates)

  var best: Blend? = none, least = Int.max_value()
  for at, first in candidates {
    for second in candidates[at + 1..] {
      blend = @with_best_position(signature, Blend {
        from: first.tone,
        to: second.tone,
        position: @steps(),
      })

      distance = errors(signature, @colors_of(blend)).sum()
      if distance < least { (best, least) = (blend, distance) }
    }
  }

  blend = @refined(signature, try best)
  (main, second, share) = @parts_of(blend)
  cost = errors(signature, @colors_of(blend)).patch_costs(@limit).sum()
  Mix { main, second: if share == 0 { Tone {} } else { second }, share, cost }
}

// `position` runs from all of one tone, through the two halfway points, to all of the other.
data Blend { from: Tone, to: Tone, position: Int }

// The number of shares that are used. A looser limit needs fewer, which are cheaper to store.
fn Mixer.steps(self) -> Int { 255 / max(Int(@limit), 1) }

inline fn Mixer.parts_of(self, blend: Blend) -> (Tone, Tone, u8) {
  steps = @steps()
  if blend.position <= steps {
    return (blend.from, blend.to, u8(255 * blend.position / steps))
  }

  (blend.to, blend.from, u8(255 * (2 * steps + 1 - blend.position) / steps))
}

simd fn Mixer.colors_of(self, blend: Blend) -> Signature {
  (main, second, share) = @parts_of(blend)
  other = @curves[second.material].shades[second.shade].levels

  var levels = @curves[main.material].shades[main.shade].levels
  match @mixing {
    :levels => for k in 0..dimensions { levels[k] = Mixing.levels.mix(levels[k], other[k], share) }
    :light => for k in 0..dimensions { levels[k] = Mixing.light.mix(levels[k], other[k], share) }
  }

  Signature { levels }
}

// Sets one of a blend's three numbers, which `changed` fills in, to its best value.
inline fn Mixer.adjusted(
  self,
  signature: Signature,
  start: Int,
  last: Int,
  changed: fn(Int) -> Blend,
) -> Blend {
  changed(descend(start, last, value => errors(signature, @colors_of(changed(value))).sum()))
}

inline fn Mixer.with_best_position(self, signature: Signature, blend: Blend) -> Blend {
  @adjusted(signature, blend.position, 2 * @steps() + 1, position => Blend { ..blend, position })
}

// The shades came from neighbors, and the pixel's own may differ.
simd fn Mixer.refined(self, signature: Signature, start: Blend) -> Blend {
  var blend = start
  for _ in 0..refinements {
    if errors(signature, @colors_of(blend)).max() <= @limit { break }
    before = blend
    halfway = @adjusted(signature, before.from.shade, @last_shade(before.from), shade => {
      Blend { ..before, from: Tone { ..before.from, shade: u8(shade) } }
    })

    shaded = @adjusted(signature, before.to.shade, @last_shade(before.to), shade => {
      Blend { ..halfway, to: Tone { ..before.to, shade: u8(shade) } }
    })

    if shaded == before { break }
    blend = @with_best_position(signature, shaded)
  }

  blend
}

fn Mixer.last_shade(self, tone: Tone) -> Int { @curves[tone.material].shades.size - 1 }
