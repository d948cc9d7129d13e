// Gives a material its final shades and stops.
part of discovery

const members_in_last_fit = 3000
const samples_to_judge_spacing = 2000

// How far apart shades may be, as a share of the limit. Coarse shades make the common part smaller,
// but leave less of the limit for noise. Each row halves the step, which costs about a bit a pixel.
table Fineness | step: F32 | shading_cost: Int {
  coarse       | 1.2       | 0
  medium       | 0.6       | 2
  fine         | 0.3       | 4
}

// Below this, neighboring shades would mostly have the same colors.
const least_step: F32 = 0.7

simd fn Search.finish(self, material: Int, limit: u8) -> Material {
  var won = List<Match>()
  for index, sample in @samples {
    if sample.material == material { won.push(@match_of(@curves[material], index)) }
  }

  // A pixel at a border has to be closer to count, since it may hold a little of its neighbor. An
  // inner one that needs no patch always counts, since no other material was sought for it.
  reach = 2 * distance_at_rank(won, won.size / 2) + @panel.variants.size
  trusted = won.filter(found => {
    if not @samples[found.sample].is_inner { return found.distance <= reach }
    found.distance <= 2 * reach or found.cost <= negligible_cost
  })

  members = spread(trusted, members_in_last_fit, found => found.shade)

  options = Fineness.all.map(fineness => {
    fitted = @with_step(members, max(fineness.step * F32(limit), least_step))
    (fitted, @cost_of(fitted.curve, trusted, limit, fineness))
  })

  (options.min_by(option => option.1) else panic("Fineness has rows")).0
}

simd fn Search.with_step(self, matches: [Match], step: F32) -> Material {
  draft = Curve.fitted(@members_of(matches), Spacing { step, margin: 8 })

  // The draft's own shades are members too, so that the margins keep their colors.
  var members = @members_of(matches.map(found => @match_of(draft, found.sample)))
  for shade, signature in draft.shades { members.push(Member { shade, signature }) }
  stops = fit_stops(members, draft.shades.size).map(rounded)
  Material { stops, curve: Curve.from_stops(stops, draft.shades.size) }
}

simd fn Search.cost_of(self, curve: Curve, matches: [Match], limit: u8, fineness: Fineness) -> Int {
  var total = 0
  for at in 0..matches.size by matches.size / samples_to_judge_spacing + 1 {
    total += curve.cheapest(@samples[matches[at].sample].signature, limit).1 + fineness.shading_cost
  }

  total
}
