// Artwork that's the same in every variant needs no material, since the overlay can hold it, and
// each material costs every addition a ramp. But a soft edge is only shared if it's a mix of two
// materials. So a plain color that has such an edge still gets one, as does a plain backdrop.
part of discovery

const samples_of_artwork = 2000

// A pixel of artwork, and its neighbor that changes color.
data Edge { inside: Sample, outside: Sample }

// Adopts one curve, if that explains most of the artwork.
fn Search.find_backdrop(edit self, artwork: [Sample], edit rng: random.Rng) {
  few = scattered(artwork.size, samples_of_artwork, edit rng).map(at => artwork[at])
  var trial = Search { panel: @panel, limit: @limit, drawn: @drawn, most_curves: 1 }
  trial.explore(few, edit rng)
  if 2 * trial.samples.count(sample => sample.cost <= negligible_cost) > few.size {
    @adopt_artwork(trial.curves[0], artwork)
  }
}

// Adopts the curves of artwork that save more in patches at its edges than their ramps cost.
fn Search.find_edge_colors(edit self, is_same: [Bool], artwork: [Sample], edit rng: random.Rng) {
  if @curves.is_empty() { return }

  all = edges_of(@panel, is_same)
  drawn = scattered(all.size, samples_of_artwork, edit rng)
  edges = parallel
    .map(drawn, at => {
      Edge { inside: sample_at(@panel, all[at].0), outside: sample_at(@panel, all[at].1) }
    })
    .filter(edge => not @curves.any(curve => @explains(curve, edge.inside)))
  if edges.is_empty() { return }

  // Half of the room is left for thin parts, which haven't been looked for yet.
  var trial = Search {
    panel: @panel,
    limit: @limit,
    drawn: is_same.size * drawn.size / all.size,
    most_curves: (max_materials - @curves.size).ceil_div(2),
  }

  trial.explore(edges.map(edge => edge.inside), edit rng)
  mixing = @with_curves(trial.curves).likeliest_mixing(edges.map(edge => edge.outside))
  for curve in trial.curves {
    own = edges.filter(edge => @explains(curve, edge.inside))
    wider = @with_curves([curve])
    savings = parallel.map(own, edge => {
      before = @costs_of(edge.outside, mixing).mixed
      after = wider.costs_of(edge.outside, mixing).mixed
      if is_clearly_better(after, before) { before - after } else { 0 }
    })

    if trial.is_worth_a_ramp(savings.sum(), savings.count(saving => saving > 0)) {
      @adopt_artwork(curve, artwork + own.map(edge => edge.inside))
    }
  }
}

// Only the samples that the curve explains are taken in, so none of them can seed another.
fn Search.adopt_artwork(edit self, take curve: Curve, artwork: [Sample]) {
  explained = parallel.filter(artwork, sample => @explains(curve, sample))
  @adopt(curve)
  @add_samples(explained)
}

simd fn Search.explains(self, curve: Curve, sample: Sample) -> Bool {
  curve.cheapest(sample.signature, @limit).1 <= negligible_cost
}

// Returns a search that has these curves too, and no samples.
fn Search.with_curves(self, curves: [Curve]) -> Search {
  Search { panel: @panel, limit: @limit, drawn: @drawn, curves: @curves + curves }
}

// Returns the positions of each edge's inside and outside.
fn edges_of(panel: Panel, is_same: [Bool]) -> List<(Int, Int)> {
  var edges = List<(Int, Int)>()
  for y in 0..panel.height {
    for x in 0..panel.width {
      at = y * panel.width + x
      for other in [if x > 0 { at - 1 } else { at }, if y > 0 { at - panel.width } else { at }] {
        if is_same[at] == is_same[other] { continue }
        edges.push(if is_same[at] { (at, other) } else { (other, at) })
      }
    }
  }

  edges
}
