// Tells the border pixels that are mixes of known materials from those that are something new.
part of discovery

const samples_to_judge_mixing = 300

// Where to look for the materials that a pixel may be a mix of.
const surroundings: List<(Int, Int)> = [
  (-1, 0),
  (1, 0),
  (0, -1),
  (0, 1),
  (-2, -2),
  (2, -2),
  (-2, 2),
  (2, 2),
  (-2, 0),
  (2, 0),
  (0, -2),
  (0, 2),
]

fn Search.likeliest_mixing(self, border: [Sample]) -> Mixing {
  if @curves.is_empty() { return :levels }
  stride = border.size / samples_to_judge_mixing + 1
  costs = parallel.map(Mixing.all, mixing => {
    var total = 0
    for at in 0..border.size by stride { total += @costs_of(border[at], mixing).mixed }
    total
  })

  if costs[Int(Mixing.light)] < costs[Int(Mixing.levels)] { :light } else { :levels }
}

fn Search.is_mix(self, sample: Sample, mixing: Mixing) -> Bool {
  if @curves.is_empty() { return false }
  costs = @costs_of(sample, mixing)
  is_clearly_better(costs.mixed, costs.plain)
}

// What's left to patch with the best single material, and with a mix where that helps.
data Costs { plain: Int, mixed: Int }

simd fn Search.costs_of(self, sample: Sample, mixing: Mixing) -> Costs {
  plain = best_tone(@curves, sample.signature, @limit, 0, 0).cost

  var nearby = Nearby()
  for (across, down) in surroundings {
    neighbor = @panel.beside(sample.at, across, down) else continue
    choice = best_tone(@curves, @panel.signature(neighbor), @limit, 0, 0)
    nearby.add(choice, across.abs() + down.abs())
  }

  mix = Mixer { curves: @curves, mixing, limit: @limit }.best_mix(sample.signature, nearby)
  Costs { plain, mixed: min(plain, mix?.cost else plain) }
}
