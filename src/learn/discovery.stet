// Finds a product's materials from a sample of its pixels, with no masks.
//
// A pixel that no known material explains becomes a seed. A curve is grown from it, by taking in
// the samples that lie close and fitting it to them again. It's kept if it saves more in patches
// than its ramps would cost. Among six or more variants, each pixel's worst one is ignored. So a
// print that one has is left to that variant's patches, and doesn't become a material that everyone
// downloads. Among fewer, none is ignored.
import parallel
import random
import ../format/common { max_materials }
import ../format/mixing { Mixing }
import ./assignment { best_tone }
import ./curve { Curve, Spacing }
import ./edges { Mixer, Nearby, mix_cost }
import ./fit { Member, fit_stops, rounded, scattered, spread }
import ./signature { Lanes, Panel, Signature, errors, errors_apart_from_shading }

part borders, finish, plain_artwork, simplify

const max_samples = 60_000
const seeds_in_a_round = 4
const max_fruitless_rounds = 4
const growth_steps = 8
const members_in_a_curve_fit = 600
pub const least_variants_for_prints = 6
const growing = Spacing { step: 1, margin: 48 }

// How far apart two neighbors of one material can be, in levels for each variant.
const inner_reach = 10

// Errors this small come from rounding, and say nothing about materials.
const least_limit = 2

// These are in half bits, as patch costs are.
const negligible_cost = 24
const ramp_cost = 300
const unexplained_cost = 1 << 20

// `material` is the best that's known for the sample, and `cost` is what it leaves to patch.
data Sample {
  at: Int,
  signature: Signature,
  is_inner: Bool,
  material: Int = 0,
  cost: Int = unexplained_cost,
  may_seed: Bool = true,
}

// How a sample lies against one curve.
data Match { sample: Int, shade: Int, distance: Int, cost: Int }

type Search {
  panel: read Panel,
  limit: u8,
  drawn: Int,
  most_curves: Int = max_materials,
  samples: List<Sample> = [],
  curves: List<Curve> = [],
}

// A material in its final form. The curve has exactly the colors that the stops decode to.
pub data Material { stops: List<Signature>, curve: Curve }

// There's at least one material.
pub data Discovery { materials: List<Material>, mixing: Mixing }

// `is_same` marks the pixels that no variant changes. The same pictures always give the same
// answer.
pub fn discover(panel: Panel, is_same: [Bool], layout_limit: u8) -> Discovery {
  var rng = random.new(1)
  drawn = draw_samples(panel, edit rng)
  artwork = drawn.filter(sample => is_same[sample.at])
  samples = drawn.filter(sample => not is_same[sample.at])

  var search = Search { panel, limit: max(layout_limit, least_limit), drawn: drawn.size }
  search.find_backdrop(artwork, edit rng)
  search.explore(samples.filter(sample => sample.is_inner), edit rng)
  search.find_edge_colors(is_same, artwork, edit rng)

  // Pixels at a border would have led those curves astray. Most are mixes of the materials that
  // are now known, and the rest may be something thin, such as laces or stitches.
  border = samples.filter(sample => not sample.is_inner)
  mixing = search.likeliest_mixing(border)
  search.explore(parallel.filter(border, sample => not search.is_mix(sample, mixing)), edit rng)

  // A layout needs a material, even if the pictures are all artwork.
  if search.curves.is_empty() { search.explore([drawn[0]], edit rng) }

  // A merged curve can take every sample from a material that had been judged to be needed.
  used = Set.of(search.samples.map(sample => sample.material)).keys()
  materials = parallel.map(used, material => search.finish(material, layout_limit))
  Discovery { materials, mixing }
}

simd fn Search.add_samples(edit self, samples: [Sample]) {
  for sample in samples {
    @samples.push(sample)
    for material in 0..@curves.size { @offer(material, @samples.size - 1) }
  }
}

fn Search.explore(edit self, samples: [Sample], edit rng: random.Rng) {
  @add_samples(samples)

  var fruitless_rounds = 0
  while @curves.size < @most_curves and fruitless_rounds < max_fruitless_rounds {
    seeds = @pick_seeds(edit rng)
    if seeds.is_empty() { break }
    fruitless_rounds = if @try_seeds(seeds) { 0 } else { fruitless_rounds + 1 }
  }

  @simplify()
}

fn draw_samples(panel: Panel, edit rng: random.Rng) -> List<Sample> {
  positions = scattered(panel.width * panel.height, max_samples, edit rng)
  parallel.map(positions, at => sample_at(panel, at))
}

// A pixel is inner if shading alone, more or less, sets it apart from its four neighbors.
simd fn sample_at(panel: Panel, at: Int) -> Sample {
  signature = panel.signature(at)
  is_inner = [(-1, 0), (1, 0), (0, -1), (0, 1)].all(((across, down)) => {
    neighbor = panel.beside(at, across, down) else return true
    apart = errors_apart_from_shading(signature, panel.signature(neighbor))
    total_of(apart, panel) <= inner_reach * panel.variants.size
  })

  Sample { at, signature, is_inner }
}

// Among only a few variants, two real materials often differ in just one, so none is ignored.
inline fn total_of(by_variant: Lanes, panel: Panel) -> Int {
  ignores_worst = panel.variants.size >= least_variants_for_prints
  by_variant.sum() - if ignores_worst { by_variant.max() } else { 0 }
}

inline fn Search.match_of(self, curve: Curve, sample: Int) -> Match {
  signature = @samples[sample].signature
  shade = curve.nearest(signature)
  found = errors(signature, curve.shades[shade])
  Match {
    sample,
    shade,
    distance: total_of(found, @panel),
    cost: total_of(found.patch_costs(@limit), @panel),
  }
}

// Noise makes any second curve a little better for some pixels, so a little isn't enough.
inline fn is_clearly_better(cost: Int, than: Int) -> Bool {
  5 * cost + 2 * negligible_cost < 3 * than
}

// Returns the samples that this curve explains clearly better than the known ones do.
simd fn Search.wins_of(self, curve: Curve) -> List<Match> {
  var wins = List<Match>()
  for index, sample in @samples {
    if sample.cost <= negligible_cost { continue }
    found = @match_of(curve, index)
    if is_clearly_better(found.cost, sample.cost) { wins.push(found) }
  }

  wins
}

// Picks among the samples that are explained worst.
fn Search.pick_seeds(edit self, edit rng: random.Rng) -> List<Int> {
  worst = @samples.filter_map(sample => if sample.may_seed { sample.cost } else { none }).max()
  threshold = max((worst else return []) / 2, negligible_cost)

  var pool = List<Int>(), seeds = List<Int>()
  for index, sample in @samples {
    if sample.may_seed and sample.cost > threshold { pool.push(index) }
  }

  while seeds.size < seeds_in_a_round and not pool.is_empty() {
    seed = pool.swap_remove(rng.below(pool.size))
    @samples[seed].may_seed = false
    seeds.push(seed)
  }

  seeds
}

// Returns whether any seed became a material.
fn Search.try_seeds(edit self, seeds: [Int]) -> Bool {
  known = @curves.size
  for (curve, members) in parallel
      .map(seeds, seed => @grow(seed))
      .sorted_by(grown => -grown.1.size) {
    saving = members.sum(member => @saving_of(member))
    if @curves.is_empty()
        or (@curves.size < @most_curves and @is_worth_a_ramp(saving, members.size)) {
      @adopt(curve)
    } else {
      for member in members { @samples[member.sample].may_seed = false }
    }
  }

  @curves.size > known
}

fn Search.saving_of(self, found: Match) -> Int {
  before = @samples[found.sample].cost
  if is_clearly_better(found.cost, before) { before - found.cost } else { 0 }
}

fn Search.is_worth_a_ramp(self, saving: Int, member_count: Int) -> Bool {
  pixels = @panel.width * @panel.height
  member_count >= 4 and saving * pixels / @drawn > ramp_cost * @panel.variants.size
}

// Returns the curve that grows from a seed, and the samples that are close to it.
fn Search.grow(self, seed: Int) -> (Curve, List<Match>) {
  variants = @panel.variants.size
  var curve = Curve.fitted([Member { shade: 0, signature: @samples[seed].signature }], growing)
  var members = List<Match>()
  for _ in 0..growth_steps {
    wins = @wins_of(curve)

    // The reach follows the noise, which at first only the nearest few samples can show.
    typical = if members.is_empty() {
      distance_at_rank(wins, 4)
    } else {
      2 * distance_at_rank(members, members.size / 2)
    }

    reach = typical.clamp(2 * variants, 12 * variants)
    close = wins.filter(found => found.distance <= reach)
    if close.is_empty() { break }
    curve = @fitted_to(close, growing)
    is_settled = close.size <= members.size + members.size / 200
    members = close
    if is_settled { break }
  }

  (curve, members)
}

fn distance_at_rank(matches: [Match], rank: Int) -> Int {
  var distances = matches.map(found => found.distance)
  distances.sort_by_int(distance => distance)
  distances.first_items(rank + 1).last() else 0
}

fn Search.fitted_to(self, matches: [Match], spacing: Spacing) -> Curve {
  Curve.fitted(@members_of(spread(matches, members_in_a_curve_fit, found => found.shade)), spacing)
}

fn Search.members_of(self, matches: [Match]) -> List<Member> {
  matches.map(found => Member { shade: found.shade, signature: @samples[found.sample].signature })
}

simd fn Search.adopt(edit self, take curve: Curve) {
  @curves.push(curve)
  for index in 0..@samples.size { @offer(@curves.size - 1, index) }
}

// Moves a sample to this material if it fits there better.
inline fn Search.offer(edit self, material: Int, index: Int) {
  if @samples[index].cost == 0 { return }
  cost = @match_of(@curves[material], index).cost
  edit sample = @samples[index]
  if cost < sample.cost { (sample.material, sample.cost) = (material, cost) }
}
