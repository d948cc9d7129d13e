// Finds a product's materials from a sample of its pixels, with no masks.
//
// A pixel that no known material explains becomes a seed. A curve is grown from it, by taking in
// the samples that lie close and fitting it to them again. It's kept if it saves more in patches
// than its ramps would cost. Each pixel's worst variant is ignored, so a print that one variant has
// is left to that variant's patches, and doesn't become a material that everyone downloads.
import parallel
import random
import ../format/common { max_materials }
import ./curve { Curve, Spacing }
import ./fit { Member, fit_stops, rounded, spread }
import ./signature { Lanes, Panel, Signature, errors }

part simplify

const max_samples = 60_000
const seeds_in_a_round = 4
const max_fruitless_rounds = 4
const growth_steps = 8
const members_in_a_fit = 600
const members_in_last_fit = 4000
const growing = Spacing { step: 1, margin: 48 }

// Errors this small come from rounding, and say nothing about materials.
const least_limit = 2

// These are in half bits, as patch costs are.
const negligible_cost = 24
const ramp_cost = 300
const unexplained_cost = 1 << 20

// `material` and `shade` are the best that's known for the sample, and `cost` is what they leave.
data Sample {
  at: Int,
  signature: Signature,
  material: Int = 0,
  shade: Int = 0,
  cost: Int = unexplained_cost,
  may_seed: Bool = true,
}

// How a sample lies against one curve.
data Match { sample: Int, shade: Int, distance: Int, cost: Int }

type Search { panel: read Panel, limit: u8, samples: List<Sample>, curves: List<Curve> = [] }

// A material in its final form. The curve has exactly the colors that the stops decode to.
pub data Material { stops: List<Signature>, curve: Curve }

// Returns at least one material. The same pictures always give the same answer.
pub fn find_materials(panel: Panel, limit: u8) -> List<Material> {
  var rng = random.new(1)
  var search = Search {
    panel,
    limit: max(limit, least_limit),
    samples: draw_samples(panel, edit rng),
  }

  var fruitless_rounds = 0
  while search.curves.size < max_materials and fruitless_rounds < max_fruitless_rounds {
    seeds = search.pick_seeds(edit rng)
    if seeds.is_empty() { break }
    fruitless_rounds = if search.try_seeds(seeds) { 0 } else { fruitless_rounds + 1 }
  }

  search.simplify()
  parallel.filled_by(search.curves.size, material => search.finish(material, limit))
}

// Takes one pixel from each of many equal stretches of the picture.
fn draw_samples(panel: Panel, edit rng: random.Rng) -> List<Sample> {
  pixels = panel.width * panel.height
  count = min(pixels, max_samples)
  positions =
    List.filled_by(count, n => rng.between(n * pixels / count, (n + 1) * pixels / count - 1))
  parallel.map(positions, at => Sample { at, signature: panel.signature(at) })
}

// With two variants, there's no telling a print from a material.
inline fn Search.total(self, by_variant: Lanes) -> Int {
  by_variant.sum() - if @panel.variants.size > 2 { by_variant.max() } else { 0 }
}

inline fn Search.match_of(self, curve: Curve, sample: Int) -> Match {
  signature = @samples[sample].signature
  shade = curve.nearest(signature)
  found = errors(signature, curve.shades[shade])
  Match { sample, shade, distance: @total(found), cost: @total(found.patch_costs(@limit)) }
}

// Noise makes any second curve a little better for some pixels, so a little isn't enough.
inline fn is_clearly_better(cost: Int, than: Int) -> Bool {
  5 * cost + 2 * negligible_cost < 3 * than
}

// Returns the samples that this curve explains clearly better than the known ones do.
simd fn Search.wins_of(self, curve: Curve) -> List<Match> {
  var wins = List<Match>()
  for index, sample in @samples {
    if sample.cost <= negligible_cost { continue }
    found = @match_of(curve, index)
    if is_clearly_better(found.cost, sample.cost) { wins.push(found) }
  }

  wins
}

// Picks among the samples that are explained worst.
fn Search.pick_seeds(edit self, edit rng: random.Rng) -> List<Int> {
  worst = @samples.filter_map(sample => if sample.may_seed { sample.cost } else { none }).max()
  threshold = max((worst else return []) / 2, negligible_cost)

  var pool = List<Int>(), seeds = List<Int>()
  for index, sample in @samples {
    if sample.may_seed and sample.cost > threshold { pool.push(index) }
  }

  while seeds.size < seeds_in_a_round and not pool.is_empty() {
    seed = pool.swap_remove(rng.below(pool.size))
    @samples[seed].may_seed = false
    seeds.push(seed)
  }

  seeds
}

// Returns whether any seed became a material.
fn Search.try_seeds(edit self, seeds: [Int]) -> Bool {
  known = @curves.size
  for (curve, members) in parallel
      .map(seeds, seed => @grow(seed))
      .sorted_by(grown => -grown.1.size) {
    saving = members.sum(member => @saving_of(member))
    if @curves.is_empty()
        or (@curves.size < max_materials and @is_worth_a_ramp(saving, members.size)) {
      @adopt(curve)
    } else {
      for member in members { @samples[member.sample].may_seed = false }
    }
  }

  @curves.size > known
}

fn Search.saving_of(self, found: Match) -> Int {
  before = @samples[found.sample].cost
  if is_clearly_better(found.cost, before) { before - found.cost } else { 0 }
}

fn Search.is_worth_a_ramp(self, saving: Int, member_count: Int) -> Bool {
  pixels = @panel.width * @panel.height
  member_count >= 4 and saving * pixels / @samples.size > ramp_cost * @panel.variants.size
}

// Returns the curve that grows from a seed, and the samples that are close to it.
fn Search.grow(self, seed: Int) -> (Curve, List<Match>) {
  variants = @panel.variants.size
  var curve = Curve.fitted([Member { shade: 0, signature: @samples[seed].signature }], growing)
  var members = List<Match>()
  for _ in 0..growth_steps {
    wins = @wins_of(curve)

    // The reach follows the noise, which at first only the nearest few samples can show.
    typical = if members.is_empty() {
      distance_at_rank(wins, 4)
    } else {
      2 * distance_at_rank(members, members.size / 2)
    }

    reach = typical.clamp(2 * variants, 12 * variants)
    close = wins.filter(found => found.distance <= reach)
    if close.is_empty() { break }
    curve = @fitted_to(close, growing)
    is_settled = close.size <= members.size + members.size / 200
    members = close
    if is_settled { break }
  }

  (curve, members)
}

fn distance_at_rank(matches: [Match], rank: Int) -> Int {
  var distances = matches.map(found => found.distance)
  distances.sort_by_int(distance => distance)
  distances.first_items(rank + 1).last() else 0
}

fn Search.fitted_to(self, matches: [Match], spacing: Spacing) -> Curve {
  Curve.fitted(@members_of(spread(matches, members_in_a_fit, found => found.shade)), spacing)
}

fn Search.members_of(self, matches: [Match]) -> List<Member> {
  matches.map(found => Member { shade: found.shade, signature: @samples[found.sample].signature })
}

simd fn Search.adopt(edit self, take curve: Curve) {
  for index in 0..@samples.size {
    if @samples[index].cost == 0 { continue }
    found = @match_of(curve, index)
    edit sample = @samples[index]
    if found.cost < sample.cost {
      (sample.material, sample.shade, sample.cost) = (@curves.size, found.shade, found.cost)
    }
  }

  @curves.push(curve)
}

// Fits a material to all that it has won, with shades as far apart as the limit allows. Coarser
// shades make the common part smaller, but leave less of the limit for the ramps' own errors.
simd fn Search.finish(self, material: Int, limit: u8) -> Material {
  var won = List<Match>()
  for index, sample in @samples {
    if sample.material == material { won.push(@match_of(@curves[material], index)) }
  }

  reach = 3 * distance_at_rank(won, won.size / 2) + 2 * @panel.variants.size
  close =
    spread(won.filter(found => found.distance <= reach), members_in_last_fit, found => found.shade)
  spacing = Spacing { step: max(F32(limit), 0.7), margin: 8 }
  draft = Curve.fitted(@members_of(close), spacing)

  // The draft's own shades are members too, so that the margins keep their colors.
  var members = @members_of(close.map(found => @match_of(draft, found.sample)))
  for shade, signature in draft.shades { members.push(Member { shade, signature }) }
  stops = fit_stops(members, draft.shades.size).map(rounded)
  Material { stops, curve: Curve.from_stops(stops, draft.shades.size) }
}
