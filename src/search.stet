// Searches for a common part that makes the pack small.
part of packer

// What a common part holds besides color chunks, in the order that they're tried.
type Scope = materials | artwork_only

// How a common part is learned. `limit` is the one that its shades are spaced for.
data Recipe { scope: Scope, limit: u8, stand_ins: [StandIn] = [] }

// Returns the picture to learn from for each variant.
fn Recipe.lessons(self, pictures: [Picture]) -> List<read Picture> {
  from self, pictures

  var lessons = List<read Picture>()
  for image in pictures { lessons.push(image) }
  for stand_in in @stand_ins { lessons[stand_in.variant] = stand_in.picture }
  lessons
}

// The limits that a common part is also learned for, if swatches may make that pay.
const finer_limits: List<u8> = [30, 10, 3, 1, 0]

// Whether the odd pixels may take over 2% of the pack, at about a byte each.
fn Plan.is_costly_for(self, stand_ins: [StandIn]) -> Bool {
  50 * stand_ins.sum(own => min(own.changed, @additions[own.variant].file.size)) > @size()
}

// About the least that a plan with finer shades could take. Its common part would be a quarter
// larger, and each addition might save a byte for each swatch pixel.
fn Plan.least_if_finer(self, swatch_count: Int) -> Int {
  @common.size * 5 / 4 + @additions.sum(draft => max(draft.file.size - swatch_count, 0))
}

// Returns none if storing every variant independently would be as small.
fn worthwhile_sharing(pictures: [Picture], tolerance: Tolerance) -> Plan? {
  claim if result is some(plan) { plan.names_its_common() }
  claim if result is some(plan) { plan.matches_adding(pictures, tolerance) }
  claim if result is some(plan) {
    every alone: List<Int> {
      if are_sizes_alone(alone, pictures, tolerance) {
        plan.is_within(alone)
          and plan.common.size + plan.additions.sum(draft => draft.file.size) < alone.sum()
      }
    }
  }

  alike = likeness.alike(pictures)
  stand_ins = odd.stand_ins(pictures, alike)
  for scope in Scope.all {
    recipe = Recipe { scope, limit: tolerance.limit, stand_ins }
    var plan = best_plan(pictures, alike, tolerance, recipe)

    // What's odd may be a part of the product that just one colorway changes. That's better off as
    // a material, if it saves that one more than it costs the others.
    if scope is :materials and plan.is_costly_for(stand_ins) {
      second = best_plan(pictures, alike, tolerance, Recipe { ..recipe, stand_ins: [] })
      if second.size() < plan.size() and second.additions_size() < plan.additions_size() {
        plan = second
      }
    }

    if not plan.is_bare and pays_for_common(plan, pictures, tolerance) { return plan }
  }

  none
}

fn best_plan(
  pictures: [Picture],
  take teachers: List<Int>,
  tolerance: Tolerance,
  first: Recipe,
) -> Plan {
  claim result.names_its_common()
  claim result.matches_adding(pictures, tolerance)
  claim every alone: List<Int> {
    if are_sizes_alone(alone, pictures, tolerance) { result.is_within(alone) }
  }

  var recipe = first, plan = plan_sharing(pictures, teachers, tolerance, recipe)

  // Shades that suit the limit are too coarse for a swatch, and every addition patches it.
  swatch_count = tolerance.swatches.count(is_swatch => is_swatch)
  var least = plan.least_if_finer(swatch_count)
  for limit in finer_limits.filter(finer => finer < tolerance.limit) {
    if recipe.scope is :artwork_only or least >= plan.size() { break }
    finer = plan_sharing(pictures, teachers, tolerance, Recipe { ..recipe, limit })
    least = finer.least_if_finer(swatch_count)
    if finer.size() < plan.size() { (plan, recipe.limit) = (finer, limit) }
  }

  // A stray that passed for a colorway may have bloated the common part, so try it without them.
  kin = teachers.filter(at => not plan.additions[at].is_stray)
  if 1 < kin.size < teachers.size {
    second = plan_sharing(pictures, kin, tolerance, recipe)
    if second.size() < plan.size() { (plan, teachers) = (second, kin) }
  }

  // A teacher that gains nothing may lack artwork that the others have, and are each paying for.
  lessons = first.lessons(pictures)
  loop {
    sharers = teachers.filter(at => plan.additions[at].gains_by_sharing)
    if not (1 < sharers.size < teachers.size) { break }
    if Artwork.of(lessons, sharers).is_same == Artwork.of(lessons, teachers).is_same { break }
    (plan, teachers) = (plan_sharing(pictures, sharers, tolerance, recipe), sharers)
  }

  plan
}

fn plan_sharing(
  pictures: [Picture],
  teachers: [Int],
  tolerance: Tolerance,
  recipe: Recipe,
) -> Plan {
  claim result.names_its_common()
  claim result.matches_adding(pictures, tolerance)
  claim every alone: List<Int> {
    if are_sizes_alone(alone, pictures, tolerance) { result.is_within(alone) }
  }

  lessons = recipe.lessons(pictures)
  learned = match recipe.scope {
    :materials => learn.learn(lessons, teachers, tolerance, recipe.limit)
    :artwork_only => learn.artwork_only(lessons, teachers, tolerance)
  }

  chunks = color_chunks.usual(teachers.map(at => pictures[at].color_chunks))
  overlay_bytes = overlay.encode(lessons[teachers[0]], tolerance, learned.covered)
  file = common.encode(learned.layout, chunks, overlay_bytes)
  shared = common.decode(file) catch e { refused_new_common(e) }
  fitter = Fitter.of(shared)
  additions = parallel.filled_by(pictures.size, at => {
    // The ramps that were learned with the layout are sometimes better, and sometimes far worse.
    taught = addition.encode_shared(pictures[at], tolerance, shared, learned.ramps[at])
    fitted = fitted_addition(pictures[at], fitter, tolerance)
    sharing = if fitted.size < taught.size { fitted } else { taught }
    chunk_savings = addition.chunk_savings(pictures[at].color_chunks, shared)
    smaller_of(sharing, pictures[at], tolerance, chunk_savings)
  })

  is_bare = recipe.scope is :artwork_only and overlay_bytes.is_empty() and chunks == ColorChunks {}
  Plan { common: file, additions, is_bare }
}
