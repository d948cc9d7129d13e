// Searches for a common part that makes the pack small.
//
// A trial learns a common part from a recipe, and makes every addition for it. Each step of the
// search takes a trial, changes one thing in its recipe, and returns whichever trial is to be kept.
// The top of learn/learn.stet explains teachers, lessons, stand-ins, strays and kin.
part of packer

// What a common part holds besides color chunks.
type Scope = materials | artwork_only

// How a common part is learned. `layout_limit` is the limit that its shades are spaced for.
data Recipe { scope: Scope, teachers: List<Int>, stand_ins: [StandIn], layout_limit: u8 }

// How much of a variant's size sharing saves. It goes by the pixels alone, since any picture can
// share a profile.
type Gain = nothing | up_to_half | over_half

// `gains` has one for each variant. A bare common part holds nothing from the pictures.
data Trial { recipe: Recipe, plan: Plan, gains: List<Gain>, is_bare: Bool }

// Returns none if storing every variant independently would be as small.
fn worthwhile_sharing(pictures: [Picture], tolerance: Tolerance) -> Plan? {
  claim if result is some(plan) { plan.is_sound(pictures, tolerance) }
  claim if result is some(plan) {
    every alone: List<Int> {
      if are_sizes_alone(alone, pictures, tolerance) {
        plan.common.size + plan.additions.sum(draft => draft.file.size) < alone.sum()
      }
    }
  }

  teachers = likeness.alike(pictures)
  stand_ins = odd.stand_ins(pictures, teachers)
  recipe = Recipe { scope: :materials, teachers, stand_ins, layout_limit: tolerance.limit }
  materials = without_stand_ins(refined(recipe, pictures, tolerance), recipe, pictures, tolerance)
  if pays_for_common(materials.plan, pictures, tolerance) { return materials.plan }

  // Pictures whose materials aren't worth sharing may still have a logo or a profile in common.
  artwork = refined(Recipe { ..recipe, scope: :artwork_only }, pictures, tolerance)

  // Noise can cost a little less with a bare common part, but that's no reason for a second file.
  if artwork.is_bare { return none }
  if pays_for_common(artwork.plan, pictures, tolerance) { artwork.plan } else { none }
}

// What's odd may be a part of the product that just one colorway changes. That's better off as a
// material, if it saves that one more than it costs the others. This starts over from the `first`
// recipe, since the other steps went by what the stand-ins gave.
fn without_stand_ins(
  take trial: Trial,
  first: Recipe,
  pictures: [Picture],
  tolerance: Tolerance,
) -> Trial {
  proved require trial.plan.is_sound(pictures, tolerance)
  claim result.plan.is_sound(pictures, tolerance)

  if not trial.are_odd_pixels_costly() { return trial }
  second = refined(Recipe { ..first, stand_ins: [] }, pictures, tolerance)
  is_better = second.plan.size() < trial.plan.size()
    and second.plan.additions_size() < trial.plan.additions_size()
  if is_better { second } else { trial }
}

// Whether they may take over 2% of the pack, at about a byte each.
fn Trial.are_odd_pixels_costly(self) -> Bool {
  cost = @recipe.stand_ins.sum(own => min(own.changed, @plan.additions[own.variant].file.size))
  50 * cost > @plan.size()
}

// Tries a recipe, and then other shades and fewer teachers.
fn refined(take recipe: Recipe, pictures: [Picture], tolerance: Tolerance) -> Trial {
  claim result.plan.is_sound(pictures, tolerance)

  first = trial_of(recipe, pictures, tolerance)
  finer = with_finer_shades(first, pictures, tolerance)
  of_kin = without_strays(finer, pictures, tolerance)
  without_teachers_that_gain_nothing(of_kin, pictures, tolerance)
}

const finer_limits: List<u8> = [30, 10, 3, 1, 0]

// Shades that suit the limit are too coarse for a swatch, and every addition patches it. So this
// goes through lower limits for as long as one might pay, and keeps the smallest pack.
fn with_finer_shades(take trial: Trial, pictures: [Picture], tolerance: Tolerance) -> Trial {
  proved require trial.plan.is_sound(pictures, tolerance)
  claim result.plan.is_sound(pictures, tolerance)

  if trial.recipe.scope is :artwork_only { return trial }
  swatch_count = tolerance.swatches.count(is_swatch => is_swatch)

  var best = trial, least = best.plan.least_if_finer(swatch_count)
  for layout_limit in finer_limits.filter(finer => finer < tolerance.limit) {
    if least >= best.plan.size() { break }
    finer = trial_of(Recipe { ..best.recipe, layout_limit }, pictures, tolerance)
    least = finer.plan.least_if_finer(swatch_count)
    if finer.plan.size() < best.plan.size() { best = finer }
  }

  best
}

// About the least that a plan with finer shades could take. Its common part would be a quarter
// larger, and each addition might save a byte for each swatch pixel.
fn Plan.least_if_finer(self, swatch_count: Int) -> Int {
  @common.size * 5 / 4 + @additions.sum(draft => max(draft.file.size - swatch_count, 0))
}

// A teacher that sharing doesn't even halve is taken for a stray that passed for a colorway. It may
// have bloated the common part, so this learns from just the kin, and keeps the smaller pack.
fn without_strays(take trial: Trial, pictures: [Picture], tolerance: Tolerance) -> Trial {
  proved require trial.plan.is_sound(pictures, tolerance)
  claim result.plan.is_sound(pictures, tolerance)

  kin = trial.fewer_teachers(gain => gain is :over_half) else return trial
  second = trial_of(Recipe { ..trial.recipe, teachers: kin }, pictures, tolerance)
  if second.plan.size() < trial.plan.size() { second } else { trial }
}

// Artwork is only shared if every teacher has it. So one that gains nothing, and lacks the others'
// logo, makes each of them pay for that. This leaves out such teachers until that finds no more
// artwork.
//
// It keeps the new trial even if the pack is larger, because this step isn't there for the total.
// What the variants have in common has to be downloaded once, and not with each color that a
// shopper picks. `pays_for_common` still has the last word on whether to share at all.
fn without_teachers_that_gain_nothing(
  take trial: Trial,
  pictures: [Picture],
  tolerance: Tolerance,
) -> Trial {
  proved require trial.plan.is_sound(pictures, tolerance)
  claim result.plan.is_sound(pictures, tolerance)

  var latest = trial
  loop {
    teachers = latest.fewer_teachers(gain => gain is not :nothing) else return latest
    recipe = Recipe { ..latest.recipe, teachers }
    if recipe.artwork(pictures) == latest.recipe.artwork(pictures) { return latest }
    latest = trial_of(recipe, pictures, tolerance)
  }
}

// Returns the teachers whose gain is enough, unless that's all of them, or too few to learn from.
fn Trial.fewer_teachers(self, is_enough: fn(Gain) -> Bool) -> List<Int>? {
  kept = @recipe.teachers.filter(at => is_enough(@gains[at]))
  if 1 < kept.size < @recipe.teachers.size { kept } else { none }
}

// Returns the picture to learn from for each variant.
fn Recipe.lessons(self, pictures: [Picture]) -> List<read Picture> {
  from self, pictures

  var lessons = List<read Picture>()
  for image in pictures { lessons.push(image) }
  for stand_in in @stand_ins { lessons[stand_in.variant] = stand_in.picture }
  lessons
}

// Marks the pixels that are the same in all the teachers' lessons.
fn Recipe.artwork(self, pictures: [Picture]) -> List<Bool> {
  Artwork.of(@lessons(pictures), @teachers).is_same
}

fn trial_of(take recipe: Recipe, pictures: [Picture], tolerance: Tolerance) -> Trial {
  claim result.plan.is_sound(pictures, tolerance)

  (lessons, teachers) = (recipe.lessons(pictures), recipe.teachers[..])
  learned = match recipe.scope {
    :materials => learn.learn(lessons, teachers, tolerance, recipe.layout_limit)
    :artwork_only => learn.artwork_only(lessons, teachers, tolerance)
  }

  chunks = color_chunks.usual(teachers.map(at => pictures[at].color_chunks))
  overlay_bytes = overlay.encode(lessons[teachers[0]], tolerance, learned.covered)
  file = common.encode(learned.layout, chunks, overlay_bytes)
  shared = common.decode(file) catch e { refused_new_common(e) }
  fitter = Fitter.of(shared)
  weighed = parallel.filled_by(pictures.size, at => {
    // The ramps that were learned with the layout are sometimes better, and sometimes far worse.
    taught = addition.encode_shared(pictures[at], tolerance, shared, learned.ramps[at])
    fitted = fitted_addition(pictures[at], fitter, tolerance)
    weigh(if fitted.size < taught.size { fitted } else { taught }, pictures[at], tolerance, shared)
  })

  Trial {
    plan: Plan { common: file, additions: weighed.map(((draft, _)) => draft) },
    gains: weighed.map(((_, gain)) => gain),
    is_bare: recipe.scope is :artwork_only
      and overlay_bytes.is_empty()
      and chunks == ColorChunks {},
    recipe,
  }
}

// Chooses as `smaller_of` does, and also finds how much the variant gains by sharing.
fn weigh(
  take sharing: List<u8>,
  original: Picture,
  tolerance: Tolerance,
  shared: Common,
) -> (Draft, Gain) {
  claim result.0.is_smaller_of(old sharing, original, tolerance)

  // The independent file is slow to make. Once its pixels take twice what the shared file does,
  // sharing is known to save over half, so the rest of it isn't needed.
  chunk_savings = addition.chunk_savings(original.color_chunks, shared)
  alone = addition.encode_within(original, tolerance, budget: 2 * sharing.size + chunk_savings)
  gain: Gain = match alone {
    none => :over_half
    some(file) if sharing.size < file.size - chunk_savings => :up_to_half
    some(_) => :nothing
  }

  (Draft.choose(sharing, alone), gain)
}
