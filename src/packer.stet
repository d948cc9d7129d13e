// Turns a product's pictures into files, decides which of them share, and checks each by decoding
// it.
import crc
import parallel
import ./color_chunks { ColorChunks }
import ./format/addition
import ./format/common { Common }
import ./format/envelope { Refusal }
import ./format/overlay
import ./learn/artwork { Artwork }
import ./learn/learn { Fitter }
import ./learn/likeness
import ./learn/odd { StandIn }
import ./picture { Picture }
import ./tolerance { Tolerance, is_faithful, is_opacity_kept, keeps_opacity }

pub type Storage = shared | independent

pub data Packed { file: List<u8>, storage: Storage, worst_error: u8 }

// `common` is empty if no variant shares.
pub data Pack { common: List<u8>, material_count: Int, additions: List<Packed> }

// What a common part holds besides color chunks, in the order that they're tried.
type Scope = materials | artwork_only

// How a common part is learned. `limit` is the one that its shades are spaced for.
data Recipe { scope: Scope, limit: u8, stand_ins: [StandIn] = [] }

// Returns the picture to learn from for each variant.
fn Recipe.lessons(self, pictures: [Picture]) -> List<read Picture> {
  from self, pictures

  var lessons = List<read Picture>()
  for image in pictures { lessons.push(image) }
  for stand_in in @stand_ins { lessons[stand_in.variant] = stand_in.picture }
  lessons
}

// The limits that a common part is also learned for, if swatches may make that pay.
const finer_limits: List<u8> = [30, 10, 3, 1, 0]

// A pack that hasn't been checked yet. A bare one's common part holds nothing from the pictures.
// Noise can still cost a little less with it, but that's no reason to depend on a second file.
data Plan { common: List<u8>, additions: List<Draft>, is_bare: Bool = false }

// A stray is a variant that sharing doesn't even halve, such as a picture of something else. Both
// of these marks go by the pixels alone, since any picture can share a profile.
data Draft {
  file: List<u8>,
  storage: Storage,
  is_stray: Bool = true,
  gains_by_sharing: Bool = false,
}

spec fn Plan.is_within(self, alone: [Int]) -> Bool {
  @additions.size == alone.size and every at, draft in @additions { draft.file.size <= alone[at] }
}

spec fn Plan.names_its_common(self) -> Bool {
  every draft in @additions {
    if draft.storage is :shared { addition.belongs_with(draft.file, crc.crc64(0, @common)) }
  }
}

// Whether no addition is larger than the one that `add` would make for this common part.
spec fn Plan.matches_adding(self, pictures: [Picture], tolerance: Tolerance) -> Bool {
  @additions.size == pictures.size and every at in 0..pictures.size {
    if common.decode_if_any(@common) returns shared
        and add(pictures[at], shared, tolerance) returns added
        and addition.encode_independent(pictures[at], tolerance) returns _ {
      @additions[at].file.size <= added.file.size
    }
  }
}

fn Plan.size(self) -> Int { @common.size + @additions_size() }

fn Plan.additions_size(self) -> Int { @additions.sum(draft => draft.file.size) }

// Whether the odd pixels may take over 2% of the pack, at about a byte each.
fn Plan.is_costly_for(self, stand_ins: [StandIn]) -> Bool {
  50 * stand_ins.sum(own => min(own.changed, @additions[own.variant].file.size)) > @size()
}

// About the least that a plan with finer shades could take. Its common part would be a quarter
// larger, and each addition might save a byte for each swatch pixel.
fn Plan.least_if_finer(self, swatch_count: Int) -> Int {
  @common.size * 5 / 4 + @additions.sum(draft => max(draft.file.size - swatch_count, 0))
}

// Whether these are the sizes of the variants' files when each is stored independently.
pub spec fn are_sizes_alone(sizes: [Int], pictures: [Picture], tolerance: Tolerance) -> Bool {
  sizes.size == pictures.size and every at in 0..pictures.size {
    addition.encode_independent(pictures[at], tolerance) returns _
      and addition.encode_independent(pictures[at], tolerance).size == sizes[at]
  }
}

// The pictures have to be of one size.
pub fn pack(pictures: [Picture], tolerance: Tolerance) -> Pack {
  claim result.additions.size == pictures.size

  // Each picture comes back from just the common part's bytes and its own addition's.
  claim every at in 0..pictures.size {
    is_faithful(
      pictures[at],
      addition.decode(result.additions[at].file, common.decode_if_any(result.common)),
      tolerance,
    )
  }

  claim every at in 0..pictures.size {
    keeps_opacity(
      pictures[at],
      addition.decode(result.additions[at].file, common.decode_if_any(result.common)),
    )
  }

  // One that's reported as independent comes back with no common part.
  claim every at in 0..pictures.size {
    if result.additions[at].storage is :independent {
      is_faithful(pictures[at], addition.decode(result.additions[at].file, none), tolerance)
    }
  }

  // One that shares is refused without a common part, or with one that has another CRC-64.
  claim every added in result.additions {
    every other: Common? {
      if added.storage is :shared and addition.decode(added.file, other) succeeds {
        other is some(given) and given.id == crc.crc64(0, result.common)
      }
    }
  }

  // No addition is larger than its variant stored independently, and nor is the whole pack.
  claim every alone: List<Int> {
    if are_sizes_alone(alone, pictures, tolerance) {
      result.common.size + result.additions.sum(added => added.file.size) <= alone.sum()
        and every at, added in result.additions { added.file.size <= alone[at] }
    }
  }

  // Nor is one over twice what `add` would make of its picture, with the same common part.
  claim every at in 0..pictures.size {
    if add(pictures[at], common.decode_if_any(result.common), tolerance) returns added
        and addition.encode_independent(pictures[at], tolerance) returns _ {
      result.additions[at].file.size <= 2 * added.file.size
    }
  }

  plan = if pictures.size > 1 and worthwhile_sharing(pictures, tolerance) is some(sharing) {
    sharing
  } else {
    Plan { common: [], additions: parallel.map(pictures, image => independent(image, tolerance)) }
  }

  // The check starts from the bytes that will be saved, as a page would.
  shared = common.decode_if_any(plan.common) catch e { refused_new_common(e) }
  additions = parallel.filled_by(pictures.size, at => {
    checked(plan.additions[at], shared, pictures[at], tolerance)
  })

  Pack { common: plan.common, material_count: shared?.layout.materials.size else 0, additions }
}

// Returns the addition of one more picture, for a common part that's already published.
pub fn add(original: Picture, shared: Common?, tolerance: Tolerance) -> Packed {
  claim is_faithful(original, addition.decode(result.file, shared), tolerance)
  claim keeps_opacity(original, addition.decode(result.file, shared))
  claim if result.storage is :independent {
    is_faithful(original, addition.decode(result.file, none), tolerance)
  }

  // It's smaller than the variant stored independently, or else it's just that file.
  claim if addition.encode_independent(original, tolerance) returns alone {
    if result.storage is :shared { result.file.size < alone.size } else { result.file == alone }
  }

  draft = if shared is some(given) {
    smaller_of(fitted_addition(original, Fitter.of(given), tolerance), original, tolerance)
  } else {
    independent(original, tolerance)
  }

  checked(draft, shared, original, tolerance)
}

// Describes an addition that was saved earlier. Returns none if it doesn't give this picture.
pub fn recognize(file: [u8], original: Picture, shared: Common?, tolerance: Tolerance) -> Packed? {
  claim if succeeds {
    (result is not none) == is_faithful(original, addition.decode(file, shared), tolerance)
  }

  claim if succeeds and result is some(found) { found.file == file }

  worst_error = try tolerance.check(original, addition.decode(file, shared))
  storage: Storage = if addition.is_shared(file) { :shared } else { :independent }
  Packed { file, storage, worst_error }
}

// Returns a shared addition whose ramps are fitted to the finished common part.
fn fitted_addition(original: Picture, fitter: Fitter, tolerance: Tolerance) -> List<u8> {
  addition.encode_shared(original, tolerance, fitter.shared, fitter.ramps_for(original, tolerance))
}

fn independent(original: Picture, tolerance: Tolerance) -> Draft {
  Draft { file: addition.encode_independent(original, tolerance), storage: :independent }
}

// Returns none if storing every variant independently would be as small.
fn worthwhile_sharing(pictures: [Picture], tolerance: Tolerance) -> Plan? {
  claim if result is some(plan) { plan.names_its_common() }
  claim if result is some(plan) { plan.matches_adding(pictures, tolerance) }
  claim if result is some(plan) {
    every alone: List<Int> {
      if are_sizes_alone(alone, pictures, tolerance) {
        plan.is_within(alone)
          and plan.common.size + plan.additions.sum(draft => draft.file.size) < alone.sum()
      }
    }
  }

  alike = likeness.alike(pictures)
  stand_ins = odd.stand_ins(pictures, alike)
  for scope in Scope.all {
    recipe = Recipe { scope, limit: tolerance.limit, stand_ins }
    var plan = best_plan(pictures, alike, tolerance, recipe)

    // What's odd may be a part of the product that just one colorway changes. That's better off as
    // a material, if it saves that one more than it costs the others.
    if scope is :materials and plan.is_costly_for(stand_ins) {
      second = best_plan(pictures, alike, tolerance, Recipe { ..recipe, stand_ins: [] })
      if second.size() < plan.size() and second.additions_size() < plan.additions_size() {
        plan = second
      }
    }

    if not plan.is_bare and pays_for_common(plan, pictures, tolerance) { return plan }
  }

  none
}

fn best_plan(
  pictures: [Picture],
  take teachers: List<Int>,
  tolerance: Tolerance,
  first: Recipe,
) -> Plan {
  claim result.names_its_common()
  claim result.matches_adding(pictures, tolerance)
  claim every alone: List<Int> {
    if are_sizes_alone(alone, pictures, tolerance) { result.is_within(alone) }
  }

  var recipe = first, plan = plan_sharing(pictures, teachers, tolerance, recipe)

  // Shades that suit the limit are too coarse for a swatch, and every addition patches it.
  swatch_count = tolerance.swatches.count(is_swatch => is_swatch)
  var least = plan.least_if_finer(swatch_count)
  for limit in finer_limits.filter(finer => finer < tolerance.limit) {
    if recipe.scope is :artwork_only or least >= plan.size() { break }
    finer = plan_sharing(pictures, teachers, tolerance, Recipe { ..recipe, limit })
    least = finer.least_if_finer(swatch_count)
    if finer.size() < plan.size() { (plan, recipe.limit) = (finer, limit) }
  }

  // A stray that passed for a colorway may have bloated the common part, so try it without them.
  kin = teachers.filter(at => not plan.additions[at].is_stray)
  if 1 < kin.size < teachers.size {
    second = plan_sharing(pictures, kin, tolerance, recipe)
    if second.size() < plan.size() { (plan, teachers) = (second, kin) }
  }

  // A teacher that gains nothing may lack artwork that the others have, and are each paying for.
  lessons = first.lessons(pictures)
  loop {
    sharers = teachers.filter(at => plan.additions[at].gains_by_sharing)
    if not (1 < sharers.size < teachers.size) { break }
    if Artwork.of(lessons, sharers).is_same == Artwork.of(lessons, teachers).is_same { break }
    (plan, teachers) = (plan_sharing(pictures, sharers, tolerance, recipe), sharers)
  }

  plan
}

fn plan_sharing(
  pictures: [Picture],
  teachers: [Int],
  tolerance: Tolerance,
  recipe: Recipe,
) -> Plan {
  claim result.names_its_common()
  claim result.matches_adding(pictures, tolerance)
  claim every alone: List<Int> {
    if are_sizes_alone(alone, pictures, tolerance) { result.is_within(alone) }
  }

  lessons = recipe.lessons(pictures)
  learned = match recipe.scope {
    :materials => learn.learn(lessons, teachers, tolerance, recipe.limit)
    :artwork_only => learn.artwork_only(lessons, teachers, tolerance)
  }

  chunks = color_chunks.usual(teachers.map(at => pictures[at].color_chunks))
  overlay_bytes = overlay.encode(lessons[teachers[0]], tolerance, learned.covered)
  file = common.encode(learned.layout, chunks, overlay_bytes)
  shared = common.decode(file) catch e { refused_new_common(e) }
  fitter = Fitter.of(shared)
  additions = parallel.filled_by(pictures.size, at => {
    // The ramps that were learned with the layout are sometimes better, and sometimes far worse.
    taught = addition.encode_shared(pictures[at], tolerance, shared, learned.ramps[at])
    fitted = fitted_addition(pictures[at], fitter, tolerance)
    sharing = if fitted.size < taught.size { fitted } else { taught }
    chunk_savings = addition.chunk_savings(pictures[at].color_chunks, shared)
    smaller_of(sharing, pictures[at], tolerance, chunk_savings)
  })

  is_bare = recipe.scope is :artwork_only and overlay_bytes.is_empty() and chunks == ColorChunks {}
  Plan { common: file, additions, is_bare }
}

// A tie goes to the independent file, which needs no other download.
fn smaller_of(
  take sharing: List<u8>,
  original: Picture,
  tolerance: Tolerance,
  chunk_savings: Size = 0,
) -> Draft {
  claim result.file.size <= (old sharing).size
  claim if result.storage is :shared { result.file == old sharing }
  claim if addition.encode_independent(original, tolerance) returns alone {
    if (old sharing).size < alone.size {
      result.storage is :shared and result.file == old sharing
    } else {
      result.storage is :independent and result.file == alone
    }
  }

  alone = addition.encode_within(original, tolerance, budget: 2 * sharing.size + chunk_savings)
    else return Draft { file: sharing, storage: :shared, is_stray: false, gains_by_sharing: true }

  if alone.size <= sharing.size { return Draft { file: alone, storage: :independent } }
  gains_by_sharing = sharing.size < alone.size - chunk_savings
  Draft { file: sharing, storage: :shared, gains_by_sharing }
}

// Whether the variants that share save more than the common part's size. One or two usually do.
fn pays_for_common(plan: Plan, pictures: [Picture], tolerance: Tolerance) -> Bool {
  claim every alone: List<Int> {
    if result and are_sizes_alone(alone, pictures, tolerance) and plan.is_within(alone) {
      plan.common.size + plan.additions.sum(draft => draft.file.size) < alone.sum()
    }
  }

  var debt = plan.common.size
  for at, draft in plan.additions {
    invariant every alone: List<Int> {
      if are_sizes_alone(alone, pictures, tolerance) and plan.is_within(alone) {
        plan.common.size + plan.additions[..at].sum(draft => draft.file.size)
          <= alone[..at].sum() + debt
      }
    }

    if draft.storage is :independent { continue }
    budget = draft.file.size + debt
    alone = addition.encode_within(pictures[at], tolerance, budget) else return true
    debt = budget - alone.size
  }

  false
}

fn refused_new_common(refusal: Refusal) -> never {
  panic("a new common part was refused: {refusal.message}")
}

fn checked(draft: Draft, shared: Common?, original: Picture, tolerance: Tolerance) -> Packed {
  claim result.file == draft.file and result.storage == draft.storage
  claim is_faithful(original, addition.decode(result.file, shared), tolerance)
  claim keeps_opacity(original, addition.decode(result.file, shared))
  claim if result.storage is :independent {
    is_faithful(original, addition.decode(result.file, none), tolerance)
  }

  decoded = addition.decode(
    draft.file,
    if draft.storage is :shared { shared } else { none },
  ) catch e {
    panic("a new addition was refused: {e.message}")
  }

  worst_error = tolerance.check(original, decoded) else panic("a new addition broke the limit")
  if not is_opacity_kept(original, decoded) { panic("a new addition lost its opacity") }
  Packed { file: draft.file, storage: draft.storage, worst_error }
}
