// A pack's files before they're checked, and the choice between sharing and storing independently.
part of packer

// A pack that hasn't been checked yet. A bare one's common part holds nothing from the pictures.
// Noise can still cost a little less with it, but that's no reason to depend on a second file.
data Plan { common: List<u8>, additions: List<Draft>, is_bare: Bool = false }

// A stray is a variant that sharing doesn't even halve, such as a picture of something else. Both
// of these marks go by the pixels alone, since any picture can share a profile.
data Draft {
  file: List<u8>,
  storage: Storage,
  is_stray: Bool = true,
  gains_by_sharing: Bool = false,
}

spec fn Plan.is_within(self, alone: [Int]) -> Bool {
  @additions.size == alone.size and every at, draft in @additions { draft.file.size <= alone[at] }
}

spec fn Plan.names_its_common(self) -> Bool {
  every draft in @additions {
    if draft.storage is :shared { addition.belongs_with(draft.file, crc.crc64(0, @common)) }
  }
}

// Whether no addition is larger than the one that `add` would make for this common part.
spec fn Plan.matches_adding(self, pictures: [Picture], tolerance: Tolerance) -> Bool {
  @additions.size == pictures.size and every at in 0..pictures.size {
    if common.decode_if_any(@common) returns shared
        and add(pictures[at], shared, tolerance) returns added
        and addition.encode_independent(pictures[at], tolerance) returns _ {
      @additions[at].file.size <= added.file.size
    }
  }
}

fn Plan.size(self) -> Int { @common.size + @additions_size() }

fn Plan.additions_size(self) -> Int { @additions.sum(draft => draft.file.size) }

// Returns a shared addition whose ramps are fitted to the finished common part.
fn fitted_addition(original: Picture, fitter: Fitter, tolerance: Tolerance) -> List<u8> {
  addition.encode_shared(original, tolerance, fitter.shared, fitter.ramps_for(original, tolerance))
}

fn independent(original: Picture, tolerance: Tolerance) -> Draft {
  Draft { file: addition.encode_independent(original, tolerance), storage: :independent }
}

// A tie goes to the independent file, which needs no other download.
fn smaller_of(
  take sharing: List<u8>,
  original: Picture,
  tolerance: Tolerance,
  chunk_savings: Size = 0,
) -> Draft {
  claim result.file.size <= (old sharing).size
  claim if result.storage is :shared { result.file == old sharing }
  claim if addition.encode_independent(original, tolerance) returns alone {
    if (old sharing).size < alone.size {
      result.storage is :shared and result.file == old sharing
    } else {
      result.storage is :independent and result.file == alone
    }
  }

  alone = addition.encode_within(original, tolerance, budget: 2 * sharing.size + chunk_savings)
    else return Draft { file: sharing, storage: :shared, is_stray: false, gains_by_sharing: true }

  if alone.size <= sharing.size { return Draft { file: alone, storage: :independent } }
  gains_by_sharing = sharing.size < alone.size - chunk_savings
  Draft { file: sharing, storage: :shared, gains_by_sharing }
}

// Whether the variants that share save more than the common part's size. One or two usually do.
fn pays_for_common(plan: Plan, pictures: [Picture], tolerance: Tolerance) -> Bool {
  claim every alone: List<Int> {
    if result and are_sizes_alone(alone, pictures, tolerance) and plan.is_within(alone) {
      plan.common.size + plan.additions.sum(draft => draft.file.size) < alone.sum()
    }
  }

  var debt = plan.common.size
  for at, draft in plan.additions {
    invariant every alone: List<Int> {
      if are_sizes_alone(alone, pictures, tolerance) and plan.is_within(alone) {
        plan.common.size + plan.additions[..at].sum(draft => draft.file.size)
          <= alone[..at].sum() + debt
      }
    }

    if draft.storage is :independent { continue }
    budget = draft.file.size + debt
    alone = addition.encode_within(pictures[at], tolerance, budget) else return true
    debt = budget - alone.size
  }

  false
}
