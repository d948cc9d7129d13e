// A pack's files before they're checked, and the choice between sharing and storing independently.
part of packer

// A pack that hasn't been checked yet.
data Plan { common: List<u8>, additions: List<Draft> }

// An addition that hasn't been checked yet.
data Draft { file: List<u8>, storage: Storage }

// What the search keeps true of every plan that it makes, however good or bad its common part is.
spec fn Plan.is_sound(self, pictures: [Picture], tolerance: Tolerance) -> Bool {
  @names_its_common() and @matches_adding(pictures, tolerance) and every alone: List<Int> {
    if are_sizes_alone(alone, pictures, tolerance) { @is_within(alone) }
  }
}

spec fn Plan.is_within(self, alone: [Int]) -> Bool {
  @additions.size == alone.size and every at, draft in @additions { draft.file.size <= alone[at] }
}

spec fn Plan.names_its_common(self) -> Bool {
  every draft in @additions {
    if draft.storage is :shared { addition.belongs_with(draft.file, crc.crc64(0, @common)) }
  }
}

// Whether no addition is larger than the one that `add` would make for this common part.
spec fn Plan.matches_adding(self, pictures: [Picture], tolerance: Tolerance) -> Bool {
  @additions.size == pictures.size and every at in 0..pictures.size {
    if common.decode_if_any(@common) returns shared
        and add(pictures[at], shared, tolerance) returns added
        and addition.encode_independent(pictures[at], tolerance) returns _ {
      @additions[at].file.size <= added.file.size
    }
  }
}

fn Plan.size(self) -> Int { @common.size + @additions_size() }

fn Plan.additions_size(self) -> Int { @additions.sum(draft => draft.file.size) }

// Returns a shared addition whose ramps are fitted to the finished common part.
fn fitted_addition(original: Picture, fitter: Fitter, tolerance: Tolerance) -> List<u8> {
  addition.encode_shared(original, tolerance, fitter.shared, fitter.ramps_for(original, tolerance))
}

fn independent(original: Picture, tolerance: Tolerance) -> Draft {
  Draft { file: addition.encode_independent(original, tolerance), storage: :independent }
}

// Whether it's the shared file if that's smaller than the independent one, and otherwise that one.
spec fn Draft.is_smaller_of(self, sharing: [u8], original: Picture, tolerance: Tolerance) -> Bool {
  @file.size <= sharing.size
    and (@storage is :independent or @file == sharing)
    and if addition.encode_independent(original, tolerance) returns alone {
      if sharing.size < alone.size {
        @storage is :shared and @file == sharing
      } else {
        @storage is :independent and @file == alone
      }
    }
}

fn smaller_of(take sharing: List<u8>, original: Picture, tolerance: Tolerance) -> Draft {
  claim result.is_smaller_of(old sharing, original, tolerance)

  alone = addition.encode_within(original, tolerance, budget: sharing.size)
  Draft.choose(sharing, alone)
}

// `alone` is none if it's known to be the larger. A tie goes to the independent file, which needs
// no other download.
fn Draft.choose(take sharing: List<u8>, take alone: List<u8>?) -> Draft {
  match take alone {
    some(file) if file.size <= sharing.size => Draft { file, storage: :independent }
    else => Draft { file: sharing, storage: :shared }
  }
}

// Whether the variants that share save more than the common part's size. One or two usually do.
fn pays_for_common(plan: Plan, pictures: [Picture], tolerance: Tolerance) -> Bool {
  claim every alone: List<Int> {
    if result and are_sizes_alone(alone, pictures, tolerance) and plan.is_within(alone) {
      plan.common.size + plan.additions.sum(draft => draft.file.size) < alone.sum()
    }
  }

  var debt = plan.common.size
  for at, draft in plan.additions {
    invariant every alone: List<Int> {
      if are_sizes_alone(alone, pictures, tolerance) and plan.is_within(alone) {
        plan.common.size + plan.additions[..at].sum(draft => draft.file.size)
          <= alone[..at].sum() + debt
      }
    }

    if draft.storage is :independent { continue }
    budget = draft.file.size + debt
    alone = addition.encode_within(pictures[at], tolerance, budget) else return true
    debt = budget - alone.size
  }

  false
}
