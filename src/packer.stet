// Turns a product's pictures into files. This file has what `pack` and `add` promise, and the check
// that decodes each new addition. search.stet looks for a common part, and plan.stet decides
// whether sharing it pays.
import crc
import parallel
import ./color_chunks { ColorChunks }
import ./format/addition
import ./format/common { Common }
import ./format/envelope { Refusal }
import ./format/overlay
import ./learn/artwork { Artwork }
import ./learn/fitter { Fitter }
import ./learn/learn
import ./learn/likeness
import ./learn/odd { StandIn }
import ./picture { Picture }
import ./tolerance { Tolerance, is_faithful, is_opacity_kept, keeps_opacity }

part plan, search

pub type Storage = shared | independent

pub data Packed { file: List<u8>, storage: Storage, worst_error: u8 }

// `common` is empty if no variant shares.
pub data Pack { common: List<u8>, material_count: Int, additions: List<Packed> }

// Whether these are the sizes of the variants' files when each is stored independently.
pub spec fn are_sizes_alone(sizes: [Int], pictures: [Picture], tolerance: Tolerance) -> Bool {
  sizes.size == pictures.size and every at in 0..pictures.size {
    addition.encode_independent(pictures[at], tolerance) returns _
      and addition.encode_independent(pictures[at], tolerance).size == sizes[at]
  }
}

// The pictures have to be of one size.
pub fn pack(pictures: [Picture], tolerance: Tolerance) -> Pack {
  claim result.additions.size == pictures.size

  // Each picture comes back from just the common part's bytes and its own addition's.
  claim every at in 0..pictures.size {
    is_faithful(
      pictures[at],
      addition.decode(result.additions[at].file, common.decode_if_any(result.common)),
      tolerance,
    )
  }

  claim every at in 0..pictures.size {
    keeps_opacity(
      pictures[at],
      addition.decode(result.additions[at].file, common.decode_if_any(result.common)),
    )
  }

  // One that's reported as independent comes back with no common part.
  claim every at in 0..pictures.size {
    if result.additions[at].storage is :independent {
      is_faithful(pictures[at], addition.decode(result.additions[at].file, none), tolerance)
    }
  }

  // One that shares is refused without a common part, or with one that has another CRC-64.
  claim every added in result.additions {
    every other: Common? {
      if added.storage is :shared and addition.decode(added.file, other) succeeds {
        other is some(given) and given.id == crc.crc64(0, result.common)
      }
    }
  }

  // No addition is larger than its variant stored independently, and nor is the whole pack.
  claim every alone: List<Int> {
    if are_sizes_alone(alone, pictures, tolerance) {
      result.common.size + result.additions.sum(added => added.file.size) <= alone.sum()
        and every at, added in result.additions { added.file.size <= alone[at] }
    }
  }

  // Nor is one over twice what `add` would make of its picture, with the same common part.
  claim every at in 0..pictures.size {
    if add(pictures[at], common.decode_if_any(result.common), tolerance) returns added
        and addition.encode_independent(pictures[at], tolerance) returns _ {
      result.additions[at].file.size <= 2 * added.file.size
    }
  }

  plan = if pictures.size > 1 and worthwhile_sharing(pictures, tolerance) is some(sharing) {
    sharing
  } else {
    Plan { common: [], additions: parallel.map(pictures, image => independent(image, tolerance)) }
  }

  // The check starts from the bytes that will be saved, as a page would.
  shared = common.decode_if_any(plan.common) catch e { refused_new_common(e) }
  additions = parallel.filled_by(pictures.size, at => {
    checked(plan.additions[at], shared, pictures[at], tolerance)
  })

  Pack { common: plan.common, material_count: shared?.layout.materials.size else 0, additions }
}

// Returns the addition of one more picture, for a common part that's already published.
pub fn add(original: Picture, shared: Common?, tolerance: Tolerance) -> Packed {
  claim is_faithful(original, addition.decode(result.file, shared), tolerance)
  claim keeps_opacity(original, addition.decode(result.file, shared))
  claim if result.storage is :independent {
    is_faithful(original, addition.decode(result.file, none), tolerance)
  }

  // It's smaller than the variant stored independently, or else it's just that file.
  claim if addition.encode_independent(original, tolerance) returns alone {
    if result.storage is :shared { result.file.size < alone.size } else { result.file == alone }
  }

  draft = if shared is some(given) {
    smaller_of(fitted_addition(original, Fitter.of(given), tolerance), original, tolerance)
  } else {
    independent(original, tolerance)
  }

  checked(draft, shared, original, tolerance)
}

// Describes an addition that was saved earlier. Returns none if it doesn't give this picture.
pub fn recognize(file: [u8], original: Picture, shared: Common?, tolerance: Tolerance) -> Packed? {
  claim if succeeds {
    (result is not none) == is_faithful(original, addition.decode(file, shared), tolerance)
  }

  claim if succeeds and result is some(found) { found.file == file }

  worst_error = try tolerance.check(original, addition.decode(file, shared))
  storage: Storage = if addition.is_shared(file) { :shared } else { :independent }
  Packed { file, storage, worst_error }
}

fn refused_new_common(refusal: Refusal) -> never {
  panic("a new common part was refused: {refusal.message}")
}

fn checked(draft: Draft, shared: Common?, original: Picture, tolerance: Tolerance) -> Packed {
  claim result.file == draft.file and result.storage == draft.storage
  claim is_faithful(original, addition.decode(result.file, shared), tolerance)
  claim keeps_opacity(original, addition.decode(result.file, shared))
  claim if result.storage is :independent {
    is_faithful(original, addition.decode(result.file, none), tolerance)
  }

  decoded = addition.decode(
    draft.file,
    if draft.storage is :shared { shared } else { none },
  ) catch e {
    panic("a new addition was refused: {e.message}")
  }

  worst_error = tolerance.check(original, decoded) else panic("a new addition broke the limit")
  if not is_opacity_kept(original, decoded) { panic("a new addition lost its opacity") }
  Packed { file: draft.file, storage: draft.storage, worst_error }
}
