// Turns a product's pictures into files, and checks each by decoding it.
import parallel
import ./format/addition
import ./format/coder { no_budget }
import ./picture { Picture }
import ./tolerance { Tolerance }

pub data Packed { file: List<u8>, worst_error: u8 }

pub data Pack { additions: List<Packed> }

// The pictures have to be of one size.
pub fn pack(pictures: [Picture], tolerance: Tolerance) -> Pack {
  additions = parallel.map(pictures, original => {
    file =
      addition.encode_independent(original, tolerance, no_budget) else panic("it has no budget")
    checked(file, original, tolerance)
  })

  Pack { additions }
}

fn checked(take file: List<u8>, original: Picture, tolerance: Tolerance) -> Packed {
  decoded = addition.decode(file, none) catch e { panic("a new addition was refused: {e.message}") }
  worst_error = tolerance.check(original, decoded) else panic("a new addition broke the limit")
  Packed { file, worst_error }
}
