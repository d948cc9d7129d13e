// Finds the pixels at which one variant differs from all the others, which agree. A common part is
// learned as if that one agreed too, so the others still share their logo or backdrop.
import ../picture { Picture }
import ./discovery { least_variants_for_prints }

const band_size = 16_384

// A variant's picture, with what the others have at the `changed` pixels where it was the odd one.
pub data StandIn { variant: Int, picture: Picture, changed: Int }

// If there are enough teachers, only they're compared, so that a stray isn't a second odd one.
pub fn stand_ins(pictures: [Picture], teachers: [Int]) -> List<StandIn> {
  everyone = List.filled_by(pictures.size, at => at)
  voters = if teachers.size >= least_variants_for_prints { teachers } else { everyone[..] }
  if voters.size < least_variants_for_prints { return [] }

  // This counts the voters that differ from the usual pixel, but only the first few.
  usual = majority(pictures[voters[0]], pictures[voters[1]], pictures[voters[2]])
  var dissent = List.filled(usual.size, u8(0))
  dissent.parallel_chunks(band_size, (start, edit band) => {
    for variant in voters {
      count_dissent(usual[start..], pictures[variant].pixels[start..], edit band)
    }
  })

  var disputed = List<Int>()
  for at, count in dissent {
    if count == 1 { disputed.push(at) }
  }

  voters.filter_map(variant => {
    own = disputed.filter(at => pictures[variant].pixels[at] != usual[at])
    if own.is_empty() { return none }

    var picture = copy pictures[variant]
    for at in own { picture.pixels[at] = usual[at] }
    StandIn { variant, picture, changed: own.size }
  })
}

// Wherever at most one variant is odd, this is what the others have.
fn majority(a: Picture, b: Picture, c: Picture) -> List<picture.Pixel> {
  List.filled_by(a.pixels.size, at => if a.pixels[at] == b.pixels[at] {
    a.pixels[at]
  } else {
    c.pixels[at]
  })
}

simd fn count_dissent(usual: [picture.Pixel], own: [picture.Pixel], edit counts: [u8]) {
  require usual.size >= counts.size, own.size >= counts.size

  for at, edit count in counts {
    count = min(count, 2) + u8(Int(usual[at].load_le32(0) != own[at].load_le32(0)))
  }
}
