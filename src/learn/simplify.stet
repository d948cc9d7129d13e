// The search is greedy, so it can keep a material that later ones make unnecessary, or find the
// dark and light halves of one material separately. This undoes both.
part of discovery

// A material is judged by about this many of its samples.
const jury_size = 200

// Each of these samples stands for `stride` of a material's.
data Jury { samples: List<Int>, stride: Int }

fn Search.simplify(edit self) {
  var juries = @juries()
  for material in reverse 0..@curves.size {
    if @curves.size == 1 { return }

    var others = @curves[..material] + @curves[material + 1..]
    if @is_worse_with(others, juries[material]) {
      (partner, merged) = @find_merger(material, juries) else continue
      others[partner] = merged
    }

    @curves.clear()
    for edit sample in @samples { sample.cost = unexplained_cost }
    for curve in take others { @adopt(curve) }
    juries = @juries()
  }
}

fn Search.juries(self) -> List<Jury> {
  var members = List.filled(@curves.size, List<Int>())
  for index, sample in @samples { members[sample.material].push(index) }
  members.map(indexes => {
    stride = indexes.size / jury_size + 1
    Jury {
      samples: List.filled_by(indexes.size.ceil_div(stride), at => indexes[at * stride]),
      stride,
    }
  })
}

// Whether having only these curves would cost the jury's material more than a ramp does.
simd fn Search.is_worse_with(self, curves: [Curve], jury: Jury) -> Bool {
  var loss = 0, harmed = 0
  for index in jury.samples {
    var cost = unexplained_cost
    for curve in curves { cost = min(cost, @match_of(curve, index).cost) }
    if is_clearly_better(@samples[index].cost, cost) {
      loss += cost - @samples[index].cost
      harmed += 1
    }
  }

  // A few of any material's samples lie at its edges, where another curve may happen to pass.
  harmed * 10 > jury.samples.size and @is_worth_a_ramp(loss * jury.stride, harmed * jury.stride)
}

// Returns an earlier material, and one curve that can stand for both.
fn Search.find_merger(self, material: Int, juries: [Jury]) -> (Int, Curve)? {
  own = juries[material]
  for partner in 0..material {
    reach = 4 * @panel.variants.size
    if own.samples.all(index => @match_of(@curves[partner], index).distance > reach) { continue }
    merged = [@curve_through(own.samples + juries[partner].samples)]
    if not @is_worse_with(merged, own) and not @is_worse_with(merged, juries[partner]) {
      return (partner, merged[0])
    }
  }

  none
}

// The samples have no shades in common yet, so they start in order of brightness.
fn Search.curve_through(self, samples: [Int]) -> Curve {
  members = samples.map(index => {
    signature = @samples[index].signature
    Member { shade: signature.brightness() / (3 * @panel.variants.size), signature }
  })

  first = Curve.fitted(members, growing)
  @fitted_to(samples.map(index => @match_of(first, index)), growing)
}
