// The search is greedy, so it can keep a material that later ones make unnecessary, or find the
// dark and light halves of one material separately. This undoes both.
part of discovery

// Two materials that are nearly alike are speckled together, which costs the common part about this
// much for each pixel of one of them, in half bits.
const speckle_cost = 6

fn Search.simplify(edit self) {
  var owned = @samples_by_material()
  for material in reverse 0..@curves.size {
    if @curves.size == 1 { return }

    var others = @curves[..material] + @curves[material + 1..]
    if @is_worse_with(others, owned[material], owned[material].size) {
      (partner, merged) = @find_merger(material, owned) else continue
      others[partner] = merged
    }

    @curves.clear()
    for edit sample in @samples { sample.cost = unexplained_cost }
    for curve in take others { @adopt(curve) }
    owned = @samples_by_material()
  }
}

fn Search.samples_by_material(self) -> List<List<Int>> {
  var owned = List.filled(@curves.size, List<Int>())
  if owned.is_empty() { return owned }
  for index, sample in @samples { owned[sample.material].push(index) }
  owned
}

// Whether having only these curves would cost these samples more than a ramp and its speckles do.
simd fn Search.is_worse_with(self, curves: [Curve], samples: [Int], speckles: Int) -> Bool {
  var loss = -speckle_cost * speckles, harmed = 0
  for index in samples {
    var cost = unexplained_cost
    for curve in curves { cost = min(cost, @match_of(curve, index).cost) }
    if is_clearly_better(@samples[index].cost, cost) {
      loss += cost - @samples[index].cost
      harmed += 1
      if @is_worth_a_ramp(loss, harmed) { return true }
    }
  }

  false
}

// Returns an earlier material, and one curve that can stand for both.
simd fn Search.find_merger(self, material: Int, owned: [List<Int>]) -> (Int, Curve)? {
  own = @curves[material].shades
  for partner, curve in @curves[..material] {
    reach = 4 * @panel.variants.size
    if own.all(point => errors(point, curve.shades[curve.nearest(point)]).sum() > reach) {
      continue
    }

    // Border pixels could draw the new curve along an edge, from one material into the other.
    both = copy owned[material] + owned[partner]
    inner = both.filter(index => @samples[index].is_inner)
    if inner.is_empty() { continue }
    merged = @curve_through(inner)
    if not @is_worse_with([merged], both, min(owned[material].size, owned[partner].size)) {
      return (partner, merged)
    }
  }

  none
}

// The samples have no shades in common yet, so they start in order of brightness.
fn Search.curve_through(self, samples: [Int]) -> Curve {
  channels = 3 * @panel.variants.size
  by_brightness = samples.map(sample => {
    Match {
      sample,
      shade: @samples[sample].signature.brightness() / channels,
      distance: 0,
      cost: 0,
    }
  })

  first = @fitted_to(by_brightness, growing)
  @fitted_to(samples.map(index => @match_of(first, index)), growing)
}
