// Finds the strokes that were drawn out of turn.
import ./pairing { Pair }

// `stroke` was drawn on the wrong side of `other`, and belongs next to it. Both are strokes of the
// model.
pub data Misorder { stroke: Size, other: Size }

fn are_swapped(a: Pair, b: Pair) -> Bool {
  (a.model < b.model and a.drawn > b.drawn) or (a.model > b.model and a.drawn < b.drawn)
}

// Whichever of two strokes comes first in the model wasn't drawn later.
pub spec fn is_in_order(pairs: [Pair]) -> Bool {
  every a in pairs {
    every b in pairs {
      if a.model < b.model { a.drawn <= b.drawn }
    }
  }
}

// The two strokes were drawn the wrong way round, and `other` is where `stroke` belongs: no stroke
// that's numbered between them was drawn on the wrong side of `stroke` too.
pub spec fn is_true_of(slip: Misorder, pairs: [Pair]) -> Bool {
  any a in pairs {
    any b in pairs {
      a.model == slip.stroke
        and b.model == slip.other
        and not is_in_order([a, b])
        and every c in pairs {
          if b.model < c.model < a.model or a.model < c.model < b.model { is_in_order([a, c]) }
        }
    }
  }
}

// They're in order once this stroke is left out.
spec fn is_in_order_without(stroke: Size, pairs: [Pair]) -> Bool {
  every a in pairs {
    every b in pairs {
      if a.model < b.model and a.model != stroke and b.model != stroke { a.drawn <= b.drawn }
    }
  }
}

// No stroke is in two pairs, and just one is out of turn.
pub spec fn is_one_slip(pairs: [Pair]) -> Bool {
  (every j in 0..pairs.size {
    every i in 0..j {
      pairs[i].drawn != pairs[j].drawn and pairs[i].model != pairs[j].model
    }
  })
    and not is_in_order(pairs)
    and any stray in pairs { is_in_order_without(stray.model, pairs) }
}

// When a stroke is drawn by someone who does just as she's told. Turns are doubled, to leave room
// for the stroke that moves right before or after `place`.
spec fn turn_as_told(pair: Pair, slip: Misorder, place: Pair) -> Int {
  if pair.model != slip.stroke { return 2 * pair.drawn }
  if slip.stroke > slip.other { 2 * place.drawn + 1 } else { 2 * place.drawn - 1 }
}

pub spec fn is_mended_by(slip: Misorder, pairs: [Pair]) -> Bool {
  every place in pairs {
    every a in pairs {
      every b in pairs {
        if place.model == slip.other and a.model < b.model {
          turn_as_told(a, slip, place) < turn_as_told(b, slip, place)
        }
      }
    }
  }
}

// Of any two strokes that were drawn the wrong way round, at least one is corrected.
pub spec fn covers_every_swap(slips: [Misorder], pairs: [Pair]) -> Bool {
  every a in pairs {
    every b in pairs {
      if a.model < b.model and a.drawn > b.drawn {
        any slip in slips { slip.stroke == a.model or slip.stroke == b.model }
      }
    }
  }
}

// If just one stroke is out of turn, there's one correction, and doing as it says gives the model's
// order.
pub proof fn doing_as_told_mends_the_order(pairs: [Pair]) {
  require is_one_slip(pairs)
  claim if misordered(pairs) returns slips { slips.size == 1 and is_mended_by(slips[0], pairs) }
}

// One stroke that's drawn early pushes all that it skips out of place, but it's only one mistake.
// So this blames the stroke that's on the wrong side of the most others, until the rest agree.
pub fn misordered(pairs: [Pair]) -> List<Misorder> {
  claim result.is_empty() == is_in_order(pairs)
  claim every slip in result { is_true_of(slip, pairs) }
  claim covers_every_swap(result, pairs)
  claim if pairs.all_distinct(pair => pair.model) { result.all_distinct(slip => slip.stroke) }
  claim if is_one_slip(pairs) {
    result.size == 1 and is_in_order_without(result[0].stroke, pairs)
  }

  var rest = pairs.list(), found = List<Misorder>()
  loop {
    invariant every pair in rest { pairs.has(pair) }
    invariant every pair in pairs {
      rest.has(pair) or found.any(slip => slip.stroke == pair.model)
    }

    invariant if pairs.all_distinct(pair => pair.model) {
      rest.all_distinct(pair => pair.model)
        and found.all_distinct(slip => slip.stroke)
        and every slip in found {
          every pair in rest { pair.model != slip.stroke }
        }
    }

    invariant if found.is_empty() { rest == pairs } else { not is_in_order(pairs) }
    invariant if is_one_slip(pairs) and not found.is_empty() {
      found.size == 1 and is_in_order_without(found[0].stroke, pairs) and is_in_order(rest)
    }

    (at, furthest) = worst_offender(rest) else return found
    proof if is_one_slip(pairs) { worst_is_the_slip(pairs, rest[at], furthest) }
    found.push(Misorder {
      stroke: rest[at].model,
      other: place_of(rest[at], furthest, pairs).model,
    })

    rest.remove(at)
  }
}

// The nearest stroke that `pair` has passed, on the same side of it as `furthest`. That may be one
// that's out of turn itself.
fn place_of(pair: Pair, furthest: Pair, pairs: [Pair]) -> Pair {
  proved require pairs.has(pair), pairs.has(furthest), are_swapped(pair, furthest)
  claim is_true_of(Misorder { stroke: pair.model, other: result.model }, pairs)

  var place = furthest
  for at, other in pairs {
    invariant every seen in pairs[..at] {
      if place.model < seen.model < pair.model or pair.model < seen.model < place.model {
        not are_swapped(pair, seen)
      }
    }

    is_nearer = place.model < other.model < pair.model or pair.model < other.model < place.model
    if is_nearer and are_swapped(pair, other) { place = other }
  }

  place
}

// That stroke's position, and the furthest stroke that it has passed, which says whether it came
// early or late.
fn worst_offender(pairs: [Pair]) -> (Int, Pair)? {
  claim (result is none) == is_in_order(pairs)
  claim if result is some((at, other)) {
    0 <= at < pairs.size
      and pairs.has(other)
      and are_swapped(pairs[at], other)
      and every pair in pairs { passes(pair, pairs) <= passes(pairs[at], pairs) }
  }

  var worst: (Int, Pair)? = none, most_passed = 0
  for at, pair in pairs {
    invariant if worst is none {
      most_passed == 0 and every a in pairs[..at] {
        every b in pairs { not are_swapped(a, b) }
      }
    }

    invariant every seen in pairs[..at] { passes(seen, pairs) <= most_passed }
    invariant if worst is some((found, _)) {
      0 <= found < at and passes(pairs[found], pairs) == most_passed
    }

    passed = pairs.filter(other => are_swapped(pair, other))
    furthest = passed.max_by(other => (other.model - pair.model).abs()) else continue
    if passed.size >= most_passed { (worst, most_passed) = ((at, furthest), passed.size) }
  }

  worst
}

spec fn passes(pair: Pair, pairs: [Pair]) -> Int { pairs.count(other => are_swapped(pair, other)) }

// Any other stroke has passed only the stray one. So if it's the worst, the two are neighbors, and
// either can be blamed.
proof fn worst_is_the_slip(pairs: [Pair], worst: Pair, other: Pair) {
  require is_one_slip(pairs), pairs.has(worst), pairs.has(other), are_swapped(worst, other)
  require every pair in pairs { passes(pair, pairs) <= passes(worst, pairs) }
  claim is_in_order_without(worst.model, pairs)

  if is_in_order_without(worst.model, pairs) { return }
  prove is_in_order_without(other.model, pairs)
  prove every pair in pairs {
    if are_swapped(worst, pair) { pair == other }
  }

  prove passes(other, pairs) <= 1
  prove every pair in pairs {
    if are_swapped(other, pair) { pair == worst }
  }
}
