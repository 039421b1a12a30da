// A mark as a list of corrections, each under one of the four headings that are tracked separately.
import ../characters/character { Character, Part }
import ../marking/flaw { Misshape, Stretch }
import ../marking/ink { Line }
import ../marking/mark { Mark }
import ../marking/order { Misorder, is_mended_by, is_one_slip }
import ../marking/seam { Split }

pub table Aspect | label: Str {
  strokes        | "Strokes"
  order          | "Order"
  direction      | "Direction"
  shape          | "Shape"
}

pub type Fault =
  | missing(Size)
  | extra(Size)
  | misordered(Misorder)
  | backward(Size)
  | misshapen(Misshape)
  | small(Part)
  | apart(Split)
  | stretched(Stretch)

pub fn Fault.aspect(self) -> Aspect {
  claim (result == :strokes) == (self is :missing(_) | :extra(_))
  claim (result == :order) == (self is :misordered(_))
  claim (result == :direction) == (self is :backward(_))

  match self {
    :missing(_) | :extra(_) => :strokes
    :misordered(_) => :order
    :backward(_) => :direction
    :misshapen(_) | :small(_) | :apart(_) | :stretched(_) => :shape
  }
}

// The strokes of the model that the fault is about.
pub fn Fault.strokes(self) -> List<Size> {
  claim every at: Size { result.has(at) == is_about(self, at) }

  match self {
    :missing(at) | :backward(at) => [at]
    :misordered(slip) => [slip.stroke]
    :misshapen(found) => [found.stroke]
    :small(part) => part.strokes
    :extra(_) | :apart(_) | :stretched(_) => []
  }
}

// A stroke isn't at fault just because a correction measures another against it.
spec fn is_about(fault: Fault, at: Size) -> Bool {
  fault == :missing(at)
    or fault == :backward(at)
    or (fault is :misordered(slip) and slip.stroke == at)
    or (fault is :misshapen(found) and found.stroke == at)
    or (fault is :small(part) and part.strokes.has(at))
}

pub spec fn is_found_in(mark: Mark, fault: Fault) -> Bool {
  match fault {
    :missing(at) => mark.missing.has(at)
    :extra(at) => mark.extra.has(at)
    :misordered(slip) => mark.misordered.has(slip)
    :backward(at) => mark.backward.has(at)
    :misshapen(found) => mark.shape.misshapen.has(found)
    :small(part) => mark.shape.small.has(part)
    :apart(split) => mark.shape.apart.has(split)
    :stretched(way) => mark.shape.stretch == way
  }
}

// Each mistake in the mark, as a correction.
pub spec fn all_found(mark: Mark) -> [Fault] {
  mark.missing.map(at => Fault.missing(at))
    + mark.extra.map(at => Fault.extra(at))
    + mark.misordered.map(slip => Fault.misordered(slip))
    + mark.backward.map(at => Fault.backward(at))
    + mark.shape.misshapen.map(found => Fault.misshapen(found))
    + mark.shape.small.map(part => Fault.small(part))
    + mark.shape.apart.map(split => Fault.apart(split))
    + if mark.shape.stretch is some(way) { [Fault.stretched(way)] } else { [] }
}

pub fn faults(mark: Mark) -> List<Fault> {
  claim never panics

  // No correction is dropped, repeated or made up.
  claim is_permutation(result, all_found(mark))
  claim result.size == mark.mistakes()
  claim every fault: Fault { result.has(fault) == is_found_in(mark, fault) }

  claim result.any(fault => fault.aspect() == :order) == not mark.misordered.is_empty()
  claim result.is_empty() == mark.is_perfect()
  claim if mark.looks_right() and mark.backward.is_empty() {
    every fault in result { fault.aspect() == :order }
  }

  (extra, slips) = (mark.extra.sorted(), mark.misordered.sorted_by(slip => slip.stroke))
  proof permutation_map(extra, mark.extra, at => Fault.extra(at))
  proof permutation_map(slips, mark.misordered, slip => Fault.misordered(slip))

  var found = mark.missing.map(at => Fault.missing(at))
  found.append(extra.map(at => Fault.extra(at)))
  found.append(slips.map(slip => Fault.misordered(slip)))
  found.append(mark.backward.map(at => Fault.backward(at)))
  found.append(mark.shape.misshapen.map(misshape => Fault.misshapen(misshape)))
  found.append(mark.shape.small.map(part => Fault.small(part)))
  found.append(mark.shape.apart.map(split => Fault.apart(split)))
  if mark.shape.stretch is some(stretch) { found.push(:stretched(stretch)) }
  prove if mark.misordered.first() is some(slip) { found.has(:misordered(slip)) }
  found
}

pub type Verdict = right | wrong | unjudged

pub spec fn mistakes_under(mark: Mark, aspect: Aspect) -> Int {
  match aspect {
    :strokes => mark.stroke_mistakes()
    :order => mark.misordered.size
    :direction => mark.backward.size
    :shape => mark.shape_mistakes()
  }
}

// It takes two strokes to have an order, and one to have a direction or a shape. A clean copy is
// right under every heading, even if it's just one stroke.
pub spec fn earns_credit(mark: Mark, aspect: Aspect) -> Bool {
  mark.mistakes() == 0
    or (mistakes_under(mark, aspect) == 0
      and (aspect != :order or mark.judged_for_order().size >= 2)
      and (aspect == :strokes or mark.pairs.size >= 1))
}

// A scribble earns no credit for an order, a direction or a shape that couldn't be judged.
pub fn verdict(mark: Mark, aspect: Aspect) -> Verdict {
  claim (result == :wrong) == (mistakes_under(mark, aspect) > 0)
  claim (result == :right) == earns_credit(mark, aspect)

  found = faults(mark)
  proof each_heading_is_listed(mark, found, aspect)
  if found.any(fault => fault.aspect() == aspect) { return :wrong }
  can_be_judged = match aspect {
    :strokes => true
    :order => mark.judged_for_order().size >= 2
    :direction | :shape => not mark.pairs.is_empty()
  }

  if can_be_judged or mark.is_perfect() { :right } else { :unjudged }
}

proof fn each_heading_is_listed(mark: Mark, found: [Fault], aspect: Aspect) {
  require every fault: Fault { found.has(fault) == is_found_in(mark, fault) }
  claim found.any(fault => fault.aspect() == aspect) == (mistakes_under(mark, aspect) > 0)

  prove if mark.missing.first() is some(at) { found.has(:missing(at)) }
  prove if mark.extra.first() is some(at) { found.has(:extra(at)) }
  prove if mark.misordered.first() is some(slip) { found.has(:misordered(slip)) }
  prove if mark.backward.first() is some(at) { found.has(:backward(at)) }
  prove if mark.shape.misshapen.first() is some(misshape) { found.has(:misshapen(misshape)) }
  prove if mark.shape.small.first() is some(part) { found.has(:small(part)) }
  prove if mark.shape.apart.first() is some(split) { found.has(:apart(split)) }
  prove if mark.shape.stretch is some(way) { found.has(:stretched(way)) }
}

// Extra and missing strokes are always named: the corrections list just those that are in no pair.
pub proof fn extra_and_missing_are_always_named(drawing: [Line], character: Character, at: Size) {
  claim if mark.mark(drawing, character) returns found {
    faults(found).has(:extra(at))
        == (at < drawing.size and not found.pairs.any(pair => pair.drawn == at))
      and faults(found).has(:missing(at))
        == (at < character.strokes.size and not found.pairs.any(pair => pair.model == at))
  }
}

// A correct shape that's drawn out of order has no correction but for order.
pub proof fn out_of_order_is_only_that(correct: [Line], shuffled: [Line], character: Character) {
  require is_permutation(correct, shuffled)
  claim if mark.mark(correct, character) returns first {
    if mark.mark(shuffled, character) returns second {
      if first.is_perfect() {
        every fault in faults(second) { fault.aspect() == :order }
      }
    }
  }

  mark.order_counts_only_as_order(correct, shuffled, character)
}

// Whatever else is wrong with a drawing, its order changes no heading but Order.
pub proof fn order_has_its_own_heading(
  drawing: [Line],
  shuffled: [Line],
  character: Character,
  aspect: Aspect,
) {
  require is_permutation(drawing, shuffled), aspect != :order
  claim if mark.mark(drawing, character) returns first {
    if mark.mark(shuffled, character) returns second {
      verdict(first, aspect) == verdict(second, aspect)
    }
  }

  mark.order_counts_only_as_order(drawing, shuffled, character)
}

// One stroke out of turn gets one correction of order in the list, and obeying it mends the order.
pub proof fn one_slip_is_one_correction(drawing: [Line], character: Character) {
  claim if mark.mark(drawing, character) returns found {
    if is_one_slip(found.judged_for_order()) {
      faults(found).count(fault => fault is :misordered(_)) == 1 and every fault in faults(found) {
        if fault is :misordered(slip) { is_mended_by(slip, found.judged_for_order()) }
      }
    }
  }

  slips_are_counted(mark.mark(drawing, character))
}

proof fn slips_are_counted(mark: Mark) {
  claim faults(mark).count(fault => fault is :misordered(_)) == mark.misordered.size

  before = mark.missing.map(at => Fault.missing(at)) + mark.extra.map(at => Fault.extra(at))
  slips = mark.misordered.map(slip => Fault.misordered(slip))
  after = all_found(mark)[before.size + slips.size..]
  prove all_found(mark) == before + slips + after
  prove every fault in after { fault is not :misordered(_) }
  prove all_found(mark).count(fault => fault is :misordered(_)) == slips.size
}
