// A mark as a list of corrections, each under one of the four headings that are tracked separately.
import ../characters/character { Character, Part }
import ../marking/ink { Line }
import ../marking/mark { Mark }
import ../marking/order { Misorder }
import ../marking/seam { Split }
import ../marking/shape { Misshape, Stretch }

pub table Aspect | label: Str {
  strokes        | "Strokes"
  order          | "Order"
  direction      | "Direction"
  shape          | "Shape"
}

pub type Fault =
  | missing(Size)
  | extra(Size)
  | misordered(Misorder)
  | backward(Size)
  | misshapen(Misshape)
  | small(Part)
  | apart(Split)
  | stretched(Stretch)

pub fn Fault.aspect(self) -> Aspect {
  match self {
    :missing(_) | :extra(_) => :strokes
    :misordered(_) => :order
    :backward(_) => :direction
    :misshapen(_) | :small(_) | :apart(_) | :stretched(_) => :shape
  }
}

// The strokes of the model that the fault is about.
pub fn Fault.strokes(self) -> List<Size> {
  match self {
    :missing(at) | :backward(at) => [at]
    :misordered(slip) => [slip.stroke]
    :misshapen(found) => [found.stroke]
    :small(part) => part.strokes
    :extra(_) | :apart(_) | :stretched(_) => []
  }
}

pub fn faults(mark: Mark) -> List<Fault> {
  claim every at: Size { result.has(:missing(at)) == mark.missing.has(at) }
  claim every at: Size { result.has(:extra(at)) == mark.extra.has(at) }
  claim every part in mark.small { result.has(:small(part)) }
  claim result.any(fault => fault.aspect() == :order) == not mark.misordered.is_empty()
  claim result.is_empty() == mark.is_perfect()
  claim if mark.looks_right() and mark.backward.is_empty() {
    every fault in result { fault.aspect() == :order }
  }

  var found = mark.missing.map(at => Fault.missing(at))
  found.append(mark.extra.sorted().map(at => Fault.extra(at)))
  found.append(mark.misordered.sorted_by(slip => slip.stroke).map(slip => Fault.misordered(slip)))
  found.append(mark.backward.map(at => Fault.backward(at)))
  found.append(mark.misshapen.map(misshape => Fault.misshapen(misshape)))
  found.append(mark.small.map(part => Fault.small(part)))
  found.append(mark.apart.map(split => Fault.apart(split)))
  if mark.stretch is some(stretch) { found.push(:stretched(stretch)) }
  found
}

pub type Verdict = right | wrong | unjudged

// A scribble earns no credit for an order, a direction or a shape that couldn't be judged.
pub fn verdict(mark: Mark, aspect: Aspect) -> Verdict {
  if faults(mark).any(fault => fault.aspect() == aspect) { return :wrong }
  pairs_needed = match aspect {
    :strokes => 0
    :order => 2
    :direction | :shape => 1
  }

  if mark.pairs.size >= pairs_needed or mark.is_perfect() { :right } else { :unjudged }
}

// The brief's own rule, from the pad to the list of corrections.
pub proof fn out_of_order_is_only_that(correct: [Line], shuffled: [Line], character: Character) {
  require is_permutation(correct, shuffled)
  claim if mark.mark(correct, character) returns first {
    if mark.mark(shuffled, character) returns second {
      if first.is_perfect() {
        every fault in faults(second) { fault.aspect() == :order }
      }
    }
  }

  mark.order_counts_only_as_order(correct, shuffled, character)
}
