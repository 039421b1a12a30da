// What the learner is told about a drawing, for the tests.
import ../characters/character { Character }
import ../marking/ink { Line }
import ../marking/mark { mark }
import ../study/attempt { Attempt }
import ./fault { Aspect, faults, verdict }
import ./wording { describe }

pub fn corrections(drawing: [Line], character: Character) -> List<Text> {
  faults(mark(drawing, character)).map(fault => describe(fault, character, drawing))
}

pub fn wrong_headings(drawing: [Line], character: Character) -> List<Aspect> {
  found = mark(drawing, character)
  Aspect.all.filter(aspect => verdict(found, aspect) != :right)
}

// The parts whose relatives are brought up.
pub fn blamed(drawing: [Line], character: Character) -> List<Text> {
  Attempt(drawing, character, false).faulty_parts
}
