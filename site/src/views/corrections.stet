// The verdict on a drawing, and the corrections in words.
import icons { Icon }
import ../characters/character { Character }
import ../marking/ink { Line }
import ../marking/mark { Mark }
import ../review/fault { Aspect, faults, verdict }
import ../review/lookalike { reads_as }
import ../review/wording { describe }
import ./glyph { Glyph }

pub view Corrections(mark: Mark, character: Character, drawing: [Line], library: [Character]) {
  live found = faults(mark)
  live lookalike = if mark.looks_right() { none } else { reads_as(drawing, character, library) }

  <h2>{headline(mark)}</h2>
  <ul class="verdicts" aria-label="Verdicts">
    for aspect in Aspect.all {
      outcome = verdict(mark, aspect)
      <li class="verdict-{outcome.name}">
        match outcome {
          :right => <Icon name={icons.circle_check}/>
          :wrong => <Icon name={icons.circle_x}/>
          :unjudged => <Icon name={icons.circle_dashed}/>
        }
        {aspect.label}
        <span class="sr-only">" {outcome.name}"</span>
      </li>
    }
  </ul>
  if not @found.is_empty() {
    <ol class="corrections" aria-label="Corrections">
      for at, fault in @found key at { <li>{describe(fault, character, drawing)}</li> }
    </ol>
  }
  if @lookalike is some(other) {
    <p class="lookalike">
      <span class="paper"><Glyph character={other}/></span>
      <span>"On a proof, this would be read as " <strong>"“{other.meaning}”"</strong> "."</span>
    </p>
  }
}

fn headline(mark: Mark) -> Text {
  if mark.is_perfect() { return "Clean copy. Nothing to correct." }
  count = faults(mark).size.with_noun("correction", "corrections")
  if mark.looks_right() { "Legible, with {count}" } else { count }
}
