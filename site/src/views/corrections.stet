// The verdict on a drawing, and the corrections in words.
import icons { Icon }
import ../characters/character { Character }
import ../marking/ink { Line }
import ../marking/mark { Mark }
import ../review/fault { Aspect, faults, verdict }
import ../review/wording { describe }

pub view Corrections(mark: Mark, character: Character, drawing: [Line]) {
  live found = faults(mark)

  <h2>{headline(mark)}</h2>
  <ul class="verdicts" aria-label="Verdicts">
    for aspect in Aspect.all {
      outcome = verdict(mark, aspect)
      <li class="verdict-{outcome.name}">
        match outcome {
          :right => <Icon name={icons.circle_check}/>
          :wrong => <Icon name={icons.circle_x}/>
          :unjudged => <Icon name={icons.circle_dashed}/>
        }
        {aspect.label}
        <span class="sr-only">" {outcome.name}"</span>
      </li>
    }
  </ul>
  if not @found.is_empty() {
    <ol class="corrections" aria-label="Corrections">
      for at, fault in @found key at { <li>{describe(fault, character, drawing)}</li> }
    </ol>
  }
}

fn headline(mark: Mark) -> Text {
  if mark.is_perfect() { return "Clean copy. Nothing to correct." }
  count = faults(mark).size.with_noun("correction", "corrections")
  if mark.looks_right() { "Legible, with {count}" } else { count }
}
