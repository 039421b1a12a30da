// The verdict on a drawing, and the corrections in words.
import icons { Icon }
import ../characters/character { Character }
import ../marking/ink { Line }
import ../marking/mark { Mark }
import ../review/fault { Aspect, Verdict, faults, verdict }
import ../review/lookalike { reads_as }
import ../review/wording { describe }
import ./glyph { Glyph }

pub view Corrections(mark: Mark, character: Character, drawing: [Line], library: [Character]) {
  <Verdicts
    outcomes={Aspect.all.map(aspect => verdict(mark, aspect))}
    count={faults(mark).size}
    is_legible={mark.looks_right()}
  />
  <CorrectionList mark={mark} character={character} drawing={drawing} library={library}/>
}

// There's an outcome for each heading, and `count` corrections in all.
pub view Verdicts(outcomes: [Verdict], count: Int, is_legible: Bool) {
  <h2>{headline(count, is_legible)}</h2>
  <ul class="verdicts" aria-label="Verdicts">
    for aspect in Aspect.all {
      outcome = outcomes[Int(aspect)]
      <li class="verdict-{outcome.name}">
        match outcome {
          :right => <Icon name={icons.circle_check}/>
          :wrong => <Icon name={icons.circle_x}/>
          :unjudged => <Icon name={icons.circle_dashed}/>
        }
        {aspect.label}
        <span class="sr-only">" {outcome.name}"</span>
      </li>
    }
  </ul>
}

fn headline(count: Int, is_legible: Bool) -> Text {
  if count == 0 { return "Clean copy. Nothing to correct." }
  corrections = count.with_noun("correction", "corrections")
  if is_legible { "Legible, with {corrections}" } else { corrections }
}

// One character's corrections. In a word, their letters go on from those before.
pub view CorrectionList(
  mark: Mark,
  character: Character,
  drawing: [Line],
  library: [Character],
  letters_used: Int = 0,
) {
  live sentences = faults(mark).map(fault => describe(fault, character, drawing))
  live lookalike = if mark.looks_right() { none } else { reads_as(drawing, character, library) }

  if not @sentences.is_empty() {
    <Lettered sentences={@sentences} letters_used={letters_used}/>
  }
  if @lookalike is some(other) {
    <p class="lookalike">
      <span class="paper"><Glyph character={other}/></span>
      <span>"On a proof, this would be read as " <strong>"“{other.meaning}”"</strong> "."</span>
    </p>
  }
}

pub view Lettered(sentences: [Text], letters_used: Int) {
  <ol class="corrections" aria-label="Corrections" start={letters_used + 1}>
    for at, sentence in sentences key at { <li>{sentence}</li> }
  </ol>
}
