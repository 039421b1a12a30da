// The other characters that have a part in which a mistake was just made.
import icons { Icon }
import ../characters/character { Character }
import ../state/learner
import ../state/library
import ../study/reminders { relatives }
import ./glyph { Glyph }

pub view Relatives(character: Character, part: Str, on.pick: Character) {
  live others = relatives(library.all, character, part).sorted_by(other => not is_waiting(other))

  if not @others.is_empty() {
    <section class="relatives" aria-label="Characters with “{part}”">
      <h3>"The part " <em>"“{part}”"</em> " is in these too"</h3>
      <ul class="tiles">
        for other in @others {
          <li>
            <button
              class="plain tile"
              aria-label="Practice {other.meaning}"
              on.click={on.pick(other)}
            >
              if is_coming_from_memory(other) {
                <span class="paper cover"><Icon name={icons.eye_off}/></span>
              } else {
                <span class="paper"><Glyph character={other} lit={other.strokes_of(part)}/></span>
              }
              <span class="caption">{other.meaning}</span>
              if is_waiting(other) { <span class="flag">"Coming up"</span> }
            </button>
          </li>
        }
      </ul>
    </section>
  }
}

fn is_waiting(character: Character) -> Bool {
  learner.progress.reminders.any(one => one.id == character.id)
}

// It will be asked for covered, so a picture of it now would give her the answer.
fn is_coming_from_memory(character: Character) -> Bool {
  is_waiting(character) and not learner.progress.record(character.id).is_new()
}
