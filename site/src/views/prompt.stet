// The meaning and the reading that are asked for, and the model, which may be covered.
import icons { Icon }
import ../characters/character { Character }
import ../study/record { Record, streak_to_learn }
import ./glyph { Demonstration }
import ./streak { Streak }

// `model` is one character, or those of a word. `reminder` is the part whose mistake brought it up.
pub view Prompt(
  meaning: Str,
  reading: Str,
  model: [Character],
  record: Record,
  is_model_shown: Bool,
  edit is_tracing: Bool,
  on.show,
  reminder: Text? = none,
) {
  var replays = 0

  live is_word = model.size > 1

  <section class="prompt" class.word={@is_word} aria-label="Prompt">
    <div class="question">
      <p class="eyebrow">"Write the {if @is_word { "word" } else { "character" }} for"</p>
      <h1>{meaning}</h1>
      <p class="reading">{reading}</p>
      if reminder is some(part) {
        <p class="reminder">"Brought up by a mistake in “{part}”."</p>
      }
      <Standing record={record}/>
    </div>
    <div class="model">
      if is_model_shown {
        <div class="paper" key={@replays}>
          for at, character in model key at {
            <Demonstration
              character={character}
              strokes_before={model[..at].sum(earlier => Int(earlier.strokes.size))}
            />
          }
        </div>
        <div class="model-tools">
          <button class="ghost small" on.click={@replays += 1}>"Replay"</button>
          <label><input type="checkbox" role="switch" checked={edit @is_tracing}/>"Trace"</label>
        </div>
      } else {
        <button class="plain paper covered" on.click={on.show()}>
          <Icon name={icons.eye}/>"Show me"
        </button>
      }
    </div>
  </section>
}

// How well it's known.
view Standing(record: Record) {
  <p class="standing">
    if record.is_new() {
      "New. Copy it now, and it will come back to be written from memory."
    } else {
      <Streak record={record}/>
      if record.is_learned() {
        "Learned"
      } else {
        "{record.streak} of {streak_to_learn} from memory"
      }
    }
  </p>
}
