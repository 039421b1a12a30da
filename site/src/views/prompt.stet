// The meaning and the reading that are asked for, and the model, which may be covered.
import icons { Icon }
import ../state/drill
import ../state/learner
import ../study/record { streak_to_learn }
import ./glyph { Demonstration }
import ./streak { Streak }

pub view Prompt(edit is_tracing: Bool) {
  var replays = 0

  <section class="prompt" aria-label="Prompt">
    <div class="question">
      <p class="eyebrow">"Write the character for"</p>
      <h1>{drill.character.meaning}</h1>
      <p class="reading">{drill.character.reading}</p>
      <Standing/>
    </div>
    <div class="model">
      if drill.turn.is_model_shown {
        <div class="paper"><Demonstration key={@replays} character={drill.character}/></div>
        <div class="model-tools">
          <button class="ghost small" on.click={@replays += 1}>"Replay"</button>
          <label><input type="checkbox" role="switch" checked={edit @is_tracing}/>"Trace"</label>
        </div>
      } else {
        <button class="plain paper covered" on.click={drill.show_model()}>
          <Icon name={icons.eye}/>"Show me"
        </button>
      }
    </div>
  </section>
}

// Why this character has come up, and how well it's known.
view Standing() {
  live record = learner.progress.record(drill.character.id)

  if drill.turn.reminder is some(part) {
    <p class="reminder">"Brought up by a mistake in “{part}”."</p>
  }
  <p class="standing">
    if @record.is_new() {
      "New. Copy it now, and it will come back to be written from memory."
    } else {
      <Streak record={@record}/>
      if @record.is_learned() {
        "Learned"
      } else {
        "{@record.streak} of {streak_to_learn} from memory"
      }
    }
  </p>
}
