// The drill: a prompt, the pad, and the corrections.
import page
import ../state/drill
import ../state/learner
import ../state/library
import ../state/starring
import ../study/attempt { Attempt }
import ../views/corrections { Corrections }
import ../views/desk { Advice, Desk, Step }
import ../views/glyph { path_of }
import ../views/marked_sheet { MarkedSheet }
import ../views/pad { Pad }
import ../views/prompt { Prompt }
import ../views/relatives { Relatives }
import ./layout { Layout }

var is_tracing = false

fn take_step(step: Step) {
  match step {
    :undo => drill.turn.undo()
    :clear => drill.turn.clear()
    // The window may have been resized since she wrote, so the pad is measured now.
    :check => if page.rect(".pad") is some(pad) { drill.check(pad.width) }
    :next => drill.turn.move_on()
  }
}

view Practice() at "/" in Layout {
  // On a phone, the button that leads to another character may be far below the prompt.
  task show_prompt {
    restart on drill.character.id

    Window.scroll("html", 0, 0)
  }

  <title>"Kanji Stroke by Stroke"</title>
  <Desk
    is_checked={drill.turn.attempt is not none}
    has_ink={not drill.turn.drawing.is_empty()}
    is_full={drill.turn.is_full}
    refusal={drill.turn.refusal}
    on.step={take_step(value)}
  >
    view prompt() { <Question/> }
    view sheet() {
      if drill.turn.attempt is some(attempt) {
        <MarkedSheet
          mark={attempt.mark}
          model={attempt.character.strokes}
          drawing={drill.turn.drawing}
        />
      } else {
        <BlankSheet key={drill.character.id}/>
      }
    }
    view notes() {
      if drill.turn.attempt is some(attempt) {
        <Notes attempt={attempt}/>
      } else {
        <Advice
          strokes="None missing and none extra. A corner is often one stroke."
          order="Mostly top before bottom, and left before right."
          shape="Each stroke’s length, angle and place among the others."
        />
      }
    }
  </Desk>
}

view Question() {
  <div class="question">
    <Prompt
      key={drill.character.id}
      meaning={drill.character.meaning}
      reading={drill.character.reading}
      model={[drill.character]}
      record={learner.progress.record(drill.character.id)}
      reminder={drill.reminder}
      is_model_shown={drill.turn.cover.is_lifted}
      is_tracing={edit @is_tracing}
      on.show={drill.turn.cover.lift()}
    />
    <StarredSwitch/>
  </div>
}

view StarredSwitch() {
  live is_at_starred = starring.stars.are_in_use(library.all)
  live can_choose = starring.stars.are_enough(library.all)

  <div class="row">
    <div class="segmented" role="group" aria-label="Characters to practice">
      <button aria-pressed={not @is_at_starred} on.click={starring.choose(false)}>"All"</button>
      <button
        aria-pressed={@is_at_starred}
        disabled={not @can_choose}
        on.click={starring.choose(true)}
      >
        "Starred " <span class="number">"{starring.stars.count(library.all)}"</span>
      </button>
    </div>
    if not @can_choose { <small class="muted">"Star at least two characters."</small> }
  </div>
}

view Notes(attempt: Attempt) {
  <Corrections
    mark={attempt.mark}
    character={attempt.character}
    drawing={drill.turn.drawing}
    library={library.all}
  />
  for part in attempt.faulty_parts {
    <Relatives character={attempt.character} part={part} on.pick={drill.turn.practice(value)}/>
  }
}

view BlankSheet() {
  <Pad strokes={drill.turn.drawing} on.stroke={drill.turn.add_stroke(value)}>
    if @is_tracing and drill.turn.cover.is_lifted {
      for at, line in drill.character.strokes key at { <path class="ink faint" d={path_of(line)}/> }
    } else if drill.turn.drawing.is_empty() {
      <text class="invitation" x="500" y="930">"Write here"</text>
    }
  </Pad>
}
