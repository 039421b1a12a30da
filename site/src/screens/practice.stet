// The drill: a prompt, the pad, and the corrections.
import page
import ../state/drill
import ../state/learner
import ../state/library
import ../state/starring
import ../study/attempt { Attempt }
import ../study/refusal { Refusal }
import ../views/corrections { Corrections }
import ../views/desk { Advice, Desk, Step }
import ../views/glyph { path_of }
import ../views/marked_sheet { MarkedSheet }
import ../views/pad { Pad }
import ../views/prompt { Prompt }
import ../views/relatives { Relatives }
import ./layout { Layout }

var is_tracing = false

fn take_step(step: Step) {
  match step {
    :undo => drill.undo()
    :clear => drill.clear()
    // The window may have been resized since she wrote, so the pad is measured now.
    :check => if page.rect(".pad") is some(pad) { drill.check(pad.width) }
    :next => drill.move_on()
  }
}

view Practice() at "/" in Layout {
  // On a phone, the button that leads to another character may be far below the prompt.
  task show_prompt {
    restart on drill.character.id

    Window.scroll("html", 0, 0)
  }

  <title>"Kanji Stroke by Stroke"</title>
  <Desk
    is_checked={drill.attempt is not none}
    has_ink={not drill.drawing.is_empty()}
    is_full={drill.is_full}
    refusal={if drill.was_too_small { Refusal.too_small.message } else { none }}
    on.step={take_step(value)}
  >
    view prompt() { <Question/> }
    view sheet() {
      if drill.attempt is some(attempt) {
        <MarkedSheet mark={attempt.mark} model={attempt.character.strokes} drawing={drill.drawing}/>
      } else {
        <BlankSheet key={drill.character.id}/>
      }
    }
    view notes() {
      if drill.attempt is some(attempt) {
        <Notes attempt={attempt}/>
      } else {
        <Advice
          strokes="None missing and none extra. A corner is often one stroke."
          order="Mostly top before bottom, and left before right."
          shape="Each stroke’s length, angle and place among the others."
        />
      }
    }
  </Desk>
}

view Question() {
  <div class="question">
    <Prompt
      key={drill.character.id}
      meaning={drill.character.meaning}
      reading={drill.character.reading}
      model={[drill.character]}
      record={learner.progress.record(drill.character.id)}
      reminder={drill.turn.reminder}
      is_model_shown={drill.turn.is_model_shown}
      is_tracing={edit @is_tracing}
      on.show={drill.show_model()}
    />
    <StarredSwitch/>
  </div>
}

view StarredSwitch() {
  live is_at_starred = starring.stars.are_in_use(library.all)
  live can_choose = starring.stars.are_enough(library.all)

  <div class="row">
    <div class="segmented" role="group" aria-label="Characters to practice">
      <button aria-pressed={not @is_at_starred} on.click={starring.choose(false)}>"All"</button>
      <button
        aria-pressed={@is_at_starred}
        disabled={not @can_choose}
        on.click={starring.choose(true)}
      >
        "Starred " <span class="number">"{starring.stars.count(library.all)}"</span>
      </button>
    </div>
    if not @can_choose { <small class="muted">"Star at least two characters."</small> }
  </div>
}

view Notes(attempt: Attempt) {
  <Corrections
    mark={attempt.mark}
    character={attempt.character}
    drawing={drill.drawing}
    library={library.all}
  />
  for part in attempt.faulty_parts {
    <Relatives character={attempt.character} part={part} on.pick={drill.practice(value)}/>
  }
}

view BlankSheet() {
  <Pad strokes={drill.drawing} on.stroke={drill.add_stroke(value)}>
    if @is_tracing and drill.turn.is_model_shown {
      for at, line in drill.character.strokes key at { <path class="ink faint" d={path_of(line)}/> }
    } else if drill.drawing.is_empty() {
      <text class="invitation" x="500" y="930">"Write here"</text>
    }
  </Pad>
}
