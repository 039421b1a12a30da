// The drill: a prompt, the pad, and the corrections.
import icons { Icon }
import page
import widgets/shortcuts { Command }
import ../state/drill
import ../state/library
import ../study/progress { Attempt }
import ../views/corrections { Corrections }
import ../views/glyph { path_of }
import ../views/marked_sheet { MarkedSheet }
import ../views/pad { Pad }
import ../views/prompt { Prompt }
import ../views/relatives { Relatives }
import ./layout { Layout }

type Step = undo | check | retry | next

var is_tracing = false
var listener = shortcuts.Listener()

live commands: List<Command<Step>> = if drill.attempt is none {
  [
    Command { id: :undo, label: "Undo", keys: "mod+z" },
    Command { id: :check, label: "Check", keys: "c" },
  ]
} else {
  [
    Command { id: :retry, label: "Try again", keys: "r" },
    Command { id: :next, label: "Next", keys: "n" },
  ]
}

// The window may have been resized since she wrote, so the pad is measured now.
fn check() {
  if page.rect(".pad") is some(pad) { drill.check(pad.width) }
}

fn press(key: KeyEvent) {
  step = @listener.press(key, @commands) else return
  match step {
    :undo => drill.undo()
    :check => check()
    :retry => drill.clear()
    :next => drill.move_on()
  }
}

view Practice() at "/" in Layout {
  // On a phone, the button that leads to another character may be far below the prompt.
  task show_prompt {
    restart on drill.character.id

    Window.scroll("html", 0, 0)
  }

  <title>"Kanji Stroke by Stroke"</title>
  <main class="desk" on.keydown={press(event)}>
    <Prompt key={drill.character.id} is_tracing={edit @is_tracing}/>
    <section class="sheet" class.returned={drill.attempt is not none} aria-label="Your writing">
      if drill.attempt is some(attempt) {
        <div class="paper">
          <MarkedSheet
            mark={attempt.mark}
            model={attempt.character.strokes}
            drawing={drill.drawing}
          />
        </div>
        <ReviewButtons/>
      } else {
        <div class="paper">
          <BlankSheet key={drill.character.id}/>
          if drill.was_too_small {
            <p class="too-small" role="alert">"That’s too small to mark. Write it larger."</p>
          }
        </div>
        <WritingButtons/>
      }
      <p class="keys wide-only">
        for command in @commands key command.id {
          <span><shortcuts.KeyCaps keys={command.keys}/>{command.label}</span>
        }
      </p>
    </section>
    <section class="margin" aria-label="Notes" aria-live="polite">
      if drill.attempt is some(attempt) { <Notes attempt={attempt}/> } else { <Advice/> }
    </section>
  </main>
}

view Notes(attempt: Attempt) {
  <Corrections
    mark={attempt.mark}
    character={attempt.character}
    drawing={drill.drawing}
    library={library.all}
  />
  for part in attempt.faulty_parts { <Relatives character={attempt.character} part={part}/> }
}

view BlankSheet() {
  <Pad strokes={drill.drawing} on.stroke={drill.add_stroke(value)}>
    if @is_tracing and drill.turn.is_model_shown {
      for at, line in drill.character.strokes key at { <path class="ink faint" d={path_of(line)}/> }
    } else if drill.drawing.is_empty() {
      <text class="invitation" x="500" y="930">"Write here"</text>
    }
  </Pad>
}

view WritingButtons() {
  <div class="tools">
    <button disabled={drill.drawing.is_empty()} on.click={drill.undo()}>
      <Icon name={icons.undo_2}/>"Undo"
    </button>
    <button disabled={drill.drawing.is_empty()} on.click={drill.clear()}>"Clear"</button>
    <button class="ghost end" on.click={drill.move_on()}>"Skip"</button>
    <button class="primary" disabled={not drill.can_check} on.click={check()}>"Check"</button>
  </div>
  if drill.is_full {
    <p class="alert warning">"The pad is full. Undo a stroke, or clear it."</p>
  }
}

view ReviewButtons() {
  <div class="tools">
    <button on.click={drill.clear()}><Icon name={icons.rotate_ccw}/>"Try again"</button>
    <button class="primary end" autofocus on.click={drill.move_on()}>
      "Next"<Icon name={icons.arrow_right}/>
    </button>
  </div>
}

view Advice() {
  <h2>"What the red pen looks for"</h2>
  <dl class="advice">
    <div>
      <dt>"Strokes"</dt><dd>"None missing and none extra. A corner is often one stroke."</dd>
    </div>
    <div><dt>"Order"</dt><dd>"Mostly top before bottom, and left before right."</dd></div>
    <div><dt>"Direction"</dt><dd>"Across from the left, and down from the top."</dd></div>
    <div><dt>"Shape"</dt><dd>"Each stroke’s length, angle and place among the others."</dd></div>
  </dl>
}
