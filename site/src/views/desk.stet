// What a drill looks like: a prompt, the sheet with its buttons and keys, and notes in the margin.
import icons { Icon }
import widgets/shortcuts { Command }
import ../study/refusal { Refusal }

pub type Step = undo | clear | check | next

// `refusal` says why Check wouldn't mark the ink that's on the sheet.
pub view Desk(
  is_checked: Bool,
  has_ink: Bool,
  is_full: Bool,
  refusal: Refusal?,
  on.step: Step,
  prompt: view(),
  sheet: view(),
  notes: view(),
) {
  var listener = shortcuts.Listener()

  live commands: List<Command<Step>> = if is_checked {
    [
      Command { id: :clear, label: "Try again", keys: "r" },
      Command { id: :next, label: "Next", keys: "n" },
    ]
  } else {
    [
      Command { id: :undo, label: "Undo", keys: "mod+z" },
      Command { id: :check, label: "Check", keys: "c" },
    ]
  }

  fn press(key: KeyEvent) {
    if @listener.press(key, @commands) is some(step) { on.step(step) }
  }

  <main class="desk" on.keydown={press(event)}>
    prompt()
    <section class="sheet" class.returned={is_checked} aria-label="Your writing">
      <div class="paper">sheet()</div>
      if is_checked {
        <ReviewButtons on.step={on.step(value)}/>
      } else {
        <div class="below-pad">
          if refusal is some(why) { <p class="refusal" role="alert">{why.message}</p> }
          <WritingButtons has_ink={has_ink} on.step={on.step(value)}/>
        </div>
        if is_full {
          <p class="alert warning">"The pad is full. Undo a stroke, or clear it."</p>
        }
      }
      <p class="keys wide-only">
        for command in @commands key command.id {
          <span><shortcuts.KeyCaps keys={command.keys}/>{command.label}</span>
        }
      </p>
    </section>
    <section class="margin" aria-label="Notes" aria-live="polite">notes()</section>
  </main>
}

view WritingButtons(has_ink: Bool, on.step: Step) {
  <div class="tools">
    <button disabled={not has_ink} on.click={on.step(:undo)}>
      <Icon name={icons.undo_2}/>"Undo"
    </button>
    <button disabled={not has_ink} on.click={on.step(:clear)}>"Clear"</button>
    <button class="ghost end" on.click={on.step(:next)}>"Skip"</button>
    <button class="primary" disabled={not has_ink} on.click={on.step(:check)}>"Check"</button>
  </div>
}

view ReviewButtons(on.step: Step) {
  <div class="tools">
    <button on.click={on.step(:clear)}><Icon name={icons.rotate_ccw}/>"Try again"</button>
    <button class="primary end" autofocus on.click={on.step(:next)}>
      "Next"<Icon name={icons.arrow_right}/>
    </button>
  </div>
}

// What's said of each of the four headings, before anything has been marked.
pub view Advice(strokes: Str, order: Str, shape: Str) {
  <h2>"What the red pen looks for"</h2>
  <dl class="advice">
    <div><dt>"Strokes"</dt><dd>{strokes}</dd></div>
    <div><dt>"Order"</dt><dd>{order}</dd></div>
    <div><dt>"Direction"</dt><dd>"Across from the left, and down from the top."</dd></div>
    <div><dt>"Shape"</dt><dd>{shape}</dd></div>
  </dl>
}
