// The drill for whole words, which are written on one pad with no boxes.
import icons { Icon }
import page
import ../state/learner
import ../state/library
import ../state/word_drill as drill
import ../views/desk { Advice, Desk, Step }
import ../views/glyph { path_of }
import ../views/marked_word { MarkedWord }
import ../views/pad { Pad }
import ../views/prompt { Prompt }
import ../views/word_corrections { WordCorrections }
import ../views/word_list { WordList }
import ../words/way { Way }
import ./layout { Layout }

var is_tracing = false

fn take_step(step: Step) {
  match step {
    :undo => drill.undo()
    :clear => drill.clear()
    :check => if page.rect(".pad") is some(pad) { drill.check(pad.width) }
    :next => drill.move_on()
  }
}

view Words() at "/words" in Layout {
  var is_picking = false

  // The list pictures every word beside its meaning, so opening it is like Show me.
  task uncover_model {
    run while @is_picking
    restart on drill.word.id

    drill.show_model()
  }

  task show_prompt {
    restart on drill.word.id

    Window.scroll("html", 0, 0)
  }

  <title>"Words"</title>
  <Desk
    is_checked={drill.attempt is not none}
    has_ink={not drill.drawing.is_empty()}
    is_full={drill.is_full}
    refusal={if drill.refusal is some(why) { why.message } else { none }}
    on.step={take_step(value)}
  >
    view prompt() { <Question on.pick={@is_picking = true}/> }
    view sheet() {
      if drill.attempt is some(attempt) {
        <MarkedWord attempt={attempt}/>
      } else {
        <div class="fine"><BlankSheet key={drill.word.id}/></div>
      }
    }
    view notes() {
      if drill.attempt is some(attempt) {
        <WordCorrections attempt={attempt} library={library.all}/>
      } else {
        <Advice
          strokes="None missing and none extra, in each character."
          order="Finish each character before you begin the next."
          shape="Keep the characters one size, with a small clear gap between them."
        />
      }
    }
  </Desk>
  if @is_picking {
    <WordList
      on.pick={
        drill.practice(value)
        @is_picking = false
      }
      on.close={@is_picking = false}
    />
  }
}

view Question(on.pick) {
  <div class="question">
    <Prompt
      key={drill.word.id}
      meaning={drill.word.meaning}
      reading={drill.word.reading}
      model={drill.word.characters}
      record={learner.progress.words.record(drill.word.id)}
      is_model_shown={drill.turn.is_model_shown}
      is_tracing={edit @is_tracing}
      on.show={drill.show_model()}
    />
    <div class="row">
      <div class="segmented" role="group" aria-label="Line of writing">
        for way in Way.all {
          <button aria-pressed={drill.way == way} on.click={drill.choose_way(way)}>
            {way.label}
          </button>
        }
      </div>
      <button class="end" on.click={on.pick()}><Icon name={icons.list}/>"Pick a word"</button>
    </div>
  </div>
}

view BlankSheet() {
  <Pad strokes={drill.drawing} has_guides={false} on.stroke={drill.add_stroke(value)}>
    if @is_tracing and drill.turn.is_model_shown {
      for at, line in drill.word.written(drill.way) key at {
        <path class="ink faint" d={path_of(line)}/>
      }
    } else if drill.drawing.is_empty() {
      <text class="invitation" x="500" y="930">"Write {drill.way.name} the page"</text>
    }
  </Pad>
}
