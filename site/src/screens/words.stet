// The drill for whole words, which are written on one pad with no boxes.
import icons { Icon }
import page
import router
import ../state/covers { EveryModelInView }
import ../state/drill
import ../state/learner
import ../state/library
import ../state/word_drill
import ../study/word_attempt { WordAttempt }
import ../views/desk { Advice, Desk, Step }
import ../views/glyph { path_of }
import ../views/marked_word { MarkedWord }
import ../views/pad { Pad }
import ../views/prompt { Prompt }
import ../views/relatives { Relatives }
import ../views/word_corrections { WordCorrections }
import ../views/word_list { WordList }
import ../words/way { Way }
import ./layout { Layout }

var is_tracing = false

fn take_step(step: Step) {
  match step {
    :undo => word_drill.turn.undo()
    :clear => word_drill.turn.clear()
    :check => if page.rect(".pad") is some(pad) { word_drill.check(pad.width) }
    :next => word_drill.turn.move_on()
  }
}

view Words() at "/words" in Layout {
  var is_picking = false

  task show_prompt {
    restart on word_drill.word.id

    Window.scroll("html", 0, 0)
  }

  <title>"Words"</title>
  <Desk
    is_checked={word_drill.turn.attempt is not none}
    has_ink={not word_drill.turn.drawing.is_empty()}
    is_full={word_drill.turn.is_full}
    refusal={word_drill.turn.refusal}
    on.step={take_step(value)}
  >
    view prompt() { <Question on.pick={@is_picking = true}/> }
    view sheet() {
      if word_drill.turn.attempt is some(attempt) {
        <MarkedWord attempt={attempt}/>
      } else {
        <div class="fine"><BlankSheet key={word_drill.word.id}/></div>
      }
    }
    view notes() {
      if word_drill.turn.attempt is some(attempt) {
        <Notes attempt={attempt}/>
      } else {
        <Advice
          strokes="None missing and none extra, in each character."
          order="Finish each character before you begin the next."
          shape="Keep the characters one size, with a small clear gap between them."
        />
      }
    }
  </Desk>
  if @is_picking {
    <EveryModelInView over={word_drill.turn.cover}/>
    <WordList
      on.pick={
        word_drill.turn.practice(value)
        @is_picking = false
      }
      on.close={@is_picking = false}
    />
  }
}

view Question(on.pick) {
  <div class="question">
    <Prompt
      key={word_drill.word.id}
      meaning={word_drill.word.meaning}
      reading={word_drill.word.reading}
      model={word_drill.word.characters}
      record={learner.progress.words.record(word_drill.word.id)}
      is_model_shown={word_drill.turn.cover.is_lifted}
      is_tracing={edit @is_tracing}
      on.show={word_drill.turn.cover.lift()}
    />
    <div class="row">
      <div class="segmented" role="group" aria-label="Line of writing">
        for way in Way.all {
          <button aria-pressed={word_drill.way == way} on.click={word_drill.choose_way(way)}>
            {way.label}
          </button>
        }
      </div>
      <button class="end" on.click={on.pick()}><Icon name={icons.list}/>"Pick a word"</button>
    </div>
  </div>
}

view Notes(attempt: WordAttempt) {
  <WordCorrections attempt={attempt} library={library.all}/>
  for at, one in attempt.attempts key at {
    for part in one.faulty_parts {
      <Relatives
        character={one.character}
        part={part}
        on.pick={
          drill.turn.practice(value)
          router.push("/")
        }
      />
    }
  }
}

view BlankSheet() {
  <Pad
    strokes={word_drill.turn.drawing}
    has_guides={false}
    on.stroke={word_drill.turn.add_stroke(value)}
  >
    if @is_tracing and word_drill.turn.cover.is_lifted {
      for at, line in word_drill.word.written(word_drill.way) key at {
        <path class="ink faint" d={path_of(line)}/>
      }
    } else if word_drill.turn.drawing.is_empty() {
      <text class="invitation" x="500" y="930">"Write {word_drill.way.name} the page"</text>
    }
  </Pad>
}
