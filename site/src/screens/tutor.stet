// Where a tutor adds characters by drawing them, and words by picking their characters.
import icons { Icon }
import ../characters/character { max_strokes }
import ../state/library
import ../state/workshop
import ../views/glyph { Glyph, StrokeNumbers, path_of }
import ../views/handout_buttons { HandoutButtons }
import ../views/pad { Pad }
import ../views/part_editor { PartEditor }
import ../views/word_editor { WordEditor }
import ./layout { Layout }

view Tutor() at "/tutor" in Layout {
  var active_part: Size? = none

  <title>"Tutor"</title>
  <main class="desk">
    <hgroup>
      <h1>
        if workshop.bench.original is some(saved) {
          "Change “{saved.meaning}”"
        } else {
          "Add a character"
        }
      </h1>
      <p>"Draw it as it should be written. Your order and direction become the model."</p>
    </hgroup>
    <ModelSheet key={workshop.draft.id} active_part={@active_part}/>
    <form on.submit={workshop.bench.save()}>
      <div class="prompt-fields">
        <label>
          "Meaning"
          <input
            id="meaning"
            maxlength="40"
            autocomplete="off"
            value={workshop.draft.meaning}
            on.input={workshop.change(it => it.meaning = copy value)}
          />
        </label>
        <label>
          "Reading"
          <input
            maxlength="40"
            autocomplete="off"
            value={workshop.draft.reading}
            on.input={workshop.change(it => it.reading = copy value)}
          />
        </label>
      </div>
      <PartEditor active={edit @active_part}/>
      if workshop.bench.problem is some(problem) {
        <p class="alert danger" role="alert">{problem}</p>
      }
      <div class="tools">
        <button class="primary">"Save character"</button>
        if workshop.bench.original is not none {
          <button type="button" class="ghost" on.click={await workshop.bench.cancel()}>
            "Cancel"
          </button>
        }
      </div>
    </form>
    <AddedCharacters/>
    <WordEditor/>
  </main>
}

view ModelSheet(active_part: Size?) {
  live strokes = workshop.draft.strokes

  <section class="sheet" aria-label="The model">
    <div class="paper">
      <Pad strokes={@strokes} on.stroke={workshop.change(it => it.add_stroke(value))}>
        if active_part is some(index) and workshop.draft.parts.get(index) is some(part) {
          for at in part.strokes { <path class="ink picked" d={path_of(@strokes[at])}/> }
        }
        <StrokeNumbers strokes={@strokes}/>
        if @strokes.is_empty() {
          <text class="invitation" x="500" y="930">"Draw the model here"</text>
        }
      </Pad>
    </div>
    <div class="tools">
      <button
        disabled={@strokes.is_empty()}
        on.click={workshop.change(it => it.truncate(it.strokes.size - 1))}
      >
        <Icon name={icons.undo_2}/>"Undo stroke"
      </button>
      <button disabled={@strokes.is_empty()} on.click={await workshop.clear()}>"Clear"</button>
    </div>
    if workshop.draft.is_full() {
      <p class="alert warning">"A character can have at most {max_strokes} strokes."</p>
    }
  </section>
}

view AddedCharacters() {
  <section class="added">
    <header><h2>"Added characters"</h2><HandoutButtons/></header>
    if library.added.is_empty() {
      <p class="muted">
        "None yet. They’re kept in this browser, and are the next new characters in the drill."
      </p>
    }
    <ul class="tiles" tabindex="-1">
      for character in library.added {
        <li>
          <a class="tile" href="/characters/{character.id}">
            <span class="paper"><Glyph character={character}/></span>
            <span class="caption">{character.meaning}</span>
          </a>
          <div class="actions">
            <button
              class="ghost icon small"
              aria-label="Change {character.meaning}"
              on.click={await workshop.bench.reopen(character)}
            >
              <Icon name={icons.pencil}/>
            </button>
            <button
              class="ghost icon small"
              aria-label="Delete {character.meaning}"
              on.click={workshop.delete(character)}
            >
              <Icon name={icons.trash_2}/>
            </button>
          </div>
        </li>
      }
    </ul>
  </section>
}
