// Where a tutor makes words from characters, and changes or deletes them.
import icons { Icon }
import widgets/combobox
import ../state/library
import ../state/word_workshop as workshop
import ../tutor/draft { prompt_key }
import ./glyph { Glyph }
import ./word_list { Glyphs }

pub view WordEditor() {
  <div class="columns">
    <form on.submit={workshop.bench.save()}>
      <h2>
        if workshop.bench.original is some(saved) {
          "Change the word “{saved.meaning}”"
        } else {
          "Add a word"
        }
      </h2>
      <CharacterPicker/>
      <Picked/>
      <div class="prompt-fields">
        <label>
          "Word’s meaning"
          <input
            id="word-meaning"
            maxlength="40"
            autocomplete="off"
            value={workshop.draft.meaning}
            on.input={workshop.change(it => it.meaning = copy value)}
          />
        </label>
        <label>
          "Word’s reading"
          <input
            maxlength="40"
            autocomplete="off"
            value={workshop.draft.reading}
            on.input={workshop.change(it => it.reading = copy value)}
          />
        </label>
      </div>
      if workshop.bench.problem is some(problem) {
        <p class="alert danger" role="alert">{problem}</p>
      }
      <div class="tools">
        <button class="primary">"Save word"</button>
        if workshop.bench.original is not none {
          <button
            type="button"
            class="ghost"
            aria-label="Cancel word"
            on.click={await workshop.bench.cancel()}
          >
            "Cancel"
          </button>
        }
      </div>
    </form>
    <AddedWords/>
  </div>
}

// A word may have the same character twice, which a MultiSelect wouldn't allow.
view CharacterPicker() {
  var typed = ""

  live wanted = prompt_key(@typed, "").0
  live options = library.all.filter(character => {
    (meaning, reading) = prompt_key(character.meaning, character.reading)
    meaning.contains(@wanted) or reading.contains(@wanted) or character.id == @wanted
  })

  <label>
    "Add a character to the word"
    <combobox.Combobox
      placeholder={
        if workshop.draft.is_full() { "It has four already" } else { "Its meaning or reading" }
      }
      text={@typed}
      options={if workshop.draft.is_full() { [] } else { @options }}
      mode={:auto_highlight}
      no_options={
        if workshop.draft.is_full() {
          "A word has at most four characters."
        } else {
          "There’s no such character."
        }
      }
      on.input={@typed = value}
      on.pick={
        workshop.change(it => it.add_character(value.id))
        @typed = ""
      }
    >
      view row(character) {
        <span class="choice">
          <span class="sample"><Glyph character={character}/></span>{character.meaning}
        </span>
      }
    </combobox.Combobox>
  </label>
}

view Picked() {
  if not workshop.draft.characters.is_empty() {
    <ol class="tiles picked-characters" aria-label="The word’s characters">
      for at, id in workshop.draft.characters key at {
        <li class="tile">
          if library.find(id) is some(character) {
            <span class="paper"><Glyph character={character}/></span>
            <span class="caption">{character.meaning}</span>
          } else {
            <span class="caption danger">"Deleted"</span>
          }
          <button
            type="button"
            class="ghost icon small"
            aria-label="Remove character {at + 1}"
            on.click={workshop.change(it => _ = it.characters.remove(at))}
          >
            <Icon name={icons.x}/>
          </button>
        </li>
      }
    </ol>
  }
}

view AddedWords() {
  <div class="added-words">
    <h2>"Added words"</h2>
    if library.added_words.is_empty() {
      <p class="muted">
        "None yet. They’re the next new words in the drill, and go in the file too."
      </p>
    }
    <ul class="tiles word-tiles" tabindex="-1">
      for word in library.added_words {
        <li class="tile">
          <span class="paper"><Glyphs characters={word.characters}/></span>
          <span class="caption">{word.meaning}</span>
          <div>
            <button
              class="ghost icon small"
              aria-label="Change the word {word.meaning}"
              on.click={await workshop.bench.reopen(word.saved())}
            >
              <Icon name={icons.pencil}/>
            </button>
            <button
              class="ghost icon small"
              aria-label="Delete the word {word.meaning}"
              on.click={workshop.bench.delete(word.saved())}
            >
              <Icon name={icons.trash_2}/>
            </button>
          </div>
        </li>
      }
    </ul>
  </div>
}
