// Words, pictured beside their meanings.
import widgets/dialog
import ../characters/character { Character }
import ../state/learner
import ../state/library
import ../words/word { Word }
import ./glyph { Glyph }
import ./streak { Streak }

pub view Glyphs(characters: [Character]) {
  <span class="glyphs">
    for at, character in characters key at { <Glyph character={character}/> }
  </span>
}

pub view WordList(on.pick: Word, on.close) {
  <dialog.Dialog aria-label="Words" on.close={on.close()}>
    <div class="row">
      <h2>"Pick a word"</h2>
      <button class="ghost end" on.click={on.close()}>"Close"</button>
    </div>
    <ul class="tiles word-tiles">
      for word in library.words {
        record = learner.progress.words.record(word.id)
        <li>
          <button class="plain tile" aria-label="Write {word.meaning}" on.click={on.pick(word)}>
            <span class="paper"><Glyphs characters={word.characters}/></span>
            <span class="caption">{word.meaning}</span>
            if not record.is_new() { <Streak record={record}/> }
          </button>
        </li>
      }
    </ul>
  </dialog.Dialog>
}
