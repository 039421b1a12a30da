// The tutor's draft of a word. Like that of a character, it's kept in the browser.
import storage
import uuid
import widgets/dialog
import widgets/toasts
import ../tutor/word_draft { WordDraft }
import ../words/word { Word }
import ./library

live kept = storage.slot("word_draft", WordDraft {})
pub live draft = @kept.value

// A draft's problem isn't pointed out until the tutor has tried to save it.
var was_refused = false

live known = Set.of(library.all.map(character => character.id))
pub live original = library.find_word(@draft.id)
pub live problem = if @was_refused { @draft.problem(@known, library.words) } else { none }

live has_unsaved_work = if @original is some(word) {
  @draft != WordDraft.of(word.saved())
} else {
  not @draft.is_blank()
}

pub fn change(make_change: pure fn(edit WordDraft)) { @kept.change(make_change) }

fn begin(next: WordDraft) {
  @kept.set(next)
  @was_refused = false
}

fn may_discard() -> Bool {
  not @has_unsaved_work or await dialog.confirm("Discard the unsaved word?", accept: "Discard")
}

pub fn cancel() {
  if await may_discard() { begin(WordDraft {}) }
}

pub fn reopen(word: Word) {
  if not await may_discard() { return }
  begin(WordDraft.of(word.saved()))
  Window.focus("word-meaning")
}

pub fn save() {
  // The draft may still have the id of one that has been deleted, which a learner may still have.
  if @original is none {
    id = "{uuid.v4(Random.bytes(16))}"
    change(it => it.id = copy id)
  }

  word = @draft.finish(@known, library.words) catch _ {
    @was_refused = true
    return
  }

  if not library.save([], new_words: [word]) { return }
  toasts.show("Saved “{word.meaning}”.", kind: :success)
  begin(WordDraft {})
}

pub action delete(word: Word) {
  overlap if running

  if @draft.id == word.id and not @has_unsaved_work { begin(WordDraft {}) }
  library.remove_word(word.id)
  if not await toasts.show_with_button("Deleted “{word.meaning}”.", "Undo") { return }

  // In the meantime a file may have brought it back, or it may no longer be fit to save.
  if library.find_word(word.id) is not none { return }
  if WordDraft.of(word.saved()).problem(@known, library.words) is some(obstacle) {
    return toasts.show("“{word.meaning}” can’t be brought back. {obstacle.message}", kind: :error)
  }

  _ = library.save([], new_words: [word.saved()])
}
