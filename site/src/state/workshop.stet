// The tutor's draft. It's kept in the browser, so it survives a reload, and every tab shares it.
import storage
import uuid
import widgets/dialog
import widgets/toasts
import ../characters/character { Character }
import ../tutor/draft { Draft }
import ./library

// A new character has no id until it's saved.
live kept = storage.slot("draft", Draft(""))
pub live draft = @kept.value

// A draft's problem isn't pointed out until the tutor has tried to save it.
var was_refused = false

pub live original = library.find(@draft.id)
pub live problem = if @was_refused { @draft.problem(library.all) } else { none }

live has_unsaved_work = if @original is some(saved) {
  @draft != Draft.of(saved)
} else {
  not @draft.is_blank()
}

pub fn change(make_change: pure fn(edit Draft)) { @kept.change(make_change) }

fn begin(next: Draft) {
  @kept.set(next)
  @was_refused = false
}

fn may_discard() -> Bool {
  not @has_unsaved_work or await dialog.confirm("Discard what’s on the pad?", accept: "Discard")
}

pub fn clear() {
  if await may_discard() { change(it => it.truncate(0)) }
}

pub fn cancel() {
  if await may_discard() { begin(Draft("")) }
}

pub fn reopen(character: Character) {
  if not await may_discard() { return }
  begin(Draft.of(character))
  Window.focus("meaning")
}

pub fn save() {
  // The draft may still have the id of one that has been deleted, which a learner may still have.
  if @original is none {
    id = "{uuid.v4(Random.bytes(16))}"
    change(it => it.id = copy id)
  }

  character = @draft.finish(library.all) catch _ {
    @was_refused = true
    return
  }

  if not library.save([character]) { return }
  toasts.show("Saved “{character.meaning}”.", kind: :success)
  begin(Draft(""))
}

pub action delete(character: Character) {
  overlap if running

  users = library.added_words.filter(word => word.characters.any(one => one.id == character.id))
  if not users.is_empty() {
    names = users.map(word => "“{word.meaning}”").join(", ")
    noun = if users.size == 1 { "word" } else { "words" }
    return toasts.show(
      "“{character.meaning}” can’t be deleted. It’s in the {noun} {names}.",
      kind: :error,
    )
  }

  if @draft.id == character.id and not @has_unsaved_work { begin(Draft("")) }
  library.remove(character.id)
  if not await toasts.show_with_button("Deleted “{character.meaning}”.", "Undo") { return }

  // In the meantime a file may have brought it back, or another may have taken its prompt.
  if library.find(character.id) is not none { return }
  if Draft.of(character).problem(library.all) is some(obstacle) {
    message = "“{character.meaning}” can’t be brought back. {obstacle.message}"
    return toasts.show(message, kind: :error)
  }

  _ = library.save([character])
}
