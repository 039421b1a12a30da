// The tutor's draft. It's kept here so that it survives a look at another screen.
import uuid
import widgets/dialog
import widgets/toasts
import ../characters/character { Character }
import ../tutor/draft { Draft }
import ./library

pub var draft = blank_draft()

// A draft's problem isn't pointed out until the tutor has tried to save it.
var was_refused = false

pub live original = library.find(@draft.id)
pub live problem = if @was_refused { @draft.problem(library.all) } else { none }

live has_unsaved_work = if @original is some(saved) {
  @draft != Draft.of(saved)
} else {
  not @draft.is_blank()
}

fn blank_draft() -> Draft { Draft("{uuid.v4(Random.bytes(16))}") }

pub fn change(make_change: fn(edit Draft)) { make_change(edit @draft) }

pub fn discard() {
  @draft = blank_draft()
  @was_refused = false
}

pub fn save() {
  character = @draft.finish(library.all) catch _ {
    @was_refused = true
    return
  }

  if not library.save([character]) { return }
  toasts.show("Saved “{character.meaning}”.", kind: :success)
  discard()
}

pub fn reopen(character: Character) {
  if @has_unsaved_work
      and not await dialog.confirm("Discard what’s on the pad?", accept: "Discard") {
    return
  }

  @draft = Draft.of(character)
  @was_refused = false
  Window.focus("meaning")
}

pub action delete(character: Character) {
  overlap if running

  library.remove(character.id)
  if @draft.id == character.id { discard() }
  if await toasts.show_with_button("Deleted “{character.meaning}”.", "Undo") {
    _ = library.save([character])
  }
}
