// What the tutor's two forms have in common, for a character and for a word: the draft, and how
// it's saved, discarded and deleted.
import storage
import uuid
import widgets/dialog
import widgets/toasts
import ../tutor/drafted { Drafted }
import ./library

// `kept` has the draft, so it survives a reload, and every tab shares it. `finish` is none just
// when there's a `problem_of` the draft. `first_field` is the id of the field that Change leads to.
pub helper bench<Draft: Drafted>(
  kept: storage.slot<Draft>,
  find: fn(Str) -> Draft.Item?,
  problem_of: fn(Draft) -> Text?,
  finish: fn(Draft) -> Draft.Item?,
  discard_question: Str,
  first_field: Str,
  on.put: Draft.Item,
  on.remove: Text,
) {
  // A draft's problem isn't pointed out until the tutor has tried to save it.
  var was_refused = false

  live draft = kept.value
  pub live original = find(@draft.id())
  pub live problem = if @was_refused { problem_of(@draft) } else { none }

  live has_unsaved_work = if @original is some(saved) {
    @draft != Draft.of(saved)
  } else {
    not @draft.is_blank()
  }

  fn begin(next: Draft) {
    kept.set(next)
    @was_refused = false
  }

  pub fn may_discard() -> Bool {
    not @has_unsaved_work or await dialog.confirm(discard_question, accept: "Discard")
  }

  pub fn cancel() {
    if await may_discard() { begin(Draft.blank()) }
  }

  pub fn reopen(item: Draft.Item) {
    if not await may_discard() { return }
    begin(Draft.of(item))
    Window.focus(first_field)
  }

  pub fn save() {
    // The draft may still have the id of one that has been deleted, which a learner may still have.
    if @original is none {
      id = "{uuid.v4(Random.bytes(16))}"
      kept.change(it => it.set_id(id))
    }

    item = finish(@draft) else {
      @was_refused = true
      return
    }

    on.put(item)
    if not library.is_saved { return }
    toasts.show("Saved “{Draft.of(item).meaning()}”.", kind: :success)
    begin(Draft.blank())
  }

  pub action delete(item: Draft.Item) {
    overlap if running

    deleted = Draft.of(item)
    if @draft.id() == deleted.id() and not @has_unsaved_work { begin(Draft.blank()) }
    on.remove(deleted.id())
    if not await toasts.show_with_button("Deleted “{deleted.meaning()}”.", "Undo") { return }

    // In the meantime a file may have brought it back, or it may no longer be fit to save.
    if find(deleted.id()) is not none { return }
    if problem_of(deleted) is some(obstacle) {
      return toasts.show("“{deleted.meaning()}” can’t be brought back. {obstacle}", kind: :error)
    }

    await on.put(item)
  }
}
