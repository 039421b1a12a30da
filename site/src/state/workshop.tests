import json { Json }
import test_tabs { BrowserTab, css, open_tab, role }
import ../tutoring { nap, tutors, tutors_word, with_added }
import ../writing { go_on }

with test_tabs

data Entry { id: Text, meaning: Text }
Entry is Json

data Saved { characters: List<Entry>, words: List<Entry> }
Saved is Json

type Form = characters | words
type Step = nothing | rename | save | reload | undo

fn entries(tab: BrowserTab, form: Form) -> List<Entry> {
  saved = json.decode<Saved>(tab.stored(:local, "characters") else "")
  if form == :words { saved.words } else { saved.characters }
}

test "whatever is saved under Add is new, and no two have one prompt, whatever came before" {
  set_time_limit(120s)
  (form, named, noun, field) = each(
    (Form.characters, "nap", "character", "Meaning"),
    (Form.words, "the word siesta", "word", "Word’s meaning"),
  )

  tab = with_added([nap], words: [tutors_word(1, "siesta", ["日", "本"])])
  deleted = entries(tab, form)[0]
  tab.click("Change {named}")
  tab.type(field, deleted.meaning.upper_ascii())
  other = if each(false, true) { open_tab("/tutor") } else { tab }
  other.click("Delete {named}")

  var used = Set.of([deleted.id])
  for step in [each(Step.nothing, Step.rename, Step.reload, Step.undo), Step.save, Step.undo] {
    before = entries(tab, form)
    is_adding = tab.texts(css("h1, h2")).has("Add a {noun}")
    match step {
      :rename => tab.type(field, "doze")
      :save => go_on(tab, "Save {noun}")
      :reload => tab.reload()
      :undo => if other.is_visible(role(:button, "Undo")) { go_on(other, "Undo") }
      :nothing => {}
    }

    after = entries(tab, form)
    if step == :save and is_adding {
      expect after.size == before.size + 1 and after[..before.size] == before
      expect used.add(after[before.size].id)
    }

    expect Set.of(after.map(one => one.meaning.lower_ascii())).size == after.size
  }
}
