// The tutor's draft of a character.
import storage
import widgets/toasts
import ../characters/character { Character }
import ../tutor/draft { Draft }
import ./benches
import ./library

live kept = storage.slot("draft", Draft(""))

pub live bench = benches.bench(
  @kept,
  find: id => library.find(id),
  problem_of: one => one.problem(library.all)?.message,
  finish: one => one.finish(library.all) catch _ { none },
  discard_question: "Discard what’s on the pad?",
  first_field: "meaning",
  on.put: _ = library.save([value]),
  on.remove: library.remove(value),
)

pub live draft = @kept.value

pub fn change(make_change: pure fn(edit Draft)) { @kept.change(make_change) }

pub fn clear() {
  if await @bench.may_discard() { change(it => it.truncate(0)) }
}

pub fn delete(character: Character) {
  users = library.added_words.filter(word => word.characters.any(one => one.id == character.id))
  if users.is_empty() { return @bench.delete(character) }
  names = users.map(word => "“{word.meaning}”").join(", ")
  noun = if users.size == 1 { "word" } else { "words" }
  toasts.show("“{character.meaning}” can’t be deleted. It’s in the {noun} {names}.", kind: :error)
}
