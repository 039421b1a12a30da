// The tutor's draft of a word.
import storage
import ../tutor/word_draft { WordDraft }
import ./benches
import ./library

live kept = storage.slot("word_draft", WordDraft {})
live known = Set.of(library.all.map(character => character.id))

pub live bench = benches.bench(
  @kept,
  find: id => library.find_word(id)?.saved(),
  problem_of: one => one.problem(@known, library.words)?.message,
  finish: one => one.finish(@known, library.words) catch _ { none },
  discard_question: "Discard the unsaved word?",
  first_field: "word-meaning",
  on.put: _ = library.save([], new_words: [value]),
  on.remove: library.remove_word(value),
)

pub live draft = @kept.value

pub fn change(make_change: pure fn(edit WordDraft)) { @kept.change(make_change) }
