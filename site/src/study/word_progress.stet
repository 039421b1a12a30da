// How the words have gone. They have their own records, and their own count of turns.
import json { Json }
import ../words/word { Letter, Word }
import ./record { Record }
import ./word_attempt { WordAttempt }

pub data WordProgress {
  turn: Size = 0,
  last: Text = "",
  records: Map<Text, Record> = Map(),
  // What each added word's record is of. Like the record, it outlasts a Delete.
  spellings: Map<Text, List<Letter>> = Map(),
}

pub WordProgress is Json

pub fn WordProgress.record(self, id: Str) -> Record { @records.get(id) else Record {} }

fn WordProgress.is_of_other_spelling(self, word: Word) -> Bool {
  @spellings.get(word.id) is some(spelling) and spelling != word.spelling()
}

// Starts each of a tutor's words over if its characters or their strokes have changed.
pub fn WordProgress.follow(edit self, added: [Word]) {
  changed = added.filter(word => @is_of_other_spelling(word))
  for word in changed {
    @records.swap_remove(word.id)
    @spellings.swap_remove(word.id)
    if @last == word.id { @last = "" }
  }

  for word in added {
    if @records.has(word.id) { @spellings[word.id] = word.spelling() }
  }
}

pub fn WordProgress.add(edit self, attempt: WordAttempt) {
  @visit(attempt.word.id)
  edit record = @records.get_or_insert(attempt.word.id, Record {})
  record.count(aspect => attempt.verdict(aspect))
  record.schedule(attempt.is_perfect(), attempt.is_from_memory, @turn)
}

pub fn WordProgress.skip(edit self, id: Str) {
  @visit(id)
  @records.get_or_insert(id, Record {}).skip(@turn)
}

// Several tries at one word are one turn.
fn WordProgress.visit(edit self, id: Str) {
  if id != @last { @turn += 1 }
  @last = id
}

pub fn WordProgress.next(self, words: [Word]) -> Word {
  require not words.is_empty()

  words.min_by(word => (word.id == @last, @record(word.id).urgency(@turn)))
    else panic("there are no words")
}
