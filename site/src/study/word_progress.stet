// How the words have gone. They have their own records, and their own count of turns.
import json { Json }
import ../words/word { Letter, Word }
import ./record { Record }
import ./word_attempt { WordAttempt }

pub data WordProgress {
  turn: Size = 0,
  last: Text = "",
  records: Map<Text, Record> = Map(),
  // What each added word's record is of. Like the record, it outlasts a Delete.
  spellings: Map<Text, List<Letter>> = Map(),
}

pub WordProgress is Json

pub fn WordProgress.record(self, id: Str) -> Record { @records.get(id) else Record {} }

fn WordProgress.is_of_other_spelling(self, word: Word) -> Bool {
  @spellings.get(word.id) is some(spelling) and spelling != word.spelling()
}

// Starts each of a tutor's words over if its characters or their strokes have changed.
pub fn WordProgress.follow(edit self, added: [Word]) {
  // Just the records of other spellings go, and they go whole.
  claim every id: Text {
    if any one in added { one.id == id and (old self).is_of_other_spelling(one) } {
      @records.get(id) is none
    } else {
      @records.get(id) == (old @records).get(id)
    }
  }

  // Each record that's left says which spelling it's of, and a deleted word's still does.
  claim every one in added {
    if @records.has(one.id) {
      any same in added {
        same.id == one.id and @spellings.get(one.id) == same.spelling()
      }
    }
  }

  claim every id: Text {
    (any one in added { one.id == id }) or @spellings.get(id) == (old @spellings).get(id)
  }

  changed = added.filter(word => @is_of_other_spelling(word))
  for at, word in changed {
    invariant every id: Text {
      @records.get(id)
        == if changed[..at].any(one => one.id == id) { none } else { (old @records).get(id) }
    }

    @records.swap_remove(word.id)
    @spellings.swap_remove(word.id)
    if @last == word.id { @last = "" }
  }

  for word in added {
    if @records.has(word.id) { @spellings[word.id] = word.spelling() }
  }
}

pub fn WordProgress.add(edit self, attempt: WordAttempt) {
  spec id = attempt.word.id

  // Any correction ends the streak, and only memory lengthens it.
  claim @record(id).streak
    == if attempt.is_perfect() { old @record(id).streak + Int(attempt.is_from_memory) } else { 0 }
  claim every other: Text {
    other == id or @records.get(other) == (old @records).get(other)
  }

  @visit(attempt.word.id)
  edit record = @records.get_or_insert(attempt.word.id, Record {})
  record.count(aspect => attempt.verdict(aspect))
  record.schedule(attempt.is_perfect(), attempt.is_from_memory, @turn)
}

pub fn WordProgress.skip(edit self, id: Str) {
  @visit(id)
  @records.get_or_insert(id, Record {}).skip(@turn)
}

// Several tries at one word are one turn.
fn WordProgress.visit(edit self, id: Str) {
  if id != @last { @turn += 1 }
  @last = id
}

pub fn WordProgress.next(self, words: [Word]) -> Word {
  require not words.is_empty()
  claim words.has(result)
  claim if words.any(other => other.id != @last) { result.id != @last }

  words.min_by(word => (word.id == @last, @record(word.id).urgency(@turn)))
    else panic("there are no words")
}
