// How the words have gone. They have their own records, and their own count of turns.
import json { Json }
import ../words/word { Word }
import ./record { Record }
import ./word_attempt { WordAttempt }

pub data WordProgress { turn: Size = 0, last: Text = "", records: Map<Text, Record> = Map() }
pub WordProgress is Json

pub fn WordProgress.record(self, id: Str) -> Record { @records.get(id) else Record {} }

pub fn WordProgress.add(edit self, attempt: WordAttempt) {
  @visit(attempt.word.id)
  edit record = @records.get_or_insert(attempt.word.id, Record {})
  record.count(aspect => attempt.verdict(aspect))
  record.schedule(attempt.is_perfect(), attempt.is_from_memory, @turn)
}

pub fn WordProgress.skip(edit self, id: Str) {
  @visit(id)
  @records.get_or_insert(id, Record {}).skip(@turn)
}

// Several tries at one word are one turn.
fn WordProgress.visit(edit self, id: Str) {
  if id != @last { @turn += 1 }
  @last = id
}

pub fn WordProgress.next(self, words: [Word]) -> Word {
  require not words.is_empty()

  words.min_by(word => (word.id == @last, @record(word.id).urgency(@turn)))
    else panic("there are no words")
}
