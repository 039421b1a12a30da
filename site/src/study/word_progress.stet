// How the words have gone. They have their own records, and their own count of turns.
import format { Flat }
import json { Json }
import ../words/word { Letter, Word }
import ./record { Record }
import ./schedule { Schedule, keeps_all_but }
import ./word_attempt { WordAttempt }

pub data WordProgress {
  schedule: Flat<Schedule> = Flat(Schedule {}),
  // What each added word's record is of. Like the record, it outlasts a Delete.
  spellings: Map<Text, List<Letter>> = Map(),
}

pub WordProgress is Json

pub fn WordProgress.record(self, id: Str) -> Record { @schedule.value.record(id) }

pub fn WordProgress.add(edit self, attempt: WordAttempt) {
  spec id = attempt.word.id

  // Any correction ends the streak, and only memory lengthens it.
  claim @record(id).streak
    == if attempt.is_perfect() { old @record(id).streak + Int(attempt.is_from_memory) } else { 0 }
  claim keeps_all_but(id, old @schedule.value, @schedule.value)

  edit schedule = @schedule.value
  schedule.visit(attempt.word.id)
  edit record = schedule.records.get_or_insert(attempt.word.id, Record {})
  record.count(aspect => attempt.verdict(aspect))
  record.schedule(attempt.is_perfect(), attempt.is_from_memory, schedule.turn)
}

pub fn WordProgress.next(self, words: [Word]) -> Word {
  require not words.is_empty()
  claim words.has(result)
  claim if words.any(other => other.id != @schedule.value.last) {
    result.id != @schedule.value.last
  }

  Schedule { turn, last, .. } = @schedule.value
  words.min_by(word => (word.id == last, @record(word.id).urgency(turn)))
    else panic("there are no words")
}
