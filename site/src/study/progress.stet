// All that's remembered about the learner, and what it says she should write next.
import format { Flat }
import json { Json }
import ../characters/character { Character, Model }
import ../words/word { Word }
import ./attempt { Attempt }
import ./record { Record, counts_the_try, streak_after }
import ./reminders { Reminder, is_relative, is_waiting, remind }
import ./schedule { Schedule, has_followed, keeps_all_but }
import ./word_attempt { WordAttempt }
import ./word_progress { WordProgress }

pub data Progress {
  // Flat saves the schedule's fields as if they were this record's own.
  schedule: Flat<Schedule> = Flat(Schedule {}),
  reminders: List<Reminder> = [],
  slips_by_part: Map<Text, Size> = Map(),
  // The strokes that each added character's record is of. Like the record, they outlast a Delete.
  models: Map<Text, Model> = Map(),
  words: WordProgress = WordProgress {},
}

pub Progress is Json

pub fn Progress.record(self, id: Str) -> Record { @schedule.value.record(id) }

// She has written or skipped something.
pub fn Progress.has_begun(self) -> Bool {
  @schedule.value.turn > 0 or @words.schedule.value.turn > 0
}

// Starts each of a tutor's characters over if its strokes have changed, and each of their words if
// its characters or their strokes have.
pub fn Progress.follow(edit self, added: [Character], added_words: [Word]) {
  claim has_followed(
    added,
    old @schedule.value.records,
    old @models,
    @schedule.value.records,
    @models,
  )
  claim has_followed(
    added_words,
    old @words.schedule.value.records,
    old @words.spellings,
    @words.schedule.value.records,
    @words.spellings,
  )
  claim @reminders == old @reminders and @slips_by_part == old @slips_by_part

  @schedule.value.follow(edit @models, added)
  @words.schedule.value.follow(edit @words.spellings, added_words)
}

pub fn Progress.following(self, added: [Character], added_words: [Word]) -> Progress {
  var followed = copy self
  followed.follow(added, added_words)
  followed
}

// `was` is changed to `now`, and may be deleted in between. She keeps her record of it if the
// strokes are the same, whatever else differs, and is never credited for strokes she didn't write.
pub proof fn a_record_lasts_as_long_as_its_strokes(
  progress: Progress,
  before: [Character],
  between: [Character],
  after: [Character],
  was: Character,
  now: Character,
  words: [Word],
) {
  require was.id == now.id and before.has(was) and after.has(now)
  require every one in before { one.id != was.id or one == was }
  require every one in between { one.id != was.id }
  require every one in after { one.id != was.id or one == now }

  spec earned = progress.following(before, words)
  spec kept = earned.following(between, words).following(after, words)
  claim kept.schedule.value.records.get(was.id)
    == if now.strokes == was.strokes { earned.schedule.value.records.get(was.id) } else { none }
}

// Her record of a word lasts just as long as its characters and their strokes do.
pub proof fn a_words_record_lasts_as_long_as_its_spelling(
  progress: Progress,
  was: Word,
  now: Word,
) {
  require was.id == now.id

  spec earned = progress.following([], [was])
  claim earned.following([], [now]).words.schedule.value.records.get(was.id)
    == if now.spelling() == was.spelling() {
      earned.words.schedule.value.records.get(was.id)
    } else {
      none
    }
}

pub fn Progress.add(edit self, attempt: Attempt, library: [Character]) {
  spec written = attempt.character

  // A faulty part's relatives are left waiting, and nothing else is ever brought up.
  claim has_brought_up(@reminders, attempt, library)
  claim every one in @reminders {
    (old @reminders).has(one) or is_due_to(one, attempt, library)
  }

  claim @schedule.value.last == written.id and @models == old @models

  // The try goes on this character's record, and on no other.
  claim counts_the_try(old @record(written.id), @record(written.id), attempt.mark)
  claim @record(written.id).streak
    == streak_after(old @record(written.id).streak, attempt.mark, attempt.is_from_memory)
  claim keeps_all_but(written.id, old @schedule.value, @schedule.value)

  // Whatever else was waiting still is.
  claim every one in old @reminders { one.id == written.id or @reminders.has(one) }

  id = attempt.character.id
  @stop_waiting(id)
  edit schedule = @schedule.value
  schedule.visit(id)
  edit record = schedule.records.get_or_insert(id, Record {})
  record.add(attempt.mark, attempt.is_from_memory, schedule.turn)
  @bring_up_relatives(attempt, library)
}

// A word takes no turn in Practice, and nothing there stops waiting because of it.
pub fn Progress.add_word(edit self, attempt: WordAttempt, library: [Character]) {
  // Writing a word never makes a character learned, or brings it any nearer to that.
  claim every id: Text { @record(id).streak <= old @record(id).streak }

  claim every id: Text {
    is_after_word(old @record(id), @record(id), id, attempt.attempts, @schedule.value.turn)
  }

  // A faulty part's relatives are left waiting, and nothing else joins or leaves the queue.
  claim every one in attempt.attempts { has_brought_up(@reminders, one, library) }
  claim every waiting in old @reminders { @reminders.has(waiting) }
  claim every waiting in @reminders {
    (old @reminders).has(waiting)
      or any one in attempt.attempts { is_due_to(waiting, one, library) }
  }

  // So the word's own corrections count against no part.
  claim if attempt.attempts.all(one => one.faulty_parts.is_empty()) {
    @slips_by_part == old @slips_by_part
  }

  claim @schedule.value.turn == old @schedule.value.turn
  claim @schedule.value.last == old @schedule.value.last and @models == old @models

  @words.add(attempt)
  for at, one in attempt.attempts {
    invariant every id: Text {
      is_after_word(old @record(id), @record(id), id, attempt.attempts[..at], @schedule.value.turn)
    }

    edit schedule = @schedule.value
    schedule.records.get_or_insert(one.character.id, Record {}).add_in_word(one.mark, schedule.turn)
    @bring_up_relatives(one, library)
  }
}

// Each time that the character `id` is in the word is one try of it. A mistake in any of those ends
// its streak, and otherwise it keeps that and its place.
spec fn is_after_word(
  before: Record,
  after: Record,
  id: Str,
  attempts: [Attempt],
  turn: Int,
) -> Bool {
  after.tries() == before.tries() + attempts.count(one => one.character.id == id)
    and if attempts.any(one => one.character.id == id and one.mark.mistakes() > 0) {
      after.streak == 0 and after.due == turn + 3
    } else {
      after.streak == before.streak
        and after.due == before.due
        and after.is_new() == before.is_new()
    }
}

// For each faulty part that's shared, another character with that part is waiting.
spec fn has_brought_up(queue: [Reminder], attempt: Attempt, library: [Character]) -> Bool {
  every part in attempt.faulty_parts {
    if library.any(other => is_relative(other, attempt.character, part)) {
      any other in library {
        is_relative(other, attempt.character, part) and is_waiting(queue, other.id)
      }
    }
  }
}

// It's waiting because it shares a faulty part with the character that was written.
spec fn is_due_to(waiting: Reminder, attempt: Attempt, library: [Character]) -> Bool {
  attempt.faulty_parts.has(waiting.part) and any other in library {
    other.id == waiting.id and is_relative(other, attempt.character, waiting.part)
  }
}

fn Progress.bring_up_relatives(edit self, attempt: Attempt, library: [Character]) {
  claim has_brought_up(@reminders, attempt, library)
  claim every waiting in old @reminders { @reminders.has(waiting) }
  claim every waiting in @reminders {
    (old @reminders).has(waiting) or is_due_to(waiting, attempt, library)
  }

  claim if attempt.faulty_parts.is_empty() { @slips_by_part == old @slips_by_part }
  claim identical(self, Progress {
    ..old self,
    reminders: @reminders,
    slips_by_part: @slips_by_part,
  })

  // A character that she has met makes a better reminder than a new one, and the stalest is best.
  choices = library.sorted_by(other => (@record(other.id).is_new(), @record(other.id).seen))
  for part in attempt.faulty_parts {
    @slips_by_part.get_or_insert(part, 0) += 1
    remind(edit @reminders, choices, attempt.character, part)
  }
}

pub fn Progress.skip(edit self, id: Str) {
  // A skip is neither a clean copy nor a mistake.
  claim Record { ..@record(id), seen: 0, due: 0 } == Record { ..old @record(id), seen: 0, due: 0 }
  claim keeps_all_but(id, old @schedule.value, @schedule.value)
  claim @reminders == (old @reminders).filter(one => one.id != id)
  claim @models == old @models

  @stop_waiting(id)
  @schedule.value.skip(id)
}

pub fn Progress.skip_word(edit self, id: Str) { @words.schedule.value.skip(id) }

fn Progress.stop_waiting(edit self, id: Str) { @reminders.retain(one => one.id != id) }

// What's waiting comes first, then what's due, then something new, and then what's nearest due.
pub fn Progress.next(self, library: [Character]) -> Character {
  require not library.is_empty()
  spec last = @schedule.value.last
  claim library.has(result)
  claim if library.any(other => other.id != last) { result.id != last }
  claim if library.any(other => other.id != last and is_waiting(@reminders, other.id)) {
    is_waiting(@reminders, result.id)
  }

  library.min_by(character => @urgency(character.id)) else panic("the library is empty")
}

fn Progress.urgency(self, id: Str) -> (Int, Int) {
  if id == @schedule.value.last { return (4, 0) }
  if @reminders.find_where(one => one.id == id) is some(place) { return (0, place) }
  @record(id).urgency(@schedule.value.turn)
}
