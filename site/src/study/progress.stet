// All that's remembered about the learner, and what it says she should write next.
import json { Json }
import ../characters/character { Character, Model }
import ./attempt { Attempt }
import ./record { Record, counts_the_try, streak_after }
import ./reminders { Reminder, is_relative, is_waiting, remind }
import ./word_attempt { WordAttempt }
import ./word_progress { WordProgress }

pub data Progress {
  turn: Size = 0,
  last: Text = "",
  records: Map<Text, Record> = Map(),
  reminders: List<Reminder> = [],
  slips_by_part: Map<Text, Size> = Map(),
  // The strokes that each added character's record is of. Like the record, they outlast a Delete.
  models: Map<Text, Model> = Map(),
  words: WordProgress = WordProgress {},
}

pub Progress is Json

pub fn Progress.record(self, id: Str) -> Record { @records.get(id) else Record {} }

fn Progress.is_of_other_strokes(self, character: Character) -> Bool {
  @models.get(character.id) is some(model) and model != character.strokes
}

// Starts each of a tutor's characters over if its strokes have changed. A record that has no model
// yet is taken to be of the strokes that its character has now.
pub fn Progress.follow(edit self, added: [Character]) {
  // Just the records of other strokes go, and they go whole.
  claim every id: Text {
    if any one in added { one.id == id and (old self).is_of_other_strokes(one) } {
      @records.get(id) is none
    } else {
      @records.get(id) == (old @records).get(id)
    }
  }

  // Each record that's left says which strokes it's of, and a deleted character's still does.
  claim every one in added {
    if @records.has(one.id) {
      any same in added { same.id == one.id and @models.get(one.id) == same.strokes }
    }
  }

  claim every id: Text {
    (any one in added { one.id == id }) or @models.get(id) == (old @models).get(id)
  }

  claim @reminders == old @reminders and @slips_by_part == old @slips_by_part

  redrawn = added.filter(character => @is_of_other_strokes(character))
  for character in redrawn {
    @records.swap_remove(character.id)
    @models.swap_remove(character.id)
    if @last == character.id { @last = "" }
  }

  for character in added {
    if @records.has(character.id) { @models[character.id] = character.strokes }
  }
}

pub fn Progress.following(self, added: [Character]) -> Progress {
  var followed = copy self
  followed.follow(added)
  followed
}

// `was` is changed to `now`, and may be deleted in between. She keeps her record of it if the
// strokes are the same, whatever else differs, and is never credited for strokes she didn't write.
pub proof fn a_record_lasts_as_long_as_its_strokes(
  progress: Progress,
  before: [Character],
  between: [Character],
  after: [Character],
  was: Character,
  now: Character,
) {
  require was.id == now.id and before.has(was) and after.has(now)
  require every one in before { one.id != was.id or one == was }
  require every one in between { one.id != was.id }
  require every one in after { one.id != was.id or one == now }

  spec earned = progress.following(before)
  claim earned.following(between).following(after).records.get(was.id)
    == if now.strokes == was.strokes { earned.records.get(was.id) } else { none }
}

pub fn Progress.add(edit self, attempt: Attempt, library: [Character]) {
  spec written = attempt.character

  // A faulty part's relatives are left waiting, and nothing else is ever brought up.
  claim has_brought_up(@reminders, attempt, library)
  claim every one in @reminders {
    (old @reminders).has(one) or is_due_to(one, attempt, library)
  }

  claim @last == written.id and @models == old @models

  // The try goes on this character's record, and on no other.
  claim counts_the_try(old @record(written.id), @record(written.id), attempt.mark)
  claim @record(written.id).streak
    == streak_after(old @record(written.id).streak, attempt.mark, attempt.is_from_memory)
  claim every other: Text {
    other == written.id or @records.get(other) == (old @records).get(other)
  }

  // Whatever else was waiting still is.
  claim every one in old @reminders { one.id == written.id or @reminders.has(one) }

  id = attempt.character.id
  @visit(id)
  @records.get_or_insert(id, Record {}).add(attempt.mark, attempt.is_from_memory, @turn)
  @bring_up_relatives(attempt, library)
}

// A word takes no turn in Practice, and nothing there stops waiting because of it.
pub fn Progress.add_word(edit self, attempt: WordAttempt, library: [Character]) {
  // Writing a word never makes a character learned, or brings it any nearer to that.
  claim every id: Text { @record(id).streak <= old @record(id).streak }

  claim every id: Text {
    is_after_word(old @record(id), @record(id), id, attempt.attempts, @turn)
  }

  // A faulty part's relatives are left waiting, and nothing else joins or leaves the queue.
  claim every one in attempt.attempts { has_brought_up(@reminders, one, library) }
  claim every waiting in old @reminders { @reminders.has(waiting) }
  claim every waiting in @reminders {
    (old @reminders).has(waiting)
      or any one in attempt.attempts { is_due_to(waiting, one, library) }
  }

  // So the word's own corrections count against no part.
  claim if attempt.attempts.all(one => one.faulty_parts.is_empty()) {
    @slips_by_part == old @slips_by_part
  }

  claim @turn == old @turn and @last == old @last and @models == old @models

  @words.add(attempt)
  for at, one in attempt.attempts {
    invariant every id: Text {
      is_after_word(old @record(id), @record(id), id, attempt.attempts[..at], @turn)
    }

    invariant every done in attempt.attempts[..at] { has_brought_up(@reminders, done, library) }

    @records.get_or_insert(one.character.id, Record {}).add_in_word(one.mark, @turn)
    @bring_up_relatives(one, library)
  }
}

// Each time that the character `id` is in the word is one try of it. A mistake in any of those ends
// its streak, and otherwise it keeps that and its place.
spec fn is_after_word(
  before: Record,
  after: Record,
  id: Str,
  attempts: [Attempt],
  turn: Int,
) -> Bool {
  after.tries() == before.tries() + attempts.count(one => one.character.id == id)
    and if attempts.any(one => one.character.id == id and one.mark.mistakes() > 0) {
      after.streak == 0 and after.due == turn + 3
    } else {
      after.streak == before.streak
        and after.due == before.due
        and after.is_new() == before.is_new()
    }
}

// For each faulty part that's shared, another character with that part is waiting.
spec fn has_brought_up(queue: [Reminder], attempt: Attempt, library: [Character]) -> Bool {
  every part in attempt.faulty_parts {
    if library.any(other => is_relative(other, attempt.character, part)) {
      any other in library {
        is_relative(other, attempt.character, part) and is_waiting(queue, other.id)
      }
    }
  }
}

// It's waiting because it shares a faulty part with the character that was written.
spec fn is_due_to(waiting: Reminder, attempt: Attempt, library: [Character]) -> Bool {
  attempt.faulty_parts.has(waiting.part) and any other in library {
    other.id == waiting.id and is_relative(other, attempt.character, waiting.part)
  }
}

fn Progress.bring_up_relatives(edit self, attempt: Attempt, library: [Character]) {
  claim has_brought_up(@reminders, attempt, library)
  claim every waiting in old @reminders { @reminders.has(waiting) }
  claim every waiting in @reminders {
    (old @reminders).has(waiting) or is_due_to(waiting, attempt, library)
  }

  claim if attempt.faulty_parts.is_empty() { @slips_by_part == old @slips_by_part }
  claim identical(self, Progress {
    ..old self,
    reminders: @reminders,
    slips_by_part: @slips_by_part,
  })

  // A character that she has met makes a better reminder than a new one, and the stalest is best.
  choices = library.sorted_by(other => (@record(other.id).is_new(), @record(other.id).seen))
  for part in attempt.faulty_parts {
    @slips_by_part.get_or_insert(part, 0) += 1
    remind(edit @reminders, choices, attempt.character, part)
  }
}

pub fn Progress.skip(edit self, id: Str) {
  // A skip is neither a clean copy nor a mistake.
  claim Record { ..@record(id), seen: 0, due: 0 } == Record { ..old @record(id), seen: 0, due: 0 }
  claim every other: Text {
    other == id or @records.get(other) == (old @records).get(other)
  }

  claim @reminders == (old @reminders).filter(one => one.id != id)
  claim @models == old @models

  @visit(id)
  @records.get_or_insert(id, Record {}).skip(@turn)
}

// Several tries at one character are one turn.
fn Progress.visit(edit self, id: Str) {
  if id != @last { @turn += 1 }
  @last = id
  @reminders.retain(one => one.id != id)
}

// What's waiting comes first, then what's due, then something new, and then what's nearest due.
pub fn Progress.next(self, library: [Character]) -> Character {
  require not library.is_empty()
  claim library.has(result)
  claim if library.any(other => other.id != @last) { result.id != @last }
  claim if library.any(other => other.id != @last and is_waiting(@reminders, other.id)) {
    is_waiting(@reminders, result.id)
  }

  library.min_by(character => @urgency(character.id)) else panic("the library is empty")
}

fn Progress.urgency(self, id: Str) -> (Int, Int) {
  if id == @last { return (4, 0) }
  if @reminders.find_where(one => one.id == id) is some(place) { return (0, place) }
  @record(id).urgency(@turn)
}
