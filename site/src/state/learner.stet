// The learner's progress, which is kept in the browser.
import storage
import ../characters/character { Character }
import ../study/attempt { Attempt }
import ../study/progress { Progress }
import ../study/word_attempt { WordAttempt }
import ./library

live saved = storage.slot("progress", Progress {})

// It never has a record of strokes that have since changed, even before that has been saved.
pub live progress = @saved.value.following(library.added, library.added_words)

// This hears of a change to the strokes whoever made it. One that the browser wouldn't keep is
// undone by a reload, so it mustn't cost her the record.
task follow_library {
  run while library.is_saved
  restart on library.added, library.added_words

  if @progress != @saved.value {
    change(_ => {})
  }
}

// A try mustn't go on a record of other strokes, and a first one has to say which it's of.
fn change(make_change: pure fn(edit Progress)) {
  (added, words) = (library.added, library.added_words)
  @saved.change(it => {
    it.follow(added, words)
    make_change(edit it)
    it.follow(added, words)
  })
}

pub fn add(attempt: Attempt, characters: [Character]) { change(it => it.add(attempt, characters)) }

pub fn skip(id: Str) { change(it => it.skip(id)) }

pub fn add_word(attempt: WordAttempt, characters: [Character]) {
  change(it => it.add_word(attempt, characters))
}

pub fn skip_word(id: Str) { change(it => it.skip_word(id)) }

pub fn forget() { @saved.set(Progress {}) }
