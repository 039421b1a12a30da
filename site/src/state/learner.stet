// The learner's progress, which is kept in the browser.
import storage
import ../characters/character { Character }
import ../study/progress { Attempt, Progress }
import ../study/word_attempt { WordAttempt }
import ./library

live saved = storage.slot("progress", Progress {})

// It never has a record of strokes that have since changed, even before that has been saved.
pub live progress = {
  var followed = @saved.value.following(library.added)
  followed.words.follow(library.added_words)
  followed
}

// This hears of a change to the strokes whoever made it. One that the browser wouldn't keep is
// undone by a reload, so it mustn't cost her the record.
task follow_library {
  run while library.is_saved
  restart on library.added, library.added_words

  if @progress != @saved.value {
    change(_ => {})
  }
}

// The character whose model has been shown in this turn. It's saved so that a reload can't cover
// it.
live saved_shown = storage.slot("shown", Text())
pub live shown = @saved_shown.value

pub fn show(id: Str) { @saved_shown.set(id) }
pub fn cover() { @saved_shown.set("") }

// The same, for the word that's being asked for.
live saved_shown_word = storage.slot("shown_word", Text())
pub live shown_word = @saved_shown_word.value

pub fn show_word(id: Str) { @saved_shown_word.set(id) }
pub fn cover_word() { @saved_shown_word.set("") }

// How often she has gone to a screen that pictures the characters. Once the switch has moved, a new
// tab may be asking for another character than an old one, so `shown` isn't enough to tell that
// one.
live saved_looks = storage.slot("looks", 0)
pub live looks = @saved_looks.value

pub fn count_look() { @saved_looks.change(it => it += 1) }

// A try mustn't go on a record of other strokes, and a first one has to say which it's of.
fn change(make_change: pure fn(edit Progress)) {
  (added, words) = (library.added, library.added_words)
  @saved.change(it => {
    it.follow(added)
    it.words.follow(words)
    make_change(edit it)
    it.follow(added)
    it.words.follow(words)
  })
}

pub fn add(attempt: Attempt, characters: [Character]) { change(it => it.add(attempt, characters)) }
pub fn skip(id: Str) { change(it => it.skip(id)) }

pub fn add_word(attempt: WordAttempt, characters: [Character]) {
  change(it => it.add_word(attempt, characters))
}

pub fn skip_word(id: Str) { change(it => it.words.skip(id)) }
pub fn forget() { @saved.set(Progress {}) }
