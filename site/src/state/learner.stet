// The learner's progress, which is kept in the browser.
import json { Json }
import storage
import ../characters/character { Character }
import ../study/attempt { Attempt }
import ../study/progress { Progress }
import ../study/word_attempt { WordAttempt }
import ./library

live saved = storage.slot("progress", Progress {})

// It never has a record of strokes that have since changed, even before that has been saved.
pub live progress = @saved.value.following(library.added, library.added_words)

// This hears of a change to the strokes whoever made it. One that the browser wouldn't keep is
// undone by a reload, so it mustn't cost her the record.
task follow_library {
  run while library.is_saved
  restart on library.added, library.added_words

  if @progress != @saved.value {
    change(_ => {})
  }
}

data Shown { ids: List<Text> = [] }
Shown is Json

// The characters whose models have been shown since she last wrote or skipped one. They're saved so
// that a reload can't cover them.
live saved_shown = storage.slot("shown", Shown {}, from_text: read_shown)
pub live shown = @saved_shown.value.ids

pub fn show(id: Str) { @saved_shown.change(it => _ = it.ids.push_unique(id)) }

// The same, for words.
live saved_shown_words = storage.slot("shown_word", Shown {}, from_text: read_shown)
pub live shown_words = @saved_shown_words.value.ids

pub fn show_word(id: Str) { @saved_shown_words.change(it => _ = it.ids.push_unique(id)) }

// Earlier versions of the page saved just one.
fn read_shown(text: Str) -> Shown? {
  if json.try_decode<Text>(text) is some(id) { return Shown { ids: [id] } }
  json.try_decode<Shown>(text)
}

// How often she has gone to a screen that pictures the characters. Once the switch has moved, a new
// tab may be asking for another character than an old one, so `shown` isn't enough to tell that
// one.
live saved_looks = storage.slot("looks", 0)
pub live looks = @saved_looks.value

pub fn count_look() { @saved_looks.change(it => it += 1) }

// A try mustn't go on a record of other strokes, and a first one has to say which it's of.
fn change(make_change: pure fn(edit Progress)) {
  (added, words) = (library.added, library.added_words)
  @saved.change(it => {
    it.follow(added, words)
    make_change(edit it)
    it.follow(added, words)
  })
}

pub fn add(attempt: Attempt, characters: [Character]) {
  change(it => it.add(attempt, characters))
  @saved_shown.set(Shown {})
}

pub fn skip(id: Str) {
  change(it => it.skip(id))
  @saved_shown.set(Shown {})
}

pub fn add_word(attempt: WordAttempt, characters: [Character]) {
  change(it => it.add_word(attempt, characters))
  @saved_shown_words.set(Shown {})
}

pub fn skip_word(id: Str) {
  change(it => it.skip_word(id))
  @saved_shown_words.set(Shown {})
}

pub fn forget() { @saved.set(Progress {}) }
