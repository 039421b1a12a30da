// All that decides whether a model is uncovered. A try is from memory only while it's covered.
//
// A turn begins covered, unless its model is new to her, or has been shown since she last wrote or
// skipped in that drill. The cover is then lifted for the rest of the turn by any of these:
// - Show me, Check, or picking what to write. For those, the drill calls `lift`.
// - What she does in another tab: `follow_other_tabs`.
// - Going to another screen: `follow_screen`.
// - Opening the list of words: `EveryModelInView`.
import json { Json }
import router
import storage
import ../study/record { Record }
import ./learner

pub type Subject = characters | words

// One for each drill. `first` is the id of what it begins by asking for.
pub helper cover(subject: Subject, first: Str) {
  var turn = turn_of(subject, first)
  var has_been_to_words = false

  pub live id = @turn.id
  pub live is_lifted = @turn.is_lifted

  pub fn begin(next: Str) { @turn = turn_of(subject, next) }

  pub fn lift() {
    @turn.is_lifted = true
    shown_id = @id
    change_shown(subject, it => _ = it.ids.push_unique(shown_id))
  }

  // She has written or skipped, so later turns can begin covered again.
  pub fn forget_shown() {
    match subject {
      :characters => @shown_characters.set(Shown {})
      :words => @shown_words.set(Shown {})
    }
  }

  // Another tab may be showing the same model or every character, or have had this turn while this
  // one wasn't looking.
  task follow_other_tabs {
    run while is_shown(subject, @id)
      or looks_at(subject) != @turn.looks
      or record_of(subject, @id) != @turn.record

    lift()
  }

  // The other screens show characters beside their meanings, so going there is like Show me. But
  // the page opens at Practice, so merely starting there is no look at the word.
  task follow_screen {
    restart on @section, @id

    match subject {
      :characters => if not @section.is_empty() {
        lift()
        @looks.change(it => it += 1)
      }
      :words => if @section == "words" {
        @has_been_to_words = true
      } else if @has_been_to_words or not @section.is_empty() {
        lift()
      }
    }
  }
}

// This is drawn beside a list that pictures every model, so that opening one is like Show me.
pub view EveryModelInView(over: cover) {
  task lift {
    restart on over.id

    over.lift()
  }
}

// `record` and `looks` are as they were at the start.
type Turn { id: Text, record: Record, looks: Int, is_lifted: Bool }

fn turn_of(subject: Subject, id: Str) -> Turn {
  record = record_of(subject, id)
  Turn { id, record, looks: looks_at(subject), is_lifted: record.is_new() or is_shown(subject, id) }
}

fn record_of(subject: Subject, id: Str) -> Record {
  match subject {
    :characters => learner.progress.record(id)
    :words => learner.progress.words.record(id)
  }
}

// The first part of the address, which is empty at Practice.
live section = router.segments().first() else ""

// The models that have been shown since she last wrote or skipped in their drill. They're saved so
// that a reload can't cover them.
data Shown { ids: List<Text> = [] }
Shown is Json

live shown_characters = storage.slot("shown", Shown {}, from_text: read_shown)
live shown_words = storage.slot("shown_word", Shown {}, from_text: read_shown)

// Earlier versions of the page saved just one.
fn read_shown(text: Str) -> Shown? {
  if json.try_decode<Text>(text) is some(id) { return Shown { ids: [id] } }
  json.try_decode<Shown>(text)
}

fn is_shown(subject: Subject, id: Str) -> Bool {
  match subject {
    :characters => @shown_characters.value.ids.has(id)
    :words => @shown_words.value.ids.has(id)
  }
}

fn change_shown(subject: Subject, make_change: pure fn(edit Shown)) {
  match subject {
    :characters => @shown_characters.change(make_change)
    :words => @shown_words.change(make_change)
  }
}

// How often she has gone to a screen that pictures the characters. Once Practice's switch has
// moved, a new tab may be asking for another character than an old one, so `Shown` isn't enough to
// tell that one. Words has no such switch.
live looks = storage.slot("looks", 0)

fn looks_at(subject: Subject) -> Int {
  if subject == :characters { @looks.value } else { 0 }
}
