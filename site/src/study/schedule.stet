// The records of one drill, and its count of turns. Characters have one, and words have another.
import json { Json }
import ../characters/character { Character, Model }
import ../words/word { Letter, Word }
import ./record { Record }

// `last` is the id of whatever had the latest turn.
pub data Schedule { turn: Size = 0, last: Text = "", records: Map<Text, Record> = Map() }
pub Schedule is Json

pub fn Schedule.record(self, id: Str) -> Record { @records.get(id) else Record {} }

pub spec fn keeps_all_but(id: Str, before: Schedule, after: Schedule) -> Bool {
  every other: Text {
    other == id or after.records.get(other) == before.records.get(other)
  }
}

// Several tries at one character or word are one turn.
pub fn Schedule.visit(edit self, id: Str) {
  if id != @last { @turn += 1 }
  @last = id
}

pub fn Schedule.skip(edit self, id: Str) {
  @visit(id)
  @records.get_or_insert(id, Record {}).skip(@turn)
}

// Something that a tutor adds, and may change. Her record is only good for the form that she wrote.
pub trait Changeable: Copy {
  type Form: Copy + Equal + Owned
  id(self) -> Str
  form(self) -> Self.Form
}

Character is Changeable {
  Form = Model
  fn id(self) -> Str { @id }
  fn form(self) -> Model { @strokes }
}

Word is Changeable {
  Form = List<Letter>
  fn id(self) -> Str { @id }
  fn form(self) -> List<Letter> { @spelling() }
}

fn has_changed<T: Changeable>(one: T, forms: Map<Text, T.Form>) -> Bool {
  forms.get(one.id()) is some(form) and form != one.form()
}

// Starts each of `added` over if its form has changed. `forms` says which form each record is of. A
// record that has none yet is taken to be of the form that it has now.
pub fn Schedule.follow<T: Changeable>(edit self, edit forms: Map<Text, T.Form>, added: [T]) {
  claim has_followed(added, old @records, old forms, @records, forms)

  changed = added.filter(one => has_changed(one, forms))
  for at, one in changed {
    invariant every id: Text {
      if changed[..at].any(done => done.id() == id) {
        @records.get(id) is none and forms.get(id) is none
      } else {
        @records.get(id) == (old @records).get(id) and forms.get(id) == (old forms).get(id)
      }
    }

    @records.swap_remove(one.id())
    forms.swap_remove(one.id())
    if @last == one.id() { @last = "" }
  }

  for at, one in added {
    invariant every id: Text {
      forms.get(id) == (old forms).get(id) or any same in added {
        same.id() == id and (forms.get(id) is none or forms.get(id) == same.form())
      }
    }

    invariant every same in added {
      not has_changed(same, forms)
        or added.any(twin => twin.id() == same.id() and forms.get(same.id()) == twin.form())
    }

    invariant every done in added[..at] {
      if @records.has(done.id()) { forms.has(done.id()) }
    }

    if @records.has(one.id()) and not forms.has(one.id()) { forms[one.id()] = one.form() }
  }
}

// Just the records of other forms have gone, and they've gone whole. Each record that's left says
// which form it's of, and that of one that has been deleted still does.
pub spec fn has_followed<T: Changeable>(
  added: [T],
  old_records: Map<Text, Record>,
  old_forms: Map<Text, T.Form>,
  records: Map<Text, Record>,
  forms: Map<Text, T.Form>,
) -> Bool {
  (every id: Text {
    if any one in added { one.id() == id and has_changed(one, old_forms) } {
      records.get(id) is none
    } else {
      records.get(id) == old_records.get(id)
    }
  })
    and (every one in added {
      if records.has(one.id()) {
        any same in added { same.id() == one.id() and forms.get(one.id()) == same.form() }
      }
    })
    and every id: Text {
      (any one in added { one.id() == id }) or forms.get(id) == old_forms.get(id)
    }
}
