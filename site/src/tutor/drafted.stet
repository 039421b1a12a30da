// What the tutor's form needs to know of a draft, whether it's of a character or of a word.
import json { Json }
import ../characters/character { Character }
import ../words/word { SavedWord }
import ./draft { Draft }
import ./word_draft { WordDraft }

// A draft of an `Item`. A new one has no id until it's saved.
pub trait Drafted: Json + Copy + Equal + Owned {
  type Item: Copy + Owned
  blank() -> Self uses nothing
  of(item: Self.Item) -> Self uses nothing
  is_blank(self) -> Bool uses nothing
  id(self) -> Str uses nothing
  set_id(edit self, id: Str) uses nothing
  meaning(self) -> Str uses nothing
}

pub Draft is Drafted {
  Item = Character
  fn blank() -> Draft { Draft("") }
  fn of(item: Character) -> Draft { Draft.of(item) }
  fn is_blank(self) -> Bool { @is_blank() }
  fn id(self) -> Str { @id }
  fn set_id(edit self, id: Str) { @id = id }
  fn meaning(self) -> Str { @meaning }
}

pub WordDraft is Drafted {
  Item = SavedWord
  fn blank() -> WordDraft { WordDraft {} }
  fn of(item: SavedWord) -> WordDraft { WordDraft.of(item) }
  fn is_blank(self) -> Bool { @is_blank() }
  fn id(self) -> Str { @id }
  fn set_id(edit self, id: Str) { @id = id }
  fn meaning(self) -> Str { @meaning }
}
