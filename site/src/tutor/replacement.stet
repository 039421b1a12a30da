// What taking in a tutor's file would do to the characters and words that are already here.
import ../characters/character { Character }
import ../study/progress { Progress }
import ../words/word { Word, spelled_out }
import ./handout { Contents }

pub data Meanings { characters: List<Text> = [], words: List<Text> = [] }

pub fn Meanings.is_empty(self) -> Bool { @characters.is_empty() and @words.is_empty() }

// `changed` are those that the file has another version of. `starting_over` are those that she has
// written, and would lose her record of.
pub data Replacement { changed: Meanings, starting_over: Meanings }

// `added` and `added_words` are the tutor's that are here now, and `library` has every character.
pub fn Replacement.new(
  file: Contents,
  library: [Character],
  added: [Character],
  added_words: [Word],
  progress: Progress,
) -> Replacement {
  changed = Meanings {
    characters: added
      .filter(own => file.accepted.any(other => other.id == own.id and other != own))
      .map(own => own.meaning),
    words: added_words
      .filter(own => file.accepted_words.any(other => other.id == own.id and other != own.saved()))
      .map(own => own.meaning),
  }

  if changed.is_empty() { return Replacement { changed, starting_over: Meanings {} } }

  // A word needn't be in the file for one of its characters to be.
  latest_words = added_words.map(
    own => file.accepted_words.first_where(other => other.id == own.id) else own.saved()
  )
  after = progress.following(file.accepted, spelled_out(latest_words, library + file.accepted[..]))
  starting_over = Meanings {
    characters: added
      .filter(own => after.record(own.id).tries() < progress.record(own.id).tries())
      .map(own => own.meaning),
    words: added_words
      .filter(own => after.words.record(own.id).tries() < progress.words.record(own.id).tries())
      .map(own => own.meaning),
  }

  Replacement { changed, starting_over }
}
