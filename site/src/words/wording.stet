// Puts a word's own corrections into words.
import ./word { Word }
import ./word_fault { WordFault }

pub fn describe(fault: WordFault, word: Word) -> Text {
  match fault {
    :out_of_turn => "The characters are out of order. Finish each one before you begin the next."
    :too_close(at) => "{neighbors(word, at)} are too close."
    :too_far_apart(at) => "{neighbors(word, at)} are too far apart."
    :too_small(at) => "{name_of(word, at)}, is too small for the rest of the word."
  }
}

// A word may have the same character twice, so each is named by its place too.
pub fn name_of(word: Word, at: Size) -> Text {
  "The {ordinal(at)} character, “{word.characters[at].meaning}”"
}

fn neighbors(word: Word, at: Size) -> Text {
  (one, next) = (word.characters[at].meaning, word.characters[at + 1].meaning)
  "The {ordinal(at)} and {ordinal(at + 1)} characters, “{one}” and “{next}”,"
}

table ordinal(at: Int) -> Str {
  0    => "first"
  1    => "second"
  2    => "third"
  else => "fourth"
}
