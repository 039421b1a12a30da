import ../characters/catalog { built_in }
import ../characters/character { Character }
import ../marking/hand { model_of, named, shifted, without }
import ../marking/ink { Line }
import ../words/setting { in_turn, set, set_pieces, word_named }
import ../words/vocabulary { supplied }
import ./attempt { Attempt }
import ./progress { Progress }
import ./record { Tally }

fn write(edit progress: Progress, id: Str, drawing: [Line], is_from_memory: Bool = true) {
  progress.add_word(WordAttempt(drawing, word_named(id), :across, 100, is_from_memory), built_in)
}

fn practice(edit progress: Progress, id: Str, times: Int) {
  for _ in 0..times {
    progress.add(Attempt(model_of(id), named(id), true), built_in)
  }
}

// Writes whatever is asked for without a mistake, and returns what that was.
fn carry_on(edit progress: Progress, turns: Int) -> Text {
  var asked = List<Text>()
  for _ in 0..turns {
    id = progress.words.next(supplied).id
    write(edit progress, id, set(id), is_from_memory: not progress.words.record(id).is_new())
    asked.push(id)
  }

  asked.join(" ")
}

test "a new word comes back three turns later, and in the end every word is learned" {
  var progress = Progress {}
  expect carry_on(edit progress, 9) == "トル ツメ イキ ママ トル ツメ イキ ママ 校正"
  _ = carry_on(edit progress, 150)
  expect supplied.all(word => progress.words.record(word.id).is_learned())
  expect built_in.all(character => progress.record(character.id).streak == 0)
}

test "a skipped word is put off, and isn't a try" {
  var progress = Progress {}
  progress.skip_word("トル")
  words = progress.words
  expect words.record("トル") == Record { seen: 1, due: 26 } and words.next(supplied).id == "ツメ"
}

test "after clean words, Practice still introduces every character in order, the katakana last" {
  var progress = Progress {}
  _ = carry_on(edit progress, 12)
  expect progress.record("ト").tries() > 0 and progress.schedule.value.turn == 0
  var introduced = List<Text>()
  for _ in 0..400 {
    id = progress.next(built_in).id
    if progress.record(id).is_new() { introduced.push(id) }
    practice(edit progress, id, 1)
  }

  expect introduced == built_in.map(character => character.id)
}

test "a clean character keeps its streak and its place, and a wrong one starts over" {
  var progress = Progress {}
  practice(edit progress, "本", 3)
  practice(edit progress, "日", 2)
  for _ in 0..3 { write(edit progress, "日本", set("日本")) }
  expect progress.words.record("日本").is_learned() and progress.record("本").is_learned()
  write(edit progress, "日本", without(set("日本"), 4))
  (sun, book) = (progress.record("日"), progress.record("本"))
  expect (sun.streak, sun.seen, sun.due, sun.strokes) == (2, 2, 22, Tally { right: 6 })
  expect (book.streak, book.due, book.strokes) == (0, 5, Tally { right: 6, wrong: 1 })
  expect progress.words.record("日本").streak == 0
}

test "a mistake brings up the same relatives as in Practice, and counts against the same parts" {
  var in_word = Progress {}, alone = Progress {}
  write(edit in_word, "日本", without(set("日本"), 4))
  alone.add(Attempt(without(model_of("本"), 0), named("本"), true), built_in)
  expect (in_word.reminders, in_word.slips_by_part) == (alone.reminders, alone.slips_by_part)
  expect in_word.next(built_in).has_part("tree") and not in_word.record("本").is_new()
}

test "the word's own corrections end its streak, and count against no character or part" {
  [sun, book] = set_pieces(word_named("日本"), :across) else panic("it has two characters")
  var clean = Progress {}, faulty = Progress {}
  for _ in 0..2 { write(edit clean, "日本", set("日本")) }
  write(edit faulty, "日本", set("日本"))
  write(edit faulty, "日本", in_turn([book.map(line => shifted(line, 500, 0)), sun]))
  record = faulty.words.record("日本")
  expect (record.streak, record.order.wrong, record.shape.wrong, record.strokes.wrong)
    == (0, 1, 1, 0)
  expect Progress { ..faulty, words: clean.words } == clean
}

test "a character that's in a word twice gets two tries, and either mistake ends its streak" {
  var progress = Progress {}
  practice(edit progress, "マ", 3)
  write(edit progress, "ママ", without(set("ママ"), each(1, 3)))
  expect progress.record("マ").strokes == Tally { right: 4, wrong: 1 }
  expect progress.record("マ").streak == 0 and progress.words.record("ママ").tries() == 1
}

type Change = nothing | meaning | characters_meaning | swapped | longer | twin | redrawn

fn changed(word: Word, change: Change) -> Word {
  [first, second] = word.characters else panic("it has two characters")
  characters: List<Character> = match change {
    :nothing => return word
    :meaning => return Word { ..word, meaning: "other", reading: "other" }
    :characters_meaning => [first, Character { ..second, meaning: "other", parts: [] }]
    :swapped => [second, first]
    :longer => [first, second, second]
    :twin => [first, Character { ..second, id: "other" }]
    :redrawn => [first, Character { ..second, strokes: second.strokes.reversed() }]
  }

  Word { ..word, characters }
}

test "a word starts over just when its characters or their strokes change, deleted or not" {
  for change in Change.all {
    for is_deleted_first in [false, true] {
      var progress = Progress {}
      write(edit progress, "日本", set("日本"))
      progress.follow([], [word_named("日本")])
      if is_deleted_first { progress.follow([], []) }
      before = copy progress.words
      progress.follow([], [changed(word_named("日本"), change)])
      is_kept = change is :nothing | :meaning | :characters_meaning
      expect progress.words
        == if is_kept { before } else { WordProgress { schedule: Flat(Schedule { turn: 1 }) } }
    }
  }
}
