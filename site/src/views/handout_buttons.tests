import json
import test_tabs { BrowserTab, css, open_tab }
import ../characters/character { Character }
import ../marking/hand { model_of, named, strokes }
import ../study/progress { Progress }
import ../study/record { Record, Tally }
import ../tutoring {
  add, add_word, added_words, downloaded, king, nap, open_file, open_text, siesta, tutors,
  tutors_word, with_added,
}
import ../words/setting { in_squares, in_turn }
import ../words/word { SavedWord }
import ../writing { go_on, hand_in, skip_to, standing, write }

with test_tabs

// The meaning and the tries in each row of Progress, and the words' streaks. It ends at Tutor.
fn records(tab: BrowserTab) -> (List<Text>, Int) {
  tab.click("Progress")
  rows = tab.texts(css("tbody tr")).map(row => row.words().list()[..2].join(" "))
  streak = tab.count(css(".words .done"))
  tab.click("Tutor")
  (rows.sorted(), streak)
}

test "a tutor's word travels, is learned, and starts over only when a character is redrawn" {
  set_time_limit(180s)
  tutor = open_tab("/tutor")
  add(tutor, "king", king)
  add_word(tutor, "queen", ["woman", "king"])
  text = downloaded(tutor)

  tab = open_tab("/tutor", browser: "learner")
  open_text(tab, text)
  expect tab.is_visible("Took in 1 character and 1 word.")
  tab.click("Words")
  for _ in 0..4 {
    skip_to(tab, "queen")
    hand_in(tab, in_turn(in_squares([model_of("女"), king], :across)))
    go_on(tab, "Next")
  }

  expect records(tab) == (["king 4", "queen 4", "woman 4"], 3)
  tab.click("Delete king")
  expect tab.is_visible("“king” can’t be deleted. It’s in the word “queen”.")
  tab.click("Change the word queen")
  tab.type("Word’s meaning", "monarch")
  tab.click("Save word")
  tab.click("Change king")
  tab.type("Meaning", "ruler")
  tab.click("Save character")
  expect records(tab) == (["monarch 4", "ruler 4", "woman 4"], 3)

  tab.click("Change ruler")
  tab.click("Undo stroke")
  write(tab, strokes(["8,90 92,88"]))
  tab.click("Save character")
  expect records(tab) == (["woman 4"], 0)
  tab.visit("/words")
  skip_to(tab, "monarch")
  expect standing(tab).starts_with("New.")

  third = open_tab("/tutor", browser: "third")
  contents = read_handout(text, [named("女")]) else panic("it's a handout")
  open_file(third, [], words: contents.accepted_words)
  expect added_words(third) == []
    and third.is_visible(
      "Took in 0 characters. Left out 1 word as lacking a character, incomplete or already here."
    )
}

const lull = tutors_word(2, "lull", [nap.id, "日"])

// She has written "siesta", and not "lull".
fn with_siesta() -> BrowserTab {
  var saved = Progress {}
  saved.words.schedule.value.records[siesta.id] = Record { streak: 3, strokes: Tally { right: 4 } }
  tab = with_added([nap], words: [siesta, lull])
  tab.store(:local, "progress", json.encode(saved))
  tab.reload()
  tab
}

test "a file of words alone can be downloaded, and opening it again changes nothing" {
  tab = with_added([], words: [tutors_word(1, "holiday", ["休", "日"])])
  open_text(tab, downloaded(tab))
  expect tab.is_visible("Took in 1 word.") and added_words(tab) == ["holiday"]
}

test "a file changes no word without a yes, and the question names those that would start over" {
  set_time_limit(120s)
  starts_over = " Since the characters differ, “siesta” would start over."
  (characters, words, title, ending): (List<Character>, List<SavedWord>, Str, Text) = each(
    ([], [SavedWord { ..siesta, reading: "hirune" }], "Replace 1 word?", "“siesta”."),
    ([], [SavedWord { ..lull, characters: ["日", "日"] }], "Replace 1 word?", "“lull”."),
    (
      [],
      [SavedWord { ..siesta, characters: ["日", "休"] }],
      "Replace 1 word?",
      "“siesta”." + starts_over,
    ),
    ([Character { ..nap, reading: "hirune" }], [], "Replace 1 character?", "“nap”."),
    (
      [Character { ..nap, strokes: nap.strokes.reversed() }],
      [],
      "Replace 1 character?",
      "“nap”." + starts_over,
    ),
  )

  tab = with_siesta()
  before = tab.stored(:local, "characters")
  for answer in ["Cancel", "Replace"] {
    expect tab.stored(:local, "characters") == before
    open_file(tab, characters, words: words)
    expect tab.is_visible(title) and tab.is_visible("The file has a different version of {ending}")
    go_on(tab, answer)
  }

  expect records(tab) == if ending.ends_with(starts_over) { ([], 0) } else { (["siesta 4"], 3) }
}
