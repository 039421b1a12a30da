import ../characters/catalog { built_in }
import ../characters/character { Part }
import ../marking/hand { named }
import ../tutoring { tutors, tutors_word }
import ../words/vocabulary { supplied }
import ../words/word { spelled_out }

fn finished(number: Int, meaning: Str) -> Character {
  Draft.of(tutors(number, meaning)).finish([]) catch _ { panic("the draft is complete") }
}

test "a handout reads back, also where its characters are already in the library" {
  characters = [finished(1, "nap"), finished(2, "pause")]
  expect read_handout(write_handout(characters), built_in + characters)
    == Contents { accepted: characters }
}

test "a character is left out if it has a built-in one's id, or any other's prompt" {
  characters = [
    Character { ..named("木"), meaning: "wood" },
    finished(1, "rest"),
    finished(2, "nap"),
    finished(3, "Nap"),
  ]
  expect read_handout(write_handout(characters), built_in)
    == Contents { accepted: [finished(2, "nap")], refused: 3 }
}

test "a damaged file is refused whole" {
  text = write_handout([finished(1, "nap")])
  expect read_handout(text[..text.size - 1], []) is none
  expect read_handout(text.replace("[2,3,4,5]", "[2,3,4,6]"), []) is none
  expect read_handout(`{"turn": 3}`, []) is none
}

test "a prompt that the tutor has moved to another character is taken in" {
  swapped = [finished(1, "pause"), finished(2, "nap")]
  expect read_handout(write_handout(swapped), built_in + [finished(1, "nap"), finished(2, "pause")])
    == Contents { accepted: swapped }
}

type Few = Int where 0 <= it <= 3

fn characters_of(entries: [(Few, Few)]) -> List<Character> {
  entries.first_items(6).map(((number, meaning)) => finished(number, "meaning {meaning}"))
}

fn are_distinct(characters: [Character]) -> Bool {
  Set.of(characters.map(one => one.id)).size == characters.size
    and Set.of(characters.map(one => one.meaning)).size == characters.size
}

test "a file is taken in whole if that leaves no clash, and never leaves one" (
  saved: List<(Few, Few)>,
  filed: List<(Few, Few)>,
) {
  var library = List<Character>()
  for one in characters_of(saved) {
    if are_distinct(library + [one]) { library.push(one) }
  }

  file = characters_of(filed)
  contents = read_handout(write_handout(file), library) else panic("it's a handout")
  expect are_distinct(after_saving(contents.accepted, library))
  expect contents.accepted.size + contents.refused == file.size
  if are_distinct(after_saving(file, library)) { expect contents.accepted == file }
}

fn after_saving(incoming: [Character], library: [Character]) -> List<Character> {
  library.filter(own => not incoming.any(other => other.id == own.id)) + incoming
}

test "a word is taken in if its characters are here or in the file, and is otherwise counted" {
  (nap, pause, clash) = (finished(1, "nap"), finished(2, "pause"), finished(3, "rest"))
  good = [tutors_word(1, "siesta", ["日", nap.id]), tutors_word(2, "lull", [pause.id, nap.id])]
  bad = [
    tutors_word(3, "lacking", ["日", finished(4, "absent").id]),
    tutors_word(4, "of one that's left out", ["日", clash.id]),
    tutors_word(5, " ", ["日", "本"]),
    tutors_word(6, "Siesta", ["日", "本"]),
    tutors_word(1, "the same id", ["日", "本"]),
    SavedWord { ..tutors_word(7, "Japan", ["本", "日"]), reading: "nihon" },
    SavedWord { ..tutors_word(8, "a supplied id", ["本", "日"]), id: "日本" },
  ]

  expect read_handout(
    write_handout([nap, clash], words: good[..] + bad),
    built_in + [pause],
    words: supplied,
  ) == Contents { accepted: [nap], refused: 1, accepted_words: good, refused_words: 7 }
}

test "a word keeps its prompt if its replacement lacks a character" {
  own = spelled_out([tutors_word(1, "siesta", ["日", "休"])], built_in)
  filed = [tutors_word(1, "doze", ["日", "gone"]), tutors_word(2, "siesta", ["休", "日"])]
  expect read_handout(write_handout([], words: filed), built_in, words: own)
    == Contents { refused_words: 2 }
}

test "a file from before there were words opens, and one with too short or long a word doesn't" {
  nap = finished(1, "nap")
  expect read_handout(`{"characters":` + json.encode([nap]) + "}", [])
    == Contents { accepted: [nap] }
  text = write_handout([], words: [tutors_word(1, "siesta", ["a", "b"])])
  for ids in [`["a"]`, `["a","b","a","b","a"]`] {
    expect read_handout(text.replace(`["a","b"]`, ids), []) is none
  }
}
