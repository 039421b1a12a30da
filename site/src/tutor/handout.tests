import ../characters/catalog { built_in }
import ../characters/character { Part }
import ../marking/hand { named }

fn tutors(number: Int, meaning: Str) -> Character {
  draft = Draft.of(Character {
    ..named("休"),
    id: "00000000-0000-4000-8000-00000000000{number}",
    meaning,
  })

  draft.finish([]) catch _ { panic("the draft is complete") }
}

test "a handout reads back, also where its characters are already in the library" {
  characters = [tutors(1, "nap"), tutors(2, "pause")]
  expect read_handout(write_handout(characters), built_in + characters)
    == Contents { accepted: characters }
}

test "a character is left out if it has a built-in one's id, or any other's prompt" {
  characters = [
    Character { ..named("木"), meaning: "wood" },
    tutors(1, "rest"),
    tutors(2, "nap"),
    tutors(3, "Nap"),
  ]
  expect read_handout(write_handout(characters), built_in)
    == Contents { accepted: [tutors(2, "nap")], refused: 3 }
}

test "a damaged file is refused whole" {
  text = write_handout([tutors(1, "nap")])
  expect read_handout(text[..text.size - 1], []) is none
  expect read_handout(text.replace("[2,3,4,5]", "[2,3,4,6]"), []) is none
  expect read_handout(`{"turn": 3}`, []) is none
}

test "a prompt that the tutor has moved to another character is taken in" {
  swapped = [tutors(1, "pause"), tutors(2, "nap")]
  expect read_handout(write_handout(swapped), built_in + [tutors(1, "nap"), tutors(2, "pause")])
    == Contents { accepted: swapped }
}

type Few = Int where 0 <= it <= 3

fn characters_of(entries: [(Few, Few)]) -> List<Character> {
  entries.first_items(6).map(((number, meaning)) => tutors(number, "meaning {meaning}"))
}

fn are_distinct(characters: [Character]) -> Bool {
  Set.of(characters.map(one => one.id)).size == characters.size
    and Set.of(characters.map(one => one.meaning)).size == characters.size
}

test "a file is taken in whole if that leaves no clash, and never leaves one" (
  saved: List<(Few, Few)>,
  filed: List<(Few, Few)>,
) {
  var library = List<Character>()
  for one in characters_of(saved) {
    if are_distinct(library + [one]) { library.push(one) }
  }

  file = characters_of(filed)
  contents = read_handout(write_handout(file), library) else panic("it's a handout")
  expect are_distinct(after_saving(contents.accepted, library))
  expect contents.accepted.size + contents.refused == file.size
  if are_distinct(after_saving(file, library)) { expect contents.accepted == file }
}

fn after_saving(incoming: [Character], library: [Character]) -> List<Character> {
  library.filter(own => not incoming.any(other => other.id == own.id)) + incoming
}
