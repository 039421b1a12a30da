import ../characters/catalog { built_in }
import ../study/record { Record, Tally }
import ../tutoring { nap, siesta, tutors, tutors_word }

const pause = tutors(2, "pause")
const lull = tutors_word(2, "lull", [pause.id, nap.id])

// She has written "nap" and "siesta", and only skipped "pause" and "lull".
fn replacing(file: Contents) -> Replacement {
  library: List<Character> = [nap, pause] + built_in
  words = spelled_out([siesta, lull], library)
  var progress = Progress {}
  progress.schedule.value.records[nap.id] = Record { strokes: Tally { wrong: 1 } }
  progress.words.schedule.value.records[siesta.id] = Record { strokes: Tally { right: 1 } }
  progress.skip(pause.id)
  progress.skip_word(lull.id)
  Replacement(file, library, [nap, pause], words, progress.following([nap, pause], words))
}

test "new strokes start over what she has written, and any such word that isn't in the file" {
  redrawn = [nap, pause].map(one => Character { ..one, strokes: one.strokes.reversed() })
  expect replacing(Contents { accepted: redrawn }) == Replacement {
    changed: Meanings { characters: ["nap", "pause"], words: [] },
    starting_over: Meanings { characters: ["nap"], words: ["siesta"] },
  }
}

test "another meaning is a change that starts nothing over, and what's new or the same is none" {
  file = Contents {
    accepted: [tutors(1, "doze"), pause, tutors(3, "halt")],
    accepted_words: [tutors_word(1, "slumber", siesta.characters), lull],
  }

  expect replacing(file) == Replacement {
    changed: Meanings { characters: ["nap"], words: ["siesta"] },
    starting_over: Meanings {},
  }
}
