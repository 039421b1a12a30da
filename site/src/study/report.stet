// Adds up the learner's progress. Only characters and words that are still in the library count.
import fields
import ../characters/character { Character }
import ../characters/families { Family, families }
import ../review/fault { Aspect }
import ../words/word { Word }
import ./progress { Progress }
import ./record { Record }

pub fn totals(progress: Progress, library: [Character]) -> Record {
  var total = Record {}
  for character in library {
    record = progress.record(character.id)
    for aspect in Aspect.all {
      total.tally(aspect).right += record.tally(aspect).right
      total.tally(aspect).wrong += record.tally(aspect).wrong
    }
  }

  total
}

pub data Trouble { family: Family, slips: Size }

// The parts in which mistakes have been made, worst first.
pub fn troubles(progress: Progress, library: [Character]) -> List<Trouble> {
  found = families(library).filter_map(family => {
    Trouble { family, slips: try progress.slips_by_part.get(family.part) }
  })

  found.sorted_by(trouble => -trouble.slips)
}

// The last four are how often each heading was right, in percent.
pub data Row {
  id: Text,
  meaning: Text,
  streak: Int,
  tries: Int,
  strokes: Int?,
  order: Int?,
  direction: Int?,
  shape: Int?,
}

pub Row is fields.Fields

// A row for each character that has been written.
pub fn rows(progress: Progress, library: [Character]) -> List<Row> {
  all = library.map(
    character => row(character.id, character.meaning, progress.record(character.id))
  )
  all.filter(one => one.tries > 0)
}

pub fn word_rows(progress: Progress, words: [Word]) -> List<Row> {
  all = words.map(word => row(word.id, word.meaning, progress.words.record(word.id)))
  all.filter(one => one.tries > 0)
}

fn row(id: Str, meaning: Str, record: Record) -> Row {
  Row {
    id,
    meaning,
    streak: record.streak,
    tries: record.tries(),
    strokes: record.strokes.percent(),
    order: record.order.percent(),
    direction: record.direction.percent(),
    shape: record.shape.percent(),
  }
}
