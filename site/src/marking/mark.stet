// Marks a drawing against its model, and states the rules that every mark keeps.
import ./alignment { Placement }
import ./frame { Zoom, framed, is_zoomed }
import ./ink { Line }
import ./pairing { Pair, is_one_to_one }
import ./reading { names_the_unpaired, read_ink }

// `extra` and a pair's `drawn` count the strokes as they were drawn. Every other number is that of
// a stroke of the model.
pub data Mark { pairs: List<Pair>, extra: List<Size>, missing: List<Size>, placement: Placement }

pub fn mark(drawing: [Line], model: [Line]) -> Mark {
  claim is_one_to_one(result.pairs, drawing.size, model.size)
  claim names_the_unpaired(result.pairs, result.extra, result.missing, drawing.size, model.size)

  mark_framed(framed(drawing), model)
}

// The strokes are sorted by their coordinates before they're read, so nothing that's read from
// them can depend on the order in which they were drawn, even where two pairings tie.
fn mark_framed(lines: [Line], model: [Line]) -> Mark {
  claim is_one_to_one(result.pairs, lines.size, model.size)
  claim names_the_unpaired(result.pairs, result.extra, result.missing, lines.size, model.size)

  turns = lines.sorted_indexes((a, b) => a < b)
  reading = read_ink(turns.map(turn => lines[turn]), model)
  pairs = reading.pairs.map(pair => Pair { drawn: turns[pair.drawn], model: pair.model })
  extra = reading.extra.map(at => Size(turns[at]))
  prove every at in 0..lines.size { extra.has(turns[at]) == reading.extra.has(at) }
  prove every at in 0..lines.size {
    pairs.any(pair => pair.drawn == turns[at]) == reading.pairs.any(pair => pair.drawn == at)
  }

  prove every turn in turns { extra.has(turn) != pairs.any(pair => pair.drawn == turn) }
  Mark { pairs, extra, missing: reading.missing, placement: reading.placement }
}

// Overall size and position never affect the mark.
pub proof fn size_and_place_never_count(before: [Line], after: [Line], zoom: Zoom, model: [Line]) {
  require is_zoomed(before, after, zoom)
  claim if mark(before, model) returns first {
    if mark(after, model) returns second { identical(first, second) }
  }

  frame.zoom_is_lost(before, after, zoom)
}
