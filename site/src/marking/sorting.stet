// Takes the order out of a drawing, by sorting its strokes by their coordinates.
import ./ink { Line }

// `turns` says when each stroke of `ink` was drawn.
pub data Sorted { ink: List<Line>, turns: List<Size> }

pub fn sort_strokes(lines: [Line]) -> Sorted {
  claim is_sorting_of(result.ink, lines)
  claim result.turns.size == lines.size and result.turns.all_distinct(turn => turn)
  claim every turn: Size { result.turns.has(turn) == (turn < lines.size) }
  claim every at, turn in result.turns { result.ink[at] == lines[turn] }

  var turns = List.filled_by(lines.size, turn => Size(turn))
  spec as_drawn = turns
  prove is_strict_weak_order(lines, (a, b) => a < b)
  turns.sort_with((a, b) => lines[a] < lines[b])
  ink = turns.map(turn => lines[turn])
  prove as_drawn.map(turn => lines[turn]) == lines
  proof permutation_map(turns, as_drawn, turn => lines[turn])
  prove is_permutation(ink, lines)
  Sorted { ink, turns }
}

pub spec fn is_sorting_of(ink: [Line], lines: [Line]) -> Bool {
  is_permutation(ink, lines) and ink.sorted((a, b) => a < b)
}

pub proof fn order_is_lost(lines: [Line], shuffled: [Line], first: [Line], second: [Line]) {
  require is_permutation(lines, shuffled)
  require is_sorting_of(first, lines), is_sorting_of(second, shuffled)
  claim identical(first, second)

  permutation_sorted(first, second, (a, b) => a < b)
}
