import ../marking/hand { model_of, shifted, strokes }
import ../marking/ink { Point }
import ./setting { in_turn, set, set_pieces }
import ./vocabulary { supplied }

fn sizes(drawing: [Line], wanted: [Size], way: Way = :across) -> List<Int>? {
  (try divide(drawing, wanted, way)).pieces.map(piece => piece.size)
}

// An upright stroke at each of these places.
fn posts(places: [Int]) -> List<Line> { places.map(x => [Point { x, y: 0 }, Point { x, y: 100 }]) }

test "every supplied word that's set is cut between its characters, either way" {
  for word in supplied {
    for way in Way.all {
      pieces = set_pieces(word, way)
      expect divide(in_turn(pieces), word.stroke_counts(), way)?.pieces == pieces
    }
  }
}

test "the count of strokes comes before the width of a gap, and that before its place" {
  expect sizes(posts([0, 90, 100, 110]), [2, 2]) == [2, 2]
  expect sizes(posts([0, 10, 50]), [2, 2]) == [2, 1]
  expect sizes(posts([0, 40, 50]), [2, 2]) == [1, 2]
  expect sizes(posts([0, 40, 80]), [2, 2]) == [1, 2]
  expect sizes(posts([0, 10, 50, 60, 90]), [2, 2, 2]) == [2, 2, 1]
}

test "ink that touches has no clear gap, and nor has ink that a stroke reaches over" {
  expect sizes(strokes(["0,0 10,0", "10,50 20,50"]), [1, 1]) is none
  expect sizes(strokes(["0,0 10,0", "11,50 20,50"]), [1, 1]) == [1, 1]
  expect sizes(strokes(["0,0 10,0", "20,0 30,0", "0,90 30,90"]), [1, 2]) is none
  expect sizes(posts([0, 50]), [1, 1, 1]) is none and sizes([], [1, 1]) is none
  expect sizes(set("日本"), [4, 5], way: :down) is none
}

test "the cut misleads as README.md says" {
  (river, mouth) = (model_of("川"), model_of("口"))
  dot = strokes(["200,50 202,52"])

  // 川 ends at 810, and 口 begins at 200.
  expect sizes(river + mouth.map(line => shifted(line, 600, 0)), [3, 3]) == [2, 4]
  expect sizes(river + mouth[..2].map(line => shifted(line, 700, 0)), [3, 3]) == [2, 3]
  expect sizes(mouth[1..] + (river + dot).map(line => shifted(line, 1000, 0)), [3, 3]) == [3, 3]
  expect sizes(mouth + mouth.map(line => shifted(line, 500, 0)) + dot, [3, 3]) == [6, 1]
}

// README.md's rule for dividing her ink, taken slowly. It tries every place for each cut.
fn slow_division(drawing: [Line], wanted: [Size], way: Way) -> List<List<Line>>? {
  spans = drawing.map(line => {
    places = line.map(point => if way == :across { point.x } else { point.y })
    (places.min() else 0, places.max() else 0)
  })

  // Each gap is its start and its width.
  var gaps = List<(Int, Int)>()
  for from in 0..100 {
    to = spans.map(span => span.0).filter(start => start > from).min() else continue
    is_entered = spans.any(((start, end)) => start < to and end > from)
    if spans.any(span => span.1 == from) and not is_entered { gaps.push((from, to - from)) }
  }

  var best: ((Int, Int, List<Int>), List<List<Line>>)? = none
  for mask in 0..1 << gaps.size {
    var cut = List<(Int, Int)>()
    for at, gap in gaps {
      if (mask >> at) % 2 == 1 { cut.push(gap) }
    }

    if cut.size != wanted.size - 1 { continue }
    var pieces = List.filled(wanted.size, List<Line>()), wrong = 0
    for at, line in drawing { pieces[cut.count(gap => gap.0 < spans[at].0)].push(line) }
    for at, piece in pieces { wrong += (piece.size - wanted[at]).abs() }
    score = (wrong, -cut.sum(gap => gap.1), cut.map(gap => gap.0))
    if best is some(other) and other.0 < score { continue }
    best = (score, pieces)
  }

  best.map(found => found.1)
}

type Place = Int where 0 <= it <= 24
type Length = Int where 0 <= it <= 3
type Count = Int where 1 <= it <= 4

test "any ink is cut as the slow model cuts it" (
  marks: List<(Place, Length, Place)>,
  first: Count,
  second: Count,
  more: List<Count>,
  way: Way,
) {
  drawing: List<Line> = marks.first_items(10).map(((start, length, aside)) => {
    [start + length, start].map(along => {
      if way == :across { Point { x: along, y: aside } } else { Point { x: aside, y: along } }
    })
  })

  wanted = ([first, second] + more.first_items(2)).map(count => Size(count))
  expect divide(drawing, wanted, way)?.pieces == slow_division(drawing, wanted, way)
  found = divide(drawing, wanted, way) else return
  for at, line in drawing { expect found.pieces[found.owners[at]].has(line) }
}
