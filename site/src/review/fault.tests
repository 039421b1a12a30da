import ../marking/hand { model_of, named, without }
import ../marking/ink { Point }
import ../marking/mark { mark }

fn verdicts(drawing: [Line], id: Str) -> List<Verdict> {
  Aspect.all.map(aspect => verdict(mark(drawing, named(id)), aspect))
}

test "each kind of mistake costs only its own heading" {
  [a, b, c, d] = model_of("木") else panic("a tree has four strokes")
  short: Line = [Point { x: 330, y: 320 }, Point { x: 670, y: 320 }]
  expect verdicts([a, b, c, d], "木") == [:right, :right, :right, :right]
  expect verdicts([a, b, c], "木") == [:wrong, :right, :right, :right]
  expect verdicts([b, a, c, d], "木") == [:right, :wrong, :right, :right]
  expect verdicts([a, b.reversed(), c, d], "木") == [:right, :right, :wrong, :right]
  expect verdicts([short, b, c, d], "木") == [:right, :right, :right, :wrong]
}

test "what can't be judged is neither right nor wrong" {
  expect verdicts([], "十") == [:wrong, :unjudged, :unjudged, :unjudged]
  expect verdicts(without(model_of("十"), 1), "十") == [:wrong, :unjudged, :right, :right]
}
