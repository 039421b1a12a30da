// Whether two strokes cut through each other, or only touch.
import ./curve { Curve, Vector }

// How far each stroke's shorter end sticks out past the other stroke. They're 0 if they never meet.
pub data Crossing { first: F64 = 0.0, second: F64 = 0.0 }

pub fn Crossing.depth(self) -> F64 { min(@first, @second) }

// If they meet more than once, this is the deepest crossing.
pub fn crossing(first: Curve, second: Curve) -> Crossing {
  var deepest = Crossing {}
  for i in 1..first.points.size {
    for j in 1..second.points.size {
      (a, b) = (first.points[i - 1], second.points[j - 1])
      (s, t) = meeting(a, first.points[i] - a, b, second.points[j] - b) else continue
      found = Crossing {
        first: shorter_end(first, F64(i - 1) + s),
        second: shorter_end(second, F64(j - 1) + t),
      }

      if found.depth() > deepest.depth() { deepest = found }
    }
  }

  deepest
}

// How far along each of two segments they meet, from 0 to 1. Each is a start and a step.
fn meeting(a: Vector, a_step: Vector, b: Vector, b_step: Vector) -> (F64, F64)? {
  area = wedge(a_step, b_step)
  if area == 0.0 { return none }
  (s, t) = (wedge(b - a, b_step) / area, wedge(b - a, a_step) / area)

  // The slack keeps rounding from letting a stroke slip through the joint between two segments.
  if -1e-9 <= min(s, t) and max(s, t) <= 1.0 + 1e-9 { (s, t) } else { none }
}

fn wedge(a: Vector, b: Vector) -> F64 { a.x * b.y - a.y * b.x }

fn shorter_end(curve: Curve, at: F64) -> F64 {
  share = at / F64(curve.points.size - 1)
  min(share, 1.0 - share) * curve.length()
}
