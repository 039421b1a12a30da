import ../characters/catalog { built_in }
import ../review/fault { faults }
import ./finger { Finger }
import ./hand { handwritten, model_of, named, shifted, strokes, without }
import ./mark { mark }

const phone = 328.0
const desktop = 560.0

// What the pad hands on, when it's `width` pixels across.
fn through_pad(drawing: [Line], finger: Finger, width: F64, seed: Int) -> List<Line> {
  finger.reports(drawing, seed).map(pixels => {
    steadied(pixels.map(at => pad_point(at.x, at.y, width, width)), tremor_on(width))
  })
}

expect pad_point(82.0, 246.0, phone, phone) == Point { x: 250, y: 750 }
expect (tremor_on(phone), tremor_on(desktop)) == (18, 11)

// 152 units are 49.9 pixels on the phone, and 89 are 49.8 on the desktop.
expect (least_size_on(phone), least_size_on(desktop), least_size_on(500.0)) == (153, 90, 100)

test "a rest is left out, at a corner as at the ends" {
  points: Line = [
    (0, 0), (3, 0), (0, 3), (3, 3), (90, 0), (93, 3), (87, 0), (90, 90), (93, 90), (90, 93),
  ].map(((x, y)) => Point { x, y })
  expect steadied(points, 18).map(point => (point.x, point.y))
    == [(0, 0), (90, 0), (90, 90), (90, 93)]
}

// Each is tried on a phone's pad and on a desktop's.
const fingers = [
  Finger { size: 60, left: 265, top: 3, step: 0.3 },
  Finger { size: 60, left: 4, top: 262, rest: 60 },
  Finger { size: 100, left: 117, top: 41, rest: 10, step: 4.0 },
  Finger { size: 160, left: 160, top: 160, rest: 60, wander: 2 },
  Finger { size: 320, rest: 200, wander: 2, step: 12.0 },
]

test "a clean copy is one at any size and place on a screen, however long the finger rests" {
  set_time_limit(120s)
  for seed, character in built_in {
    for finger in fingers {
      for width in [phone, desktop] {
        found = faults(mark(through_pad(character.strokes, finger, width, seed), character))
        expect (character.id, finger, width, found) == (character.id, finger, width, [])
      }
    }
  }
}

// The finger lands and lifts a pixel or two from where it was meant to. That can carry a stroke
// that's nearly wrong over the limit, as it does the last sweep of this 末.
test "in a shaky hand, the screen changes the mark of just one drawing in 620" {
  set_time_limit(120s)
  var changed = List<Text>()
  for seed, character in built_in {
    drawing = handwritten(character.strokes, seed)
    wanted = faults(mark(drawing, character))
    for finger in fingers {
      for width in [phone, desktop] {
        found = faults(mark(through_pad(drawing, finger, width, seed), character))
        if found != wanted { changed.push(character.id) }
      }
    }
  }

  expect changed == ["末"]
}

test "a mistake gets the same corrections at any size and place on a screen" {
  set_time_limit(120s)
  var mistakes: List<(Text, List<Line>)> = [
    ("土", model_of("士")),
    ("刀", model_of("力")),
    ("人", strokes(["40,15 35,58 10,86", "60,25 70,62 91,86"])),
    ("木", strokes(["33,32 67,32"]) + model_of("木")[1..]),
    ("木", model_of("木") + strokes(["78,8 88,18"])),
    ("明", model_of("明")[..4].map(line => shifted(line, -300, 0)) + model_of("明")[4..]),
    (
      "畑",
      model_of("畑")[..4] + strokes([
        "59,37 60,70", "59,38 84,37 83,71", "72,38 72,67", "60,53 83,52", "60,68 83,68",
      ]),
    ),
  ]

  for seed, character in built_in {
    var careless = without(character.strokes, seed % character.strokes.size).reversed()
    careless[0] = careless[0].reversed()
    mistakes.push((character.id, careless))
  }

  for (id, drawing) in mistakes {
    wanted = faults(mark(drawing, named(id)))
    expect not wanted.is_empty()
    for finger in fingers {
      found = faults(mark(through_pad(drawing, finger, phone, 1), named(id)))
      expect (id, finger, found) == (id, finger, wanted)
    }
  }
}

test "a small mouth's last stroke doesn't stick out for a tremor that went past its end" {
  drawing = through_pad(model_of("口"), Finger { size: 62, left: 10, rest: 10 }, phone, 4)
  expect faults(mark(drawing, named("口"))) == []
}

type Pixels = Int where 60 <= it <= 328

test "any model passes at any size from 60 pixels, in any place" (
  which: u8,
  size: Pixels,
  left: u8,
  top: u8,
  rest: u8,
  seed: u16,
) {
  character = built_in[Int(which) % built_in.size]
  finger = Finger { size, left: Int(left) % (329 - size), top: Int(top) % (329 - size), rest }
  expect faults(mark(through_pad(character.strokes, finger, phone, seed), character)) == []
}
