import ../characters/catalog { built_in }
import ../marking/hand { model_of, named, without }
import ./record { Tally }
import ../marking/ink { Line }

fn write(edit progress: Progress, id: Str, drawing: [Line], is_from_memory: Bool = true) {
  progress.add(Attempt(drawing, named(id), is_from_memory), built_in)
}

// Writes whatever is asked for without a mistake, and returns what that was.
fn carry_on(edit progress: Progress, turns: Int) -> Text {
  var asked = ""
  for _ in 0..turns {
    id = progress.next(built_in).id
    write(edit progress, id, model_of(id), is_from_memory: progress.record(id).tries() > 0)
    asked.add(id)
  }

  asked
}

test "a new character comes back three turns later, among more new ones" {
  var progress = Progress {}
  expect carry_on(edit progress, 10) == "木口人日木口人日本休"
}

test "a mistake in a part brings up two others that have it, and then the character itself" {
  var progress = Progress {}
  write(edit progress, "明", without(model_of("明"), 2))
  expect progress.reminders
    == [Reminder { id: "日", part: "sun" }, Reminder { id: "早", part: "sun" }]
  expect carry_on(edit progress, 4) == "日早木明"
}

test "making the same mistake again doesn't lengthen the queue" {
  var progress = Progress {}
  for _ in 0..3 { write(edit progress, "休", without(model_of("休"), 4)) }
  expect progress.reminders.map(one => one.id) == ["木", "本"]
  expect (progress.schedule.value.turn, progress.slips_by_part.get("tree")) == (1, 3)
}

test "relatives that she has met come up before those that she hasn't" {
  var progress = Progress {}
  write(edit progress, "森", model_of("森"))
  write(edit progress, "木", without(model_of("木"), 0))
  expect progress.reminders.map(one => one.id) == ["森", "本"]
}

test "order, direction and shape are counted separately" {
  var progress = Progress {}
  write(edit progress, "十", model_of("十").reversed())
  write(edit progress, "十", [model_of("十")[1].reversed(), model_of("十")[0]])
  write(edit progress, "十", without(model_of("十"), 0))
  record = progress.record("十")
  expect record.strokes == Tally { right: 2, wrong: 1 } and record.order == Tally { wrong: 2 }
  expect record.direction == Tally { right: 2, wrong: 1 } and record.shape == Tally { right: 3 }
}

test "copying doesn't count toward learning a character, and a mistake starts it over" {
  var progress = Progress {}
  for _ in 0..3 {
    write(edit progress, "十", model_of("十"), is_from_memory: false)
  }

  expect progress.record("十").streak == 0
  for _ in 0..3 { write(edit progress, "十", model_of("十")) }
  expect progress.record("十").is_learned()
  write(edit progress, "十", model_of("十").reversed())
  expect progress.record("十").streak == 0
}

test "skipping goes on to other characters, and drops a reminder" {
  var progress = Progress { reminders: [Reminder { id: "森", part: "tree" }] }, asked = ""
  for _ in 0..4 {
    id = progress.next(built_in).id
    progress.skip(id)
    asked.add(id)
  }

  expect asked == "森木口人" and progress.record("森").tries() == 0
}

test "someone who keeps writing well learns every character" {
  var progress = Progress {}
  _ = carry_on(edit progress, 400)
  expect built_in.all(character => progress.record(character.id).is_learned())
}

test "a character whose strokes have changed is asked for just as a newly added one is" {
  first = Character { ..named("十"), id: "added" }
  second = Character { ..first, strokes: first.strokes.reversed() }
  var progress = Progress {}
  if each(false, true) {
    progress.skip("added")
  } else {
    for _ in 0..3 { progress.add(Attempt(first.strokes, first, true), [first]) }
  }

  progress.follow([first], [])
  expect progress.next([first] + built_in).id == "木"
  progress.follow([second], [])
  expect progress == Progress { schedule: Flat(Schedule { turn: 1 }) }
    and progress.next([second] + built_in) == second
}

test "progress is saved under the names that browsers already have" {
  record = `{"streak":2,"seen":1,"due":21,"strokes":{"right":3,"wrong":1},`
    + `"order":{"right":4,"wrong":0},"direction":{"right":4,"wrong":0},`
    + `"shape":{"right":2,"wrong":2},"clean_in_words":0}`
  model = `[[{"x":0,"y":0},{"x":9,"y":0}]]`
  text = `{"turn":7,"last":"a","records":{"a":`
    + record
    + `},"reminders":[],"slips_by_part":{},`
    + `"models":{"a":`
    + model
    + `},"words":{"turn":5,"last":"b","records":{"b":`
    + record
    + `},"spellings":{"b":[{"id":"a","strokes":`
    + model
    + `}]}}}`
  saved = json.decode<Progress>(text)
  expect (saved.record("a").due, saved.words.record("b").due) == (21, 21)
  expect json.encode(saved) == text and json.decode<Progress>(`{"words":{}}`) == Progress {}
}
