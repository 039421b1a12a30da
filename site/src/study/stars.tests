import random
import ../characters/catalog { built_in }
import ../marking/hand { without }
import ./attempt { Attempt }

// The first one that's starred or waiting, of all the characters in the order that All has them.
fn slow_next(stars: Stars, progress: Progress) -> Character {
  var rest = built_in
  loop {
    first = progress.next(rest)
    is_brought_up =
      progress.reminders.any(one => one.id == first.id) and first.id != progress.schedule.value.last
    if stars.ids.has(first.id) or is_brought_up { return first }
    rest.retain(one => one.id != first.id)
  }
}

test "Starred keeps All's order, through mistakes, skips, and changes to the stars" {
  var rng = random.new(each(0..8)), stars = Stars {}, progress = Progress {}, turns_starred = 0
  for _ in 0..80 {
    if rng.below(5) == 0 or not stars.are_enough(built_in) {
      id = built_in[rng.below(built_in.size)].id
      stars.set_star(id, not stars.ids.has(id), built_in)
    }

    stars.choose(rng.below(6) > 0, built_in)
    asked = stars.next(progress, built_in)
    expect asked.id != progress.schedule.value.last
    expect asked
      == if stars.is_chosen { slow_next(stars, progress) } else { progress.next(built_in) }
    turns_starred += Int(stars.is_chosen)
    match rng.below(8) {
      0 => progress.skip(asked.id)
      1 => progress.add(Attempt(without(asked.strokes, 0), asked, true), built_in)
      else => progress.add(Attempt(asked.strokes, asked, true), built_in)
    }
  }

  expect turns_starred > 40
}

test "ト first comes at turn 275 with All, and at once with Starred" {
  var stars = Stars { ids: Set.of(["ル", "ト"]) }, progress = Progress {}
  stars.choose(each(false, true), built_in)
  loop {
    asked = stars.next(progress, built_in)
    is_from_memory = not progress.record(asked.id).is_new()
    progress.add(Attempt(asked.strokes, asked, is_from_memory), built_in)
    if asked.id == "ト" { break }
  }

  expect progress.schedule.value.turn == if stars.is_chosen { 1 } else { 275 }
}
