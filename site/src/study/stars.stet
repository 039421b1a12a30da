// The characters that she needs now, and whether Practice keeps to them.
import json { Json }
import ../characters/character { Character }
import ./progress { Progress }
import ./reminders { is_waiting }

// With just one, she'd be asked for the character that she had just seen.
const least_stars = 2

// A star is kept by its character's id, so it outlasts any change to the character, and a Delete.
// `is_chosen` says that the switch was left at Starred.
pub data Stars { ids: Set<Text> = Set(), is_chosen: Bool = false }
pub Stars is Json

// A deleted character's star doesn't count.
pub fn Stars.count(self, library: [Character]) -> Int { library.count(one => @ids.has(one.id)) }

pub fn Stars.are_enough(self, library: [Character]) -> Bool { @count(library) >= least_stars }

// It's false as soon as there are too few, even before that has been saved.
pub fn Stars.are_in_use(self, library: [Character]) -> Bool {
  claim result == (@is_chosen and library.count(one => @ids.has(one.id)) >= 2)

  @is_chosen and @are_enough(library)
}

pub fn Stars.choose(edit self, is_chosen: Bool, library: [Character]) {
  claim @is_chosen == (is_chosen and @count(library) >= 2) and identical(@ids, old @ids)

  @is_chosen = is_chosen and @are_enough(library)
}

// Puts the switch back to All if there are too few, so that more stars won't undo that.
pub fn Stars.follow(edit self, library: [Character]) {
  claim @is_chosen == (old @is_chosen and @count(library) >= 2) and identical(@ids, old @ids)

  @is_chosen = @are_in_use(library)
}

pub fn Stars.set_star(edit self, id: Str, is_starred: Bool, library: [Character]) {
  claim every other: Text {
    @ids.has(other) == if other == id { is_starred } else { (old @ids).has(other) }
  }

  // No star ever moves the switch to Starred.
  claim @is_chosen == ((old self).are_in_use(library) and @count(library) >= 2)

  @follow(library)
  if is_starred { @ids.add(id) } else { @ids.swap_remove(id) }
  @follow(library)
}

// Stars narrow the new characters and the reviews. What a mistake has brought up still comes first.
pub fn Stars.next(self, progress: Progress, library: [Character]) -> Character {
  require not library.is_empty()
  claim never panics
  claim library.has(result)

  // With All, stars make no difference.
  claim if not @are_in_use(library) { identical(result, progress.next(library)) }
  claim if @are_in_use(library) {
    @ids.has(result.id) or is_waiting(progress.reminders, result.id)
  }

  // No choice of stars keeps a lesson from her, or asks again for what she has just seen.
  spec last = progress.schedule.value.last
  claim if library.any(one => one.id != last and is_waiting(progress.reminders, one.id)) {
    is_waiting(progress.reminders, result.id)
  }

  claim if library.any(one => one.id != last and @ids.has(one.id)) { result.id != last }

  if not @are_in_use(library) { return progress.next(library) }
  waiting = Set.of(progress.reminders.map(one => one.id))
  progress.next(library.filter(one => @ids.has(one.id) or waiting.has(one.id)))
}
