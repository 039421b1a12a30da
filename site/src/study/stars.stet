// The characters that she needs now, and whether Practice keeps to them.
import json { Json }
import ../characters/character { Character }
import ./progress { Progress }

// With just one, she'd be asked for the character that she had just seen.
const least_stars = 2

// A star is kept by its character's id, so it outlasts any change to the character, and a Delete.
// `is_chosen` says that the switch was left at Starred.
pub data Stars { ids: Set<Text> = Set(), is_chosen: Bool = false }
pub Stars is Json

// A deleted character's star doesn't count.
pub fn Stars.count(self, library: [Character]) -> Int { library.count(one => @ids.has(one.id)) }

pub fn Stars.are_enough(self, library: [Character]) -> Bool { @count(library) >= least_stars }

// It's false as soon as there are too few, even before that has been saved.
pub fn Stars.are_in_use(self, library: [Character]) -> Bool { @is_chosen and @are_enough(library) }

pub fn Stars.choose(edit self, is_chosen: Bool, library: [Character]) {
  @is_chosen = is_chosen and @are_enough(library)
}

// Puts the switch back to All if there are too few, so that more stars won't undo that.
pub fn Stars.follow(edit self, library: [Character]) { @is_chosen = @are_in_use(library) }

pub fn Stars.set_star(edit self, id: Str, is_starred: Bool, library: [Character]) {
  @follow(library)
  if is_starred { @ids.add(id) } else { @ids.swap_remove(id) }
  @follow(library)
}

// Stars narrow the new characters and the reviews. What a mistake has brought up still comes first.
pub fn Stars.next(self, progress: Progress, library: [Character]) -> Character {
  require not library.is_empty()

  if not @are_in_use(library) { return progress.next(library) }
  waiting = Set.of(progress.reminders.map(one => one.id))
  progress.next(library.filter(one => @ids.has(one.id) or waiting.has(one.id)))
}
