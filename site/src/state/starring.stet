// Her stars, and Practice's switch. They're kept apart from her progress and from the tutor's
// characters, so Start over leaves them, and the tutor's file doesn't have them.
import storage
import ../study/stars { Stars }
import ./learner
import ./library

live saved = storage.slot("stars", Stars {})
pub live stars = @saved.value

// A Delete can leave too few stars, whichever tab it was in.
task follow_library {
  restart on library.all

  characters = library.all
  if @stars.is_chosen and not @stars.are_enough(characters) {
    @saved.change(it => it.follow(characters))
  }
}

pub fn is_starred(id: Str) -> Bool { @stars.ids.has(id) }

// These two never call the only functions that write her progress.
pub fn set_star(id: Str, is_on: Bool) {
  claim never uses learner.change
  claim never uses learner.forget

  characters = library.all
  @saved.change(it => it.set_star(id, is_on, characters))
}

pub fn choose(is_chosen: Bool) {
  claim never uses learner.change
  claim never uses learner.forget

  characters = library.all
  @saved.change(it => it.choose(is_chosen, characters))
}
