// Her stars. They're kept apart from her progress and from the tutor's characters, so Start over
// leaves them, and the tutor's file doesn't have them.
import storage
import ../study/stars { Stars }

live saved = storage.slot("stars", Stars {})

pub fn is_starred(id: Str) -> Bool { @saved.value.ids.has(id) }
pub fn set_star(id: Str, is_on: Bool) { @saved.change(it => it.set_star(id, is_on)) }
