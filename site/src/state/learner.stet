// The learner's progress, which is kept in the browser.
import storage
import ../characters/character { Character }
import ../study/progress { Attempt, Progress }

live saved = storage.slot("progress", Progress {})
pub live progress = @saved.value

// The character whose model has been shown in this turn. It's saved so that a reload can't cover
// it.
live saved_shown = storage.slot("shown", Text())
pub live shown = @saved_shown.value

pub fn show(id: Str) { @saved_shown.set(id) }
pub fn cover() { @saved_shown.set("") }

pub fn add(attempt: Attempt, library: [Character]) { @saved.change(it => it.add(attempt, library)) }
pub fn skip(id: Str) { @saved.change(it => it.skip(id)) }
pub fn forget() { @saved.set(Progress {}) }
