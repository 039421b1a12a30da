// The learner's progress, which is kept in the browser.
import storage
import ../characters/character { Character }
import ../study/progress { Attempt, Progress }

live saved = storage.slot("progress", Progress {})
pub live progress = @saved.value

pub fn add(attempt: Attempt, library: [Character]) { @saved.change(it => it.add(attempt, library)) }
pub fn skip(id: Str) { @saved.change(it => it.skip(id)) }
pub fn forget() { @saved.set(Progress {}) }
