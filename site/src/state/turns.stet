// What Practice and Words have in common: what's being asked for, the ink that has been written for
// it, and what Check made of that.
import ../marking/ink { Line }
import ../study/refusal { Refusal }
import ./covers { Subject }

// An `Item` is a character or a word, and `Marked` is an attempt at one. `items` are all that can
// be asked for, `next` chooses among them, and the pad takes `max_drawn` strokes for one.
pub helper turn<Item: Copy + Equal + Owned, Marked: Copy + Owned>(
  subject: Subject,
  items: [Item],
  id_of: fn(Item) -> Text,
  next: fn() -> Item,
  max_drawn: fn(Item) -> Int,
  on.begin,
  on.skip: Text,
) {
  pub var asked = next()
  pub var drawing = List<Line>()
  pub var attempt: Marked? = none

  // Why Check has refused the ink that's on the pad now.
  pub var refusal: Refusal? = none
  var was_checked = false

  pub live cover = covers.cover(subject, id_of(@asked))
  pub live is_full = @drawing.size >= max_drawn(@asked)
  pub live can_check = @attempt is none and not @drawing.is_empty()

  // A tutor may change or delete what's being asked for, even from another tab.
  task follow_library {
    restart on items

    id = id_of(@asked)
    latest = items.first_where(item => id_of(item) == id) else return begin_next()
    if latest != @asked { practice(latest) }
  }

  pub fn add_stroke(line: Line) {
    if @attempt is not none or @is_full { return }
    @drawing.push(line)
    @refusal = none
  }

  pub fn undo() {
    if @attempt is not none { return }
    @drawing.pop()
    @refusal = none
  }

  pub fn clear() {
    @drawing = []
    @attempt = none
    @refusal = none
  }

  pub fn set_refusal(why: Refusal?) { @refusal = why }

  // The try has been marked, and is on her record.
  pub fn hand_back(checked: Marked) {
    @attempt = checked
    @refusal = none
    @was_checked = true
    @cover.forget_shown()
    @cover.lift()
  }

  pub fn move_on() {
    // After Try again, it has already had its turn, and a miss should still come back soon.
    if not @was_checked {
      on.skip(id_of(@asked))
      @cover.forget_shown()
    }

    begin_next()
  }

  pub fn begin_next() { begin(next()) }

  // She picked this one by sight, so it isn't a test of memory.
  pub fn practice(chosen: Item) {
    begin(chosen)
    @cover.lift()
  }

  fn begin(item: Item) {
    @asked = item
    @was_checked = false
    @cover.begin(id_of(item))
    clear()
    on.begin()
  }
}
