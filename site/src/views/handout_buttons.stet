// Downloads the added characters and words as a file, and opens such a file.
import browser
import icons { Icon }
import uploads
import widgets/dialog
import widgets/toasts
import ../state/learner
import ../state/library
import ../tutor/handout { Contents, read_handout, write_handout }
import ../tutor/replacement { Replacement }

// A browser keeps about this much for a page, so a larger file can't be a handout.
const largest_file = 5_000_000

var chosen = List<File>()

// The file button replaces its field after each choice, which would withdraw a question that its
// own handler had asked.
task open_chosen {
  run while not @chosen.is_empty()

  for file in @chosen { open(file) }
  @chosen = []
}

pub view HandoutButtons() {
  <div class="row">
    <button
      disabled={library.added.is_empty() and library.added_words.is_empty()}
      on.click={download()}
    >
      <Icon name={icons.download}/>"Download for a learner"
    </button>
    <uploads.FileButton accept=".json" on.files={@chosen.extend(value)}>
      <Icon name={icons.folder_open}/>"Open a tutor’s file"
    </uploads.FileButton>
  </div>
}

fn download() {
  text = write_handout(library.added, words: library.added_words.map(word => word.saved()))
  Files.download(File([text], "kanji-handout.json"))
}

action open(file: File) {
  queue if running

  text = if Files.size(file) <= largest_file { await Files.read_text(file) } else { none }
  contents = read_handout(text else "", library.all, words: library.words)
    else return toasts.show("That isn’t a file of characters from this page.", kind: :error)

  if not await may_replace(contents) { return }
  if not library.save(contents.accepted, new_words: contents.accepted_words) { return }
  var summary = "Took in {counted(contents.accepted.size, contents.accepted_words.size)}."
  if contents.refused + contents.refused_words == 0 { return toasts.show(summary, kind: :success) }
  if contents.refused > 0 {
    summary.add(" Left out {contents.refused} as incomplete or already here.")
  }

  if contents.refused_words > 0 {
    words = contents.refused_words.with_noun("word", "words")
    summary.add(" Left out {words} as lacking a character, incomplete or already here.")
  }

  toasts.show(summary, kind: :warning)
}

// Nothing says which copy is the newer, so that's left to whoever opens the file.
fn may_replace(contents: Contents) -> Bool {
  Replacement { changed, starting_over } =
    Replacement(contents, library.all, library.added, library.added_words, learner.progress)
  if changed.is_empty() { return true }

  var detail = "The file has a different version of {names(changed.characters + changed.words)}."
  if not starting_over.characters.is_empty() {
    detail.add(" Since the strokes differ, {names(starting_over.characters)} would start over.")
  }

  if not starting_over.words.is_empty() {
    detail.add(" Since the characters differ, {names(starting_over.words)} would start over.")
  }

  await dialog.confirm(
    "Replace {counted(changed.characters.size, changed.words.size)}?",
    detail: detail,
    accept: "Replace",
    is_destructive: true,
  )
}

fn counted(characters: Size, words: Size) -> Text {
  (first, second) =
    (characters.with_noun("character", "characters"), words.with_noun("word", "words"))
  if words == 0 { first } else if characters == 0 { second } else { "{first} and {second}" }
}

fn names(meanings: [Text]) -> Text { meanings.map(meaning => "“{meaning}”").join(", ") }
