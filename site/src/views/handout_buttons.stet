// Downloads the added characters as a file, and opens such a file.
import browser
import icons { Icon }
import uploads
import widgets/dialog
import widgets/toasts
import ../characters/character { Character }
import ../state/learner
import ../state/library
import ../tutor/handout { read_handout, write_handout }

// A browser keeps about this much for a page, so a larger file can't be a handout.
const largest_file = 5_000_000

var chosen = List<File>()

// The file button replaces its field after each choice, which would withdraw a question that its
// own handler had asked.
task open_chosen {
  run while not @chosen.is_empty()

  for file in @chosen { open(file) }
  @chosen = []
}

pub view HandoutButtons() {
  <div class="row">
    <button disabled={library.added.is_empty()} on.click={download()}>
      <Icon name={icons.download}/>"Download for a learner"
    </button>
    <uploads.FileButton accept=".json" on.files={@chosen.extend(value)}>
      <Icon name={icons.folder_open}/>"Open a tutor’s file"
    </uploads.FileButton>
  </div>
}

fn download() {
  Files.download(File([write_handout(library.added)], "kanji-handout.json"))
}

action open(file: File) {
  queue if running

  text = if Files.size(file) <= largest_file { await Files.read_text(file) } else { none }
  contents = read_handout(text else "", library.all)
    else return toasts.show("That isn’t a file of characters from this page.", kind: :error)

  if not await may_replace(contents.accepted) or not library.save(contents.accepted) { return }
  summary = "Took in {contents.accepted.size.with_noun("character", "characters")}."
  if contents.refused == 0 { return toasts.show(summary, kind: :success) }
  toasts.show(
    "{summary} Left out {contents.refused} as incomplete or already here.",
    kind: :warning,
  )
}

// Nothing says which copy is the newer, so that's left to whoever opens the file.
fn may_replace(incoming: [Character]) -> Bool {
  changed = library.added.filter(own => incoming.any(other => other.id == own.id and other != own))
  if changed.is_empty() { return true }
  var detail = "The file has a different version of {names(changed)}."
  starting_over = changed.filter(own => {
    learner.progress.record(own.id).tries() > 0
      and incoming.any(other => other.id == own.id and other.strokes != own.strokes)
  })

  if not starting_over.is_empty() {
    detail.add(" Since the strokes differ, {names(starting_over)} would start over.")
  }

  await dialog.confirm(
    "Replace {changed.size.with_noun("character", "characters")}?",
    detail: detail,
    accept: "Replace",
    is_destructive: true,
  )
}

fn names(characters: [Character]) -> Text { characters.map(one => "“{one.meaning}”").join(", ") }
