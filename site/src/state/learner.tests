import random
import test_tabs { BrowserTab, css, open_blank_tab, open_tab, wait }
import ../marking/hand { shifted, strokes }
import ../marking/ink { Line, Point }
import ../tutor/handout { read_handout, write_handout }
import ../tutoring { king, open_file, tutors }
import ../writing { go_on, hand_in, is_model_shown, prompt, skip_to, standing, write }

with test_tabs

const as_learned = "1 of 63 characters written, and 1 learned."
const as_new = "0 of 63 characters written, and 0 learned."

// 王 as a tutor first drew it, with its second and third strokes swapped.
const swapped: List<Line> = [king[0], king[2], king[1], king[3]]

fn king_written(drawing: [Line]) -> Character {
  Character { ..tutors(1, "king"), strokes: drawing, parts: [] }
}

// Copies it, and writes it three times from memory.
fn learn_king(tab: BrowserTab) {
  tab.click("Practice")
  for _ in 0..4 {
    skip_to(tab, "king")
    hand_in(tab, swapped)
    go_on(tab, "Next")
  }

  expect summary(tab) == as_learned
}

// It leaves the tab at the Tutor screen.
fn summary(tab: BrowserTab) -> Text {
  tab.click("Progress")
  text = tab.texts(css("hgroup p")).join("")
  tab.click("Tutor")
  text
}

test "a learned character starts over when a tutor corrects its order" {
  set_time_limit(120s)
  tab = open_tab("/tutor")
  tutoring.add(tab, "king", swapped)
  learn_king(tab)
  tab.click("Change king")
  for _ in 0..3 { tab.click("Undo stroke") }
  write(tab, king[1..])
  tab.click("Save character")
  expect summary(tab) == as_new
  tab.reload()
  expect summary(tab) == as_new
  tab.click("Practice")
  skip_to(tab, "king")
  expect standing(tab).starts_with("New.") and is_model_shown(tab)
}

test "a character stays learned with another meaning and a part, and after Delete and Undo" {
  set_time_limit(120s)
  tab = open_tab("/tutor")
  tutoring.add(tab, "king", swapped)
  learn_king(tab)
  tab.click("Change king")
  tab.type("Meaning", "ruler")
  tab.click("Add a part")
  tab.type("Name of part 1", "earth")
  for stroke in 2..=4 { tab.click("Stroke {stroke} in part 1") }
  tab.click("Save character")
  tab.click("Delete ruler")
  tab.click("Undo")
  expect summary(tab) == as_learned
  tab.click("Progress")
  expect tab.texts(css("tbody tr")) == ["ruler 4 100% 100% 100% 100%"]
}

test "the same file leaves a character learned, and a corrected one starts it over after a yes" {
  set_time_limit(120s)
  tab = open_tab("/tutor")
  open_file(tab, [king_written(swapped)])
  learn_king(tab)
  open_file(tab, [king_written(swapped)])
  expect summary(tab) == as_learned
  open_file(tab, [king_written(king)])
  expect tab.has_text(css("dialog"), "“king” would start over")
  go_on(tab, "Cancel")
  expect summary(tab) == as_learned
  open_file(tab, [king_written(king)])
  go_on(tab, "Replace")
  expect summary(tab) == as_new
}

const queen = tutors(2, "queen")

// King, queen and tree are learned, as the page saved that before it kept any strokes with it.
fn with_old_records() -> BrowserTab {
  record = `{"streak":3,"seen":5,"due":55,"strokes":{"right":4,"wrong":0}}`
  records = [king_written(swapped).id, queen.id, "木"].map(id => "\"{id}\":{record}").join(",")
  tab = open_blank_tab()
  tab.store(:local, "characters", write_handout([king_written(swapped), queen]))
  tab.store(:local, "progress", `{"turn":9,"slips_by_part":{"tree":2},"records":{` + records + "}}")
  tab.visit("/tutor")
  tab
}

// The meaning and the number of tries in each row of Progress.
fn tries(tab: BrowserTab) -> List<Text> {
  tab.click("Progress")
  rows = tab.texts(css("tbody tr")).map(row => row.words().list()[..2].join(" "))
  expect tab.texts(css(".troubles li")) == ["tree 2 mistakes"]
  tab.click("Tutor")
  rows.sorted()
}

type Version = same | renamed | with_a_part | reordered | reversed | nudged

fn king_as(version: Version) -> Character {
  match version {
    :same => king_written(swapped)
    :renamed => Character { ..king_written(swapped), meaning: "ruler", reading: "ou" }
    :with_a_part => Character { ..king_written(swapped), parts: [queen.parts[0]] }
    :reordered => king_written(king)
    :reversed => king_written([swapped[0].reversed()] + swapped[1..])
    :nudged => king_written(swapped[..3] + [shifted(swapped[3], 1, 0)])
  }
}

// `stored` is a change that this page didn't make, such as one in a tab that has an older build.
type Step =
  | file(Version)
  | refused_file(Version)
  | stored(Version)
  | save(is_shortened: Bool, is_deleted_first: Bool)
  | delete(is_undone: Bool)
  | reload

fn saved_king(tab: BrowserTab) -> Character? {
  contents = try read_handout(try tab.stored(:local, "characters"), [])
  contents.accepted.first_where(one => one.id == king_written(swapped).id)
}

fn take_step(tab: BrowserTab, step: Step) {
  match step {
    :file(version) | :refused_file(version) => {
      open_file(tab, [king_as(version), queen])
      if tab.is_visible("Replace") {
        go_on(tab, if step is :file(_) { "Replace" } else { "Cancel" })
      }
    }
    :stored(version) => tab.store(:local, "characters", write_handout([king_as(version), queen]))
    :save(is_shortened, is_deleted_first) => {
      current = saved_king(tab) else return
      tab.click("Change {current.meaning}")
      tab.type("Reading", "{current.reading}u")
      if is_shortened and current.strokes.size > 1 { tab.click("Undo stroke") }

      // It's then saved as another character, which gets no record.
      if is_deleted_first {
        tab.click("Delete {current.meaning}")
        tab.type("Meaning", "heir")
      }

      tab.click("Save character")
    }
    :delete(is_undone) => {
      current = saved_king(tab) else return
      tab.click("Delete {current.meaning}")
      if is_undone { tab.click("Undo") }
    }
    :reload => tab.reload()
  }

  wait(1m)
}

fn every_step() -> List<Step> {
  var steps: List<Step> = [:delete(false), :delete(true), :reload]
  for is_shortened in [false, true] {
    steps.extend([:save(is_shortened, false), :save(is_shortened, true)])
  }

  for version in Version.all {
    steps.extend([:file(version), :refused_file(version), :stored(version)])
  }

  steps
}

// Each step comes first once, and three that are drawn follow it.
test "her record lasts until the strokes first differ, however they come to, and no other goes" {
  set_time_limit(120s)
  steps = every_step()
  first = each(0..steps.size)
  var rng = random.new(first)
  tab = with_old_records()
  other = open_tab("/tutor")
  var is_kept = true
  for at in [first, rng.below(steps.size), rng.below(steps.size), rng.below(steps.size)] {
    take_step(tab, steps[at])
    var wanted: List<Text> = ["queen 4", "tree 4"]
    if saved_king(tab) is some(current) {
      if current.strokes != swapped { is_kept = false }
      if is_kept { wanted.push("{current.meaning} 4") }
    }

    expect tries(tab) == wanted.sorted() and tries(other) == wanted.sorted()
  }
}

test "a file's question says that just the written characters whose strokes differ start over" {
  jack = tutors(3, "jack")
  tab = with_old_records()
  open_file(tab, [jack])
  others = [
    Character { ..queen, reading: "joou" },
    Character { ..jack, strokes: jack.strokes.reversed() },
  ]
  open_file(tab, others)
  expect tab.is_visible("The file has a different version of “queen”, “jack”.")
  go_on(tab, "Cancel")
  open_file(tab, [king_as(:reversed)] + others)
  expect tab.is_visible(
    "The file has a different version of “king”, “queen”, “jack”. "
      + "Since the strokes differ, “king” would start over."
  )
}

test "a deleted character starts over if it comes back with other strokes, and stays so" {
  tab = with_old_records()
  tab.click("Delete king")
  tab.reload()
  for drawing in [king, swapped] {
    open_file(tab, [king_written(drawing)])
    if tab.is_visible("Replace") { go_on(tab, "Replace") }
    expect tries(tab) == ["queen 4", "tree 4"]
  }
}

test "a character starts over if its strokes were changed while the page was closed" {
  with_old_records().close()
  tab = open_blank_tab()
  tab.store(:local, "characters", write_handout([king_written(king), queen]))
  tab.visit("/")
  expect prompt(tab) == "king" and standing(tab).starts_with("New.") and is_model_shown(tab)
}

// Storage has room for her progress, and none for a model with so many points.
test "a change that the browser wouldn't keep doesn't cost her the record" {
  set_time_limit(120s)
  tab = with_old_records()
  expect tab.bounding_box(css("main")).width > 0.0  // Only Chromium's storage has a size.
  tab.store(:local, "filler", "x".repeat(5 * 1024 * 1024 - 8000))
  open_file(tab, [king_written([List.filled_by(1000, x => Point { x, y: 500 })])])
  go_on(tab, "Replace")
  expect tries(tab) == ["queen 4", "tree 4"]
  tab.reload()
  expect tries(tab) == ["king 4", "queen 4", "tree 4"]
}
