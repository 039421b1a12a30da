import json
import test_tabs { BrowserTab, css, open_blank_tab, open_tab, wait }
import ../characters/catalog { built_in }
import ../marking/hand { model_of, without }
import ../study/stars { Stars }
import ../writing {
  asked_for, go_on, hand_in, is_model_shown, prompt, standing, strokes_on_pad, write,
}

with test_tabs

// Copies the tree, and skips until it comes back.
fn meet_tree(tab: BrowserTab) {
  hand_in(tab, model_of("木"))
  go_on(tab, "Next")
  for _ in 0..3 { go_on(tab, "Skip") }
}

test "a mistake in a shared part shows its relatives, and they're asked for next" {
  tab = open_tab("/")
  hand_in(tab, model_of("木"))
  expect tab.count(css(".relatives")) == 0
  go_on(tab, "Next")
  hand_in(tab, without(model_of("口"), 2))
  expect tab.texts(css(".relatives h3")) == ["The part “mouth” is in these too"]
  expect tab.texts(css(".relatives .caption")) == [
    "stone", "right (side)", "old", "middle", "name", "add", "say", "boulder", "goods", "measure",
  ]
  expect tab.texts(css(".tile:has(.flag) .caption")) == ["stone", "right (side)"]
  expect tab.count(css(".relatives li:first-child .lit")) == 3

  go_on(tab, "Next")
  expect prompt(tab) == "stone" and tab.is_visible("Brought up by a mistake in “mouth”.")
  go_on(tab, "Skip")
  expect prompt(tab) == "right (side)"
}

test "what's waiting is still waiting after a reload" {
  tab = open_tab("/")
  hand_in(tab, without(model_of("木"), 0))
  tab.reload()
  expect prompt(tab) == "book, origin" and tab.is_visible("Brought up by a mistake in “tree”.")
}

test "a relative can be practiced at once" {
  tab = open_tab("/")
  hand_in(tab, without(model_of("木"), 0))
  tab.click("Practice forest")
  expect prompt(tab) == "forest" and strokes_on_pad(tab) == 0 and is_model_shown(tab)
}

test "a character that she knows, and picks by sight, doesn't count as from memory" {
  tab = open_tab("/")
  hand_in(tab, model_of("木"))
  tab.visit("/characters/木")
  tab.click("Write it")
  hand_in(tab, model_of("木"))
  expect tab.texts(css(".standing")) == ["0 of 3 from memory"]
}

test "a new character is shown, and comes back covered to be written from memory" {
  tab = open_tab("/")
  expect is_model_shown(tab)
  meet_tree(tab)
  expect prompt(tab) == "tree" and not is_model_shown(tab)
  hand_in(tab, model_of("木"))
  expect tab.texts(css(".standing")) == ["1 of 3 from memory"]

  // The model is in view by now, so a second clean copy isn't from memory.
  go_on(tab, "Try again")
  hand_in(tab, model_of("木"))
  expect tab.texts(css(".standing")) == ["1 of 3 from memory"]
}

test "after Show me, it can be traced, and doesn't count as from memory" {
  tab = open_tab("/")
  tab.click("Trace")
  meet_tree(tab)
  expect tab.count(css(".pad .faint")) == 0
  tab.click("Show me")
  expect tab.count(css(".pad .faint")) == 4
  hand_in(tab, model_of("木"))
  expect tab.texts(css(".standing")) == ["0 of 3 from memory"]
}

test "a reload doesn't make a character that she has just been shown count as from memory" {
  set_time_limit(120s)
  tab = open_tab("/")
  meet_tree(tab)
  tab.reload()
  expect prompt(tab) == "tree" and not is_model_shown(tab)
  tab.click("Show me")
  tab.reload()
  expect prompt(tab) == "tree" and is_model_shown(tab)
  hand_in(tab, model_of("木"))
  expect tab.texts(css(".standing")) == ["0 of 3 from memory"]

  // It's covered again in its next turn.
  go_on(tab, "Next")
  for _ in 0..3 { go_on(tab, "Skip") }
  expect prompt(tab) == "tree" and not is_model_shown(tab)
}

test "Skip throws away a half-written character" {
  tab = open_tab("/")
  write(tab, model_of("十"))
  tab.click("Skip")
  expect prompt(tab) == "mouth" and strokes_on_pad(tab) == 0
}

test "Next isn't taken for a skip when another tab has been used in between" {
  set_time_limit(120s)
  (tab, other) = (open_tab("/"), open_tab("/characters/川"))
  hand_in(tab, model_of("木"))
  other.click("Write it")
  hand_in(other, model_of("川"))
  go_on(tab, "Next")
  for _ in 0..2 { go_on(tab, "Skip") }
  expect prompt(tab) == "tree"
}

test "on a phone, picking a relative far down the page brings the new prompt into view" {
  tab = open_tab("/")
  tab.resize(360, 640)
  hand_in(tab, without(model_of("木"), 0))
  tab.click("Practice forest")
  wait(1s)
  expect tab.bounding_box(css("h1")).y > 50.0
}

test "a character isn't learned by writing it once in each of three tabs" {
  set_time_limit(120s)
  tabs = [asked_for(["木", "口"]), open_tab("/"), open_tab("/")]
  for tab in tabs { hand_in(tab, model_of("木")) }
  expect tabs[2].texts(css(".standing")) == ["1 of 3 from memory"]
}

test "a character that she has just looked up isn't from memory" {
  tab = asked_for(["木", "口"])
  tab.click("Characters")
  tab.click("tree")
  tab.click("Practice")
  hand_in(tab, model_of("木"))
  expect tab.texts(css(".standing")) == ["0 of 3 from memory"]
}

type Sight = show_me | characters | progress | its_own_screen

fn see_tree(tab: BrowserTab, sight: Sight) {
  match sight {
    :show_me => return tab.click("Show me")
    :characters => tab.click("Characters")
    :progress => tab.click("Progress")
    :its_own_screen => tab.visit("/characters/木")
  }

  tab.click("Practice")
}

type Sequel = nothing | reload | skip | another_character

test "once she has seen the model anywhere, in any tab, it stays uncovered for the turn" {
  set_time_limit(120s)
  sight: Sight = each(:show_me, :characters, :progress, :its_own_screen)
  sequel: Sequel = each(:nothing, :reload, :skip, :another_character)
  tab = asked_for(["木", "口"])
  other = open_tab("/")
  see_tree(other, sight)
  expect is_model_shown(other)
  match sequel {
    :nothing => {}
    :reload => tab.reload()
    :skip => go_on(other, "Skip")
    :another_character => {
      other.visit("/characters/川")
      other.click("Write it")
    }
  }

  expect prompt(tab) == "tree" and is_model_shown(tab)
}

test "a look at another screen doesn't uncover the next character" {
  tab = asked_for(["木", "口"])
  see_tree(tab, :progress)
  go_on(tab, "Skip")
  expect prompt(tab) == "mouth" and not is_model_shown(tab)
}

test "a look in a new tab uncovers it, even once the switch has that tab ask for another" {
  tab = asked_for(["木", "口"])
  tab.store(:local, "stars", json.encode(Stars { ids: Set.of(["ト", "ル"]) }))
  tab.click("Starred 2")
  other = open_tab("/")
  expect (prompt(tab), prompt(other)) == ("tree", "katakana to") and not is_model_shown(tab)
  see_tree(other, each(:characters, :progress, :its_own_screen))
  expect is_model_shown(tab)
}

fn copy_next(tab: BrowserTab) {
  asked = built_in.first_where(one => one.meaning == prompt(tab)) else panic("it's built in")
  hand_in(tab, asked.strokes)
  go_on(tab, "Next")
}

test "a model that she has been shown is still uncovered after Write it on another, and a reload" {
  set_time_limit(120s)
  tab = open_tab("/")
  for _ in 0..4 { copy_next(tab) }
  expect prompt(tab) == "tree" and not is_model_shown(tab)
  tab.click("Show me")
  tab.visit("/characters/山")
  tab.click("Write it")
  tab.reload()
  expect prompt(tab) == "tree" and is_model_shown(tab)
  hand_in(tab, model_of("木"))
  expect standing(tab) == "0 of 3 from memory"

  go_on(tab, "Next")
  for _ in 0..3 { copy_next(tab) }
  expect prompt(tab) == "tree" and not is_model_shown(tab)
  hand_in(tab, model_of("木"))
  expect standing(tab) == "1 of 3 from memory"
}

type Move = show_me | write_it(is_starred: Bool) | move_switch | look_in_a_new_tab | reload | skip

test "a model stays uncovered until she writes or skips, however many she's shown" (
  moves: List<Move>,
) {
  set_time_limit(120s)
  tab = asked_for(["木", "口", "ト", "ル"])
  tab.store(:local, "stars", json.encode(Stars { ids: Set.of(["ト", "ル"]) }))

  // Whatever she has done, it ends with a reload at each side of the switch.
  var seen = Set<Text>(), is_at_starred = false
  for move in moves.first_items(5) + [Move.reload, Move.move_switch, Move.reload] {
    match move {
      :show_me => if not is_model_shown(tab) { tab.click("Show me") }
      :write_it(is_starred) => {
        tab.visit(if is_starred { "/characters/ル" } else { "/characters/山" })
        go_on(tab, "Write it")
      }
      :move_switch => {
        is_at_starred = not is_at_starred
        go_on(tab, if is_at_starred { "Starred 2" } else { "All" })
      }
      :look_in_a_new_tab => open_tab("/characters").close()
      :reload => tab.reload()
      :skip => {
        go_on(tab, "Skip")
        seen = Set()
        expect is_model_shown(tab) == standing(tab).starts_with("New.")
      }
    }

    if is_model_shown(tab) { seen.add(prompt(tab)) } else { expect not seen.has(prompt(tab)) }
  }
}

test "writing a character covers those that she was shown before, even with a reload for Next" {
  set_time_limit(120s)
  tab = asked_for(["木", "口"])
  tab.click("Show me")
  tab.visit("/characters/山")
  tab.click("Write it")
  hand_in(tab, model_of("山"))
  tab.reload()
  expect prompt(tab) == "tree" and not is_model_shown(tab)
}

test "a model that an earlier version of the page saved as shown is still uncovered" {
  tab = asked_for(["木", "口"])
  tab.store(:local, "shown", `"木"`)
  tab.reload()
  expect prompt(tab) == "tree" and is_model_shown(tab)
}
