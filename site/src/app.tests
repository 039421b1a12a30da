import test_tabs { css, open_tab }
import ./marking/hand { handwritten, model_of, strokes, without }
import ./marking/ink { Line, Point }
import ./writing { corrections, hand_in, prompt, strokes_on_pad, verdicts, write }

with test_tabs

test "a well written character is a clean copy" {
  tab = open_tab("/")
  expect prompt(tab) == "tree" and tab.is_visible("ki · MOKU")
  hand_in(tab, handwritten(model_of("木"), 1))
  expect tab.is_visible("Clean copy. Nothing to correct.")
  expect verdicts(tab) == ["Strokes right", "Order right", "Direction right", "Shape right"]
}

test "the two drawings at the top of README.md get the answers that it gives" {
  tab = open_tab("/")
  tree = strokes(["15,30 85,30", "50,10 50,90", "50,30 15,80", "50,30 85,80"])
  hand_in(tab, tree)
  expect tab.is_visible("Clean copy. Nothing to correct.")
  tab.click("Try again")
  hand_in(tab, [tree[1], tree[0]] + tree[2..])
  expect tab.is_visible("Legible, with 1 correction")
  expect corrections(tab) == ["Stroke 2, the vertical, came too early. It goes after stroke 1."]
}

test "a correct shape, tiny, in a corner and out of order, is marked only for order" {
  tab = open_tab("/")
  var tiny: List<Line> =
    model_of("木").map(line => line.map(p => Point { x: p.x / 5 + 780, y: p.y / 5 + 20 }))
  tiny.swap(0, 1)
  hand_in(tab, tiny)
  expect tab.is_visible("Legible, with 1 correction")
  expect verdicts(tab) == ["Strokes right", "Order wrong", "Direction right", "Shape right"]
  expect corrections(tab) == ["Stroke 2, the vertical, came too early. It goes after stroke 1."]
}

test "missing and extra strokes are both named" {
  tab = open_tab("/")
  hand_in(tab, without(model_of("木"), 2) + strokes(["78,8 88,18"]))
  expect corrections(tab)
    == ["Stroke 3, the left sweep, is missing.", "Your 4th stroke, a dot, is extra."]
}

test "Undo takes back the last stroke, and Clear takes them all" {
  tab = open_tab("/")
  expect tab.is_disabled("Check") and tab.is_disabled("Undo")
  write(tab, model_of("口"))
  tab.click("Clear")
  expect strokes_on_pad(tab) == 0 and tab.is_disabled("Check")
  write(tab, model_of("本"))
  tab.click("Undo")
  tab.click("Check")
  expect tab.is_visible("Clean copy. Nothing to correct.")
}

test "Try again gives a blank pad for the same character, and Next gives another" {
  tab = open_tab("/")
  hand_in(tab, model_of("十"))
  tab.click("Try again")
  expect (prompt(tab), strokes_on_pad(tab), verdicts(tab)) == ("tree", 0, [])
  hand_in(tab, model_of("木"))
  tab.click("Next")
  expect prompt(tab) != "tree" and strokes_on_pad(tab) == 0
}

test "a double click on Check doesn't skip the corrections" {
  tab = open_tab("/")
  write(tab, model_of("十"))
  tab.double_click("Check")
  expect prompt(tab) == "tree" and corrections(tab).size >= 2
}

test "a full pad says so, and takes no more strokes" {
  set_time_limit(120s)
  tab = open_tab("/")
  write(tab, List.filled_by(41, at => strokes(["10,{at + 10} 90,{at + 10}"])[0]))
  expect strokes_on_pad(tab) == 40
    and tab.is_visible("The pad is full. Undo a stroke, or clear it.")
}

test "every screen fits a phone, and the first correction is in view" {
  set_time_limit(120s)
  tab = open_tab("/")
  tab.resize(360, 740)
  hand_in(tab, model_of("木").reversed())
  first = tab.bounding_box(css(".corrections li:first-child"))
  expect first.y + first.height <= tab.bounding_box(css("nav")).y
  expect not tab.overflows_horizontally(css("html"))
  for address in ["/", "/words", "/characters", "/characters/森", "/progress", "/tutor"] {
    tab.visit(address)
    expect not tab.overflows_horizontally(css("html"))
  }
}

test "the keys undo, check, try again and move on, each only when its button could" {
  tab = open_tab("/")
  tab.press("c")
  tab.press("n")
  expect prompt(tab) == "tree" and verdicts(tab) == []
  write(tab, model_of("本"))
  tab.press("ctrl+z")
  tab.press("r")
  tab.press("c")
  expect tab.is_visible("Clean copy. Nothing to correct.")
  tab.press("r")
  expect strokes_on_pad(tab) == 0 and verdicts(tab) == []
  hand_in(tab, model_of("木"))
  tab.press("n")
  expect prompt(tab) == "mouth"
}

test "the keys still work after coming back from another screen" {
  tab = open_tab("/characters")
  tab.click("Practice")
  write(tab, model_of("木"))
  tab.press("c")
  expect tab.is_visible("Clean copy. Nothing to correct.")
}

test "pressing things at random breaks nothing" {
  set_time_limit(120s)
  tab = open_tab("/")
  hand_in(tab, without(model_of("木"), 0))
  tab.run_random_steps(40)
  tab.visit("/tutor")
  write(tab, model_of("古"))
  tab.run_random_steps(40)
  tab.visit("/")
  expect tab.is_visible("Write the character for")
}

test "on a tablet, the pad doesn't cover the prompt" {
  tab = open_tab("/")
  tab.resize(780, 700)
  expect not tab.bounding_box(css(".pad")).overlaps(tab.bounding_box(css(".prompt")))
  expect tab.bounding_box(css(".brand")).height < 40.0
  expect not tab.overflows_horizontally(css("html"))
}
