import test_tabs { css, open_tab }
import ../marking/hand { model_of }
import ../writing { hand_in, prompt, strokes_on_pad, write }

with test_tabs

test "picking a part shows just the characters that have it, with its strokes in red" {
  tab = open_tab("/characters")
  expect tab.count(css(".tile")) == 62 and tab.count(css(".tile .lit")) == 0
  tab.click("Part: power")
  expect tab.texts(css(".caption")) == ["power", "man", "add"]
  expect tab.is_visible("3 characters with the part “power”.") and tab.count(css(".tile .lit")) == 6
  tab.click("Part: power")
  expect tab.count(css(".tile")) == 62
}

test "a character's screen goes through its strokes, and lists its relatives" {
  tab = open_tab("/characters")
  tab.click("man")
  expect prompt(tab) == "man" and tab.is_visible("7 strokes")
  expect tab.texts(css(".steps .caption")) == [
    "1. vertical", "2. turning stroke", "3. vertical", "4. horizontal", "5. horizontal",
    "6. turning stroke", "7. left sweep",
  ]
  expect tab.count(css(".steps li:nth-child(3) .ink")) == 3
  expect tab.texts(css("a .caption")) == ["rice field", "farm plot", "power", "add"]
}

test "the model is written and numbered in order, and each step shows where the pen comes down" {
  tab = open_tab("/characters/十")
  (first, second) = (css(".writing:nth-of-type(4)"), css(".writing:nth-of-type(5)"))
  expect tab.attribute(first, "d") == "M 100 470 L 900 450"
  expect (tab.attribute(first, "style") else "").contains("0.3s")
  expect (tab.attribute(second, "style") else "").contains("0.85")
  expect tab.texts(css(".stroke-number")) == ["1", "2"]
  expect tab.attribute(css(".steps li:first-child .pen-down"), "cx") == "100"
}

test "a part's button shows it in its simplest character" {
  tab = open_tab("/characters")
  expect tab.count(css(`[aria-label="Part: tree"] .ink`)) == 4
}

test "Write it starts the drill on that character, and its screen then has its record" {
  tab = open_tab("/characters/十")
  expect tab.count(css(".scores")) == 0
  tab.click("Write it")
  expect (tab.address(), prompt(tab)) == ("/", "ten")
  hand_in(tab, model_of("十").reversed())
  tab.visit("/characters/十")
  expect tab.texts(css(".scores .figure")) == ["100%", "0%", "100%", "100%"]
}

test "a half-written character survives a look at another screen" {
  tab = open_tab("/")
  write(tab, model_of("十"))
  tab.click("Characters")
  tab.back()
  expect prompt(tab) == "tree" and strokes_on_pad(tab) == 2
}

test "an unknown address says so" {
  expect prompt(open_tab("/characters/nothing")) == "There’s no such character"
  expect prompt(open_tab("/nowhere")) == "There’s no such page"
}
