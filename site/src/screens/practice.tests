import json
import test_tabs { BrowserTab, css, open_blank_tab }
import ../marking/finger { Finger }
import ../marking/hand { model_of }
import ../marking/ink { Line, Point, bounds }
import ../study/progress { Progress }
import ../study/reminders { Reminder }
import ../writing {
  asked_for, go_on, hand_in, is_model_shown, opened_with, pad, prompt, standing, strokes_on_pad,
  verdicts, write, write_on_pixels,
}

with test_tabs

const too_small = "That’s too small to mark. Write it larger."
const desktop = (1280, 800)
const phone = (360, 740)

// Stretches a drawing to be this many pixels wide and high on the tab's pad.
fn stretched(tab: BrowserTab, drawing: [Line], width: F64, height: F64) -> List<Line> {
  box = bounds(drawing)
  units = 1000.0 / tab.bounding_box(pad).width
  (x_scale, y_scale) = (width * units / F64(box.width()), height * units / F64(box.height()))
  drawing.map(line => line.map(point => Point {
    x: 300 + (F64(point.x - box.left) * x_scale).round().to_int_clamped(0, 700),
    y: 300 + (F64(point.y - box.top) * y_scale).round().to_int_clamped(0, 700),
  }))
}

// The model, with its longer side this many pixels.
fn across(tab: BrowserTab, id: Str, pixels: F64) -> List<Line> {
  box = bounds(model_of(id))
  scale = pixels / F64(box.extent())
  stretched(tab, model_of(id), F64(box.width()) * scale, F64(box.height()) * scale)
}

test "a perfect character that's 20 pixels across isn't told that it's wrong" {
  tab = asked_for(["子"], streak: 2, window: desktop)
  write_on_pixels(tab, model_of("子"), Finger { size: 20, left: 100, top: 100 })
  tab.click("Check")
  expect (verdicts(tab), standing(tab)) == ([], "2 of 3 from memory")
  expect tab.is_visible(too_small)
}

test "writing of 45 pixels isn't a try, and at 55 it's a clean copy from memory" {
  set_time_limit(120s)
  tab = asked_for(["木"], window: each(desktop, phone))
  before = tab.stored(:local, "progress")
  hand_in(tab, across(tab, "木", 45.0))
  expect tab.is_visible(too_small) and strokes_on_pad(tab) == 4 and not is_model_shown(tab)
  expect tab.stored(:local, "progress") == before and standing(tab) == "0 of 3 from memory"
  go_on(tab, "Clear")
  expect not tab.is_visible(too_small)
  hand_in(tab, across(tab, "木", 55.0))
  expect tab.is_visible("Clean copy. Nothing to correct.") and standing(tab) == "1 of 3 from memory"
}

test "a wide, flat character is marked, since its longer side is over the limit" {
  tab = asked_for(["三"], window: desktop)
  hand_in(tab, stretched(tab, model_of("三"), 120.0, 30.0))
  expect verdicts(tab).size == 4 and not tab.is_visible(too_small)
}

test "the limit is 50 pixels across or down, on either pad, by the button or the key" {
  set_time_limit(120s)
  tab = asked_for(["十"], streak: 2, window: each(desktop, phone))
  (width, height, is_by_key) = each((51.0, 10.0, true), (10.0, 51.0, false))
  before = tab.stored(:local, "progress")
  for drawing in [
    stretched(tab, model_of("十"), 49.0, 49.0),
    stretched(tab, model_of("十"), width, height),
  ] {
    expect verdicts(tab) == [] and tab.stored(:local, "progress") == before
    write(tab, drawing)
    if is_by_key { tab.press("c") } else { tab.click("Check") }
    if tab.is_visible(too_small) { tab.click("Clear") }
  }

  expect verdicts(tab).size == 4
}

test "it's the size when she presses Check that counts, and not when she wrote" {
  tab = asked_for(["十"], window: desktop)
  write(tab, across(tab, "十", 60.0))
  tab.resize(phone.0, phone.1)
  tab.click("Check")
  expect tab.is_visible(too_small)
  message = tab.bounding_box(css("[role=alert]", text: too_small))
  expect message.y + message.height <= tab.bounding_box(css("nav")).y
  tab.resize(desktop.0, desktop.1)
  tab.click("Check")
  expect not tab.is_visible(too_small) and standing(tab) == "1 of 3 from memory"
}

test "the message goes when her ink or the character changes" {
  set_time_limit(120s)
  tab = asked_for(["木"], window: desktop)
  expect tab.texts(css(".invitation")) == ["Write here"]
  hand_in(tab, across(tab, "木", 30.0))
  expect tab.is_visible(too_small)
  step = each("another stroke", "Undo", "Skip")
  if step == "another stroke" {
    // It begins just above the message, and all her ink together is then large enough.
    write(tab, [[Point { x: 500, y: 940 }, Point { x: 520, y: 940 }]])
  } else {
    tab.click(step)
  }

  expect not tab.is_visible(too_small)
  match step {
    "another stroke" => {
      tab.click("Check")
      expect verdicts(tab).size == 4
    }
    "Undo" => expect strokes_on_pad(tab) == 3
    else => {
      // She hadn't had her try, so it's put off as any skipped character is.
      progress = json.decode<Progress>(tab.stored(:local, "progress") else "")
      expect prompt(tab) == "mouth" and progress.record("木").due == 30
    }
  }
}

// The others have the tallest prompts: the longest meaning, and a line for what brought one up.
test "on a phone, the switch and Check are both in view" {
  set_time_limit(120s)
  queue = ["校", "本"].map(id => Reminder { id, part: "tree" })
  tab = opened_with(Progress { reminders: queue[each(0..=2)..] }, window: phone)
  (switch, check) = (tab.bounding_box(css(".segmented")), tab.bounding_box("Check"))
  expect switch.y > 0.0 and switch.y + switch.height <= tab.bounding_box(pad).y
  expect check.y + check.height <= tab.bounding_box(css("nav")).y
  expect tab.is_visible("Star at least two characters.")
    and not tab.overflows_horizontally(css("html"))
}
