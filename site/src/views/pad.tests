import test_tabs { css, open_tab, wait }
import ../marking/finger { Finger }
import ../marking/hand { model_of }
import ../writing { corrections, pad, strokes_on_pad, write, write_on_pixels }

with test_tabs

test "the ink follows the pointer, even off the edge" {
  tab = open_tab("/")
  write(tab, [[Point { x: 100, y: 200 }, Point { x: 500, y: 250 }, Point { x: 1100, y: 300 }]])
  expect tab.attribute(css(".drawn"), "d") == "M 100 200 L 500 250 L 1100 300"
}

test "a tap, or a pointer that only passes over, leaves no ink" {
  tab = open_tab("/")
  tab.click(pad)
  tab.point_at(pad, 100.0, 100.0)
  tab.point_at(pad, 900.0, 900.0)
  expect strokes_on_pad(tab) == 0 and tab.count(css(".wet")) == 0
}

test "a second finger doesn't disturb the stroke" {
  tab = open_tab("/")
  tab.finger_down(pad, 100.0, 500.0)
  tab.finger_down(pad, 800.0, 900.0, finger: 2)
  tab.finger_move(pad, 850.0, 950.0, finger: 2)
  tab.finger_up(finger: 2)
  expect strokes_on_pad(tab) == 0
  tab.finger_move(pad, 900.0, 500.0)
  tab.finger_up()
  path = tab.attribute(css(".drawn"), "d") else ""
  expect path.starts_with("M 100 500") and path.ends_with("900 500") and not path.contains("950")
}

test "a stroke that's interrupted is dropped, and the next one works" {
  tab = open_tab("/")
  tab.finger_down(pad, 100.0, 500.0)
  tab.finger_move(pad, 400.0, 500.0)
  expect tab.count(css(".wet")) == 1
  tab.cancel_touch()
  expect strokes_on_pad(tab) == 0 and tab.count(css(".wet")) == 0
  write(tab, model_of("十"))
  expect strokes_on_pad(tab) == 2
}

test "on a phone, resting at the ends of each stroke doesn't change the mark, large or small" {
  set_time_limit(120s)
  tab = open_tab("/")
  tab.resize(360, 740)
  var drawing = model_of("木")
  drawing.swap(0, 1)
  for finger in [
    Finger { size: 60, left: 220, top: 220, rest: 30, step: 30.0 },
    Finger { size: 280, rest: 8, wander: 2, step: 150.0 },
  ] {
    write_on_pixels(tab, drawing, finger)
    tab.click("Check")
    expect corrections(tab) == ["Stroke 2, the vertical, came too early. It goes after stroke 1."]
    wait(1s)
    tab.click("Try again")
  }
}

test "a touch that trembles and ends where it began shows as a dot, so that she can undo it" {
  tab = open_tab("/")
  write(tab, [[Point { x: 800, y: 100 }, Point { x: 803, y: 100 }, Point { x: 800, y: 100 }]])
  expect tab.attribute(css(".drawn"), "d") == "M 800 100 L 800 100"
}
