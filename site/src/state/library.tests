import test_tabs
import ../marking/hand { model_of }
import ../tutor/handout { write_handout }
import ../tutoring { nap, siesta, tutors, tutors_word, with_added }
import ../words/setting { in_squares, in_turn }
import ../writing { hand_in, is_model_shown, prompt, standing, strokes_on_pad, write }

with test_tabs

test "a tutor's word comes first, and the drill follows it as it changes or goes" {
  set_time_limit(120s)
  tab = with_added([nap], [siesta])
  tab.visit("/words")
  expect prompt(tab) == "siesta"
  hand_in(tab, in_turn(in_squares([model_of("日"), nap.strokes], :across)))
  expect tab.is_visible("Clean copy. Nothing to correct.")

  tab.store(:local, "characters", write_handout([nap], [SavedWord { ..siesta, meaning: "doze" }]))
  expect prompt(tab) == "doze" and standing(tab) == "0 of 3 from memory" and is_model_shown(tab)
  write(tab, model_of("十"))
  redrawn = Character { ..nap, strokes: nap.strokes.reversed() }
  tab.store(:local, "characters", write_handout([redrawn], [siesta]))
  expect standing(tab).starts_with("New.") and strokes_on_pad(tab) == 0
  tab.store(:local, "characters", write_handout([nap]))
  expect prompt(tab) == "delete"
}

test "a saved word that lacks a character is never asked for" {
  tab = with_added([], [siesta])
  tab.visit("/words")
  expect prompt(tab) == "delete"
}

test "a character that words use can't be deleted, and one that they don't can" {
  tab = with_added([nap, tutors(2, "pause")], [siesta, tutors_word(2, "naps", [nap.id, nap.id])])
  tab.click("Change nap")
  tab.click("Delete nap")
  expect tab.is_visible("“nap” can’t be deleted. It’s in the words “siesta”, “naps”.")
  expect prompt(tab) == "Change “nap”"
  tab.click("Delete pause")
  expect tutoring.added(tab) == ["nap"]
}
