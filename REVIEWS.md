# Reviews

## 2027-01-09, at 781029a

**What was tried.** On the page, mostly in Chromium: stars with mistakes, reloads, second and hidden tabs
and full storage; Delete and Undo; the tutor's file; a touch phone; scribbles of up to 40 strokes; 600
random steps; and a file of 2,000 characters, with which a faulty drawing takes about 3 s to check.
Through the marker: some 60 look-alikes; 14 characters that a tutor might add, tilted, shaky and with
strokes resized; every built-in character with a stroke left out or reversed, and left unfinished; and
every supplied word both ways, with each stroke left out. No panic or lost data was found.

Each case begins in a fresh browser. Points are on a pad of 100 by 100, with y going down.

### Bugs, worst first

**1. A reload covers a model that she has been shown, and the copy counts as from memory.**

- Input: star ト and ル, choose Starred, skip "tree", and copy both. ト is back, covered. Press Show me. Go
  to the page of 山, press "Write it", and reload. Write ト.
- Right answer: ト is still uncovered, and stays at "0 of 3 from memory". Nothing has been written or
  skipped since Show me, and README.md says that a try doesn't count "once the model has been shown in
  that turn, in any tab".
- It did: ト was covered, and went to "1 of 3 from memory". After three rounds it was "Learned", though
  she had pressed Show me every time.
- It needs no "Write it". After Show me, switch to All, open /characters in a second tab, switch back to
  Starred and reload. ト is covered again.
- Words does it too. With トル covered, press Show me, pick "Japan" and reload. トル is covered, and counts.

**2. Undo leaves two characters with the same meaning and reading.**

- Input: a tutor saves "king", read "yomi". They draw it again with other strokes, under the same meaning
  and reading, and Save refuses it. They delete the old one, save the new one, and press Undo on "Deleted
  “king”." while that's still showing.
- Right answer: there's never more than one. The page itself refuses a second, since "nobody could tell
  which to write".
- It did: it kept both, with no warning. Practice asked for "king", "yomi" twice running, with different
  models. The downloaded file lost one in another browser: "Took in 1 character. Left out 1 as incomplete
  or already here."

**3. 二 with the wrong bar longer is told that a stroke is missing, and that its shape is right.**

- Input: a tutor adds 二, as (25,30) to (75,30) and then (10,72) to (90,72). She writes (10,30) to (90,30)
  and then (25,72) to (75,72).
- Right answer: both bars are paired, Strokes is right, and Shape is wrong. Each bar lies along its model,
  at 1.6 and 0.63 times its length. README.md says that such a stroke "is that stroke" from half to 2.6
  times its length, in a tutor's characters too, and that which bar is longer counts.
- It did: "Stroke 1, the horizontal, is missing." and "Your 1st stroke, a horizontal, is extra.", with
  Strokes wrong and Shape right. With bars that rise a little, it said the same of stroke 2.

**4. On a touch phone, the bottom bar covers a third of Practice's Check.**

- Input: open Practice at 360 by 740 pixels, with a touch screen (`add_touch_screen()` in a test).
- Right answer: Check is in view, as the ticket's case 8 asks. The project's own test of that case wants
  all of it above the bar, but has no touch screen.
- It did: Check ran from 654 to 698 pixels down, and the bar began at 684. Undo, Clear and Skip were cut
  off too. Their labels can still be read.

**5. A 一 that rises a little is told that it's too narrow.**

- Input: a tutor adds 一, as (10,50) to (90,50). She writes (10,57) to (90,43), which rises by 10°.
- Right answer: a clean copy, as 二 and 三 are at that tilt, or else "is at the wrong angle". A single bar
  has no proportions to mend, and writing it wider changes nothing.
- It did: "The whole character is too narrow for its height."

### For the owner to decide

These follow README.md, but could hurt her.

- **With Starred, one bad habit keeps her from her stars.** Star 林, ト and ル, choose Starred and skip
  "tree". Always swap the first two strokes of the part "tree", and write the rest cleanly. The next 30
  turns were 林本休体, over and over. Three of those have no star, and were introduced as new. ト and ル
  never came. Should relatives with no star wait, or take only some of the turns?
- **In a word, a missing stroke can be blamed on the character next to it.** README.md puts this down to
  tight spacing, but it happens when she traces the page's own model. Trace 三日 down the page without
  the third stroke of 日. The correct 三 is told that its third stroke is missing, which goes on its
  record, and 日 is told of an extra stroke. Of the 454 ways to trace a supplied word with one stroke left
  out, 11 got three corrections in place of one. They're in トル, トルツメ, 三日 and 川口.
- **On a phone, a missing stroke can be refused as small writing.** At 360 by 740, trace トルツメ down the
  whole pad without the last stroke of ツ. She's told "That’s too small to mark. Write it larger." There's
  no room to, and the stroke isn't named, though the brief says that it always is. That's 4 more of the 454.
- **A character can be learned by looking at it in Words.** With ト and ル starred and copied, look at トル
  in Words, go back, skip ト and write ル. It counts as from memory, and three rounds made it "Learned".
- **Shape is lenient in two more ways.** 川 in a mirror, with its sweep on the right, is a clean copy. So
  is 已 for a tutor's 己.
- **A phone that's held sideways can't show the whole pad.** At 740 by 360, the pad is 510 pixels high.

## 2027-01-09, a second look, at 9e63a32

The code is as it was above, so those bugs stand, and aren't repeated.

**What was tried.** Through the marker: 18 more characters that a tutor might add, with dots, hooks and
loops and up to 18 strokes; two mistakes at once; corners written as two strokes, or with one leg left
off; strokes joined, mirrored, and at every length from half to half again; and characters stretched and
tilted. On the page, mostly in Chromium: a tutor's second file after changes and deletes; a file with a
byte order mark; saved characters cut short; double clicks, and keys in the middle of a stroke; 200 skips;
Progress with every row; a word of 116 strokes; dark mode, long prompts and widths from 320 pixels; and
the proved rules of order and size, on eight faulty drawings, where they held. Nothing panicked. All
handwriting was simulated, and each bug was seen in Chromium.

Points are on a pad of 100 by 100, with y going down. Any stroke that isn't given is the model's own.

### Bugs, worst first

**1. One stroke that's a quarter short gets the correct strokes corrected, for faults that they don't have.**

- Input: write 石 with its first stroke from (13,19) to (68,17), where the model's goes on to 88.
- Right answer: a clean copy, as at 80% of its length, or "Stroke 1, the horizontal, is too short.", as at
  65%. The 口 is just where the model has it, and doesn't cross the sweep. README.md says that "a gap that's
  better explained by a short stroke is put down to that stroke".
- It did: four corrections, and none of stroke 1. The sweep "is too far right", strokes 3 and 4 "shouldn’t
  stick out past stroke 2", and "The part “mouth” is too far from the rest of the character." It blamed
  "mouth" and brought up its relatives.
- 右 gets the same four, with its bar from (10,31) to (68,30). 計, with its last stroke from (72,8) to
  (72,72), is told that a bar of "speech" is too low and that "mouth" is too far away.
- With the stroke at three quarters, in the tests' shaky hand, a part was said to be too far away in 36 of
  100 drawings of 石, 23 of 右 and 28 of 計.

**2. A newly added character can take the place of a deleted one, in the learner's words and stars too.**

- Input: a tutor adds "king" (王) and the word "queen" (女王). The learner opens their file, and stars
  "king". The tutor presses Change on "king" and then Clear, and deletes "queen" and "king". The heading is
  now "Add a character". They draw 二, and save it as "two", even after a reload. The learner opens the new
  file, and agrees to Replace.
- Right answer: "two" is a new character, as the heading said. It has no star, and "queen" is still 女王.
- It did: it asked about "a different version of “king”", and never named "two" or "queen". Then her "king"
  was gone, "two" was starred, and Words taught "queen" as 女二.
- If the tutor saves "two" while "Deleted “king”." is still showing, its Undo does nothing and says nothing,
  and "king" is lost.

**3. 岩 is a clean copy without the left side of its 山.**

- Input: write 岩 with its second stroke as just a bar, from (22,34) to (77,33).
- Right answer: a correction, as 山 alone gets for the same mistake. One of its three uprights isn't there,
  and that's no small hook.
- It did: "Clean copy. Nothing to correct.", with the flower. So were 18 of 20 in a shaky hand.
- The page leads her there. If she lifts the pen at that corner, and writes (22,17) to (22,34) and then the
  bar, the one correction is "Your 2nd stroke, a vertical, is extra."

**4. Lifting the pen at a corner is corrected as a gap, where there's none.**

- Input: write 古 with the corner of its 口 as two strokes, (26,57) to (76,56) and (76,56) to (71,90).
- Right answer: what 口 alone gets, which has "It turns without lifting the pen.", and Shape right. The ink
  is the model's, and it all meets.
- It did: "Your 5th stroke, a vertical, is extra." and "Stroke 4, the turning stroke in “mouth”, should meet
  stroke 5.", with Shape wrong. Nothing tells her to keep the pen down, and the side that she's told is
  extra is what closes the box.
- Through the marker, a split corner also gets "should meet" in 明, 子, 好, 右, 中, 名, 加, 言, 岩, 品, 計
  and 時.

**5. A short stem in 中 is blamed on its 口.**

- Input: write 中 with its stem from (50,7) to (50,64), so that it stops at the bottom of the box.
- Right answer: only the stem is corrected, and no part is blamed. If it starts at the top of the box, the
  one correction is "Stroke 4, the vertical, should cut through stroke 2."
- It did: as well as calling the stem too short, it said "Stroke 3, the horizontal in “mouth”, should cut
  through stroke 4.", and blamed "mouth". No change to that bar could mend it, short of moving it up.

**6. 十 at half its width is a clean copy, though a wider one is too narrow.**

- Input: write 十 with its bar from (30,47) to (70,45).
- Right answer: a correction under Shape. README.md says that "about half again too wide or too narrow"
  counts, and a bar from 26 to 74 is told so.
- It did: "Clean copy. Nothing to correct." The range is narrow, and 2 of 20 passed in a shaky hand.

### For the owner to decide

- **Skipping what she knows keeps her from the rest.** Press Skip 200 times, and Practice goes round the same
  26 characters, up to 上. The other 36 never come. Should a skipped one wait until the new ones have come?
- **A tutor who corrects a character by deleting it and drawing it again can't get that to her.** She has
  "king" in a wrong order, and opens the corrected file. It says "Left out 1 as incomplete or already here.",
  and leaves out a new word that uses it too. It names neither, and she keeps the wrong model.
- **Redrawing a stroke takes it out of its part, with no warning.** Change a tutor's 休, press Undo stroke,
  draw the last stroke again and save. A mistake in that stroke no longer brings up any other "tree".
- **A word can't have a small kana.** A tutor's small ッ is saved at full size. So マット, written properly,
  is told that its second character "is too small for the rest of the word".
- **A word needn't be in a line.** With Across, 日 at the top of the pad and 本 at the bottom, a little to its
  right, is a clean copy.
- **A mistake in a word costs a character its introduction.** In a fresh browser, swap the strokes of ト in
  トル. Practice then asks for ト covered, at "0 of 3 from memory", and never as new.
- **Shape is lenient in two more ways.** 村 with its hook turned to the right is a clean copy. So is キ with
  its upper bar the longer, at 78 to 62, though README.md says that which bar is longer counts.
- **If the saved characters are damaged, nothing says so.** With that text cut short, Tutor says "None yet."
- **At 320 pixels across, Practice and Words scroll sideways.** In Practice, the pad and Check run 13 pixels
  off the screen.
