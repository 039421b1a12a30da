# Reviews

## 2027-01-09, at 781029a

**What was tried.** On the page, mostly in Chromium: stars with mistakes, reloads, second and hidden tabs
and full storage; Delete and Undo; the tutor's file; a touch phone; scribbles of up to 40 strokes; 600
random steps; and a file of 2,000 characters, with which a faulty drawing takes about 3 s to check.
Through the marker: some 60 look-alikes; 14 characters that a tutor might add, tilted, shaky and with
strokes resized; every built-in character with a stroke left out or reversed, and left unfinished; and
every supplied word both ways, with each stroke left out. No panic or lost data was found.

Each case begins in a fresh browser. Points are on a pad of 100 by 100, with y going down.

### Bugs, worst first

**1. A reload covers a model that she has been shown, and the copy counts as from memory.**

- Input: star ト and ル, choose Starred, skip "tree", and copy both. ト is back, covered. Press Show me. Go
  to the page of 山, press "Write it", and reload. Write ト.
- Right answer: ト is still uncovered, and stays at "0 of 3 from memory". Nothing has been written or
  skipped since Show me, and README.md says that a try doesn't count "once the model has been shown in
  that turn, in any tab".
- It did: ト was covered, and went to "1 of 3 from memory". After three rounds it was "Learned", though
  she had pressed Show me every time.
- It needs no "Write it". After Show me, switch to All, open /characters in a second tab, switch back to
  Starred and reload. ト is covered again.
- Words does it too. With トル covered, press Show me, pick "Japan" and reload. トル is covered, and counts.

**2. Undo leaves two characters with the same meaning and reading.**

- Input: a tutor saves "king", read "yomi". They draw it again with other strokes, under the same meaning
  and reading, and Save refuses it. They delete the old one, save the new one, and press Undo on "Deleted
  “king”." while that's still showing.
- Right answer: there's never more than one. The page itself refuses a second, since "nobody could tell
  which to write".
- It did: it kept both, with no warning. Practice asked for "king", "yomi" twice running, with different
  models. The downloaded file lost one in another browser: "Took in 1 character. Left out 1 as incomplete
  or already here."

**3. 二 with the wrong bar longer is told that a stroke is missing, and that its shape is right.**

- Input: a tutor adds 二, as (25,30) to (75,30) and then (10,72) to (90,72). She writes (10,30) to (90,30)
  and then (25,72) to (75,72).
- Right answer: both bars are paired, Strokes is right, and Shape is wrong. Each bar lies along its model,
  at 1.6 and 0.63 times its length. README.md says that such a stroke "is that stroke" from half to 2.6
  times its length, in a tutor's characters too, and that which bar is longer counts.
- It did: "Stroke 1, the horizontal, is missing." and "Your 1st stroke, a horizontal, is extra.", with
  Strokes wrong and Shape right. With bars that rise a little, it said the same of stroke 2.

**4. On a touch phone, the bottom bar covers a third of Practice's Check.**

- Input: open Practice at 360 by 740 pixels, with a touch screen (`add_touch_screen()` in a test).
- Right answer: Check is in view, as the ticket's case 8 asks. The project's own test of that case wants
  all of it above the bar, but has no touch screen.
- It did: Check ran from 654 to 698 pixels down, and the bar began at 684. Undo, Clear and Skip were cut
  off too. Their labels can still be read.

**5. A 一 that rises a little is told that it's too narrow.**

- Input: a tutor adds 一, as (10,50) to (90,50). She writes (10,57) to (90,43), which rises by 10°.
- Right answer: a clean copy, as 二 and 三 are at that tilt, or else "is at the wrong angle". A single bar
  has no proportions to mend, and writing it wider changes nothing.
- It did: "The whole character is too narrow for its height."

### For the owner to decide

These follow README.md, but could hurt her.

- **With Starred, one bad habit keeps her from her stars.** Star 林, ト and ル, choose Starred and skip
  "tree". Always swap the first two strokes of the part "tree", and write the rest cleanly. The next 30
  turns were 林本休体, over and over. Three of those have no star, and were introduced as new. ト and ル
  never came. Should relatives with no star wait, or take only some of the turns?
- **In a word, a missing stroke can be blamed on the character next to it.** README.md puts this down to
  tight spacing, but it happens when she traces the page's own model. Trace 三日 down the page without
  the third stroke of 日. The correct 三 is told that its third stroke is missing, which goes on its
  record, and 日 is told of an extra stroke. Of the 454 ways to trace a supplied word with one stroke left
  out, 11 got three corrections in place of one. They're in トル, トルツメ, 三日 and 川口.
- **On a phone, a missing stroke can be refused as small writing.** At 360 by 740, trace トルツメ down the
  whole pad without the last stroke of ツ. She's told "That’s too small to mark. Write it larger." There's
  no room to, and the stroke isn't named, though the brief says that it always is. That's 4 more of the 454.
- **A character can be learned by looking at it in Words.** With ト and ル starred and copied, look at トル
  in Words, go back, skip ト and write ル. It counts as from memory, and three rounds made it "Learned".
- **Shape is lenient in two more ways.** 川 in a mirror, with its sweep on the right, is a clean copy. So
  is 已 for a tutor's 己.
- **A phone that's held sideways can't show the whole pad.** At 740 by 360, the pad is 510 pixels high.
