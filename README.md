# Kanji Stroke by Stroke

A handwriting drill for someone who has to write legible corrections on Japanese proofs. The page
gives a meaning and a reading, and you write the character with a finger, a pen or a mouse. It comes
back marked in red, with its strokes, order, direction and shape each judged separately.

- **Practice.** Write, and press Check. A new character is shown for you to copy or trace, and comes
  back later to be written from memory. A mistake in a part, such as the tree in 休, brings up other
  characters that have it. If your 土 would be read as 士, the page says so.
- **Characters** has all 55, by part, and goes through each one stroke by stroke.
- **Progress** shows how each heading, part and character has gone.
- **Tutor.** Draw a character to add it. The page suggests the parts that it recognizes. Download the
  added characters as a file, and open that in a learner's browser.

There's no server, and everything is kept in the browser. It's written in Stet, whose pages are
experimental, and it has only been tried in Chromium.

    stet run --watch    # serves it at http://127.0.0.1:8080, with Node 22.15 or later
    stet prove          # proves the claims
    stet test           # runs the tests, some of them in Chromium
    stet release        # writes the site to site/dist

Serve the site at the top of its domain, with index.html as the answer to any unknown path.

## The rules that it keeps

These are proved for every drawing and every model, whenever the marking returns. That it always
returns is only tested.

- **Each drawn stroke is paired with at most one model stroke,** and each model stroke with at most
  one drawn stroke. The solver that proposes pairs isn't proved, so each pair is checked as it's
  taken. That they're the *right* pairs is only tested.
- **Extra and missing strokes are always named.** The corrections list a stroke as extra or missing
  exactly when it's in no pair. The words that name it are only tested.
- **A correct shape drawn out of order is marked only for order.** If a drawing has no corrections,
  the same strokes in any other order have none but for order. There's such a correction exactly when
  two paired strokes were swapped. Which drawings count as correct is only tested.
- **A correction of order says where the stroke belongs.** One that came too early goes after the
  highest-numbered stroke that should have come before it, and didn't. One that came too late goes
  before the lowest-numbered stroke that should have come after it, and didn't. So the two were really
  drawn the wrong way round, and a missing or an extra stroke is never the place. Several strokes may
  be sent to the same place. If just one stroke is out of turn, there's one correction, and doing as
  it says gives the model's order. The words are only tested.
- **Overall size and position never affect the mark.** Two drawings that differ only by an
  enlargement and a move get identical marks. The pad rounds each point to a thousandth of its width
  first, and the pad is only tested.
- **A mistake in a part brings up another character with that part,** if there is one. A correction on
  one of a part's strokes counts against that part. Recording it leaves such a character waiting, and
  nothing unrelated is added to the queue. What's waiting is asked for first, though never the
  character that was just written. Which part an *extra* stroke counts against is only tested, and so
  is the code that joins these steps.
- **Parts that stand too far apart bring nothing up.** If that's a drawing's only kind of correction,
  it counts against no part. Finding the gap is only tested.
- **A part that's found to be too small is corrected,** and that counts against the part. Finding it is
  only tested.

Everything else is tested and not proved: direction, the limits on shape, the schedule, the totals,
the tutor's tools, saving and all that's drawn. Among other things, the tests check that every
built-in character passes in shaky handwriting, that none passes for another, and that whichever
stroke is left out or reversed is the one that's named. They also open a gap at every junction, move
every part away, shrink parts, and double every straight stroke, and check what's said. That a wide
gap or a small part isn't a clean copy rests on those tests. The handwriting is simulated, so the
limits in marking/ haven't been tried on real hands.

## Gaps and long strokes

These are all corrected under Shape, in a tutor's characters too.

- **Strokes that should meet.** Where a stroke of the model begins or ends on another (to within 6%
  of the model's longer side), a gap of more than **a sixth** of the drawing's longer side gets one
  correction. It goes on whichever stroke has strayed further, in place of its other faults of shape.
- **Parts too far apart.** A named part that's beside, above or below the rest gets one correction if
  its gap exceeds the model's by more than **a fifth** of the closed-up character's longer side. From
  a tenth, it gets one if that gap is what keeps two strokes from meeting. Red arrows show the gap,
  and the strokes are judged with it closed. A part that cuts through the rest, as in 本, isn't beside
  it, and a gap that's better explained by a short stroke is put down to that stroke.
- **A stroke that runs on.** A straight or gently curved stroke that lies along its model is that
  stroke, up to **2.6 times** the model's length, which is twice with room for an unsteady hand. It's
  told that it's too long, or what it shouldn't stick out past. In a character of two or three
  strokes, running on at both ends may be put as a fault of proportion, such as that 十 is too wide.

## Parts that are too small

A named part that's written at under **seven tenths** of the scale of the rest of the character gets
one correction under Shape, in a tutor's characters too. It counts against that part, and any that
it's in or that's in it. Its strokes are shown in red, and are judged as if it were full size, so it's
only told that it's apart as well if it would still be.

Each stroke's size is compared with its model's, and a part's scale is the median of its strokes'.
Size is relative, so of two parts, one that's half again too large makes the other too small. The
rule doesn't cover these, which are left to the limits on each stroke, and may pass:

- **A part with just one other stroke,** unless it has shrunk away from that stroke, as the 日 of 白
  can. So it never covers the 口 that the stem of 中 cuts through, or the 木 of 本, 未 and 末.
- **Several small parts that make up most of the character,** unless they've left a gap. Without one,
  it may be the remaining part that's too large.
- **A part of one stroke,** or one that has a stroke of about full size (85% or more), as when it's
  only too narrow or too flat.
- **Strokes that aren't a named part,** such as the legs of 見.

## Choices where the brief was silent

- Readings are in Roman letters, and characters are drawn from their strokes, so no Japanese font is
  needed. The models were drawn for this page, and haven't been checked by a teacher.
- A small hook may be left off, and a sweep may be straight. Which bar is longer, and what sticks out
  past what, do count. So does a character that's about half again too wide or too narrow.
- A stroke that's nothing like its model is called extra, and the model's is called missing. A tap
  that doesn't move leaves no ink.
- A character is learned after three clean copies from memory in a row. A try doesn't count toward
  that once the model has been shown, and any mistake starts the count again. Reviews are spaced by
  how many characters have been asked for, and not by days.
- Each faulty part brings up two relatives, those already met first. Parts are the same if their
  names are.
- A tutor's character has at most 30 strokes, and the pad takes 40. Anyone can use the Tutor screen.

## The code

It's in site/src. marking/ turns ink into a mark, starting from mark.stet. review/ turns a mark into
corrections, study/ keeps the record and chooses what's next, characters/ has the models, and tutor/
makes new ones. None of those has a var or a view. state/ has the vars, and screens/ and views/ draw.

The page uses Stet's look, icons, data table, dialog, toasts, combobox, shortcuts and file button. It
leaves out extra/undo, since Undo only takes back the last stroke, and extra/sortable, since a
tutor's stroke order is the order in which they drew. The screens are links and not widgets/tabs, so
that each has an address.
