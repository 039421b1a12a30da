# Kanji Stroke by Stroke

This page is a handwriting drill for someone who has to write legible corrections on Japanese proofs. It
gives you a meaning and a reading, and you write the character with a finger, a pen or a mouse. Your
writing comes back marked in red, with its strokes, order, direction and shape each judged separately.
There's no server, and everything is kept in your browser.

## Get a first character marked

You need Stet, and Node 22.15 or later. Run this in the project's folder, and open http://127.0.0.1:8080.

    stet run --watch

The page asks for "tree", which is read "ki · MOKU", and shows you 木 to copy. Fill most of the pad with
these four strokes, in this order:

1. Draw a bar from left to right, a third of the way down.
2. Draw a stem from top to bottom, through the middle of the bar.
3. From where they cross, sweep down to the left.
4. From the same place, sweep down to the right.

Press Check, and the page answers:

> Clean copy. Nothing to correct.

Now press Try again, and draw the stem before the bar. This time Check answers:

> Legible, with 1 correction
>
> Stroke 2, the vertical, came too early. It goes after stroke 1.

You can mark that second drawing from a terminal too. Its points are on a pad of 100 by 100, with y going
down, and the command prints the same correction.

    stet eval site/src/review/wording.stet \
      'corrections(strokes(["50,10 50,90", "15,30 85,30", "50,30 15,80", "50,30 85,80"]), named("木"))'

## What is proved, and what is only tested

It's proved that each stroke you draw is paired with at most one of the model's, and that extra and
missing strokes are always named. It's proved that a correct shape drawn out of order is marked only for
order, and that overall size and position never affect the mark. It's also proved that a mistake in a
shared part brings up another character with that part.

It's only tested that the marker sees what a teacher would. The proofs say what becomes of a mistake once
it's found, so a stroke that you did write can still be called missing and extra. The page around the
rules is only tested too: taking your ink, applying the rules after each step, knowing whether a try is
from memory, saving, and all that it shows. The tests' handwriting is simulated, so the marker hasn't
been tried on real hands.

## The screens

- **Practice** shows a new character to copy or trace, and later asks for it from memory. If your 土 would
  be read as 士, it says so. Its switch chooses between All and Starred.
- **Words** has you write a whole word or a proof mark on one pad, across or down, with no boxes.
- **Characters** has all 62, by part, and goes through each one stroke by stroke. The last seven are the
  katakana of the proof marks.
- **Progress** shows how each heading, part, character and word has gone.
- **Tutor** lets anyone add a character by drawing it, and suggests the parts that it recognizes. A tutor
  can add words too, download them all as a file, and open that in a learner's browser.

Readings are in Roman letters, and characters are drawn from their strokes, so no Japanese font is
needed.

## The rules

Below, "she" is the learner. A rule under **Proved** holds for every drawing and every model, except
where it says otherwise, if Stet's libraries work as they say and memory doesn't run out. Every other
rule is only tested.

### Her ink

**Proved**

- **A stroke is steadied, however long her finger rests.** The pad leaves out each point that's within
  six pixels of the last one that it kept. The stroke keeps its two ends, no point is made up, and every
  step but the last is longer than that limit. A point that's left out is within the limit of one that's
  kept, or within twice the limit of the stroke's end. Turning pixels into the pad's units is only
  tested.
- **Writing under 50 pixels is never recorded,** on any screen. That's the longer side of all her ink,
  along the middle of its strokes, as the pad shows it when she presses Check. In a word it goes for each
  character, but one with too few strokes is let off exactly when another reaches the limit. That the
  limit comes to that many pixels, and that larger writing is marked, are only tested.

**Tested**

- When Check refuses her ink, it says what to do, such as to write larger, just below the pad and clear
  of what she wrote. A refusal isn't a try, so her ink stays, and a covered model stays covered. The
  tutor's pad takes any size.
- A tap that doesn't move leaves no ink. One that moves by even a pixel leaves a dot, which is an extra
  stroke unless she undoes it.
- Practice's pad takes 40 strokes, and that of Words takes the word's strokes and ten more. A
  half-written character isn't kept over a reload.

### Marking a character

**Proved**

- **Marking always ends, and never panics.** That covers the mark, the list of corrections, the parts
  that are blamed, and whole words. How long it takes isn't proved.
- **Each drawn stroke is paired with at most one model stroke,** and each model stroke with at most one
  drawn stroke. Once the drawing has been laid over the model, no other pairing fits better by the
  marker's own score. How it's laid, that score and finding a broken corner are only tested. A corner in
  two strokes is paired as one, and then taken out of its pair.
- **Extra and missing strokes are always named.** The corrections list a stroke as extra or missing
  exactly when it's in no pair, and only once.
- **Each mistake that's found is one correction.** None is dropped, repeated or made up, and that goes
  for a part that's found to be too small.
- **A correct shape drawn out of order is marked only for order.** If a drawing has no corrections, the
  same strokes in any other order have none but for order. In any drawing, the order changes neither
  which ink is paired with which stroke, nor any heading but Order.
- **There's a correction of order exactly when two paired strokes were swapped.** This rule and the next
  leave out any stroke that an extra one goes over. With no extra stroke none is left out, and otherwise
  finding them is only tested.
- **A correction of order says where the stroke belongs.** It sends the stroke next to one that it was
  really swapped with, and it wasn't swapped with any that's numbered between the two. Of any two strokes
  that were swapped, at least one is corrected, and none twice. If just one stroke is out of turn,
  there's one such correction, and doing as it says gives the model's order. With more, the corrections
  aren't always the fewest that would do, and several strokes may be sent to the same place.
- **Overall size and position never affect the mark.** Two drawings that differ only by an enlargement
  and a move get identical marks, and have the same parts blamed. That's proved of the strokes that the
  pad hands on, and the screen's pixels come before that.
- **A wide gap is never a clean copy, once it's been measured.** If the marker measures a part to be over
  a fifth too far away, or a gap of over a sixth between paired strokes that should meet, there's a
  correction under Strokes or Shape.
- **A mistake is blamed on its own part, and no other.** A part is blamed if one of its strokes is
  missing, out of turn, backward, misshapen or in a part that's too small. A part that's the whole
  character is blamed for any mistake but parts standing apart. Nothing else blames a part but an extra
  stroke, so parts that only stand apart bring nothing up.

**Tested,** in a tutor's characters too

- **What counts.** A small hook may be left off, and a sweep may be straight. What sticks out past what
  does count, and so does which bar is longer, if the model's is over a third longer. A character that's
  about half again too wide or too narrow is usually corrected. A stroke that's nothing like its model is
  called extra, and the model's is called missing.
- **Strokes that should meet.** Where a stroke of the model begins or ends on another (to within 6% of
  the model's longer side), a gap of more than a sixth of the drawing's longer side gets one correction
  under Shape. It goes on whichever stroke has strayed further, in place of its other faults of shape.
- **Parts too far apart.** A named part that's beside, above or below the rest gets one correction under
  Shape if its gap exceeds the model's by more than a fifth of the closed-up character's longer side.
  From a tenth, it gets one if that gap is what keeps two strokes from meeting. Red arrows show the gap,
  and the strokes are judged with it closed. A part that cuts through the rest, as in 本, isn't beside it,
  and a gap that's better explained by a short stroke is put down to that stroke.
- **Parts that are too small.** A named part that's written at under seven tenths of the scale of the
  rest gets one correction under Shape. It counts against that part, and any that it's in or that's in
  it. Its strokes are shown in red, and are judged as if it were full size, so it's only called apart too
  if it would still be. Its scale is the median of its strokes', each compared with its model. Size is
  relative, so of two parts, one that's half again too large makes the other too small.
- **A stroke that runs on or stops short.** A straight or gently curved stroke that lies along its model
  is that stroke, from half of the model's length to 2.6 times it, which is twice with room for an
  unsteady hand. It's corrected under Shape. One that runs on is told that it's too long, or what it
  shouldn't stick out past. If one stops short and the rest are right, it's the only stroke that's
  corrected, and only its parts are blamed. A dot at half its length may pass.
- **A corner in two strokes.** Two strokes whose ends meet, to within a sixth of the drawing, may
  together make a turning stroke of the model, in either order and direction. That stroke is then
  missing, she's told that it turns without lifting the pen, and both pieces are extra. The rest is
  judged with the pieces joined, so Shape is only wrong for a fault that's really there, such as a gap. A
  separate hook on a hooked stroke is just extra, and a small one on a turning stroke may be.
- **A stroke that she goes over again** isn't judged for order, even if it was really out of turn. One
  copy is extra, and which one is a guess. If that leaves just one stroke, Order is neither right nor
  wrong. To go over a stroke, the shorter copy has to run along about half the longer.
- **The blame for an extra stroke.** One that goes over another counts against that stroke's parts. Any
  other counts against the parts whose boxes its middle is in.
- **A stroke's name** comes from its form and length, and a character of up to five strokes may have
  longer dots. The long last strokes of ト, メ and マ are called right sweeps.

### Marking a word

A word has two to four characters. Everything is measured along the middle of the strokes. A clear gap is
a stretch of the line of writing that no stroke enters, with ink on both sides.

**Proved**

- **Every stroke belongs to exactly one character,** which gets just the mark that its strokes would get
  alone. So "your 4th stroke" counts within its character. There's a clear gap between each character's
  ink and the next's.
- **A correct word drawn out of order is marked only for order.** It's never refused for that, and no
  stroke goes to another character.
- **A word's overall size and position never affect the mark,** so long as it's large enough to mark.
- **A word's own corrections are just these three,** for the sizes and gaps that the marker measures. The
  last two ignore characters that have missing or extra strokes.
  - There's one under Order exactly when a stroke came before a stroke of an earlier character.
  - There's one under Shape for neighbors whose gap is under a twentieth of the larger one's longer side,
    or over that whole side.
  - There's one under Shape for a character at under seven tenths of the largest scale. Its scale is its
    longer side over its model's.

**Tested**

- **The cut.** Her ink is cut at clear gaps, into one piece for each character, whenever there are gaps
  enough. The cut that's taken has the fewest strokes too many or too few, summed over its pieces. On a
  tie it has the greatest total width of gaps, and then it's the earliest. With too few clear gaps, Check
  refuses the ink and asks her for them, before it looks at the size.
- **When the cut misleads.** It counts strokes, and never looks at their shapes:
  - If 川 runs into 口, the cut falls inside 川, which has gaps of its own. She's told of missing and extra
    strokes, and not asked for a gap, and it counts against both. The same goes for 三 written down the
    page, for a character that's left out, and for a word that's written the other way from the switch.
  - If one character has a stroke too few and the next has one too many, and a gap inside either makes
    the counts come out right, a stroke is handed to the wrong one.
  - If the 口 of 川口 lacks a stroke, and is nearer to 川 than the strokes of 川 are to each other, it's given
    the last of those. The page's own models are spaced like that, so a missing stroke can be blamed on
    its neighbor even when she traces 川口, 三日, トル or トルツメ.
  - A stray mark goes to a neighbor, as an extra stroke. If two characters overlap, it may be taken for a
    whole character. She's then told of missing and extra strokes, and it counts against both.
- A heading is wrong for a word if it is for any character, or for the word itself.

### Her record, and what she's asked for

**Proved**

- **Strokes, order, direction and shape are tracked separately.** A heading is wrong exactly when there's
  a mistake of its own kind. Otherwise it's right, unless too few strokes are left to judge it. A try
  adds just that to each of the character's four tallies, and changes no other character's. A skip
  changes no tally or streak.
- **It takes three clean copies from memory in a row to learn a character.** Nothing else lengthens its
  streak, and any mistake ends it.
- **A mistake in a part brings up another character with that part,** if there is one. That character
  joins a queue, and nothing unrelated does. A try or a skip in Practice takes only its own character
  out. What's waiting is asked for first, though never the character that was just written.
- **A word's streak grows only by a clean copy from memory,** and any correction ends it.
- **Writing a word never makes a character learned,** or lengthens its streak. Each time that a character
  is in the word is one try of it. A mistake in it ends its streak, makes it due in three turns, and
  leaves a relative waiting for each blamed part that has one. Otherwise its streak and when it's due
  stay as they were. A word takes no turn in Practice, and nothing else joins or leaves the queue.
- **The word's own corrections count against no part.** That they count against no character is only
  tested.
- **An added character starts over when its strokes change** in any way, their order and direction too,
  even if it was deleted in between. Its streak and tallies go, while the queue and the counts of
  mistakes by part stay. It keeps its record through any other change, and through Delete and Undo. An
  added word starts over when its characters or their strokes change, and no other word's record goes
  with it.

**Tested**

- Reviews are spaced by how many characters have been asked for, and not by days. Words are introduced,
  covered, scheduled and learned as characters are, with their own records, tallies and count of turns.
- Each faulty part brings up two relatives, those already met first. Parts are the same if their names
  are, whatever their case, and in full-width letters too.
- A character that she has only written cleanly in a word is still new to Practice, and comes in its
  usual place with its model shown.
- Progress adds up the characters' tallies, and counts the mistakes in each part under "Parts to watch",
  those made in words too.
- One that has started over is asked for as new, whatever changed it. Saving a character or opening a
  file alters no stroke by itself. Her progress keeps a copy of the strokes that each such record is of.
  A record that has none is taken to be of the strokes that its character has when the page first finds
  the two together.

### When a model is covered

**Tested**

- A try isn't from memory once its model has been shown in that turn, in any tab. However many models
  she's shown, each stays uncovered until she writes or skips in that drill, even over a reload.
- The other screens picture the characters, so going to one, even to star a character, uncovers what's
  being asked for, in every open tab. So does opening the list of words, for the word. The page opens at
  Practice, so being there only uncovers a word once she has been to Words.
- A relative that's flagged "Coming up", and that isn't new to Practice, has its picture covered in every
  list beside the corrections, whichever mistake brought it up. It's then asked for covered, and counts
  as from memory. Pressing its tile practices it with the model shown, which doesn't count.

### Stars

Any character can be starred on its own page, and Characters shows which are.

**Proved**

- **With All, stars make no difference.** The next character is just the one that it would be with none.
- **With Starred, the next character is starred, or was brought up by a mistake.** What's waiting comes
  first, starred or not, even if it was waiting before she switched. It isn't the one that was just
  written, if any other is starred.
- **Starred is in use exactly when it's chosen and at least two characters are starred,** not counting
  deleted ones. Choosing it with fewer does nothing. Taking off a star that leaves fewer puts the switch
  back to All, and adding one never moves it to Starred. Starring one character changes no other's star,
  and the switch changes none.
- **Starring and switching never change a mark, a tally or a streak.** What's proved is that neither
  calls the code that writes her progress.

**Tested**

- With Starred, new characters and reviews come in the order that All would have them, and Practice goes
  on with them after they're learned. A relative that has no star isn't reviewed until she's back at All.
- A Delete that leaves too few stars puts the switch back to All too. It stays there until she chooses
  Starred again, even if the Delete is undone.
- A change applies from the next character. The one that's being asked for stays, and so does her ink.
  Switching leaves a covered model covered. A reload or a new tab chooses afresh, and so goes by the
  switch at once.
- The stars and the switch are remembered, and are the same in every tab. Stars outlast Start over, any
  change to the character, and Delete and Undo. They're hers, so they aren't in the tutor's file, and
  they make no difference to "Write it" or to Words.

### The tutor's characters and words

**Tested**

- A tutor's character has at most 30 strokes. Their words come ahead of the supplied ones, and no two
  words may have the same meaning and reading.
- Unsaved work outlasts a reload, is the same in every tab, and is only discarded after a question.
- Whatever is saved under "Add a character" or "Add a word" is new, even if it began as a change to one
  that has since been deleted. It takes over no star, record or place in a word.
- A character can't be deleted while a word uses it. Undo brings back what was deleted, unless another
  now has its meaning and reading, or it's a word whose character has since been deleted. It then says
  so.
- A file that would change what's already here asks first, and a no takes in none of it. The question
  names those that she has written and would lose her record of. Words travel in the file under the rules
  for characters, and one that lacks a character is left out and counted.

## Limits

### Of the marker

- **The models were drawn for this page,** and no teacher has checked them.
- **Shape is lenient.** These are clean copies: many parts at half their width or half their height, the
  口 of 中 at three fifths, 三 with nearly equal bars, 孑 for 子, and 已 for a tutor's 己. So are 岩 without the
  left side of its 山, 十 at half its width, 川 in a mirror, 村 with its hook turned to the right, and キ with
  its upper bar the longer.
- **Some small parts are left to the limits on each stroke, and may pass:**
  - A part with just one other stroke, unless it has shrunk away from that stroke, as the 日 of 白 can. So
    the 口 that the stem of 中 cuts through is never called small, and nor is the 木 of 本, 未 and 末.
  - Several small parts that make up most of the character, unless they've left a gap. Without one, it
    may be the remaining part that's too large.
  - A part of one stroke, or one that has a stroke of about full size (85% or more), as when it's only
    too narrow or too flat.
  - Strokes that aren't a named part, such as the legs of 見.
- **A character of very few strokes can get the wrong correction.** One long stroke and one short one can
  be too much: a tutor's 二 with the wrong bar longer is told of a missing stroke and an extra one. A
  tutor's 一 that rises by 10° is called too narrow. Of two strokes, one that's too long may be taken for
  the other being short, or the other way round. Among two or three, a short stroke or one that runs on
  at both ends may be put as a fault of proportion, such as that 十 is too wide.
- **A short stroke is sometimes misjudged.** In a shaky hand that's about 1 such drawing in 1,000, mostly
  in characters of two or three strokes. In a tutor's character, a bar that's about halved can be taken
  for a shorter bar close beside it, out of order.
- **Pixels can tip a close call in small writing.** With the model's whole square 60 pixels across, which
  is about the smallest that's marked, some 3 shaky drawings in 1,000 get a correction. Smaller writing
  would do worse.
- **A word needn't be in a line.** Only its gaps along the line of writing are measured.
- **A word can't have a small kana.** A tutor's ッ is saved at full size, so written properly it's too
  small.

### Of the drill

- **Some pictures uncover nothing.** The logo is 正, and the corrections picture any character that hers
  would be read as. Both are always shown, and those characters still count as from memory. The other
  screens only uncover the one that's being asked for. So a character that she has just seen in a word
  can count as from memory in its next turn, and so can a word.
- **Some characters may never come up.** If she only skips, Practice goes round the first 26. With
  Starred, a mistake that she keeps making keeps its relatives ahead of her stars.
- **A mistake in a word costs a character its introduction.** Practice then asks for it covered, and
  never as new.

### For a tutor

- **Correct a character with Change.** If it's deleted and drawn again, a learner who has the old one
  under that meaning and reading keeps it. Her browser leaves out the new one as "already here", with any
  new word that uses it, and names neither.
- **Redrawing a stroke takes it out of its parts,** with no warning. The tutor has to pick it again.
- **If the saved characters are damaged, nothing says so.** Tutor says "None yet."

### Of the browser

- **The page has only been tried in Chromium,** and Stet's pages are experimental.
- **Small screens are cramped.** On a touch phone of 360 by 740 pixels, the bottom bar covers a third of
  Practice's buttons. At 320 across, Practice and Words scroll sideways. A phone on its side can't show
  the whole pad.
- **Check is slow with thousands of added characters.** With 2,000, a faulty drawing takes seconds.
- **A browser keeps about 5 MB for the page.** An added character that she has written or skipped is kept
  twice, so there's room for some 3,500 like the built-in ones. An added word that she has written or
  skipped keeps a copy of its characters' strokes, so it takes about as much room as one or two of those.
  Past that, the page says that it can't save.

## The code

    stet prove          # proves the claims
    stet test           # runs the tests, some of them in Chromium
    stet release        # writes the site to site/dist

Serve the site at the top of its domain, with index.html as the answer to any unknown path.

The code is in site/src. The marker is in marking/, where `mark` in mark.stet goes through these stages:

1. frame.stet takes out the drawing's size and position.
2. sorting.stet takes out the order of its strokes.
3. The strokes are paired with the model's. corner.stet joins broken corners, sizing.stet enlarges small
   parts, and spacing.stet closes wide gaps. Each calls the next, and calls it again on what it has
   mended, to see whether that fits better. Under them all, fit.stet lays the drawing on the model
   (alignment.stet) and finds the cheapest pairs (pairing.stet, with its proof in proofs/).
4. Whatever is in no pair is extra or missing.
5. direction.stet finds the backward strokes. shape.stet decides what's said of shape, from the gaps of
   junction.stet, the flaws of flaw.stet and the one short stroke of shortfall.stet.
6. The strokes are numbered as they were drawn again, and order.stet judges their order, leaving out
   those that retracing.stet finds she has gone over.

review/ turns a mark into corrections, study/ keeps the record and chooses what's next, characters/ has
the models, and tutor/ makes new ones. words/ has the words, cuts their ink and finds their own
corrections, and study/word_attempt.stet puts that together. None of those has a var or a view. state/
has the vars, and screens/ and views/ draw.

What characters and words have in common is written once. study/schedule.stet has their records,
state/turns.stet has a turn at the pad, state/covers.stet says when a model is uncovered, and
state/benches.stet saves, discards and deletes the tutor's work.

The tests check that every built-in character passes in a shaky hand, and that none passes for another.
They make each kind of mistake throughout the built-in characters, try gaps and small parts in generated
ones, and check what's said. They also write through whole pixels, from 60 across to a phone's whole pad,
with a finger that rests and wanders by a pixel or two. Their shared helpers are in marking/hand.tests,
review/red_pen.tests, writing.tests and tutoring.tests.

The page uses Stet's look, icons, data table, dialog, toasts, combobox, shortcuts and file button. It
leaves out extra/undo, since Undo only takes back the last stroke, and extra/sortable, since a tutor's
stroke order is the order in which they drew. The screens are links and not widgets/tabs, so that each
has an address. A word's characters are picked with a plain combobox and not its MultiSelect, since a
word may have the same one twice.
