# Kanji Stroke by Stroke

A handwriting drill for someone who has to write legible corrections on Japanese proofs. The page
gives a meaning and a reading, and you write the character with a finger, a pen or a mouse. It comes
back marked in red, with its strokes, order, direction and shape each judged separately.

- **Practice.** Write, and press Check. A new character is shown for you to copy or trace, and comes
  back later to be written from memory. A mistake in a part, such as the tree in 休, brings up other
  characters that have it. If your 土 would be read as 士, the page says so. Switch from All to Starred
  to practice the ones that you need now.
- **Words.** Write a whole word or a proof mark on one pad, across or down, with no boxes. Each
  character is corrected, and so are their order, their spacing and their sizes.
- **Characters** has all 62, by part, and goes through each one stroke by stroke. The last seven are
  the katakana of the proof marks. Star a character on its own page.
- **Progress** shows how each heading, part, character and word has gone.
- **Tutor.** Draw a character to add it. The page suggests the parts that it recognizes. Pick two to
  four characters to add a word. Download them all as a file, and open that in a learner's browser.

There's no server, and everything is kept in the browser. It's written in Stet, whose pages are
experimental, and it has only been tried in Chromium.

    stet run --watch    # serves it at http://127.0.0.1:8080, with Node 22.15 or later
    stet prove          # proves the claims
    stet test           # runs the tests, some of them in Chromium
    stet release        # writes the site to site/dist

Serve the site at the top of its domain, with index.html as the answer to any unknown path.

## Limits

- **Writing under 50 pixels isn't marked.** That's the longer side of all her ink, along the middle of
  its strokes, as the pad shows it when she presses Check. The page asks her to write it larger. It
  isn't a try, so her ink stays, and a covered model stays covered. In a word, that goes for each
  character, except that one with too few strokes is marked if another reaches 50 pixels. The tutor's
  pad has no such limit.
- **Shape is lenient.** These are clean copies: many parts at half their width or half their height,
  the 口 of 中 at three fifths, 三 with nearly equal bars, 孑 for 子, and 已 for a tutor's 己. So are 岩
  without the left side of its 山, 十 at half its width, 川 in a mirror, 村 with its hook turned to the
  right, and キ with its upper bar the longer.
- **A character of very few strokes can get the wrong correction.** A tutor's 二 with the wrong bar longer
  is told of a missing stroke and an extra one. A tutor's 一 that rises by 10° is called too narrow. Of
  two strokes, one that's too long may be taken for the other being short, or the other way round.
- **A stroke that she goes over again isn't judged for order.** One copy is extra, and which one is a
  guess. So that stroke is left out, even if it was really out of turn, and if that leaves just one, Order
  is neither right nor wrong. To go over a stroke, the shorter copy has to run along about half the longer.
- **A touch that moves at all is ink.** One that moves by a pixel leaves a dot, which is an extra stroke
  unless she undoes it.
- **Some pictures uncover nothing.** The logo is 正, and the corrections picture any character that hers
  would be read as. Both are always shown, and those characters still count as from memory. The other
  screens picture every character too, and only uncover the one that's being asked for. So a character
  that she has just seen in a word can count as from memory in its next turn, and so can a word.
- **Some characters may never come up.** If she only skips, Practice goes round the first 26. With
  Starred, a mistake that she keeps making keeps its relatives ahead of her stars.
- **A mistake in a word costs a character its introduction.** Practice then asks for it covered, and never
  as new.
- **In a word, a missing stroke can be blamed on the next character,** even when she traces the model: see
  "When the cut misleads".
- **A word needn't be in a line.** Only its gaps along the line of writing are measured.
- **A word can't have a small kana.** A tutor's ッ is saved at full size, so written properly it's too small.
- **A tutor should correct a character with Change.** One that's deleted and drawn again is new, so a
  learner who has the old one under that meaning and reading keeps it. Her browser leaves out the new one
  as "already here", with any new word that uses it, and names neither.
- **Redrawing a stroke takes it out of its parts,** with no warning. The tutor has to pick it again.
- **Small screens.** On a touch phone of 360 by 740 pixels, the bottom bar covers a third of Practice's
  buttons. At 320 across, Practice and Words scroll sideways. A phone on its side can't show the whole pad.
- **If the saved characters are damaged, nothing says so.** Tutor says "None yet."
- **Check is slow with thousands of added characters.** With 2,000, a faulty drawing takes seconds.
- **A browser keeps about 5 MB for the page.** An added character that she has written or skipped is
  kept twice, so there's room for some 3,500 like the built-in ones. An added word that she has
  written or skipped keeps a copy of its characters' strokes, so it takes about as much room as one or
  two of those. Past that, the page says that it can't save.

## The rules that it keeps

These are proved for every drawing and every model, except where it says otherwise. The proofs take
for granted that Stet's libraries work as they say, and that memory doesn't run out. Three things are
only tested, in every rule below:

- **Whether the marker sees what a teacher would.** The proofs say what becomes of a mistake once it's
  found, and not that the right one is found. A stroke that she did write can be called missing and extra.
- **The page around the rules.** That's handing them her ink, applying them after each step, saving, and
  the words and pictures that she's shown.
- **Whether a try is from memory.** The proofs take the page's word for that. It doesn't count once
  the model has been shown in that turn.

### Marking

- **Marking always ends, and never panics.** That covers the mark, the list of corrections and the
  parts that are blamed. How long it takes isn't proved.
- **Each drawn stroke is paired with at most one model stroke,** and each model stroke with at most
  one drawn stroke. Once the drawing has been laid over the model, no other pairing fits better by the
  marker's own score. How it's laid, and that score, are only tested. A corner in two strokes is paired as
  one, and then taken out of its pair. Finding such a corner is only tested.
- **Extra and missing strokes are always named.** The corrections list a stroke as extra or missing
  exactly when it's in no pair, and only once.
- **Each mistake that's found is one correction.** None is dropped, repeated or made up.
- **A correct shape drawn out of order is marked only for order.** If a drawing has no corrections, the
  same strokes in any other order have none but for order. There's such a correction exactly when two
  paired strokes were swapped, leaving out any that an extra stroke goes over, here and in the next
  rule. With no extra stroke none is left out, and finding the rest is only tested. In any drawing, the
  order changes neither which ink is paired with which stroke, nor any heading but Order.
- **A correction of order says where the stroke belongs.** It sends the stroke next to one that it was
  really swapped with, and it wasn't swapped with any that's numbered between the two. Of any two strokes
  that were swapped, at least one is corrected, and none twice. If just one stroke is out of turn, there's
  one such correction, and doing as it says gives the model's order. With more, the corrections aren't
  always the fewest that would do, and several strokes may be sent to the same place.
- **Overall size and position never affect the mark.** Two drawings that differ only by an
  enlargement and a move get identical marks, and have the same parts blamed. That's proved of the
  strokes that the pad hands on. The screen's pixels come before that, and can tip a close call in small
  writing: see "Pixels and resting fingers" below.
- **A wide gap is never a clean copy, once it's been measured.** If the marker measures a part to be
  over a fifth too far away, or a gap of over a sixth between paired strokes that should meet, then
  there's a correction under Strokes or Shape.
- **A mistake is blamed on its own part, and no other.** A part is blamed if one of its strokes is
  missing, out of turn, backward, misshapen or in a part that's too small. A part that's the whole
  character is blamed for any mistake but parts standing apart. Nothing else blames a part but an extra
  stroke. Which parts *that* blames is only tested, and so are the counts under "Parts to watch".
- **A part that's found to be too small is corrected,** and is blamed.
- **Parts that stand too far apart bring nothing up.** If that's a drawing's only kind of correction,
  no part is blamed.

### Her record

- **Strokes, order, direction and shape are tracked separately.** A heading is wrong exactly when
  there's a mistake of its own kind. Otherwise it's right, unless too few strokes are left to judge
  it. A try adds just that to each of the character's four tallies, and changes no other character's.
  A skip changes no tally or streak. Adding up several characters' tallies is only tested.
- **It takes three clean copies from memory in a row to learn a character.** Nothing else lengthens its
  streak, and any mistake ends it.
- **Writing that's too small to mark is never recorded.** On any screen, a try is only recorded once its
  ink has been found to reach the limit, across or down. In a word, a character with too few strokes is
  let off exactly when another reaches it. That the limit comes to 50 pixels, and that
  larger writing is marked, are only tested.
- **A mistake in a part brings up another character with that part,** if there is one. That character
  joins a queue, and nothing unrelated does. A try or a skip in Practice takes only its own character
  out. What's waiting is asked for first, though never the character that was just written.
- **Her record of an added character goes when its strokes change,** even if it was deleted in between.
  No other change to the character loses that record. The queue and the counts of mistakes by part stay.
  That saving a character or opening a file alters no stroke by itself is only tested.

### Stars and the switch

- **With All, stars make no difference.** The next character is just the one that it would be with none.
- **With Starred, the next character is starred, or was brought up by a mistake.** It isn't the one that
  was just written, if any other is starred. What's waiting comes first, starred or not, so a mistake
  that she keeps making can keep a starred character from ever coming up. That the starred ones come in
  All's order is only tested.
- **Starred is in use exactly when it's chosen and at least two characters are starred,** not counting
  deleted ones. Choosing it with fewer does nothing. Taking off a star that leaves fewer puts the switch
  back to All, and adding one never moves it to Starred. Starring one character changes no other's star,
  and the switch changes none. That the switch stays at All after a Delete is undone is only tested.
- **Starring and switching never change a mark, a tally or a streak.** What's proved is that neither calls
  the code that writes her progress. That they leave the character that's being asked for, and her ink,
  is only tested. Switching leaves a covered model covered, but going to a character's page to star it
  uncovers the model, as any other screen does.

### Whole words

- **In a marked word, every stroke belongs to exactly one character,** which gets just the mark that its
  strokes would get alone. There's a clear gap between each character's ink and the next's. A stroke may
  go to a character that she didn't mean it for: see "When the cut misleads" below. That the cut is the
  one in "Dividing her ink", and is found whenever there are gaps enough, is only tested.
- **Marking a word always ends, and never panics.**
- **A correct word drawn out of order is marked only for order.** It's never refused for that, and no
  stroke goes to another character. The word's own correction of order is there, once, exactly when a
  stroke came before one of an earlier character.
- **A word's overall size and position never affect the mark,** so long as it's large enough to mark.
- **A word's own corrections of spacing and size are just those in "Words" below,** for the sizes and
  gaps that the marker measures.
- **Writing a word never makes a character learned,** or lengthens its streak. Each time that a
  character is in the word is one try of it. A mistake in it ends its streak, makes it due in three
  turns, and leaves a relative waiting for each blamed part that has one. Otherwise its streak and when
  it's due stay as they were. Nothing else joins or leaves the queue.
- **The word's own corrections count against no part.** If no character's mark blames a part, the counts
  of mistakes by part stay as they were.
- **A word's streak grows only by a clean copy from memory,** and any correction ends it. The word's own
  tallies are only tested.
- **Her record of an added word goes when its characters or their strokes change,** and no other word's
  goes with it. That a character that's in a word can't be deleted is only tested.

### What's only tested

Everything else is tested and not proved: finding a wrong direction, the limits on shape, the schedule,
the tutor's tools, and covering the picture of a relative that's coming up. The tests check that every
built-in character passes in shaky handwriting, that none passes for another, and that whichever stroke
is left out or reversed is the one that's named. They also open a gap at every junction, move every part
away, shrink parts, double and halve every straight stroke, break every corner, and write every stroke
twice, and check what's said. Gaps and small parts are tried at generated sizes too, and in generated
characters of two parts, where none may be a clean copy. The handwriting is simulated, so the limits in
marking/ haven't been tried on real hands.

## Pixels and resting fingers

A finger that rests still wanders, and that mustn't count as ink. So the pad leaves out each point
that's within **six pixels** of the last one that it kept. It's proved that the stroke keeps its two
ends, that no point is made up, and that every step but the last is longer than that limit, however
long the finger rests. A point that's left out is within the limit of one that's kept, or within twice
the limit of the stroke's end. Turning pixels into the pad's units is only tested.

The tests write through whole pixels, from 60 pixels across to a phone's whole pad, with a finger that
rests at both ends of each stroke. It wanders by a pixel, or by two in larger writing. Every model
passes, and mistakes get the same corrections. A pixel is a larger share of small writing, so a stroke
that's nearly wrong can still fall on either side of a limit: at 60 pixels, about 3 shaky drawings in
1,000 get a correction. Those sizes are of the model's whole square, whose ink is about 50 pixels across
at 60. Smaller writing does worse, which is why it isn't marked.

## Gaps, and long and short strokes

These are all corrected under Shape, in a tutor's characters too. One stroke that's long and another
that's short, as in the 二 of "Limits", can be too much for the last two rules.

- **Strokes that should meet.** Where a stroke of the model begins or ends on another (to within 6%
  of the model's longer side), a gap of more than **a sixth** of the drawing's longer side gets one
  correction. It goes on whichever stroke has strayed further, in place of its other faults of shape.
- **Parts too far apart.** A named part that's beside, above or below the rest gets one correction if
  its gap exceeds the model's by more than **a fifth** of the closed-up character's longer side. From
  a tenth, it gets one if that gap is what keeps two strokes from meeting. Red arrows show the gap,
  and the strokes are judged with it closed. A part that cuts through the rest, as in 本, isn't beside
  it, and a gap that's better explained by a short stroke is put down to that stroke.
- **A stroke that runs on.** A straight or gently curved stroke that lies along its model is that
  stroke, up to **2.6 times** the model's length, which is twice with room for an unsteady hand. It's
  told that it's too long, or what it shouldn't stick out past. In a character of two or three
  strokes, running on at both ends may be put as a fault of proportion, such as that 十 is too wide.
- **A stroke that stops short.** In the same way, one that lies along its model is that stroke, down
  to **half** its length. A long one is corrected under Shape, and a dot at half its length may pass. If
  the rest are right, it's the only stroke that's corrected, and only its parts are blamed. In a character
  of two or three strokes, it may be put as a fault of proportion. In a shaky hand, about 1 such drawing
  in 1,000 is still misjudged, mostly in those characters. So is a bar that's about halved, in a tutor's
  character that has a shorter bar close beside it: the two can be taken for each other, out of order.

## A corner in two strokes

Two strokes whose ends meet, to within a sixth of the drawing, may together make a turning stroke of
the model, in either order and direction. That stroke is then missing, she's told that it turns without
lifting the pen, and both pieces are extra. The rest is judged with the pieces joined, so Shape is only
wrong for a fault that's really there, such as a gap. A separate hook on a hooked stroke is just extra,
and a small one on a turning stroke may be.

## Parts that are too small

A named part that's written at under **seven tenths** of the scale of the rest of the character gets
one correction under Shape, in a tutor's characters too. It counts against that part, and any that
it's in or that's in it. Its strokes are shown in red, and are judged as if it were full size, so it's
only told that it's apart as well if it would still be.

Each stroke's size is compared with its model's, and a part's scale is the median of its strokes'.
Size is relative, so of two parts, one that's half again too large makes the other too small. The
rule doesn't cover these, which are left to the limits on each stroke, and may pass:

- **A part with just one other stroke,** unless it has shrunk away from that stroke, as the 日 of 白
  can. So it never covers the 口 that the stem of 中 cuts through, or the 木 of 本, 未 and 末.
- **Several small parts that make up most of the character,** unless they've left a gap. Without one,
  it may be the remaining part that's too large.
- **A part of one stroke,** or one that has a stroke of about full size (85% or more), as when it's
  only too narrow or too flat.
- **Strokes that aren't a named part,** such as the legs of 見.

## Stars

Any character, built in or added, can be starred on its own page, and Characters shows which are. Stars
are hers, so they aren't in the tutor's file. They outlast Start over, any change to the character, and
Delete and Undo, but a deleted character's star doesn't count while it's gone. The stars and Practice's
switch are remembered, and are the same in every tab.

- **Starred needs two stars.** If they fall below two, by a Delete too, the switch goes back to All, and
  stays there until she chooses Starred again.
- **With Starred, new characters and reviews are the starred ones,** in the order that All would have
  them. Practice goes on with them after they're learned.
- **A mistake in a part still brings up its relatives, starred or not.** Stars only narrow the new
  characters and the reviews. So whatever is waiting is asked for first, even if it was waiting before
  she switched. One that has no star isn't reviewed until she's back at All.
- **A change applies from the next character.** The one that's being asked for stays, and so does her
  ink. A reload or a new tab chooses afresh, as it always has, and so goes by the switch at once.
- **Starring and switching never change a mark, a tally or a streak.** With All, stars make no difference
  to what's asked for. They never make any to "Write it" or to Words.

## Words

A word has two to four characters, and the pad takes its strokes and ten more. Everything is measured
along the middle of the strokes.

**Dividing her ink.** A clear gap is a stretch of the line of writing that no stroke enters, with ink on
both sides. The ink is cut at clear gaps, into one piece for each character. The cut that's taken has
the fewest strokes too many or too few, summed over its pieces. On a tie it has the greatest total width
of gaps, and then it's the earliest. With too few clear gaps she's asked for them, and otherwise a piece
that's under 50 pixels is too small to mark, unless it has too few strokes and another piece reaches 50.
Neither refusal is a try. She's told just below the pad, clear of her
ink, as she is in Practice.

**When the cut misleads.** It counts strokes, and never looks at their shapes.

- **Characters that overlap, when one has a gap of its own.** If 川 runs into 口, the cut falls inside
  川. She's told of missing and extra strokes, and not asked for a gap, and it counts against both. The
  same goes for 三 written down the page, for a character that's left out, and for a word that's written
  the other way from the switch.
- **A stroke too few in one character, and one too many in the next.** If a gap inside either makes the
  counts come out right, a stroke is handed to the wrong character.
- **A missing stroke, beside a character that has a gap of its own.** If the 口 of 川口 lacks a stroke, and
  is nearer to 川 than the strokes of 川 are to each other, it's given the last of those. The page's own
  models are spaced like that, so it can happen when she traces 川口, 三日, トル or トルツメ.
- **A stray mark.** It goes to a neighbor, as an extra stroke. If two characters overlap, it may be
  taken for a whole character. She's then told of missing and extra strokes, and it counts against both.

**Marking.** Each piece is marked as if it had been written alone, so "your 4th stroke" counts within
its character. The word also gets corrections of its own, and any correction ends its streak.

- Under Order, once, if any stroke came before a stroke of an earlier character.
- Under Shape, for neighbors whose gap is under **a twentieth** of the larger one's longer side, or over
  **that whole side**.
- Under Shape, for a character at under **seven tenths** of the largest scale. Its scale is its longer
  side over its model's.

The last two ignore characters that have missing or extra strokes.

**Her record.** Words are introduced, covered, scheduled and learned as characters are, with their own
records and their own count of turns. Each character in a word adds to its own tallies too.

- A mistake in a character ends its streak, makes it due in three turns, counts against its parts and
  leaves their relatives waiting in Practice.
- A clean one changes neither its streak nor when it's due. If Practice hasn't introduced it yet, it's
  still new there, and comes in its usual place with its model shown.
- A word takes no turn in Practice, and takes no character out of its queue. The word's own corrections
  count against no character or part.
- A heading is wrong for a word if it is for any character, or for the word itself.
- Opening the list of words, or going to another screen, uncovers the word that's being asked for. The
  page opens at Practice, so that only uncovers a word once she has been to Words.

**The tutor's words** come ahead of the supplied ones, and no two words may have the same meaning and
reading. They travel in the file under the rules for characters, and one that lacks a character is left
out and counted. A word starts over when its characters or their strokes change. A character can't be
deleted while a word uses it, and Undo can't bring back a word whose character has since been deleted.

## Choices where the brief was silent

- Readings are in Roman letters, and characters are drawn from their strokes, so no Japanese font is
  needed. The models were drawn for this page, and haven't been checked by a teacher.
- A small hook may be left off, and a sweep may be straight. What sticks out past what does count, and
  so does which bar is longer, if the model's is over a third longer. A character that's about half again
  too wide or too narrow is usually corrected too, but see "Limits".
- A stroke's name comes from its form and length, and a character of up to five strokes may have longer
  dots. The long last strokes of ト, メ and マ are called right sweeps.
- A stroke that's nothing like its model is called extra, and the model's is called missing. A tap
  that doesn't move leaves no ink, and one that moves at all leaves a dot, which counts as a stroke.
- An extra stroke that goes over another counts against that stroke's parts. Any other counts against
  the parts whose boxes its middle is in.
- A character is learned after three clean copies from memory in a row. A try doesn't count toward
  that once the model has been shown in that turn, in any tab, and any mistake starts the count again.
  However many models she's shown, each stays uncovered until she writes or skips, even over a reload.
  The other screens show the characters, so going to one uncovers the model, in every open tab. Reviews
  are spaced by how many characters have been asked for, and not by days.
- An added character starts over when its strokes change in any way, their order and direction too,
  and whatever changed them. Its streak and tallies go, and it's asked for as a new one. If a mistake
  had brought it up, it's still waiting. It keeps its record through any other change, and through
  Delete and Undo. The counts of mistakes by part stay.
- Her progress keeps a copy of the strokes that each such record is of. A record that was saved without
  one is taken to be of the strokes that its character has when the page first finds the two together.
- Each faulty part brings up two relatives, those already met first. Parts are the same if their
  names are, whatever their case, and in full-width letters too.
- A relative that's flagged "Coming up", and that isn't new to Practice, has its picture covered in
  every list beside the corrections, whichever mistake brought it up. It's then asked for covered, and
  counts as from memory. Pressing its tile practices it with the model shown, which doesn't count.
- A tutor's character has at most 30 strokes, and Practice's pad takes 40. Anyone can use the Tutor screen.
- A tutor's unsaved work outlasts a reload, is the same in every tab, and is only discarded after a
  question. A learner's half-written character isn't kept over a reload.
- Whatever is saved under "Add a character" or "Add a word" is new, even if it began as a change to one
  that has since been deleted. It takes over no star, record or place in a word. Undo brings back the
  deleted one, unless another now has its meaning and reading, and then it says so.
- A file that would change characters that are already here asks first, and a no takes in none of it.
  The question names those that she has written and that would start over.

## The code

It's in site/src. marking/ turns ink into a mark, starting from mark.stet. review/ turns a mark into
corrections, study/ keeps the record and chooses what's next, characters/ has the models, and tutor/
makes new ones. words/ has the words, cuts their ink and finds their own corrections, and
study/word_attempt.stet puts that together. None of those has a var or a view. state/ has the vars, and
screens/ and views/ draw.
marking/proofs/ shows why the solver's pairs are the cheapest.

The page uses Stet's look, icons, data table, dialog, toasts, combobox, shortcuts and file button. It
leaves out extra/undo, since Undo only takes back the last stroke, and extra/sortable, since a
tutor's stroke order is the order in which they drew. The screens are links and not widgets/tabs, so
that each has an address. A word's characters are picked with a plain combobox and not its MultiSelect,
since a word may have the same one twice.
