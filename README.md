# The Doodle Talks Back

Draw a face and a wiggly line. The face says the line aloud with moving lips, and then answers back with the same syllables, as a question or a complaint. The page makes every sample of the voice itself, and needs no server.

    stet run --watch                # serves the page, and prints its address
    stet prove --thorough
    stet test --thorough --scripts
    stet build && SITE=site/tmp/site slow/long-show.py    # four minutes, and not in the gate

It's written in Stet, whose pages are experimental. It has been tried only in Chromium.

## How to play

1. **Draw a face,** or take a ready-made one. The page highlights what it takes for the mouth, the eyes and the brows. If it's wrong, press Mouth, Eye, Brow or Other, and tap the stroke. Eraser takes a whole stroke, and Snip cuts a small gap in one.
2. **Draw what it says,** as one line in the bubble. A higher line is a higher note. Each loop moves on to the next vowel: ah, oh, ee, oo, eh. Each sharp corner adds a consonant: peaks give p, t or k, valleys m, b or d, and sideways corners sh, s or z, from blunt to sharp.
3. **Let go, and it talks back.** Contrary complains about a line that ends going up, and questions any other. You can also choose the tone, and one of four voices.
4. **Put on a play.** Add a friend brings a second face, with its own strokes, corrections and voice. The chosen face is the big one, and a tap on the other chooses that. Add up to six lines, put them in order, and give each to either face. Play it all has each line said by its face, and answered by the other.

The whole play is saved in the browser. Copy link puts it in an address, to send to a friend.

## The rules of a play

- **Faces.** There are one or two. A new friend is ready-made, differs from the first face in look and voice, and is chosen. The drawing tools, the voices, Another face and Blank page act on the chosen face. Remove friend gives the friend's lines to the first face.
- **Lines.** There are one to six, each with its own choice of tone, and each is read as if it stood alone. A new one is ready-made, goes just after the chosen one, has Contrary, belongs to the face that doesn't say the line before, and is chosen. After a removal the next is chosen, or else the last.
- **One line at a time.** Drawing in the bubble, Another line and the tones change only the chosen line. These, the voices and Say it play only that line and its reply.
- **The show.** Play it all leaves 0.5 to 1.5 seconds of silence after each reply. The bubbles follow the line that's being performed, and then return to the chosen one. Only the face that answers pulls the reply's expression, and a lone face answers itself. If either face has no mouth, nothing plays, and the page says which.
- **Stopping.** Whatever stops one line stops the whole show. So does choosing a face or a line, or any change to the lines or to who's in the play.
- **Who's talking.** With two faces, each bubble has a small picture of the face that says its words. It's beside the words, and covers neither them nor the line.
- **In view.** A performance shows the whole of each face's paper and the words being heard, uncovered, without the child scrolling, in any window of at least 568 by 320, or 320 by 568. In a low window the paper is smaller, and in one that's narrow too, the words are beside it.
- **Keeping it.** Each change is one step of Undo. Choosing a face or a line isn't a change, and a reload chooses the first of each. Older saves and links open as one face with one line.
- **Zigzags.** Where a syllable before the last ends 60 or more higher or lower than it began, its reply goes the other way, by at least half as much.

What's proved of these:

- Proved: a play has one or two faces and one to six lines, and every line has a face to say it. A save or a link is checked for that as it's read.
- Proved: adding, moving or removing a line, or giving it to a face, changes no other line and neither face. Adding a friend changes nothing else, and removing one only gives its lines to the first face. A new friend's voice differs from the first's.
- Proved: if a syllable before the last rises or falls by 17% of the voice's range or more, its reply goes the other way, by at least half as much. It's only tested that a slope of 60 moves the note that far, and that the reply is heard and pictured that way.
- Only tested: a friend's look, which face and line are chosen, Undo, the order and the silences of a show, the bubbles' pictures, the expressions, and what stops a show.
- Only tested: what's in view, in some 70 sizes of window.

## The rules of a snip

- **The gap.** A tap picks a stroke as the eraser would. The gap takes 20 on each side, along the stroke, of the place that's nearest to where the pen came down, or by keyboard of its halfway point. The paper is 600 wide, and within 3 will do.
- **What's left** keeps its color and its place among the strokes. Each side of the gap is a stroke of its own, and goes too if it's shorter than 10.
- **Corrections stick.** Both pieces keep Eye, Brow or Other. There's only one mouth, so the longer piece keeps Mouth, and the other has no correction.
- **The guess is made afresh,** from the pieces, as if they'd been drawn that way. So a ring that's cut open can lose its tint.
- **A full paper.** A face can't have more than 200 strokes, so at 200, a snip that would leave two pieces does nothing, and the page says that the paper is full. One that shortens or removes a stroke still works. The limit of 100,000 points doesn't stop a snip, which adds two at most.
- **In hand.** Each snip is one step of Undo. Snip is picked up, kept and put down as the eraser is. With either of them or a label, one press of Enter or Space acts once, however long it's held.

## A head in pieces

A head that has been snipped up to three times, or is drawn as two halves whose ends meet, is still the head. Every other stroke is taken for the same part as with a whole head, and is filled in the same way. Corrections still beat the guess. The head itself may lose its tint.

Nothing records a snip, so the page goes by the ink that's left. That sets the rule's limits:

- **Snips.** It joins up to four strokes that follow each other in one crayon, with gaps that add up to 145 or less. A fourth snip, or rubbing out a piece, may spoil the guess.
- **Halves** can be in any order, direction and crayon. Their ends have to be within 145 of each other, the gaps under a quarter of their length, and each has to hold over an eighth of the inside. Two that are over half again as wide as they're high, run from side to side and have two strokes above them are taken for lips.
- **Close calls.** Snipping off the head's furthest point, such as a corner or the tips of an open head, makes it count as smaller. That can tip a stroke that was only just an eye, a brow or the mouth.
- **Strays.** If the head overshoots its start, that tail can be taken for a brow once it's cut off. A stroke that bridges a gap, or runs on from an open end, can be taken for part of the head. On a face with no head, two such strokes can pass for one.
- **Labels.** The pieces aren't a head if the longest is labeled Mouth, Eye or Brow. A ring that wasn't taken for the head when it was whole isn't in pieces either.

The rule is only tested, on the ready-made faces and eleven made-up ones, with generated snips and halves.

## The rules that it keeps

The proofs cover the code that works out the timing, the mouth shapes, the labels, the changes to a play, and the text of a save or a link. Except where a rule says so, they don't cover the page around that code. So it's only tested that each button or tap asks for the right change, and that the page shows and plays the result. The proofs don't rule out a panic, except in reading a link's text.

**Every syllable heard has exactly one mouth shape, shown at the same time.** The sound and the lips are made from one timetable, the score.

- Proved: no two syllables overlap. Each has its own time in the soundtrack, and the rest is silent.
- Proved: for all of a syllable's time, the mouth's shape is its vowel's. In a silence there's no shape. No two vowels share one.
- Proved: whenever there's sound, the lips are told to be at least a fifth open. They're told to be wide open from 120 ms into a syllable until 50 ms before its end.
- Proved, on Stet's experimental model of pages: only a performance makes a sound, and it hands the speaker a whole soundtrack.
- Only tested: that this soundtrack has the line, the tone and the voice that are shown, and that each vowel can be heard and sounds like itself.
- Only tested: that the five shapes look different and suit their vowels, that the lips keep time with the speaker, and that an interruption stops both.
- The lips change once a frame. They can lag or miss a syllable on a slow device, on a full paper whose strokes all go round and round the face, or on a bigger face from an older save or link.

**A talking mouth shows its inside, and no skin, however its stroke was drawn.** A plain line is doubled into two lips, and a ring is cut at its corners. A stroke that turns back on itself, or zigzags steeply, opens between its top and bottom edges, and one that's still too steep is flattened while it's open. At rest, every mouth is as it was drawn.

- Only tested, on generated scribbles. A small mouth's "ee" shows just its teeth.

**Only one face speaks at a time. Each syllable is heard in that face's voice, and is shown on its mouth alone.**

- Proved: a line's syllables are recorded in its face's voice, and its reply's in the other's. For all of a syllable's time, that face's mouth is given its shape, and the other's is given none.
- Only tested: that each face is drawn with the mouth that it's given, and that one line's sound is over before the next begins.

**Changing one face never changes the other, and a sleeping tab's edit never lands on a different line or face.** Each face and line has an id, by which a change names it.

- Proved: a change of strokes, corrections or voice touches only the face that it names, and a change of speech or tone only the line that it names. If that has gone, nothing changes.
- Only tested: that the page names the one that it showed as chosen, and that a new face or line, or a play from a link, doesn't take an old id. New ids are random, so that's very likely but not certain.

**Once the pen is up, nothing more is drawn, and what's heard is the line that's shown.** A stroke also ends when its tab is hidden, or when the mouse turns out to have no button held. What was inked until then is kept, just as if the pen had lifted there, except that a hidden tab plays nothing. A touch that the browser itself cancels first, as it may for a call, leaves no mark.

- Proved, on Stet's experimental model of pages: a performance makes a sound only if it began in a tab that was showing.
- Only tested: all the rest.

**The reply keeps the number and order of the syllables.**

- Proved: the reply comes after the line, and has the same consonants and vowels in the same order. Any line has at least one syllable.
- Proved: a question's last note is above all its earlier syllables, and a complaint's is below them. That the voice sings those notes is only tested.
- Proved: a contrary reply's last syllable never has exactly the tune of the line's last syllable.

**Contrary complains about a line that ends going up, and questions any other.** Distances are in the bubble's own units, in which it's 800 wide and 330 high.

1. Follow the line backward from where the pen lifted, for at most 100 along the line, to the first place that's 12 or more higher or lower than the end.
2. If that place is lower than the end, the line ends going up, and gets a complaint.
3. If it's higher, or there's no such place, the line gets a question.

Within 3 of either number, either answer will do. It makes no difference whether the line runs left or right, or how it's split into syllables. The reply's sound, its picture, its mark and the face's expression all follow that one tone. Choosing Question or Complaint overrules the line.

- Proved: Contrary follows those three steps, apart from rounding and one exception. If that reply would end on exactly the line's own tune, it gives the other.
- Proved: a slip of under 12 is never a climb. A last move that rises 12 or more, at 1 in 8 or steeper, always is.
- Only tested: that the reply is given the tone that Contrary picks, or the one that the child chose.
- Only tested: that rounding stays within the 3 that's allowed, and that the exception doesn't change the tone of a line that fits the bubble and one breath.

**The guess about the mouth can be corrected, and the correction sticks.**

- Proved: a correction always beats the guess. A stroke with no correction is what it's guessed to be, except that a guessed mouth gives way to a chosen one.
- Proved: at most one stroke is the mouth, and only that one moves as lips. It's never one that's labeled Eye, Brow or Other.
- Proved: the chosen stroke stays the mouth when others are added, erased, snipped or labeled as other parts. Labeling changes no stroke's line or crayon, and no other label but a former mouth's.
- Proved: if a snip leaves anything of a chosen mouth, one of its pieces is the chosen mouth. Both pieces keep any other correction.
- Only tested: that a tap picks the right stroke, and that it's the longer piece that stays the mouth.
- Only tested: that a correction outlasts a reload, a killed browser, a new line, tone or voice, the undoing of later changes, and a change in a tab that hadn't heard of it.
- Checked at run time: a saved face is refused if it has two chosen mouths or too many strokes.

**A snip takes ink only from the stroke that was picked, and never adds any. One Undo brings back the face exactly.**

- Proved: every other stroke keeps its line, crayon, correction and order, and at most two pieces take the picked one's place, in its crayon. At 200 strokes, a snip that would leave two changes nothing.
- Proved: each piece is at least 10 long, and follows the stroke's own points from one of its ends. Its one new point is on the stroke, apart from rounding by up to half a unit across and down. That rounding can add up, if one long straight stretch is snipped many times.
- Only tested: which stroke is picked, that a gap is cut at all, where it is and how wide, that no more than that goes, and Undo.
- Only tested: that one press of a key, however long, snips or erases one stroke at most, and that one Undo brings it back.
- The proofs are about lines, and not about the color that's filled in. That follows the shapes and the guess, so a snip can add or remove a tint, or change how another stroke is filled.

**Another face, Blank page, Remove friend and a link never replace or remove a child's own face without a yes.** A face is the child's own if it has a stroke and isn't exactly a ready-made one. So one added stroke, erased stroke, snip or correction is enough.

- Proved, on Stet's experimental model of pages: if one of those four finds a face that's the child's own, it goes on only after a yes. A link also needs a yes if it finds a friend or a second line.
- Only tested: telling which faces are the child's own, that each of the four looks at the face that's saved, even if another tab drew it, and that no other button replaces a face.
- Only tested: that Keep mine and Escape change nothing, that Replace it is one step of Undo, and that Replace it, Remove it or Open it does nothing if a face is no longer the one that was asked about.

**A play that's saved or sent comes back the same, and older saves and links still open.** Contrary is kept as Contrary, and not as the tone that it picked. A save or a link that has no tone opens with Contrary.

- Proved: the text of a link, and the text that's saved, read back as the same faces, corrections, voices, lines, speakers and choices of tone.
- Only tested: that the page saves and sends the play that it shows, that other tabs follow it, and that a link or a save from an earlier version still opens.

Whether the guess is a good one, how height, loops and corners become syllables, and the voice are only tested. The guess was tried on made-up faces and not on children's drawings. The voice's pitch, resonances and loudness were measured, but nobody has listened to it.

## What the brief left open

- A correction ends only when its stroke is erased, snipped away altogether or labeled again, another mouth is chosen, the face is replaced, or the correction itself is undone.
- A face with no mouth makes no sound. A browser with no sound gets a mime, and a notice.
- A new line replaces the last one, and a tap in the bubble has the last one said again.
- Contrary judges the line as it's inked. That leaves out a move of less than 4, and ends where the breath runs out, even if the hand goes on.
- A link can hold a line that goes below the bubble or past one breath. If the rule's tone would echo what's heard of it, Contrary takes the other.
- A long smooth stretch is several syllables, and so is a quick wave, so that the note stays within about a semitone of the line.
- A loop and a short stretch after it are one syllable, unless the loop is more than 1,200 round. That syllable glides through the heights of its start, middle and end, so the loop's top needn't be heard. The one tight end of a loop isn't a corner.
- A line can be about six bubbles long. A stroke can have 2,000 points.
- A paper is full at 200 strokes of its own, or at 100,000 points on both faces together, and then takes no new stroke until enough is rubbed out. A stroke that's begun below 100,000 is kept whole. Another face and Add a friend still work. It's proved that a paper counts as full just at those limits. That the page then refuses a stroke is only tested.
- A bigger face from an older save or link, of up to 200 strokes of 2,000 points, still opens whole, and can be corrected, erased, snipped, performed and sent. The browser has room to save somewhat over half of the very biggest, and the page says so if a save fails.
- A performance stops if any line, voice or choice of tone changes, a mouth goes or its tab is hidden. Choosing the voice or the tone that's already chosen plays it again, and isn't a step for Undo.
- The face holds still to be tapped: picking up a label, the eraser or Snip stops a performance, and starting a performance puts them down.
- It holds still to be drawn on too: putting the pen down on its paper stops a performance, and none starts until the pen lifts.
- One play is kept. A link asks unless there's just one face and one line, and both are ready-made. Another line, and drawing a new line, don't ask. Undo goes back 100 steps, until a reload or a change in another tab.
- A tab that slept through another's change catches up before it changes anything. Its edit follows a line that was moved, and does nothing, and plays nothing, if its line or face has gone. A face is still the same one after Another face or Blank page, but not after a link. If the face has changed, a label, the eraser or Snip does nothing that time. Of two saves within a few milliseconds, in different tabs, one can still be lost.
- A press on the face that isn't chosen stops the show and chooses it, but doesn't draw. If the chosen face or line changes while the pen is down, that stroke is dropped.
- The chosen line stays chosen when Undo or another tab moves it. During a show, the tone buttons still show and change the chosen line's tone.
- The words being heard are shown by the faces, six at a time, in place of the advice. A performance scrolls the page just far enough to show them and the faces, unless the pen is down in the bubble. It does that only as it starts, so not if the phone is then turned, and it doesn't scroll back.
- The silence after a reply is about 0.85 seconds. The next line is recorded in it, which took up to 0.4 seconds here, so before the very longest line, a device that's over three times slower would leave more than 1.5. If the first line has no sound, the whole show is mimed.
- Drawing takes a pointer. All else also works by keyboard.

## Limits that the owner has left as they are

- **A snip at 200 strokes** does nothing if it would leave two pieces, and the page says that the paper is full. One that shortens or removes a stroke still works.
- **A link after a killed browser.** If a link is the first thing opened, the child's recovered work can take its place, with no question or notice. The link is cleared from the address, and has to be opened again.
- **A rollback.** A version from before plays can't read one, and shows the ready-made doodle with no notice. If nothing is changed there, the play comes back with this version. After one change there, this version shows only that doodle too. A tab that's still open from before keeps showing its own doodle, and its changes don't replace the play.
- **A double tap on the small face.** The first tap chooses it, which puts its paper under the finger. So the second draws a dot on it, or with the eraser or Snip in hand, can rub out or snip a stroke. Undo takes that back.
- **High contrast.** With dark forced colors, the crayons that aren't in hand are identical empty circles. The paper is black, and black ink can hardly be seen on it.

## The code

It's all in site/src, and tests are beside the files that they test.

| Job | Files |
|-|-|
| From a line to syllables | geometry, bends, speech, syllable |
| The reply, its timing and who says it | reply, score, scene |
| The voice | phonetics, synth, soundtrack, speaker |
| The face and how it moves | stroke, outline, guess, face, picking, snip, lips, rig |
| Whole plays | play, doodle (as older versions saved it), link, samples, shapes |
| The page's state | studio, performance |
| Input and views | app, pen, paper, easel, cast, toolbox, puppet, portrait, subtitle, bubble, answer, words, controls, script, replacing, sharing |

Page tests of timing use a fake speaker. lip_sync.tests compares what that's given with the mouth that's drawn, and test/real-audio.py checks the built page against Chromium's own audio, measuring each vowel from the samples. test/killed-browser.py kills Chromium after each kind of change. test/still-face.py watches each frame after the pen comes down on a talking face. test/lifted-pen.py lets go of the mouse where the page can't hear it. test/full-paper.py draws, saves and snips the biggest face that the paper takes. show.tests watches whole plays, and slow/long-show.py times six whole breaths on Chromium's audio. corrections.tests compares the page with a plain model, over generated steps, and snip.tests compares snips with a slow walk along the line.

Of Stet's parts, the page uses the look, icons, dialog, toasts, shortcuts and extra/undo. It leaves out tooltips, since buttons lose their words only on narrow or upright screens, which seldom have hover. It leaves out tabs, since the faces and their speech have to be seen together, and in a show the bubbles aren't the chosen line's panel. It leaves out extra/sortable, since a tap on a line has to choose it, and six lines are easily moved by Earlier and Later.
