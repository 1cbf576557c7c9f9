# The Doodle Talks Back

This is a web page on which a child draws a face and a wiggly line. The face says the line aloud as nonsense, with moving lips, and then answers back with the same syllables, as a question or a complaint. With a second face and more lines, that becomes a small play. The page makes every sample of the voice itself, and needs no server of its own.

It's written in Stet, whose pages are experimental, and it has been tried only in Chromium. To run it, type this in the project's folder, and open the address that it prints:

    stet run --watch

The first visit has a ready-made face and line. Press **Say it!**, and the face speaks while these words light up, one at a time, in the two bubbles:

    ah bah kah ah oh moh koh ee oo .
    ah bah kah ah oh moh koh ee oo ?

Then draw a line of your own in the upper bubble, and let go to hear it.

## What is proved and what is only tested

These commands check the page:

    stet prove --thorough                                 # the proofs
    stet test --thorough --scripts                        # the tests, in about a quarter of an hour
    stet build && SITE=site/tmp/site slow/long-show.py    # one more test, of four minutes

A proof covers every input, and a test covers only those that it tries. The proofs are about the code that works out the timing, the mouth shapes, the labels, the changes to a play, and the text of a save or a link. Only those marked "on Stet's model" cover the page around that code, and they rely on Stet's experimental model of pages. So it's only tested that each button or tap asks for the right change, and that the page shows and plays the result. The proofs don't rule out a panic, except in reading a link's text.

Each promise in bold is a rule of the page. The other rules come [after these](#the-rules). Unless one is named here as proved, it's only tested, and the limits that are given there were mostly just seen by hand.

**Every syllable heard has exactly one mouth shape, shown at the same time.**

- Proved: no two syllables overlap. Each has its own time in the soundtrack, and the rest is silent.
- Proved: for all of a syllable's time, the mouth's shape is its vowel's. In a silence there's no shape. No two vowels share one.
- Proved: whenever there's sound, the lips are told to be at least a fifth open. They're told to be wide open from 120 ms into a syllable until 50 ms before its end.
- Proved, on Stet's model: only a performance makes a sound, and only if it began in a tab that was showing. It hands the speaker a whole soundtrack.
- Only tested: that this soundtrack has the line, the tone and the voice that are shown, and that each vowel can be heard and sounds like itself. The voice's pitch, resonances and loudness were measured, but nobody has listened to it.
- Only tested: that the five shapes look different and suit their vowels, that the lips keep time with the speaker, and that an interruption stops both.

**Only one face speaks at a time, in its own voice and with its own mouth.**

- Proved: a line's syllables are recorded in its face's voice, and its reply's in the other's. For all of a syllable's time, that face's mouth is given its shape, and the other's is given none.
- Only tested: that each face is drawn with the mouth that it's given, and that one line's sound is over before the next begins.

**The reply keeps the number and order of the syllables, and has a tune of its own.**

- Proved: the reply comes after the line, and has the same consonants and vowels in the same order. Any line has at least one syllable.
- Proved: a question's last note is above all its earlier syllables, and a complaint's is below them. With Contrary, the reply's last syllable never has exactly the tune of the line's.
- Proved: Contrary follows [its three steps](#the-reply), apart from rounding and the exception that's given there. A slip of under 12 is never a climb. A last move that rises 12 or more, at 1 in 8 or steeper, always is.
- Proved: the rule for zigzags holds for a syllable that rises or falls by 17% of the voice's range or more.
- Only tested: that a slope of 60 moves the note that far, and that the reply is given the tone that was picked or chosen, and is sung and pictured that way.
- Only tested: that Contrary's rounding stays within the 3 that's allowed, and that its exception doesn't change the tone of a line that fits the bubble and one breath.

**The guess about the mouth can be corrected, and the correction sticks.**

- Proved: a correction always beats the guess. A stroke with no correction is what it's guessed to be, except that a guessed mouth gives way to a chosen one.
- Proved: at most one stroke is the mouth, and only that one moves as lips. It's never one that's labeled Eye, Brow or Other.
- Proved: the chosen stroke stays the mouth when others are added, erased, snipped or labeled as other parts. Labeling changes no stroke's line or crayon, and no other label but a former mouth's.
- Proved: if a snip leaves anything of a chosen mouth, one of its pieces is the chosen mouth. Both pieces keep any other correction.
- Checked as it's read: a saved face is refused if it has two chosen mouths or too many strokes.
- Only tested: that a tap picks the right stroke, and which piece stays the mouth.
- Only tested: that a correction outlasts a reload, a killed browser, a new line, tone or voice, the undoing of later changes, and a change in a tab that hadn't heard of it.
- Only tested: that the guess is a good one. It was tried on made-up faces, and not on children's drawings. A head in pieces was tried on the ready-made faces and eleven others, with generated snips and halves.

**A snip takes ink only from the stroke that was picked, and never adds any. One Undo brings back the face exactly.**

- Proved: every other stroke keeps its line, crayon, correction and order, and at most two pieces take the picked one's place, in its crayon.
- Proved: each piece is at least 10 long, and follows the stroke's own points from one of its ends. Its one new point is on the stroke, apart from rounding by up to half a unit across and down. That rounding can add up, if one long straight stretch is snipped many times.
- Only tested: which stroke is picked, that a gap is cut at all, where it is and how wide, that no more than that goes, and Undo. The proofs are about lines, and not about the color that's filled in.

**A face and a play stay within their limits.**

- Proved: a play has one or two faces and one to six lines, and every line has a face to say it. A save or a link is checked for that as it's read.
- Proved: a paper counts as [full](#a-full-paper) just at its limits, and a snip that has no room changes nothing.
- Only tested: that the page then refuses a stroke, and says so.

**Changing one face or line never changes another, even from a tab that has missed a change.** Each face and line has an id, by which a change names it.

- Proved: a change of strokes, corrections or voice touches only the face that it names, and a change of speech or tone only the line that it names. If that has gone, nothing changes.
- Proved: adding, moving or removing a line, or giving it to a face, changes no other line and neither face. Adding a friend changes nothing else, and removing one only gives its lines to the first face. A new friend's voice differs from the first's.
- Only tested: that the page names the one that it showed as chosen, and that a new face or line, or a play from a link, doesn't take an old id. New ids are random, so that's very likely but not certain.

**Another face, Blank page, Remove friend and a link never replace or remove a child's own face without a yes.**

- Proved, on Stet's model: if one of those four finds a face that's the child's own, it goes on only after a yes. A link also needs a yes if it finds a friend or a second line.
- Only tested: telling which faces are the child's own, that each of the four looks at the face that's saved, even if another tab drew it, that no other button replaces a face, and what each answer does.

**A play that's saved or sent comes back the same, and older saves and links still open.**

- Proved: the text of a link, and the text that's saved, read back as the same faces, corrections, voices, lines, speakers and choices of tone.
- Only tested: that the page saves and sends the play that it shows, that other tabs follow it, and that older saves and links open.

## The rules

A *stroke* is one mark on a face, and a *line* is one speech in the bubble. Distances are in the papers' own units: a face's paper is 600 by 600, and the bubble is 800 wide and 330 high.

### The pen

- Drawing takes a pointer. All else also works by keyboard. With the eraser, Snip or a label, one press of Enter or Space acts once, however long it's held.
- Once the pen is up, nothing more is drawn, and what's heard is the line that's shown.
- A stroke or a line also ends when its tab is hidden, or when the mouse turns out to have no button held. What was inked until then is kept, just as if the pen had lifted there, except that a hidden tab plays nothing.
- It's dropped if another face or line becomes the chosen one while the pen is down. A touch that the browser itself cancels, as it may for a call, leaves no mark either.
- **Limit.** With dark forced colors, as in high contrast, the crayons that aren't in hand are identical empty circles. The paper is black, and black ink can hardly be seen on it.

### The face and the guess

- The page highlights what it takes for the mouth, the eyes and the brows. To correct it, press Mouth, Eye, Brow or Other, and tap the stroke. Eraser takes a whole stroke.
- A correction ends only when its stroke is erased, snipped away altogether or labeled again, another mouth is chosen, the face is replaced, or the correction itself is undone.
- A talking mouth shows its inside, and no skin, however its stroke was drawn, though a small mouth's "ee" shows just its teeth. A plain stroke is doubled into two lips, and a ring is cut at its corners. A stroke that turns back on itself, or zigzags steeply, opens between its top and bottom edges, and one that's still too steep is flattened while it's open. At rest, every mouth is as it was drawn.

### Snip

- Snip is picked up, kept and put down as the eraser is, and picks a stroke as the eraser would.
- The gap takes 20 on each side, along the stroke, of the place that's nearest to where the pen came down, or by keyboard of its halfway point. Within 3 will do.
- Each side of the gap is a stroke of its own, and goes too if it's shorter than 10. The longer piece keeps Mouth, and the other then has no correction.
- The guess is made afresh from the pieces, as if they'd been drawn that way. The color that's filled in follows the shapes and the guess, so a snip can add or remove a tint, as when a ring is cut open, or change how another stroke is filled.

### A head in pieces

A head that has been snipped up to three times, or is drawn as two halves whose ends meet, is still the head. Every other stroke is taken for the same part as with a whole head, and is filled in the same way, though the head itself may lose its tint. Nothing records a snip, so the page goes by the ink that's left, which sets these limits:

- **Snips.** It joins up to four strokes that follow each other in one crayon, with gaps that add up to 145 or less. A fourth snip, or rubbing out a piece, may spoil the guess.
- **Halves** can be in any order, direction and crayon. Their ends have to be within 145 of each other, the gaps under a quarter of their length, and each has to hold over an eighth of the inside. Two that are over half again as wide as they're high, run from side to side and have two strokes above them are taken for lips.
- **Close calls.** Snipping off the head's furthest point, such as a corner or the tips of an open head, makes it count as smaller. That can tip a stroke that was only just an eye, a brow or the mouth.
- **Strays.** If the head overshoots its start, that tail can be taken for a brow once it's cut off. A stroke that bridges a gap, or runs on from an open end, can be taken for part of the head. On a face with no head, two such strokes can pass for one.
- **Labels.** The pieces aren't a head if the longest is labeled Mouth, Eye or Brow. A ring that wasn't taken for the head when it was whole isn't in pieces either.

### A full paper

- A stroke can have 2,000 points. A paper is full at 200 strokes of its own, or at 100,000 points on both faces together, and then takes no new stroke until enough is rubbed out. A stroke that's begun below 100,000 is kept whole. Another face and Add a friend still work.
- At 200 strokes, a snip that would leave two pieces does nothing, and the page says that the paper is full. One that shortens or removes a stroke still works. The limit on points doesn't stop a snip, which adds two at most.
- A bigger face from an older save or link, of up to 200 strokes of 2,000 points, opens whole, and can be corrected, erased, snipped, performed and sent. The browser has room to save somewhat over half of the very biggest.

### The line

- A line that's drawn replaces the last one, and a tap in the bubble has the last one said again. A line can be about six bubbles long, which is one *breath*.
- A higher line is a higher note. A long smooth stretch is several syllables, and so is a quick wave, so that the note stays within about a semitone of the line.
- Each loop moves on to the next vowel: ah, oh, ee, oo, eh. A loop and a short stretch after it are one syllable, unless the loop is more than 1,200 round. That syllable glides through the heights of its start, middle and end, so the loop's top needn't be heard.
- Each sharp corner adds a consonant. Peaks give p, t or k, valleys m, b or d, and sideways corners sh, s or z, from blunt to sharp. The one tight end of a loop isn't a corner.

### The reply

Each line has a tone: Question, Complaint or Contrary. The reply's sound, its picture, its mark and the face's expression all follow that one tone. Contrary complains about a line that ends going up, and questions any other:

1. Follow the line backward from where the pen lifted, for at most 100 along the line, to the first place that's 12 or more higher or lower than the end.
2. If that place is lower than the end, the line ends going up, and gets a complaint.
3. If it's higher, or there's no such place, the line gets a question.

Within 3 of either number, either answer will do. It makes no difference whether the line runs left or right, or how it's split into syllables.

- Contrary judges the line as it's inked. That leaves out a move of less than 4, and ends where the breath runs out, even if the hand goes on.
- There's one exception. If the reply would end on exactly the tune of what's heard of the line, Contrary takes the other tone. That can happen with a link, which can hold a line that goes below the bubble or past one breath.
- A zigzag is answered the other way. Where a syllable before the last ends 60 or more higher or lower than it began, its reply goes in the opposite direction, by at least half as much.

### A play

- Add a friend brings a second face, with its own strokes and corrections, and one of the four voices. It's ready-made, differs from the first face in look and voice, and is chosen.
- The chosen face is the big one. The drawing tools, the voices, Another face and Blank page act on it. A press on the other face chooses that, but doesn't draw.
- Lines can be put in order and given to either face, and each is read as if it stood alone. Drawing in the bubble, Another line and the tones change only the chosen line, even during a show, when the tone buttons still show its tone.
- A new line is ready-made, goes just after the chosen one, has Contrary, belongs to the face that doesn't say the line before, and is chosen. After a removal the next is chosen, or else the last. The chosen line stays chosen when Undo or another tab moves it.
- With two faces, each bubble has a small picture of the face that says its words. It's beside the words, and covers neither them nor the line.
- **Limit.** A double tap on the small face marks it, since the first tap puts its paper under the finger. The second draws a dot, or with the eraser or Snip in hand, can rub out or snip a stroke. Undo takes that back.

### A performance

- Say it, drawing in the bubble, Another line, a tone and a voice play only the chosen line and its reply. Choosing the voice or the tone that's already chosen plays it again.
- Play it all has each line said by its face and answered by the other, and a lone face answers itself. Only the face that answers pulls the reply's expression. The bubbles follow the line that's being performed, and then return to the chosen one.
- If either face has no mouth, nothing plays, and the page says which. A browser with no sound gets a mime, and a notice. If the first line has no sound, the whole show is mimed.
- Whatever stops one line stops the whole show. It stops if a face or a line is chosen, a mouth goes or its tab is hidden, and on any change to the lines, their tones, the voices or who's in the play.
- The face holds still to be tapped and drawn on. Picking up a label, the eraser or Snip stops a performance, and starting one puts them down. Putting the pen down on the face stops it too, and none starts until the pen lifts.
- The words being heard are shown by the faces, six at a time, in place of the advice. They and the whole of each face's paper are in view and uncovered, in any window of at least 568 by 320, or 320 by 568, which was tested at some 70 sizes. In a low window the paper is smaller, and in one that's narrow too, the words are beside it.
- A performance scrolls the page just far enough for that, unless the pen is down in the bubble. It does so only as it starts, so not if the phone is then turned, and it doesn't scroll back.
- A show leaves 0.5 to 1.5 seconds of silence after each reply, and usually about 0.85.
- **Limit.** The next line is recorded in that silence, which took up to 0.4 seconds where it was measured. So before the very longest line, a device that's over three times slower would leave more than 1.5.
- **Limit.** The lips change once a frame. They can lag or miss a syllable on a slow device, on a full paper whose strokes all go round and round the face, or on a bigger face from an older save or link.

### Undo, saving and links

- Each change is one step of Undo, which goes back 100 steps, until a reload or a change in another tab. Choosing a face or a line isn't a change, and nor is choosing the voice or the tone that's already chosen.
- One play is kept in the browser, and the page says so if a save fails. A reload chooses the first face and line. Copy link puts the play in an address, to send to a friend.
- Contrary is kept as Contrary, and not as the tone that it picked. An older save or link opens as one face with one line, and with Contrary if it has no tone.
- A face is the child's own if it has a stroke and isn't exactly a ready-made one, so one added stroke, erased stroke, snip or correction is enough. A link asks unless there's just one face and one line, and both are ready-made, or it holds the play that's already there. Another line, and drawing a new line, don't ask.
- Keep mine and Escape change nothing. Replace it, Remove it and Open it do nothing if a face is no longer the one that was asked about.
- A tab that slept through another's change catches up before it changes anything. Its edit follows a line that was moved, and does nothing, and plays nothing, if its line or face has gone. A face is still the same one after Another face or Blank page, but not after a link. If the face has changed, a label, the eraser or Snip does nothing that time.
- **Limit.** Of two saves within a few milliseconds, in different tabs, one can be lost.
- **Limit.** If a link is the first thing opened after the browser was killed, the child's recovered work can take its place, with no question or notice. The link is cleared from the address, and has to be opened again.
- **Limit.** If the site is rolled back to a version from before plays, that can't read one, and shows the ready-made doodle with no notice. If nothing is changed there, the play comes back with this version. After one change there, this version shows only that doodle too. A tab that's still open from before keeps showing its own doodle, and its changes don't replace the play.

## The code

It's all in site/src, and tests are beside the files that they test. The sound and the lips are both made from one timetable, the score.

| Job | Files |
|-|-|
| From a line to syllables | geometry, bends, speech, syllable |
| The reply, its timing and who says it | reply, score, scene |
| The voice | phonetics, synth, soundtrack, speaker |
| The face, and what its strokes are | stroke, outline, guess, face, picking, snip |
| How it moves | lips (finds them), opening (moves them), rig |
| Whole plays | play, doodle (as older versions saved it), link, samples, shapes |
| The page's state | studio (the play), hand and pen (the tool, and the strokes under way), performance |
| Input and views | app, paper, easel, cast, toolbox, puppet, portrait, subtitle, bubble, answer, words, controls, script, replacing, sharing |

Three test files cut across those. lip_sync.tests compares what the speaker is given with the mouth that's drawn, show.tests watches whole plays, and corrections.tests compares the page with a plain model, over generated steps. site/src/helpers has what the tests share: steps on the page, questions about it, sample drawings, the measuring of mouths and the fake speaker.

The scripts in test/ and slow/ check in a real Chromium what a page test can't, such as real audio, a killed browser and the biggest face. Each says at its top what it checks, and test/chromium.py has what they share.

Of Stet's parts, the page uses the look, icons, dialog, toasts, shortcuts and extra/undo. It leaves out tooltips, since buttons lose their words only on narrow or upright screens, which seldom have hover. It leaves out tabs, since the faces and their speech have to be seen together, and in a show the bubbles aren't the chosen line's panel. It leaves out extra/sortable, since a tap on a line has to choose it, and six lines are easily moved by Earlier and Later.
