# Reviews

## 2027-01-08: an independent review

I read the spec, the claims and the code, and drove the built page in Chromium by mouse and by touch, at phone, laptop and desktop sizes. I tried loops, springs and waves of many sizes, the longest line, colored-in faces up to the limits, and taps during a performance. I also tried Undo after replacing a face, good and damaged links, a damaged save, blocked storage, two tabs at once and a killed browser. I found nothing against any claim. The bugs are all in what isn't proved.

### Bugs, worst first

All of these have since been fixed.

1. **While the face talks, a tap labels or erases the wrong stroke.** Press Question, then Mouth or Eraser, and during the reply tap a stroke where it's shown. That stroke should be picked, since it's how a guess is corrected. Of 264 taps on the ready-made faces, 50 picked another stroke or none. On the first face, a brow picked the hair, and the open mouth picked the nose or the head.
2. **The bubble moves under the pen, which bends the line.** On a phone of 390 by 700, draw a zigzag of 14 slopes, scroll to the bottom, and draw a level line. It should say "ah ah ah" on one note. The page slid by 38 pixels in mid-stroke, and the line was saved with a step in it, as "ah mah pah ah ah". At 1280 by 800, the bubble also moves by 7 pixels and shrinks, when a long line's words bring in the scroll bar.
3. **A killed browser forgets a correction.** Correct the mouth, wait 8 seconds, kill the browser as a flat battery would, and open the page. The spec says that the correction sticks. It was gone. A stroke that was drawn a second before the kill was lost too.
4. **A big loop doesn't change the vowel.** Draw one loop that's 450 wide and 260 high. Each loop moves on to the next vowel, so it should say "oh". It said "ah" ten times. A loop of 300 by 260 works.
5. **A wavy line can be sung on one note.** Draw six smooth waves, each 100 wide and 50 from crest to trough, starting halfway up one. Height sets the pitch, so the voice should go up and down by more than a tone. All six syllables were level, and on the same note.
6. **A mouth that's colored in can't keep up with the voice.** Scribble to and fro for half a minute (2,000 points, about 25 apart), make that the mouth, and press Say it. Every syllable should have its shape at the same time. A frame took 290 ms, which is longer than many syllables, and one of the 18 was never shown.
7. **Undoing a change of voice leaves the wrong voice talking.** Press Giant, and then Undo while it talks. README.md says that what's heard is the voice that's shown. Kid was shown, and Giant talked to the end.
8. **A loop that crosses itself at a very shallow angle can be missed.** The test that was written for bug 4 found this. A loop of 37 by 31, whose strands share a few dots where they cross, didn't change the vowel.

### What the owner decided

The review raised six questions, and the owner has answered them all. README.md has the rules as they now are.

- **A ready-made face or a blank page asks before it replaces a child's drawing.** One press of Another face and a reload had lost it for good.
- **The chosen tone is saved and sent,** as the voice is.
- **The pitch needn't follow a loop.** A loop is one syllable, and its top may not be heard.
- **Drawing on the face stops the show.** A stroke that was drawn while the head was tilted had jumped by 18 of the paper's 600.
- **The paper is full at 100,000 points.** With 100 strokes of 2,000, a frame took 400 ms, and 2 of 18 syllables were never shown. With 150, the doodle didn't fit in the browser's storage. Bigger faces that were already saved or sent still open.
- **Two tabs may lose a change.** With a script pressing a button in each, one change was lost every time that they were up to 5 ms apart, and never at 20 ms. One child can't do that.

## 2027-01-08: a second review, after plays and Snip

I read the spec, the ticket, the claims and the code, and drove the built page in Chromium. About 2,600 random steps by mouse and by touch mixed drawing, snips, labels, lines, friends, shows, Undo and reloads. Undo was checked against a model, and about 420 snips against a walk along the line. I also tried a show at 24 window sizes, snips by keyboard, full papers, cut links, damaged saves, a frozen tab, a killed browser and a question that opens under the pen. I didn't try a rollback. I found nothing against any claim, and one bug.

### Bugs, worst first

This has since been fixed.

1. **On a small phone that's held sideways, the face talks out of view.** Use a touch screen of 667 by 331, as a small phone has under its browser's bar. Press Blank page, and draw a head 240 across at (300, 140), with two eyes and a smile whose corners are at (240, 170) and (360, 170). Then draw a line in the bubble. README.md says that a performance shows every face without the child scrolling, and the spec that each syllable's mouth shape is shown. The page scrolled to the empty bottom of the paper, and the voice spoke with none of the face in view.
   - On a first visit, Say it left the top 209 of the paper's 410 pixels out of view, with the brows and nearly all of the eyes. At 667 by 375 it was 165, and at 568 by 320 it was 220.
   - With a friend, Play it all cut off the big face at those sizes too, and in a window of 700 by 400.
   - At 844 by 340, Play it all cut 50 pixels off a lone face. Every upright size was fine, and so were 740 by 360 and 844 by 390.

### For the owner to decide

README.md names each of these gaps. I tried them, and they could upset a child.

The owner has since decided that a head in pieces is still the head, and has left 3 and 4 as limits.

1. **Should a snip of the head be able to move the mouth?** On a first visit, snip at (275, 507) and (485, 341). The right eye becomes the mouth. On the third ready-made face, snip at (367, 508) and (458, 455). The page says "Draw a mouth first", though the mouth is untouched. Of 160 random pairs of snips on the ready-made heads, 25 moved or lost the mouth. On a plain drawn face with a nose, one snip of the chin made the nose the mouth. Labeling the mouth mends it.
2. **Should a snip be able to change how other strokes look?** The ticket says that it takes ink only from the picked stroke, and never adds any. That holds for lines, but not for what's filled in. On a first visit, snip the chin at (359, 503). The whole head loses its tint, the left eye turns from white to yellow, and its solid black pupil becomes a hollow ring. A snip can add color too: cut the tail off a 6, and its loop is tinted.
3. **Should Snip cut a stroke in two on a face of 200 strokes?** It does nothing, and the page says that the paper is full. The ticket makes no such exception.
4. **Should a link that's opened just after a killed browser ask, or say that it didn't open?** In 8 tries of 8, the child's own face came back safely. But the friend's play was gone without a word, and the link had been cleared from the address.

Two other named gaps did little harm. Snipping a nearly level line 28 times moved its end by under 3. With 98,000 points that go round and round the face, 1 syllable of 46 was never shown, and with as many in ordinary coloring, all were.

## 2027-01-08: a third review, where the second didn't look

I drove the built page in headless Chromium, with scripted input. I tried held keys, double taps, a change of tab in mid-stroke, drawing over selected text, twelve ways of drawing a mouth, and high contrast. I tried audio that's slow to start or is interrupted, a show on a processor that's six times slower, and 100 changes to a nearly full paper. I built three earlier versions, and tried their saves, their links and their open tabs against this one, and a rollback to one of them. I also tried links that arrive during a question, or have text added. I found nothing against any claim, and three bugs.

### Bugs, worst first

All of these have since been fixed.

1. **A key that's held down snips away the whole face, further than Undo can go back.** On a first visit, draw one stroke. Pick up Snip, go to the head by keyboard, and hold Enter or Space, with the key repeating 30 times a second after half a second. One press should cut one gap. The ticket says that a snip takes ink only from the stroke that was picked, and that one Undo brings the face back. The page kept snipping, and went on to strokes that were never picked.
   - After 1 second, it took 16 Undos to get the face back. After 2 seconds, 4 of the 13 strokes were cut or gone.
   - After 5 seconds, the paper was blank. After 4 seconds or more, all 100 steps of Undo didn't bring back the face as it was.
   - With the eraser, 1 second rubbed out all 13 strokes. It took 13 Undos to get them back.
2. **After a change of tab in mid-stroke, the pen stays down and the face won't talk.** Begin a stroke on the face with the mouse, go to another tab, let go there, and come back. The pen has lifted, so the stroke should be over, and Say it should work. The line went on following the mouse with no button held. Say it, Play it all and a voice's button made no sound, and the page didn't say why. That lasted until the next click on the paper, which threw the stroke away and left a dot. In the bubble, the unfinished line stayed on show while Say it played the saved one, so the words that were shown weren't the ones heard.
3. **Some mouths open badly.** This harms only the look. On a blank page, draw a head and two eyes, then one of these mouths, and press Say it. The spec says that the drawn mouth opens to match, and a plain smile shows a throat, teeth and a tongue.
   - Draw a smile from (200, 380) to (400, 380), 45 deep, and go back over it without lifting the pen. For ah, oh, ee and oo, it was an empty outline with the skin showing through. A crescent whose lips are 60 and 42 deep was hollow too, except for ee.
   - Draw a slanting mouth from (260, 450) to (330, 340). For ee, it stayed one shut line.

### For the owner to decide

The owner has since left all three as limits, which README.md gives.

1. **Should a rollback be able to lose a play?** README.md names this gap. Make a play with two faces and two lines, and serve the version from before plays (a5a30e3). It showed the ready-made doodle, with no notice. After one press of Giant there, this version showed only that doodle too. The play's text was still in the browser's storage, but the page has no way to open it. With no press, the play came back. A tab that's still open from before did less harm than README.md says: it kept showing its own doodle, and its change didn't replace the play.
2. **Should a double tap on the small face mark it?** Add a friend, choose the first face, and tap the friend twice, 150 ms apart. The first tap puts the friend's paper under the finger, so the second drew a dot on it. With the eraser or Snip in hand, it rubbed out or snipped a stroke. That happened by mouse at 1280 by 800, and by touch at 390 by 664.
3. **Should the page work in high contrast?** With dark forced colors, as in Windows' contrast themes, the six crayons that aren't in hand are identical empty circles. The paper is black, and the black crayon can hardly be seen on it.
