# Reviews

## 2027-01-08: an independent review

I read the spec, the claims and the code, and drove the built page in Chromium by mouse and by touch, at phone, laptop and desktop sizes. I tried loops, springs and waves of many sizes, the longest line, colored-in faces up to the limits, and taps during a performance. I also tried Undo after replacing a face, good and damaged links, a damaged save, blocked storage, two tabs at once and a killed browser. I found nothing against any claim. The bugs are all in what isn't proved.

### Bugs, worst first

All of these have since been fixed.

1. **While the face talks, a tap labels or erases the wrong stroke.** Press Question, then Mouth or Eraser, and during the reply tap a stroke where it's shown. That stroke should be picked, since it's how a guess is corrected. Of 264 taps on the ready-made faces, 50 picked another stroke or none. On the first face, a brow picked the hair, and the open mouth picked the nose or the head.
2. **The bubble moves under the pen, which bends the line.** On a phone of 390 by 700, draw a zigzag of 14 slopes, scroll to the bottom, and draw a level line. It should say "ah ah ah" on one note. The page slid by 38 pixels in mid-stroke, and the line was saved with a step in it, as "ah mah pah ah ah". At 1280 by 800, the bubble also moves by 7 pixels and shrinks, when a long line's words bring in the scroll bar.
3. **A killed browser forgets a correction.** Correct the mouth, wait 8 seconds, kill the browser as a flat battery would, and open the page. The spec says that the correction sticks. It was gone. A stroke that was drawn a second before the kill was lost too.
4. **A big loop doesn't change the vowel.** Draw one loop that's 450 wide and 260 high. Each loop moves on to the next vowel, so it should say "oh". It said "ah" ten times. A loop of 300 by 260 works.
5. **A wavy line can be sung on one note.** Draw six smooth waves, each 100 wide and 50 from crest to trough, starting halfway up one. Height sets the pitch, so the voice should go up and down by more than a tone. All six syllables were level, and on the same note.
6. **A mouth that's colored in can't keep up with the voice.** Scribble to and fro for half a minute (2,000 points, about 25 apart), make that the mouth, and press Say it. Every syllable should have its shape at the same time. A frame took 290 ms, which is longer than many syllables, and one of the 18 was never shown.
7. **Undoing a change of voice leaves the wrong voice talking.** Press Giant, and then Undo while it talks. README.md says that what's heard is the voice that's shown. Kid was shown, and Giant talked to the end.
8. **A loop that crosses itself at a very shallow angle can be missed.** The test that was written for bug 4 found this. A loop of 37 by 31, whose strands share a few dots where they cross, didn't change the vowel.

### What the owner decided

The review raised six questions, and the owner has answered them all. README.md has the rules as they now are.

- **A ready-made face or a blank page asks before it replaces a child's drawing.** One press of Another face and a reload had lost it for good.
- **The chosen tone is saved and sent,** as the voice is.
- **The pitch needn't follow a loop.** A loop is one syllable, and its top may not be heard.
- **Drawing on the face stops the show.** A stroke that was drawn while the head was tilted had jumped by 18 of the paper's 600.
- **The paper is full at 100,000 points.** With 100 strokes of 2,000, a frame took 400 ms, and 2 of 18 syllables were never shown. With 150, the doodle didn't fit in the browser's storage. Bigger faces that were already saved or sent still open.
- **Two tabs may lose a change.** With a script pressing a button in each, one change was lost every time that they were up to 5 ms apart, and never at 20 ms. One child can't do that.
