# Reviews

## 2027-01-09, at 75bc5e1

One small bug, in the wording. No wrong tremor, false statement, lost walk or panic was found.

### Bug: at the gate, you call your own parents his, and speak of him as "he"

- **Input.** In bog 7, step on Big Col, the electric, Cousin Davy, bees, the big wind and the flood. Go to the gate, mark your mother, the chapel, the winter he left and a fire, and press Name it.
- **What it did.** Your line to your uncle is “Your mother, the chapel and the winter he left. It was a fire. Wasn't it?”
- **The right answer** is a line in your own voice, such as “Mam, the chapel and the winter you moved away…”. Said to him, "your mother" is his mother, which is a different person from the one that you marked, and "he" is someone else. Your other lines have it right: “What was Mam like, when she was young?” and “What about the winter you moved away?”
- In 4,422 of the 9,999 bogs the true event has your mother, your father or that winter, so naming it rightly takes such a line. The ending itself is right.

### For the owner to decide

README.md or the last ticket allows each of these.

1. **A hunch gives away the trouble at a trust of 3.** In bog 7, mark a trouble, and step on curlews and the forge. He denies each of the five wrong ones, but with a secret told marked he denies a fire. So a player learns the trouble for certain at three links, though his own hints at it take a trust of 5 and his confession takes 7.
2. **On a small phone it's easy to miss a painful fact.** At 375×667, step on curlews and the forge. The talk ends neatly at his answer, and the denial and the clue are wholly below the edge, with only the scroll bar to say so.
3. **A rollback rewrites the talk.** In bog 7, mark a bad fall and step on curlews and the forge. Then serve d3860eb, take a step in bog 8, and serve this release again. In bog 7 he has now denied a fire, with no warning. A tab that was merely left open on d3860eb did no harm under `stet run`: it said that it couldn't save.
4. **Upright phones can need scrolling too.** At 375×553 and 320×568 the bog is in view, but the follow-ups and Say nothing are below the window. At 568×320, which README.md names, so is the whole talk.

### What was tried

All of it was in Chromium, on the page as `stet run` serves it.

- Random walks in 80 bogs, with 1,437 steps, follow-ups and silences and a changing hunch. Each tremor, clue, count of sentences, trust, light, painful fact, pencil mark and struck-out name was checked against a separate model and the history under the bog. The talk was the same after each reload.
- Where the talk is scrolled to after each move, at eight sizes of window, also after scrolling back or opening the notebook. Turning a phone. Marks and labels that cover each other, at six sizes of phone.
- Double clicks and taps on the gate and its two choices at eleven sizes, holding Enter on New bog, and crossing by keyboard alone.
- Two tabs in one bog and in two, giving up a shared walk, Back and Forward, odd addresses, and blocked storage.
- Reading his lines against the troubles and the ties.
- A planted slip that leaves the notebook's distances blank in every real walk. All 108 claims were still proved, so its conclusions rest on tests.

## 2027-01-09, at 204f7e7

A second review, which looked where the first didn't. Two small bugs. No wrong tremor, false statement, lost walk in progress or panic was found. The first review's bug is still open.

### Bug: on a small phone, touching a knot under the bog erases the finished walk

- **Input.** At 375×667, by touch, in bog 7, step on Big Col, the electric, Cousin Davy, bees, the big wind and the flood. Go to the gate, walk him around it, and look under the bog. Tap the upper part of the electric's knot, at the top right. Its middle is at (330, 54), and the tap was at (330, 51).
- **What it did.** It pressed New bog, and asked nothing. Another bog opened, bog 7's talk and ending were erased, and Back didn't return to bog 7. In a bog that was picked at random, the player would have lost its number too.
- **The right answer** is to point at the electric, or do nothing, and keep the walk. The tap was on the knot and outside the button, which ends at y = 49.
- A tap 4 pixels above the knot's middle did the same at 320×568, 360×640, 375×553 and 390×664. Taps on its very middle or on its label were safe, and so were phones 727 pixels tall or more.

### Bug: the notebook leaves suspects that its own lead rules out

- **Input.** In bog 30, step on the winter he left and Cousin Davy, and open the notebook. The talk says "So the flood or the dry summer must be at 1 link", and the lead names those two.
- **What it did.** Under "When?", the big wind, the electric and the comet aren't struck out.
- **The right answer** is to strike out all three, since both names are times and just one time is at 1 link. The help says "The notebook strikes out whatever can't be at 1 link", and README.md says much the same, so a player will take those three to be still possible.
- In 280 of the first 1,000 bogs, a subject at two links can name two of one kind. The two rules that the notebook's ticket spelled out don't reach this case, so the owner may prefer to change the promise. Nothing true is struck out.

### For the owner to decide

1. **Another bog moves under your finger.** At 375×667 and 360×740, tapping Come back up puts Another bog in its place. A second tap there 0.6 seconds later, as if to look under again, erases the finished walk with no question. A quick double tap is safe.
2. **In high contrast there are no pale labels.** With forced colors, the tussocks that you can step on look almost the same as the rest, though the page says to choose a pale one.
3. **The notebook's buttons don't name what's struck out.** In bog 7, after curlews and the forge, Chromium gives a screen reader "a fire" with the same state as the troubles that he hasn't denied. No real screen reader was tried.

### What was tried

All of it was in Chromium, on the site that `stet release` writes.

- 1,110 random steps, with some follow-ups, in 74 bogs and at 13 sizes from a phone to 3440×1300. After each, the rings on the canvas were counted against the history, and each open label and mound was checked to lead to its own tussock. Also 255 finger taps on mounds, at three sizes of phone.
- All six endings in a row, each with a reload and Walk it again, and the picture under the bog on phones.
- Storage that's full and then freed, seven kinds of damaged save, and giving up a walk that the first release had saved.
- A tab left open on the released d3860eb, beside this release. It said that it couldn't save, and the hunches were kept.
- The notes that are played, the focus after dialogs and buttons that go, windows from 1×1 to 5120×1440, and memory while the page sat idle.
- The length of his answers in words, in 1,000 bogs. In 12 of them, an answer at two links is longer than one at three, by three words at most.
