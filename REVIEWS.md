# Reviews

## 2027-01-09, at 75bc5e1

One small bug, in the wording. No wrong tremor, false statement, lost walk or panic was found.

### Bug: at the gate, you call your own parents his, and speak of him as "he"

- **Input.** In bog 7, step on Big Col, the electric, Cousin Davy, bees, the big wind and the flood. Go to the gate, mark your mother, the chapel, the winter he left and a fire, and press Name it.
- **What it did.** Your line to your uncle is “Your mother, the chapel and the winter he left. It was a fire. Wasn't it?”
- **The right answer** is a line in your own voice, such as “Mam, the chapel and the winter you moved away…”. Said to him, "your mother" is his mother, which is a different person from the one that you marked, and "he" is someone else. Your other lines have it right: “What was Mam like, when she was young?” and “What about the winter you moved away?”
- In 4,422 of the 9,999 bogs the true event has your mother, your father or that winter, so naming it rightly takes such a line. The ending itself is right.

### For the owner to decide

README.md or the last ticket allows each of these.

1. **A hunch gives away the trouble at a trust of 3.** In bog 7, mark a trouble, and step on curlews and the forge. He denies each of the five wrong ones, but with a secret told marked he denies a fire. So a player learns the trouble for certain at three links, though his own hints at it take a trust of 5 and his confession takes 7.
2. **On a small phone it's easy to miss a painful fact.** At 375×667, step on curlews and the forge. The talk ends neatly at his answer, and the denial and the clue are wholly below the edge, with only the scroll bar to say so.
3. **A rollback rewrites the talk.** In bog 7, mark a bad fall and step on curlews and the forge. Then serve d3860eb, take a step in bog 8, and serve this release again. In bog 7 he has now denied a fire, with no warning. A tab that was merely left open on d3860eb did no harm under `stet run`: it said that it couldn't save.
4. **Upright phones can need scrolling too.** At 375×553 and 320×568 the bog is in view, but the follow-ups and Say nothing are below the window. At 568×320, which README.md names, so is the whole talk.

### What was tried

All of it was in Chromium, on the page as `stet run` serves it.

- Random walks in 80 bogs, with 1,437 steps, follow-ups and silences and a changing hunch. Each tremor, clue, count of sentences, trust, light, painful fact, pencil mark and struck-out name was checked against a separate model and the history under the bog. The talk was the same after each reload.
- Where the talk is scrolled to after each move, at eight sizes of window, also after scrolling back or opening the notebook. Turning a phone. Marks and labels that cover each other, at six sizes of phone.
- Double clicks and taps on the gate and its two choices at eleven sizes, holding Enter on New bog, and crossing by keyboard alone.
- Two tabs in one bog and in two, giving up a shared walk, Back and Forward, odd addresses, and blocked storage.
- Reading his lines against the troubles and the ties.
- A planted slip that leaves the notebook's distances blank in every real walk. All 108 claims were still proved, so its conclusions rest on tests.
