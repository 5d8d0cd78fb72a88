# Reviews

## 2027-01-08, of 201b2ca

I found one bug, which is small. None of the proved rules failed.

### Bug: the autopilot doesn't count the passes that were made with one ring

- **Input.** Turn the autopilot off and press New slab, with a 12 mm/s Motor, a 24 mm Band and 99.97%. Press just left of the slab, and drag that one ring from end to end five times (right, left, right, left, right) without letting go. Let go, and the header says "5.0 passes". Turn the autopilot on.
- **The right answer.** Five more passes, and a piece labelled "in 10 passes". README.md says "The autopilot counts the passes that a person has already made, and makes up the rest of the ten."
- **What it did.** It made nine more. The shelf said "192 mm best, 99.97% in 14 passes", and the reading 14.0 passes. In a world without the page, 3 such passes ended at 12.0, and 11 ended at 20.0, where none were needed.

### For the owner to decide

I saw each of these on the page, unless it says otherwise.

1. **Saw it off cuts a piece that isn't shown.** After three passes at 99.99%, press Copper. The bracket said "Copper alone: 208 mm", and still did after Saw it off was pressed, until the saw started and couldn't be stopped. The shelf got 4 mm, and the slab was gone. README.md gives this rule, and the coach gave the 4 mm beforehand, but it does so only while there's no ring and time is running.
2. **The legend can seem to contradict the bracket.** On that slab it said "Copper 2,000, 0 in the piece", above a bracket with dozens of copper specks in plain view. It counts the hidden 4 mm mark. It also says "no piece yet" above "Copper alone: 10 mm".
3. **A notebook that can't be read is replaced, and the warning then goes.** I cut the saved text short and reloaded. The notebook said that it couldn't be read, but only until the autopilot's first reading, so someone who opens it after that is never told. The old readings were gone from the list, and numbering began again at Slab 1, though README.md says that a number is never given out again. The browser still had a key `notebook.unread`, which the page doesn't offer. I found no way to damage the text from the page itself.
4. **The purity buttons lose the focus while the saw cuts.** Press 99.9% and then S. The button hasn't got the focus back once the piece is on the shelf, though Tab goes on from the right place.
5. **The opening slab can get eleven rings from the autopilot.** Move the Motor to 40 mm/s as the page opens. The first ring misses the left end, so ten rings made 9.9 passes, and an eleventh made 10.9, with a second reading. In a world without the page, a 16 mm Band at 12 mm/s also ended at 10.9.

README.md also says that two tabs saving at the same instant could lose a reading. I couldn't stage that, since a test's tabs take turns.

### What I tried, and found right

- **In worlds without the page:** one ring at all 247 Motor and Band settings, each of which gave one reading, of 1.0 passes, with a k for copper. The lengths in the ticket's case 2, and on case 6's raw slab, on 100 seeds. Eight runs of 20,000 steps with random grabs, pulls, rings, sliders, purities, saws and autopilot. After each step, only specks in the melt had moved, and the mark matched a search of every piece.
- **On the page, in Chromium:** two random sessions beside a second world, comparing the counts, the mark and each impurity's bracket at each purity. 200 random clicks, keys and reloads. Shortcuts with the focus on a slider, a switch and the help. Storage that fills up and is then freed, which lost no reading. The layout at 320, 667, 1,000 and 1,100 px.
