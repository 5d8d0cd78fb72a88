# Reviews

## 2027-01-08, of 201b2ca

I found one bug, which is small. None of the proved rules failed.

### Bug: the autopilot doesn't count the passes that were made with one ring

- **Input.** Turn the autopilot off and press New slab, with a 12 mm/s Motor, a 24 mm Band and 99.97%. Press just left of the slab, and drag that one ring from end to end five times (right, left, right, left, right) without letting go. Let go, and the header says "5.0 passes". Turn the autopilot on.
- **The right answer.** Five more passes, and a piece labelled "in 10 passes". README.md says "The autopilot counts the passes that a person has already made, and makes up the rest of the ten."
- **What it did.** It made nine more. The shelf said "192 mm best, 99.97% in 14 passes", and the reading 14.0 passes. In a world without the page, 3 such passes ended at 12.0, and 11 ended at 20.0, where none were needed.

### For the owner to decide

I saw each of these on the page, unless it says otherwise.

1. **Saw it off cuts a piece that isn't shown.** After three passes at 99.99%, press Copper. The bracket said "Copper alone: 208 mm", and still did after Saw it off was pressed, until the saw started and couldn't be stopped. The shelf got 4 mm, and the slab was gone. README.md gives this rule, and the coach gave the 4 mm beforehand, but it does so only while there's no ring and time is running.
2. **The legend can seem to contradict the bracket.** On that slab it said "Copper 2,000, 0 in the piece", above a bracket with dozens of copper specks in plain view. It counts the hidden 4 mm mark. It also says "no piece yet" above "Copper alone: 10 mm".
3. **A notebook that can't be read is replaced, and the warning then goes.** I cut the saved text short and reloaded. The notebook said that it couldn't be read, but only until the autopilot's first reading, so someone who opens it after that is never told. The old readings were gone from the list, and numbering began again at Slab 1, though README.md says that a number is never given out again. The browser still had a key `notebook.unread`, which the page doesn't offer. I found no way to damage the text from the page itself.
4. **The purity buttons lose the focus while the saw cuts.** Press 99.9% and then S. The button hasn't got the focus back once the piece is on the shelf, though Tab goes on from the right place.
5. **The opening slab can get eleven rings from the autopilot.** Move the Motor to 40 mm/s as the page opens. The first ring misses the left end, so ten rings made 9.9 passes, and an eleventh made 10.9, with a second reading. In a world without the page, a 16 mm Band at 12 mm/s also ended at 10.9.

README.md also says that two tabs saving at the same instant could lose a reading. I couldn't stage that, since a test's tabs take turns.

### What I tried, and found right

- **In worlds without the page:** one ring at all 247 Motor and Band settings, each of which gave one reading, of 1.0 passes, with a k for copper. The lengths in the ticket's case 2, and on case 6's raw slab, on 100 seeds. Eight runs of 20,000 steps with random grabs, pulls, rings, sliders, purities, saws and autopilot. After each step, only specks in the melt had moved, and the mark matched a search of every piece.
- **On the page, in Chromium:** two random sessions beside a second world, comparing the counts, the mark and each impurity's bracket at each purity. 200 random clicks, keys and reloads. Shortcuts with the focus on a slider, a switch and the help. Storage that fills up and is then freed, which lost no reading. The layout at 320, 667, 1,000 and 1,100 px.

## 2027-01-08, of 3a58867

This second review drove the built site in Chromium, in real time, with emulated touch and real storage. I found two bugs, both small. The program hasn't changed since the review above, so its findings still stand.

### Bug 1: on a phone, a swipe that scrolls the page also drops a ring, and spoils the run

- **Input.** Use a touch screen of 844 × 340, which is a phone on its side, so the picture and the buttons don't fit together. Turn the autopilot off, press New slab and then Send a ring, and scroll up to watch. In mid-pass, swipe upward to get back to the buttons, starting 20 px from the left edge and level with the slab. That's 160 px clear of it.
- **The right answer.** The page scrolls, and the bench is left alone. The same run with no swipe read 1.0 passes, 22.1 s, 12 mm/s and a k of 0.07 for copper. README.md says that a ring comes from a press on the slab.
- **What it did.** The page scrolled, and a second ring swept the slab. The reading was "2.0 passes, 30.4 s, by hand, No k: a ring was held". A swipe by the right edge also cost the run its k. Another there, after Saw it off, called off the waiting saw and turned the autopilot off, so nothing reached the shelf. Upright at 375 × 553, where Send a ring is below the fold, a swipe that began on the slab gave "1.3 passes, by hand" and no k.

### Bug 2: a screen reader is given half of each slider's value

- **Input.** Open the page, and read the two sliders in Chromium's accessibility tree.
- **The right answer.** Motor 12 mm/s and Band 24 mm, as the page shows them and the notebook records them.
- **What it did.** They're "Motor", 6, and "Band", 12, with no unit. So someone who goes by the slider's spoken value to set 18 mm/s would get 36, which leaves stripes.

### For the owner to decide

I saw each of these on the page.

1. **A tab whose save failed can stop saving, though there's room again.** With two tabs open, I filled the browser's storage, made a reading in the first, freed the storage, and made one in the second. The first then saved none of its later readings, and didn't show the second's. Its three unsaved readings were gone after a reload, and a Clear there was undone by it. In another run, both tabs gave out "Slab 2". The notebook does say that it won't save, but only inside its dialog. With one tab, saving resumes as it should.
2. **The race that README.md names can happen.** Two tabs were timed to send a ring at the same instant, 75 times. Once, the two melts added only one reading, with no warning. A person would hardly ever hit this.
3. **A held ring that never reaches the slab costs a reading its k.** Send a ring, and near the end of its pass, hold another 24 mm left of the slab until the melt ends. The reading is "1.0 passes, by hand", with no k. The notebook's ticket allows that, but README.md says "A ring that hasn't reached the slab when the melt ends doesn't cost that reading its k."

### What I tried, and found right

- **In worlds without the page:** k from 4 to 40 mm/s at three Bands. The autopilot on a new slab at 15 settings, where it always made 10.0 passes, and the dirty end never outgrew the chart. Two rings from 20 to 64 mm apart, and passes by the keyboard that were steady, stop-and-go or backward, each of which carried off most of the copper. A ring held just off the slab's end wrote no stray readings.
- **On the page:** letting go outside the picture, under the help, or with two buttons down. Shortcuts before any click, and with Ctrl or Alt. A press on a dialog's backdrop. Six of the autopilot's slabs in a row, with the shelf checked against the notebook. Going Back to the page, and waking a frozen tab, after another tab had written readings. Picks after Clear. Scrolling to the oldest of 100 readings at eight sizes, from 320 to 1,440 px.

I didn't try a real phone, screen reader or GPU, and didn't repeat the first review's random checks of the proved rules.
