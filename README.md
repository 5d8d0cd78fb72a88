# Sweeping a Crystal Clean

This is a bench on which materials students can learn zone refining, a way of purifying a solid by melting a little of it at a time. It runs in a browser, and is drawn by WebGPU.

A cloudy slab is speckled with three impurities, and ring heaters melt narrow bands in it. As a band moves on and refreezes, most of the copper and gallium travel with the liquid, while boron prefers the solid and creeps the other way. After a few passes the middle is clear, and you can saw it out. The impurities take the sides that they do in germanium, but their amounts and speeds are chosen to be seen, so don't take figures from it.

## Running it

Run `stet run`, and open http://127.0.0.1:8080 in a browser that has WebGPU. The autopilot will already be at work. To refine a slab yourself:

1. Turn **Autopilot** off, press **New slab**, and choose **99.9%**. Leave the Motor at 12 mm/s and the Band at 24 mm.
2. Once the slab is in place, press **Send a ring**, and wait about 25 seconds for the ring to leave. **4×** makes the wait shorter.
3. Open the **Notebook**. Its top row reads 1.0 passes and 22.1 s, with a k of 0.04 to 0.09 for copper and 0.13 to 0.23 for gallium. The smaller k is, the more of that impurity a pass carries away.
4. Close the notebook and send two more rings, letting each finish. The bracket under the slab now says to keep 210 to 218 mm.
5. Press **Saw it off**. About seven seconds later that piece is on the shelf, labeled "99.9% in 3 passes".

**How it works** lists the keys, explains k and the chart's colors, and sets a challenge: 160 mm at 99.99% within 60 seconds of bench time.

These commands check the program:

```
stet prove --thorough
stet test --thorough --scripts   # the page's tests need Chromium
slow/every_setting.sh            # compares first passes at every green setting
```

## The rules

The *mark* is the piece to keep at the purity that you choose, counting all three impurities. A *reading* is what the notebook records of one melt.

### What must always hold

1. The slab holds the same count of each impurity: 2,000 specks of copper, 1,600 of gallium and 300 of boron.
2. Impurities move only through molten cells. A speck in a solid cell stays put, and one in the melt stays in its own pool.
3. The mark meets the chosen purity, and no longer piece does. There's no mark only if no piece meets it.
4. The piece shown for one impurity meets the chosen purity, counting that impurity alone, and no longer piece does.
5. The legend counts the piece that's bracketed, and the saw cuts only the mark.
6. A reading is true of the slab at that moment. Its slices add up to the slab's counts, and its lengths are those that the mark would show.
7. A reading never changes once it's written, and the autopilot never pushes out one of yours, saved or not.
8. Pressing an impurity's name moves no speck.
9. Using the notebook moves no speck, and changes neither the mark nor the shelf.

### Rings

- Press on the slab to close a ring round it, and drag it either way. When you let go, the motor takes over.
- The Motor sets the speed of the rings that you aren't holding, and the Band sets how wide a ring melts. Time can be stopped, or hurried to 4×.
- There are at most five rings, and at most one is held. If there's no room to send one, nothing happens.
- A ring belongs to the finger, mouse or keyboard that last took hold of one. The others don't move it or drop it.
- To use the keyboard, Tab to the picture. The arrow keys choose a place, and Space takes a ring there. They then drag it at about the motor's speed, until Space or Tab lets go.
- A finger or a pen that lands near the slab takes a ring and doesn't scroll, whichever way it then goes. Near is from the rail down to the bracket, and up to 24 mm past either end. Elsewhere on the picture it can only scroll, and so can a finger that lands while the page is still gliding.
- A swipe that begins on a slider sets it, and doesn't scroll.
- A ring's lamp shows how fast it really goes, even while another ring shoves it or holds it up.

### Refining

- A cell is molten just if it's at the melting point or above. Working the rings, choosing a purity and asking for the saw move no speck until time passes.
- Above 18 mm/s the lamp starts to turn from green to red, and the crystal traps more and more impurities. By 28 mm/s it leaves them in stripes.
- While the lamp is green, a first pass carries most of the left half's copper out of it, and going slower or widening the band never makes it clean worse, beyond chance. A narrow band gets cleaner in the end.
- A speck that the crystal turns away is stirred in anywhere across its pool, unless the ring is hurried.
- A pool starts to fill up once an impurity is six times as thick there as in a raw slab, and takes no more at nine. So a 16 mm band fills up during its first pass, and going slower than 12 mm/s then helps little with the copper.
- A pass is one slab's worth of refreezing, however the rings shared it. Bench time is the world's time during which any of this slab was molten, whatever the pace. The header gives both in tenths, rounded down.

### The bracket

- A piece's purity is that of the whole piece, so it may take in a dirty stripe if the crystal around it makes up for that. Cuts fall between the slab's 120 columns, which are 2 mm wide. Of two equally long pieces, the left one is taken, even if the other is cleaner.
- The bracket follows a pass, and counts the specks in the melt too. It moves at once for another purity or name, even while time is stopped. The purity changes only when you choose one.
- Pressing an impurity's name shows it alone, and that carries over to a new slab. Its piece takes the mark's place in the bracket, in its color, and reads "Copper alone: 206 mm", or "Copper alone: nothing yet" with no bracket. Where the coach would suggest sawing, it then gives the mark's length.
- The legend says "no piece yet" only when there's no piece to bracket.
- No bracket shows while a slab is on its way in or out, though the legend counts its piece. Near an end of the slab, a label that would be cut off moves inward.

### The saw and the shelf

- The saw comes only if it's asked for. Saw it off lets go of a held ring, waits until the rings have gone and the slab is solid, and cuts whatever is marked by then. If nothing is, it gives up.
- With no mark, Saw it off is unavailable and does nothing, even under "Boron alone: 240 mm".
- While one impurity is alone, Saw it off or S only puts all three back on view, and a second press saws. Holding a key down isn't a second press.
- While the saw waits for the rings, 1× runs at 4×. The coach speaks of waiting for a band only while there's a ring or a melt.
- Taking a ring or sending one calls off a waiting saw, but pressing a name doesn't.
- Once the saw starts, nothing that you do disturbs it, and the bracket goes back to the mark. An impurity that's alone stays so, and gets its bracket back on the next slab.
- A slab is changed for another only when its piece reaches the shelf, or by New slab, which doesn't ask first.
- The shelf holds the last five pieces, each with the purity that it was cut at and its whole passes. Only the saw changes it, and a reload empties it.
- A piece says "best" if no longer one has been shelved at its purity since the page was opened. Pieces that have left the shelf count too, so it may be that none says so.

### The autopilot

- It sweeps each slab ten times and saws it, until you take hold of a ring. It saws without changing the view.
- It counts the passes that you've already made, however you made them, and sends just the rings needed to reach ten. Each ring is a whole pass, so after 0.5 of yours it ends at 10.5.
- It throws a slab away only if there's no mark after ten passes, even if one impurity alone has a piece.

### The notebook

- A reading is written each time the slab turns all solid after a melt. A slab that's thrown away in mid-melt writes nothing more. The bench runs on while the notebook is open.
- A reading has the slab's number, passes and bench time, the Motor and Band during that melt, the longest piece at each purity, each impurity's count in twelve 20 mm slices, and whether the autopilot is on.
- A setting that changed reads "mixed", and the Motor reads "by hand" if a ring was held. Only what happens while some of the slab is molten counts, even if time is stopped. So a ring that's placed and let go before it melts anything is the motor's.
- Copper and gallium have a k in a slab's first reading, if just one ring swept the whole slab, at one Band and one Motor speed, and not by hand. Any other reading says why it has none, and boron never has one. A second ring that hasn't reached the slab when the melt ends costs the reading its k only if it was held.
- k is the hundredth from 0.01 to 1.00 for which C/C₀ = 1 − (1 − k)·exp(−k·x/l) has the least squared error at the middles of the first six slices, and the smaller on a tie. Here x is the distance from the left end, and l is the Band.
- The plot shows one impurity's C/C₀ in up to three readings, and picking a fourth unpicks the first. With none picked, or none of them left, it shows the newest. Its axis is logarithmic, with zero set apart. A reading with a k gets its curve, dashed, which ends one band short of the far end.
- The notebook holds 100 readings. Beyond that the oldest of the autopilot's goes, even if that's the new one, or else the oldest of all.
- Download gives CSV, oldest first, with a row for each reading and impurity. Clear asks first.

### Saving

- The tabs of one browser share a notebook, which outlasts a reload. Two tabs that save within a few milliseconds of each other could lose one's reading, since a browser has no lock on this storage.
- A slab gets the next number at its first reading. While saving works, a number isn't given out again, even after a reload or Clear, or when its only reading was the autopilot's and found no room. The exception is a saved notebook that can't be read: the notebook says so, the bench carries on, and the next reading starts a new one from Slab 1.
- If the browser won't save, the notebook says so, the bench carries on, and the tab keeps its readings until it's reloaded. Once there's room, its next reading saves them all, loses none of another tab's, and ends the warning. A slab that was numbered meanwhile keeps its number, even if another has it too.
- A tab that can't save still lists what the others do, and its own readings keep their places among those by age. If two tabs both had unsaved readings, theirs may be out of order.
- Clear drops this tab's unsaved readings too, but not another's. A Clear that couldn't be saved is saved with the next reading, and spares what other tabs wrote after it.

## What's proved

Rules 1 to 7 of those that must always hold are proved of the bench and the notebook in memory. The compiler checks rules 8 and 9, by limiting what a name's button and the notebook's files may call. These are proved too:

- **Rings and refining.** The proofs cover the limits on rings, who may move a held one, which cells are molten, which actions move no speck, and when bench time runs. (rail.stet, grip.stet, furnace.stet, world.stet)
- **The bracket.** They cover which piece wins a tie, which piece is bracketed, that the mark is never out of date, and that one impurity's piece is never shorter than the mark. (assay.stet, bracket.stet, world.stet)
- **The saw and the shelf.** They cover what a press of Saw it off does, that the saw starts only when it's asked for and the slab is ready, that nothing disturbs it, and when a slab is changed. The piece that's shelved is the one that was marked, with its true purity and count, and only a full shelf loses its oldest. (saw_it_off.stet, world.stet, shelf.stet)
- **The autopilot.** It never finishes with a slab short of ten passes, leaves one idle before then, sends a ring after that, or throws away a slab that has a mark. (autopilot.stet)
- **The notebook.** They cover when a reading is taken, which one a full notebook drops, that a notebook never gives a new slab an old number, and that Clear needs a yes. Whether a reading has a k follows from what was recorded of its melt. (reading.stet, notebook/notebook.stet, app.stet)
- **Merging an unsaved notebook with the saved one** alters no saved reading, and brings back none that the tab dropped. It loses only those that one side had dropped or cleared, unless 100 are left, and then the autopilot's go before yours. (notebook/notebook.stet)

The compiler also checks that time passing never chooses a purity, and throws a slab away or asks for the saw only through the autopilot. Nothing else writes a reading, rings are guided only through grip.stet, and only `lab.first_world` makes a world, though it isn't checked that this happens just once.

## What's only tested

No proof says that anything happens, so a melt that never moved or a saw that never finished would keep every proved rule. Whatever isn't named above is only tested, including these:

- **Refining** is mostly tested on fixed seeds, which also show that the currents keep a still pool evenly mixed, and that the dirty end is a length of the slab. The gate compares 16 green settings, allowing 40 specks of chance in an average of five slabs, and slow/every_setting.sh compares them all. On drawn slabs a green pass leaves no stripes and no streak, and at the four corners of the green settings three passes mark 150 mm at 99.9%. The help's challenge is met by fifteen rings at 18 mm/s with a 20 mm band.
- **The figures that the proofs are given** are tested: the three counts, each purity's percentage, a column's 2 mm, and the limits of five on the rings and the shelf.
- **The rings' motion** is tested on drawn moves, in which they stay in order and apart, never leap, and all leave once they're let go. So is that the autopilot allows for the rings under way, and sends none too many.
- **A melt's record** of "mixed", "by hand", its rings and whether it was the first is tested, as are k's value and how passes are counted.
- **Saving** is tested with two tabs and a storage that fills and empties. That covers filing each reading under its slab and as yours or the autopilot's, when a tab merges, the order after a merge, and that it's the oldest that then go. No proof stops the whole notebook from being replaced.
- **The page** is tested in Chromium: what each button, key and finger does, and what's drawn and written. On the picture and on each kind of control, a touch scrolls or works the bench, and never both. The page's pieces and counts are compared with those of a second world that's given the same moves, and the plot is read back against its own axes. The example above is a test too.
- **Access** is tested. A screen reader is given each slider's value with its unit, Tab reaches every tip, and Send a ring, Saw it off and New slab keep the focus. At 320 px the labels and counts are whole, the legend's dots touch no words, and a full notebook can be worked by keyboard.

No test uses a real pen or a gliding page. The tests' GPU is in software, so the frame rate on a real one hasn't been measured.

## The code

The code is in site/src.

| To change | Start at |
|-|-|
| The slab and its pieces, in whole numbers | slab.stet, assay.stet, bracket.stet |
| The physics, which can only ask the slab to move a speck | furnace.stet, heat.stet, currents.stet, crowding.stet, freezing.stet |
| The bench as a whole | world.stet, rail.stet, shelf.stet, saw_it_off.stet, autopilot.stet |
| What a reading says | melt.stet, reading.stet, textbook.stet |
| The page and its state | app.stet, lab.stet, settings.stet |
| Input | pointer.stet, keys.stet, controls.stet, grip.stet |
| Frames and drawing | stage.stet, tempo.stet, graphics_card.stet, picture/picture.stet |
| The notebook's rules, saving and dialog | notebook/notebook.stet, notebook/desk.stet, notebook/panel.stet |

The tests of x.stet are in x.tests, whether or not they open the page, and their shared helpers are in testing/. saved/ records the layout that browsers keep, so run `stet accept` after changing it.

The page uses Stet's look, icons, dialog, tooltips and shortcuts, and extra/data_table for the readings. That table's own selection has no limit, so the rows have plain checkboxes. It leaves out toasts, since the coach's line already says what happened; extra/panes, since a phone has no room for the notebook beside the bench; and tabs, since the impurities share one plot and are chosen as a purity is. Stet has no part for charts, so the plot is SVG.
