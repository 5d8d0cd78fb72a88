# Sweeping a Crystal Clean

A zone refining bench, drawn in the browser by WebGPU. A cloudy slab holds 3,900 specks of impurity. Ring heaters melt narrow bands in it, and as a band moves on and refreezes, most of the copper and gallium travel with the liquid. Boron prefers the solid, and creeps the other way. After a few passes the middle is clear, and you can saw it out and put it on the shelf.

- **Press on the slab** to close a ring round it, and **drag** it either way. Let go, and the motor takes over. There can be five rings at once.
- **On a touch screen,** a finger or a pen that lands near the slab takes a ring and doesn't scroll, whichever way it then goes. Near is from the rail down to the bracket, and up to 24 mm past either end. Elsewhere on the picture it can only scroll, and so can a finger that lands while the page is still gliding. One that lands on a slider sets it, and doesn't scroll.
- **By the keyboard,** Tab to the picture. The arrow keys choose a place, and Space takes a ring there. They then drag it at about the motor's speed, until Space or Tab lets go.
- **Don't hurry.** Above 18 mm/s a ring's lamp starts to turn red, and the crystal traps more and more impurities. By 28 mm/s it leaves them in stripes.
- **Choose a purity,** and the longest piece that meets it is marked. **Saw it off** lets the rings finish, and then cuts the piece that's marked by then.
- **While the lamp is green,** a first pass carries most of the left half's copper out of it, and going slower or widening the band never makes it clean worse, beyond chance. A narrow band gets cleaner in the end.
- Change the motor's speed and the band's width, stop or hurry time, or press an impurity's name to see it alone, with its own longest piece.
- The **autopilot** sweeps each slab ten times and saws it, until you take hold of a ring. **How it works** lists the keys, explains k and the chart's colors, and sets a challenge: 160 mm at 99.99% within 60 seconds of bench time.
- The **Notebook** has a reading of each melt, and plots them beside the textbook's curve. The bench runs on behind it.

```
stet run                         # serves it at http://127.0.0.1:8080
stet prove --thorough
stet test --thorough --scripts   # the page's tests need Chromium
slow/every_setting.sh            # compares first passes at every green setting
```

## One impurity alone

While one impurity is shown alone, the bracket is round the longest piece that would meet the chosen purity if that impurity were the only one. It takes the mark's place, in that impurity's color, and reads "Copper alone: 206 mm", or "Copper alone: nothing yet" with no bracket. Pieces are judged as they are for the mark. It follows a pass, carries over to a new slab, and moves at once for another purity or name, even while time is stopped. The legend's three counts are those of the bracketed piece, and it says "no piece yet" only when there's none.

These must always hold:

- The piece shown for one impurity meets the chosen purity, counting that impurity alone, and no longer piece does.
- Pressing an impurity's name moves no speck.
- The legend counts the piece that's bracketed, and the saw cuts only the mark.

The saw, the shelf, the autopilot and the notebook go by the mark, which counts all three impurities:

- **Saw it off, or S, only puts all three back on view,** so that you see the mark. A second press saws, and holding a key down isn't a second press.
- With no mark it's unavailable and does nothing, even under "Boron alone: 240 mm". Where the coach would suggest sawing, it gives the mark's length.
- The autopilot saws without changing the view, and so does a saw that was already waiting when a name was pressed. Once it starts, the bracket goes back to the mark. The impurity stays alone on view, and gets its bracket back on the next slab.

## The notebook

- **Bench time** is the world's time during which any of this slab was molten, whatever the pace. It's beside the passes, and both are in tenths, rounded down.
- **A reading** is written each time the slab turns all solid after a melt. It has the slab's number, passes and bench time, the Motor and Band during that melt, the longest piece at each purity, each impurity's count in twelve 20 mm slices, and whether the autopilot is on. A setting that changed reads "mixed", and the Motor reads "by hand" if a ring was held. A slab gets the next number at its first reading, and one that's thrown away in mid-melt writes nothing more.
- **k** is given for copper and gallium in a slab's first reading, if just one ring swept the whole slab, at one Band and one Motor speed, and not by hand. It's the hundredth from 0.01 to 1.00 for which C/C₀ = 1 − (1 − k)·exp(−k·x/l) has the least squared error at the middles of the first six slices, and the smaller on a tie. Any other reading says why it has none.
- **The plot** shows one impurity's C/C₀ in up to three readings, or in the newest until you pick. Its axis is logarithmic, with zero set apart. A reading with a k gets its curve, dashed, which ends one band short of the far end.
- **It outlasts a reload,** and so does its numbering. It holds 100 readings. Beyond that the oldest of the autopilot's goes, even if that's the new one, or else the oldest of all. **Download** gives CSV, oldest first, with a row for each reading and impurity. **Clear** asks first.
- **If the browser won't save,** the notebook says so, and the tab keeps its readings until it's reloaded. Once there's room, its next reading saves them all, loses none of another tab's, and ends the warning. The limit of 100 applies as usual. A slab that was numbered while saving failed keeps its number, even if another has it too.

These must always hold:

- A reading is true of the slab at that moment. Its slices add up to 2,000, 1,600 and 300, and its lengths are those that the mark would show.
- A reading never changes once written, and the autopilot never pushes out one of yours, saved or not.
- Using the notebook moves no speck, and changes neither the mark nor the shelf.

## Where the brief was silent

- A piece's purity is that of the whole piece, so it may take in a dirty stripe if the crystal around it makes up for that. Cuts fall between the slab's 120 columns, which are 2 mm wide.
- Of two pieces that are equally long and both pure enough, the one on the left is marked, even if the other is cleaner.
- The mark is kept up to date during a pass, and counts the specks in the melt too.
- A pass is one slab's worth of refreezing, however the rings shared it.
- A speck that the crystal turns away is stirred in anywhere across its pool, unless the ring is hurried. A pool starts to fill up once an impurity is six times as thick there as in a raw slab, and takes no more at nine. So a 16 mm band fills up during its first pass, and going slower than 12 mm/s then helps little with the copper.
- The impurities take the sides that they do in germanium, but the amounts and speeds are chosen to be seen. Don't take figures from it.
- The autopilot counts the passes that a person has already made, however they were made, and sends just the rings needed to reach ten. Each ring is a whole pass, so after 0.5 of yours it ends at 10.5.
- A ring belongs to the finger, mouse or keyboard that last took hold of one. The others don't move it or drop it.
- A ring's lamp shows how fast it really goes, even while another ring shoves it or holds it up.
- While the saw waits for the rings, 1× runs at 4×. The coach speaks of waiting for a band only while there's a ring or a melt.
- Taking a ring or sending one calls off a saw that's waiting. If there's no room to send one, nothing happens. Pressing a name doesn't call it off. If nothing is marked once the rings have finished, the saw gives up.
- The shelf holds the last five pieces, and is emptied by a reload. It gives whole passes. A piece says "best" if no longer one has been shelved at its purity since the page was opened, counting those that have left the shelf.
- New slab doesn't ask first.
- No bracket shows while a slab is on its way in or out, though the legend counts its piece. Near an end of the slab, a label that would be cut off moves inward.
- Only what happens while some of the slab is molten counts toward "mixed" and "by hand", and it counts even while time is stopped. So a ring that's placed and let go before it melts anything is the motor's.
- A ring that hasn't reached the slab when the melt ends doesn't cost that reading its k, unless it was held.
- While saving works, a slab's number is never given out again, even after Clear, or when its only reading was the autopilot's and found no room. The numbers do start again after a notebook that can't be read.
- The tabs of one browser share a notebook. If the browser won't save it, or can't read what it saved, the notebook says so, and the bench carries on.
- A tab that can't save still lists what the others do, and its own readings keep their places among those by age. If two tabs both had unsaved readings, theirs may be out of order.
- Clear drops this tab's unsaved readings too, but not another's. A Clear that couldn't be saved is saved with the next reading, and spares what other tabs wrote after it.
- Picking a fourth reading unpicks the first. With none picked, or none of them left, the plot goes back to the newest.

## What's proved

"The mark" here is the piece that counts all three impurities, which is the one that the saw cuts.

The slab:

- **It always holds the same count of each impurity.** (slab.stet)
- **Impurities move only through molten cells.** In each step of time, a speck in a solid cell stays put, and one in the melt stays in its own pool. So none enters the crystal, or passes a column that's all solid. A cell is molten just if it's at the melting point or above. Working the rings, choosing a purity and asking for the saw move no speck. (world.stet, furnace.stet, pools.stet)
- **It's changed for another only by New slab, or when its piece reaches the shelf.** The saw comes only if it's asked for. (world.stet)
- The autopilot can press New slab and Saw it off too, but never before ten passes. It throws away only a slab that has no mark, even if one impurity alone has a piece. It sends no ring once there are ten passes, and always sends one to an idle slab that has fewer. That it allows for the rings still under way, and so sends none too many, is only tested. (autopilot.stet)

The pieces:

- **The mark meets the chosen purity, and no longer piece does.** Of two equally long, it's the left one. There's no mark only if no piece meets the purity. The mark is never out of date, and the purity changes only when you choose one. (assay.stet, world.stet)
- **The piece for one impurity follows the same rule, counting that impurity alone.** It's never shorter than the mark. With all the impurities on view, or while the saw cuts, the bracket's piece is the mark. (assay.stet, bracket.stet)
- The counts that the legend is given for "in the piece" are the true ones of the bracket's piece, and it's given none only if there's no such piece. (bracket.stet)
- **The piece on the shelf is the one that was marked when the saw started.** It has the purity that was chosen then, and its true count of specks, which that purity allows. Earlier pieces stay as they were, and only a full shelf loses its oldest. Nothing else changes the shelf. (world.stet, shelf.stet)

The rings and the saw:

- **Saw it off starts the saw only while all three impurities are on view, so the bracket's piece is the mark.** With one alone, it shows all three and leaves the bench as it was. While it's unavailable it does nothing. That a held key is one press is only tested. (bracket.stet)
- The saw runs only on a slab that's all solid and has no rings, and nothing that you do disturbs it. No ring is held while it waits. (world.stet)
- There are never more than five rings, and at most one is held. (rail.stet)
- Only the finger, mouse or keyboard that last took hold can pull a held ring or let it go, though Saw it off also lets it go. (grip.stet)

The notebook:

- **A reading is taken just when the slab turns all solid, and is true of the slab then.** Each slice has its true count, and they add up to 2,000, 1,600 and 300. Its lengths are those that would be marked, and its passes and bench time are the slab's. Bench time runs just while something is molten, and is rounded down. (reading.stet, world.stet, furnace.stet)
- Copper and gallium have a k just if every cell froze once, and the melt was recorded as the slab's first, with no ring held, no slider moved and never two rings on the slab. Boron never has one. That record, and k's value, are only tested. (reading.stet)
- **Writing a reading alters no other, and one of the autopilot's never pushes out one of yours.** Only a notebook that already has 100 drops one: the oldest of the autopilot's, or else the oldest of all. A new slab's number is higher than any that this notebook gave before, even after Clear. (notebook/notebook.stet)
- **Merging a tab's unsaved notebook with the saved one loses no reading of either,** apart from those that one of them had dropped or cleared, unless 100 are left. Then one of yours goes only if none of the autopilot's is left. No saved reading is altered, and what the tab had dropped doesn't come back. The readings' order, and that it's the oldest that go, are only tested. (notebook/notebook.stet)
- Clear does nothing without a yes. (app.stet)

The compiler also checks what each part of the page may call (app.stet, lab.stet, package.stet):

- The function behind an impurity's name never runs time or changes the slab, so it moves no speck.
- The notebook's files don't use lab.stet, which has the bench.
- Time passing never chooses a purity, and only through the autopilot does it throw a slab away or ask for the saw. Nothing but time passing writes a reading.
- Rings are taken and pulled only through grip.stet, and only `lab.first_world` makes a world. It isn't checked that this happens just once.

What the proofs leave out:

- **That anything happens.** A melt that never moved, or a saw that never finished, would keep every rule.
- **The page.** What each button calls, which finger an event comes from, and what's drawn or written are only tested.
- **Saving the notebook.** Its rules are proved of the notebook in memory. That each reading is put there, is filed as yours or the autopilot's, and outlasts a reload is only tested, and so is when a tab merges. Nor does any proof stop the whole notebook from being replaced: if the saved one can't be read, the next reading starts a new one, from Slab 1.

## What's only tested

- That refining works: a calm pass herds copper and gallium to the far end, boron gathers at the near end, a hurried pass leaves stripes, the dirty end is a length of the slab, and the currents keep a pool that stands still evenly mixed. These tests use fixed seeds.
- What the sliders teach. From 4 to 18 mm/s, a slower or wider first pass leaves no more copper or gallium in the left half, give or take 40 specks in an average of five slabs. The gate compares 16 settings, and slow/every_setting.sh all of them. On drawn slabs and green settings, a pass removes over half of that copper, and leaves no stripes and no streak. At the four corners of those settings, three passes mark 150 mm at 99.9%.
- The figures that the proofs are given: that the counts are 2,000 of copper, 1,600 of gallium and 300 of boron, that each purity's percentage matches its limit, that a piece's length is 2 mm for each column, and that the limits on the rings and the shelf are five.
- How the rings move and melt the slab. On drawn lists of moves, with any number of them in one step, the rings stay in order, are apart after each step, never leap, give their true speeds, and all leave once they're let go.
- That the autopilot sends just the rings needed, on drawn settings and after drawn moves of a person's.
- How passes are counted, when a pool fills up, the rest of the autopilot, and that the saw finishes or is called off when it should.
- What a melt's record says: "mixed", "by hand", how many rings there were, and whether it was the slab's first. k's value, on the ticket's counts and on counts that lie on a curve. That the help's challenge can be met, by fifteen rings at 18 mm/s with a 20 mm band.
- The notebook on the page: which slab a reading is filed under, whether it's the autopilot's, the list, the CSV, a reload, two tabs and a browser that won't save. In drawn sessions, two tabs sweep and clear while the storage fills and empties, and each lists just the readings that it should. The plot's points and curves are read back against its own axes. A notebook of 100 readings is worked by keyboard at 320 px. Two tabs that save within a few milliseconds of each other could lose one's reading, since a browser has no lock on this storage.
- The page's figures. On one slab, the mark's length and place and the legend's three counts are exactly those of a second world that's given the same moves, both under the saw and in the middle of a pass at each purity.
- One impurity's bracket on the page: its color, its place and its label, and that the saw and the shelf go by the mark. In mid-pass, each name and purity gives exactly the piece and the counts of a second world whose names nobody pressed. At 320 px its label and the counts are whole, and the legend's dots touch no words.
- That a touch scrolls the page or works the bench, and never both, on each side of every edge of the area near the slab, and on each kind of control. A pen, and a finger on a gliding page, have no test in the gate.
- The controls: that a screen reader is given each slider's value as the page shows it, with the unit, at every step; two pointers at once, guiding a ring by the keyboard, keys that are held down, that Send a ring, Saw it off and New slab keep the focus, and that Tab reaches every tip.
- What's shown. site/src/app.tests opens the page with a GPU, looks for the slab, the melt, the specks, the rings, the mark, the chart, the saw and the shelf, and reads the labels. That GPU is in software, so the frame rate on a real one hasn't been measured.

## The code

It's in site/src. slab.stet and assay.stet keep the rules, in whole numbers. heat.stet, currents.stet, crowding.stet and freezing.stet are the physics, which can only ask the slab to move a speck. world.stet joins them to the rail, the saw and the shelf, grip.stet says whose hand has a ring, and bracket.stet chooses the piece to show. melt.stet follows a melt, reading.stet measures the slab when it ends, and textbook.stet fits k. All of that runs on the CPU, and picture/ draws it, starting from picture.stet. In notebook/, notebook.stet has the rules, desk.stet the state and panel.stet the dialog. saved/ records the layout that browsers keep, so run `stet accept` after changing it. app.stet is the page, and lab.stet has its state. Its first slab's seed comes through seeds.stet, so that a test can choose it.

The page uses Stet's look, icons, dialog, tooltips and shortcuts, and extra/data_table for the readings. That table's own selection has no limit, so the rows have plain checkboxes. It leaves out toasts, since the coach's line already says what happened; extra/panes, since a phone has no room for the notebook beside the bench; and tabs, since the impurities share one plot and are chosen as a purity is. Stet has no part for charts, so the plot is SVG.
