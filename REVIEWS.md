# Reviews

## 2027-01-08, of 0ae0c53

Two bugs were found, and both were seen in Chromium. A trampoline is written as (cm across, cm up, tilt), and a corner as (cm across, cm up).

### Bugs, worst first

**1. Editing a canyon in one window silently throws out the newer rig in another.**

- Input: in First Crossing, borrow the farmer's rig and make a canyon. Open the page in a second window, and there drag B from (1000, 500) to (1300, 700). Back in the first window, edit the canyon, and set the box's right edge to 1100.
- Right answer: the newest rig is kept. README.md says that the later change to a rig is the one that opens next time, and that an edit which would leave the rig not allowed is refused. The first window never changed the rig.
- What it did: it accepted the edit. B jumped back to (1000, 500) in the second window, with no message in either. Undo was disabled in the second window, and in both after a reload. The newer rig could be reached only after the box was put back.
- A mere rename does it too. Drag B to (900, 500) in the first window, then to (1300, 700) in the second, and rename the canyon in the first. Both show B at (900, 500), also after a reload. After a rename, Undo in the second window does reach the newer rig.

**2. Eggs stop dead on a straight slope that's too steep to hold them.** This is rare: it took a search to find.

- Input: make a canyon from First Crossing, with only A (430, 720, 4). Before its first corner, add (660, 70), (660, 890), (750, 950) and (810, 990). The last three are in one straight line, which rises 2 in 3. Send the dozen.
- Right answer: the eggs roll back down. README.md strands an egg only on a slope of up to 1 in 2, wedged in a corner, or after 90 s. Remove (750, 950), which leaves the ground just the same shape, and all twelve do roll back, and crack on the rock at 53 g.
- What it did: all twelve stayed on the open slope at (749, 949), and it said "0 delivered, 12 waiting to be fetched."

### For the owner to decide

README.md allows each of these. Each was tried, and could hurt a player.

- **A reload makes an edit final.** Remove a corner of a canyon that has 12/12, and reload: the corner and the score are gone, and Undo is disabled.
- **Nudges push a winning rig out of the save.** Each arrow key counts as one of the 100 rigs that are kept. After 101 presses the rig that scored 12/12 was no longer saved, so a reload loses it. In a made canyon, "Copy link" needs a winning rig.
- **A window that runs an older version** (already accepted) costs more than README.md's example suggests. With a version from before made canyons, adding one trampoline erased all the made canyons from the save. The version before this one dropped the speckled egg, and kept the 12/12.
- **Two windows that save in the same millisecond** (already accepted): when both made a canyon, one canyon was lost in 8 tries of 8, and the page said that it "was deleted in another window".
- **The chart has no greatest height.** In Half and Half, with A (490, 940, 13), B (670, 770, -51) and C (700, 800, -49), B tied to C, at 3.00 s, the eggs rattle between B and C. The chart then has 1,320 numbers and is 2,055 pixels tall, and the table lists over a hundred landings for one egg.

### What else was tried, with nothing found

- The editor's fields, with empty, fractional, negative and huge numbers, and a blank name. A half-typed number, followed by a click or a tap on another tab, a drag, or a link.
- Drags by mouse and by finger, off the picture's edge, and canceled by Escape. Choosing a speckled egg by typing its number, and undoing a choice. A replay in real time, a phone's width, and dark mode.
- Links and saves with a rope to nowhere, a box that's inside out, 64-bit numbers, odd names and egg 13 speckled. A link opened over a damaged save. Storage that's full, and then has room again.
- Some 400,000 drawn rigs, in heaps and against steep rock, looking for an egg that never stops or that stops where it shouldn't. A narrower search, of 1.5 million, gave bug 2 twice.

Only Chromium was used, with no real phone, screen reader or sound. The gate wasn't run, since no code changed.
