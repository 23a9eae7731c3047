# Reviews

All five bugs below have since been fixed, and so has the scroll that starts on a slider. README.md gives the other points as limits.

## 2027-01-08, of 0ae0c53

Two bugs were found, and both were seen in Chromium. A trampoline is written as (cm across, cm up, tilt), and a corner as (cm across, cm up).

### Bugs, worst first

**1. Editing a canyon in one window silently throws out the newer rig in another.**

- Input: in First Crossing, borrow the farmer's rig and make a canyon. Open the page in a second window, and there drag B from (1000, 500) to (1300, 700). Back in the first window, edit the canyon, and set the box's right edge to 1100.
- Right answer: the newest rig is kept. README.md says that the later change to a rig is the one that opens next time, and that an edit which would leave the rig not allowed is refused. The first window never changed the rig.
- What it did: it accepted the edit. B jumped back to (1000, 500) in the second window, with no message in either. Undo was disabled in the second window, and in both after a reload. The newer rig could be reached only after the box was put back.
- A mere rename does it too. Drag B to (900, 500) in the first window, then to (1300, 700) in the second, and rename the canyon in the first. Both show B at (900, 500), also after a reload. After a rename, Undo in the second window does reach the newer rig.

**2. Eggs stop dead on a straight slope that's too steep to hold them.** This is rare: it took a search to find.

- Input: make a canyon from First Crossing, with only A (430, 720, 4). Before its first corner, add (660, 70), (660, 890), (750, 950) and (810, 990). The last three are in one straight line, which rises 2 in 3. Send the dozen.
- Right answer: the eggs roll back down. README.md strands an egg only on a slope of up to 1 in 2, wedged in a corner, or after 90 s. Remove (750, 950), which leaves the ground just the same shape, and all twelve do roll back, and crack on the rock at 53 g.
- What it did: all twelve stayed on the open slope at (749, 949), and it said "0 delivered, 12 waiting to be fetched."

### For the owner to decide

README.md allows each of these. Each was tried, and could hurt a player.

- **A reload makes an edit final.** Remove a corner of a canyon that has 12/12, and reload: the corner and the score are gone, and Undo is disabled.
- **Nudges push a winning rig out of the save.** Each arrow key counts as one of the 100 rigs that are kept. After 101 presses the rig that scored 12/12 was no longer saved, so a reload loses it. In a made canyon, "Copy link" needs a winning rig.
- **A window that runs an older version** (already accepted) costs more than README.md's example suggests. With a version from before made canyons, adding one trampoline erased all the made canyons from the save. The version before this one dropped the speckled egg, and kept the 12/12.
- **Two windows that save in the same millisecond** (already accepted): when both made a canyon, one canyon was lost in 8 tries of 8, and the page said that it "was deleted in another window".
- **The chart has no greatest height.** In Half and Half, with A (490, 940, 13), B (670, 770, -51) and C (700, 800, -49), B tied to C, at 3.00 s, the eggs rattle between B and C. The chart then has 1,320 numbers and is 2,055 pixels tall, and the table lists over a hundred landings for one egg.

### What else was tried, with nothing found

- The editor's fields, with empty, fractional, negative and huge numbers, and a blank name. A half-typed number, followed by a click or a tap on another tab, a drag, or a link.
- Drags by mouse and by finger, off the picture's edge, and canceled by Escape. Choosing a speckled egg by typing its number, and undoing a choice. A replay in real time, a phone's width, and dark mode.
- Links and saves with a rope to nowhere, a box that's inside out, 64-bit numbers, odd names and egg 13 speckled. A link opened over a damaged save. Storage that's full, and then has room again.
- Some 400,000 drawn rigs, in heaps and against steep rock, looking for an egg that never stops or that stops where it shouldn't. A narrower search, of 1.5 million, gave bug 2 twice.

Only Chromium was used, with no real phone, screen reader or sound. The gate wasn't run, since no code changed.

## 2027-01-08, a second review, of c7fdfd8

This looked where the first didn't: at what a browser or a phone can do to the page, and at the built page's own arithmetic. Three more bugs were found, all seen in Chromium. None is in the three rules. The code hasn't changed, so the two bugs above are still open.

### Bugs, worst first

**3. After the browser resets its graphics, the picture is blank, and then the wrong size, until a reload.**

- Input: in Chromium with its canvases on the GPU, borrow the farmer's rig in First Crossing. Restart the GPU process, as happens when a graphics driver is reset. Here that was DevTools' `Browser.crashGpuProcess`, with the flags `--enable-gpu --enable-gpu-rasterization --ignore-gpu-blocklist --use-angle=swiftshader --enable-unsafe-swiftshader`. The browser gave both canvases back within six seconds.
- Right answer: the same picture as before, with each part where it can be dragged.
- What it did: the picture stayed blank, with no message. The next replay was drawn with no rock or sky, and a quarter too large, so that the right and the bottom were cut off. Changing canyon brought the scenery back, also too large: most of The Needle's nest was out of the picture. Dragging B from where it was drawn left B alone, and mounted and saved a third trampoline. A reload mends it, but makes a made canyon's edits final.

**4. On a phone that's turned sideways, the picture doesn't fit, and one finger can't scroll past it.**

- Input: open First Crossing at 844 by 390, with touch. Swipe up from above the picture, which scrolls 110 pixels, and then swipe up again from the middle of the screen, to reach "Send the dozen".
- Right answer: the whole canyon can be seen, and the controls can be reached by scrolling. It's a wide picture, so a player will turn the phone.
- What it did: the second swipe scrolled nothing, and mounted and saved a trampoline at (1190, 1000). The picture is 465 pixels tall, so it's never all in view. Scrolled to 185, it fills the screen, and no one-finger swipe that was tried moved the page, even in the margin. Two fingers did. With "Send the dozen" scrolled to the bottom of the screen, 65 pixels of the picture show, and the replay plays out of sight. The picture is taller than the window at 932 by 430 too.

**5. A slider that's interrupted leaves a rig that's shown and scored, but not saved.** This is minor.

- Input: at 390 by 800, with touch, borrow the farmer's rig in First Crossing. Drag "Time between eggs" to 1.70 s, and have the touch canceled before the finger lifts, as when a phone's system takes over the screen (`touchCancel` in DevTools). Skip to the end, open The Needle, and come back.
- Right answer: either the slider goes back, as a canceled drag in the picture does, or the rig at 1.70 s is kept. README.md says that rigs are kept in the browser.
- What it did: it stayed at 1.70 s and scored 12/12. After the visit it was at 0.80 s, with no message, and the winning rig wasn't in the save, even among those for Undo. A tilt is lost the same way at a reload.

### For the owner to decide

Each was tried, and could hurt a player.

- **The dotted lines can all end in straw while most eggs miss.** In The Toll, take A (460, 850, 18) tied to B (1110, 660, -1), at 0.75 s. The lines are for eggs 1, 3 and 12, and all end in the far nest. Eggs 5 to 11 crack on the rock, and get no line, though they come before egg 12. They meet the beds in the same states as egg 3, which counts as the same course. README.md doesn't say what a course is.
- **Choosing a rope by the arrow keys unties others on the way.** In Three Farms, add four trampolines and tie B to C. On A's closed list of ropes, press Down three times, to reach "To D". B and C are now untied, with no message, though there were ropes to spare. Undo has each step.
- **Pinching to look at a replay ends it.** At 390 by 800, the page zooms in, but the replay is gone as the fingers land.
- **A scroll that starts on a slider changes the rig.** At 390 by 800, a straight swipe down from A's tilt scrolled the page, and also turned A from 14° to -58°, and saved that.
- **In high contrast (forced colors), the chart has no tight or slack.** Its bands and its key's colors vanish, and a delivered egg in the carton has no color to mark it.
- **A friend can win a link and get no score.** Make a canyon with no trampolines and its nest at (550, 900), and send its link. The friend sends the dozen, and is told that it was "the farmer's rig", though they never asked the farmer.

### What else was tried, with nothing found

- 1,080 drawn canyons and rigs, about half with a speckled egg, in the released page. Each egg's fate, beds and hardest landing, and each score, matched a copy of the rules in Python's exact integers. The 98 tests in rules/ also pass as JavaScript.
- Some 5,000 random clicks, drags, keys, edits, Undos and reloads in one window, with the panel compared to the save after each, and Undo to a plain model. One Undo differed, just after a key had scrolled the page. With a wait before the click, it was right.
- Going Back to the page after another window had saved, with and without the browser's page cache. Plain http, and storage that's blocked. Shortcuts behind a dialog, and after the focused button has gone.
- A save with 20 made canyons and 100 earlier rigs in each, where a nudge takes 50 ms, and then a 21st canyon.

Only Chromium was used, with emulated touch, and no real phone, graphics card, screen reader or sound. The gate wasn't run, since no code changed.
