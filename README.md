# Egg Across the Canyon

This is a puzzle game that runs in a browser. A farmer needs a dozen eggs carried over each of seven canyons, and you have trampolines. Tie two together, and a landing on one tightens the other, so the eggs help and ruin one another. You can also make canyons of your own, and send them to friends.

It's written in Stet, whose pages are experimental, and it has been tried only in Chromium.

## Get a dozen across

Run this in the project's folder, and open the address that it prints.

    stet run --watch

On a first visit, the page opens at First Crossing, with one trampoline, A.

1. Press "Send the dozen". The eggs bounce off A and hit the rock, and the verdict is "0 delivered, 12 broken."
2. Press "Adjust the rig", and then "Add", beside "Trampolines". That mounts B.
3. Move A's slider from 24° to 36°. The dotted line now goes by way of B, and ends in the nest.
4. Press "Send the dozen" again. The verdict is "A perfect dozen!", and the tab shows 12/12.
5. Press "Next canyon" to go on to The Needle.

You can also build in the picture. Click in the pale box to mount a trampoline, drag it to move it, or drag an end to tilt it. From the third canyon on, drag from one lettered pulley to another to tie a rope, and set the time between eggs. The panel and the keyboard can do all of that too, and the question mark lists the keys. If you're stuck, ask the farmer.

Below, a *bed* is a trampoline, and a *rig* is all that you choose: the beds, their ropes and the time between eggs.

## The rules that must always hold

They hold in every canyon, whether it's one of the seven, made or received.

1. An egg cracks only when its deceleration exceeds the displayed limit.
2. Trampolines store and pass on energy, but never create it.
3. Eggs waiting, flying, delivered and broken add up to twelve.
4. Before 90 s, an egg is stranded only where something holds it up.
5. Until it cracks, a speckled egg flies, bounces and pulls on the ropes exactly as a plain one would.
6. A link opens exactly the canyon that was sent, or nothing, and every canyon that a link opens can be won.
7. Making, editing, receiving or deleting one canyon never changes another, even with two windows open.
8. A change to a canyon never replaces its newest rig, whichever window built that.
9. Scrolling never changes a rig, and no touch leaves a change on show that isn't saved.

## What's proved, and what's only tested

What's proved holds for every canyon and rig. No proof covers what the page shows, or a calculation that stops with an error, as one would if a number overflowed.

**Cracks (rule 1).** It's proved that:

- An egg is broken if, and only if, one of its landings was over its limit. That's the canyon's, or half of it, rounded down, for the speckled egg alone.
- An egg lands on the first surface in its way, and passes through none. The landing records how it was really moving.
- A landing is judged by the speed into that surface, so a glancing one isn't taken for head-on.
- That speed is never rounded up, so rounding cracks no egg. It can be rounded down, by 7 mm/s at most for an egg at 14 m/s, so an egg can survive a hair over the limit.
- A landing is judged by whether the bed really was tight or slack, or the nest open or shut, even if another egg changed that at the same moment. At the same speed, a slacker bed is never a harder landing.
- Every broken egg belongs to exactly one label, and no other egg to any. A label's cracks are all at its circle, or at one that overlaps it.

It's only tested where the rock, nests and beds are laid out, how far each surface gives, how long a bed stays tight or slack, and how long an egg stays in one. So is all that the player sees: the limits, each landing's g, where each crack is circled, that an egg joins the earliest label that it can, and each label's words and line.

**Energy (rule 2).** It's proved that:

- The trampolines start with none. The eggs' motion and height, plus all that the trampolines store, never rises, even by rounding.
- A bed gains energy only from a landing on its own partner, of 1 m/s or more, and then gains 30% of that landing's. A bed with no rope is always at rest, and stores nothing.
- An egg gains energy only by landing on a tight bed.
- The three figures for energy (in eggs, in trampolines and lost as heat) always add up to what the eggs began with, and the heat is never negative.

It's only tested how much a bed returns and in which direction, and how fast it leaks.

**The twelve eggs (rules 3 to 5).** It's proved that:

- The four counts add up to twelve at every tick, and each egg is in the right one.
- An egg that's delivered, broken or stranded stays so, and none goes back up the chute.
- An egg is delivered exactly when it survives a landing in a nest's straw. No nest takes more than it wants.
- Each egg leaves at its turn, and every delivery ends within 90 s.
- A landing on a slope of over 1 in 2 never strands an egg, unless the surface that the egg hit just before pushes it the other way.
- At any one landing, a speckled egg hits as hard as a plain one would, and pulls the rope as hard. If it doesn't crack, it bounces the same way too.

It's only tested that the two surfaces which wedge an egg meet under it, that a wedged egg does stop, and that a whole delivery is the same until its speckled egg cracks.

**Made canyons and links (rule 6).** It's proved that:

- A canyon is accepted exactly when it keeps the rules in the table under "Canyons of your own". Each edit is checked, and is refused if it breaks one, or if the rig in that window would no longer be allowed.
- The text that's put in a link reads back as the same canyon, name and rig.
- A link opens exactly when its canyon keeps the rules, and its rig is allowed there and delivers twelve. That's checked each time, by playing the delivery.

Two parts of a canyon's check are only tested: whether the ground touches itself, and whether a nest is in the rock. So are what each edit does, which canyons count as the same, a link's length, and that its CRC-32 notices damage.

**Rigs and saves (rules 7 and 8).** It's proved that:

- A rope joins two different beds, and no bed has two ropes.
- Saving a rig, a score or an edit, and making, receiving or deleting a canyon, leaves every other canyon as it was, with its rig, its earlier rigs and its score.
- Saving an edit changes no saved rig, and never leaves the canyon with a saved rig that it doesn't allow. If it's refused, nothing is saved.
- A canyon is added only while there are fewer than 20, and a received one is never edited.
- A new score isn't saved if the canyon has changed since it was played.
- However a save is damaged, what's read from it is allowed. Scores are from 0 to 12, there are at most 20 added canyons, each keeps the rules, and no saved rig is opened, or offered to Undo, unless its canyon allows it.

It's only tested that the page saves each change, Undo and Redo in those ways and under the right canyon, that an edit clears the score, what Undo brings back, and that a damaged save keeps all its sound parts.

**The chart.** It's proved that two numbers in one row are at least a given time apart. That this time is a number's width is only tested.

**All else is only tested,** including rule 9, the drawing, the controls, and that each of the seven canyons can be won. The tests check which sounds are chosen, but nobody has listened to them. Copying a link by hand was tried once, and has no test.

## The other rules

### Flight and landings

A landing's deceleration is v²/d, where v is the speed into the surface and d is how far that gives. It's shown rounded up.

| Surface | Gives | Returns, of the landing's energy |
|-|-|-|
| Tight bed | 25 cm | 65%, and all that it has stored |
| Bed at rest | 40 cm | 60% |
| Slack bed | 75 cm | 40% |
| Straw | 90 cm | none |
| Rock, a nest's lid or its underside | 5 mm | 10% |

- Time goes in ticks of 5 ms. An egg bounces from where it is as its last tick begins, a few centimeters short of the surface, and is judged by its speed there.
- The eggs all fly alike, and don't hit each other. So any difference between two arcs comes from a rope, a lid or a speckled egg's crack.
- A landing of 1 m/s or more sends 30% of its energy down the rope, even if it cracks the egg. The partner is tight for 0.6 s, while some of that leaks away, and then slack for 0.6 s. A landing on a tight bed leaves it slack at once.
- A bed bounces on both sides. Beds may cross, and an egg lands on the one that it reaches first. Poles, posts, ropes and buildings are only scenery.
- A nest takes eggs from above or from the side, and shuts its lid when it has all that it wants.
- An egg is stranded if it runs out of bounce on a slope of up to 1 in 2 or wedged in a corner, or if it's still going after 90 s. It then counts as waiting, to be fetched.
- A corner wedges an egg only if both its sides rise from it, with the egg between them. Steep ground or trampolines that run on downhill, straight or bent, hold nothing. A gap of up to 1 mm counts as a corner, since an egg can jam in it, and an egg rolls on through a wider one.

### The picture and the chart

- While you build, dotted lines show the first three courses that eggs will take. Eggs share a course if they meet the same beds in the same states, but a speckled egg has its own if it will crack where a plain one wouldn't.
- The lines have plainly different colors, which go by their place among those on show, and not by their eggs. Each line's number is on a stretch that's its alone, or at its end if there's none. Such a stretch is in the picture, and over 9 cm, a dot's width, from the other lines.
- Where landings are too close to label each, a crack's figure is shown before a harder one that does no harm.
- The chart under the canyon shows which eggs will find a tied bed tight or slack. Each egg's number is centered on the time of its landing, and numbers that would overlap go in rows.
- The replay draws all twelve arcs, and circles each landing that cracked a shell. You can wind it back, or click an egg in the carton to follow it.
- An egg can be thrown above the picture, and its arc is cut off there. If it cracks up there, that's circled at the top edge, with a ↑ in its label.
- Broken eggs are labeled in the order of their numbers. An egg joins the earliest label whose first egg's circle overlaps its own, which means centers less than 108 cm apart, or else it starts a label. A crack above the picture never shares with one inside it.
- A crack's label stands over its first egg's circle. If it has to move, even to stay in the picture, a thin line joins the two.

### Changes, scores and Undo

- Each change to a rig is checked as it's made, and is refused unless the canyon allows it.
- Any change to the rig ends the replay. So does any change to the canyon but for its name, and that also clears its best score.
- Only the farmer's exact rig earns no score. After any change, it's the player's own.
- Undo and Redo take canyon and rig changes in one order, for up to 1,000 steps, and bring the score back with the canyon.
- The last 100 different rigs in each canyon are saved, so Undo still reaches them after a reload, or a visit to another canyon. It then skips any that a made canyon no longer allows, and those don't count as damage.
- A made canyon's edits can be undone after a visit to another canyon, unless another window has saved a newer rig there.

### Canyons of your own

"Make a canyon" copies the open canyon and its rig to a new tab, "My canyon", which has no score and no farmer. "Edit the canyon" then lets you drag its ground, nests and pale box. The panel and the keyboard can do that too, and change the rest. Lengths are whole centimeters.

| Part | What's allowed |
|-|-|
| Name | It has 1 to 30 characters, and isn't only spaces. They're Unicode code points, so an emoji that's joined from several counts as several. |
| Limit | It's 5 to 60 g. |
| Speckled egg | It's one of eggs 1 to 12, or there's none. |
| Shed | It holds 1 to 6 trampolines, and 0 to 3 ropes. |
| Box | It's within 430 to 2,260 across, and 200 to 1,000 up. It may have no width or height. |
| Ground | It has 1 to 20 corners beyond the henhouse's cliff, within 400 to 2,400 across and 50 to 1,000 up. The last stays at 2,400 across. It may overhang, but never crosses or touches itself. |
| Nests | There are 1 to 3, placed by the middle of the base, within 550 to 2,200 across and at most 1,000 up. Each wants at least one egg, and together they want twelve. One may touch the rock on any side, but not be in it, or touch another nest. |

- An edit is refused, and the page says why, if it would break one of those rules or leave a rig not allowed. That goes for the rig on show, and for a newer one that another window has saved. An Undo or a Redo of an edit is refused in the same way, and can be tried again.
- A drag goes in steps of 10 cm, stops at the bounds in the table, and is one change. If it ends where it's refused, the part goes back to where it began. Dragging the ground between two corners adds one.
- The panel takes any whole centimeter, and tries a place's two numbers together if the first alone was refused.
- When one nest is set to want more or fewer eggs, the others make up the dozen, starting from the last in the panel. A new nest takes one egg from the nest that wants the most.
- Nests are called near, middle and far by their distance across, the lower first in a tie. One that's in the air stands on posts.
- The barn, the farmer and the cacti stand on the ground. Where that's uneven, the barn stands on stonework, level with the highest rock under it.
- Up to 20 made and received canyons are saved. Deleting one asks first.

### The speckled egg

- Its limit is half the canyon's, rounded down to a whole g, and has a line of its own over the picture. Each egg is judged by its own limit.
- It has spots in the carton and the picture, and the carton and the table call it speckled.
- It's chosen from a list. While that's closed, each arrow key makes a choice, and so a step for Undo.
- The seven canyons have none, and nor has a save or a link from before there were speckled eggs.

### Links

- Deliver twelve in a canyon that you made, and "Copy link" gives a link of under 2,000 characters, with the canyon and that rig. If the browser won't copy it, the page shows it to be copied by hand.
- Opening a link adds its canyon as a tab, with no trampolines, and the sender's rig is the farmer's there. It can be copied, but not edited.
- If the same canyon was already received, whatever its rig, that tab opens as it was left. Two canyons are the same if they differ only in their names or the order of their nests, so another speckled egg makes another canyon. Only received ones are compared, so your own link gives you a new tab.
- Anything after a # in the address is taken for a link, and is then cleared from the address. A link that's damaged, breaks a rule or doesn't deliver twelve changes nothing, and the page says so.

### Saves and other windows

- Rigs, best scores and added canyons are kept in the browser.
- An open window doesn't follow another's changes to its rig. If two change the same canyon's rig, the later change is the one that opens next time, and Undo then reaches the other. A window that edits the canyon goes on showing its own rig, and doesn't save it.
- A window does follow another's edit of its canyon, as if it had been reloaded, and goes to First Crossing if the canyon is deleted.
- A saved rig, earlier rig or score that can't be read, or isn't allowed, is dropped by itself. A score is a whole number from 0 to 12. A damaged canyon is dropped with its rigs and score, as one part. A field or a canyon that this version doesn't know isn't damage.
- The page reports damage as it opens, until you dismiss that. It saves what's left, so it doesn't say so again, and keeps the damaged text in the browser's storage, under "progress.unread".
- If a damaged save has nothing left in it, or isn't a JSON object, the game starts afresh, and says that the save couldn't be read.

### Phones and touch

- On an upright phone, or in any upright window up to 960 pixels wide, the picture stays at the top while the rest scrolls behind it. A control that you've scrolled behind it comes back out when it gets the focus, or when you use it. The chart is below the panel there, so that it can't push a slider about.
- On a sideways phone, the whole picture stays at the left, and the rest scrolls in a column beside it. That's any window that's wider than it's tall and at most 544 pixels tall, if it's up to 960 wide or has a touch screen.
- Sideways, a swipe up or down scrolls from the picture too, unless it starts on something that can be dragged, such as a trampoline or, while editing, the box. A tap there mounts a trampoline as the finger lifts.
- A touch on a slider does nothing until the finger goes across or lifts, so a swipe up or down only scrolls. While one finger is on a slider, a second is ignored. If the touch is canceled, the slider goes back, and nothing is saved. That goes for the replay's slider too, where a score is saved as the finger lifts.

## Limits

- A reload makes a canyon's edits final. Undo no longer reaches them, or the score that they cleared.
- Each nudge by an arrow key counts as one of the 100 earlier rigs that are saved, so many nudges can push a winning rig out of the save.
- A window that runs an older version of the game drops what it doesn't know when it saves. That may be every speckled egg, or every made and received canyon. It won't open a link that has a speckled egg.
- The whole game is saved as one text, and a browser has no lock on that. If two windows save within a few milliseconds of each other, one change may be lost, even a new canyon or a newer rig.
- The chart has no greatest height, so eggs that rattle between tied beds make it very tall, and make the table of eggs long.
- The dotted lines can all end in straw while other eggs crack, since eggs that share a course have one line, wherever each of them ends.
- While a trampoline's list of ropes is closed, each arrow key ties the next rope in it, which can untie other pairs on the way. Undo has each step.
- Pinching the picture to zoom can end the replay, since the first finger counts as a press.
- In high contrast (forced colors), the chart shows no tight or slack, and the carton has no color for a delivered egg.
- If a link was won with no trampolines, a friend who wins it the same way gets no score, since that's the farmer's rig there.

## Working on the code

    stet test                        # runs the tests, most of the page's in Chromium
    stet test --scripts              # also resets Chromium's graphics under the built page
    stet prove                       # proves the claims
    stet release                     # writes the site to site/dist
    python3 slow/plant_mistakes.py   # plants 41 mistakes, and fails unless a test catches each

The last takes about ten minutes, so run it by hand after changing the page or its tests.

The code is in site/src, and app.stet puts the views together.

- rules/ has the game in whole numbers, with no page in sight. Start at delivery.stet, whose claims use the terms in laws.stet.
- picture/ paints the canvas, in the order that scene.stet gives.
- workshop.stet holds the canyon and rig on show. building.stet changes the rig, editing.stet changes the canyon, and steps.stet saves and undoes those changes.
- pointers.stet knows what the mouse and each finger are doing, and layout.stet follows the window's shape.

Tests are beside the code, and all that they share is in helpers/. These search the most widely.

- rules/refereed.tests draws rigs in the seven canyons, and in canyons that have had 150 random edits. A referee judges every tick by its own geometry, and lets a marble go where each egg is stranded.
- rules/link.tests cuts a link at every place and changes each character, and rules/rescue.tests damages any of twelve parts of a save.
- windows.tests shuffles changes, edits, Undo and reloads over two windows.
- phone.tests, sideways.tests and slider.tests scroll and touch the whole page, upright and sideways.
- test/graphics_reset.py restarts Chromium's GPU process, and every pixel of the picture has to come back by itself.

After each event of a page test, the replay has to belong to the canyon and the rig on show, and that canyon has to keep the rules. The referee, rules/laws.stet and the spec functions check the code, so keep them apart from it, however alike they look.

### Stet's own parts

The page uses Stet's look, icons, tabs, dialog, toasts, tooltips, shortcuts, data_table and undo. It leaves extra/gestures and extra/zoomable, which pan and zoom a whole picture, because here a drag moves one part of the rig and the canyon stays in view. The editor's nests and corners are rows of plain fields, as the trampolines are, and not a data_table, since they're a form with nothing to sort or filter.
