# Egg Across the Canyon

A puzzle on a 2D canvas. A farmer needs a dozen eggs carried over each of seven canyons, and you have trampolines. Tie two together, and a landing on one tightens the other, so the eggs help and ruin one another. You can make more canyons, and send them to friends.

    stet run --watch    # serves the page, and prints its address
    stet test           # runs the tests, most of the page's in Chromium
    stet prove          # proves the claims
    stet release        # writes the site to site/dist

It's written in Stet, whose pages are experimental. It has been tried only in Chromium.

## How to play

- Click in the pale box to mount a trampoline. Drag it to move it, or drag an end to tilt it.
- Drag from one lettered pulley to another to tie a rope, and set the time between eggs.
- Dotted lines show the first few courses that eggs will take, in plainly different colors. Each one's number is on a stretch that's its alone, or at its end if there's none.
- The chart under the canyon shows which eggs will find a tied bed tight or slack. Each egg's number is centered on the time of its landing, and numbers that would overlap go in rows.
- Send the dozen. The replay draws all twelve arcs, and circles each landing that cracked a shell. Wind it back, or click an egg in the carton to follow it.

The panel and the keyboard can do all of that too, and the question mark lists the keys. Rigs and best scores are kept in the browser. If you're stuck, ask the farmer.

On an upright phone, or in any upright window up to 960 pixels wide, the picture stays at the top while the rest scrolls behind it. A control that you've scrolled behind it comes back out when it gets the focus, or when you use it. The chart is below the panel there, so that it can't push a slider about.

On a sideways phone, the whole picture stays at the left, and the rest scrolls in a column beside it. That's any window that's wider than it's tall and at most 544 pixels tall, if it's up to 960 wide or has a touch screen. There a swipe up or down scrolls from the picture too, unless it starts on something that can be dragged, such as a trampoline or, while editing, the box. A tap mounts a trampoline as the finger lifts.

A touch on a slider does nothing until the finger goes across or lifts, so a swipe up or down only scrolls. If the touch is canceled, the slider goes back, and nothing is saved. That goes for the replay's slider too, where a score is saved as the finger lifts. A second finger is ignored meanwhile.

This must always hold, and is only tested: scrolling never changes a rig, and no touch leaves a change on show that isn't saved.

## Canyons of your own

"Make a canyon" copies the open canyon and its rig to a new tab, "My canyon", which has no score and no farmer. "Edit the canyon" then lets you drag its ground, nests and pale box. The panel and the keyboard can do that too, and change the rest. Lengths are whole centimeters.

| Part | What's allowed |
|-|-|
| Name | 1 to 30 characters |
| Limit | 5 to 60 g |
| Speckled egg | One of eggs 1 to 12, or none |
| Shed | 1 to 6 trampolines, and 0 to 3 ropes |
| Box | Within 430 to 2,260 across, and 200 to 1,000 up |
| Ground | 1 to 20 corners beyond the henhouse's cliff, within 400 to 2,400 across and 50 to 1,000 up. The last stays at 2,400 across. It may overhang, but never crosses or touches itself. The barn, farmer and cacti stand on it |
| Nests | 1 to 3, placed by the middle of the base, within 550 to 2,200 across and at most 1,000 up. Each wants at least one egg, and together they want twelve. One may rest on the rock, but not be in it, or touch another nest |

- A nest in the air stands on posts, which are scenery, and its underside is as hard as rock. Near, middle and far go by distance across, the lower first in a tie.
- A speckled egg's limit is half the canyon's, rounded down to a whole g. The page shows both limits, and judges each egg by its own. It has spots in the carton and the picture, and the carton and the table call it speckled. The seven canyons have none, and nor has an older save or link.
- A change that would break a rule, or leave the rig not allowed, is refused, and the page says why. That goes for the rig on show, and for a newer one that another window has saved. An Undo or a Redo of an edit is refused in the same way, and can be tried again.
- Any change to the canyon, but for its name, ends the replay and clears its best score. Undo and Redo take canyon and rig changes in one order, and bring the score back with the canyon. After a reload, Undo reaches only the earlier rigs that the canyon now allows, and the others aren't damage.
- Deliver twelve in a canyon that you made, and "Copy link" gives a link of under 2,000 characters, with the canyon and that rig.
- Opening a link adds its canyon as a tab, with no trampolines, and the sender's rig is the farmer's there. It can be copied, but not edited. If the same canyon was already received, whatever its name or rig, that tab opens as it was left. A link that's damaged, breaks a rule or doesn't deliver twelve changes nothing, and the page says so.
- Up to 20 made and received canyons are saved. Deleting one asks first. A damaged one is dropped with its rigs and score, as one damaged part.

These must always hold:

- A link opens exactly the canyon that was sent, or nothing, and every canyon that a link opens can be won.
- The three rules hold in every canyon, and the seven canyons play as before.
- Making, editing, receiving or deleting one canyon never changes another, even with two windows open.
- A change to a canyon never replaces its newest rig, whichever window built that.
- Until it cracks, a speckled egg flies, bounces and pulls on the ropes exactly as a plain one would. A canyon with no speckled egg plays as before.

It's proved that:

- A canyon is accepted exactly when it keeps the rules in the table. Each edit is checked, and is refused if it breaks one, or if the rig in that window would no longer be allowed. Two parts of that check are only tested: whether the ground touches itself, and whether a nest is in the rock.
- The text that's put in a link reads back as the same canyon, name and rig. A link opens exactly when its canyon keeps the rules, and its rig is allowed there and delivers twelve. That's checked each time, by playing the delivery.
- At any one landing, a speckled egg hits as hard as a plain one would, and pulls the rope as hard. If it doesn't crack, it bounces the same way too. That a whole delivery is the same until it cracks is only tested.
- Saving a rig, a score or an edit, and making, receiving or deleting a canyon, leaves every other canyon as it was, with its rig, its earlier rigs and its score.
- Saving an edit changes no saved rig, and never leaves the canyon with a saved rig that it doesn't allow. If it's refused, nothing is saved. That the page saves each edit, and each Undo or Redo of one, in that way is only tested.
- A canyon is added only while there are fewer than 20, and a received one is never edited.
- A new score isn't saved if the canyon has changed since it was played. That an edit clears the score that's already there is only tested.

Only tested: that a damaged link is noticed (it has a CRC-32), a link's length, which canyons count as the same, what each edit does, what Undo brings back, and that the page saves each change under the right canyon. So is that the seven play as before, by a sum over the landings of 21 rigs in each.

## The three rules

What's proved holds for every canyon and rig. No proof in this README covers what the page shows, which is only tested, or a calculation that stops with an error, as one would if a number overflowed.

**An egg cracks only when its deceleration exceeds the displayed limit.** It's proved that:

- An egg is broken if, and only if, one of its landings was over its limit. That's the canyon's, or half of it, rounded down, for the speckled egg alone.
- An egg lands on the first surface in its way, and passes through none. The landing records how it was really moving.
- A landing is judged by the speed into that surface, so a glancing one isn't taken for head-on. The speed is taken up to 5 ms before the egg would touch.
- That speed is never rounded up, so rounding cracks no egg. It can be rounded down, by 7 mm/s at most for an egg at 14 m/s, so an egg can survive a hair over the limit.
- A landing is judged by whether the bed really was tight or slack, or the nest open or shut, even if another egg changed that at the same moment. At the same speed, a slacker bed is never a harder landing.
- Cracks that are close together share a label. Every broken egg belongs to exactly one label, and no other egg to any. A label's cracks are all at its circle, or at one that overlaps it.

Only tested: where the rock, nests and beds are laid out, how far each surface gives, how long a bed stays tight or slack, and how long an egg stays in one. So is all that the player sees: the limits, each landing's g, where each crack is circled, that an egg joins the earliest label that it can, and each label's words and line.

**Trampolines store and pass on energy, but never create it.** It's proved that:

- The trampolines start with none. The eggs' motion and height, plus all that the trampolines store, never rises, even by rounding.
- A bed gains energy only from a landing on its own partner, of 1 m/s or more, and then gains 30% of that landing's. A bed with no rope is always at rest, and stores nothing.
- An egg gains energy only by landing on a tight bed.
- The three figures for energy (in eggs, in trampolines and lost as heat) always add up to what the eggs began with, and the heat is never negative.

Only tested: how much a bed returns and in which direction, and how fast it leaks.

**Eggs waiting, flying, delivered and broken add up to twelve.** It's proved that:

- The four counts add up to twelve at every tick, and each egg is in the right one.
- An egg that's delivered, broken or stranded stays so, and none goes back up the chute.
- An egg is delivered exactly when it survives a landing in a nest's straw. No nest takes more than it wants.
- Each egg leaves at its turn, and every delivery ends within 90 s, since an egg that's still going then is stranded.
- A landing on a slope of over 1 in 2 never strands an egg, unless the surface that the egg hit just before pushes it the other way.

Before 90 s, an egg must be stranded only where something holds it up. The rest of that is only tested: that those two surfaces meet under the egg, and that an egg which is wedged does stop.

**Rigs and saves.** It's proved that:

- A rope joins two different beds, and no bed has two ropes.
- However a save is damaged, what's read from it is allowed: scores are from 0 to 12, there are at most 20 added canyons, each keeps the rules, and no saved rig is opened, or offered to Undo, unless its canyon allows it. That the undamaged parts are all kept is only tested.

Each change to a rig is checked as it's made, and is refused unless the canyon allows it.

### The tests

- rules/referee.tests draws rigs in all seven canyons, and in canyons that have had 150 random edits, and judges every tick with its own geometry and its own account of the beds. It also asks what holds up each stranded egg, by letting a marble go there, and sets eggs down by any two steep surfaces. It plays rigs with and without a speckled egg side by side. It checks that those rigs meet all six beds in each state, every nest's straw and lid, an overhang and a nest's underside.
- rules/ground.tests compares the rule on crossing with a slow walk along the ground. rules/link.tests cuts a link at every place, and changes each of its characters to every other in printable ASCII.
- editor.tests, shaping.tests, shelf.tests and sharing.tests make, edit, drag, send and delete canyons, some in two windows at once. guides.tests measures each dotted line's number against the eggs' paths.
- windows.tests shuffles edits, changes to the rig, Undo and Redo over two windows, and the saved rig always has to be the one that was built last.
- speckles.tests chooses a speckled egg, looks for its spots, and lands it at exactly the limit that's shown for it, and at 1 g more.
- limit.tests lands an egg at exactly the limit that each canyon shows, and at 1 g more. labels.tests reads the words that are drawn on the canvas. They read each word as it's handed over to be painted, and one test looks for the paint. With five drawn rigs, on a desk and a phone, no label may be written over another. With two more, each crack's label has to stand over its circle, or have a line painted to it.
- saves.tests shuffles changes, reloads and visits to other canyons over two tabs, and Undo then has to reach every rig that was on show.
- timing.tests measures the chart's numbers, with four drawn rigs at three widths. It's proved that two in one row are at least a given time apart, but that this is a number's width is only tested.
- rules/progress.tests damages any of twelve parts of a save, in six ways, and expects all the others back.
- phone.tests scrolls the whole page at three upright sizes, and takes the focus through every control from Play to Ask the farmer. The picture has to be in view, and clear of the control.
- sideways.tests scrolls the whole page by finger at six sideways sizes, from the picture, the margin and the panel. The whole picture has to stay in view, every control has to come into view, and nothing may change.
- slider.tests taps, drags, scrolls from and cancels a touch on each slider of a rig with two trampolines, and compares the whole page and the save.
- After each event of a page test, the replay has to belong to the canyon and the rig that are on show, and that canyon has to keep the rules.
- test/graphics_reset.py restarts Chromium's GPU process while building, editing and watching, and every pixel of the picture has to come back by itself. `stet test --scripts` runs it.
- slow/plant_mistakes.py plants 41 mistakes in a copy of the page, and fails unless a test catches each. It takes about ten minutes, so run it by hand after changing the page or its tests.

All else is only tested: that each canyon can be won, and the drawing, controls and saves. The tests check which sounds are chosen, and nobody has listened to them. If a browser won't copy a link, the page shows it to be copied by hand, which was tried once by hand and has no test.

## What the brief left open

- A landing's deceleration is v²/d, where v is the speed into the surface and d is how far that gives. It's shown rounded up. Rock and straw go by the same rule as the beds.

  | Surface | Gives | Returns, of the landing's energy |
  |-|-|-|
  | Tight bed | 25 cm | 65%, and all that it has stored |
  | Bed at rest | 40 cm | 60% |
  | Slack bed | 75 cm | 40% |
  | Straw | 90 cm | none |
  | Rock, a lid or an underside | 5 mm | 10% |

- Time goes in ticks of 5 ms. An egg bounces from where it is as its last tick begins, a few centimeters short of the surface, and is judged by its speed there. That speed is rounded down, so an egg may survive a hair over the limit.
- A landing of 1 m/s or more sends 30% of its energy down the rope, even if it cracks the egg. The partner is tight for 0.6 s, while some of that leaks away, and then slack for 0.6 s. A landing on a tight bed leaves it slack at once.
- The eggs all fly alike, and don't hit each other. So any difference between two arcs comes from a rope, a lid or a speckled egg's crack.
- A bed bounces on both sides. Beds may cross, and an egg lands on the one that it reaches first. Poles, ropes and buildings are only scenery.
- A nest takes eggs from above or from the side, and shuts its lid when it has all that it wants.
- An egg that runs out of bounce on a slope of up to 1 in 2, or wedged in a corner, is stranded, and counts as waiting, to be fetched. So does one that's still going after 90 s.
- A corner wedges an egg only if both its sides rise from it, with the egg between them. Steep ground or trampolines that run on downhill, straight or bent, hold nothing. A gap of up to 1 mm counts as a corner, since an egg can jam in it, and an egg rolls on through a wider one.
- An egg can be thrown above the picture, and its arc is cut off there. If it cracks up there, that's circled at the top edge, with a ↑ in its label.
- Broken eggs are labeled in the order of their numbers. An egg joins the earliest label whose first egg's circle overlaps its own, which means centers less than 108 cm apart, or else it starts a label. A crack above the picture never shares with one inside it. A label stands over its first egg's circle, and if it has to move, even to stay in the picture, a thin line joins the two.
- Any change to the rig ends the replay. Only the farmer's exact rig earns no score. After any change it's the player's own.
- Undo goes back up to 1,000 steps. The last 100 different rigs in each canyon are saved, so it still reaches those after a reload, or a visit to another canyon. A made canyon's edits can be undone after a visit to another, unless another window has saved a newer rig there, but not after a reload.
- An open window doesn't follow another's changes to its rig. If two change the same canyon's rig, the later change is the one that opens next time. Undo then reaches the other. A window that edits the canyon goes on showing its own rig, and doesn't save it. But a window does follow an edit of its canyon, as if it had been reloaded, and goes to First Crossing if the canyon is deleted.
- A saved rig, draft for Undo or score that can't be read, or isn't allowed, is dropped by itself. A score is a whole number from 0 to 12. The page says so as it opens, until you dismiss that, and saves what's left, so it doesn't say so again. The damaged text is kept in the browser's storage, under "progress.unread".
- If a damaged save has nothing left in it, or isn't a JSON object, the game starts afresh, and says that the save couldn't be read. A field or a canyon that this version doesn't know isn't damage.
- A name's characters are Unicode code points, so an emoji that's joined from several counts as several. A name of only spaces counts as empty.
- A nest may touch the rock with its side or its top too. The box may have no width or height. On uneven ground, the barn stands on stonework, level with the highest rock under it.
- When one nest is set to want more or fewer eggs, the others make up the dozen, starting from the last in the panel. A new nest takes one egg from the nest that wants the most.
- A drag goes in steps of 10 cm, stops at the bounds in the table, and is one change. If it ends where it's refused, the part goes back to where it began. Dragging the ground between two corners adds one. The panel takes any whole centimeter, and tries a place's two numbers together if the first alone was refused.
- Two canyons are the same if all but their names and the order of their nests is. Only received ones are compared, so your own link gives you a new tab.
- Anything after a # in the address is taken for a link, and is then cleared from the address.
- A speckled egg's limit has a line of its own over the picture. If it will crack where a plain egg wouldn't, that counts as another course for the dotted lines, which still show only the first three. Where landings are too close to label each, a crack's figure is shown before a harder one that does no harm.
- The speckled egg is chosen from a list. While that's closed, each arrow key makes a choice, and so a step for Undo. Two canyons that differ in their speckled egg aren't the same.
- A dotted line's color goes by its place among those on show, and not by its egg. A stretch is one line's alone if it's in the picture and over 9 cm, a dot's width, from the others.

## Limits

REVIEWS.md has more on each.

- A reload makes a canyon's edits final, and so the loss of the score that they cleared.
- Each nudge by an arrow key is one of the 100 earlier rigs that are saved, so many nudges can push a winning rig out of the save.
- A window that runs an older version drops what it doesn't know when it saves. That may be every speckled egg, or every made and received canyon. It won't open a link that has a speckled egg.
- The whole game is saved as one text, and a browser has no lock on that. If two windows save within a few milliseconds of each other, one change may be lost, even a new canyon or a newer rig.
- The chart has no greatest height, so eggs that rattle between tied beds make it very tall, and the table long.
- The dotted lines can all end in straw while other eggs crack. Eggs that meet the same beds in the same states count as one course, wherever they end.
- On a closed list of ropes, each arrow key ties a rope, which can untie other pairs on the way. Undo has each step.
- Pinching the picture to zoom can end the replay.
- In high contrast (forced colors), the chart shows no tight or slack, and the carton has no color for a delivered egg.
- A link that's won with no trampolines gives the friend no score, since that's the farmer's rig there.

## The code

All of it is in site/src. rules/ has the physics, the levels and the reading of saves, in whole numbers and with no page in sight, so start at rules/delivery.stet. The terms that its claims use are in rules/laws.stet. picture/ paints the canvas. The state is in workshop.stet, playback.stet, gestures.stet, shaping.stet and saves.stet, and app.stet puts the views together. Every slider is slider.stet's, which tells a drag from a scroll. A made canyon's rules are in rules/design.stet, its edits in rules/change.stet, and its link in rules/link.stet.

It uses Stet's look, icons, tabs, dialog, toasts, tooltips, shortcuts, data_table and undo. It leaves extra/gestures and extra/zoomable, which pan and zoom a whole picture, because here a drag moves one part of the rig and the canyon stays in view. The editor's nests and corners are rows of plain fields, as the trampolines are, and not a data_table, since they're a form with nothing to sort or filter.
