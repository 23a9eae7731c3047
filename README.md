# Egg Across the Canyon

A puzzle on a 2D canvas. A farmer needs a dozen eggs carried over each of seven canyons, and you have trampolines. Tie two together, and a landing on one tightens the other, so the eggs help and ruin one another.

    stet run --watch    # serves the page, and prints its address
    stet test           # runs the tests, most of the page's in Chromium
    stet prove          # proves the claims
    stet release        # writes the site to site/dist

It's written in Stet, whose pages are experimental. It has been tried only in Chromium.

## How to play

- Click in the pale box to mount a trampoline. Drag it to move it, or drag an end to tilt it.
- Drag from one lettered pulley to another to tie a rope, and set the time between eggs.
- Dotted lines show the first few courses that eggs will take. The chart under the canyon shows which eggs will find a tied bed tight or slack.
- Send the dozen. The replay draws all twelve arcs, and circles each landing that cracked a shell. Wind it back, or click an egg in the carton to follow it.

The panel and the keyboard can do all of that too, and the question mark lists the keys. Rigs and best scores are kept in the browser. If you're stuck, ask the farmer.

## The three rules

These are proved for every canyon and rig. A proof says nothing about a call that panics, as one would if a number overflowed.

| Rule | Proved | Only tested |
|-|-|-|
| An egg cracks only when its deceleration exceeds the displayed limit. | An egg is broken if, and only if, one of its landings was over the canyon's limit. No landing is judged faster than the egg was going. | Finding what an egg hit, and at what angle. That the page shows that limit, and circles that landing. |
| Trampolines store and pass on energy, but never create it. | The trampolines start with none. The eggs' motion and height, plus all that the trampolines store, never rises from one tick to the next, even by rounding. | How much a bed returns and passes on, and when. The joules on the page. |
| Eggs waiting, flying, delivered and broken add up to twelve. | The four counts add up to twelve at every tick. | That each egg is in the right count, and that the page shows the counts. |

It's also proved that a rope joins two different beds, that no bed has two ropes, and that at the same speed a slacker bed is never a harder landing.

All else is only tested: that each canyon can be won, that eggs don't pass through rock, that a delivery ends, and the drawing, controls and saves. The tests read the canvas's colors, but not the words drawn on it. They check which sounds are chosen, and nobody has listened to them.

## What the brief left open

- A landing's deceleration is v²/d, where v is the speed into the surface and d is how far that gives. It's shown rounded up. Rock and straw go by the same rule as the beds.

  | Surface | Gives | Returns, of the landing's energy |
  |-|-|-|
  | Tight bed | 25 cm | 65%, and all that it has stored |
  | Bed at rest | 40 cm | 60% |
  | Slack bed | 75 cm | 40% |
  | Straw | 90 cm | none |
  | Rock, or a lid | 5 mm | 10% |

- A landing of about 1 m/s or more sends 30% of its energy down the rope, even if it cracks the egg. The partner is tight for 0.6 s, while some of that leaks away, and then slack for 0.6 s. A landing on a tight bed leaves it slack at once.
- The eggs are all alike, and don't hit each other. So any difference between two arcs comes from a rope or a lid.
- A bed bounces on both sides. Poles, ropes and buildings are only scenery.
- A nest takes eggs from above or from the side, and shuts its lid when it has all that it wants.
- An egg that stops short unbroken counts as waiting, to be fetched. So does one that's still going after 90 s.
- Any change to the rig ends the replay. The farmer's own rig earns no score.
- Undo goes back as far as when the canyon was opened. If two tabs change the same canyon, the later change is the one that's saved.

## The code

All of it is in site/src. rules/ has the physics and the levels, in whole numbers and with no page in sight, so start at rules/delivery.stet. picture/ paints the canvas. The state is in workshop.stet, playback.stet, gestures.stet and saves.stet, and app.stet puts the views together.

It uses Stet's look, icons, tabs, dialog, toasts, tooltips, shortcuts, data_table and undo. It leaves extra/gestures and extra/zoomable, which pan and zoom a whole picture, because here a drag moves one part of the rig and the canyon stays in view.
