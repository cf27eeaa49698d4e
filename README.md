# Borrowed Blue Things

A forest of 240 bowerbirds, drawn in the browser by WebGPU. Each male lays out buttons, petals and glass in front of his avenue of sticks, and dances for the females who come to look. He values a color by how seldom he has seen it, and divides his time among searching, guarding, arranging and stealing. Passers-by lose things of every color but hardly any blue, so blue is the prize until you change that.

    stet run    # serves it at http://127.0.0.1:8080, for a browser that has WebGPU

## What you can do
- **Touch a trinket** to see everyone who has owned it, and its path through the forest. The story goes on while you watch.
- **Touch a male or his court** to see his taste, how he spends his time, and whether he's on guard.
- **Touch the ground** to scatter a handful from your tin, or hold to pour. The males nearby leave their courts to look.
- **Flood** the forest with yesterday's prize, and watch its fashion collapse. **Sweep up** whatever nobody has claimed, to make it rare again.
- Drag, pinch or scroll to look around, and pause or hurry time. With the forest focused, the arrow keys move, + and - zoom, and Enter touches the middle of the window.

A day lasts two and a half minutes. If your device asks for less motion, the forest starts paused.

## The rules
The rules are in site/src/rules. The birds and the viewer can move a trinket only through `Society.make`, so what's proved there holds however they behave.

**Every trinket has exactly one location.** It's proved that each of the 19,200 is in one place (the tin, a patch of ground, a beak or a court) and is listed in no other, and that moving one moves no other. That it's drawn in that place is only tested.

**Every trinket has an unbroken history of owners.** It's proved that its history starts with the tin, that each change of owner takes it from whoever had it last, that the last leaves it with whoever has it now, and that no move rewrites what came before. The words, times and path that the page shows for it are only tested.

**A thief chooses only among objects that he has seen.** It's proved that looking into a court records just what's there, that he covets the most valuable thing that he remembers there, and that nothing leaves a court with a bird who didn't see it in that court. That he has to fly to a court to look into it is only tested.

**A thief never steals from a guarded court.** It's proved that a court that's marked as guarded loses nothing to anyone but its owner, that nothing is snatched from a beak, and that a thief with an empty beak does get what he saw in a neighbor's unguarded court, if it's still there. That a court is marked whenever its owner is within its ring is only tested.

**Seeing more of a color never raises its value to him.** A *sight* is all that a bird takes in together: a look into a court, a look around, a glance, or a female's look at a court. It's proved of each that afterward no color that was in it is worth more, whatever else was in it and in whatever order, and that no other color is worth less. It's also proved that of two colors, the one that he remembers less is worth more.

A bird remembers the colors of 240 trinkets at most. It's proved that he makes room for a sight only by forgetting colors that aren't in it, oldest first, and that he takes in as much of it as that makes room for. So a color regains its worth only while he's looking at others, and once his memory is full, a sight of all eight changes nothing. Which loose trinkets catch his eye isn't proved. The last 20 that he counted aren't seen again, so they're no part of a sight. That's only tested, as is that each look does reach his memory, and that fashions move: a flood ends one within a minute, and blue comes back some minutes after its flood.

Nothing else is proved. Tests cover the males' habits, arranging, the visitors, floods, the camera and the panels. Those in site/src/app.tests open the page with a GPU, and look in the picture for courts, bowers, trinkets, males, females, loot, a trinket's path and nightfall. They don't look for ferns, leaves, fireflies or a visitor's sparkles. The page has only been run on Chromium's software GPU, so its frame rate on a real one is unmeasured.

## Where the brief was silent
- A court is guarded whenever its owner is at home, even if he's busy arranging or dancing.
- Trinkets are never made or destroyed. You share one tin with the passers-by, who put back whatever has lain unwanted for about three minutes. So something that you scatter may already have a past.
- Histories are never trimmed, so memory grows slowly for as long as the page is open.
- Every visit starts from the same forest, and nothing is saved.

## The code
| Folder of site/src | What's there |
|-|-|
| rules | The ledger, taste and theft, in whole numbers, with their claims |
| life | The land, the birds and their errands, the passers-by, and the stories |
| art | The shaders. There are no images, since each shape is cut from a quad |
| page | The frame loop, the camera, the pointer and the panels |

The page uses Stet's look, icons, tooltips, extra/gestures and extra/zoomable's buttons. It leaves out `Zoomable` itself, which scales markup, since the forest has to be redrawn at each scale. The cards aren't dialogs, which are modal, since the forest has to stay touchable behind them. It leaves out widgets/shortcuts too, since extra/gestures already reads the camera's keys.

To check a change, run `stet prove --thorough`, and then `stet test --thorough --scripts`. The tests that draw take a few minutes.
