# Borrowed Blue Things

This is a forest of 240 male bowerbirds and 60 females, for you to watch and meddle with in a browser. Each male lays out buttons, petals and glass in front of his avenue of sticks, and dances for the females who come to look. He values a color by how seldom he has seen it, and he'll steal it from a neighbor who's out. Blue is the prize until you make it common.

## Try it
Run this, and open http://127.0.0.1:8080 in a browser that has WebGPU.

    stet run

1. The forest opens on a few courts, and a panel says "Day 2: blue is prized".
2. Press **Find the trophy**. The view moves to a trinket in golden rays, and numbered pins mark where it has been. A card lists its owners, under the words "The trophy: Amos Mossbank's centerpiece on Day 1."
3. Close the card, and press **Flood with blue**. Blue things rain down, and within a minute the panel names another color.

You can also touch any trinket or bird to read about it, touch the ground to scatter a handful, or drag to wander.

## What's proved, and what's only tested
These promises are proved, for any length of step and whatever you do:
- Every trinket has exactly one location, and an unbroken history of owners.
- A thief takes only what he has seen, and never steals from a guarded court.
- Seeing more of a color never raises its value to a bird.
- A female chooses only a male who danced for her that day, and never passes over a dance that she scored higher.
- A still life holds just what lay in that court at that visit, and never changes.
- There's one trophy at most, and it's the same trinket all day.

The rules below give the details. **Only those marked as proved are proved,** and the proofs say nothing of a step that panics. Two gaps run through them all:
- What the page shows is only tested. That includes where things are drawn, where the view goes, and the words on the cards.
- Where it's proved what a male *picks*, it's only tested that he acts on it. What he must never do is proved of his whole *turn*, which comes once in each step.

## The rules
Distances are in units, and a bird is two long.

### Time
A day lasts two and a half minutes, and you can pause or hurry it. If your device asks for less motion, the forest starts paused. Scattering, flooding or sweeping sets it going. Every visit starts from the same forest, and nothing is saved.

### Trinkets and their stories
The 19,200 trinkets are never made or destroyed. You share one tin with the passers-by, so something that you scatter may already have a past. They lose things of every color but hardly any blue, and stop losing a color once the tin is down to 800 of it. They put back whatever has lain unwanted for about three minutes.

Touch a trinket to see its story, which goes on while you watch. No history is ever dropped, so the page starts at about 15 MB, and grows by 12 to 13 MB for each hour of the forest's time.

- **Proved:** each trinket is in one place (the tin, a patch of ground, a beak or a court) and no other. Moving one puts no other in a new place, and a beak holds one at most. One on the ground rests in its patch, and one in a court rests at a slot of that court.
- **Proved:** its history starts with the tin, and each change of owner takes it from whoever had it last. The last leaves it with whoever has it now, and nothing rewrites what came before.
- **Proved:** each change of owner is recorded once, with the second on the forest's clock, and the point where the trinket lay or a beak let it go.
- **Proved:** its story has a stop for each owner but the tin. A past owner's is where he parted with it, to about a hundredth of a unit.
- **Only tested:** a court's slots are inside it, but for a *spare* on its rim, and no two trinkets share one. A male is at his court when he sets one down, and a loose one lies outside every court. The clock is right, as is the point that something is scattered from, and a story's last stop is where the trinket is now. A male who threw it out is marked in his court, and the next stop is where it landed.

### What a color is worth
A *sight* is all that a bird takes in together: a look into a court, a look around or a glance. A bird remembers the colors of 240 trinkets at most. A male's sights leave out the last 20 loose trinkets that he counted. They also leave out his own court, so he can go on prizing a color that he stands among all day.

- **Proved:** after a sight, no color that was in it is worth more, and no other is worth less. The same goes for the percentages behind the bars on a male's card. Of two colors, the one that he remembers less is worth more.
- **Proved:** a bird's taste changes only by a sight of its own. For a male, that's of a court that he's beside, or of loose trinkets within 7 units. For a female, it's of the court that she's visiting.
- **Proved:** he makes room for a sight only by forgetting colors that aren't in it, oldest first, and remembers as much of it as then fits. So a color regains its worth only while he's looking at others. Once his memory is full, a sight of all eight changes nothing.
- **Proved:** a glance or a look around takes in something, unless it finds nothing near him, or finds one of those 20.
- **Only tested:** a look finds all that's near him, how much of that catches his eye, how often he looks, and that a female is at the court that she's visiting.

A full memory may ignore part of a sight, since he can't forget a color that he's looking at without making it dearer. In about one look into a court in eight, some color that's in it gets no cheaper.

### Favorites and fashion
Each male has his own order of the eight colors, which never changes and is the same on every visit. So no color wins ties because of its place in the tray. The fashion panel names the color that most males favor, or the earlier of two that have as many.

- **Proved:** no color is worth more to him than his *favorite*, and of several that are tied, it's the first in his order. His order is used for nothing else.
- **Proved of what he picks:** neither his order nor his favorite is consulted about what to fetch, steal or throw out.
- **Only tested:** his favorite gets the middle of his court, and keeps him at home. Of trinkets that are worth the same, he throws out the one that lies farthest out, however it got there. Places count outward in the order in which he fills them, so round each ring in turn, or from side to side in a pair of heaps.
- **Tested for every possible tie:** with all eight colors tied, each wins exactly 30 males. With two, each wins 100 to 140, and with three to seven, an equal share, give or take a third of it.
- **Only tested:** a flood ends a fashion within a minute, and blue comes back some minutes after its flood.

Males keep the little blue that's lost, so it may go on gathering in the courts. After six hours it can be over a fifth of all that's on show, and still the prize, with only half a flood left in the tin.

### Guarding and stealing
A male divides his time among searching, guarding, arranging and stealing. His *neighbors* are those whose courts he raids, which lie within 19 units of his own.

- **Proved:** a court is guarded exactly when its owner's body is within its ring, even if he's arranging or dancing, and nothing is stolen from it then. So a male who's at home before and after a step still owns all that was in his court.
- **Proved:** nothing is snatched from a beak, and you, the passers-by and the females take nothing that a male owns.
- **Proved:** a look into a court records just what's there. A thief makes for, and steals, only what he has seen in that court. With an empty beak he's allowed to take it, if it's still there and unguarded.
- **Checked at each look and each grab:** he learns what's in a court only from within 4.2 units of its middle, and takes only what's under his beak. It's proved that nothing gets round those checks.
- **Proved of what he picks:** unless he's after the trophy, he goes for the most valuable thing that he remembers there.
- **Only tested:** he does get near enough, he goes by his memory alone in choosing a court to raid, and thefts go on happening.

### The females
A female scores a court as she leaves off watching it, just before she takes in the sight. Each trinket earns her bar for its color, and double if no other color comes between the trinkets of that color. Empty places separate nothing. The spare is seen, but earns nothing and separates nothing.

A male is dancing whenever his card says so. That includes his hop to the spot, and a dance that he began for another female. Once he's dancing, he doesn't stop while any female is watching him.

- **Proved:** a visit is scored as above, and *counts* exactly when he's dancing as she leaves off. It goes to the day that's then on the clock. If he's dancing on any frame while she watches, it counts at the score that she gave it, at any pace or frame rate.
- **Proved:** as a day ends she chooses the male of her best visit that counted, or the earlier of two as good. She chooses nobody only if there was none.
- **Proved:** she sets out to celebrate only with the male whom she chose. That changes nothing about him, her taste, or who guards or owns what.
- **Only tested:** she first finishes the visit that she's flying to, watching or admiring. Then she flies to his avenue, and leaps among hearts for five seconds, which is no visit.
- **Only tested:** her bars are the right percentages. A male who's dancing wins her as an admirer if the score beats the running average of her scores, and she then gives off gold sparkles.

Of two visits that end in the same step, the earlier is that of the female with the lower number.

### The winner and the gallery
The fashion panel names yesterday's winner, and opens the gallery. A crown marks his bower until the next day ends.

- **Proved:** the male whom most females chose wins the day. A tie goes to the higher best visit that he was chosen for, and then to the earlier. Each male's choices and days are counted correctly.
- **Proved:** his court is kept as a *still life*, with every trinket that was in it at that best visit and no other, each where it lay. Nothing alters it afterward. The gallery has the latest twelve, and the oldest goes only to make room.
- **Only tested:** a still life's picture, buttons and caption, before and after a day of thefts and a lost GPU. The caption counts a trinket as still his if it's in his beak, or if he lost it and got it back.

Touch a trinket in a still life to see its story, or Tab to a picture and use the arrow keys and Enter. Following a trinket or a name closes the gallery. So does Escape or a touch beside it, which does nothing else.

### The trophy
Golden rays mark the trophy, its story says whose centerpiece it was, and the fashion panel finds it for you. The winner and his neighbors are *rivals* for it. Any other male treats it as just another trinket, and may steal it for its color or throw it out. While it's loose or in the tin, it's just another trinket to everyone.

- **Proved:** the *trophy* is the trinket in the place of honor of yesterday's still life, or else the next one outward, but never the spare. There's none just when yesterday left no still life, or no such trinket. It changes only as a day ends, and then no bird's taste changes and nothing moves.
- **Proved:** a rival sees as any male does. He too steals only what he has seen, and never from a guarded court.
- **Proved of what he picks:** if he hasn't got it and remembers it in a court, the court to raid is one where he has seen it. If he finds it there unguarded, it's the thing to steal, whatever its color is worth to him.
- **Proved:** on his way to where he last saw it he still takes in his glances, but nothing in his own turn changes his errand before his look is due. So he flies past anything loose, even the trophy itself if it has since been thrown out. The words "After the trophy" are picked for his card just then.
- **Proved:** he never lets it fall or sets about throwing it out, unless he had already begun to when the day changed. What he picks to throw out is worth no more to him than any of the rest.
- **Only tested:** who the winner's neighbors are, and that the court he raids is where he saw it last. While he remembers it in a court he steals nothing else, and if it's guarded he spends the rest of that raid watching it. If it has moved, he finds it gone, and has to come across it again.
- **Only tested:** a visitor or the patter of your handful can still call him off. If he remembers it in no court, or has it himself, he raids and turns aside as any male does. It makes him go stealing no more often, and yet it's stolen on nearly every day.
- **Only tested:** when he has it, he weighs a loose find against the least loved of the rest, which it would replace. But he weighs loot against all that he owns, so with a worthless trophy he may steal something and then throw it out.
- **Only tested:** an errand that's under way as the day ends is finished. A male who's making for the old trophy still takes it, and one who's throwing out the new one still does. One who's only on his way to spy has his look, and then goes by the new day's trophy.
- **Not tested:** the panel after a day that nobody won. It's tried with no trophy only before the forest has begun.

### Touching the forest
- **A touch finds** the trinket, bird or crown that's drawn in front, or else the nearest. So a trinket that's wholly hidden can't be touched until it's uncovered. A touch inside the trophy's ring finds the trophy, and one on its rays, or on sticks or hearts, passes through.
- **A male or his court** opens his card. It has his taste, how he spends his time, whether he's on guard, how often he has been chosen and how many days he has won. A full bar is a color that he doesn't remember at all.
- **A female** opens hers. It has her taste, the working of her last score, who leads with her today and whom she chose yesterday.
- **A name** on a bird's card, on the panel or in the gallery leads to that bird. The names in a story lead nowhere.
- **The crown** goes beneath the panels, as the pins do. Wherever it shows, it opens the winner's card and does nothing else, unless the gallery is open.
- **The ground** gets a handful from your tin, and holding pours. If anything falls, the males within 18 units go to look. While a card is open, a touch on the ground only closes it, as Escape does.
- **Flood** rains a color on the whole forest, such as yesterday's prize. **Sweep up** takes back whatever nobody has claimed of it, to make it rare again.
- **A press ends** when you leave the tab or the window, or open the browser's menu, since the page may never hear you let go. While a finger or a pen is on the forest the menu doesn't open, so a long press goes on pouring.

### The view and the panels
- Drag, pinch or scroll to look around. With the forest focused, the arrow keys move (finely, with Shift), + and - zoom, and Enter touches the mark in the middle of the window.
- However far out you are, a drag can bring any court, pin or crown clear of the panels. "Show all" and "Zoom out" bring back a forest that has been dragged aside.
- However you open a story, the view brings the trinket, its rays and its pins clear of the panels and buttons, and keeps up until you move it. It follows a female in the same way. For a trinket in the tin, it shows the last stop.
- If a path doesn't fit with the view as far out as "Show all", the trinket comes first, and then the latest stops. The view closes in on as much as fits, or stays out there if the pins have to lie on both sides of a panel. From far out, the crown turns faint if it would hide the trinket, though the story's own pins may lie over it.
- Touching a male or his name brings his whole court clear of the panels. The view takes him in too, unless there's no room for both.
- The panels fit any window of at least 320 by 380, or 568 by 320, and no button covers another. A small window leaves out the hints and the tin's count, and one under 480 high also leaves out the chart and the choice of kind. site/style.css lists the layouts.

## Working on it
To check a change, run `stet prove --thorough`, and then `stet test --thorough --scripts`. That takes about a quarter of an hour, and needs Chromium and Python 3.

| Folder of site/src | What's there |
|-|-|
| rules | The ledger, taste, the males' orders and theft, in whole numbers, with their claims |
| life | The land, the birds and the passers-by, with their claims. conduct.stet says what a male may do in his turn, and rivalry.stet has what a rival does differently |
| art | The shaders. There are no images, since each shape is cut from a quad |
| page | The frame loop, the camera, the pointer, the panels and the gallery |
| page_tests | The tests that open the page, in a file for each subject. opening.tests has the names and numbers that any change to the birds will alter |

Other tests lie beside what they test. In life, three onlookers watch the whole forest, and hold it against notes of their own:
- witness.tests notes every sight, theft and change of owner, through floods and an unruly viewer, at steps from no time at all to three seconds.
- matches.tests scores every visit of thirteen days by hand, works out each choice and winner, and sketches each still life.
- umpire.tests follows the rivals through twelve days, by what each has seen.

The page's tests cover touches, the keys, a lost GPU, the gallery in ten sizes of window, and the panels in about a hundred, for a mouse and for a finger. They look in the picture for courts, bowers, trinkets, birds, hearts, loot, the trophy's rays, a path and nightfall. They don't look for ferns, leaves, fireflies or an admirer's sparkles. test/menu.py checks that a long press opens no menu in Chromium's imitation of a phone, but that hasn't been tried on a real one, or with a pen. The page has only been run on Chromium's software GPU, so its frame rate on a real one is unmeasured.

The page uses Stet's look, icons, tooltips, dialog, list_keys, extra/gestures and extra/zoomable's buttons. It leaves out these parts:
- `Zoomable` itself scales markup, but the forest has to be redrawn at each scale.
- A dialog is modal, but the forest has to stay touchable behind a card.
- widgets/shortcuts isn't needed, since extra/gestures reads the camera's keys.
- extra/data_table has nothing to sort or select in the few lines of a score's working.
