# Borrowed Blue Things

A forest of 240 bowerbirds, drawn in the browser by WebGPU. Each male lays out buttons, petals and glass in front of his avenue of sticks, and dances for the females who come to look. He values a color by how seldom he has seen it, and divides his time among searching, guarding, arranging and stealing. Passers-by lose things of every color but hardly any blue, so blue is the prize until you change that.

    stet run    # serves it at http://127.0.0.1:8080, for a browser that has WebGPU

## What you can do
- **Touch a trinket** to see everyone who has owned it, and its path through the forest. The story goes on while you watch. However you open it, the view brings the trinket, its rays and its pins clear of the panels and buttons, and keeps up until you move it. If they can't all fit, the trinket comes first, and then the latest stops.
- **Touch a male or his court** to see his taste, how he spends his time, whether he's on guard, how many times he has been chosen and how many days he has won. A full bar is a color that he doesn't remember at all.
- **Touch a female** to follow her, clear of the panels, and see her taste, how she worked out her last score, who leads with her today and whom she chose yesterday. An admirer gives off gold sparkles, and one who's celebrating leaps among hearts.
- **Open the gallery** from the fashion panel, which names yesterday's winner. A crown marks his bower. Touch a trinket in a still life to see its story, or Tab to a picture and use the arrow keys and Enter.
- **Find the trophy** from the same panel, and watch the winner and his neighbors squabble over it. Golden rays mark it in the forest, its story says whose centerpiece it was, and a rival's card says when he's after it.
- **Touch a bird's name** on a bird's card, on the panel or in the gallery, to go to that bird. A male's whole court comes into view, clear of the panels.
- **Touch the ground** to scatter a handful from your tin, or hold to pour. If anything falls, the males nearby leave their courts to look. While a card is open, a touch on the ground only closes it.
- **Flood** the forest with yesterday's prize, and watch its fashion collapse. **Sweep up** whatever nobody has claimed, to make it rare again.
- Drag, pinch or scroll to look around, and pause or hurry time. However far out you are, a drag can bring any court, pin or crown clear of the panels. With the forest focused, the arrow keys move (finely, with Shift), + and - zoom, and Enter touches the mark in the middle of the window.

A day lasts two and a half minutes. If your device asks for less motion, the forest starts paused. Scattering, flooding or sweeping sets it going.

## How the females choose
- **Her score.** She scores a court as she leaves off watching, just before she takes in the sight. Each trinket earns her bar for its color, and double if no other color comes between the trinkets of that color. Empty places separate nothing, and the spare on the rim is seen, but earns nothing and separates nothing. A male who's dancing wins her as an admirer if the score beats the running average of her scores.
- **Her choice.** A visit counts if he's dancing as she leaves off, and once he's dancing he doesn't stop while any female is watching him. When the day ends she chooses the male of her best visit that counted, or of two as good, the earlier. She finishes the visit in hand, flies to his avenue, and celebrates for five seconds. That's no visit and no sight, and nothing to him.
- **The court of the day.** The male whom most females chose wins. A tie goes to the higher best visit that he was chosen for, and then to the earlier. His bower is marked until the next day ends, and his court is kept as a still life, as it lay at that visit. The gallery has the latest twelve.

## The trophy
- **What it is.** The *trophy* is the trinket in the place of honor of yesterday's still life, or else the next one outward, but never the spare. It lasts as long as the crown. With no winner, or no such trinket, there's none.
- **Who wants it.** The winner and his neighbors are *rivals*. When a rival goes stealing, he makes for the neighbor's court where he last saw the trophy. If it's there and the owner is out, he takes it, whatever its color is worth to him. He sees what he passes on the way, but no loose find turns him aside, though a visitor or the patter of your handful may. If he remembers it in no court, or has it himself, he raids as any male does. He goes stealing no more often than before.
- **He has to have seen it.** The ticket sends him to whichever neighbor's court it has got to, but a thief chooses only among objects that he has seen, and that rule comes first. So once it has moved, he finds it gone, and has to come across it again. Even so, in one run of 24 days it was stolen 58 times, and on every day.
- **He keeps it.** A rival never throws the trophy out, but parts with the least loved of the rest. An errand that's under way as the day ends is finished. Loose or in the tin, the trophy is like any other trinket.

## The rules
What's proved holds for any length of step, and whatever the viewer does. The claims are in site/src/rules and site/src/life, where conduct.stet says what a male may do in his *turn*, which comes once in each step.

Two gaps are shared by several rules:
- **What the page shows is only tested:** where things are drawn, what the view keeps clear of the panels, the cards, the panel, the crown, the trophy's mark, the gallery, and a story's words, times, thread and pins.
- **Where it's proved what a male *picks*, it's only tested that he acts on it.** What he must never do is proved of his whole turn.

**Every trinket has exactly one location.**
- Proved: each of the 19,200 is in one place (the tin, a patch of ground, a beak or a court) and no other. Moving one puts no other in a new place, and a beak holds one at most. One on the ground rests in its patch, and one in a court rests at a slot of that court.
- Only tested: the slots are inside the court (but for a spare one on its rim), no two trinkets share one, a male is at his court when he sets one down, and a loose one lies outside every court.

**Every trinket has an unbroken history of owners.**
- Proved: its history starts with the tin, each change of owner takes it from whoever had it last, the last leaves it with whoever has it now, and nothing rewrites what came before.
- Proved: each change of owner is recorded once, in a *deed*, with the second on the forest's clock, and the point where the trinket lay or a beak let it go. Its story has a stop for each owner but the tin. A past owner's is where he parted with it, to about a hundredth of a unit (a bird is two long).
- Only tested: the clock, the point that something is scattered from, and that the story's last stop is where the trinket is now.

**A thief chooses only among objects that he has seen.**
- Proved: a look into a court records just what's there. He makes for, and steals, only what he has seen in that court.
- Checked at each look and each grab, which is refused if he's too far off: he learns what's in a court only from within 4.2 units of its middle, and takes only what's under his beak. It's proved that nothing gets round those checks.
- Proved of what he picks: unless he's after the trophy, it's the most valuable thing that he remembers there.
- Only tested: he does get near enough, and he goes by his memory alone in choosing a court to raid.

**A thief never steals from a guarded court.**
- Proved: a court is guarded exactly when its owner's body is within its ring, and nothing is stolen from it then. So a male who's at home before and after a step still owns all that was in his court. Nothing is snatched from a beak, and the viewer, the passers-by and the females take nothing that a male owns.
- Proved: the rules do let a thief with an empty beak take what he saw in an unguarded court, if it's still there.
- Only tested: thefts go on happening.

**Seeing more of a color never raises its value to him.** A *sight* is all that a bird takes in together: a look into a court, a look around, a glance, or a female's look at a court. A bird remembers the colors of 240 trinkets at most. The last 20 loose trinkets that he counted are no part of a sight.
- Proved: after a sight, no color that was in it is worth more, and no other color is worth less. The same goes for the percentages behind the bars on a male's card. Of two colors, the one that he remembers less is worth more.
- Proved: a bird's taste changes only by a sight of its own. For a male, that's of a court that he's beside, or of loose trinkets within 7 units. For a female, it's of the court that she's visiting.
- Proved: he makes room for a sight only by forgetting colors that aren't in it, oldest first, and remembers as much of it as then fits. So a color regains its worth only while he's looking at others, and once his memory is full, a sight of all eight changes nothing.
- Proved: a glance or a look around takes in something, unless it finds nothing near him, or finds one of those 20.
- Only tested: a look finds all that's near him, how much of that catches his eye, how often he looks, and that a female is at the court that she's visiting.
- Only tested: fashions move. A flood ends one within a minute, and blue comes back some minutes after its flood.

**No color wins ties because of its place in the tray.** Each male has his own order of the eight colors, which never changes and is the same on every visit.
- Proved: no color is worth more to him than his *favorite*, and of several that are tied, it's the first in his order. His order is used only to find his favorite.
- Proved of what he picks: neither his order nor his favorite is consulted about what to fetch, steal or throw out. (Of those that are worth the same, he throws out the one that lies farthest out, however it got there.)
- Only tested: his favorite gets the middle of his court, and keeps him at home.
- Tested for every possible tie, on all 240 males: with all eight colors tied, each wins for exactly 30. With two, each wins for 100 to 140, and with three to seven, for an equal share, give or take a third of it. Where two colors have as many males, the panel names the earlier one.

**A female chooses only a male who danced for her that day, and never passes over a dance that she scored higher.**
- Proved: a visit counts exactly when he's dancing as she leaves off. It goes to the day that's then on the clock, and is scored as described above, by her bars before she takes in the sight.
- Proved: if he's dancing on any frame while she watches, he still is when she leaves off, so that visit counts, at the score that she gave it. That holds at any pace or frame rate.
- Proved: as a day ends she chooses the male of her best such visit, or of the earlier of two as good, and nobody only if there was none. The day's winner and his best visit follow the rule above, ties included, and each male's choices and days are counted correctly.
- Proved: she sets out to celebrate only with the male whom she chose, and celebrating changes nothing about him, her taste, or who guards or owns what.
- Only tested: she does go, after the visit in hand, and stays five seconds, her bars are the right percentages, and admirers are won by the same score.

**A still life shows just what lay in that court at that visit, and never changes.**
- Proved: it's the winner's best visit, with every trinket that was in the court and no other, each where it lay. Nothing alters it afterward, and the oldest goes only to make room for a thirteenth.
- Only tested: its picture, buttons and caption, before and after a day of thefts and a lost GPU.

**There's one trophy at most, and it's the same trinket all day.**
- Proved: it's the centerpiece of yesterday's still life, and changes only as a day ends. There's none just when yesterday left no still life, or one with nothing but a spare.
- Not tested: the panel after a day that nobody won. It's tried with no trophy only before the forest has begun.

**Being the trophy changes no color's worth to any bird.**
- Proved: when a trinket becomes the trophy, no bird's taste changes and nothing moves. A rival sees as any male does, and he too steals only what he has seen, and never from a guarded court.

**A rival goes for the trophy, and keeps it.**
- Proved: he never lets it fall or sets about throwing it out, unless he had already begun to when the day changed.
- Proved: while he's on his way to where he last saw it, nothing in his own turn changes his errand before his look is due, and he still takes in his glances. The words "After the trophy" are picked for his card just then.
- Proved of what he picks: if he hasn't got it and remembers it in a court, the court to raid is one where he has seen it. If he finds it there unguarded, it's the thing to steal. The thing to throw out is worth no more to him than any of the rest.
- Only tested: who the winner's neighbors are, that the court is the one where he saw it last, that a visitor or your handful can still call him off, that with no trophy to go for he raids and turns aside as before, and that he goes stealing no more often.

Besides the proofs, a test called the *witness* (site/src/life/witness.tests and diary.tests) watches the whole forest with its visitors, scolding, floods and an unruly viewer, at steps from no time at all to three seconds. He keeps his own record of every sight, theft and change of owner, and holds each bird's memory and each trinket's deeds and path against it. In matches.tests he also scores every visit of thirteen days by hand, works out each choice and winner, and sketches each still life. In umpire.tests he follows the rivals through twelve days, by his own notes of what each has seen.

Nothing else is proved, and the proofs say nothing of a step that panics. Tests cover the males' habits, arranging, the visitors, floods, the camera, what a touch finds, what ends a press, the keys, a lost GPU, the gallery in ten sizes of window, and the panels and their buttons in about a hundred, for a mouse and for a finger. Those at the top of site/src open the page with a GPU, and look in the picture for courts, bowers, trinkets, males, females, hearts, loot, the trophy's mark, a trinket's path and nightfall. They don't look for ferns, leaves, fireflies or an admirer's sparkles. The page has only been run on Chromium's software GPU, so its frame rate on a real one is unmeasured. A long press hasn't been tried on a real phone, or with a pen.

## The owner's decisions
- **A full memory may ignore part of a sight,** since he can't forget a color that he's looking at without making it dearer. In about one look into a court in eight, some color that's in it gets no cheaper.
- **A male doesn't count his own court,** so he can go on prizing a color that he stands among all day.
- **Blue may go on gathering in the courts over many hours.** Males keep the little that's lost. In one forest that was left alone, it was over a fifth of all that was on show after six hours, though still the prize, and the tin had only half a flood of it left.
- **No history is ever dropped.** The page starts at about 15 MB, and grows by 12 to 13 MB for each hour of the forest's time.

## Where the brief was silent
- A court is guarded whenever its owner is at home, even if he's busy arranging or dancing.
- A path marks each owner at the point where he parted with the trinket. So a male who threw it out is marked in his court, and the next stop is where it landed.
- Trinkets are never made or destroyed. You share one tin with the passers-by, who put back whatever has lain unwanted for about three minutes. So something that you scatter may already have a past.
- A touch finds the trinket, bird or crown that's drawn in front, or else the nearest. So a trinket that's wholly hidden, as in a heap, can't be touched until it's uncovered. A touch inside the trophy's ring finds the trophy. A touch passes through its rays, and through sticks and hearts.
- A press ends when you leave the tab or the window, or open the browser's menu, since the page may never hear you let go. While a finger or a pen is on the forest the menu doesn't open, so a long press goes on pouring.
- The places of a pattern count "outward" in the order in which he fills them, so round each ring in turn, and from side to side in a pair of heaps.
- He's dancing whenever his card says so, which includes his hop to the spot, and a dance that he began for another female.
- The visit in hand is the one that she's flying to, watching or admiring when the day ends.
- Of two visits that end in the same step of the forest's clock, the earlier is that of the female with the lower number.
- A winner still owns a trinket that's in his beak, or that he lost and got back.
- Following a trinket or a name out of the gallery closes it, since the story or the bird is in the forest. The names in a trinket's story lead nowhere.
- The crown goes beneath the panels, as the pins do. Wherever it shows, a touch on it opens the winner's card and does nothing else, unless the gallery is open, when a touch beside that only closes it.
- A male's neighbors are those whose courts he raids, which lie within 19 units of his own. One who's no rival treats the trophy as any other trinket, so he may steal it for its color, or throw it out.
- While a rival remembers the trophy in a court, he steals nothing else. If it's guarded, he spends the rest of that raid watching it. On his way there he passes by anything loose, even the trophy itself if it has since been thrown out.
- A rival who has the trophy weighs a loose find against the least loved of the rest, since that's what it would replace. On a raid he still weighs loot against all that he owns, as before, so with a worthless trophy he may steal something and then throw it out.
- Spying, making for a trinket and throwing one out are each an errand. So a male who's making for the old trophy as the day ends still takes it, and one who's throwing out the new one still does. One who's only on his way to spy has his look, and then goes by the new day's trophy.
- Touching a male brings his court into view just as following his name does. The view takes in the male too, unless there's no room for both, when his court comes first.
- A path fits if it does with the view as far out as "Show all" takes it. The view then closes in on as much as fits, or stays out there if the pins have to lie on both sides of a panel. For a trinket in the tin, it shows the last stop. From far out, the crown turns faint if it would hide the trinket. The story's own pins may still lie over it.
- "Show all" and "Zoom out" also bring back a forest that has been dragged aside.
- The panels fit any window of at least 320 by 380, or 568 by 320, and no button covers another. To make room, a small window leaves out the hints and the tin's count, and one under 480 high the chart and the choice of kind.
- Every visit starts from the same forest, and nothing is saved.

## The code
| Folder of site/src | What's there |
|-|-|
| rules | The ledger, taste, the males' orders and theft, in whole numbers, with their claims |
| life | The land, the birds and their errands, the passers-by, the stories, the females' scores and choices, and the trophy, with their claims |
| art | The shaders. There are no images, since each shape is cut from a quad |
| page | The frame loop, the camera, the pointer, the panels and the gallery |

The page uses Stet's look, icons, tooltips, dialog and list_keys (for the gallery), extra/gestures and extra/zoomable's buttons. It leaves out `Zoomable` itself, which scales markup, since the forest has to be redrawn at each scale. The cards aren't dialogs, which are modal, since the forest has to stay touchable behind them. It leaves out widgets/shortcuts too, since extra/gestures already reads the camera's keys, and extra/data_table, since the working of a score is a few lines of a sum, with nothing to sort or select.

To check a change, run `stet prove --thorough`, and then `stet test --thorough --scripts`. The tests that draw take several minutes. test/menu.py needs Python 3, and checks in Chromium's imitation of a phone that a long press opens no menu.
