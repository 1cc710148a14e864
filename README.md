# The Cart Chooses

A puzzle in twelve mines. You give a cart one shove, and its speed alone decides every fork and gap. The goal is to visit every chamber.

Turn the dial to a strength, pick a ballast, and press **Shove**. After the run, the dial is colored with every notch that would have gone the same way. Turn to a colored notch to see its route on the map, with the cart's speed at each sign, and use that to aim the next shove. From the fourth mine on, no one ballast reaches every chamber. The keys are ← and → for the dial, 1 to 3 for the ballast, and S to shove.

    stet run --watch    # serves the page, and prints its address
    stet test           # some of the tests need Chromium
    stet prove
    stet release        # writes the site to site/dist

It's written in Stet, whose pages are experimental. This one has only been tried in Chromium.

## The rules that it keeps

These are proved, for any maze and not just these twelve:

- A strength is a whole notch from 1 to 60.
- The range that's recorded for a shove holds every notch that takes the same route with that ballast, and no other. Such notches always form one unbroken range.
- A gem is only ever in a chamber that some strength and ballast reach. Every chamber has a gem, so every mine can be finished. That's checked each time a mine is made, and a maze that fails is refused. That these twelve aren't refused is only tested.
- At a fork or a gap, a cart at or over the threshold takes the fast branch, and any slower one takes the slow branch.
- Every run ends.
- A mine is complete just when the recorded routes visit all of its chambers. A replay adds nothing to the record, and starting over keeps the best scores.

The proofs take the physics in rules/cart.stet as given. Its numbers are tested against answers that were worked out separately.

These are only tested:

- All that's drawn and written, including that the dial and the map show the recorded ranges and routes. The cart's animation is checked against its route for every launch in every mine.
- A route has the color of the chamber that it ends in, or is gray if it stalls. Different routes with the same ending get different shades.
- Par is one and a half shoves for each chamber, rounded down. It earns three stars, up to one more shove for each chamber earns two, and any finish earns one. Stalls count, but replays and shoves after the finish don't.
- Three shoves in a row that find no new chamber bring a hint.
- Changing the controls or the mine during a ride skips to its end, and the shove counts.
- Progress is saved in the browser, and shared between its tabs. A shove is saved when its ride ends, so a reload before then forgets it.
- The sounds play without an error. Nobody has listened to them.

## The code

It's all in site/src.

| Where | What it has |
|-|-|
| rules/ | The cart, the maze, ranges, gems and the logbook, with their proofs |
| digging/, levels.stet | The mines, which are dug from fixed seeds when the page is built |
| shapes/ | The geometry of rails, rock, rides and the dial |
| game.stet, progress.stet | The page's state, and what's saved |
| views/ | The map and the controls, each with its styles |

A change to digging/ or to the physics digs different mines. The page tests know the first mine's answers, which are listed in playing.tests.

The page uses Stet's look, icons, dialogs, tooltips and shortcuts, and extra/zoomable for the map. It leaves out widgets/toasts, since a hint or a win should stay in view and not cover the controls, and widgets/tabs, since twelve mines with their sketches don't fit in a row.
