# The Cart Chooses

A puzzle in twelve mines, and some thirty thousand wild ones. You give a cart one shove, and its speed alone decides every fork and gap. The goal is to visit every chamber.

Turn the dial to a strength, pick a ballast, and press **Shove**. After the run, the dial is colored with every notch that would have gone the same way. Turn to a colored notch, or choose its range from the list, to see its route on the map, with the cart's speed at each sign, and use that to aim the next shove. From the fourth mine on, no one ballast reaches every chamber. The keys are ← and → for the dial, 1 to 3 for the ballast, and S to shove.

    stet run --watch    # serves the page, and prints its address
    stet test           # some of the tests need Chromium
    stet test --scripts # also times the built site, and tries keyboards, windows and high contrast
    stet prove
    stet release        # writes the site to site/dist

It's written in Stet, whose pages are experimental. This one has only been tried in Chromium.

## Wild mines

**A wild mine's code, such as M-42, is its name:** a size, then a number from 1 to 9999. S has 5 chambers, M has 7 and L has 9. A code digs the same mine on every device and in later versions, within a second, and that mine is fair:

- Each chamber is reached by at least three notches of one ballast, and no one ballast reaches every chamber.
- There's a gap and a heap of ore, and some launch rides every track.
- At most 60 of the 180 launches stall.
- Every route has its own color.

**The list of mines has four ways in.**

- "Today's mine" is M-1 on 1 January 2027, and one higher each day by the player's own calendar, going round both ways between 9999 and 1. Midnight changes what's offered, and never the mine being played.
- "New mine" picks at random among a size's codes with no saved progress, or among all if there are none. A mine that was started over still has progress, and one that damage has wiped has none.
- The field takes a code. Case, leading zeros and spaces, wherever they are, don't matter, and the hyphen is optional. Anything else is refused, with an example.
- The ten wild mines last shoved in are listed, newest first. Replays don't count, and starting over doesn't move a mine.

**A wild mine's address ends in `?mine=M-42`,** and the twelve's has no code.

- An address with a code opens that mine, whatever other tabs have entered. That counts as entering it, even on a reload.
- With no code, the mine last entered in any tab opens, wild or not. So it does with a bad or empty code, along with a message that can be dismissed.
- Changing mines adds no step to the browser's history.

**It plays as the twelve do,** with par, stars, hints, marks, replays, starting over and a best score. Its progress is saved whether it's listed or not. Once it's complete it offers "Another mine", a new one of the same size. "Next mine" and the ending count only the twelve, and the ending offers today's mine.

**It also keeps a first score:** all shoves up to its first finish, including any that starting over wiped. Replays are free, but a launch that's made again after starting over isn't a replay. The first score shows beside the best when they differ, in the list and under the map.

**"Share" copies the mine's link,** and says so. If the browser won't copy, the text is shown instead. It gives away no launch, and no ride's result before the ride is over. Once there's a first score, this line comes before the link, with that score's stars:

    The Cart Chooses M-42: 9 shoves, par 10 ★★★

## Miles per hour

**The switch beside Shove chooses km/h or mph** for every speed on the page: the signs, their tags, the dial, the speedometer and the report. Weights stay in kilograms.

- It changes only what's written, and never a mine, a route, a range, a hint or a score. It takes effect at once, costs no shove, doesn't move the dial, and lets a ride roll on.
- The game starts in km/h. The choice is for every mine, is kept in the browser under `unit`, and reaches its other tabs. It's in no link, and "Share" doesn't copy it. If it can't be read, the game uses km/h and says nothing.

**Numbers in mph are whole, and less than 1 mph from the truth.** A mile is 1.609344 km.

- A sign rounds up, and has that number on the map, in its tag and in the report.
- A cart's speed rounds down, unless the cart is fast enough for the sign that it's at and would then read under it. There it shows the sign's number. So the numbers always agree with the way that the cart goes, and no tag says "17 < 17" or "17 ≥ 18".
- An mph is coarser than a km/h, so two signs that differ by 1 km/h may have the same number.

**Between two places, the speedometer never turns back,** in either unit. It moves only from the number that the cart left with toward the one that it arrives with. It's eased and doesn't follow the slope, so between places it can be several mph off. At ore it arrives first, and then drops as the ore is scooped.

## Saves, the ending and the dial's marks

**Damage costs only the mine that it's in.**

- A mine's saved entry is damaged if it can't be read, has a shove that isn't a real launch, or has a best or first score that isn't a whole number of 1 or more. So it is if its count of wiped shoves is impossible. That mine starts afresh, with no best score. Every other mine keeps its shoves and best score.
- If the save can't be read at all, every mine starts afresh. That includes any text that isn't JSON, wherever the slip is. A mine with two entries counts as damaged.
- A message names the damaged mines, and wild ones by code. It says that it was all of them only if no mine was spared. It stays until it's dismissed, through shoves and reloads, and then doesn't return for the same damage. The game can be played while it shows.
- The old text is kept in the browser, under `progress.unread`.
- A best score of 1 or more is believed, even if it was edited by hand.

**A name that the game doesn't know, anywhere in the save, costs nothing that can still be read.**

- It brings the message "Part of the save couldn't be read, so some progress may be missing." So does a value that can't be read in one of the save's own flags, outside any mine. The game never guesses what was meant.
- What's under that name is left out of the next save, and the old text is kept under `progress.unread`, which holds only the latest such text. The message stays until it's dismissed, and doesn't return for the same name.
- A shove whose `strength` or `ballast` is misspelled isn't a real launch, so that's damage, and is told just as that. A save with both kinds brings both messages, and each is dismissed by itself.
- A save that this version or an earlier one wrote brings no such message, unless an earlier one had carried a misspelled mine's name over into it.

**A mine is finished once it has a best score,** even if it was started over since.

- "Next mine" goes to the first unfinished mine after this one, going round from the twelfth to the first. When there's none, any of the twelve that's complete shows the ending in place of the button. It never leads back to the same mine, even if a save that was edited by hand has that one complete with no best score.

**The dial can be read without color.**

- Wherever two known ranges touch, on the dial and on each ballast's strip, there's a divider.
- A range that ends in a stall is striped, even if it passes a chamber first.
- The panel lists the chosen ballast's known ranges in notch order, in the headline's words, and marks the one that the dial is on. Choosing a row turns the dial to its lowest notch, and costs no shove. With no known range there's no list.
- At 1280 by 800, the whole dial stays in view while the list is scrolled.
- None of these shows a ride's result before the ride is over, or anything about an untried notch.

## Keyboards, windows and high contrast

**The shortcuts work on any keyboard layout.**

- Without Shift, the top row's keys in the places of 1, 2 and 3 choose the ballasts, whatever they type. So does any other key that types one of those digits.
- Any key that types an s shoves, without Shift. So does the key in S's place on a US keyboard if it types a letter that isn't Latin, such as "ы" or an Indian vowel sign, with Shift or without. If it types another Latin letter, as on Dvorak, it does nothing.
- No shortcut acts in the code field, behind a dialog, or with Ctrl, Alt or Meta.
- The Czech 1 types "+" and the Thai 3 types "-". While the map has the focus those still zoom it, and choose the ballast as they're let go. A key that an input method takes while it's composing is no shortcut. AltGr counts as Alt only where the browser says that it is.

**In any window from 320 wide and 200 high, with text from 16 to 24 pixels, the whole map is drawn at least 220 pixels wide.** No words run over others, and nothing scrolls sideways.

- The panel narrows to leave the map that room, and goes under it in a window that's narrower than 476 pixels, or 604 with the largest text. Where that isn't enough, as at 460 by 340, or at 568 by 280 after a win in a large mine, the page scrolls up and down and the map doesn't shrink.
- The game's title may be cut short. The messages, a toast and the zoom buttons still lie over the map, and a long message scrolls in its box. A view that's zoomed in, as a phone's is for a ride, shows only part of the map.

**With forced colors, as in a high-contrast theme, all words and numbers outside the map have a contrast of at least 4.5 to 1,** disabled controls apart.

- They take the theme's own colors, so a theme that a player has made fainter than that stays so. The map and the routes keep the game's colors.
- The chosen ballast and the marked row have the theme's highlight. The needle is just its tip, so it hides no numeral, and only the stars that were earned are shown.

## The rules that it keeps

### Proved

**The cart and the mine.** These hold for any maze, and not just the twelve.

- A strength is a whole notch from 1 to 60.
- At a fork or a gap, a cart at or over the threshold takes the fast branch, and any slower one takes the slow branch.
- A cart's first speed and weight come from the strength and the ballast. After that, only slopes, drag and ore change them. Ore never speeds a cart up, and nor does rolling forward on the level or uphill.
- Every run ends, and only in a stall or at the end of a line.
- A gem is only ever in a chamber that some strength and ballast reach. Every chamber has exactly one, so every mine can be finished.
- A maze is refused just when it's empty, has a track that doesn't lead to a later place, or has a chamber that no launch reaches.

**The dial and the signs**

- A shove's range holds every notch that takes the same route with that ballast, and no other. Such notches always form one unbroken range, and no notch is in two.
- The dial has one range for each of the mine's shoves that wasn't a replay, and no others.
- A divider goes between two neighboring notches just when both are known and they take different routes.
- A faint ribbon follows its range's route.
- In mph, the number for a sign, or for a cart's speed at a place, is less than 1 mph from the truth. In km/h it's the threshold itself, or the speed rounded down. In both, a cart's number is at or over a sign's just when the cart is fast enough for it.
- Given a cart's speeds and the signs at both ends of a track, the speedometer starts and ends on their numbers, and never turns back or overshoots between them. That a ride hands it the right speeds and signs, and steps through it in order, is only tested.

**Scores and hints,** in the twelve and in wild mines

- A mine is complete just when all of its chambers are marked as visited. That the right ones are marked is only tested.
- The score counts shoves up to the one that completed the mine. Stalls count, but replays and shoves after the finish don't.
- No move in the game loses a best score or makes it worse. A new shove changes it only if the mine is then complete, and leaves the lower of the old best and the mine's score.
- No move changes a first score once it's set. Until then, every shove that starting over wipes still counts toward it. A new shove sets it just when a wild mine has none and is then complete, to those wiped shoves plus the mine's score.
- There's a hint just when the mine isn't complete and the last three shoves, not counting replays, found no new chamber. It's for a chamber that hasn't been visited, and its ballast and ten notches hold an untried launch that gets there.

**Saved progress, and choosing a mine**

- A replay changes nothing in the save. Any other shove is added to its own mine's shoves. Starting over wipes that mine's shoves and keeps its best score. Neither touches another mine's shoves or scores, and no two mines share an entry in the save.
- The page starts a mine over only after the player has said yes. This one rests on Stet's experimental model of a page.
- No save, however it was edited, gives a best or first score under 1.
- In a damaged save, each mine gets just the shoves and scores in its own entry, or none if that one is damaged, whatever the others hold. Finding the entries, and telling which are damaged, are only tested.
- Dismissing either message about the save changes no mine's shoves or scores. No shove, starting over or dismissing of damage clears the save's note that a part couldn't be read. Finding unknown names, and showing the message, are only tested.
- "Next mine" never leads to a finished mine, and skips no unfinished one. There's no next mine just when all the others are finished.
- "New mine" picks among just the codes of its size with no progress, or all of that size if there are none. What counts as progress, and the pick itself, are only tested.

### Where the proofs stop

- **They cover what's worked out, and not what's shown.** None says what's drawn or written, or that the page hands the right mine, launch, speed and unit to the rules.
- **They take the game's numbers as given,** and their claims restate the formulas in rules/cart.stet. Those are tested against answers that were worked out separately. Which places count as chambers, and a hint's three shoves and ten notches, are also only tested.
- **That progress comes back after a reload is only tested.** No proof covers writing the save, the browser's storage, or getting the same shoves and scores back from an undamaged save. Nor does one stop new code from replacing the whole save. These can lose progress with no message:
  - If two tabs shove within about a tenth of a second, one shove may be lost.
  - An edit that leaves a sound save, such as deleting a whole entry or giving it another mine's name, can't be noticed.
  - If the site goes back to a version from before wild mines, that drops their first scores when it saves. A later shove can then set a different one.

### Checked as it runs

Each of these would be a panic, and the tests show that none happens in the twelve mines, or for any code.

- Each time a mine is made, its maze is checked as above.
- A wild mine's fairness is checked each time that it's dug. The digger tries mazes until one passes, and gives up after 20,000.
- A mine has at most ten chambers, four routes that end in any one of them, and seven that stall, since there are no more colors.

### Only tested

- All 29,997 codes are dug, and each mine is judged fair from its 180 runs, without the digger's own check. No two are alike, and their layouts and routes still have the fingerprints in wild.tests. Those tests run as native code. `stet test --js site/src/wild.tests` runs them on the page's JavaScript, which gave the same fingerprints.
- In Chromium, the code of each size that takes longest to dig opens within a second with 500 wild mines saved, and those add under a tenth of a second to a shove or to opening the list. On the machine that it was written on, that was 0.24 and 0.03 seconds. No phone has been timed.
- Reading a code, today's code, the address, the ten listed wild mines, and what "Share" copies.
- All that's drawn and written. For every notch of every ballast in the twelve and in a wild mine of each size, drawing.tests compares the dial, the strip, the ribbon, the speed tags and the headline with a real run. It also reads back each range's color, dividers, stripes and row in the list, and each mine's signs and arrows. It reads the markup, and not pixels. The cart's animation is checked against its route for every launch in the twelve and in sixty wild mines.
- In mph, the same fifteen mines' signs are read back, and so are the dial, the tags and the report at both ends of every range. Switching changes no range, route, hint, score or save, leaves a ride rolling, and never has both units beside speeds. The choice is kept, reaches other tabs, and falls back to km/h.
- At each place, the speedometer has the speed that the rules used, and agrees with any sign there. Between places it moves only toward the next number, in either unit, for every launch in the twelve and in sixty wild mines.
- The bright ribbon jumps and stalls just where the chosen notch's cart does. A faint one has the shape of its range's middle notch.
- A route has the hue of the chamber that it ends in, or is a warm or a cool gray if it stalls, and keeps its color as others are found. In each mine, wild ones included, different routes' colors are at least 0.08 apart in Oklab, about four times the least that can be noticed, and at least 0.25 from an untried notch. That's for full color vision, and ribbons that aren't chosen are fainter. No color-blind player has tried the marks.
- Doing what a hint's words say finds the jewel that they name, in the twelve and in nine wild mines.
- The twelve's layouts, routes and pars are still the ones in surveys.txt.
- Par is one and a half shoves for each chamber, rounded down. It earns three stars, up to one more shove for each chamber earns two, and any finish earns one.
- The map, the notice and every control fit without scrolling on fifteen phone and tablet screens, from 320 by 568 up. The report and the list may run on below them, and the list stays put as its rows are chosen.
- The map's width, overlapping words and sideways scrolling are checked on each kind of screen and dialog, with text of 16 and 24 pixels, in the smallest window and on each side of the widths at which the layout changes. Other fonts wrap differently, and haven't been tried. Labels within the map aren't compared with each other.
- The shortcuts, for some thirty things that a key may type, in each of eight places and with each modifier. French, Czech, Russian and Dvorak keys are also sent to Chromium. No real keyboard has been tried.
- Contrast is measured in the pixels of Chromium's dark and light forced colors, on each kind of screen and dialog. Windows' own themes haven't been tried.
- A phone's view moves in for a ride, and any view that's zoomed in keeps the cart in sight, in a tall frame or a wide one.
- Changing the strength, the ballast or the mine during a ride skips to its end.
- Progress is saved in the browser, and shared between its tabs. A shove is saved as soon as it's made, so it counts even if the page is reloaded or closed during its ride. The tab that it's made in shows the result only when the ride is over.
- Each of twenty-four kinds of damage costs just the mines that it's in, through a shove and a reload, and the old text is kept aside. The message names just those mines, and goes from every tab once it's dismissed. It lies over the top of the map, and covers no control.
- Each name in a save is misspelled in turn, and a name is added to each of its objects, alone and beside damage. The player is told, and keeps the rest. A save in each earlier layout comes back with no message.
- The sounds play without an error, and the fanfare comes just when the cart rolls into the last chamber. Nobody has listened to them.

## The code

It's all in site/src. The scripts in test/ drive the built site in Chromium, with the helpers in test/support.

| Where | What it has |
|-|-|
| rules/ | The cart, the maze, ranges, gems and the logbook, with their proofs |
| digging/, levels.stet | The mines, which are dug from fixed seeds when the page is built |
| code.stet, wild.stet, mine_id.stet | Codes, the wild mines that the page digs from them, and what any mine is known by |
| shapes/ | The geometry of rails, rock, rides and the dial, and the speedometer's easing |
| game.stet, address.stet, progress.stet, save_names.stet | The page's state, its address, what's saved, and the names that a save may have |
| share.stet, copier.stet | What "Share" copies, and the clipboard |
| hint.stet, jewels.stet, story.stet | Hints, the routes' colors, and the words for a run |
| units.stet | The numbers that are shown for signs and speeds, in km/h or mph |
| views/ | The map and the controls, each with its styles |

A change to digging/ or to the physics can dig different mines, which would then lie under players' saved shoves and best scores. surveys.tests and wild.tests fail if that happens, and say what to do. The page tests know the first mine's answers, which are listed in playing.tests.

The page uses Stet's look, with its segmented buttons for the unit, and its icons, dialogs, tooltips and shortcuts, a toast for "Share", and extra/zoomable for the map. A hint, a win and the messages about the save and bad links aren't toasts, since they should stay in view and not cover the controls or the list of mines. It leaves out widgets/tabs, since twelve mines with their sketches don't fit in a row, and extra/data_table, since the list of ranges is one column of buttons in a fixed order.
