# The Cart Chooses

This is a puzzle that's played in a browser. You give a mine cart one shove, and its speed alone decides which way it goes at every fork and gap. The goal is to visit every chamber, in as few shoves as you can. There are twelve named mines, and some thirty thousand wild ones that are dug from codes.

## Starting it

Run this in the project's folder, and open the address that it prints.

    stet run --watch

The game is written in Stet, whose pages are experimental. It has only been tried in Chromium.

## Winning First Shift

The game opens in First Shift, which has three chambers. Leave the ballast on **Empty**. Turn the dial to each of these strengths, press **Shove**, and let the cart come to rest.

| Strength | The headline then says |
|-|-|
| 24 | Notches 20–28: Emerald |
| 10 | Notches 7–18: Sapphire |
| 50 | Notches 36–60: Ruby |

The page says "Every chamber visited, in 3 shoves!", gives you three stars, and offers the next mine.

Each shove colored all the notches that would have gone the same way. Turn to a colored notch to see its route on the map, with the cart's speed at each sign, and use that to aim at a chamber that you've missed. From the fourth mine on, you'll need more than one ballast.

## The rules

These hold in the twelve and in wild mines alike, unless they say otherwise. In each item, all that comes before the mark *(proved)* is proved for every input. Everything else is only tested, or checked as the game runs. [How sure this is](#how-sure-this-is) has the limits of each.

### The cart and the mine

A **launch** is a strength and a ballast, which is Empty, Sand or Iron.

- A strength is a whole notch from 1 to 60. *(proved)*
- A cart's first speed and weight come from its launch. After that, only slopes, drag and ore change them. Ore never speeds a cart up, and nor does rolling forward on the level or uphill. *(proved)*
- At a fork or a gap, a cart at or over the sign's speed takes the fast branch, and any slower one takes the slow branch. *(proved)*
- Every run ends, and only in a stall or at the end of a line. *(proved)*
- A maze is refused just when it's empty, has a track that doesn't lead to a later place, or has a chamber that no launch reaches. *(proved)*
- Every chamber has exactly one gem, and a gem is only ever where some launch reaches, so every mine can be finished. *(proved)*
- The tab that a shove is made in doesn't show or share its result until the ride is over. Changing the strength, the ballast or the mine skips to the ride's end.

### The dial and its ranges

A **range** is a set of notches that take one route with one ballast. The code calls it a `Band`. A shove inside a known range is a **replay**.

- A shove's range holds every notch that takes its route, and no other. Those notches are always unbroken, and no notch is in two ranges. *(proved)*
- The dial has one range for each of the mine's shoves that wasn't a replay, and no others. *(proved)* Nothing is shown about an untried notch.
- A divider goes between two neighboring notches just when both are known and they take different routes. *(proved)* It's drawn on the dial and on that ballast's strip.
- A range that ends in a stall is striped, even if it passes a chamber first.
- The panel lists the chosen ballast's known ranges, if it has any, in notch order and in the headline's words. It marks the one that the dial is on. Choosing a row turns the dial to its lowest notch, and costs no shove.
- On the map, a faint ribbon follows its range's route. *(proved)* It has the shape of the range's middle notch. The bright ribbon jumps and stalls just where the chosen notch's cart does.
- A route has the hue of the chamber that it ends in, or is a warm or a cool gray if it stalls. It keeps its color as others are found. In each mine, different routes' colors are at least 0.08 apart in Oklab, which is about four times the least that can be noticed, and at least 0.25 from an untried notch.

### Scores, stars and hints

- A mine is **complete** just when all of its chambers are marked as visited. *(proved)* The fanfare plays as the cart rolls into the last one.
- The score counts shoves up to the one that completed the mine. Stalls count, but replays and shoves after the finish don't. *(proved)*
- **Par** is one and a half shoves for each chamber, rounded down. A score within par earns three stars, up to one more shove for each chamber earns two, and any finish earns one.
- No move loses a **best score** or makes it worse. A new shove changes it only if the mine is then complete, and leaves the lower of the old best and the score. *(proved)*
- Starting over wipes the mine's shoves, and happens only after the player has said yes. *(proved)*
- There's a **hint** just when the mine isn't complete and the last three shoves, not counting replays, found no new chamber. It's for a chamber that hasn't been visited, and its ballast and ten notches hold an untried launch that gets there. *(proved)*

### Going on to the next mine

A mine is **finished** once it has a best score, even if it was started over since.

- "Next mine" goes to the first unfinished one of the twelve after this one, going round from the twelfth to the first. It never leads back to the same mine, and there's none just when all the others are finished. *(proved)*
- When there's none, any of the twelve that's complete shows the ending in place of the button. The ending offers today's mine.
- A wild mine that's complete offers "Another mine", which is a new one of the same size.

### Wild mines

A wild mine's name is a **code**, such as M-42, which is a size and then a number from 1 to 9999. S has 5 chambers, M has 7 and L has 9. A code digs the same mine on every device and in later versions, and no two are alike.

A wild mine opens within a second on a desktop. With the processor slowed four times, L-2599 took up to 1.9 seconds.

Every wild mine is fair. Each chamber is reached by at least three notches of one ballast, and no one ballast reaches them all. There's a gap and a heap of ore, some launch rides every track, and at most 60 of the 180 launches stall.

The list of mines has four ways into one.

- "Today's mine" is M-1 on 1 January 2027, and one higher each day by the player's own calendar, going round both ways between 9999 and 1. Midnight changes what's offered, and never the mine being played.
- The codes that "New mine" picks from are just those of its size with no progress, or all of that size if there are none. *(proved)* It picks one at random. A mine that was started over still has progress, and one that damage has wiped has none.
- The field takes a code. Case, leading zeros and spaces don't matter, wherever they are, and the hyphen is optional. Anything else is refused, with an example.
- The ten wild mines last shoved in are listed, newest first. Replays don't count, and starting over doesn't move a mine. A mine keeps its progress when it leaves the list.

Only a wild mine has a **first score**.

- It's set by the first finish, to the score plus every shove that starting over has wiped, and no move changes it after that. *(proved)* A launch that's made again after starting over isn't a replay.
- It shows beside the best score when they differ, in the list and under the map.

### Links and sharing

- A wild mine's address ends in `?mine=M-42`, and the twelve's has no code. Changing mines adds no step to the browser's history.
- An address with a code opens that mine, whatever other tabs have entered. That counts as entering it, even on a reload.
- With no code, the mine last entered in any tab opens, wild or not. So it does with a bad or empty code, along with a message that can be dismissed.
- "Share" copies a wild mine's link and says so, or shows the text if the browser won't copy. It gives away no launch. Once there's a first score, a line with that score and its stars comes before the link, such as "The Cart Chooses M-42: 9 shoves, par 10 ★★★".

### Speeds, in km/h or mph

- The switch beside Shove chooses the unit for the signs, their tags, the dial, the speedometer and the report. Weights are always in kilograms.
- It takes effect at once, and changes only what's written. It costs no shove, doesn't move the dial, and lets a ride roll on.
- The game starts in km/h. The choice is for every mine, is kept in the browser under `unit`, and reaches its other tabs, but it's in no link. If it can't be read, the game uses km/h and says nothing.
- In km/h, a sign has its threshold, and a cart's speed is rounded down. In mph, both are whole numbers less than 1 mph from the truth, with a mile of 1.609344 km. *(proved)*
- In either unit, a cart's number is at or over a sign's just when the cart is fast enough for it. *(proved)* For that, a sign in mph rounds up, and a cart's speed rounds down unless a cart that's fast enough would then read under its sign. There it shows the sign's number. Two signs that differ by 1 km/h may have the same number in mph.
- Between two places, the speedometer starts and ends on their numbers, and never turns back or overshoots. *(proved)* It's eased and doesn't follow the slope, so on the way it can be several mph off. At ore it arrives first, and then drops as the ore is scooped.

### Saving

Progress is saved in the browser under `progress`, and is shared between its tabs. A shove is saved as soon as it's made, so it counts even if the page is reloaded or closed during its ride.

- A replay changes nothing in the save, and any other shove is added to its own mine's. Neither a shove nor starting over touches another mine's shoves or scores, and no two mines share an entry. *(proved)*
- No save, however it was edited, gives a best or first score under 1. *(proved)* A best score of 1 or more is believed.

**Damage costs only the mine that it's in.**

- A mine's entry is damaged if it can't be read, is there twice, has a shove that isn't a real launch, has a best or first score that isn't a whole number of 1 or more, or has an impossible count of wiped shoves. A shove whose `strength` or `ballast` is misspelled counts just as damage.
- Each mine gets just the shoves and scores in its own entry, or none if that one is damaged, whatever the others hold. *(proved)*
- If the save can't be read at all, every mine starts afresh. That includes any text that isn't JSON, wherever the slip is.
- A message names the damaged mines. It says that it was all of them only if no mine was spared.

**A name that the game doesn't know costs nothing that can still be read.**

- Anywhere in the save, it brings the message "Part of the save couldn't be read, so some progress may be missing." So does an unreadable value in one of the save's own flags, outside any mine.
- The game never guesses what was meant, and leaves what's under that name out of the next save.
- A save that any version of the game wrote brings no such message, unless an earlier one had carried a misspelled mine's name over into it.

**Both kinds of trouble are told in the same way.**

- Each message stays through shoves and reloads until it's dismissed, and then goes from every tab and doesn't return for the same cause. A save with both kinds brings both messages, and each is dismissed by itself. The game can be played while they show.
- Dismissing either changes no mine's shoves or scores. No shove, starting over or dismissing of damage clears the save's note that a part couldn't be read. *(proved)*
- The old text is kept under `progress.unread`, which holds only the latest such text.

**Progress can be lost with no message in these ways.**

- A browser that's killed just after a shove can lose it. A win was lost after one second, and nothing after ten.
- If two tabs shove within about a tenth of a second, one shove may be lost.
- An edit that leaves a sound save, such as deleting a whole entry or giving it another mine's name, can't be noticed.
- If the site goes back to a version from before wild mines, that drops their first scores when it saves. A later shove can then set a different one.

### Keys

On any keyboard layout, ← and → turn the dial, 1 to 3 choose the ballast, and S shoves.

- Without Shift, the top row's keys in the places of 1, 2 and 3 choose the ballasts, whatever they type. So does any other key that types one of those digits.
- Any key that types an s shoves, without Shift. So does the key in S's place on a US keyboard if it types a letter that isn't Latin, such as "ы" or an Indian vowel sign, with Shift or without. If it types another Latin letter, as on Dvorak, it does nothing.
- No shortcut acts in the code field, behind a dialog, with Ctrl, Alt or Meta, or while an input method is composing. AltGr counts as Alt only where the browser says that it is.
- While the map has the focus, + and - zoom it, and once it's zoomed in the arrows pan it and leave the dial alone. The Czech 1 types "+" and the Thai 3 types "-", so when those zoom the map, they also choose the ballast as they're let go.

### Screens and high contrast

- On fifteen phone and tablet screens, from 320 by 568 up, the map, the notice and every control fit without scrolling. The report and the list of ranges may run on below them. The list stays put as its rows are chosen, and at 1280 by 800 the whole dial stays in view while it's scrolled.
- In any window from 320 wide and 200 high, with text from 16 to 24 pixels, the whole map is at least 220 pixels wide. No words run over others, and nothing scrolls sideways, though the game's title may be cut short.
- The panel narrows to leave the map that room. It goes under the map on an upright phone or tablet, and in any window that's narrower than 476 pixels, or 604 with the largest text. Where that isn't enough, as at 460 by 340, or at 568 by 280 after a win in a large mine, the page scrolls up and down.
- The messages, a toast and the zoom buttons lie over the map. A message covers no control, and a long one scrolls in its box.
- A phone's view moves in for a ride. Any view that's zoomed in shows only part of the map, and keeps the cart in sight.
- With forced colors, as in a high-contrast theme, all words and numbers outside the map have a contrast of at least 4.5 to 1, apart from disabled controls. They take the theme's own colors, so a theme that a player has made fainter than that stays so. The map and the routes have the game's colors.
- In such a theme, the chosen ballast and the marked row have its highlight. The needle is just its tip, so it hides no numeral, and only the stars that were earned are shown.

## How sure this is

### Where the proofs stop

The proofs hold for any maze, and not just the game's own. They cover what's worked out, and not what's shown. These jobs around them are only tested:

- The page draws and writes the right things, and hands the rules the right mine, launch, speed, signs and unit. A ride steps through its speedometer in order.
- The game's numbers are right. The claims restate the formulas in rules/cart.stet, which are tested against answers that were worked out separately. They also take as given which places are chambers, and a hint's three shoves and ten notches.
- The right chambers are marked as visited, and the right mines count as having progress.
- Progress comes back after a reload. No proof covers writing the save, the browser's storage or reading an undamaged save back, and none stops new code from replacing the whole save.
- In a flawed save, the entries, the damage and the unknown names are found, and the messages are shown.

The proof that starting over asks first rests on Stet's experimental model of a page.

### Checked as it runs

Each of these would be a panic, and the tests show that none happens in the twelve or for any code.

- A mine's maze is checked each time that it's made.
- A wild mine's fairness is checked each time that it's dug. The digger tries mazes until one passes, and gives up after 20,000.
- A mine has at most ten chambers, four routes that end in any one of them, and seven that stall, since there are no more colors.

### How far the tests go

- **Mines.** All 29,997 codes are dug, and each is judged fair from its 180 runs, without the digger's own check. Their layouts and routes are pinned in wild.tests, and the twelve's, with their pars, in surveys.txt. Those tests run as native code, and `stet test --js site/src/wild.tests` gave the same mines in the page's JavaScript.
- **Drawing.** In the twelve and a wild mine of each size, every notch's marks, ribbon and words are compared with a real run, and so are both ends of every range in mph. That reads the markup, and not pixels. The ride and its speedometer are checked for every launch in the twelve and sixty wild mines. The colors' distances are for full color vision and the bright ribbon, and no color-blind player has tried the marks.
- **Hints.** Doing what a hint's words say finds the jewel that they name, in the twelve and nine wild mines.
- **Saves.** The tests try twenty-four kinds of damage, a save in each earlier layout, each name misspelled, and a name added to each object, alone and beside damage.
- **Speed.** With 500 wild mines saved, each size's slowest code opens within its second, and the save adds under a tenth of a second to a shove or to opening the list. On the machine that the game was written on, those took 0.24 and 0.03 seconds. No phone has been timed.
- **Keys.** Some thirty things that a key may type are tried in eight places and with each modifier. French, Czech, Russian and Dvorak keys are also sent to Chromium, but no real keyboard has been tried.
- **Screens.** Each kind of screen and dialog is checked with text of 16 and 24 pixels, in the smallest window and on each side of the widths at which the layout changes. Labels within the map aren't compared with each other. Contrast is measured in the pixels of Chromium's dark and light forced colors. Other fonts and Windows' own themes haven't been tried.
- **Sound.** The sounds play without an error, but nobody has listened to them.

## Working on it

    stet test           # runs the tests, which need Chromium
    stet test --scripts # also times the built site, and tries keyboards, windows and high contrast
    stet prove          # proves the claims
    stet release        # writes the site to site/dist

The code is all in site/src.

| Where | What it has |
|-|-|
| rules/ | The cart, the maze, ranges, gems and the logbook, with their proofs |
| digging/, levels.stet | The digger, and the twelve, which are dug from fixed seeds when the page is built |
| code.stet, wild.stet, mine_id.stet | Codes, the wild mines that the page digs from them, and any mine's name, par and stars |
| progress.stet | Each mine's shoves and scores |
| progress/reading.stet | The way from a save's text to its progress and its messages |
| progress/picking.stet | The choice of the next mine, a new one and the ten that are listed |
| game.stet, save.stet, address.stet, keys.stet | The page's state, the browser's storage, the address and the shortcuts |
| hint.stet, jewels.stet, story.stet, units.stet | Hints, the routes' colors, the words for a run and the numbers for speeds |
| share.stet, copier.stet, sound.stet, tunes.stet | What "Share" copies, the clipboard and the sounds |
| shapes/ | The geometry of rails, rock, rides and the dial, and the speedometer's easing |
| views/, app.css | The map and the controls with their styles, and the layout with the reasons for its sizes |

A file's tests are beside it, and those that span several files are named for their subject, such as small_screens.tests and damage.tests. The page tests' helpers are in playing.tests, which also lists First Shift's answers. The scripts in test/ drive the built site in Chromium, with the helpers in test/support.

A change to digging/ or to the physics can dig different mines, which would then lie under players' saved shoves and best scores. surveys.tests and wild.tests fail if that happens, and say what to do.

The page uses Stet's look, with its segmented buttons for the unit, and its icons, dialogs, tooltips and shortcuts, a toast for "Share", and extra/zoomable for the map. A hint, a win and the messages about the save and bad links aren't toasts, since they should stay in view and not cover the controls or the list of mines. It leaves out widgets/tabs, since twelve mines with their sketches don't fit in a row, and extra/data_table, since the list of ranges is one column of buttons in a fixed order.
