# Reviews

## 8 January 2027, at 5ed61c4

**No bug was found.** Four gaps are listed below, for the owner to decide.

### What was tried

All of it was on the built site in Chromium, with touch emulated.

- **The proved rules, against a separate model.** In 1,640 random steps, two tabs shoved, replayed, started over, reloaded, changed mines and switched units, in three of the twelve and four wild mines. After each step, both tabs' colored notches, ranges, signs, tags, shoves and chambers matched the model's, and so did the best and first scores. The model took only the layouts from the game.
- **Saves:** twenty-one odd or damaged ones, damage while a tab is open, storage that's full or blocked, coming back with Back, and 9,999 saved mines, which open in under a second.
- **Wild mines:** sixteen odd addresses, today's mine in far time zones and with Thai, Persian and Arabic settings, a change of day, and "Share" during a winning ride.
- **Controls:** pressing every notch on three screens, dragging off the dial, keys behind a dialog, a double tap on a mine that lies over Shove, and mph during a ride. The controls fit on 38 of 40 screens. Shove is below the edge at 320 by 454 and 568 by 260, which are smaller than README.md promises.

### For the owner to decide

1. **Should a misspelled name in the save count as damage?** Win First Shift with Empty 10, 24 and 50, change `attempts` to `attemps` in the save, and reload. The page has "0 of 3" and "0 shoves", and no message. The next shove saves over it, and the old text goes to `progress.replaced`, and not `progress.unread`. Misspelling `first_shift`, or its `shoves` and `best`, silently costs that mine. It takes an edit by hand, or one changed letter.
2. **Does it matter that going back to a version from before wild mines rewrites first scores?** In S-1, shove Empty 1 and Sand 1, start over, and win with Empty 12, 35, 45 and 48 and Iron 53. The first score is 7. Serve b4c9628, shove once, and serve today's version again. The first score is gone, with no message, and shoving Iron 1 in S-1 then sets it to 5. An old tab that was only left open did no harm: it said that it couldn't save.
3. **Should the speedometer be within 1 mph between places too?** In First Shift in mph, shove Empty 19. On the last climb it reads 1 mph where the rules' formula, at that spot, gives about 6. It's eased between places, as README.md says, and no route depends on it.
4. **Is it all right that two tabs can lose a shove?** With L-2599 in one tab and M-6180 in another, shoves 50 ms apart lost one of the two in all four tries, and shoves 100 ms apart lost none. In First Shift, 20 ms apart was safe. It took a script, and one player is unlikely to be that quick.

## 8 January 2027, a second review, at 40d56a9

**One bug was found,** and it's in what's shown. No wrong route or score was found. Four more gaps are listed for the owner, and the four above are still open.

### The bug

**In a high-contrast theme, the chosen ballast and the marked range can't be read.**

- **Input:** turn on forced colors, as Windows' contrast themes do. I used Chromium's emulation of `forced-colors: active`, with `prefers-color-scheme` dark and then light, at 1280 by 800. In First Shift, shove Empty 10 and Empty 50.
- **The right answer:** "Empty", the row "Notches 36–60: Ruby" with its arrow, and the dial's strength can all be read, as the other ballasts and rows can. README.md says that the dial can be read without color, and that the list has the ranges in words and marks the one that the dial is on. Those who need that most are the likeliest to use such a theme.
- **What it did:** in the dark theme, "Empty", that row's words and its arrow are black on nearly black. In the light theme they're white on nearly white, and the dial's "50" is nearly white on white. The other ballasts and rows are fine, and so is the switch for mph.

### What was tried

All of it was on the built site in Chromium, with touch and display settings emulated.

- **More wild mines.** I won 45 random ones, half of them in mph, and followed all 42 hints that came. Each hint paid off and each score was right. At all 8,100 launches, the tags agreed with the report and the headline's range held the notch. In 1,603 tags the two numbers were equal, and each went the fast way.
- **The map as it's laid out,** in the twelve and 180 wild mines on eight screens. No sign's number, name or gem is cut off or lies under another's words. At 568 by 320, a zoom button lies over one label in three of the mines, such as L-49.
- **Saves:** upgrading from four earlier versions, putting a good save back after damage, clearing storage under an open tab, a tab that's frozen during a ride, starting over during a winning ride or while another tab wins, bad `muted` and `level` values, and killing the browser.
- **Controls:** the Tab order, the slider's own keys, held keys, other keyboard layouts, Escape, double taps on "Next mine" and "Another mine", swipes, and turning a phone during a ride.
- **The device:** large text, small windows, ten odd or unknown time zones, a slow processor, muting during a ride, and 300 mines in one sitting, which added about 1 MB of memory over the last 200. I didn't listen to the sound or use a screen reader.

### For the owner to decide

1. **Should the map survive a small window that's wider than it's tall?** At 360 by 340, as in a phone's split screen, the map is 24 pixels wide and the notice runs over the report. At 455 by 217, which is a small laptop zoomed to 300%, it's 28 pixels. With the browser's text set to 24 pixels, it's gone at 568 by 320, and 90 pixels wide at 667 by 375. README.md promises neither such windows nor large text.
2. **Does "within a second" cover a slow phone?** With the processor slowed four times, L-2599 opened in 1.7 to 1.9 seconds, and M-8 in just under one. In L-2599, Shove and skipping the ride each held the page for over half a second. With the three slowest codes among the ten listed, the list of mines took 1.6 seconds. README.md says that no phone has been timed.
3. **Is it all right that a crash loses the last shoves?** Win First Shift with Empty 10, 24 and 50, and kill the browser a second later. It opens at "0 shoves", with no message. After ten seconds, nothing was lost. README.md says that a shove is saved as soon as it's made, and doesn't list this among the ways to lose progress.
4. **Should the shortcuts work on any keyboard?** With a Russian layout the S key does nothing. With a French or a Czech one, the number keys choose no ballast unless Shift is held. The buttons still work.
