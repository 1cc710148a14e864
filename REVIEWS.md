# Reviews

## 8 January 2027, at 5ed61c4

**No bug was found.** Four gaps are listed below, for the owner to decide.

### What was tried

All of it was on the built site in Chromium, with touch emulated.

- **The proved rules, against a separate model.** In 1,640 random steps, two tabs shoved, replayed, started over, reloaded, changed mines and switched units, in three of the twelve and four wild mines. After each step, both tabs' colored notches, ranges, signs, tags, shoves and chambers matched the model's, and so did the best and first scores. The model took only the layouts from the game.
- **Saves:** twenty-one odd or damaged ones, damage while a tab is open, storage that's full or blocked, coming back with Back, and 9,999 saved mines, which open in under a second.
- **Wild mines:** sixteen odd addresses, today's mine in far time zones and with Thai, Persian and Arabic settings, a change of day, and "Share" during a winning ride.
- **Controls:** pressing every notch on three screens, dragging off the dial, keys behind a dialog, a double tap on a mine that lies over Shove, and mph during a ride. The controls fit on 38 of 40 screens. Shove is below the edge at 320 by 454 and 568 by 260, which are smaller than README.md promises.

### For the owner to decide

1. **Should a misspelled name in the save count as damage?** Win First Shift with Empty 10, 24 and 50, change `attempts` to `attemps` in the save, and reload. The page has "0 of 3" and "0 shoves", and no message. The next shove saves over it, and the old text goes to `progress.replaced`, and not `progress.unread`. Misspelling `first_shift`, or its `shoves` and `best`, silently costs that mine. It takes an edit by hand, or one changed letter.
2. **Does it matter that going back to a version from before wild mines rewrites first scores?** In S-1, shove Empty 1 and Sand 1, start over, and win with Empty 12, 35, 45 and 48 and Iron 53. The first score is 7. Serve b4c9628, shove once, and serve today's version again. The first score is gone, with no message, and shoving Iron 1 in S-1 then sets it to 5. An old tab that was only left open did no harm: it said that it couldn't save.
3. **Should the speedometer be within 1 mph between places too?** In First Shift in mph, shove Empty 19. On the last climb it reads 1 mph where the rules' formula, at that spot, gives about 6. It's eased between places, as README.md says, and no route depends on it.
4. **Is it all right that two tabs can lose a shove?** With L-2599 in one tab and M-6180 in another, shoves 50 ms apart lost one of the two in all four tries, and shoves 100 ms apart lost none. In First Shift, 20 ms apart was safe. It took a script, and one player is unlikely to be that quick.
