# Reviews

## 2027-01-09, at 38d8635

Rows count from 0 at the cast-on, and columns from 1 at the left. A tally is knitted / in ladders / on the table, in millimetres. Both bugs were seen on the page, in Chromium.

### Bugs

**1. A drop that's cancelled during a stretch runs again by itself, and then stays on the count for good.**

- Input: on a fresh swatch 6, tap row 1, column 2, and let it run: 32 are undone. Press "Stretch it", which drops no more. Half a second later, press "Cancel last drop", which is enabled. Wait three seconds.
- Right answer: 0 are undone, and the tally stays 28,904 / 0 / 200. The ticket says that the drop's ladders stop, and that cancelling never undoes a stitch. The README's rule 5 says that a stretch starts no ladder in a sound column.
- What it did: it showed 0 and 28,904 / 0 / 200, and then the whole ladder ran again from the top row. It ended with 32 undone, 28,072 / 832 / 200, and the button disabled. S and Z do the same.
- How easily: played without the page, at 60 frames a second, it happened in 56 of the 60 frames from 0.2 s to 1.2 s after "Stretch it". It also happened at 16 of 18 moments while a hand held row 2, column 1 four stitches to the left.
- With a shorter ladder the chance lasts only two frames. Tap row 24, column 2 (9 undone), press "Stretch it", and cancel 0.2 s later: 0, and then 23. That was also played without the page.
- It happens with no stretch too, in the ticket's case 6. Let the 32 run, tap the cast-on under them, and press Z straight after: 0, and then 32. After a pause of 60 ms, the cancel holds.

**2. Ripping back past a mistake and knitting it back makes a stray tap impossible to cancel.** This one is minor.

- Input: at `?swatch=6&mistakes=on`, drop row 22, column 17: 11 are undone. Press "Pull a row" ten times: 341 are undone, 2 are wrong, and the drop can still be cancelled. Press "Knit it back", and let it finish.
- Right answer: cancelling knits the 11 rungs, which leaves 330 undone. The hook has mended none, and the README says that a drop's rungs come back "with any that have been knitted back as rungs". Its exception is for a crossing that the drop "helped to free", but this one was never freed or crossed again. It was pulled right out, and 330 can't beat the fewest of 176.
- What it did: the button was disabled, with all 11 rungs there and 341 undone. With the tap in row 15 of any of columns 15 to 20, the same steps leave it enabled.

### For the owner to decide

The README owns up to the first four, and each could cost a player something.

- **A stretch takes the cancel away, and the page invites one.** Tap row 24, column 2, and the caption says "Stretch a ladder to make it run." Press "Stretch it": 32 are undone, and the button is disabled with no reason given. A stray tap made during "Stretch it" is lost in the same way. The ticket names only the hook as making it too late.
- **A tap that's cancelled while "Knit it back" runs still leaves a ladder.** Pull ten rows, press "Knit it back", tap row 10, column 2 half a second later, and cancel a second after that. The count is right, but 8 rungs are left for the hook.
- **A stray tap in the way of a running ladder makes the button cancel the earlier drop.** Drop the cable in row 12, columns 4 to 7, and tap row 16, column 5 while it runs. Cancelling takes back all 84 of the cable's stitches.
- **A new twist disables the button too,** and again the page doesn't say why.
- **A double tap in the top four rows can't be cancelled,** though the README says that a double tap is one drop. Tap row 30, column 2 twice, 0.2 s apart. The second tap lands on a rung and calls the hook, so 3 stay undone.
- **At 320 by 568, once the page is scrolled, the celebration covers the swatch's top rows and the red tag.** "Another swatch" lies over the tag, and a tap on it throws the finished swatch away. At 740 by 360 it covers the top row.

### What else was tried, and held

- 500 random sessions of taps, cable drops, recrossing, mending, pulling and knitting back, with 2,465 cancels and no stretching. No cancelled stitch dropped again, and no session beat "fewest possible".
- The switch, Back and a change of window size while a ladder runs. Odd, repeated and huge numbers in the address.
- Keys after the focused button is disabled, Z with the focus on a switch, and Ctrl+Z, which does nothing.
- Playing to the celebration in six windows from 320 by 568 to 834 by 1,194.

Sound, a real phone and other browsers weren't tried.

## 2027-01-09, second review, at 488bb87

This one looked where the first didn't: several fingers, the bare table, the other designs and the browser's settings. Rows, columns and tallies are as above. The first review's bugs haven't been fixed. Both of these were seen on the released page in Chromium, with emulated touch.

### Bugs

**3. A finger that holds the swatch still, while another stretches it, drops a stitch when it's lifted.**

- Input: on a fresh swatch 6 at 360 by 740, put one finger on row 10, column 2, and keep it there. Put another on the right-hand plait, drag it six stitches to the right, hold for a second, and lift both.
- Right answer: the swatch springs back, with 0 undone and the tally at 28,904 / 0 / 200. The README offers stretching with "several fingers", and rule 5 says that a stretch starts no ladder in a sound column. A drop is a tap, and nobody tapped.
- What it did: 0 were undone while the fingers were down. When they lifted, column 2 laddered: 23 undone, and 28,306 / 598 / 200. It's the same at 820 by 1,100, and when the second finger is drawing the hook up another ladder.
- That drop can usually be cancelled, but not always. Hold row 20, column 2, stretch from the left-hand plait, and lift the holding finger 0.8 s before the other. 18 were undone, and "Cancel last drop" was disabled.
- How easily: the holding finger has to stay within 0.6 of a stitch, which is 5 pixels on that phone and 10 on that tablet. It had been down for about two seconds.

**4. A tap on the cast-on that drops nothing makes "Mend ladders" skip that ladder.** This one is minor.

- Input: on a fresh swatch 6, tap row 1 in columns 2 and 33, and let them run: 64 are undone. Press "Mend ladders". Half a second later, while the hook is in column 2, tap the cast-on under column 33.
- Right answer: both are mended, and the tally is 28,904 / 0 / 200, as it is without that tap. The README says that dropping a stitch calls the hook off, but the ticket says that a tap with no stitch to drop doesn't count as a drop.
- What it did: the hook mended column 2 and went home. Column 33 kept its 32 rungs, at 28,072 / 832 / 200.

### For the owner to decide

- **A stray touch on bare table pulls stitches, and that can't be cancelled.** The heap can be taken hold of at its full size before there is one. On a fresh swatch 6 at 360 by 740, that's a patch about 120 pixels across, just above the top row. A tap at (160, 60), some 40 pixels from any yarn, puts 1 on the count for good. A short upward swipe from (140, 70), as if to scroll to the buttons, pulled 19.
- **On that phone, a tap that slips 6 pixels does nothing,** though one that slips 5 drops its stitch.
- **On an upright phone, "New swatch" and "Knit it with mistakes" scroll the page back to the top.** Each further swatch takes 882 pixels of scrolling, and a second tap in the same place lands on the chart.
- **With the browser's text at 24 pixels, at 360 by 740,** the figure for "Stitches undone" and the right-hand buttons run off the side, and the caption covers the hook and the needle.
- **In a dark high-contrast theme,** the chart's row numbers are nearly invisible, and the five wools are blank circles with none marked as chosen.

### What else was tried, and held

These were played without the page:

- 300 random sessions on random numbers, with three fingers, the hook, the needle, stretching and every key, and 124 cancels. Nothing panicked, no knitted stitch lost the loop below it, the yarn always added up, and each swatch could be knitted back and mended.
- Fixing the mistakes of swatches 1 to 150. Each finished on its "fewest possible", and stayed in view on a phone with all three cables dropped.
- On all 20 pairs of motifs: laddering and mending every column, tapping each rung that isn't buried, and letting the needle go on each crossing.
- "Stretch it" on a ladder in every column of four swatches, at five depths. Each ran further.

And these on the page:

- All 1,088 stitches dropped, stretched and mended, which took 24 s at about 15 frames a second with no GPU. Nothing is painted once a table is still.
- Damaged saved settings, changing the wool in a second tab, and dark mode.
- Keys with the Keys sheet open, in the number field, on a wool and in capitals. A half-typed number followed by a button or the switch. Letting go of the tag outside the table.

Sound, a real phone and other browsers still weren't tried.
