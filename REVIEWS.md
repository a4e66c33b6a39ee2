# Reviews

## 2027-01-09, at 38d8635

Rows count from 0 at the cast-on, and columns from 1 at the left. A tally is knitted / in ladders / on the table, in millimetres. Both bugs were seen on the page, in Chromium.

### Bugs

**1. A drop that's cancelled during a stretch runs again by itself, and then stays on the count for good.**

- Input: on a fresh swatch 6, tap row 1, column 2, and let it run: 32 are undone. Press "Stretch it", which drops no more. Half a second later, press "Cancel last drop", which is enabled. Wait three seconds.
- Right answer: 0 are undone, and the tally stays 28,904 / 0 / 200. The ticket says that the drop's ladders stop, and that cancelling never undoes a stitch. The README's rule 5 says that a stretch starts no ladder in a sound column.
- What it did: it showed 0 and 28,904 / 0 / 200, and then the whole ladder ran again from the top row. It ended with 32 undone, 28,072 / 832 / 200, and the button disabled. S and Z do the same.
- How easily: played without the page, at 60 frames a second, it happened in 56 of the 60 frames from 0.2 s to 1.2 s after "Stretch it". It also happened at 16 of 18 moments while a hand held row 2, column 1 four stitches to the left.
- With a shorter ladder the chance lasts only two frames. Tap row 24, column 2 (9 undone), press "Stretch it", and cancel 0.2 s later: 0, and then 23. That was also played without the page.
- It happens with no stretch too, in the ticket's case 6. Let the 32 run, tap the cast-on under them, and press Z straight after: 0, and then 32. After a pause of 60 ms, the cancel holds.

**2. Ripping back past a mistake and knitting it back makes a stray tap impossible to cancel.** This one is minor.

- Input: at `?swatch=6&mistakes=on`, drop row 22, column 17: 11 are undone. Press "Pull a row" ten times: 341 are undone, 2 are wrong, and the drop can still be cancelled. Press "Knit it back", and let it finish.
- Right answer: cancelling knits the 11 rungs, which leaves 330 undone. The hook has mended none, and the README says that a drop's rungs come back "with any that have been knitted back as rungs". Its exception is for a crossing that the drop "helped to free", but this one was never freed or crossed again. It was pulled right out, and 330 can't beat the fewest of 176.
- What it did: the button was disabled, with all 11 rungs there and 341 undone. With the tap in row 15 of any of columns 15 to 20, the same steps leave it enabled.

### For the owner to decide

The README owns up to the first four, and each could cost a player something.

- **A stretch takes the cancel away, and the page invites one.** Tap row 24, column 2, and the caption says "Stretch a ladder to make it run." Press "Stretch it": 32 are undone, and the button is disabled with no reason given. A stray tap made during "Stretch it" is lost in the same way. The ticket names only the hook as making it too late.
- **A tap that's cancelled while "Knit it back" runs still leaves a ladder.** Pull ten rows, press "Knit it back", tap row 10, column 2 half a second later, and cancel a second after that. The count is right, but 8 rungs are left for the hook.
- **A stray tap in the way of a running ladder makes the button cancel the earlier drop.** Drop the cable in row 12, columns 4 to 7, and tap row 16, column 5 while it runs. Cancelling takes back all 84 of the cable's stitches.
- **A new twist disables the button too,** and again the page doesn't say why.
- **A double tap in the top four rows can't be cancelled,** though the README says that a double tap is one drop. Tap row 30, column 2 twice, 0.2 s apart. The second tap lands on a rung and calls the hook, so 3 stay undone.
- **At 320 by 568, once the page is scrolled, the celebration covers the swatch's top rows and the red tag.** "Another swatch" lies over the tag, and a tap on it throws the finished swatch away. At 740 by 360 it covers the top row.

### What else was tried, and held

- 500 random sessions of taps, cable drops, recrossing, mending, pulling and knitting back, with 2,465 cancels and no stretching. No cancelled stitch dropped again, and no session beat "fewest possible".
- The switch, Back and a change of window size while a ladder runs. Odd, repeated and huge numbers in the address.
- Keys after the focused button is disabled, Z with the focus on a switch, and Ctrl+Z, which does nothing.
- Playing to the celebration in six windows from 320 by 568 to 834 by 1,194.

Sound, a real phone and other browsers weren't tried.
