# Unravel the Fisherman’s Sweater

A cable-knit swatch lies on a table, and you get to do the forbidden thing to it.

- **Stretch** it by dragging, with a mouse or several fingers.
- **Drop** any stitch with a tap. A ladder runs down to it, following the twists. Stretch the ladder and it runs further. A drop that you didn’t mean can be cancelled.
- **Mend** it by dragging the hook to the ladder’s foot and drawing it up. Or tap a rung, and the hook does it for you.
- **Pull** the red tag, or the loose yarn itself. The further you pull, the faster the stitches pop into a heap. You can knit it all back.
- **Cross** a cable again if it doesn’t match the chart. Choose it with the purple needle, drop it, cross it and mend it.

Each of those has a button and a key, and the arrow keys move a cursor over the stitches. A swatch’s number is in the address, as in `/?swatch=8`, and always gives the same cables. The 9,999 numbers share 120 designs.

It’s written in Stet, whose pages are experimental. It has been tried only in Chromium, and needs Node 22.15 or later to build.

    stet run --watch                   # serves it at http://127.0.0.1:8080
    stet prove --thorough              # proves the rules
    stet test --thorough --scripts     # tests the rest, partly in Chromium
    stet release                       # writes the site to site/dist

## Taps and fingers

- **A finger that’s down at any moment while another drags something is holding,** and lifting it does nothing. A lone finger taps, and so do several of which none drags. One that’s itself dragging the needle still lets it go on a crossing.
- **A touch on bare table pulls nothing.** It has to start within three stitch widths of the tag, the ring or the loose yarn that’s drawn just then.
- **For half a second after a drop is made, a tap on one of its own rungs does nothing,** by pointer or cursor, even if another drop has been made since. After that it calls the hook. “Mend ladders” and dragging the hook work at any time.
- **A tap on a knitted stitch that has nothing to drop changes nothing.** That’s the cast-on under a whole ladder, or a stitch that a running ladder is already going to take.

## Finding and fixing a mis-crossed cable

- **Mistakes.** “Knit it with mistakes” starts the swatch afresh with three crossings wrong, as in `/?swatch=6&mistakes=on`. They’re knits over knits in three different rows, a number always gives the same three, and only their twist marks them.
- **The chart** shows the design and never the mistakes. It marks the stitch under the pointer or the cursor.
- **The cable needle** chooses a crossing, which changes no stitch. “Drop this cable” ladders its knitted stitches. “Cross it again” swaps which group is in front, once none of its stitches is knitted and at least one is a rung.
- **Ripping back** is the other cure. A crossing that’s pulled right out comes back as charted, and one that’s partly pulled out keeps its twist.
- **A stitch counts as undone** each time that it goes from knitted to dropped or pulled. Only cancelling a drop takes any off.
- **It’s finished** when the switch is on, no crossing is wrong and every stitch is knitted.

The keys are C to choose the crossing at the cursor, W for “Show me one”, L to drop it, X to cross it again and B to put the needle back.

## Cancelling a drop

- **A drop** is a tap on a knitted stitch, or a press of “Drop a stitch” or “Drop this cable”. One that has no stitch to drop doesn’t count, and does nothing.
- **“Cancel last drop”,** or Z, stops the latest drop’s ladders, knits its stitches again at once and takes them off the count. Earlier rungs, the needle and any work elsewhere stay as they are. A stretch carries on, and may still run other ladders.
- **It goes back one drop only,** and it’s too late once the hook has mended any of that drop’s stitches.
- **A drop can’t be cancelled while a crossing that it helped to free has another twist.** Cancelling mustn’t change a twist (rule 6), and keeping the new one would fix a mistake for less than the fewest possible. Crossing it back lets the drop be cancelled again.
- **Nor while a stretch has run its ladder further.** A stretch isn’t a drop, so its rungs stay, and the drop’s stitches have no loop to go through (rule 1).
- **Rungs that have been pulled out stay out, and stay counted.** The rest come back, with any that have been knitted back as rungs. Other rungs that “Knit it back” laid over the ladder are left for the hook, and a stretch runs them as it would an earlier ladder.
- **A stitch that a running ladder is already going to take belongs to that ladder.** So a double tap is one drop, and cancelling a tap lower down lets the earlier ladder finish.
- Cancelling doesn’t send the hook back to a ladder that the drop called it off.
- **On an upright phone or tablet,** the table stays on the screen while the chart and the buttons scroll under it. A window under 320 pixels high has no room for that, and scrolls as a whole.

## The rules, and what’s proved

A stitch’s *column* here is the line of loops that it’s linked to, wherever the cables take it. A *frame* is one step of the animation.

Only `swatch.stet` can change a stitch or a twist, and it’s proved that the swatch always has the links and the yarn that its chart gave it. So the first three rules hold whatever the hands, buttons and keys do.

1. **A stitch comes undone only when no other loop passes through it.** That’s proved. A stitch can drop exactly when it’s knitted, isn’t in the cast-on and has no loop through it. Pulling always takes the last stitch or rung on the yarn. Neither changes any other stitch.
2. **A ladder follows the actual links.** It’s proved that each stitch goes through the loop that the chart names, crossings included, and that a ladder goes down those links one stitch at a time. Making a chart from a number is only tested.
3. **Knitted and loose yarn add up to the same whole number of millimetres.** That’s proved, and so is that each figure in the tally is the yarn that’s really there, with the 200 mm tail on the table.
4. **A ladder can be mended.** It’s proved that the hook can always start at a ladder’s lowest rung, and changes only the ladder that it’s in. “Mend ladders” sends it to every ladder. Left to itself, it mends only those that it was sent to, and forgets none. Mending a stitch that was just dropped restores all but the count.
5. **Nothing comes undone by itself.** It’s proved that:
   - A tap sets only that stitch and those above it in its column to drop. On a knitted stitch that has nothing to drop, it changes nothing at all.
   - While one finger drags something, every other is holding, and lifting one that’s holding neither drops nor pulls. That a finger stays holding until it’s lifted is only tested.
   - A frame drops only stitches that were set to drop, unless the wool is being stretched. That takes “Stretch it”, or a drag of over 1.5 stitches.
   - A stretch starts no ladder in a sound column, unless one was already set to run there.
   - With no hand on the loose end, no more is pulled out than was asked for.
6. **A twist changes only while none of its stitches is knitted, and only by “Cross it again” or by being pulled right out.** That’s proved. Crossing again changes just the chosen crossing, and works exactly when none of its stitches is knitted and one is a rung. A crossing that’s pulled right out comes back as charted.
7. **Mistakes and recrossing change nothing but which group is in front.** That’s proved. That the right group is painted on top is only tested.
8. **The counts are true.** It’s proved that:
   - “Stitches undone” starts at 0, gains 1 for each knitted stitch that’s dropped or pulled, and loses 1 for each that a cancel knits again.
   - The stitches that “must drop” are the knitted ones in a crossing or above it in its columns. It can’t be freed with fewer, and “Drop this cable” sets just those to drop.
   - “Show me one” finds the highest wrong crossing, and then the leftmost.
   - A swatch is finished just when it was knitted with mistakes, none is left and every stitch is knitted.
9. **Mistakes are knits over knits, in different rows.** That’s proved, and so is that there are at most three. That there are just three, and always the same, is tested for all 9,999 numbers.
10. **A drop that’s cancelled straight away leaves every stitch, the tally and both counts as they were.** That’s proved when the drop is all that happens: nothing else is under way when it’s made, and nothing else is done before the cancel but tapping knitted stitches that have nothing to drop. It doesn’t matter how far its ladders have run, and they all stop. With an earlier ladder still running, it’s only tested. While the wool is being stretched or knitted back, it may not hold.
11. **Cancelling never undoes a stitch, and never takes more off the count than that drop put on.** That’s proved of the moment of cancelling, whatever went before. It knits just the rungs that were recorded as the drop’s, and leaves the other stitches, the twists and the needle alone. There’s nothing to cancel on a fresh swatch or just after a cancel. Recording the right rungs is only tested.
12. **The stitches that a cancel knits stay knitted, unless they’re dropped anew or pulled out, or a stretch runs an earlier ladder down to them.** It’s proved that a cancel leaves no ladder running in a column where it has knitted a stitch, whatever went before. So by rule 5, no frame drops one, unless the wool is stretched while that column has other rungs.

The proofs stop here:

- They say what a frame may do, and not that it does anything. That ladders, the hook and the pulling really finish is only tested.
- They don’t rule out a panic, though a frame is proved never to hang.
- They don’t say how far a stretch runs a ladder. While the wool is being stretched anywhere, they allow every ladder to run to the cast-on.
- They start from a stitch, a hand’s place on the table or a number of stitches to pull, and end at the swatch. Turning taps, buttons and keys into those is only tested, but for rule 5’s holding fingers, and so is all the drawing.

Two things are checked each time that a chart is knitted, and tested for all 120 designs: that its crossings fit above the cast-on and don’t overlap, and that no loop is knitted into twice.

## What’s only tested

- **The frame rate doesn’t change what happens.** The table moves in ticks of 1/300 s. Random sessions give the same changes and the same table at 60 frames a second as at uneven rates from 10 to 400, and one page test runs at 10, 60 and 120. The other page tests run at 10. A hand is seen once a frame, and below 10 frames a second time slows down.
- That each of the 9,999 numbers keeps its cables, and how much yarn each kind of stitch takes.
- **A touch on bare table never pulls a stitch.** That’s tried all over the table, with heaps of every size, in both layouts.
- That a still finger taps just when no other has dragged, however three of them come and go.
- Which rungs are a drop’s own, and when its half second ends.
- Which stitch a tap lands on, that all the loose yarn can be taken hold of, what each button asks for, and the pace of ladders, the hook and the pulling.
- That a chosen stitch’s ladder runs all the way down to it, and that the hook works it all the way back.
- Which stretches make a ladder run, and that a squeeze or a small tug on the far side doesn’t, even with a whole cable laddered. The tug is also tried while ladders run, the hook works and rows are pulled.
- That “fewest possible” can be reached, and that random ways of fixing the mistakes never beat it. It counts the stitches that must drop to free all three, each once.
- When the hook, a stretch, pulling or a new twist makes it too late to cancel.
- That the whole table shows while each button is pressed, in four upright windows from 320 by 568 to 820 by 1,100, and that the focus doesn’t go under it.
- Which crossing the needle, the cursor or a tap on the chart chooses, and what the chart shows.
- That the swatch and the chart are both on the first screen, in nine windows from 320 by 568 and 568 by 320 up. In a smaller one, as at 400% zoom, the chart has to be scrolled to.
- That the springs stay stable and come to rest, and that the heap stays in its room.
- That after random sessions of three fingers and the buttons at once, knitting back and mending restores the swatch, with the twists and the count that a plain model gives.
- What the page shows. Page tests read back the figures, the bar, the captions and chosen pixels, and compare them with answers worked out by hand.

Nobody has listened to the sounds. The tests check only that a fake speaker is woken and given them just when the switch is on. The drawn yarn isn’t to scale: a stretch doesn’t change any length in the tally. Without a GPU, a large window paints about 15 frames a second while things move. Nothing is painted while the table is still.

## Where the brief was silent

- A stitch in the middle is held by the one above it, and rule 1 forbids undoing it first. So freeing it drops its column from the top down to it, as a knitter would. The yarn is never cut.
- A ladder stops above the cast-on, which only pulling can undo.
- A stretch runs a ladder only if it adds to the strain that the ladder’s foot would have with no hand on the wool. A wide ladder strains its own foot, and that alone isn’t enough.
- Knitting back over a ladder adds a rung, since there’s no loop to knit into.
- The hook stops a ladder that’s still running. Dropping a stitch lower down calls the hook off.
- Holding S down, or pressing “Stretch it” again, keeps the swatch wide for longer.

The owner has settled these:

- A reload, Back or another number forgets the damage and the repairs. Only the wool’s colour and the sound switch are kept.
- The hook can’t be caught while it mends by itself. A tap on it goes through to the stitch underneath.
- Any move of the loose end pulls it, even toward the swatch.
- “New swatch” always changes the number, but may repeat a design.
- A crossing’s left group is the one that starts on the left, so with that in front it leans right.
- The needle lies just below its crossing. A drag there moves it, and a tap goes through to the stitch. Letting it go away from any crossing puts it back.
- A tap on the chart chooses the nearest crossing within about a row and a half. C chooses one only with the cursor on one of its own stitches.
- Pointing at the chart also points at that stitch on the swatch.
- A crossing that’s pulled right out can still be chosen on the chart, but can’t be crossed again.
- While the chosen crossing can be crossed again, it shows a band for each group, since rungs hardly show a twist.
- Turning the mistakes off starts afresh too.
- The celebration shows whenever the swatch is finished. More play hides it, and mending brings it back with the higher count.

## Known limits

The owner has chosen to leave these, which [REVIEWS.md](REVIEWS.md) describes:

- A drop can’t be cancelled once its crossing has been ripped back and has come back with another twist.
- The page doesn’t say why a stretch or a new twist has disabled “Cancel last drop”, and its caption invites a stretch.
- A tap that’s cancelled while “Knit it back” runs can still leave rungs for the hook.
- After a stray tap in the way of a running ladder, cancelling takes back the earlier drop.
- On the smallest screens, the celebration can cover the swatch’s top rows and the red tag.
- On a phone, a tap that slips about 6 pixels does nothing.
- On an upright phone, “New swatch” and “Knit it with mistakes” scroll the page back to the top.
- With large text on a phone, the count and some buttons run off the side, and the caption covers the hook and the needle.
- A dark high-contrast theme hides the chart’s row numbers and the wools’ colours.

The wool also shifts as a ladder opens. So the second tap of a double tap near a stitch’s edge can land on a neighbour, and drop that.

## The code

It’s all in `site/src`. `proofs/found` has the prover’s saved searches.

| | |
|-|-|
| The rules | `fabric` (links), `swatch` (undoing and twists), `ladder`, `repair` |
| The cables | `chart`, `motifs`, `design`, `mistakes` |
| The table, with no browser in it | `scene`, which has `shape`, `cloth`, `runs`, `last_drop`, `fresh_drops`, `hook`, `needle`, `loose_end`, `heap` and `layout`. `hands`, `commands` and `cursor` act on it, and `caption` and `spans` describe it |
| Painting | `paint/`, starting from `picture` |
| The printed chart | `grid` says where things go, and `chart_sheet` draws them |
| The page | `play` and `choices` have the state. `app`, `stage`, `actions`, `workbench`, `finish`, `tally`, `pattern`, `keys`, `sound` and `speaker` are the rest |

It uses Stet’s look, icons, dialog and shortcuts. It leaves out extra/gestures, which merges the pointers into one pan or pinch, where each finger here holds a thing of its own. It leaves out extra/zoomable too, since a drag has to stretch the swatch and not move the view, and the chart has to show whole beside it. The celebration isn’t a dialog, which would stop the play, or a toast, since it lasts just as long as the swatch is finished. The chart isn’t in extra/panes, since the window’s shape decides where it goes.
