# Unravel the Fisherman’s Sweater

This page lays a cable-knit swatch on a table, and lets you do the forbidden thing to it. You can stretch it, drop a stitch and watch the ladder follow the cables, or pull the loose end until it’s all a heap. Then you can put it right, which is good practice for real knitting.

## Try it

The page is written in Stet, whose pages are experimental. It needs Node 22.15 or later to build.

    stet run --watch                   # serves it at http://127.0.0.1:8080
    stet prove --thorough              # proves the rules
    stet test --thorough --scripts     # tests the rest, partly in Chromium
    stet release                       # writes the site to site/dist

Open http://127.0.0.1:8080/?swatch=6, and let each of these steps finish. For the click, point down the second line of stitches from the left until the caption says “A purl in row 24.”

| Step | Knitted | Loose in ladders | Loose on the table | Stitches undone |
|-|-|-|-|-|
| Open the page. | 28,904 mm | 0 mm | 200 mm | 0 |
| Click that purl, and a ladder runs down to it. | 28,670 mm | 234 mm | 200 mm | 9 |
| Press “Stretch it”, and the ladder runs on. | 28,072 mm | 832 mm | 200 mm | 32 |
| Press “Mend ladders”. | 28,904 mm | 0 mm | 200 mm | 32 |

To fix a cable, turn on “Knit it with mistakes”. Press “Show me one”, “Drop this cable” and “Cross it again”, three times over, and then “Mend ladders”. The page celebrates with “176 stitches undone. Fewest possible: 176.”

## The words

- A **swatch** is a small piece of knitting. Each **stitch** is a loop of yarn through a loop in the row below. A **knit** shows a V, and a **purl** shows a bump.
- The **cast-on** is the bottom row, which is row 0.
- A **wale** is a line of linked stitches, from the cast-on to the top, wherever the cables take it.
- A **crossing** is where two groups of stitches swap places, and its **twist** is which group is in front. The left group starts on the left, so with that in front it leans right.
- A **cable** is a whole plait of crossings, though the button “Drop this cable” means one crossing. The **chart** is the printed design.
- A **dropped** stitch has slipped out and left a straight **rung**. A **ladder** is the rungs in one wale, and its **foot** is the lowest.
- The **loose end** runs from the last stitch, through a ring with a red tag, to the heap. To **rip back** is to pull it.
- The **tally** shows where the yarn is, and the **count** is “Stitches undone”.

## The keys

| Key | What it does | Key | What it does |
|-|-|-|-|
| S | Stretch it | C | Choose the crossing at the cursor |
| D | Drop a stitch | W | Show me one |
| Z | Cancel last drop | L | Drop this cable |
| M | Mend ladders, or stop | X | Cross it again |
| P | Pull a stitch | B | Put needle back |
| R | Pull a row | Arrows | Move the cursor over the stitches |
| U | Unravel it all, or stop | Enter or Space | Tap the stitch at the cursor |
| K | Knit it back, or stop | | |

The arrows, Enter and Space need the focus to be on the swatch.

## The rules

A rule that begins with **Proved** holds for every input. The others aren’t proved, and rest on the tests.

### Stitches and yarn

Only `swatch.stet` can change a stitch or a twist, so these hold whatever the hands, buttons and keys do.

- **Proved:** A stitch comes undone only when no other loop passes through it. It can drop exactly when it’s knitted, isn’t in the cast-on and has no loop through it. Pulling always takes the last stitch or rung on the yarn. Neither changes any other stitch.
- **Proved:** The swatch keeps the links and the yarn that its chart gave it. Each stitch goes through the loop that the chart names, and a ladder goes down those links one stitch at a time.
- **Proved:** Knitted and loose yarn always add up to the same whole number of millimetres. Each figure in the tally is the yarn that’s really there, with a 200 mm tail on the table.
- **Proved:** The count starts at 0, gains 1 for each knitted stitch that’s dropped or pulled, and loses 1 only for each that a cancel knits again.

### Dropping

- A **drop** is a tap on a knitted stitch, or a press of “Drop a stitch” or “Drop this cable”. One with no stitch to drop doesn’t count, and does nothing. The yarn is never cut, so the wale drops from the top down to that stitch, or to just above the cast-on.
- **Proved:** A tap sets only that stitch and those above it in its wale to drop. Unless the wool is being stretched, nothing drops that wasn’t set to.
- **Proved:** A tap on a knitted stitch with nothing to drop changes nothing at all. That’s the cast-on under a whole ladder, or a stitch that a running ladder is already going to take, which belongs to that ladder.
- For half a second after a drop, a tap on one of its own rungs does nothing, by pointer or cursor, even if another drop came in between. So a double tap is one drop.

### Stretching

- Dragging the swatch stretches it, with a mouse or several fingers. Holding S down, or pressing “Stretch it” again, keeps it wide for longer.
- **Proved:** Only “Stretch it” or a drag of over 1.5 stitches can run a ladder further. Neither starts one in a sound wale, unless one was already set to run there.
- A stretch runs a ladder only if it adds to the strain that the foot would have with no hand on the wool. A wide ladder’s own strain, a squeeze and a small tug on the far side aren’t enough.

### Mending

- You can drag the hook to a ladder’s foot and draw it up, or press “Mend ladders”, at any time. A tap on a rung sends the hook to that ladder.
- **Proved:** The hook can always start at a ladder’s foot, and changes only the ladder that it’s in. “Mend ladders” sends it to every ladder. Left to itself, it mends only those that it was sent to, and forgets none. Mending a stitch that was just dropped restores all but the count.
- The hook stops a ladder that’s still running. Dropping a stitch lower down calls the hook off, and cancelling that drop doesn’t send it back.
- The hook can’t be caught while it mends by itself. A tap on it goes through to the stitch underneath.

### Pulling and knitting back

- Any move of the loose end pulls it, even toward the swatch. The further you go, the faster the stitches pop. Only pulling undoes the cast-on.
- A touch pulls only if it starts within three stitch widths of the tag, the ring or the loose yarn that’s drawn just then. All of that yarn can be taken hold of.
- **Proved:** With no hand on the loose end, no more is pulled out than was asked for.
- “Knit it back” returns the pulled stitches. Over a ladder there’s no loop to knit into, so it adds a rung.

### Cancelling a drop

- “Cancel last drop” stops the latest drop’s ladders, knits its stitches again at once and takes them off the count. It goes back one drop only. Other work carries on, so an earlier ladder runs to its own end, and a stretch may still run other ladders.
- Rungs that have been pulled out stay out, and stay counted, unless they’ve been knitted back as rungs. Other rungs that “Knit it back” laid over the ladder are left for the hook, and count as an earlier ladder.
- A drop can’t be cancelled once the hook has mended any of its stitches, or while a stretch has run its ladder further and left it no loop to go through.
- A drop can’t be cancelled while a crossing that it helped to free has another twist, since that would fix a mistake for nothing. Crossing it back allows the cancel again.
- **Proved:** Cancelling never undoes a stitch, and never takes more off the count than the drop put on. It knits just the rungs that were recorded as the drop’s, and leaves the other stitches, the twists and the needle alone. There’s nothing to cancel on a fresh swatch or just after a cancel. Recording the right rungs is only tested.
- **Proved:** A cancel leaves nothing running in a wale where it has knitted. So those stitches stay knitted unless they’re dropped anew, pulled out, or reached by an earlier ladder that a stretch runs.
- **Proved:** If the drop is all that has happened, cancelling stops all its ladders and leaves every stitch, twist and figure as it was, however far they’ve run. That needs nothing else under way when it’s made, and nothing since but taps with nothing to drop. With an earlier ladder still running it’s only tested, and during a stretch or “Knit it back” it may not hold.

### Fixing a crossing

- “Knit it with mistakes” starts the swatch afresh with three crossings wrong, as in `/?swatch=6&mistakes=on`. A number always gives the same three. Turning it off starts afresh too.
- **Proved:** There are at most three mistakes, and they’re knits over knits in different rows. Mistakes and crossing again change nothing but the twist.
- The chart shows the design and never the mistakes. It marks the stitch under the pointer or the cursor, and pointing at the chart also points at that stitch on the swatch.
- The purple needle chooses a crossing, which changes no stitch, and lies just below it. A drag there moves the needle, and a tap goes through to the stitch. Letting it go away from any crossing puts it back.
- A tap on the chart chooses the nearest crossing within about a row and a half, even one that’s pulled right out. C chooses one only with the cursor on one of its own stitches.
- **Proved:** “Show me one” finds the highest wrong crossing, and then the leftmost.
- **Proved:** The stitches that “must drop” are the knitted ones in a crossing or above it in its wales. It can’t be freed with fewer, and “Drop this cable” sets just those to drop.
- **Proved:** A twist changes in only two ways. “Cross it again” swaps just the chosen crossing’s, and works exactly when none of its stitches is knitted and one is a rung. And a crossing that’s pulled right out comes back as charted, though one that’s partly pulled out keeps its twist.
- While the chosen crossing can be crossed again, it shows a band for each group, since rungs hardly show a twist.
- **Proved:** A swatch is finished just when it was knitted with mistakes, none is left and every stitch is knitted.
- The celebration shows whenever the swatch is finished. More play hides it, and mending brings it back with the higher count. Its “fewest possible” counts the stitches that must drop to free all three mistakes, each once.

### Several fingers

- A finger that’s down at any moment while another drags something is **steadying** the swatch, until it’s lifted. A lone finger taps, and so do several of which none drags.
- **Proved:** While one finger drags, every other is steadying. Lifting one of those does nothing, unless it’s itself dragging the needle.
- A finger that drags the needle still lets it go on a crossing, whatever the others do.

### The page

- A swatch’s number is in the address, as in `/?swatch=8`, and always gives the same cables. The 9,999 numbers share 120 designs, so “New swatch” always changes the number but may repeat a design.
- A reload, Back or another number forgets the damage and the repairs. Only the wool’s colour and the sound switch are kept.
- The swatch and the chart are both on the first screen, from 320 by 568 and 568 by 320 up. In a smaller window, as at 400% zoom, you scroll to the chart.
- On an upright phone or tablet, the table stays on the screen while the chart and the buttons scroll under it, and the focus stays in view. A window under 320 pixels high scrolls as a whole.
- The frame rate doesn’t change what happens, since the table moves in ticks of 1/300 s. A hand is seen once a frame, and below 10 frames a second time slows down. Nothing is painted while the table is still.

## What is only tested

The proofs start from a stitch, a hand’s place or a number of stitches to pull, and end at the swatch. They say what may happen, and not that it does. They don’t rule out a panic, though a frame is proved never to hang. While the wool is stretched anywhere, they allow every ladder to run to the cast-on. So the tests cover the rest:

- They check what each tap, button and key asks for, how far a stretch runs a ladder, and that ladders, the hook and the pulling keep their pace and finish.
- They check the cables and the mistakes of all 9,999 numbers, and each kind of stitch’s yarn. That crossings fit above the cast-on without overlapping, and that no loop is knitted into twice, is also checked whenever a chart is knitted.
- They compare random sessions of three fingers and the buttons with a plain model, and then put the swatch right. Sessions have to go the same way at 10 to 400 frames a second.
- They reach the “fewest possible”, and never beat it with random repairs.
- They touch the table all over, with heaps of every size, and check that the springs come to rest and the heap stays in its room.
- They read back the figures, the bar, the captions, the chart and chosen pixels, and compare them with answers worked out by hand. Nothing about the drawing is proved.

The page has been tried only in Chromium. Nobody has listened to the sounds, which are tested only with a fake speaker.

## Known limits

- The wool shifts as a ladder opens, so the second tap of a double tap near a stitch’s edge can land on a neighbour, and drop that.
- A drop can’t be cancelled once its crossing has been ripped back and has come back with another twist.
- The page doesn’t say why a stretch or a new twist has disabled “Cancel last drop”, and its caption invites a stretch.
- A tap that’s cancelled while “Knit it back” runs can still leave rungs for the hook.
- After a stray tap in the way of a running ladder, cancelling takes back the earlier drop.
- On the smallest screens, the celebration can cover the swatch’s top rows and the red tag.
- On a phone, a tap that slips about 6 pixels does nothing.
- On an upright phone, “New swatch” and “Knit it with mistakes” scroll the page back to the top.
- With large text on a phone, the count and some buttons run off the side, and the caption covers the hook and the needle.
- A dark high-contrast theme hides the chart’s row numbers and the wools’ colours.
- The drawn yarn isn’t to scale, so stretching a stitch adds no length to the tally.
- Without a GPU, a large window paints about 15 frames a second while things move.

## The code

It’s all in `site/src`, and `proofs/found` has the prover’s saved searches.

| For | Read |
|-|-|
| The knitting | `fabric` (links), `swatch` (undoing and twists), `ladder`, `repair` |
| The designs | `chart`, `motifs`, `design`, `mistakes` |
| The table, with no browser in it | `Scene.tick` in `scene`, which leads to each of its parts. `scene_specs` has the words of its claims |
| A drop | `drop`, `drops`, `runs` |
| What acts on the table | `hands`, `things`, `tag`, `commands`, `cursor` |
| The pictures | `paint/picture` for the table, and `grid` and `chart_sheet` for the chart |
| The page | `app` for the views, and `play` and `choices` for the state |

Tests are filed by subject, as in `dropping.tests` or `cancelling.tests`, with a rule’s page tests beside its others. They share `helpers.tests` and `page_helpers.tests`.

The page uses Stet’s look, icons, dialog and shortcuts. It leaves out extra/gestures, since each finger here has a thing of its own, and extra/zoomable, since a drag has to stretch the swatch and the chart has to show whole. The celebration isn’t a dialog, which would stop the play, or a toast, since it lasts as long as the swatch is finished. The chart isn’t in extra/panes, since the window’s shape decides where it goes.
