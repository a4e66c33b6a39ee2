# Unravel the Fisherman’s Sweater

A cable-knit swatch lies on a table, and you get to do the forbidden thing to it.

- **Stretch** it by dragging, with a mouse or several fingers.
- **Drop** any stitch with a tap. A ladder runs down to it, following the twists. Stretch the ladder and it runs further.
- **Mend** it by dragging the hook to the ladder’s foot and drawing it up. Or tap a rung, and the hook does it for you.
- **Pull** the red tag, or the loose yarn itself. The further you pull, the faster the stitches pop into a heap. You can knit it all back.

Each of those has a button and a key, and the arrow keys move a cursor over the stitches. A swatch’s number is in the address, as in `/?swatch=8`, and always gives the same cables. The 9,999 numbers share 120 designs.

It’s written in Stet, whose pages are experimental. It has been tried only in Chromium, and needs Node 22.15 or later to build.

    stet run --watch                   # serves it at http://127.0.0.1:8080
    stet prove --thorough              # proves the rules
    stet test --thorough --scripts     # tests the rest, partly in Chromium
    stet release                       # writes the site to site/dist

## Finding and fixing a mis-crossed cable

- **Mistakes.** “Knit it with mistakes” starts the swatch afresh with three crossings wrong, as in `/?swatch=6&mistakes=on`. They’re knits over knits in three different rows, a number always gives the same three, and only their twist marks them.
- **The chart** shows the design and never the mistakes. It marks the stitch under the pointer or the cursor.
- **The cable needle** chooses a crossing, which changes no stitch. “Drop this cable” ladders its knitted stitches. “Cross it again” swaps which group is in front, once none of its stitches is knitted and at least one is a rung.
- **Ripping back** is the other cure. A crossing that’s pulled right out comes back as charted, and one that’s partly pulled out keeps its twist.
- **A stitch counts as undone** each time that it goes from knitted to dropped or pulled.
- **It’s finished** when the switch is on, no crossing is wrong and every stitch is knitted.

Two rules must always hold. A crossing’s twist changes only while none of its stitches is knitted, and only by “Cross it again” or by being pulled right out. And mistakes and recrossing change no link and no length of yarn.

## The rules, and what’s proved

Only `swatch.stet` can change a stitch, and it’s proved that the swatch on the table always has the links and the yarn that its number’s chart gave it. So the first three rules hold whatever the hands, buttons and keys do.

1. **A stitch comes undone only when no other loop passes through it.** It’s proved that no knitted loop ever passes through an undone stitch. A stitch can be dropped exactly when it’s knitted, isn’t in the cast-on and has no loop through it. Pulling always undoes the last stitch or rung on the yarn, until there are none. Each move changes that one stitch and no other.
2. **A ladder follows the actual links.** It’s proved that knitting a chart puts each stitch through the loop that the chart names, with each crossing’s two groups swapped, in order, and the one that it names in front. It’s also proved that each stitch on a ladder’s path passes through the next, from a free loop down to the stitch that was chosen, and that a step of the ladder drops only the first of them. Making a chart from a number is only tested.
3. **Knitted and loose yarn add up to the same whole number of millimetres.** It’s proved that the lengths that are knitted, in ladders and on the table are each the sum of the stitches in that state, with the 200 mm tail on the table, and that the three always make the swatch’s whole length. No frame changes that length.
4. **A ladder can be mended.** It’s proved that every ladder has just one lowest rung, in its own column of links, and that the hook finds that rung and accepts it. The hook changes only the ladder that it’s in. Mending them all sends it to every ladder. Left to itself it forgets none, and a frame mends only those that it was sent to. Hooking a stitch that was just dropped gives back the same swatch.
5. **Nothing comes undone by itself.** It’s proved that choosing a stitch sets just that stitch and those linked above it to drop, and that a frame drops no others unless the wool is being stretched. That takes “Stretch it”, or a hand on the swatch that’s over 1.5 stitches from where it pressed. It’s also proved that even then a frame starts no ladder in a column of links that had none and wasn’t chosen. And with no hand on the loose end, a frame pulls out no more stitches than were asked for.

The proofs stop here:

- They say what a frame may do, and not that it does anything. That ladders, the hook and the pulling really finish is only tested.
- They’re about calls that return. It’s proved that moving the table on by a frame always ends, but not that it never panics.
- They don’t say how far a stretch runs a ladder. While the wool is being stretched anywhere, they allow every ladder to run to the cast-on.
- They start from a stitch, a hand’s place on the table or a number of stitches to pull, and end at the swatch. The events that come before, and the drawing that comes after, are only tested.

Two things are checked each time that a chart is knitted, and tested for all 120 designs: that its crossings fit and don’t overlap, and that no loop is knitted into twice.

## What’s only tested

- **The frame rate doesn’t change what happens.** The table moves in ticks of 1/300 s. Random sessions give the same changes and the same table at 60 frames a second as at uneven rates from 10 to 400, and one page test runs at 10, 60 and 120. The other page tests run at 10. A hand is seen once a frame, and below 10 frames a second time slows down.
- That each of the 9,999 numbers keeps its cables, and how much yarn each kind of stitch takes.
- Which stitch a tap lands on, that all the loose yarn can be taken hold of, what each button asks for, and the pace of ladders, the hook and the pulling.
- That a chosen stitch’s ladder runs all the way down to it, and that the hook works it all the way back.
- Which stretches make a ladder run, and that a squeeze or a small tug on the far side doesn’t, even with a whole cable laddered. The tug is also tried while ladders run, the hook works and rows are pulled.
- That the springs stay stable and come to rest, and that the heap stays in its room.
- That after random sessions of three fingers and the buttons at once, knitting back and mending restores the swatch.
- What the page shows. Page tests read back the figures, the bar, the captions and chosen pixels, and compare them with answers worked out by hand.

Nobody has listened to the sounds. The tests check only that a fake speaker is woken and given them just when the switch is on. The drawn yarn isn’t to scale: a stretch doesn’t change any length in the tally. Without a GPU, a large window paints about 15 frames a second while things move. Nothing is painted while the table is still.

## Where the brief was silent

- A stitch in the middle is held by the one above it, and rule 1 forbids undoing it first. So freeing it drops its column from the top down to it, as a knitter would. The yarn is never cut.
- A ladder stops above the cast-on, which only pulling can undo.
- A stretch runs a ladder only if it adds to the strain that the ladder’s foot would have with no hand on the wool. A wide ladder strains its own foot, and that alone isn’t enough.
- Knitting back over a ladder adds a rung, since there’s no loop to knit into.
- The hook stops a ladder that’s still running. Dropping a stitch lower down calls the hook off.
- Holding S down, or pressing “Stretch it” again, keeps the swatch wide for longer.

The owner has settled these:

- A reload, Back or another number forgets the damage and the repairs. Only the wool’s colour and the sound switch are kept.
- The hook can’t be caught while it mends by itself. A tap on it goes through to the stitch underneath.
- Any move of the loose end pulls it, even toward the swatch.
- “New swatch” always changes the number, but may repeat a design.

## The code

It’s all in `site/src`. `proofs/found` has the prover’s saved searches.

| | |
|-|-|
| The rules | `fabric` (links), `swatch` (undoing), `ladder` |
| The cables | `chart`, `motifs`, `design` |
| The table, with no browser in it | `scene`, which has `shape`, `cloth`, `runs`, `hook`, `loose_end`, `heap` and `layout`. `hands`, `commands` and `cursor` act on it, and `caption` and `spans` describe it |
| Painting | `paint/`, starting from `picture` |
| The page | `play` and `choices` have the state. `app`, `stage`, `actions`, `tally`, `pattern`, `keys`, `sound` and `speaker` are the rest |

It uses Stet’s look, icons, dialog and shortcuts. It leaves out extra/gestures, which merges the pointers into one pan or pinch, where each finger here holds a thing of its own. It leaves out extra/zoomable too, since a drag has to stretch the swatch and not move the view.
