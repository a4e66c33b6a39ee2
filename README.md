# Unravel the Fisherman’s Sweater

A cable-knit swatch lies on a table, and you get to do the forbidden thing to it.

- **Stretch** it by dragging, with a mouse or several fingers.
- **Drop** any stitch with a tap. A ladder runs down to it, following the twists. Stretch the ladder and it runs further.
- **Mend** it by dragging the hook to the ladder’s foot and drawing it up. Or tap a rung, and the hook does it for you.
- **Pull** the red tag. The further you pull, the faster the stitches pop into a heap. You can knit it all back.

Each of those has a button and a key, and the arrow keys move a cursor over the stitches. A swatch’s number is in the address, as in `/?swatch=8`, and always gives the same cables. The 9,999 numbers share 120 designs.

It’s written in Stet, whose pages are experimental. It has been tried only in Chromium, and needs Node 22.15 or later to build.

    stet run --watch                   # serves it at http://127.0.0.1:8080
    stet prove --thorough              # proves the rules
    stet test --thorough --scripts     # tests the rest, partly in Chromium
    stet release                       # writes the site to site/dist

## The rules, and what’s proved

Only `swatch.stet` can change a stitch, so these hold whatever the hands, buttons and keys do.

1. **A stitch comes undone only when no other loop passes through it.** It’s proved that no knitted loop ever passes through an undone stitch. A stitch can be dropped exactly when it’s knitted, isn’t in the cast-on and has no loop through it. Pulling always undoes the last stitch or rung on the yarn, until there are none. Each move changes that one stitch and no other.
2. **A ladder follows the actual links.** It’s proved that each stitch on a ladder’s path passes through the next, from a free loop down to the stitch that was chosen, and that a step of the ladder drops only the first of them. It’s also proved that a crossing’s arithmetic swaps its two groups and keeps each in order. Building the links from a chart is only tested, for all 120 designs. That no loop is knitted into twice is checked as each stitch is added.
3. **Knitted and loose yarn add up to the same whole number of millimetres.** It’s proved that the lengths that are knitted, in ladders and on the table are each the sum of the stitches in that state, with the 200 mm tail on the table, and that the three always make the swatch’s whole length.
4. **A ladder can be mended.** It’s proved that every ladder has a lowest rung that the hook accepts, and that hooking a stitch that was just dropped gives back the same swatch.

The proofs are about calls that return. They don’t show that a loop ends.

## What’s only tested

- Which stitch a tap lands on, the pace of ladders, the hook and the pulling, and when a stretch makes a ladder run.
- That the springs stay stable and come to rest, and that the heap stays in its room.
- That after random sessions of three fingers and the buttons at once, knitting back and mending restores the swatch.
- What the page shows. Page tests read back the figures, the bar, the captions and chosen pixels, and compare them with answers worked out by hand.

Nobody has listened to the sounds, and only their switch is tested. The drawn yarn isn’t to scale: a stretch doesn’t change any length in the tally. Without a GPU, a large window paints about 15 frames a second while things move. Nothing is painted while the table is still.

## Where the brief was silent

- A stitch in the middle is held by the one above it, and rule 1 forbids undoing it first. So freeing it drops its column from the top down to it, as a knitter would. The yarn is never cut.
- A ladder stops above the cast-on, which only pulling can undo.
- Knitting back over a ladder adds a rung, since there’s no loop to knit into.
- The hook stops a ladder that’s still running. Dropping a stitch lower down calls the hook off.
- The browser remembers the wool’s colour and the sound switch, but not the damage.

## The code

It’s all in `site/src`.

| | |
|-|-|
| The rules | `fabric` (links), `swatch` (undoing), `ladder` |
| The cables | `chart`, `motifs`, `design` |
| The table, with no browser in it | `scene`, which has `shape`, `cloth`, `runs`, `hook`, `loose_end`, `heap` and `layout`. `hands`, `commands` and `cursor` act on it, and `caption` describes it |
| Painting | `paint/`, starting from `picture` |
| The page | `play` and `choices` have the state. `app`, `stage`, `actions`, `tally`, `pattern`, `keys` and `sound` are the rest |

It uses Stet’s look, icons, dialog and shortcuts. It leaves out extra/gestures, which merges the pointers into one pan or pinch, where each finger here holds a thing of its own. It leaves out extra/zoomable too, since a drag has to stretch the swatch and not move the view.
