# Notes

## Open questions
None.

## Rules that must always hold
1. Pixels that the symmetry relates are exactly equal, on every sheet and after any drawing.
2. Only the smallest patch is stored: one color for each set of matching pixels. No two pixels are tied together unless the symmetry says so.
3. A translucent mark tints each pixel once, even where it lies on a mirror line or overlaps its own copies.
4. A mark changes the pixels under it and their copies, and no others. For a stamp, those are the pixels under its picture.
5. A fill reaches all of its region, across mirrors and the edges of the repeat, and never leaks past an outline.
6. A repeat size is refused exactly when it can't support the symmetry, and the size that's suggested works and is the nearest that does.
7. Undo gives back exactly the picture from before that step, and redo exactly the one from after it, in all four channels. Neither ever skips a step.
8. A live stroke looks exactly like the same stroke drawn whole, so it tints each pixel once, even where it crosses itself, a mirror or its own copies.
9. The history's total cost is never over its budget.
10. A refused stamp, for either reason, leaves the canvas, its live stroke and its history as they were.
11. No picture's width, height or number of colors ends the program. A stamp is refused exactly when a side is out of range or the number of colors is wrong, and the reason given is true.
12. Where a stamp overlaps its own copies, the most opaque color is painted, and of equals the first in the picture.

## Other rules
- A symmetry "that fits a square pixel grid" is any set of mirrors (upright, level or at 45°), half and quarter turns, glides, and slides by a fraction of the repeat. Turns of a third or a sixth don't map pixels to pixels, so they can't be asked for.
- The "nearest" size is the one at the least straight-line distance between (width, height) pairs.
- Mirrors and turns go through the middle of the repeat. So on an odd side a mirror runs through a line of pixels, and on an even side it runs between two.
- A translucent fill may come out in the same color as a neighboring region. It still stops at the edge of the region that it started in.
- `Symmetry.new` refuses a slide in a direction in which the layout doesn't repeat, a move that would turn a border on its side, and slides so fine that no repeat within the limit could hold them.
- A patch lists the repeat's pixels in reading order, leaving out each that has to match an earlier one. Callers save patches, so that order mustn't change.
- Paint is laid over what's there, so clear paint doesn't erase. Fully clear paint changes nothing, even on a clear pixel.
- A disk, line, stroke, fill, undo, redo, another begin or a stamp that isn't refused first finishes the live stroke, even if it then changes nothing itself, as with a picture that has no pixels. So an undo takes back a live stroke only if that became a step.
- A mark that costs more than the budget is still drawn. Every older step is forgotten with it, since an undo would have to skip it.
- A live stroke is held to the budget that's set when it finishes. Steps that a lower budget has forgotten in the meantime don't come back if the stroke is cancelled.
- The part of a stamp that's cut off at an edge has no copies, and hides none of the rest.
- Programs that don't use live strokes, history or stamps don't pay for them, in time or in memory.
