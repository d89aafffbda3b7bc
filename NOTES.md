# Notes

## Open questions
None.

## Rules that must always hold
1. Pixels that the symmetry relates are exactly equal, on every sheet and after any drawing.
2. Only the smallest patch is stored: one color for each set of matching pixels, and no two pixels are tied together unless the symmetry says so. It lists the repeat's pixels in reading order, leaving out each that has to match an earlier one. Callers save patches, so that order mustn't change.
3. A mark tints each pixel once, even where it crosses itself, a mirror or its own copies. A live stroke is one mark, and looks exactly like the same stroke drawn whole. Where several of a stamp's colors land on one stored pixel, it takes the most opaque, and of equals the first in the picture.
4. A mark changes the pixels under it and their copies, and no others. A stamp's are those under its picture, and a fill's are all of its region, across mirrors and the edges of the repeat, and never past an outline.
5. A repeat size is refused exactly when it can't support the symmetry, and the size that's suggested works and is the nearest that does.
6. Undo gives back exactly the colors from before that step, and redo exactly those from after it, in all four channels. Neither ever skips a step.
7. The history's total cost is never over its budget.
8. No picture's width, height or number of colors ends the program. A stamp is refused exactly when a side is out of range or the number of colors is wrong. The reason given is true, and the refusal changes nothing in the canvas, its live stroke or its history.

## Other rules
- Turns of a third or a sixth don't map pixels to pixels, so they can't be asked for.
- The "nearest" size is the one at the least straight-line distance between (width, height) pairs.
- Mirrors and turns go through the middle of the repeat. So on an odd side a mirror runs through a line of pixels, and on an even side it runs between two.
- `Symmetry.new` refuses a slide in a direction in which the layout doesn't repeat, a move that would turn a border on its side, and slides so fine that no repeat within the limit could hold them.
- Paint is laid over what's there, so clear paint doesn't erase. Fully clear paint changes nothing, even on a clear pixel.
- A translucent fill may come out in the same color as a neighboring region. It still stops at the edge of the region that it started in.
- The part of a stamp that's cut off at an edge has no copies, and hides none of the rest.
- A call that finishes the live stroke first does so even if it then changes nothing itself. So an undo takes back a live stroke only if that became a step.
- A live stroke is held to the budget that's set when it finishes. Steps that a lower budget has forgotten in the meantime don't come back if the stroke is cancelled.
