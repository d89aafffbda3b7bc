# Notes

## Open questions
- **Which symmetries?** The spec says "a symmetry that fits a square pixel grid". We take that to be any set of mirrors (upright, level or at 45°), half and quarter turns, glides, and slides by a fraction of the repeat. Turns of a third or a sixth don't map pixels to pixels, so they can't be asked for.
- **What is the "nearest" size?** We take the least straight-line distance between (width, height) pairs. A tie goes to the larger size, which has room for all that was planned.
- **How large can things be?** The spec gives no limits, but exact arithmetic needs some. A repeat's side and a brush's radius go up to 32,768, and a coordinate to ±16,777,216. A sheet's size is limited only by memory.
- **May `expand_into` use several cores?** It promises not to allocate, and a parallel loop does, so it stays on one. On four cores a view would take half the time, and a long drawing session about 15% less. A caller who wants that can expand bands of its buffer in a parallel loop.

## Rules that must always hold
1. Pixels that the symmetry relates are exactly equal, on every sheet and after any drawing.
2. Only the smallest patch is stored: one color for each set of matching pixels. No two pixels are tied together unless the symmetry says so.
3. A translucent mark tints each pixel once, even where it lies on a mirror line or overlaps its own copies.
4. A mark changes the pixels under it and their copies, and no others.
5. A fill reaches all of its region, across mirrors and the edges of the repeat, and never leaks past an outline.
6. A repeat size is refused exactly when it can't support the symmetry, and the size that's suggested works and is the nearest that does.

## Other rules
- Mirrors and turns go through the middle of the repeat. So on an odd side a mirror runs through a line of pixels, and on an even side it runs between two.
- A translucent fill may come out in the same color as a neighboring region. It still stops at the edge of the region that it started in.
- `Symmetry.new` refuses a slide in a direction in which the layout doesn't repeat, a move that would turn a border on its side, and slides so fine that no repeat within the limit could hold them.
- A patch lists the repeat's pixels in reading order, leaving out each that has to match an earlier one. Callers save patches, so that order mustn't change.
- Paint is laid over what's there, so clear paint doesn't erase. Fully clear paint changes nothing, even on a clear pixel.
