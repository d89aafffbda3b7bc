# Reviews

## 2027-01-07: independent review
I found no bug in the package.

### What I tried
I read the code against the spec, and called it from other projects after `stet add`.
- **Marks and sheets,** on about 33,000 random symmetries with any fractions, in all four layouts, on repeats up to 32,768 wide. Strokes of up to 2,500 points, with radii and coordinates up to the limits, were compared with a pixel-by-pixel test of distance. Sheets were compared with `color_at`. I used built programs, with and without AVX-512. None differed or panicked.
- **Sizes and times.** Each of 24,000 random symmetries made its largest canvas in under 0.2 s. Sheets of 200 million pixels in one row or one column took under 2 s, from the corners of the plane.
- **A web page** that draws and expands, which got the same checksum as a native program.
- README.md's examples, the demo's card, and five minutes of `stet test --for`.

### Checks that said less than README.md did
Both are mended.
- No test compared the borders and medallions with their names. Five of six slips that I planted in the presets passed every test.
- `disk` and `line` were called proved to end, but only `stroke` claimed it.

### For the owner to decide
1. **Should it be proved which pixels a mark covers?** The claims of `disk`, `line` and `stroke` would hold if they drew nothing, or drew in the wrong place. Only tests keep that rule, and its code is the hardest here to check by eye. The plain version to prove it against is `is_under_brush` in tests/model.tests. It would be a job of its own, and worth doing before that code is tuned again.
2. **Should marks and sheets be proved never to panic?** I found no input within the limits that panics. For sheets, about 30 checks are left to prove, and a sheet's size would need a limit, since a row's number can overflow beyond 2^48 pixels. Proving that `expand` ends depends on the same work, because it has a parallel loop.
3. **Should an opaque mark stop once it has covered the whole patch?** A translucent one does. On a 254-pixel `p4m` repeat, a scribble of 20,000 points with a radius of 2,000 takes 2.5 s in opaque paint, and under 0.15 s in translucent. The pixels are right, and it takes a brush that's far larger than the repeat, so I left it.

## 2027-01-08: review after live strokes, history and stamps
I found no bug in the package, at 50d5c05.

### What I tried
I called it from built programs in other projects after `stet add`.
- **Whole sessions against a model of my own:** about 1.4 million of 60 calls each, with and without AVX-512. Most had repeats of up to about 60 pixels, and 8,000 had sides drawn from up to 500, 900 or 2,200. They mixed marks, fills, stamps with many ties, refused and empty stamps, live strokes, cancels, undos, redos, sheets, copied canvases and restored patches, on presets and random symmetries, out to the plane's corners. Budgets were set at and just under the cost, also during a stroke. No pixel, count or cost differed.
- **Extreme live strokes:** 57,000, with radii and coordinates up to the limits. Each matched the whole stroke, and an undo or a cancel took it all back. The slowest point took 0.5 s.
- **The largest patch,** of 2^30 pixels: a stamp and a live stroke on its last pixel, undoing both, and a fill that's over the budget.
- **Times and memory.** A 64 × 64 stamp took under 40 µs on average for each of 300 symmetries, with repeats of 1 to 32,768. A full budget of 10,000,000 took 96 MB in disks, and one-pixel steps took up to 71 bytes each, which agrees with README.md.
- README.md's four examples, and `stet prove` and `stet release` of the one that stamps.

### For the owner to decide
The last review's three questions were settled by the ticket for live strokes. These are new, and each works as documented.
1. **Is it right that a sticker across a mirror loses a part of itself?** This is the open question in NOTES.md. On an 8 × 1 `sidle`, four opaque colors `1234` stamped at x = 2 give `..1221..`, so a goldfish there has two tails and no head. On a `hop` that's 3 wide they give `123`. The app isn't told.
2. **Should a picture's side that's out of range be refused, rather than panic?** Pictures come from files. With four colors, 32,768 × 1 is refused, but 32,769 × 1 or -1 × 1 ends the program, and any unsaved drawing with it. An app that checks with `PictureSide.of`, as the example does, is safe.
3. **Should a saved patch say what it was saved from?** `from_patch` can only count the colors. The patch of a 4 × 2 `pm` with the rows `1221 3443` is accepted as a 4 × 2 `p2`, which shows `1234 4321`, and as a 2 × 4 `pm`. So an app that mixes up its settings gets a scrambled card and no error.
