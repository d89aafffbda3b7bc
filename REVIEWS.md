# Reviews

## 2027-01-07: independent review
I found no bug in the package.

### What I tried
I read the code against the spec, and called it from other projects after `stet add`.
- **Marks and sheets,** on about 33,000 random symmetries with any fractions, in all four layouts, on repeats up to 32,768 wide. Strokes of up to 2,500 points, with radii and coordinates up to the limits, were compared with a pixel-by-pixel test of distance. Sheets were compared with `color_at`. I used built programs, with and without AVX-512. None differed or panicked.
- **Sizes and times.** Each of 24,000 random symmetries made its largest canvas in under 0.2 s. Sheets of 200 million pixels in one row or one column took under 2 s, from the corners of the plane.
- **A web page** that draws and expands, which got the same checksum as a native program.
- README.md's examples, the demo's card, and five minutes of `stet test --for`.

### Checks that said less than README.md did
Both are mended.
- No test compared the borders and medallions with their names. Five of six slips that I planted in the presets passed every test.
- `disk` and `line` were called proved to end, but only `stroke` claimed it.

### For the owner to decide
1. **Should it be proved which pixels a mark covers?** The claims of `disk`, `line` and `stroke` would hold if they drew nothing, or drew in the wrong place. Only tests keep that rule, and its code is the hardest here to check by eye. The plain version to prove it against is `is_under_brush` in tests/model.tests. It would be a job of its own, and worth doing before that code is tuned again.
2. **Should marks and sheets be proved never to panic?** I found no input within the limits that panics. For sheets, about 30 checks are left to prove, and a sheet's size would need a limit, since a row's number can overflow beyond 2^48 pixels. Proving that `expand` ends depends on the same work, because it has a parallel loop.
3. **Should an opaque mark stop once it has covered the whole patch?** A translucent one does. On a 254-pixel `p4m` repeat, a scribble of 20,000 points with a radius of 2,000 takes 2.5 s in opaque paint, and under 0.15 s in translucent. The pixels are right, and it takes a brush that's far larger than the repeat, so I left it.

## 2027-01-08: review after live strokes, history and stamps
I found no bug in the package, at 50d5c05.

### What I tried
I called it from built programs in other projects after `stet add`.
- **Whole sessions against a model of my own:** about 1.4 million of 60 calls each, with and without AVX-512. Most had repeats of up to about 60 pixels, and 8,000 had sides drawn from up to 500, 900 or 2,200. They mixed marks, fills, stamps with many ties, refused and empty stamps, live strokes, cancels, undos, redos, sheets, copied canvases and restored patches, on presets and random symmetries, out to the plane's corners. Budgets were set at and just under the cost, also during a stroke. No pixel, count or cost differed.
- **Extreme live strokes:** 57,000, with radii and coordinates up to the limits. Each matched the whole stroke, and an undo or a cancel took it all back. The slowest point took 0.5 s.
- **The largest patch,** of 2^30 pixels: a stamp and a live stroke on its last pixel, undoing both, and a fill that's over the budget.
- **Times and memory.** A 64 × 64 stamp took under 40 µs on average for each of 300 symmetries, with repeats of 1 to 32,768. A full budget of 10,000,000 took 96 MB in disks, and one-pixel steps took up to 71 bytes each, which agrees with README.md.
- README.md's four examples, and `stet prove` and `stet release` of the one that stamps.

### For the owner to decide
The last review's three questions were settled by the ticket for live strokes. These are new, and each works as documented.
1. **Is it right that a sticker across a mirror loses a part of itself?** This is the open question in NOTES.md. On an 8 × 1 `sidle`, four opaque colors `1234` stamped at x = 2 give `..1221..`, so a goldfish there has two tails and no head. On a `hop` that's 3 wide they give `123`. The app isn't told.
2. **Should a picture's side that's out of range be refused, rather than panic?** Pictures come from files. With four colors, 32,768 × 1 is refused, but 32,769 × 1 or -1 × 1 ends the program, and any unsaved drawing with it. An app that checks with `PictureSide.of`, as the example does, is safe.
3. **Should a saved patch say what it was saved from?** `from_patch` can only count the colors. The patch of a 4 × 2 `pm` with the rows `1221 3443` is accepted as a 4 × 2 `p2`, which shows `1234 4321`, and as a 2 × 4 `pm`. So an app that mixes up its settings gets a scrambled card and no error.

## 2027-01-08: review of JavaScript and Wasm builds, hard fills and long use
I found no bug in the package, at 879e728.

### What I tried
I looked where the last review didn't, from another project after `stet add`.
- **JavaScript and Wasm,** by `stet run --js` and `--wasm`, and not in a browser. 20,000 random sessions of strokes, live strokes, cancels, fills, stamps, undos and redos matched a plain model on both, and gave a native build's checksum. Another 180,000 matched natively. They included `expand_into` with strides, into buffers with no pixel to spare. On all three, adding a point didn't slow down over 20,000 points.
- **Fills that wind:** 210 of mazes, combs, meshes, diagonal bands and noise, on every preset at 4,096 × 4,096 and on five odd symmetries. Each matched a plain fill of the whole repeat, took under 0.5 s, and was undone exactly. A mesh on a 16,384-pixel `p1` took 2.7 s, and 580 MB beyond its 1 GB patch.
- **Long use.** Three million mixed calls under a budget took no more memory than 100,000 did. Taps, cancels, changes of radius or budget, and tiny stamps and views took under 5 µs each, on repeats of 16 to 32,768.
- **Saving and sharing.** Each preset came back the same from JSON, saved during a live stroke. Sixteen tasks each drew on a copy of one canvas, and expanded six million pixels correctly.
- **Odd arguments:** the least and greatest Ints as sizes, and a symmetry of a million moves.
- **Programs that don't use the new features.** bench/session.stet has the same checksums and memory as before live strokes (d816799), and the same time within the noise.
- The demo's card looks right, and its PNG's checksums are valid.

### For the owner to decide
The last review's three questions are still open. This one is new.
1. **Should README.md say that its sizes and times are for native builds, and point web apps to Wasm?** It gives 4 bytes and a bit for each stored pixel. As JavaScript, a disk, a fill and a stamp on an 8,192-pixel `p4m` took 619 MB, against 36 MB natively. At 32,768 the program ran out of memory, even as a release, while Wasm took 583 MB. A 1920 × 1080 view took 130 to 250 ms as JavaScript, and 10 to 20 ms as Wasm. The pixels were right, and the spec doesn't ask for a web build, so I don't count it as a bug.
