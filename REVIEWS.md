# Reviews

## 2027-01-07: independent review
I found no bug in the package.

### What I tried
I read the code against the spec, and called it from other projects after `stet add`.
- **Marks and sheets,** on about 33,000 random symmetries with any fractions, in all four layouts, on repeats up to 32,768 wide. Strokes of up to 2,500 points, with radii and coordinates up to the limits, were compared with a pixel-by-pixel test of distance. Sheets were compared with `color_at`. I used built programs, with and without AVX-512. None differed or panicked.
- **Sizes and times.** Each of 24,000 random symmetries made its largest canvas in under 0.2 s. Sheets of 200 million pixels in one row or one column took under 2 s, from the corners of the plane.
- **A web page** that draws and expands, which got the same checksum as a native program.
- README.md's examples, the demo's card, and five minutes of `stet test --for`.

### Checks that said less than README.md did
Both are mended.
- No test compared the borders and medallions with their names. Five of six slips that I planted in the presets passed every test.
- `disk` and `line` were called proved to end, but only `stroke` claimed it.

### For the owner to decide
1. **Should it be proved which pixels a mark covers?** The claims of `disk`, `line` and `stroke` would hold if they drew nothing, or drew in the wrong place. Only tests keep that rule, and its code is the hardest here to check by eye. The plain version to prove it against is `is_under_brush` in tests/model.tests. It would be a job of its own, and worth doing before that code is tuned again.
2. **Should marks and sheets be proved never to panic?** I found no input within the limits that panics. For sheets, about 30 checks are left to prove, and a sheet's size would need a limit, since a row's number can overflow beyond 2^48 pixels. Proving that `expand` ends depends on the same work, because it has a parallel loop.
3. **Should an opaque mark stop once it has covered the whole patch?** A translucent one does. On a 254-pixel `p4m` repeat, a scribble of 20,000 points with a radius of 2,000 takes 2.5 s in opaque paint, and under 0.15 s in translucent. The pixels are right, and it takes a brush that's far larger than the repeat, so I left it.
