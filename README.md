# symmetry

This is a Stet package for apps that draw patterns, such as borders, wallpapers and medallions. You choose a set of mirrors, turns and slides, and every mark that you draw is repeated through them, so one flower becomes a whole border.

Three words are used throughout:
- The **repeat** is the rectangle that's tiled to make the pattern. You choose its width and height.
- The **patch** is what a canvas stores. It has just one color for each set of pixels that have to match, so it's often a small part of the repeat.
- A **sheet** is any rectangle of the finished pattern, which is expanded from the patch when you ask for it.

## Drawing a pattern and expanding it
Add the package to your program with `stet add PATH/TO/THIS/FOLDER patterns/symmetry`. This example draws half a diamond and a dot, and expands them into a sheet that's three repeats wide.

```stet
import patterns/symmetry { Area, Canvas, Color, Point, Preset }

fn main() {
  (paper, ink) = (Color.hex(0xfdf4dc), Color.hex(0x16305c))

  // A border that repeats every 24 pixels, with a mirror down the middle of each repeat.
  var canvas = Canvas(Preset.sidle.symmetry(), 24, 9, paper)

  // Half an outline is enough to hold a fill, since the mirror closes it.
  canvas.stroke([Point(11, 0), Point(4, 4), Point(11, 8)], 0, ink)
  canvas.fill(Point(11, 4), Color.hex(0xd23455, alpha: 128))
  canvas.disk(Point(0, 4), 1, ink)

  for row in canvas.expand(Area { width: 72, height: 9 }).chunks(72) {
    symbols = row.map(pixel => if pixel == paper { "." } else if pixel == ink { "#" } else { "o" })
    Console.print(symbols.join(""))
  }
}
```

It prints:

```text
..........####....................####....................####..........
.........##oo##..................##oo##..................##oo##.........
.......##oooooo##..............##oooooo##..............##oooooo##.......
##...##oooooooooo##...####...##oooooooooo##...####...##oooooooooo##...##
##..##oooooooooooo##..####..##oooooooooooo##..####..##oooooooooooo##..##
##...##oooooooooo##...####...##oooooooooo##...####...##oooooooooo##...##
.......##oooooo##..............##oooooo##..............##oooooo##.......
.........##oo##..................##oo##..................##oo##.........
..........####....................####....................####..........
```

demo/main.stet is a larger example. It makes a whole Nowruz card, and saves it as card.png: `stet build demo/main.stet -o tmp/demo && tmp/demo`.

If your app is for the web, **build it as Wasm,** and not as JavaScript. [On the web](#on-the-web) says why and how.

## Choosing a symmetry
`Preset.NAME.symmetry()` gives one of the classics.

| Layout | Presets |
|-|-|
| `:wallpaper` repeats across and down | `p1 p2 pm pg cm pmm pmg pgg cmm p4 p4m p4g` |
| `:border` repeats across | `hop step sidle jump spinning_hop spinning_sidle spinning_jump` |
| `:upright_border` repeats down | None, so choose its moves |
| `:medallion` doesn't repeat | `c1 c2 c4 d1 d2 d4` |

Or choose a layout and any moves: `:mirror(axis)`, `:half_turn`, `:quarter_turn`, `:slide(across, down)` and `:glide(axis, across, down)`. An axis is `:vertical`, `:horizontal`, `:diagonal` or `:antidiagonal`, and a slide is a `Fraction` of the repeat. The package works out whatever follows from them.

A slide has to be a whole number of pixels, and a quarter turn or a diagonal mirror needs a square. Any other size is refused, with the nearest that works:

```stet
import patterns/symmetry { Canvas, Symmetry, half }

fn main() {
  pinwheels = Symmetry(:wallpaper, [:quarter_turn, :slide(half, half)])
  canvas = Canvas(pinwheels, 30, 41) catch refusal {
    // a 30 x 41 repeat can't support this symmetry, since it has to be square; the nearest size
    // that works is 36 x 36
    Console.print("{refusal}")
    Canvas(pinwheels, refusal.nearest.width, refusal.nearest.height)
  }

  Console.print("{canvas.patch().size} of its {36 * 36} pixels are stored")  // 162 of its 1296
}
```

## Using a canvas
| Call | What it does |
|-|-|
| `Canvas(symmetry, width, height, background)` | Makes a canvas with a repeat of this size. The background is clear if it's left out. |
| `nearest_size(symmetry, width, height)` | Suggests a size without making a canvas. |
| `disk(center, radius, color)` | Paints a disk that's 2 × radius + 1 pixels across. |
| `line(from, to, radius, color)` | Drags that disk along a line. A radius of 0 makes a hairline. |
| `stroke(points, radius, color)` | Draws joined lines as one mark, so that a translucent one has no darker joints. |
| `fill(start, color)` | Paints the region of exactly one color around a pixel. It doesn't spread diagonally. |
| `stamp(top_left, width, height, colors)` | Lays a picture over what's there, as one mark. |
| `expand(area)` | Returns the pixels of any rectangle, a row at a time. Above about two million pixels, it uses all the cores. |
| `expand_into(area, edit pixels, stride)` | Writes them into a buffer of yours, on one core. A huge sheet can be made in bands. |
| `color_at(point)`, `patch_index(point)` | Return a pixel's color, and where it's stored. Pixels with the same index always match. |
| `patch()`, `Canvas.from_patch(…)` | Return the stored colors, and make a canvas from them again. |

Save the symmetry and the size along with a patch. `from_patch` can only count its colors, so it can't tell if they came from another symmetry or size, which would scramble the pattern.

Colors have 8-bit red, green, blue and alpha, and aren't premultiplied. Edges aren't antialiased. Beyond the edge of a border or a medallion, marks are cut off and a sheet is clear.

A repeat's side, a radius and a picture's side can be up to 32,768, and a coordinate within ±16,777,216. A side that's out of range is refused. Passing a radius or a coordinate that's out of range panics, so check outside input with `Radius.of(n)` and `Coordinate.of(n)`. These panic too: a buffer that's too small for its area, a stride that's less than the area's width, and a number above 0xffffff in `Color.hex`, which takes its alpha separately.

## Stamps
```stet
import patterns/symmetry { Canvas, Color, Point, Preset, clear }

fn main() {
  var canvas = Canvas(Preset.sidle.symmetry(), 8, 3, Color.hex(0xffffff))

  // A goldfish with a soft tail, as it might come from a file. Its numbers needn't be checked.
  (gold, tail) = (Color.hex(0xf58a1f), Color.hex(0xf58a1f, alpha: 128))
  (width, height, colors) = (3, 2, [tail, gold, clear, tail, gold, gold])

  canvas.stamp(Point(0, 1), width, height, colors) catch refusal {
    // With a width of -3: the picture is -3 x 2, but each side has to be from 0 to 32768 pixels
    // With a color missing: the picture should have 6 colors, but it has 5
    Console.print("{refusal}")
  }

  Console.print("{canvas.color_at(Point(5, 2)) == gold}")  // true, since its copy faces left
}
```

The colors go a row at a time, as `expand` returns them. Each is laid over the pixel under it and that pixel's copies, so a fully clear one changes nothing. A stamp carries on past an edge where the layout repeats, and is cut off at one where it doesn't. It first finishes a live stroke, even if its width or its height is 0 and it draws nothing.

Where a stamp overlaps its own copies, as it does across a mirror, each pixel is still blended only once. It takes the most opaque of the colors that land on it, and of equally opaque ones, the first in the picture.

The width and the height can be any Ints. `stamp` refuses a damaged picture in one of two ways:
- If either side is below 0 or above 32,768, it fails with `PictureSideOutOfRange { width, height }`, whatever the number of colors. Those are the sides as they were given.
- Otherwise, if the number of colors isn't the width times the height, it fails with `WrongPictureSize { expected, found }`.

A refusal changes nothing, and a live stroke stays live. To tell the two apart, write `match refusal { PictureSideOutOfRange(sides) => …; WrongPictureSize(counts) => … }`. To check a side sooner, such as before you decode a file's colors, use `PictureSide.of(n)`.

## Live strokes, undo and redo
```stet
import patterns/symmetry { Canvas, Color, Point, Preset }

fn main() {
  var canvas = Canvas(Preset.sidle.symmetry(), 8, 3, Color.hex(0xffffff))
  canvas.set_history_budget(1_000_000)

  // The finger comes down, moves and lifts. The canvas can be shown after each call.
  canvas.begin_stroke(Point(1, 1), 0, Color.hex(0xff0000, alpha: 128))
  canvas.add_point(Point(3, 1))
  canvas.add_point(Point(6, 1))
  canvas.finish_stroke()

  if canvas.undo() { Console.print("{canvas.redo_count()} to redo") }  // 1 to redo
  if canvas.redo() { Console.print("it costs {canvas.history_cost()}") }  // it costs 3
}
```

| Call | What it does |
|-|-|
| `begin_stroke(start, radius, color)` | Begins a live stroke, which always looks as one `stroke` through its points so far would. Any other mark, an undo or a redo finishes it first. |
| `add_point(point)` | Draws it on to a point, in a time that depends only on the new piece. |
| `finish_stroke()` | Makes it one step of the history. |
| `cancel_stroke()` | Leaves the canvas and its history as if it had never begun, even with history off. |
| `undo()`, `redo()` | Take back the latest step, or put back the one last undone. Each returns whether it did. |
| `undo_count()`, `redo_count()`, `history_cost()` | Return how many steps can be undone, how many redone, and their total cost. A live stroke doesn't count yet. |
| `set_history_budget(budget)` | Limits that total, at any time. It doesn't finish a live stroke. A negative budget panics. |

With no live stroke, adding, finishing and cancelling do nothing, since touches can arrive late.

Each disk, line, stroke, fill, stamp or finished live stroke is one step, and its cost is the number of stored pixels whose color it changed. One that changes none is no step, and leaves the history alone. A new step discards all that could be redone. Whenever the total is over the budget, whole steps are forgotten until it fits: first those that can be undone, oldest first, and then those that can be redone, furthest first. So a mark that alone costs more than the budget is still drawn, and leaves no history. A new or restored canvas has no steps and a budget of 0, which is history off. A saved patch holds no history.

**What a budget comes to.** In a native build, the history takes 8 bytes for each unit of cost, and 30 to 110 for each step, whatever the patch's size. With the allocator's rounding, a budget of 10,000,000 that's full of ordinary marks is about 95 MB. The worst case is a history of one-pixel steps, at up to 120 bytes for each unit of the budget.

While a mark is being drawn, it takes up to 24 bytes more for each pixel that it has changed, until it's over the budget. A live stroke takes that whatever the budget is, so that it can be cancelled. The first one also adds a bit for each stored pixel to the canvas's scratch space.

## Speed
This section's figures are all for native builds. [On the web](#on-the-web) has the others.

A canvas takes 4 bytes and a bit for each stored pixel, one or two hundred bytes for each row of its repeat, and some scratch space once it's drawn on. The package also has a 256 KB table for blending. A mark's time grows with its area, and not with its number of copies. A stroke that goes back over the same place can pay for each pass. These times are from bench/main.stet, for `p4m` on one core of a Xeon server.

| Side of the repeat | Create | A disk of radius 8 | Fill it all | `expand_into` 8192 × 8192 |
|-|-|-|-|-|
| 256 | 0.2 ms | 0.5 µs | 0.01 ms | 25 ms |
| 4,096 | 6 ms | 0.5 µs | 0.5 ms | 30 ms |
| 32,768 | 180 ms | 0.7 µs | 60 ms | 70 ms |

Just setting a sheet of that size to one color with `fill` takes about 45 ms.

bench/session.stet plays a drawing app's long session with each of seven patterns: `stet build bench/session.stet -o tmp/session && tmp/session`. Its 91,000 marks and fills take about 0.6 s in all. A 1920 × 1080 view takes 0.45 to 0.9 ms, and just setting that many pixels takes 0.45.

A program that doesn't use live strokes, history or stamps doesn't pay for them, in time or in memory. The times above are with history off. With it on, on the 4,096 repeat, a disk of radius 8 takes about 2 µs and undoing it 1 µs, and filling it all takes 4 ms and undoing that 3 ms. Adding a point to a live stroke of radius 8, up to 10 pixels from the last, takes under 1 µs.

A stamp takes about 10 ns for each pixel of its picture, so one of 64 × 64 takes 45 µs, and the largest about 15 s. A canvas's first stamp also adds a byte for each stored pixel to its scratch space, which can take a few milliseconds, once.

## On the web
Choose Wasm. A JavaScript build draws the same pixels, but takes far more memory and time, and runs out of memory on the largest repeats.

bench/builds.stet draws a disk, a fill of the background and a 64 × 64 stamp on a `p4m`, and then expands four 1920 × 1080 views. These figures are from five runs of each release build on an EPYC server. Wasm and JavaScript ran in Node, whose own memory is counted. No browser was measured.

| Side of the repeat | Build | Peak memory | The fill | The first view | A later view |
|-|-|-|-|-|-|
| 1,024 | Native | 11 MB | under 0.1 ms | 1 ms | 0.2 to 0.5 ms |
| 1,024 | Wasm | 90 MB | 0.6 ms | 4 ms | 0.7 to 1.3 ms |
| 1,024 | JavaScript | 270 to 650 MB | 30 ms | 140 to 230 ms | 50 to 110 ms |
| 8,192 | Native | 44 MB | 1 ms | 1 to 5 ms | 0.4 to 0.7 ms |
| 8,192 | Wasm | 120 MB | 3 ms | 5 ms | 0.8 to 2 ms |
| 8,192 | JavaScript | 1,200 MB | 500 ms | 140 to 210 ms | 75 to 190 ms |
| 32,768 | Native | 550 MB | 20 ms | 4 to 5 ms | 0.3 to 0.6 ms |
| 32,768 | Wasm | 620 MB | 40 ms | 5 ms | 0.8 to 2 ms |

At 32,768, JavaScript ran out of memory.

To time one, run `stet run bench/builds.stet --release --wasm -- 8192`, or the same with `--js`, or with neither for native. Without `--release`, a view at 8,192 took 4 to 5 ms natively, 7 to 15 ms as Wasm and 120 to 180 ms as JavaScript.

To use Wasm, keep the canvas in a module of your own, and mark the functions that draw on it `export`. For a JavaScript app, build that module with `--lib wasm`. A Stet page is JavaScript by default, so name the module in its `site.Config { wasm: […] }`, and hold the canvas in a private field of a `unique` type, so that each call doesn't copy it (`stet doc BROWSER.wasm`).

## What's proved, and what's only tested
Stet's prover checks the package's claims for every symmetry, size and canvas. They're in symmetry.stet and proved.stet. Your program's first `stet prove` also proves what the package's inner functions ask of each other, which takes under a minute.

### Only tested
- **Which pixels a disk, a line or a stroke covers.** The proofs would still hold if one painted the wrong pixels, or none at all.
- **That a live stroke covers the same pixels as the same stroke drawn whole.**
- **That drawing with a brush and expanding don't panic.** Disks, lines, strokes, `begin_stroke`, `add_point`, `expand` and `expand_into` check some of their indexes and sums as they run, so a bug there would panic.
- That each preset is the pattern that it's named for, and the words of the refusals.
- That adding a point doesn't slow down as a stroke grows, and that a stamp's time hardly depends on the repeat's size. The other times, and the figures for memory, were only measured by hand.

The tests compare marks, fills, stamps, sheets and history with a plain model that keeps every pixel and has its own blend. They use the presets and generated sets of up to seven moves, on repeats up to about 970 pixels wide. Scripts also run built programs at the package's limits.

### Proved
- **Related pixels are exactly equal, and the patch is as small as it can be.** Two pixels are related if the moves, and steps of a whole repeat, lead from one to the other. Those share a stored color, and no others do. A sheet gives each pixel its stored color, or clear beyond the pattern's edge, and `expand_into` writes nothing else.
- **No mark blends a pixel twice,** even on a mirror line, or over all the points of a live stroke. Every blend is the textbook's "source over", rounded to the nearest value, with a half going up.
- **A fill paints exactly its region, and a stamp exactly the pixels under its picture,** along with their copies. Where a stamp overlaps its own copies, the most opaque color is painted, or in a tie the first in the picture.
- **Undo, redo and cancel give back exactly the right colors,** and never skip a step. Steps are made, counted and forgotten as [described above](#live-strokes-undo-and-redo), so the history's total cost is never over its budget.
- **Sizes, stamps and moves are refused only when they should be.** A size is refused exactly when it can't work, and the size that's suggested works, with none nearer and a tie going to the larger. A stamp is refused exactly as [described above](#stamps), and the refusal changes nothing. `Symmetry.new` refuses moves only for a reason that's true, and accepts none that slides off a layout's edge or turns a border on its side.
- **A saved patch is restored unchanged.** It's in reading order, and `from_patch` accepts the same sizes as `Canvas.new`, with just as many colors as a new canvas stores.
- **Many calls never panic** on arguments that are in range, unless memory runs out. They are `Symmetry.new`, `nearest_size`, `Canvas.new`, `from_patch`, `color_at`, `patch_index`, `fill`, `finish_stroke`, `cancel_stroke`, `undo`, `redo`, `set_history_budget`, and `stamp` with any width, height and number of colors.
- **Making a symmetry or a canvas, drawing, undoing and redoing always come to an end,** and so do `nearest_size`, `set_history_budget` and `expand_into`. `expand` itself isn't proved to end, though each core's share of its work is.

The proofs take "related" from core/tiling.stet, "region" from core/region.stet, a stamp's colors from `strongest` in core/stamp.stet, "work" from `supports` in core/moves.stet, "blend" from `is_blend` in core/color.stet and the history's rules from core/timeline.stet. Read those to see exactly what's promised.

`expand_into` never allocates in this package's own native builds, but the compiler doesn't check that again in your program, or for JavaScript. `stet add` warns of guards that could panic and loops that may not end, and its count includes the ones that these proofs rule out.

## A guide to the source
Start with symmetry.stet, which has everything that a caller can use. It hands each job to the files in core/.

| Job | Files in core/ |
|-|-|
| The types that callers pass in | color, plane, moves and presets. sizes refuses a size, and suggests another. |
| Working out which pixels match | group finds all that follows from the moves, and patch chooses the pixels to store. folding maps each row of the plane to runs of stored pixels, which are defined in runs. |
| Disks, lines and strokes | painter leads. brush and edges find a mark's rows, and coverage folds them onto the patch. stencil gathers those pixels in a pixel_set, and stenciling tints each once. |
| Fills and stamps | flood fills a region, and stamp lays a picture. |
| Live strokes and history | A draft notes a mark's changes, history keeps them as steps, and live draws a stroke a piece at a time. |
| Sheets | sheet and its parts in sheet/ expand the patch. blocks finds the parts that can be transposed. |
| Inner loops | pixels copies, sets and searches sixteen pixels at a time, and tints blends them. |
| Proofs | tiling, region and timeline define terms for the claims. The lemmas are in proofs/. |

A module's own tests are beside it, and those of the whole package are in tests/. There, model.tests is the plain model, and pair.tests draws on it and on a canvas together. test/ has the scripts, one of which takes 4 GB to stamp the largest picture, and bench/ has the benchmarks. NOTES.md lists the rules that a change has to keep, and .ci/run checks them.
