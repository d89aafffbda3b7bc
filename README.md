# symmetry

A Stet package for drawing patterns. It repeats every mark through a chosen set of mirrors, turns and slides, and stores only the smallest unique patch. Draw one flower, and expand it into a whole border.

Add it to a program with `stet add PATH/TO/THIS/FOLDER patterns/symmetry`. That program's first `stet prove` also proves what the package's inner functions ask of each other, which takes under a minute.

The times and the memory figures here are for native builds, unless they say otherwise. **A web app should choose Wasm,** and not JavaScript: see [On the web](#on-the-web).

```stet
import patterns/symmetry { Area, Canvas, Color, Point, Preset }

fn main() {
  // A border that repeats every 24 pixels, with a mirror down the middle of each repeat.
  paper = Color.hex(0xfdf4dc)
  var canvas = Canvas(Preset.sidle.symmetry(), 24, 9, paper)

  // Half an outline is enough, since the mirror closes it.
  canvas.stroke([Point(11, 0), Point(4, 4), Point(11, 8)], 0, Color.hex(0x16305c))
  canvas.fill(Point(11, 4), Color.hex(0xd23455, alpha: 128))
  canvas.disk(Point(0, 4), 1, Color.hex(0xf5b62e))

  for row in canvas.expand(Area { width: 72, height: 9 }).chunks(72) {
    Console.print(row.map(pixel => if pixel == paper { " " } else { "#" }).join(""))
  }
}
```

demo/main.stet makes a whole Nowruz card, and saves it as card.png: `stet build demo/main.stet -o tmp/demo && tmp/demo`.

## Choosing a symmetry
`Preset.NAME.symmetry()` gives one of the classics.

| Layout | Presets |
|-|-|
| `:wallpaper` repeats across and down | `p1 p2 pm pg cm pmm pmg pgg cmm p4 p4m p4g` |
| `:border` repeats across | `hop step sidle jump spinning_hop spinning_sidle spinning_jump` |
| `:upright_border` repeats down | None, so choose its moves |
| `:medallion` doesn't repeat | `c1 c2 c4 d1 d2 d4` |

Or choose a layout and any moves: `:mirror(axis)`, `:half_turn`, `:quarter_turn`, `:slide(across, down)` and `:glide(axis, across, down)`. An axis is `:vertical`, `:horizontal`, `:diagonal` or `:antidiagonal`, and a slide is a `Fraction` of the repeat. The package works out whatever follows from them.

A slide has to be a whole number of pixels, and a quarter turn or a diagonal mirror needs a square. Any other size is refused, with the nearest that works:

```stet
import patterns/symmetry { Canvas, Symmetry, half }

fn main() {
  pinwheels = Symmetry(:wallpaper, [:quarter_turn, :slide(half, half)])
  canvas = Canvas(pinwheels, 30, 41) catch refusal {
    // a 30 x 41 repeat can't support this symmetry, since it has to be square; the nearest size
    // that works is 36 x 36
    Console.print("{refusal}")
    Canvas(pinwheels, refusal.nearest.width, refusal.nearest.height)
  }

  Console.print("{canvas.patch().size} of its {36 * 36} pixels are stored")  // 162 of its 1296
}
```

## Using a canvas
| Call | What it does |
|-|-|
| `Canvas(symmetry, width, height, background)` | Makes a canvas with a repeat of this size. The background is clear if it's left out. |
| `nearest_size(symmetry, width, height)` | Suggests a size without making a canvas. |
| `disk(center, radius, color)` | Paints a disk that's 2 × radius + 1 pixels across. |
| `line(from, to, radius, color)` | Drags that disk along a line. A radius of 0 makes a hairline. |
| `stroke(points, radius, color)` | Draws joined lines as one mark, so that a translucent one has no darker joints. |
| `fill(start, color)` | Paints the region of exactly one color around a pixel. It doesn't spread diagonally. |
| `stamp(top_left, width, height, colors)` | Lays a picture over what's there, as one mark. |
| `expand(area)` | Returns the pixels of any rectangle, a row at a time. Above about two million pixels, it uses all the cores. |
| `expand_into(area, edit pixels, stride)` | Writes them into a buffer of yours, on one core. A huge sheet can be made in bands. |
| `color_at(point)`, `patch_index(point)` | Return a pixel's color, and where it's stored. Pixels with the same index always match. |
| `patch()`, `Canvas.from_patch(…)` | Return the stored colors, and make a canvas from them again. |

Colors have 8-bit red, green, blue and alpha, and aren't premultiplied. Edges aren't antialiased. Beyond the edge of a border or a medallion, marks are cut off and a sheet is clear.

A repeat's side, a radius and a picture's side can be up to 32,768, and a coordinate within ±16,777,216. A side that's out of range is refused. Passing a radius or a coordinate that's out of range panics, so check outside input with `Radius.of(n)` and `Coordinate.of(n)`. These panic too: a buffer that's too small for its area, a stride that's less than the area's width, and a number above 0xffffff in `Color.hex`, which takes its alpha separately.

## Stamps
```stet
import patterns/symmetry { Canvas, Color, Point, Preset, clear }

fn main() {
  var canvas = Canvas(Preset.sidle.symmetry(), 8, 3, Color.hex(0xffffff))

  // A goldfish with a soft tail, as it might come from a file. Its numbers needn't be checked.
  (gold, tail) = (Color.hex(0xf58a1f), Color.hex(0xf58a1f, alpha: 128))
  (width, height, colors) = (3, 2, [tail, gold, clear, tail, gold, gold])

  canvas.stamp(Point(0, 1), width, height, colors) catch refusal {
    // With a width of -3: the picture is -3 x 2, but each side has to be from 0 to 32768 pixels
    // With a color missing: the picture should have 6 colors, but it has 5
    Console.print("{refusal}")
  }

  Console.print("{canvas.color_at(Point(5, 2)) == gold}")  // true, since its copy faces left
}
```

The colors go a row at a time, as `expand` returns them. Each is laid over the pixel under it and that pixel's copies, so a fully clear one changes nothing. A stamp carries on past an edge where the layout repeats, and is cut off at one where it doesn't. It first finishes a live stroke, even if its width or its height is 0 and it draws nothing.

Where a stamp overlaps its own copies, as it does across a mirror, each pixel is still blended only once. It takes the most opaque of the colors that land on it, and of equally opaque ones, the first in the picture.

The width and the height can be any Ints. `stamp` refuses a damaged picture in one of two ways:
- If either side is below 0 or above 32,768, it fails with `PictureSideOutOfRange { width, height }`, whatever the number of colors. Those are the sides as they were given.
- Otherwise, if the number of colors isn't the width times the height, it fails with `WrongPictureSize { expected, found }`.

A refusal changes nothing, and a live stroke stays live. To tell the two apart, write `match refusal { PictureSideOutOfRange(sides) => …; WrongPictureSize(counts) => … }`. To check a side sooner, such as before you decode a file's colors, use `PictureSide.of(n)`.

## Live strokes, undo and redo
```stet
import patterns/symmetry { Canvas, Color, Point, Preset }

fn main() {
  var canvas = Canvas(Preset.sidle.symmetry(), 8, 3, Color.hex(0xffffff))
  canvas.set_history_budget(1_000_000)

  // The finger comes down, moves and lifts. The canvas can be shown after each call.
  canvas.begin_stroke(Point(1, 1), 0, Color.hex(0xff0000, alpha: 128))
  canvas.add_point(Point(3, 1))
  canvas.add_point(Point(6, 1))
  canvas.finish_stroke()

  if canvas.undo() { Console.print("{canvas.redo_count()} to redo") }  // 1 to redo
  if canvas.redo() { Console.print("it costs {canvas.history_cost()}") }  // it costs 3
}
```

| Call | What it does |
|-|-|
| `begin_stroke(start, radius, color)` | Begins a live stroke, which always looks as one `stroke` through its points so far would. Any other mark, an undo or a redo finishes it first. |
| `add_point(point)` | Draws it on to a point, in a time that depends only on the new piece. |
| `finish_stroke()` | Makes it one step of the history. |
| `cancel_stroke()` | Leaves the canvas and its history as if it had never begun, even with history off. |
| `undo()`, `redo()` | Take back the latest step, or put back the one last undone. Each returns whether it did. |
| `undo_count()`, `redo_count()`, `history_cost()` | Return how many steps can be undone, how many redone, and their total cost. A live stroke doesn't count yet. |
| `set_history_budget(budget)` | Limits that total, at any time. It doesn't finish a live stroke. A negative budget panics. |

With no live stroke, adding, finishing and cancelling do nothing, since touches can arrive late.

Each disk, line, stroke, fill, stamp or finished live stroke is one step, and its cost is the number of stored pixels whose color it changed. One that changes none is no step, and leaves the history alone. A new step discards all that could be redone. Whenever the total is over the budget, whole steps are forgotten until it fits: first those that can be undone, oldest first, and then those that can be redone, furthest first. So a mark that alone costs more than the budget is still drawn, and leaves no history. A new or restored canvas has no steps and a budget of 0, which is history off. A saved patch holds no history.

**What a budget comes to.** In a native build, the history takes 8 bytes for each unit of cost, and 30 to 110 for each step, whatever the patch's size. With the allocator's rounding, a budget of 10,000,000 that's full of ordinary marks is about 95 MB. The worst case is a history of one-pixel steps, at up to 120 bytes for each unit of the budget.

While a mark is being drawn, it takes up to 24 bytes more for each pixel that it has changed, until it's over the budget. A live stroke takes that whatever the budget is, so that it can be cancelled. The first one also adds a bit for each stored pixel to the canvas's scratch space.

## Speed
This section's figures are all for native builds.

A canvas takes 4 bytes and a bit for each stored pixel, one or two hundred bytes for each row of its repeat, and some scratch space once it's drawn on. The package also has a 256 KB table for blending. A mark's time grows with its area, and not with its number of copies. A stroke that goes back over the same place can pay for each pass. These times are from bench/main.stet, for `p4m` on one core of a Xeon server.

| Side of the repeat | Create | A disk of radius 8 | Fill it all | `expand_into` 8192 × 8192 |
|-|-|-|-|-|
| 256 | 0.2 ms | 0.5 µs | 0.01 ms | 25 ms |
| 4,096 | 6 ms | 0.5 µs | 0.5 ms | 30 ms |
| 32,768 | 180 ms | 0.7 µs | 60 ms | 70 ms |

Just setting a sheet of that size to one color with `fill` takes about 45 ms.

bench/session.stet plays a drawing app's long session with each of seven patterns: `stet build bench/session.stet -o tmp/session && tmp/session`. Its 91,000 marks and fills take about 0.6 s in all. A 1920 × 1080 view takes 0.45 to 0.9 ms, and just setting that many pixels takes 0.45.

A program that doesn't use live strokes, history or stamps doesn't pay for them, in time or in memory. The times above are with history off. With it on, on the 4,096 repeat, a disk of radius 8 takes about 2 µs and undoing it 1 µs, and filling it all takes 4 ms and undoing that 3 ms. Adding a point to a live stroke of radius 8, up to 10 pixels from the last, takes under 1 µs.

A stamp takes about 10 ns for each pixel of its picture, so one of 64 × 64 takes 45 µs, and the largest about 15 s. A canvas's first stamp also adds a byte for each stored pixel to its scratch space, which can take a few milliseconds, once.

## On the web
Choose Wasm. A JavaScript build draws the same pixels, but takes far more memory and time, and runs out of memory on the largest repeats.

bench/builds.stet draws a disk, a fill of the background and a 64 × 64 stamp on a `p4m`, and then expands four 1920 × 1080 views. These figures are from five runs of each release build on an EPYC server. Wasm and JavaScript ran in Node, whose own memory is counted. No browser was measured.

| Side of the repeat | Build | Peak memory | The fill | The first view | A later view |
|-|-|-|-|-|-|
| 1,024 | Native | 11 MB | under 0.1 ms | 1 ms | 0.2 to 0.5 ms |
| 1,024 | Wasm | 90 MB | 0.6 ms | 4 ms | 0.7 to 1.3 ms |
| 1,024 | JavaScript | 270 to 650 MB | 30 ms | 140 to 230 ms | 50 to 110 ms |
| 8,192 | Native | 44 MB | 1 ms | 1 to 5 ms | 0.4 to 0.7 ms |
| 8,192 | Wasm | 120 MB | 3 ms | 5 ms | 0.8 to 2 ms |
| 8,192 | JavaScript | 1,200 MB | 500 ms | 140 to 210 ms | 75 to 190 ms |
| 32,768 | Native | 550 MB | 20 ms | 4 to 5 ms | 0.3 to 0.6 ms |
| 32,768 | Wasm | 620 MB | 40 ms | 5 ms | 0.8 to 2 ms |

At 32,768, JavaScript ran out of memory.

To time one, run `stet run bench/builds.stet --release --wasm -- 8192`, or the same with `--js`, or with neither for native. Without `--release`, a view at 8,192 took 4 to 5 ms natively, 7 to 15 ms as Wasm and 120 to 180 ms as JavaScript.

To use Wasm, keep the canvas in a module of your own, and mark the functions that draw on it `export`. For a JavaScript app, build that module with `--lib wasm`. A Stet page is JavaScript by default, so name the module in its `site.Config { wasm: […] }`, and hold the canvas in a private field of a `unique` type, so that each call doesn't copy it (`stet doc BROWSER.wasm`).

## What's proved, and what's tested
This is proved for every symmetry, size and canvas. The claims are in symmetry.stet and proved.stet.
- **Related pixels are exactly equal,** whatever has been drawn. Two pixels are related if the moves, and steps of a whole repeat, lead from one to the other. Those share a stored color, and no others do.
- **The patch is as small as it can be.** It has one color for each set of related pixels, in reading order.
- **A sheet shows the canvas.** `expand` and `expand_into` give each pixel its stored color, or clear beyond the pattern's edge. `expand_into` writes nothing else.
- **A disk, a line or a stroke blends a pixel at most once.** Each pixel either stays as it was or has the paint laid over it once, even on a mirror line. That it paints the right pixels, or any at all, is only tested.
- **A fill paints exactly its region** and that region's copies, once each.
- **A stamp paints exactly the pixels under its picture and their copies,** once each. Where it overlaps its own copies, only one of its colors is painted: the most opaque, or in a tie the first in the picture. So a copy can hide a part of the picture, but never leaves it more transparent.
- **No picture's width, height or number of colors makes a stamp panic,** unless memory runs out.
- **A stamp is refused exactly when a side is out of range or its number of colors is wrong.** If a side is out of range, the refusal says so and gives both sides. Otherwise it gives the number of colors expected and the number found. Either leaves the canvas, its live stroke and its history as they were.
- **A live stroke blends a pixel at most once,** over all its points, and cancelling it gives back exactly the picture from before it. Adding a point and cancelling leave the history alone.
- **Undo gives back exactly the picture from before its step, and redo the one from after it.** Neither skips a step, and each says truly whether it did anything. A mark or a finished live stroke is one step unless it changed nothing, and a new step discards the redos. A step can only be undone until the budget makes the history forget it.
- **The history's total cost is never over its budget.** That total is the number of stored pixels that each step changed, added up. Steps are forgotten only until it fits, first the oldest undos, and then the furthest redos.
- **A blend is the textbook's "source over",** rounded to the nearest value, with a half going up. Every kind of mark blends exactly as `Color.over` does.
- **A size is refused exactly when it can't work:** a side is out of range, a slide isn't a whole number of pixels, or a move needs a square. The size that's suggested works, none that works is nearer, and a tie goes to the larger.
- **A saved patch's colors are restored unchanged.** `from_patch` accepts the same sizes as `Canvas.new`, and just as many colors as a new canvas stores. It can't tell if they came from another symmetry or size, which would scramble the picture, so save those with the patch.
- **`Symmetry.new` refuses moves only for a reason that's true,** and accepts none that slide off a layout's edge or turn a border on its side.
- **These never panic on arguments that are in range,** unless memory runs out: `Symmetry.new`, `nearest_size`, `Canvas.new`, `from_patch`, `color_at`, `patch_index`, `fill`, `stamp`, `finish_stroke`, `cancel_stroke`, `undo`, `redo` and `set_history_budget`.
- **These always come to an end:** `Symmetry.new`, `nearest_size`, `Canvas.new`, `from_patch`, `disk`, `line`, `stroke`, `fill`, `stamp`, `expand_into`, `begin_stroke`, `add_point`, `finish_stroke`, `cancel_stroke`, `undo`, `redo` and `set_history_budget`.

Where the proofs stop:
- They take "related" from core/tiling.stet, "region" from core/region.stet, a stamp's colors from `strongest` in core/stamp.stet, "works" from `supports` in core/moves.stet, "blend" from `is_blend` in core/color.stet and the history's rules from core/timeline.stet. Read those to see what's promised.
- Any call panics if it's passed a coordinate, a radius or a budget that's out of range.
- Disks, lines, strokes, `begin_stroke`, `add_point` and sheets aren't proved never to panic. Some of their indexes and sums are checked at run time, so a bug there would panic.
- `expand` itself isn't proved to end, though the copying of each of its parts is.
- `expand_into` never allocates in this package's own native builds. The compiler doesn't check that again in your program, or for JavaScript.
- `stet add` warns of guards that could panic and loops that may not end. Its count includes the ones that these proofs rule out.

Only tested:
- **That a disk, a line or a stroke covers the pixels under it and their copies, and no others.** That's core/brush.stet, edges.stet and coverage.stet, and the turning of a mark in painter.stet.
- **That a live stroke covers the same pixels as the same stroke drawn whole.**
- That adding a point doesn't slow down as the stroke grows, and that a stamp's time hardly depends on the repeat's size. The other times, and the history's memory, were only measured by hand.
- That each preset is the pattern that it's named for, and the words of the refusals.

The tests compare marks, fills, stamps and sheets with a plain model that keeps every pixel and has its own blend (tests/model.tests). They use the presets and generated sets of up to seven moves, on repeats up to about 970 pixels wide. The marks include ones that are wider than the repeat, far from the origin, or of any radius. test/largest.stet also runs a built program at the package's limits, which tries the real vector instructions and several cores.

tests/history.tests plays generated mixes of marks, stamps, stamps with any Ints as their sides or the wrong number of colors, live strokes, undos, redos and budgets against a model that keeps whole pictures. tests/live.tests compares a live stroke with the whole one after each point. test/scribble.stet draws a live stroke of 20,000 points and 10,000 disks in a built program, and undoes and redoes them all. test/stamps.stet times a thousand stamps, and stamps the largest picture, which takes 4 GB.
