import random
import symmetry {
  Area, Canvas, Color, Fraction, Point, Preset, Radius, Symmetry, max_coordinate, max_side,
}
import ./canvases { is_all, patch_size, rows_of }
import ./marks { Mark, Paint, Small, Spot, sweeps }
import ./pair { Pair }
import ./palette { black, pink, rose, white }
import ./setups { Recipe, Setup }

test "one mark is turned four ways, and repeated" {
  var canvas = Canvas(Preset.p4.symmetry(), 5, 5, white)
  canvas.line(Point(0, 0), Point(1, 0), 0, black)
  expect rows_of(canvas, Area { width: 10, height: 5 })
    == [
      "##..###..#",
      "....#....#",
      "..........",
      "#....#....",
      "#..###..##",
    ].join(" ")
}

// The dot is on no mirror, so each of its copies shows. They're the footprints that Conway named
// the borders for.
test "each border is the one that it's named for" {
  (preset, rows) = each(
    (Preset.hop, ".#...... ........"),
    (Preset.step, ".#...... .....#.."),
    (Preset.sidle, ".#....#. ........"),
    (Preset.jump, ".#...... .#......"),
    (Preset.spinning_hop, ".#...... ......#."),
    (Preset.spinning_sidle, ".#....#. ..#..#.."),
    (Preset.spinning_jump, ".#....#. .#....#."),
  )

  expect preset.symmetry().layout == :border
  var canvas = Canvas(preset.symmetry(), 8, 2, white)
  canvas.disk(Point(1, 0), 0, black)
  expect rows_of(canvas) == rows
}

test "each medallion is the one that it's named for" {
  (preset, rows) = each(
    (Preset.c1, ".#.. .... .... ...."),
    (Preset.c2, ".#.. .... .... ..#."),
    (Preset.c4, ".#.. ...# #... ..#."),
    (Preset.d1, ".##. .... .... ...."),
    (Preset.d2, ".##. .... .... .##."),
    (Preset.d4, ".##. #..# #..# .##."),
  )

  expect preset.symmetry().layout == :medallion
  var canvas = Canvas(preset.symmetry(), 4, 4, white)
  canvas.disk(Point(1, 0), 0, black)
  expect rows_of(canvas) == rows
}

test "a translucent disk on a mirror line is blended once" {
  var canvas = Canvas(Preset.d1.symmetry(), 7, 5, white)
  canvas.disk(Point(3, 2), 2, rose)
  expect rows_of(canvas) == "..ooo.. .ooooo. .ooooo. .ooooo. ..ooo.."
}

test "a translucent stroke is blended once where it crosses mirrors, its copies and itself" {
  side = each(40, 42)
  var canvas = Canvas(each(Preset.all).symmetry(), side, side, white)
  canvas.stroke([Point(0, 0), Point(50, 50), Point(20, 50), Point(20, -9), Point(0, 0)], 2, rose)
  expect canvas.patch().has(pink) and canvas.patch().all(pixel => pixel == white or pixel == pink)
}

test "two marks are blended twice" {
  var canvas = Canvas(Preset.p4m.symmetry(), 9, 9, white)
  for _ in 0..2 { canvas.disk(Point(4, 4), 1, rose) }
  expect canvas.color_at(Point(4, 4)) == Color.hex(0xff3f3f)
}

test "a stroke with no points, or beyond a medallion's edge, changes nothing" {
  var canvas = Canvas(Preset.c4.symmetry(), 9, 9, white)
  canvas.stroke([], 5, black)
  canvas.disk(Point(-3, 4), 2, black)
  canvas.line(Point(0, -max_coordinate), Point(0, -1), 0, black)
  expect is_all(canvas, white)
}

test "the largest disk covers a small repeat once" {
  var canvas = Canvas(Preset.p4g.symmetry(), 10, 10, white)
  canvas.disk(Point(max_coordinate, -max_coordinate), max_side, rose)
  expect is_all(canvas, pink)
}

test "a fill stays inside an outline that only its mirror images close" {
  var canvas = Canvas(Preset.pmm.symmetry(), 7, 7, white)
  canvas.line(Point(3, 0), Point(0, 3), 0, black)
  canvas.fill(Point(4, 4), rose)
  expect rows_of(canvas) == "...#... ..#o#.. .#ooo#. #ooooo# .#ooo#. ..#o#.. ...#..."
}

test "a fill leaves the patch by one edge, and comes back in by another" {
  // The wall cuts the patch in two, and the halves only meet where the glide joins them.
  var canvas = Canvas(Preset.step.symmetry(), 6, 3, white)
  canvas.line(Point(1, 0), Point(1, 2), 0, black)
  canvas.disk(Point(0, 1), 0, black)
  canvas.disk(Point(2, 1), 0, black)
  canvas.fill(Point(2, 0), rose)
  expect rows_of(canvas) == ".#oo#. ###### o#..#o"
}

test "a fill wraps around a wallpaper's repeat, but not around a border's edge" {
  (preset, bottom) = each((Preset.p1, "oo"), (Preset.hop, ".."))
  var canvas = Canvas(preset.symmetry(), 2, 3, white)
  canvas.line(Point(0, 1), Point(1, 1), 0, black)
  canvas.fill(Point(0, 0), rose)
  expect rows_of(canvas) == "oo ## {bottom}"
}

test "a fill that changes no color, or starts beyond the edge, does nothing" {
  var canvas = Canvas(Preset.d4.symmetry(), 9, 9, white)
  canvas.fill(Point(0, 0), each(white, symmetry.clear, Color.hex(0xfefefe, 1)))
  canvas.fill(Point(9, 0), black)
  expect is_all(canvas, white)
}

fn expect_drawing_like_model(setup: Setup, background: Color, marks: [Mark]) {
  var pair = Pair(setup, background)
  for mark in marks { pair.draw(mark) }
}

test "any marks come out as they do in the model" (
  recipe: Recipe,
  background: Color,
  marks: List<Mark>,
) {
  expect_drawing_like_model(recipe.setup(), background, marks)
}

// Generated repeats are small, so their runs seldom fill a word of the coverage or a vector.
test "wide marks in a large repeat of each preset come out as they do in the model" {
  setup = Setup { symmetry: each(Preset.all).symmetry(), width: 150, height: 150 }
  var pair = Pair(setup, white)
  for (points, radius, paint) in [
    ([Point(-30, 10), Point(170, 31), Point(60, 160)], 3, black),
    ([Point(70, 20), Point(72, 21), Point(69, 24)], 45, rose),
    ([Point(0, 0), Point(5, 0), Point(149, 140)], 80, Color.hex(0x2080c0, 77)),
  ] {
    pair.stroke(points, radius, paint)
  }
}

// Opaque paint skips the stencil in a large patch, and only a large mark has wide rows.
test "marks that cross the edges of any large repeat come out as they do in the model" (
  recipe: Recipe,
  marks: [Mark; 3],
) {
  expect_drawing_like_model(recipe.large_setup(), white, marks)
}

test "a wide stroke that wavers comes out as it does in the model" {
  set_time_limit(120s)
  setup = Setup {
    symmetry: each(Preset.p1, Preset.p4, Preset.d4).symmetry(),
    width: 300,
    height: 300,
  }

  var pair = Pair(setup, white)
  for (y, paint) in [(40, black), (170, rose)] {
    points = [Point(-20, y), Point(250, y + 1), Point(-5, y - 1), Point(270, y + 2), Point(0, y)]
    pair.stroke(points, 4, paint)
  }
}

test "wide marks in any wide repeat come out as they do in the model" (
  recipe: Recipe,
  background: Color,
  seed: u64,
) {
  set_time_limit(120s)
  setup = recipe.wide_setup()
  var pair = Pair(setup, background), rng = random.new(seed)
  for turn in 0..4 {
    paint = Color.hex(u32(rng.below(1 << 24)), if rng.chance(0.4) { 255 } else { 90 })
    path = sweeps(edit rng, setup)
    (points, radius) = if turn == 1 {
      (path[..1], rng.between(128, 140))
    } else {
      (path[..], rng.below(5))
    }

    pair.stroke(points, radius, paint)
  }
}

fn clamped_point(x: Int, y: Int) -> Point {
  Point(x.clamp(-max_coordinate, max_coordinate), y.clamp(-max_coordinate, max_coordinate))
}

test "a stroke anywhere on the plane comes out as it does in the model" (
  recipe: Recipe,
  near: Point,
  spots: [Spot; 3],
  radius: Small,
  paint: Paint,
) {
  points = spots.map(((x, y)) => clamped_point(near.x + x, near.y + y))
  var pair = Pair(recipe.large_setup(), white)
  pair.stroke(points, radius, paint.color())
}

test "the edge of a huge stroke crosses a medallion as it does in the model" (
  radius: Radius,
  seed: u64,
) {
  var rng = random.new(seed)
  preset = rng.choice([Preset.c1, Preset.c4, Preset.d1, Preset.d4]) else panic("there are some")
  (angle, side) = (rng.float() * 6.283, rng.between(20, 90))

  // The path passes about a radius from the medallion, and may end there or go on a long way.
  points = [-1.0, 1.0].map(direction => {
    along = direction * F64(rng.below(1 << rng.below(24)))
    x = F64(radius) * angle.cos() + along * angle.sin()
    y = F64(radius) * angle.sin() - along * angle.cos()
    clamped_point(x.to_int_clamped() + side / 4, y.to_int_clamped() + side / 4)
  })

  var pair = Pair(Setup { symmetry: preset.symmetry(), width: side, height: side }, white)
  pair.stroke(points, radius, each(black, rose))
}

// The brush works on 1,024 rows at a time, and the cell's rows wrap around within a strip.
test "a thin line across many repeats comes out as it does in the model" (
  recipe: Recipe,
  x: i8,
  height: u16,
  paint: Paint,
) {
  points = [Point(3, -700), Point(x / 4, height / 32), Point(-2, height / 64)]
  var pair = Pair(recipe.large_setup(), white)
  pair.stroke(points, 0, paint.color())
}

// This is bench/session.stet, made small enough for the model.
test "a drawing app's session comes out as it does in the model" {
  set_time_limit(120s)
  (preset, width, height) = each(
    (Preset.p4m, 150, 150),
    (Preset.p4g, 200, 200),
    (Preset.p4, 256, 256),
    (Preset.pgg, 150, 120),
    (Preset.cmm, 96, 64),
    (Preset.step, 200, 50),
    (Preset.d4, 201, 201),
  )

  background = each(white, symmetry.clear)
  var pair = Pair(Setup { symmetry: preset.symmetry(), width, height }, background)
  var rng = random.new(width)
  for turn in 0..24 {
    var at = Point(rng.below(width), rng.below(height))
    paint = Color.hex(u32(rng.below(1 << 24)), if rng.chance(0.5) { 255 } else { 90 })
    if turn % 4 == 0 {
      pair.fill(at, paint)
    } else {
      // These are a freehand stroke, a line and a disk.
      (count, step, largest) = [(30, 3, 12), (2, width / 2, 8), (1, 0, 40)][turn % 4 - 1]
      points = List.filled_by(count, _ => {
        at = Point(at.x + rng.between(-step / 2, step), at.y + rng.between(-step, step))
        at
      })

      radius = rng.between(0, largest)
      pair.stroke(points, radius, paint)
    }
  }
}

test "a turn that slides by thousands of repeats draws as one that doesn't" {
  far = Fraction { numerator: max_side, denominator: 1 }
  var canvases = [
    Canvas(Symmetry(:wallpaper, [:glide(:diagonal, far, far)]), 2000, 2000, white),
    Canvas(Symmetry(:wallpaper, [:mirror(:diagonal)]), 2000, 2000, white),
  ]
  for edit canvas in canvases {
    canvas.disk(Point(max_coordinate, -max_coordinate + 900), 9, rose)
  }

  expect canvases[0].patch().has(pink) and canvases[0].patch() == canvases[1].patch()
}

// With about a third of the pixels as walls, regions wind far, and split at each kind of edge.
fn expect_maze_like_model(setup: Setup, seed: u64, wall_percent: Int) {
  var rng = random.new(seed)
  maze = List.filled_by(patch_size(setup), _ => {
    if rng.below(100) < wall_percent { black } else { white }
  })

  var pair = Pair.from_patch(setup, maze)
  for _ in 0..4 {
    pair.fill(Point(rng.below(setup.width), rng.below(setup.height)), rose)
  }
}

test "a fill finds its way through any maze as the model's does" (recipe: Recipe, seed: u64) {
  expect_maze_like_model(recipe.setup(), seed, 38)
}

test "a fill of a maze in any large repeat is the model's" (
  recipe: Recipe,
  seed: u64,
  wall_percent: u8,
) {
  expect_maze_like_model(recipe.large_setup(), seed, wall_percent % 45)
}

test "a fill of a maze in any wide repeat is the model's" (
  recipe: Recipe,
  seed: u64,
  wall_percent: u8,
) {
  set_time_limit(120s)
  expect_maze_like_model(recipe.wide_setup(), seed, wall_percent % 45)
}

test "a fill of a large maze is the model's, whether the maze is open or dense" {
  setup = Setup { symmetry: each(Preset.all).symmetry(), width: 100, height: 100 }
  expect_maze_like_model(setup, 1, each(1, 38))
}

test "a fill of a maze whose patch is in many pieces is the model's" {
  across = Fraction { numerator: 1, denominator: 13 }
  down = Fraction { numerator: 5, denominator: 13 }
  satin = Symmetry(:wallpaper, [:quarter_turn, :slide(across, down)])
  expect_maze_like_model(Setup { symmetry: satin, width: 130, height: 130 }, u64(each(1..6)), 38)
}
