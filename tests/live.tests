import random
import symmetry { Area, Canvas, Color, Point, Preset, Radius, clear }
import ./canvases { canvas_with_history, history_of, is_all, patch_size, rows_of }
import ./marks { Paint, Small, Spot, point_at, sweeps }
import ./palette { black, rose, white }
import ./setups { Recipe, Setup }

test "a live stroke tints a pixel once and is one step, and a cancelled one leaves no trace" {
  lined = "........ .oooooo. ........"
  var canvas = canvas_with_history(:sidle, 8, 3)
  canvas.begin_stroke(Point(1, 1), 0, rose)
  expect rows_of(canvas) == "........ .o....o. ........"
  for x in [3, 6, 1] {
    canvas.add_point(Point(x, 1))
    expect rows_of(canvas) == lined and history_of(canvas) == (0, 0, 0)
  }

  canvas.finish_stroke()
  expect history_of(canvas) == (1, 0, 3)
  expect canvas.undo() and is_all(canvas, white) and history_of(canvas) == (0, 1, 3)

  canvas.begin_stroke(Point(0, 0), 1, black)
  canvas.add_point(Point(7, 2))
  expect is_all(canvas, black)
  canvas.cancel_stroke()
  canvas.add_point(Point(3, 0))
  expect is_all(canvas, white) and history_of(canvas) == (0, 1, 3)
  expect canvas.redo() and rows_of(canvas) == lined
}

test "a fill finishes the live stroke first" {
  var canvas = canvas_with_history(:d2, 9, 9)
  canvas.begin_stroke(Point(4, 1), 0, black)
  canvas.add_point(Point(1, 4))
  canvas.fill(Point(4, 4), rose)
  diamond = [
    ".........",
    "....#....",
    "...#o#...",
    "..#ooo#..",
    ".#ooooo#.",
    "..#ooo#..",
    "...#o#...",
    "....#....",
    ".........",
  ].join(" ")
  expect rows_of(canvas) == diamond and history_of(canvas) == (2, 0, 10)
  expect canvas.undo() and rows_of(canvas) == diamond.replace("o", ".")
}

test "an undo finishes the live stroke first, and gives back all four channels of a clear pixel" {
  background = Color { red: 10, green: 20, blue: 30, alpha: 0 }
  var canvas = Canvas(Preset.p4m.symmetry(), 8, 8, background)
  canvas.set_history_budget(1000)
  canvas.begin_stroke(Point(0, 0), 1, rose)
  canvas.add_point(Point(7, 7))
  expect canvas.undo() and is_all(canvas, background) and history_of(canvas) == (0, 1, 9)
  expect canvas.redo() and canvas.color_at(Point(3, 3)) == rose
}

test "a call that changes nothing still finishes the live stroke first" {
  var canvas = canvas_with_history(:c1, 9, 9)
  canvas.begin_stroke(Point(4, 4), 1, black)
  match each(0..5) {
    0 => canvas.stroke([], 1, black)
    1 => canvas.disk(Point(0, 0), 1, clear)
    2 => canvas.fill(Point(-1, 0), black)
    3 => canvas.begin_stroke(Point(0, 0), 1, clear)
    else => expect not canvas.redo()
  }

  canvas.cancel_stroke()
  expect canvas.color_at(Point(4, 4)) == black and history_of(canvas) == (1, 0, 9)
}

test "a live stroke outlasts a change of budget, and is held to the one at its finish" {
  (first, last) = (each(0, 1, 1000), each(0, 4, 5))
  var canvas = canvas_with_history(:p1, 10, 10, first)
  canvas.begin_stroke(Point(0, 0), 0, black)
  canvas.add_point(Point(2, 0))
  canvas.set_history_budget(last)
  canvas.add_point(Point(4, 0))
  expect rows_of(canvas, Area { width: 10, height: 1 }) == "#####....."
    and history_of(canvas) == (0, 0, 0)
  expect canvas.undo() == (last == 5) and is_all(canvas, white) == (last == 5)
}

// History is off. The stroke is drawn twice, so that the second shows anything that the first left.
fn expect_live_like_whole(setup: Setup, points: [Point], radius: Radius, paint: Color, seed: u64) {
  var rng = random.new(seed)

  // The paint leaves some of these as they are.
  below = [white, clear, rose, Color { ..paint, alpha: 255 }]
  colors = List.filled_by(patch_size(setup), _ => below[rng.below(below.size)])
  blank = Canvas.from_patch(setup.symmetry, setup.width, setup.height, colors)
  var canvas = copy blank
  for _ in 0..2 {
    for at, point in points {
      if at == 0 { canvas.begin_stroke(point, radius, paint) } else { canvas.add_point(point) }
      var whole = copy blank
      whole.stroke(points[..at + 1], radius, paint)
      expect canvas.patch() == whole.patch()
    }

    canvas.cancel_stroke()
    expect canvas.patch() == blank.patch()
  }
}

test "after each point, a live stroke is the whole stroke so far, and it can be cancelled" (
  recipe: Recipe,
  spots: List<Spot>,
  radius: Small,
  paint: Paint,
  seed: u64,
) {
  expect_live_like_whole(recipe.large_setup(), spots.map(point_at), radius, paint.color(), seed)
}

test "a wide live stroke in any wide repeat is the whole stroke so far, and can be cancelled" (
  recipe: Recipe,
  paint: Paint,
  seed: u64,
) {
  set_time_limit(120s)
  var rng = random.new(seed)
  setup = recipe.wide_setup()
  radius = if rng.chance(0.3) { rng.between(128, 140) } else { rng.below(5) }
  expect_live_like_whole(setup, sweeps(edit rng, setup), radius, paint.color(), seed)
}
