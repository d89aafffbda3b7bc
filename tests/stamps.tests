import random
import symmetry {
  Area, Canvas, Color, PictureSide, PictureSideOutOfRange, Point, Preset, WrongPictureSize, clear,
  max_coordinate,
}
import ./canvases { canvas_with_history, history_of, rows_of }
import ./marks { Spot, sticker }
import ./pair { Pair }
import ./palette { black, blue, green, red, rose, white }
import ./setups { Recipe, Setup }

const flag: List<Color> = [red, green, blue, rose]

test "a stamp is mirrored, and is one step" {
  var canvas = canvas_with_history(:sidle, 8, 3)
  canvas.stamp(Point(1, 0), 2, 2, flag)
  expect rows_of(canvas) == ".RG..GR. .Bo..oB. ........" and history_of(canvas) == (1, 0, 4)
  expect canvas.undo() and rows_of(canvas) == "........ ........ ........"
  expect canvas.redo() and rows_of(canvas) == ".RG..GR. .Bo..oB. ........"
}

test "a stamp is turned" {
  var canvas = canvas_with_history(:p4, 6, 6)
  canvas.stamp(Point(0, 0), 2, 2, flag)
  expect rows_of(canvas) == "RG..BR Bo..oG ...... ...... Go..oB RB..GR"
}

test "a stamp carries on past an edge where the layout repeats" {
  var canvas = canvas_with_history(:p1, 4, 4)
  canvas.stamp(each(Point(3, 3), Point(-1, -1), Point(16_777_215, -16_777_213)), 2, 2, flag)
  expect rows_of(canvas) == "o..B .... .... G..R"
}

test "a stamp is cut off at an edge where the layout doesn't repeat" {
  var medallion = canvas_with_history(:c1, 4, 4), border = canvas_with_history(:hop, 4, 4)
  medallion.stamp(Point(-1, 3), 2, 2, flag)
  expect rows_of(medallion) == ".... .... .... G..." and history_of(medallion) == (1, 0, 1)
  border.stamp(Point(3, -1), 2, 2, flag)
  expect rows_of(border) == "o..B .... .... ...." and history_of(border) == (1, 0, 2)
}

test "a clear pixel changes nothing, and neither does a picture with no pixels" {
  background = Color { red: 10, green: 20, blue: 30, alpha: 0 }
  var canvas = Canvas(Preset.p1.symmetry(), 4, 1, background)
  canvas.set_history_budget(1000)
  canvas.stamp(Point(0, 0), 3, 1, [rose, Color.hex(0xc8c8c8, 0), black])
  expect canvas.patch() == [rose, background, black, background] and history_of(canvas) == (1, 0, 2)
  expect canvas.undo()
  canvas.stamp(Point(0, 0), 0, 5, [])
  expect canvas.patch() == [background; 4] and history_of(canvas) == (0, 1, 2)
}

test "a refused stamp leaves a live stroke live, and any other finishes it first" {
  var canvas = canvas_with_history(:p1, 10, 10)
  canvas.begin_stroke(Point(0, 0), 0, black)
  canvas.add_point(Point(2, 0))
  expect canvas.stamp(Point(0, 0), 2, 2, flag[..3]) fails WrongPictureSize { expected: 4, found: 3 }
  expect rows_of(canvas) == "###......." + " ..........".repeat(9)
    and history_of(canvas) == (0, 0, 0)

  canvas.add_point(Point(4, 0))
  canvas.stamp(Point(0, 0), 2, 2, flag)
  expect rows_of(canvas) == "RG###..... Bo........" + " ..........".repeat(8)
  expect history_of(canvas) == (2, 0, 9)
  expect canvas.undo() and rows_of(canvas) == "#####....." + " ..........".repeat(9)
}

test "even a picture with no pixels finishes a live stroke" {
  var canvas = canvas_with_history(:p1, 3, 1)
  canvas.begin_stroke(Point(0, 0), 0, black)
  canvas.stamp(Point(0, 0), 5, 0, [])
  canvas.cancel_stroke()
  expect rows_of(canvas) == "#.." and history_of(canvas) == (1, 0, 1)
}

test "a refusal for the number of colors gives both numbers, in its fields and in its words" {
  (width, height, expected) =
    each((1, 3, 3), (0, 4, 0), (32_768, 1, 32_768), (32_768, 32_768, 1 << 30))

  var canvas = canvas_with_history(:p1, 8, 8)
  refusal = WrongPictureSize { expected, found: 4 }
  expect canvas.stamp(Point(0, 0), width, height, flag) fails WrongPictureSize(e) and e == refusal
  expect "{refusal}" == "the picture should have {expected} colors, but it has 4"
  expect canvas.patch() == [white; 64] and history_of(canvas) == (0, 0, 0)
}

fn expect_refused_for_sides(width: Int, height: Int, count: Size) {
  var canvas = canvas_with_history(:p1, 8, 8)
  picture = List.filled(count, black)
  expect canvas.stamp(Point(0, 0), width, height, picture) fails PictureSideOutOfRange(refusal)
    and (refusal.width, refusal.height) == (width, height)
    and "{refusal}"
      == "the picture is {width} x {height}, but each side has to be from 0 to 32768 pixels"
  expect canvas.patch() == [white; 64] and history_of(canvas) == (0, 0, 0)
}

test "a picture with a side that's out of range is refused, in words that give both sides" {
  (width, height) = each((32_769, 1), (1, 32_769), (-1, 1), (1, -1))
  expect_refused_for_sides(width, height, 4)
}

test "a side that's out of range is refused, even with as many colors as width times height" {
  (width, height) = each((-2, -2), (32_769, 1), (0, 32_769), (-1, 0))
  expect_refused_for_sides(width, height, width * height)
}

test "a side that's out of range is refused, even if width times height would overflow" {
  (least, greatest) = (Int.min_value(), Int.max_value())
  expect_refused_for_sides(1 << 32, 1 << 32, 0)
  expect_refused_for_sides(each(least, greatest), each(least, greatest), 0)
}

test "the longest side is accepted, and an app can check it first" {
  width = PictureSide.of(32_768) else panic("it's in range")
  var canvas = canvas_with_history(:p1, 8, 8)
  canvas.stamp(Point(0, 0), width, 0, [])
  expect history_of(canvas) == (0, 0, 0)
  canvas.stamp(Point(0, 0), width, 1, List.filled(width, black))
  expect rows_of(canvas) == "########" + " ........".repeat(7) and history_of(canvas) == (1, 0, 8)
}

test "a stamp that's refused for its sides keeps a live stroke, and what can be redone" {
  var canvas = canvas_with_history(:p1, 10, 10)
  canvas.disk(Point(5, 5), 0, black)
  expect canvas.undo() and history_of(canvas) == (0, 1, 1)
  canvas.begin_stroke(Point(0, 0), 0, black)
  canvas.add_point(Point(2, 0))
  expect canvas.stamp(Point(0, 0), -1, 1, [black; 4]) fails PictureSideOutOfRange { .. }
  expect history_of(canvas) == (0, 1, 1)

  canvas.add_point(Point(4, 0))
  expect rows_of(canvas) == "#####....." + " ..........".repeat(9)
  canvas.cancel_stroke()
  expect canvas.patch() == [white; 100]
  expect canvas.redo() and canvas.color_at(Point(5, 5)) == black
  expect canvas.patch().count(pixel => pixel == white) == 99
}

test "where a stamp overlaps its copy, the most opaque color is blended once, or the first of equals" {
  (left, right, row) = each(
    (rose, rose, ".oo."),
    (clear, rose, ".oo."),
    (rose, clear, ".oo."),
    (Color.hex(0x0000ff, 127), rose, ".oo."),
    (rose, green, ".GG."),
    (green, rose, ".GG."),
    (green, blue, ".GG."),
    (white, blue, "...."),
  )

  var canvas = canvas_with_history(:sidle, 4, 1)
  canvas.stamp(Point(1, 0), 2, 1, [left, right])
  expect rows_of(canvas) == row
  expect canvas.undo() == (row != "....") and rows_of(canvas) == "...."
}

test "a second stamp is laid over the first, however faint it is" {
  var canvas = canvas_with_history(:p1, 1, 1)
  for paint in [white, rose, rose] { canvas.stamp(Point(0, 0), 2, 2, [paint; 4]) }
  expect canvas.patch() == [Color.hex(0xff3f3f)] and history_of(canvas) == (2, 0, 2)
}

fn expect_stamps_like_model(setup: Setup, background: Color, seed: u64) {
  Setup { width, height, .. } = setup
  var pair = Pair(setup, background), rng = random.new(seed)
  for _ in 0..4 {
    (across, down) = (rng.below(2 * width + 3), rng.below(2 * height + 3))
    top_left = Point(rng.between(-across, width), rng.between(-down, height))
    paints = sticker(across * down, u64(rng.below(1 << 32)))
    pair.stamp(top_left, across, down, paints)
  }
}

test "stamps of up to two repeats each way come out as they do in the model" (
  recipe: Recipe,
  background: Color,
  seed: u64,
) {
  expect_stamps_like_model(recipe.setup(), background, seed)
}

test "stamps in any large repeat come out as they do in the model" (recipe: Recipe, seed: u64) {
  set_time_limit(120s)
  expect_stamps_like_model(recipe.large_setup(), white, seed)
}

test "a stamp anywhere on the plane is the model's, even beyond the largest coordinate" (
  recipe: Recipe,
  anywhere: Point,
  seed: u64,
) {
  var pair = Pair(recipe.setup(), white)
  far = max_coordinate
  for top_left in [anywhere, Point(far, far), Point(-far, -far), Point(far, 0), Point(0, far)] {
    pair.stamp(top_left, 7, 5, sticker(35, seed))
  }
}

test "a picture of a disk comes out as that disk does" (recipe: Recipe, spot: Spot, paint: Color) {
  setup = recipe.setup()
  var source = Canvas(Preset.c1.symmetry(), 9, 9)
  source.disk(Point(4, 4), 4, paint)

  var stamped = Canvas(setup.symmetry, setup.width, setup.height, white), painted = copy stamped
  stamped.stamp(Point(spot.0 - 4, spot.1 - 4), 9, 9, source.expand(Area { width: 9, height: 9 }))
  painted.disk(Point(spot.0, spot.1), 4, paint)
  expect stamped.patch() == painted.patch()
}
