import symmetry { Area, Canvas, Color, Point, Preset, UnworkableSize, WrongPatchSize, clear }
import ./canvases { patch_size }
import ./pair { Pair }
import ./setups { Recipe, Setup }

fn numbered(n: Int) -> Color { Color.hex(u32(n)) }

// Returns a canvas whose stored pixels all differ, and its model.
fn numbered_pair(setup: Setup) -> Pair {
  Pair.from_patch(setup, List.filled_by(patch_size(setup), numbered))
}

fn expect_sheet_like_model(setup: Setup, area: Area) {
  pair = numbered_pair(setup)
  (canvas, grid) = (pair.canvas, pair.session.grid)
  pixels = canvas.expand(area)
  expect pixels.size == area.width * area.height
  for at, pixel in pixels {
    expect pixel == (grid.color_at(area.x + at % area.width, area.y + at / area.width) else clear)
  }

  // A buffer gets the same pixels, whatever it held, and the gaps between its rows are left alone.
  (stale, stride) = (Color.hex(0xffffff, 7), area.width + 3)
  var buffer = List.filled(stride * area.height, stale)
  canvas.expand_into(area, edit buffer, stride)
  for row in 0..area.height {
    expect buffer.chunk(row, stride) == pixels[row * area.width..][..area.width] + [stale; 3]
  }

  expect canvas.color_at(Point(area.x, area.y)) == grid.color_at(area.x, area.y)
}

test "a new canvas is all background, and stores only its patch" {
  canvas = Canvas(Preset.p4m.symmetry(), 8, 8, numbered(7))
  expect canvas.patch().size == 10 and canvas.repeat_size().width == 8
  expect canvas.expand(Area { width: 20, height: 20 }) == List.filled(400, numbered(7))
}

test "a canvas of an unworkable size is refused, and one of the suggested size isn't" {
  p4g = Preset.p4g.symmetry()
  nearest = symmetry.nearest_size(p4g, 31, 35)
  expect Canvas(p4g, 31, 35) fails UnworkableSize { width: 31, height: 35, .. }
  expect Canvas(p4g, nearest.width, nearest.height).repeat_size().width == 34
}

test "a patch of the wrong size is refused" {
  expect Canvas.from_patch(Preset.pm.symmetry(), 3, 1, [clear]) fails WrongPatchSize {
    expected: 2,
    found: 1,
  }

  expect Canvas.from_patch(Preset.pm.symmetry(), 3, 1, [clear, clear, clear]) fails WrongPatchSize {
    expected: 2,
    found: 3,
  }

  expect "{WrongPatchSize { expected: 2, found: 3 }}"
    == "the patch should have 2 colors, but it has 3"
}

test "a patch for an unworkable size is refused, though it has the colors for the nearest" {
  expect Canvas.from_patch(Preset.p4.symmetry(), 1, 2, [clear]) fails UnworkableSize { .. }
}

test "a stepping border expands to the pixels that were worked out by hand" {
  canvas = numbered_pair(Setup { symmetry: Preset.step.symmetry(), width: 4, height: 2 }).canvas
  expect canvas.expand(Area { x: -1, width: 6, height: 3 })
    == [3, 0, 1, 2, 3, 0, 1, 2, 3, 0, 1, 2].map(numbered) + List.filled(6, clear)
}

test "expanding into a larger buffer leaves the rest of it alone" {
  canvas = numbered_pair(Setup { symmetry: Preset.pm.symmetry(), width: 3, height: 2 }).canvas
  var buffer = List.filled(9, numbered(9))
  canvas.expand_into(Area { width: 3, height: 2 }, edit buffer[1..], 5)
  expect buffer == [9, 0, 1, 0, 9, 9, 2, 3, 2].map(numbered)
}

test "an empty area takes no time, however long it is" {
  canvas = Canvas(Preset.p1.symmetry(), 1, 1)
  expect canvas.expand(Area { width: 0, height: 1 << 50 }).is_empty()
  expect canvas.expand(Area { width: 1 << 50, height: 0 }).is_empty()

  var nothing = List<Color>()
  canvas.expand_into(Area { width: 0, height: 1 << 50 }, edit nothing, 0)
  canvas.expand_into(Area { width: 1 << 50, height: 0 }, edit nothing, 0)
}

test "every preset expands as the model does, near the origin and far from it" {
  setup = Setup { symmetry: each(Preset.all).symmetry(), width: 42, height: 42 }
  corner = each(-9, symmetry.max_coordinate, -symmetry.max_coordinate)
  expect_sheet_like_model(setup, Area { x: corner, y: -3, width: 100, height: 48 })
  expect_sheet_like_model(setup, Area { x: 5, y: corner, width: 30, height: 90 })
}

type Wide = Int where 0 <= it <= 170

// Only a large repeat has blocks, which are transposed.
test "any area of a large repeat expands as the model does" (
  recipe: Recipe,
  x: i8,
  y: i8,
  width: Wide,
  height: Extent,
) {
  expect_sheet_like_model(recipe.large_setup(), Area { x, y, width, height })
}

test "any area of a wide repeat expands as the model does" (
  recipe: Recipe,
  x: i16,
  y: i16,
  width: u8,
  height: Wide,
) {
  set_time_limit(120s)
  area = Area { x: x / 64, y: y / 64, width: 4 * Int(width), height }
  expect_sheet_like_model(recipe.wide_setup(), area)
}

test "a turned repeat expands as the model does, whichever row of a band an area starts or ends at" {
  preset = each(Preset.p4, Preset.p4m, Preset.p4g, Preset.c4, Preset.d4)
  side = if preset == :p4g { 150 } else { 99 }
  setup = Setup { symmetry: preset.symmetry(), width: side, height: side }
  expect_sheet_like_model(setup, Area { x: -7, y: each(0, 5, 14), width: 170, height: side + 1 })
}

type Near = Int where -40 <= it <= 40
type Extent = Int where 0 <= it <= 50

test "any area expands as the model does" (
  recipe: Recipe,
  x: Near,
  y: Near,
  width: Extent,
  height: Extent,
) {
  expect_sheet_like_model(recipe.setup(), Area { x, y, width, height })
}
