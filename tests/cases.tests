// Short sessions, worked by hand, in which several of the package's rules meet.

import symmetry { Area, Canvas, Point, Preset, Symmetry, half, zero }
import ./canvases { canvas_with_history, history_of, rows_of }
import ./palette { black, blue, green, pink, red, rose, white }

test "a line on an upright border is cut off at its edge, and glides down it" {
  var canvas = Canvas(Symmetry(:upright_border, [:glide(:vertical, zero, half)]), 3, 4, white)
  canvas.set_history_budget(1000)
  expect canvas.patch().size == 6
  canvas.line(Point(-2, 0), Point(1, 0), 0, black)
  expect rows_of(canvas, Area { x: -1, width: 5, height: 5 }) == "_##._ _..._ _.##_ _..._ _##._"
  expect history_of(canvas) == (1, 0, 2)
}

test "a medallion that's mirrored on its antidiagonal is stored in reading order" {
  canvas = Canvas(Symmetry(:medallion, [:mirror(:antidiagonal)]), 3, 3, white)
  for at, index in [0, 1, 2, 3, 4, 1, 5, 3, 0] {
    expect canvas.patch_index(Point(at % 3, at / 3)) == index
  }

  expect canvas.patch_index(each(Point(3, 0), Point(0, -1))) is none
}

test "a fill that comes out in its neighbor's color still stops there" {
  var canvas = canvas_with_history(:c1, 3, 1)
  canvas.disk(Point(1, 0), 0, rose)
  canvas.fill(Point(0, 0), rose)
  expect rows_of(canvas) == "oo." and history_of(canvas) == (2, 0, 2)
  expect canvas.undo() and rows_of(canvas) == ".o."
}

test "the part of a stamp that's cut off has no copy, and hides nothing" {
  var canvas = canvas_with_history(:jump, 2, 2)
  canvas.stamp(Point(0, -1), 1, 2, [black, rose])
  expect rows_of(canvas) == "o. o." and history_of(canvas) == (1, 0, 1)
}

test "a stamp that wraps onto itself shows the most opaque color, or the first of equals" {
  (picture, row) = each(([red, green, rose, blue], "RGo"), ([rose, green, red, blue], "BGR"))
  var canvas = canvas_with_history(:hop, 3, 1)
  canvas.stamp(Point(0, 0), 4, 1, picture)
  expect rows_of(canvas) == row and history_of(canvas) == (1, 0, 3)
}

test "a step that's forgotten during a live stroke doesn't come back when it's cancelled" {
  var canvas = canvas_with_history(:p1, 5, 2)
  canvas.line(Point(0, 0), Point(4, 0), 0, black)
  expect history_of(canvas) == (1, 0, 5)

  canvas.begin_stroke(Point(0, 1), 0, black)
  canvas.add_point(Point(1, 1))
  canvas.set_history_budget(4)
  expect rows_of(canvas) == "##### ##..." and history_of(canvas) == (0, 0, 0)

  canvas.set_history_budget(1000)
  canvas.cancel_stroke()
  expect rows_of(canvas) == "##### ....." and history_of(canvas) == (0, 0, 0)
  expect not canvas.undo()
}

test "a patch that's saved during a live stroke has the stroke so far, and leaves it live" {
  var canvas = canvas_with_history(:sidle, 6, 1)
  canvas.begin_stroke(Point(0, 0), 0, rose)
  canvas.add_point(Point(1, 0))
  saved = copy canvas.patch()
  expect saved == [pink, pink, white] and history_of(canvas) == (0, 0, 0)

  canvas.add_point(Point(5, 0))
  canvas.finish_stroke()
  expect rows_of(canvas) == "oooooo" and history_of(canvas) == (1, 0, 3)

  restored = Canvas.from_patch(Preset.sidle.symmetry(), 6, 1, saved)
  expect rows_of(restored) == "oo..oo" and history_of(restored) == (0, 0, 0)
}
