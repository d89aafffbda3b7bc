// Runs each call at the package's limits, where the model would be too slow. It checks that the
// symmetry's moves leave the expanded pixels as they are.

import symmetry { Area, Canvas, Color, Point, Preset, max_coordinate, max_side }
import ../tests/palette { black, pink, rose, white }
import ./checks { check }

fn largest_repeat() {
  var canvas = Canvas(Preset.p4m.symmetry(), max_side, max_side, white)
  check(canvas.patch().size == 16_384 * 16_385 / 2, "only a triangle is stored")

  middle = Point(max_side / 2, max_side / 2)
  canvas.line(Point(16_384, 100), Point(100, 16_384), 2, black)
  canvas.fill(middle, rose)
  check(canvas.color_at(Point(16_000, 1000)) == pink, "the fill reached the diamond's tip")
  check(canvas.color_at(Point(0, 0)) == white, "the fill stayed in the diamond")

  canvas.stroke([Point(7, 900), Point(30_000, 200), Point(-5000, 40_000)], 300, rose)
  last = max_side - 1
  for y in 0..max_side by 1021 {
    row = canvas.expand(Area { y, width: max_side, height: 1 })
    check(row == row.reversed(), "a row is its own mirror image")
    check(
      row == canvas.expand(Area { x: last - y, width: 1, height: max_side }),
      "it can be turned",
    )
  }

  corner = canvas.patch()[0]
  canvas.disk(middle, max_side, rose)
  check(canvas.patch()[0] == rose.over(corner), "the largest disk is blended once")
}

fn longest_line() {
  var canvas = Canvas(Preset.pgg.symmetry(), 512, 256, white)
  far = max_coordinate
  canvas.line(Point(-far, -far), Point(far, far - 12_345), max_side, rose)
  check(canvas.patch().all(pixel => pixel == pink), "the longest line is blended once")

  // This one never covers the whole patch, so it's traced to its end.
  canvas = Canvas(Preset.p4.symmetry(), 512, 512, white)
  canvas.line(Point(100, -far), Point(100, far), 3, rose)
  for x in 0..512 {
    is_on_line = (x - 100).abs() <= 3 or (x - 411).abs() <= 3
    expected = if is_on_line { pink } else { white }
    check(canvas.color_at(Point(x, 7)) == expected, "a long, thin line is blended once")
    check(canvas.color_at(Point(7, x)) == expected, "its turned copy is blended once")
  }
}

fn history_of_largest_repeat() {
  var canvas = Canvas(Preset.p4m.symmetry(), max_side, max_side, white)
  canvas.set_history_budget(30_000_000)
  canvas.line(Point(16_384, 9000), Point(9000, 16_384), 2, black)
  outline = canvas.history_cost()
  canvas.fill(Point(max_side / 2, max_side / 2), rose)
  filled = canvas.patch().count(pixel => pixel == pink)
  check(canvas.history_cost() == outline + filled, "a fill costs its region")

  canvas.begin_stroke(Point(7, 900), 300, rose)
  for point in [Point(30_000, 200), Point(-5000, 40_000)] { canvas.add_point(point) }
  canvas.cancel_stroke()
  check(canvas.undo() and canvas.undo(), "both steps were kept")
  check(canvas.patch().all(pixel => pixel == white), "cancelling and undoing leave all white")

  canvas.disk(Point(0, 0), max_side, rose)
  check(canvas.patch().all(pixel => pixel == pink), "a mark that's over the budget is drawn")
  check(not canvas.undo() and not canvas.redo(), "it leaves no history")
}

fn longest_live_stroke() {
  var canvas = Canvas(Preset.pgg.symmetry(), 512, 256, white)
  far = max_coordinate
  canvas.begin_stroke(Point(-far, -far), max_side, rose)
  for point in [Point(far, far - 12_345), Point(-far, far)] { canvas.add_point(point) }
  check(canvas.patch().all(pixel => pixel == pink), "the longest live stroke is blended once")
  canvas.cancel_stroke()
  check(canvas.patch().all(pixel => pixel == white), "it can be cancelled")
}

fn large_sheet() {
  var canvas = Canvas(Preset.p4g.symmetry(), 250, 250, white)
  canvas.stroke([Point(3, 9), Point(120, 40), Point(60, 200)], 4, rose)
  side = 8000
  sheet = canvas.expand(Area { x: -max_coordinate, y: max_coordinate, width: side, height: side })
  for at in 0..sheet.size by 997 {
    (x, y) = (at % side - max_coordinate, at / side + max_coordinate)
    check(sheet[at] == canvas.color_at(Point(x % 250, y % 250)), "a far sheet repeats the pattern")
  }
}

// Tests run vector code a lane at a time, so this tries the real instructions: paint of each alpha,
// over each value of a channel with each alpha.
fn every_alpha() {
  below = List.filled_by(256 * 256, at => {
    value = u8(at % 256)
    Color { red: value, green: 255 - value, blue: value, alpha: u8(at / 256) }
  })

  for alpha in 0..256 {
    for rgb in [0x00ff01, 0xfe807f, alpha * 0x010101, alpha * 0x9e3779 % 0x1000000] {
      paint = Color.hex(u32(rgb), u8(alpha))
      var canvas = Canvas.from_patch(Preset.p1.symmetry(), 256, 256, below)
      canvas.disk(Point(0, 0), 256, paint)
      check(canvas.patch() == below.map(pixel => paint.over(pixel))[..], "a tint is an exact blend")
    }
  }
}

fn main() {
  every_alpha()
  largest_repeat()
  longest_line()
  history_of_largest_repeat()
  longest_live_stroke()
  large_sheet()
}
