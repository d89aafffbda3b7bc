import ../tests/model
import ./plane { max_coordinate }

fn drawn(sweep: Sweep, width: Int) -> List<Text> {
  List.filled_by(sweep.bottom - sweep.top, row => {
    covered = sweep.row(sweep.top + row)
    ".".repeat(covered.left)
      + "#".repeat(covered.right - covered.left)
      + ".".repeat(width - covered.right)
  })
}

test "a small disk is round" {
  expect drawn(Sweep(Point(0, 0), Point(0, 0), 0), 1) == ["#"]
  expect drawn(Sweep(Point(2, 2), Point(2, 2), 2), 5)
    == [".###.", "#####", "#####", "#####", ".###."]
}

test "a brush of radius 0 draws a hairline" {
  expect drawn(Sweep(Point(0, 0), Point(2, 2), 0), 3) == ["#..", ".#.", "..#"]
  expect drawn(Sweep(Point(5, 0), Point(0, 1), 0), 6) == ["...###", "###..."]
}

type Near = Int where -12 <= it <= 12
type Small = Int where 0 <= it <= 6

test "a sweep covers the pixels that are near its line" (
  a: Near,
  b: Near,
  c: Near,
  d: Near,
  radius: Small,
) {
  sweep = Sweep(Point(a, b), Point(c, d), radius)
  for y in -20..=20 {
    covered = sweep.row(y)
    expect covered.is_empty() == (not sweep.top <= y < sweep.bottom)
    for x in -20..=20 {
      expect (covered.left <= x < covered.right)
        == model.is_under_brush(sweep.from, sweep.to, radius, x, y)
    }
  }
}

fn expect_exact_edges(sweep: Sweep) {
  for part in 0..=16 {
    y = sweep.top + (sweep.bottom - 1 - sweep.top) * part / 16
    covered = sweep.row(y)
    edges = [covered.left - 1, covered.left, covered.right - 1, covered.right]
    expect edges.map(x => model.is_under_brush(sweep.from, sweep.to, sweep.radius, x, y))
      == [false, true, true, false]
  }
}

test "a sweep of any size has exact edges" (from: Point, to: Point, radius: Radius) {
  expect_exact_edges(Sweep(from, to, radius))
}

test "so does one from corner to corner of the plane" {
  far = max_coordinate
  to = Point(each(far, far - 1, -far), each(far, 3, -far))
  expect_exact_edges(Sweep(Point(-far, -far), to, each(0, max_side)))
}
