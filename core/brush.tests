import random
import ../tests/model
import ./group { identity }

// The pixels of row y from `left` up to `right`.
data Piece { y: Int, left: Int, right: Int }

fn Brush.pieces(edit self, path: [Point], radius: Radius, top: Int, bottom: Int) -> List<Piece> {
  var found = List<Piece>()
  @set_radius(radius)
  @each_strip(path, identity, top, bottom, strip => {
    for row, left in strip.lefts {
      found.push(Piece { y: strip.top + row, left, right: 1 - strip.rights[row] })
    }

    true
  })

  found
}

fn pieces(path: [Point], radius: Radius, top: Int = -far, bottom: Int = far) -> List<Piece> {
  var brush = Brush()
  brush.pieces(path, radius, top, bottom)
}

fn drawn(path: [Point], radius: Radius, width: Int) -> List<Text> {
  pieces(path, radius).map(piece => {
    ".".repeat(piece.left) + "#".repeat(piece.right - piece.left) + ".".repeat(width - piece.right)
  })
}

test "a small disk is round" {
  expect drawn([Point(0, 0)], 0, 1) == ["#"]
  expect drawn([Point(2, 2), Point(2, 2)], 2, 5) == [".###.", "#####", "#####", "#####", ".###."]
}

test "a brush of radius 0 draws a hairline" {
  expect drawn([Point(0, 0), Point(2, 2)], 0, 3) == ["#..", ".#.", "..#"]
  expect drawn([Point(5, 0), Point(0, 1)], 0, 6) == ["...###", "###..."]
}

fn is_under_path(path: [Point], radius: Radius, x: Int, y: Int) -> Bool {
  not path.size.all_below(
    at => not model.is_under_brush(path[max(at - 1, 0)], path[at], radius, x, y)
  )
}

type Near = Int where -12 <= it <= 12
type Small = Int where 0 <= it <= 6

test "one brush covers the pixels that are near each of its paths" (
  marks: [(List<(Near, Near)>, Small); 2],
) {
  var brush = Brush()
  for (spots, radius) in marks {
    path = spots.first_items(6).map(((x, y)) => Point(x, y))
    found = brush.pieces(path, radius, -far, far)
    expect found.all(piece => -20 < piece.y < 20 and -20 < piece.left < piece.right < 20)
    for y in -20..=20 {
      row = found.filter(piece => piece.y == y)
      for x in -20..=20 {
        expect row.any(piece => piece.left <= x < piece.right) == is_under_path(path, radius, x, y)
      }
    }
  }
}

// The path has to be one chain.
fn expect_exact_edges(path: [Point], radius: Radius, piece: Piece) {
  ends = [piece.left - 1, piece.left, piece.right - 1, piece.right]
  expect ends.map(x => is_under_path(path, radius, x, piece.y)) == [false, true, true, false]
}

// These include the steps, such as (4, 3), whose edges touch a disk exactly on a row.
test "every short step has exact edges" {
  radius = each(0, 1, 2, 7, 12, 32)
  var brush = Brush()
  for across in -13..=13 {
    for down in -13..=13 {
      path = [Point(0, 0), Point(across, down)]
      found = brush.pieces(path, radius, -far, far)
      expect found.size == down.abs() + 2 * radius + 1
      for piece in found { expect_exact_edges(path, radius, piece) }
    }
  }
}

test "a wandering chain has exact edges" (seed: u64, radius: u8) {
  var rng = random.new(seed), at = Point(0, 0)
  path = List.filled_by(12, _ => {
    at = Point(at.x + rng.between(-9, 9), at.y + rng.below(5))
    at
  })

  for piece in pieces(path, radius % 40) { expect_exact_edges(path, radius % 40, piece) }
}

fn expect_exact_line(from: Point, to: Point, radius: Radius) {
  (top, last) = (min(from.y, to.y) - radius, max(from.y, to.y) + radius)
  expect pieces([from, to], radius, -far, top).is_empty()
  expect pieces([from, to], radius, last + 1, far).is_empty()
  var brush = Brush()
  for part in 0..=16 {
    y = top + (last - top) * part / 16
    [piece] = brush.pieces([from, to], radius, y, y + 1) else panic("a line has one piece a row")
    expect_exact_edges([from, to], radius, piece)
  }
}

test "a line of any size has exact edges" (from: Point, to: Point, radius: Radius) {
  expect_exact_line(from, to, radius)
}

test "a line from corner to corner of the plane has exact edges" {
  edge = max_coordinate
  to = Point(each(edge, edge - 1, -edge), each(edge, 3, -edge))
  expect_exact_line(Point(-edge, -edge), to, each(0, max_side))
}

test "a large brush is exact when it's only asked for a few rows at a time" {
  path = [Point(0, 0), Point(7, 3), Point(5, 9)]
  var brush = Brush()
  for top in [-1003, -500, -504, -3, 0, 700, 1005] {
    found = brush.pieces(path, 1000, top, top + 8)
    expect found.size == min(top + 8, 1010) - max(top, -1000)
    for piece in found { expect_exact_edges(path, 1000, piece) }
  }
}

test "a path that's taller than a strip, or has more points, covers what its steps do" {
  (count, down) = each((4, 1500), (1100, 1), (2100, 0), (30, -70))
  path = List.filled_by(count, at => Point(at * 2 + at % 3, at * down))
  var steps = List<Piece>()
  for at in 1..count { steps.extend(pieces(path[at - 1..at + 1], 2)) }
  expect pixels_of(pieces(path, 2)) == pixels_of(steps)
}

fn pixels_of(found: [Piece]) -> Set<(Int, Int)> {
  var all = Set<(Int, Int)>()
  for piece in found {
    for x in piece.left..piece.right { all.add((x, piece.y)) }
  }

  all
}
