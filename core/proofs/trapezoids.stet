// Down a column of a trapezoid, the steps between indexes change evenly. So three of those indexes
// give all the others.

part of patch

// Whether the gaps between four numbers change by the same amount twice.
pub spec fn is_steady(a: Int, b: Int, c: Int, d: Int) -> Bool { d - 3 * c + 3 * b - a == 0 }

// Whether that's so of four pixels of a column, from row y on.
pub spec fn is_steady_column(group: Group, x: Int, y: Int, direction: Int) -> Bool {
  is_steady(
    place(group, x, y),
    place(group, x, y + direction),
    place(group, x, y + 2 * direction),
    place(group, x, y + 3 * direction),
  )
}

spec fn count_in(row_starts: [u32], y: Int) -> Int {
  if 0 <= y < row_starts.size - 1 { row_starts[y + 1] - row_starts[y] } else { 0 }
}

spec fn position(row_starts: [u32], y: Int, slot: Int) -> Int { (row_starts.get(y) else 0) + slot }

spec fn span_in(spans: [Span], row_starts: [u32], y: Int, slot: Int) -> Span {
  spans.get(position(row_starts, y, slot)) else Span { x: 0, y: 0, size: 0, first: 0 }
}

spec fn is_midway(above: Span, here: Span, below: Span) -> Bool {
  above.x + below.x == 2 * here.x and above.size + below.size == 2 * here.size
}

spec fn is_straight(spans: [Span], row_starts: [u32], y: Int) -> Bool {
  opaque

  0 < y < row_starts.size - 2
    and count_in(row_starts, y - 1) == count_in(row_starts, y)
    and count_in(row_starts, y + 1) == count_in(row_starts, y)
    and every slot in 0..count_in(row_starts, y) {
      is_midway(
        span_in(spans, row_starts, y - 1, slot),
        span_in(spans, row_starts, y, slot),
        span_in(spans, row_starts, y + 1, slot),
      )
    }
}

// Whether they begin at the first row, and the outline is straight between each and the next.
spec fn are_corners(corners: [Int], spans: [Span], row_starts: [u32]) -> Bool {
  (every y in corners { 0 <= y < row_starts.size - 1 })
    and (corners.size == 0 or corners[0] == 0)
    and every i in 1..corners.size {
      every y in corners[i - 1] + 1..corners[i] { is_straight(spans, row_starts, y) }
    }
}

spec fn Patch.span(self, y: Int, slot: Int) -> Span { span_in(@spans, @row_starts, y, slot) }

spec fn Patch.start(self, y: Int, slot: Int) -> Int {
  start_of(@spans, position(@row_starts, y, slot))
}

proof fn span_is_in_row(patch: Patch, y: Int, slot: Int) {
  require 0 <= y < patch.group.lattice.height, 0 <= slot < count_in(patch.row_starts, y)

  spec span = patch.span(y, slot)
  claim span.is_right(patch.group) and span.y == y and span.first == patch.start(y, slot)
  claim patch.start(y, slot + 1) == span.first + span.size
}

// The number of pixels in a row's first spans changes evenly too.
proof fn lengths_are_straight(patch: Patch, y: Int, slot: Int) {
  require is_straight(patch.spans, patch.row_starts, y), 0 <= slot <= count_in(patch.row_starts, y)
  claim patch.start(y - 1, slot)
      - patch.start(y - 1, 0)
      + patch.start(y + 1, slot)
      - patch.start(y + 1, 0)
    == 2 * (patch.start(y, slot) - patch.start(y, 0))
  decreases slot

  if slot > 0 {
    lengths_are_straight(patch, y, slot - 1)
    span_is_in_row(patch, y - 1, slot - 1)
    prove is_midway(
      patch.span(y - 1, slot - 1),
      patch.span(y, slot - 1),
      patch.span(y + 1, slot - 1),
    )
  }
}

spec fn Span.has_column(self, x: Int) -> Bool { @x <= x < @x + @size }

proof fn place_in_span(patch: Patch, x: Int, y: Int, slot: Int) {
  require 0 <= y < patch.group.lattice.height, 0 <= slot < count_in(patch.row_starts, y)
  require patch.span(y, slot).has_column(x)
  claim place(patch.group, x, y) == patch.start(y, slot) + x - patch.span(y, slot).x
}

proof fn straight_edges(patch: Patch, y: Int, slot: Int) {
  require is_straight(patch.spans, patch.row_starts, y), 0 <= slot < count_in(patch.row_starts, y)
  claim is_midway(patch.span(y - 1, slot), patch.span(y, slot), patch.span(y + 1, slot))
}

proof fn four_rows_are_steady(patch: Patch, x: Int, y: Int, slot: Int) {
  require is_straight(patch.spans, patch.row_starts, y + 1)
  require is_straight(patch.spans, patch.row_starts, y + 2)
  require 0 <= slot < count_in(patch.row_starts, y)
  require every row in y..y + 4 { patch.span(row, slot).has_column(x) }
  claim is_steady_column(patch.group, x, y, 1)

  straight_edges(patch, y + 1, slot)
  straight_edges(patch, y + 2, slot)
  lengths_are_straight(patch, y + 1, count_in(patch.row_starts, y))
  lengths_are_straight(patch, y + 1, slot)
  lengths_are_straight(patch, y + 2, slot)
  place_in_span(patch, x, y, slot)
}

// Whether the outline is straight from one of these rows to the other.
spec fn Patch.is_trapezoid(self, top: Int, bottom: Int) -> Bool {
  every y in top + 1..bottom { is_straight(@spans, @row_starts, y) }
}

proof fn counts_are_equal(patch: Patch, top: Int, y: Int) {
  require patch.is_trapezoid(top, y)
  claim y < top + 2 or every row in top..y + 1 {
    count_in(patch.row_starts, row) == count_in(patch.row_starts, top)
  }

  decreases max(y - top, 0)

  if y >= top + 2 { counts_are_equal(patch, top, y - 1) }
}

proof fn edges_are_lines(patch: Patch, top: Int, bottom: Int, y: Int, slot: Int) {
  require patch.is_trapezoid(top, bottom), top <= y <= bottom, slot >= 0
  require every row in top..bottom + 1 { slot < count_in(patch.row_starts, row) }

  spec first = patch.span(top, slot)
  spec second = patch.span(top + 1, slot)
  claim patch.span(y, slot).x == first.x + (y - top) * (second.x - first.x)
  claim patch.span(y, slot).size == first.size + (y - top) * (second.size - first.size)

  decreases y - top

  if y >= top + 2 {
    edges_are_lines(patch, top, bottom, y - 1, slot)
    edges_are_lines(patch, top, bottom, y - 2, slot)
    straight_edges(patch, y - 1, slot)
  }
}

proof fn trapezoid_is_convex(patch: Patch, x: Int, top: Int, bottom: Int, y: Int, slot: Int) {
  require patch.is_trapezoid(top, bottom), top <= y <= bottom, slot >= 0
  require every row in top..bottom + 1 { slot < count_in(patch.row_starts, row) }
  require patch.span(top, slot).has_column(x), patch.span(bottom, slot).has_column(x)
  claim patch.span(y, slot).has_column(x)

  edges_are_lines(patch, top, bottom, y, slot)
  edges_are_lines(patch, top, bottom, bottom, slot)
}

proof fn trapezoid_is_steady(patch: Patch, x: Int, top: Int, bottom: Int, y: Int, slot: Int) {
  require patch.is_trapezoid(top, bottom), top <= y <= bottom - 3, slot >= 0
  require slot < count_in(patch.row_starts, top) or slot < count_in(patch.row_starts, bottom)
  require patch.span(top, slot).has_column(x), patch.span(bottom, slot).has_column(x)
  claim is_steady_column(patch.group, x, y, 1) and is_steady_column(patch.group, x, y + 3, -1)

  counts_are_equal(patch, top, bottom)
  prove every row in y..y + 4 { patch.span(row, slot).has_column(x) } by {
    trapezoid_is_convex(patch, x, top, bottom, row, slot)
  }

  four_rows_are_steady(patch, x, y, slot)
}
