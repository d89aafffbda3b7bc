// Chooses the pixels that are stored. Of each set that has to match, that's the first in reading
// order, and its index in the patch is its rank among those.

import ./group as groups { Group, Lattice, Vector, signed }
import ./tiling as tilings { Spot, spot }

part proofs/places, proofs/sources, proofs/trapezoids

// Pixels of one row of the cell, from `x` on. The stored pixels that they match lie in a straight
// line, which starts at `source` and goes in `direction`.
pub data Stretch { x: Int, size: Int, source: Vector, direction: Vector }

// Whether this is what's true of those pixels of row y. They're either all stored, or none is.
pub spec fn Stretch.is_right(self, group: Group, y: Int) -> Bool {
  @x >= 0
    and 1 <= @size <= group.lattice.width - @x
    and is_direction(@direction)
    and every k in 0..@size {
      source_of(group, spot(@x + k, y)) == along(@source.spot(), @direction, k)
        and is_stored(group, spot(@x + k, y)) == (@source.spot() == spot(@x, y))
    }
}

// As we walk along a row, each of the pixel's images walks in a straight line until it leaves the
// cell. So we can work out how long the first in reading order stays first, without taking the
// steps. A tie goes to the earlier motion, so a pixel on a mirror line is its own source, and a
// stretch only goes along a column of the patch if it can't go along a row.
pub fn stretch_at(group: Group, pixel: Vector) -> Stretch {
  proved require group.lattice.holds(pixel.spot())
  claim never panics
  claim result.x == pixel.x and result.size >= 1
  claim result.is_right(group, pixel.y)

  lattice = group.lattice
  var images = [pixel; 8], best = 0
  for i, motion in group.motions {
    invariant 0 <= best < max(i, 1)
    invariant every j in 0..i {
      images[j].spot() == image_of(group, j, pixel.spot())
        and rank_of(lattice, images[best].spot()) + Int(j < best)
          <= rank_of(lattice, images[j].spot())
    }

    images[i] = lattice.reduce(motion.apply(pixel))
    if rank(lattice, images[i]) < rank(lattice, images[best]) { best = i }
  }

  direction = group.motions[best].right
  var size: Int = lattice.width
  for i, motion in group.motions {
    invariant size >= 1 and every j in 0..i { stays_ahead(group, images, best, j, size) }

    prove motion.suits(group.tiling)
    size =
      min(size, steps_ahead(lattice, images[best], direction, images[i], motion.right, i < best))
  }

  proof stretch_has_sources(group, pixel.spot(), images, best, size, 0)
  proof stretch_has_sources(group, pixel.spot(), images, best, size, size - 1)
  prove every k in 0..size {
    source_of(group, spot(pixel.x + k, pixel.y)) == along(images[best].spot(), direction, k)
      and is_stored(group, spot(pixel.x + k, pixel.y)) == (best == 0)
  } by {
    stretch_has_sources(group, pixel.spot(), images, best, size, k)
  }

  Stretch { x: pixel.x, size, source: images[best], direction }
}

// Returns for how many steps another image stays in the cell, and doesn't take the lead.
inline fn steps_ahead(
  lattice: Lattice,
  leader: Vector,
  direction: Vector,
  other: Vector,
  other_direction: Vector,
  wins_ties: Bool,
) -> Int {
  proved require lattice.holds(leader.spot()),
    lattice.holds(other.spot()),
    is_direction(direction),
    is_direction(other_direction)
  proved require rank_of(lattice, leader.spot()) + Int(wins_ties) <= rank_of(lattice, other.spot())
  claim result >= 1
  claim every k in 0..result {
    theirs = along(other.spot(), other_direction, k)
    lattice.holds(theirs)
      and rank_of(lattice, along(leader.spot(), direction, k)) + Int(wins_ties)
        <= rank_of(lattice, theirs)
  }

  steps = steps_in_cell(lattice, other, other_direction)
  lead = rank(lattice, other) - rank(lattice, leader)
  gain = rank(lattice, direction) - rank(lattice, other_direction)
  prove every k in 0..steps {
    rank_of(lattice, along(other.spot(), other_direction, k))
        - rank_of(lattice, along(leader.spot(), direction, k))
      == lead - k * gain
  }

  if gain <= 0 { return steps }
  min(steps, if wins_ties { lead.ceil_div(gain) } else { lead / gain + 1 })
}

// Returns a pixel's place in reading order, or how much a step changes that.
fn rank(lattice: Lattice, pixel: Vector) -> Int { pixel.y * lattice.width + pixel.x }

fn steps_in_cell(lattice: Lattice, from: Vector, direction: Vector) -> Int {
  if direction.x != 0 {
    if direction.x > 0 { lattice.width - from.x } else { from.x + 1 }
  } else {
    if direction.y > 0 { lattice.height - from.y } else { from.y + 1 }
  }
}

// Stored pixels that lie side by side in a row. `first` is the leftmost one's index in the patch.
pub data Span { x: u16, y: u16, size: u16, first: u32 }

pub inline fn Span.end(self) -> Int { Int(@x) + @size }

// The shape of the stored patch. Row y has the spans from row_starts[y] up to row_starts[y + 1].
pub type Patch {
  spans: List<Span>,
  row_starts: List<u32>,
  pub readonly size: Size,

  // The rows at which the outline has a corner, in order, including the first and the last.
  // Between two of them, the patch is made of trapezoids.
  corners: List<Int>,
  pub readonly group: ProofOnly<Group>,
}
  claim @size == place(@group, 0, @group.lattice.height) and @size <= 1 << 30
  claim are_spans_before(@spans, @group, 0, @group.lattice.height)
  claim @row_starts.size == @group.lattice.height + 1 and are_row_starts(@row_starts, @spans)
  claim are_corners(@corners, @spans, @row_starts) and @corners.last() == @group.lattice.height - 1

pub fn Patch.new(group: Group) -> Patch {
  claim never panics
  claim identical(result.group, group)

  var spans = List<Span>(), row_starts: List<u32> = [0], size: Size = 0
  for y in 0..group.lattice.height {
    invariant are_spans_before(spans, group, 0, y) and size == place(group, 0, y)
    invariant row_starts.size == y + 1 and are_row_starts(row_starts, spans) and spans.size <= size

    var x = 0
    while x < group.lattice.width {
      invariant 0 <= x <= group.lattice.width
      invariant are_spans_before(spans, group, x, y) and size == place(group, x, y)
      invariant are_row_starts(row_starts, spans) and spans.size <= size

      stretch = stretch_at(group, Vector { x, y })
      proof stretch_is_stored_or_not(stretch, group, y)
      if stretch.source == (Vector { x, y }) {
        span = Span { x: u16(x), y: u16(y), size: u16(stretch.size), first: u32(size) }
        add_span(edit spans, span, proof_only(group))
        size += stretch.size
      }

      x += stretch.size
    }

    prove place(group, 0, y + 1) == place(group, group.lattice.width, y)
    row_starts.push(u32(spans.size))
  }

  corners = corners_of(spans, row_starts)
  Patch { spans, row_starts, size, corners, group: proof_only(group) }
}

// It joins the last span if that ends where it begins.
inline fn add_span(edit spans: List<Span>, span: Span, group: ProofOnly<Group>) {
  proved require are_spans_before(spans, group, span.x, span.y), span.is_right(group)
  claim are_spans_before(spans, group, span.x + span.size, span.y)
  claim old spans.size <= spans.size <= old spans.size + 1 and every at in 0..spans.size {
    spans[at].y == if at < old spans.size { (old spans)[at].y } else { span.y }
  }

  proof places_along_row(group, span.x, span.x + span.size, span.y, true)
  if edit spans.last() is some(last) and last.y == span.y and last.end() == span.x {
    last.size += span.size
  } else {
    spans.push(span)
  }
}

fn corners_of(spans: [Span], row_starts: [u32]) -> List<Int> {
  proved require row_starts.size >= 2, are_row_starts(row_starts, spans)
  claim never panics
  claim are_corners(result, spans, row_starts) and result.last() == row_starts.size - 2

  var corners = List<Int>()
  last = row_starts.size - 2
  for y in 0..last + 1 {
    invariant are_corners(corners, spans, row_starts) and (corners.size > 0) == (y > 0)
    invariant if corners.last() is some(corner) {
      corner < y
        and (y <= last or corner == last)
        and every row in corner + 1..y { is_straight(spans, row_starts, row) }
    }

    if y == 0 or y == last or not is_straight_at(spans, row_starts, y) { corners.push(y) }
  }

  corners
}

// Whether each edge carries straight on from the row above this one to the row below.
fn is_straight_at(spans: [Span], row_starts: [u32], y: Int) -> Bool {
  proved require 0 < y < row_starts.size - 2, are_row_starts(row_starts, spans)
  claim never panics
  claim if result { is_straight(spans, row_starts, y) }

  above = spans[row_starts[y - 1]..row_starts[y]]
  here = spans[row_starts[y]..row_starts[y + 1]]
  below = spans[row_starts[y + 1]..row_starts[y + 2]]
  above.size == here.size and below.size == here.size and here.size.all_below(at => {
    Int(above[at].x) + below[at].x == 2 * Int(here[at].x)
      and Int(above[at].size) + below[at].size == 2 * Int(here[at].size)
  })
}

// Returns the spans of a row of the cell, from left to right.
inline fn Patch.row(self, y: Int) -> [Span] { @spans[@row_starts[y]..@row_starts[y + 1]] }

// Returns the spans of a pixel's row, leaving out those that are all to its left.
pub inline fn Patch.spans_from(self, pixel: Vector) -> [Span] {
  proved require 0 <= pixel.y < @group.lattice.height
  claim every span in result {
    span.is_right(@group) and span.y == pixel.y and span.end() > pixel.x
  }

  claim are_in_order(result)
  claim if is_stored(@group, pixel.spot()) { result.size > 0 and result[0].holds(pixel.spot()) }

  spans = @row(pixel.y)
  prove not is_stored(@group, pixel.spot()) or any span in spans { span.holds(pixel.spot()) }
  spans[spans.partition_point(span => span.end() <= pixel.x)..]
}

// Returns which of its row's spans has a pixel that's stored.
fn Patch.slot_of(self, pixel: Vector) -> Int {
  proved require is_stored(@group, pixel.spot())
  claim 0 <= result < @row_starts[pixel.y + 1] - @row_starts[pixel.y]
  claim @spans[@row_starts[pixel.y] + result].holds(pixel.spot())

  @row(pixel.y).partition_point(span => span.x <= pixel.x) - 1
}

// Returns the index of a pixel that's stored.
pub fn Patch.index_of(self, pixel: Vector) -> Int {
  proved require is_stored(@group, pixel.spot())
  claim never panics
  claim result == place(@group, pixel.x, pixel.y) and 0 <= result < 1 << 30

  span = @row(pixel.y)[@slot_of(pixel)]
  proof span_has_index(span, @group, pixel.spot())
  span.first + pixel.x - span.x
}

// Counts the pixels of a column that are in one trapezoid, starting at a stored pixel and going
// down (1) or up (-1). A trapezoid's rows change in length evenly, so those pixels make one run.
pub fn Patch.steady_rows(self, pixel: Vector, direction: Int) -> Int {
  proved require is_stored(@group, pixel.spot()), direction.abs() == 1
  claim never panics
  claim 0 <= result <= @group.lattice.height
  claim every k in 0..result - 3 {
    is_steady_column(@group, pixel.x, pixel.y + signed(direction, k), direction)
  }

  before = @corners.partition_point(y => if direction > 0 { y <= pixel.y } else { y < pixel.y })
  corner = @corners.get(if direction > 0 { before } else { before - 1 }) else return 1
  prove if direction > 0 { corner > pixel.y } else { corner < pixel.y }
  prove @is_trapezoid(min(pixel.y, corner), max(pixel.y, corner))

  // The corner's own row is left out, since it may have other spans.
  slot = @slot_of(pixel)
  proof counts_are_equal(self, min(pixel.y, corner), max(pixel.y, corner))
  count = (corner - pixel.y).abs()
    .partition_point(offset => { @has_column(pixel.x, pixel.y + offset * direction, slot) })

  spec last = pixel.y + signed(direction, count - 1)
  prove count == 0 or @span(last, slot).has_column(pixel.x)
  prove @span(pixel.y, slot).has_column(pixel.x) and 0 <= slot < count_in(@row_starts, pixel.y)
  prove every k in 0..count - 3 {
    is_steady_column(@group, pixel.x, pixel.y + signed(direction, k), direction)
  } by {
    if direction > 0 {
      trapezoid_is_steady(self, pixel.x, pixel.y, last, pixel.y + k, slot)
    } else {
      trapezoid_is_steady(self, pixel.x, last, pixel.y, pixel.y - k - 3, slot)
    }
  }

  count
}

inline fn Patch.has_column(self, x: Int, y: Int, slot: Int) -> Bool {
  claim result == @span(y, slot).has_column(x)

  span = @row(y)[slot]
  span.x <= x < span.end()
}

// Returns the span that has the stored pixel with this index.
pub fn Patch.span_holding(self, index: Int) -> Span {
  proved require 0 <= index < @size
  claim result.is_right(@group) and result.first <= index < result.first + result.size

  @spans[@spans.partition_point(span => span.first <= index) - 1]
}
