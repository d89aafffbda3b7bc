// Chooses the pixels that are stored. Of each set that has to match, that's the first in reading
// order, and its index in the patch is its rank among those.

import ./group { Group, Lattice, Vector }

// Pixels of one row of the cell, from `x` on. The stored pixels that they match lie in a straight
// line, which starts at `source` and goes in `direction`.
pub data Stretch { x: Int, size: Int, source: Vector, direction: Vector }

// Splits a row of the cell into stretches, from left to right.
pub fn each_stretch(group: Group, y: Int, visit: fn(Stretch)) {
  var x = 0
  while x < group.lattice.width {
    stretch = stretch_at(group, Vector { x, y })
    visit(stretch)
    x += stretch.size
  }
}

// As we walk along a row, each of the pixel's images walks in a straight line until it leaves the
// cell. So we can work out how long the first in reading order stays first, without taking the
// steps. A tie goes to the earlier motion, so a pixel on a mirror line is its own source, and a
// stretch only goes along a column of the patch if it can't go along a row.
fn stretch_at(group: Group, pixel: Vector) -> Stretch {
  lattice = group.lattice
  var images = [pixel; 8], best = 0
  for i, motion in group.motions {
    images[i] = lattice.reduce(motion.apply(pixel))
    if rank(lattice, images[i]) < rank(lattice, images[best]) { best = i }
  }

  direction = group.motions[best].right
  var size: Int = lattice.width
  for i, motion in group.motions {
    size = min(size, steps_in_cell(lattice, images[i], motion.right))
    lead = rank(lattice, images[i]) - rank(lattice, images[best])
    gain = rank(lattice, direction) - rank(lattice, motion.right)
    if gain > 0 {
      size = min(size, if i < best { lead.ceil_div(gain) } else { lead / gain + 1 })
    }
  }

  Stretch { x: pixel.x, size, source: images[best], direction }
}

// Returns a pixel's place in reading order, or how much a step changes that.
fn rank(lattice: Lattice, pixel: Vector) -> Int { pixel.y * lattice.width + pixel.x }

fn steps_in_cell(lattice: Lattice, from: Vector, direction: Vector) -> Int {
  if direction.x != 0 {
    if direction.x > 0 { lattice.width - from.x } else { from.x + 1 }
  } else {
    if direction.y > 0 { lattice.height - from.y } else { from.y + 1 }
  }
}

// Stored pixels that lie side by side in a row. `first` is the leftmost one's index in the patch.
pub data Span { x: u16, y: u16, size: u16, first: u32 }

pub inline fn Span.end(self) -> Int { Int(@x) + @size }

// The shape of the stored patch. Row y has the spans from row_starts[y] up to row_starts[y + 1].
pub type Patch {
  spans: List<Span>,
  row_starts: List<u32>,
  pub readonly size: Size,

  // The rows at which the outline has a corner, in order, including the first and the last.
  // Between two of them, the patch is made of trapezoids.
  corners: List<Int>,
}

pub fn Patch.new(group: Group) -> Patch {
  var spans = List<Span>(), row_starts: List<u32> = [0], size: Size = 0
  for y in 0..group.lattice.height {
    each_stretch(group, y, stretch => {
      if stretch.source != (Vector { x: stretch.x, y }) { return }
      if edit spans.last() is some(last) and last.y == y and last.end() == stretch.x {
        last.size += u16(stretch.size)
      } else {
        spans.push(Span { x: u16(stretch.x), y: u16(y), size: u16(stretch.size), first: u32(size) })
      }

      size += stretch.size
    })

    row_starts.push(u32(spans.size))
  }

  var patch = Patch { spans, row_starts, size, corners: [] }
  last = group.lattice.height - 1
  for y in 0..=last {
    if y == 0 or y == last or not patch.is_straight_at(y) { patch.corners.push(y) }
  }

  patch
}

// Returns the spans of a row of the cell, from left to right.
inline fn Patch.row(self, y: Int) -> [Span] { @spans[@row_starts[y]..@row_starts[y + 1]] }

// Returns the spans of a pixel's row, leaving out those that are all to its left.
pub inline fn Patch.spans_from(self, pixel: Vector) -> [Span] {
  spans = @row(pixel.y)
  spans[spans.partition_point(span => span.end() <= pixel.x)..]
}

// Whether each edge carries straight on from the row above this one to the row below.
fn Patch.is_straight_at(self, y: Int) -> Bool {
  (above, here, below) = (@row(y - 1), @row(y), @row(y + 1))
  above.size == here.size and below.size == here.size and here.size.all_below(at => {
    Int(above[at].x) + below[at].x == 2 * Int(here[at].x)
      and Int(above[at].size) + below[at].size == 2 * Int(here[at].size)
  })
}

// Returns which of its row's spans has a pixel that's stored.
fn Patch.slot_of(self, pixel: Vector) -> Int {
  @row(pixel.y).partition_point(span => span.x <= pixel.x) - 1
}

// Returns the index of a pixel that's stored.
pub fn Patch.index_of(self, pixel: Vector) -> Int {
  span = @row(pixel.y)[@slot_of(pixel)]
  span.first + pixel.x - span.x
}

// Counts the pixels of a column that are in one trapezoid, starting at a stored pixel and going
// down (1) or up (-1). A trapezoid's rows change in length evenly, so those pixels make one run.
pub fn Patch.steady_rows(self, pixel: Vector, direction: Int) -> Int {
  before = @corners.partition_point(y => if direction > 0 { y <= pixel.y } else { y < pixel.y })
  corner = @corners.get(if direction > 0 { before } else { before - 1 }) else return 1

  // The corner's own row is left out, since it may have other spans.
  slot = @slot_of(pixel)
  (corner - pixel.y).abs().partition_point(offset => {
    span = @row(pixel.y + offset * direction)[slot]
    span.x <= pixel.x < span.end()
  })
}

// Returns the span that has the stored pixel with this index.
pub fn Patch.span_holding(self, index: Int) -> Span {
  @spans[@spans.partition_point(span => span.first <= index) - 1]
}
