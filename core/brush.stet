// Works out which pixels a round brush covers as it's dragged along a line, a row at a time.
//
// A pixel is covered if its center is within radius + 1/2 of the line. That's decided in whole
// numbers, so a line is the same from either end, and the same when it's mirrored or turned.

import ./moves { max_side }
import ./plane { Point }

// A brush is 2 * radius + 1 pixels across.
pub type Radius = Int where 0 <= it <= max_side

// The pixels of a row from `left` up to `right`. There are none unless left < right.
pub data Interval { left: Int, right: Int }

const nothing = Interval { left: 0, right: 0 }

pub fn Interval.is_empty(self) -> Bool { @left >= @right }

fn Interval.overlap(self, other: Interval) -> Interval {
  Interval { left: max(@left, other.left), right: min(@right, other.right) }
}

fn Interval.hull(self, other: Interval) -> Interval {
  if @is_empty() { return other }
  if other.is_empty() { return self }
  Interval { left: min(@left, other.left), right: max(@right, other.right) }
}

// The shape that the brush leaves: a disk at each end, and a band between them. It covers the rows
// from `top` up to `bottom`.
pub type Sweep {
  from: Point,
  to: Point,
  radius: Radius,

  // The largest cross product with the line that a pixel in the band has.
  reach: Int,
  pub readonly top: Int,
  pub readonly bottom: Int,
}

pub fn Sweep.new(from: Point, to: Point, radius: Radius) -> Sweep {
  squared_length = (to.x - from.x) * (to.x - from.x) + (to.y - from.y) * (to.y - from.y)
  Sweep {
    from,
    to,
    radius,
    reach: scaled_root(2 * radius + 1, squared_length) / 2,
    top: min(from.y, to.y) - radius,
    bottom: max(from.y, to.y) + radius + 1,
  }
}

// Returns scale * sqrt(n), rounded down. Its square may be too large for an Int.
fn scaled_root(scale: Int, n: Int) -> Int {
  require 1 <= scale <= 1 << 17, 0 <= n <= 1 << 52

  square = i128(scale * scale) * i128(n)
  least = scale * n.isqrt()
  least + scale.partition_point(more => i128(least + more + 1) * i128(least + more + 1) <= square)
}

// The shape is convex, so the pixels that it covers in a row are all side by side.
pub fn Sweep.row(self, y: Int) -> Interval {
  start = disk_row(@from, @radius, y)
  if @from == @to { start } else { start.hull(disk_row(@to, @radius, y)).hull(@band_row(y)) }
}

fn disk_row(center: Point, radius: Radius, y: Int) -> Interval {
  down = y - center.y
  if down.abs() > radius { return nothing }

  // A whole number is at most (r + 1/2)^2 just when it's at most r * (r + 1).
  across = (radius * (radius + 1) - down * down).isqrt()
  Interval { left: center.x - across, right: center.x + across + 1 }
}

// A pixel is in the band if it's between the two ends, by its dot product with the line, and near
// enough to the line, by its cross product.
fn Sweep.band_row(self, y: Int) -> Interval {
  dx = @to.x - @from.x
  dy = @to.y - @from.y
  down = y - @from.y
  between = solutions(dx, -dy * down, dx * dx + dy * (dy - down))
  near = solutions(dy, dx * down - @reach, dx * down + @reach)
  both = between.overlap(near)
  if both.is_empty() { return nothing }
  Interval { left: @from.x + both.left, right: @from.x + both.right }
}

// Returns each x for which low <= factor * x <= high.
fn solutions(factor: Int, low: Int, high: Int) -> Interval {
  if factor > 0 {
    Interval { left: low.ceil_div(factor), right: high.floor_div(factor) + 1 }
  } else if factor < 0 {
    Interval { left: (-high).ceil_div(-factor), right: (-low).floor_div(-factor) + 1 }
  } else if low <= 0 <= high {
    Interval { left: Int.min_value(), right: Int.max_value() }
  } else {
    nothing
  }
}
