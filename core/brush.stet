// Works out which pixels a round brush covers as it's dragged along a path.
//
// A pixel is covered if its center is within radius + 1/2 of the path. That's decided in whole
// numbers, so a line is the same from either end, and the same when it's mirrored or turned.
//
// The path is cut into chains that only go down or only go up. A chain covers one unbroken piece of
// each row, which ends either on the disk around one of its points, or on the straight edge beside
// one of its steps. So each row is found once for a chain, however many steps overlap there.

import ./edges { Edges }
import ./group { Motion, Vector }
import ./moves { max_side }
import ./pixels { lanes }
import ./plane { Point, max_coordinate }

// A brush is 2 * radius + 1 pixels across.
pub type Radius = Int where 0 <= it <= max_side

// The most rows that are worked on at once.
const strip_height = 1024

// This is further than any pixel is from any point of a path.
pub const far = 1 << 30

// A coordinate of a point that a motion may have moved by a few repeats.
pub type Moved = i32 where -2 * max_coordinate <= it <= 2 * max_coordinate
pub type Inset = i32 where -2 * max_side <= it <= far
data Joint { x: Moved, y: Moved }

// Rows from `top` on. Row i is covered from lefts[i] to -rights[i], and both ends are included. The
// right ends are negated so that they can be found as the left ends of the mirror image.
pub data Strip { top: Int, lefts: [i32], rights: [i32] }

// It keeps its lists between marks, so that a mark seldom allocates.
pub type Brush {
  radius: Radius = 0,

  // Where the disk's rows from `disk_top` up to `disk_bottom` begin, all measured from its center.
  // Before those are `lanes` items that are far, and after them are twice as many.
  disk: List<Inset> = [],
  disk_top: Int = 0,
  disk_bottom: Int = 0,
  edges: Edges = Edges(),
  chain: List<Joint> = [],
  lefts: List<i32> = [],
  rights: List<i32> = [],
}

pub fn Brush.new() -> Brush { Brush {} }

pub fn Brush.set_radius(edit self, radius: Radius) {
  if radius != @radius { (@radius, @disk_top, @disk_bottom) = (radius, 0, 0) }
}

// Works out the disk's rows from `top` up to `bottom`, and the rest too unless that's far more.
fn Brush.learn_disk(edit self, top: Int, bottom: Int) {
  if @disk_top <= top and bottom <= @disk_bottom { return }
  radius = @radius
  (@disk_top, @disk_bottom) = if 4 * (bottom - top) < radius {
    (top, bottom)
  } else {
    (-radius, radius + 1)
  }

  @disk.clear()
  @disk.grow_by(@disk_bottom - @disk_top + 3 * lanes, far)
  center = lanes - @disk_top
  for down in @disk_top..@disk_bottom {
    // A whole number is at most (r + 1/2)^2 just when it's at most r * (r + 1).
    @disk[center + down] = if 0 < down <= -@disk_top {
      @disk[center - down]
    } else {
      i32(-(radius * (radius + 1) - down * down).isqrt())
    }
  }
}

// Visits strips that together cover the path's image under a motion, as far as it's in the rows
// from `top` up to `bottom`. It stops early if `visit` returns false.
pub inline fn Brush.each_strip(
  edit self,
  path: [Point],
  motion: Motion,
  top: Int,
  bottom: Int,
  visit: fn(Strip) -> Bool,
) {
  if path.is_empty() { return }
  var done = 0
  loop {
    decreases path.size - done

    done += @start_chain(path[done..], motion)
    (first, last) = (Int(@chain[0].y), Int(@chain[@chain.size - 1].y))
    (highest, lowest) = (min(first, last), max(first, last))
    end = min(lowest + @radius + 1, bottom)
    for y in max(highest - @radius, top)..end by strip_height {
      size = min(end - y, strip_height)
      @learn_disk(max(y - lowest, -@radius), min(y + size - highest, @radius + 1))
      @trace_chain(y, size)
      if not visit(Strip { top: y, lefts: @lefts[..size], rights: @rights[..size] }) { return }
    }

    if done == path.size - 1 { return }
  }
}

// Makes a chain from the start of a path, and returns its number of steps. Each strip looks at all
// of those, so a chain is only taller than a strip if it has just one.
fn Brush.start_chain(edit self, path: [Point], motion: Motion) -> Int {
  require path.size > 0
  claim result == @chain.size - 1 and min(1, path.size - 1) <= result < path.size

  @chain.clear()
  first = moved(path[0], motion)
  @chain.push(first)
  var y: Int = first.y
  for at, point in path[1..min(path.size, strip_height)] {
    invariant @chain.size == at + 1 and (at > 0 or y == first.y)

    next = moved(point, motion)
    turns_back = (next.y - y) * (y - first.y) < 0
    if turns_back or (@chain.size > 1 and (next.y - first.y).abs() > strip_height) { break }
    @chain.push(next)
    y = next.y
  }

  @chain.size - 1
}

inline fn moved(point: Point, motion: Motion) -> Joint {
  Vector { x, y } = motion.apply(Vector { x: point.x, y: point.y })
  Joint { x: i32(x), y: i32(y) }
}

// Finds the ends of `size` rows of the chain, from `top` on.
simd fn Brush.trace_chain(edit self, top: Int, size: Size) {
  room = size.round_up(lanes) + lanes
  @lefts.grow_to(room, far)
  @rights.grow_to(room, far)
  edit lefts = @lefts[..room]
  edit rights = @rights[..room]
  lefts.fill(far)
  rights.fill(far)

  for joint in @chain {
    add_disk(@disk, joint.x, joint.y + @disk_top - top, edit lefts, edit rights)
  }

  for at in 1..@chain.size {
    (a, b) = (@chain[at - 1], @chain[at])
    if a.y == b.y { continue }
    (upper, lower) = if a.y < b.y { (a, b) } else { (b, a) }
    (across, down) = (Int(lower.x - upper.x), Int(lower.y - upper.y))
    @edges.add(edit lefts, upper.x, upper.y - top, across, down, @radius)
    @edges.add(edit rights, -upper.x, upper.y - top, -across, down, @radius)
  }
}

// The rows are taken `lanes` at a time, and aligned, since a load that straddled the last disk's
// stores would have to wait for them. Every disk takes as many, so that the loop's end is
// predicted.
inline fn add_disk(disk: [Inset], x: Moved, top: Int, edit lefts: [i32], edit rights: [i32]) {
  require lefts.size == rights.size

  first = top & -lanes
  end = min(first + disk.size - 2 * lanes - 1, lefts.size)
  for row in max(first, 0)..end by lanes {
    insets = disk[row - top + lanes..][..lanes]
    edit left = lefts[row..row + lanes]
    edit right = rights[row..row + lanes]
    for k in 0..lanes { left[k] = min(left[k], insets[k] + x) }
    for k in 0..lanes { right[k] = min(right[k], insets[k] - x) }
  }
}
