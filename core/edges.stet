// The straight edge on the left of a round brush's track, as it takes one step down and across. The
// edge touches the disks at both ends of the step, and has as many rows as the step goes down.

import ./brush { Inset, Moved, Radius, far }

// It's measured from the start of the step. The leftmost pixel of row `top` is at `x`. Each row
// adds `slope` to that and `excess` to the remainder, which carries when it reaches the height.
type Edge { top: i32, height: i32, x: i32, remainder: i32, slope: i32, excess: i32 }

fn Edge.new(across: Int, down: Int, radius: Radius) -> Edge {
  require -(1 << 25) <= across <= 1 << 25, 0 < down <= 1 << 25

  // A pixel is on the track if its cross product with the step is at most `reach`.
  squared_length = across * across + down * down
  reach = half_root(i128(2 * radius + 1) * i128(2 * radius + 1) * i128(squared_length), 1)

  // The edge touches the first disk this many whole rows from its center.
  width = (2 * radius + 1) * across
  offset = half_root(i128(width) * i128(width), squared_length)
  top = if across >= 0 { offset + 1 } else { -offset }

  numerator = across * top - reach + down - 1
  (x, slope) = (numerator.floor_div(down), across.floor_div(down))
  Edge {
    top: i32(top),
    height: i32(down),
    x: i32(x),
    remainder: i32(numerator - x * down),
    slope: i32(slope),
    excess: i32(across - slope * down),
  }
}

// Returns sqrt(above / below) / 2, rounded down. Floats only make the first guess.
fn half_root(above: i128, below: Int) -> Int {
  require above >= 0, below > 0
  claim result >= 0
    and 4 * result * result * below <= above < 4 * (result + 1) * (result + 1) * below

  var root = ((F64(above) / F64(below)).sqrt() / 2.0).to_int_clamped(0)
  while i128(2 * root) * i128(2 * root) * i128(below) > above {
    invariant root >= 0
    decreases root

    root -= 1
  }

  while i128(2 * root + 2) * i128(2 * root + 2) * i128(below) <= above {
    decreases above - root

    root += 1
  }

  root
}

// Moves the left ends of rows out to this edge, for a step that starts at (x, y).
fn Edge.add_to(self, edit lefts: [i32], x: i32, y: Int) {
  top = y + @top
  var left = Int(x) + @x, remainder: Int = @remainder
  if top < 0 {
    total = remainder - top * @excess
    (left, remainder) = (left - top * @slope + total / @height, total % @height)
  }

  for row in max(top, 0)..min(top + @height, lefts.size) {
    lefts[row] = i32(min(Int(lefts[row]), left))
    remainder += @excess

    // This is -1 if the remainder carries, and otherwise 0. A branch couldn't be predicted.
    carry = (Int(@height) - 1 - remainder) >> 63
    left += @slope - carry
    remainder -= carry & @height
  }
}

// The steps of a freehand stroke are short, so the same few come up again and again.
const short = 8

// A short step's edge, worked out for each row from `top` on. Rows beyond its end are far.
data Known { radius: i32, top: i32, lefts: [Inset; short] }

pub type Edges { known: List<Known> }

pub fn Edges.new() -> Edges { Edges { known: [] } }

// Moves the left ends of rows out to the edge of a step that starts at (x, y).
pub inline fn Edges.add(
  edit self,
  edit lefts: [i32],
  x: Moved,
  y: Int,
  across: Int,
  down: Int,
  radius: Radius,
) {
  require down > 0

  if -short <= across < short and down <= short {
    at = (down - 1) * 2 * short + across + short
    if at >= @known.size or @known[at].radius != radius {
      @learn(at, Edge(across, down, radius), radius)
    }

    known = @known[at]
    top = y + known.top
    if 0 <= top and top + short <= lefts.size {
      edit rows = lefts[top..top + short]
      for k in 0..short { rows[k] = min(rows[k], known.lefts[k] + x) }
      return
    }
  }

  Edge(across, down, radius).add_to(edit lefts, x, y)
}

fn Edges.learn(edit self, at: Int, edge: Edge, radius: Radius) {
  var lefts = [i32(far); short]
  edge.add_to(edit lefts, 0, -edge.top)
  var known = Known { radius: -1, top: edge.top, lefts: [far; short] }
  @known.grow_to(at + 1, known)
  for k in 0..short { known.lefts[k] = lefts[k] }
  @known[at] = Known { ..known, radius: i32(radius) }
}
