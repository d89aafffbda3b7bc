// Works out everything that follows from a set of moves, in a repeat of a given size.
//
// However many moves there are, what follows is a lattice of slides, and at most eight other
// motions: one for each way in which a square can be turned or flipped. So no step here, or in the
// code that uses it, takes longer for a symmetry with more copies.

import ./moves { Axis, Fraction, Move, Side }
import ./sizes { RepeatSize }

// A position or a displacement in pixels. y grows downward.
pub data Vector { x: Int, y: Int }

fn Vector.plus(self, other: Vector) -> Vector { Vector { x: @x + other.x, y: @y + other.y } }
fn Vector.minus(self, other: Vector) -> Vector { Vector { x: @x - other.x, y: @y - other.y } }
fn Vector.times(self, n: Int) -> Vector { Vector { x: @x * n, y: @y * n } }

// Takes pixel (0, 0) to `origin`, a step right to `right`, and a step down to `down`.
pub data Motion { right: Vector, down: Vector, origin: Vector }

pub const identity = Motion {
  right: Vector { x: 1, y: 0 },
  down: Vector { x: 0, y: 1 },
  origin: Vector { x: 0, y: 0 },
}

pub fn Motion.apply(self, pixel: Vector) -> Vector { @origin.plus(@turn(pixel)) }

pub fn Motion.keeps_rows(self) -> Bool { @right.y == 0 }

fn Motion.turn(self, step: Vector) -> Vector { @right.times(step.x).plus(@down.times(step.y)) }

fn Motion.after(self, first: Motion) -> Motion {
  Motion { right: @turn(first.right), down: @turn(first.down), origin: @apply(first.origin) }
}

// The slides that leave the pattern as it is. They lay a cell of this size like bricks, with each
// course `shift` pixels to the right of the one above.
pub data Lattice { width: Side, height: Side, shift: Int } where 0 <= shift < width

// Returns the pixel of the cell at the origin that slides onto this one.
pub inline fn Lattice.reduce(self, pixel: Vector) -> Vector {
  if 0 <= pixel.x < @width and 0 <= pixel.y < @height { return pixel }
  course = pixel.y.floor_div(@height)
  Vector { x: (pixel.x - course * @shift).floor_mod(@width), y: pixel.y - course * @height }
}

// Returns the lattice that also has this slide. It's Euclid's algorithm, on the slides' heights.
fn Lattice.including(self, slide: Vector) -> Lattice {
  var tall = Vector { x: @shift, y: @height }, short = @reduce(slide)
  while short.y != 0 {
    decreases short.y

    rest = tall.minus(short.times(tall.y / short.y))
    tall = short
    short = Vector { x: rest.x.floor_mod(@width), y: rest.y }
  }

  width = @width.gcd(short.x)
  Lattice { width, height: tall.y, shift: tall.x.floor_mod(width) }
}

// Every symmetry of the pattern is one of the motions, followed by one of the lattice's slides.
// The first motion is the identity, and those that keep rows come before the others. Each takes
// pixel (0, 0) to a pixel of the cell.
pub data Group { lattice: Lattice, motions: List<Motion> }

// The size has to be workable for these moves.
pub fn Group.new(moves: [Move], size: RepeatSize) -> Group {
  var lattice = Lattice { width: size.width, height: size.height, shift: 0 }
  var motions: List<Motion> = [identity]
  for done in 0..8 {
    if done == motions.size { break }
    for move in moves {
      // Two motions that face the same way differ by a slide. By Schreier's lemma, the slides
      // that are found in this way give all the others.
      next = motions[done].after(motion_of(move, size))
      if motions.first_where(seen => seen.right == next.right and seen.down == next.down)
          is some(twin) {
        lattice = lattice.including(next.origin.minus(twin.origin))
      } else {
        motions.push(next)
      }
    }
  }

  motions.sort_by(motion => not motion.keeps_rows())
  for edit motion in motions { motion.origin = lattice.reduce(motion.origin) }
  Group { lattice, motions }
}

fn motion_of(move: Move, size: RepeatSize) -> Motion {
  turned = match move {
    :mirror(axis) | :glide(axis, _, _) => mirror_in(axis, size)
    :half_turn => mirror_in(:vertical, size).after(mirror_in(:horizontal, size))
    :quarter_turn => mirror_in(:vertical, size).after(mirror_in(:diagonal, size))
    :slide(_, _) => identity
  }

  (across, down) = move.offset()
  slide = Vector { x: pixels_in(across, size.width), y: pixels_in(down, size.height) }
  Motion { ..turned, origin: turned.origin.plus(slide) }
}

fn mirror_in(axis: Axis, size: RepeatSize) -> Motion {
  last = Vector { x: size.width - 1, y: size.height - 1 }
  left = identity.right.times(-1)
  up = identity.down.times(-1)
  match axis {
    :vertical => Motion { ..identity, right: left, origin: Vector { x: last.x, y: 0 } }
    :horizontal => Motion { ..identity, down: up, origin: Vector { x: 0, y: last.y } }
    :diagonal => Motion { ..identity, right: identity.down, down: identity.right }
    :antidiagonal => Motion { right: up, down: left, origin: last }
  }
}

fn pixels_in(part: Fraction, side: Side) -> Int {
  require side * part.numerator % part.denominator == 0

  side * part.numerator / part.denominator
}
