// Works out everything that follows from a set of moves, in a repeat of a given size.
//
// However many moves there are, what follows is a lattice of slides, and at most eight other
// motions: one for each way in which a square can be turned or flipped. So no step here, or in the
// code that uses it, takes longer for a symmetry with more copies.

import ./moves { Axis, Fraction, Move, Side, supports }
import ./proofs/divisors
import ./sizes { RepeatSize }
import ./tiling as tilings { Chain, Spot, Tiling, spot }

part proofs/closure, proofs/group, proofs/lattice, proofs/rows

// A position or a displacement in pixels. y grows downward.
pub data Vector { x: Int, y: Int }

pub spec fn Vector.spot(self) -> Spot { spot(@x, @y) }

pub spec fn Vector.is_within(self, limit: Int) -> Bool { @x.abs() <= limit and @y.abs() <= limit }

fn Vector.plus(self, other: Vector) -> Vector { Vector { x: @x + other.x, y: @y + other.y } }
fn Vector.minus(self, other: Vector) -> Vector { Vector { x: @x - other.x, y: @y - other.y } }
fn Vector.times(self, n: Int) -> Vector { Vector { x: @x * n, y: @y * n } }

// Takes pixel (0, 0) to `origin`, a step right to `right`, and a step down to `down`.
pub data Motion { right: Vector, down: Vector, origin: Vector }

pub const identity = Motion {
  right: Vector { x: 1, y: 0 },
  down: Vector { x: 0, y: 1 },
  origin: Vector { x: 0, y: 0 },
}

pub fn Motion.apply(self, pixel: Vector) -> Vector {
  claim if @is_rigid() { result.spot() == @image(pixel.spot()) }

  @origin.plus(@turn(pixel))
}

pub fn Motion.keeps_rows(self) -> Bool { @right.y == 0 }

fn Motion.turn(self, step: Vector) -> Vector { @right.times(step.x).plus(@down.times(step.y)) }

fn Motion.after(self, first: Motion) -> Motion {
  claim if @is_rigid() and first.is_rigid() { result.is_product(self, first) }

  Motion { right: @turn(first.right), down: @turn(first.down), origin: @apply(first.origin) }
}

// The slides that leave the pattern as it is. They lay a cell of this size like bricks, with each
// course `shift` pixels to the right of the one above.
pub data Lattice { width: Side, height: Side, shift: Int } where 0 <= shift < width

// Returns the pixel of the cell at the origin that slides onto this one.
pub inline fn Lattice.reduce(self, pixel: Vector) -> Vector {
  claim 0 <= result.x < @width and 0 <= result.y < @height
  claim result.spot() == @reduced(pixel.spot())

  if 0 <= pixel.x < @width and 0 <= pixel.y < @height {
    proof cell_is_reduced(self, pixel.spot())
    return pixel
  }

  course = pixel.y.floor_div(@height)
  proof reduced_by(self, pixel.spot(), (pixel.x - course * @shift).floor_div(@width), course)
  Vector { x: (pixel.x - course * @shift).floor_mod(@width), y: pixel.y - course * @height }
}

// Returns the lattice that also has this slide. It's Euclid's algorithm, on the slides' heights.
fn Lattice.including(self, slide: Vector, tiling: ProofOnly<Tiling>) -> Lattice {
  proved require @suits(tiling) and tiling.has_slide(slide.spot()), slide.is_within(1 << 40)
  claim never panics
  claim result.includes(self) and result.has(slide.spot()) and result.suits(tiling)

  var tall = Vector { x: @shift, y: @height }, short = @reduce(slide)
  proof euclid_starts(self, slide.spot(), tiling)
  while short.y != 0 {
    invariant 0 <= tall.x < @width and 0 <= short.x < @width and 0 <= short.y < tall.y <= @height
    invariant still_give(tall.spot(), short.spot(), self, slide.spot())
    invariant tiling.has_slide(tall.spot()) and tiling.has_slide(short.spot())
    decreases short.y

    rest = tall.minus(short.times(tall.y / short.y))
    next = Vector { x: rest.x.floor_mod(@width), y: rest.y }
    proof euclid_steps(tall.spot(), short.spot(), next.spot(), self, slide.spot(), tiling)
    (tall, short) = (short, next)
  }

  width = @width.gcd(short.x)
  finer = Lattice { width, height: tall.y, shift: tall.x.floor_mod(width) }
  proof euclid_ends(tall.spot(), short.spot(), finer, self, slide.spot(), tiling)
  finer
}

// Every symmetry of the pattern is one of the motions, followed by one of the lattice's slides.
// The first motion is the identity, and those that keep rows come before the others. Each takes
// pixel (0, 0) to a pixel of the cell.
pub type Group {
  pub readonly lattice: Lattice,
  pub readonly motions: List<Motion>,
  pub readonly tiling: ProofOnly<Tiling>,
}
  claim @lattice.suits(@tiling) and every motion in @motions { motion.suits(@tiling) }
  claim is_complete(@motions, @lattice, @tiling) and are_rows_closed(@motions, @lattice)
  claim every motion in @motions { @lattice.holds(motion.origin.spot()) }
  claim 1 <= @motions.size <= 8 and @motions[0] == identity
  claim @lattice.width <= @tiling.width and @lattice.height <= @tiling.height

pub fn Group.new(moves: [Move], size: RepeatSize) -> Group {
  spec tiling = Tiling { moves, width: size.width, height: size.height }
  proved require supports(moves, size.width, size.height)
  claim never panics
  claim result.tiling == tiling

  var lattice = Lattice { width: size.width, height: size.height, shift: 0 }
  var motions: List<Motion> = [identity]
  proof tilings.repeats_slide(tiling)
  proof identity_suits(tiling)
  proof includes_itself(lattice)
  for done in 0..8 {
    invariant lattice.suits(tiling) and every motion in motions { motion.suits(tiling) }
    invariant are_distinct(motions) and are_products(motions, tiling) and done <= motions.size
    invariant is_closed_up_to(done, 0, motions, lattice, tiling) and are_near(motions)

    if done == motions.size { break }
    for tried, move in moves {
      invariant lattice.suits(tiling) and every motion in motions { motion.suits(tiling) }
      invariant are_distinct(motions) and are_products(motions, tiling) and done < motions.size
      invariant is_closed_up_to(done, tried, motions, lattice, tiling) and are_near(motions)

      proof at_most_eight(motions)
      first = motion_of(move, size, proof_only(tiling))
      next = motions[done].after(first)
      proof product_suits(next, motions[done], first, tiling, move)
      proof product_is_after(next, motions[done], first, move, tiling)
      spec fewer = motions
      spec coarser = lattice
      include(edit lattice, edit motions, next, proof_only(tiling))
      proof closure_grows(done, tried, motions, lattice, fewer, coarser, next, first, tiling)
    }
  }

  proof at_most_eight(motions)
  proof cell_is_no_larger(lattice, size.width, size.height)
  proof closed_is_complete(motions, lattice, tiling)
  proof closed_has_closed_rows(motions, lattice, tiling)
  spec unsorted = motions
  put_rows_first(edit motions)
  spec found = motions
  proof same_rows_are_closed(found, unsorted, lattice)
  prove is_complete(found, lattice, tiling)
  reduce_origins(edit motions, lattice)
  proof reduced_is_complete(motions, found, lattice, tiling)
  proof reduced_rows_are_closed(motions, found, lattice)
  proof cell_is_reduced(lattice, spot(0, 0))
  prove every i in 0..motions.size { motions[i].suits(tiling) } by {
    reduced_motion_suits(motions[i], found[i], lattice, tiling)
  }

  Group { lattice, motions, tiling: proof_only(tiling) }
}

fn put_rows_first(edit motions: [Motion]) {
  proved require motions.size > 0 and motions[0] == identity
  claim motions[0] == identity
  claim every motion in motions { (old motions).has(motion) }
  claim every motion in old motions { motions.has(motion) }

  motions.sort_by(motion => not motion.keeps_rows())
}

// Two motions that face the same way differ by a slide. By Schreier's lemma, the slides that are
// found in this way give all the others.
fn include(
  edit lattice: Lattice,
  edit motions: List<Motion>,
  next: Motion,
  tiling: ProofOnly<Tiling>,
) {
  proved require lattice.suits(tiling), next.suits(tiling)
  proved require every motion in motions { motion.suits(tiling) }
  proved require are_distinct(motions),
    motions.size <= 8,
    are_near(motions),
    next.origin.is_within(8 << 31)
  claim never panics
  claim lattice.suits(tiling) and every motion in motions { motion.suits(tiling) }
  claim are_distinct(motions)
    and (old motions).is_prefix_of(motions)
    and lattice.includes(old lattice)
  claim motions == old motions or motions == old motions + [next]
  claim any twin in motions {
    twin.faces_as(next) and lattice.has(next.origin.spot().minus(twin.origin.spot()))
  }

  if motions.first_where(seen => seen.right == next.right and seen.down == next.down)
      is some(twin) {
    proof twins_differ_by_slide(next, twin, tiling)
    lattice = lattice.including(next.origin.minus(twin.origin), tiling)
  } else {
    motions.push(next)
    proof includes_itself(lattice)
  }
}

fn reduce_origins(edit motions: [Motion], lattice: Lattice) {
  proved require every motion in motions { motion.origin.is_within(8 << 31) }
  claim never panics
  claim every i in 0..motions.size { motions[i].is_reduced_from((old motions)[i], lattice) }

  for edit motion in motions { motion.origin = lattice.reduce(motion.origin) }
}

fn motion_of(move: Move, size: RepeatSize, tiling: ProofOnly<Tiling>) -> Motion {
  proved require tiling.width == size.width, tiling.height == size.height
  proved require move.fits(size.width, size.height)
  claim never panics
  claim result.is_move(tiling, move) and result.origin.is_within(1 << 31)

  turned = match move {
    :mirror(axis) | :glide(axis, _, _) => mirror_in(axis, size)
    :half_turn => mirror_in(:vertical, size).after(mirror_in(:horizontal, size))
    :quarter_turn => mirror_in(:vertical, size).after(mirror_in(:diagonal, size))
    :slide(_, _) => identity
  }

  (across, down) = move.offset()
  slide = Vector { x: pixels_in(across, size.width), y: pixels_in(down, size.height) }
  Motion { ..turned, origin: turned.origin.plus(slide) }
}

fn mirror_in(axis: Axis, size: RepeatSize) -> Motion {
  last = Vector { x: size.width - 1, y: size.height - 1 }
  left = identity.right.times(-1)
  up = identity.down.times(-1)
  match axis {
    :vertical => Motion { ..identity, right: left, origin: Vector { x: last.x, y: 0 } }
    :horizontal => Motion { ..identity, down: up, origin: Vector { x: 0, y: last.y } }
    :diagonal => Motion { ..identity, right: identity.down, down: identity.right }
    :antidiagonal => Motion { right: up, down: left, origin: last }
  }
}

fn pixels_in(part: Fraction, side: Side) -> Int {
  require side * part.numerator % part.denominator == 0
  claim result.abs() <= 1 << 30

  side * part.numerator / part.denominator
}
