// The motions and the lattice relate just the pixels that the moves do.

part of group

// Whether the motion takes the two axes to the two axes, one way or another.
pub spec fn Motion.is_rigid(self) -> Bool {
  (@right.x.abs() == 1 and @down.y.abs() == 1 and @right.y == 0 and @down.x == 0)
    or (@right.y.abs() == 1 and @down.x.abs() == 1 and @right.x == 0 and @down.y == 0)
}

// This is `sign * n` for a sign of -1, 0 or 1, in a form that keeps the proofs linear.
pub spec fn signed(sign: Int, n: Int) -> Int {
  if sign > 0 { n } else if sign < 0 { -n } else { 0 }
}

pub spec fn Motion.turned(self, step: Spot) -> Spot {
  spot(
    signed(@right.x, step.x) + signed(@down.x, step.y),
    signed(@right.y, step.x) + signed(@down.y, step.y),
  )
}

pub spec fn Motion.image(self, pixel: Spot) -> Spot { @origin.spot().plus(@turned(pixel)) }

spec fn Motion.faces_as(self, other: Motion) -> Bool {
  @right == other.right and @down == other.down
}

// Whether the motion leaves the pattern as it is. Only a square repeat has one that turns rows.
pub spec fn Motion.suits(self, pattern: Tiling) -> Bool {
  @is_rigid()
    and (@right.y == 0 or pattern.width == pattern.height)
    and every pixel: Spot { pattern.relates(pixel, @image(pixel)) }
}

spec fn Motion.is_move(self, pattern: Tiling, move: Move) -> Bool {
  @is_rigid()
    and (@right.y == 0 or pattern.width == pattern.height)
    and every pixel: Spot { @image(pixel) == pattern.moved(move, pixel) }
}

spec fn Motion.is_product(self, second: Motion, first: Motion) -> Bool {
  @is_rigid()
    and @right.spot() == second.turned(first.right.spot())
    and @down.spot() == second.turned(first.down.spot())
    and every pixel: Spot { @image(pixel) == second.image(first.image(pixel)) }
}

// Each motion is at most one move further from the origin than an earlier one.
spec fn are_near(motions: [Motion]) -> Bool {
  every at, motion in motions { motion.origin.is_within(at << 31) }
}

proof fn identity_suits(pattern: Tiling) {
  claim identity.suits(pattern)

  prove every pixel: Spot { pattern.relates(pixel, identity.image(pixel)) } by {
    tiling.relates_itself(pattern, pixel)
  }
}

proof fn product_suits(
  product: Motion,
  second: Motion,
  first: Motion,
  pattern: Tiling,
  move: Move,
) {
  require product.is_product(second, first), second.suits(pattern)
  require first.is_move(pattern, move), pattern.moves.has(move)
  claim product.suits(pattern)

  prove every pixel: Spot { pattern.relates(pixel, product.image(pixel)) } by {
    tiling.step_relates(pattern, pixel, first.image(pixel))
    tiling.relates_through(pattern, pixel, first.image(pixel), product.image(pixel))
  }
}

proof fn twins_differ_by_slide(a: Motion, b: Motion, pattern: Tiling) {
  require a.suits(pattern), b.suits(pattern), a.faces_as(b)
  claim pattern.has_slide(a.origin.spot().minus(b.origin.spot()))

  slide = a.origin.spot().minus(b.origin.spot())
  prove every pixel: Spot { pattern.relates(pixel, pixel.plus(slide)) } by {
    offset = pixel.minus(b.origin.spot())
    start = spot(
      signed(b.right.x, offset.x) + signed(b.right.y, offset.y),
      signed(b.down.x, offset.x) + signed(b.down.y, offset.y),
    )

    tiling.relates_back(pattern, start, pixel)
    tiling.relates_through(pattern, pixel, start, pixel.plus(slide))
  }
}

// Whether the motion is another, followed by the slide that takes its origin into the cell.
spec fn Motion.is_reduced_from(self, other: Motion, lattice: Lattice) -> Bool {
  @faces_as(other) and @origin.spot() == lattice.reduced(other.origin.spot())
}

proof fn reduced_motion_suits(reduced: Motion, motion: Motion, lattice: Lattice, pattern: Tiling) {
  require reduced.is_reduced_from(motion, lattice), motion.suits(pattern), lattice.suits(pattern)
  claim reduced.suits(pattern)

  tiling.slides_combine(pattern, lattice.across(), lattice.across(), -1)
  reduced_slide_suits(lattice, pattern, spot(0, 0), motion.origin.spot())
  prove every pixel: Spot { pattern.relates(pixel, reduced.image(pixel)) } by {
    tiling.relates_through(pattern, pixel, motion.image(pixel), reduced.image(pixel))
  }
}
