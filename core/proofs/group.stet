// The motions and the lattice relate just the pixels that the moves do.

part of group

// Whether the motion takes the two axes to the two axes, one way or another.
pub spec fn Motion.is_rigid(self) -> Bool {
  (@right.x.abs() == 1 and @down.y.abs() == 1 and @right.y == 0 and @down.x == 0)
    or (@right.y.abs() == 1 and @down.x.abs() == 1 and @right.x == 0 and @down.y == 0)
}

// This is `sign * n` for a sign of -1, 0 or 1, in a form that keeps the proofs linear.
pub spec fn signed(sign: Int, n: Int) -> Int {
  if sign > 0 { n } else if sign < 0 { -n } else { 0 }
}

pub spec fn Motion.turned(self, step: Spot) -> Spot {
  spot(
    signed(@right.x, step.x) + signed(@down.x, step.y),
    signed(@right.y, step.x) + signed(@down.y, step.y),
  )
}

pub spec fn Motion.image(self, pixel: Spot) -> Spot { @origin.spot().plus(@turned(pixel)) }

spec fn Motion.faces_as(self, other: Motion) -> Bool {
  @right == other.right and @down == other.down
}

// Whether the motion leaves the pattern as it is. Only a square repeat has one that turns rows.
pub spec fn Motion.suits(self, tiling: Tiling) -> Bool {
  @is_rigid()
    and (@right.y == 0 or tiling.width == tiling.height)
    and every pixel: Spot { tiling.relates(pixel, @image(pixel)) }
}

spec fn Motion.is_move(self, tiling: Tiling, move: Move) -> Bool {
  @is_rigid()
    and (@right.y == 0 or tiling.width == tiling.height)
    and every pixel: Spot { @image(pixel) == tiling.moved(move, pixel) }
}

spec fn Motion.is_product(self, second: Motion, first: Motion) -> Bool {
  @is_rigid()
    and @right.spot() == second.turned(first.right.spot())
    and @down.spot() == second.turned(first.down.spot())
    and every pixel: Spot { @image(pixel) == second.image(first.image(pixel)) }
}

// Each motion is at most one move further from the origin than an earlier one.
spec fn are_near(motions: [Motion]) -> Bool {
  every at, motion in motions { motion.origin.is_within(at << 31) }
}

proof fn identity_suits(tiling: Tiling) {
  claim identity.suits(tiling)

  prove every pixel: Spot { tiling.relates(pixel, identity.image(pixel)) } by {
    tilings.relates_itself(tiling, pixel)
  }
}

proof fn product_suits(product: Motion, second: Motion, first: Motion, tiling: Tiling, move: Move) {
  require product.is_product(second, first), second.suits(tiling)
  require first.is_move(tiling, move), tiling.moves.has(move)
  claim product.suits(tiling)

  prove every pixel: Spot { tiling.relates(pixel, product.image(pixel)) } by {
    tilings.step_relates(tiling, pixel, first.image(pixel))
    tilings.relates_through(tiling, pixel, first.image(pixel), product.image(pixel))
  }
}

proof fn twins_differ_by_slide(a: Motion, b: Motion, tiling: Tiling) {
  require a.suits(tiling), b.suits(tiling), a.faces_as(b)
  claim tiling.has_slide(a.origin.spot().minus(b.origin.spot()))

  slide = a.origin.spot().minus(b.origin.spot())
  prove every pixel: Spot { tiling.relates(pixel, pixel.plus(slide)) } by {
    offset = pixel.minus(b.origin.spot())
    start = spot(
      signed(b.right.x, offset.x) + signed(b.right.y, offset.y),
      signed(b.down.x, offset.x) + signed(b.down.y, offset.y),
    )

    tilings.relates_back(tiling, start, pixel)
    tilings.relates_through(tiling, pixel, start, pixel.plus(slide))
  }
}

// Whether the motion is another, followed by the slide that takes its origin into the cell.
spec fn Motion.is_reduced_from(self, other: Motion, lattice: Lattice) -> Bool {
  @faces_as(other) and @origin.spot() == lattice.reduced(other.origin.spot())
}

proof fn reduced_motion_suits(reduced: Motion, motion: Motion, lattice: Lattice, tiling: Tiling) {
  require reduced.is_reduced_from(motion, lattice), motion.suits(tiling), lattice.suits(tiling)
  claim reduced.suits(tiling)

  tilings.slides_combine(tiling, lattice.across(), lattice.across(), -1)
  reduced_slide_suits(lattice, tiling, spot(0, 0), motion.origin.spot())
  prove every pixel: Spot { tiling.relates(pixel, reduced.image(pixel)) } by {
    tilings.relates_through(tiling, pixel, motion.image(pixel), reduced.image(pixel))
  }
}
