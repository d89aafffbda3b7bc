// Nothing that follows from the moves is missing from the group.

part of group

// Whether one of the motions, and then a slide, takes a pixel to another.
pub spec fn reaches(lattice: Lattice, motions: [Motion], from: Spot, to: Spot) -> Bool {
  any motion in motions { lattice.reduced(motion.image(from)) == lattice.reduced(to) }
}

// Returns which way a step points after a move.
spec fn turned_by(move: Move, step: Spot) -> Spot {
  match move {
    :mirror(:vertical) | :glide(:vertical, _, _) => spot(-step.x, step.y)
    :mirror(:horizontal) | :glide(:horizontal, _, _) => spot(step.x, -step.y)
    :mirror(:diagonal) | :glide(:diagonal, _, _) => spot(step.y, step.x)
    :mirror(:antidiagonal) | :glide(:antidiagonal, _, _) => spot(-step.y, -step.x)
    :half_turn => spot(-step.x, -step.y)
    :quarter_turn => spot(-step.y, step.x)
    :slide(_, _) => step
  }
}

spec fn Motion.faces_after(self, motion: Motion, move: Move) -> Bool {
  @right.spot() == motion.turned(turned_by(move, spot(1, 0)))
    and @down.spot() == motion.turned(turned_by(move, spot(0, 1)))
}

// Whether the move and then a motion make the twin, apart from a slide.
spec fn is_twin(
  twin: Motion,
  motion: Motion,
  move: Move,
  lattice: Lattice,
  tiling: Tiling,
) -> Bool {
  twin.faces_after(motion, move)
    and lattice.has(motion.image(tiling.moved(move, spot(0, 0))).minus(twin.origin.spot()))
}

spec fn has_twin(
  motions: [Motion],
  motion: Motion,
  move: Move,
  lattice: Lattice,
  tiling: Tiling,
) -> Bool {
  opaque

  any twin in motions { is_twin(twin, motion, move, lattice, tiling) }
}

// Numbers the eight ways in which a rigid motion can face.
spec fn Motion.facing(self) -> Int {
  4 * Int(@right.y != 0) + 2 * Int(@right.x + @right.y < 0) + Int(@down.x + @down.y < 0)
}

// Whether the motions are rigid, begin with the identity, and each face a different way.
spec fn are_distinct(motions: [Motion]) -> Bool {
  motions.size > 0
    and motions[0] == identity
    and (every motion in motions { motion.is_rigid() })
    and every j in 0..motions.size {
      every i in 0..j { not motions[i].faces_as(motions[j]) }
    }
}

proof fn at_most_eight(motions: [Motion]) {
  require are_distinct(motions)
  claim motions.size <= 8

  pigeonhole_in_range(motions, motion => motion.facing(), 0, 8)
}

// Whether each move has been tried before the first `done` motions, and the first `tried` moves
// before the next one.
spec fn is_closed_up_to(
  done: Int,
  tried: Int,
  motions: [Motion],
  lattice: Lattice,
  tiling: Tiling,
) -> Bool {
  lattice.has(spot(tiling.width, 0))
    and lattice.has(spot(0, tiling.height))
    and every i in 0..motions.size {
      every k in 0..tiling.moves.size {
        if i < done or (i == done and k < tried) {
          has_twin(motions, motions[i], tiling.moves[k], lattice, tiling)
        }
      }
    }
}

proof fn closure_grows(
  done: Int,
  tried: Int,
  motions: [Motion],
  lattice: Lattice,
  fewer: [Motion],
  coarser: Lattice,
  next: Motion,
  first: Motion,
  tiling: Tiling,
) {
  require 0 <= done < fewer.size, 0 <= tried < tiling.moves.size
  require is_closed_up_to(done, tried, fewer, coarser, tiling)
  require fewer.is_prefix_of(motions), lattice.includes(coarser)
  require first.is_move(tiling, tiling.moves[tried]), next.is_product(fewer[done], first)
  require any twin in motions {
    twin.faces_as(next) and lattice.has(next.origin.spot().minus(twin.origin.spot()))
  }

  claim is_closed_up_to(done, tried + 1, motions, lattice, tiling)

  finer_has_slide(lattice, coarser, spot(tiling.width, 0))
  prove every motion: Motion, move: Move {
    if has_twin(fewer, motion, move, coarser, tiling) {
      has_twin(motions, motion, move, lattice, tiling)
    }
  }

  move = tiling.moves[tried]
  product_is_after(next, fewer[done], first, move, tiling)
  prove has_twin(motions, fewer[done], move, lattice, tiling)
}

proof fn move_turns(motion: Motion, move: Move, tiling: Tiling) {
  require motion.is_move(tiling, move)
  claim motion.right.spot() == turned_by(move, spot(1, 0))
  claim motion.down.spot() == turned_by(move, spot(0, 1))

  prove motion.image(spot(0, 0)) == tiling.moved(move, spot(0, 0))
  prove motion.image(spot(1, 0)) == tiling.moved(move, spot(1, 0))
  prove motion.image(spot(0, 1)) == tiling.moved(move, spot(0, 1))
}

spec fn is_closed(motions: [Motion], lattice: Lattice, tiling: Tiling) -> Bool {
  are_distinct(motions)
    and is_closed_up_to(motions.size, 0, motions, lattice, tiling)
    and every motion in motions { motion.right.y == 0 or tiling.width == tiling.height }
}

// Returns the position of a motion's twin after move k.
spec fn twin_of(at: Int, k: Int, motions: [Motion], lattice: Lattice, tiling: Tiling) -> Int {
  require 0 <= at < motions.size, 0 <= k < tiling.moves.size

  motions.find_where(twin => is_twin(twin, motions[at], tiling.moves[k], lattice, tiling)) else 0
}

proof fn twin_agrees(
  at: Int,
  k: Int,
  pixel: Spot,
  motions: [Motion],
  lattice: Lattice,
  tiling: Tiling,
) {
  require 0 <= at < motions.size, 0 <= k < tiling.moves.size, is_closed(motions, lattice, tiling)

  spec twin = twin_of(at, k, motions, lattice, tiling)
  spec moved = motions[at].image(tiling.moved(tiling.moves[k], pixel))
  claim 0 <= twin < motions.size and motions[twin].faces_after(motions[at], tiling.moves[k])
  claim lattice.reduced(moved) == lattice.reduced(motions[twin].image(pixel))

  move = tiling.moves[k]
  slide = motions[at].image(tiling.moved(move, spot(0, 0))).minus(motions[twin].origin.spot())
  twin_is_slid(motions[twin], motions[at], move, pixel, tiling)
  slides_are_ignored(lattice, motions[twin].image(pixel), slide, 1)
}

proof fn twin_is_slid(twin: Motion, motion: Motion, move: Move, pixel: Spot, tiling: Tiling) {
  require twin.faces_after(motion, move), motion.is_rigid()

  spec start = tiling.moved(move, spot(0, 0))
  claim motion.image(tiling.moved(move, pixel))
    == twin.image(pixel).plus(motion.image(start).minus(twin.origin.spot()))

  prove tiling.moved(move, pixel) == start.plus(turned_by(move, pixel))
  prove twin.turned(pixel) == motion.turned(turned_by(move, pixel))
}

// A move that's made four times faces the way that it started.
proof fn four_moves_face_back(a: Motion, b: Motion, c: Motion, d: Motion, e: Motion, move: Move) {
  require a.is_rigid(), b.faces_after(a, move), c.faces_after(b, move)
  require d.faces_after(c, move), e.faces_after(d, move)
  claim e.faces_as(a)
}

proof fn move_keeps_reach(
  k: Int,
  from: Spot,
  to: Spot,
  motions: [Motion],
  lattice: Lattice,
  tiling: Tiling,
) {
  require 0 <= k < tiling.moves.size, is_closed(motions, lattice, tiling)

  spec moved = tiling.moved(tiling.moves[k], from)
  claim reaches(lattice, motions, moved, to) == reaches(lattice, motions, from, to)

  prove every a in 0..motions.size {
    if lattice.reduced(motions[a].image(moved)) == lattice.reduced(to) {
      reaches(lattice, motions, from, to)
    }
  } by {
    twin_agrees(a, k, from, motions, lattice, tiling)
  }

  // Each motion is the twin of another: the one that's three more of these moves away.
  prove every a in 0..motions.size {
    if lattice.reduced(motions[a].image(from)) == lattice.reduced(to) {
      reaches(lattice, motions, moved, to)
    }
  } by {
    b = twin_of(a, k, motions, lattice, tiling)
    twin_agrees(a, k, from, motions, lattice, tiling)
    c = twin_of(b, k, motions, lattice, tiling)
    twin_agrees(b, k, from, motions, lattice, tiling)
    d = twin_of(c, k, motions, lattice, tiling)
    twin_agrees(c, k, from, motions, lattice, tiling)
    e = twin_of(d, k, motions, lattice, tiling)
    twin_agrees(d, k, from, motions, lattice, tiling)
    four_moves_face_back(
      motions[a],
      motions[b],
      motions[c],
      motions[d],
      motions[e],
      tiling.moves[k],
    )
  }
}

proof fn repeat_is_ignored(motion: Motion, pixel: Spot, lattice: Lattice, tiling: Tiling) {
  require motion.is_rigid(), motion.right.y == 0 or tiling.width == tiling.height
  require lattice.has(spot(tiling.width, 0)), lattice.has(spot(0, tiling.height))

  spec image = lattice.reduced(motion.image(pixel))
  claim lattice.reduced(motion.image(spot(pixel.x + tiling.width, pixel.y))) == image
  claim lattice.reduced(motion.image(spot(pixel.x, pixel.y + tiling.height))) == image

  slides_are_ignored(lattice, motion.image(pixel), spot(tiling.width, 0), 1)
  slides_are_ignored(lattice, motion.image(pixel), spot(tiling.width, 0), -1)
  slides_are_ignored(lattice, motion.image(pixel), spot(0, tiling.height), 1)
  slides_are_ignored(lattice, motion.image(pixel), spot(0, tiling.height), -1)
}

proof fn step_keeps_reach(
  a: Spot,
  b: Spot,
  to: Spot,
  motions: [Motion],
  lattice: Lattice,
  tiling: Tiling,
) {
  require tiling.is_step(a, b), is_closed(motions, lattice, tiling)
  claim reaches(lattice, motions, a, to) == reaches(lattice, motions, b, to)

  if tiling.moves.find_where(move => b == tiling.moved(move, a)) is some(k) {
    move_keeps_reach(k, a, to, motions, lattice, tiling)
  } else {
    prove every motion in motions {
      lattice.reduced(motion.image(a)) == lattice.reduced(motion.image(b))
    } by {
      repeat_is_ignored(motion, a, lattice, tiling)
    }
  }
}

proof fn chain_is_reached(
  chain: Chain,
  from: Spot,
  to: Spot,
  motions: [Motion],
  lattice: Lattice,
  tiling: Tiling,
) {
  require tiling.is_chain(chain, from, to), is_closed(motions, lattice, tiling)
  claim reaches(lattice, motions, from, to)
  decreases chain.pixels.size

  if chain.pixels.size > 1 {
    next = chain.pixels[1]
    chain_is_reached(Chain { pixels: chain.pixels[1..] }, next, to, motions, lattice, tiling)
    if tiling.is_step(from, next) {
      step_keeps_reach(from, next, to, motions, lattice, tiling)
    } else {
      step_keeps_reach(next, from, to, motions, lattice, tiling)
    }
  }
}

// Whether these reach each pixel that's related to another.
spec fn is_complete(motions: [Motion], lattice: Lattice, tiling: Tiling) -> Bool {
  every from: Spot, to: Spot {
    if tiling.relates(from, to) { reaches(lattice, motions, from, to) }
  }
}

proof fn closed_is_complete(motions: [Motion], lattice: Lattice, tiling: Tiling) {
  require is_closed(motions, lattice, tiling)
  claim is_complete(motions, lattice, tiling)

  prove every chain: Chain, from: Spot, to: Spot {
    if tiling.is_chain(chain, from, to) { reaches(lattice, motions, from, to) }
  } by {
    chain_is_reached(chain, from, to, motions, lattice, tiling)
  }
}

proof fn reduced_is_complete(
  reduced: [Motion],
  motions: [Motion],
  lattice: Lattice,
  tiling: Tiling,
) {
  require is_complete(motions, lattice, tiling), reduced.size == motions.size
  require every i in 0..motions.size { reduced[i].is_reduced_from(motions[i], lattice) }
  claim is_complete(reduced, lattice, tiling)

  prove every from: Spot {
    every i in 0..motions.size {
      lattice.reduced(reduced[i].image(from)) == lattice.reduced(motions[i].image(from))
    }
  } by {
    reduced_first(lattice, motions[i].origin.spot(), motions[i].turned(from))
  }
}
