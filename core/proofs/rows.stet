// The motions that keep rows shuffle the cell's rows in a way that's closed and undoes itself. A
// sheet relies on that when it copies a finished row to all its twins.

part of group

// Returns the row of the cell that slides onto row y.
pub spec fn Lattice.row_of(self, y: Int) -> Int {
  opaque

  claim 0 <= result < @height and if 0 <= y < @height { result == y }

  y - floor_quotient(y, @height) * @height
}

pub proof fn reduced_row(lattice: Lattice, pixel: Spot) {
  claim lattice.reduced(pixel).y == lattice.row_of(pixel.y)
}

pub proof fn row_is_remainder(lattice: Lattice, y: Int, courses: Int) {
  require 0 <= y - courses * lattice.height < lattice.height
  claim lattice.row_of(y) == y - courses * lattice.height
}

pub proof fn like_rows_move_alike(lattice: Lattice, a: Int, b: Int, sign: Int, down: Int) {
  require lattice.row_of(a) == lattice.row_of(b)
  claim lattice.row_of(down + signed(sign, a)) == lattice.row_of(down + signed(sign, b))

  apart = floor_quotient(a, lattice.height) - floor_quotient(b, lattice.height)
  courses = floor_quotient(down + signed(sign, b), lattice.height)
  row_is_remainder(lattice, down + signed(sign, a), courses + signed(sign, apart))
}

// Returns the row that a motion which keeps rows takes row y to.
pub spec fn Motion.row(self, y: Int) -> Int { @origin.y + signed(@down.y, y) }

// Whether it faces as the other two do together, and takes row 0 where they do.
spec fn Motion.moves_rows_as(self, second: Motion, first: Motion, lattice: Lattice) -> Bool {
  @right.y == 0
    and @right.x == signed(second.right.x, first.right.x)
    and @down.y == signed(second.down.y, first.down.y)
    and lattice.row_of(@origin.y) == lattice.row_of(second.row(first.origin.y))
}

pub spec fn are_rows_closed(motions: [Motion], lattice: Lattice) -> Bool {
  opaque

  every first in motions {
    every second in motions {
      if first.right.y == 0 and second.right.y == 0 {
        any both in motions { both.moves_rows_as(second, first, lattice) }
      }
    }
  }
    and every motion in motions {
      if motion.right.y == 0 { lattice.row_of(motion.row(motion.origin.y)) == 0 }
    }
}

// Whether each motion but the first is an earlier one after a move.
spec fn are_products(motions: [Motion], tiling: Tiling) -> Bool {
  every j in 1..motions.size {
    any i in 0..j {
      any k in 0..tiling.moves.size { motions[j].is_after(motions[i], tiling.moves[k], tiling) }
    }
  }
}

spec fn Motion.is_after(self, earlier: Motion, move: Move, tiling: Tiling) -> Bool {
  opaque

  @faces_after(earlier, move) and @origin.spot() == earlier.image(tiling.moved(move, spot(0, 0)))
}

proof fn product_is_after(
  next: Motion,
  earlier: Motion,
  first: Motion,
  move: Move,
  tiling: Tiling,
) {
  require first.is_move(tiling, move), next.is_product(earlier, first)
  claim next.is_after(earlier, move, tiling)

  move_turns(first, move, tiling)
  prove next.origin.spot() == next.image(spot(0, 0))
}

// Whether it's the other two together, apart from a slide.
spec fn Motion.stands_for(self, second: Motion, first: Motion, lattice: Lattice) -> Bool {
  @right.spot() == second.turned(first.right.spot())
    and @down.spot() == second.turned(first.down.spot())
    and every pixel: Spot {
      lattice.reduced(@image(pixel)) == lattice.reduced(second.image(first.image(pixel)))
    }
}

proof fn has_product(second: Int, first: Int, motions: [Motion], lattice: Lattice, tiling: Tiling) {
  require 0 <= second < motions.size, 0 <= first < motions.size
  require is_closed(motions, lattice, tiling), are_products(motions, tiling)
  claim any both in motions { both.stands_for(motions[second], motions[first], lattice) }
  decreases first

  if first > 0 {
    prove every i in 0..first {
      every k in 0..tiling.moves.size {
        if motions[first].is_after(motions[i], tiling.moves[k], tiling) {
          any both in motions { both.stands_for(motions[second], motions[first], lattice) }
        }
      }
    } by {
      has_product(second, i, motions, lattice, tiling)
      at = motions.find_where(both => both.stands_for(motions[second], motions[i], lattice)) else 0
      twin_stands_for(at, k, motions[second], motions[first], motions[i], motions, lattice, tiling)
    }
  }
}

proof fn twin_stands_for(
  at: Int,
  k: Int,
  second: Motion,
  first: Motion,
  earlier: Motion,
  motions: [Motion],
  lattice: Lattice,
  tiling: Tiling,
) {
  require 0 <= at < motions.size, 0 <= k < tiling.moves.size, is_closed(motions, lattice, tiling)
  require second.is_rigid(), earlier.is_rigid(), first.is_after(earlier, tiling.moves[k], tiling)
  require motions[at].stands_for(second, earlier, lattice)
  claim any both in motions { both.stands_for(second, first, lattice) }

  move = tiling.moves[k]
  twin = motions[twin_of(at, k, motions, lattice, tiling)]
  prove first.faces_after(earlier, move)
  turns_compose(motions[at], second, earlier, turned_by(move, spot(1, 0)))
  turns_compose(motions[at], second, earlier, turned_by(move, spot(0, 1)))
  prove every pixel: Spot {
    lattice.reduced(twin.image(pixel)) == lattice.reduced(second.image(first.image(pixel)))
  } by {
    twin_agrees(at, k, pixel, motions, lattice, tiling)
    twin_is_slid(first, earlier, move, pixel, tiling)
    prove first.image(pixel) == earlier.image(tiling.moved(move, pixel))
  }
}

proof fn turns_compose(both: Motion, second: Motion, first: Motion, step: Spot) {
  require second.is_rigid(), first.is_rigid()
  require both.right.spot() == second.turned(first.right.spot())
  require both.down.spot() == second.turned(first.down.spot())
  claim both.turned(step) == second.turned(first.turned(step))
}

proof fn product_moves_rows(both: Motion, second: Motion, first: Motion, lattice: Lattice) {
  require both.stands_for(second, first, lattice), second.is_rigid(), first.is_rigid()
  require second.right.y == 0, first.right.y == 0
  claim both.moves_rows_as(second, first, lattice) and both.down.x == 0

  prove lattice.reduced(both.image(spot(0, 0)))
    == lattice.reduced(second.image(first.image(spot(0, 0))))
}

proof fn rows_have_product(
  second: Int,
  first: Int,
  motions: [Motion],
  lattice: Lattice,
  tiling: Tiling,
) {
  require 0 <= second < motions.size, 0 <= first < motions.size
  require is_closed(motions, lattice, tiling), are_products(motions, tiling)
  require motions[second].right.y == 0, motions[first].right.y == 0
  claim any both in motions { both.moves_rows_as(motions[second], motions[first], lattice) }
  claim if second == first {
    lattice.row_of(motions[first].row(motions[first].origin.y)) == 0
  }

  has_product(second, first, motions, lattice, tiling)
  at = motions.find_where(both => both.stands_for(motions[second], motions[first], lattice)) else 0
  product_moves_rows(motions[at], motions[second], motions[first], lattice)
}

proof fn closed_has_closed_rows(motions: [Motion], lattice: Lattice, tiling: Tiling) {
  require is_closed(motions, lattice, tiling), are_products(motions, tiling)
  claim are_rows_closed(motions, lattice)

  prove every i, first in motions {
    every j, second in motions {
      if first.right.y == 0 and second.right.y == 0 {
        any both in motions { both.moves_rows_as(second, first, lattice) }
      }
    }
  } by {
    rows_have_product(j, i, motions, lattice, tiling)
  }

  prove every i, motion in motions {
    if motion.right.y == 0 { lattice.row_of(motion.row(motion.origin.y)) == 0 }
  } by {
    rows_have_product(i, i, motions, lattice, tiling)
  }
}

// Whether each motion of one list that keeps rows is in the other too.
pub spec fn has_row_motions_of(motions: [Motion], others: [Motion]) -> Bool {
  every motion in others { motion.right.y != 0 or motions.has(motion) }
}

pub proof fn same_rows_are_closed(motions: [Motion], others: [Motion], lattice: Lattice) {
  require are_rows_closed(others, lattice)
  require has_row_motions_of(motions, others), has_row_motions_of(others, motions)
  claim are_rows_closed(motions, lattice)
}

proof fn reduced_moves_rows(reduced: Motion, motion: Motion, y: Int, lattice: Lattice) {
  require reduced.is_reduced_from(motion, lattice)
  claim lattice.row_of(reduced.origin.y) == lattice.row_of(motion.origin.y)
  claim lattice.row_of(reduced.row(lattice.row_of(y))) == lattice.row_of(motion.row(y))

  like_rows_move_alike(lattice, lattice.row_of(y), y, motion.down.y, reduced.origin.y)
  like_rows_move_alike(lattice, reduced.origin.y, motion.origin.y, 1, signed(motion.down.y, y))
}

proof fn reduced_rows_are_closed(reduced: [Motion], motions: [Motion], lattice: Lattice) {
  require are_rows_closed(motions, lattice), reduced.size == motions.size
  require every i in 0..motions.size { reduced[i].is_reduced_from(motions[i], lattice) }
  claim are_rows_closed(reduced, lattice)

  prove every i, first in reduced {
    every j, second in reduced {
      if first.right.y == 0 and second.right.y == 0 {
        any both in reduced { both.moves_rows_as(second, first, lattice) }
      }
    }
  } by {
    prove any both in motions { both.moves_rows_as(motions[j], motions[i], lattice) }
    reduced_row(lattice, motions[i].origin.spot())
    reduced_moves_rows(second, motions[j], motions[i].origin.y, lattice)
  }

  prove every i, motion in reduced {
    if motion.right.y == 0 { lattice.row_of(motion.row(motion.origin.y)) == 0 }
  } by {
    reduced_moves_rows(motion, motions[i], motions[i].origin.y, lattice)
  }
}

// Returns the twin of a row that's counted from `top`, within the first period from there.
pub spec fn twin_row(motion: Motion, lattice: Lattice, top: Int, row: Int) -> Int {
  lattice.row_of(motion.row(top + row) - top)
}

// If a motion takes one row to the twin of another, some motion takes it to that other row too.
pub proof fn twins_of_twins(
  motions: [Motion],
  lattice: Lattice,
  first: Motion,
  second: Motion,
  top: Int,
  from: Int,
  to: Int,
) {
  require are_rows_closed(motions, lattice), motions.has(first), motions.has(second)
  require first.is_rigid(), second.is_rigid(), first.right.y == 0, second.right.y == 0
  require twin_row(first, lattice, top, from) == twin_row(second, lattice, top, to)
  claim any both in motions { twin_row(both, lattice, top, from) == lattice.row_of(to) }

  prove any both in motions { both.moves_rows_as(second, first, lattice) }

  both = motions.first_where(motion => motion.moves_rows_as(second, first, lattice)) else first
  (there, back) = (first.row(top + from) - top, second.row(top + to) - top)
  like_rows_move_alike(lattice, there, back, second.down.y, second.row(top) - top)
  like_rows_move_alike(lattice, second.row(second.origin.y), 0, 1, to)
  like_rows_move_alike(
    lattice,
    both.origin.y,
    second.row(first.origin.y),
    1,
    signed(both.down.y, top + from) - top,
  )
}
