// What reducing a pixel by a lattice means, for numbers of any size.

part of group

spec fn floor_quotient(n: Int, d: Int) -> Int {
  require d > 0
  claim 0 <= n - result * d < d

  if n % d < 0 { n / d - 1 } else { n / d }
}

// Returns the slide that goes this many cells along a course, and this many courses down.
pub spec fn Lattice.slide(self, cells: Int, courses: Int) -> Spot {
  spot(cells * @width + courses * @shift, courses * @height)
}

pub spec fn Lattice.holds(self, pixel: Spot) -> Bool {
  0 <= pixel.x < @width and 0 <= pixel.y < @height
}

spec fn Lattice.courses_to(self, pixel: Spot) -> Int { floor_quotient(pixel.y, @height) }

spec fn Lattice.cells_to(self, pixel: Spot) -> Int {
  floor_quotient(pixel.x - @courses_to(pixel) * @shift, @width)
}

// Returns the pixel of the cell that slides onto this one.
pub spec fn Lattice.reduced(self, pixel: Spot) -> Spot {
  opaque

  claim @holds(result)

  pixel.minus(@slide(@cells_to(pixel), @courses_to(pixel)))
}

pub spec fn Lattice.has(self, slide: Spot) -> Bool { @reduced(slide) == spot(0, 0) }

proof fn reduced_by(lattice: Lattice, pixel: Spot, cells: Int, courses: Int) {
  require lattice.holds(pixel.minus(lattice.slide(cells, courses)))
  claim lattice.reduced(pixel) == pixel.minus(lattice.slide(cells, courses))

  prove lattice.courses_to(pixel) == courses
}

pub proof fn cell_is_reduced(lattice: Lattice, pixel: Spot) {
  require lattice.holds(pixel)
  claim lattice.reduced(pixel) == pixel
}

pub proof fn slide_is_ignored(lattice: Lattice, pixel: Spot, cells: Int, courses: Int) {
  claim lattice.reduced(pixel.plus(lattice.slide(cells, courses))) == lattice.reduced(pixel)

  (across, down) = (lattice.cells_to(pixel), lattice.courses_to(pixel))
  reduced_by(lattice, pixel.plus(lattice.slide(cells, courses)), cells + across, courses + down)
}

// It makes no difference whether a pixel is reduced before a step is taken from it.
pub proof fn reduced_first(lattice: Lattice, pixel: Spot, step: Spot) {
  claim lattice.reduced(lattice.reduced(pixel).plus(step)) == lattice.reduced(pixel.plus(step))

  (cells, courses) = (lattice.cells_to(pixel), lattice.courses_to(pixel))
  slide_is_ignored(lattice, lattice.reduced(pixel).plus(step), cells, courses)
}

proof fn slides_are_ignored(lattice: Lattice, pixel: Spot, slide: Spot, times: Int) {
  require lattice.has(slide)
  claim lattice.reduced(pixel.plus(slide.times(times))) == lattice.reduced(pixel)

  (cells, courses) = (lattice.cells_to(slide), lattice.courses_to(slide))
  prove slide.times(times) == lattice.slide(cells * times, courses * times)
  slide_is_ignored(lattice, pixel, cells * times, courses * times)
}

// These two slides give all of a lattice's others.
spec fn Lattice.across(self) -> Spot { spot(@width, 0) }
spec fn Lattice.down(self) -> Spot { spot(@shift, @height) }

spec fn Lattice.includes(self, other: Lattice) -> Bool {
  @has(other.across()) and @has(other.down())
}

proof fn includes_itself(lattice: Lattice) { claim lattice.includes(lattice) }

proof fn finer_reduces_too(fine: Lattice, coarse: Lattice, pixel: Spot) {
  require fine.includes(coarse)
  claim fine.reduced(coarse.reduced(pixel)) == fine.reduced(pixel)

  (cells, courses) = (coarse.cells_to(pixel), coarse.courses_to(pixel))
  between = pixel.plus(coarse.across().times(-cells))
  prove coarse.reduced(pixel) == between.plus(coarse.down().times(-courses))
  slides_are_ignored(fine, pixel, coarse.across(), -cells)
}

proof fn finer_has_slide(fine: Lattice, coarse: Lattice, slide: Spot) {
  require fine.includes(coarse), coarse.has(slide)
  claim fine.has(slide)

  finer_reduces_too(fine, coarse, slide)
}

proof fn cell_is_no_larger(lattice: Lattice, width: Int, height: Int) {
  require width > 0, height > 0, lattice.has(spot(width, 0)), lattice.has(spot(0, height))
  claim lattice.width <= width and lattice.height <= height
}

// Whether each of the lattice's slides leaves the pattern as it is.
pub spec fn Lattice.suits(self, tiling: Tiling) -> Bool {
  tiling.has_slide(@across()) and tiling.has_slide(@down())
}

proof fn reduced_slide_suits(lattice: Lattice, tiling: Tiling, slide: Spot, pixel: Spot) {
  require lattice.suits(tiling), tiling.has_slide(slide)
  claim tiling.has_slide(slide.plus(lattice.reduced(pixel).minus(pixel)))

  (cells, courses) = (lattice.cells_to(pixel), lattice.courses_to(pixel))
  between = slide.plus(lattice.across().times(-cells))
  prove slide.plus(lattice.reduced(pixel).minus(pixel))
    == between.plus(lattice.down().times(-courses))
  tilings.slides_combine(tiling, slide, lattice.across(), -cells)
}

pub proof fn reduced_is_related(lattice: Lattice, tiling: Tiling, pixel: Spot) {
  require lattice.suits(tiling)
  claim tiling.relates(pixel, lattice.reduced(pixel))
  claim tiling.relates(lattice.reduced(pixel), pixel)

  tilings.slides_combine(tiling, lattice.across(), lattice.across(), -1)
  reduced_slide_suits(lattice, tiling, spot(0, 0), pixel)
  tilings.slide_relates(tiling, pixel, lattice.reduced(pixel))
}

// Whether any lattice that has the first's width and these two slides has the rest of the first,
// and the slide that's being added to it.
spec fn still_give(tall: Spot, short: Spot, first: Lattice, added: Spot) -> Bool {
  every other: Lattice {
    if other.has(first.across()) and other.has(tall) and other.has(short) {
      other.has(first.down()) and other.has(added)
    }
  }
}

proof fn euclid_starts(first: Lattice, added: Spot, tiling: Tiling) {
  require first.suits(tiling), tiling.has_slide(added)
  claim still_give(first.down(), first.reduced(added), first, added)
  claim tiling.has_slide(first.reduced(added))

  reduced_slide_suits(first, tiling, added, added)
  prove every other: Lattice {
    if other.includes(first) and other.has(first.reduced(added)) { other.has(added) }
  } by {
    finer_reduces_too(other, first, added)
  }
}

proof fn euclid_steps(
  tall: Spot,
  short: Spot,
  next: Spot,
  first: Lattice,
  added: Spot,
  tiling: Tiling,
) {
  require short.y > 0

  spec rest = tall.plus(short.times(-(tall.y / short.y)))
  spec cells = floor_quotient(rest.x, first.width)

  require next == rest.plus(first.across().times(-cells))
  require still_give(tall, short, first, added)
  require first.suits(tiling), tiling.has_slide(tall), tiling.has_slide(short)

  claim still_give(short, next, first, added) and tiling.has_slide(next)

  tilings.slides_combine(tiling, tall, short, -(tall.y / short.y))
  prove every other: Lattice {
    if other.has(first.across()) and other.has(short) and other.has(next) { other.has(tall) }
  } by {
    slides_are_ignored(other, rest, first.across(), -cells)
  }
}

proof fn euclid_ends(
  tall: Spot,
  short: Spot,
  last: Lattice,
  first: Lattice,
  added: Spot,
  tiling: Tiling,
) {
  require short.y == 0, 0 <= short.x < first.width, last.width == first.width.gcd(short.x)

  spec cells = floor_quotient(tall.x, last.width)

  require last.down() == tall.plus(last.across().times(-cells))
  require still_give(tall, short, first, added)
  require first.suits(tiling), tiling.has_slide(tall), tiling.has_slide(short)

  claim last.includes(first) and last.has(added) and last.suits(tiling)

  reduced_by(last, first.across(), first.width / last.width, 0)
  reduced_by(last, short, short.x / last.width, 0)
  reduced_by(last, tall, cells, 1)

  (a, b) = divisors.bezout(first.width, short.x)
  divisors.is_combination(first.width, short.x)
  most = first.across().plus(first.across().times(a - 1))
  prove last.across() == most.plus(short.times(b))
  tilings.slides_combine(tiling, first.across(), first.across(), a - 1)
  tilings.slides_combine(tiling, tall, last.across(), -cells)
}
