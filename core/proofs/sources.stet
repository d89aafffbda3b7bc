// Which pixel of each related set is stored, and where. This is what the patch has to work out.

part of patch

// Whether one pixel comes before another in reading order.
pub spec fn precedes(a: Spot, b: Spot) -> Bool { a.y < b.y or (a.y == b.y and a.x < b.x) }

// Returns the first in reading order of a pixel's images under the first `count` motions.
spec fn first_image(group: Group, pixel: Spot, count: Int) -> Spot {
  require 1 <= count <= group.motions.size
  claim any i in 0..count { result == image_of(group, i, pixel) }
  claim every i in 0..count { not precedes(image_of(group, i, pixel), result) }
  decreases count

  last = image_of(group, count - 1, pixel)
  if count == 1 { return last }
  earlier = first_image(group, pixel, count - 1)
  if precedes(last, earlier) { last } else { earlier }
}

spec fn image_of(group: Group, at: Int, pixel: Spot) -> Spot {
  require 0 <= at < group.motions.size

  group.lattice.reduced(group.motions[at].image(pixel))
}

// Returns the stored pixel that this one has to match.
pub spec fn source_of(group: Group, pixel: Spot) -> Spot {
  opaque

  claim group.lattice.holds(result)

  first_image(group, pixel, group.motions.size)
}

pub spec fn is_stored(group: Group, pixel: Spot) -> Bool { source_of(group, pixel) == pixel }

proof fn first_is_source(group: Group, pixel: Spot, best: Int) {
  require 0 <= best < group.motions.size
  require every i in 0..group.motions.size {
    not precedes(image_of(group, i, pixel), image_of(group, best, pixel))
  }

  claim source_of(group, pixel) == image_of(group, best, pixel)
}

proof fn source_is_related(group: Group, pixel: Spot) {
  claim group.tiling.relates(pixel, source_of(group, pixel))

  prove every i in 0..group.motions.size {
    group.tiling.relates(pixel, image_of(group, i, pixel))
  } by {
    image = group.motions[i].image(pixel)
    groups.reduced_is_related(group.lattice, group.tiling, image)
    tilings.relates_through(group.tiling, pixel, image, image_of(group, i, pixel))
  }
}

proof fn source_is_first(group: Group, pixel: Spot, other: Spot) {
  require group.tiling.relates(pixel, other), group.lattice.holds(other)
  claim not precedes(other, source_of(group, pixel))

  prove groups.reaches(group.lattice, group.motions, pixel, other)

  prove any i in 0..group.motions.size { image_of(group, i, pixel) == other }
}

pub proof fn related_share_a_source(group: Group, a: Spot, b: Spot) {
  claim group.tiling.relates(a, b) == (source_of(group, a) == source_of(group, b))

  tiling = group.tiling
  source_is_related(group, a)
  if tiling.relates(a, b) {
    tilings.relates_back(tiling, a, b)
    tilings.relates_through(tiling, b, a, source_of(group, a))
    source_is_first(group, a, source_of(group, b))
  }
}

pub proof fn source_is_stored(group: Group, pixel: Spot) {
  claim is_stored(group, source_of(group, pixel))

  source_is_related(group, pixel)
  related_share_a_source(group, pixel, source_of(group, pixel))
}

// Returns the pixel that's this many steps from another, in one of the four directions.
pub spec fn along(from: Spot, direction: Vector, steps: Int) -> Spot {
  spot(from.x + signed(direction.x, steps), from.y + signed(direction.y, steps))
}

pub spec fn is_direction(step: Vector) -> Bool { step.x.abs() + step.y.abs() == 1 }

spec fn rank_of(lattice: Lattice, pixel: Spot) -> Int { pixel.y * lattice.width + pixel.x }

// Whether the best image stays in front of another, or ties with a later one, for `size` steps.
spec fn stays_ahead(group: Group, images: [Vector], best: Int, other: Int, size: Int) -> Bool {
  require 0 <= best < group.motions.size <= images.size, 0 <= other < group.motions.size

  every k in 0..size {
    ours = along(images[best].spot(), group.motions[best].right, k)
    theirs = along(images[other].spot(), group.motions[other].right, k)
    group.lattice.holds(theirs)
      and rank_of(group.lattice, ours) + Int(other < best) <= rank_of(group.lattice, theirs)
  }
}

proof fn image_walks_straight(group: Group, at: Int, pixel: Spot, steps: Int) {
  require 0 <= at < group.motions.size

  spec reached = along(image_of(group, at, pixel), group.motions[at].right, steps)

  require group.lattice.holds(reached)

  claim image_of(group, at, spot(pixel.x + steps, pixel.y)) == reached

  motion = group.motions[at]
  step = along(spot(0, 0), motion.right, steps)
  groups.reduced_first(group.lattice, motion.image(pixel), step)
  groups.cell_is_reduced(group.lattice, reached)
}

proof fn stretch_has_sources(
  group: Group,
  pixel: Spot,
  images: [Vector],
  best: Int,
  size: Int,
  k: Int,
) {
  require group.lattice.holds(pixel), 0 <= best < group.motions.size <= images.size, 0 <= k < size
  require every i in 0..group.motions.size {
    images[i].spot() == image_of(group, i, pixel) and stays_ahead(group, images, best, i, size)
  }

  spec here = spot(pixel.x + k, pixel.y)
  spec source = along(images[best].spot(), group.motions[best].right, k)
  claim source_of(group, here) == source and is_stored(group, here) == (best == 0)
  claim here.x < group.lattice.width

  prove stays_ahead(group, images, best, best, size) and stays_ahead(group, images, best, 0, size)
  image_walks_straight(group, best, pixel, k)
  prove every i in 0..group.motions.size { not precedes(image_of(group, i, here), source) } by {
    image_walks_straight(group, i, pixel, k)
  }

  first_is_source(group, here, best)
  groups.cell_is_reduced(group.lattice, pixel)
  prove along(images[0].spot(), group.motions[0].right, k) == here
}
