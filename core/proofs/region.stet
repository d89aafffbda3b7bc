// Related pixels have related neighbors, so a region can be followed from any copy of a pixel.

part of region

// Whether the line between two neighbors is an edge of a border or a medallion, or a copy of one.
spec fn is_wall(folding: Folding, a: Spot, b: Spot) -> Bool {
  if a.x != b.x {
    folding.layout is :upright_border | :medallion and max(a.x, b.x) % folding.size.width == 0
  } else {
    folding.layout is :border | :medallion and max(a.y, b.y) % folding.size.height == 0
  }
}

// Whether `to` has a neighbor that's like this neighbor of `from`.
spec fn has_like_neighbor(folding: Folding, from: Spot, beside: Spot, to: Spot) -> Bool {
  any other: Spot {
    are_neighbors(to, other)
      and folding.patch.group.tiling.relates(beside, other)
      and is_wall(folding, to, other) == is_wall(folding, from, beside)
  }
}

proof fn mirrored_multiple(n: Int, side: Int) {
  require side > 0
  claim ((side - n) % side == 0) == (n % side == 0) and ((n + side) % side == 0) == (n % side == 0)
}

proof fn move_keeps_walls(folding: Folding, at: Int, a: Spot, b: Spot) {
  spec tiling = folding.patch.group.tiling

  require 0 <= at < tiling.moves.size

  spec move = tiling.moves[at]
  claim are_neighbors(tiling.moved(move, a), tiling.moved(move, b)) == are_neighbors(a, b)
  claim if are_neighbors(a, b) {
    is_wall(folding, tiling.moved(move, a), tiling.moved(move, b)) == is_wall(folding, a, b)
  }

  prove move.fits(tiling.width, tiling.height)
  prove not move.leaves(folding.layout) and not move.upends(folding.layout)
  mirrored_multiple(max(a.x, b.x), tiling.width)
  mirrored_multiple(max(a.y, b.y), tiling.height)
}

// Returns the neighbor of `from` that a move takes to `to`, if there is one.
spec fn neighbor_moved_to(tiling: Tiling, move: Move, from: Spot, to: Spot) -> Spot {
  claim are_neighbors(from, result)
  claim if are_neighbors(tiling.moved(move, from), to) { tiling.moved(move, result) == to }

  if tiling.moved(move, spot(from.x + 1, from.y)) == to { return spot(from.x + 1, from.y) }
  if tiling.moved(move, spot(from.x - 1, from.y)) == to { return spot(from.x - 1, from.y) }
  if tiling.moved(move, spot(from.x, from.y + 1)) == to { return spot(from.x, from.y + 1) }
  spot(from.x, from.y - 1)
}

proof fn like_neighbor(folding: Folding, from: Spot, beside: Spot, to: Spot, other: Spot) {
  spec tiling = folding.patch.group.tiling

  require are_neighbors(to, other), is_wall(folding, to, other) == is_wall(folding, from, beside)
  require tiling.is_step(beside, other) or tiling.is_step(other, beside)

  claim has_like_neighbor(folding, from, beside, to)

  if tiling.is_step(beside, other) {
    tilings.step_relates(tiling, beside, other)
  } else {
    tilings.relates_back(tiling, other, beside)
  }
}

proof fn step_keeps_neighbors(folding: Folding, from: Spot, beside: Spot, to: Spot) {
  spec tiling = folding.patch.group.tiling

  require are_neighbors(from, beside), tiling.is_step(from, to) or tiling.is_step(to, from)

  claim has_like_neighbor(folding, from, beside, to)

  if tiling.moves.find_where(move => to == tiling.moved(move, from)) is some(at) {
    move_keeps_walls(folding, at, from, beside)
  } else if tiling.moves.find_where(move => from == tiling.moved(move, to)) is some(at) {
    other = neighbor_moved_to(tiling, tiling.moves[at], to, beside)
    move_keeps_walls(folding, at, to, other)
    like_neighbor(folding, from, beside, to, other)
  } else {
    other = beside.plus(to.minus(from))
    mirrored_multiple(min(max(from.x, beside.x), max(to.x, other.x)), tiling.width)
    mirrored_multiple(min(max(from.y, beside.y), max(to.y, other.y)), tiling.height)
    like_neighbor(folding, from, beside, to, other)
  }
}

proof fn chain_keeps_neighbors(folding: Folding, chain: Chain, from: Spot, beside: Spot, to: Spot) {
  spec tiling = folding.patch.group.tiling

  require tiling.is_chain(chain, from, to), are_neighbors(from, beside)

  claim has_like_neighbor(folding, from, beside, to)

  decreases chain.pixels.size

  count = chain.pixels.size
  if count > 1 {
    last = chain.pixels[count - 2]
    chain_keeps_neighbors(folding, Chain { pixels: chain.pixels[..count - 1] }, from, beside, last)
    prove every near: Spot {
      if are_neighbors(last, near)
          and tiling.relates(beside, near)
          and is_wall(folding, last, near) == is_wall(folding, from, beside) {
        has_like_neighbor(folding, from, beside, to)
      }
    } by {
      step_keeps_neighbors(folding, last, near, to)
      prove every other: Spot {
        if tiling.relates(near, other) { tiling.relates(beside, other) }
      } by {
        tilings.relates_through(tiling, beside, near, other)
      }
    }
  }
}

proof fn only_walls_end_the_sheet(folding: Folding, a: Spot, b: Spot) {
  require folding.has(a.x, a.y), are_neighbors(a, b)
  claim folding.has(b.x, b.y) == not is_wall(folding, a, b)
}

// Whether a pixel has a neighbor on the sheet that's stored at this index.
pub spec fn Region.is_beside(self, pixel: Spot, index: Int) -> Bool {
  any other: Spot {
    are_neighbors(pixel, other) and @shows(other) and @index(other) == index
  }
}

pub proof fn copies_have_same_neighbors(region: Region, pixel: Spot, beside: Spot, twin: Spot) {
  require region.shows(pixel), region.shows(beside), are_neighbors(pixel, beside)
  require region.shows(twin), region.index(twin) == region.index(pixel)
  claim region.is_beside(twin, region.index(beside))

  (folding, group) = (region.folding, region.folding.patch.group)
  patch.related_share_an_index(group, pixel, twin)
  only_walls_end_the_sheet(folding, pixel, beside)
  prove every chain: Chain {
    if group.tiling.is_chain(chain, pixel, twin) { has_like_neighbor(folding, pixel, beside, twin) }
  } by {
    chain_keeps_neighbors(folding, chain, pixel, beside, twin)
  }

  prove has_like_neighbor(folding, pixel, beside, twin)
}

proof fn path_is_in_region(region: Region, path: Chain, pixel: Spot) {
  require region.is_path(path, pixel)
  claim region.has(region.index(pixel))
}

pub proof fn region_has_start(region: Region) {
  require region.shows(region.start)
  claim region.has(region.index(region.start))

  path_is_in_region(region, Chain { pixels: [region.start] }, region.start)
}

pub proof fn region_is_one_color(region: Region) {
  claim every index: Int {
    if region.has(index) {
      region.shows(region.start) and region.colors.get(index) == region.color()
    }
  }
}

pub proof fn region_spreads(region: Region, pixel: Spot, beside: Spot) {
  require region.shows(pixel), region.has(region.index(pixel))
  require are_neighbors(pixel, beside), region.is_open(beside)
  claim region.has(region.index(beside))

  prove every path: Chain, twin: Spot {
    if region.is_path(path, twin) and region.index(twin) == region.index(pixel) {
      region.has(region.index(beside))
    }
  } by {
    copies_have_same_neighbors(region, pixel, beside, twin)
    prove every other: Spot {
      if are_neighbors(twin, other)
          and region.shows(other)
          and region.index(other) == region.index(beside) {
        region.has(region.index(beside))
      }
    } by {
      path_is_in_region(region, Chain { pixels: path.pixels + [other] }, other)
    }
  }
}
