// Being related is an equivalence, and slides that keep the pattern can be combined.

part of tiling

proof fn chain_relates(tiling: Tiling, chain: Chain, a: Spot, b: Spot) {
  require tiling.is_chain(chain, a, b)
  claim tiling.relates(a, b)
}

pub proof fn relates_itself(tiling: Tiling, a: Spot) {
  claim tiling.relates(a, a)

  chain_relates(tiling, Chain { pixels: [a] }, a, a)
}

pub proof fn step_relates(tiling: Tiling, a: Spot, b: Spot) {
  require tiling.is_step(a, b)
  claim tiling.relates(a, b)

  chain_relates(tiling, Chain { pixels: [a, b] }, a, b)
}

pub proof fn relates_back(tiling: Tiling, a: Spot, b: Spot) {
  require tiling.relates(a, b)
  claim tiling.relates(b, a)

  prove every chain: Chain {
    if tiling.is_chain(chain, a, b) { tiling.relates(b, a) }
  } by {
    chain_relates(tiling, Chain { pixels: chain.pixels.reversed() }, b, a)
  }
}

pub proof fn relates_through(tiling: Tiling, a: Spot, b: Spot, c: Spot) {
  require tiling.relates(a, b), tiling.relates(b, c)
  claim tiling.relates(a, c)

  prove every first: Chain, second: Chain {
    if tiling.is_chain(first, a, b) and tiling.is_chain(second, b, c) { tiling.relates(a, c) }
  } by {
    chain_relates(tiling, Chain { pixels: first.pixels + second.pixels[1..] }, a, c)
  }
}

// Whether sliding the whole pattern this far leaves it as it is.
pub spec fn Tiling.has_slide(self, slide: Spot) -> Bool {
  opaque

  every pixel: Spot { @relates(pixel, pixel.plus(slide)) }
}

pub proof fn repeats_slide(tiling: Tiling) {
  claim tiling.has_slide(spot(tiling.width, 0)) and tiling.has_slide(spot(0, tiling.height))

  prove every pixel: Spot { tiling.relates(pixel, pixel.plus(spot(tiling.width, 0))) } by {
    step_relates(tiling, pixel, pixel.plus(spot(tiling.width, 0)))
  }
}

pub proof fn slide_relates(tiling: Tiling, from: Spot, to: Spot) {
  require tiling.has_slide(to.minus(from))
  claim tiling.relates(from, to) and tiling.relates(to, from)

  relates_back(tiling, from, to)
}

// Adding a slide to another any number of times, or taking it away, gives a third.
pub proof fn slides_combine(tiling: Tiling, a: Spot, b: Spot, times: Int) {
  require tiling.has_slide(a), tiling.has_slide(b)
  claim tiling.has_slide(a.plus(b.times(times)))
  decreases times.abs()

  if times != 0 {
    fewer = if times > 0 { times - 1 } else { times + 1 }
    slides_combine(tiling, a, b, fewer)
    (near, far) = (a.plus(b.times(fewer)), a.plus(b.times(times)))
    prove if times > 0 { far.minus(near) == b } else { near.minus(far) == b }
    prove every pixel: Spot { tiling.relates(pixel, pixel.plus(far)) } by {
      slide_relates(tiling, pixel, pixel.plus(near))

      relates_through(tiling, pixel, pixel.plus(near), pixel.plus(far))
    }
  }
}
