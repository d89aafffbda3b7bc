// Says which pixels have to match, straight from the moves. It's only for claims, and shares no
// code with what works that out.

import ./moves { Axis, Fraction, Move, Side }

part proofs/tiling

// A pixel of the endless plane, or the way from one to another.
pub spec data Spot { x: Int, y: Int }

pub spec fn spot(x: Int, y: Int) -> Spot { Spot { x, y } }
pub spec fn Spot.plus(self, other: Spot) -> Spot { spot(@x + other.x, @y + other.y) }
pub spec fn Spot.minus(self, other: Spot) -> Spot { spot(@x - other.x, @y - other.y) }
pub spec fn Spot.times(self, n: Int) -> Spot { spot(@x * n, @y * n) }

// Some moves, and the size of the repeat that they're made in.
pub spec data Tiling { moves: List<Move>, width: Side, height: Side }

// Whether a pixel is in the repeat at the origin.
pub spec fn Tiling.holds(self, pixel: Spot) -> Bool {
  0 <= pixel.x < @width and 0 <= pixel.y < @height
}

// Returns where a move takes a pixel.
pub spec fn Tiling.moved(self, move: Move, pixel: Spot) -> Spot {
  match move {
    :mirror(axis) => @mirrored(axis, pixel)
    :half_turn => spot(@width - 1 - pixel.x, @height - 1 - pixel.y)
    :quarter_turn => spot(@width - 1 - pixel.y, pixel.x)
    :slide(across, down) => pixel.plus(@slide(across, down))
    :glide(axis, across, down) => @mirrored(axis, pixel).plus(@slide(across, down))
  }
}

spec fn Tiling.mirrored(self, axis: Axis, pixel: Spot) -> Spot {
  match axis {
    :vertical => spot(@width - 1 - pixel.x, pixel.y)
    :horizontal => spot(pixel.x, @height - 1 - pixel.y)
    :diagonal => spot(pixel.y, pixel.x)
    :antidiagonal => spot(@width - 1 - pixel.y, @height - 1 - pixel.x)
  }
}

spec fn Tiling.slide(self, across: Fraction, down: Fraction) -> Spot {
  spot(@width * across.numerator / across.denominator, @height * down.numerator / down.denominator)
}

// Whether one of the moves takes a pixel to another, or it's the same pixel of the next repeat.
pub spec fn Tiling.is_step(self, from: Spot, to: Spot) -> Bool {
  to == spot(from.x + @width, from.y)
    or to == spot(from.x, from.y + @height)
    or any move in @moves { to == @moved(move, from) }
}

pub spec data Chain { pixels: List<Spot> }

// Whether the chain leads from one pixel to another by steps, which may be taken backward.
pub spec fn Tiling.is_chain(self, chain: Chain, from: Spot, to: Spot) -> Bool {
  pixels = chain.pixels
  pixels.size > 0
    and pixels[0] == from
    and pixels[pixels.size - 1] == to
    and every i in 1..pixels.size {
      @is_step(pixels[i - 1], pixels[i]) or @is_step(pixels[i], pixels[i - 1])
    }
}

// Whether the symmetry says that two pixels have to match.
pub spec fn Tiling.relates(self, a: Spot, b: Spot) -> Bool {
  opaque

  any chain: Chain { @is_chain(chain, a, b) }
}
