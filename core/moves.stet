// The mirrors, turns and slides that a caller chooses from, and what they ask of a repeat's size.

import ./proofs/divisors

// The longest side of a repeat. It keeps the number of pixels in one within 2^30.
pub const max_side = 32_768

pub type Side = Int where 1 <= it <= max_side
pub type Numerator = Int where -max_side <= it <= max_side

// A part of the repeat's width or height.
pub data Fraction { numerator: Numerator, denominator: Side }

pub const zero = Fraction { numerator: 0, denominator: 1 }
pub const half = Fraction { numerator: 1, denominator: 2 }

// A line through the middle of the repeat. The diagonal runs from its top left to its bottom right.
pub type Axis = vertical | horizontal | diagonal | antidiagonal

// Turns are about the middle of the repeat. A slide goes right by its first fraction and down by
// its second. A glide is a mirror and then a slide.
pub type Move =
  | mirror(Axis)
  | half_turn
  | quarter_turn
  | slide(Fraction, Fraction)
  | glide(Axis, Fraction, Fraction)

// The directions in which the repeat is laid side by side.
pub table Layout | repeats_across: Bool | repeats_down: Bool {
  wallpaper      | true                 | true
  border         | true                 | false
  upright_border | false                | true
  medallion      | false                | false
}

// A case that holds a number gives the position of the move that's at fault.
pub type BadSymmetry = slides_off_edge(Int) | turns_border(Int) | too_fine

BadSymmetry is Shown {
  fn text(self) -> Text {
    match self {
      :slides_off_edge(at) => "move {at} slides in a direction in which the pattern doesn't repeat"
      :turns_border(at) => "move {at} would turn the border on its side"
      :too_fine => "the slides need a repeat that's more than {max_side} pixels on a side"
    }
  }
}

// What a symmetry asks of a repeat: each side is a multiple of its step, and it may have to be
// square.
pub data SizeRule { width_step: Side, height_step: Side, is_square: Bool }
  where not is_square or width_step == height_step

// A set of moves that make sense together, and that some repeat can support.
pub type Symmetry {
  pub readonly layout: Layout,
  pub readonly moves: List<Move>,
  pub readonly size_rule: SizeRule,
}
  // The rule allows just the sizes in which each move takes pixels to pixels.
  claim every width: Side, height: Side {
    @size_rule.allows(width, height) == supports(@moves, width, height)
  }

  claim every move in @moves { not move.leaves(@layout) and not move.upends(@layout) }

internal spec fn SizeRule.allows(self, width: Int, height: Int) -> Bool {
  width % @width_step == 0 and height % @height_step == 0 and (width == height or not @is_square)
}

// Whether a repeat of this size can support these moves.
pub spec fn supports(moves: [Move], width: Int, height: Int) -> Bool {
  1 <= width <= max_side
    and 1 <= height <= max_side
    and every move in moves { move.fits(width, height) }
}

// Whether the move takes each pixel of such a repeat to a pixel.
internal spec fn Move.fits(self, width: Int, height: Int) -> Bool {
  match self {
    :mirror(axis) => axis is :vertical | :horizontal or width == height
    :half_turn => true
    :quarter_turn => width == height
    :slide(across, down) => across.is_whole_in(width) and down.is_whole_in(height)
    :glide(axis, across, down) => {
      (axis is :vertical | :horizontal or width == height)
        and across.is_whole_in(width)
        and down.is_whole_in(height)
    }
  }
}

internal spec fn Fraction.is_whole_in(self, side: Int) -> Bool {
  side * @numerator % @denominator == 0
}

// The pattern also has each symmetry that follows from these moves. For example, two mirrors at
// right angles make a half turn.
pub fn Symmetry.new(layout: Layout, moves: [Move]) -> Symmetry fails BadSymmetry {
  claim terminates
  claim never panics
  claim if succeeds { result.layout == layout and result.moves == moves }

  // It's only refused for a reason that's true.
  claim if fails :slides_off_edge(at) { 0 <= at < moves.size and moves[at].leaves(layout) }
  claim if fails :turns_border(at) { 0 <= at < moves.size and moves[at].upends(layout) }
  claim if fails :too_fine {
    every width: Side, height: Side { not supports(moves, width, height) }
  }

  for at, move in moves {
    (across, down) = move.offset()
    if across.numerator != 0 and not layout.repeats_across { fail :slides_off_edge(at) }
    if down.numerator != 0 and not layout.repeats_down { fail :slides_off_edge(at) }
    if move.swaps_axes() and layout.repeats_across != layout.repeats_down { fail :turns_border(at) }
  }

  Symmetry { layout, moves: copy moves, size_rule: size_rule_for(moves) }
}

// Whether the move slides in a direction in which the layout ends.
internal spec fn Move.leaves(self, layout: Layout) -> Bool {
  match self {
    :slide(across, down) | :glide(_, across, down) => {
      (across.numerator != 0 and layout is :upright_border | :medallion)
        or (down.numerator != 0 and layout is :border | :medallion)
    }
    else => false
  }
}

// Whether the layout is a border, and the move would turn it on its side.
internal spec fn Move.upends(self, layout: Layout) -> Bool {
  layout is :border | :upright_border and match self {
    :mirror(axis) | :glide(axis, _, _) => axis is :diagonal | :antidiagonal
    else => self is :quarter_turn
  }
}

// Returns how far the move slides, across and down.
pub fn Move.offset(self) -> (Fraction, Fraction) {
  match self {
    :slide(across, down) | :glide(_, across, down) => (across, down)
    :mirror(_) | :half_turn | :quarter_turn => (zero, zero)
  }
}

// Whether the move turns rows into columns.
fn Move.swaps_axes(self) -> Bool {
  match self {
    :mirror(axis) | :glide(axis, _, _) => axis is :diagonal | :antidiagonal
    :quarter_turn => true
    :half_turn | :slide(_, _) => false
  }
}

// Each slide has to be a whole number of pixels, and only a square can be turned onto itself.
fn size_rule_for(moves: [Move]) -> SizeRule fails BadSymmetry {
  claim every width: Side, height: Side {
    supports(moves, width, height) == (succeeds and result.allows(width, height))
  }

  var width_step: Side = 1, height_step: Side = 1
  for at, move in moves {
    invariant every width: Side, height: Side {
      (width % width_step == 0 and height % height_step == 0)
        == every i in 0..at { moves[i].slides_whole(width, height) }
    }

    (across, down) = move.offset()
    width_step = common_step(width_step, across.step())
    height_step = common_step(height_step, down.step())
  }

  if moves.any(move => move.swaps_axes()) {
    step = common_step(width_step, height_step)
    return SizeRule { width_step: step, height_step: step, is_square: true }
  }

  SizeRule { width_step, height_step, is_square: false }
}

spec fn Move.slides_whole(self, width: Int, height: Int) -> Bool {
  @offset().0.is_whole_in(width) and @offset().1.is_whole_in(height)
}

// Returns the shortest side of which this fraction is a whole number of pixels.
fn Fraction.step(self) -> Side {
  claim every side: Side { @is_whole_in(side) == (side % result == 0) }

  prove every side: Side {
    @is_whole_in(side) == (side % (@denominator / @denominator.gcd(@numerator)) == 0)
  } by {
    divisors.divides_product(@denominator, @numerator, side)
  }

  @denominator / @denominator.gcd(@numerator)
}

fn common_step(a: Side, b: Side) -> Side fails BadSymmetry {
  claim every side: Side {
    (side % a == 0 and side % b == 0) == (succeeds and side % result == 0)
  }

  least = a / a.gcd(b) * b
  prove every side: Side { (side % a == 0 and side % b == 0) == (side % least == 0) } by {
    divisors.common_multiple(a, b, side)
  }

  Side.of(least) else fail :too_fine
}
