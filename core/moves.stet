// The mirrors, turns and slides that a caller chooses from, and what they ask of a repeat's size.

// The longest side of a repeat. It keeps the number of pixels in one within 2^30.
pub const max_side = 32_768

pub type Side = Int where 1 <= it <= max_side
pub type Numerator = Int where -max_side <= it <= max_side

// A part of the repeat's width or height.
pub data Fraction { numerator: Numerator, denominator: Side }

pub const zero = Fraction { numerator: 0, denominator: 1 }
pub const half = Fraction { numerator: 1, denominator: 2 }

// A line through the middle of the repeat. The diagonal runs from its top left to its bottom right.
pub type Axis = vertical | horizontal | diagonal | antidiagonal

// Turns are about the middle of the repeat. A slide goes right by its first fraction and down by
// its second. A glide is a mirror and then a slide.
pub type Move =
  | mirror(Axis)
  | half_turn
  | quarter_turn
  | slide(Fraction, Fraction)
  | glide(Axis, Fraction, Fraction)

// The directions in which the repeat is laid side by side.
pub table Layout | repeats_across: Bool | repeats_down: Bool {
  wallpaper      | true                 | true
  border         | true                 | false
  upright_border | false                | true
  medallion      | false                | false
}

// A case that holds a number gives the position of the move that's at fault.
pub type BadSymmetry = slides_off_edge(Int) | turns_border(Int) | too_fine

BadSymmetry is Shown {
  fn text(self) -> Text {
    match self {
      :slides_off_edge(at) => "move {at} slides in a direction in which the pattern doesn't repeat"
      :turns_border(at) => "move {at} would turn the border on its side"
      :too_fine => "the slides need a repeat that's more than {max_side} pixels on a side"
    }
  }
}

// What a symmetry asks of a repeat: each side is a multiple of its step, and it may have to be
// square.
pub data SizeRule { width_step: Side, height_step: Side, is_square: Bool }
  where not is_square or width_step == height_step

// A set of moves that make sense together, and that some repeat can support.
pub type Symmetry {
  pub readonly layout: Layout,
  pub readonly moves: List<Move>,
  pub readonly size_rule: SizeRule,
}

// The pattern also has each symmetry that follows from these moves. For example, two mirrors at
// right angles make a half turn.
pub fn Symmetry.new(layout: Layout, moves: [Move]) -> Symmetry fails BadSymmetry {
  for at, move in moves {
    (across, down) = move.offset()
    if across.numerator != 0 and not layout.repeats_across { fail :slides_off_edge(at) }
    if down.numerator != 0 and not layout.repeats_down { fail :slides_off_edge(at) }
    if move.swaps_axes() and layout.repeats_across != layout.repeats_down { fail :turns_border(at) }
  }

  Symmetry { layout, moves: copy moves, size_rule: size_rule_for(moves) }
}

// Returns how far the move slides, across and down.
pub fn Move.offset(self) -> (Fraction, Fraction) {
  match self {
    :slide(across, down) | :glide(_, across, down) => (across, down)
    :mirror(_) | :half_turn | :quarter_turn => (zero, zero)
  }
}

// Whether the move turns rows into columns.
fn Move.swaps_axes(self) -> Bool {
  match self {
    :mirror(axis) | :glide(axis, _, _) => axis is :diagonal | :antidiagonal
    :quarter_turn => true
    :half_turn | :slide(_, _) => false
  }
}

// Each slide has to be a whole number of pixels, and only a square can be turned onto itself.
fn size_rule_for(moves: [Move]) -> SizeRule fails BadSymmetry {
  var width_step: Side = 1, height_step: Side = 1
  for move in moves {
    (across, down) = move.offset()
    width_step = common_step(width_step, across.step())
    height_step = common_step(height_step, down.step())
  }

  if moves.any(move => move.swaps_axes()) {
    step = common_step(width_step, height_step)
    return SizeRule { width_step: step, height_step: step, is_square: true }
  }

  SizeRule { width_step, height_step, is_square: false }
}

// Returns the shortest side of which this fraction is a whole number of pixels.
fn Fraction.step(self) -> Side { @denominator / @denominator.gcd(@numerator) }

fn common_step(a: Side, b: Side) -> Side fails BadSymmetry {
  Side.of(a / a.gcd(b) * b) else fail :too_fine
}
