// Generates symmetries with repeats that suit them.

import ../core/moves { Axis, Fraction, Layout, Move, Symmetry }
import ../core/presets { Preset }
import ../core/sizes

// How far a move slides. Fifths give lattices that lean, like the weave of a satin.
pub table Offset   | numerator: Int | denominator: Int {
  nothing          | 0              | 1
  a_half           | 1              | 2
  a_third          | 1              | 3
  back_two_eighths | -2             | 8
  a_fifth          | 1              | 5
  seven_fifths     | 7              | 5
}

pub type Choice =
  | mirror(Axis)
  | half_turn
  | quarter_turn
  | slide(Offset, Offset)
  | glide(Axis, Offset, Offset)

pub type Source =
  | preset(Preset)
  | chosen(Layout, Choice?, Choice?, Choice?)
  | many(Layout, [Choice; 7])

pub type Wish = Int where 1 <= it <= 14
pub data Recipe { source: Source, width: Wish, height: Wish }

pub data Setup { symmetry: Symmetry, width: Int, height: Int }

pub fn Recipe.setup(self) -> Setup { @scaled_setup(1) }

// Its rows are long enough for the loops that take many pixels at once.
pub fn Recipe.large_setup(self) -> Setup { @scaled_setup(9) }

// Its rows can hold a piece of a mark that's 256 or more wide, which is folded in another way. It's
// low unless it has to be square, to spare the model.
pub fn Recipe.wide_setup(self) -> Setup {
  symmetry = @symmetry()
  if symmetry.size_rule.is_square {
    return setup_near(symmetry, 260 + 5 * @width, 260 + 5 * @height)
  }

  setup_near(symmetry, 230 + 53 * @width, 3 * @height)
}

fn Recipe.scaled_setup(self, scale: Int) -> Setup {
  setup_near(@symmetry(), scale * @width, scale * @height)
}

fn Recipe.symmetry(self) -> Symmetry {
  match @source {
    :preset(preset) => preset.symmetry()
    :chosen(layout, a, b, c) => symmetry_of(layout, [a, b, c].filter_map(choice => choice))
    :many(layout, choices) => symmetry_of(layout, choices)
  }
}

fn setup_near(symmetry: Symmetry, width: Int, height: Int) -> Setup {
  size = sizes.nearest(symmetry.size_rule, width, height)
  Setup { symmetry, width: size.width, height: size.height }
}

// Leaves out a move that the layout rules out, or that needs a repeat too large for the model.
fn symmetry_of(layout: Layout, choices: [Choice]) -> Symmetry {
  var symmetry = Symmetry(layout, [])
  for choice in choices {
    more = Symmetry(layout, symmetry.moves + [choice.move(layout)]) catch :turns_border(_) {
      continue
    }

    if more.size_rule.width_step * more.size_rule.height_step <= 400 { symmetry = more }
  }

  symmetry
}

fn Choice.move(self, layout: Layout) -> Move {
  match self {
    :mirror(axis) => :mirror(axis)
    :half_turn => :half_turn
    :quarter_turn => :quarter_turn
    :slide(across, down) =>
      :slide(across.part(layout.repeats_across), down.part(layout.repeats_down))
    :glide(axis, across, down) => {
      :glide(axis, across.part(layout.repeats_across), down.part(layout.repeats_down))
    }
  }
}

fn Offset.part(self, can_slide: Bool) -> Fraction {
  Fraction { numerator: if can_slide { @numerator } else { 0 }, denominator: @denominator }
}
