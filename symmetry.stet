// Repeats every mark through a chosen set of mirrors, turns and slides, and stores only the
// smallest unique patch of the pattern.

pub module

import ./core/color
import ./core/moves
import ./core/presets
import ./core/sizes

pub type Axis = moves.Axis
pub type BadSymmetry = moves.BadSymmetry
pub type Color = color.Color
pub type Fraction = moves.Fraction
pub type Layout = moves.Layout
pub type Move = moves.Move
pub type Numerator = moves.Numerator
pub type Preset = presets.Preset
pub type RepeatSize = sizes.RepeatSize
pub type Side = moves.Side
pub type SizeRule = moves.SizeRule
pub type Symmetry = moves.Symmetry
pub type UnworkableSize = sizes.UnworkableSize

pub const clear: Color = color.clear
pub const max_side = moves.max_side
pub const zero: Fraction = moves.zero
pub const half: Fraction = moves.half

// Returns the workable repeat size that's nearest to this one, which is itself if it's workable.
pub fn nearest_size(symmetry: Symmetry, width: Int, height: Int) -> RepeatSize {
  sizes.nearest(symmetry.size_rule, width, height)
}
