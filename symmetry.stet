// Repeats every mark through a chosen set of mirrors, turns and slides, and stores only the
// smallest unique patch of the pattern.

pub module

import ./core/moves

pub type SizeRule = moves.SizeRule

pub type Side = moves.Side

pub type Numerator = moves.Numerator

pub type Axis = moves.Axis
pub type BadSymmetry = moves.BadSymmetry
pub type Fraction = moves.Fraction
pub type Layout = moves.Layout
pub type Move = moves.Move
pub type Symmetry = moves.Symmetry

pub const max_side = moves.max_side
pub const zero: moves.Fraction = moves.zero
pub const half: moves.Fraction = moves.half
