fn part(numerator: Numerator, denominator: Side) -> Fraction { Fraction { numerator, denominator } }

fn rule_of(moves: [Move]) -> (Int, Int, Bool) {
  rule = Symmetry(:wallpaper, moves).size_rule
  (rule.width_step, rule.height_step, rule.is_square)
}

test "upright mirrors, level mirrors and half turns fit any size" {
  expect rule_of([]) == (1, 1, false)
  expect rule_of([:mirror(:vertical), :mirror(:horizontal), :half_turn]) == (1, 1, false)
}

test "slides have to be whole pixels" {
  expect rule_of([:glide(:horizontal, half, zero)]) == (2, 1, false)
  expect rule_of([:slide(part(1, 4), part(-1, 3)), :slide(part(1, 6), zero)]) == (12, 3, false)
}

test "a fraction needn't be in its lowest terms" {
  expect rule_of([:slide(part(2, 4), part(0, 7))]) == (2, 1, false)
  expect rule_of([:slide(part(3, 3), part(-10, 4))]) == (1, 2, false)
}

test "a move that turns rows into columns needs a square that suits both slides" {
  move = each(Move.quarter_turn, Move.mirror(:diagonal), Move.glide(:antidiagonal, zero, zero))
  expect rule_of([move, :slide(half, part(1, 3))]) == (6, 6, true)
}

test "a pattern can't slide in a direction in which it ends" {
  expect Symmetry(:border, [:half_turn, :slide(half, half)]) fails :slides_off_edge(1)
  expect Symmetry(:upright_border, [:glide(:vertical, half, zero)]) fails :slides_off_edge(0)
  expect Symmetry(:medallion, [:slide(zero, part(1, 1))]) fails :slides_off_edge(0)
  expect Symmetry(:border, [:glide(:horizontal, half, zero)]).layout == :border
}

test "a border can't be turned on its side, but a medallion can" {
  expect Symmetry(:border, [:quarter_turn]) fails :turns_border(0)
  expect Symmetry(:upright_border, [:half_turn, :mirror(:diagonal)]) fails :turns_border(1)
  expect Symmetry(:medallion, [:quarter_turn]).size_rule.is_square
}

test "slides that no repeat could support are refused" {
  expect rule_of([:slide(part(1, max_side), zero)]) == (max_side, 1, false)
  expect rule_of([:slide(part(1, max_side), zero), :slide(part(1, 3), zero)]) fails :too_fine
  expect rule_of([:slide(part(1, 200), part(1, 201)), :quarter_turn]) fails :too_fine
}

test "a refusal names the move that's at fault" {
  expect "{BadSymmetry.turns_border(2)}" == "move 2 would turn the border on its side"
  expect "{BadSymmetry.slides_off_edge(0)}".starts_with("move 0 slides")
  expect "{BadSymmetry.too_fine}".contains("32768")
}
