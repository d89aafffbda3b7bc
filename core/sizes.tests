fn rule(width_step: Side, height_step: Side) -> SizeRule {
  SizeRule { width_step, height_step, is_square: false }
}

fn square(step: Side) -> SizeRule {
  SizeRule { width_step: step, height_step: step, is_square: true }
}

fn suggestion(wanted: SizeRule, width: Int, height: Int) -> (Int, Int)? {
  _ = check(wanted, width, height) catch e { return (e.nearest.width, e.nearest.height) }
  none
}

fn message(wanted: SizeRule, width: Int, height: Int) -> Text {
  _ = check(wanted, width, height) catch e { return "{e}" }
  ""
}

test "a workable size is accepted" {
  expect check(rule(2, 3), 10, 9) == RepeatSize { width: 10, height: 9 }
  expect suggestion(square(1), 1, 1) is none
  expect suggestion(square(2), max_side, max_side) is none
}

test "each side moves to its nearest multiple, and a tie goes to the larger" {
  expect suggestion(rule(5, 5), 11, 14) == (10, 15)
  expect suggestion(rule(2, 1), 31, 7) == (32, 7)
}

test "a square's side is nearest to the mean of the two sides" {
  expect suggestion(square(1), 30, 40) == (35, 35)
  expect suggestion(square(1), 30, 31) == (31, 31)
  expect suggestion(square(4), 30, 37) == (32, 32)
}

test "a size that's empty, negative or huge gets a suggestion too" {
  expect suggestion(rule(4, 3), 0, -7) == (4, 3)
  expect suggestion(rule(1, 3), max_side + 1, max_side) == (max_side, max_side - 2)
  expect suggestion(square(2), Int.max_value(), Int.max_value()) == (max_side, max_side)
  expect suggestion(square(2), Int.min_value(), Int.max_value()) == (2, 2)
}

test "a refusal says why, and what would work" {
  expect message(square(2), 30, 41)
    == "a 30 x 41 repeat can't support this symmetry, since it has to be square; "
      + "the nearest size that works is 36 x 36"

  expect message(rule(2, 3), 5, 3).contains("its width has to be a multiple of 2")
  expect message(rule(2, 3), 4, 4).contains("its height has to be a multiple of 3")
  expect message(rule(2, 3), 0, 3).contains("each side has to be from 1 to 32768 pixels")
}
