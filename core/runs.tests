test "a run follows a column down a triangle, and stops at its foot" {
  var run = Run { x: 10, size: 1, first: 4, step: 1 }
  expect [8, 11, 13, 14].all(index => run.try_to_add(index))
  expect not run.try_to_add(15)
  expect run == Run { x: 10, size: 5, first: 4, step: 4, bend: -1 }
}

test "a part of a run has the same indexes" (step: i8, bend: i8) {
  run = Run { x: 3, size: 5, first: 100, step, bend }
  left = each(0..8)
  right = each(max(left, 3) + 1..10)
  part = run.between(left, right)
  expect (part.x, part.x + part.size) == (max(left, 3), min(right, 8))
  for x in part.x..part.x + part.size { expect part.index(x - part.x) == run.index(x - 3) }
}

test "a walk from any pixel of a run meets the run's indexes" (step: i8, bend: i8) {
  run = Run { x: 3, size: 5, first: 100, step, bend }
  start = each(0..5)
  var walk = run.walk_from(start)
  for offset in start..5 {
    expect walk.index == run.index(offset)
    walk.advance()
  }
}
