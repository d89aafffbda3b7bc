// Checks a repeat's size against a symmetry, and finds the nearest size that works.

import ./moves { Side, SizeRule, max_side }

pub data RepeatSize { width: Side, height: Side }

// The size that was asked for, the rule that it breaks, and the nearest size that doesn't.
pub data UnworkableSize { width: Int, height: Int, rule: SizeRule, nearest: RepeatSize }

UnworkableSize is Shown {
  fn text(self) -> Text {
    in_range = 1 <= @width <= max_side and 1 <= @height <= max_side
    need = if not in_range {
      "each side has to be from 1 to {max_side} pixels"
    } else if @rule.is_square and @width != @height {
      "it has to be square"
    } else if @width % @rule.width_step != 0 {
      "its width has to be a multiple of {@rule.width_step}"
    } else {
      "its height has to be a multiple of {@rule.height_step}"
    }

    "a {@width} x {@height} repeat can't support this symmetry, since {need}; "
      + "the nearest size that works is {@nearest.width} x {@nearest.height}"
  }
}

pub spec fn is_workable(rule: SizeRule, width: Int, height: Int) -> Bool {
  1 <= width <= max_side and 1 <= height <= max_side and rule.allows(width, height)
}

spec fn squared_distance(across: Int, down: Int) -> Int { across * across + down * down }

// Whether a suggestion is nearer than another size to the one that's wanted, or is as near and at
// least as large each way.
pub spec fn RepeatSize.beats(self, other: RepeatSize, width: Int, height: Int) -> Bool {
  ours = squared_distance(@width - width, @height - height)
  theirs = squared_distance(other.width - width, other.height - height)
  ours < theirs or (ours == theirs and @width >= other.width and @height >= other.height)
}

// Returns the size if it's workable, and otherwise fails with the nearest one that is.
pub fn check(rule: SizeRule, width: Int, height: Int) -> RepeatSize fails UnworkableSize {
  claim succeeds == is_workable(rule, width, height)
  claim if succeeds { result.width == width and result.height == height }
  claim if fails UnworkableSize(refusal) { refusal.nearest == nearest(rule, width, height) }

  size = nearest(rule, width, height)
  if size.width != width or size.height != height {
    fail UnworkableSize { width, height, rule, nearest: size }
  }

  size
}

// Returns the workable size that's nearest to this one. A tie goes to the larger.
pub fn nearest(rule: SizeRule, width: Int, height: Int) -> RepeatSize {
  claim is_workable(rule, result.width, result.height)
  claim every other: RepeatSize {
    if is_workable(rule, other.width, other.height) { result.beats(other, width, height) }
  }

  if rule.is_square {
    // The nearest square is the one whose side is nearest to the mean of these two.
    side = nearest_side(rule.width_step, width, height)
    return RepeatSize { width: side, height: side }
  }

  RepeatSize {
    width: nearest_side(rule.width_step, width, width),
    height: nearest_side(rule.height_step, height, height),
  }
}

// Returns the multiple of step that's nearest to the mean of a and b, among those that are a Side.
fn nearest_side(step: Side, a: Int, b: Int) -> Side {
  claim result % step == 0
  claim every side: Side {
    if side % step == 0 { is_better_side(result, side, a, b) }
  }

  longest = max_side.round_down(step)
  sum = i128(a) + i128(b)
  best = if sum <= 2 * step {
    step
  } else if sum >= 2 * longest {
    longest
  } else {
    (Int(sum) + step) / (2 * step) * step
  }

  prove every side: Side {
    if side % step == 0 { is_better_side(best, side, a, b) }
  } by {
    nearer_to_mean_is_nearer(best, side, a, b)
  }

  best
}

spec fn is_better_side(side: Int, other: Int, a: Int, b: Int) -> Bool {
  (ours, theirs) = (squared_distance(side - a, side - b), squared_distance(other - a, other - b))
  if other > side { ours < theirs } else { ours <= theirs }
}

proof fn nearer_to_mean_is_nearer(near: Int, far: Int, a: Int, b: Int) {
  claim if (far <= near and near + far <= a + b) or (far > near and near + far > a + b) {
    is_better_side(near, far, a, b)
  }
}
