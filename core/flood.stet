// Fills a region, working only in the patch.
//
// Every symmetry takes neighbors to neighbors, so the pixels beside any copy of a stored pixel are
// copies of those beside the stored one. At the patch's edge, folding a neighbor finds where the
// fill comes back in, whether that edge is a mirror, a glide, a turn or the end of the repeat.

import ./color { Color }
import ./folding { Folding }
import ./group { Vector }

// Lays paint over the stored pixel at `start`, and over each of the same color that's joined to it
// by their sides.
pub fn fill(folding: Folding, edit colors: [Color], start: Int, paint: Color) {
  // The region is all one color, so one blend serves for all of it. A pixel that's been filled no
  // longer has that color, and so can't be filled again.
  target = colors[start]
  filled = paint.over(target)
  if filled == target { return }

  var seeds: List<Int> = [start]
  while seeds.pop() is some(seed) {
    if colors[seed] != target { continue }
    span = folding.patch.span_holding(seed)
    edit row = colors[span.first..span.first + span.size]
    var left = seed - span.first, right = left + 1
    while left > 0 and row[left - 1] == target { left -= 1 }
    while right < row.size and row[right] == target { right += 1 }
    row[left..right].fill(filled)

    look = Search { folding, colors, target }
    (x, y, size) = (span.x + left, span.y, right - left)
    if left == 0 { look.add_seeds(x - 1, y, 1, edit seeds) }
    if right == span.size { look.add_seeds(x + size, y, 1, edit seeds) }
    look.add_seeds(x, y - 1, size, edit seeds)
    look.add_seeds(x, y + 1, size, edit seeds)
  }
}

type Search { folding: read Folding, colors: [Color], target: Color }

// Looks at `size` pixels of a row from (x, y) on. Those that need filling come in unbroken groups,
// and one seed is enough for each, since the fill spreads from it to the rest.
fn Search.add_seeds(self, x: Int, y: Int, size: Int, edit seeds: List<Int>) {
  (left, right) = @folding.clip(y, x, x + size)
  var is_in_group = false
  @folding.each_run(@folding.lattice.reduce(Vector { x: left, y }), right - left, run => {
    run.each_index((_, index) => {
      is_target = @colors[index] == @target
      if is_target and not is_in_group { seeds.push(index) }
      is_in_group = is_target
    })
  })
}
