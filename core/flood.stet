// Fills a region, working only in the patch.
//
// Every symmetry takes neighbors to neighbors, so the pixels beside any copy of a stored pixel are
// copies of those beside the stored one. At the patch's edge, folding a neighbor finds where the
// fill comes back in, whether that edge is a mirror, a glide, a turn or the end of the repeat.

import ./color { Color }
import ./folding { Folding }
import ./group { Vector }
import ./pixels { find_color, is_same, skip_color }

// Lays paint over the stored pixel at `start`, and over each of the same color that's joined to it
// by their sides.
pub fn fill(folding: Folding, edit colors: [Color], start: Int, paint: Color) {
  // The region is all one color, so one blend serves for all of it. A pixel that's been filled no
  // longer has that color, and so can't be filled again.
  target = colors[start]
  filled = paint.over(target)
  if filled == target { return }

  var seeds: List<Int> = [start]
  while seeds.pop() is some(seed) {
    if not is_same(colors[seed], target) { continue }
    span = folding.patch.span_holding(seed)
    edit row = colors[span.first..span.first + span.size]
    var left = seed - span.first
    right = skip_color(row, left + 1, target)
    while left > 0 and is_same(row[left - 1], target) { left -= 1 }
    row[left..right].fill(filled)

    look = Search { folding, colors, target }
    (x, y, size) = (span.x + left, span.y, right - left)
    if left == 0 { look.add_seeds(x - 1, y, 1, edit seeds) }
    if right == span.size { look.add_seeds(x + size, y, 1, edit seeds) }
    look.add_seeds(x, y - 1, size, edit seeds)
    look.add_seeds(x, y + 1, size, edit seeds)
  }
}

type Search { folding: read Folding, colors: [Color], target: Color }

// Looks at `size` pixels of a row from (x, y) on, and adds seeds for those that need filling.
fn Search.add_seeds(self, x: Int, y: Int, size: Int, edit seeds: List<Int>) {
  (left, right) = @folding.clip(y, x, x + size)
  @folding.each_run(@folding.lattice.reduce(Vector { x: left, y }), right - left, run => {
    if run.lowest_index() is some(start) {
      @add_seeds_between(start, start + run.size, edit seeds)
    } else {
      run.each_index((_, index) => {
        if is_same(@colors[index], @target) { seeds.push(index) }
      })
    }
  })
}

// One seed is enough for each unbroken group, since the fill spreads from it to the rest.
fn Search.add_seeds_between(self, start: Size, end: Size, edit seeds: List<Int>) {
  row = @colors[..end]
  var at = find_color(row, start, @target)
  while at < end {
    seeds.push(at)
    at = find_color(row, skip_color(row, at + 1, @target), @target)
  }
}
