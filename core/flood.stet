// Fills a region, working only in the patch.
//
// Every symmetry takes neighbors to neighbors, so the pixels beside any copy of a stored pixel are
// copies of those beside the stored one. Inside the patch, this is a scanline fill. At its edge,
// folding a neighbor finds where the fill comes back in, whether that edge is a mirror, a glide, a
// turn or the end of the repeat.

import ./color { Color }
import ./folding { Folding }
import ./group { Vector }
import ./patch { Span }
import ./pixels { is_same }

// Pixels of row y, from `left` up to `right`, that are next to the region. The fill got there going
// down (1) or up (-1), so the ones behind them are filled. A heading of 0 says nothing of those.
data Probe { y: i32, left: u16, right: u16, heading: i8 }

type Flood {
  folding: read Folding,
  target: Color,
  filled: Color,
  probes: List<Probe> = [],

  // Indexes at which the fill has come back into the patch. They wait until there are no probes,
  // since by then most have been filled, and needn't be located.
  seeds: List<u32>,
}

// Lays paint over the stored pixel at `start`, and over each of the same color that's joined to it
// by their sides.
pub fn fill(folding: Folding, edit colors: [Color], start: Int, paint: Color) {
  // The region is all one color, so one blend serves for all of it. A pixel that's been filled no
  // longer has that color, and so can't be filled again.
  target = colors[start]
  filled = paint.over(target)
  if filled == target { return }

  var flood = Flood { folding, target, filled, seeds: [u32(start)] }
  while flood.seeds.pop() is some(seed) {
    if not is_same(colors[seed], target) { continue }
    span = folding.patch.span_holding(seed)
    x = Int(seed) - span.first + span.x
    flood.add_probe(span.y, x, x + 1, 0)
    flood.spread(edit colors)
  }
}

inline fn Flood.add_probe(edit self, y: Int, left: Int, right: Int, heading: i8) {
  @probes.push(Probe { y: i32(y), left: u16(left), right: u16(right), heading })
}

simd fn Flood.spread(edit self, edit colors: [Color]) {
  while @probes.pop() is some(probe) {
    var done: Int = probe.left
    if 0 <= probe.y < @folding.lattice.height {
      for span in @folding.patch.spans_from(Vector { x: done, y: probe.y }) {
        if span.x >= probe.right { break }
        if span.x > done { @look_outside(colors, done, probe.y, span.x - done) }
        end = min(span.end(), probe.right)
        @fill_in_span(edit colors, span, max(done, span.x), end, probe.heading)
        done = end
      }
    }

    if done < probe.right { @look_outside(colors, done, probe.y, probe.right - done) }
  }
}

// Fills each stretch of the region that has a pixel from `left` up to `right`.
inline fn Flood.fill_in_span(
  edit self,
  edit colors: [Color],
  span: Span,
  left: Int,
  right: Int,
  heading: i8,
) {
  // Adding this to an x gives its index.
  base = Int(span.first) - span.x
  (y, span_end) = (Int(span.y), span.end())
  var x = left
  loop {
    x = pixels.find_color(colors, base + x, base + right, @target) - base
    if x >= right { return }
    start = if x > left {
      x
    } else {
      pixels.recolor_before(edit colors, span.first, base + x, @target, @filled) - base
    }

    x = pixels.recolor_from(
      edit colors,
      base + x,
      base + span_end,
      @target,
      @filled,
      heading * Int(span.size),
    ) - base

    if start == span.x { @look_outside(colors, start - 1, y, 1) }
    if x == span_end { @look_outside(colors, x, y, 1) }
    if heading == 0 {
      @add_probe(y - 1, start, x, -1)
      @add_probe(y + 1, start, x, 1)
    } else {
      @add_probe(y + heading, start, x, heading)
      if start < left { @add_probe(y - heading, start, left, -heading) }
      if x > right { @add_probe(y - heading, right, x, -heading) }
    }

    if x >= right { return }
  }
}

// Looks at `size` pixels of a row from (x, y) on, which aren't stored there, and adds seeds for
// those that need filling.
fn Flood.look_outside(edit self, colors: [Color], x: Int, y: Int, size: Int) {
  if size == 1 {
    index = @folding.index_at(x, y) else return
    if is_same(colors[index], @target) { @seeds.push(u32(index)) }
    return
  }

  (left, right) = @folding.clip(y, x, x + size)
  @folding.each_run(@folding.lattice.reduce(Vector { x: left, y }), right - left, run => {
    if run.lowest_index() is some(start) {
      @add_seeds_between(colors, start, start + run.size)
    } else {
      run.each_index((_, index) => {
        if is_same(colors[index], @target) { @seeds.push(u32(index)) }
      })
    }
  })
}

// One seed is enough for each unbroken group, since the fill spreads from it to the rest.
simd fn Flood.add_seeds_between(edit self, colors: [Color], start: Int, end: Int) {
  var at = pixels.find_color(colors, start, end, @target)
  while at < end {
    @seeds.push(u32(at))
    at = pixels.find_color(colors, pixels.skip_color(colors, at, end, @target), end, @target)
  }
}
