// Fills a region, working only in the patch.
//
// Every symmetry takes neighbors to neighbors, so the pixels beside any copy of a stored pixel are
// copies of those beside the stored one. Inside the patch, this is a scanline fill. At its edge,
// folding a neighbor finds where the fill comes back in, whether that edge is a mirror, a glide, a
// turn or the end of the repeat.

import ./color { Color }
import ./folding { Folding }
import ./group { Vector }
import ./patch { Span }
import ./pixels { is_same }
import ./plane { Point, spot_of }
import ./region as regions { Region, are_neighbors }
import ./runs { Run }
import ./tiling { Spot, spot }

part proofs/flood

// Pixels of row y, from `left` up to `right`, that are next to the region. The fill got there going
// down (1) or up (-1), so the ones behind them are filled. A heading of 0 says nothing of those.
data Probe { y: i32, left: u16, right: u16, heading: i8 }

type Flood {
  folding: read Folding,
  target: Color,
  filled: Color,
  probes: List<Probe> = [],

  // Indexes at which the fill has come back into the patch. They wait until there are no probes,
  // since by then most have been filled, and needn't be located.
  seeds: List<u32>,
  region: ProofOnly<Region>,
}
  claim identical(@region.folding, @folding) and @region.colors.size == @folding.patch.size
  claim @region.color() == @target and @filled != @target

// Lays paint over the pixel at `start`, and over each of the same color that's joined to it by
// their sides.
pub fn fill(folding: Folding, edit colors: [Color], start: Point, paint: Color) {
  spec region = Region { folding, colors: old colors, start: spot_of(start) }
  proved require colors.size == folding.patch.size
  claim every i in 0..colors.size {
    colors[i] == (old colors)[i] or (region.has(i) and colors[i] == paint.over((old colors)[i]))
  }

  // The region is all one color, so one blend serves for all of it. A pixel that's been filled no
  // longer has that color, and so can't be filled again.
  proof regions.region_is_one_color(region)
  first = folding.index_at(start.x, start.y) else return
  target = colors[first]
  filled = paint.over(target)
  if filled == target { return }

  proof regions.region_has_start(region)
  var flood = Flood { folding, target, filled, seeds: [u32(first)], region: proof_only(region) }
  while flood.seeds.pop() is some(seed) {
    invariant identical(flood.region, region) and flood.filled == filled and flood.is_sound(colors)

    if not is_same(colors[seed], target) { continue }
    span = folding.patch.span_holding(seed)
    x = Int(seed) - span.first + span.x
    proof span_is_laid_out(region, span)
    prove region.index(spot(x, span.y)) == seed
    flood.add_probe(span.y, x, x + 1, 0)
    flood.spread(edit colors)
  }
}

inline fn Flood.add_probe(edit self, y: Int, left: Int, right: Int, heading: i8) {
  @probes.push(Probe { y: i32(y), left: u16(left), right: u16(right), heading })
}

simd fn Flood.spread(edit self, edit colors: [Color]) {
  proved require @is_sound(colors)
  claim @is_sound(colors)

  while @probes.pop() is some(probe) {
    invariant @is_sound(colors)

    @follow(edit colors, probe)
  }
}

// Fills the probe's pixels that are stored where they are, and looks at the others.
inline fn Flood.follow(edit self, edit colors: [Color], probe: Probe) {
  proved require @is_sound(colors), are_fair_probes(@region, [probe])
  claim @is_sound(colors)

  var done: Int = probe.left
  if 0 <= probe.y < @folding.lattice.height {
    spans = @folding.patch.spans_from(Vector { x: done, y: probe.y })
    for at, span in spans {
      invariant @is_sound(colors) and probe.left <= done <= probe.right
      invariant every later in at..spans.size { done < spans[later].end() }

      if span.x >= probe.right { break }
      if span.x > done { @look_outside(colors, done, probe.y, span.x - done) }
      end = min(span.end(), probe.right)
      proof span_is_laid_out(@region, span)
      @fill_in_span(edit colors, span, max(done, span.x), end, probe.heading)
      done = end
    }
  }

  if done < probe.right { @look_outside(colors, done, probe.y, probe.right - done) }
}

// Fills each stretch of the region that has a pixel from `left` up to `right`.
inline fn Flood.fill_in_span(
  edit self,
  edit colors: [Color],
  span: Span,
  left: Int,
  right: Int,
  heading: i8,
) {
  proved require @is_sound(colors), is_laid_out(@region, span), heading.abs() <= 1
  proved require span.x <= left <= right <= span.end(), are_fair(@region, span.y, left, right)
  claim @is_sound(colors)

  // Adding this to an x gives its index.
  base = Int(span.first) - span.x
  var x = left
  loop {
    invariant @is_sound(colors) and left <= x <= right
    decreases right - x

    x = pixels.find_color(colors, base + x, base + right, @target) - base
    if x >= right { return }
    (start, end) = @fill_stretch(edit colors, span, x, x > left, heading)
    if start == span.x { @look_outside(colors, start - 1, span.y, 1) }
    if end == span.end() { @look_outside(colors, end, span.y, 1) }
    @probe_around(span.y, start, end, left, right, heading)
    if end >= right { return }
    x = end
  }
}

// Fills the span's stretch of the region that has column x, and returns its two ends.
inline fn Flood.fill_stretch(
  self,
  edit colors: [Color],
  span: Span,
  x: Int,
  starts_here: Bool,
  heading: i8,
) -> (Int, Int) {
  proved require @stays_inside(colors), is_laid_out(@region, span), span.x <= x < span.end()
  proved require colors[span.first - span.x + x] == @target, is_fair(@region, spot(x, span.y))
  claim @stays_inside(colors) and span.x <= result.0 <= x < result.1 <= span.end()
  claim has_fair_border(@region, span.y, result.0, result.1)

  base = Int(span.first) - span.x
  start = if starts_here {
    x
  } else {
    pixels.recolor_before(edit colors, span.first, base + x, @target, @filled) - base
  }

  next_row = heading * Int(span.size)
  end = pixels.recolor_from(edit colors, base + x, base + span.end(), @target, @filled, next_row)
    - base
  prove pixels.is_recolored(colors, old colors, base + start, base + end, @target, @filled)
  proof stretch_is_fair(@region, span, start, end, x)
  (start, end)
}

// Adds probes above and below a stretch, apart from where a probe from `left` up to `right` came
// from.
inline fn Flood.probe_around(
  edit self,
  y: Int,
  start: Int,
  end: Int,
  left: Int,
  right: Int,
  heading: i8,
) {
  proved require are_fair_probes(@region, @probes), has_fair_border(@region, y, start, end)
  proved require start < end, start < right, left < end, heading.abs() <= 1
  claim are_fair_probes(@region, @probes)

  if heading == 0 {
    @add_probe(y - 1, start, end, -1)
    @add_probe(y + 1, start, end, 1)
  } else {
    @add_probe(y + heading, start, end, heading)
    if start < left { @add_probe(y - heading, start, left, -heading) }
    if end > right { @add_probe(y - heading, right, end, -heading) }
  }
}

// Looks at `size` pixels of a row from (x, y) on, which aren't stored there, and adds seeds for
// those that need filling.
fn Flood.look_outside(edit self, colors: [Color], x: Int, y: Int, size: Int) {
  proved require @stays_inside(colors), are_fair_seeds(@region, @seeds)
  proved require size > 0, are_fair(@region, y, x, x + size)
  claim are_fair_seeds(@region, @seeds)

  if size == 1 {
    index = @folding.index_at(x, y) else return
    prove is_fair(@region, spot(x, y))
    if is_same(colors[index], @target) { @seeds.push(u32(index)) }
    return
  }

  (left, right) = @folding.clip(y, x, x + size)
  var done = left
  while done < right {
    invariant left <= done and are_fair_seeds(@region, @seeds)
    decreases right - done

    run = @folding.run_from(done, y, right - done)
    prove is_run_at(@region, run, y) and are_fair(@region, y, run.x, run.x + run.size)
    if run.lowest_index() is some(start) {
      proof level_run_is_fair(@region, run, y, start)
      @add_seeds_between(colors, start, start + run.size)
    } else {
      @add_seeds_along(colors, run, y)
    }

    done += run.size
  }
}

inline fn Flood.add_seeds_along(edit self, colors: [Color], run: Run, y: Int) {
  proved require @stays_inside(colors), are_fair_seeds(@region, @seeds)
  proved require is_run_at(@region, run, y), are_fair(@region, y, run.x, run.x + run.size)
  claim are_fair_seeds(@region, @seeds)

  var index = run.first, step = run.step
  for x in run.x..run.x + run.size {
    invariant index == run.index_for(x - run.x) and step == run.step + (x - run.x) * run.bend
    invariant are_fair_seeds(@region, @seeds)

    prove @region.shows(spot(x, y))
      and @region.index(spot(x, y)) == index
      and is_fair(@region, spot(x, y))
    if is_same(colors[index], @target) { @seeds.push(u32(index)) }
    (index, step) = (index + step, step + run.bend)
  }
}

// One seed is enough for each unbroken group, since the fill spreads from it to the rest.
simd fn Flood.add_seeds_between(edit self, colors: [Color], start: Int, end: Int) {
  proved require @stays_inside(colors),
    are_fair_seeds(@region, @seeds),
    0 <= start <= end <= colors.size
  proved require every i in start..end {
    @region.colors.get(i) != @region.color() or @region.has(i)
  }

  claim are_fair_seeds(@region, @seeds)

  var at = pixels.find_color(colors, start, end, @target)
  while at < end {
    invariant start <= at <= end and (at == end or colors[at] == @target)
    invariant are_fair_seeds(@region, @seeds)
    decreases end - at

    @seeds.push(u32(at))
    at = pixels.find_color(colors, pixels.skip_color(colors, at, end, @target), end, @target)
  }
}
