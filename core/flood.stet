// Fills a region, working only in the patch.
//
// Every symmetry takes neighbors to neighbors, so the pixels beside any copy of a stored pixel are
// copies of those beside the stored one. Inside the patch, this is a scanline fill. At its edge,
// folding a neighbor finds where the fill comes back in, whether that edge is a mirror, a glide, a
// turn or the end of the repeat.
//
// proofs/flood shows that it never leaves its region, and proofs/reach that it reaches all of it.

import ./color { Color }
import ./draft as drafts { Draft }
import ./folding { Folding, is_near }
import ./group { Vector }
import ./patch { Span, is_stored }
import ./pixels { is_same }
import ./plane { Point, spot_of }
import ./region as regions { Region, are_neighbors }
import ./runs { Run }
import ./tiling { Chain, Spot, spot }

part proofs/flood, proofs/reach

// Pixels of row y, from `left` up to `right`, that are next to the region. The fill got there going
// down (1) or up (-1), so the ones behind them are filled. A heading of 0 says nothing of those.
data Probe { y: i32, left: u16, right: u16, heading: i8 }

type Flood {
  folding: read Folding,
  target: Color,
  filled: Color,
  probes: List<Probe> = [],

  // Indexes at which the fill has come back into the patch. They wait until there are no probes,
  // since by then most have been filled, and needn't be located.
  seeds: List<u32>,
  region: ProofOnly<Region>,
}
  claim identical(@region.folding, @folding) and @region.colors.size == @folding.patch.size
  claim @region.color() == @target and @filled != @target

// Lays paint over the pixel at `start`, and over each of the same color that's joined to it by
// their sides. It notes the changes in the draft.
pub fn fill(folding: Folding, edit colors: [Color], start: Point, paint: Color, edit draft: Draft) {
  spec region = Region { folding, colors: old colors, start: spot_of(start) }
  proved require colors.size == folding.patch.size, draft.before == colors, draft.leads_to(colors)
  claim draft.leads_to(colors) and draft.before == old colors and draft.noting == old draft.noting
  claim every i in 0..colors.size {
    colors[i] == if region.has(i) { paint.over((old colors)[i]) } else { (old colors)[i] }
  }

  proof regions.region_is_one_color(region)
  first = folding.index_at(start.x, start.y) else return

  // The region is all one color, so one blend serves for all of it. A pixel that's been filled no
  // longer has that color, and so can't be filled again.
  target = colors[first]
  filled = paint.over(target)
  if filled == target { return }

  proof regions.region_has_start(region)
  var flood = Flood { folding, target, filled, seeds: [u32(first)], region: proof_only(region) }

  // A seed stays on the list until it's filled, and is dropped when it comes up again.
  while flood.seeds.last() is some(seed) {
    invariant identical(flood.region, region) and flood.filled == filled and flood.is_sound(colors)
    invariant flood.probes.is_empty() and flood.progress(colors).is_enclosed(no_gap())

    // Here and in the loops below, the draft keeps up with each stretch that's filled.
    invariant is_noted(region, colors, draft) and draft.noting == old draft.noting
    decreases (count_of(colors, target), flood.seeds.size)

    spec before = flood.progress(colors)
    if not is_same(colors[seed], target) {
      _ = flood.seeds.pop()
      proof enclosure_stays(flood.progress(colors), no_gap(), before, no_gap())
      continue
    }

    span = folding.patch.span_holding(seed)
    x = Int(seed) - span.first + span.x
    proof span_is_laid_out(region, span)
    prove region.index(spot(x, span.y)) == seed
    flood.add_probe(span.y, x, x + 1, 0)
    proof enclosure_stays(flood.progress(colors), no_gap(), before, no_gap())
    flood.spread(edit colors, edit draft)
    proof fewer_are_left(region, colors, before.colors, target)
  }

  proof region_is_done(flood.progress(colors))
}

inline fn Flood.add_probe(edit self, y: Int, left: Int, right: Int, heading: i8) {
  @probes.push(Probe { y: i32(y), left: u16(left), right: u16(right), heading })
}

simd fn Flood.spread(edit self, edit colors: [Color], edit draft: Draft) {
  proved require @is_sound(colors), @progress(colors).is_enclosed(no_gap())
  proved require is_noted(@region, colors, draft)
  claim is_noted(@region, colors, draft) and draft.noting == old draft.noting
  claim @is_sound(colors) and @progress(colors).is_enclosed(no_gap()) and @probes.is_empty()
  claim only_fills(@region, colors, old colors)
  claim if (old @probes).last() is some(first) { has_filled_start(@region, colors, first) }

  while @probes.last() is some(probe) {
    invariant @is_sound(colors) and @progress(colors).is_enclosed(no_gap())
    invariant is_noted(@region, colors, draft) and draft.noting == old draft.noting
    invariant if (old @probes).last() is some(first) {
      @probes == old @probes or has_filled_start(@region, colors, first)
    }

    decreases (count_of(colors, @target), @probes.size)

    spec before = @progress(colors)
    _ = @probes.pop()
    proof enclosure_stays(@progress(colors), probe.rest(probe.left), before, no_gap())
    @follow(edit colors, edit draft, probe)
    proof fewer_are_left(@region, colors, before.colors, @target)
  }
}

spec fn Probe.rest(self, left: Int) -> Gap { Gap { y: @y, left, right: @right } }

// Fills the probe's pixels that are stored where they are, and looks at the others.
inline fn Flood.follow(edit self, edit colors: [Color], edit draft: Draft, probe: Probe) {
  proved require @is_sound(colors), @progress(colors).is_enclosed(probe.rest(probe.left))
  proved require are_fair_probes(@region, [probe]), have_come_from_filled(@region, colors, [probe])
  proved require is_noted(@region, colors, draft)
  claim is_noted(@region, colors, draft) and draft.noting == old draft.noting
  claim @is_sound(colors) and @progress(colors).is_enclosed(no_gap())
  claim only_fills(@region, colors, old colors) and has_filled_start(@region, colors, probe)
  claim @probes == old @probes or has_filled_any(@region, colors, old colors)

  var done: Int = probe.left
  if 0 <= probe.y < @folding.lattice.height {
    spans = @folding.patch.spans_from(Vector { x: done, y: probe.y })
    for at, span in spans {
      invariant @is_sound(colors) and @progress(colors).is_enclosed(probe.rest(done))
      invariant probe.left <= done <= probe.right and only_fills(@region, colors, old colors)
      invariant every later in at..spans.size { done < spans[later].end() }
      invariant @probes == old @probes or has_filled_any(@region, colors, old colors)
      invariant is_noted(@region, colors, draft) and draft.noting == old draft.noting
      invariant if at == 0 { done == probe.left } else { has_filled_start(@region, colors, probe) }

      if span.x >= probe.right { break }
      start = max(done, span.x)
      @skip_gap(colors, probe, done, start)
      done = min(span.end(), probe.right)
      proof span_is_laid_out(@region, span)
      @fill_in_span(
        edit colors,
        edit draft,
        span,
        start,
        done,
        probe.heading,
        proof_only(probe.rest(start)),
      )
      proof gap_shrinks(@progress(colors), @progress(colors), probe.rest(start), done)
    }
  }

  @skip_gap(colors, probe, done, probe.right)
  proof enclosure_stays(@progress(colors), no_gap(), @progress(colors), probe.rest(probe.right))
}

// Deals with a part of a probe that isn't stored where it is, and may be empty.
inline fn Flood.skip_gap(edit self, colors: [Color], probe: Probe, left: Int, right: Int) {
  proved require @is_sound(colors), @progress(colors).is_enclosed(probe.rest(left))
  proved require 0 <= left <= right <= probe.right, are_fair(@region, probe.y, left, right)
  claim @is_sound(colors) and @progress(colors).is_enclosed(probe.rest(right))

  if left == right { return }
  @look_outside(colors, left, probe.y, right - left)
  proof gap_shrinks(@progress(colors), (old self).progress(colors), probe.rest(left), right)
}

// Fills each stretch of the region that has a pixel from `left` up to `right`.
inline fn Flood.fill_in_span(
  edit self,
  edit colors: [Color],
  edit draft: Draft,
  span: Span,
  left: Int,
  right: Int,
  heading: i8,
  gap: ProofOnly<Gap>,
) {
  proved require @is_sound(colors), @progress(colors).is_enclosed(gap), is_laid_out(@region, span)
  proved require span.x <= left <= right <= span.end(), are_fair(@region, span.y, left, right)
  proved require heading == 0
    or (heading.abs() == 1 and are_done(@region, colors, span.y - heading, left, right))
  proved require is_noted(@region, colors, draft)
  claim is_noted(@region, colors, draft) and draft.noting == old draft.noting
  claim @is_sound(colors) and @progress(colors).is_enclosed(gap)
  claim only_fills(@region, colors, old colors) and are_done(@region, colors, span.y, left, right)
  claim @probes == old @probes or has_filled_any(@region, colors, old colors)

  // Adding this to an x gives its index.
  base = Int(span.first) - span.x
  var x = left
  while x < right {
    invariant @is_sound(colors) and @progress(colors).is_enclosed(gap)
    invariant left <= x <= span.end() and only_fills(@region, colors, old colors)
    invariant every i in base + left..base + x { colors[i] != @target }
    invariant @probes == old @probes or has_filled_any(@region, colors, old colors)
    invariant is_noted(@region, colors, draft) and draft.noting == old draft.noting
    decreases max(right - x, 0)

    x = pixels.find_color(colors, base + x, base + right, @target) - base
    if x == right { return }
    spec before = @progress(colors)
    (start, end) = @fill_stretch(edit colors, span, x, x > left, heading)
    spec earlier = draft
    draft.note(base + start, base + end, @target, @filled)
    proof drafts.note_is_right(
      draft,
      colors,
      earlier,
      before.colors,
      base + start,
      base + end,
      @target,
      @filled,
    )
    @look_at_ends(colors, span, start, end)
    spec looked = @progress(colors)
    @probe_around(span.y, start, end, left, right, heading, proof_only(colors))
    proof trails_stay(@progress(colors), looked)
    proof stretch_is_enclosed(@progress(colors), before, gap, span, start, end)
    x = end
  }
}

// A stretch that stops short of an end of its span stops at another color.
inline fn Flood.look_at_ends(edit self, colors: [Color], span: Span, start: Int, end: Int) {
  spec base = span.first - span.x
  proved require @stays_inside(colors), are_fair_seeds(@region, @seeds), is_laid_out(@region, span)
  proved require span.x <= start < end <= span.end(), has_fair_border(@region, span.y, start, end)
  proved require start == span.x or colors[base + start - 1] != @target
  proved require end == span.end() or colors[base + end] != @target
  claim are_fair_seeds(@region, @seeds) and (old @seeds).is_prefix_of(@seeds)
  claim @progress(colors).has_seen_pixel(spot(start - 1, span.y))
  claim @progress(colors).has_seen_pixel(spot(end, span.y))

  if start == span.x { @look_at(colors, start - 1, span.y) }
  if end == span.end() { @look_at(colors, end, span.y) }
}

// Fills the span's stretch of the region that has column x, and returns its two ends.
inline fn Flood.fill_stretch(
  self,
  edit colors: [Color],
  span: Span,
  x: Int,
  starts_here: Bool,
  heading: i8,
) -> (Int, Int) {
  proved require @stays_inside(colors), is_laid_out(@region, span), span.x <= x < span.end()
  proved require colors[span.first - span.x + x] == @target, is_fair(@region, spot(x, span.y))
  proved require not starts_here or (x > span.x and colors[span.first - span.x + x - 1] != @target)
  claim pixels.is_recolored(
    colors,
    old colors,
    span.first - span.x + result.0,
    span.first - span.x + result.1,
    @target,
    @filled,
  )
  claim result.0 == span.x or colors[span.first - span.x + result.0 - 1] != @target
  claim result.1 == span.end() or colors[span.first - span.x + result.1] != @target
  claim only_fills(@region, colors, old colors)
    and are_done(@region, colors, span.y, result.0, result.1)
  claim @stays_inside(colors) and span.x <= result.0 <= x < result.1 <= span.end()
  claim has_fair_border(@region, span.y, result.0, result.1)

  base = Int(span.first) - span.x
  start = if starts_here {
    x
  } else {
    pixels.recolor_before(edit colors, span.first, base + x, @target, @filled) - base
  }

  next_row = heading * Int(span.size)
  end = pixels.recolor_from(edit colors, base + x, base + span.end(), @target, @filled, next_row)
    - base
  prove pixels.is_recolored(colors, old colors, base + start, base + end, @target, @filled)
  proof stretch_is_fair(@region, span, start, end, x)
  (start, end)
}

// Adds probes above and below a stretch, apart from where a probe from `left` up to `right` came
// from.
inline fn Flood.probe_around(
  edit self,
  y: Int,
  start: Int,
  end: Int,
  left: Int,
  right: Int,
  heading: i8,
  colors: ProofOnly<List<Color>>,
) {
  proved require are_fair_probes(@region, @probes), has_fair_border(@region, y, start, end)
  proved require start < end, start < right, left < end, heading.abs() <= 1
  proved require have_come_from_filled(@region, colors, @probes),
    are_done(@region, colors, y, start, end)
  proved require heading == 0 or are_done(@region, colors, y - heading, left, right)
  claim are_fair_probes(@region, @probes) and have_come_from_filled(@region, colors, @probes)
  claim (old @probes).is_prefix_of(@probes) and every x in start..end {
    @progress(colors).minds(spot(x, y - 1)) and @progress(colors).minds(spot(x, y + 1))
  }

  if heading == 0 {
    @add_probe(y - 1, start, end, -1)
    @add_probe(y + 1, start, end, 1)
  } else {
    @add_probe(y + heading, start, end, heading)
    if start < left { @add_probe(y - heading, start, left, -heading) }
    if end > right { @add_probe(y - heading, right, end, -heading) }
  }
}

// Adds a seed for a pixel that isn't stored where it is, if it needs filling.
fn Flood.look_at(edit self, colors: [Color], x: Int, y: Int) {
  proved require is_near(x, y)
  proved require @stays_inside(colors),
    are_fair_seeds(@region, @seeds),
    is_fair(@region, spot(x, y))
  claim are_fair_seeds(@region, @seeds) and (old @seeds).is_prefix_of(@seeds)
  claim never panics
  claim not @region.shows(spot(x, y)) or @progress(colors).is_seeded(@region.index(spot(x, y)))

  index = @folding.index_at(x, y) else return
  if is_same(colors[index], @target) { @seeds.push(u32(index)) }
}

// Does the same for `size` pixels of a row, from (x, y) on.
fn Flood.look_outside(edit self, colors: [Color], x: Int, y: Int, size: Int) {
  proved require @stays_inside(colors), are_fair_seeds(@region, @seeds)
  proved require size > 0, is_near(x, y), is_near(x + size, y), are_fair(@region, y, x, x + size)
  claim never panics
  claim are_fair_seeds(@region, @seeds) and (old @seeds).is_prefix_of(@seeds)
  claim @progress(colors).has_seen_row(y, x, x + size)

  if size == 1 {
    @look_at(colors, x, y)
    return
  }

  (left, right) = @folding.clip(y, x, x + size)
  var done = left
  while done < right {
    invariant left <= done <= right and @progress(colors).has_seen_row(y, left, done)
    decreases right - done

    spec before = @progress(colors)
    run = @folding.run_from(done, y, right - done)
    if run.lowest_index() is some(start) {
      proof level_run_is_fair(@region, run, y, start)
      proof level_run_is_unbroken(@region, run, y, start)
      @add_seeds_between(colors, start, start + run.size)
    } else {
      @add_seeds_along(colors, run, y)
    }

    proof seen_stays(@progress(colors), before)
    done += run.size
  }
}

inline fn Flood.add_seeds_along(edit self, colors: [Color], run: Run, y: Int) {
  proved require @stays_inside(colors), are_fair_seeds(@region, @seeds)
  proved require run.is_small(),
    is_run_at(@region, run, y),
    are_fair(@region, y, run.x, run.x + run.size)
  claim are_fair_seeds(@region, @seeds) and (old @seeds).is_prefix_of(@seeds)
  claim never panics
  claim @progress(colors).has_seen_row(y, run.x, run.x + run.size)

  var walk = run.walk_from(0)
  for x in run.x..run.x + run.size {
    invariant walk.is_at(run, x - run.x)
    invariant every seen in run.x..x { @progress(colors).is_seeded(@region.index(spot(seen, y))) }

    index = walk.index
    prove @region.shows(spot(x, y))
      and @region.index(spot(x, y)) == index
      and is_fair(@region, spot(x, y))
    proof patch.index_is_in_patch(@folding.patch.group, spot(x, y))
    if is_same(colors[index], @target) { @seeds.push(u32(index)) }
    walk.advance()
  }
}

// One seed is enough for each unbroken streak, since the fill spreads from it to the rest.
simd fn Flood.add_seeds_between(edit self, colors: [Color], start: Int, end: Int) {
  proved require @stays_inside(colors),
    are_fair_seeds(@region, @seeds),
    0 <= start <= end <= colors.size
  proved require every i in start..end {
    @region.colors.get(i) != @region.color() or @region.has(i)
  }

  proved require is_unbroken(@region, start, end)
  claim are_fair_seeds(@region, @seeds) and (old @seeds).is_prefix_of(@seeds)
  claim every i in start..end { @progress(colors).has_seen(i) }

  var at = pixels.find_color(colors, start, end, @target)
  while at < end {
    invariant start <= at <= end and (at == end or colors[at] == @target)
    invariant every i in start..at { @progress(colors).has_seen(i) }
    decreases end - at

    spec before = @progress(colors)
    @seeds.push(u32(at))
    streak_end = pixels.skip_color(colors, at, end, @target)
    proof trails_stay(@progress(colors), before)
    proof streak_is_seen(@progress(colors), at, streak_end)
    at = pixels.find_color(colors, streak_end, end, @target)
  }
}
