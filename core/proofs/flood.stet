// What's true of a fill while it's under way.

part of flood

// Whether a pixel may be filled if it has the region's color.
spec fn is_fair(region: Region, pixel: Spot) -> Bool {
  not region.is_open(pixel) or region.has(region.index(pixel))
}

spec fn are_fair(region: Region, y: Int, left: Int, right: Int) -> Bool {
  every x in left..right { is_fair(region, spot(x, y)) }
}

// Whether each pixel is as it was, or is in the region and has been filled.
spec fn Flood.stays_inside(self, colors: [Color]) -> Bool {
  colors.size == @region.colors.size and every i in 0..colors.size {
    colors[i] == @region.colors[i] or (colors[i] == @filled and @region.has(i))
  }
}

// Whether the draft is right about what's been filled so far.
spec fn is_noted(region: Region, colors: [Color], draft: Draft) -> Bool {
  draft.before == region.colors and draft.leads_to(colors)
}

spec fn are_fair_seeds(region: Region, seeds: [u32]) -> Bool {
  every seed in seeds { seed < region.colors.size and region.has(seed) }
}

spec fn are_fair_probes(region: Region, probes: [Probe]) -> Bool {
  every probe in probes {
    probe.left < probe.right
      and probe.heading.abs() <= 1
      and are_fair(region, probe.y, probe.left, probe.right)
  }
}

// Whether nothing outside the region has been filled, or is waiting to be.
spec fn Flood.is_sound(self, colors: [Color]) -> Bool {
  have_come_from_filled(@region, colors, @probes)
    and @stays_inside(colors)
    and are_fair_seeds(@region, @seeds)
    and are_fair_probes(@region, @probes)
}

// Whether each pixel of a span has the index that its place there gives it.
spec fn is_laid_out(region: Region, span: Span) -> Bool {
  span.first + span.size <= region.colors.size and every x in span.x..span.x + span.size {
    is_stored(region.folding.patch.group, spot(x, span.y))
      and region.shows(spot(x, span.y))
      and region.index(spot(x, span.y)) == span.first + x - span.x
  }
}

proof fn span_is_laid_out(region: Region, span: Span) {
  spec group = region.folding.patch.group

  require span.is_right(group), region.colors.size == region.folding.patch.size

  claim is_laid_out(region, span)

  prove every x in span.x..span.x + span.size {
    region.index(spot(x, span.y)) == span.first + x - span.x
  }

  patch.index_is_in_patch(group, spot(span.x + span.size - 1, span.y))
}

spec fn are_open(region: Region, y: Int, left: Int, right: Int) -> Bool {
  every x in left..right { region.is_open(spot(x, y)) }
}

proof fn stretch_is_in_region(region: Region, y: Int, left: Int, right: Int, from: Int, x: Int) {
  require are_open(region, y, left, right), left <= from < right, left <= x < right
  require region.has(region.index(spot(from, y)))
  claim region.has(region.index(spot(x, y)))
  decreases (x - from).abs()

  if x != from {
    nearer = if x > from { x - 1 } else { x + 1 }
    stretch_is_in_region(region, y, left, right, from, nearer)
    regions.region_spreads(region, spot(nearer, y), spot(x, y))
  }
}

spec fn has_fair_border(region: Region, y: Int, left: Int, right: Int) -> Bool {
  are_fair(region, y - 1, left, right)
    and are_fair(region, y + 1, left, right)
    and is_fair(region, spot(left - 1, y))
    and is_fair(region, spot(right, y))
}

proof fn beside_stretch_is_fair(
  region: Region,
  y: Int,
  left: Int,
  right: Int,
  from: Int,
  x: Int,
  beside: Spot,
) {
  require are_open(region, y, left, right), left <= from < right, left <= x < right
  require region.has(region.index(spot(from, y))), are_neighbors(spot(x, y), beside)
  claim is_fair(region, beside)

  stretch_is_in_region(region, y, left, right, from, x)
  if region.is_open(beside) { regions.region_spreads(region, spot(x, y), beside) }
}

// A stretch of the region's color that has one pixel in the region is all in it.
proof fn stretch_is_fair(region: Region, span: Span, left: Int, right: Int, from: Int) {
  spec base = span.first - span.x

  require is_laid_out(region, span), span.x <= left <= from < right <= span.x + span.size
  require every i in base + left..base + right { region.colors.get(i) == region.color() }
  require is_fair(region, spot(from, span.y))

  claim every i in base + left..base + right { region.has(i) }
  claim has_fair_border(region, span.y, left, right)

  y = Int(span.y)

  prove every i in base + left..base + right { region.has(i) } by {
    stretch_is_in_region(region, y, left, right, from, i - base)
  }

  prove every x in left..right {
    is_fair(region, spot(x, y - 1)) and is_fair(region, spot(x, y + 1))
  } by {
    beside_stretch_is_fair(region, y, left, right, from, x, spot(x, y - 1))
    beside_stretch_is_fair(region, y, left, right, from, x, spot(x, y + 1))
  }

  beside_stretch_is_fair(region, y, left, right, from, left, spot(left - 1, y))
  beside_stretch_is_fair(region, y, left, right, from, right - 1, spot(right, y))
}

// Whether the run has the indexes of its pixels, which are on the sheet, from (x, y) on.
spec fn is_run_at(region: Region, run: Run, y: Int) -> Bool {
  run.size > 0 and every x in run.x..run.x + run.size {
    region.shows(spot(x, y)) and region.index(spot(x, y)) == run.index_for(x - run.x)
  }
}

// Returns which pixel of a level run is stored at an index.
spec fn column_of(run: Run, index: Int) -> Int { run.x + (index - run.first).abs() }

proof fn level_run_is_fair(region: Region, run: Run, y: Int, start: Int) {
  require is_run_at(region, run, y), run.lowest_index() == start
  require are_fair(region, y, run.x, run.x + run.size),
    region.colors.size == region.folding.patch.size
  claim 0 <= start and start + run.size <= region.colors.size
  claim every i in start..start + run.size {
    region.colors.get(i) != region.color() or region.has(i)
  }

  prove every i in start..start + run.size {
    0 <= i < region.colors.size and (region.colors.get(i) != region.color() or region.has(i))
  } by {
    pixel = spot(column_of(run, i), y)
    patch.index_is_in_patch(region.folding.patch.group, pixel)
  }
}

spec fn count_of(colors: [Color], color: Color) -> Int {
  claim result >= 0

  last = colors.last() else return 0
  count_of(colors[..colors.size - 1], color) + Int(last == color)
}

spec fn has_filled_any(region: Region, after: [Color], before: [Color]) -> Bool {
  any i in 0..after.size { is_done(region, after, i) and not is_done(region, before, i) }
}

// A probe that starts at a stored pixel fills it, and doesn't just add a seed.
spec fn has_filled_start(region: Region, colors: [Color], probe: Probe) -> Bool {
  start = spot(probe.left, probe.y)
  not is_stored(region.folding.patch.group, start) or is_done(region, colors, region.index(start))
}

// So a fill ends, since it only adds to its work when it has filled something.
proof fn fewer_are_left(region: Region, after: [Color], before: [Color], target: Color) {
  require region.color() == target, only_fills(region, after, before)
  claim count_of(after, target) + Int(has_filled_any(region, after, before))
    <= count_of(before, target)
  decreases after.size

  if after.size > 0 {
    fewer_are_left(region, after[..after.size - 1], before[..after.size - 1], target)
  }
}
