// Why a fill reaches all of its region: each pixel beside a filled one is always accounted for.

part of flood

// How far a fill has got.
spec data Progress { region: Region, colors: List<Color>, seeds: List<u32>, probes: List<Probe> }

spec fn Flood.progress(self, colors: [Color]) -> Progress {
  Progress { region: @region, colors, seeds: @seeds, probes: @probes }
}

// Pixels of a row that have been taken from a probe, and are still to be looked at.
spec data Gap { y: Int, left: Int, right: Int }

spec fn Gap.holds(self, pixel: Spot) -> Bool { pixel.y == @y and @left <= pixel.x < @right }
spec fn no_gap() -> Gap { Gap { y: 0, left: 0, right: 0 } }

// Whether an index doesn't have the region's color, or has it no longer.
spec fn is_done(region: Region, colors: [Color], index: Int) -> Bool {
  colors.get(index) != region.color()
}

spec fn are_done(region: Region, colors: [Color], y: Int, left: Int, right: Int) -> Bool {
  every x in left..right { is_done(region, colors, region.index(spot(x, y))) }
}

// Whether there's nothing to fill in the row that each probe came from.
spec fn have_come_from_filled(region: Region, colors: [Color], probes: [Probe]) -> Bool {
  every probe in probes {
    probe.heading == 0 or are_done(region, colors, probe.y - probe.heading, probe.left, probe.right)
  }
}

spec fn only_fills(region: Region, after: [Color], before: [Color]) -> Bool {
  after.size == before.size
    and every i in 0..after.size { is_done(region, after, i) or not is_done(region, before, i) }
}

// Whether a fill spreads from this index to the next.
spec fn is_linked(region: Region, index: Int) -> Bool {
  opaque

  region.colors.get(index) == region.color() and any pixel: Spot {
    region.shows(pixel) and region.index(pixel) == index and region.is_beside(pixel, index + 1)
  }
}

spec fn are_linked(region: Region, start: Int, end: Int) -> Bool {
  every i in start..end { is_linked(region, i) }
}

spec fn Progress.is_seeded(self, index: Int) -> Bool {
  is_done(@region, @colors, index) or any seed in @seeds { seed == index }
}

// Whether an index is further along an unbroken streak than that streak's seed.
spec fn Progress.trails(self, index: Int) -> Bool {
  opaque

  any seed in 0..index { @is_seeded(seed) and are_linked(@region, seed, index) }
}

spec fn Progress.has_seen(self, index: Int) -> Bool {
  @is_seeded(index) or (not is_done(@region, @colors, index - 1) and @trails(index))
}

spec fn Progress.has_seen_pixel(self, pixel: Spot) -> Bool {
  not @region.shows(pixel) or @has_seen(@region.index(pixel))
}

spec fn Progress.is_probing(self, pixel: Spot) -> Bool {
  any probe in @probes { probe.y == pixel.y and probe.left <= pixel.x < probe.right }
}

spec fn Progress.is_filled(self, index: Int) -> Bool {
  is_done(@region, @colors, index) and not is_done(@region, @region.colors, index)
}

spec fn Progress.is_edge(self, pixel: Spot, beside: Spot) -> Bool {
  is_stored(@region.folding.patch.group, pixel)
    and @is_filled(@region.index(pixel))
    and are_neighbors(pixel, beside)
    and @region.shows(beside)
}

// An index can't be left to its streak once the one before it is filled, or nothing would reach it.
spec fn Progress.will_cross(self, from: Int, to: Int) -> Bool {
  @is_seeded(to) or (from != to - 1 and @trails(to))
}

// Whether the start, and each neighbor of a filled pixel, has been dealt with or is waiting.
spec fn Progress.is_enclosed(self, gap: Gap) -> Bool {
  opaque

  @is_seeded(@region.index(@region.start)) and every pixel: Spot, beside: Spot {
    if @is_edge(pixel, beside) {
      @will_cross(@region.index(pixel), @region.index(beside))
        or @is_probing(beside)
        or gap.holds(beside)
    }
  }
}

spec fn Progress.follows(self, before: Progress) -> Bool {
  identical(@region, before.region)
    and every i in 0..@colors.size { @is_seeded(i) or not before.is_seeded(i) }
}

spec fn Progress.is_valid(self) -> Bool {
  @colors.size == @region.colors.size and @region.color() is not none
}

proof fn trails_stay(now: Progress, before: Progress) {
  require now.follows(before), now.is_valid()
  claim every i in 0..now.colors.size { now.trails(i) or not before.trails(i) }
}

proof fn enclosure_stays(now: Progress, gap: Gap, before: Progress, old_gap: Gap) {
  require now.follows(before), now.is_valid(), before.is_enclosed(old_gap)
  require every pixel: Spot {
    if before.is_probing(pixel) or old_gap.holds(pixel) {
      now.is_probing(pixel) or gap.holds(pixel) or now.has_seen_pixel(pixel)
    }
  }

  require every pixel: Spot, beside: Spot {
    if now.is_edge(pixel, beside) and not before.is_filled(now.region.index(pixel)) {
      now.is_probing(beside) or now.has_seen_pixel(beside)
    }
  }

  claim now.is_enclosed(gap)

  trails_stay(now, before)
  prove every pixel: Spot, beside: Spot {
    if now.is_edge(pixel, beside) {
      now.will_cross(now.region.index(pixel), now.region.index(beside))
        or now.is_probing(beside)
        or gap.holds(beside)
    }
  }
}

// Whether seeds have been added, and nothing else has changed.
spec fn Progress.has_more_seeds(self, before: Progress) -> Bool {
  identical(@region, before.region)
    and @colors == before.colors
    and @probes == before.probes
    and before.seeds.is_prefix_of(@seeds)
}

spec fn Progress.has_seen_row(self, y: Int, left: Int, right: Int) -> Bool {
  every x in left..right { @has_seen_pixel(spot(x, y)) }
}

proof fn seen_stays(now: Progress, before: Progress) {
  require now.has_more_seeds(before), now.is_valid()
  claim now.follows(before)
  claim every pixel: Spot {
    now.has_seen_pixel(pixel) or not before.has_seen_pixel(pixel)
  }
}

proof fn gap_shrinks(now: Progress, before: Progress, gap: Gap, done: Int) {
  require now.has_more_seeds(before), now.is_valid(), before.is_enclosed(gap)
  require now.has_seen_row(gap.y, gap.left, done)
  claim now.is_enclosed(Gap { ..gap, left: done })

  prove every pixel: Spot {
    if gap.holds(pixel) and pixel.x < done { now.has_seen_pixel(pixel) }
  } by {
    prove now.has_seen_pixel(spot(pixel.x, gap.y))
  }

  enclosure_stays(now, Gap { ..gap, left: done }, before, gap)
}

proof fn only_one_is_stored(region: Region, a: Spot, b: Spot) {
  spec group = region.folding.patch.group

  require is_stored(group, a), is_stored(group, b), region.index(a) == region.index(b)

  claim a == b

  patch.related_share_an_index(group, a, b)
  patch.related_share_a_source(group, a, b)
}

spec fn Progress.minds(self, pixel: Spot) -> Bool { @is_probing(pixel) or @has_seen_pixel(pixel) }

proof fn stretch_is_enclosed(
  now: Progress,
  before: Progress,
  gap: Gap,
  span: Span,
  start: Int,
  end: Int,
) {
  spec base = span.first - span.x

  require identical(now.region, before.region), now.is_valid(), before.is_enclosed(gap)
  require before.seeds.is_prefix_of(now.seeds), before.probes.is_prefix_of(now.probes)
  require is_laid_out(now.region, span), span.x <= start < end <= span.x + span.size
  require now.colors.size == before.colors.size and every i in 0..now.colors.size {
    if base + start <= i < base + end {
      is_done(now.region, now.colors, i)
    } else {
      now.colors[i] == before.colors[i]
    }
  }

  require now.has_seen_pixel(spot(start - 1, span.y)), now.has_seen_pixel(spot(end, span.y))
  require every x in start..end {
    now.minds(spot(x, span.y - 1)) and now.minds(spot(x, span.y + 1))
  }

  claim now.is_enclosed(gap)

  region = now.region
  prove every pixel: Spot, beside: Spot {
    if now.is_edge(pixel, beside) and not before.is_filled(region.index(pixel)) {
      now.minds(beside)
    }
  } by {
    x = region.index(pixel) - base
    prove start <= x < end and region.index(spot(x, span.y)) == region.index(pixel)
    only_one_is_stored(region, pixel, spot(x, span.y))
    prove now.minds(spot(x, span.y - 1)) and now.minds(spot(x, span.y + 1))
    if beside.y == span.y and start <= beside.x < end {
      prove region.index(spot(beside.x, span.y)) == base + beside.x
    }
  }

  enclosure_stays(now, gap, before, gap)
}

// Whether a fill spreads from each index of a range that has the region's color to the next.
spec fn is_unbroken(region: Region, start: Int, end: Int) -> Bool {
  every i in start..end - 1 { is_done(region, region.colors, i) or is_linked(region, i) }
}

proof fn level_run_is_unbroken(region: Region, run: Run, y: Int, start: Int) {
  require is_run_at(region, run, y), run.lowest_index() == start
  claim is_unbroken(region, start, start + run.size)
  claim every x in run.x..run.x + run.size { start <= region.index(spot(x, y)) < start + run.size }

  prove every i in start..start + run.size - 1 {
    is_done(region, region.colors, i) or is_linked(region, i)
  } by {
    (pixel, next) = (spot(column_of(run, i), y), spot(column_of(run, i + 1), y))
    prove region.shows(next) and region.index(next) == i + 1 and are_neighbors(pixel, next)
  }
}

proof fn streak_is_seen(now: Progress, seed: Int, end: Int) {
  require now.is_seeded(seed), seed >= 0, are_linked(now.region, seed, end - 1)
  require every i in seed..end { not is_done(now.region, now.colors, i) }
  claim every i in seed..end { now.has_seen(i) }
}

spec fn Progress.is_finished(self) -> Bool {
  @is_valid() and @seeds.size == 0 and @probes.size == 0 and @is_enclosed(no_gap())
}

proof fn edge_is_crossed(now: Progress, pixel: Spot, beside: Spot) {
  spec region = now.region

  require now.is_finished(), now.is_filled(region.index(pixel))
  require region.shows(pixel), region.shows(beside), are_neighbors(pixel, beside)

  claim now.will_cross(region.index(pixel), region.index(beside))

  group = region.folding.patch.group
  stored = patch.source_of(group, pixel)
  patch.source_is_stored(group, pixel)
  regions.copies_have_same_neighbors(region, pixel, beside, stored)
}

proof fn streak_is_done(now: Progress, seed: Int, index: Int) {
  spec region = now.region

  require now.is_finished(), now.is_seeded(seed), seed <= index, are_linked(region, seed, index)

  claim is_done(region, now.colors, index)

  decreases index - seed

  if seed < index {
    streak_is_done(now, seed, index - 1)
    prove is_linked(region, index - 1) and now.is_filled(index - 1)
    prove every pixel: Spot, beside: Spot {
      if region.shows(pixel)
          and region.index(pixel) == index - 1
          and region.shows(beside)
          and are_neighbors(pixel, beside)
          and region.index(beside) == index {
        is_done(region, now.colors, index)
      }
    } by {
      edge_is_crossed(now, pixel, beside)
    }
  }
}

proof fn path_is_done(now: Progress, path: Chain, pixel: Spot) {
  spec region = now.region

  require now.is_finished(), region.is_path(path, pixel)

  claim is_done(region, now.colors, region.index(pixel))

  decreases path.pixels.size

  count = path.pixels.size
  if count > 1 {
    (last, index) = (path.pixels[count - 2], region.index(pixel))
    path_is_done(now, Chain { pixels: path.pixels[..count - 1] }, last)
    edge_is_crossed(now, last, pixel)
    prove every seed in 0..index {
      if now.is_seeded(seed) and are_linked(region, seed, index) {
        is_done(region, now.colors, index)
      }
    } by {
      streak_is_done(now, seed, index)
    }
  }
}

proof fn region_is_done(now: Progress) {
  require now.is_finished()
  claim every i in 0..now.colors.size {
    not now.region.has(i) or is_done(now.region, now.colors, i)
  }

  prove every path: Chain, pixel: Spot {
    if now.region.is_path(path, pixel) { is_done(now.region, now.colors, now.region.index(pixel)) }
  } by {
    path_is_done(now, path, pixel)
  }
}
