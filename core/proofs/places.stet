// Where each stored pixel goes in the patch, and how the spans record that.

part of patch

// Counts the stored pixels that come before (x, y) in reading order.
pub spec fn place(group: Group, x: Int, y: Int) -> Int {
  opaque

  claim 0 <= result <= max(y, 0) * group.lattice.width + max(x, 0)
  decreases (max(y, 0), max(x, 0))

  if x > 0 {
    return place(group, x - 1, y) + Int(is_stored(group, spot(x - 1, y)))
  }

  if y > 0 { place(group, group.lattice.width, y - 1) } else { 0 }
}

// Returns where any pixel of the plane is stored.
pub spec fn index_for(group: Group, pixel: Spot) -> Int {
  place(group, source_of(group, pixel).x, source_of(group, pixel).y)
}

pub proof fn places_along_row(group: Group, left: Int, right: Int, y: Int, are_stored: Bool) {
  require 0 <= left <= right, every x in left..right { is_stored(group, spot(x, y)) == are_stored }
  claim place(group, right, y) == place(group, left, y) + if are_stored { right - left } else { 0 }
  decreases right - left

  if left < right { places_along_row(group, left, right - 1, y, are_stored) }
}

proof fn stored_is_passed(group: Group, pixel: Spot, x: Int, y: Int) {
  require is_stored(group, pixel), precedes(pixel, spot(x, y)), x >= 0
  claim place(group, pixel.x, pixel.y) < place(group, x, y)
}

pub proof fn related_share_an_index(group: Group, a: Spot, b: Spot) {
  claim group.tiling.relates(a, b) == (index_for(group, a) == index_for(group, b))

  (first, second) = (source_of(group, a), source_of(group, b))
  related_share_a_source(group, a, b)
  source_is_stored(group, a)
  if precedes(second, first) { stored_is_passed(group, second, first.x, first.y) }
}

pub proof fn index_is_in_patch(group: Group, pixel: Spot) {
  claim 0 <= index_for(group, pixel) < place(group, 0, group.lattice.height)

  source_is_stored(group, pixel)
  stored_is_passed(group, source_of(group, pixel), 0, group.lattice.height)
}

// Searches back from (x, y) for the stored pixel that has this index.
pub spec fn stored_at(group: Group, index: Int, x: Int, y: Int) -> Spot {
  decreases (max(y, 0), max(x, 0))

  if x > 0 {
    if place(group, x - 1, y) <= index { spot(x - 1, y) } else { stored_at(group, index, x - 1, y) }
  } else {
    if y > 0 { stored_at(group, index, group.lattice.width, y - 1) } else { spot(0, 0) }
  }
}

pub proof fn place_is_used(group: Group, index: Int, x: Int, y: Int) {
  require 0 <= index < place(group, x, y)

  spec pixel = stored_at(group, index, x, y)
  claim is_stored(group, pixel) and index_for(group, pixel) == index

  decreases (max(y, 0), max(x, 0))

  if x <= 0 {
    place_is_used(group, index, group.lattice.width, y - 1)
  } else if place(group, x - 1, y) > index {
    place_is_used(group, index, x - 1, y)
  }
}

pub proof fn first_of_set_is_stored_later(group: Group, earlier: Spot, pixel: Spot) {
  spec tiling = group.tiling

  require tiling.holds(earlier), tiling.holds(pixel), precedes(earlier, pixel)
  require every other: Spot {
    if tiling.holds(other) and precedes(other, pixel) { not tiling.relates(pixel, other) }
  }

  claim index_for(group, earlier) < index_for(group, pixel)

  source_is_no_later(group, earlier)
  source_is_related(group, pixel)
  source_is_stored(group, earlier)
  stored_is_passed(group, source_of(group, earlier), pixel.x, pixel.y)
}

proof fn source_is_no_later(group: Group, pixel: Spot) {
  require pixel.x >= 0, pixel.y >= 0
  claim not precedes(pixel, source_of(group, pixel))

  groups.reduced_is_related(group.lattice, group.tiling, pixel)
}

pub spec fn Span.holds(self, pixel: Spot) -> Bool { pixel.y == @y and @x <= pixel.x < @x + @size }

// Whether its pixels are all stored, from its first index on.
pub spec fn Span.is_right(self, group: Group) -> Bool {
  @size > 0
    and @x + @size <= group.lattice.width
    and @y < group.lattice.height
    and @first == place(group, @x, @y)
    and every x in @x..@x + @size { is_stored(group, spot(x, @y)) }
}

pub proof fn span_has_index(span: Span, group: Group, pixel: Spot) {
  require span.is_right(group), span.holds(pixel)
  claim is_stored(group, pixel) and index_for(group, pixel) == span.first + pixel.x - span.x

  places_along_row(group, span.x, pixel.x, pixel.y, true)
}

spec fn Span.ends_by(self, x: Int, y: Int) -> Bool { @y < y or (@y == y and @x + @size <= x) }

// Returns the index at which a span starts, or would if there were one more.
spec fn start_of(spans: [Span], at: Int) -> Int {
  if 0 < at <= spans.size { spans[at - 1].first + spans[at - 1].size } else { 0 }
}

// Whether these are the spans of all that comes before (x, y), in order.
spec fn are_spans_before(spans: [Span], group: Group, x: Int, y: Int) -> Bool {
  start_of(spans, spans.size) == place(group, x, y)
    and (every span in spans { span.is_right(group) and span.ends_by(x, y) })
    and (every at, span in spans { span.first == start_of(spans, at) })
    and are_in_order(spans)
    and have_all_before(spans, group, x, y)
}

pub spec fn are_in_order(spans: [Span]) -> Bool {
  every j in 0..spans.size {
    every i in 0..j { spans[i].ends_by(spans[j].x, spans[j].y) }
  }
}

spec fn have_all_before(spans: [Span], group: Group, x: Int, y: Int) -> Bool {
  every pixel: Spot {
    if is_stored(group, pixel) and precedes(pixel, spot(x, y)) {
      any at in 0..spans.size { spans[at].holds(pixel) }
    }
  }
}

spec fn are_row_starts(row_starts: [u32], spans: [Span]) -> Bool {
  every y, start in row_starts {
    start <= spans.size and every at, span in spans { (at < start) == (span.y < y) }
  }
}

proof fn stretch_is_stored_or_not(stretch: Stretch, group: Group, y: Int) {
  require stretch.is_right(group, y)

  spec are_stored = stretch.source.spot() == spot(stretch.x, y)
  claim every x in stretch.x..stretch.x + stretch.size {
    is_stored(group, spot(x, y)) == are_stored
  }

  claim place(group, stretch.x + stretch.size, y)
    == place(group, stretch.x, y) + if are_stored { stretch.size } else { 0 }

  places_along_row(group, stretch.x, stretch.x + stretch.size, y, are_stored)
}
