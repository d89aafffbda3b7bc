// Where a window's pixels go in a sheet, and what's left as it was.

part of sheet

spec fn Window.holds(self, x: Int, y: Int) -> Bool {
  @x <= x < @x + @width and @y <= y < @y + @height
}

// Whether it isn't empty, and its rows fit in a sheet's when they begin `margin` pixels in.
spec fn Window.fits(self, margin: Int, stride: Int) -> Bool {
  @width > 0 and @height > 0 and 0 <= margin <= stride - @width
}

// Whether position i of a sheet is in one of a window's rows, which begin `margin` pixels in.
spec fn Window.has(self, margin: Int, stride: Int, i: Int) -> Bool {
  stride > 0 and i / stride < @height and margin <= i % stride < margin + @width
}

// Returns the sheet as it should be once the window has been written.
spec fn Expander.goal(self, before: [Color], window: Window, margin: Int, stride: Int) -> [Color] {
  require stride > 0
  claim result.size == before.size and every i in 0..before.size {
    result[i]
      == if window.has(margin, stride, i) {
        @color(window.x + i % stride - margin, window.y + i / stride) else clear
      } else {
        before[i]
      }
  }

  range_list(0, before.size).map(i => {
    if window.has(margin, stride, i) {
      @color(window.x + i % stride - margin, window.y + i / stride) else clear
    } else {
      before[i]
    }
  })
}

proof fn goal_shows_window(
  expander: Expander,
  before: [Color],
  window: Window,
  margin: Int,
  stride: Int,
) {
  require expander.is_consistent(), window.fits(margin, stride)
  require (window.height - 1) * stride + margin + window.width <= before.size
  claim expander.shows_window(
    expander.goal(before, window, margin, stride)[margin..],
    window,
    stride,
  )

  goal = expander.goal(before, window, margin, stride)
  prove every row in 0..window.height {
    every i in row * stride + margin..row * stride + margin + window.width {
      0 <= i < goal.size
        and goal[i] == expander.color(window.x + i - row * stride - margin, window.y + row)
    }
  } by {
    patch.index_is_in_patch(
      expander.folding.patch.group,
      spot(window.x + i % stride - margin, window.y + row),
    )
  }
}

spec fn Expander.is_written(
  self,
  after: Color,
  before: Color,
  window: Window,
  margin: Int,
  stride: Int,
  i: Int,
) -> Bool {
  if window.has(margin, stride, i) {
    after == @color(window.x + i % stride - margin, window.y + i / stride)
  } else {
    after == before
  }
}

// Whether the window has been written, and nothing else has changed.
spec fn Expander.has_written(
  self,
  after: [Color],
  before: [Color],
  window: Window,
  margin: Int,
  stride: Int,
) -> Bool {
  after.size == before.size
    and every i in 0..after.size { @is_written(after[i], before[i], window, margin, stride, i) }
}

// The same, for a window that's been written to the part of a sheet from a row up to `end`.
proof fn rows_are_written(
  expander: Expander,
  after: [Color],
  before: [Color],
  window: Window,
  area: Area,
  skipped: Int,
  end: Int,
  stride: Int,
) {
  spec start = skipped * stride

  require stride > 0,
    skipped >= 0,
    skipped == window.y - area.y,
    start <= end <= after.size,
    before.size == after.size
  require end == after.size or end == (skipped + window.height) * stride
  require after[..start] == before[..start], after[end..] == before[end..]
  require expander.has_written(
    after[start..end],
    before[start..end],
    window,
    window.x - area.x,
    stride,
  )

  claim every i in 0..after.size {
    expander.is_copied(after[i], before[i], window, area.x + i % stride, area.y + i / stride)
  }
}

spec fn Expander.is_copied(
  self,
  after: Color,
  before: Color,
  window: Window,
  x: Int,
  y: Int,
) -> Bool {
  if window.holds(x, y) { after == @color(x, y) } else { after == before }
}

spec fn is_margin(area: Area, inside: Window, column: Int, row: Int) -> Bool {
  column < area.width and not inside.holds(area.x + column, area.y + row)
}

// Whether what's outside the window has been cleared in the area's first rows, and nothing else.
spec fn has_clear_margins(
  after: [Color],
  before: [Color],
  area: Area,
  inside: Window,
  stride: Int,
  rows: Int,
) -> Bool {
  stride > 0 and after.size == before.size and every i in 0..after.size {
    after[i]
      == if i / stride < rows and is_margin(area, inside, i % stride, i / stride) {
        clear
      } else {
        before[i]
      }
  }
}
