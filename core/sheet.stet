// Expands the patch into a sheet. Only the first period of each row is read from the patch, a run
// at a time, and the rest of the row is copied from that.

import ./color { Color, clear }
import ./folding { Folding }
import ./group { Vector }
import ./pixels
import ./plane { Area }
import ./runs { Run }

// Whether a buffer of this size holds the area, with its rows `stride` pixels apart.
pub fn has_room(size: Size, area: Area, stride: Size) -> Bool {
  if area.width == 0 or area.height == 0 { return true }
  area.width <= min(stride, size) and area.height - 1 <= (size - area.width) / stride
}

pub fn expand(folding: Folding, colors: [Color], area: Area, edit sheet: [Color], stride: Size) {
  require has_room(sheet.size, area, stride)

  if area.width == 0 { return }
  for row in 0..area.height {
    start = row * stride
    expand_row(
      folding,
      colors,
      Vector { x: area.x, y: area.y + row },
      edit sheet[start..start + area.width],
    )
  }
}

fn expand_row(folding: Folding, colors: [Color], start: Vector, edit row: [Color]) {
  (left, right) = folding.clip(start.y, start.x, start.x + row.size)
  row[..left - start.x].fill(clear)
  row[right - start.x..].fill(clear)

  edit inside = row[left - start.x..right - start.x]
  period = min(folding.lattice.width, inside.size)
  folding.each_run(folding.lattice.reduce(Vector { x: left, y: start.y }), period, run => {
    copy_run(colors, run, edit inside[run.x..run.x + run.size])
  })

  repeat_start(edit inside, period)
}

fn copy_run(colors: [Color], run: Run, edit out: [Color]) {
  if run.lowest_index() is some(start) {
    from = colors[start..start + run.size]
    if run.step > 0 { out.copy_from(from) } else { pixels.copy_reversed(from, edit out) }
  } else {
    run.each_index((offset, index) => { out[offset] = colors[index] })
  }
}

// Fills a row with copies of its first `period` pixels, doubling what's done at each step.
fn repeat_start(edit row: [Color], period: Int) {
  var done = period
  while done < row.size {
    count = min(done, row.size - done)
    row.copy_items(0, done, count)
    done += count
  }
}
