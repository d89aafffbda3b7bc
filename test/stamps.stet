// Times many small stamps, and stamps the largest pictures. The very largest takes 4 GB.

import symmetry { Area, Canvas, Color, Point, Preset, max_coordinate, max_side }
import ../tests/palette { black, pink, rose, white }
import ./checks { check }

const sticker: List<Color> = List.filled_by(64 * 64, at => Color.hex(u32(at * 977)))

// The best of several tries is taken, since the machine may be busy.
fn time_thousand_stamps(edit canvas: Canvas) -> Duration {
  var best = 1h
  for _ in 0..5 {
    start = Clock.monotonic()
    for _ in 0..1000 { canvas.stamp(Point(1000, 100), 64, 64, sticker) }
    best = min(best, Clock.monotonic() - start)
  }

  Console.print("On a repeat of {canvas.repeat_size().width}, a thousand stamps took {best}.")
  best
}

fn many_stamps() {
  var canvas = Canvas(Preset.p4m.symmetry(), 4096, 4096, white)
  time = time_thousand_stamps(edit canvas)
  check(time < 500ms, "a thousand stamps take well under a second")

  area = Area { x: 1000, y: 100, width: 64, height: 64 }
  mirrored = sticker.chunks(64).map(row => row.reversed()).flat_map(row => row)
  check(canvas.expand(area) == sticker, "the sheet shows the picture")
  check(canvas.expand(Area { ..area, x: 3032 }) == mirrored, "its copy is mirrored")

  // The first has a copy at every pixel, and the second has 64 times the patch.
  for side in [1, max_side] {
    canvas = Canvas(Preset.p4m.symmetry(), side, side, white)
    check(time_thousand_stamps(edit canvas) < time * 5, "the repeat's size hardly matters")
  }
}

fn longest_pictures() {
  picture = List.filled_by(max_side, at => Color.hex(u32(at)))
  for (width, height) in [(max_side, 1), (1, max_side)] {
    var canvas = Canvas(Preset.p1.symmetry(), max(width, 9), max(height, 9))
    canvas.set_history_budget(max_side)
    canvas.stamp(Point(-7, -7), width, height, picture)
    check(canvas.expand(Area { x: -7, y: -7, width, height }) == picture, "a long picture is whole")
    check(canvas.history_cost() == max_side, "it costs its area")
  }
}

fn largest_picture() {
  var picture = List.filled(max_side * max_side, rose)
  picture[picture.size - 1] = black
  var canvas = Canvas(Preset.pgg.symmetry(), 512, 256, white)
  canvas.set_history_budget(canvas.patch().size)
  canvas.stamp(Point(max_coordinate, -max_coordinate), max_side, max_side, picture)
  check(canvas.color_at(Point(-1, -1)) == black, "the largest picture's last pixel is painted")
  tinted = canvas.patch().count(pixel => pixel == pink)
  check(tinted == canvas.patch().size - 1, "the rest is blended once")
  check(canvas.undo() and canvas.patch().all(pixel => pixel == white), "it can be undone")
}

fn main() {
  many_stamps()
  longest_pictures()
  largest_picture()
}
