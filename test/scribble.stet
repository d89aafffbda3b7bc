// Draws a long live stroke and many disks on a large repeat, and then undoes and redoes them all.

import random { Rng }
import symmetry { Canvas, Color, Point, Preset }
import ../tests/palette { rose, white }
import ./checks { check }

const side = 4096

fn blank_canvas() -> Canvas { Canvas(Preset.p4m.symmetry(), side, side, white) }

fn scribble(edit rng: Rng) -> List<Point> {
  var at = Point(1000, 500)
  List.filled_by(20_000, _ => {
    at = Point(at.x + rng.between(-6, 8), at.y + rng.between(-6, 6))
    at
  })
}

// Returns how long each thousand points took.
fn draw_live(edit canvas: Canvas, points: [Point]) -> List<Duration> {
  canvas.begin_stroke(points[0], 8, rose)
  points.chunks(1000).map(part => {
    start = Clock.monotonic()
    for point in part { canvas.add_point(point) }
    Clock.monotonic() - start
  })
}

fn whole_session(points: [Point], edit rng: Rng) {
  var canvas = blank_canvas(), whole = blank_canvas()
  canvas.set_history_budget(10_000_000)
  _ = draw_live(edit canvas, points)
  whole.stroke(points, 8, rose)
  check(canvas.patch() == whole.patch(), "the live stroke is the whole one")

  canvas.finish_stroke()
  check(canvas.history_cost() == whole.patch().count(pixel => pixel != white), "it costs its area")
  for _ in 0..10_000 {
    center = Point(rng.below(side), rng.below(side))
    canvas.disk(center, 8, rose)
    whole.disk(center, 8, rose)
  }

  check(canvas.undo_count() == 10_001, "each mark is a step")
  while canvas.undo() {}
  check(canvas.patch().all(pixel => pixel == white), "undoing every step leaves all white")
  while canvas.redo() {}
  check(canvas.patch() == whole.patch(), "redoing them gives back the same patch")
}

// If a point's time grew with the stroke, the last would take about 40 times as long as the first.
// The best of several tries is taken, since the machine may be busy.
fn steady_pace(points: [Point]) {
  var canvas = blank_canvas(), first = 1h, last = 1h
  for _ in 0..10 {
    times = draw_live(edit canvas, points)
    (first, last) = (min(first, times[0]), min(last, times[times.size - 1]))
    canvas.cancel_stroke()
  }

  Console.print("The first thousand points took {first}, and the last {last}.")
  check(last < first * 3, "the last points are added about as quickly as the first")
}

fn main() {
  var rng = random.new(8)
  points = scribble(edit rng)
  start = Clock.monotonic()
  whole_session(points, edit rng)
  Console.print("The session took {Clock.monotonic() - start}.")
  steady_pace(points)
}
