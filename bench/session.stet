// Plays a drawing app's long session with each of seven patterns. It prints a checksum of each
// one's pixels, so that two builds can be compared, and logs how long each kind of call took.

import random { Rng }
import symmetry { Area, Canvas, Color, Point, Preset }
import unicode
import unix { Stderr }

data Pattern { preset: Preset, width: Int, height: Int }

const patterns = [
  Pattern { preset: :p4m, width: 1200, height: 1200 },
  Pattern { preset: :p4g, width: 1200, height: 1200 },
  Pattern { preset: :p4, width: 4096, height: 4096 },
  Pattern { preset: :pgg, width: 1200, height: 800 },
  Pattern { preset: :cmm, width: 96, height: 64 },
  Pattern { preset: :step, width: 1200, height: 400 },
  Pattern { preset: :d4, width: 2401, height: 2401 },
]

const paper = Color.hex(0xfdf6e3)
const view = Area { width: 1920, height: 1080 }
const page = Area { width: 7016, height: 9921 }
const band_height = 256

type Call = create | stroke | line | disk | fill | view | restore | sheet | bands

// The time that each kind of call has taken, in the order of `Call.all`.
data Stopwatch { totals: List<Duration> = Call.all.map(_ => 0s) }

inline fn Stopwatch.time<T>(edit self, call: Call, work: fn() -> T) -> T {
  start = Clock.monotonic()
  outcome = work()
  @totals[Int(call)] += Clock.monotonic() - start
  outcome
}

fn Stopwatch.row(self, name: Str) -> List<Text> {
  times = @totals.map(total => total.float_seconds() * 1000.0)
  ["{name}"] + (times + [times.sum()]).map(ms => ms.to_fixed(1))
}

// Returns the calls in the order in which they're made. The first 50 fills each follow just one
// mark, so they find the canvas nearly empty.
fn shuffled_calls(edit rng: Rng) -> List<Call> {
  var calls = List.filled(1000, Call.stroke)
  calls.grow_by(1000, :line)
  calls.grow_by(10_000, :disk)
  rng.shuffle(edit calls)
  var later = calls.split_off(50)
  later.grow_by(950, :fill)
  later.grow_by(300, :view)
  rng.shuffle(edit later)
  calls.flat_map(mark => [Call.fill, mark]) + later
}

fn any_paint(edit rng: Rng) -> Color {
  Color.hex(u32(rng.below(1 << 24)), if rng.chance(0.5) { 255 } else { u8(32 + rng.below(192)) })
}

fn Pattern.any_point(self, edit rng: Rng) -> Point { Point(rng.below(@width), rng.below(@height)) }

fn nearest_point(x: F64, y: F64) -> Point {
  far = symmetry.max_coordinate
  Point(x.round().to_int_clamped(-far, far), y.round().to_int_clamped(-far, far))
}

// A hand moves about 3 pixels between two points, and turns a little as it goes.
fn freehand(start: Point, edit rng: Rng) -> List<Point> {
  var x = F64(start.x), y = F64(start.y), heading = rng.float() * 6.283
  List.filled_by(200, _ => {
    heading += (rng.float() - 0.5) * 0.6
    (x, y) = (x + 3.0 * heading.cos(), y + 3.0 * heading.sin())
    nearest_point(x, y)
  })
}

fn Pattern.line_end(self, start: Point, edit rng: Rng) -> Point {
  (length, heading) = (rng.float() * F64(@width), rng.float() * 6.283)
  nearest_point(F64(start.x) + length * heading.cos(), F64(start.y) + length * heading.sin())
}

// Mixes every `step`th pixel into a checksum.
fn mix_in(edit checksum: u64, pixels: [Color], step: Int) {
  for at in 0..pixels.size by step {
    Color { red, green, blue, alpha } = pixels[at]
    bits = u64(red) | (u64(green) << 8) | (u64(blue) << 16) | (u64(alpha) << 24)
    checksum = (checksum ^ bits) *% 0x100_0000_01b3
  }
}

fn Pattern.draw(self, edit canvas: Canvas, edit watch: Stopwatch, edit checksum: u64) {
  var rng = random.new(@width + Int(@preset))
  var screen = List.filled(view.width * view.height, paper), seen = view
  for call in shuffled_calls(edit rng) {
    (at, paint) = (@any_point(edit rng), any_paint(edit rng))
    match call {
      :stroke => {
        (points, radius) = (freehand(at, edit rng), 1 + rng.below(32))
        watch.time(call, () => canvas.stroke(points, radius, paint))
      }
      :line => {
        (end, radius) = (@line_end(at, edit rng), rng.below(9))
        watch.time(call, () => canvas.line(at, end, radius, paint))
      }
      :disk => {
        radius = 2 + rng.below(39)
        watch.time(call, () => canvas.disk(at, radius, paint))
      }
      :fill => watch.time(call, () => canvas.fill(at, paint))
      else => {
        seen = Area { ..view, x: at.x - view.width / 2, y: at.y - view.height / 2 }
        watch.time(call, () => canvas.expand_into(seen, edit screen, view.width))
        mix_in(edit checksum, screen, 4099)
      }
    }
  }
}

fn print_whole(canvas: Canvas, edit watch: Stopwatch, edit checksum: u64) {
  mix_in(edit checksum, watch.time(:sheet, () => canvas.expand(page)), 4099)
}

fn print_in_bands(canvas: Canvas, edit watch: Stopwatch, edit checksum: u64) {
  var band = List.filled(page.width * band_height, paper)
  for y in 0..page.height by band_height {
    area = Area { y, width: page.width, height: min(band_height, page.height - y) }
    watch.time(:bands, () => canvas.expand_into(area, edit band, page.width))
    mix_in(edit checksum, band[..area.width * area.height], 4099)
  }
}

fn Pattern.play(self, edit watch: Stopwatch) -> u64 {
  moves = @preset.symmetry()
  var checksum: u64 = 0
  var canvas = watch.time(:create, () => {
    Canvas(moves, @width, @height, paper) catch _ { panic("the size is workable") }
  })

  @draw(edit canvas, edit watch, edit checksum)
  canvas = watch.time(:restore, () => {
    Canvas.from_patch(moves, @width, @height, copy canvas.patch()) catch _ { panic("it fits") }
  })

  mix_in(edit checksum, canvas.patch(), 1)
  print_whole(canvas, edit watch, edit checksum)
  print_in_bands(canvas, edit watch, edit checksum)
  checksum
}

fn main() {
  var rows: List<List<Text>> = [["ms"] + Call.all.map(call => "{call.name}") + ["total"]]
  var overall = Stopwatch {}
  for pattern in patterns {
    var watch = Stopwatch {}
    Console.print("{pattern.preset.name} {pattern.play(edit watch).hex(16)}")
    rows.push(watch.row(pattern.preset.name))
    for at, total in watch.totals { overall.totals[at] += total }
  }

  rows.push(overall.row("all"))
  _ = Stderr.write(unicode.format_table(rows, List.filled(rows[0].size, unicode.Align.right)))
}
