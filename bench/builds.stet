// Draws and views a p4m, to compare the native, Wasm and JavaScript builds. Its argument is the
// side of the repeat.

import symmetry { Area, Canvas, Color, Point, Preset }

fn time(what: Str, work: fn()) {
  start = Clock.monotonic()
  work()
  Console.print("{what}: {((Clock.monotonic() - start).float_seconds() * 1000.0).to_fixed(1)} ms")
}

fn main() {
  side = Env.args().first()?.to_int() else 8192
  var canvas = Canvas(Preset.p4m.symmetry(), side, side, Color.hex(0xfdf6e3))
  canvas.disk(Point(100, 40), 30, Color.hex(0x16305c))
  time("fill", () => canvas.fill(Point(0, 0), Color.hex(0xc2185b, 90)))
  canvas.stamp(Point(20, 20), 64, 64, List.filled(64 * 64, Color.hex(0xf58a1f)))

  for x in 0..4 {
    time("view", () => {
      pixels = canvas.expand(Area { x: x * 100, width: 1920, height: 1080 })
      if pixels.last() != canvas.color_at(Point(x * 100 + 1919, 1079)) {
        panic("the view is wrong")
      }
    })
  }
}
