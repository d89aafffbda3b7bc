// Times the package on a sheet of 8192 x 8192 pixels. Its argument is the side of the repeat.

import symmetry { Area, Canvas, Color, Point, Preset, Side }
import unicode

const sheet_side = 8192
const paper = Color.hex(0xfdf6e3)
const wash = Color.hex(0xc2185b, 90)

// Returns the best of a few runs, in milliseconds.
fn time(work: fn()) -> Text {
  var best = F64.infinity()
  for _ in 0..5 {
    start = Clock.monotonic()
    work()
    best = min(best, (Clock.monotonic() - start).float_seconds() * 1000.0)
  }

  best.to_fixed(2)
}

// A spiral with its points close together, as a finger leaves them.
fn scribble(side: Side) -> List<Point> {
  List.filled_by(1000, i => {
    (angle, distance) = (F64(i) / 100.0, F64(side * i) / 2000.0)
    x = (distance * angle.cos()).to_int_clamped(-side, side)
    y = (distance * angle.sin()).to_int_clamped(-side, side)
    Point(x + side / 3, y + side / 2)
  })
}

fn timings(preset: Preset, side: Side, edit sheet: [Color]) -> List<Text> {
  chosen = preset.symmetry()
  var canvas = Canvas(chosen, side, side, paper)
  create = time(() => {
    canvas = Canvas(chosen, side, side, paper) catch _ { panic("it worked before") }
  })

  var shade: u32 = 0
  fill = time(() => {
    shade += 1
    canvas.fill(Point(0, 0), Color.hex(shade))
  })

  points = scribble(side)
  dabs = time(() => {
    for point in points { canvas.disk(point, 8, wash) }
  })

  stroke = time(() => canvas.stroke(points, side / 32, wash))
  disk = time(() => canvas.disk(Point(side / 3, side / 2), side / 2, wash))
  area = Area { width: sheet_side, height: sheet_side }
  expand = time(() => canvas.expand_into(area, edit sheet, sheet_side))
  ["{preset.name}", create, dabs, stroke, disk, fill, expand]
}

fn main() -> u8 {
  side = Side.of(Env.args().first()?.to_int() else 1024) else {
    Log.line("the side has to be from 1 to {symmetry.max_side}")
    return 2
  }

  var sheet = List.filled(sheet_side * sheet_side, paper)
  var rows: List<List<Text>> = [
    ["ms", "create", "1000 dabs", "stroke", "big disk", "fill all", "expand"],
  ]
  for preset in [Preset.p1, Preset.pmm, Preset.pgg, Preset.p4, Preset.p4m, Preset.p4g] {
    rows.push(timings(preset, side, edit sheet))
  }

  Console.print(unicode.format_table(rows, List.filled(rows[0].size, unicode.Align.right)))
  Console.print("Setting the sheet to one color takes {time(() => sheet.fill(wash))} ms.")
  0
}
