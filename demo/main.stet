// Makes a Nowruz card from three small drawings, and saves it as a PNG file. Its argument is the
// file's name, which is card.png if there's none.

import io
import symmetry { Area, Canvas, Color, Point, Preset }
import ./png

const card_width = 960
const card_height = 672
const border_height = 96
const medallion_side = 401

const cream = Color.hex(0xfdf4dc)
const midnight = Color.hex(0x16305c)
const turquoise = Color.hex(0x1fa6a6)
const leaf_green = Color.hex(0x62b45a)
const saffron = Color.hex(0xf5b62e)
const pomegranate = Color.hex(0xd23455)

// Returns points along a curve that bends toward `control`. They're several pixels apart, since
// rounding closer ones would make it wobble.
fn curve(from: Point, control: Point, to: Point) -> List<Point> {
  steps = 2 + ((to.x - from.x).abs() + (to.y - from.y).abs()) / 12
  List.filled_by(steps + 1, t => {
    (a, b, c) = ((steps - t) * (steps - t), 2 * t * (steps - t), t * t)
    total = a + b + c
    x = (a * from.x + b * control.x + c * to.x + total / 2).floor_div(total)
    y = (a * from.y + b * control.y + c * to.y + total / 2).floor_div(total)
    Point(x, y)
  })
}

// One blossom on a piece of vine. The glide hangs the next one upside down.
fn flower_border() -> Canvas {
  var canvas = Canvas(Preset.step.symmetry(), 160, border_height, midnight)
  canvas.line(Point(0, 4), Point(80, 4), 1, saffron)
  canvas.line(Point(0, 91), Point(80, 91), 1, saffron)

  canvas.stroke(curve(Point(0, 48), Point(40, 106), Point(80, 47)), 1, leaf_green)
  canvas.stroke(curve(Point(18, 68), Point(38, 72), Point(40, 44)), 1, leaf_green)
  canvas.stroke(curve(Point(68, 62), Point(68, 82), Point(90, 80)), 0, leaf_green)
  canvas.stroke(curve(Point(68, 62), Point(86, 62), Point(90, 80)), 0, leaf_green)
  canvas.fill(Point(79, 71), leaf_green)

  for (x, y) in [(40, 24), (52, 33), (47, 47), (33, 47), (28, 33)] {
    canvas.disk(Point(x, y), 9, Color.hex(0xff7d9b, 215))
  }

  canvas.disk(Point(40, 37), 5, saffron)
  canvas
}

// One arc becomes a floor of interlocking tiles.
fn tiled_ground() -> Canvas {
  var canvas = Canvas(Preset.p4g.symmetry(), 96, 96, cream)
  arc = curve(Point(48, 47), Point(48, 24), Point(72, 24))
  canvas.stroke(arc, 1, Color { ..turquoise, alpha: 90 })
  canvas.disk(Point(48, 0), 6, Color { ..saffron, alpha: 130 })
  canvas
}

// Each petal is half an outline, which a mirror closes.
fn medallion() -> Canvas {
  var canvas = Canvas(Preset.d4.symmetry(), medallion_side, medallion_side)
  middle = Point(200, 200)
  for (radius, paint) in [(200, midnight), (194, saffron), (190, midnight)] {
    canvas.disk(middle, radius, paint)
  }

  canvas.stroke(curve(Point(200, 18), Point(278, 84), Point(222, 146)), 2, cream)
  canvas.stroke(curve(Point(329, 71), Point(227, 63), Point(222, 146)), 2, cream)
  canvas.disk(middle, 60, cream)
  canvas.fill(Point(200, 80), pomegranate)
  canvas.fill(Point(285, 115), turquoise)

  // These lie on the mirrors, and are still blended only once.
  glaze = Color { ..cream, alpha: 120 }
  canvas.line(Point(200, 66), Point(200, 120), 9, glaze)
  canvas.line(Point(295, 105), Point(257, 143), 9, glaze)

  canvas.disk(Point(264, 45), 8, saffron)
  canvas.disk(middle, 55, midnight)
  canvas.disk(Point(214, 166), 13, saffron)
  canvas.disk(middle, 34, Color { ..cream, alpha: 150 })
  canvas.disk(middle, 18, pomegranate)
  canvas
}

fn card() -> List<Color> {
  var pixels = tiled_ground().expand(Area { width: card_width, height: card_height })

  border = flower_border()
  strip = Area { width: card_width, height: border_height }
  for top in [0, card_height - border_height] {
    border.expand_into(strip, edit pixels[top * card_width..], card_width)
  }

  // A medallion is clear beyond its edges, so it can be laid over the whole card.
  centered = Area {
    x: (medallion_side - card_width) / 2,
    y: (medallion_side - card_height) / 2,
    width: card_width,
    height: card_height,
  }

  for at, pixel in medallion().expand(centered) { pixels[at] = pixel.over(pixels[at]) }
  pixels
}

fn main() {
  args = Env.args()
  name: Path = if args is [given] { "{given}" } else { "card.png" }
  io.save(name, png.encode(card(), card_width))
  Console.print("saved {name}")
}
