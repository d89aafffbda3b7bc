import ../tests/model
import ./pixels

test "tinting a row is blending each of its pixels" (
  row: [Color; lanes],
  paint: Color,
  is_opaque: Bool,
) {
  if paint.alpha == 0 { return }
  below = row.map(pixel => if is_opaque { Color { ..pixel, alpha: 255 } } else { pixel })
  var tinted = copy below
  pixels.store(edit tinted, 0, over(paint, pixels.load(below, 0)))
  expect below.map(pixel => paint.over(pixel)) == tinted
}

// Each pair of alphas has its own share, and the widest gaps between channels magnify its error.
test "a tint is the model's blend for every pair of alphas" {
  below = List.filled_by(256, alpha => Color.hex(0x00ff80, u8(alpha)))
  for alpha in 1..256 {
    paint = Color.hex(0xff0081, u8(alpha))
    var tinted = copy below
    for at in 0..256 by lanes {
      pixels.store(edit tinted, at, over(paint, pixels.load(below, at)))
    }

    expect tinted == below.map(pixel => model.blend(paint, pixel))
  }
}
