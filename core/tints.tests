import ./pixels

test "tinting a row is blending each of its pixels" (
  row: [Color; lanes],
  paint: Color,
  is_opaque: Bool,
) {
  if paint.alpha == 0 { return }
  below = row.map(pixel => if is_opaque { Color { ..pixel, alpha: 255 } } else { pixel })
  var tinted = copy below
  pixels.store(edit tinted, 0, over(paint, pixels.load(below, 0)))
  expect below.map(pixel => paint.over(pixel)) == tinted
}
