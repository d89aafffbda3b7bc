import ../tests/model

test "a color is written as it is on the web" {
  expect Color.hex(0x123456) == Color { red: 0x12, green: 0x34, blue: 0x56, alpha: 255 }
  expect Color.hex(0xffffff, 7).alpha == 7
}

test "blends worked by hand" {
  red = Color.hex(0xff0000, 128)
  expect red.over(Color.hex(0xffffff)) == Color.hex(0xff7f7f)
  expect red.over(clear) == red
  expect red.over(red) == Color.hex(0xff0000, 192)
  expect red.over(Color.hex(0x0000ff, 128)) == Color.hex(0xaa0055, 192)
}

test "a blend is the nearest to the textbook's" (above: Color, below: Color) {
  if above.alpha == 0 { return }
  top = F64(above.alpha) / 255.0
  bottom = F64(below.alpha) / 255.0 * (1.0 - top)
  blend = above.over(below)
  expect (F64(blend.alpha) - 255.0 * (top + bottom)).abs() <= 0.500001
  for (got, a, b) in [
    (blend.red, above.red, below.red),
    (blend.green, above.green, below.green),
    (blend.blue, above.blue, below.blue),
  ] {
    expect (F64(got) - (F64(a) * top + F64(b) * bottom) / (top + bottom)).abs() <= 0.500001
  }
}

test "a blend is the model's" (above: Color, below: Color) {
  expect above.over(below) == model.blend(above, below)
}

// With these alphas, the two colors have equal shares.
test "a half is rounded up, whichever color is above" {
  expect Color.hex(0x010000, 102).over(Color.hex(0x000100, 170)) == Color.hex(0x010100, 204)
}
