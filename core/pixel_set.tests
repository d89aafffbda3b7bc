test "pixels that are added in either way show in their words and their bundles" {
  var set = PixelSet(130)
  set.add_several(60, 6)
  set.add(129)
  expect [0, 1, 2].map(word => set.word(word)) == [0xf000_0000_0000_0000, 0b11, 0b10]
  expect set.leave_out(3, 0xff0f) == 0x0f0f
  expect set.take_bundle(3) == 0xf000 and set.take_bundle(3) == 0 and set.word(1) == 0b11
}

test "a set with no room leaves nothing out" {
  expect no_pixels.leave_out(each(0, 9), 0xff0f) == 0xff0f
}
