test "the demo's fills stay inside their outlines" {
  expect flower_border().color_at(Point(79, 71)) == leaf_green
  expect flower_border().color_at(Point(0, 10)) == midnight
  expect medallion().color_at(Point(80, 200)) != medallion().color_at(Point(115, 115))
  expect medallion().color_at(Point(240, 30)) == midnight
  expect medallion().color_at(Point(0, 0)) == symmetry.clear
}

test "the card has the same border at its top and its bottom" {
  pixels = card()
  strip = card_width * border_height
  expect pixels.size == card_width * card_height
  expect pixels.first_items(strip) == pixels.last_items(strip)
}
