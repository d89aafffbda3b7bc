fn names_where(matches: fn(Symmetry) -> Bool) -> Text {
  Preset.all.filter(preset => matches(preset.symmetry())).map(preset => "{preset.name}").join(" ")
}

test "there are twelve wallpapers and seven borders" {
  expect Preset.all.count(preset => preset.symmetry().layout == :wallpaper) == 12
  expect Preset.all.count(preset => preset.symmetry().layout == :border) == 7
}

test "a preset needs a square or an even side just when its moves do" {
  expect names_where(symmetry => symmetry.size_rule.is_square) == "p4 p4m p4g c4 d4"
  expect names_where(symmetry => symmetry.size_rule.width_step == 2)
    == "pg cm pmg pgg cmm p4g step spinning_sidle"

  expect names_where(symmetry => symmetry.size_rule.height_step == 2) == "cm pgg cmm p4g"
}
