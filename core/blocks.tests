import ./presets { Preset }

test "most of what's turned in a large repeat is in blocks" {
  folding = Folding(each(Preset.p4, Preset.p4m, Preset.p4g).symmetry(), 800, 800)
  area = Blocks(folding).blocks.sum(block => Int(block.run.size) * lanes)
  expect area > folding.lattice.width * folding.lattice.height * 4 / 10
}

test "a repeat that isn't turned, or is lower than a band, has no blocks" {
  (preset, side) = each((Preset.pgg, 100), (Preset.p4, lanes - 1))
  expect Blocks(Folding(preset.symmetry(), side, side)).blocks.is_empty()
}
