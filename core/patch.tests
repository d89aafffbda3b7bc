import ../tests/model
import ../tests/setups { Recipe }
import ./presets { Preset }
import ./sizes { RepeatSize }

fn patch_of(preset: Preset, side: Int) -> Patch {
  Patch(Group(preset.symmetry().moves, RepeatSize { width: side, height: side }))
}

test "four mirrors leave a triangle, which includes the pixels that they run through" {
  expect patch_of(:p4m, 5).spans.map(span => (span.x, span.y, span.size))
    == [(0, 0, 3), (1, 1, 2), (2, 2, 1)]
}

test "a large repeat has as many stored pixels as counting by hand gives" {
  expect patch_of(:p1, 1000).size == 1000 * 1000
  expect patch_of(:cmm, 1000).size == 1000 * 1000 / 8
  expect patch_of(:p4, 1001).size == (1001 * 1001 - 1) / 4 + 1
  expect patch_of(:p4m, 1000).size == 500 * 501 / 2
}

test "the patch has the first of each set of matching pixels, and no others" (recipe: Recipe) {
  setup = recipe.setup()
  size = RepeatSize { width: setup.width, height: setup.height }
  patch = Patch(Group(setup.symmetry.moves, size))
  var count = 0
  for at, class in model.classes(setup.symmetry.moves, setup.width, setup.height) {
    if class < count { continue }
    expect patch.index_of(Vector { x: at % setup.width, y: at / setup.width }) == class
    count += 1
  }

  expect patch.size == count
}
