import ../tests/model
import ../tests/setups { Recipe }
import ./moves { half }
import ./presets { Preset }
import ./sizes

const twelve = RepeatSize { width: 12, height: 12 }

test "two mirrors at right angles make a half turn" {
  group = Group([:mirror(:vertical), :mirror(:horizontal)], twelve)
  expect group.motions.map(motion => motion.apply(Vector { x: 1, y: 2 })).map(at => (at.x, at.y))
    == [(1, 2), (10, 2), (1, 9), (10, 9)]
}

test "a half drop halves the cell" {
  expect Group([:slide(half, half)], twelve).lattice == Lattice { width: 12, height: 6, shift: 6 }
}

test "a slide across and a quarter turn make a slide down" {
  group = Group([:slide(half, moves.zero), :quarter_turn], twelve)
  expect group.lattice == Lattice { width: 6, height: 6, shift: 0 }
}

// A wallpaper is told by how many ways its copies face, how many of those are in a true mirror
// and not just a glide, and whether its lattice is centered.
test "each wallpaper is the one that it's named for" {
  for (preset, facings, mirrors, is_centered) in [
    (Preset.p1, 1, 0, false),
    (Preset.p2, 2, 0, false),
    (Preset.pm, 2, 1, false),
    (Preset.pg, 2, 0, false),
    (Preset.cm, 2, 1, true),
    (Preset.pmm, 4, 2, false),
    (Preset.pmg, 4, 1, false),
    (Preset.pgg, 4, 0, false),
    (Preset.cmm, 4, 2, true),
    (Preset.p4, 4, 0, false),
    (Preset.p4m, 8, 4, false),
    (Preset.p4g, 8, 2, false),
  ] {
    group = Group(preset.symmetry().moves, twelve)
    expect group.motions.size == facings
    expect group.motions.count(motion => is_mirror(motion, group.lattice)) == mirrors
    expect (group.lattice.shift != 0) == is_centered
  }
}

// Whether the motion flips the pattern, and with one of the slides undoes itself.
fn is_mirror(motion: Motion, lattice: Lattice) -> Bool {
  if motion.right.x * motion.down.y - motion.right.y * motion.down.x > 0 { return false }
  (60 * 60).any_below(at => {
    slide = Vector { x: at % 60 - 30, y: at / 60 - 30 }
    slid = Motion { ..motion, origin: motion.origin.plus(slide) }
    lattice.reduce(slide) == identity.origin and slid.after(slid) == identity
  })
}

test "a size is accepted just when the moves take pixels to pixels" (recipe: Recipe) {
  symmetry = recipe.setup().symmetry
  if model.supports(symmetry.moves, recipe.width, recipe.height) {
    expect sizes.check(symmetry.size_rule, recipe.width, recipe.height).width == recipe.width
  } else {
    expect sizes.check(symmetry.size_rule, recipe.width, recipe.height) fails sizes.UnworkableSize {
      ..,
    }
  }
}

test "the group relates just the pixels that the moves do" (recipe: Recipe) {
  setup = recipe.setup()
  group = Group(setup.symmetry.moves, RepeatSize { width: setup.width, height: setup.height })
  classes = model.classes(setup.symmetry.moves, setup.width, setup.height)
  for at, class in classes {
    pixel = Vector { x: at % setup.width, y: at / setup.width }
    images = group.motions.map(motion => group.lattice.reduce(motion.apply(pixel)))
    expect images.map(image => image.y * setup.width + image.x).min() == classes.find(class)
  }
}
