import ../tests/setups { Recipe }

type Extent = Int where 0 <= it <= 60
type ShareSize = Int where 1 <= it <= 1000

test "a sheet is the same when it's shared among cores" (
  recipe: Recipe,
  x: i8,
  y: i8,
  width: Extent,
  height: Extent,
  share_size: ShareSize,
) {
  setup = recipe.large_setup()
  folding = Folding(setup.symmetry, setup.width, setup.height)
  blocks = Blocks(folding)
  colors = List.filled_by(folding.patch.size, index => Color.hex(u32(index)))
  expander = Expander { folding, blocks, colors }
  area = Area { x: x / 4, y: y / 4, width, height }
  expect expander.expand(area, share_size) == expander.expand(area)
}
