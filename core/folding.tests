import ../tests/model
import ../tests/setups { Recipe }
import ./moves { Axis, Fraction, Move, Side }
import ./presets { Preset }

test "a mirror makes a forward run and a reversed one" {
  expect Folding(Preset.pm.symmetry(), 7, 1).runs.map(run => run.unpacked())
    == [Run { x: 0, size: 4, first: 0, step: 1 }, Run { x: 4, size: 3, first: 2, step: -1 }]
}

test "each row has only a few runs, however wide it is" {
  expect Folding(each(Preset.all).symmetry(), 300, 300).runs.size <= 8 * 300
}

test "a symmetry with a million copies needs only a tiny table" {
  tiny = Fraction { numerator: 1, denominator: 1000 }
  folding = Folding(Symmetry(:wallpaper, [:slide(tiny, moves.zero), :quarter_turn]), 2000, 2000)
  expect folding.patch.size == 1 and folding.runs.size <= 4
}

test "a border and a medallion end at their edges" {
  border = Folding(Preset.hop.symmetry(), 4, 3)
  expect [(-1, 0), (4, 2), (0, -1), (0, 3)].map(((x, y)) => border.index_at(x, y))
    == [3, 8, none, none]
  medallion = Folding(Preset.c1.symmetry(), 4, 3)
  expect [(3, 2), (-1, 0), (4, 0)].map(((x, y)) => medallion.index_at(x, y)) == [11, none, none]
}

fn expect_indexes_like_model(symmetry: Symmetry, width: Int, height: Int) {
  folding = Folding(symmetry, width, height)
  for at, class in model.classes(symmetry.moves, width, height) {
    expect folding.index_at(at % width, at / width) == class
  }
}

test "two pixels share an index just when they have to match" (recipe: Recipe) {
  setup = recipe.setup()
  expect_indexes_like_model(setup.symmetry, setup.width, setup.height)
}

// Returns the turns, and each slide and glide by a whole number of these parts.
fn moves_in_steps_of(parts: Side) -> List<Move> {
  var all: List<Move> = [:half_turn, :quarter_turn]
  for at in 0..parts * parts {
    across = Fraction { numerator: at % parts, denominator: parts }
    down = Fraction { numerator: at / parts, denominator: parts }
    all.push(:slide(across, down))
    for axis in Axis.all { all.push(:glide(axis, across, down)) }
  }

  all
}

test "indexes are the model's for every pair of moves by halves, thirds or quarters" {
  (parts, side) = each((2, 10), (3, 9), (4, 8))
  all = moves_in_steps_of(parts)
  for i, first in all {
    for second in all[i..] {
      expect_indexes_like_model(Symmetry(:wallpaper, [first, second]), side, side)
    }
  }
}

// Such a lattice can have a long, thin cell, which cuts the patch into many pieces.
test "indexes are the model's for a quarter turn on every leaning lattice of thirteenths" {
  slide = each(moves_in_steps_of(13).filter(move => move is :slide(_, _)))
  expect_indexes_like_model(Symmetry(:wallpaper, [:quarter_turn, slide]), 39, 39)
}

// Only a long column is found a trapezoid at a time.
test "indexes are the model's in a large repeat that's turned or mirrored on its diagonal" {
  turn: Move = each(:quarter_turn, :mirror(:diagonal), :mirror(:antidiagonal))
  (parts, side) = each((2, 62), (3, 63), (5, 125))
  for at, move in moves_in_steps_of(parts) {
    if at % 3 == 0 {
      expect_indexes_like_model(Symmetry(:wallpaper, [turn, move]), side, side)
    }
  }
}

test "the runs of a row have the indexes of its pixels" (recipe: Recipe, x: i8, y: i8, size: u8) {
  setup = recipe.setup()
  folding = Folding(Symmetry(:wallpaper, setup.symmetry.moves), setup.width, setup.height)
  var indexes = List<Int?>()
  while indexes.size < size {
    run = folding.run_from(Int(x) + indexes.size, y, size - indexes.size)
    expect run.x == Int(x) + indexes.size
    for offset in 0..run.size { indexes.push(run.index(offset)) }
  }

  expect indexes == List.filled_by(size, offset => folding.index_at(x + offset, y))
}
