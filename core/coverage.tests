import ./presets { Preset }

type Start = Int where 0 <= it < 9
type Length = Int where 1 <= it <= 9

fn expect_just_these_covered(edit coverage: Coverage, folding: Folding, pieces: [(Int, Int)]) {
  var expected = List.filled(9, false), covered = List.filled(9, false)
  coverage.begin_mark()
  coverage.ranges.clear()
  for (x, size) in pieces {
    expect not coverage.add_row(folding, Vector { x, y: 0 }, size)
    for offset in 0..size { expected[(x + offset) % 9] = true }
  }

  for range in coverage.ranges { covered[range.start..range.start + range.size].fill(true) }
  expect covered == expected
}

test "any two pieces of a row cover their union, whether they meet, nest or wrap" {
  folding = Folding(Preset.p1.symmetry(), 9, 1)
  var coverage = Coverage()
  for a in 0..81 {
    for b in 0..81 {
      expect_just_these_covered(edit coverage, folding, [(a / 9, a % 9 + 1), (b / 9, b % 9 + 1)])
    }
  }
}

test "many pieces of a row cover their union, and one mark's are forgotten by the next" (
  marks: List<List<(Start, Length)>>,
) {
  folding = Folding(Preset.p1.symmetry(), 9, 1)
  var coverage = Coverage()
  for pieces in marks {
    expect_just_these_covered(
      edit coverage,
      folding,
      pieces.map(((x, size)) => (Int(x), Int(size))),
    )
  }
}

// A piece that meets the last one is folded as two ends, and either may be the one that's turned.
test "each pixel of a second piece is covered, or it's said to need a turn" {
  folding = Folding(Preset.p4.symmetry(), 9, 9)
  y = each(0..9)
  var coverage = Coverage()
  for a in 0..81 {
    for b in 0..81 {
      coverage.begin_mark()
      coverage.ranges.clear()
      first_turns = coverage.add_row(folding, Vector { x: a / 9, y }, a % 9 + 1)
      second_turns = coverage.add_row(folding, Vector { x: b / 9, y }, b % 9 + 1)
      for x in b / 9..b / 9 + b % 9 + 1 {
        index = folding.index_at(x, y) else panic("a wallpaper has no edge")
        is_covered = coverage.ranges.any(range => range.start <= index < range.start + range.size)
        is_in_first = (x - a / 9).floor_mod(9) <= a % 9
        expect is_covered or second_turns or (is_in_first and first_turns)
      }
    }
  }
}
