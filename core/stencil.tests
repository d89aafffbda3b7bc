import random
import ./color { Color }
import ./draft { Draft, Noting }
import ./pixel_set { no_pixels }
import ./stenciling

const wash = Color.hex(0x336699, 100)
const paper = Color.hex(0xffffff)

fn expect_tinted_once(edit stencil: Stencil, ranges: [Range], noting: Noting = :nothing) {
  var expected = List.filled(stencil.size, paper), colors = List.filled(stencil.size, paper)
  for range in ranges {
    stencil.add([range])
    expected[range.start..range.start + range.size].fill(wash.over(paper))
  }

  expect stencil.is_full() == not expected.has(paper)
  var draft = Draft(noting, proof_only(colors))
  stenciling.tint(edit stencil, edit colors, wash, edit draft, no_pixels)
  expect colors == expected
  if noting == :everything {
    expect draft.changes.size == expected.count(pixel => pixel != paper)
  }
}

fn any_ranges(edit rng: random.Rng, count: Int, longest: Int, size: Int) -> List<Range> {
  List.filled_by(count, _ => {
    start = rng.below(size)
    Range { start: u32(start), size: u32(1 + rng.below(min(longest, size - start))) }
  })
}

test "each pixel that's added is tinted once, and one mark's are forgotten by the next" (
  size: u8,
  marks: List<(u8, u8)>,
  seed: u64,
) {
  var stencil = Stencil(3 * Int(size) + 1), rng = random.new(seed)
  for (count, longest) in marks {
    expect_tinted_once(
      edit stencil,
      any_ranges(edit rng, count % 40, Int(longest) + 1, stencil.size),
    )
  }
}

test "each pixel is tinted once, whether or not there are too many bundles to list" {
  noting: Noting = each(:nothing, :up_to(5000), :everything)
  var stencil = Stencil(200_003), rng = random.new(1)
  for count in [100, 9000, 100] {
    expect_tinted_once(edit stencil, any_ranges(edit rng, count, 40, stencil.size), noting)
  }
}

// It then has more bundles than its list has room for, so they're tinted in several batches.
test "each pixel is tinted once when a mark covers nearly all of a large patch" {
  var stencil = Stencil(400_003)
  expect_tinted_once(edit stencil, [
    Range { start: 5, size: 399_990 },
    Range { start: 9, size: 900 },
  ])
  expect_tinted_once(edit stencil, [Range { start: 70, size: 3 }])
}

test "a stencil isn't full while any one pixel is missing" {
  size = each(1, 63, 64, 65, 128, 130)
  var stencil = Stencil(size)
  for at in 0..size {
    around = [
      Range { start: 0, size: u32(at) },
      Range { start: u32(at + 1), size: u32(size - at - 1) },
    ]
    expect_tinted_once(edit stencil, around)
    expect_tinted_once(edit stencil, [Range { start: 0, size: u32(size) }])
  }
}
