// Reads the rows of a block, which lie along columns of the patch. It loads a square of `lanes`
// pixels each way, and transposes it.

part of sheet

// Reads some rows of a block whose first is `top` into a sheet that begins at `left`.
simd fn Expander.read_by_squares(
  self,
  block: Block,
  top: Int,
  rows: Rows,
  left: Int,
  edit sheet: [Color],
  goal: ProofOnly<Goal>,
) {
  spec width = block.run.x + block.run.size - left
  proved require @has_block(block, top, rows),
    block.run.size >= lanes,
    left <= block.run.x,
    rows.count > 0
  proved require sheet.size == goal.size,
    @shows(goal, rows, left, width),
    @shows(sheet, rows, left, block.run.x - left)
  claim nears(sheet, old sheet, goal) and @shows(sheet, rows, left, width)

  (size, margin) = (Int(block.run.size), block.run.x - left)
  var done = 0
  while done < size {
    invariant 0 <= done <= size
      and nears(sheet, old sheet, goal)
      and @shows(sheet, rows, left, margin + done)

    at = min(done, size - lanes)
    square = square_at(@colors, block, u16(at))
    edit part = sheet[margin + at..]
    proof square_is_in_goal(self, goal[margin + at..], square, block, top, rows, at)
    store_square(square, rows.y - top, rows, edit part, proof_only(goal[margin + at..]))
    proof square_is_written(
      self,
      sheet[margin + at..],
      goal[margin + at..],
      square,
      rows.y - top,
      rows,
      block.run.x + at,
    )
    done = at + lanes
  }
}

// Stores a square's rows, apart from the first `skipped`.
inline fn store_square(
  square: [Lanes; lanes],
  skipped: Int,
  rows: Rows,
  edit sheet: [Color],
  goal: ProofOnly<Goal>,
) {
  proved require skipped >= 0, 0 < rows.count <= lanes - skipped, sheet.size == goal.size
  proved require has_square(goal, square, skipped, rows.stride, rows.count)
  claim nears(sheet, old sheet, goal)
    and has_square(sheet, square, skipped, rows.stride, rows.count)

  stride = rows.stride
  if rows.count == lanes {
    edit part = sheet[..(lanes - 1) * stride + lanes]
    for i in 0..lanes {
      part.prefetch(i * stride + 2 * lanes)
      pixels.store(edit part, i * stride, square[i])
    }
  } else {
    for i in 0..lanes {
      invariant nears(sheet, old sheet, goal)
        and has_square(sheet, square, skipped, stride, min(i - skipped, rows.count))

      if skipped <= i < skipped + rows.count {
        pixels.store(edit sheet, (i - skipped) * stride, square[i])
      }
    }
  }
}

// Returns a block's rows, from its column `at` on.
inline fn square_at(colors: [Color], block: Block, at: u16) -> [Lanes; lanes] {
  claim is_square(result, colors, block, at)

  run = block.run.unpacked()
  columns = if block.lean > 0 {
    columns_at(colors, run, at, 1)
  } else {
    columns_at(colors, run, at, -1)
  }

  var square = [[u32(0); lanes]; lanes]
  for i in 0..lanes {
    invariant every done in 0..i {
      every k in 0..lanes { square[done][k] == columns[k][done] }
    }

    for k in 0..lanes { square[i][k] = columns[k][i] }
  }

  square
}

inline fn columns_at(colors: [Color], run: Run, at: u16, lean: Int) -> [Lanes; lanes] {
  proved require lean.abs() == 1
  claim every k in 0..lanes { is_column(result[k], colors, run.index_for(at + k), lean) }

  var walk = run.walk_from(at)
  var columns = [[u32(0); lanes]; lanes]
  for i in 0..lanes {
    invariant walk.is_at(run, at + i)

    columns[i] = if lean > 0 {
      pixels.load(colors, walk.index)
    } else {
      pixels.load_reversed(colors, walk.index + 1 - lanes)
    }

    walk.advance()
  }

  columns
}

spec fn is_column(column: Lanes, colors: [Color], index: Int, lean: Int) -> Bool {
  every i in 0..lanes { colors.get(index + signed(lean, i)) == unpacked(column[i]) }
}
