const base = Color.hex(0x102030, 0x40)
const paint = Color.hex(0xabcdef)

test "a search stops at a pixel that differs in any one channel, wherever it is" {
  odd = each(
    Color { ..base, red: 0 },
    Color { ..base, green: 0 },
    Color { ..base, blue: 0 },
    Color { ..base, alpha: 0 },
  )

  for at in 0..=50 {
    row = List.filled_by(50, i => if i == at { odd } else { base })
    for start in 0..=50 {
      for end in [start, (start + 50) / 2, 50] {
        stop = if start <= at < end { at } else { end }
        expect find_color(row, start, end, odd) == stop
        expect skip_color(row, start, end, base) == stop

        var changed = copy row
        expect recolor_from(edit changed, start, end, base, paint, 0) == stop
        expect changed == painted(row, start, stop)

        changed = copy row
        first = if start <= at < end { at + 1 } else { start }
        expect recolor_before(edit changed, start, end, base, paint) == first
        expect changed == painted(row, first, end)
      }
    }
  }
}

fn painted(row: [Color], start: Int, end: Int) -> List<Color> {
  List.filled_by(row.size, at => if start <= at < end { paint } else { row[at] })
}

test "a row of any length is copied forward, copied reversed and set to one color" {
  row = List.filled_by(each(0..70), i => Color.hex(u32(i) * 0x010203, u8(i)))
  var out = List.filled(row.size, base)
  copy_reversed(row, edit out)
  expect out == row.reversed()
  copy_forward(row, edit out)
  expect out == row
  set_all(edit out, base)
  expect out == List.filled(row.size, base)
}

test "setting a range changes just its pixels, wherever it ends" {
  start = each(0..50)
  for end in start + 1..=50 {
    var row = List.filled(50, base)
    set_ranges(edit row, [Range { start: u32(start), size: u32(end - start) }], paint)
    expect row == painted(List.filled(50, base), start, end)
  }
}
