// Why a list of changes works in both directions, and has one item for each changed pixel.

part of changes

proof fn flip_gives_other(change: Change, a: Color, b: Color) {
  require change.joins(a, b)
  claim unpacked(packed(a) ^ change.bits) == b

  prove packed(a) ^ (packed(a) ^ packed(b)) == packed(b)
}

pub proof fn changes_go_both_ways(changes: [Change], a: [Color], b: [Color]) {
  require are_all_changes(changes, a, b)
  claim are_all_changes(changes, b, a)

  prove every change in changes { change.joins(b[change.index], a[change.index]) }
}

pub proof fn none_changed_just_if_equal(a: [Color], b: [Color]) {
  require a.size == b.size
  claim count_changed(a, b) >= 0 and (count_changed(a, b) == 0) == (a == b)

  count_range(range_list(0, a.size), i => a.get(i) != b.get(i))
  prove if count_changed(a, b) == 0 {
    every i in 0..a.size { a[i] == b[i] }
  } by {
    prove every i in 0..a.size { a[i] == b[i] } by { prove range_list(0, a.size)[i] == i }
  }
}

pub proof fn changes_are_counted(changes: [Change], a: [Color], b: [Color]) {
  require are_some_changes(changes, a, b)
  claim changes.size <= count_changed(a, b)
  claim if are_all_changes(changes, a, b) { changes.size == count_changed(a, b) }
  decreases changes.size

  none_changed_just_if_equal(a, b)
  if changes.last() is some(last) {
    rest = changes[..changes.size - 1]
    nearer = b.with_item_at(last.index, a[last.index])
    changes_are_counted(rest, a, nearer)
    count_differs_at(
      range_list(0, a.size),
      last.index,
      i => a.get(i) != b.get(i),
      i => a.get(i) != nearer.get(i),
    )
    prove count_changed(a, b) == count_changed(a, nearer) + 1
    prove if are_all_changes(changes, a, b) { are_all_changes(rest, a, nearer) }
  }
}
