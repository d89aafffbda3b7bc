// Why a list of changes works in both directions, and has one item for each changed pixel.

part of changes

proof fn flip_gives_other(change: Change, a: Color, b: Color) {
  require change.joins(a, b)
  claim unpacked(packed(a) ^ change.bits) == b
}

pub proof fn changes_go_both_ways(changes: [Change], a: [Color], b: [Color]) {
  require are_all_changes(changes, a, b)
  claim are_all_changes(changes, b, a)
}

pub proof fn none_changed_just_if_equal(a: [Color], b: [Color]) {
  require a.size == b.size
  claim count_changed(a, b) >= 0 and (count_changed(a, b) == 0) == (a == b)
}

pub proof fn changes_are_counted(changes: [Change], a: [Color], b: [Color]) {
  require are_some_changes(changes, a, b)
  claim changes.size <= count_changed(a, b)
  claim if are_all_changes(changes, a, b) { changes.size == count_changed(a, b) }
  decreases changes.size

  if changes.last() is some(last) {
    rest = changes[..changes.size - 1]
    nearer = b.with_item_at(last.index, a[last.index])
    changes_are_counted(rest, a, nearer)
    count_differs_at(
      range_list(0, a.size),
      last.index,
      i => a.get(i) != b.get(i),
      i => a.get(i) != nearer.get(i),
    )
  }
}
