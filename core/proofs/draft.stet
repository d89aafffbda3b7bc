// Why a draft stays right as its mark changes more pixels.

part of draft

pub proof fn note_is_right(
  now: Draft,
  colors: [Color],
  earlier: Draft,
  old_colors: [Color],
  start: Int,
  end: Int,
  from: Color,
  to: Color,
) {
  require earlier.leads_to(old_colors), now.continues(earlier), 0 <= start <= end <= colors.size
  require from != to, pixels.is_recolored(colors, old_colors, start, end, from, to)
  require every i in start..end { earlier.before.get(i) == from }
  require now.has_noted(earlier.changes.size, start, end, from, to)
  claim now.leads_to(colors)

  known = earlier.changes.size
  if now.has_every_change() {
    prove every i in start..end { changes.lists(now.changes, i) } by {
      prove now.changes[known + i - start].index == i
    }
  }
}

// A draft that has stopped can miss changes, so long as they're to other pixels.
pub proof fn stopped_draft_stays_right(draft: Draft, colors: [Color], old_colors: [Color]) {
  require draft.leads_to(old_colors), not draft.has_every_change(), colors.size == old_colors.size
  require every i in 0..colors.size {
    colors[i] == old_colors[i] or draft.before.get(i) == old_colors[i]
  }

  claim draft.leads_to(colors)
}
