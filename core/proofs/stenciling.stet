// What's true of the colors while a stencil is being emptied.

part of stenciling

// Whether each pixel that a mark has changed is spared, so that none is changed twice.
pub spec fn spares_changed(spared: PixelSet, draft: Draft, colors: [Color]) -> Bool {
  draft.before.size == colors.size
    and every i in 0..colors.size { spared.has(i) or colors[i] == draft.before[i] }
}

pub spec fn can_tint(
  stencil: Stencil,
  colors: [Color],
  paint: Color,
  draft: Draft,
  spared: PixelSet,
) -> Bool {
  paint.alpha > 0
    and draft.before.size == colors.size
    and stencil.size == colors.size <= 1 << 32
    and draft.leads_to(colors)
    and (draft.noting == :everything or spared.is_empty())
    and every i in 0..colors.size {
      not stencil.has(i) or spared.has(i) or colors[i] == draft.before[i]
    }
}

// Whether the stencil has gained no pixel, and just those that it has lost have been tinted, once
// each, apart from any that are spared.
pub spec fn is_tinted(
  colors: [Color],
  stencil: Stencil,
  old_colors: [Color],
  old_stencil: Stencil,
  paint: Color,
  spared: PixelSet,
) -> Bool {
  colors.size == old_colors.size == stencil.size == old_stencil.size
    and (every i in 0..colors.size { old_stencil.has(i) or not stencil.has(i) })
    and every i in 0..colors.size {
      is_done = old_stencil.has(i) and not stencil.has(i) and not spared.has(i)
      colors[i] == if is_done { paint.over(old_colors[i]) } else { old_colors[i] }
    }
}

spec fn has_only_whole_bundles(stencil: Stencil) -> Bool {
  every i in stencil.size / lanes * lanes..stencil.size { not stencil.has(i) }
}

// Whether the mark hasn't changed any of a bundle's chosen pixels yet.
spec fn are_unchanged(colors: [Color], start: Int, mask: u16, draft: Draft) -> Bool {
  draft.before.size == colors.size <= 1 << 32 and every i in 0..colors.size {
    not is_chosen(mask, i - start) or colors[i] == draft.before[i]
  }
}

// Whether a bundle's chosen pixels have been tinted, apart from the `rest`, and no others have.
spec fn is_tinted_at(
  after: [Color],
  before: [Color],
  start: Int,
  mask: u16,
  rest: u16,
  paint: Color,
) -> Bool {
  after.size == before.size
    and (every k in 0..lanes { is_chosen(mask, k) or not is_chosen(rest, k) })
    and every i in 0..after.size {
      is_done = is_chosen(mask, i - start) and not is_chosen(rest, i - start)
      after[i] == if is_done { paint.over(before[i]) } else { before[i] }
    }
}
