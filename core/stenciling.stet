// Lays paint through a stencil, a bundle of pixels at a time.

import ./color { Color }
import ./draft as drafts { Draft }
import ./pixel_set { PixelSet }
import ./pixels { is_chosen, lanes, unpacked }
import ./stencil { Stencil }
import ./tints

part proofs/stenciling

// How many bundles ahead of its turn one is asked for.
const prefetch_distance = 16

// Lays the paint over each of the stencil's pixels that isn't spared, and empties the stencil. It
// notes the changes in the draft. Only a draft that notes everything can come with spared pixels.
pub inline fn tint(
  edit stencil: Stencil,
  edit colors: [Color],
  paint: Color,
  edit draft: Draft,
  spared: PixelSet,
) {
  proved require can_tint(stencil, colors, paint, draft, spared)
  claim stencil.is_empty() and is_tinted(colors, stencil, old colors, old stencil, paint, spared)
  claim draft.leads_to(colors) and draft.continues(old draft)

  // The patch ends in a bundle that's too short to load, so it's blended a pixel at a time.
  short = u32(colors.size / lanes)
  mask = spared.leave_out(short, stencil.take_bundle(short))
  if mask != 0 {
    tint_singly(edit colors, Int(short) * lanes, mask, paint, edit draft)
  }

  loop {
    invariant is_tinted(colors, stencil, old colors, old stencil, paint, spared)
    decreases stencil.unlisted_words()

    tint_listed(edit stencil, edit colors, paint, edit draft, spared)
    if not stencil.list_more() { break }
  }
}

// The loop is built twice, since asking about the draft at each bundle would slow down the marks
// that note nothing by about a tenth.
simd fn tint_listed(
  edit stencil: Stencil,
  edit colors: [Color],
  paint: Color,
  edit draft: Draft,
  spared: PixelSet,
) {
  proved require can_tint(stencil, colors, paint, draft, spared), has_only_whole_bundles(stencil)
  claim is_tinted(colors, stencil, old colors, old stencil, paint, spared)
  claim stencil.has_none_in(stencil.listed())
  claim stencil.unlisted_words() == (old stencil).unlisted_words()
  claim draft.leads_to(colors) and draft.continues(old draft)

  if draft.has_every_change() {
    tint_bundles(edit stencil, edit colors, paint, edit draft, spared, true)
  } else {
    tint_bundles(edit stencil, edit colors, paint, edit draft, spared, false)
  }
}

inline fn tint_bundles(
  edit stencil: Stencil,
  edit colors: [Color],
  paint: Color,
  edit draft: Draft,
  spared: PixelSet,
  is_noting: Bool,
) {
  proved require can_tint(stencil, colors, paint, draft, spared), has_only_whole_bundles(stencil)
  proved require is_noting == draft.has_every_change()
  claim is_tinted(colors, stencil, old colors, old stencil, paint, spared)
  claim stencil.has_none_in(stencil.listed())
  claim stencil.unlisted_words() == (old stencil).unlisted_words()
  claim draft.leads_to(colors) and draft.continues(old draft)

  count = stencil.listed().size
  for at in 0..min(prefetch_distance, count) { colors.prefetch(Int(stencil.listed()[at]) * lanes) }
  for at in 0..count {
    invariant is_tinted(colors, stencil, old colors, old stencil, paint, spared)

    later = stencil.listed()[min(at + prefetch_distance, count - 1)]
    colors.prefetch(Int(later) * lanes + lanes - 1)
    bundle = stencil.listed()[at]
    start = Int(bundle) * lanes
    if start + lanes > colors.size { continue }  // `tint` has done the short one.

    var mask = stencil.take_bundle(bundle)
    if is_noting { mask = spared.leave_out(bundle, mask) }
    if is_noting and mask == 0 { continue }
    tint_at_once(edit colors, start, mask, paint, edit draft, is_noting)
  }
}

// Tints the chosen pixels of a whole bundle.
inline fn tint_at_once(
  edit colors: [Color],
  start: Size,
  mask: u16,
  paint: Color,
  edit draft: Draft,
  is_noting: Bool,
) {
  proved require paint.alpha > 0, draft.leads_to(colors), are_unchanged(colors, start, mask, draft)
  proved require is_noting or not draft.has_every_change()
  claim draft.leads_to(colors) and draft.continues(old draft)
  claim is_tinted_at(colors, old colors, start, mask, 0, paint)

  below = pixels.load(colors, start)
  tinted = tints.over(paint, below)
  if not is_noting or not draft.has_every_change() {
    pixels.store(edit colors, start, pixels.select(mask, tinted, below))

    // A draft that has stopped needn't hear of these changes.
    proof drafts.stopped_draft_stays_right(draft, colors, old colors)
    return
  }

  var rest = mask
  while rest != 0 {
    invariant is_tinted_at(colors, old colors, start, mask, rest, paint)
    decreases rest

    lane = take_lane(edit rest)
    (from, to) = (unpacked(below[lane]), unpacked(tinted[lane]))
    drafts.set_noting(edit colors, start + lane, from, to, edit draft)
  }
}

// Does the same for a bundle of any length.
fn tint_singly(edit colors: [Color], start: Size, mask: u16, paint: Color, edit draft: Draft) {
  proved require draft.leads_to(colors), are_unchanged(colors, start, mask, draft)
  claim draft.leads_to(colors) and draft.continues(old draft)
  claim is_tinted_at(colors, old colors, start, mask, 0, paint)

  var rest = mask
  while rest != 0 {
    invariant is_tinted_at(colors, old colors, start, mask, rest, paint)
    decreases rest

    at = start + take_lane(edit rest)
    below = colors[at]
    drafts.set_noting(edit colors, at, below, paint.over(below), edit draft)
  }
}

// Clears a mask's lowest bit, and returns its position.
inline fn take_lane(edit mask: u16) -> Int {
  proved require mask != 0
  claim mask < old mask and is_chosen(old mask, result)
  claim every k in 0..lanes {
    is_chosen(mask, k) == (is_chosen(old mask, k) and k != result)
  }

  lane = mask.trailing_zeros()
  mask &= mask - 1
  lane
}
