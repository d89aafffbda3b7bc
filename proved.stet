// What holds for every canvas, whatever has been drawn on it, and what holds across several calls.
// The claims about a single call are in symmetry.stet. core/tiling.stet says which pixels a
// symmetry relates.

import ./core/changes { count_changed }
import ./core/color
import ./core/folding
import ./core/patch { precedes }
import ./core/plane { spot_of }
import ./core/stamp as stamps { Stamp }
import ./core/tiling as tilings { Spot, spot }
import ./core/timeline
import ./symmetry { Canvas, Color, PictureSide, Point, Radius }

pub proof fn related_pixels_are_equal(canvas: Canvas, a: Point, b: Point) {
  require canvas.has(a), canvas.has(b), canvas.relates(a, b)
  claim canvas.color_at(a) is not none and canvas.color_at(a) == canvas.color_at(b)

  stored_together_just_if_related(canvas, a, b)
}

// `expand` and `expand_into` claim that each pixel they write is the canvas's `seen_at`.
pub proof fn related_pixels_are_equal_on_sheets(canvas: Canvas, a: Spot, b: Spot) {
  require canvas.folded().has(a.x, a.y),
    canvas.folded().has(b.x, b.y),
    canvas.tiling().relates(a, b)
  claim canvas.seen_at(a.x, a.y) == canvas.seen_at(b.x, b.y)

  patch.related_share_an_index(canvas.folded().patch.group, a, b)
}

// Each of the chosen moves takes a pixel to one of the same color, and never over the edge.
pub proof fn each_move_keeps_colors(canvas: Canvas, at: Int, from: Point, to: Point) {
  spec tiling = canvas.tiling()

  require 0 <= at < tiling.moves.size, spot_of(to) == tiling.moved(tiling.moves[at], spot_of(from))

  claim canvas.color_at(from) == canvas.color_at(to)

  tilings.step_relates(tiling, spot_of(from), spot_of(to))

  // Either both pixels are on the sheet, or neither is and both colors are none.
  folding.move_stays_inside(canvas.folded(), at, spot_of(from))
  if canvas.has(from) { related_pixels_are_equal(canvas, from, to) }
}

pub proof fn stored_together_just_if_related(canvas: Canvas, a: Point, b: Point) {
  require canvas.has(a), canvas.has(b)
  claim (canvas.patch_index(a) == canvas.patch_index(b)) == canvas.relates(a, b)

  patch.related_share_an_index(canvas.folded().patch.group, spot_of(a), spot_of(b))
}

// So the patch is as small as it can be, with one color for each set of related pixels.
pub proof fn every_stored_color_is_shown(canvas: Canvas, index: Int) {
  require 0 <= index < canvas.patch().size
  claim any point: Point { canvas.patch_index(point) == index }

  group = canvas.folded().patch.group
  pixel = patch.stored_at(group, index, 0, group.lattice.height)
  patch.place_is_used(group, index, 0, group.lattice.height)
  prove canvas.patch_index(Point { x: pixel.x, y: pixel.y }) == index
}

// A pixel of the repeat that needn't match an earlier one is stored after all the earlier ones.
pub proof fn patch_is_in_reading_order(canvas: Canvas, earlier: Point, point: Point) {
  spec tiling = canvas.tiling()

  require tiling.holds(spot_of(earlier)), tiling.holds(spot_of(point))
  require precedes(spot_of(earlier), spot_of(point))
  require every other: Spot {
    if tiling.holds(other) and precedes(other, spot_of(point)) {
      not tiling.relates(spot_of(point), other)
    }
  }

  claim canvas.patch_index(earlier) is some(a) and canvas.patch_index(point) is some(b) and a < b

  patch.first_of_set_is_stored_later(canvas.folded().patch.group, spot_of(earlier), spot_of(point))
}

// However often it crosses itself, a mirror or its own copies.
pub proof fn live_stroke_tints_once(canvas: Canvas) {
  claim if canvas.pen() is some(pen) {
    color.is_painted_at_most_once(canvas.patch(), canvas.under_stroke(), pen.paint)
  }
}

// A touch that's cancelled loses nothing: not a pixel, and not a step to undo or redo.
pub fn cancelled_stroke_leaves_no_trace(
  take canvas: Canvas,
  start: Point,
  points: [Point],
  radius: Radius,
  paint: Color,
) -> ProofOnly<Bool> {
  claim result

  canvas.finish_stroke()
  spec before = canvas
  canvas.begin_stroke(start, radius, paint)
  for point in points { canvas.add_point(point) }

  canvas.cancel_stroke()
  proof_only(canvas.patch() == before.patch() and canvas.timeline() == before.timeline())
}

// A slip can be taken back if it fits the budget. If it doesn't, an undo never jumps past it.
pub fn undo_takes_back_just_the_slip(
  take canvas: Canvas,
  points: [Point],
  radius: Radius,
  paint: Color,
) -> ProofOnly<Bool> {
  claim result

  canvas.finish_stroke()
  spec before = canvas
  canvas.stroke(points, radius, paint)
  spec after = canvas.patch()
  spec fits = count_changed(before.patch(), after) <= before.timeline().budget
  proof if after != before.patch() {
    timeline.mark_is_kept_if_it_fits(before.timeline(), before.patch(), after)
  }

  was_undone = canvas.undo()
  proof_only(
    after == before.patch()
      or (was_undone == fits and canvas.patch() == if fits { before.patch() } else { after }),
  )
}

// An undo loses no work, since a redo brings it all back.
pub fn redo_reverses_undo(take canvas: Canvas) -> ProofOnly<Bool> {
  claim result

  canvas.finish_stroke()
  spec before = canvas
  if not canvas.undo() { return proof_only(canvas.patch() == before.patch()) }
  was_redone = canvas.redo()
  proof_only(
    was_redone and canvas.patch() == before.patch() and canvas.timeline() == before.timeline()
  )
}

// A pixel only changes if it's under the picture, or is a copy of one that is. Then just that one
// of the picture's colors is laid over it, once.
pub fn stamp_stays_under_its_picture(
  take canvas: Canvas,
  top_left: Point,
  width: PictureSide,
  height: PictureSide,
  picture: [Color],
  pixel: ProofOnly<Spot>,
) -> ProofOnly<Bool> {
  require picture.size == width * height
  claim result

  spec before = canvas.seen_at(pixel.x, pixel.y)
  canvas.stamp(top_left, width, height, picture) catch _ { return proof_only(false) }
  spec after = canvas.seen_at(pixel.x, pixel.y)
  spec stamp = Stamp { top_left, width, height, paints: picture }
  spec group = canvas.folded().patch.group
  proof stamps.strongest_has_landed(
    stamp,
    canvas.folded(),
    patch.index_for(group, pixel),
    picture.size,
  )
  prove every k in 0..picture.size {
    canvas.tiling().relates(stamp.under(k), pixel)
      == (patch.index_for(group, stamp.under(k)) == patch.index_for(group, pixel))
  } by {
    patch.related_share_an_index(group, stamp.under(k), pixel)
  }

  proof_only(
    after == before or any k,
    paint in picture {
      source = spot(top_left.x + k % width, top_left.y + k / width)
      canvas.folded().has(source.x, source.y)
        and canvas.tiling().relates(source, pixel)
        and after == before.map(below => paint.over(below))
    },
  )
}

// A sticker's clear corners and soft edges never cut a hole in it, wherever its copies overlap it.
pub fn stamp_has_no_holes(
  take canvas: Canvas,
  top_left: Point,
  width: PictureSide,
  height: PictureSide,
  picture: [Color],
  column: Size,
  row: Size,
) -> ProofOnly<Bool> {
  spec pixel = spot(top_left.x + column, top_left.y + row)
  require picture.size == width * height, column < width, row < height
  claim result

  canvas.stamp(top_left, width, height, picture) catch _ { return proof_only(false) }
  spec stamp = Stamp { top_left, width, height, paints: picture }
  spec k = row * width + column
  spec index = patch.index_for(canvas.folded().patch.group, pixel)
  proof patch.index_is_in_patch(canvas.folded().patch.group, pixel)
  proof if canvas.folded().has(pixel.x, pixel.y) {
    stamps.strongest_is_no_fainter(stamp, canvas.folded(), index, k)
  }

  proof_only(
    not canvas.folded().has(pixel.x, pixel.y)
      or (canvas.seen_at(pixel.x, pixel.y) is some(seen) and seen.alpha >= picture[k].alpha),
  )
}

// A damaged file never costs an app its drawing, whatever numbers are in it, and a sound one is
// never turned away. They're Ints here because a narrower parameter would panic in its caller,
// where the claims of `stamp` don't reach.
pub fn damaged_picture_loses_nothing(
  take canvas: Canvas,
  top_left: Point,
  width: Int,
  height: Int,
  picture: [Color],
) -> ProofOnly<Bool> {
  claim never panics
  claim result

  spec before = canvas
  spec is_sound = 0 <= width <= 32_768 and 0 <= height <= 32_768 and picture.size == width * height
  canvas.stamp(top_left, width, height, picture) catch _ {
    return proof_only(not is_sound and identical(canvas, before))
  }

  proof_only(is_sound)
}
