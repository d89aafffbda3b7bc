// Repeats every mark through a chosen set of mirrors, turns and slides, and stores only the
// smallest unique patch of the pattern.

pub module

import ./core/blocks { Blocks }
import ./core/brush
import ./core/color
import ./core/flood
import ./core/folding { Folding }
import ./core/history { History }
import ./core/live { Live, Pen }
import ./core/moves
import ./core/painter { Painter }
import ./core/patch
import ./core/plane
import ./core/presets
import ./core/region { Region }
import ./core/sheet
import ./core/sizes
import ./core/stamp as stamps { Stamp, Stamper }
import ./core/tiling { Tiling, spot }
import ./core/timeline as timelines { Timeline }

pub type Area = plane.Area
pub type Axis = moves.Axis
pub type BadSymmetry = moves.BadSymmetry
pub type Budget = history.Budget
pub type Color = color.Color
pub type Coordinate = plane.Coordinate
pub type Fraction = moves.Fraction
pub type Layout = moves.Layout
pub type Move = moves.Move
pub type Numerator = moves.Numerator
pub type PictureSide = stamps.PictureSide
pub type Point = plane.Point
pub type Preset = presets.Preset
pub type Radius = brush.Radius
pub type RepeatSize = sizes.RepeatSize
pub type Side = moves.Side
pub type SizeRule = moves.SizeRule
pub type Symmetry = moves.Symmetry
pub type UnworkableSize = sizes.UnworkableSize

pub const clear: Color = color.clear
pub const max_coordinate = plane.max_coordinate
pub const max_side = moves.max_side
pub const zero: Fraction = moves.zero
pub const half: Fraction = moves.half

// A saved patch doesn't have as many colors as its symmetry and size call for.
pub data WrongPatchSize { expected: Size, found: Size }

WrongPatchSize is Shown {
  fn text(self) -> Text {
    "the patch should have {@expected} colors, but it has {@found}"
  }
}

// A picture has a side that isn't a `PictureSide`. These are both sides, as they were given.
pub data PictureSideOutOfRange { width: Int, height: Int }

PictureSideOutOfRange is Shown {
  fn text(self) -> Text {
    "the picture is {@width} x {@height}, but each side has to be from 0 to {max_side} pixels"
  }
}

// A picture doesn't have as many colors as its width times its height.
pub data WrongPictureSize { expected: Size, found: Size }

WrongPictureSize is Shown {
  fn text(self) -> Text {
    "the picture should have {@expected} colors, but it has {@found}"
  }
}

// Returns the workable repeat size that's nearest to this one, which is itself if it's workable.
pub fn nearest_size(symmetry: Symmetry, width: Int, height: Int) -> RepeatSize {
  claim terminates
  claim never panics
  claim moves.supports(symmetry.moves, result.width, result.height)

  // No size that works is nearer, and a tie goes to the larger.
  claim every other: RepeatSize {
    if moves.supports(symmetry.moves, other.width, other.height) {
      result.beats(other, width, height)
    }
  }

  sizes.nearest(symmetry.size_rule, width, height)
}

// A pattern that can be drawn on. It stores one color for each set of pixels that have to match.
pub type Canvas {
  folding: Folding,
  blocks: Blocks,
  colors: List<Color>,
  painter: Painter,
  stamper: Stamper = Stamper(),
  live: Live = Live(),
  history: History = History(),
}
  claim @colors.size == @folding.patch.size and @colors.size == @painter.patch_size()
  claim identical(@blocks.group, @folding.patch.group)
  // Drawing only ever changes the stored colors, and not where a pixel is stored.
  claim every method { identical(@folding, old @folding) }
  // The history leads up to the colors that are under any live stroke, with no step missing.
  claim @live.is_on(@colors) and @history.timeline().is_at(@live.under(@colors))

// The width and the height are those of one repeat.
pub fn Canvas.new(symmetry: Symmetry, width: Int, height: Int, background: Color = clear) -> Canvas
    fails UnworkableSize {
  claim terminates
  claim never panics
  claim succeeds == moves.supports(symmetry.moves, width, height)
  claim if succeeds {
    result.is_made_for(symmetry, width, height)
      and result.has_no_history()
      and every color in result.patch() { color == background }
  }

  claim if fails UnworkableSize(refusal) {
    refusal.nearest == nearest_size(symmetry, width, height)
  }

  folded = Folding(symmetry, width, height)
  colors = List.filled(folded.patch.size, background)
  Canvas.assemble(folded, colors)
}

// Restores a canvas from what `patch` returned, given the same symmetry and size.
pub fn Canvas.from_patch(
  symmetry: Symmetry,
  width: Int,
  height: Int,
  take colors: List<Color>,
) -> Canvas fails UnworkableSize | WrongPatchSize {
  claim terminates
  claim never panics
  claim (fails UnworkableSize) == not moves.supports(symmetry.moves, width, height)
  claim if fails UnworkableSize(refusal) {
    refusal.nearest == nearest_size(symmetry, width, height)
  }

  // It takes just as many colors as a new canvas stores, and keeps them as they are.
  claim if Canvas.new(symmetry, width, height) returns blank {
    succeeds == (old colors.size == blank.patch().size)
  }

  claim if succeeds {
    result.is_made_for(symmetry, width, height)
      and result.has_no_history()
      and result.patch() == old colors
  }

  folded = Folding(symmetry, width, height)
  if colors.size != folded.patch.size {
    fail WrongPatchSize { expected: folded.patch.size, found: colors.size }
  }

  Canvas.assemble(folded, colors)
}

fn Canvas.assemble(take folded: Folding, take colors: List<Color>) -> Canvas {
  proved require colors.size == folded.patch.size

  Canvas { colors, blocks: Blocks(folded), painter: Painter(folded), folding: folded }
}

pub fn Canvas.repeat_size(self) -> RepeatSize {
  claim result.width == @tiling().width and result.height == @tiling().height

  @folding.size
}

// Returns the stored colors: those of the repeat in reading order, leaving out each pixel that has
// to match an earlier one.
pub fn Canvas.patch(self) -> [Color] { @colors }

// Returns where a pixel is stored in the patch, or none if it's beyond the edge of a border or a
// medallion. Two pixels have to match exactly when they're stored in the same place.
pub fn Canvas.patch_index(self, point: Point) -> Int? {
  claim never panics
  claim (result is not none) == @has(point)
  claim if result is some(index) { 0 <= index < @patch().size }

  @folding.index_at(point.x, point.y)
}

// Returns none for a pixel that's beyond the edge of a border or a medallion.
pub fn Canvas.color_at(self, point: Point) -> Color? {
  claim never panics
  claim (result is not none) == @has(point) and (result else clear) == @seen_at(point.x, point.y)

  @colors[try @patch_index(point)]
}

// Paints the pixels whose centers are within radius + 1/2 of this one's, and all their copies.
pub fn Canvas.disk(edit self, center: Point, radius: Radius, paint: Color) {
  claim color.is_painted_at_most_once(@patch(), (old self).patch(), paint)
  claim @is_one_mark_after(old self)
  claim terminates

  @stroke([center], radius, paint)
}

// Drags a disk from one point to the other, so the line is 2 * radius + 1 wide, with round ends.
pub fn Canvas.line(edit self, from: Point, to: Point, radius: Radius, paint: Color) {
  claim color.is_painted_at_most_once(@patch(), (old self).patch(), paint)
  claim @is_one_mark_after(old self)
  claim terminates

  @stroke([from, to], radius, paint)
}

// Draws lines through the points as one mark, so translucent paint doesn't build up at the joints.
pub fn Canvas.stroke(edit self, points: [Point], radius: Radius, paint: Color) {
  claim color.is_painted_at_most_once(@patch(), (old self).patch(), paint)
  claim @is_one_mark_after(old self)
  claim terminates

  @draw(:stroke(points, radius, paint))
}

// Paints the region of one color that this pixel is in, and all its copies. The region spreads
// left, right, up and down, as far as it would on an endless sheet. Beyond the edge of a border or
// a medallion, there's nothing to fill.
pub fn Canvas.fill(edit self, start: Point, paint: Color) {
  spec region = Region { folding: old @folding, colors: old @colors, start: plane.spot_of(start) }
  claim terminates
  claim never panics
  claim @is_one_mark_after(old self)
  claim every i, pixel in @colors {
    pixel == if region.has(i) { paint.over(region.colors[i]) } else { region.colors[i] }
  }

  @draw(:fill(start, paint))
}

// Lays a picture over the pixels under it, and all their copies. Its colors go a row at a time.
// Where it overlaps its own copies, a pixel takes just the most opaque color, and the first of
// equals. The width, the height and the colors can come straight from a file.
pub fn Canvas.stamp(edit self, top_left: Point, width: Int, height: Int, picture: [Color])
    fails PictureSideOutOfRange | WrongPictureSize {
  spec in_range = 0 <= width <= max_side and 0 <= height <= max_side
  claim terminates
  claim never panics
  claim succeeds == (in_range and picture.size == width * height)
  claim (fails PictureSideOutOfRange) == not in_range
  claim if fails PictureSideOutOfRange(refusal) {
    refusal.width == width and refusal.height == height
  }

  claim if fails WrongPictureSize(refusal) {
    refusal.expected == width * height and refusal.found == picture.size
  }

  claim if fails { identical(self, old self) }
  claim if succeeds {
    @is_one_mark_after(old self)
      and Stamp { top_left, width, height, paints: picture }.is_laid_over(
        @folding,
        old @colors,
        @colors,
      )
  }

  if PictureSide.of(width) is none or PictureSide.of(height) is none {
    fail PictureSideOutOfRange { width, height }
  }

  if picture.size != width * height {
    fail WrongPictureSize { expected: width * height, found: picture.size }
  }

  @draw(:stamp(Stamp { top_left, width, height, paints: picture }))
}

// What can be drawn in one call.
type Mark = stroke([Point], Radius, Color) | fill(Point, Color) | stamp(Stamp)

// Every mark is drawn through this, so that it finishes the live stroke first, and is one step.
inline fn Canvas.draw(edit self, mark: Mark) {
  @finish_stroke()
  var draft = @history.new_draft(proof_only(@colors))
  match mark {
    :stroke(points, radius, paint) => {
      @painter.stroke(@folding, edit @colors, points, radius, paint, edit draft)
    }
    :fill(start, paint) => flood.fill(@folding, edit @colors, start, paint, edit draft)
    :stamp(stamp) => @stamper.stamp(stamp, @folding, edit @colors, edit draft)
  }

  @history.add(draft, proof_only(@colors))
}

// Begins a live stroke, which always looks as `stroke` would through its points so far. Any other
// mark, an undo or a redo finishes it first.
pub fn Canvas.begin_stroke(edit self, start: Point, radius: Radius, paint: Color) {
  claim @pen() == Pen { at: start, radius, paint } and @under_stroke() == (old self).patch()
  claim @timeline() == (old self).finished_timeline()
  claim terminates

  @finish_stroke()
  @live.begin(Pen { at: start, radius, paint }, @colors)
  @add_point(start)
}

// Draws the live stroke on to a point. Like finishing and cancelling, it does nothing if there's no
// live stroke, since touches can arrive late.
pub fn Canvas.add_point(edit self, point: Point) {
  claim @pen() == (old self).pen().map(pen => Pen { ..pen, at: point })
  claim @under_stroke() == (old self).under_stroke() and @timeline() == (old self).timeline()
  claim terminates

  @live.draw_to(point, edit @painter, @folding, edit @colors)
}

// Makes the live stroke one step of the history.
pub fn Canvas.finish_stroke(edit self) {
  claim @pen() is none and @timeline() == (old self).finished_timeline()
  claim @patch() == (old self).patch()
  claim terminates
  claim never panics

  if @live.pen is not none {
    @history.add(@live.finish(proof_only(@colors)), proof_only(@colors))
  }
}

// Leaves the canvas and its history as if the live stroke had never begun, even with history off.
pub fn Canvas.cancel_stroke(edit self) {
  claim @pen() is none and @timeline() == (old self).timeline()
  claim @patch() == (old self).under_stroke()
  claim terminates
  claim never panics

  @live.cancel(edit @colors)
}

// Takes back the latest step, and returns whether there was one. Each mark that changes a color is
// a step.
pub fn Canvas.undo(edit self) -> ignorable Bool {
  spec before = (old self).finished_timeline()
  claim result == (before.done > 0) and @pen() is none
  claim @timeline() == Timeline { ..before, done: before.done - Int(result) }
  claim @patch() == if result { before.steps[before.done - 1].before } else { (old self).patch() }
  claim terminates
  claim never panics

  @finish_stroke()
  @history.undo(edit @colors)
}

// Puts back the step that was last undone, and returns whether there was one.
pub fn Canvas.redo(edit self) -> ignorable Bool {
  spec before = (old self).finished_timeline()
  claim result == (before.done < before.steps.size) and @pen() is none
  claim @timeline() == Timeline { ..before, done: before.done + Int(result) }
  claim @patch() == if result { before.steps[before.done].after } else { (old self).patch() }
  claim terminates
  claim never panics

  @finish_stroke()
  @history.redo(edit @colors)
}

pub fn Canvas.undo_count(self) -> Size {
  claim result == @timeline().done

  @history.done
}

pub fn Canvas.redo_count(self) -> Size {
  claim result == @timeline().steps.size - @timeline().done

  @history.undone()
}

// Returns the total cost of the steps that can be undone or redone. A step's cost is the number of
// stored pixels whose color it changed.
pub fn Canvas.history_cost(self) -> Int {
  claim result == @timeline().cost() and result <= @timeline().budget

  @history.cost
}

// Limits that total. Whole steps are forgotten until it fits: first those that can be undone,
// oldest first, and then those that can be redone, furthest first. It starts at 0, which is history
// off.
pub fn Canvas.set_history_budget(edit self, budget: Budget) {
  claim @timeline() == (old self).timeline().with_budget(budget)
  claim @patch() == (old self).patch() and identical(@live, old @live)
  claim terminates
  claim never panics

  @history.set_budget(budget, proof_only(@under_stroke()))
}

// Returns an area's pixels, a row at a time. Any beyond the pattern's edge are clear. A large area
// is shared among the cores.
pub fn Canvas.expand(self, area: Area) -> List<Color> {
  claim result.size == area.width * area.height and every i, pixel in result {
    pixel == @seen_at(area.x + i % area.width, area.y + i / area.width)
  }

  @expander().expand(area)
}

// Writes the same into a buffer whose rows begin `stride` pixels apart, such as a part of a larger
// image. It allocates nothing, and leaves alone whatever is between the rows.
pub fn Canvas.expand_into(self, area: Area, edit pixels: [Color], stride: Size) {
  require sheet.has_room(pixels.size, area, stride)
  claim never allocates
  claim terminates
  claim every i, pixel in pixels {
    if stride > 0 and i / stride < area.height and i % stride < area.width {
      pixel == @seen_at(area.x + i % stride, area.y + i / stride)
    } else {
      pixel == (old pixels)[i]
    }
  }

  @expander().expand_into(area, edit pixels, stride)
}

fn Canvas.expander(self) -> sheet.Expander {
  sheet.Expander { folding: @folding, blocks: @blocks, colors: @colors }
}

// The rest are for claims. proved.stet has the main ones.
internal spec fn Canvas.folded(self) -> Folding { @folding }
internal spec fn Canvas.tiling(self) -> Tiling { @folding.patch.group.tiling }
internal spec fn Canvas.has(self, point: Point) -> Bool { @folding.has(point.x, point.y) }

internal spec fn Canvas.relates(self, a: Point, b: Point) -> Bool {
  @tiling().relates(plane.spot_of(a), plane.spot_of(b))
}

// Returns what a sheet shows at any pixel, even one that's beyond the largest coordinate.
internal spec fn Canvas.seen_at(self, x: Int, y: Int) -> Color? {
  if not @folding.has(x, y) { return clear }
  @colors.get(patch.index_for(@folding.patch.group, spot(x, y)))
}

internal spec fn Canvas.timeline(self) -> Timeline { @history.timeline() }
internal spec fn Canvas.pen(self) -> Pen? { @live.pen }

// Returns the stored colors from before the live stroke, or those of now if there isn't one.
internal spec fn Canvas.under_stroke(self) -> [Color] { @live.under(@colors) }

// Returns what the history would be if the live stroke were finished now.
internal spec fn Canvas.finished_timeline(self) -> Timeline {
  if @pen() is none { @timeline() } else { @timeline().with_mark(@under_stroke(), @colors) }
}

spec fn Canvas.is_one_mark_after(self, earlier: Canvas) -> Bool {
  @pen() is none and @timeline() == earlier.finished_timeline().with_mark(earlier.colors, @colors)
}

spec fn Canvas.has_no_history(self) -> Bool {
  @pen() is none and @timeline() == timelines.no_history()
}

spec fn Canvas.is_made_for(self, symmetry: Symmetry, width: Int, height: Int) -> Bool {
  @folding.layout == symmetry.layout
    and @tiling().moves == symmetry.moves
    and @tiling().width == width
    and @tiling().height == height
}
