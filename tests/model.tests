// A slow and obvious version of the package, which keeps every pixel of a repeat. It's written from
// the spec and README.md, and shares only the types that describe its input.

import ../core/color { Color }
import ../core/moves { Axis, Fraction, Layout, Move, Symmetry }
import ../core/plane { Point }

// Returns where one move takes a pixel of the repeat, or none if that isn't a pixel of the repeat.
pub fn moved(move: Move, width: Int, height: Int, x: Int, y: Int) -> (Int, Int)? {
  // These are measured from the middle of the repeat, in half pixels.
  u = 2 * x + 1 - width
  v = 2 * y + 1 - height
  (new_u, new_v) = match move {
    :mirror(axis) | :glide(axis, _, _) => reflected(axis, u, v)
    :half_turn => (-u, -v)
    :quarter_turn => (-v, u)
    :slide(_, _) => (u, v)
  }

  if new_u.abs() >= width or new_v.abs() >= height { return none }
  if (new_u + width) % 2 != 1 or (new_v + height) % 2 != 1 { return none }
  (across, down) = match move {
    :slide(a, d) | :glide(_, a, d) => (try part_of(a, width), try part_of(d, height))
    else => (0, 0)
  }

  (((new_u + width) / 2 + across).floor_mod(width), ((new_v + height) / 2 + down).floor_mod(height))
}

fn reflected(axis: Axis, u: Int, v: Int) -> (Int, Int) {
  match axis {
    :vertical => (-u, v)
    :horizontal => (u, -v)
    :diagonal => (v, u)
    :antidiagonal => (-v, -u)
  }
}

fn part_of(part: Fraction, side: Int) -> Int? {
  if side * part.numerator % part.denominator != 0 { return none }
  side * part.numerator / part.denominator
}

// Whether each move takes each pixel of such a repeat to a pixel.
pub fn supports(moves: [Move], width: Int, height: Int) -> Bool {
  (width * height).all_below(at => {
    moves.all(move => moved(move, width, height, at % width, at / width) is not none)
  })
}

// Gives the same number to pixels that have to match. Both the result and the numbers are in
// reading order.
pub fn classes(moves: [Move], width: Int, height: Int) -> List<Int> {
  var found = List.filled(width * height, -1), count = 0
  for first in 0..found.size {
    if found[first] >= 0 { continue }
    var pending: List<Int> = [first]
    while pending.pop() is some(at) {
      if found[at] >= 0 { continue }
      found[at] = count
      for move in moves {
        (x, y) = moved(move, width, height, at % width, at / width) else panic("unworkable size")
        pending.push(y * width + x)
      }
    }

    count += 1
  }

  found
}

// Every pixel of one repeat.
pub data Grid { layout: Layout, width: Int, height: Int, classes: List<Int>, pixels: List<Color> }

// Gives each set of matching pixels the color that's chosen for its number.
pub fn Grid.new(symmetry: Symmetry, width: Int, height: Int, choose: fn(Int) -> Color) -> Grid {
  found = classes(symmetry.moves, width, height)
  Grid { layout: symmetry.layout, width, height, pixels: found.map(choose), classes: found }
}

// Returns which pixel of the repeat is shown at a place, if any.
fn Grid.locate(self, x: Int, y: Int) -> Int? {
  if @layout is :upright_border | :medallion and not 0 <= x < @width { return none }
  if @layout is :border | :medallion and not 0 <= y < @height { return none }
  y.floor_mod(@height) * @width + x.floor_mod(@width)
}

pub fn Grid.color_at(self, x: Int, y: Int) -> Color? { @pixels[try @locate(x, y)] }

// Lays one color over another. The paint takes its share of a pixel's 255 * 255 parts, and what's
// below shows through the rest.
pub fn blend(paint: Color, below: Color) -> Color {
  if paint.alpha == 0 { return below }
  painted = 255 * Int(paint.alpha)
  showing = (255 * 255 - painted) * below.alpha / 255
  Color {
    red: rounded(painted * paint.red + showing * below.red, painted + showing),
    green: rounded(painted * paint.green + showing * below.green, painted + showing),
    blue: rounded(painted * paint.blue + showing * below.blue, painted + showing),
    alpha: rounded(painted + showing, 255),
  }
}

fn rounded(above: Int, below: Int) -> u8 { u8(above / below + Int(2 * (above % below) >= below)) }

// Lays paint over these pixels of the repeat, and over all that have to match them.
fn Grid.paint(edit self, places: [Int], paint: Color) {
  reached = Set.of(places.map(at => @classes[at]))
  for at, class in @classes {
    if reached.has(class) { @pixels[at] = blend(paint, @pixels[at]) }
  }
}

pub fn Grid.stroke(edit self, points: [Point], radius: Int, paint: Color) {
  var places = List<Int>()
  for i, to in points {
    from = points[max(i - 1, 0)]
    var left = min(from.x, to.x) - radius - 1, right = max(from.x, to.x) + radius + 1
    var top = min(from.y, to.y) - radius - 1, bottom = max(from.y, to.y) + radius + 1

    // Nothing is drawn beyond a medallion, so a huge mark on one needn't be slow.
    if @layout == :medallion {
      (left, right, top, bottom) =
        (max(left, 0), min(right, @width), max(top, 0), min(bottom, @height))
    }

    for y in top..=bottom {
      for x in left..=right {
        if is_under_brush(from, to, radius, x, y) and @locate(x, y) is some(at) { places.push(at) }
      }
    }
  }

  @paint(places, paint)
}

pub fn Grid.fill(edit self, x: Int, y: Int, paint: Color) {
  target = @color_at(x, y) else return
  var region = Set<Int>(), pending: List<(Int, Int)> = [(x, y)]
  while pending.pop() is some((a, b)) {
    at = @locate(a, b) else continue
    if @pixels[at] != target or region.has(at) { continue }
    region.add(at)
    pending.extend([(a - 1, b), (a + 1, b), (a, b - 1), (a, b + 1)])
  }

  @paint(region.keys(), paint)
}

// Each set of matching pixels is blended once, with the most opaque color that lands on any of
// them. The sort keeps equals in reading order.
pub fn Grid.stamp(edit self, top_left: Point, width: Int, paints: [Color]) {
  var landed = Map<Int, List<Color>>()
  for k, paint in paints {
    at = @locate(top_left.x + k % width, top_left.y + k / width) else continue
    landed.get_or_insert(@classes[at], []).push(paint)
  }

  for _, edit rivals in landed { rivals.sort_by(paint => 255 - paint.alpha) }
  for at, class in @classes {
    if landed.get(class) is some(rivals) { @pixels[at] = blend(rivals[0], @pixels[at]) }
  }
}

// Whether a pixel's center is within radius + 1/2 of the line between two points.
pub fn is_under_brush(from: Point, to: Point, radius: Int, x: Int, y: Int) -> Bool {
  limit = i128(2 * radius + 1) * i128(2 * radius + 1)
  (dx, dy) = (i128(to.x - from.x), i128(to.y - from.y))
  (px, py) = (i128(x - from.x), i128(y - from.y))
  along = px * dx + py * dy
  if along <= 0 { return 4 * (px * px + py * py) <= limit }
  if along >= dx * dx + dy * dy {
    return 4 * ((px - dx) * (px - dx) + (py - dy) * (py - dy)) <= limit
  }

  4 * (px * dy - py * dx) * (px * dy - py * dx) <= limit * (dx * dx + dy * dy)
}

// A grid and its history, which keeps the whole grid from before and after each step.
pub data Session {
  grid: Grid,
  budget: Int = 0,

  // In both, the step that would be taken next is last.
  undos: List<Step> = [],
  redos: List<Step> = [],

  // It isn't in the grid until it's finished.
  live: Stroke? = none,
}

pub data Stroke { points: List<Point>, radius: Int, paint: Color }

pub data Step { before: List<Color>, after: List<Color>, cost: Int }

pub fn Session.cost(self) -> Int { (@undos + @redos).sum(step => step.cost) }

pub fn Session.stroke(edit self, points: [Point], radius: Int, paint: Color) {
  @finish()
  before = copy @grid.pixels
  @grid.stroke(points, radius, paint)
  @add_step(before)
}

pub fn Session.fill(edit self, x: Int, y: Int, paint: Color) {
  @finish()
  before = copy @grid.pixels
  @grid.fill(x, y, paint)
  @add_step(before)
}

pub type Verdict = stamped | bad_sides | bad_count

pub fn Session.stamp(
  edit self,
  top_left: Point,
  width: Int,
  height: Int,
  paints: [Color],
) -> Verdict {
  if min(width, height) < 0 or max(width, height) > 32_768 { return :bad_sides }
  if paints.size != width * height { return :bad_count }
  @finish()
  before = copy @grid.pixels
  @grid.stamp(top_left, width, paints)
  @add_step(before)
  :stamped
}

pub fn Session.begin(edit self, start: Point, radius: Int, paint: Color) {
  @finish()
  @live = Stroke { points: [start], radius, paint }
}

pub fn Session.add(edit self, point: Point) {
  if edit @live is some(stroke) { stroke.points.push(point) }
}

pub fn Session.finish(edit self) {
  if @live.take() is some(stroke) { @stroke(stroke.points, stroke.radius, stroke.paint) }
}

// Returns the grid with the live stroke drawn whole.
pub fn Session.shown(self) -> Grid {
  var shown = @grid
  if @live is some(stroke) { shown.stroke(stroke.points, stroke.radius, stroke.paint) }
  shown
}

fn Session.add_step(edit self, before: [Color]) {
  var changed = Set<Int>()
  for at, class in @grid.classes {
    if @grid.pixels[at] != before[at] { changed.add(class) }
  }

  if changed.size == 0 { return }
  @undos.push(Step { before, after: @grid.pixels, cost: changed.size })
  @redos.clear()
  @set_budget(@budget)
}

pub fn Session.undo(edit self) -> Bool {
  @finish()
  step = @undos.pop() else return false
  @grid.pixels = step.before
  @redos.push(step)
  true
}

pub fn Session.redo(edit self) -> Bool {
  @finish()
  step = @redos.pop() else return false
  @grid.pixels = step.after
  @undos.push(step)
  true
}

pub fn Session.set_budget(edit self, budget: Int) {
  @budget = budget
  while @cost() > budget {
    if @undos.is_empty() { @redos.remove(0) } else { @undos.remove(0) }
  }
}
