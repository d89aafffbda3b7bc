// Keeps a canvas and its model side by side. Each mark is made on both, and they're then compared.

import symmetry { Area, Canvas, Color, PictureSideOutOfRange, Point, Radius, WrongPictureSize }
import ./canvases { history_of }
import ./marks { Mark, point_at }
import ./model { Grid, Session }
import ./setups { Setup }

pub data Pair { canvas: Canvas, session: Session }

pub fn Pair.new(setup: Setup, background: Color) -> Pair {
  Pair.beside(Canvas(setup.symmetry, setup.width, setup.height, background), setup, _ => background)
}

pub fn Pair.from_patch(setup: Setup, colors: List<Color>) -> Pair {
  canvas = Canvas.from_patch(setup.symmetry, setup.width, setup.height, colors)
  Pair.beside(canvas, setup, class => colors[class])
}

fn Pair.beside(take canvas: Canvas, setup: Setup, choose: fn(Int) -> Color) -> Pair {
  grid = Grid(setup.symmetry, setup.width, setup.height, choose)
  Pair { canvas, session: Session { grid } }
}

pub fn Pair.expect_alike(self) {
  Grid { width, height, pixels, .. } = @session.shown()
  expect @canvas.expand(Area { width, height }) == pixels
  expect history_of(@canvas) == (@session.undos.size, @session.redos.size, @session.cost())
}

pub fn Pair.draw(edit self, mark: Mark) {
  match mark {
    :disk(center, radius, paint) => @disk(point_at(center), radius, paint.color())
    :line(from, to, radius, paint) => @line(point_at(from), point_at(to), radius, paint.color())
    :stroke(spots, radius, paint) => @stroke(spots.map(point_at), radius, paint.color())
    :fill(start, paint) => @fill(point_at(start), paint.color())
  }
}

fn Pair.disk(edit self, center: Point, radius: Radius, paint: Color) {
  @canvas.disk(center, radius, paint)
  @session.stroke([center], radius, paint)
  @expect_alike()
}

fn Pair.line(edit self, from: Point, to: Point, radius: Radius, paint: Color) {
  @canvas.line(from, to, radius, paint)
  @session.stroke([from, to], radius, paint)
  @expect_alike()
}

pub fn Pair.stroke(edit self, points: [Point], radius: Radius, paint: Color) {
  @canvas.stroke(points, radius, paint)
  @session.stroke(points, radius, paint)
  @expect_alike()
}

pub fn Pair.fill(edit self, start: Point, paint: Color) {
  @canvas.fill(start, paint)
  @session.fill(start.x, start.y, paint)
  @expect_alike()
}

// Both have to accept the picture, or refuse it for the same reason.
pub fn Pair.stamp(edit self, top_left: Point, width: Int, height: Int, paints: [Color]) {
  verdict = @session.stamp(top_left, width, height, paints)
  var is_refused = false
  @canvas.stamp(top_left, width, height, paints) catch refusal {
    is_refused = true
    match refusal {
      PictureSideOutOfRange(sides) => {
        expect verdict == :bad_sides and (sides.width, sides.height) == (width, height)
      }
      WrongPictureSize(counts) => {
        expect verdict == :bad_count
          and (counts.expected, counts.found) == (width * height, paints.size)
      }
    }
  }

  expect is_refused or verdict == :stamped
  @expect_alike()
}
