import symmetry { Area, Canvas, Color, Point, Preset }
import ./canvases { canvas_with_history, history_of, is_all, rows_of }
import ./marks { Mark, Paint, Small, Spot, point_at, sticker }
import ./pair { Pair }
import ./palette { black, pink, rose, white }
import ./setups { Recipe, Setup }

test "a step costs the pixels that it changed, and a mark that changes none is no step" {
  var canvas = canvas_with_history(:p1, 10, 10)
  canvas.disk(Point(2, 2), 1, black)
  canvas.disk(Point(7, 7), 1, black)
  expect canvas.undo() and history_of(canvas) == (1, 1, 18)
  canvas.disk(Point(2, 2), 0, black)
  canvas.fill(Point(5, 5), white)
  expect history_of(canvas) == (1, 1, 18)
  canvas.disk(Point(3, 2), 1, black)
  expect history_of(canvas) == (2, 0, 12)
}

fn three_lines(budget: Size) -> Canvas {
  var canvas = canvas_with_history(:p1, 10, 10, budget)
  for y in 0..3 { canvas.line(Point(0, y), Point(4, y), 0, black) }
  canvas
}

test "the oldest step is forgotten, and a mark that's over the budget leaves no history" {
  var canvas = three_lines(10)
  expect history_of(canvas) == (2, 0, 10)
  expect canvas.undo() and canvas.undo() and not canvas.undo()
  expect rows_of(canvas, Area { width: 10, height: 3 }) == "#####..... .......... .........."
  canvas.fill(Point(5, 5), rose)
  expect canvas.patch().count(pixel => pixel == pink) == 95 and history_of(canvas) == (0, 0, 0)
}

test "a lower budget forgets undos before redos, and the furthest redo first" {
  var canvas = three_lines(1000)
  expect canvas.undo() and canvas.undo()
  canvas.set_history_budget(9)
  expect history_of(canvas) == (0, 1, 5)
  expect canvas.redo() and not canvas.redo()
  expect rows_of(canvas, Area { width: 10, height: 3 }) == "#####..... #####..... .........."
}

test "a new or a restored canvas has no steps, and history is off" {
  var canvas = if each(true, false) {
    Canvas(Preset.p1.symmetry(), 10, 10, white)
  } else {
    Canvas.from_patch(Preset.p1.symmetry(), 10, 10, copy three_lines(1000).patch())
  }

  expect history_of(canvas) == (0, 0, 0)
  canvas.disk(Point(5, 5), 0, black)
  expect not canvas.undo() and canvas.color_at(Point(5, 5)) == black
}

// The stencil can't list so many pixels, and the patch's last bundle is short.
test "a huge mark is undone if it just fits the budget, and is drawn in full if it doesn't" {
  (paint, expected) = each((black, black), (rose, pink))
  size = 601 * 601
  budget = each(size / 2, size - 1, size)
  var canvas = canvas_with_history(:p1, 601, 601, budget)
  canvas.disk(Point(0, 0), 500, paint)
  expect is_all(canvas, expected)
  expect canvas.undo() == (budget == size)
  expect is_all(canvas, if budget == size { white } else { expected })
}

// A budget is often given as what the history costs now, give or take a little.
type Limit = off | small(u8) | near_cost(Nudge) | unlimited
type Nudge = Int where -2 <= it <= 2

// How many colors a picture comes with.
type Count = right | off_by(Nudge)

type Action =
  | draw(Mark)
  | stamp(Spot, Small, Small, Count, u64)
  | stamp_any_sides(Spot, Int, Int, Small, u64)
  | undo
  | redo
  | set_budget(Limit)
  | begin(Spot, Small, Paint)
  | add(Spot)
  | finish
  | cancel

fn Limit.budget(self, cost: Int) -> Int {
  match self {
    :off => 0
    :small(budget) => budget
    :near_cost(nudge) => max(cost + nudge, 0)
    :unlimited => Int.max_value()
  }
}

fn Pair.act(edit self, action: Action) {
  match action {
    :draw(mark) => @draw(mark)
    :stamp(spot, width, height, count, seed) => {
      extra = if count is :off_by(nudge) { nudge } else { 0 }
      @stamp(point_at(spot), width, height, sticker(max(width * height + extra, 0), seed))
    }
    :stamp_any_sides(spot, width, height, count, seed) => {
      @stamp(point_at(spot), width, height, sticker(count, seed))
    }
    :begin(start, radius, paint) => {
      @canvas.begin_stroke(point_at(start), radius, paint.color())
      @session.begin(point_at(start), radius, paint.color())
    }
    :add(spot) => {
      @canvas.add_point(point_at(spot))
      @session.add(point_at(spot))
    }
    :finish => {
      @canvas.finish_stroke()
      @session.finish()
    }
    :cancel => {
      @canvas.cancel_stroke()
      @session.live = none
    }
    :undo => expect @canvas.undo() == @session.undo()
    :redo => expect @canvas.redo() == @session.redo()
    :set_budget(limit) => {
      @canvas.set_history_budget(limit.budget(@session.cost()))
      @session.set_budget(limit.budget(@session.cost()))
    }
  }

  // A mark has been compared already, but the other actions haven't.
  @expect_alike()
}

// It ends by going through every step that's left, in both directions.
fn expect_session_like_model(setup: Setup, background: Color, actions: [Action]) {
  var pair = Pair(setup, background)
  for action in actions { pair.act(action) }
  for _ in 0..=pair.session.undos.size { pair.act(:undo) }
  for _ in 0..=pair.session.redos.size { pair.act(:redo) }
}

test "any marks, live strokes, undos, redos and budgets come out as they do in the model" (
  recipe: Recipe,
  background: Color,
  limit: Limit,
  actions: List<Action>,
) {
  expect_session_like_model(recipe.setup(), background, [Action.set_budget(limit)] + actions)
}

test "a session with history in any large repeat comes out as it does in the model" (
  recipe: Recipe,
  budget: Limit,
  actions: [Action; 10],
) {
  set_time_limit(120s)
  expect_session_like_model(recipe.large_setup(), white, [Action.set_budget(budget)] + actions)
}
