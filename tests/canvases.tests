// Makes canvases for the tests, and reads back what they hold.

import symmetry { Area, Canvas, Color, Preset, clear }
import ./palette { black, blue, green, pink, red, white }
import ./setups { Setup }

pub fn canvas_with_history(preset: Preset, width: Int, height: Int, budget: Size = 1000) -> Canvas {
  var canvas = Canvas(preset.symmetry(), width, height, white)
  canvas.set_history_budget(budget)
  canvas
}

pub fn patch_size(setup: Setup) -> Size {
  Canvas(setup.symmetry, setup.width, setup.height).patch().size
}

// Returns how many steps can be undone, how many redone, and their total cost.
pub fn history_of(canvas: Canvas) -> (Int, Int, Int) {
  (canvas.undo_count(), canvas.redo_count(), canvas.history_cost())
}

pub fn is_all(canvas: Canvas, color: Color) -> Bool { canvas.patch().all(pixel => pixel == color) }

// Returns the rows of an area, or else of one repeat, with a space between them.
pub fn rows_of(canvas: Canvas, area: Area? = none) -> Text {
  size = canvas.repeat_size()
  shown = area else Area { width: size.width, height: size.height }
  canvas.expand(shown).chunks(shown.width).map(row => row.map(symbol_for).join("")).join(" ")
}

fn symbol_for(pixel: Color) -> Text {
  at = [white, black, pink, red, green, blue, clear].find(pixel) else return "?"
  ".#oRGB_"[at..at + 1]
}
