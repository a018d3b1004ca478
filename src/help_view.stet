// Draws the page that the game opens with, and that ? brings back.
import extra/tui { Frame }
import ./bells
import ./glasses
import ./inks { write }
import ./week

const story = """
  A harmless, clumsy giant is wandering in the fog. Each of his footsteps
  shakes the glasses on the windowsills, the nearest first. From those times
  alone, the clerk marks every cell where the foot could have landed, and
  calls the carts away. A large patch stops carts for nothing.

  Glasses that surround him make a small patch, and glasses in a huddle or a
  row make a large one. A glass is timed to ±{glasses.fresh_error} ms, or ±{glasses.low_error} ms once it's low.
  A dry one is no use, and those on a yellow, sunny sill dry twice as fast.

  A dinner bell draws him to its house, if he's within {bells.earshot} cells. You can ring
  two a day, at different houses. While one sounds (♪), the glass there has
  three times its usual error. The evening tells you whether he heard.
  """

const keys = [
  ("a to l", "Walk to that house, and set a glass there or refill it"),
  ("A to L", "Fetch that house's glass, to use it somewhere else"),
  ("r", "List the bells. A house's letter sends you to ring there"),
  ("!", "Move the last errand on your list to the front, if it's urgent"),
  ("Backspace", "Drop the last errand on your list"),
  ("Tab", "Survey where your glasses would be sharp, and where vague"),
  ("Space", "Start or pause the day"),
]

pub fn draw(columns: Int, rows: Int) -> Frame {
  var frame = inks.blank_page(columns, rows)
  write(edit frame, 19, 0, "((( ▆ )))", :water)
  write(edit frame, 31, 0, "Footsteps in the Water Glass", :strong)
  for at, line in story.lines() { write(edit frame, 3, 2 + at, line, :plain) }

  goal = "Farms spread every morning. Bring in {week.winter_needs} loads of hay by Sunday night."
  write(edit frame, 3, 14, goal, :hay)
  for at, (key, meaning) in keys {
    write(edit frame, 5, 16 + at, key, :water)
    write(edit frame, 17, 16 + at, meaning, :plain)
  }

  write(edit frame, 3, rows - 1, "Press any key to go to the valley.", :notice)
  frame
}
