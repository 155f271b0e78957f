// The page that opens the game, and that ? brings back.
import extra/tui { Frame }
import ./desk
import ./palette { cyan, gray, lamplight, on_black, plate, white }
import ./storm { StormNumber }

const scene = """
  Midnight. The storm has reached the island, and you're the only dispatcher
  on duty. Keep the lights on until dawn, and above all the hospital's.
  """

const controls = [
  ("↑ ↓", "Ramp the steam plant, from 4 to 30 MW. It takes 5s for each 2 MW."),
  ("N S", "Start or stop a diesel. It's ready in 6s, with two hours of fuel."),
  ("1-6", "Cut off a town, or reconnect it. None comes back by itself."),
  ("A-M", "Reclose a line, or open it. None recloses by itself."),
  ("Space", "Pause to think. Your orders still work."),
  ("Tab", "Skip ahead until something happens. A minute is usually a second."),
  ("X", "Double speed, on or off. You still get 12s of warning before a trip."),
  ("Z", "Look back through the night, and take over from any minute."),
]

const advice = """
  The gauge sinks while demand outruns supply. At 47 Hz the grid collapses,
  and at 53 Hz the steam plant trips. Each piece of a split has its own gauge.

  A line over 100% counts down, for at least 12s, and then trips onto the
  others. Relieve it with a diesel or a cut on the side its arrow points to,
  and ease off steam to match.

  Squalls take away the wind farm's 12 MW. Ramp steam when one is forecast.
  """

pub fn draw(edit frame: Frame, number: StormNumber) {
  palette.clear(edit frame)
  (left, top) = ((frame.columns - desk.min_columns) / 2 + 2, (frame.rows - desk.min_rows) / 2)
  frame.put(left, top, " ISLAND GRID STORM WATCH ", plate(lamplight))
  frame.put(left + 27, top, "storm {number}", on_black(gray))
  for row, line in scene.lines() { frame.put(left, top + 2 + row, line, on_black(white)) }
  for row, (key, action) in controls {
    frame.put(left + 1, top + 5 + row, key, on_black(cyan))
    frame.put(left + 8, top + 5 + row, action, on_black(white))
  }

  for row, line in advice.lines() { frame.put(left, top + 14 + row, line, on_black(gray)) }
  frame.put_row(left, top + 23, palette.key_hints([("Space", "go to the desk"), ("Q", "quit")]))
}
