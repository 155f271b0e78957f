// The backdrop of the map: the coast, the woods and the rain.
import splitmix
import extra/tui { Frame, Style }
import ./palette
import ./storm { WindSpeed }

// The map is laid out on a chart of this size, and stretched to fill its frame.
pub const chart_columns = 80
pub const chart_rows = 16

data Hill { x: F64, y: F64, half_width: F64, half_height: F64 }

// The island is these ellipses, run together.
const hills = [
  Hill { x: 40.0, y: 8.0, half_width: 35.0, half_height: 6.9 },
  Hill { x: 15.0, y: 3.2, half_width: 13.0, half_height: 2.6 },
  Hill { x: 46.0, y: 3.2, half_width: 19.0, half_height: 3.0 },
  Hill { x: 13.0, y: 9.8, half_width: 12.0, half_height: 4.4 },
  Hill { x: 42.0, y: 12.6, half_width: 22.0, half_height: 2.6 },
  Hill { x: 69.0, y: 8.4, half_width: 10.0, half_height: 3.0 },
  Hill { x: 69.0, y: 13.0, half_width: 10.0, half_height: 2.8 },
]

fn is_land(x: F64, y: F64) -> Bool {
  ragged = 0.07 * (x * 0.55 + y).sin() + 0.05 * (y * 2.3 - x * 0.2).sin()
  hills.any(
    hill => ((x - hill.x) / hill.half_width).powi(2) + ((y - hill.y) / hill.half_height).powi(2)
      < 1.0 + ragged
  )
}

// A number under 1,000 that looks random, and is always the same for a cell.
fn speckle(column: Int, row: Int) -> Int {
  Int(splitmix.mix(u64.wrap(row * 10_007 + column)) % 1000)
}

// Each cell is two pixels, one above the other. The rain thickens with the wind.
pub fn draw(edit frame: Frame, tick: Int, speed: WindSpeed) {
  (x_step, y_step) = (F64(chart_columns) / F64(frame.columns), F64(chart_rows) / F64(frame.rows))
  coast = Style { color: palette.land, background: palette.sea }
  water = Style { color: palette.rain, background: palette.sea }
  for row in 0..frame.rows {
    for column in 0..frame.columns {
      (x, y) = ((F64(column) + 0.5) * x_step, F64(row) * y_step)
      has_tree = speckle(column, row) < 30
      has_rain = speckle(column + tick, row - tick) < speed * speed / 80
      (glyph, style) = match (is_land(x, y + 0.25 * y_step), is_land(x, y + 0.75 * y_step)) {
        (true, true) => (if has_tree { "♠" } else { " " }, palette.on_land(palette.forest))
        (true, false) => ("▀", coast)
        (false, true) => ("▄", coast)
        (false, false) => (if has_rain { "/" } else { " " }, water)
      }

      frame.put(column, row, glyph, style)
    }
  }
}
