// The frequency gauges, side by side: one for each piece of the grid that's live.
import extra/tui { Color, Frame }
import ./frequency { Millihertz, too_high, too_low }
import ./grid { Balance, Grid, Trend }
import ./network { Piece }
import ./palette { amber, gray, green, on_black, plate, red, white }
import ./units { megawatts, whole_megawatts }
import ./wording

pub const rows = 3

pub fn draw(edit frame: Frame, grid: Grid) {
  palette.clear(edit frame)
  live = grid.pieces().filter_map(piece => grid.frequency(piece).map(now => (piece, now)))
  if live.is_empty() {
    frame.put(1, 1, " BLACKOUT ", plate(red))
    frame.put(
      12,
      1,
      "Start a diesel (N, S), relight steam (↑), then reconnect towns.",
      on_black(white),
    )
    return
  }

  width = frame.columns / live.size
  for at, (piece, now) in live {
    var gauge = Frame((width - 2, rows))
    draw_gauge(edit gauge, piece, now, grid.balance(piece))
    frame.put_frame(at * width + 1, 0, gauge)
  }
}

table trend_mark(trend: Trend) -> Str {
  :sinking => "▼"
  :steady  => " "
  :rising  => "▲"
}

fn zone_color(value: Millihertz) -> Color {
  if frequency.is_normal(value) {
    green
  } else if too_low + 1000 < value < too_high - 1000 {
    amber
  } else {
    red
  }
}

// Narrower gauges than this use fewer words.
const roomy = 36

fn draw_gauge(edit frame: Frame, piece: Piece, now: Millihertz, balance: Balance) {
  palette.clear(edit frame)
  draw_dial(edit frame, now)
  draw_reading(edit frame, now, balance.trend())

  (name, amounts) = heading(frame.columns, piece, balance)
  frame.put(0, 0, name, on_black(white))
  frame.put(
    frame.columns - amounts.size,
    0,
    amounts,
    on_black(if balance.trend() is :sinking { amber } else { gray }),
  )
}

// The name and the amounts, in the fullest words that leave a space between them. The shortest fit
// beside three other gauges on the smallest screen.
fn heading(columns: Int, piece: Piece, balance: Balance) -> (Text, Text) {
  (supply, demand) = (megawatts(balance.supply), megawatts(balance.demand))
  amounts = if columns >= 2 * roomy {
    "supply {supply} MW   demand {demand} MW"
  } else if columns >= roomy {
    "has {supply}, needs {demand} MW"
  } else {
    "{supply}/{demand}"
  }

  names = wording.piece_name(piece)
  usual = if columns >= roomy { names.full } else { names.plain }
  for name in [usual, names.on_map] {
    if name.size + amounts.size < columns { return (name, amounts) }
  }

  (names.on_map, "{whole_megawatts(balance.supply)}/{whole_megawatts(balance.demand)}")
}

fn draw_dial(edit frame: Frame, now: Millihertz) {
  needle = needle_column(frame, now)
  for column in 0..frame.columns {
    value = too_low + column * (too_high - too_low) / (frame.columns - 1)
    (glyph, color) = if column <= needle {
      ("█", zone_color(now))
    } else {
      ("─", zone_color(value))
    }

    frame.put(column, 1, glyph, on_black(color))
  }
}

// The reading hangs under the needle, with as much of the scale as fits around it.
fn draw_reading(edit frame: Frame, now: Millihertz, trend: Trend) {
  reading = "{trend_mark(trend)}{frequency.text(now)} "
  width = reading.char_count()
  left = (needle_column(frame, now) - width / 2).clamp(0, frame.columns - width)
  frame.put(left, 2, reading, plate(zone_color(now)))
  if frame.columns < roomy { return }

  for mark in too_low..=too_high by 1000 {
    column = min(needle_column(frame, mark), frame.columns - 2)
    if left - 3 < column <= left + width { continue }
    frame.put(column, 2, "{mark / 1000}", on_black(zone_color(mark)))
  }
}

// The needle rests on its pin when the frequency is off the scale.
fn needle_column(frame: Frame, now: Millihertz) -> Int {
  (now.clamp(too_low, too_high) - too_low) * (frame.columns - 1) / (too_high - too_low)
}
