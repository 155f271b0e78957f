// The dispatcher's desk: the clock and the weather, the gauges, the map, the news and the keys.
import extra/tui { Color, Frame, Run }
import unicode/wrapping
import ./app { App, Pace }
import ./frequency
import ./gauges
import ./island { Line }
import ./journal { Event }
import ./map
import ./night { Night, Refusal }
import ./palette { amber, cyan, gray, on_black, plate, red, white }
import ./report { Blackout }
import ./situation { Situation }
import ./terrain
import ./units { clock_text, dawn, megawatts }
import ./wording { countdown }

const news_rows = 3
const map_top = 1 + gauges.rows

pub const min_columns = terrain.chart_columns
pub const min_rows = map_top + terrain.chart_rows + news_rows + 1

pub fn draw(edit frame: Frame, app: App) {
  require frame.columns >= min_columns and frame.rows >= min_rows

  draw_situation(edit frame, app.now)
  pace = pace_text(app.pace, app.is_double_speed)
  frame.put(frame.columns - pace.char_count(), 0, pace, plate(cyan))
  frame.put_row(0, frame.rows - 1, palette.key_hints(keys))
}

// The smallest screen has nine columns for this, beside a squall's forecast.
table pace_text(pace: Pace, is_double_speed: Bool) -> Str {
  :paused   | false => " PAUSED "
  :paused   | true  => "×2 PAUSED"
  :skipping | false => " SKIP » "
  :skipping | true  => "×2 SKIP »"
  :playing  | false => ""
  :playing  | true  => " ×2 "
}

// The mark and the blackouts that are coming go on the map's first and last rows, which have only
// scenery.
pub fn draw_past(edit frame: Frame, then: Situation, coming: [Blackout]) {
  require frame.columns >= min_columns and frame.rows >= min_rows

  draw_situation(edit frame, then)
  mark = "LOOKING BACK"
  banner = mark.pad_start((frame.columns + mark.size) / 2).pad_end(frame.columns)
  frame.put(0, map_top, banner, plate(cyan))
  frame.put_row(0, frame.rows - 1, palette.key_hints(look_back_keys))
  if coming.is_empty() { return }

  // Only midnight's notice can take more than a row, and then there's no news for it to cover.
  notice = wording.lead_up_text(coming)
  for row, text in wrapping.at_spaces(notice, F64(frame.columns - 2), part => F64(part.size)) {
    frame.put(0, frame.rows - 2 - news_rows + row, " {text} ", plate(cyan))
  }
}

fn draw_situation(edit frame: Frame, shown: Situation) {
  night = shown.night
  palette.clear(edit frame)
  draw_header(edit frame, night)

  var dials = Frame((frame.columns, gauges.rows))
  gauges.draw(edit dials, night.grid)
  frame.put_frame(0, 1, dials)

  news_top = frame.rows - 1 - news_rows
  var chart = Frame((frame.columns, news_top - map_top))
  map.draw(edit chart, night)
  frame.put_frame(0, map_top, chart)

  for row, item in news(night, shown.refusal()) {
    frame.put(0, news_top + row, " {item.text} ", item.style)
  }
}

// These fill the smallest screen's row.
const keys = [
  ("↑↓", "steam"),
  ("N S", "diesel"),
  ("1-6", "town"),
  ("A-M", "line"),
  ("Space", "pause"),
  ("Tab", "skip"),
  ("Z", "back"),
  ("?", "help"),
]

const look_back_keys = [
  ("←→", "minute"),
  ("PgUp PgDn", "ten"),
  ("[ ]", "lead-up"),
  ("Enter", "take over"),
  ("Esc Z Q", "return"),
]

fn draw_header(edit frame: Frame, night: Night) {
  frame.put(0, 0, " {clock_text(night.tick)} ", plate(white))
  speed = night.storm.speed_at(night.tick)
  frame.put(
    8,
    0,
    "dawn {clock_text(dawn)}  storm {night.storm.number}  wind {speed} km/h",
    on_black(gray),
  )
  if night.storm.known_squall(night.tick) is some(squall) {
    wait = squall.start - night.tick
    frame.put(
      47,
      0,
      if wait > 0 { " Wind farm stops in {countdown(wait)} " } else { " SQUALL " },
      plate(amber),
    )
  }
}

// The latest events, and below them whatever needs attention now, which crowds them out.
fn news(night: Night, refusal: Refusal?) -> List<Run> {
  var items = night.journal.entries.filter_map(entry => {
    color = try news_color(entry.event)
    Run {
      text: "{clock_text(entry.tick)} {wording.event_text(entry.event)}",
      style: on_black(color),
    }
  })

  if refusal is some(reason) {
    items.push(Run { text: wording.refusal_text(reason), style: plate(amber) })
  }

  for alarm in [frequency_alarm(night), overload_alarm(night)] {
    if alarm is some(text) { items.push(Run { text, style: plate(red) }) }
  }

  items.last_items(news_rows)
}

// This is none for an event that would only bury more important news.
fn news_color(event: Event) -> Color? {
  match event {
    :steam_ordered(_, _) | :went_dark(_, :collapse, _) | :plant_stopped(_, :collapse, _) => none
    :line_opened(_) | :line_closed(_) | :reconnected(_) | :plant_started(_) => gray
    :went_dark(_, :cut_off | :cut_for_overload(_) | :cut_for_shortage, _) => gray
    :plant_stopped(_, :ordered, _) => gray
    :tree_cleared(_) => cyan
    :tree_fell(_, _) | :branch_hit(_) | :demand_rose(_, _) | :plant_stopped(_, _, _) => amber
    :line_tripped(_, _, _) | :collapsed(_, _) | :went_dark(_, :stranded, _) => red
  }
}

fn frequency_alarm(night: Night) -> Text? {
  grid = night.grid
  (worst, _) = try grid.runaways().max_by(((_, now)) => (now - frequency.nominal).abs())
  (name, balance) = (wording.piece_name(worst).full, grid.balance(worst))
  gap = megawatts((balance.supply - balance.demand).abs())
  if balance.trend() is :sinking {
    "{name} is {gap} MW short. Add power or cut off a town before 47 Hz."
  } else {
    "{name} has {gap} MW too much. Ease off steam or add load before 53 Hz."
  }
}

// The map has a countdown on every overloaded line. This names the one that will go first.
fn overload_alarm(night: Night) -> Text? {
  warnings = Line.all.filter_map(line => night.warning(line).map(ticks => (line, ticks)))
  (first, left) = try warnings.min_by(((_, ticks)) => ticks)
  load = "{megawatts(night.grid.flow(first).abs())} MW, rated {megawatts(first.rating)}"
  others = if warnings.size > 1 { " {warnings.size - 1} more overloaded." } else { "" }
  "Line {first.letter()} is carrying {load}, and trips in {countdown(left)}.{others}"
}
