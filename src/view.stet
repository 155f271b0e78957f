// Which screen is shown, and what each key does.
import extra/term_ui as ui
import extra/tui { Key, Run }
import ./app { App }
import ./briefing
import ./debrief
import ./desk { min_columns, min_rows }
import ./island { Line, Town }
import ./look_back { LookBack }
import ./night { Order }
import ./palette
import ./units { tick_period }

// This runs again after every key or timer, so the state changes only inside a handler.
pub fn show(edit app: App) {
  ui.with_size((columns, rows) => {
    // The night waits, since a warning that can't be seen is no warning.
    if columns < min_columns or rows < min_rows {
      ui.text("Paused. Make the terminal at least {min_columns} by {min_rows}, or press Q to quit.")
      on_key(key => if key is :char('q') { ui.quit() })
      return
    }

    // This goes first, so that it gets the keys. The screen is still drawn below it, or the report
    // would forget how far it was scrolled.
    if app.look_back is some(look) { show_look_back(edit app, look) }

    match app.screen {
      :briefing => show_briefing(edit app)
      :desk => show_desk(edit app)
      :leaving => show_leaving(edit app)
      :debrief(page) => show_debrief(edit app, page, columns, rows)
    }
  })
}

fn show_briefing(edit app: App) {
  ui.canvas((edit frame) => briefing.draw(edit frame, app.now.night.storm.number))
  on_key(key => match key {
    :char(' ' | '?') | :enter | :escape => app.screen = :desk
    :char('q') if app.now.night.tick == 0 => ui.quit()
    :char('q') => app.screen = :leaving
    else => {}
  })
}

fn show_desk(edit app: App) {
  ui.canvas((edit frame) => desk.draw(edit frame, app))
  on_key(key => match key {
    :char(' ' | 'p') => app.toggle_pause()
    :tab => app.toggle_skip()
    :char('x') => app.toggle_double_speed()
    :char('z') => app.open_look_back()
    :char('?') => app.screen = :briefing
    :char('q' | 'r') | :escape => app.screen = :leaving
    else => if order_for(key) is some(order) { app.order(order) }
  })

  if app.is_running() and ui.every("clock", tick_period) { app.beat() }
}

fn order_for(key: Key) -> Order? {
  match key {
    :up | :char('+' | '=') => :more_steam
    :down | :char('-') => :less_steam
    :char('n') => :switch_diesel(:north_diesel)
    :char('s') => :switch_diesel(:south_diesel)
    :char(digit) if digit.is_digit() =>
      :switch_town(try Town.all.first_where(town => town.key == digit))
    :char(letter) => :switch_line(try Line.from_name("{letter}"))
    else => none
  }
}

fn show_look_back(edit app: App, shown: LookBack) {
  ui.overlay(:top_left, width: :fill, height: :fill, () => {
    ui.canvas(
      (edit frame) => desk.draw_past(edit frame, app.snapshot(shown.minute).value, shown.coming())
    )
  })

  on_key(key => match key {
    :left => app.move_look_back((edit look) => look.step(-1))
    :right => app.move_look_back((edit look) => look.step(1))
    :page_up => app.move_look_back((edit look) => look.step(-10))
    :page_down => app.move_look_back((edit look) => look.step(10))
    :char('[') => app.move_look_back((edit look) => look.to_earlier_lead_up())
    :char(']') => app.move_look_back((edit look) => look.to_later_lead_up())
    :enter => app.take_over(shown.minute)
    :char('z' | 'q') | :escape => app.close_look_back()
    else => {}
  })
}

// Q is next to keys that are pressed in a hurry, so it asks first.
fn show_leaving(edit app: App) {
  ui.canvas((edit frame) => desk.draw(edit frame, app))
  ui.dialog("leaving", "Leave the desk?", () => {
    ui.text(
      "Y      quit\nR      retry this storm from midnight\nW      walk away, and read the dawn report\nSpace  stay on duty"
    )
  })

  on_key(key => match key {
    :char('y') => ui.quit()
    :char('r') => app.retry()
    :char('w') => app.walk_away()
    :char(' ' | 'n') | :escape => app.screen = :desk
    else => {}
  })
}

// Of these keys, only ↑ and ↓ give orders in the night, and here they just scroll. So an order that
// comes as dawn breaks can't close the report.
const debrief_keys = [
  ("↑↓ PgUp PgDn", "scroll"),
  ("Z", "look back"),
  ("R", "retry this storm"),
  ("T", "try another"),
  ("Q", "quit"),
]

fn show_debrief(edit app: App, page: Frozen<List<debrief.Row>>, columns: Int, rows: Int) {
  margin = (columns - debrief.columns) / 2
  ui.scroll_list("debrief", max(page.size, rows - 1), at => {
    if page.get(at) is some(row) { black_row(row, margin) } else { black_row([], margin) }
  })

  black_row(palette.key_hints(debrief_keys), margin - 1)
  if is_letter_pressed('z') { app.open_look_back() }
  if is_letter_pressed('r') { app.retry() }
  if is_letter_pressed('t') { app.next_storm() }
  if is_letter_pressed('q') { ui.quit() }
}

fn black_row(runs: [Run], margin: Int) {
  ui.canvas(height: :fixed(1), (edit frame) => {
    palette.clear(edit frame)
    frame.put_row(margin, 0, runs)
  })
}

fn is_letter_pressed(letter: Char) -> Bool {
  ui.is_pressed(:char(letter)) or ui.is_pressed(:char(letter.upper_ascii()))
}

// A letter's case doesn't matter. Keys with Ctrl are left for the library, which handles Ctrl-C.
fn on_key(handle: fn(Key)) {
  ui.intercept_keys(event => {
    :key(key, :plain) = event else return false
    handle(if key is :char(letter) { :char(letter.lower_ascii()) } else { key })
    true
  })
}
