// Helpers for tests that play the game by its keys, and read its screen.
import extra/term_ui as ui
import ./app { App }
import ./debrief
import ./storm { StormNumber }
import ./units { minutes, tick_period }
import ./view

pub const left = "\x1b[D"
pub const right = "\x1b[C"
pub const up = "\x1b[A"
pub const down = "\x1b[B"
pub const page_up = "\x1b[5~"
pub const page_down = "\x1b[6~"
pub const escape = "\x1b"

pub const all_towns = "Northwick, Old Town, Highfield, Harbor, Sandend, Hospital"

// A game on a screen with no terminal.
pub data Sitting { app: App, session: ui.Session }

pub fn Sitting.new(number: StormNumber = 1) -> Sitting {
  Sitting { app: App(number), session: ui.Session((80, 24)) }
}

// Storm 7, at the desk, paused at 00:00.
pub fn paused_at_midnight() -> Sitting {
  var game = Sitting(7)
  game.press("  ")
  game
}

pub fn Sitting.press(edit self, keys: Str) {
  @session.send_keys(keys, uses_alt: false)
  _ = @screen()
}

pub fn Sitting.wait(edit self, time: Duration) {
  for _ in 0..time.ms() / tick_period.ms() {
    @session.advance(tick_period)
    _ = @screen()
  }
}

// Runs the clock until it turns to that minute.
pub fn Sitting.play_to(edit self, minute: Int) {
  if @app.pace is :paused { @press(" ") }
  while @app.now.night.tick < minutes(minute) { @wait(tick_period) }
}

// This is for comparing screens, and for reading their rows. To look for a text, use `shows`.
pub fn Sitting.screen(edit self) -> Text {
  @session.render((edit provider) => with ui.View = edit provider { view.show(edit @app) }).text()
}

pub fn Sitting.shows(edit self, texts: [Str]) -> Bool {
  screen = @screen()
  texts.all(text => screen.contains(text))
}

pub fn Sitting.top_row_has(edit self, texts: [Str]) -> Bool {
  screen = @screen()
  texts.all(text => screen.lines()[0].contains(text))
}

// The desk's three rows of news, without any that are blank.
pub fn Sitting.news(edit self) -> List<Text> {
  screen = @screen()
  screen.lines().last_items(4)[..3].filter(row => not row.is_blank()).map(row => Text(row.trim()))
}

// Whether that's the minute that is being looked back at.
pub fn Sitting.looks_at(edit self, time: Str) -> Bool {
  screen = @screen()
  screen.contains("LOOKING BACK") and screen.starts_with(" {time} ")
}

// All of the dawn report, however it's scrolled.
pub fn Sitting.whole_report(self) -> Text {
  :debrief(page) = @app.screen else panic("it isn't dawn")
  debrief.plain_text(page.value)
}

// Without the keys, and the map's first and last rows, which have only scenery.
pub fn desk_rows(screen: Text) -> List<Text> {
  rows = screen.lines().map(row => Text(row))
  rows[..4] + rows[5..rows.size - 5] + rows[rows.size - 4..rows.size - 1]
}
