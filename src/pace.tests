// How fast the clock runs, in real time: pauses, skips, double speed and the 12 seconds of warning.
import ./island { Line, Town }
import ./sitting { Sitting, all_towns, left, page_down, paused_at_midnight }
import ./units { minutes, tick_period }

test "the night starts after the briefing, at a minute a second" {
  var game = Sitting()
  game.wait(5s)
  expect game.shows(["only dispatcher"])
  game.press(" ")
  game.wait(3s)
  expect game.shows(["00:03"]) and game.app.now.night.tick == minutes(3)
}

test "a pause, the help and the question about leaving each stop the clock" {
  var game = Sitting()
  game.press(" " + each(" ", "?", "q"))
  game.wait(5s)
  expect game.app.now.night.tick == 0
  game.press(" ")
  game.wait(1s)
  expect game.app.now.night.tick == minutes(1)
}

test "the clock stops while the terminal is too small" {
  var game = Sitting()
  game.press(" ")
  game.session.resize(each((79, 24), (80, 23)))
  expect game.shows(["at least 80 by 24"])
  game.wait(5s)
  expect game.app.now.night.tick == 0
}

test "skipping stops at the first event" {
  var game = Sitting()
  game.press(" \t")
  while game.app.pace is :skipping { game.wait(tick_period) }
  expect game.app.now.night.tick == game.app.now.night.storm.strikes[0].tick
}

test "an idle piece that was left spinning fast doesn't prevent skipping" {
  var game = Sitting()
  game.press(" 123456")
  game.wait(8s)
  game.press("\t")
  game.wait(tick_period)
  expect game.shows(["53.", "SKIP"])
}

test "X turns double speed on and off, and leaves a pause as it is" {
  var game = paused_at_midnight()
  expect not game.shows(["×2"])
  game.press(each("x", "X"))
  game.wait(2s)
  expect game.top_row_has([" 00:00 ", "×2 PAUSED"])
  game.press(" ")
  game.wait(10s)
  expect game.top_row_has([" 00:20 ", "×2"])
  game.press("x")
  expect not game.shows(["×2"])
  game.wait(10s)
  expect game.top_row_has([" 00:30 "])
}

test "X does nothing away from the desk" {
  (there, back) = each(("?", " "), ("q", " "), ("z", "z"), ("qw", "r"), ("qw", "t"))
  speed = each("", "x")
  var game = paused_at_midnight()
  game.press(speed + there)
  screen = game.screen()
  game.press("x")
  expect game.screen() == screen
  game.press(back)
  expect game.top_row_has(["×2"]) == (speed == "x")
}

test "news leaves double speed on, and a forecast runs down sooner" {
  var game = paused_at_midnight()
  game.press("x ")
  game.wait(11500ms)
  expect game.top_row_has([" 00:23 ", "×2"]) and game.shows(["C tree"])
  game.wait(3s)
  expect game.top_row_has([" 00:29 ", "×2", "Wind farm stops in 20s"])
  game.wait(5s)
  expect game.top_row_has([" 00:39 ", "×2", "Wind farm stops in 10s"])
}

test "the mark of double speed covers nothing, beside the longest forecast" {
  var game = paused_at_midnight()
  game.press(" ")
  game.wait(29s)
  (key, pace) = each(("", ""), (" ", "PAUSED"), ("\t", "SKIP »"))
  game.press(key)
  without = game.screen()
  game.press("x")
  screen = game.screen()
  expect game.top_row_has(["×2", pace, " Wind farm stops in 20s "])
  expect screen.replace("×2", "").words().list() == without.words().list()
}

test "a diesel is ready in half the time at double speed" {
  var game = paused_at_midnight()
  game.press("xn")
  expect game.shows(["ready 6s", "×2"])
  game.press(" ")
  game.wait(2750ms)
  expect not game.shows(["came on line"])
  game.wait(tick_period)
  expect game.top_row_has([" 00:06 "]) and game.shows(["00:06 North diesel came on line"])
}

test "a skip is the same at either speed, and the clock then goes on at the chosen one" {
  (before, during, later) = each(("x", "", " 00:33 "), ("", "x", " 00:33 "), ("x", "x", " 00:28 "))
  var game = paused_at_midnight()
  game.press(before + "\t")
  game.wait(2s)
  game.press(during)
  game.wait(1750ms)
  expect game.top_row_has([" 00:22 ", "SKIP"])
  game.wait(tick_period)
  expect game.app.now.night.tick == minutes(23) and not game.shows(["SKIP"])
  game.wait(5s)
  expect game.top_row_has([later])
}

test "a look back has every minute of double speed, and a takeover keeps that speed" {
  var game = paused_at_midnight()
  game.press("x ")
  game.wait(10s)
  game.press("z")
  for minute in reverse 10..20 {
    game.press(left)
    expect game.looks_at("00:{minute}")
  }

  screen = game.screen()
  game.press("x")
  expect game.screen() == screen
  game.press("\r")
  expect game.top_row_has([" 00:10 ", "×2 PAUSED"])
  game.press(" ")
  game.wait(5s)
  expect game.top_row_has([" 00:20 "])
}

test "a night at double speed takes three minutes, and can be the best" {
  var game = paused_at_midnight()
  game.press("x ")
  game.wait(3m - tick_period)
  expect game.top_row_has([" 05:59 "])
  game.wait(tick_period)
  expect game.shows(["{all_towns}: dark from 01:06", "18.5%"])
  expect not game.whole_report().contains("Practice")
  game.press("xr")
  expect game.top_row_has([" 00:00 ", "×2"])
  game.press("qw")
  expect game.shows(["Your best is still 18.5%, without the hospital."])
}

test "double speed stops at dawn, with just one tick to go" {
  var game = paused_at_midnight()
  game.press("qwz" + page_down.repeat(32) + "\r ")
  game.wait(tick_period)
  game.press("x")
  game.wait(2 * tick_period)
  expect game.shows(["Dawn report"]) and game.app.now.night.tick == minutes(360)
}

test "skipping never shortens a warning" {
  var game = Sitting()
  game.press(" e")
  for _ in 0..8 {
    game.press("\t")
    game.wait(tick_period)
  }

  expect game.app.now.night.tick == 8
}

test "double speed gives way for just the first 12 seconds of a warning" {
  var game = paused_at_midnight()
  game.press("xe ")
  game.wait(12s)
  expect game.app.now.night.tick == minutes(12) and game.shows(["×2", "trips in"])
  game.wait(2s)
  expect game.app.now.night.tick == minutes(16) and game.shows(["trips in"])
}

test "double speed comes back once an overload is relieved, and a new one gets its own 12 seconds" {
  var game = paused_at_midnight()
  game.press("xe ")
  game.wait(3s)
  game.press("e")
  game.wait(1s)
  expect game.app.now.night.tick == minutes(5)
  game.press("e")
  game.wait(12s)
  expect game.app.now.night.tick == minutes(17)
}

// Whether the map has a countdown below that line's label.
fn shows_countdown(screen: Text, line: Line) -> Bool {
  rows = screen.lines().map(row => row.char_list())
  for at, row in rows[..rows.size - 1] {
    for column in 4..row.size - 1 {
      if "{row[column]}" != line.letter() or row[column + 1] is not '←' | '→' | '↑' | '↓' {
        continue
      }

      below = rows[at + 1].first_items(column + 6).last_items(10)
      if below.map(glyph => "{glyph}").join("").contains("trip ") { return true }
    }
  }

  false
}

// This counts real time on the smallest screen, for a player who skips ahead at every chance, or
// plays at double speed, or does both.
test "a line that trips has had its countdown on the screen for 12 seconds" {
  (speed, skips) = each(("", true), ("x", false), ("x", true))
  (number, keys) =
    each((7, "e"), (7, "fd"), (1645, "5fn"), (3878, "3++"), (5103, "h3n"), (9110, "+s"))
  var game = Sitting(number), shown = List.filled(Line.all.size, 0s), trips = 0
  game.press(" " + speed + keys)
  while game.app.screen is :desk and Town.all.any(town => game.app.now.night.is_lit(town)) {
    if skips and game.app.pace is not :skipping { game.press("\t") }
    (screen, known) = (game.screen(), game.app.now.night.journal.entries.size)
    for at, line in Line.all {
      shown[at] = if shows_countdown(screen, line) { shown[at] + tick_period } else { 0s }
    }

    game.wait(tick_period)
    for entry in game.app.now.night.journal.entries[known..] {
      :line_tripped(line, _, _) = entry.event else continue
      expect shown[Int(line)] >= 12s
      trips += 1
    }
  }

  expect trips > 0
}
