import ./scenes { expect_same_night }
import ./sitting {
  Sitting, all_towns, desk_rows, escape, left, page_down, page_up, paused_at_midnight, right, up,
}
import ./storm { StormNumber }
import ./units { minutes }

test "the night starts after the briefing, at a minute a second" {
  var game = Sitting()
  game.wait(5s)
  expect game.shows(["only dispatcher"])
  game.press(" ")
  game.wait(3s)
  expect game.shows(["00:03"]) and game.app.night.tick == minutes(3)
}

test "a pause, the help and the question about leaving each stop the clock" {
  var game = Sitting()
  game.press(" " + each(" ", "?", "q"))
  game.wait(5s)
  expect game.app.night.tick == 0
  game.press(" ")
  game.wait(1s)
  expect game.app.night.tick == minutes(1)
}

test "the clock stops while the terminal is too small" {
  var game = Sitting()
  game.press(" ")
  game.session.resize(each((79, 24), (80, 23)))
  expect game.shows(["at least 80 by 24"])
  game.wait(5s)
  expect game.app.night.tick == 0
}

test "single keys give orders, even in a pause" {
  (keys, shown) = each(
    ("\x1b[A\x1b[A", "up to 24"),
    ("-", "down to 18"),
    ("N", "ready 6s"),
    ("4", "You cut off Harbor"),
    ("44", "You reconnected Harbor"),
    ("j", "J open"),
    ("jJ", "You reclosed line J"),
    ("gm6", "No power reaches Hospital"),
    ("e", "Line H is carrying 20.0 MW, rated 18.0, and trips in 25s."),
  )
  var game = Sitting()
  game.press("  " + keys)
  expect game.shows([shown, "PAUSED"])
}

test "a shortage sounds an alarm" {
  var game = Sitting()
  game.press(" a")
  game.wait(5s)
  expect game.shows(["Old Town grid is 10.0 MW short"])
}

test "skipping stops at the first event" {
  var game = Sitting()
  game.press(" \t")
  while game.app.is_skipping { game.wait(tick_period) }
  expect game.app.night.tick == game.app.night.storm.strikes[0].tick
}

test "skipping never shortens a warning" {
  var game = Sitting()
  game.press(" e")
  for _ in 0..8 {
    game.press("\t")
    game.wait(tick_period)
  }

  expect game.app.night.tick == 8
}

test "an idle piece that was left spinning fast doesn't prevent skipping" {
  var game = Sitting()
  game.press(" 123456")
  game.wait(8s)
  game.press("\t")
  game.wait(tick_period)
  expect game.shows(["53.", "SKIP"])
}

test "leaving in the night asks first, and can retry the storm" {
  var game = Sitting(7)
  game.press(" 4qr")
  expect game.app.night.is_lit(:harbor) and game.shows(["storm 7"])
  game.press("q")
  expect not game.session.has_quit()
  game.press("y")
  expect game.session.has_quit()
}

test "dawn brings the report, and a retry is compared with it" {
  var game = Sitting(7)
  game.press(" 2")
  game.wait(6m)
  expect game.shows(["Old Town: dark from 00:00 to dawn (6 h 00 min)"])
  game.press("nsa1")
  expect game.shows(["Dawn report"]) and not game.shows(["best"])
  game.press("rqw")
  expect game.shows(["That beats your best"])
  game.press("r2qw")
  expect game.shows(["Your best is still"])
  game.press("Tqw")
  expect game.shows(["storm 8"]) and not game.shows(["best"])
}

test "a long report scrolls" {
  var game = Sitting()
  game.press(" ")
  for _ in 0..9 {
    game.press("11")
    game.wait(1s)
  }

  game.press("qw")
  expect not game.shows(["collapsed"])
  game.press("\x1b[6~".repeat(9))
  expect game.shows(["collapsed"])
}

test "any keys can be pressed, on a screen of any size" (
  number: StormNumber,
  size: (u8, u8),
  keys: List<u8>,
) {
  var game = Sitting(number)
  choices = "abcdefghijklmnsrtqwxz0123456+-?[] \t\r".char_list()
  for key in keys.first_items(40) {
    game.press("{choices[key % choices.size]}")
    game.wait(tick_period)
  }

  game.session.resize((Int(size.0), Int(size.1)))
  game.press(" ")
}

// Whether the map has a countdown below that line's label.
fn shows_countdown(screen: Text, line: Line) -> Bool {
  rows = screen.lines().map(row => row.char_list())
  for at, row in rows[..rows.size - 1] {
    for column in 4..row.size - 1 {
      if "{row[column]}" != line.letter() or row[column + 1] is not '←' | '→' | '↑' | '↓' {
        continue
      }

      below = rows[at + 1].first_items(column + 6).last_items(10)
      if below.map(glyph => "{glyph}").join("").contains("trip ") { return true }
    }
  }

  false
}

// This counts real time on the smallest screen, for a player who skips ahead at every chance, or
// plays at double speed, or does both.
test "a line that trips has had its countdown on the screen for 12 seconds" {
  (speed, skips) = each(("", true), ("x", false), ("x", true))
  (number, keys) =
    each((7, "e"), (7, "fd"), (1645, "5fn"), (3878, "3++"), (5103, "h3n"), (9110, "+s"))
  var game = Sitting(number), shown = List.filled(Line.all.size, 0s), trips = 0
  game.press(" " + speed + keys)
  while game.app.screen is :map and Town.all.any(town => game.app.night.is_lit(town)) {
    if skips and not game.app.is_skipping { game.press("\t") }
    (screen, known) = (game.screen(), game.app.night.journal.entries.size)
    for at, line in Line.all {
      shown[at] = if shows_countdown(screen, line) { shown[at] + tick_period } else { 0s }
    }

    game.wait(tick_period)
    for entry in game.app.night.journal.entries[known..] {
      :line_tripped(line, _, _) = entry.event else continue
      expect shown[Int(line)] >= 12s
      trips += 1
    }
  }

  expect trips > 0
}

test "the briefing and the key hints tell of Z, and a look back lists its own keys" {
  var game = Sitting()
  expect game.shows(["Z      Look back", "go to the desk"])
  game.press(" ")
  expect game.shows(["Z back  ? help"])
  game.press("z")
  expect game.shows(["←→ minute  PgUp PgDn ten", "Z Q return"])
  expect not game.shows(["Space"])
  game.press("zqw")
  expect game.shows(["Z look back", "Q quit"])
}

test "a look back opens at the current minute, and stops at the ends" {
  var game = Sitting(7)
  game.press(" ")
  game.wait(12750ms)
  game.press("Z")
  expect game.looks_at("00:12")
  for (key, time) in [
    (right, "00:12"),
    (left, "00:11"),
    (page_up, "00:01"),
    (page_up, "00:00"),
    (left, "00:00"),
    (right, "00:01"),
    (page_down, "00:11"),
    (page_down, "00:12"),
  ] {
    game.press(key)
    expect game.looks_at(time)
  }
}

test "a look back stops the clock, takes no orders, and returns to a paused desk" {
  var game = Sitting(7)
  game.press(" 4")
  game.wait(2250ms)
  game.press("\t")
  night = copy game.app.night
  game.press("z" + left)
  screen = game.screen()
  game.press("ns1a+ p\t?rt" + up)
  game.wait(5s)
  expect game.screen() == screen
  game.press(each(escape, "z", "q", "Q"))
  game.wait(5s)
  expect_same_night(game.app.night, night)
  expect game.app.screen is :map and not game.session.has_quit()
  expect game.shows(["PAUSED"]) and not game.shows(["LOOKING BACK"])
  game.press(" ")
  game.wait(1s)
  expect game.app.night.tick == night.tick + minutes(1)
}

test "a look back returns to the report, scrolled as it was" {
  var game = Sitting(7)
  game.press(" 1122334455qw")
  top = game.screen()
  game.press(page_down)
  scrolled = game.screen()
  expect scrolled != top

  // The last two are PgUp with Shift, and with Ctrl.
  game.press("zrt" + page_down.repeat(40) + up + "\x1b[H\x1b[5;2~\x1b[5;5~")
  expect game.looks_at("05:59")
  game.press(each(escape, "z", "q"))
  expect game.screen() == scrolled and not game.session.has_quit()
}

// This has a starting diesel, refusals, countdowns, a trip and a collapse.
test "each minute is shown as it was on the screen, before the orders that were given in it" {
  var game = Sitting(7), seen = List<List<Text>>()
  game.session.resize(each((80, 24), (101, 31)))
  game.press(" ")
  for minute in 0..50 {
    seen.push(desk_rows(game.screen()))
    game.press(match minute {
      0 => "n"
      2 => "gm6"
      8 => "ne"
      10 | 49 => "6"
      else => ""
    })

    game.wait(1s)
  }

  game.press("z")
  for rows in reverse seen {
    game.press(left)
    expect desk_rows(game.screen()) == rows
  }

  for text in ["ready 3s", "No power reaches", "trips in", "tripped", "collapsed"] {
    expect seen.any(rows => rows.join("\n").contains(text))
  }
}

test "from the report, a look back opens at the lead-up to the collapse" {
  var game = Sitting(7)
  game.press(" qw")
  report = game.screen()
  expect game.shows(["{all_towns}: dark from 01:06", "18.5%"])
  game.press("z")
  screen = game.screen()
  expect game.looks_at("00:46")
  expect game.shows(["{all_towns} go dark at 01:06", "Wind farm stops in 3s", "C tree", "B→97%"])
  expect not game.shows(["NO POWER"]) and not game.shows(["OFF"])
  game.press("n1 ")
  expect game.screen() == screen
  game.press(page_up.repeat(4))
  expect game.looks_at("00:06") and not game.shows(["dark"])
  game.press(page_up)
  expect game.looks_at("00:00")
  game.press(page_down.repeat(50))
  expect game.looks_at("05:59")
  game.press(escape)
  expect game.screen() == report
}

test "the brackets jump among the lead-ups" {
  var game = Sitting(746)
  game.press(" 1" + up + up + "qwz")
  expect game.looks_at("00:52") and game.shows(["Hospital go dark at 01:12"])
  for _ in 0..2 {
    game.press("]")
    expect game.looks_at("01:09") and game.shows([" Old Town, Harbor go dark at 01:29"])
  }

  game.press("[")
  expect game.looks_at("00:52")
  game.press("[")
  expect game.looks_at("00:00") and game.shows(["Northwick goes dark at 00:00", "set at 20"])
  expect not game.shows(["OFF"])
}

test "from the desk, the lead-ups are those of the blackouts so far" {
  var game = Sitting(7)
  game.press(" ")
  game.wait(25s)
  game.press("4z")
  expect game.looks_at("00:25")
  game.press("[]")
  expect game.looks_at("00:05") and game.shows(["Harbor goes dark at 00:25"])
}

test "midnight's lead-up tells of each blackout in the first 20 minutes" {
  var game = Sitting(7)
  game.press(" 4444")
  game.wait(2s)
  game.press("5144")
  game.press("z[")
  expect game.shows(["Harbor goes dark at 00:00 and 00:02; Northwick, Sandend at 00:02"])
}

test "midnight's lead-up fits, though every town goes dark again and again" {
  var game = Sitting(7)
  count = each(3, 4, 15)
  game.press(" ")
  for minute in 0..count + 5 {
    for at, town in Town.all {
      if at <= minute < at + count { game.press("{town.key}{town.key}") }
    }

    game.wait(1s)
  }

  game.press("z[")
  rows = game.screen().lines().map(row => Text(row))
  notice = rows[19..23].join(" ").replace(" goes dark", "").words().list().join(" ")
  for at, town in Town.all {
    times = [at, at + 1, at + count - 1].map(minute => "00:{minute.zero_pad(2)}")
    told = if count == 3 {
      "at {times.join(" and ")}"
    } else {
      "repeatedly from {times[0]} to {times[2]}"
    }

    expect notice.contains("{town.title} {told}")
  }

  expect rows[23].starts_with(" ←→ minute") and rows[23].trim().ends_with("return")
}

test "a takeover undoes a collapse, and its practice night isn't the best" {
  var game = Sitting(7)
  game.press(" qwz")
  expect game.shows(["Enter take over"])
  game.press("\r")
  expect game.shows([" 00:46 ", "PAUSED"]) and not game.shows(["LOOKING BACK"])
  game.press("nsqw")
  expect game.shows(["power for 50.3%", "Practice: you went back once"])
  expect not game.shows(["best"])
  expect game.shows(["Before you went back: 18.5%, without the hospital."])
  for town in Town.all {
    expect game.shows(["{town.title}: time in the dark went from 4 h 54 min to 2 h 59 min"])
  }

  page = game.whole_report()
  expect page.contains("{all_towns}: dark from 03:01") and not page.contains("01:06")
  expect page.contains("02:54  North diesel ran out")
    and page.contains("02:54  South diesel ran out")

  game.press("rqw")
  expect game.shows(["Your best is still 18.5%, without the hospital."])
  expect not game.shows(["Practice"]) and not game.shows(["went back"])
}

test "a countdown carries on after a takeover, and the warning before it counts" {
  var game = Sitting(746)
  game.press(" 1" + up + up + "qwz" + page_down + right.repeat(3))
  expect game.looks_at("01:05") and game.shows(["L→151%", "trip 8s"])
  looked_at = desk_rows(game.screen())
  game.press("\r")
  game.wait(2s)
  expect game.shows(["PAUSED"])
  expect desk_rows(game.screen().replace("PAUSED", "")).map(row => Text(row.trim()))
    == looked_at.map(row => Text(row.trim()))
  game.press("qw")
  expect game.whole_report().contains("01:12  Line L tripped after 13 min overloaded")
  expect game.shows(["power for 18.7%", "went back: 18.7%", "No town's time in the dark differs."])
}

test "a takeover drops the later orders, from the night and from the next look back" {
  var game = Sitting(7)
  game.press(" n")
  game.wait(30s)
  game.press("n")
  game.wait(10s)
  game.press("z" + right)
  expect game.looks_at("00:40")
  game.press(page_up)
  expect game.looks_at("00:30") and not game.shows(["idle 6 MW"])
  game.press(right)
  expect game.looks_at("00:31") and game.shows(["idle 6 MW", "You stopped"])
  game.press(left + page_up)
  expect game.looks_at("00:20") and game.shows(["4.5 MW", "fuel 91%"])

  game.press("\r ")
  for _ in 0..20 {
    game.wait(1s)
    expect not game.shows(["idle 6 MW"]) and not game.shows(["You stopped"])
  }

  game.press("z" + page_up + right)
  expect game.looks_at("00:31") and not game.shows(["idle 6 MW"])
  game.press(left + page_up + page_up)
  expect game.looks_at("00:10")
  game.press("\rqw")
  expect game.shows(["Practice: you went back 2 times"]) and not game.shows(["Before you"])
}

test "a takeover keeps the orders of earlier minutes, and one at midnight is a plain retry" {
  var game = Sitting(7)
  game.press(" 66")
  game.wait(5s)
  game.press("z" + left.repeat(4) + "\rqw")
  expect game.shows(["Hospital: dark from 00:00 to 00:00 (a moment)", "Practice"])
  game.press("z")
  expect game.looks_at("00:00")
  game.press("\r")
  expect game.shows([" 00:00 ", "PAUSED"])
  game.press("qw")
  for text in ["a moment", "Practice", "went back", "best"] {
    expect not game.whole_report().contains(text)
  }
}

test "looking back without taking over leaves the night ordinary" {
  var game = Sitting(7)
  game.press(" ")
  game.wait(2s)
  game.press("z" + left + "zqwzzrqw")
  expect game.shows(["Your best is still 18.5%"]) and not game.shows(["Practice"])
}

test "a takeover at the last minute still reaches dawn" {
  var game = Sitting(7)
  game.press(" qwz" + page_down.repeat(32) + "\r ")
  game.wait(1s)
  expect game.shows(["Dawn report", "power for 18.5%", "Practice: you went back once"])
}

test "a report is compared with the last one that was taken over from, until a fresh start" {
  var game = Sitting(7)
  game.press(" qwz\r4 ")
  game.wait(tick_period)
  game.press("z\rnsqw")
  expect game.shows(["went back 2 times", "Before you went back: 18.5%"])
  game.press("z" + page_up.repeat(20) + right + "\rqw")
  expect game.shows(["power for 18.5%", "went back 3 times", "Before you went back: 50.3%"])

  game.press(each("r", "t", "z\rqr", "z" + page_up.repeat(5) + "\r "))
  game.wait(1s)
  game.press("z\rqw")
  expect game.shows(["Practice: you went back once"]) and not game.shows(["Before you"])
}

test "X turns double speed on and off, and leaves a pause as it is" {
  var game = paused_at_midnight()
  expect not game.shows(["×2"])
  game.press(each("x", "X"))
  game.wait(2s)
  expect game.top_row_has([" 00:00 ", "×2 PAUSED"])
  game.press(" ")
  game.wait(10s)
  expect game.top_row_has([" 00:20 ", "×2"])
  game.press("x")
  expect not game.shows(["×2"])
  game.wait(10s)
  expect game.top_row_has([" 00:30 "])
}

test "news leaves double speed on, and a forecast runs down sooner" {
  var game = paused_at_midnight()
  game.press("x ")
  game.wait(11500ms)
  expect game.top_row_has([" 00:23 ", "×2"]) and game.shows(["C tree"])
  game.wait(3s)
  expect game.top_row_has([" 00:29 ", "×2", "Wind farm stops in 20s"])
  game.wait(5s)
  expect game.top_row_has([" 00:39 ", "×2", "Wind farm stops in 10s"])
}

test "the mark of double speed covers nothing, beside the longest forecast" {
  var game = paused_at_midnight()
  game.press(" ")
  game.wait(29s)
  (key, pace) = each(("", ""), (" ", "PAUSED"), ("\t", "SKIP »"))
  game.press(key)
  without = game.screen()
  game.press("x")
  screen = game.screen()
  expect game.top_row_has(["×2", pace, " Wind farm stops in 20s "])
  expect screen.replace("×2", "").words().list() == without.words().list()
}

test "a diesel is ready in half the time at double speed" {
  var game = paused_at_midnight()
  game.press("xn")
  expect game.shows(["ready 6s", "×2"])
  game.press(" ")
  game.wait(2750ms)
  expect not game.shows(["came on line"])
  game.wait(tick_period)
  expect game.top_row_has([" 00:06 "]) and game.shows(["00:06 North diesel came on line"])
}

test "a skip is the same at either speed, and the clock then goes on at the chosen one" {
  (before, during, later) = each(("x", "", " 00:33 "), ("", "x", " 00:33 "), ("x", "x", " 00:28 "))
  var game = paused_at_midnight()
  game.press(before + "\t")
  game.wait(2s)
  game.press(during)
  game.wait(1750ms)
  expect game.top_row_has([" 00:22 ", "SKIP"])
  game.wait(tick_period)
  expect game.app.night.tick == minutes(23) and not game.shows(["SKIP"])
  game.wait(5s)
  expect game.top_row_has([later])
}

test "a look back has every minute of double speed, and a takeover keeps that speed" {
  var game = paused_at_midnight()
  game.press("x ")
  game.wait(10s)
  game.press("z")
  for minute in reverse 10..20 {
    game.press(left)
    expect game.looks_at("00:{minute}")
  }

  screen = game.screen()
  game.press("x")
  expect game.screen() == screen
  game.press("\r")
  expect game.top_row_has([" 00:10 ", "×2 PAUSED"])
  game.press(" ")
  game.wait(5s)
  expect game.top_row_has([" 00:20 "])
}

test "a night at double speed takes three minutes, and can be the best" {
  var game = paused_at_midnight()
  game.press("x ")
  game.wait(3m - tick_period)
  expect game.top_row_has([" 05:59 "])
  game.wait(tick_period)
  expect game.shows(["{all_towns}: dark from 01:06", "18.5%"])
  expect not game.whole_report().contains("Practice")
  game.press("xr")
  expect game.top_row_has([" 00:00 ", "×2"])
  game.press("qw")
  expect game.shows(["Your best is still 18.5%, without the hospital."])
}

test "double speed stops at dawn, with just one tick to go" {
  var game = paused_at_midnight()
  game.press("qwz" + page_down.repeat(32) + "\r ")
  game.wait(tick_period)
  game.press("x")
  game.wait(2 * tick_period)
  expect game.shows(["Dawn report"]) and game.app.night.tick == minutes(360)
}

test "X does nothing away from the desk" {
  (there, back) = each(("?", " "), ("q", " "), ("z", "z"), ("qw", "r"), ("qw", "t"))
  speed = each("", "x")
  var game = paused_at_midnight()
  game.press(speed + there)
  screen = game.screen()
  game.press("x")
  expect game.screen() == screen
  game.press(back)
  expect game.top_row_has(["×2"]) == (speed == "x")
}

test "the briefing tells of X, and still fits" {
  var game = Sitting()
  expect game.shows([
    "ISLAND GRID STORM WATCH",
    "X      Double speed, on or off. You still get 12s of warning before a trip.",
    "take over from any minute.",
    "The gauge sinks",
    "when one is forecast.",
    "go to the desk",
  ])
}

test "double speed gives way for just the first 12 seconds of a warning" {
  var game = paused_at_midnight()
  game.press("xe ")
  game.wait(12s)
  expect game.app.night.tick == minutes(12) and game.shows(["×2", "trips in"])
  game.wait(2s)
  expect game.app.night.tick == minutes(16) and game.shows(["trips in"])
}

test "double speed comes back once an overload is relieved, and a new one gets its own 12 seconds" {
  var game = paused_at_midnight()
  game.press("xe ")
  game.wait(3s)
  game.press("e")
  game.wait(1s)
  expect game.app.night.tick == minutes(5)
  game.press("e")
  game.wait(12s)
  expect game.app.night.tick == minutes(17)
}

test "a refusal's wait runs down, and the refusal goes when its reason does" {
  var game = paused_at_midnight()
  game.press("ce")
  game.play_to(27)
  game.press("h")
  expect game.shows(["too hot to reclose for another 6s"])
  game.play_to(29)
  expect game.shows(["too hot to reclose for another 4s"])
  game.play_to(32)
  game.press("h")
  game.play_to(33)
  expect game.shows(["H open"]) and not game.shows(["too hot"])
  game.play_to(35)
  game.press("1")
  expect game.shows(["No power reaches Northwick"])
  game.play_to(37)
  expect game.shows(["00:36 Wind farm came on line"]) and not game.shows(["No power reaches"])

  game.press("z" + left.repeat(4))
  expect game.looks_at("00:33") and not game.shows(["too hot"])
  game.press(left.repeat(4))
  expect game.looks_at("00:29") and game.shows(["too hot to reclose for another 4s"])
}

test "a refusal whose reason stays is in the news for three minutes" {
  var game = paused_at_midnight()
  game.play_to(24)
  game.press("c")
  game.play_to(26)
  expect game.shows(["Line C is under a tree for another 43s"])
  game.wait(1s - tick_period)
  expect game.shows(["under a tree"])
  game.wait(tick_period)
  expect not game.shows(["under a tree"])
}

test "four gauges on the smallest screen have whole names, with their supply and demand" {
  var game = paused_at_midnight()
  game.press("ns")
  game.play_to(7)
  game.press("ehbdkm")
  game.play_to(8)
  expect game.screen().lines()[1].words().list().join(" ")
    == "Steam 16.0/0.0 Old Town 12.1/32.0 N Diesel 1.0/0.0 S Diesel 1.2/0.0"
}
