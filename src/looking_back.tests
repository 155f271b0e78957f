// Looking back, by its keys and on the screen. look_back.tests has the choice of minutes by itself.
import ./island { Town }
import ./scenes { expect_same_night }
import ./sitting { Sitting, all_towns, desk_rows, escape, left, page_down, page_up, right, up }
import ./units { minutes }

test "the briefing and the key hints tell of Z, and a look back lists its own keys" {
  var game = Sitting()
  expect game.shows(["Z      Look back", "go to the desk"])
  game.press(" ")
  expect game.shows(["Z back  ? help"])
  game.press("z")
  expect game.shows(["←→ minute  PgUp PgDn ten", "Z Q return"])
  expect not game.shows(["Space"])
  game.press("zqw")
  expect game.shows(["Z look back", "Q quit"])
}

test "a look back opens at the current minute, and stops at the ends" {
  var game = Sitting(7)
  game.press(" ")
  game.wait(12750ms)
  game.press("Z")
  expect game.looks_at("00:12")
  for (key, time) in [
    (right, "00:12"),
    (left, "00:11"),
    (page_up, "00:01"),
    (page_up, "00:00"),
    (left, "00:00"),
    (right, "00:01"),
    (page_down, "00:11"),
    (page_down, "00:12"),
  ] {
    game.press(key)
    expect game.looks_at(time)
  }
}

test "a look back stops the clock, takes no orders, and returns to a paused desk" {
  var game = Sitting(7)
  game.press(" 4")
  game.wait(2250ms)
  game.press("\t")
  night = copy game.app.now.night
  game.press("z" + left)
  screen = game.screen()
  game.press("ns1a+ p\t?rt" + up)
  game.wait(5s)
  expect game.screen() == screen
  game.press(each(escape, "z", "q", "Q"))
  game.wait(5s)
  expect_same_night(game.app.now.night, night)
  expect game.app.screen is :desk and not game.session.has_quit()
  expect game.shows(["PAUSED"]) and not game.shows(["LOOKING BACK"])
  game.press(" ")
  game.wait(1s)
  expect game.app.now.night.tick == night.tick + minutes(1)
}

test "a look back returns to the report, scrolled as it was" {
  var game = Sitting(7)
  game.press(" 1122334455qw")
  top = game.screen()
  game.press(page_down)
  scrolled = game.screen()
  expect scrolled != top

  // The last two are PgUp with Shift, and with Ctrl.
  game.press("zrt" + page_down.repeat(40) + up + "\x1b[H\x1b[5;2~\x1b[5;5~")
  expect game.looks_at("05:59")
  game.press(each(escape, "z", "q"))
  expect game.screen() == scrolled and not game.session.has_quit()
}

test "looking back without taking over leaves the night ordinary" {
  var game = Sitting(7)
  game.press(" ")
  game.wait(2s)
  game.press("z" + left + "zqwzzrqw")
  expect game.shows(["Your best is still 18.5%"]) and not game.shows(["Practice"])
}

// This has a starting diesel, refusals, countdowns, a trip and a collapse.
test "each minute is shown as it was on the screen, before the orders that were given in it" {
  var game = Sitting(7), seen = List<List<Text>>()
  game.session.resize(each((80, 24), (101, 31)))
  game.press(" ")
  for minute in 0..50 {
    seen.push(desk_rows(game.screen()))
    game.press(match minute {
      0 => "n"
      2 => "gm6"
      8 => "ne"
      10 | 49 => "6"
      else => ""
    })

    game.wait(1s)
  }

  game.press("z")
  for rows in reverse seen {
    game.press(left)
    expect desk_rows(game.screen()) == rows
  }

  for text in ["ready 3s", "No power reaches", "trips in", "tripped", "collapsed"] {
    expect seen.any(rows => rows.join("\n").contains(text))
  }
}

test "from the report, a look back opens at the lead-up to the collapse" {
  var game = Sitting(7)
  game.press(" qw")
  report = game.screen()
  expect game.shows(["{all_towns}: dark from 01:06", "18.5%"])
  game.press("z")
  screen = game.screen()
  expect game.looks_at("00:46")
  expect game.shows(["{all_towns} go dark at 01:06", "Wind farm stops in 3s", "C tree", "B→97%"])
  expect not game.shows(["NO POWER"]) and not game.shows(["OFF"])
  game.press("n1 ")
  expect game.screen() == screen
  game.press(page_up.repeat(4))
  expect game.looks_at("00:06") and not game.shows(["dark"])
  game.press(page_up)
  expect game.looks_at("00:00")
  game.press(page_down.repeat(50))
  expect game.looks_at("05:59")
  game.press(escape)
  expect game.screen() == report
}

test "the brackets jump among the lead-ups" {
  var game = Sitting(746)
  game.press(" 1" + up + up + "qwz")
  expect game.looks_at("00:52") and game.shows(["Hospital go dark at 01:12"])
  for _ in 0..2 {
    game.press("]")
    expect game.looks_at("01:09") and game.shows([" Old Town, Harbor go dark at 01:29"])
  }

  game.press("[")
  expect game.looks_at("00:52")
  game.press("[")
  expect game.looks_at("00:00") and game.shows(["Northwick goes dark at 00:00", "set at 20"])
  expect not game.shows(["OFF"])
}

test "from the desk, the lead-ups are those of the blackouts so far" {
  var game = Sitting(7)
  game.press(" ")
  game.wait(25s)
  game.press("4z")
  expect game.looks_at("00:25")
  game.press("[]")
  expect game.looks_at("00:05") and game.shows(["Harbor goes dark at 00:25"])
}

test "midnight's lead-up tells of each blackout in the first 20 minutes" {
  var game = Sitting(7)
  game.press(" 4444")
  game.wait(2s)
  game.press("5144")
  game.press("z[")
  expect game.shows(["Harbor goes dark at 00:00 and 00:02; Northwick, Sandend at 00:02"])
}

test "midnight's lead-up fits, though every town goes dark again and again" {
  var game = Sitting(7)
  count = each(3, 4, 15)
  game.press(" ")
  for minute in 0..count + 5 {
    for at, town in Town.all {
      if at <= minute < at + count { game.press("{town.key}{town.key}") }
    }

    game.wait(1s)
  }

  game.press("z[")
  rows = game.screen().lines().map(row => Text(row))
  notice = rows[19..23].join(" ").replace(" goes dark", "").words().list().join(" ")
  for at, town in Town.all {
    times = [at, at + 1, at + count - 1].map(minute => "00:{minute.zero_pad(2)}")
    told = if count == 3 {
      "at {times.join(" and ")}"
    } else {
      "repeatedly from {times[0]} to {times[2]}"
    }

    expect notice.contains("{town.title} {told}")
  }

  expect rows[23].starts_with(" ←→ minute") and rows[23].trim().ends_with("return")
}
