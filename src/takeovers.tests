// Takeovers and practice nights, by their keys and on the screen.
import ./island { Town }
import ./sitting { Sitting, all_towns, desk_rows, left, page_down, page_up, right, up }
import ./units { tick_period }

test "a takeover undoes a collapse, and its practice night isn't the best" {
  var game = Sitting(7)
  game.press(" qwz")
  expect game.shows(["Enter take over"])
  game.press("\r")
  expect game.shows([" 00:46 ", "PAUSED"]) and not game.shows(["LOOKING BACK"])
  game.press("nsqw")
  expect game.shows(["power for 50.3%", "Practice: you went back once"])
  expect not game.shows(["best"])
  expect game.shows(["Before you went back: 18.5%, without the hospital."])
  for town in Town.all {
    expect game.shows(["{town.title}: time in the dark went from 4 h 54 min to 2 h 59 min"])
  }

  page = game.whole_report()
  expect page.contains("{all_towns}: dark from 03:01") and not page.contains("01:06")
  expect page.contains("02:54  North diesel ran out")
    and page.contains("02:54  South diesel ran out")

  game.press("rqw")
  expect game.shows(["Your best is still 18.5%, without the hospital."])
  expect not game.shows(["Practice"]) and not game.shows(["went back"])
}

test "the example in README.md runs as shown" {
  var game = Sitting(7)
  game.press(" qw")
  expect game.shows(["power for 18.5%"])
  expect game.whole_report().ends_with("""
    Northwick, Old Town, Highfield, Harbor, Sandend, Hospital: dark from 01:06 to
    dawn (4 h 54 min)
      00:49  Gusts shut down the wind farm
      01:06  Island grid collapsed with 32.0 MW wanted, 22.0 made
             ↳ Would have helped: more steam sooner, or running the north diesel,
               or running the south diesel
      01:06  Northwick, Old Town, Highfield, Harbor, Sandend, Hospital went dark
    """)

  game.press("z")
  expect game.looks_at("00:46")
  game.press("\rnsqw")
  expect game.shows(["power for 50.3%"])
  expect game.whole_report().ends_with("""
    Northwick, Old Town, Highfield, Harbor, Sandend, Hospital: dark from 03:01 to
    dawn (2 h 59 min)
      02:05  A flying branch knocked out line A (Wind farm to Northwick)
      02:54  North diesel ran out of fuel
      02:54  South diesel ran out of fuel
      03:01  Old Town grid collapsed with 35.2 MW wanted, 22.0 made
             ↳ Would have helped: more steam sooner, or cutting off Old Town, or
               cutting off Highfield
      03:01  Northwick, Old Town, Highfield, Harbor, Sandend, Hospital went dark
    """)
}

test "a countdown carries on after a takeover, and the warning before it counts" {
  var game = Sitting(746)
  game.press(" 1" + up + up + "qwz" + page_down + right.repeat(3))
  expect game.looks_at("01:05") and game.shows(["L→151%", "trip 8s"])
  looked_at = desk_rows(game.screen())
  game.press("\r")
  game.wait(2s)
  expect game.shows(["PAUSED"])
  expect desk_rows(game.screen().replace("PAUSED", "")).map(row => Text(row.trim()))
    == looked_at.map(row => Text(row.trim()))
  game.press("qw")
  expect game.whole_report().contains("01:12  Line L tripped after 13 min overloaded")
  expect game.shows(["power for 18.7%", "went back: 18.7%", "No town's time in the dark differs."])
}

test "a takeover drops the later orders, from the night and from the next look back" {
  var game = Sitting(7)
  game.press(" n")
  game.wait(30s)
  game.press("n")
  game.wait(10s)
  game.press("z" + right)
  expect game.looks_at("00:40")
  game.press(page_up)
  expect game.looks_at("00:30") and not game.shows(["idle 6 MW"])
  game.press(right)
  expect game.looks_at("00:31") and game.shows(["idle 6 MW", "You stopped"])
  game.press(left + page_up)
  expect game.looks_at("00:20") and game.shows(["4.5 MW", "fuel 91%"])

  game.press("\r ")
  for _ in 0..20 {
    game.wait(1s)
    expect not game.shows(["idle 6 MW"]) and not game.shows(["You stopped"])
  }

  game.press("z" + page_up + right)
  expect game.looks_at("00:31") and not game.shows(["idle 6 MW"])
  game.press(left + page_up + page_up)
  expect game.looks_at("00:10")
  game.press("\rqw")
  expect game.shows(["Practice: you went back 2 times"]) and not game.shows(["Before you"])
}

test "a takeover keeps the orders of earlier minutes, and one at midnight is a plain retry" {
  var game = Sitting(7)
  game.press(" 66")
  game.wait(5s)
  game.press("z" + left.repeat(4) + "\rqw")
  expect game.shows(["Hospital: dark from 00:00 to 00:00 (a moment)", "Practice"])
  game.press("z")
  expect game.looks_at("00:00")
  game.press("\r")
  expect game.shows([" 00:00 ", "PAUSED"])
  game.press("qw")
  for text in ["a moment", "Practice", "went back", "best"] {
    expect not game.whole_report().contains(text)
  }
}

test "a takeover at the last minute still reaches dawn" {
  var game = Sitting(7)
  game.press(" qwz" + page_down.repeat(32) + "\r ")
  game.wait(1s)
  expect game.shows(["Dawn report", "power for 18.5%", "Practice: you went back once"])
}

test "a report is compared with the last one that was taken over from, until a fresh start" {
  var game = Sitting(7)
  game.press(" qwz\r4 ")
  game.wait(tick_period)
  game.press("z\rnsqw")
  expect game.shows(["went back 2 times", "Before you went back: 18.5%"])
  game.press("z" + page_up.repeat(20) + right + "\rqw")
  expect game.shows(["power for 18.5%", "went back 3 times", "Before you went back: 50.3%"])

  game.press(each("r", "t", "z\rqr", "z" + page_up.repeat(5) + "\r "))
  game.wait(1s)
  game.press("z\rqw")
  expect game.shows(["Practice: you went back once"]) and not game.shows(["Before you"])
}
