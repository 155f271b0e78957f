// The briefing, the question about leaving and the report, by their keys.
import ./sitting { Sitting, escape, page_down, paused_at_midnight }
import ./storm { StormNumber }

test "the briefing tells of X, and still fits" {
  var game = Sitting()
  expect game.shows([
    "ISLAND GRID STORM WATCH",
    "X      Double speed, on or off. You still get 12s of warning before a trip.",
    "take over from any minute.",
    "The gauge sinks",
    "when one is forecast.",
    "go to the desk",
  ])
}

test "leaving in the night asks first, and can retry the storm" {
  var game = Sitting(7)
  game.press(" 4qr")
  expect game.app.now.night.is_lit(:harbor) and game.shows(["storm 7"])
  game.press("q")
  expect not game.session.has_quit()
  game.press("y")
  expect game.session.has_quit()
}

test "R and Esc ask about leaving too, and staying changes nothing" {
  (ask, stay) = each(("R", "N"), (escape, escape))
  var game = paused_at_midnight()
  before = game.screen()
  game.press(ask)
  expect game.shows(["Leave the desk?"])
  game.press(stay)
  expect game.screen() == before and game.shows(["PAUSED", "idle 6 MW"])
}

test "Q at the briefing quits at once, unless the night has begun" {
  var fresh = Sitting(7)
  fresh.press("Q")
  expect fresh.session.has_quit()

  var game = paused_at_midnight()
  game.play_to(1)
  game.press("?Q")
  expect game.shows(["Leave the desk?"]) and not game.session.has_quit()
}

test "the storm after the last is the first" {
  var game = Sitting(9999)
  game.press("  QW")
  expect game.shows([
    "The hospital was dark for 4 h 56 min. There will be an inquiry.",
    "Islanders had power for 17.9% of the night.",
  ])
  game.press("T")
  expect game.top_row_has([" 00:00 ", " storm 1 "])
}

test "dawn brings the report, and a retry is compared with it" {
  var game = Sitting(7)
  game.press(" 2")
  game.wait(6m)
  expect game.shows(["Old Town: dark from 00:00 to dawn (6 h 00 min)"])
  game.press("nsa1")
  expect game.shows(["Dawn report"]) and not game.shows(["best"])
  game.press("rqw")
  expect game.shows(["That beats your best"])
  game.press("r2qw")
  expect game.shows(["Your best is still"])
  game.press("Tqw")
  expect game.shows(["storm 8"]) and not game.shows(["best"])
}

test "a long report scrolls" {
  var game = Sitting()
  game.press(" ")
  for _ in 0..9 {
    game.press("11")
    game.wait(1s)
  }

  game.press("qw")
  expect not game.shows(["collapsed"])
  game.press(page_down.repeat(9))
  expect game.shows(["collapsed"])
}

test "any keys can be pressed, on a screen of any size" (
  number: StormNumber,
  size: (u8, u8),
  keys: List<u8>,
) {
  var game = Sitting(number)
  choices = "abcdefghijklmnsrtqwxz0123456+-?[] \t\r".char_list()
  for key in keys.first_items(40) {
    game.press("{choices[key % choices.size]}")
    game.wait(tick_period)
  }

  game.session.resize((Int(size.0), Int(size.1)))
  game.press(" ")
}
