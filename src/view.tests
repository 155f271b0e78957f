// The briefing, the question about leaving and the report, by their keys.
import ./sitting { Sitting, page_down }
import ./storm { StormNumber }

test "the briefing tells of X, and still fits" {
  var game = Sitting()
  expect game.shows([
    "ISLAND GRID STORM WATCH",
    "X      Double speed, on or off. You still get 12s of warning before a trip.",
    "take over from any minute.",
    "The gauge sinks",
    "when one is forecast.",
    "go to the desk",
  ])
}

test "leaving in the night asks first, and can retry the storm" {
  var game = Sitting(7)
  game.press(" 4qr")
  expect game.app.night.is_lit(:harbor) and game.shows(["storm 7"])
  game.press("q")
  expect not game.session.has_quit()
  game.press("y")
  expect game.session.has_quit()
}

test "dawn brings the report, and a retry is compared with it" {
  var game = Sitting(7)
  game.press(" 2")
  game.wait(6m)
  expect game.shows(["Old Town: dark from 00:00 to dawn (6 h 00 min)"])
  game.press("nsa1")
  expect game.shows(["Dawn report"]) and not game.shows(["best"])
  game.press("rqw")
  expect game.shows(["That beats your best"])
  game.press("r2qw")
  expect game.shows(["Your best is still"])
  game.press("Tqw")
  expect game.shows(["storm 8"]) and not game.shows(["best"])
}

test "a long report scrolls" {
  var game = Sitting()
  game.press(" ")
  for _ in 0..9 {
    game.press("11")
    game.wait(1s)
  }

  game.press("qw")
  expect not game.shows(["collapsed"])
  game.press(page_down.repeat(9))
  expect game.shows(["collapsed"])
}

test "any keys can be pressed, on a screen of any size" (
  number: StormNumber,
  size: (u8, u8),
  keys: List<u8>,
) {
  var game = Sitting(number)
  choices = "abcdefghijklmnsrtqwxz0123456+-?[] \t\r".char_list()
  for key in keys.first_items(40) {
    game.press("{choices[key % choices.size]}")
    game.wait(tick_period)
  }

  game.session.resize((Int(size.0), Int(size.1)))
  game.press(" ")
}
