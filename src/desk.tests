// What the desk shows for each order, alarm and refusal.
import ./sitting { Sitting, down, left, paused_at_midnight, up }
import ./units { tick_period }

test "single keys give orders, even in a pause" {
  (typed, shown) = each(
    ("\x1b[A\x1b[A", "up to 24"),
    ("-", "down to 18"),
    ("N", "ready 6s"),
    ("4", "You cut off Harbor"),
    ("44", "You reconnected Harbor"),
    ("j", "J open"),
    ("jJ", "You reclosed line J"),
    ("gm6", "No power reaches Hospital"),
    ("e", "Line H is carrying 20.0 MW, rated 18.0, and trips in 25s."),
  )
  var game = Sitting()
  game.press("  " + typed)
  expect game.shows([shown, "PAUSED"])
}

test "steam can be ordered up to 30 MW, and no further" {
  var game = Sitting(7)
  game.press("\rP")
  expect game.top_row_has([" 00:00 ", "PAUSED"])
  game.press("=".repeat(5))
  expect game.shows(["up to 30"]) and game.news() == []
  game.press("=")
  expect game.news() == ["The steam plant can't be ordered any further."]
}

test "a diesel that's stopped before it's ready burns no fuel, and makes no news" {
  var game = paused_at_midnight()
  game.press("N")
  expect game.shows(["ready 6s"]) and not game.shows(["idle 6 MW"])
  game.press("N")
  expect game.shows(["idle 6 MW"]) and game.screen().count("fuel 100%") == 2 and game.news() == []
}

test "the alarm names the line that will trip first, and counts the others" {
  var game = paused_at_midnight()
  game.press("FH")
  expect game.news().last()
    == "Line I is carrying 10.7 MW, rated 9.0, and trips in 20s. 1 more overloaded."
}

test "the news says which overload a cut eased" {
  var game = paused_at_midnight()
  game.press("E4")
  expect game.news().has("00:00 You cut off Harbor, easing the overload on line H")
}

test "a racing steam plant sounds an alarm, and once it has tripped it can only be relit" {
  refusal: Text = "The steam plant takes no orders until it's relit."
  var game = paused_at_midnight()
  game.press("CE")
  game.play_to(26)
  expect game.news()
    .has("Steam plant has 16.0 MW too much. Ease off steam or add load before 53 Hz.")
  game.play_to(33)
  game.press(" ")
  expect game.shows(["↑ relights"]) and not game.news().has(refusal)
  game.press(down)
  expect game.news().has(refusal)
  game.press(up)
  expect game.shows(["ready 15s"]) and not game.news().has(refusal)
  game.press(up)
  expect game.news().has(refusal)
}

test "the top row marks a squall, and the news tells when a tree has been cleared" {
  var game = paused_at_midnight()
  game.play_to(50)
  expect game.top_row_has([" 00:50 ", "SQUALL"])
  game.play_to(70)
  expect game.news().last() == "01:09 The crew cleared line C, and it can be reclosed"
  expect game.shows(["C open"])
}

test "a shortage sounds an alarm" {
  var game = Sitting()
  game.press(" a")
  game.wait(5s)
  expect game.shows(["Old Town grid is 10.0 MW short"])
}

test "a refusal's wait runs down, and the refusal goes when its reason does" {
  var game = paused_at_midnight()
  game.press("ce")
  game.play_to(27)
  game.press("h")
  expect game.shows(["too hot to reclose for another 6s"])
  game.play_to(29)
  expect game.shows(["too hot to reclose for another 4s"])
  game.play_to(32)
  game.press("h")
  game.play_to(33)
  expect game.shows(["H open"]) and not game.shows(["too hot"])
  game.play_to(35)
  game.press("1")
  expect game.shows(["No power reaches Northwick"])
  game.play_to(37)
  expect game.shows(["00:36 Wind farm came on line"]) and not game.shows(["No power reaches"])

  game.press("z" + left.repeat(4))
  expect game.looks_at("00:33") and not game.shows(["too hot"])
  game.press(left.repeat(4))
  expect game.looks_at("00:29") and game.shows(["too hot to reclose for another 4s"])
}

test "a refusal whose reason stays is in the news for three minutes" {
  var game = paused_at_midnight()
  game.play_to(24)
  game.press("c")
  game.play_to(26)
  expect game.shows(["Line C is under a tree for another 43s"])
  game.wait(1s - tick_period)
  expect game.shows(["under a tree"])
  game.wait(tick_period)
  expect not game.shows(["under a tree"])
}

test "four gauges on the smallest screen have whole names, with their supply and demand" {
  var game = paused_at_midnight()
  game.press("ns")
  game.play_to(7)
  game.press("ehbdkm")
  game.play_to(8)
  expect game.screen().lines()[1].words().list().join(" ")
    == "Steam 16.0/0.0 Old Town 12.1/32.0 N Diesel 1.0/0.0 S Diesel 1.2/0.0"
}
