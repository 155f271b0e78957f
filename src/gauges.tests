import ./island { Line }
import ./night { Night }
import ./scenes { night_with, run_until, tree }

fn drawn(night: Night) -> Text {
  var frame = Frame((80, rows))
  draw(edit frame, night.grid)
  frame.text()
}

test "the gauge sinks after the wind farm stops, and then goes out" {
  var night = night_with([], gusts_from: 1)
  steady = drawn(night)
  expect steady.contains(" 50.00 Hz") and steady.contains("supply 32.0 MW   demand 32.0 MW")
  run_until(edit night, 10)
  expect drawn(night).contains("▼48.") and drawn(night).count("█") < steady.count("█")
  run_until(edit night, 30)
  expect drawn(night).contains("BLACKOUT")
}

test "each piece gets a gauge" {
  var night = night_with([tree(10, :g), tree(10, :m)])
  night.obey(:switch_diesel(:south_diesel))
  run_until(edit night, 60)
  expect drawn(night).contains("Old Town grid") and drawn(night).contains("Hospital grid")
  expect drawn(night).contains(" 50.26 Hz") and drawn(night).contains(" 50.68 Hz")
}

test "four gauges fit" {
  var night = night_with(Line.all.map(line => tree(10, line)))
  night.obey(:switch_diesel(:north_diesel))
  night.obey(:switch_diesel(:south_diesel))
  run_until(edit night, 10)
  expect drawn(night).count(" Hz") == 4
}
