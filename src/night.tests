import ./scenes { events, night_with, run_until, tree }

test "nothing happens in quiet weather" {
  var night = night_with([])
  run_until(edit night, 100)
  expect events(night).is_empty()
  expect night.grid.frequencies.all(now => now == 50_000)
}

test "a fallen tree overloads the line beside it, which warns and then trips" {
  var night = night_with([tree(1, :e)])
  run_until(edit night, 1)
  expect night.grid.flow(:h) == 20_000 and night.warning(:h) == 97
  for _ in 0..96 { night.advance() }
  expect night.line_state(:h) is :closed
  night.advance()
  expect events(night) == [:tree_fell(:e), :line_tripped(:h, 20_000, 97)]
}

test "the steam plant races when it loses its load, and the rest of the island sinks" {
  var night = night_with([tree(1, :e)])
  run_until(edit night, 45)
  expect events(night).has(:plant_stopped(:steam, :overspeed, 20_000))
  expect Town.all.all(town => events(night).has(:went_dark(town, :collapse)))
  expect night.line_state(:h) is :open
}

test "gusts stop the wind farm, and the frequency takes a while to collapse" {
  var night = night_with([], gusts_from: 1)
  run_until(edit night, 13)
  expect events(night) == [:plant_stopped(:wind, :gusts, 12_000)]
  run_until(edit night, 20)
  expect Town.all.all(town => not night.is_lit(town)) and night.steam.state is :tripped
}

test "a town that loses its last line goes dark alone" {
  var night = night_with([tree(1, :g), tree(2, :m)])
  run_until(edit night, 61)
  expect events(night)
    == [:tree_fell(:g), :tree_fell(:m), :went_dark(:hospital, :stranded), :tree_cleared(:g)]
}

test "demand rises when the heaters come on" {
  var night = night_with([])
  run_until(edit night, 105)
  expect night.grid.demands.sum() == 35_200
}
