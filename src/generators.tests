import ./relay

test "steam takes five minutes for each step, and stops at its order" {
  var steam = Steam(20_000)
  steam.change_order(steam_step)
  for _ in 1..minutes(5) { steam.advance() }
  expect steam.offer() == 21_900
  for _ in 0..9 { steam.advance() }
  expect steam.offer() == 22_000
}

test "steam can't be ordered outside its range" (changes: List<i16>) {
  var steam = Steam(20_000)
  for change in changes { steam.change_order(change) }
  expect 4000 <= steam.order <= 30_000
}

test "steam comes back from a trip at its minimum" {
  var steam = Steam(20_000)
  steam.trip()
  steam.relight()
  for _ in 0..minutes(15) {
    expect steam.offer() is none
    steam.advance()
  }

  expect steam.offer() == 4000 and steam.order == 4000
}

// A diesel that's started at a warning is running well before the line trips.
expect diesel_start_ticks * 2 <= relay.warning_ticks

test "a tank lasts two hours at full output, and six when idling" {
  (output, hours) = each((6000, 2), (0, 6))
  var diesel = Diesel(6000)
  diesel.start()
  for _ in 0..diesel_start_ticks { diesel.advance(0) }
  expect diesel.offer() == 6000 and diesel.fuel_percent() == 100
  for _ in 1..minutes(60 * hours) { diesel.advance(output) }
  expect diesel.fuel_percent() == 1
  diesel.advance(output)
  expect not diesel.has_fuel()
}

test "the wind farm waits for five safe minutes in a row" {
  var farm = WindFarm(60)
  farm.stop()
  for _ in 1..minutes(5) { farm.advance(80) }
  farm.advance(81)
  for _ in 0..minutes(5) {
    expect farm.offer is none
    farm.advance(80)
  }

  expect farm.offer == 2000
}
