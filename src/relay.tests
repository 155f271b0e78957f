fn ticks_to_trip(take relay: Relay, flow: SignedKilowatts) -> Int? {
  for tick in 1..=1000 {
    if relay.observe(flow) { return tick }
  }

  none
}

test "a line at its rating never trips" {
  expect ticks_to_trip(Relay(10_000), each(10_000, -10_000, 0)) is none
}

test "a worse overload trips sooner, down to the shortest warning" {
  expect ticks_to_trip(Relay(10_000), 10_001) == 150
  expect ticks_to_trip(Relay(10_000), -12_000) == 75
  expect ticks_to_trip(Relay(10_000), 1_000_000) == 49
}

test "a line that's still hot gets a whole new warning, but no more" {
  var relay = Relay(10_000)
  for _ in 0..149 { _ = relay.observe(10_001) }
  _ = relay.observe(0)
  expect relay.overloaded_ticks == 0
  expect ticks_to_trip(relay, 10_001) == 49
}

test "the countdown is right" (earlier: List<u16>, flow: SignedKilowatts) {
  var relay = Relay(1000)
  for past in earlier {
    if relay.observe(past) { _ = relay.observe(0) }
  }

  expect relay.ticks_left(flow) == ticks_to_trip(relay, flow)
}
