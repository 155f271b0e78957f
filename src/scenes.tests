// Helpers for tests that set a scene by hand: its weather, its orders, and what came of them.
import ./island { Line, Town }
import ./journal { Event }
import ./night { Night, Order }
import ./storm { Storm, StormNumber, Strike, WindSpeed }
import ./units { dawn, minutes }

// A tree that falls in that minute, and lies there for an hour.
pub fn tree(minute: Int, line: Line) -> Strike {
  Strike { tick: minutes(minute), line, debris: :tree(minutes(minute + 60)) }
}

// A night with a steady wind and just these strikes. Gusts begin in the minute `gusts_from`.
pub fn night_with(strikes: [Strike], gusts_from: Int = dawn) -> Night {
  speeds = List.filled_by(361, minute => WindSpeed(if minute >= gusts_from { 100 } else { 50 }))
  Night(Storm { number: 1, squalls: [], strikes, speeds })
}

pub fn run_until(edit night: Night, minute: Int) {
  while night.tick < minutes(minute) { night.advance() }
}

// Runs the night on to that minute, and gives these orders. None of them may be refused.
pub fn obey_at(edit night: Night, minute: Int, orders: [Order]) {
  run_until(edit night, minute)
  for order in orders { night.obey(order) }
}

pub fn events(night: Night) -> List<Event> { night.journal.entries.map(entry => entry.event) }

// A whole night of that storm, for a dispatcher who gives these orders at midnight and walks away.
pub fn walked_away(number: StormNumber, orders: [Order]) -> Night {
  var night = Night(Storm(number))
  obey_at(edit night, 0, orders)
  run_until(edit night, 360)
  night
}

pub fn switching(lines: [Line]) -> List<Order> { lines.map(line => Order.switch_line(line)) }

// A Night has no `==`, since its relays keep a record for the prover. A relay's heat shows in how
// long it would bear the least overload.
pub fn expect_same_night(a: Night, b: Night) {
  expect a.tick == b.tick and a.storm == b.storm and a.demand == b.demand and a.grid == b.grid
  expect a.steam == b.steam and a.wind == b.wind and a.diesels == b.diesels
  expect a.journal.entries == b.journal.entries
  expect Town.all.all(town => a.is_lit(town) == b.is_lit(town))
  for at, line in Line.all {
    (one, other) = (a.circuits[at], b.circuits[at])
    expect one.state == other.state and one.relay.overloaded_ticks == other.relay.overloaded_ticks
    expect one.relay.ticks_left(line.rating + 1) == other.relay.ticks_left(line.rating + 1)
  }
}
