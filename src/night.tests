import ./drawn { Step }
import ./rules { check_weather }
import ./scenes { events, night_with, obey_at, run_until, tree }
import ./storm { StormNumber }
import ./units { tick_period }

test "nothing happens in quiet weather" {
  var night = night_with([])
  run_until(edit night, 100)
  expect events(night).is_empty()
  expect night.grid.frequencies.all(now => now == 50_000)
}

test "a fallen tree overloads the line beside it, which warns and then trips" {
  var night = night_with([tree(1, :e)])
  run_until(edit night, 1)
  expect night.grid.flow(:h) == 20_000 and night.warning(:h) == 97
  for _ in 0..96 { night.advance() }
  expect night.line_state(:h) is :closed
  night.advance()
  expect events(night) == [:tree_fell(:e, true), :line_tripped(:h, 20_000, 97)]
}

test "the steam plant races when it loses its load, and the rest of the island sinks" {
  var night = night_with([tree(1, :e)])
  run_until(edit night, 45)
  expect events(night).has(:plant_stopped(:steam, :overspeed, 20_000))
  expect Town.all.all(town => events(night).has(:went_dark(town, :collapse, town.demand)))
  expect night.line_state(:h) is :open
}

test "gusts stop the wind farm, and the frequency takes a while to collapse" {
  var night = night_with([], gusts_from: 1)
  run_until(edit night, 13)
  expect events(night) == [:plant_stopped(:wind, :gusts, 12_000)]
  run_until(edit night, 20)
  expect Town.all.all(town => not night.is_lit(town)) and night.steam.state is :tripped
}

test "a town that loses its last line goes dark alone" {
  var night = night_with([tree(1, :g), tree(2, :m)])
  run_until(edit night, 61)
  expect events(night) == [
    :tree_fell(:g, true),
    :tree_fell(:m, true),
    :went_dark(:hospital, :stranded, 2000),
    :tree_cleared(:g),
  ]
}

test "demand rises when the heaters come on" {
  var night = night_with([])
  run_until(edit night, 105)
  expect night.grid.demands.sum() == 35_200
}

test "cutting off a neighborhood during the warning saves the line" {
  var night = night_with([tree(1, :e)])
  obey_at(edit night, 8, [:switch_town(:harbor), :less_steam])
  run_until(edit night, 55)
  expect night.line_state(:h) is :closed and night.warning(:h) is none
}

test "both diesels, started soon after the gusts, keep everyone lit until the fuel runs out" {
  var night = night_with([], gusts_from: 1)
  obey_at(edit night, 5, [:switch_diesel(:north_diesel), :switch_diesel(:south_diesel)])
  obey_at(edit night, 5, [:more_steam; 2])
  run_until(edit night, 130)
  expect Town.all.all(town => night.is_lit(town))
  run_until(edit night, 160)
  expect events(night).has(:plant_stopped(:north_diesel, :no_fuel, 6000))
  expect night.obey(:switch_diesel(:north_diesel)) fails :no_fuel(:north_diesel)
}

test "a line can't be reclosed under a tree or while it's hot" {
  var night = night_with([tree(1, :e)])
  run_until(edit night, 26)
  expect night.obey(:switch_line(:e)) fails :under_tree(:e, 140)
  expect night.obey(:switch_line(:h)) fails :still_hot(:h, 29)
  obey_at(edit night, 61, [:switch_line(:e), :switch_line(:h)])
  expect night.grid.closed.all(is_closed => is_closed)
}

test "after a collapse, a diesel can bring the hospital back" {
  var night = night_with([], gusts_from: 1)
  run_until(edit night, 20)
  expect night.obey(:switch_town(:hospital)) fails :no_supply(:hospital)
  expect night.obey(:less_steam) fails :steam_is_down
  night.obey(:switch_diesel(:south_diesel))
  night.obey(:more_steam)
  obey_at(edit night, 26, [:switch_town(:hospital)])
  run_until(edit night, 100)
  expect night.is_lit(:hospital) and night.steam.offer() == 4000
  expect night.obey(:less_steam) fails :steam_at_limit
}

// Watches a night from outside, as the player does, and checks each tick against the rules.
fn watch_tick(edit night: Night, edit warned: List<Int>, weather: Storm) {
  (before, shown) = (copy night, night.grid.flows())
  for at, line in Line.all {
    warned[at] = if shown[at].abs() > line.rating { warned[at] + 1 } else { 0 }
    if warned[at] > 0 { expect night.warning(line) is not none }
    expect night.line_state(line) is :closed or shown[at] == 0
    expect warned[at] <= 150 + Line.all.size
  }

  night.advance()
  step = Step { before, order: none, after: night }
  check_weather(weather, step)
  for entry in step.entries() {
    :line_tripped(line, flow, warned_ticks) = entry.event else continue
    expect flow == shown[Int(line)].abs()
    expect warned_ticks == warned[Int(line)] and tick_period * warned_ticks >= 12s
  }

  for town in Town.all {
    expect not night.is_lit(town) or night.grid.is_live(town.site)
  }
}

test "the rules hold all night, whatever the dispatcher does" (
  number: StormNumber,
  moves: List<(u8, Order)>,
) {
  weather = Storm(number)
  var night = Night(weather), warned = List.filled(Line.all.size, 0)
  for (wait, order) in moves {
    for _ in 0..min(Int(wait), dawn - 1 - night.tick) {
      watch_tick(edit night, edit warned, weather)
    }

    before = copy night
    night.obey(order) catch _ {
      expect night.grid == before.grid and night.journal.entries == before.journal.entries
    }

    check_weather(weather, Step { before, order, after: night })
  }

  while not night.is_over() { watch_tick(edit night, edit warned, weather) }
}

test "steam can be relit beside a wind farm that was left spinning fast" {
  var night = night_with([])
  for town in Town.all { night.obey(:switch_town(town)) }
  run_until(edit night, 10)
  expect night.steam.state is :tripped
  night.obey(:more_steam)
  run_until(edit night, 30)
  expect night.steam.offer() == 4000
}

fn first_remedies(take night: Night) -> List<Remedy> {
  run_until(edit night, 100)
  night.journal.entries.first_where(entry => entry.causes.size > 0)?.remedies
    else panic("nothing failed")
}

test "a failure lists what would have helped, and nothing that wouldn't" {
  expect first_remedies(night_with([], gusts_from: 1))
    == [:more_steam, :start(:north_diesel), :start(:south_diesel)]

  // G has been cleared by then, and the north diesel is on the other side of the break.
  expect first_remedies(night_with([tree(1, :g), tree(70, :m)]))
    == [:reclose(:g), :start(:south_diesel)]
}

// These three let a replay leave out what no key can prevent.

pub fn set_rating(edit night: Night, line: Line, rating: relay.Rating) {
  night.circuits[Int(line)].relay = Relay(rating)
}

pub fn refuel(edit night: Night) {
  for plant, edit diesel in night.diesels {
    if diesel.state is not :running or diesel.fuel_percent() > 1 { continue }
    diesel = Diesel(plant.capacity)
    diesel.start()
    while diesel.offer() is none { diesel.advance(0) }
  }
}

pub fn limit_demand(edit night: Night, highest: Demand) {
  if night.demand.percent <= highest.percent { return }
  night.demand = highest
  night.settle()
}
