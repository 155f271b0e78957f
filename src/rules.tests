// Watches whole nights from outside, and checks each tick against the rules in NOTES.md. What it
// expects is worked out from the equipment, and not from the night's own Grid.
import random
import ./drawn { Step, play_steps, some_order }
import ./frequency { governed_output }
import ./generators { Steam }
import ./grid { Grid }
import ./island { Line, Plant, Site, Town, line_count }
import ./journal { EntryId, Event, Remedy }
import ./network { Closed, Flows, reachable }
import ./night { Night }
import ./playthrough
import ./storm { Storm, StormNumber }

// Plays that storm by rules of thumb, with slips and long absences. An island that's left to random
// keys soon goes dark, but this one splits with power on both sides, and comes back after a
// collapse.
fn watch(number: StormNumber, check: fn(Step)) {
  var rng = random.new(number), is_at_desk = true
  _ = play_steps(Night(Storm(number)), night => {
    if rng.below(150) == 0 { is_at_desk = not is_at_desk }
    if rng.below(40) == 0 { return some_order(edit rng) }
    if is_at_desk and rng.below(3) == 0 { playthrough.next_order(night) } else { none }
  }, check)
}

fn closed_lines(night: Night) -> Closed {
  var closed = [false; line_count]
  for line in Line.all { closed[Int(line)] = night.line_state(line) is :closed }
  closed
}

fn pieces(closed: Closed) -> List<List<Site>> {
  var found = List<List<Site>>()
  for site in Site.all {
    if not found.any(piece => piece.has(site)) { found.push(reachable(closed, site)) }
  }

  found
}

fn frequency_at(night: Night, site: Site) -> Int? { night.grid.frequencies[Int(site)] }

fn offer(night: Night, plant: Plant) -> Int? {
  match plant {
    :steam => try night.steam.offer()
    :wind => try night.wind.offer
    :north_diesel | :south_diesel => try night.diesel(plant).offer()
  }
}

fn running(night: Night, sites: [Site]) -> List<Plant> {
  Plant.all.filter(plant => sites.has(plant.site) and offer(night, plant) is not none)
}

fn supply(night: Night, sites: [Site]) -> Int {
  running(night, sites).sum(plant => {
    now = frequency_at(night, plant.site) else panic("a running generator has no frequency")
    Int(governed_output(plant, offer(night, plant) else 0, now))
  })
}

fn demand(night: Night, sites: [Site]) -> Int {
  Town.all
    .filter(town => sites.has(town.site) and night.is_lit(town))
    .sum(town => town.demand * night.demand.percent / 100)
}

// Returns which way each live piece went, as -1, 0 or 1.
fn check_swing(step: Step) -> List<Int> {
  // A trip comes first in its tick, so the frequencies move in the pieces that it leaves.
  var closed = closed_lines(step.before), directions = List<Int>()
  for event in step.events() {
    if event is :line_tripped(line, _, _) { closed[Int(line)] = false }
  }

  for piece in pieces(closed) {
    direction = (supply(step.before, piece) - demand(step.before, piece)).sign()
    for site in piece {
      // A site that has lost all its generators has no frequency, or starts afresh with a new one.
      was_running = running(step.before, reachable(closed_lines(step.after), site))
      if was_running.all(plant => offer(step.after, plant) is none) { continue }

      (some(was), some(now)) = (frequency_at(step.before, site), frequency_at(step.after, site))
        else panic("a live site has no frequency")
      expect (now - was).sign() == direction
      _ = directions.push_unique(direction)
    }
  }

  directions
}

test "each piece's frequency follows that piece's own supply and demand" (number: StormNumber) {
  watch(number, step => if step.order is none { _ = check_swing(step) })
}

test "the nights that are watched have one piece sinking while another rises" {
  var ticks = 0
  for number in 1..=4 {
    watch(number, step => if step.order is none {
      directions = check_swing(step)
      if directions.has(-1) and directions.has(1) { ticks += 1 }
    })
  }

  expect ticks > 100
}

test "no order moves a frequency, except that joined pieces take their average" (
  number: StormNumber,
) {
  watch(number, step => if step.order is not none {
    for piece in pieces(closed_lines(step.after)) {
      if running(step.after, piece).is_empty() { continue }
      earlier = piece.filter_map(site => frequency_at(step.before, site))
      expect piece.all(site => frequency_at(step.after, site) == earlier.sum() / earlier.size)
    }
  })
}

test "a piece has one frequency if it has a generator, and otherwise no frequency and no light" (
  number: StormNumber,
) {
  watch(
    number,
    step => for piece in pieces(closed_lines(step.after)) {
      now = frequency_at(step.after, piece[0])
      expect piece.all(site => frequency_at(step.after, site) == now)
      expect (now is none) == running(step.after, piece).is_empty()
      expect now is not none or demand(step.after, piece) == 0
    },
  )
}

// The power that leaves that site along its lines.
fn outflow(flows: Flows, site: Site) -> Int {
  Line.all.sum(line => {
    if line.from == site {
      flows[Int(line)]
    } else if line.to == site {
      -flows[Int(line)]
    } else {
      0
    }
  })
}

test "each town gets its share of its own piece's power, and each generator gives its share" (
  number: StormNumber,
) {
  watch(number, step => {
    (night, flows) = (step.after, step.after.grid.flows())
    for line in Line.all {
      expect night.line_state(line) is :closed or flows[Int(line)] == 0
    }

    for piece in pieces(closed_lines(night)) {
      (made, wanted) = (supply(night, piece), demand(night, piece))
      delivered = min(made, wanted)
      for site in piece {
        given = supply(night, [site]) * delivered / max(made, 1)
        taken = demand(night, [site]) * delivered / max(wanted, 1)

        // Rounding moves a share by up to 1 kW, and each of up to four lines by half of that.
        expect (outflow(flows, site) - (given - taken)).abs() <= 3
      }
    }
  })
}

fn is_weather(event: Event) -> Bool {
  event is :tree_fell(_, _) | :branch_hit(_) | :tree_cleared(_) | :plant_stopped(_, :gusts, _)
}

// What the storm has to do in this tick. A branch does nothing to a line that's already out, and
// nor do gusts to a wind farm that has stopped.
fn due_weather(weather: Storm, step: Step) -> List<Event> {
  (tick, events) = (step.after.tick, step.events())
  var due = List<Event>()
  for strike in weather.strikes {
    was_closed = step.before.line_state(strike.line) is :closed
      and not events.any(event => event is :line_tripped(line, _, _) and line == strike.line)
    match strike.debris {
      :tree(_) if strike.tick == tick => due.push(:tree_fell(strike.line, was_closed))
      :tree(cleared_at) if cleared_at == tick => due.push(:tree_cleared(strike.line))
      :branch if strike.tick == tick and was_closed => due.push(:branch_hit(strike.line))
      else => {}
    }
  }

  if is_gusty(weather, tick)
      and step.before.wind.offer is some(lost)
      and not events.any(event => event is :plant_stopped(:wind, :collapse, _)) {
    due.push(:plant_stopped(:wind, :gusts, lost))
  }

  due
}

fn is_gusty(weather: Storm, tick: Int) -> Bool {
  weather.squalls.any(squall => squall.start <= tick < squall.end)
}

fn trees(events: [Event]) -> List<Event> { events.filter(event => event is :tree_fell(_, _)) }

pub fn check_weather(weather: Storm, step: Step) {
  (night, came) = (step.after, step.events().filter(is_weather))
  due = if step.order is none { due_weather(weather, step) } else { [] }
  expect came.size == due.size and due.all(event => came.has(event)) and trees(came) == trees(due)

  // They take effect too, and no order can put that off or end it early.
  for event in came {
    if event is :branch_hit(line) { expect night.line_state(line) is :open }
  }

  for line in Line.all {
    is_down = weather.strikes.any(
      strike => strike.line == line
        and strike.debris is :tree(cleared_at)
        and strike.tick <= night.tick < cleared_at
    )
    expect (night.line_state(line) is :under_tree(_)) == is_down
  }

  expect not is_gusty(weather, night.tick) or night.wind.offer is none
}

test "trees, branches and gusts come when the storm says, whatever the dispatcher does" (
  number: StormNumber,
) {
  weather = Storm(number)
  watch(number, step => check_weather(weather, step))
}

// What that line carries once the frequency has had all the time that it needs.
fn eventual_flow(take grid: Grid, line: Line) -> Int {
  grid.synchronize()
  for _ in 0..1000 { grid.swing() }
  grid.flow(line).abs()
}

fn advised(take grid: Grid, remedy: Remedy) -> Grid {
  match remedy {
    :reclose(line) => grid.closed[Int(line)] = true
    :start(:steam) => grid.offers[Int(Plant.steam)] = 4000
    :start(plant) => grid.offers[Int(plant)] = plant.capacity
    :more_steam => grid.offers[Int(Plant.steam)] = 30_000
    :less_steam => grid.ease_steam(4000)
    :cut_off(town) => grid.demands[Int(town)] = 0
  }

  grid
}

fn eases(grid: Grid, remedy: Remedy, line: Line) -> Bool {
  eventual_flow(advised(grid, remedy), line) < eventual_flow(grid, line)
}

test "whatever is said to ease an overload lowers that line's flow" (number: StormNumber) {
  var grids = List<Grid>()
  watch(number, step => {
    if step.order is none { grids.push(step.before.grid) }
    for entry in step.entries() {
      :line_tripped(line, _, _) | :went_dark(_, :cut_for_overload(line), _) =
        entry.event else continue
      expect eventual_flow(step.after.grid, line) < eventual_flow(step.before.grid, line)

      // Steam that the towns need by now may have been spare earlier in the overload.
      overload = grids.last_items(step.after.circuits[Int(line)].relay.overloaded_ticks)
      for remedy in entry.remedies {
        expect eases(step.before.grid, remedy, line)
          or (remedy is :less_steam and overload.any(grid => eases(grid, remedy, line)))
      }
    }
  })
}

test "a collapse's advice to cut off a town would have left another of its towns lit" {
  watch(each(1..=30), step => {
    for entry in step.entries() {
      :collapsed(piece, _) = entry.event else continue
      taken = Town.all.filter(town => piece.has(town.site) and step.before.is_lit(town))
      for remedy in entry.remedies {
        if remedy is :cut_off(town) { expect taken.has(town) and taken.size > 1 }
      }
    }
  })
}

test "a press of a steam key is blamed only if it has made a difference to the boiler" {
  // For each press since the plant was lit, the boiler if its order had stayed as it was just
  // before that press, and just after.
  var boilers = Map<EntryId, [Steam; 2]>()
  watch(each(1..=30), step => {
    for at, entry in step.entries() {
      if entry.event is :plant_started(:steam) { boilers = Map() }
      if entry.event is :steam_ordered(_, _) {
        boilers[step.before.journal.entries.size + at] = [step.before.steam, step.after.steam]
      }

      for cause in entry.causes {
        if step.after.journal.entries[cause].event is not :steam_ordered(_, _) { continue }
        expect boilers.get(cause) is some(pair) and pair[0].offer() != pair[1].offer()
      }
    }

    if step.order is none and step.after.steam.offer() is not none {
      for _, edit pair in boilers {
        for edit boiler in pair { boiler.advance() }
      }
    }
  })
}
