// Judges what a trip's story says of the dispatcher's orders, by playing the night again without
// each of them. This shares nothing with causes.stet, which looks only at copies of the grid.
import random
import ./frequency
import ./grid { Grid }
import ./island { Line, Town, site_count }
import ./journal { Entry, Event }
import ./night { Night, Order }
import ./storm { Storm, StormNumber }
import ./units { minutes }

// A key that's pressed that many times in one tick.
data Move { tick: Int, order: Order, presses: Int = 1 }

// What the briefing teaches, in the first 20 minutes, whether or not it's called for.
fn drawn_moves(edit rng: random.Rng) -> List<Move> {
  steam: Order = if rng.below(5) == 0 { :less_steam } else { :more_steam }
  var moves: List<Move> = [Move { tick: rng.below(80), order: steam, presses: rng.below(6) }]
  for town in rng.sample([Town.northwick, :old_town, :harbor, :sandend], rng.between(1, 2)) {
    moves.push(Move { tick: rng.below(80), order: :switch_town(town) })
  }

  if rng.below(3) == 0 {
    moves.push(Move { tick: rng.below(80), order: :switch_diesel(:north_diesel) })
  }

  moves
}

// A night up to its first trip or collapse, with the grid as it stood at the end of each tick.
data Opening { grids: List<Grid>, night: Night, failure: Entry? }

fn Opening.new(number: StormNumber, moves: [Move], until: Int) -> Opening {
  var night = Night(Storm(number)), grids = List<Grid>(), failure: Entry? = none
  while night.tick < until and failure is none {
    for move in moves.filter(planned => planned.tick == night.tick) {
      for _ in 0..move.presses { night.obey(move.order) }
    }

    grids.push(night.grid)
    night.advance()
    failure =
      night.journal.entries.first_where(entry => entry.causes.size > 0 and is_failure(entry))
  }

  Opening { grids, night, failure }
}

fn is_failure(entry: Entry) -> Bool {
  entry.event is :line_tripped(_, _, _) | :collapsed(_, _) | :plant_stopped(_, :overspeed, _)
}

fn came_of(event: Event, order: Order) -> Bool {
  match (event, order) {
    (:steam_ordered(_, _), :more_steam | :less_steam) => true
    (:went_dark(dark, _, _), :switch_town(town)) => dark == town
    (:plant_started(started), :switch_diesel(plant)) => started == plant
    else => false
  }
}

// Whether the towns at that line want more than their generators could give.
fn is_short(grid: Grid, line: Line) -> Bool {
  flat_out = Grid { ..grid, frequencies: [frequency.too_low; site_count] }
  balance = flat_out.balance(grid.piece_at(line.from))
  balance.demand > balance.supply
}

// What became of a night's first trip without one move, and what the trip's entry says of that
// move. It was needed if the line wouldn't have been overloaded at all.
data Verdict {
  order: Order,
  was_needed: Bool,
  short_ticks: List<Bool>,
  was_steam_eased_later: Bool,
  is_named: Bool,
  trip: Entry,
}

fn verdicts(seed: Int) -> List<Verdict> {
  var rng = random.new(seed)
  (number, moves) = (StormNumber(1 + rng.below(storm.max_number)), drawn_moves(edit rng))
  played = Opening(number, moves, minutes(100))
  trip = played.failure else return []
  :line_tripped(line, _, warned_ticks) = trip.event else return []
  moves.filter_map(move => {
    replay = Opening(number, moves.filter(other => other != move), trip.tick)
    if replay.grids.size < trip.tick { return none }
    overload = replay.grids.last_items(warned_ticks)
    Verdict {
      order: move.order,
      was_needed: overload.all(grid => grid.flow(line).abs() <= line.rating),
      short_ticks: overload.map(grid => is_short(grid, line)),
      was_steam_eased_later: moves.any(
        other => other.order == :less_steam and other.presses > 0 and other.tick > move.tick
      ),
      is_named: trip.causes.any(id => came_of(played.night.journal.entries[id].event, move.order)),
      trip,
    }
  })
}

// The towns could do without it for most of the overload, though gusts may have come later.
fn Verdict.was_a_mistake(self) -> Bool {
  @was_needed and not @short_ticks.first_items(@short_ticks.size / 2).has(true)
}

fn drawn_verdicts() -> List<Verdict> { List.filled_by(600, seed => verdicts(seed)).join([]) }

test "a trip names each order that it needed and the towns didn't, and advises against such steam" {
  mistakes = drawn_verdicts().filter(verdict => verdict.was_a_mistake())
  steam = mistakes.filter(verdict => verdict.order == :more_steam)
  expect steam.size >= 10 and mistakes.count(verdict => verdict.order is :switch_town(_)) >= 10
  expect mistakes.count(verdict => verdict.is_named) == mistakes.size
  expect steam.count(verdict => verdict.trip.remedies.has(:less_steam)) == steam.size
}

// If steam was eased off to match, it's only for that reason that the towns would have gone short.
fn Verdict.kept_towns_supplied(self) -> Bool {
  not @short_ticks.has(false) and not @was_steam_eased_later
}

// Steam is left out, since some presses of an order can be spare while the towns need the rest.
test "a trip names no cut or diesel that the towns needed all through the overload" {
  needed = drawn_verdicts().filter(
    verdict => verdict.order is not :more_steam | :less_steam and verdict.kept_towns_supplied()
  )
  expect needed.size >= 10
  expect needed.count(verdict => verdict.is_named) == 0
}
