// Whole nights, played by rules of thumb, to check that the game is neither hopeless nor trivial.
import ./drawn { play_ticks }
import ./island { DieselPlant, Line, Town }
import ./night { Night, Order }
import ./report { Report, Score }
import ./scenes { walked_away }
import ./storm { Storm, StormNumber }
import ./units { minutes }

const diesels: List<DieselPlant> = [:south_diesel, :north_diesel]
const least_missed_first: List<Town> = [:harbor, :sandend, :northwick, :highfield, :old_town]

// One key, chosen from what's on the screen.
pub fn next_order(night: Night) -> Order? {
  grid = night.grid
  if Line.all.first_where(line => night.line_state(line) is :open) is some(line) {
    return :switch_line(line)
  }

  if not night.is_lit(:hospital) and grid.is_live(:hospital) { return :switch_town(:hospital) }

  is_overloaded = Line.all.any(line => night.warning(line) is not none)
  is_weak = night.line_state(:e) is not :closed
    or night.line_state(:h) is not :closed
    or grid.closed.count(closed => not closed) > 1
  hangs_by_a_thread = night.line_state(:g) is not :closed or night.line_state(:m) is not :closed
  for plant in diesels {
    diesel = night.diesel(plant)
    is_wanted = is_overloaded or is_weak or (hangs_by_a_thread and plant is :south_diesel)
    spare = spare_at(night, plant.site)
    if diesel.state is :stopped and diesel.has_fuel() and (is_wanted or spare < -2000) {
      return :switch_diesel(plant)
    }

    if diesel.state is :running and not is_wanted and spare > plant.capacity - 1500 {
      return :switch_diesel(plant)
    }
  }

  for town in least_missed_first {
    if night.is_lit(town) and must_cut(night, town) { return :switch_town(town) }
  }

  for town in reverse least_missed_first {
    if not night.is_lit(town) and can_restore(night, town) { return :switch_town(town) }
  }

  steam_order(night)
}

fn spare_at(night: Night, site: island.Site) -> Int {
  piece = night.grid.piece_at(site)
  night.grid.running_in(piece).sum(plant => Int(night.grid.offers[Int(plant)] else 0))
    - night.grid.balance(piece).demand
}

fn must_cut(night: Night, town: Town) -> Bool {
  var without = copy night.grid
  without.demands[Int(town)] = 0
  is_sinking = night.grid.frequencies[Int(town.site)] is some(now)
    and now < 48_500
    and spare_at(night, town.site) < -1000
  is_sinking
    or Line.all.any(
      line => night.warning(line) is some(left)
        and left < minutes(6)
        and without.flow(line).abs() < night.grid.flow(line).abs() - 300
    )
}

fn can_restore(night: Night, town: Town) -> Bool {
  var restored = copy night.grid
  restored.demands[Int(town)] = town.draw(night.demand)
  restored.frequencies = [50_000; island.site_count]
  night.grid.is_live(town.site)
    and spare_at(night, town.site) > town.draw(night.demand) - 1000
    and Line.all.all(line => restored.flow(line).abs() < line.rating)
}

fn steam_order(night: Night) -> Order? {
  if night.steam.state is :tripped { return :more_steam }
  piece = night.grid.piece_at(:steam)
  var wanted =
    Town.all.sum(town => if piece.has(town.site) { Int(town.draw(night.demand)) } else { 0 })
  if piece.has(:wind) and night.storm.known_squall(night.tick) is none {
    wanted -= night.wind.offer else 0
  }

  trunks: List<Line> = [:e, :h]
  wanted = min(wanted, trunks.sum(line => if night.line_state(line) is :closed {
    line.rating - 3000
  } else {
    0
  }))

  if night.steam.order < wanted - 1000 {
    :more_steam
  } else if night.steam.order > wanted + 1000 {
    :less_steam
  } else {
    none
  }
}

// The dispatcher presses at most two keys a second, and never pauses.
fn played(number: StormNumber) -> Night {
  play_ticks(Night(Storm(number)), night => if night.tick % 2 == 0 {
    next_order(night)
  } else {
    none
  })
}

fn score(night: Night) -> Score { Report(night.journal.entries).score() }

test "a dispatcher who does nothing loses the island" {
  night = walked_away(each(1..=40), [])
  expect not score(night).kept_hospital and score(night).lit_share < 300
}

test "one who pays attention keeps the hospital and most of the lights" {
  outcome = score(played(each(1..=40)))
  expect outcome.kept_hospital and outcome.lit_share > 850
}

test "the same play in the same storm gives the same night" {
  expect played(7).journal.entries == played(7).journal.entries
}
