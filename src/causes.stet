// Finds which earlier events caused a failure. Coming first isn't enough: an event is a cause only
// if undoing it, on a copy of the grid, eases the trouble.
import ./frequency
import ./grid { Grid }
import ./island { Line, Plant, Site, site_count }
import ./journal { Entry, EntryId, Event }
import ./units { minutes }

// A shortage or a surplus is in the piece that has that site.
pub type Trouble = overload(Line) | shortage(Site) | surplus(Site)

// How bad a trouble is, in thousandths of the line's rating, or of the piece's demand or supply.
// It's 0 if there's no trouble.
pub fn strain(grid: Grid, trouble: Trouble) -> Int {
  match trouble {
    :overload(line) => {
      // This is the flow that would serve the towns in full, since starving them is no relief.
      balance = grid.balance(grid.piece_at(line.from))
      delivered = min(balance.supply, balance.demand)
      if delivered == 0 { return 0 }
      thousandths(grid.flow(line).abs() * balance.demand / delivered - line.rating, line.rating)
    }
    :shortage(site) => {
      balance = at_frequency(grid, frequency.too_low).balance(grid.piece_at(site))
      thousandths(balance.demand - balance.supply, balance.demand)
    }
    :surplus(site) => {
      balance = at_frequency(grid, frequency.too_high).balance(grid.piece_at(site))
      thousandths(balance.supply - balance.demand, balance.supply)
    }
  }
}

fn at_frequency(grid: Grid, value: Int) -> Grid {
  Grid { ..grid, frequencies: [value; site_count] }
}

fn thousandths(excess: Int, whole: Int) -> Int {
  if excess <= 0 { 0 } else { (excess * 1000).ceil_div(whole) }
}

// A change in strain that's smaller than this isn't worth telling.
const least_relief = 20

// `since` is the tick in which the trouble began, and `grid` is as it stood at the failure.
pub fn find(entries: [Entry], grid: Grid, trouble: Trouble, since: Int) -> List<EntryId> {
  actual = strain(grid, trouble)
  var found = List<EntryId>(), rewound = grid, remaining = actual
  for id, entry in reverse entries {
    if not is_suspect(entry, entries[id + 1..], since) { continue }

    // Undoing it alone finds each of several events that were all needed, as when two trees cut
    // off a town between them.
    is_decisive = strain(undone(grid, entry.event), trouble) * 2 < actual

    // Undoing events one after another finds those that added up, and the first of two that would
    // each have been enough. What the dispatcher did to help is left in place.
    further = undone(rewound, entry.event)
    relief = remaining - strain(further, trouble)
    added_to_it = relief > 0 and relief >= min(least_relief, remaining)
    if relief >= 0 { (rewound, remaining) = (further, remaining - relief) }

    if is_decisive or added_to_it { found.insert(0, id) }
  }

  found
}

// Generators take a while to answer a change, so trouble may begin this long after its cause.
const lag_ticks = minutes(15)

fn is_suspect(entry: Entry, later: [Entry], since: Int) -> Bool {
  if is_return_to_normal(entry.event) and entry.tick < since - lag_ticks { return false }
  not later.any(other => other.tick <= since and reverses(other.event, entry.event))
}

fn is_return_to_normal(event: Event) -> Bool {
  event is :line_closed(_)
    | :reconnected(_)
    | :plant_started(:steam | :wind)
    | :plant_stopped(_, :ordered, _)
}

fn reverses(later: Event, earlier: Event) -> Bool {
  match (earlier, later) {
    (_, :line_closed(line)) => earlier.lost_line() == line
    (:line_closed(line), _) => later.lost_line() == line
    // Steam is relit at its minimum, so a trip is felt until it has been ordered back up.
    (:plant_stopped(:steam, _, lost), _) => later is :steam_ordered(_, now) and now >= lost
    (:plant_stopped(a, _, _), :plant_started(b)) | (:plant_started(a), :plant_stopped(b, _, _)) =>
      a == b
    (:went_dark(a, _, _), :reconnected(b)) | (:reconnected(a), :went_dark(b, _, _)) => a == b
    (:steam_ordered(from, to), :steam_ordered(_, now)) => if to < from {
      now >= from
    } else {
      now <= from
    }
    (:steam_ordered(_, _), :plant_started(:steam)) => true
    else => false
  }
}

// The grid as it would be without that event.
fn undone(take grid: Grid, event: Event) -> Grid {
  match event {
    :tree_fell(_, _) | :branch_hit(_) | :line_opened(_) | :line_tripped(_, _, _) => {
      if event.lost_line() is some(line) { grid.closed[Int(line)] = true }
    }
    :line_closed(line) => grid.closed[Int(line)] = false
    :plant_started(plant) => grid.offers[Int(plant)] = none
    :plant_stopped(plant, _, offer) => {
      grid.offers[Int(plant)] = max(offer, grid.offers[Int(plant)] else 0)
    }
    // Steam that the towns needed isn't to blame. Whatever made them need it is.
    :steam_ordered(from, to) if to > from => grid.ease_steam(from)
    :steam_ordered(from, _) => if edit grid.offers[Int(Plant.steam)] is some(level) {
      level = max(level, from)
    }
    :demand_rose(from, to) => for edit demand in grid.demands {
      demand = demand * from.percent / to.percent
    }
    :went_dark(town, _, demand) => grid.demands[Int(town)] = demand
    :reconnected(town) => grid.demands[Int(town)] = 0
    // A collapse acts through the entries for the towns and generators that it took down.
    :tree_cleared(_) | :collapsed(_, _) => {}
  }

  grid.synchronize()
  grid
}
