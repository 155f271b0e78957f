// Which earlier events may have caused a trouble, and how each is undone on a copy of the grid.
import ./boiler
import ./generators { wind_ramp_ticks }
import ./grid { Grid }
import ./island { Plant }
import ./journal { Entry, EntryId, Event }
import ./troubles { Trouble }
import ./units { minutes }

// An event that may be a cause. A press of a steam key has what it did to the boiler as its event.
pub type Suspect = (EntryId, Event)

// Generators take a while to answer a change, so trouble may begin this long after its cause.
pub const lag_ticks = minutes(15)

// The latest comes first. `since` is the tick in which the trouble began, and `now` is the last in
// which the generators moved.
pub fn suspects_for(trouble: Trouble, entries: [Entry], since: Int, now: Int) -> List<Suspect> {
  presses = boiler.felt_presses(entries, now)
  var found = List<Suspect>()
  for id, entry in reverse entries {
    event = if entry.event is :steam_ordered(_, _) {
      presses.get(id) else continue
    } else {
      entry.event
    }

    if is_suspect(entry, entries[id + 1..], trouble, since, now) { found.push((id, event)) }
  }

  found
}

fn is_suspect(entry: Entry, later: [Entry], trouble: Trouble, since: Int, now: Int) -> Bool {
  if is_return_to_normal(entry.event) and entry.tick < since - lag_ticks { return false }

  // Undoing the earlier of two like events would only seem to undo the later one.
  if later.any(other => repeats(other.event, entry.event)) { return false }

  // A relit boiler is a generator, however low it burns.
  if trouble is :no_generator(_) and entry.event is :plant_stopped(:steam, _, _) {
    return not later.any(other => other.event is :plant_started(:steam))
  }

  if trouble is not :no_generator(_) and is_wind_recovering(entry.event, later, now) { return true }

  not later.any(other => other.tick <= since and reverses(other.event, entry.event))
}

// Whether that's the wind farm's last stop, and it hasn't yet had time to ramp back up.
fn is_wind_recovering(event: Event, later: [Entry], now: Int) -> Bool {
  :plant_stopped(:wind, _, lost) = event else return false
  if later.any(other => other.event is :plant_stopped(:wind, _, _)) { return false }
  later.any(
    other => other.event is :plant_started(:wind) and now < other.tick + wind_ramp_ticks(lost)
  )
}

fn is_return_to_normal(event: Event) -> Bool {
  event is :line_closed(_)
    | :reconnected(_)
    | :plant_started(:steam | :wind)
    | :plant_stopped(_, :ordered, _)
}

fn repeats(later: Event, earlier: Event) -> Bool {
  match (earlier, later) {
    (:line_closed(_) | :reconnected(_), _) => later == earlier
    (:went_dark(a, _, _), :went_dark(b, _, _)) => a == b
    else => earlier.lost_line() is some(line) and later.lost_line() == line
  }
}

fn reverses(later: Event, earlier: Event) -> Bool {
  match (earlier, later) {
    (_, :line_closed(line)) => earlier.lost_line() == line
    (:line_closed(line), _) => later.lost_line() == line
    // Steam is relit at its minimum, and undoing a trip does nothing once the boiler is back. But
    // it mustn't seem to undo whatever brings the boiler down next.
    (:plant_stopped(:steam, _, lost), :steam_ordered(from, to)) => to < lost <= from
    (:plant_stopped(:steam, _, lost), _) =>
      later is :plant_stopped(:steam, _, again) and again >= lost
    (:plant_stopped(a, _, _), :plant_started(b)) | (:plant_started(a), :plant_stopped(b, _, _)) =>
      a == b
    (:went_dark(a, _, _), :reconnected(b)) | (:reconnected(a), :went_dark(b, _, _)) => a == b
    else => false
  }
}

// The grid as it would be without that event.
pub fn undone(take grid: Grid, event: Event) -> Grid {
  match event {
    :tree_fell(_, _) | :branch_hit(_) | :line_opened(_) | :line_tripped(_, _, _) => {
      if event.lost_line() is some(line) { grid.closed[Int(line)] = true }
    }
    :line_closed(line) => grid.closed[Int(line)] = false
    :plant_started(plant) => grid.offers[Int(plant)] = none
    :plant_stopped(plant, _, offer) => {
      grid.offers[Int(plant)] = max(offer, grid.offers[Int(plant)] else 0)
    }
    // Steam that the towns needed isn't to blame. Whatever made them need it is.
    :steam_ordered(from, to) if to > from => grid.ease_steam(from)
    :steam_ordered(from, _) => if edit grid.offers[Int(Plant.steam)] is some(level) {
      level = max(level, from)
    }
    :demand_rose(from, to) => for edit demand in grid.demands {
      demand = demand * from.percent / to.percent
    }
    // The town may be lit again, and drawing more than it did then.
    :went_dark(town, _, demand) => grid.demands[Int(town)] = max(demand, grid.demands[Int(town)])
    :reconnected(town) => grid.demands[Int(town)] = 0
    // A collapse acts through the entries for the towns and generators that it took down.
    :tree_cleared(_) | :collapsed(_, _) => {}
  }

  grid.synchronize()
  grid
}
