// Finds which earlier events caused a failure. Coming first isn't enough: an event is a cause only
// if undoing it, on a copy of the grid, eases the trouble.
part overloads

import ./boiler
import ./frequency
import ./generators { steam_minimum, wind_ramp_ticks }
import ./grid { Grid }
import ./island { Demand, Line, Plant, Site, site_count }
import ./journal { Entry, EntryId, Event, Journal }
import ./units { minutes }

// A trouble with a site is in the piece that has that site. A split leaves no path between the ends
// of that line.
pub type Trouble =
  | overload(Line)
  | shortage(Site)
  | surplus(Site)
  | no_generator(Site)
  | split(Line)

// How bad a trouble is, in thousandths of the line's rating, or of the piece's demand or supply.
// It's 0 if there's no trouble, and 1000 for one that has no degrees.
pub fn strain(grid: Grid, trouble: Trouble) -> Int {
  match trouble {
    :overload(line) => {
      // This is the flow that would serve the towns in full, since starving them is no relief.
      balance = grid.balance(grid.piece_at(line.from))
      delivered = min(balance.supply, balance.demand)
      if delivered == 0 { return 0 }
      thousandths(grid.flow(line).abs() * balance.demand / delivered - line.rating, line.rating)
    }
    :shortage(site) => {
      balance = at_frequency(grid, frequency.too_low).balance(grid.piece_at(site))
      thousandths(balance.demand - balance.supply, balance.demand)
    }
    :surplus(site) => {
      balance = at_frequency(grid, frequency.too_high).balance(grid.piece_at(site))
      thousandths(balance.supply - balance.demand, balance.supply)
    }
    :no_generator(site) => if grid.is_live(site) { 0 } else { 1000 }
    :split(line) => if grid.piece_at(line.from).has(line.to) { 0 } else { 1000 }
  }
}

fn at_frequency(grid: Grid, value: Int) -> Grid {
  Grid { ..grid, frequencies: [value; site_count] }
}

fn thousandths(excess: Int, whole: Int) -> Int {
  if excess <= 0 { 0 } else { (excess * 1000).ceil_div(whole) }
}

// A change in strain that's smaller than this isn't worth telling.
const least_relief = 20

// `grid` is as it stood at the failure. `since` is the tick in which the trouble began, and `now`
// is the last in which the generators moved. Only an overload has `stages`, oldest first.
pub fn find(
  history: Journal,
  grid: Grid,
  trouble: Trouble,
  since: Int,
  now: Int,
  stages: [Stage] = [],
) -> List<EntryId> {
  entries = history.entries
  presses = boiler.felt_presses(entries, now)
  var suspects = List<Suspect>()
  for id, entry in reverse entries {
    event = if entry.event is :steam_ordered(_, _) {
      presses.get(id) else continue
    } else {
      entry.event
    }

    if is_suspect(entry, entries[id + 1..], trouble, since, now) { suspects.push((id, event)) }
  }

  var found = needed(history, suspects, grid, trouble).map(finding => finding.id)

  // A piece has a generator or it hasn't, so nothing adds up to a stranding.
  if trouble is not :no_generator(_) { found += added_up(history, suspects, grid, trouble) }

  if stages.last() is some(end) {
    excused = supplying_orders(suspects, end)
    found.retain(id => not excused.has(id))
    found += needed_orders(suspects, stages)
  }

  // If nothing explains it, something that seemed mended is still being felt, so look further back.
  if found.is_empty() and since >= 0 {
    return find(history, grid, trouble, since - lag_ticks, now, stages)
  }

  found.sort()
  found.dedup()
  found
}

// An event that may be a cause. A list of them begins with the latest.
type Suspect = (EntryId, Event)

// A cause, and the grid on which undoing it made the difference.
data Finding { id: EntryId, grid: Grid }

// The events without any one of which most of the trouble would be gone, as when two trees cut off
// a town between them. Later events that made no difference are undone along the way, since one of
// them may hide an earlier one: reclosing a line brings nothing if the generator behind it stopped.
//
// But what the story has already `told` stays as it happened. Undoing the split that made the steam
// plant race, but not its trip, would blame the generators that were lost on the far side.
fn needed(
  history: Journal,
  suspects: [Suspect],
  grid: Grid,
  trouble: Trouble,
  take told: Set<EntryId> = Set(),
) -> List<Finding> {
  actual = strain(grid, trouble)
  var found = List<Finding>(), rewind = Rewind(grid, trouble)
  for (id, event) in suspects {
    (alone, further) = (WhatIf(undone(grid, event), trouble), rewind.without(event))
    decisive = [alone, further.best()].first_where(
      what_if => what_if.strain * 2 < actual and is_felt(trouble, grid, what_if.grid)
    )
    if decisive is some(eased) {
      found.push(Finding { id, grid: eased.grid })
      told.extend(history.chain(id))
    } else if further.best().strain == actual and not told.has(id) {
      rewind = further
    }
  }

  found
}

// Undoing events one after another finds those that added up, and the first of two that would each
// have been enough.
fn added_up(history: Journal, suspects: [Suspect], grid: Grid, trouble: Trouble) -> List<EntryId> {
  var found = List<EntryId>(), rewind = Rewind(grid, trouble)
  for at, (id, event) in suspects {
    before = rewind.best()
    if before.strain == 0 or (found.size > 0 and is_within_rating(before.grid, trouble)) { break }
    rewind = rewind.without(event)
    after = rewind.best()
    if not is_relief(before, after) { continue }
    if not is_felt(trouble, before.grid, after.grid)
        and not is_felt(trouble, grid, undone(grid, event)) {
      continue
    }

    found.push(id)

    // The line that finished a split isn't blamed without those that began it, unless the trouble
    // is just as bad with one of those closed.
    line = event.lost_line() else continue
    told = Set.of(history.chain(id))
    for partner in needed(history, suspects[at + 1..], before.grid, :split(line), told) {
      if is_relief(before, WhatIf(partner.grid, trouble))
          and is_felt(trouble, before.grid, partner.grid) {
        found.push(partner.id)
      }
    }
  }

  found
}

// A copy of the grid with some events undone, and how bad the trouble is there.
data WhatIf { grid: Grid, strain: Int }

fn WhatIf.new(take grid: Grid, trouble: Trouble) -> WhatIf {
  WhatIf { strain: strain(grid, trouble), grid }
}

fn is_relief(before: WhatIf, after: WhatIf) -> Bool {
  before.strain - after.strain >= min(least_relief, before.strain)
}

// A millihertz either way can move a flow by nearly this many kilowatts.
const least_drop = 40

// Only its flow can trip a line, and that may stay the same while its strain falls. In a shortage
// it may carry all that's made, however much is wanted. And less demand may only spill more wind.
pub fn is_felt(trouble: Trouble, before: Grid, after: Grid) -> Bool {
  :overload(line) = trouble else return true
  settled_flow(before, line) - settled_flow(after, line) >= least_drop
}

// A shortage can keep a line within its rating, though it has some strain.
fn is_within_rating(grid: Grid, trouble: Trouble) -> Bool {
  trouble is :overload(line) and settled_flow(grid, line) <= line.rating
}

// What a line carries once the generators of its piece have answered the demand as best they can.
fn settled_flow(grid: Grid, line: Line) -> Int {
  piece = grid.piece_at(line.from)
  var low = frequency.too_low, high = frequency.too_high
  while high - low > 1 {
    middle = (low + high) / 2
    balance = at_frequency(grid, middle).balance(piece)
    if balance.supply > balance.demand { low = middle } else { high = middle }
  }

  at_frequency(grid, high).flow(line).abs()
}

// The ways in which the events so far might have been undone, with the least strain first.
type Rewind { trouble: Trouble, what_ifs: List<WhatIf> }

fn Rewind.new(grid: Grid, trouble: Trouble) -> Rewind {
  Rewind { trouble, what_ifs: [WhatIf(grid, trouble)] }
}

fn Rewind.best(self) -> WhatIf { @what_ifs[0] }

// Goes back past one more event, which is undone unless it helped. Where undoing it and leaving it
// could each hide an earlier cause, both ways are kept.
fn Rewind.without(self, event: Event) -> Rewind {
  var what_ifs = List<WhatIf>()
  for rank, kept in @what_ifs {
    gone = WhatIf(undone(kept.grid, event), @trouble)

    // A lost line may have helped by shedding towns, and yet stand in the way of a generator. And
    // what was put into service to no effect may be needed once an earlier loss is undone.
    is_in_doubt = if gone.strain == kept.strain {
      event is :line_closed(_) | :plant_started(_) | :reconnected(_)
    } else {
      gone.strain > kept.strain and event.lost_line() is not none
    }

    what_ifs.push_unique(if is_in_doubt or gone.strain > kept.strain { kept } else { gone })

    // Only the best one branches, or their number could double with each event.
    if is_in_doubt and rank == 0 { what_ifs.push_unique(gone) }
  }

  what_ifs.sort_by(what_if => what_if.strain)
  Rewind { trouble: @trouble, what_ifs }
}

// Generators take a while to answer a change, so trouble may begin this long after its cause.
const lag_ticks = minutes(15)

fn is_suspect(entry: Entry, later: [Entry], trouble: Trouble, since: Int, now: Int) -> Bool {
  if is_return_to_normal(entry.event) and entry.tick < since - lag_ticks { return false }

  // Undoing the earlier of two like events would only seem to undo the later one.
  if later.any(other => repeats(other.event, entry.event)) { return false }

  // A relit boiler is a generator, however low it burns.
  if trouble is :no_generator(_) and entry.event is :plant_stopped(:steam, _, _) {
    return not later.any(other => other.event is :plant_started(:steam))
  }

  if trouble is not :no_generator(_) and is_wind_recovering(entry.event, later, now) { return true }

  not later.any(other => other.tick <= since and reverses(other.event, entry.event))
}

// Whether that's the wind farm's last stop, and it hasn't yet had time to ramp back up.
fn is_wind_recovering(event: Event, later: [Entry], now: Int) -> Bool {
  :plant_stopped(:wind, _, lost) = event else return false
  if later.any(other => other.event is :plant_stopped(:wind, _, _)) { return false }
  later.any(
    other => other.event is :plant_started(:wind) and now < other.tick + wind_ramp_ticks(lost)
  )
}

fn is_return_to_normal(event: Event) -> Bool {
  event is :line_closed(_)
    | :reconnected(_)
    | :plant_started(:steam | :wind)
    | :plant_stopped(_, :ordered, _)
}

fn repeats(later: Event, earlier: Event) -> Bool {
  match (earlier, later) {
    (:line_closed(_) | :reconnected(_), _) => later == earlier
    (:went_dark(a, _, _), :went_dark(b, _, _)) => a == b
    else => earlier.lost_line() is some(line) and later.lost_line() == line
  }
}

fn reverses(later: Event, earlier: Event) -> Bool {
  match (earlier, later) {
    (_, :line_closed(line)) => earlier.lost_line() == line
    (:line_closed(line), _) => later.lost_line() == line
    // Steam is relit at its minimum, and undoing a trip does nothing once the boiler is back. But
    // it mustn't seem to undo whatever brings the boiler down next.
    (:plant_stopped(:steam, _, lost), :steam_ordered(from, to)) => to < lost <= from
    (:plant_stopped(:steam, _, lost), _) =>
      later is :plant_stopped(:steam, _, again) and again >= lost
    (:plant_stopped(a, _, _), :plant_started(b)) | (:plant_started(a), :plant_stopped(b, _, _)) =>
      a == b
    (:went_dark(a, _, _), :reconnected(b)) | (:reconnected(a), :went_dark(b, _, _)) => a == b
    else => false
  }
}

// The grid as it would be without that event.
fn undone(take grid: Grid, event: Event) -> Grid {
  match event {
    :tree_fell(_, _) | :branch_hit(_) | :line_opened(_) | :line_tripped(_, _, _) => {
      if event.lost_line() is some(line) { grid.closed[Int(line)] = true }
    }
    :line_closed(line) => grid.closed[Int(line)] = false
    :plant_started(plant) => grid.offers[Int(plant)] = none
    :plant_stopped(plant, _, offer) => {
      grid.offers[Int(plant)] = max(offer, grid.offers[Int(plant)] else 0)
    }
    // Steam that the towns needed isn't to blame. Whatever made them need it is.
    :steam_ordered(from, to) if to > from => grid.ease_steam(from)
    :steam_ordered(from, _) => if edit grid.offers[Int(Plant.steam)] is some(level) {
      level = max(level, from)
    }
    :demand_rose(from, to) => for edit demand in grid.demands {
      demand = demand * from.percent / to.percent
    }
    // The town may be lit again, and drawing more than it did then.
    :went_dark(town, _, demand) => grid.demands[Int(town)] = max(demand, grid.demands[Int(town)])
    :reconnected(town) => grid.demands[Int(town)] = 0
    // A collapse acts through the entries for the towns and generators that it took down.
    :tree_cleared(_) | :collapsed(_, _) => {}
  }

  grid.synchronize()
  grid
}
