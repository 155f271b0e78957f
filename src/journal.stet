// The record of a night: what happened, when, and because of what.
import ./grid { Balance }
import ./island { Demand, Line, Plant, Town }
import ./network { Piece }
import ./units { Kilowatts }

pub type StopReason = ordered | gusts | no_fuel | overspeed | collapse

// The first three are the dispatcher's doing, and say what the cut relieved, if anything. A town is
// stranded when its piece of the grid is left with no generator running.
pub type DarkReason = cut_off | cut_for_overload(Line) | cut_for_shortage | stranded | collapse

pub type Event =
  | tree_fell(Line, was_closed: Bool)
  | branch_hit(Line)
  | tree_cleared(Line)
  | line_opened(Line)
  | line_closed(Line)
  | line_tripped(Line, flow: Kilowatts, warned_ticks: Int)
  | plant_started(Plant)
  | plant_stopped(Plant, StopReason, lost_offer: Kilowatts)
  | steam_ordered(from: Kilowatts, to: Kilowatts)
  | demand_rose(from: Demand, to: Demand)
  | collapsed(Piece, Balance)
  | went_dark(Town, DarkReason, lost_demand: Kilowatts)
  | reconnected(Town)

// The line that this took out of service.
pub fn Event.lost_line(self) -> Line? {
  match self {
    :tree_fell(line, true) | :branch_hit(line) | :line_opened(line) | :line_tripped(line, _, _) =>
      line
    else => none
  }
}

// An entry's position in the journal.
pub type EntryId = Size

// Something that would have eased a failure.
pub type Remedy = reclose(Line) | start(Plant) | more_steam | less_steam | cut_off(Town)

pub data Entry { tick: Int, event: Event, causes: List<EntryId> = [], remedies: List<Remedy> = [] }

pub spec fn darkens(entry: Entry, town: Town) -> Bool {
  entry.event is :went_dark(dark, _, _) and dark == town
}

pub type Journal { pub readonly entries: List<Entry> = [] }
  // Every cause is something that really happened, and before its effect.
  claim every id, entry in @entries {
    every cause in entry.causes { cause < id }
  }

pub fn Journal.new() -> Journal { Journal {} }

pub fn Journal.record(edit self, take entry: Entry) -> EntryId {
  require entry.causes.all(cause => cause < @entries.size)

  @entries.push(entry)
  @entries.size - 1
}

// An entry and all that led to it, oldest first.
pub fn Journal.chain(self, last: EntryId) -> List<EntryId> {
  require last < @entries.size

  // It has the entry, and no link is missing.
  claim result.has(last)
  claim every id in result {
    id <= last and every cause in @entries[id].causes { result.has(cause) }
  }

  // It has nothing else.
  claim every id in result {
    id == last or any later in result { @entries[later].causes.has(id) }
  }

  var found: List<EntryId> = [last]
  for earlier in reverse 0..last {
    invariant every id in found {
      every cause in @entries[id].causes { cause < earlier or found.has(cause) }
    }

    if found.any(later => @entries[later].causes.has(earlier)) { found.insert(0, earlier) }
  }

  found
}

test "a chain follows causes of causes, and skips what's unrelated" {
  var journal = Journal()
  tree = journal.record(Entry { tick: 1, event: :tree_fell(:e, true) })
  _ = journal.record(Entry { tick: 2, event: :branch_hit(:m) })
  trip = journal.record(Entry { tick: 60, event: :line_tripped(:h, 20_000, 59), causes: [tree] })
  dark =
    journal.record(Entry { tick: 60, event: :went_dark(:harbor, :stranded, 6000), causes: [trip] })
  expect journal.chain(dark) == [tree, trip, dark]
}
