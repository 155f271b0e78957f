// The facts of the dawn report, which all come from the journal.
import ./island { Town }
import ./journal { DarkReason, Entry, EntryId, darkens }
import ./units { dawn, minutes }

// `entry` is the one in which the town went dark. `end` is none if it was still dark at dawn.
pub data Blackout { town: Town, reason: DarkReason, entry: EntryId, start: Int, end: Int? }

pub fn Blackout.ticks(self) -> Int { (@end else dawn) - @start }

pub data Report { blackouts: List<Blackout> }

spec fn is_recorded(blackout: Blackout, entries: [Entry]) -> Bool {
  blackout.entry < entries.size
    and darkens(entries[blackout.entry], blackout.town)
    and blackout.start == entries[blackout.entry].tick
    and match blackout.end {
      none => stays_dark(blackout, entries, entries.size)
      some(end) => any id in blackout.entry..entries.size {
        entries[id].event == :reconnected(blackout.town)
          and entries[id].tick == end
          and stays_dark(blackout, entries, id)
      }
    }
}

spec fn stays_dark(blackout: Blackout, entries: [Entry], until: Int) -> Bool {
  every id, entry in entries {
    if blackout.entry <= id < until { entry.event != :reconnected(blackout.town) }
  }
}

pub fn Report.new(entries: [Entry]) -> Report {
  // A town is said to have stayed lit just if the journal never has it going dark.
  claim every town: Town {
    result.stayed_lit(town) == not entries.any(entry => darkens(entry, town))
  }

  // A blackout lasts from its entry until that town is next reconnected.
  claim every blackout in result.blackouts { is_recorded(blackout, entries) }

  // None is left out, or counted twice.
  claim every id, entry in entries {
    if entry.event is :went_dark(_, _, _) {
      result.blackouts.count(blackout => blackout.entry == id) == 1
    }
  }

  var blackouts = List<Blackout>()
  for id, entry in entries {
    invariant every at in 0..entries.size {
      blackouts.count(blackout => blackout.entry == at)
        == if at < id and entries[at].event is :went_dark(_, _, _) { 1 } else { 0 }
    }

    :went_dark(town, reason, _) = entry.event else continue
    end = entries[id..].first_where(later => later.event == :reconnected(town))?.tick
    blackouts.push(Blackout { town, reason, entry: id, start: entry.tick, end })
  }

  Report { blackouts }
}

pub fn Report.stayed_lit(self, town: Town) -> Bool {
  not @blackouts.any(blackout => blackout.town == town)
}

pub fn Report.blackouts_of(self, town: Town) -> List<Blackout> {
  @blackouts.filter(blackout => blackout.town == town)
}

pub fn Report.dark_ticks(self, town: Town) -> Int {
  @blackouts_of(town).sum(blackout => blackout.ticks())
}

// Whether the town was dark in any tick from `from` up to `to`. A moment counts as its whole tick,
// and dawn as the last one.
pub fn Report.was_dark(self, town: Town, from: Int, to: Int) -> Bool {
  @blackouts_of(town).any(blackout => {
    first = min(blackout.start, dawn - 1)
    first < to and from < first + max(blackout.ticks(), 1)
  })
}

// `lit_share` is the thousandths of all the islanders' night that was spent with power. Any night
// that kept the hospital lit ranks above any that didn't.
pub data Score { kept_hospital: Bool, lit_share: Int }
pub Score is Ordered

pub fn Report.score(self) -> Score {
  claim result.kept_hospital == @stayed_lit(:hospital)

  whole = Town.all.sum(town => town.people * dawn)
  dark = Town.all.sum(town => town.people * @dark_ticks(town))
  Score { kept_hospital: @stayed_lit(:hospital), lit_share: (whole - dark) * 1000 / whole }
}

// Several presses of a steam key read better as one order, so each is replaced by the whole order
// that it was a part of. Any other event ends an order, or presses that came after that event would
// be told before it.
pub fn with_whole_orders(take entries: List<Entry>) -> List<Entry> {
  var presses = List<EntryId>()
  for id in 0..entries.size {
    if presses.first() is some(first)
        and joined_order(entries[first], entries[id]) is some(joined) {
      presses.push(id)
      for press in presses { entries[press] = joined }
    } else {
      presses = [id]
    }
  }

  entries
}

// This is none unless `next` carries on where `first` left off, and soon after it.
fn joined_order(first: Entry, next: Entry) -> Entry? {
  (:steam_ordered(start, middle), :steam_ordered(from, end)) =
    (first.event, next.event) else return none
  if next.tick - first.tick > minutes(10) { return none }
  if from != middle or (middle > start) != (end > from) { return none }
  Entry { ..first, event: :steam_ordered(start, end) }
}
