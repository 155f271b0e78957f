// The facts of the dawn report, which all come from the journal.
import ./island { Town }
import ./journal { DarkReason, Entry, EntryId }
import ./units { dawn }

// `entry` is the one in which the town went dark. `end` is none if it was still dark at dawn.
pub data Blackout { town: Town, reason: DarkReason, entry: EntryId, start: Int, end: Int? }

pub fn Blackout.ticks(self) -> Int { (@end else dawn) - @start }

pub data Report { blackouts: List<Blackout> }

spec fn darkens(entry: Entry, town: Town) -> Bool {
  entry.event is :went_dark(dark, _, _) and dark == town
}

pub fn Report.new(entries: [Entry]) -> Report {
  // A town is said to have stayed lit just if the journal never has it going dark.
  claim every town: Town {
    result.stayed_lit(town) == not entries.any(entry => darkens(entry, town))
  }

  var blackouts = List<Blackout>()
  for id, entry in entries {
    :went_dark(town, reason, _) = entry.event else continue
    end = entries[id..].first_where(later => later.event == :reconnected(town))?.tick
    blackouts.push(Blackout { town, reason, entry: id, start: entry.tick, end })
  }

  Report { blackouts }
}

pub fn Report.stayed_lit(self, town: Town) -> Bool {
  not @blackouts.any(blackout => blackout.town == town)
}

pub fn Report.blackouts_of(self, town: Town) -> List<Blackout> {
  @blackouts.filter(blackout => blackout.town == town)
}

pub fn Report.dark_ticks(self, town: Town) -> Int {
  @blackouts_of(town).sum(blackout => blackout.ticks())
}

// Whether the town was dark in any tick from `from` up to `to`.
pub fn Report.was_dark(self, town: Town, from: Int, to: Int) -> Bool {
  @blackouts_of(town).any(blackout => blackout.start < to and from < (blackout.end else dawn))
}

// `lit_share` is the thousandths of all the islanders' night that was spent with power. Any night
// that kept the hospital lit ranks above any that didn't.
pub data Score { kept_hospital: Bool, lit_share: Int }
pub Score is Ordered

pub fn Report.score(self) -> Score {
  whole = Town.all.sum(town => town.people * dawn)
  dark = Town.all.sum(town => town.people * @dark_ticks(town))
  Score { kept_hospital: @stayed_lit(:hospital), lit_share: (whole - dark) * 1000 / whole }
}
