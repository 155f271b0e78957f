// Finds which earlier events caused a failure. Coming first isn't enough: an event is a cause only
// if undoing it, on a copy of the grid, eases the trouble.
import ./grid { Grid }
import ./journal { EntryId, Event, Journal }
import ./overloads { Overload }
import ./suspects { Suspect, lag_ticks, suspects_for, undone }
import ./troubles { Trouble, is_felt, is_within_rating, strain }

// The causes of any trouble but an overload, oldest first. `grid` is as it stood at the failure.
// `since` is the tick in which the trouble began, and `now` is the last in which the generators
// moved.
pub fn find(history: Journal, grid: Grid, trouble: Trouble, since: Int, now: Int) -> List<EntryId> {
  require trouble is not :overload(_)

  search(history, trouble, since, now, suspects => confirmed(history, suspects, grid, trouble))
}

// The same for an overload, which has its own rule on what's blamed.
pub fn find_for_overload(
  history: Journal,
  overload: Overload,
  since: Int,
  now: Int,
) -> List<EntryId> {
  trouble = Trouble.overload(overload.line)
  search(history, trouble, since, now, suspects => {
    overload.blamed(suspects, confirmed(history, suspects, overload.end.grid, trouble))
  })
}

// If nothing is blamed, something that seemed mended is still being felt, so this looks further
// back.
fn search(
  history: Journal,
  trouble: Trouble,
  since: Int,
  now: Int,
  blame: fn([Suspect]) -> List<EntryId>,
) -> List<EntryId> {
  var start = since
  loop {
    found = blame(suspects_for(trouble, history.entries, start, now))
    if not found.is_empty() or start < 0 { return found.sorted() }
    start -= lag_ticks
  }
}

// The suspects that are shown to have made the trouble worse, by undoing them.
fn confirmed(history: Journal, suspects: [Suspect], grid: Grid, trouble: Trouble) -> List<EntryId> {
  var found = Set.of(needed(history, suspects, grid, trouble).map(finding => finding.id))

  // A piece has a generator or it hasn't, so nothing adds up to a stranding.
  if trouble is not :no_generator(_) { found.extend(added_up(history, suspects, grid, trouble)) }

  found.keys()
}

// A cause, and the grid on which undoing it made the difference.
data Finding { id: EntryId, grid: Grid }

// The events without any one of which most of the trouble would be gone, as when two trees cut off
// a town between them. Later events that made no difference are undone along the way, since one of
// them may hide an earlier one: reclosing a line brings nothing if the generator behind it stopped.
//
// But what the story has already `told` stays as it happened. Undoing the split that made the steam
// plant race, but not its trip, would blame the generators that were lost on the far side.
fn needed(
  history: Journal,
  suspects: [Suspect],
  grid: Grid,
  trouble: Trouble,
  take told: Set<EntryId> = Set(),
) -> List<Finding> {
  actual = strain(grid, trouble)
  var found = List<Finding>(), rewind = Rewind(grid, trouble)
  for (id, event) in suspects {
    (alone, further) = (WhatIf(undone(grid, event), trouble), rewind.without(event))
    decisive = [alone, further.best()].first_where(
      what_if => what_if.strain * 2 < actual and is_felt(trouble, grid, what_if.grid)
    )
    if decisive is some(eased) {
      found.push(Finding { id, grid: eased.grid })
      told.extend(history.chain(id))
    } else if further.best().strain == actual and not told.has(id) {
      rewind = further
    }
  }

  found
}

// Undoing events one after another finds those that added up, and the first of two that would each
// have been enough.
fn added_up(history: Journal, suspects: [Suspect], grid: Grid, trouble: Trouble) -> List<EntryId> {
  var found = List<EntryId>(), rewind = Rewind(grid, trouble)
  for at, (id, event) in suspects {
    before = rewind.best()
    if before.strain == 0 or (found.size > 0 and is_within_rating(before.grid, trouble)) { break }
    rewind = rewind.without(event)
    after = rewind.best()
    if not is_relief(before, after) { continue }
    if not is_felt(trouble, before.grid, after.grid)
        and not is_felt(trouble, grid, undone(grid, event)) {
      continue
    }

    found.push(id)

    // The line that finished a split isn't blamed without those that began it, unless the trouble
    // is just as bad with one of those closed.
    line = event.lost_line() else continue
    told = Set.of(history.chain(id))
    for partner in needed(history, suspects[at + 1..], before.grid, :split(line), told) {
      if is_relief(before, WhatIf(partner.grid, trouble))
          and is_felt(trouble, before.grid, partner.grid) {
        found.push(partner.id)
      }
    }
  }

  found
}

// A copy of the grid with some events undone, and how bad the trouble is there.
data WhatIf { grid: Grid, strain: Int }

fn WhatIf.new(take grid: Grid, trouble: Trouble) -> WhatIf {
  WhatIf { strain: strain(grid, trouble), grid }
}

// A change in strain that's smaller than this isn't worth telling.
const least_relief = 20

fn is_relief(before: WhatIf, after: WhatIf) -> Bool {
  before.strain - after.strain >= min(least_relief, before.strain)
}

// The ways in which the events so far might have been undone, with the least strain first.
type Rewind { trouble: Trouble, what_ifs: List<WhatIf> }

fn Rewind.new(grid: Grid, trouble: Trouble) -> Rewind {
  Rewind { trouble, what_ifs: [WhatIf(grid, trouble)] }
}

fn Rewind.best(self) -> WhatIf { @what_ifs[0] }

// Goes back past one more event, which is undone unless it helped. Where undoing it and leaving it
// could each hide an earlier cause, both ways are kept.
fn Rewind.without(self, event: Event) -> Rewind {
  var what_ifs = List<WhatIf>()
  for rank, kept in @what_ifs {
    gone = WhatIf(undone(kept.grid, event), @trouble)

    // A lost line may have helped by shedding towns, and yet stand in the way of a generator. And
    // what was put into service to no effect may be needed once an earlier loss is undone.
    is_in_doubt = if gone.strain == kept.strain {
      event is :line_closed(_) | :plant_started(_) | :reconnected(_)
    } else {
      gone.strain > kept.strain and event.lost_line() is not none
    }

    what_ifs.push_unique(if is_in_doubt or gone.strain > kept.strain { kept } else { gone })

    // Only the best one branches, or their number could double with each event.
    if is_in_doubt and rank == 0 { what_ifs.push_unique(gone) }
  }

  what_ifs.sort_by(what_if => what_if.strain)
  Rewind { trouble: @trouble, what_ifs }
}
