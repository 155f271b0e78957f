// Judges the dispatcher's orders for an overload. Spare steam or a cut often does its harm through
// the other generators, which back off and leave a line to carry more. That doesn't show on a copy
// of the grid until they've answered, so these orders get a second look, by the settled flow.
part of causes

// The grid as it stood in that tick of an overload on `line`, when the journal had `known` entries.
pub data Stage { line: Line, tick: Int, grid: Grid, known: Size }

// The orders without any one of which most of the overload would have been gone at some stage.
fn needed_orders(suspects: [Suspect], stages: [Stage]) -> List<EntryId> {
  suspects
    .filter(((id, event)) => {
      moves_the_balance(event) and stages.any(stage => id < stage.known and stage.blames(event))
    })
    .map(((id, _)) => id)
}

// The orders that kept the towns supplied at the end. Easing off steam to match a cut doesn't
// make it one of them.
fn supplying_orders(suspects: [Suspect], end: Stage) -> List<EntryId> {
  var found = List<EntryId>(), stage = copy end
  for (id, event) in suspects {
    if event is :steam_ordered(from, to) and to < from {
      stage.grid = undone(stage.grid, event)
    } else if moves_the_balance(event) and stage.is_supplied_by(event) {
      found.push(id)
    }
  }

  found
}

// Whether that's an order that the other generators answer by giving more or less.
fn moves_the_balance(event: Event) -> Bool {
  event is :steam_ordered(_, _)
    | :went_dark(_, :cut_off | :cut_for_overload(_) | :cut_for_shortage, _)
    | :plant_started(:north_diesel | :south_diesel)
}

fn Stage.blames(self, order: Event) -> Bool {
  // Where the steam that the towns need would overload the line anyway, the rest isn't to blame.
  if order is :steam_ordered(from, to) and to > from and not @is_from_spare_steam() { return false }

  not @is_supplied_by(order) and @is_relieved_on(@without(order))
}

// Whether steam that the towns didn't need overloaded the line, be it ordered or not.
pub fn Stage.is_from_spare_steam(self) -> Bool {
  var eased = copy @grid
  eased.ease_steam(steam_minimum)
  settled_flow(eased, @line) <= @line.rating and @is_relieved_on(eased)
}

// Whether the towns would have gone short without that order, or shorter than they did.
fn Stage.is_supplied_by(self, order: Event) -> Bool {
  what_if = @without(order)

  // Steam is only ever eased as far as the towns allow.
  if order is :steam_ordered(from, to) and to > from {
    return what_if.offers[Int(Plant.steam)] is some(level) and level >= to
  }

  strain(what_if, :shortage(@line.from)) > strain(@grid, :shortage(@line.from))
}

// Whether most of the overload is gone on that grid, once the generators have answered.
fn Stage.is_relieved_on(self, what_if: Grid) -> Bool {
  flow = settled_flow(@grid, @line)
  (excess, drop) = (flow - @line.rating, flow - settled_flow(what_if, @line))
  excess > 0 and drop * 2 > excess and drop >= least_drop
}

// A town that hadn't been cut off would draw more by now, if demand has risen since.
fn Stage.without(self, order: Event) -> Grid {
  :went_dark(town, reason, _) = order else return undone(@grid, order)
  level =
    Demand.all.last_where(level => level.starts_at <= @tick) else panic("it's before midnight")
  undone(@grid, :went_dark(town, reason, town.draw(level)))
}
