// When an event is blamed for an overload. Spare steam or a cut often does its harm through the
// other generators, which back off and leave a line to carry more. That doesn't show on a copy of
// the grid until they've answered, so such orders are also judged by the flow that it settles at.
import ./generators { steam_minimum }
import ./grid { Grid }
import ./island { Demand, Line, Plant, Town }
import ./journal { EntryId, Event }
import ./suspects { Suspect, undone }
import ./troubles { least_drop, settled_flow, strain }

// How things stood at one moment of an overload, when the journal had `known` entries.
pub data Stage { grid: Grid, demand: Demand, known: Size }

// An overload is judged as it is at its end, and as it was early on, if it has lasted that long.
// Gusts may since have stopped the wind farm, and made the towns need an order that had already
// done its harm.
pub data Overload { line: Line, early: Stage?, end: Stage }

// A suspect is blamed if it's an order that made most of the overload at either stage. Otherwise it
// has to be among those that are `confirmed`, as for any trouble, and it mustn't be an order that
// kept the towns supplied at the end.
pub fn Overload.blamed(self, suspects: [Suspect], confirmed: [EntryId]) -> List<EntryId> {
  var found = List<EntryId>(), end = copy @end
  for (id, event) in suspects {
    if @at_either_stage(stage => id < stage.known and @effect(event, stage) is :made_most_of_it)
        or (confirmed.has(id) and @effect(event, end) is not :kept_towns_supplied) {
      found.push(id)
    }

    // The towns didn't need an earlier cut just because steam was then eased off to match it.
    if event is :steam_ordered(from, to) and to < from { end.grid = undone(end.grid, event) }
  }

  found
}

// Whether steam that the towns didn't need overloaded the line, be it ordered or not.
pub fn Overload.is_from_spare_steam(self) -> Bool {
  @at_either_stage(stage => @is_ended_by_less_steam(stage.grid))
}

fn Overload.at_either_stage(self, holds: fn(Stage) -> Bool) -> Bool {
  (@early is some(early) and holds(early)) or holds(@end)
}

// What an order did at one stage. One that kept the towns supplied isn't said to have made the
// overload, however much it added to the flow.
type Effect = kept_towns_supplied | made_most_of_it | neither

// Only the orders that the other generators answer, by giving more or less, have an effect.
fn Overload.effect(self, event: Event, stage: Stage) -> Effect {
  match event {
    :steam_ordered(from, to) if to > from =>
      @effect_of_more_steam(stage.grid, undone(stage.grid, event), to)
    :steam_ordered(_, _) | :plant_started(:north_diesel | :south_diesel) =>
      @effect_of_order(stage.grid, undone(stage.grid, event))
    :went_dark(town, :cut_off | :cut_for_overload(_) | :cut_for_shortage, _) =>
      @effect_of_order(stage.grid, stage.with_town_lit(town))
    else => :neither
  }
}

fn Overload.effect_of_order(self, grid: Grid, without: Grid) -> Effect {
  if strain(without, :shortage(@line.from)) > strain(grid, :shortage(@line.from)) {
    return :kept_towns_supplied
  }

  if @is_relieved(grid, without) { :made_most_of_it } else { :neither }
}

// Undoing more steam takes away only what's spare, so it never leaves the towns short. They needed
// the order if the boiler stays at the level that it `reached`.
fn Overload.effect_of_more_steam(self, grid: Grid, without: Grid, reached: Int) -> Effect {
  if without.offers[Int(Plant.steam)] is some(level) and level >= reached {
    return :kept_towns_supplied
  }

  // Where the steam that the towns need would overload the line anyway, the rest isn't to blame.
  if @is_ended_by_less_steam(grid) and @is_relieved(grid, without) {
    :made_most_of_it
  } else {
    :neither
  }
}

fn Overload.is_ended_by_less_steam(self, grid: Grid) -> Bool {
  var eased = copy grid
  eased.ease_steam(steam_minimum)
  settled_flow(eased, @line) <= @line.rating and @is_relieved(grid, eased)
}

// Whether most of the overload is gone in `what_if`, once the generators have answered.
fn Overload.is_relieved(self, grid: Grid, what_if: Grid) -> Bool {
  flow = settled_flow(grid, @line)
  (excess, drop) = (flow - @line.rating, flow - settled_flow(what_if, @line))
  excess > 0 and drop * 2 > excess and drop >= least_drop
}

// The town draws what it would by now, which is more than it lost if demand has risen since.
fn Stage.with_town_lit(self, town: Town) -> Grid {
  var grid = copy @grid
  grid.demands[Int(town)] = town.draw(@demand)
  grid
}
