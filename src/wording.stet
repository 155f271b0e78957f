// Events, refusals and remedies, in the player's words.
import ./island { Line, Plant, Town, site_count }
import ./grid { towns_in }
import ./journal { DarkReason, Event, Remedy, StopReason }
import ./network { Piece }
import ./night { Refusal }
import ./report { Blackout }
import ./units { clock_text, megawatts, span_text, whole_minutes }

pub fn event_text(event: Event) -> Text {
  match event {
    :tree_fell(line, _) => "A tree fell across {line_text(line)}"
    :branch_hit(line) => "A flying branch knocked out {line_text(line)}"
    :tree_cleared(line) => "The crew cleared line {line.letter()}, and it can be reclosed"
    :line_opened(line) => "You opened {line_text(line)}"
    :line_closed(line) => "You reclosed {line_text(line)}"
    :line_tripped(line, flow, warned_ticks) => {
      load = "carrying {megawatts(flow)} MW, rated {megawatts(line.rating)}"
      "Line {line.letter()} tripped after {span_text(warned_ticks)} overloaded, {load}"
    }
    :plant_started(plant) => "{plant.title} came on line"
    :plant_stopped(plant, reason, _) => stop_text(plant, reason)
    :steam_ordered(from, to) => {
      direction = if to > from { "up" } else { "down" }
      "You ordered steam {direction} from {from / 1000} to {to / 1000} MW"
    }
    :demand_rose(from, to) =>
      "{to.reason}, and demand rose {to.percent * 100 / from.percent - 100}%"
    :collapsed(piece, balance) => {
      gap = "{megawatts(balance.demand)} MW wanted, {megawatts(balance.supply)} made"
      "{piece_name(piece).full} collapsed with {gap}"
    }
    :went_dark(town, reason, _) => darkening_text([town], reason)
    :reconnected(town) => "You reconnected {town.title}"
  }
}

pub fn town_names(towns: [Town]) -> Text { towns.map(town => town.title).join(", ") }

pub fn darkening_text(towns: [Town], reason: DarkReason) -> Text {
  names = town_names(towns)
  match reason {
    :cut_off => "You cut off {names}"
    :cut_for_overload(line) => "You cut off {names}, easing the overload on line {line.letter()}"
    :cut_for_shortage => "You cut off {names}, easing the shortage"
    :stranded => "No running generator could reach {names}"
    :collapse => "{names} went dark"
  }
}

fn stop_text(plant: Plant, reason: StopReason) -> Text {
  match reason {
    :ordered => "You stopped the {plant.title.lower_ascii()}"
    :gusts => "Gusts shut down the {plant.title.lower_ascii()}"
    :no_fuel => "{plant.title} ran out of fuel"
    :overspeed => "{plant.title} had too little load, raced and tripped"
    :collapse => "{plant.title} tripped in the collapse"
  }
}

fn line_text(line: Line) -> Text {
  "line {line.letter()} ({line.from.title()} to {line.to.title()})"
}

// `plain` is without the word "grid", and `on_map` is as short as the map has it.
pub data PieceName { full: Text, plain: Text, on_map: Text }

// A piece is named for its largest town, or else for its first generator.
pub fn piece_name(piece: Piece) -> PieceName {
  if piece.sites.size == site_count { return grid_name("Island") }
  if towns_in(piece).max_by(town => town.people) is some(largest) {
    return grid_name(largest.title)
  }

  plant = Plant.all.first_where(plant => piece.has(plant.site)) else panic("a piece is empty")
  PieceName { full: plant.title, plain: plant.title, on_map: plant.short_title }
}

fn grid_name(place: Str) -> PieceName {
  PieceName { full: "{place} grid", plain: place, on_map: place }
}

pub fn refusal_text(refusal: Refusal) -> Text {
  match refusal {
    :steam_at_limit => "The steam plant can't be ordered any further."
    :steam_is_down => "The steam plant takes no orders until it's relit."
    :no_fuel(plant) => "{plant.title} has no fuel left."
    :no_supply(town) => "No power reaches {town.title}. Reclose a line or start a diesel first."
    :still_hot(line, left) =>
      "Line {line.letter()} is too hot to reclose for another {countdown(left)}."
    :under_tree(line, left) => "Line {line.letter()} is under a tree for another {countdown(left)}."
  }
}

pub fn remedy_text(remedy: Remedy) -> Text {
  match remedy {
    :reclose(line) => "reclosing line {line.letter()}"
    :start(:steam) => "relighting the steam plant sooner"
    :start(plant) => "running the {plant.title.lower_ascii()}"
    :more_steam => "more steam sooner"
    :less_steam => "less steam sooner"
    :cut_off(town) => "cutting off {town.title}"
  }
}

// Who goes dark, and when. Towns that do so in the same minutes are named together.
pub fn lead_up_text(coming: [Blackout]) -> Text {
  var towns_by_times = Map<Text, List<Town>>()
  for town, blackouts in coming.group_by(blackout => blackout.town) {
    towns_by_times.get_or_insert(start_times(blackouts), []).push(town)
  }

  var clauses = List<Text>()
  for times, towns in towns_by_times {
    verb = if not clauses.is_empty() {
      ""
    } else if towns.size == 1 {
      " goes dark"
    } else {
      " go dark"
    }

    clauses.push("{town_names(towns.sorted_by(town => town.key))}{verb} {times}")
  }

  clauses.join("; ")
}

// Midnight is the lead-up to 21 minutes, and there's no room to list them all for every town.
fn start_times(blackouts: [Blackout]) -> Text {
  var times = blackouts.map(blackout => clock_text(blackout.start))
  times.dedup()
  if times.size <= 3 { return "at {times.join(" and ")}" }
  "repeatedly from {times[0]} to {times[times.size - 1]}"
}

// A wait, in the island's minutes. They're written as seconds, which is what they take at normal
// speed. At double speed the number is the same, and runs down sooner.
pub fn countdown(ticks: Int) -> Text { "{whole_minutes(ticks)}s" }

expect event_text(:tree_fell(:e, true)) == "A tree fell across line E (Steam plant to Old Town)"

expect event_text(:line_tripped(:h, 20_000, 97))
  == "Line H tripped after 25 min overloaded, carrying 20.0 MW, rated 18.0"

expect piece_name(Piece { sites: [:south_diesel, :sandend, :hospital] })
  == PieceName { full: "Sandend grid", plain: "Sandend", on_map: "Sandend" }

expect piece_name(Piece { sites: [:wind] }).full == "Wind farm"
