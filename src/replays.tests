// Judges each cause in a story by playing the night again without it. This shares nothing with
// causes.stet, which looks only at a copy of one moment.
import random
import ./drawn { play_ticks, some_order, some_town }
import ./generators { diesel_start_ticks, relight_ticks }
import ./grid { Balance, towns_in }
import ./island { Demand, Line, Town }
import ./journal { Entry, EntryId, Event }
import ./night { Night, Order, limit_demand, refuel, set_rating }
import ./scenes { events, run_until, walked_away }
import ./storm { Storm, StormNumber, restart_speed }
import ./units { clock_text, dawn, minutes, ticks_per_minute }
import ./wording

// A failure in a night that has been played. `history` is the journal up to that failure.
data Inquiry { storm: Storm, history: List<Entry>, failure: Entry, indirect: List<EntryId> }

fn Inquiry.new(night: Night, id: EntryId) -> Inquiry {
  entries = night.journal.entries
  links = night.journal.chain(id).filter(link => link != id)
  Inquiry {
    storm: night.storm,
    history: entries[..id],
    failure: entries[id],
    indirect: links.flat_map(link => entries[link].causes),
  }
}

// A replay follows the journal, so it can leave out anything but a collapse or a steam trip, which
// come from the frequency.
fn can_leave_out(event: Event) -> Bool {
  event is not :collapsed(_, _)
    | :plant_stopped(_, :overspeed | :collapse, _)
    | :went_dark(_, :collapse, _)
    | :tree_cleared(_)
    | :tree_fell(_, false)
}

fn is_stranding(entry: Entry) -> Bool { entry.event is :went_dark(_, :stranded, _) }

fn is_cut(event: Event) -> Bool {
  event is :went_dark(_, :cut_for_overload(_) | :cut_for_shortage, _)
}

// How long before its entry an event has to be ordered. A trip comes at the start of its tick.
table lead_ticks(event: Event) -> Int {
  :plant_started(:steam) => relight_ticks
  :plant_started(_)      => diesel_start_ticks
  :line_tripped(_, _, _) => 1
  else                   => 0
}

// The order that has the same effect as that event, if it's still needed.
fn order_for(night: Night, event: Event) -> Order? {
  match event {
    _ if event.lost_line() is some(line) and night.line_state(line) is :closed => :switch_line(line)
    :line_closed(line) if night.line_state(line) is :open => :switch_line(line)
    :steam_ordered(from, to) if night.steam.offer() is not none => if to > from {
      :more_steam
    } else {
      :less_steam
    }
    :plant_started(:steam) if night.steam.state is :tripped => :more_steam
    :plant_started(plant)
      if plant is :north_diesel | :south_diesel and night.diesel(plant).state is :stopped =>
        :switch_diesel(plant)
    :plant_stopped(plant, :ordered | :no_fuel, _)
      if plant is :north_diesel | :south_diesel and night.diesel(plant).state is :running =>
        :switch_diesel(plant)
    :went_dark(town, _, _) if night.is_lit(town) => :switch_town(town)
    :reconnected(town) if not night.is_lit(town) => :switch_town(town)
    else => none
  }
}

// The storm's wind without those events, and no strikes, since the journal has them.
fn Inquiry.wind_without(self, left_out: [EntryId]) -> Storm {
  var weather = Storm { ..@storm, strikes: [] }
  for id in left_out {
    for edit speed in weather.speeds[@history[id].tick / ticks_per_minute..] {
      match @history[id].event {
        :plant_stopped(_, :gusts, _) if speed > restart_speed => speed = restart_speed
        :plant_started(:wind) => speed = 100
        else => break
      }
    }
  }

  weather
}

// A failure that comes further than this from the real one is a different failure. A slight
// overload takes over half an hour to trip a line.
const most_early = minutes(15)
const most_late = minutes(40)

// Other lines trip, and tanks run dry, only as they really did. Otherwise a second failure would
// often take the place of one that was prevented, and a true cause would seem to have done nothing.
fn Inquiry.replay(self, left_out: [EntryId]) -> Night {
  var night = Night(@wind_without(left_out)), script = List<Entry>(), highest = Demand.morning
  for id, entry in reverse @history {
    if not left_out.has(id) {
      if can_leave_out(entry.event) { script.insert(0, entry) }
    } else if entry.event is :demand_rose(from, _) {
      highest = from
    }
  }

  for line in Line.all { set_rating(edit night, line, 1_000_000) }
  while night.tick <= @failure.tick + most_late and not night.is_over() {
    if @failure.event is :line_tripped(line, _, _) and night.tick == @last_reclosed(line) {
      set_rating(edit night, line, line.rating)
    }

    for entry in script {
      if entry.tick - lead_ticks(entry.event) == night.tick
          and order_for(night, entry.event) is some(order) {
        night.obey(order) catch _ {}
      }
    }

    // A cut is judged by the trouble that there was when it was ordered.
    if is_cut(@failure.event) and night.tick == @failure.tick { break }

    refuel(edit night)
    night.advance()
    limit_demand(edit night, highest)
  }

  night
}

fn Inquiry.last_reclosed(self, line: Line) -> Int {
  @history.last_where(entry => entry.event == :line_closed(line))?.tick else 0
}

// `severity` is a line's flow, or the thousandths of a piece's demand that went unmet.
data Outcome { tick: Int, severity: Int }

// None unless `event` is the same failure again.
fn severity(failure: Event, event: Event) -> Int? {
  match (failure, event) {
    (:line_tripped(line, _, _), :line_tripped(again, flow, _)) if again == line => flow
    (:plant_stopped(_, :overspeed, _), :plant_stopped(_, :overspeed, _)) => 0
    (:went_dark(town, :stranded, _), :went_dark(again, :stranded, _)) if again == town => 0
    (:went_dark(town, :collapse, _), :went_dark(again, :collapse, _)) if again == town => 0
    (:collapsed(piece, _), :collapsed(again, balance))
      if towns_in(piece).any(town => again.has(town.site)) => unmet(balance)
    else => none
  }
}

// How bad the trouble behind that cut is now, or none if there's none.
fn trouble_behind(cut: Event, night: Night) -> Int? {
  match cut {
    :went_dark(_, :cut_for_overload(line), _) if night.grid.flow(line).abs() > line.rating =>
      night.grid.flow(line).abs()
    :went_dark(town, :cut_for_shortage, _) => {
      balance = night.grid.balance(night.grid.piece_at(town.site))
      if balance.demand > balance.supply { unmet(balance) } else { none }
    }
    else => none
  }
}

fn unmet(balance: Balance) -> Int { (balance.demand - balance.supply) * 1000 / balance.demand }

fn Inquiry.outcome(self, left_out: [EntryId]) -> Outcome? {
  night = @replay(left_out)
  if is_cut(@failure.event) {
    return Outcome { tick: night.tick, severity: try trouble_behind(@failure.event, night) }
  }

  night.journal.entries
    .filter(entry => entry.tick >= @failure.tick - most_early)
    .filter_map(entry => Outcome {
      tick: entry.tick,
      severity: try severity(@failure.event, entry.event),
    })
    .min_by(outcome => (outcome.tick - @failure.tick).abs())
}

// Whether the failure still comes without the events in `others`, but is put off, eased or
// prevented if `cause` is left out as well.
fn Inquiry.matters_without(self, cause: EntryId, others: [EntryId]) -> Bool {
  before = @outcome(others) else return false
  effects = @ids().filter(id => @history[id].causes.has(cause))

  // Whatever it cut away may have stayed lit, or may have gone dark all the same.
  [effects, []].any(spared => {
    after = @outcome(others + [cause] + spared) else return true
    after.tick > before.tick or after.severity < before.severity
  })
}

fn Inquiry.ids(self) -> List<EntryId> { List.filled_by(@history.size, id => EntryId(id)) }

// The first of two events that would each have been enough matters only without the second. So this
// also leaves out any one or two other events, but none that led to an earlier link, since that
// would be a different story.
fn Inquiry.matters(self, cause: EntryId) -> Bool {
  others = @ids()
    .reversed()
    .filter(id => id != cause and not @indirect.has(id) and can_leave_out(@history[id].event))
  @matters_without(cause, [])
    or others.any(id => @matters_without(cause, [id]))
    or others.any(
      first => others.any(second => first < second and @matters_without(cause, [first, second]))
    )
}

// The events that a story names, though no replay shows that they had anything to do with it. An
// event that's named for an earlier link is judged there, and so are the causes of a stranding.
fn idle_causes(night: Night) -> List<Text> {
  var idle = List<Text>()
  entries = night.journal.entries
  for id, entry in entries {
    if severity(entry.event, entry.event) is none and not is_cut(entry.event) { continue }

    // Towns that are stranded together have the same causes.
    if is_stranding(entries[id - 1]) and entries[id - 1].causes == entry.causes { continue }

    inquiry = Inquiry(night, id)
    for cause in entry.causes {
      event = entries[cause].event
      if not can_leave_out(event) or is_stranding(entries[cause]) { continue }
      if not inquiry.indirect.has(cause) and not inquiry.matters(cause) {
        idle.push("{wording.event_text(event)}, for the failure at {clock_text(entry.tick)}")
      }
    }
  }

  idle
}

// Any storm, at midnight, after a few orders.
fn drawn_midnight(edit rng: random.Rng) -> Night {
  var night = Night(Storm(1 + rng.below(storm.max_number)))
  for _ in 0..rng.between(1, 4) {
    night.obey(some_order(edit rng)) catch _ {}
  }

  night
}

// The dispatcher gives a few more orders in the night.
fn drawn_night(seed: Int) -> Night {
  var rng = random.new(seed)
  var night = drawn_midnight(edit rng)
  for _ in 0..rng.below(3) {
    run_until(edit night, night.tick / ticks_per_minute + rng.below(120))
    night.obey(some_order(edit rng)) catch _ {}
  }

  run_until(edit night, dawn / ticks_per_minute)
  night
}

test "each event that a story names mattered, in a replay of the night" {
  expect idle_causes(drawn_night(each(1..=200))) == []
}

// In these storms, a line is close to its rating in the first squall, and then a branch overloads
// it.
test "each named event mattered, however deep a shortage there was before the overload" {
  steam = List.filled(each(0..=3), Order.more_steam)
  (number, orders) = (each(746, 9348), steam + [:switch_town(each(Town.all))])
  var idle = idle_causes(walked_away(number, orders))

  // Gusts that do overload it count as enough, even if that wouldn't have lasted until a trip.
  // That's one of the limits in README.md.
  if first_squall_overloads(number, orders) { idle.retain(cause => not cause.starts_with("Gusts")) }
  expect idle == []
}

// Whether that squall would overload a line if no branch flew.
fn first_squall_overloads(number: StormNumber, orders: [Order]) -> Bool {
  var weather = Storm(number)
  weather.strikes.retain(strike => strike.debris is not :branch)
  var night = Night(weather)
  for order in orders { night.obey(order) }
  run_until(edit night, weather.squalls[0].start / ticks_per_minute)
  while night.tick < weather.squalls[0].end {
    if Line.all.any(line => night.warning(line) is not none) { return true }
    night.advance()
  }

  false
}

// Any storm, for a dispatcher who answers each alarm by cutting off towns at random.
fn night_of_cuts(seed: Int) -> Night {
  var rng = random.new(seed)
  midnight = drawn_midnight(edit rng)
  play_ticks(midnight, night => {
    town = some_town(edit rng)
    is_cutting = rng.below(20) == 0 and night.is_lit(town) and has_alarm(night)
    if is_cutting { :switch_town(town) } else { none }
  })
}

fn has_alarm(night: Night) -> Bool {
  Line.all.any(line => night.warning(line) is not none) or not night.grid.runaways().is_empty()
}

test "each event that's named behind a cut had made the trouble worse, in a replay" {
  expect idle_causes(night_of_cuts(each(1..=40))) == []
}

test "those nights have cuts of both kinds" {
  cuts = List.filled_by(10, at => night_of_cuts(at + 1)).flat_map(events)
  expect cuts.any(event => event is :went_dark(_, :cut_for_overload(_), _))
  expect cuts.any(event => event is :went_dark(_, :cut_for_shortage, _))
}

test "the replays would catch an event that had nothing to do with it" {
  night = walked_away(3878, [:switch_town(:highfield), :more_steam, :more_steam])
  expect idle_causes(night) == []

  // Harbor was left alone with the steam plant, which would have raced whatever the wind did.
  entries = night.journal.entries
  harbor = entries.find_where(entry => entry.event is :went_dark(:harbor, _, _))
    else panic("Harbor stayed lit")
  gusts = entries[..harbor].find_last_where(entry => entry.event is :plant_stopped(_, :gusts, _))
    else panic("there were no gusts")
  expect not Inquiry(night, harbor).matters(gusts)
}
