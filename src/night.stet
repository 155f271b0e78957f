// One night on the island, a tick at a time. Nothing here knows about the screen. The `note` and
// `explain` calls only serve the report, and are in evidence.stet.
part evidence, orders, remedies

import ./causes
import ./frequency
import ./generators { Diesel, Steam, WindFarm, relight_ticks, steam_minimum, steam_step }
import ./grid { Grid, Trend, towns_in }
import ./island { Demand, DieselPlant, Line, Plant, Site, Town, line_count, site_count, town_count }
import ./journal { DarkReason, Entry, EntryId, Event, Journal, Remedy, StopReason, darkens }
import ./network { Piece }
import ./overloads { Overload, Stage }
import ./relay { Relay }
import ./storm { Storm, cut_out_speed }
import ./troubles { Trouble, is_felt, strain }
import ./units { Kilowatts, dawn, minutes }

const steam_at_midnight = 20_000
const cooling_ticks = minutes(8)

// Only a line that's `open` can be reclosed.
pub type LineState = closed | open | cooling(until: Int) | under_tree(until: Int)

pub data Circuit { state: LineState, relay: Relay }

pub type Night {
  pub readonly storm: Storm,
  pub readonly tick: Int = 0,
  pub readonly circuits: List<Circuit>,
  pub readonly steam: Steam,
  pub readonly wind: WindFarm,
  pub readonly diesels: Map<DieselPlant, Diesel>,
  pub readonly demand: Demand = :midnight,
  lit: [Bool; town_count] = [true; town_count],
  // `settle` keeps this in step with the equipment above.
  pub readonly grid: Grid = Grid {},
  pub readonly journal: Journal,
  evidence: Evidence = Evidence {},
}
  // Each line has a relay with its own rating, and nothing else trips it.
  claim @circuits.size == line_count
  claim every at, circuit in @circuits { circuit.relay.rating == Line.all[at].rating }
  claim every method except [diesel, advance, protect_lines, set_line] {
    trips_nothing(old @circuits, @circuits)
  }

  // Nothing that happens in the night changes the storm.
  claim every method except [diesel] { identical(@storm, old @storm) }

  // No town goes dark without the journal saying so, and the journal forgets nothing.
  claim every method except [diesel] { continues(@journal.entries, old @journal.entries) }
  claim every town: Town {
    @lit[Int(town)] or @journal.entries.any(entry => darkens(entry, town))
  }

spec fn trips_nothing(before: [Circuit], after: [Circuit]) -> Bool {
  after.size == before.size and every at, now in after {
    identical(now.relay, before[at].relay)
      and (now.state is not :cooling(_) or now.state == before[at].state)
  }
}

spec fn continues(entries: [Entry], earlier: [Entry]) -> Bool {
  earlier.size <= entries.size and every id, entry in earlier { entries[id] == entry }
}

// Whether nothing has changed since `before`, except that some towns have gone dark.
spec fn Night.only_darkened(self, before: Night) -> Bool {
  identical(self, Night { ..before, lit: @lit, grid: @grid, journal: @journal })
    and identical(@grid, Grid { ..before.grid, demands: @grid.demands })
    and every town: Town {
      (is_lit, draw) = (@is_lit(town), @grid.demands[Int(town)])
      (is_lit == before.is_lit(town) and draw == before.grid.demands[Int(town)])
        or (not is_lit and draw == 0)
    }
}

// The grid is as the equipment has it.
spec fn Night.is_in_step(self) -> Bool {
  every line: Line { @grid.closed[Int(line)] == (@line_state(line) is :closed) }
    and every plant: Plant { @grid.offers[Int(plant)] == @offer(plant) }
    and every town: Town {
      @grid.demands[Int(town)] == if @is_lit(town) { town.draw(@demand) } else { 0 }
    }
}

// And no town is lit without a generator in its piece.
spec fn Night.is_settled(self) -> Bool {
  @is_in_step() and every town: Town { not @is_lit(town) or @grid.is_live(town.site) }
}

pub fn Night.new(take weather: Storm) -> Night {
  claim result.is_settled()

  diesel_plants: List<DieselPlant> = [:north_diesel, :south_diesel]
  var night = Night {
    circuits: Line.all.map(line => Circuit { state: :closed, relay: Relay(line.rating) }),
    steam: Steam(steam_at_midnight),
    wind: WindFarm(weather.speed_at(0)),
    diesels: Map.of(diesel_plants, plant => (plant, Diesel(plant.capacity))),
    journal: Journal(),
    storm: weather,
  }

  night.settle()
  night
}

pub fn Night.is_over(self) -> Bool { @tick >= dawn }
pub fn Night.is_lit(self, town: Town) -> Bool { @lit[Int(town)] }
pub fn Night.line_state(self, line: Line) -> LineState { @circuits[Int(line)].state }

// How long that line's warning has been on, without a break.
pub fn Night.overloaded_ticks(self, line: Line) -> Int {
  @circuits[Int(line)].relay.overloaded_ticks
}

// The ticks until that line trips, or none if it isn't overloaded.
pub fn Night.warning(self, line: Line) -> Int? {
  claim (result is not none) == (@grid.flow(line).abs() > line.rating)

  @circuits[Int(line)].relay.ticks_left(@grid.flow(line))
}

pub fn Night.advance(edit self) {
  require not @is_over()

  claim @is_settled()

  // Each relay is shown the flow that its own line carried, and no line trips without its warning.
  claim every line: Line { is_protected(old self, self, line) }

  @tick += 1
  @note_overloads()

  // The relays go first, so that they act on just the flows that the player was shown.
  @protect_lines()
  @note_drifts()
  @grid.swing()
  @protect_generators()
  @run_weather()
  @run_demand()
  @run_generators()
  @note_end_of_tick()
}

spec fn is_protected(before: Night, after: Night, line: Line) -> Bool {
  (was, now) = (before.circuits[Int(line)], after.circuits[Int(line)])
  now.relay.was_shown(was.relay, before.grid.flow(line))
    and (now.state is not :cooling(_) or now.state == was.state or now.relay.has_warned())
}

// Only the worst line trips in a tick, since losing it changes what the others carry.
fn Night.protect_lines(edit self) {
  claim every line: Line { is_protected(old self, self, line) }

  flows = @grid.flows()
  var due = List<Line>()
  for at, line in Line.all {
    invariant every other: Line {
      (was, now) = ((old @circuits)[Int(other)], @circuits[Int(other)])
      now.state == was.state
        and if Int(other) < at {
          now.relay.was_shown(was.relay, flows[Int(other)])
        } else {
          identical(now.relay, was.relay)
        }
    }

    invariant every other in due { Int(other) < at and @circuits[Int(other)].relay.has_warned() }

    if @circuits[Int(line)].relay.observe(flows[Int(line)]) { due.push(line) }
  }

  worst = due.max_by(line => flows[Int(line)].abs() * 1000 / line.rating) else return
  why = @explain(:overload(worst))
  _ = @record(:line_tripped(worst, flows[Int(worst)].abs(), @overloaded_ticks(worst)), why)
  @set_line(worst, :cooling(@tick + cooling_ticks))
}

fn Night.protect_generators(edit self) {
  for piece in @grid.pieces() {
    now = @grid.frequency(piece) else continue
    if now <= frequency.too_low {
      @collapse(piece)
    } else if now >= frequency.too_high and @grid.running_in(piece).has(:steam) {
      // A piece with no load can't slow down, so this waits until it's being driven faster.
      if @grid.balance(piece).trend() is not :rising { continue }
      @stop(:steam, :overspeed, @explain(:surplus(:steam)))
    }
  }
}

fn Night.collapse(edit self, piece: Piece) {
  towns = towns_in(piece).filter(town => @is_lit(town))
  why = @explain_collapse(piece, towns)
  collapse = @record(:collapsed(piece, @grid.balance(piece)), why.whole)
  for town in towns { @darken(town, :collapse, why.for_town(town, collapse)) }
  for plant in @grid.running_in(piece) {
    @stop(plant, :collapse, Explanation { causes: [collapse] })
  }
}

fn Night.run_weather(edit self) {
  for line in Line.all {
    if @line_state(line) == :under_tree(@tick) { _ = @record(:tree_cleared(line)) }
    if @line_state(line) is :cooling(until) | :under_tree(until) and until == @tick {
      @set_line(line, :open)
    }
  }

  for strike in @storm.strikes.filter(planned => planned.tick == @tick) {
    match strike.debris {
      :tree(cleared_at) => {
        _ = @record(:tree_fell(strike.line, @line_state(strike.line) is :closed))
        @set_line(strike.line, :under_tree(cleared_at))
      }
      :branch => if @line_state(strike.line) is :closed {
        _ = @record(:branch_hit(strike.line))
        @set_line(strike.line, :open)
      }
    }
  }
}

fn Night.run_demand(edit self) {
  next = Demand.all.first_where(level => level.starts_at == @tick) else return
  _ = @record(:demand_rose(@demand, next))
  @demand = next
  @settle()
}

fn Night.run_generators(edit self) {
  claim @is_settled()

  speed = @storm.speed_at(@tick)
  if @wind.offer is not none and speed >= cut_out_speed { @stop(:wind, :gusts) }

  idle = Plant.all.filter(plant => @offer(plant) is none)
  @steam.advance()
  @wind.advance(speed)
  for plant, edit diesel in @diesels { diesel.advance(@grid.output(plant)) }
  for plant in idle {
    if @offer(plant) is not none { _ = @record(:plant_started(plant)) }
  }

  @settle()
  for plant in @diesels.keys() {
    if @offer(plant) is not none and not @diesel(plant).has_fuel() { @stop(plant, :no_fuel) }
  }
}

pub fn Night.diesel(self, plant: DieselPlant) -> edit Diesel {
  @diesels.get(plant) else panic("that plant isn't a diesel")
}

fn Night.offer(self, plant: Plant) -> Kilowatts? {
  match plant {
    :steam => @steam.offer()
    :wind => @wind.offer
    :north_diesel | :south_diesel => @diesel(plant).offer()
  }
}

fn Night.stop(edit self, plant: Plant, reason: StopReason, take why: Explanation = Explanation {}) {
  claim @is_settled()

  offer = @offer(plant) else panic("only a running generator can stop")
  _ = @record(:plant_stopped(plant, reason, offer), why)
  match plant {
    :steam => @steam.trip()
    :wind => @wind.stop()
    :north_diesel | :south_diesel => @diesel(plant).stop()
  }

  @settle()
}

fn Night.set_line(edit self, line: Line, state: LineState) {
  claim every at, circuit in @circuits {
    identical(circuit.relay, (old @circuits)[at].relay)
      and circuit.state == if at == Int(line) { state } else { (old @circuits)[at].state }
  }

  @circuits[Int(line)].state = state
  @settle()
}

fn Night.darken(edit self, town: Town, reason: DarkReason, take why: Explanation = Explanation {}) {
  claim @only_darkened(old self) and not @is_lit(town)

  _ = @record(:went_dark(town, reason, town.draw(@demand)), why)
  @lit[Int(town)] = false
  @grid.demands[Int(town)] = 0
}

// Brings the grid up to date after any change, and darkens the towns that are left with no
// generator.
fn Night.settle(edit self) {
  claim @is_settled()

  for at, line in Line.all {
    invariant every done: Line {
      Int(done) >= at or @grid.closed[Int(done)] == (@line_state(done) is :closed)
    }

    @grid.closed[Int(line)] = @line_state(line) is :closed
  }

  for at, plant in Plant.all {
    invariant every done: Plant { Int(done) >= at or @grid.offers[Int(done)] == @offer(done) }

    @grid.offers[Int(plant)] = @offer(plant)
  }

  for at, town in Town.all {
    invariant every done: Town {
      Int(done) >= at
        or @grid.demands[Int(done)] == if @is_lit(done) { done.draw(@demand) } else { 0 }
    }

    @grid.demands[Int(town)] = if @is_lit(town) { town.draw(@demand) } else { 0 }
  }

  @grid.synchronize()
  spec synchronized = self
  prove every town: Town {
    @grid.frequencies[Int(town.site)] is none or @grid.is_live(town.site)
  }

  for at, town in Town.all {
    // Stranding a town only darkens towns, so the grid stays in step.
    invariant @only_darkened(synchronized) and @is_in_step()
    invariant every done: Town {
      Int(done) >= at or not @is_lit(done) or @grid.frequencies[Int(done.site)] is not none
    }

    if @is_lit(town) and @grid.frequencies[Int(town.site)] is none { @strand(town.site) }
  }

  prove every town: Town { not @is_lit(town) or synchronized.grid.is_live(town.site) }
}

// The towns of a piece lose its last generator together, so they share one explanation.
fn Night.strand(edit self, site: Site) {
  claim @only_darkened(old self)
  claim every town: Town { town.site != site or not @is_lit(town) }

  why = @explain(:no_generator(site))
  towns = towns_in(@grid.piece_at(site))
  for at, town in towns {
    invariant @only_darkened(old self) and every done in towns[..at] { not @is_lit(done) }

    if @is_lit(town) { @darken(town, :stranded, why) }
  }
}

fn Night.record(edit self, take event: Event, take why: Explanation = Explanation {}) -> EntryId {
  // allow(slow-guard): an entry has only a few causes.
  @journal.record(Entry { tick: @tick, event, causes: why.causes, remedies: why.remedies })
}
