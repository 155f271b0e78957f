// The electrical state of the island at one moment. It's a plain value, so a changed copy can
// answer "what if".
import ./frequency { Millihertz }
import ./island { Line, Plant, Site, Town, line_count, plant_count, site_count, town_count }
import ./network { Closed, Flows, Piece }
import ./units { Kilowatts }

pub data Grid {
  closed: Closed = [true; line_count],
  // What each generator has to give, or none if it isn't running.
  offers: [Kilowatts?; plant_count] = [none; plant_count],
  // What each town draws, which is 0 while it's dark.
  demands: [Kilowatts; town_count] = [0; town_count],
  // The frequency at each site, or none if its piece has no generator running.
  frequencies: [Millihertz?; site_count] = [none; site_count],
}

pub data Balance { supply: Int, demand: Int }

pub type Trend = sinking | steady | rising

// A generator's governor hunts by a few kilowatts, which isn't a trend.
const steady_gap = 50

pub fn Balance.trend(self) -> Trend {
  gap = @supply - @demand
  if gap < -steady_gap { :sinking } else if gap > steady_gap { :rising } else { :steady }
}

// The towns' motors add one unit of inertia for this many kilowatts of demand.
const demand_per_inertia = 200

pub fn Grid.pieces(self) -> List<Piece> { network.pieces(@closed) }
pub fn Grid.piece_at(self, site: Site) -> Piece { network.piece_at(@closed, site) }

pub fn Grid.running_in(self, piece: Piece) -> List<Plant> {
  Plant.all.filter(plant => piece.has(plant.site) and @offers[Int(plant)] is not none)
}

pub fn Grid.is_live(self, site: Site) -> Bool {
  claim never panics
  claim terminates
  claim result == any plant: Plant {
    @piece_at(site).has(plant.site) and @offers[Int(plant)] is not none
  }

  not @running_in(@piece_at(site)).is_empty()
}

pub fn towns_in(piece: Piece) -> List<Town> { Town.all.filter(town => piece.has(town.site)) }

// Pieces that have just been joined meet at the average of their sites, and one that has just come
// to life starts at the nominal frequency.
pub fn Grid.frequency(self, piece: Piece) -> Millihertz? {
  if @running_in(piece).is_empty() { return none }
  known = piece.sites.filter_map(site => @frequencies[Int(site)])
  if known.is_empty() { frequency.nominal } else { known.sum() / known.size }
}

pub fn Grid.output(self, plant: Plant) -> Kilowatts {
  offer = @offers[Int(plant)] else return 0
  frequency.governed_output(plant, offer, @frequencies[Int(plant.site)] else frequency.nominal)
}

pub fn Grid.balance(self, piece: Piece) -> Balance {
  // It has all of that piece's generators and towns, and no others.
  claim result.supply
    == Plant.all.sum(plant => if piece.has(plant.site) { Int(@output(plant)) } else { 0 })
  claim result.demand
    == Town.all.sum(town => if piece.has(town.site) { Int(@demands[Int(town)]) } else { 0 })

  Balance {
    supply: @running_in(piece).sum(plant => Int(@output(plant))),
    demand: towns_in(piece).sum(town => Int(@demands[Int(town)])),
  }
}

// The pieces whose frequency has left the normal band and is still moving away from it.
pub fn Grid.runaways(self) -> List<(Piece, Millihertz)> {
  @pieces().filter_map(piece => {
    now = try @frequency(piece)
    away: Trend = if now < frequency.nominal { :sinking } else { :rising }
    if frequency.is_normal(now) or @balance(piece).trend() != away { return none }
    (piece, now)
  })
}

// Lowers the steam plant toward `level`, but only as far as the other generators in its piece can
// make up for it.
pub fn Grid.ease_steam(edit self, level: Kilowatts) {
  offer = @offers[Int(Plant.steam)] else return
  piece = @piece_at(:steam)
  offered =
    Plant.all.filter(plant => piece.has(plant.site)).filter_map(plant => @offers[Int(plant)]).sum()
  spare = max(offered - @balance(piece).demand, 0)
  @offers[Int(Plant.steam)] = min(offer, max(level, offer - spare))
}

// The lines of a piece carry the smaller of its supply and its demand. In a shortage every town
// gets the same fraction of what it wants, and a surplus stays in the generators, speeding them up.
pub fn Grid.flows(self) -> Flows {
  var injections = [0; site_count]
  for piece in @pieces() {
    (balance, plants, towns) = (@balance(piece), @running_in(piece), towns_in(piece))
    delivered = min(balance.supply, balance.demand)
    given = share_out(delivered, plants.map(plant => @output(plant)))
    taken = share_out(delivered, towns.map(town => @demands[Int(town)]))
    for at, plant in plants { injections[Int(plant.site)] += given[at] }
    for at, town in towns { injections[Int(town.site)] -= taken[at] }
  }

  network.flows(@closed, injections)
}

pub fn Grid.flow(self, line: Line) -> Int { @flows()[Int(line)] }

// Divides `total` in proportion to the weights.
fn share_out(total: Int, weights: [Kilowatts]) -> List<Int> {
  require 0 <= total <= weights.sum()

  // No power is lost to rounding.
  claim result.size == weights.size and result.sum() == total

  // Nobody gives more than it has, or gets more than it wants.
  claim every at, share in result { 0 <= share <= weights[at] }

  whole = weights.sum()
  var shares = List<Int>(), weighed = 0, shared_out = 0
  for at, weight in weights {
    invariant shares.size == at and shares.sum() == shared_out and weighed == weights[..at].sum()
    invariant if weighed == whole { shared_out == total }
    invariant shared_out * whole <= total * weighed
    invariant whole == 0 or total * weighed < (shared_out + 1) * whole
    invariant every done, share in shares { 0 <= share <= weights[done] }

    weighed += weight
    due = if weighed == whole { total } else { total * weighed / whole }
    shares.push(due - shared_out)
    shared_out = due
  }

  shares
}

// Gives each piece one frequency. Call it when lines or generators have been switched.
pub fn Grid.synchronize(edit self) {
  claim identical(self, Grid { ..old self, frequencies: @frequencies })

  // A site has a frequency just if its piece has a generator.
  claim every site: Site { (@frequencies[Int(site)] is not none) == @is_live(site) }

  for at, piece in @pieces() {
    invariant every done in (old self).pieces()[..at] {
      every site in done.sites {
        (@frequencies[Int(site)] is none) == (old self).running_in(done).is_empty()
      }
    }

    @set_frequency(piece, @frequency(piece))
  }
}

// Moves each live piece's frequency on by a tick, by that piece's own balance.
pub fn Grid.swing(edit self) {
  claim identical(self, Grid { ..old self, frequencies: @frequencies })

  // All through a piece, it sinks just when that piece's demand is above that piece's supply, and
  // rises just when it's below.
  claim every piece in (old self).pieces() { has_swung(old self, self, piece) }

  before = copy self
  for piece in before.pieces() {
    now = before.frequency(piece) else continue
    balance = before.balance(piece)
    inertia = @running_in(piece).sum(plant => plant.inertia) + balance.demand / demand_per_inertia
    @set_frequency(piece, frequency.next(now, balance.supply, balance.demand, inertia))
  }
}

spec fn has_swung(before: Grid, after: Grid, piece: Piece) -> Bool {
  was = before.frequency(piece) else return true
  balance = before.balance(piece)
  every site in piece.sites {
    after.frequencies[Int(site)] is some(now)
      and (now < was) == (balance.demand > balance.supply)
      and (now > was) == (balance.supply > balance.demand)
  }
}

fn Grid.set_frequency(edit self, piece: Piece, value: Millihertz?) {
  claim identical(self, Grid { ..old self, frequencies: @frequencies })
  claim every site: Site {
    @frequencies[Int(site)]
      == if piece.has(site) { value } else { (old self).frequencies[Int(site)] }
  }

  for site in piece.sites { @frequencies[Int(site)] = value }
}
