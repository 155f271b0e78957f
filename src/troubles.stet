// What can be wrong with a grid, and how that's measured. Causes, advice and cuts are all judged by
// these measures.
import ./frequency
import ./grid { Grid }
import ./island { Line, Site, site_count }

// A trouble with a site is in the piece that has that site. A split leaves no path between the ends
// of that line.
pub type Trouble =
  | overload(Line)
  | shortage(Site)
  | surplus(Site)
  | no_generator(Site)
  | split(Line)

// How bad a trouble is, in thousandths of the line's rating, or of the piece's demand or supply.
// It's 0 if there's no trouble, and 1000 for one that has no degrees.
pub fn strain(grid: Grid, trouble: Trouble) -> Int {
  match trouble {
    :overload(line) => {
      // This is the flow that would serve the towns in full, since starving them is no relief.
      balance = grid.balance(grid.piece_at(line.from))
      delivered = min(balance.supply, balance.demand)
      if delivered == 0 { return 0 }
      thousandths(grid.flow(line).abs() * balance.demand / delivered - line.rating, line.rating)
    }
    :shortage(site) => {
      balance = at_frequency(grid, frequency.too_low).balance(grid.piece_at(site))
      thousandths(balance.demand - balance.supply, balance.demand)
    }
    :surplus(site) => {
      balance = at_frequency(grid, frequency.too_high).balance(grid.piece_at(site))
      thousandths(balance.supply - balance.demand, balance.supply)
    }
    :no_generator(site) => if grid.is_live(site) { 0 } else { 1000 }
    :split(line) => if grid.piece_at(line.from).has(line.to) { 0 } else { 1000 }
  }
}

fn at_frequency(grid: Grid, value: Int) -> Grid {
  Grid { ..grid, frequencies: [value; site_count] }
}

fn thousandths(excess: Int, whole: Int) -> Int {
  if excess <= 0 { 0 } else { (excess * 1000).ceil_div(whole) }
}

// A millihertz either way can move a flow by nearly this many kilowatts.
pub const least_drop = 40

// Only its flow can trip a line, and that may stay the same while its strain falls. In a shortage
// it may carry all that's made, however much is wanted. And less demand may only spill more wind.
pub fn is_felt(trouble: Trouble, before: Grid, after: Grid) -> Bool {
  :overload(line) = trouble else return true
  settled_flow(before, line) - settled_flow(after, line) >= least_drop
}

// A shortage can keep a line within its rating, though it has some strain.
pub fn is_within_rating(grid: Grid, trouble: Trouble) -> Bool {
  trouble is :overload(line) and settled_flow(grid, line) <= line.rating
}

// What a line carries once the generators of its piece have answered the demand as best they can.
pub fn settled_flow(grid: Grid, line: Line) -> Int {
  piece = grid.piece_at(line.from)
  var low = frequency.too_low, high = frequency.too_high
  while high - low > 1 {
    middle = (low + high) / 2
    balance = at_frequency(grid, middle).balance(piece)
    if balance.supply > balance.demand { low = middle } else { high = middle }
  }

  at_frequency(grid, high).flow(line).abs()
}
