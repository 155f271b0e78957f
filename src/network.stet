// Which sites the closed lines join, and how power divides among those lines.
//
// This is the "DC power flow" of grid planning. Each site has a phase angle, and a line carries its
// admittance times the difference between the angles at its ends.
import graph { UnionFind }
import ./island { Line, Site, line_count, site_count }
import ./units { SignedKilowatts }

// For each line, whether it's in service.
pub type Closed = [Bool; line_count]
pub type Flows = [SignedKilowatts; line_count]

// For each site, the kilowatts that it puts into the network. A town's are negative.
pub type Injections = [Int; site_count]

// Sites that are joined to each other, and to no others.
pub data Piece { sites: List<Site> }

pub fn Piece.has(self, site: Site) -> Bool { @sites.has(site) }

pub spec fn are_apart(all: [Piece]) -> Bool {
  every at, piece in all {
    every other_at, other in all {
      every site in piece.sites { at == other_at or not other.has(site) }
    }
  }
}

// The pieces come in the order of their first sites, so the steam plant's is always first.
pub fn pieces(closed: Closed) -> List<Piece> {
  // Every site is in one piece, and in no other.
  claim every site: Site { result.any(piece => piece.has(site)) }
  claim are_apart(result)

  // No closed line runs from one piece to another.
  claim every line: Line {
    every piece in result {
      not closed[Int(line)] or piece.has(line.from) == piece.has(line.to)
    }
  }

  var groups = UnionFind.new()
  for at, line in Line.all {
    invariant every done: Line {
      if Int(done) < at and closed[Int(done)] {
        groups.smallest_in_set(Int(done.from)) == groups.smallest_in_set(Int(done.to))
      }
    }

    if closed[Int(line)] { _ = groups.union(Int(line.from), Int(line.to)) }
  }

  spec joined = groups
  var by_root = Map<Int, Piece>()
  for at, site in Site.all {
    invariant groups.has_same_roots(joined)
    invariant every root, piece in by_root {
      every member in piece.sites { joined.smallest_in_set(Int(member)) == root }
    }

    invariant every done: Site {
      if Int(done) < at {
        by_root.get(joined.smallest_in_set(Int(done))) is some(piece) and piece.has(done)
      }
    }

    by_root.get_or_insert(groups.find(Int(site)), Piece { sites: [] }).sites.push(site)
  }

  by_root.values()
}

pub fn piece_at(closed: Closed, site: Site) -> Piece {
  pieces(closed).first_where(piece => piece.has(site)) else panic("every site is in a piece")
}

// Each piece's injections have to add up to zero.
pub fn flows(closed: Closed, injections: Injections) -> Flows {
  // A line that's out carries nothing.
  claim every at in 0..line_count { closed[at] or result[at] == 0 }

  angles = phase_angles(closed, injections)
  var carried: Flows = [0; line_count]
  for at in 0..line_count {
    if closed[at] { carried[at] = flow_between(Line.all[at], angles) }
  }

  if not is_conserved(carried, injections) { panic("power appeared or vanished in the network") }
  carried
}

fn flow_between(line: Line, angles: [F64; site_count]) -> SignedKilowatts {
  exact = F64(line.admittance) * (angles[Int(line.from)] - angles[Int(line.to)])
  exact.round().to_int(-1_000_000, 1_000_000) else panic("a flow is out of range")
}

// At most four lines meet at a site, and each is rounded to the nearest kilowatt.
const max_rounding = 2

fn is_conserved(carried: Flows, injections: Injections) -> Bool {
  var unsent = copy injections
  for line in Line.all {
    unsent[Int(line.from)] -= carried[Int(line)]
    unsent[Int(line.to)] += carried[Int(line)]
  }

  unsent.all(left => left.abs() <= max_rounding)
}

type Matrix = [[F64; site_count]; site_count]

fn phase_angles(closed: Closed, injections: Injections) -> [F64; site_count] {
  var matrix: Matrix = [[0.0; site_count]; site_count]
  for line in Line.all {
    if not closed[Int(line)] { continue }
    (from, to, admittance) = (Int(line.from), Int(line.to), F64(line.admittance))
    matrix[from][from] += admittance
    matrix[to][to] += admittance
    matrix[from][to] -= admittance
    matrix[to][from] -= admittance
  }

  // Only differences between angles matter, so tie one site of each piece to an angle of zero. No
  // power takes that tie, since the piece is in balance.
  for piece in pieces(closed) {
    reference = Int(piece.sites[0])
    matrix[reference][reference] += 1.0
  }

  var powers = [0.0; site_count]
  for site, power in injections { powers[site] = F64(power) }
  solve(matrix, powers)
}

// Gauss-Jordan elimination. The matrix is positive definite, so no pivot is zero.
fn solve(take matrix: Matrix, take values: [F64; site_count]) -> [F64; site_count] {
  for pivot in 0..site_count {
    for row in 0..site_count {
      if row == pivot { continue }
      factor = matrix[row][pivot] / matrix[pivot][pivot]
      for column in pivot..site_count { matrix[row][column] -= factor * matrix[pivot][column] }
      values[row] -= factor * values[pivot]
    }
  }

  for row in 0..site_count { values[row] /= matrix[row][row] }
  values
}
