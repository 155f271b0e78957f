fn only(lines: [Line]) -> Closed {
  var closed = [false; line_count]
  for line in lines { closed[Int(line)] = true }
  closed
}

fn transfer(from: Site, to: Site, power: Int) -> Injections {
  var injections = [0; site_count]
  injections[Int(from)] += power
  injections[Int(to)] -= power
  injections
}

test "power divides between two paths, and the easier one takes more" {
  // E has an admittance of 4. H and I in series have 1 / (1/3 + 1/2) = 1.2.
  carried = flows(only([:e, :h, :i]), transfer(:steam, :old_town, 5200))
  expect carried[Int(Line.e)] == 4000
  expect carried[Int(Line.h)] == 1200 and carried[Int(Line.i)] == -1200
}

test "when one path is lost, the other takes it all" {
  carried = flows(only([:h, :i]), transfer(:steam, :old_town, 5200))
  expect carried[Int(Line.e)] == 0 and carried[Int(Line.h)] == 5200
}

// A slow model: spreads out from a site, one line at a time.
pub fn reachable(closed: Closed, start: Site) -> List<Site> {
  var found: List<Site> = [start]
  for _ in Site.all {
    for line in Line.all {
      if closed[Int(line)] and (found.has(line.from) or found.has(line.to)) {
        _ = found.push_unique(line.from)
        _ = found.push_unique(line.to)
      }
    }
  }

  Site.all.filter(site => found.has(site))
}

test "a piece is all that its lines reach" (closed: Closed, site: Site) {
  expect piece_at(closed, site).sites == reachable(closed, site)
  expect pieces(closed).count(piece => piece.has(site)) == 1
}

// A slow model: each site in turn passes what it holds to its neighbors, in proportion to the
// admittances, until everything has arrived.
fn relaxed_flows(closed: Closed, injections: Injections) -> List<F64> {
  var held = injections.map(power => F64(power)), carried = List.filled(line_count, 0.0)
  while held.any(power => power.abs() > 0.001) {
    for site in Site.all {
      lines = Line.all.filter(line => closed[Int(line)] and (line.from == site or line.to == site))
      share = held[Int(site)] / F64(lines.sum(line => line.admittance))
      for line in lines {
        sent = share * F64(if line.from == site { line.admittance } else { -line.admittance })
        carried[Int(line)] += sent
        held[Int(line.from)] -= sent
        held[Int(line.to)] += sent
      }
    }
  }

  carried
}

test "flows agree with a slow model" (out: List<Line>, transfers: [(Site, Site, u16); 5]) {
  closed = only(Line.all.filter(line => not out.first_items(6).has(line)))
  var injections = [0; site_count]
  for (from, to, power) in transfers {
    if not reachable(closed, from).has(to) { continue }
    injections[Int(from)] += power
    injections[Int(to)] -= power
  }

  expected = relaxed_flows(closed, injections)
  for at, flow in flows(closed, injections) { expect (F64(flow) - expected[at]).abs() < 0.51 }
}

test "power is conserved under every combination of lines" {
  for mask in 0..1 << line_count {
    closed = only(Line.all.filter(line => ((mask >> Int(line)) & 1) == 1))
    var injections = [0; site_count]
    for piece in pieces(closed) {
      for site in piece.sites {
        injections[Int(site)] -= 4999
        injections[Int(piece.sites[0])] += 4999
      }
    }

    expect is_conserved(flows(closed, injections), injections)
  }
}
