// The island at midnight, with these lines out.
fn grid_without(lines: [Line]) -> Grid {
  var grid = Grid { offers: [20_000, 12_000, none, none] }
  for town in Town.all { grid.demands[Int(town)] = town.demand }
  for line in lines { grid.closed[Int(line)] = false }
  grid.synchronize()
  grid
}

fn Grid.frequency_at(self, site: Site) -> Int { @frequencies[Int(site)] else panic("it's dead") }

test "the whole island is steady, with no line near its rating" {
  var grid = grid_without([])
  grid.swing()
  expect grid.frequencies.all(value => value == 50_000)
  for line in Line.all { expect grid.flow(line).abs() < line.rating * 3 / 4 }
}

test "each piece has its own frequency" {
  var grid = grid_without([:e, :h])
  for _ in 0..4 { grid.swing() }
  expect grid.frequency_at(:steam) > 50_500
  expect grid.frequency_at(:hospital) < 49_700
  expect grid.frequency_at(:hospital) == grid.frequency_at(:wind)
}

test "a piece with no generator is dead, and its lines carry nothing" {
  grid = grid_without([:g, :m])
  expect not grid.is_live(:hospital) and grid.frequencies[Int(Site.hospital)] is none
  expect grid.flow(:k) == 0
}

test "a diesel carries the hospital alone, whatever happens across the split" (
  steam: u16?,
  wind: u16?,
) {
  var grid = grid_without([:g, :m])
  grid.offers = [
    steam.map(offer => Kilowatts(offer)),
    wind.map(offer => Kilowatts(offer)),
    none,
    5000,
  ]
  grid.synchronize()
  for _ in 0..60 { grid.swing() }
  expect 50_670 <= grid.frequency_at(:hospital) <= 50_680
  expect grid.flow(:k) == -2000
}

test "pieces that are joined again share a frequency between the two" {
  var grid = grid_without([:e, :h])
  for _ in 0..4 { grid.swing() }
  (low, high) = (grid.frequency_at(:wind), grid.frequency_at(:steam))
  grid.closed[Int(Line.e)] = true
  grid.synchronize()
  expect low < grid.frequency_at(:steam) < high
  expect grid.frequency_at(:wind) == grid.frequency_at(:steam)
}

test "in a shortage the lines carry only what's generated" {
  var grid = grid_without([:a])
  expect grid.flow(:e) + grid.flow(:h) == 20_000
}

expect share_out(10, [1000, 0, 3000]) == [2, 0, 8]
