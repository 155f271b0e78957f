import random
import ./island { Line, Plant, Town }
import ./night { Night }
import ./scenes { night_with, run_until, tree }

fn drawn(night: Night) -> Text {
  var frame = Frame((80, rows))
  draw(edit frame, night.grid)
  frame.text()
}

test "the gauge sinks after the wind farm stops, and then goes out" {
  var night = night_with([], gusts_from: 1)
  steady = drawn(night)
  expect steady.contains(" 50.00 Hz") and steady.contains("supply 32.0 MW   demand 32.0 MW")
  run_until(edit night, 10)
  expect drawn(night).contains("▼48.") and drawn(night).count("█") < steady.count("█")
  run_until(edit night, 30)
  expect drawn(night).contains("BLACKOUT")
}

test "each piece gets a gauge" {
  var night = night_with([tree(10, :g), tree(10, :m)])
  night.obey(:switch_diesel(:south_diesel))
  run_until(edit night, 60)
  expect drawn(night).contains("Old Town grid") and drawn(night).contains("Hospital grid")
  expect drawn(night).contains(" 50.26 Hz") and drawn(night).contains(" 50.68 Hz")
}

test "four gauges fit" {
  var night = night_with(Line.all.map(line => tree(10, line)))
  night.obey(:switch_diesel(:north_diesel))
  night.obey(:switch_diesel(:south_diesel))
  run_until(edit night, 10)
  expect drawn(night).count(" Hz") == 4
}

// Any lines, generators and towns may be out, and demand is at its lowest or its highest.
fn some_grid(edit rng: random.Rng) -> Grid {
  var grid = Grid {}
  for edit is_closed in grid.closed { is_closed = rng.below(2) == 0 }
  for at, plant in Plant.all {
    if rng.below(8) > 0 { grid.offers[at] = rng.between(2000, plant.capacity) }
  }

  for at, town in Town.all {
    if rng.below(8) > 0 {
      grid.demands[at] = town.draw(if rng.below(2) == 0 { :midnight } else { :morning })
    }
  }

  grid.synchronize()
  grid
}

// Each way in which that gauge's top row may read, with single spaces.
fn whole_headings(name: Text, balance: Balance) -> List<Text> {
  on_map = name.replace("Steam plant", "Steam").replace("North d", "N D").replace("South d", "S D")
  (supply, demand) = (megawatts(balance.supply), megawatts(balance.demand))
  amounts = [
    "supply {supply} MW demand {demand} MW",
    "has {supply}, needs {demand} MW",
    "{supply}/{demand}",
    "{(balance.supply + 500) / 1000}/{(balance.demand + 500) / 1000}",
  ]
  [name, Text(name.trim_suffix(" grid")), on_map].flat_map(
    whole => amounts.map(text => "{whole} {text}")
  )
}

test "every gauge has a whole name, its supply and its demand, at any width" {
  columns = each(80..=160)
  var rng = random.new(columns)
  for _ in 0..100 {
    grid = some_grid(edit rng)
    var frame = Frame((columns, rows))
    draw(edit frame, grid)
    live = grid.pieces().filter(piece => grid.is_live(piece.sites[0]))
    for at, piece in live {
      width = columns / live.size
      heading = frame.text().lines()[0].pad_end(columns)[at * width..(at + 1) * width]
      expect whole_headings(wording.piece_name(piece).full, grid.balance(piece))
        .has(heading.words().list().join(" "))
    }
  }
}
