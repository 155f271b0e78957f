import ./night { Night, Order }
import ./storm { Storm, StormNumber }

test "dark times are the ones that the player saw" (number: StormNumber, moves: List<(u8, Order)>) {
  var night = Night(Storm(number)), seen = List.filled(Town.all.size, 0)
  while not night.is_over() {
    for (turn, order) in moves {
      if Int(turn) * 5 == night.tick {
        night.obey(order) catch _ {}
      }
    }

    for town in Town.all {
      if not night.is_lit(town) { seen[Int(town)] += 1 }
    }

    night.advance()
  }

  report = Report(night.journal.entries)
  for town in Town.all {
    expect report.dark_ticks(town) == seen[Int(town)]
    expect seen[Int(town)] == 0 or not report.stayed_lit(town)
  }
}

fn dark_for(town: Town, ticks: Int) -> Report {
  Report([
    Entry { tick: 0, event: :went_dark(town, :cut_off, town.demand) },
    Entry { tick: ticks, event: :reconnected(town) },
  ])
}

test "only a night with no time in the dark scores in full" {
  expect Report([]).score() == Score { kept_hospital: true, lit_share: 1000 }
  expect dark_for(:harbor, 1).score().lit_share == 999
}

test "a moment without the hospital is worse than hours without a town" {
  expect dark_for(:hospital, 0).score() < dark_for(:old_town, 1000).score()
}

test "steam orders are joined only if they go the same way, at about the same time" {
  first = Entry { tick: 4, event: :steam_ordered(20_000, 18_000) }
  expect joined_order(first, Entry { tick: 5, event: :steam_ordered(18_000, 16_000) })
    == Entry { tick: 4, event: :steam_ordered(20_000, 16_000) }
  expect joined_order(first, Entry { tick: 5, event: :steam_ordered(18_000, 20_000) }) is none
  expect joined_order(first, Entry { tick: 99, event: :steam_ordered(18_000, 16_000) }) is none
}
