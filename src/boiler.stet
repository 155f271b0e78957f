// Works out from the journal what each press of a steam key has really done. The boiler is slow, so
// that's often less than was ordered, or nothing at all.
import ./generators { ramped }
import ./journal { Entry, EntryId, Event }
import ./units { Kilowatts }

// `ticks` is how long the boiler ran before the next press.
data Press { id: EntryId, from: Kilowatts, to: Kilowatts, ticks: Int }

// The presses that are still felt after the tick `now`, or when the plant tripped if it's down.
// Each is given as an order from the level that the boiler would have without it, to its level with
// it.
pub fn felt_presses(entries: [Entry], now: Int) -> Map<EntryId, Event> {
  presses = presses_since_lit(entries, now)
  var felt = Map<EntryId, Event>()
  var level = presses.first()?.from else return felt
  for at, press in presses {
    (unpressed, pressed) = levels_after(level, presses[at..])
    if unpressed != pressed { felt[press.id] = :steam_ordered(unpressed, pressed) }
    level = ramped(level, press.to, press.ticks)
  }

  felt
}

fn presses_since_lit(entries: [Entry], now: Int) -> List<Press> {
  var presses = List<Press>(), until = now
  for id, entry in reverse entries {
    match entry.event {
      :plant_started(:steam) => break
      // A trip comes before the boiler moves in its tick.
      :plant_stopped(:steam, _, _) => until = entry.tick - 1
      :steam_ordered(from, to) => {
        presses.push(Press { id, from, to, ticks: until - entry.tick })
        until = entry.tick
      }
      else => {}
    }
  }

  presses.reversed()
}

// Where the boiler ends up without the first of these presses, and with it. Presses that went
// further the same way are left out of both, since each answers for itself.
fn levels_after(level: Kilowatts, presses: [Press]) -> (Kilowatts, Kilowatts) {
  first = presses[0]
  var unpressed = level, pressed = level, is_taken_back = false
  for press in presses {
    if (press.to - first.from).sign() != (first.to - first.from).sign() { is_taken_back = true }
    if is_taken_back and unpressed == pressed { break }
    unpressed = ramped(unpressed, if is_taken_back { press.to } else { first.from }, press.ticks)
    pressed = ramped(pressed, if is_taken_back { press.to } else { first.to }, press.ticks)
  }

  (unpressed, pressed)
}

test "a press is felt as far as the boiler has followed it, and until the boiler is back" {
  entries: List<Entry> = [
    Entry { tick: 0, event: :steam_ordered(20_000, 18_000) },
    Entry { tick: 0, event: :steam_ordered(18_000, 16_000) },
    Entry { tick: 15, event: :steam_ordered(16_000, 18_000) },
    Entry { tick: 15, event: :steam_ordered(18_000, 20_000) },
  ]
  expect felt_presses(entries[..2], 10).values() == [:steam_ordered(20_000, 19_000)]
  expect felt_presses(entries, 20).get(0) == :steam_ordered(20_000, 19_000)
  expect not felt_presses(entries, 30).has(0)
}
