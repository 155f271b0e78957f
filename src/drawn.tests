// Helpers for tests that play a night to dawn, with orders that are drawn as it goes.
import random
import ./island { Line, Town }
import ./journal { Entry, Event }
import ./night { Night, Order }
import ./scenes { switching }

// One tick or one order. `order` is none for a tick.
pub data Step { before: Night, order: Order?, after: Night }

pub fn Step.entries(self) -> List<Entry> { @after.journal.entries[@before.journal.entries.size..] }
pub fn Step.events(self) -> List<Event> { @entries().map(entry => entry.event) }

// Each step is the order that `choose` gives, which may be refused, or a tick if it gives none.
pub fn play_steps(take night: Night, choose: fn(Night) -> Order?, watch: fn(Step)) -> Night {
  while not night.is_over() {
    (before, order) = (copy night, choose(night))
    if order is some(given) {
      night.obey(given) catch _ {}
    } else {
      night.advance()
    }

    watch(Step { before, order, after: night })
  }

  night
}

// `choose` is asked just once before each tick.
pub fn play_ticks(take night: Night, choose: fn(Night) -> Order?) -> Night {
  var last_asked: Int? = none
  play_steps(
    night,
    now => {
      if last_asked == now.tick { return none }
      last_asked = now.tick
      choose(now)
    },
    _ => {},
  )
}

// Every order that has a key.
pub fn all_orders() -> List<Order> {
  switching(Line.all)
    + Town.all.map(town => Order.switch_town(town))
    + [:more_steam, :less_steam, :switch_diesel(:north_diesel), :switch_diesel(:south_diesel)]
}

// An order at random. Most of them add power or shed a town, so that the island outlasts the first
// squall and meets the splits and the trips that come later.
pub fn some_order(edit rng: random.Rng) -> Order {
  choices: List<Order> = match rng.below(3) {
    0 => [:more_steam, :more_steam, :switch_diesel(:north_diesel), :switch_diesel(:south_diesel)]
    1 => Town.all.map(town => Order.switch_town(town))
    else => all_orders()
  }

  choices[rng.below(choices.size)]
}

pub fn some_town(edit rng: random.Rng) -> Town { Town.all[rng.below(Town.all.size)] }
