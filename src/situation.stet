// All that the desk shows of the island at one moment: the night, and any refusal that's in the
// news. A copy of it is all that a look back or a takeover needs.
import ./night { Night, Order, Refusal }
import ./units { minutes }

// `refused` is the last order, for as long as its refusal is in the news.
pub type Situation { pub readonly night: Night, refused: RefusedOrder? = none }

data RefusedOrder { order: Order, reason: Refusal, tick: Int }

const refusal_ticks = minutes(3)

// A refusal ends with its time or with its reason. It neither comes back nor turns into another.
fn RefusedOrder.is_still_news(self, current: Night) -> Bool {
  current.tick < @tick + refusal_ticks
    and current.refusal(@order) is some(refusal)
    and refusal.has_reason_of(@reason)
}

pub fn Situation.new(take night: Night) -> Situation { Situation { night } }

pub fn Situation.order(edit self, order: Order) {
  @refused = none
  @night.obey(order) catch reason { @refused = RefusedOrder { order, reason, tick: @night.tick } }
}

pub fn Situation.advance(edit self) {
  @night.advance()
  if @refused is some(last) and not last.is_still_news(@night) { @refused = none }
}

// It's worked out afresh, so that a wait in it runs down.
pub fn Situation.refusal(self) -> Refusal? {
  // A refusal in the news is true for as long as it's shown.
  claim if result is some(shown) { @night.bears_out(shown) }

  @night.refusal(try @refused?.order)
}
