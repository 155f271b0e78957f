// The relay that watches one line, warns of an overload, and trips the line if that goes on.
import ./units { SignedKilowatts }

// Twelve seconds at normal speed. No overload, however bad, trips a line sooner.
pub const warning_ticks = 48

// In each tick an overload adds `base_heat`, and one more for each percent over the rating. So a
// line lasts about 30 minutes at 105%, and only the shortest warning at 145%.
const base_heat = 20
const trip_heat = 3000
const cooling = 25

pub type Rating = Int where 1 <= it <= 1_000_000

pub type Relay {
  pub readonly rating: Rating,
  // How long the warning has been on, without a break.
  pub readonly overloaded_ticks: Size = 0,
  heat: Size = 0,
  // Every flow that it has been shown.
  seen: ProofOnly<List<SignedKilowatts>> = proof_only([]),
}
  claim ends_overloaded(@seen, @rating, @overloaded_ticks)

// Whether the last `count` flows were all above the rating, in either direction.
spec fn ends_overloaded(flows: [SignedKilowatts], rating: Int, count: Int) -> Bool {
  0 <= count <= flows.size
    and every at in flows.size - count..flows.size { flows[at] > rating or flows[at] < -rating }
}

// Whether this is `before` after one more flow, which was that one.
pub spec fn Relay.was_shown(self, before: Relay, flow: Int) -> Bool {
  @rating == before.rating
    and @seen == before.seen + [flow]
    and @overloaded_ticks == if flow.abs() > @rating { before.overloaded_ticks + 1 } else { 0 }
}

// Whether it has been overloaded in this tick, and in each of the 12 seconds before it. The claims
// spell out 12 seconds of 4 ticks, so that a shorter `warning_ticks` would fail to prove.
pub spec fn Relay.has_warned(self) -> Bool { ends_overloaded(@seen, @rating, 12 * 4 + 1) }

pub fn Relay.new(rating: Rating) -> Relay { Relay { rating } }

// Takes the flow that the line carried in this tick, and returns whether it trips.
pub fn Relay.observe(edit self, flow: SignedKilowatts) -> Bool {
  claim @was_shown(old self, flow)

  claim if result { @has_warned() }

  @seen = proof_only(@seen + [flow])
  if flow.abs() <= @rating {
    @heat = max(@heat - cooling, 0)
    @overloaded_ticks = 0
    return false
  }

  @heat += heating(flow, @rating)
  @overloaded_ticks += 1
  @overloaded_ticks > warning_ticks and @heat >= trip_heat
}

// How many more ticks the line lasts at that flow, or none if it can carry it for good.
pub fn Relay.ticks_left(self, flow: SignedKilowatts) -> Int? {
  // There's a countdown exactly while the line is overloaded, and it allows for the whole warning.
  claim (result is not none) == (flow > @rating or flow < -@rating)
  claim if result is some(left) { @overloaded_ticks + left > 12 * 4 }

  if flow.abs() <= @rating { return none }
  until_hot = (trip_heat - @heat).ceil_div(heating(flow, @rating))
  max(until_hot, warning_ticks + 1 - @overloaded_ticks)
}

fn heating(flow: SignedKilowatts, rating: Rating) -> Int {
  base_heat + (flow.abs() - rating) * 100 / rating
}
