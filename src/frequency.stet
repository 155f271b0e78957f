// How the frequency of a piece of the grid moves, and how generators answer it.
import ./island { Plant }
import ./units { Kilowatts }

pub type Millihertz = Int

pub const nominal = 50_000

// At `too_low` the whole piece collapses. At `too_high` the steam plant trips.
pub const too_low = 47_000
pub const too_high = 53_000

// The frequency a tick later.
pub fn next(now: Millihertz, supply: Int, demand: Int, inertia: Int) -> Millihertz {
  require inertia > 0

  // It sinks whenever demand outruns supply, however slightly, and never otherwise.
  claim (result < now) == (demand > supply)
  claim (result > now) == (supply > demand)

  gap = supply - demand
  now + if gap < 0 { gap.floor_div(inertia) } else { gap.ceil_div(inertia) }
}

// The steam plant's valves can give a little more or less than its boiler, at once.
const steam_reserve = 2000
const steam_bypass = 4000

// The others give all that they have up to `spill_start`. By `spill_end`, every generator has
// backed off as far as it can.
const spill_start = 50_200
const spill_end = 51_000

// What a running generator gives at that frequency, if its boiler, engine or wind has `offer`.
pub fn governed_output(plant: Plant, offer: Kilowatts, now: Millihertz) -> Kilowatts {
  if plant is :steam {
    correction = (nominal - now) * steam_bypass / (spill_end - nominal)
    return max(offer + correction.clamp(-steam_bypass, steam_reserve), 0)
  }

  band = spill_end - spill_start
  offer * (spill_end - now).clamp(0, band) / band
}

// Within this band the generators can still answer a gap by themselves.
pub fn is_normal(now: Millihertz) -> Bool { 49_500 <= now <= spill_end }

pub fn text(now: Millihertz) -> Text { "{(F64(now) / 1000.0).to_fixed(2)} Hz" }

expect next(nominal, 20_000, 30_000, 250) == 49_960
expect next(nominal, 30_000, 20_000, 250) == 50_040
expect next(nominal, 30_000, 30_000, 250) == nominal

test "steam covers a small gap by itself, but not a large one" {
  expect governed_output(:steam, 20_000, nominal) == 20_000
  expect governed_output(:steam, 20_000, 49_750) == 21_000
  expect governed_output(:steam, 20_000, too_low) == 22_000
  expect governed_output(:steam, 20_000, too_high) == 16_000
}

test "wind and diesels spill what isn't needed" {
  plant: Plant = each(:wind, :north_diesel, :south_diesel)
  expect governed_output(plant, 5000, too_low) == 5000
  expect governed_output(plant, 5000, 50_600) == 2500
  expect governed_output(plant, 5000, spill_end) == 0
}
