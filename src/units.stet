// Power and time, as the game counts them and as the player reads them.

// Power in kilowatts. Nothing on the island comes near a gigawatt.
pub type Kilowatts = Int where 0 <= it <= 1_000_000

// Power with a direction, such as the flow along a line.
pub type SignedKilowatts = Int where -1_000_000 <= it <= 1_000_000

// The night moves in ticks from midnight to dawn. The real clock beats once in each `tick_period`.
// At normal speed a beat is a tick, so a minute on the island takes a second. At double speed or in
// a skip it takes less.
pub const ticks_per_minute = 4
pub const tick_period = 250ms
pub const dawn = minutes(6 * 60)

pub fn minutes(count: Int) -> Int { count * ticks_per_minute }

// Rounds up, so that a moment in the dark never reads as no time at all.
pub fn whole_minutes(ticks: Int) -> Int { ticks.ceil_div(ticks_per_minute) }

pub fn clock_text(tick: Int) -> Text {
  minute = tick / ticks_per_minute
  "{(minute / 60).zero_pad(2)}:{(minute % 60).zero_pad(2)}"
}

pub fn span_text(ticks: Int) -> Text {
  if ticks == 0 { return "a moment" }
  count = whole_minutes(ticks)
  if count < 60 { "{count} min" } else { "{count / 60} h {(count % 60).zero_pad(2)} min" }
}

pub fn megawatts(kilowatts: Int) -> Text { (F64(kilowatts) / 1000.0).to_fixed(1) }
pub fn whole_megawatts(kilowatts: Int) -> Int { (kilowatts + 500) / 1000 }

expect clock_text(0) == "00:00" and clock_text(minutes(65) + 3) == "01:05"
expect clock_text(dawn) == "06:00"
expect span_text(1) == "1 min" and span_text(minutes(125)) == "2 h 05 min"

expect megawatts(12_340) == "12.3"
  and whole_megawatts(12_499) == 12
  and whole_megawatts(12_500) == 13
