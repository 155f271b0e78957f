// The weather. A storm is made whole from its number before the night begins, so nothing that the
// dispatcher does can change it.
import math { pi }
import random { Rng }
import ./island { Line }
import ./units { dawn, minutes, ticks_per_minute }

pub const max_number = 9999
pub type StormNumber = Int where 1 <= it <= max_number

// In kilometers an hour.
pub type WindSpeed = Int where 0 <= it <= 200

// The wind farm shuts down at the first of these speeds, and waits for the second.
pub const cut_out_speed = 90
pub const restart_speed = 80

// A squall is forecast this long before it arrives.
pub const forecast_ticks = minutes(20)

// A spell of gusts that are too strong for the wind farm.
pub data Squall { start: Int, end: Int }

// A tree holds a line down until a crew has cleared it. A branch only knocks its breaker open.
pub type Debris = tree(cleared_at: Int) | branch
pub data Strike { tick: Int, line: Line, debris: Debris }

pub data Storm {
  number: StormNumber,
  squalls: List<Squall>,
  strikes: List<Strike>,
  // One for each minute, from midnight to dawn.
  speeds: List<WindSpeed>,
}

pub fn Storm.new(number: StormNumber) -> Storm {
  var rng = random.new(number), squalls = List<Squall>()
  for (earliest, latest) in [(35, 55), (140, 175), (255, 290)] {
    start = some_minutes(edit rng, earliest, latest)
    squalls.push(Squall { start, end: start + some_minutes(edit rng, 25, 50) })
  }

  speeds = List.filled_by(
    dawn / ticks_per_minute + 1,
    minute => speed_for(edit rng, squalls, minutes(minute)),
  )
  var storm = Storm { number, squalls, strikes: [], speeds }
  storm.plan_strikes(edit rng)
  storm
}

pub fn Storm.speed_at(self, tick: Int) -> WindSpeed { @speeds[tick / ticks_per_minute] }

// The squall that's blowing or has been forecast.
pub fn Storm.known_squall(self, tick: Int) -> Squall? {
  @squalls.first_where(squall => squall.start - forecast_ticks <= tick < squall.end)
}

fn some_minutes(edit rng: Rng, fewest: Int, most: Int) -> Int { minutes(rng.between(fewest, most)) }

// Between squalls the wind swells toward the middle of the night, and stays under the cut-out
// speed.
fn speed_for(edit rng: Rng, squalls: [Squall], tick: Int) -> WindSpeed {
  if squalls.any(squall => squall.start <= tick < squall.end) { return rng.between(96, 118) }

  swell = (18.0 * (pi * F64(tick) / F64(dawn)).sin()).to_int_clamped(0, 18)
  var speed = 52 + swell
  for squall in squalls {
    minutes_away = max(squall.start - tick, tick - squall.end) / ticks_per_minute
    speed = max(speed, 86 - minutes_away)
  }

  speed + rng.between(-3, 3)
}

const trunks: List<Line> = [:e, :h]

// Losing all the lines of one of these splits the island.
const cuts: List<List<Line>> = [[:g, :m], [:c, :d], [:d, :f, :l], [:b, :f, :l], [:g, :j, :l]]

// K isn't here, since it's an underground cable.
const side_lines: List<Line> = [:a, :b, :c, :d, :f, :g, :i, :j, :l, :m]

// Every storm has the same outline. The first squall is a rehearsal. Each of the others brings a
// tree down on one of the steam plant's two lines, and between them the island is cut in two.
fn Storm.plan_strikes(edit self, edit rng: Rng) {
  for at, trunk in rng.sample(trunks, trunks.size) {
    @add_tree(edit rng, @squalls[at + 1].start + some_minutes(edit rng, 8, 20), trunk)
  }

  cut = cuts[rng.below(cuts.size)]
  var tick = some_minutes(edit rng, 205, 225)
  for line in rng.sample(cut, cut.size) {
    @add_tree(edit rng, tick, line)
    tick += some_minutes(edit rng, 10, 13)
  }

  for (earliest, latest) in [(12, 25), (80, 110), (300, 335)] {
    falls_at = some_minutes(edit rng, earliest, latest)
    line = side_lines[rng.below(side_lines.size)]
    @add_tree(edit rng, falls_at, line)
  }

  for (earliest, latest) in [(60, 80), (110, 135), (240, 340)] {
    line = side_lines[rng.below(side_lines.size)]
    @add(Strike { tick: some_minutes(edit rng, earliest, latest), line, debris: :branch })
  }

  @strikes.sort_by(strike => strike.tick)
}

fn Storm.add_tree(edit self, edit rng: Rng, tick: Int, line: Line) {
  @add(Strike { tick, line, debris: :tree(tick + some_minutes(edit rng, 35, 50)) })
}

// A line can't be struck while it's on the ground, so a strike that would overlap another misses.
fn Storm.add(edit self, strike: Strike) {
  overlaps = @strikes.any(
    other => other.line == strike.line and other.tick <= strike.end() and strike.tick <= other.end()
  )
  if not overlaps { @strikes.push(strike) }
}

fn Strike.end(self) -> Int {
  match @debris {
    :tree(cleared_at) => cleared_at
    :branch => @tick
  }
}
