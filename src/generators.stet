// The three kinds of generator. Each has an offer, which is the power that it has to give, or none
// while it isn't running.
import ./island { Plant }
import ./storm { WindSpeed, cut_out_speed, restart_speed }
import ./units { Kilowatts, minutes }

pub const steam_minimum = 4000
pub const steam_step = 2000
pub const steam_ramp_per_tick = 100
pub const relight_ticks = minutes(15)

pub type SteamState = running(level: Kilowatts) | tripped | relighting(ticks_left: Int)

// The boiler creeps toward the level that was ordered.
pub type Steam { pub readonly state: SteamState, pub readonly order: Kilowatts }

pub fn Steam.new(level: Kilowatts) -> Steam { Steam { state: :running(level), order: level } }

pub fn Steam.offer(self) -> Kilowatts? {
  if @state is :running(level) { level } else { none }
}

pub fn Steam.change_order(edit self, change: Int) {
  @order = (@order + change).clamp(steam_minimum, Plant.steam.capacity)
}

pub fn Steam.trip(edit self) { self = Steam { state: :tripped, order: steam_minimum } }

pub fn Steam.relight(edit self) {
  require @state is :tripped

  @state = :relighting(relight_ticks)
}

// The boiler's level after that many ticks under one order.
pub fn ramped(level: Kilowatts, order: Kilowatts, ticks: Int) -> Kilowatts {
  reach = ticks * steam_ramp_per_tick
  level + (order - level).clamp(-reach, reach)
}

pub fn Steam.advance(edit self) {
  @state = match @state {
    :running(level) => :running(ramped(level, @order, 1))
    :tripped => :tripped
    :relighting(1) => :running(steam_minimum)
    :relighting(left) => :relighting(left - 1)
  }
}

pub const diesel_start_ticks = minutes(6)

// How long a full tank lasts at full output.
pub const tank_ticks = minutes(120)

pub type DieselState = stopped | starting(ticks_left: Int) | running

// `fuel` is in kilowatt-ticks.
pub type Diesel { capacity: Kilowatts, pub readonly state: DieselState = :stopped, fuel: Size }

pub fn Diesel.new(capacity: Kilowatts) -> Diesel {
  Diesel { capacity, fuel: capacity * tank_ticks }
}

pub fn Diesel.offer(self) -> Kilowatts? {
  if @state is :running { @capacity } else { none }
}

pub fn Diesel.has_fuel(self) -> Bool { @fuel > 0 }
pub fn Diesel.fuel_percent(self) -> Int { (@fuel * 100).ceil_div(@capacity * tank_ticks) }

pub fn Diesel.start(edit self) {
  require @state is :stopped and @has_fuel()

  @state = :starting(diesel_start_ticks)
}

pub fn Diesel.stop(edit self) { @state = :stopped }

// An engine that's idling still burns a third of what it would at full output.
pub fn Diesel.advance(edit self, output: Kilowatts) {
  match @state {
    :stopped => {}
    :starting(1) => @state = :running
    :starting(left) => @state = :starting(left - 1)
    :running => @fuel -= min(max(output, @capacity / 3), @fuel)
  }
}

// After any stop, the wind farm starts again by itself once the wind has been safe for this long.
const wind_restart_ticks = minutes(5)
const wind_first_offer = 2000
const wind_ramp_per_tick = 80

pub type WindFarm { pub readonly offer: Kilowatts?, safe_ticks: Int = 0 }

pub fn WindFarm.new(speed: WindSpeed) -> WindFarm { WindFarm { offer: wind_power(speed) } }

// The wind is strong all night, so the turbines are always near their capacity.
fn wind_power(speed: WindSpeed) -> Kilowatts {
  Plant.wind.capacity - max(cut_out_speed - speed, 0) * 25
}

// How long it takes from a restart to reach that offer.
pub fn wind_ramp_ticks(offer: Kilowatts) -> Int { (offer - wind_first_offer) / wind_ramp_per_tick }

pub fn WindFarm.stop(edit self) { self = WindFarm { offer: none } }

pub fn WindFarm.advance(edit self, speed: WindSpeed) {
  if @offer is some(offer) {
    @offer = min(offer + wind_ramp_per_tick, wind_power(speed))
    return
  }

  @safe_ticks = if speed <= restart_speed { @safe_ticks + 1 } else { 0 }
  if @safe_ticks >= wind_restart_ticks { @offer = wind_first_offer }
}
