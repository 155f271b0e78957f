// What the dispatcher can do.
part of night

pub type Order =
  | more_steam
  | less_steam
  | switch_diesel(DieselPlant)
  | switch_town(Town)
  | switch_line(Line)

pub type Refusal =
  | steam_at_limit
  | steam_is_down
  | no_fuel(Plant)
  | no_supply(Town)
  | still_hot(Line, ticks_left: Int)
  | under_tree(Line, ticks_left: Int)

// Carries out an order at once, or fails with a Refusal and changes nothing.
pub fn Night.obey(edit self, order: Order) {
  require not @is_over()

  match order {
    :more_steam if @steam.state is :tripped => @steam.relight()
    :more_steam => @order_steam(steam_step)
    :less_steam => @order_steam(-steam_step)
    :switch_diesel(plant) => @switch_diesel(plant)
    :switch_town(town) => @switch_town(town)
    :switch_line(line) => @switch_line(line)
  }
}

fn Night.order_steam(edit self, change: Int) {
  if @steam.offer() is none { fail Refusal.steam_is_down }
  before = @steam.order
  @steam.change_order(change)
  if @steam.order == before { fail Refusal.steam_at_limit }
  _ = @record(:steam_ordered(before, @steam.order))
}

fn Night.switch_diesel(edit self, plant: DieselPlant) {
  match @diesel(plant).state {
    :running => @stop(plant, :ordered)
    :starting(_) => @diesel(plant).stop()
    :stopped if @diesel(plant).has_fuel() => @diesel(plant).start()
    :stopped => fail Refusal.no_fuel(plant)
  }
}

fn Night.switch_town(edit self, town: Town) {
  if @is_lit(town) { return @darken(town, :cut_off) }
  if not @grid.is_live(town.site) { fail Refusal.no_supply(town) }
  _ = @record(:reconnected(town))
  @lit[Int(town)] = true
  @settle()
}

fn Night.switch_line(edit self, line: Line) {
  match @line_state(line) {
    :closed => {
      _ = @record(:line_opened(line))
      @set_line(line, :open)
    }
    :open => {
      _ = @record(:line_closed(line))
      @set_line(line, :closed)
    }
    :cooling(until) => fail Refusal.still_hot(line, until - @tick)
    :under_tree(until) => fail Refusal.under_tree(line, until - @tick)
  }
}
