// What the dispatcher can do.
part of night

pub type Order =
  | more_steam
  | less_steam
  | switch_diesel(DieselPlant)
  | switch_town(Town)
  | switch_line(Line)

pub type Refusal =
  | steam_at_limit
  | steam_is_down
  | no_fuel(Plant)
  | no_supply(Town)
  | still_hot(Line, ticks_left: Int)
  | under_tree(Line, ticks_left: Int)

// A refusal keeps its reason while its wait runs down.
pub fn Refusal.has_reason_of(self, other: Refusal) -> Bool {
  match (self, other) {
    (:still_hot(line, _), :still_hot(again, _)) | (:under_tree(line, _), :under_tree(again, _)) =>
      line == again
    else => self == other
  }
}

// Whether what that refusal tells the player is so. A wait is the one that the map counts down.
// The steam plant's limits are spelled out, so as not to share a slip with the code's constants.
pub spec fn Night.bears_out(self, refusal: Refusal) -> Bool {
  match refusal {
    :steam_at_limit =>
      @steam.offer() is not none and (@steam.order <= 4000 or @steam.order >= 30_000)
    :steam_is_down => @steam.offer() is none
    :no_fuel(plant) =>
      @diesels.any((diesel_plant, diesel) => diesel_plant == plant and not diesel.has_fuel())
    :no_supply(town) => not @grid.is_live(town.site)
    :still_hot(line, left) => @line_state(line) is :cooling(until) and until == @tick + left
    :under_tree(line, left) => @line_state(line) is :under_tree(until) and until == @tick + left
  }
}

// Why that order would be refused now, if it would be.
pub fn Night.refusal(self, order: Order) -> Refusal? {
  claim if result is some(refusal) { @bears_out(refusal) }

  match order {
    :more_steam if @steam.state is :tripped => none
    :more_steam | :less_steam if @steam.offer() is none => :steam_is_down
    :more_steam if @steam.order == Plant.steam.capacity => :steam_at_limit
    :less_steam if @steam.order == steam_minimum => :steam_at_limit
    :switch_diesel(plant) if @diesel(plant).state is :stopped and not @diesel(plant).has_fuel() =>
      :no_fuel(plant)
    :switch_town(town) if not @is_lit(town) and not @grid.is_live(town.site) => :no_supply(town)
    :switch_line(line) => match @line_state(line) {
      :cooling(until) => :still_hot(line, until - @tick)
      :under_tree(until) => :under_tree(line, until - @tick)
      :closed | :open => none
    }
    :more_steam | :less_steam | :switch_diesel(_) | :switch_town(_) => none
  }
}

// Carries out an order at once, or fails with a Refusal and changes nothing.
pub fn Night.obey(edit self, order: Order) {
  require not @is_over()

  claim if (old self).is_settled() { @is_settled() }

  // A lit town can always be cut off.
  claim if order is :switch_town(town) and (old self).is_lit(town) {
    succeeds and not @is_lit(town)
  }

  // A line can be switched unless it's hot or under a tree.
  claim if order is :switch_line(line) {
    match (old self).line_state(line) {
      :closed => succeeds and @line_state(line) is :open
      :open => succeeds and @line_state(line) is :closed
      :cooling(_) | :under_tree(_) => fails and @line_state(line) == (old self).line_state(line)
    }
  }

  if @refusal(order) is some(refusal) { fail refusal }
  match order {
    :more_steam if @steam.state is :tripped => @steam.relight()
    :more_steam => @order_steam(steam_step)
    :less_steam => @order_steam(-steam_step)
    :switch_diesel(plant) => @switch_diesel(plant)
    :switch_town(town) => @switch_town(town)
    :switch_line(line) => @switch_line(line)
  }
}

fn Night.order_steam(edit self, change: Int) {
  before = @steam.order
  @steam.change_order(change)
  _ = @record(:steam_ordered(before, @steam.order))
}

fn Night.switch_diesel(edit self, plant: DieselPlant) {
  match @diesel(plant).state {
    :running => @stop(plant, :ordered)
    :starting(_) => @diesel(plant).stop()
    :stopped => @diesel(plant).start()
  }
}

fn Night.switch_town(edit self, town: Town) {
  if @is_lit(town) { return @cut_off(town) }
  _ = @record(:reconnected(town))
  @lit[Int(town)] = true
  @settle()
}

fn Night.cut_off(edit self, town: Town) {
  claim @only_darkened(old self)

  (reason, why) = @explain_cut(town)
  @darken(town, reason, why)
}

fn Night.switch_line(edit self, line: Line) {
  if @line_state(line) is :closed {
    _ = @record(:line_opened(line))
    @set_line(line, :open)
  } else {
    _ = @record(:line_closed(line))
    @set_line(line, :closed)
  }
}
