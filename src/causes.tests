import random
import ./drawn { all_orders, play_steps, play_ticks, some_town }
import ./island { Demand, Line, Town }
import ./journal { Entry, Remedy }
import ./night { Night, Order }
import ./playthrough
import ./scenes { events, night_with, obey_at, run_until, switching, tree, walked_away }
import ./storm { Storm, StormNumber }
import ./units { minutes }

// The chain behind that town's last blackout, in a few words for each event.
fn story(night: Night, town: Town) -> Text {
  entries = night.journal.entries
  last = entries.find_last_where(entry => entry.event is :went_dark(dark, _, _) and dark == town)
    else return "lit"
  night.journal.chain(last).map(id => brief(entries[id].event)).join(", ")
}

fn brief(event: Event) -> Text {
  match event {
    :tree_fell(line, _) => "tree {line.name}"
    :branch_hit(line) => "branch {line.name}"
    :line_opened(line) => "open {line.name}"
    :line_closed(line) => "close {line.name}"
    :line_tripped(line, _, _) => "trip {line.name}"
    :plant_stopped(plant, reason, _) => "{plant.name} {reason.name}"
    :steam_ordered(_, to) => "steam {to / 1000}"
    :demand_rose(_, to) => "{to.name}"
    :collapsed(_, _) => "collapse"
    :went_dark(town, _, _) => "dark {town.name}"
    :reconnected(town) => "light {town.name}"
    else => "{event}"
  }
}

test "a cascade is traced back to its tree, past one that did no harm" {
  var night = night_with([tree(1, :e), tree(10, :m)])
  run_until(edit night, 50)
  expect story(night, :old_town) == "tree e, trip h, collapse, dark old_town"
}

test "a tree that fell just before a collapse isn't blamed for the gusts" {
  var night = night_with([tree(12, :j)], gusts_from: 1)
  run_until(edit night, 30)
  expect story(night, :harbor) == "wind gusts, collapse, dark harbor"
}

test "both trees that cut off a town are blamed, however far apart" {
  var night = night_with([tree(1, :g), tree(20, :i), tree(100, :m)])
  run_until(edit night, 100)
  expect story(night, :hospital) == "tree g, tree m, dark hospital"
}

test "an outage that was mended isn't blamed for the next one" {
  var night = night_with([tree(1, :g), tree(80, :m)])
  obey_at(edit night, 61, [:switch_line(:g)])
  obey_at(edit night, 70, [:switch_line(:g)])
  run_until(edit night, 80)
  expect story(night, :hospital) == "open g, tree m, dark hospital"
}

test "a tree on a line that was already open isn't blamed" {
  var night = night_with([tree(5, :g), tree(10, :m)])
  obey_at(edit night, 1, [:switch_line(:g)])
  run_until(edit night, 10)
  expect story(night, :hospital) == "open g, tree m, dark hospital"
}

test "of two things that would each lose the wind farm, the first is blamed" {
  (tree_at, gusts_from, cause) = each((1, 5, "tree a"), (5, 1, "wind gusts"))
  var night = night_with([tree(tree_at, :a)], gusts_from)
  run_until(edit night, 30)
  expect story(night, :harbor) == "{cause}, collapse, dark harbor"
}

test "trouble in another piece isn't blamed" {
  var night = night_with([tree(10, :g), tree(11, :m)], gusts_from: 30)
  obey_at(edit night, 0, [:switch_diesel(:south_diesel)])
  obey_at(edit night, 35, [:switch_diesel(:south_diesel)])
  run_until(edit night, 60)
  expect story(night, :hospital) == "tree g, tree m, south_diesel ordered, dark hospital"
  expect story(night, :harbor) == "wind gusts, collapse, dark harbor"
}

test "the dispatcher's own orders are blamed" {
  var night = night_with([])
  obey_at(edit night, 1, [:less_steam, :less_steam, :less_steam])
  run_until(edit night, 100)
  expect story(night, :harbor) == "steam 18, steam 16, steam 14, collapse, dark harbor"
}

test "picking up too much load on a diesel is blamed" {
  var night = night_with([], gusts_from: 1)
  obey_at(edit night, 20, [:switch_diesel(:south_diesel)])
  obey_at(edit night, 30, [:switch_town(:hospital)])
  obey_at(edit night, 60, [:switch_town(:old_town)])
  run_until(edit night, 90)
  expect story(night, :hospital).ends_with("light old_town, collapse, dark hospital")
  expect not story(night, :hospital).contains("light hospital")
}

test "demand that nobody answered is blamed" {
  var night = night_with([])
  run_until(edit night, 300)
  expect story(night, :harbor) == "cold, collapse, dark harbor"
}

test "a cut is traced to the overload that it eased, and one that eased nothing stands alone" {
  var night = night_with([tree(10, :g), tree(10, :m), tree(110, :e)])
  obey_at(edit night, 0, [:switch_diesel(:south_diesel)])
  obey_at(edit night, 112, [:switch_town(:hospital), :switch_town(:harbor)])
  expect story(night, :harbor).ends_with("tree e, dark harbor")
  expect story(night, :hospital) == "dark hospital"
}

test "a cut isn't said to ease a line that goes on carrying all that's made" {
  var night = night_with([])
  obey_at(edit night, 0, switching([:a, :h]))
  obey_at(edit night, 5, [:switch_town(:northwick)])
  expect night.grid.flow(:e) == 22_000
  expect events(night).last() == :went_dark(:northwick, :cut_for_shortage, 5000)
}

test "a trip's advice isn't something that would have left the line's flow as it was" {
  trips = [List<Order>(), [:switch_diesel(:north_diesel)]].map(extra => {
    walked_away(7, switching([:a, :e]) + [:more_steam] + extra).journal.entries
        .first_where(entry => entry.event is :line_tripped(:h, _, _))
      else panic("H held")
  })

  expect trips[0].event == trips[1].event
  expect not trips[0].remedies.has(:start(:north_diesel))
}

test "a cut is traced to the shortage that it eased" {
  var night = night_with([tree(2, :j)], gusts_from: 1)
  obey_at(edit night, 5, [:switch_town(:harbor)])
  expect story(night, :harbor) == "wind gusts, dark harbor"
}

test "a cut that had been undone isn't blamed for a later shortage" {
  (north, south) = (Order.switch_diesel(:north_diesel), Order.switch_diesel(:south_diesel))
  var night = Night(Storm(6871))
  obey_at(edit night, 35, [south, north, :more_steam])
  obey_at(edit night, 36, [:more_steam])
  obey_at(edit night, 40, [:more_steam; 2])
  obey_at(edit night, 53, [:switch_town(:harbor)])
  obey_at(edit night, 54, [north])
  obey_at(edit night, 66, [:switch_line(:d), :more_steam])
  obey_at(edit night, 71, [:switch_line(:g)])
  obey_at(edit night, 85, [:less_steam])
  obey_at(edit night, 88, [:switch_town(:harbor)])
  for minute in [92, 98, 104] { obey_at(edit night, minute, [:less_steam]) }
  obey_at(edit night, 105, [south, :switch_town(:hospital)])
  expect story(night, :hospital)
    == "wind gusts, steam 28, light harbor, steam 26, steam 24, steam 22, cold, "
      + "south_diesel ordered, dark hospital"
  expect story(night, :harbor) == "dark harbor"
}

test "steam that the towns needed is neither blamed nor advised against" {
  var night = night_with([tree(40, :h)], gusts_from: 1)
  obey_at(edit night, 1, [:switch_diesel(:north_diesel), :more_steam, :more_steam, :more_steam])
  obey_at(edit night, 45, [:switch_town(:harbor)])
  expect story(night, :harbor) == "wind gusts, tree h, dark harbor"
  expect night.journal.entries.last()?.remedies == [:start(:south_diesel)]
}

test "a cut that kept the towns supplied isn't blamed for a trip" {
  // Without Old Town's cut, the island collapses in the squall.
  night = walked_away(18, [:switch_town(:old_town), :switch_town(:harbor)])
  expect trip_causes(night, :f) == "tree c, wind gusts"
}

test "steam that was ordered for gusts in the middle of an overload isn't blamed for it" {
  var night = night_with([tree(1, :e)], gusts_from: 10)
  obey_at(edit night, 10, [:more_steam; 5])
  run_until(edit night, 30)
  expect trip_causes(night, :h) == "tree e, wind gusts"
}

test "steam that nobody needed is blamed when the plant races" {
  var night = night_with([])
  obey_at(edit night, 1, [:switch_town(:northwick), :switch_town(:sandend)])
  obey_at(edit night, 1, [:more_steam; 5])
  run_until(edit night, 120)
  expect story(night, :harbor).ends_with("steam 30, steam overspeed, collapse, dark harbor")
}

test "a steam trip is still blamed while the relit boiler is low" {
  var night = night_with([], gusts_from: 1)
  obey_at(edit night, 20, [:more_steam])
  obey_at(edit night, 60, [:switch_town(:old_town)])
  run_until(edit night, 104)
  expect story(night, :old_town)
    == "wind gusts, collapse, steam collapse, light old_town, collapse, dark old_town"
}

test "a lost generator is blamed, though the town beside it has since been cut away" {
  night = walked_away(7, switching([:a, :c, :d]))
  expect story(night, :northwick) == "open a, open c, open d, dark northwick"
  expect story(night, :harbor) == "open a, collapse, dark harbor"
}

test "both lines of a split are blamed, though the part behind them has since gone dark" {
  night = walked_away(7, switching([:c, :d, :a]))
  expect story(night, :harbor) == "open c, open d, collapse, dark harbor"
}

test "all three lines that took the steam plant's load are blamed, though it has since gone dark" {
  night = walked_away(7, switching([:c, :f, :l, :a]))
  expect story(night, :harbor) == "open c, open f, open l, steam overspeed, dark harbor"
}

test "a lost generator is blamed when the cuts that followed only put the collapse off" {
  var night = night_with([])
  obey_at(edit night, 0, switching([:a, :c, :d]) + [:switch_town(:sandend)])
  run_until(edit night, 200)
  expect story(night, :harbor) == "open a, cold, collapse, dark harbor"
}

test "a line behind a split doesn't hide the split, however often it's switched" {
  night = walked_away(7, switching([:c, :d, :a, :a, :a]))
  expect story(night, :harbor) == "open c, open d, collapse, dark harbor"
}

test "a split that only added to a shortage is blamed whole" {
  var night = night_with([], gusts_from: 10)
  obey_at(edit night, 0, [:switch_diesel(:south_diesel)])
  obey_at(edit night, 11, switching([:g, :m]))
  run_until(edit night, 60)
  expect story(night, :harbor) == "wind gusts, open g, open m, collapse, dark harbor"
}

test "a shortage elsewhere isn't blamed for a town's losing its last generator" {
  var night = night_with([tree(2, :g), tree(3, :m)], gusts_from: 1)
  run_until(edit night, 3)
  expect story(night, :hospital) == "tree g, tree m, dark hospital"
}

test "a stranding is traced to the split that left a town one generator, and to that one's loss" {
  expect story(walked_away(7, switching([:c, :d])), :northwick)
    == "open c, open d, wind gusts, dark northwick"
}

test "a steam trip isn't blamed for a stranding once the boiler has been relit" {
  var night = night_with([], gusts_from: 1)
  obey_at(edit night, 20, [:more_steam])
  obey_at(edit night, 40, [:switch_town(:hospital)] + switching([:e, :h]))
  expect story(night, :hospital) == "wind gusts, open e, open h, dark hospital"
}

test "reclosing the steam plant's lines isn't blamed for a collapse" {
  night = walked_away(7, switching([:e, :h, :h, :e, :a]))
  expect story(night, :harbor) == "open a, collapse, dark harbor"
}

test "gusts beyond a split aren't blamed when that split made the steam plant race" {
  night = walked_away(3878, [:switch_town(:highfield), :more_steam, :more_steam])
  expect story(night, :harbor) == "tree l, branch i, tree e, steam overspeed, dark harbor"
  expect story(night, :old_town) == "tree l, branch i, wind gusts, tree e, dark old_town"
}

test "an empty tank is blamed only in its own piece, when a split made the steam plant race" {
  night = walked_away(8058, [:switch_diesel(:south_diesel), :switch_town(:sandend)])
  expect story(night, :harbor) == "tree l, tree i, tree e, steam overspeed, dark harbor"
  expect story(night, :old_town)
    == "tree l, tree i, south_diesel no_fuel, wind gusts, tree e, dark old_town"
}

test "a line of a split isn't blamed for an overload that it would have done nothing for" {
  // With C closed, L would still have been the only way to Highfield.
  expect story(replayed([:c, :f, :d]), :highfield) == "open f, open d, trip l, dark highfield"
  expect story(replayed([:f, :d]), :highfield) == "open f, open d, trip l, dark highfield"
}

test "a line behind a running diesel isn't blamed for the towns that lost that diesel" {
  night =
    walked_away(1645, [:switch_town(:sandend), :switch_line(:f), :switch_diesel(:north_diesel)])
  expect events(night).has(:tree_fell(:b, true))
  expect story(night, :highfield) == "open f, tree d, cold, trip l, dark highfield"
}

// The events that are blamed for that line's first trip, without their own causes.
fn trip_causes(night: Night, line: Line) -> Text {
  entries = night.journal.entries
  trip = entries.first_where(entry => entry.event is :line_tripped(lost, _, _) and lost == line)
    else return "no trip"
  trip.causes.map(id => brief(entries[id].event)).join(", ")
}

test "a deeper shortage isn't blamed for a trip if the line already carried all that was made" {
  night =
    walked_away(5103, [:switch_line(:h), :switch_town(:highfield), :switch_diesel(:north_diesel)])
  expect events(night).has(:plant_stopped(:north_diesel, :no_fuel, 6000))
  expect trip_causes(night, :e) == "open h, tree a, cold"
}

test "gusts that never overloaded a line aren't blamed as the first of two causes" {
  night = walked_away(746, [:switch_town(:northwick), :more_steam, :more_steam])
  expect trip_causes(night, :l) == "tree f, branch d"
}

test "a rise in demand is blamed for a trip if there was power enough to meet it" {
  night = walked_away(1749, [
    :switch_town(:northwick),
    :switch_town(:sandend),
    :switch_diesel(:north_diesel),
  ])
  expect trip_causes(night, :j).ends_with("early")
}

test "a rise in demand isn't blamed for a trip if it only took up wind that was being spilled" {
  var night = Night(Storm(7169))
  obey_at(edit night, 0, [:switch_town(:sandend)])
  obey_at(edit night, 33, [:switch_town(:harbor)])
  run_until(edit night, 160)
  expect trip_causes(night, :l) == "dark harbor, branch f, branch c"
}

test "lines behind the tree that made another trip aren't blamed as a part of its split" {
  var night = Night(Storm(1704))
  obey_at(edit night, 0, [:switch_town(:hospital), :more_steam, :more_steam, :more_steam])
  obey_at(edit night, 75, [:switch_diesel(:south_diesel)])
  run_until(edit night, 190)
  expect story(night, :harbor) == "tree i, branch l, tree h, dark harbor"
  expect story(night, :old_town) == "cold, wind gusts, tree h, trip e, collapse, dark old_town"
}

test "an outage that was mended during the trouble isn't blamed for the line's next one" {
  var night = Night(Storm(14))
  obey_at(edit night, 0, [:more_steam, :switch_town(:northwick)])
  obey_at(edit night, 78, [:switch_diesel(:south_diesel)])
  obey_at(edit night, 90, [:switch_line(:f)])
  run_until(edit night, 200)
  expect events(night).has(:branch_hit(:f))
  expect story(night, :harbor).contains("tree f, branch b, trip l, steam overspeed")
  expect not story(night, :harbor).contains("branch f")
}

test "a town that was switched again and again in an overload is blamed only for the last time" {
  var night = night_with([tree(1, :e)])
  for minute in 2..8 { obey_at(edit night, minute, [:switch_town(:northwick); 2]) }
  run_until(edit night, 60)
  expect trip_causes(night, :h) == "tree e, light northwick"
}

// Steam is ordered far down, and Old Town is cut off to make up for it. In that tick, steam is
// ordered all the way back, and Northwick is cut off too.
fn steam_restored_at(tick: Int) -> Night {
  var night = Night(Storm(7))
  obey_at(edit night, 0, [:less_steam; 6])
  obey_at(edit night, 20, [:switch_town(:old_town)])
  while night.tick < tick { night.advance() }
  for _ in 0..6 { night.obey(:more_steam) }
  night.obey(:switch_town(:northwick))
  night
}

test "steam that was ordered back up too late is blamed for the shortage" {
  expect story(steam_restored_at(103), :northwick).starts_with("steam 18, steam 16, steam 14")
}

test "a press that the boiler never got as far as isn't blamed" {
  var night = night_with([], gusts_from: 1)
  obey_at(edit night, 10, [:more_steam; 5])
  obey_at(edit night, 11, [:less_steam])
  run_until(edit night, 30)
  expect story(night, :harbor) == "wind gusts, collapse, dark harbor"
}

test "steam that was ordered down before a trip isn't blamed once the plant has been relit" {
  var night = night_with([])
  obey_at(edit night, 0, [:less_steam, :switch_town(:old_town), :switch_town(:harbor)])
  obey_at(edit night, 0, [:switch_town(:sandend)] + switching([:e, :h]))
  obey_at(edit night, 10, [:more_steam] + switching([:e, :h]))
  obey_at(edit night, 20, [:switch_town(:old_town)])
  obey_at(edit night, 26, [:switch_town(:northwick)])
  expect story(night, :northwick).contains("steam overspeed")
  expect not story(night, :northwick).contains("steam 18")
}

// Steam is ordered far down while three towns are off. It's ordered back at 00:40, and they're
// reconnected `wait` minutes later.
fn steam_ordered_back(presses: Int, wait: Int) -> Night {
  var night = night_with([])
  towns: List<Order> = [:switch_town(:old_town), :switch_town(:harbor), :switch_town(:hospital)]
  obey_at(edit night, 0, towns + List.filled(presses, Order.less_steam))
  obey_at(edit night, 40, List.filled(presses, Order.more_steam))
  obey_at(edit night, 40 + wait, towns)
  run_until(edit night, 100)
  night
}

test "a drop in steam is blamed while the boiler is still on its way back" {
  expect steam_ordered_back(0, 2).is_lit(:harbor)
  expect story(steam_ordered_back(8, 2), :harbor).starts_with("steam")
}

// The wind farm has the north and the east to itself. Two towns are reconnected `wait` minutes
// after 00:25, which is when it restarts if there were gusts.
fn wind_restarted(has_gusts: Bool, wait: Int) -> Night {
  var weather = copy night_with([]).storm
  for edit speed in weather.speeds[1..20] {
    speed = if has_gusts { 100 } else { 50 }
  }

  var night = Night(weather)
  towns: List<Order> = [:switch_town(:northwick), :switch_town(:highfield)]
  obey_at(edit night, 0, towns + [:switch_town(:sandend), :switch_town(:hospital)])
  obey_at(edit night, 0, switching([:c, :f, :l]) + [:less_steam; 3])
  obey_at(edit night, 25 + wait, towns)
  run_until(edit night, 100)
  night
}

test "gusts are blamed while the wind farm is still on its way back" {
  expect wind_restarted(false, 1).is_lit(:highfield)
  expect story(wind_restarted(true, 1), :highfield).contains("wind gusts")
}

// The steam plant is cut loose so that it trips, and is back at 00:25, when it's ordered up again.
// The towns that the wind farm can't carry are reconnected `wait` minutes later.
fn steam_relit(wait: Int) -> Night {
  var night = night_with([])
  towns: List<Order> = [:switch_town(:old_town), :switch_town(:harbor), :switch_town(:highfield)]
  obey_at(edit night, 0, towns + switching([:e, :h]))
  obey_at(edit night, 10, switching([:e, :h]) + [:more_steam])
  obey_at(edit night, 25, [:more_steam; 8])
  obey_at(edit night, 25 + wait, towns)
  run_until(edit night, 100)
  night
}

test "a loss is named whenever the towns were reconnected too soon after it" {
  (wait, loss) = (each(0..40), each("steam", "wind gusts", "steam overspeed"))
  night = match loss {
    "steam" => steam_ordered_back(8, wait)
    "wind gusts" => wind_restarted(true, wait)
    else => steam_relit(wait)
  }

  // With time enough nothing fails, so each collapse here needed the loss.
  if wait == 0 { expect not night.is_lit(:highfield) }
  if wait >= 30 { expect night.is_lit(:highfield) }
  expect night.is_lit(:highfield) or story(night, :highfield).contains(loss)
}

// Both diesels run, and the island is split along those lines. Then gusts and low steam sink it,
// and the lines in `reclosed` are reclosed in that minute.
fn rejoined(split: [Line], reclosed: [Line], minute: Int) -> Night {
  var night = night_with([], gusts_from: 10)
  obey_at(edit night, 0, [:switch_diesel(:north_diesel), :switch_diesel(:south_diesel)])
  obey_at(edit night, 7, switching(split) + List.filled(5, Order.less_steam))
  obey_at(edit night, minute, switching(reclosed))
  run_until(edit night, 70)
  night
}

test "a reclose that took the hospital down with a sinking island is in its story alone" {
  expect rejoined([:g, :m], [], 20).is_lit(:hospital)
  night = rejoined([:g, :m], [:g], 20)
  expect story(night, :hospital).ends_with("wind gusts, close g, collapse, dark hospital")
  expect story(night, :harbor).ends_with("wind gusts, collapse, dark harbor")
}

test "a reclose is in the story of each town that would have stayed lit without it" {
  split: List<Line> = each([:g, :m], [:c, :d], [:b, :f, :g, :j], [:g, :j, :l], [:c, :d, :g, :m])
  (line, minute) = (each(split), each(8, 14, 20))
  (apart, joined) = (rejoined(split, [], minute), rejoined(split, [line], minute))
  for town in Town.all {
    if apart.is_lit(town) and not joined.is_lit(town) {
      expect story(joined, town).contains("close {line.name}")
    }
  }
}

// A calm night in which those lines are opened at midnight. It ends before the heaters come on.
fn replayed(lines: [Line]) -> Night {
  var night = night_with([])
  obey_at(edit night, 0, switching(lines))
  while night.tick < 400 and Town.all.any(town => night.is_lit(town)) { night.advance() }
  night
}

const splits: List<List<Line>> = [
  [:c, :d],
  [:b, :c],
  [:e, :h],
  [:g, :m],
  [:c, :f, :l],
  [:g, :j, :l],
  [:b, :f, :l],
]

// This judges a story by playing the night again, and not by a copy of the grid.
test "the openings that a story names are enough for its blackout, and no other was needed" {
  (split, other) = (each(splits), each(Line.all))
  if split.has(other) { return }
  lines = each([other] + split, split + [other])
  night = replayed(lines)
  entries = night.journal.entries
  var replays = Map<List<Line>, Night>()
  for id, entry in entries {
    :went_dark(town, _, _) = entry.event else continue
    chain = night.journal.chain(id).map(cause => entries[cause].event)
    named = lines.filter(line => chain.has(:line_opened(line)))
    expect not replays.get_or_insert_by(named, () => replayed(named)).is_lit(town)
    for unnamed in lines.filter(line => not named.has(line)) {
      rest = lines.filter(line => line != unnamed)
      expect not replays.get_or_insert_by(rest, () => replayed(rest)).is_lit(town)
    }
  }
}

fn needs_a_cause(event: Event) -> Bool {
  event is :line_tripped(_, _, _)
    | :collapsed(_, _)
    | :went_dark(_, :stranded | :collapse | :cut_for_overload(_) | :cut_for_shortage, _)
    | :plant_stopped(_, :overspeed | :collapse, _)
}

// So every chain ends in the weather, the fuel, the demand or an order.
test "every failure has a cause, and nothing else does" (
  number: StormNumber,
  moves: List<(u8, Order)>,
) {
  var night = Night(Storm(number))
  for (wait, order) in moves {
    obey_at(edit night, min(night.tick / 4 + wait / 8, 359), [order]) catch _ {}
  }

  run_until(edit night, 360)
  for entry in night.journal.entries {
    expect needs_a_cause(entry.event) == (entry.causes.size > 0)
  }
}

// Whether that could leave a piece with less supply or more demand.
fn can_add_to_a_shortage(event: Event) -> Bool {
  match event {
    :steam_ordered(from, to) => to < from
    :went_dark(_, _, _) | :plant_started(_) | :collapsed(_, _) | :tree_cleared(_) => false
    :plant_stopped(_, _, _) | :reconnected(_) | :demand_rose(_, _) | :line_closed(_) => true
    :tree_fell(_, _) | :branch_hit(_) | :line_opened(_) | :line_tripped(_, _, _) => true
  }
}

// Towns go off and on as demand rises, for a dispatcher who otherwise plays by rules of thumb.
fn night_of_switched_towns(number: StormNumber) -> Night {
  var rng = random.new(number)
  play_ticks(Night(Storm(number)), night => {
    is_rise_near = Demand.all[1..].any(level => (level.starts_at - night.tick).abs() < minutes(15))
    if is_rise_near and rng.below(4) == 0 { return :switch_town(some_town(edit rng)) }
    if rng.below(4) == 0 { playthrough.next_order(night) } else { none }
  })
}

test "a shortage is blamed only on what could take away supply or add demand" {
  entries = night_of_switched_towns(each(1..=30)).journal.entries
  for entry in entries {
    if entry.event is not :collapsed(_, _) | :went_dark(_, :cut_for_shortage, _) { continue }
    blamed = entry.causes.map(id => entries[id].event)
    expect blamed.filter(event => not can_add_to_a_shortage(event)) == []
  }
}

test "lines that are opened and reclosed in one pause, with no harm done, change no story" {
  (first, second) = (each(Line.all), each(Line.all))
  lost: List<Line> = each([:a], [:e, :h])
  var night = night_with([])
  obey_at(edit night, 0, switching([first, second, second, first]))
  if not Town.all.all(town => night.is_lit(town)) { return }
  obey_at(edit night, 0, switching(lost))
  run_until(edit night, 20)
  expect story(night, :harbor) == story(replayed(lost), :harbor)
}

test "every failure has a cause, in whichever tick its cause is mended" {
  var night = steam_restored_at(each(80..200))
  run_until(edit night, 70)
  for entry in night.journal.entries {
    expect needs_a_cause(entry.event) == (entry.causes.size > 0)
  }
}

// The night as it stood each time that towns had just been stranded, under orders given at random.
fn strandings(number: StormNumber) -> List<Night> {
  orders = all_orders()
  var rng = random.new(number), moments = List<Night>()
  _ = play_steps(
    Night(Storm(number)),
    _ => if rng.below(8) == 0 { orders[rng.below(orders.size)] } else { none },
    step => if step.events().last() is some(:went_dark(_, :stranded, _)) {
      moments.push(step.after)
    },
  )

  moments
}

// The entries at the end of the journal, for the towns that were just stranded.
fn just_stranded(night: Night) -> List<(Town, Entry)> {
  var towns = List<(Town, Entry)>()
  for entry in reverse night.journal.entries {
    :went_dark(town, :stranded, _) = entry.event else break
    towns.push((town, entry))
  }

  towns
}

test "towns that are stranded together get the same advice, and the same lost lines and generators" (
  number: StormNumber,
) {
  for night in strandings(number) {
    towns = just_stranded(night)
    (last_town, last) = towns[0]
    piece = night.grid.piece_at(last_town.site)
    for (town, entry) in towns {
      expect piece.has(town.site)
        and entry.causes == last.causes
        and entry.remedies == last.remedies
    }

    blamed = last.causes.map(id => night.journal.entries[id].event)
    expect blamed.all(event => event.lost_line() is not none or event is :plant_stopped(_, _, _))
    for plant, diesel in night.diesels {
      if piece.has(plant.site) and not diesel.has_fuel() {
        expect blamed.any(event => event is :plant_stopped(stopped, _, _) and stopped == plant)
      }
    }
  }
}

test "any advice for a stranded town, if it's taken, gives that town a generator" (
  number: StormNumber,
) {
  for night in strandings(number) {
    for (town, entry) in just_stranded(night) {
      for remedy in entry.remedies {
        expect match remedy {
          :start(plant) => night.grid.piece_at(town.site).has(plant.site)
          :reclose(line) => {
            var retried = copy night
            retried.obey(:switch_line(line))
            retried.grid.is_live(town.site)
          }
          :more_steam | :less_steam | :cut_off(_) => false
        }
      }
    }
  }
}

// All that the dispatcher could have done to leave that town a generator.
fn ways_to_a_generator(night: Night, town: Town) -> List<Remedy> {
  var ways = List<Remedy>()
  for line in Line.all {
    if night.line_state(line) is not :open { continue }
    var retried = copy night
    retried.obey(:switch_line(line))
    if retried.grid.is_live(town.site) { ways.push(:reclose(line)) }
  }

  piece = night.grid.piece_at(town.site)
  for plant, diesel in night.diesels {
    if piece.has(plant.site) and diesel.has_fuel() { ways.push(:start(plant)) }
  }

  trip = night.journal.entries.last_where(entry => entry.event is :plant_stopped(:steam, _, _))
  if piece.has(:steam) and trip is some(last) and night.tick - last.tick > minutes(15) {
    ways.push(:start(:steam))
  }

  ways
}

test "a stranded town is told every way to a generator, up to three" (number: StormNumber) {
  for night in strandings(number) {
    (town, stranding) = just_stranded(night)[0]
    ways = ways_to_a_generator(night, town)
    expect stranding.remedies.size == min(ways.size, 3)
    expect stranding.remedies.all(remedy => ways.has(remedy))
  }
}

test "a stranding names every lost line that would have brought a generator by itself" (
  number: StormNumber,
) {
  for night in strandings(number) {
    (town, stranding) = just_stranded(night)[0]
    for line in Line.all {
      var mended = copy night.grid
      mended.closed[Int(line)] = true
      if not mended.is_live(town.site) { continue }
      loss = night.journal.entries.find_last_where(entry => entry.event.lost_line() == line)
      expect loss is some(id) and stranding.causes.has(id)
    }
  }
}
