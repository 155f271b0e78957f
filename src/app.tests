// Checks sittings with takeovers against a slow model, which keeps only the orders, and plays them
// again from midnight.
import random
import ./drawn { some_order }
import ./night { Refusal }
import ./playthrough
import ./scenes { expect_same_night }
import ./units { dawn, minutes, tick_period }
import ./wording

// The night as the clock turns to that tick, with each earlier tick shown to `watch`.
fn straight_through(
  number: StormNumber,
  orders: [(Int, Order)],
  until: Int,
  watch: fn(Night),
) -> Night {
  var night = Night(Storm(number))
  while night.tick < until {
    watch(night)
    for (tick, order) in orders {
      if tick == night.tick {
        night.obey(order) catch _ {}
      }
    }

    night.advance()
  }

  night
}

// Plays until that tick or a little after, by rules of thumb, with slips, skips and changes of
// speed.
fn play(edit app: App, edit orders: List<(Int, Order)>, edit rng: random.Rng, until: Int) {
  while app.now.night.tick < until {
    order: Order? = match rng.below(30) {
      0 => some_order(edit rng)
      1..=4 => playthrough.next_order(app.now.night)
      else => none
    }

    if order is some(given) {
      orders.push((app.now.night.tick, given))
      app.order(given)
    } else {
      if app.pace is :paused or rng.below(50) == 0 { app.toggle_skip() }
      if rng.below(40) == 0 { app.toggle_double_speed() }
      app.beat()
    }
  }
}

test "after any takeovers, the night and its past are those of the orders that were kept" (
  number: StormNumber,
) {
  var app = App(number), orders = List<(Int, Order)>(), rng = random.new(number)
  app.screen = :desk
  for _ in 0..3 {
    until = if rng.below(3) == 0 { dawn } else { rng.between(app.now.night.tick, dawn) }
    play(edit app, edit orders, edit rng, until)
    app.open_look_back()
    minute = rng.between(0, min(app.now.night.tick / 4, 359))
    app.take_over(minute)
    orders.retain(((tick, _)) => tick < minute * 4)
    expect_same_night(app.now.night, straight_through(number, orders, minute * 4, _ => {}))
  }

  play(edit app, edit orders, edit rng, dawn)
  expect app.past.size == 360
  straight = straight_through(number, orders, dawn, night => if night.tick % 4 == 0 {
    expect_same_night(app.snapshot(night.tick / 4).night, night)
  })

  expect_same_night(app.now.night, straight)
  :debrief(page) = app.screen else panic("there's no report")
  expect below_summary(page.value) == below_summary(debrief.rows(straight, none))
}

// This counts real time, for a player who changes speed and gives orders in mid-warning too.
test "at any speed a trip follows 12 seconds of warning, and the report is that of normal speed" (
  number: StormNumber,
) {
  var app = App(number), orders = List<(Int, Order)>(), rng = random.new(number)
  var shown = List.filled(Line.all.size, 0s)
  app.screen = :desk
  app.toggle_double_speed()
  while not app.now.night.is_over() {
    if rng.below(15) == 0 {
      order = some_order(edit rng)
      orders.push((app.now.night.tick, order))
      app.order(order)
    }

    if rng.below(if app.is_double_speed { 40 } else { 4 }) == 0 { app.toggle_double_speed() }
    for at, line in Line.all {
      shown[at] = if app.now.night.warning(line) is none { 0s } else { shown[at] + tick_period }
    }

    known = app.now.night.journal.entries.size
    app.beat()
    for entry in app.now.night.journal.entries[known..] {
      if entry.event is :line_tripped(line, _, _) { expect shown[Int(line)] >= 12s }
    }
  }

  straight = straight_through(number, orders, dawn, _ => {})
  expect_same_night(app.now.night, straight)
  :debrief(page) = app.screen else panic("there's no report")
  expect page.value == debrief.rows(straight, none)
}

// The page from the table of towns on.
fn below_summary(page: [Row]) -> List<Row> {
  top = page.find_where(row => row.first() is some(run) and run.text.starts_with("Town "))
    else panic("there's no table")
  page[top..]
}

test "a takeover brings back a refusal that was in the news then, and no later one" {
  var app = App(7)
  app.screen = :desk
  for _ in 0..minutes(2) { app.beat() }
  for order in scenes.switching([:g, :m]) + [:switch_town(:hospital)] { app.order(order) }
  for _ in 0..minutes(2) { app.beat() }
  app.take_over(3)
  expect app.now.refusal() == :no_supply(:hospital)
  app.take_over(2)
  expect app.now.refusal() is none
}

fn answer_to(order: Order, take night: Night) -> Refusal? {
  night.obey(order) catch refusal { return refusal }
  none
}

// A refusal without its wait.
fn reason_of(refusal: Refusal) -> Text { wording.refusal_text(refusal).cut_text(" for another").0 }

// The dispatcher tries again and again whatever is refused, so that reasons end while they're
// shown.
test "the news has what the last order would be told now, until three minutes or its reason end" {
  number = each(1..=12)
  var app = App(number), rng = random.new(number), last: (Order, Text, Int)? = none, early_ends = 0
  app.screen = :desk
  while not app.now.night.is_over() {
    if rng.below(10) == 0 {
      order = if last is some((again, _, _)) and rng.below(4) > 0 {
        again
      } else {
        some_order(edit rng)
      }

      last = answer_to(order, app.now.night)
        .map(refusal => (order, reason_of(refusal), app.now.night.tick))
      app.order(order)
    } else {
      app.beat()
    }

    var expected: Refusal? = none
    if last is some((order, reason, tick)) and not app.now.night.is_over() {
      answer = answer_to(order, app.now.night)
      is_recent = app.now.night.tick < tick + minutes(3)
      if answer.map(reason_of) != reason {
        last = none
        if is_recent { early_ends += 1 }
      } else if is_recent {
        expected = answer
      }
    }

    expect app.now.night.is_over() or app.now.refusal() == expected
  }

  expect early_ends > 0
}

test "a refusal goes when a tree falls on the hot line, though the order is still refused" {
  midnight = Situation(scenes.night_with([scenes.tree(1, :e), scenes.tree(27, :h)]))
  var app = App { now: midnight, past: [Frozen.of(midnight)], screen: :desk }
  while app.now.night.tick < minutes(26) { app.beat() }
  app.order(:switch_line(:h))
  expect app.now.refusal() is some(:still_hot(:h, _))
  while app.now.night.tick < minutes(27) { app.beat() }
  expect app.now.refusal() is none
}

// Going back adds steam, and a cut costs light, so that scores differ both ways.
type Move = walk_away | cut_old_town | go_back | go_back_to_midnight | retry | next_storm

test "the best is the best of the nights that reached dawn with no takeover" (moves: List<Move>) {
  var app = App(7), best = Map<StormNumber, Score>(), takeovers = 0
  app.screen = :desk
  for move in moves.first_items(12) {
    match move {
      :cut_old_town => if not app.now.night.is_over() { app.order(:switch_town(:old_town)) }
      :walk_away => {
        app.walk_away()
        number = app.now.night.storm.number
        score = Report(app.now.night.journal.entries).score()
        is_beaten = best.get(number) is some(earlier) and earlier > score
        if takeovers == 0 and not is_beaten { best[number] = score }
      }
      :go_back => {
        while app.now.night.tick < minutes(1) { app.advance() }
        app.take_over(1)
        app.order(:more_steam)
        takeovers += 1
      }
      :go_back_to_midnight => app.take_over(0)
      :retry => app.retry()
      :next_storm => app.next_storm()
    }

    if move is :go_back_to_midnight | :retry | :next_storm { takeovers = 0 }
    expect app.best_scores == best and (app.practice?.takeovers else 0) == takeovers
  }
}
