// A sitting at the game: the night that's being played, its past, and whether its clock runs.
import ./debrief { Practice, Row }
import ./island { Line }
import ./look_back { LookBack }
import ./night { Night, Order }
import ./relay { warning_ticks }
import ./report { Report, Score }
import ./situation { Situation }
import ./storm { Storm, StormNumber }
import ./units { ticks_per_minute }

// The clock runs only at the desk. The dawn report is laid out just once, since it can be long.
pub type Screen = briefing | desk | leaving | debrief(Frozen<List<Row>>)

pub type Pace = playing | paused | skipping

// Ticks in each beat of the clock, while skipping ahead.
const skip_speed = 6

pub type App {
  pub readonly now: Situation,
  // How things stood as the clock turned to each minute so far, up to 05:59. They're frozen, since
  // each key copies the App.
  past: List<Frozen<Situation>>,
  pub screen: Screen = :briefing,
  // This covers the screen, which stays as it was.
  pub readonly look_back: LookBack? = none,
  pub readonly pace: Pace = :playing,
  pub readonly is_double_speed: Bool = false,
  // This is none for an ordinary night.
  practice: Practice? = none,
  // Of the ordinary nights that have reached dawn.
  best_scores: Map<StormNumber, Score> = Map(),
}
  // The past has each minute so far, and nothing later. The claims in this file spell out 4 ticks
  // to a minute, and minute 359 for 05:59, so that they check the constants in units.stet too.
  claim @now.night.tick >= 0 and @past.size == min(@now.night.tick / 4, 359) + 1
  claim every minute, then in @past { then.night.tick == minute * 4 }

  // Only a takeover or a fresh start changes a minute once it has been kept.
  claim every method except [take_over, retry, next_storm, begin] {
    (old @past).size <= @past.size
      and every minute, then in old @past { identical(@past[minute], then) }
  }

  // A best is set only at the dawn of an ordinary night, and practice lasts until a fresh start.
  claim every method {
    identical(@best_scores, old @best_scores) or (@now.night.is_over() and @practice is none)
  }
  claim every method {
    (old @practice) is none or @practice is not none or @now.night.tick == 0
  }

  // The speed stays as it was chosen.
  claim every method except [toggle_double_speed] { @is_double_speed == old @is_double_speed }

pub fn App.new(number: StormNumber) -> App {
  midnight = Situation(Night(Storm(number)))
  App { now: midnight, past: [Frozen.of(midnight)] }
}

pub fn App.is_running(self) -> Bool { @screen is :desk and @pace is not :paused }

pub fn App.toggle_pause(edit self) {
  @pace = if @pace is :paused { :playing } else { :paused }
}

pub fn App.toggle_skip(edit self) {
  @pace = if @pace is :skipping { :playing } else { :skipping }
}

pub fn App.toggle_double_speed(edit self) {
  claim identical(self, App { ..old self, is_double_speed: not old @is_double_speed })

  @is_double_speed = not @is_double_speed
}

pub fn App.order(edit self, order: Order) { @now.order(order) }

// One beat of the real clock. Neither skipping nor double speed eats into the 12 seconds of a
// warning.
pub fn App.beat(edit self) {
  require @is_running()

  claim @is_warning_unhurried(old self)

  if @pace is :skipping { return @skip() }
  @advance()
  if @is_double_speed and not @now.night.is_over() and not is_warning_owed(@now.night) {
    @advance()
  }
}

// This stops at the first sign of trouble.
fn App.skip(edit self) {
  claim @is_warning_unhurried(old self)

  for _ in 0..skip_speed {
    invariant @is_warning_unhurried(old self)
    invariant identical(@now.night, old @now.night)
      or every line: Line { @now.night.grid.flow(line).abs() <= line.rating }

    before = happenings(@now.night)
    @advance()
    if @now.night.is_over() or is_in_trouble(@now.night) or happenings(@now.night) != before {
      @pace = :playing
      break
    }
  }
}

// Whether each line's warning has grown by at most a tick since `before`, unless it had already
// lasted 12 seconds. That's spelled out, so as not to share a slip with `warning_ticks`.
spec fn App.is_warning_unhurried(self, before: App) -> Bool {
  every line: Line {
    was = before.now.night.circuits[Int(line)].relay.overloaded_ticks
    was >= 12 * 4 or @now.night.circuits[Int(line)].relay.overloaded_ticks <= was + 1
  }
}

fn App.advance(edit self) {
  // A minute is kept just as the clock turns to it.
  claim if @past.size > (old @past).size { identical(@past[@past.size - 1].night, @now.night) }

  @now.advance()
  if @now.night.is_over() {
    @end_night()
  } else if @now.night.tick % ticks_per_minute == 0 {
    @past.push(Frozen.of(@now))
  }
}

fn App.end_night(edit self) {
  require @now.night.is_over()

  number = @now.night.storm.number
  @screen = :debrief(Frozen.of(debrief.rows(@now.night, @best_scores.get(number), @practice)))
  if @practice is not none { return }

  score = Report(@now.night.journal.entries).score()
  edit best = @best_scores.get_or_insert(number, score)
  if score > best { best = score }
}

// This changes with each event, and when a squall is forecast or passes.
fn happenings(current: Night) -> (Int, Bool) {
  (current.journal.entries.size, current.storm.known_squall(current.tick) is none)
}

fn is_in_trouble(current: Night) -> Bool {
  Line.all.any(line => current.warning(line) is not none) or not current.grid.runaways().is_empty()
}

// Whether some overloaded line has yet to give the whole of the shortest warning.
fn is_warning_owed(current: Night) -> Bool {
  Line.all.any(line => {
    current.warning(line) is not none and current.overloaded_ticks(line) <= warning_ticks
  })
}

pub fn App.retry(edit self) { @begin(@now.night.storm.number) }
pub fn App.next_storm(edit self) { @begin(@now.night.storm.number % storm.max_number + 1) }

fn App.begin(edit self, number: StormNumber) {
  self = App {
    ..App(number),
    screen: :desk,
    is_double_speed: @is_double_speed,
    best_scores: @best_scores,
  }
}

// Leaves the island to itself until dawn.
pub fn App.walk_away(edit self) {
  while not @now.night.is_over() { @advance() }
}

pub fn App.snapshot(self, minute: Size) -> Frozen<Situation> { @past[minute] }

// Whether nothing has changed since `before`, except the look back and the pace of the clock.
spec fn App.only_looked(self, before: App) -> Bool {
  identical(self, App { ..before, look_back: @look_back, pace: @pace })
}

pub fn App.open_look_back(edit self) {
  claim @only_looked(old self) and not @is_running()

  @pace = :paused
  var look = LookBack(@past.size - 1, Report(@now.night.journal.entries).blackouts)
  if @now.night.is_over() { look.to_worst_lead_up() }
  @look_back = look
}

pub fn App.move_look_back(edit self, move: fn(edit LookBack)) {
  claim identical(self, App { ..old self, look_back: @look_back })

  edit look = @look_back else panic("nobody is looking back")
  move(edit look)
}

pub fn App.close_look_back(edit self) {
  claim identical(self, App { ..old self, look_back: none })

  @look_back = none
}

// Goes on duty at that minute, and drops all that came later.
pub fn App.take_over(edit self, minute: Size) {
  require minute < @past.size

  claim @now.night.tick == minute * 4 and not @is_running()
  claim (@practice is none) == (minute == 0)

  // All of the night is as it was then, and so is its past.
  claim if minute > 0 {
    identical(@now.night, (old @past)[minute].night)
      and every earlier, then in @past { identical(then, (old @past)[earlier]) }
  }

  if minute == 0 {
    @retry()
  } else {
    var practice = @practice else Practice {}
    practice.takeovers += 1
    if @now.night.is_over() {
      practice.before = Frozen.of(Report(@now.night.journal.entries))
    }

    @practice = practice
    @past.truncate(minute + 1)
    @now = @past[minute].value
  }

  (@screen, @look_back, @pace) = (:desk, none, :paused)
}
