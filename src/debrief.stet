// The page that's shown at dawn, as rows of styled text.
import extra/tui { Color, Run }
import unicode/wrapping
import ./island { Town }
import ./journal { Entry, EntryId, Journal }
import ./night { Night }
import ./palette { cyan, gray, green, lamplight, on_black, plate, red, white }
import ./report { Blackout, Report, Score }
import ./units { clock_text, dawn, minutes, span_text }
import ./wording

pub type Row = List<Run>

// This leaves room on the smallest screen for a margin and a scroll bar.
pub const columns = 77

// A night with a takeover. `before` is the last dawn report that the player took over from.
pub data Practice { takeovers: Int = 0, before: Frozen<Report>? = none }

// `best` is the best of the earlier tries at this storm.
pub fn rows(night: Night, best: Score?, practice: Practice? = none) -> List<Row> {
  facts = Report(night.journal.entries)
  summary(night, facts, best, practice) + town_table(facts) + stories(night.journal, facts)
}

fn run(text: Str, color: Color = white) -> Run { Run { text, style: on_black(color) } }
fn heading(text: Str) -> Run { Run { text: " {text} ", style: plate(lamplight) } }

fn summary(night: Night, facts: Report, best: Score?, practice: Practice?) -> List<Row> {
  score = facts.score()
  hospital = if score.kept_hospital {
    run("The hospital stayed lit.", green)
  } else {
    run("The hospital was dark for {span_text(facts.dark_ticks(:hospital))}.", red)
  }

  var page: List<Row> = [
    [heading("Dawn report"), run("  storm {night.storm.number}", gray)],
    [],
    [hospital, run(" {verdict(score.kept_hospital, score.lit_share)}")],
    [run("Islanders had power for {percent(score)} of the night.")],
  ]
  if practice is some(tries) {
    times = if tries.takeovers == 1 { "once" } else { "{tries.takeovers} times" }
    page.push([run("Practice: you went back {times}", gray)])
    if tries.before is some(before) { page += changes(before.value, facts) }
  } else if best is some(earlier) {
    comparison = if score > earlier { "That beats your best" } else { "Your best is still" }
    page.push([run("{comparison} {score_text(earlier)}.", gray)])
  }

  page
}

fn changes(before: Report, after: Report) -> List<Row> {
  var page = List<Row>()
  for town in Town.all {
    (was, now) = (dark_time(before, town), dark_time(after, town))
    if was != now {
      page.push([run("  {town.title}: time in the dark went from {was} to {now}")])
    }
  }

  if page.is_empty() { page.push([run("  No town's time in the dark differs.")]) }
  page.insert(0, [run("Before you went back: {score_text(before.score())}.", gray)])
  page
}

table verdict(kept_hospital: Bool, lit_share: Int) -> Str {
  true  | 960..=1000 => "Most of the island slept through it."
  true  | 850..=959  => "A hard night, well held."
  true  | _          => "The rest of the island paid for it."
  false | _          => "There will be an inquiry."
}

fn percent(score: Score) -> Text { "{score.lit_share / 10}.{score.lit_share % 10}%" }

fn score_text(score: Score) -> Text {
  fate = if score.kept_hospital { "with" } else { "without" }
  "{percent(score)}, {fate} the hospital"
}

fn dark_time(facts: Report, town: Town) -> Text {
  if facts.stayed_lit(town) { "never" } else { span_text(facts.dark_ticks(town)) }
}

const ticks_per_cell = minutes(10)

fn town_table(facts: Report) -> List<Row> {
  var scale = ""
  for tick in 0..dawn by minutes(120) {
    scale += clock_text(tick).pad_end(minutes(120) / ticks_per_cell)
  }

  var page: List<Row> = [[], [run("Town       People   In the dark   {scale}dawn", gray)]]
  for town in Town.all {
    time = dark_time(facts, town)
    var row: Row = [
      run(
        "{town.title.pad_end(11)}{town.people.with_commas().pad_start(6)}{time.pad_start(14)}   "
      ),
    ]
    for tick in 0..dawn by ticks_per_cell {
      was_dark = facts.was_dark(town, tick, tick + ticks_per_cell)
      row.push(if was_dark { run("·", red) } else { run("■", lamplight) })
    }

    page.push(row)
  }

  page
}

// Each story is told in full, but the advice about an event is given only once.
fn stories(history: Journal, facts: Report) -> List<Row> {
  if facts.blackouts.is_empty() { return [[], [heading("Nobody sat in the dark")]] }

  // Towns that went dark together, and for the same causes, share one story.
  entries = report.with_whole_orders(history.entries)
  incidents =
    facts.blackouts.group_by(dark => (dark.start, dark.reason, entries[dark.entry].causes))

  var page: List<Row> = [[], [heading("Why the lights went out")]], told = Set<EntryId>()
  for _, blackouts in incidents {
    page.push([])
    for _, alike in blackouts.group_by(blackout => blackout.end else dawn) {
      page += wrapped("", outage_text(alike), lamplight)
    }

    var story = Set<Entry>()
    for id in history.chain(blackouts[0].entry) {
      entry = entries[id]
      if story.has(entry) { continue }
      text = if id == blackouts[0].entry {
        wording.darkening_text(towns_of(blackouts), blackouts[0].reason)
      } else {
        wording.event_text(entry.event)
      }

      page += wrapped("  {clock_text(entry.tick)}  ", text, white)
      if not told.has(id) { page += advice(entry) }
      story.add(entry)
      told.add(id)
    }
  }

  page
}

fn advice(entry: Entry) -> List<Row> {
  if entry.remedies.is_empty() { return [] }
  options = entry.remedies.map(remedy => wording.remedy_text(remedy)).join(", or ")
  wrapped("         ↳ ", "Would have helped: {options}", cyan)
}

fn towns_of(blackouts: [Blackout]) -> List<Town> {
  Town.all.filter(town => blackouts.any(blackout => blackout.town == town))
}

fn outage_text(alike: [Blackout]) -> Text {
  (names, first) = (wording.town_names(towns_of(alike)), alike[0])
  until = if first.end is some(tick) { clock_text(tick) } else { "dawn" }
  "{names}: dark from {clock_text(first.start)} to {until} ({span_text(first.ticks())})"
}

// The text hangs to the right of `margin`.
fn wrapped(margin: Str, text: Str, color: Color) -> List<Row> {
  indent = margin.char_count()
  var page = List<Row>()
  for line in wrapping.at_spaces(text, F64(columns - indent), part => F64(part.char_count())) {
    page.push([
      run(if page.is_empty() { margin } else { " ".repeat(indent) }, gray),
      run(line, color),
    ])
  }

  page
}
