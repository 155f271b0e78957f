// The page that's shown at dawn, as rows of styled text.
import extra/tui { Color, Run }
import unicode/wrapping
import ./island { Town }
import ./journal { Entry, Journal }
import ./night { Night }
import ./palette { cyan, gray, green, lamplight, on_black, plate, red, white }
import ./report { Blackout, Report, Score }
import ./units { clock_text, dawn, minutes, span_text }
import ./wording

pub type Row = List<Run>

// `best` is the best of the earlier tries at this storm.
pub fn rows(night: Night, best: Score?, columns: Int) -> List<Row> {
  facts = Report(night.journal.entries)
  summary(night, facts, best) + town_table(facts) + stories(night.journal, facts, columns)
}

fn run(text: Str, color: Color = white) -> Run { Run { text, style: on_black(color) } }
fn heading(text: Str) -> Run { Run { text: " {text} ", style: plate(lamplight) } }

fn summary(night: Night, facts: Report, best: Score?) -> List<Row> {
  score = facts.score()
  hospital = if score.kept_hospital {
    run("The hospital stayed lit.", green)
  } else {
    run("The hospital was dark for {span_text(facts.dark_ticks(:hospital))}.", red)
  }

  var page: List<Row> = [
    [heading("Dawn report"), run("  storm {night.storm.number}", gray)],
    [],
    [hospital, run(" {verdict(score.kept_hospital, score.lit_share)}")],
    [run("Islanders had power for {percent(score)} of the night.")],
  ]
  if best is some(earlier) {
    comparison = if score > earlier { "That beats your best" } else { "Your best is still" }
    fate = if earlier.kept_hospital { "with" } else { "without" }
    page.push([run("{comparison} {percent(earlier)}, {fate} the hospital.", gray)])
  }

  page
}

table verdict(kept_hospital: Bool, lit_share: Int) -> Str {
  true  | 960..=1000 => "Most of the island slept through it."
  true  | 850..=959  => "A hard night, well held."
  true  | _          => "The rest of the island paid for it."
  false | _          => "There will be an inquiry."
}

fn percent(score: Score) -> Text { "{score.lit_share / 10}.{score.lit_share % 10}%" }

const ticks_per_cell = minutes(10)

fn town_table(facts: Report) -> List<Row> {
  var scale = ""
  for tick in 0..dawn by minutes(120) {
    scale += clock_text(tick).pad_end(minutes(120) / ticks_per_cell)
  }

  var page: List<Row> = [[], [run("Town       People   In the dark   {scale}dawn", gray)]]
  for town in Town.all {
    time = if facts.stayed_lit(town) { "never" } else { span_text(facts.dark_ticks(town)) }
    var row: Row = [
      run(
        "{town.title.pad_end(11)}{town.people.with_commas().pad_start(6)}{time.pad_start(14)}   "
      ),
    ]
    for tick in 0..dawn by ticks_per_cell {
      was_dark = facts.was_dark(town, tick, tick + ticks_per_cell)
      row.push(if was_dark { run("·", red) } else { run("■", lamplight) })
    }

    page.push(row)
  }

  page
}

// Towns that went dark together, and for the same causes, share one story.
fn incidents(history: Journal, facts: Report) -> List<List<Blackout>> {
  facts.blackouts
    .group_by(blackout => (blackout.start, history.entries[blackout.entry].causes))
    .values()
}

// Each story is told in full, but the advice about an event is given only once.
fn stories(history: Journal, facts: Report, columns: Int) -> List<Row> {
  if facts.blackouts.is_empty() { return [[], [heading("Nobody sat in the dark")]] }

  var page: List<Row> = [[], [heading("Why the lights went out")]], advised = Set<Entry>()
  for blackouts in incidents(history, facts) {
    page.push([])
    for _, alike in blackouts.group_by(blackout => blackout.end else dawn) {
      page += wrapped("", outage_text(alike), lamplight, columns)
    }

    for entry in story(history, blackouts) {
      time = "  {clock_text(entry.tick)}  "
      page += wrapped(time, wording.event_text(entry.event), white, columns)
      if entry.remedies.is_empty() or advised.has(entry) { continue }
      advised.add(entry)
      advice = entry.remedies.map(remedy => wording.remedy_text(remedy)).join(", or ")
      page += wrapped("         ↳ ", "Would have helped: {advice}", cyan, columns)
    }
  }

  page
}

fn outage_text(alike: [Blackout]) -> Text {
  towns = Town.all.filter(town => alike.any(blackout => blackout.town == town))
  (names, first) = (towns.map(town => town.title).join(", "), alike[0])
  until = if first.end is some(tick) { clock_text(tick) } else { "dawn" }
  "{names}: dark from {clock_text(first.start)} to {until} ({span_text(first.ticks())})"
}

// Every event that led to those blackouts, in order. A collapse speaks for the towns that it took.
fn story(history: Journal, blackouts: [Blackout]) -> List<Entry> {
  var told = List<Entry>()
  for id in Set.of(blackouts.flat_map(blackout => history.chain(blackout.entry))).keys().sorted() {
    entry = history.entries[id]
    if entry.event is :went_dark(_, :collapse, _)
        and blackouts.any(blackout => blackout.entry == id) {
      continue
    }

    if told.last() is some(previous) and wording.joined_order(previous, entry) is some(joined) {
      told[told.size - 1] = joined
    } else {
      told.push(entry)
    }
  }

  told
}

// The text hangs to the right of `margin`.
fn wrapped(margin: Str, text: Str, color: Color, columns: Int) -> List<Row> {
  indent = margin.char_count()
  var page = List<Row>()
  for line in wrapping.at_spaces(text, F64(columns - indent), part => F64(part.char_count())) {
    page.push([
      run(if page.is_empty() { margin } else { " ".repeat(indent) }, gray),
      run(line, color),
    ])
  }

  page
}
