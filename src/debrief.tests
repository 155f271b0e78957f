import random
import ./drawn { play_steps, some_order }
import ./night { Order }
import ./scenes { night_with, obey_at, run_until, switching, tree, walked_away }
import ./storm { Storm, StormNumber }

pub fn plain_text(page: [Row]) -> Text {
  page.map(row => row.map(part => part.text).join("")).join("\n")
}

fn page_text(night: Night) -> Text { plain_text(rows(night, none)) }

// The page's stories, as they're printed.
fn printed_stories(night: Night) -> List<Text> {
  text = page_text(night).cut_text("Why the lights went out").1 else return []
  text.trim().split_text("\n\n").map(story => Text(story))
}

// The same, each with its wrapped lines joined up.
fn story_texts(night: Night) -> List<Text> {
  printed_stories(night).map(story => story.words().list().join(" "))
}

test "the page tells who was dark, for how long and why" {
  var night = night_with([tree(1, :g), tree(5, :i), tree(30, :m)])
  obey_at(edit night, 65, [:switch_line(:g), :switch_town(:hospital)])
  text = page_text(night)
  expect text.contains("The hospital was dark for 35 min.")
  expect text.contains("Hospital      300        35 min   ■■■····■■")
  expect text.contains("Harbor      1,500         never   ■■■■■■■■■")
  expect text.ends_with("""
    Hospital: dark from 00:30 to 01:05 (35 min)
      00:01  A tree fell across line G (Highfield to Hospital)
      00:30  A tree fell across line M (Sandend to South diesel)
      00:30  No running generator could reach Hospital
             ↳ Would have helped: running the south diesel
    """)
}

test "a cascade is told once, for all the towns that it took" {
  var night = night_with([tree(1, :e)])
  run_until(edit night, 360)
  text = page_text(night)
  expect text.count("A tree fell") == 1 and text.count("Line H tripped") == 1
  expect text.contains("Northwick, Old Town, Highfield, Harbor, Sandend, Hospital: dark from")
}

test "a night with no blackout says so" {
  text = page_text(night_with([]))
  expect text.contains("The hospital stayed lit.") and text.contains("Nobody sat in the dark")
}

test "the hospital didn't stay lit if it was off for a moment" {
  var night = night_with([])
  obey_at(edit night, 0, [:switch_town(:hospital); 2])
  expect page_text(night).contains("The hospital was dark for a moment.")
}

test "a moment in the dark at midnight shows in that town's timeline" {
  var night = night_with([])
  obey_at(edit night, 0, [:switch_town(:hospital); 2])
  expect page_text(night).contains("a moment   ·■■■")
}

test "a timeline marks every ten minutes that a blackout touched, and no others" {
  length = each(0, 1, 40, 41)
  for start in 0..=dawn - length {
    facts = Report([
      Entry { tick: start, event: :went_dark(:hospital, :stranded, 2000) },
      Entry { tick: start + length, event: :reconnected(:hospital) },
    ])

    // Dawn itself belongs to the last cell.
    var cells = List.filled(36, "■")
    for tick in start..start + max(length, 1) { cells[min(tick / 40, 35)] = "·" }
    row = town_table(facts).last() else panic("the table is empty")
    expect row[1..].map(cell => cell.text).join("") == cells.join("")
  }
}

test "a second collapse is traced through the first, whose advice isn't repeated" {
  var night = night_with([], gusts_from: 1)
  obey_at(edit night, 20, [:switch_diesel(:south_diesel)])
  obey_at(edit night, 30, [:switch_town(:old_town)])
  run_until(edit night, 90)
  text = page_text(night)
  expect text.count("Gusts shut down") == 2 and text.count("more steam sooner") == 1
}

test "towns that are stranded together share a line" {
  var night = night_with([tree(1, :j), tree(1, :l), tree(2, :g)])
  run_until(edit night, 2)
  expect page_text(night).count("could reach") == 1
  expect page_text(night).contains("could reach Sandend, Hospital")
}

test "a steam order is told whole, even if its first presses did the harm" {
  var night = night_with([tree(30, :c), tree(30, :f), tree(30, :l)])
  obey_at(edit night, 0, [:more_steam; 5])
  run_until(edit night, 90)
  expect page_text(night).count("You ordered steam") == 1
  expect page_text(night).contains("00:00  You ordered steam up from 20 to 30 MW")
}

test "presses that came after a blackout aren't told as a part of its cause" {
  var night = night_with([])
  obey_at(edit night, 0, [:less_steam; 3])
  obey_at(edit night, 7, [:switch_town(:harbor)])
  obey_at(edit night, 8, [:less_steam; 5])
  expect page_text(night).contains("00:00  You ordered steam down from 20 to 14 MW")
}

test "towns that lose their last generator together share a story, with the diesel that ran dry" {
  [first, second] = story_texts(walked_away(9110, [:more_steam, :switch_diesel(:south_diesel)]))
    else panic("there aren't two stories")
  expect first.starts_with("Highfield: dark from 02:03")
  expect second
    == [
      "Northwick, Old Town, Harbor, Sandend, Hospital: dark from 02:53 to dawn (3 h 07 min)",
      "02:20 South diesel ran out of fuel",
      "02:31 Gusts shut down the wind farm",
      "02:39 A tree fell across line E (Steam plant to Old Town)",
      "02:53 Line H tripped after 15 min overloaded, carrying 24.0 MW, rated 18.0",
      "↳ Would have helped: cutting off Old Town, or cutting off Harbor, or cutting off Northwick",
      "02:53 No running generator could reach Northwick, Old Town, Harbor, Sandend, Hospital",
    ].join(" ")
}

test "diesels that were only just stopped are in the story of all the towns of their piece" {
  var night = Night(Storm(7))
  diesels: List<Order> = [:switch_diesel(:north_diesel), :switch_diesel(:south_diesel)]
  obey_at(edit night, 0, diesels)
  obey_at(edit night, 7, diesels + switching([:a, :e, :h]))
  run_until(edit night, 360)
  expect story_texts(night) == [
    [
      "Northwick, Old Town, Highfield, Harbor, Sandend, Hospital: dark from 00:07 to dawn",
      "(5 h 53 min)",
      "00:07 You stopped the north diesel",
      "00:07 You stopped the south diesel",
      "00:07 You opened line A (Wind farm to Northwick)",
      "00:07 You opened line E (Steam plant to Old Town)",
      "00:07 You opened line H (Steam plant to Harbor)",
      "00:07 No running generator could reach",
      "Northwick, Old Town, Highfield, Harbor, Sandend, Hospital",
      "↳ Would have helped: reclosing line E, or reclosing line H, or reclosing line A",
    ].join(" "),
  ]
}

test "towns that are stranded in one pause by different orders keep their own stories" {
  var night = night_with([])
  obey_at(edit night, 0, switching([:g, :m, :j, :l]))
  expect story_texts(night).map(story => Text(story.cut(':').0)) == ["Hospital", "Sandend"]
}

test "a town that has lost its last generator is advised to start one, and not to be cut off" {
  [collapse, stranding] =
    story_texts(walked_away(7, switching([:c, :d]))) else panic("there aren't two stories")
  expect collapse.contains("opened line C") and collapse.contains("opened line D")
  expect stranding.ends_with(
    "00:49 No running generator could reach Northwick ↳ Would have helped: running the north diesel"
  )
}

test "a town that's stranded beside a cold steam plant is advised to relight it" {
  var night = night_with([], gusts_from: 1)
  obey_at(edit night, 20, [:switch_diesel(:south_diesel)])
  obey_at(edit night, 60, [:switch_town(:hospital), :switch_diesel(:south_diesel)])
  [_, stranding] = story_texts(night) else panic("there aren't two stories")
  expect stranding.contains("relighting the steam plant sooner")
}

test "a cut is still offered under a collapse, and lines that only shed a town aren't blamed" {
  expect page_text(walked_away(7, switching([:g, :m]))).ends_with("""
    Hospital: dark from 00:00 to dawn (6 h 00 min)
      00:00  You opened line G (Highfield to Hospital)
      00:00  You opened line M (Sandend to South diesel)
      00:00  No running generator could reach Hospital
             ↳ Would have helped: reclosing line G, or reclosing line M, or
               running the south diesel

    Northwick, Old Town, Highfield, Harbor, Sandend: dark from 01:10 to dawn (4 h
    50 min)
      00:49  Gusts shut down the wind farm
      01:10  Old Town grid collapsed with 30.0 MW wanted, 22.0 made
             ↳ Would have helped: more steam sooner, or running the north diesel,
               or cutting off Old Town
      01:10  Northwick, Old Town, Highfield, Harbor, Sandend went dark
    """)
}

test "a collapse that took one town doesn't advise cutting it off, but one that took five does" {
  var night = Night(Storm(148))
  obey_at(edit night, 0, [:switch_line(:f), :switch_diesel(:south_diesel)])
  obey_at(edit night, 14, [:switch_town(:harbor), :switch_town(:sandend), :switch_town(:hospital)])
  run_until(edit night, 360)
  expect story_texts(night).any(
    story => story.ends_with(
      "helped: reclosing line B, or running the north diesel 01:38 Highfield went dark"
    )
  )
  expect story_texts(walked_away(5253, []))
    .any(story => story.contains("or cutting off Old Town 01:13"))
}

// The hospital's first story, up to that line's trip and the advice for it.
fn told_up_to_trip(night: Night, trip: Str) -> (Text, Text) {
  story = story_texts(night).first_where(text => text.cut(':').0.contains("Hospital"))
    else panic("the hospital stayed lit")
  (before, some(rest)) = story.cut_text(trip) else panic("the story has no such trip")
  (Text(before), Text(rest.cut_text("Would have helped:").1?.cut(':').0 else ""))
}

test "steam that tripped a line is named, with the cut beside it, and less steam is advised" {
  (number, town, trip) = each(
    (1, Town.harbor, "00:36 Line L tripped"),
    (7, Town.old_town, "00:44 Line F tripped"),
    // Here gusts stop the wind farm after the overload has begun, so the steam is needed by the
    // end.
    (7, Town.harbor, "00:57 Line F tripped"),
  )
  orders = List.filled(5, Order.more_steam) + [:switch_town(town)]
  (before, advised) = told_up_to_trip(walked_away(number, orders), trip)
  expect before.contains("00:00 You ordered steam up from 20 to 30 MW")
  expect before.contains("00:00 You cut off {town.title}") and before.contains("A tree fell")
  expect advised.contains("less steam sooner")
}

test "two cuts that tripped a line between them are both named" {
  (number, trip) = each((66, "00:39 Line F tripped"), (24, "00:37 Line L tripped"))
  night = walked_away(number, [:switch_town(:old_town), :switch_town(:harbor)])
  before = told_up_to_trip(night, trip).0
  expect before.contains("You cut off Old Town") and before.contains("You cut off Harbor")
}

// A night of orders at random, with the ticks that each town was seen to spend in the dark, or none
// if it was never seen dark, even within a pause.
fn watched_night(number: StormNumber) -> (Night, List<Int?>) {
  var rng = random.new(number), seen: List<Int?> = [none; island.town_count]
  night = play_steps(
    Night(Storm(number)),
    now => if rng.below(if now.tick < 8 { 3 } else { 40 }) == 0 {
      some_order(edit rng)
    } else {
      none
    },
    step => for at, town in Town.all {
      if step.order is none and seen[at] is some(ticks) and not step.before.is_lit(town) {
        seen[at] = ticks + 1
      }

      if not step.after.is_lit(town) and seen[at] is none { seen[at] = 0 }
    },
  )

  (night, seen)
}

// Written out again, so as not to share a slip with `span_text`.
fn expected_span(ticks: Int) -> Text {
  (hours, rest) = ((ticks + 3) / 240, (ticks + 3) % 240 / 4)
  if ticks == 0 {
    "a moment"
  } else if hours == 0 {
    "{rest} min"
  } else {
    "{hours} h {rest.zero_pad(2)} min"
  }
}

test "the page prints the times in the dark that the player saw" (number: StormNumber) {
  (night, seen) = watched_night(number)
  text = page_text(night)
  for at, town in Town.all {
    row = text.lines().first_where(line => line.starts_with(town.title))
      else panic("a town has no row")
    expect row.contains("  {seen[at].map(expected_span) else "never"}  ")
  }

  hospital = seen[Int(Town.hospital)]
  expect text.contains("The hospital stayed lit.") == (hospital is none)
  if hospital is some(ticks) {
    expect text.contains("The hospital was dark for {expected_span(ticks)}.")
  }
}

// A story's lines, without its advice, which is given only the first time that an event is told.
fn told_events(story: Text) -> List<Text> {
  var told = List<Text>(), is_advice = false
  for line in story.lines() {
    if line.trim().starts_with("↳") { is_advice = true }
    if line.starts_with("  0") {
      told.push(line.trim())
      is_advice = false
    } else if not is_advice and edit told.last() is some(last) {
      last += " {line.trim()}"
    }
  }

  told.map(line => line.replace("  ", " "))
}

test "every blackout has a story on the page, with the events of its chain and no others" (
  number: StormNumber,
) {
  night = watched_night(number).0
  entries = night.journal.entries
  printed = printed_stories(night).map(told_events)
  for id, entry in entries {
    :went_dark(town, _, _) = entry.event else continue
    causes = night.journal.chain(id).filter(cause => cause != id).map(cause => entries[cause])

    // Presses of a steam key are joined up, which other tests check.
    var expected = List<Text>()
    for cause in causes {
      if cause.event is :steam_ordered(_, _) { continue }
      _ = expected.push_unique("{clock_text(cause.tick)} {wording.event_text(cause.event)}")
    }

    expect printed.any(story => {
      (earlier, ending) = (story[..story.size - 1], story[story.size - 1])
      var others = List<Text>()
      for line in earlier {
        if not line.contains("You ordered steam") { _ = others.push_unique(line) }
      }

      ending.starts_with(clock_text(entry.tick))
        and ending.contains(town.title)
        and others == expected
        and earlier.any(line => line.contains("You ordered steam"))
          == causes.any(cause => cause.event is :steam_ordered(_, _))
    })
  }
}

// For half an hour, steam is ordered one way a press at a time, among other orders.
fn night_of_slow_presses(number: StormNumber) -> Night {
  var night = Night(Storm(number)), rng = random.new(number)
  press: Order = if rng.below(2) == 0 { :more_steam } else { :less_steam }
  for minute in 0..30 {
    run_until(edit night, minute)
    if rng.below(2) == 0 { continue }
    night.obey(if rng.below(3) > 0 { press } else { some_order(edit rng) }) catch _ {}
  }

  run_until(edit night, 90)
  night
}

test "a story runs forward, and a steam order in it was complete before its next line" {
  night = night_of_slow_presses(each(1..=40))
  for story in printed_stories(night).map(told_events) {
    for at in 1..story.size {
      (line, time, next_time) = (story[at - 1], story[at - 1][..5], story[at][..5])
      expect time <= next_time
      if not line.contains("You ordered steam") { continue }
      expect night.journal.entries.any(
        entry => entry.event is :steam_ordered(_, to)
          and line.ends_with(" to {to / 1000} MW")
          and time <= clock_text(entry.tick) <= next_time
      )
    }
  }
}

test "a comparison lists just the towns whose printed times differ" {
  (before, after) = (
    report_of([(:northwick, 1), (:old_town, 4), (:sandend, 8)]),
    report_of([(:northwick, 4), (:old_town, 5), (:hospital, 0)]),
  )
  expect changes(before, after).map(row => row[0].text) == [
    "Before you went back: 99.8%, with the hospital.",
    "  Old Town: time in the dark went from 1 min to 2 min",
    "  Sandend: time in the dark went from 2 min to never",
    "  Hospital: time in the dark went from never to a moment",
  ]
}

// Each of these towns is dark for that many ticks.
fn report_of(spans: [(Town, Int)]) -> Report {
  Report {
    blackouts: spans.map(((town, end)) => Blackout {
      town,
      reason: :cut_off,
      entry: 0,
      start: 0,
      end,
    }),
  }
}
