import ./island { Town }
import ./units { dawn, minutes }

fn dark(town: Town, start: Int, end: Int? = none) -> Blackout {
  Blackout { town, reason: :cut_off, entry: 0, start, end }
}

fn opening(blackouts: [Blackout]) -> Int {
  var look = LookBack(359, blackouts)
  look.to_worst_lead_up()
  look.minute
}

test "a lead-up is 20 minutes before the printed start, or midnight" {
  (start, minute) =
    each((0, 0), (minutes(20) + 3, 0), (minutes(21), 1), (minutes(66) + 3, 46), (dawn, 340))
  expect opening([dark(:harbor, start)]) == minute
}

test "the hospital's first blackout is the worst, however short" {
  expect opening([
    dark(:old_town, minutes(30)),
    dark(:hospital, minutes(50), minutes(50)),
    dark(:hospital, minutes(90)),
  ]) == 30
}

test "otherwise it's the one blackout with the most people times time" {
  // Harbor's is the longest and Old Town has the most people. Sandend's two add up to the most.
  expect opening([
    dark(:harbor, minutes(30), minutes(130)),
    dark(:old_town, minutes(40), minutes(60)),
    dark(:sandend, minutes(50), minutes(110)),
    dark(:sandend, minutes(120), minutes(180)),
    dark(:highfield, minutes(320)),
  ]) == 300
}

test "the earliest wins a tie, and time isn't rounded" {
  harbor = dark(:harbor, minutes(30), minutes(30) + 31)
  expect opening([harbor, dark(:northwick, minutes(50), minutes(50) + 15)]) == 10
  expect opening([harbor, dark(:harbor, minutes(50), minutes(50) + 32)]) == 30
}

test "with no blackout there's no lead-up" { expect opening([]) == 359 }

test "a jump goes to the nearest lead-up on its side, or stays put" {
  starts = [5, 20, 21, 60, 60, 200]
  blackouts = starts.map(start => dark(:harbor, minutes(start) + 1))
  lead_ups = [0, 1, 40, 180]
  for minute in 0..=200 {
    var earlier = LookBack(200, blackouts)
    earlier.step(minute - 200)
    expect earlier.coming().is_empty() != lead_ups.has(minute)
    var later = copy earlier
    earlier.to_earlier_lead_up()
    later.to_later_lead_up()
    expect earlier.minute == (lead_ups.filter(at => at < minute).max() else minute)
    expect later.minute == (lead_ups.filter(at => at > minute).min() else minute)
  }
}
