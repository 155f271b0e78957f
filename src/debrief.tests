import ./scenes { night_with, run_until, tree }

fn page_text(night: Night) -> Text {
  rows(night, none).map(row => row.map(part => part.text).join("")).join("\n")
}

test "the page tells who was dark, for how long and why" {
  var night = night_with([tree(1, :g), tree(5, :i), tree(30, :m)])
  run_until(edit night, 65)
  night.obey(:switch_line(:g))
  night.obey(:switch_town(:hospital))
  text = page_text(night)
  expect text.contains("The hospital was dark for 35 min.")
  expect text.contains("Hospital      300        35 min   ■■■····■■")
  expect text.contains("Harbor      1,500         never   ■■■■■■■■■")
  expect text.ends_with("""
    Hospital: dark from 00:30 to 01:05 (35 min)
      00:01  A tree fell across line G (Highfield to Hospital)
      00:30  A tree fell across line M (Sandend to South diesel)
      00:30  No running generator could reach Hospital
             ↳ Would have helped: running the south diesel
    """)
}

test "a cascade is told once, for all the towns that it took" {
  var night = night_with([tree(1, :e)])
  run_until(edit night, 360)
  text = page_text(night)
  expect text.count("A tree fell") == 1 and text.count("Line H tripped") == 1
  expect text.contains("Northwick, Old Town, Highfield, Harbor, Sandend, Hospital: dark from")
}

test "a night with no blackout says so" {
  text = page_text(night_with([]))
  expect text.contains("The hospital stayed lit.") and text.contains("Nobody sat in the dark")
}

test "the hospital didn't stay lit if it was off for a moment" {
  var night = night_with([])
  for _ in 0..2 { night.obey(:switch_town(:hospital)) }
  expect page_text(night).contains("The hospital was dark for a moment.")
}

test "a second collapse is traced through the first, whose advice isn't repeated" {
  var night = night_with([], gusts_from: 1)
  run_until(edit night, 20)
  night.obey(:switch_diesel(:south_diesel))
  run_until(edit night, 30)
  night.obey(:switch_town(:old_town))
  run_until(edit night, 90)
  text = page_text(night)
  expect text.count("Gusts shut down") == 2 and text.count("more steam sooner") == 1
}

test "towns that are stranded together share a line" {
  var night = night_with([tree(1, :j), tree(1, :l), tree(2, :g)])
  run_until(edit night, 2)
  expect page_text(night).count("could reach") == 1
  expect page_text(night).contains("could reach Sandend, Hospital")
}

test "a steam order is told whole, even if its first presses did the harm" {
  var night = night_with([tree(30, :c), tree(30, :f), tree(30, :l)])
  for _ in 0..5 { night.obey(:more_steam) }
  run_until(edit night, 90)
  expect page_text(night).count("You ordered steam") == 1
  expect page_text(night).contains("00:00  You ordered steam up from 20 to 30 MW")
}
