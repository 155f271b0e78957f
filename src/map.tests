import ./scenes { night_with, run_until, tree }

fn drawn(night: Night, size: (Int, Int) = (80, 16)) -> Text {
  var frame = Frame(size)
  draw(edit frame, night)
  frame.text()
}

test "every line runs down and to the right, as `route` takes for granted" {
  line = each(Line.all)
  (from, to) = (chart_position(line.from), chart_position(line.to))
  expect from.0 <= to.0 and from.1 <= to.1
}

test "every town and line shows its key, at any size" {
  var night = night_with([])
  for line in Line.all { night.obey(:switch_line(line)) }
  text = drawn(night, each((80, 16), (81, 17), (133, 35), (240, 62)))
  expect Town.all.all(town => text.contains("{town.key} {town.title}"))
  expect Line.all.all(line => text.contains("{line.letter()} open"))
  expect text.count("NO POWER") == Town.all.size
}

test "an overload shows its load and a countdown" {
  var night = night_with([tree(1, :e)])
  run_until(edit night, 2)
  text = drawn(night)
  expect text.contains("E tree") and text.contains("59s")
  expect text.contains("H→112%") and text.contains("trip 24s")
}

test "no label hides another's countdown" {
  var night = night_with(Line.all.map(line => tree(1, line)))
  run_until(edit night, 2)
  expect drawn(night, (each(80..84), each(16..24))).count("59s") == Line.all.size
}
