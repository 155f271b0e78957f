import ./island { line_count }
import ./network

test "a number always gives the same storm, and the next gives another" (number: StormNumber) {
  expect Storm(number) == Storm(number)
  expect Storm(number).strikes != Storm(number % max_number + 1).strikes
}

test "the wind passes the cut-out speed only in a squall that was forecast" (number: StormNumber) {
  storm = Storm(number)
  for tick in 1..=dawn {
    if storm.speed_at(tick - 1) < cut_out_speed <= storm.speed_at(tick) {
      expect storm.known_squall(tick - minutes(20))?.start == tick
    }
  }

  expect storm.squalls.all(squall => storm.speed_at(squall.start) >= cut_out_speed)
}

fn standing_at(storm: Storm, tick: Int) -> network.Closed {
  var closed = [true; line_count]
  for strike in storm.strikes {
    if strike.tick <= tick < strike.end() { closed[Int(strike.line)] = false }
  }

  closed
}

test "every storm splits the island, but spares the cable and one of the steam plant's lines" {
  for number in 1..=max_number {
    storm = Storm(number)
    states = storm.strikes.map(strike => standing_at(storm, strike.tick))
    expect states.any(closed => network.pieces(closed).size > 1)
    expect states.all(closed => closed[Int(Line.e)] or closed[Int(Line.h)])
    expect storm.strikes.all(strike => strike.line != :k and 0 < strike.tick < dawn)
  }
}
