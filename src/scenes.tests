// Hand-made weather for tests.
import ./island { Line }
import ./journal { Event }
import ./night { Night }
import ./storm { Storm, Strike, WindSpeed }
import ./units { dawn, minutes }

// A tree that falls in that minute, and lies there for an hour.
pub fn tree(minute: Int, line: Line) -> Strike {
  Strike { tick: minutes(minute), line, debris: :tree(minutes(minute + 60)) }
}

// A night with a steady wind and just these strikes. Gusts begin in the minute `gusts_from`.
pub fn night_with(strikes: [Strike], gusts_from: Int = dawn) -> Night {
  speeds = List.filled_by(361, minute => WindSpeed(if minute >= gusts_from { 100 } else { 50 }))
  Night(Storm { number: 1, squalls: [], strikes, speeds })
}

pub fn run_until(edit night: Night, minute: Int) {
  while night.tick < minutes(minute) { night.advance() }
}

pub fn events(night: Night) -> List<Event> { night.journal.entries.map(entry => entry.event) }
