// The game's colors. Whatever a color says is also said in words, for terminals that have none.
import extra/tui { Color, Frame, Run, Style }

pub const sea = Color.numbered(17)
pub const land = Color.numbered(234)
pub const black = Color.numbered(16)
pub const white = Color.numbered(255)
pub const gray = Color.numbered(246)
pub const slate = Color.numbered(238)
pub const forest = Color.numbered(22)
pub const rain = Color.numbered(61)
pub const green = Color.numbered(78)
pub const amber = Color.numbered(214)
pub const red = Color.numbered(203)
pub const cyan = Color.numbered(81)
pub const lamplight = Color.numbered(222)

pub fn on_land(color: Color) -> Style { Style { color, background: land } }
pub fn on_black(color: Color) -> Style { Style { color, background: black } }

// Dark letters on a colored plate. It's drawn in reverse, so that it's still a plate without color.
pub fn plate(color: Color) -> Style {
  Style { color, background: black, reverse: true, bold: true }
}

pub fn clear(edit frame: Frame) {
  for row in 0..frame.rows {
    frame.put(0, row, " ".repeat(frame.columns), on_black(white))
  }
}

// A row of keys, each with what it does.
pub fn key_hints(hints: [(Str, Str)]) -> List<Run> {
  var runs = List<Run>()
  for (key, action) in hints {
    runs.push(Run { text: " {key}", style: Style { ..on_black(cyan), bold: true } })
    runs.push(Run { text: " {action} ", style: on_black(gray) })
  }

  runs
}
