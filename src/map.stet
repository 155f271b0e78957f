// Draws the towns, generators and lines, each labeled with its key.
import extra/tui { Color, Frame, Style }
import ./island { DieselPlant, Line, Plant, Site, Town }
import ./night { Night }
import ./palette { amber, cyan, gray, green, lamplight, on_land, plate, red }
import ./terrain
import ./units { megawatts }
import ./wording { countdown }

data Point { x: Int, y: Int }

table chart_position(site: Site) -> (Int, Int) {
  :wind         => (12, 2)
  :northwick    => (31, 2)
  :north_diesel => (51, 2)
  :steam        => (10, 7)
  :old_town     => (31, 7)
  :highfield    => (51, 7)
  :hospital     => (71, 7)
  :harbor       => (31, 12)
  :sandend      => (51, 12)
  :south_diesel => (71, 12)
}

fn position(frame: Frame, site: Site) -> Point {
  (x, y) = chart_position(site)
  Point {
    x: x * frame.columns / terrain.chart_columns,
    y: (2 * y + 1) * frame.rows / (2 * terrain.chart_rows),
  }
}

pub fn draw(edit frame: Frame, night: Night) {
  terrain.draw(edit frame, night.tick, night.storm.speed_at(night.tick))
  flows = night.grid.flows()
  for line in Line.all { draw_line(edit frame, night, line, flows[Int(line)]) }
  for town in Town.all { draw_town(edit frame, night, town) }
  draw_steam(edit frame, night)
  draw_wind(edit frame, night)
  draw_diesel(edit frame, night, :north_diesel, fuel_row: -1)
  draw_diesel(edit frame, night, :south_diesel, fuel_row: 2)
}

// The cells of a line, with their glyphs. Every line runs down and then to the right.
fn route(from: Point, to: Point) -> List<(Point, Char)> {
  var cells = List<(Point, Char)>()
  for y in from.y..to.y { cells.push((Point { x: from.x, y }, '│')) }
  for x in from.x..to.x {
    cells.push((Point { x, y: to.y }, if x == from.x { '╰' } else { '─' }))
  }

  cells
}

table broken(glyph: Char) -> Char {
  '│'  => '┆'
  '─'  => '┄'
  else => '·'
}

table arrow(glyph: Char, direction: Int) -> Char {
  '│' | 1  => '↓'
  '│' | -1 => '↑'
  _   | 1  => '→'
  _   | -1 => '←'
  _   | _  => ' '
}

fn draw_line(edit frame: Frame, night: Night, line: Line, flow: Int) {
  cells = route(position(frame, line.from), position(frame, line.to))
  (middle, middle_glyph) = cells[(cells.size + 1) / 2]
  label = line_label(night, line, flow)
  is_closed = night.line_state(line) is :closed
  for step, (point, glyph) in cells {
    has_spark = flow != 0 and (step - night.tick * flow.sign()).floor_mod(8) == 0
    shown = if not is_closed { broken(glyph) } else if has_spark { '•' } else { glyph }
    frame.put(point.x, point.y, "{shown}", on_land(label.color))
  }

  style = if label.is_urgent { plate(label.color) } else { on_land(label.color) }
  put_centered(
    edit frame,
    middle,
    0,
    "{line.letter()}{arrow(middle_glyph, flow.sign())}{label.status}",
    style,
  )
  put_centered(edit frame, middle, 1, label.detail, style)
}

data LineLabel { status: Text, detail: Text = "", color: Color, is_urgent: Bool = false }

fn line_label(night: Night, line: Line, flow: Int) -> LineLabel {
  match night.line_state(line) {
    :closed => {
      // Rounding up means that a line reads over 100% exactly when it's overloaded.
      percent = (flow.abs() * 100).ceil_div(line.rating)
      status = "{percent}%"
      if night.warning(line) is some(left) {
        return LineLabel { status, detail: "trip {countdown(left)}", color: red, is_urgent: true }
      }

      is_live = night.grid.is_live(line.from)
      LineLabel {
        status,
        color: if not is_live { gray } else if percent > 85 { amber } else { green },
      }
    }
    :open => LineLabel { status: "open", color: cyan, is_urgent: true }
    :cooling(until) => LineLabel {
      status: "hot",
      detail: countdown(until - night.tick),
      color: red,
    }
    :under_tree(until) => LineLabel {
      status: "tree",
      detail: countdown(until - night.tick),
      color: red,
    }
  }
}

fn draw_town(edit frame: Frame, night: Night, town: Town) {
  (title, demand) = ("{town.key} {town.title}", megawatts(town.draw(night.demand)))
  if night.is_lit(town) {
    color = if town is :hospital { palette.white } else { lamplight }
    draw_site(edit frame, town.site, title, "{demand} MW", color, is_on: true)
  } else if night.grid.is_live(town.site) {
    draw_site(edit frame, town.site, title, "OFF {demand} MW", cyan)
  } else {
    draw_site(edit frame, town.site, title, "NO POWER", red)
  }
}

fn draw_steam(edit frame: Frame, night: Night) {
  (status, color) = match night.steam.state {
    :running(_) => (output_text(night, :steam), green)
    :tripped => ("↑ relights", red)
    :relighting(left) => ("ready {countdown(left)}", amber)
  }

  draw_site(
    edit frame,
    :steam,
    "↑↓ {Plant.steam.short_title}",
    status,
    color,
    is_on: night.steam.offer() is not none,
  )

  level = night.steam.offer() else return
  order = night.steam.order
  verb = if level < order { "up to" } else if level > order { "down to" } else { "set at" }
  put_centered(
    edit frame,
    position(frame, :steam),
    -1,
    "{verb} {order / 1000}",
    on_land(if level == order { gray } else { amber }),
  )
}

fn draw_wind(edit frame: Frame, night: Night) {
  is_on = night.wind.offer is not none
  (status, color) = if is_on { (output_text(night, :wind), green) } else { ("shut down", red) }
  draw_site(edit frame, :wind, Plant.wind.short_title, status, color, is_on)
}

fn draw_diesel(edit frame: Frame, night: Night, plant: DieselPlant, fuel_row: Int) {
  diesel = night.diesel(plant)
  (status, color) = match diesel.state {
    :running => (output_text(night, plant), green)
    :starting(left) => ("ready {countdown(left)}", amber)
    :stopped if diesel.has_fuel() => ("idle {plant.capacity / 1000} MW", gray)
    :stopped => ("empty", red)
  }

  draw_site(
    edit frame,
    plant.site,
    plant.short_title,
    status,
    color,
    is_on: diesel.state is :running,
  )

  fuel = diesel.fuel_percent()
  put_centered(
    edit frame,
    position(frame, plant.site),
    fuel_row,
    "fuel {fuel}%",
    on_land(if fuel <= 15 { red } else { gray }),
  )
}

fn output_text(night: Night, plant: Plant) -> Text { "{megawatts(night.grid.output(plant))} MW" }

const plate_width = 11

fn draw_site(
  edit frame: Frame,
  site: Site,
  title: Str,
  status: Str,
  color: Color,
  is_on: Bool = false,
) {
  center = position(frame, site)
  title_style = if is_on {
    plate(color)
  } else {
    Style { color: palette.white, background: palette.slate }
  }

  for row, (text, style) in [(title, title_style), (status, palette.on_black(color))] {
    put_centered(edit frame, center, row, " ".repeat(plate_width), style)
    put_centered(edit frame, center, row, text, style)
  }
}

fn put_centered(edit frame: Frame, center: Point, rows_below: Int, text: Str, style: Style) {
  frame.put(center.x - text.char_count() / 2, center.y + rows_below, text, style)
}
