// The island's towns, generators and lines. All power is in kilowatts.
//
//     wind ──A── Northwick ──B── north diesel
//                    C                D
//     steam ──E── Old Town ──F── Highfield ──G── Hospital
//       │            I                J              K
//       ╰────H──── Harbor ────L─── Sandend ──M── south diesel
import ./units { Kilowatts, minutes }

pub const site_count = 10
pub const town_count = 6
pub const plant_count = 4
pub const line_count = 13

// A place where lines meet. Each has one town or one generator.
pub type Site =
  | steam
  | wind
  | north_diesel
  | south_diesel
  | northwick
  | old_town
  | highfield
  | harbor
  | sandend
  | hospital

// `demand` is what the town draws at midnight.
pub table Town | title: Str  | key: Char | site: Site | demand: Kilowatts | people: Int {
  northwick    | "Northwick" | '1'       | :northwick | 5000              | 3100
  old_town     | "Old Town"  | '2'       | :old_town  | 8000              | 6400
  highfield    | "Highfield" | '3'       | :highfield | 6000              | 4700
  harbor       | "Harbor"    | '4'       | :harbor    | 6000              | 1500
  sandend      | "Sandend"   | '5'       | :sandend   | 5000              | 2600
  hospital     | "Hospital"  | '6'       | :hospital  | 2000              | 300
}

// Demand rises in steps through the night, as a percentage of what it was at midnight.
pub table Demand | starts_at: Int | percent: Int | reason: Str {
  midnight       | 0              | 100          | "The island sleeps"
  cold           | minutes(105)   | 110          | "Heaters came on"
  early          | minutes(250)   | 118          | "The early shift began"
  morning        | minutes(320)   | 130          | "The island woke up"
}

pub fn Town.draw(self, level: Demand) -> Kilowatts { @demand * level.percent / 100 }

// `inertia` is the gap between supply and demand that moves its frequency a millihertz in a tick.
pub table Plant | title: Str     | short_title: Str | site: Site    | capacity: Kilowatts | inertia: Int {
  steam         | "Steam plant"  | "Steam"          | :steam        | 30_000              | 70
  wind          | "Wind farm"    | "Wind farm"      | :wind         | 13_000              | 25
  north_diesel  | "North diesel" | "N Diesel"       | :north_diesel | 6000                | 20
  south_diesel  | "South diesel" | "S Diesel"       | :south_diesel | 5000                | 20
}

pub fn Site.title(self) -> Str {
  if Town.all.first_where(town => town.site == self) is some(town) { return town.title }
  Plant.all.first_where(plant => plant.site == self)?.title else panic("a site is empty")
}

pub type DieselPlant = Plant where it is :north_diesel | :south_diesel

// A flow is positive from `from` to `to`. Of two paths, the one with more `admittance` takes more
// of the power. A line is overloaded above its `rating`.
pub table Line | from: Site    | to: Site      | admittance: Int | rating: Kilowatts {
  a            | :wind         | :northwick    | 3               | 18_000
  b            | :northwick    | :north_diesel | 2               | 8000
  c            | :northwick    | :old_town     | 3               | 9000
  d            | :north_diesel | :highfield    | 3               | 11_000
  e            | :steam        | :old_town     | 4               | 21_000
  f            | :old_town     | :highfield    | 3               | 10_000
  g            | :highfield    | :hospital     | 2               | 6000
  h            | :steam        | :harbor       | 3               | 18_000
  i            | :old_town     | :harbor       | 2               | 9000
  j            | :highfield    | :sandend      | 2               | 6000
  k            | :hospital     | :south_diesel | 4               | 7000
  l            | :harbor       | :sandend      | 2               | 8000
  m            | :sandend      | :south_diesel | 2               | 6000
}

pub fn Line.letter(self) -> Text { @name.upper_ascii() }

expect Site.all.size == site_count and Town.all.size == town_count
expect Plant.all.size == plant_count and Line.all.size == line_count

test "each site has one town or one generator" {
  site = each(Site.all)
  expect Town.all.count(town => town.site == site) + Plant.all.count(plant => plant.site == site)
    == 1
}
