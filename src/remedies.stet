// What the dispatcher could have done about a failure, for the report to suggest.
part of night

// Each was open to them, and takes at least a quarter off the trouble on a copy of the grid. The
// best come first, but cutting off a town is the last resort.
fn Night.remedies(self, trouble: Trouble) -> List<Remedy> {
  // No cut is offered where there's no generator left.
  claim if trouble is :no_generator(site) and not @grid.is_live(site) {
    every remedy in result { remedy is not :cut_off(_) }
  }

  // A cut that's offered for a shortage leaves some other town in that piece to keep its light.
  claim every remedy in result { @leaves_a_town_lit(remedy, trouble) }

  var options = List<Remedy>()
  for line in Line.all {
    if @line_state(line) is :open { options.push(:reclose(line)) }
  }

  for plant, diesel in @diesels {
    if diesel.offer() is none and diesel.has_fuel() { options.push(:start(plant)) }
  }

  if @steam.offer() is not none {
    options += [:more_steam, :less_steam]
  } else if @had_time_to_relight() {
    options.push(:start(:steam))
  }

  options += Town.all
    .filter(town => @is_worth_cutting(town, trouble))
    .map(town => Remedy.cut_off(town))

  prove every remedy in options { @leaves_a_town_lit(remedy, trouble) }

  actual = strain(@grid, trouble)
  var helpful = options.filter(
    remedy => @strain_with(remedy, trouble) * 4 <= actual * 3 and @would_ease(remedy, trouble)
  )

  // Of the ways to get a generator back, the best leaves the towns least short.
  measure: Trouble = if trouble is :no_generator(site) { :shortage(site) } else { trouble }
  helpful.sort_by(remedy => (remedy is :cut_off(_), @strain_with(remedy, measure)))

  // If spare steam overloaded a line, the other advice mustn't crowd that out.
  if not helpful.first_items(max_remedies).has(:less_steam)
      and trouble is :overload(line)
      and @overload(line).is_from_spare_steam() {
    helpful.insert(0, :less_steam)
  }

  helpful.first_items(max_remedies)
}

spec fn Night.leaves_a_town_lit(self, remedy: Remedy, trouble: Trouble) -> Bool {
  (:cut_off(town), :shortage(site)) = (remedy, trouble) else return true
  any other: Town {
    other != town and @is_lit(other) and @grid.piece_at(site).has(other.site)
  }
}

const max_remedies = 3

// A cut that ends a shortage is no help unless some other town then stays lit.
fn Night.is_worth_cutting(self, town: Town, trouble: Trouble) -> Bool {
  claim if result { @leaves_a_town_lit(:cut_off(town), trouble) }

  if not @is_lit(town) or town is :hospital { return false }
  :shortage(site) = trouble else return true
  piece = @grid.piece_at(site)
  Town.all.any(other => other != town and @is_lit(other) and piece.has(other.site))
}

fn Night.had_time_to_relight(self) -> Bool {
  trip = @journal.entries.last_where(entry => entry.event is :plant_stopped(:steam, _, _))
    else panic("only a trip stops the steam plant")
  @tick - trip.tick > relight_ticks
}

fn Night.would_ease(self, remedy: Remedy, trouble: Trouble) -> Bool {
  @strain_with(remedy, trouble) < strain(@grid, trouble)
    and is_felt(trouble, @grid, with_remedy(@grid, remedy))
}

fn Night.strain_with(self, remedy: Remedy, trouble: Trouble) -> Int {
  strain(with_remedy(@grid, remedy), trouble)
}

fn with_remedy(take changed: Grid, remedy: Remedy) -> Grid {
  match remedy {
    :reclose(line) => changed.closed[Int(line)] = true
    :start(:steam) => changed.offers[Int(Plant.steam)] = steam_minimum
    :start(plant) => changed.offers[Int(plant)] = plant.capacity
    :more_steam => changed.offers[Int(Plant.steam)] = Plant.steam.capacity
    :less_steam => changed.ease_steam(steam_minimum)
    :cut_off(town) => changed.demands[Int(town)] = 0
  }

  changed.synchronize()
  changed
}
