// Why each failure happened, for the journal and so for the report. Nothing here changes the
// island. `advance` has notes taken as it goes, and the `explain` methods read them.
part of night

// What an explanation needs that the journal and the grid don't keep.
data Evidence {
  // The generators move at the end of each tick, so this is the last in which they did.
  last_whole_tick: Int = 0,
  drifts: [Drift; site_count] = [Drift {}; site_count],
  // For each line, how things stood in the last of its overloads to reach `early_stage_ticks`.
  early_stages: Map<Line, Stage> = Map(),
}

// Which way a site's frequency is going, and the tick in which it turned that way.
data Drift { trend: Trend = :steady, since: Int = 0 }

const early_stage_ticks = minutes(6)

fn Night.note_overloads(edit self) {
  for line in Line.all {
    if @overloaded_ticks(line) == early_stage_ticks { @evidence.early_stages[line] = @stage() }
  }
}

fn Night.note_drifts(edit self) {
  for piece in @grid.pieces() {
    trend = @grid.balance(piece).trend()
    for site in piece.sites {
      edit drift = @evidence.drifts[Int(site)]
      if drift.trend != trend { drift = Drift { trend, since: @tick - 1 } }
    }
  }
}

fn Night.note_end_of_tick(edit self) { @evidence.last_whole_tick = @tick }

fn Night.stage(self) -> Stage {
  Stage { grid: @grid, demand: @demand, known: @journal.entries.size }
}

fn Night.overload(self, line: Line) -> Overload {
  early: Stage? = if @overloaded_ticks(line) > early_stage_ticks {
    @evidence.early_stages.get(line) else panic("an early stage wasn't kept")
  } else {
    none
  }

  Overload { line, early, end: @stage() }
}

// The tick in which that trouble began.
fn Night.onset(self, trouble: Trouble) -> Int {
  match trouble {
    :overload(line) => @tick - @overloaded_ticks(line)
    :shortage(site) => @drifting_since(site, :sinking)
    :surplus(site) => @drifting_since(site, :rising)
    :no_generator(_) | :split(_) => @tick
  }
}

// A trend that hasn't been noted yet began in this tick.
fn Night.drifting_since(self, site: Site, trend: Trend) -> Int {
  drift = @evidence.drifts[Int(site)]
  if drift.trend == trend { drift.since } else { @tick }
}

fn Night.causes_of(self, trouble: Trouble, since: Int) -> List<EntryId> {
  now = @evidence.last_whole_tick
  if trouble is :overload(line) {
    causes.find_for_overload(@journal, @overload(line), since, now)
  } else {
    causes.find(@journal, @grid, trouble, since, now)
  }
}

data Explanation { causes: List<EntryId> = [], remedies: List<Remedy> = [] }

fn Night.explain(self, trouble: Trouble) -> Explanation {
  Explanation { causes: @causes_of(trouble, @onset(trouble)), remedies: @remedies(trouble) }
}

// If a cut eases some trouble, then what caused that trouble is behind this blackout too.
fn Night.explain_cut(self, town: Town) -> (DarkReason, Explanation) {
  (reason, trouble) = @eased_by_cut(town) else return (:cut_off, Explanation {})
  var why = @explain(trouble)
  why.remedies.retain(remedy => remedy is not :cut_off(_))
  (reason, why)
}

// The worst overload that it eases, or else the town's shortage.
fn Night.eased_by_cut(self, town: Town) -> (DarkReason, Trouble)? {
  lines = Line.all.filter(
    line => @warning(line) is not none and @would_ease(:cut_off(town), :overload(line))
  )
  if lines.max_by(line => strain(@grid, :overload(line))) is some(worst) {
    return (:cut_for_overload(worst), :overload(worst))
  }

  if not @would_ease(:cut_off(town), :shortage(town.site)) { return none }
  (:cut_for_shortage, :shortage(town.site))
}

// A reclose may have helped the rest of a piece, and yet have brought one town into its shortage.
// So each town has the `recloses` that sank it, besides the causes of the `whole` collapse.
data CollapseExplanation { whole: Explanation, recloses: Map<Town, List<EntryId>> }

// `towns` are those that the collapse takes.
fn Night.explain_collapse(self, piece: Piece, towns: [Town]) -> CollapseExplanation {
  // The shortage is judged at a town, since parting a generator from the towns doesn't ease it.
  // It's timed at the piece's first site, whose onset can differ if the two were joined as they
  // sank.
  largest = towns.max_by(town => town.people) else panic("only demand can sink a piece")
  (shortage, since) = (Trouble.shortage(largest.site), @onset(:shortage(piece.sites[0])))
  CollapseExplanation {
    whole: Explanation { causes: @causes_of(shortage, since), remedies: @remedies(shortage) },
    recloses: Map.of(towns, town => (town, @recloses_that_sank(town))),
  }
}

fn Night.recloses_that_sank(self, town: Town) -> List<EntryId> {
  shortage = Trouble.shortage(town.site)
  @causes_of(shortage, @onset(shortage)).filter(id => @journal.entries[id].event is :line_closed(_))
}

// Why that town went dark, where `collapse` is the entry for the whole.
fn CollapseExplanation.for_town(self, town: Town, collapse: EntryId) -> Explanation {
  recloses = @recloses.get(town) else panic("the collapse didn't take that town")
  Explanation { causes: recloses.filter(id => not @whole.causes.has(id)) + [collapse] }
}
