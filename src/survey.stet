// The readings of one survey. A reading only gets in through this module, which tests it against
// the ship's tables.
import server/store
import ./lookup { Extent }
import ./point { Mark, Measure, Point }
import ./rounding { is_nearest }
import ./ship { Ship, Tank }
import ./units { Degrees, Density, Depth, Metres, Name, TonnesPerCubicMetre, WaterDensity }
import ./waterline { Drafts, Height, Sides, Tilt }

pub type Reading = Measure where 0 <= it <= 50

// Each point's readings are in the order that they were taken.
pub type Survey { pub readonly readings: Map<Point, List<Reading>> = Map() }
pub Survey is store.Row
pub Survey is Equal

// A value that a tank's columns don't reach, and the headings of the first and the last.
pub data BeyondColumns<D> { tank: Name, value: D, least: D, most: D }

pub type Refusal =
  | outside_table(Extent)
  | mean_draft_outside_table(Metres)
  | trim_outside_table(BeyondColumns<Metres>)
  | list_outside_table(BeyondColumns<Degrees>)
  | impossible_density
  | unknown_tank
  | density_in_tables
  | unknown_reading

pub fn Survey.new() -> Survey { Survey {} }

pub fn Survey.readings_at(self, point: Point) -> [Reading] {
  claim if @readings.get(point) is some(series) { result == series } else { result.is_empty() }

  @readings.get(point) else return []
}

// Whether the latest reading differs from the one before by more than the point's tolerance.
pub fn Survey.disagrees(self, point: Point) -> Bool {
  @readings_at(point) is [.., previous, latest] and (latest - previous).abs() > point.tolerance()
}

// The figure that the calculation uses, which is the mean of the last two readings if they agree.
// Otherwise the latest stands in until it's been repeated, and counts if that repeat is waived.
pub fn Survey.value(self, point: Point) -> Reading? {
  claim (result is none) == @readings_at(point).is_empty()
  claim if result is some(figure) { @gives(point, figure.units) }

  match @readings_at(point) {
    [] => none
    [.., previous, latest] if not @disagrees(point) => (previous + latest).div(2, :half_up)
    [.., latest] => latest
  }
}

// Whether this survey's readings at the point come to `figure`, in ten-thousandths of its unit.
pub spec fn Survey.gives(self, point: Point, figure: Int) -> Bool {
  match @readings_at(point) {
    [] => false
    [.., previous, latest] if agree(point, previous, latest) =>
      is_nearest(figure, previous.units + latest.units, 2)
    [.., latest] => figure == latest.units
  }
}

// The tolerances that README.md gives.
pub spec fn agree(point: Point, first: Measure, second: Measure) -> Bool {
  match point {
    :draft(_) | :tank_level(_) => -0.02 <= second - first <= 0.02
    :water_density | :tank_density(_) => -0.002 <= second - first <= 0.002
  }
}

pub fn Survey.depth(self, point: Point) -> Depth? { Metres.units((try @value(point)).units) }

// Returns none until all six marks have been read.
pub fn Survey.drafts(self) -> Drafts? {
  claim never panics
  claim (result is not none) == every mark: Mark { not @readings_at(:draft(mark)).is_empty() }
  claim if result is some(found) { @gives_drafts(found) }

  Drafts {
    forward: try @sides(:forward_port, :forward_starboard),
    midships: try @sides(:midships_port, :midships_starboard),
    aft: try @sides(:aft_port, :aft_starboard),
  }
}

// Each draft comes from the readings at its own mark.
pub spec fn Survey.gives_drafts(self, drafts: Drafts) -> Bool {
  @gives(:draft(:forward_port), drafts.forward.port.units)
    and @gives(:draft(:forward_starboard), drafts.forward.starboard.units)
    and @gives(:draft(:midships_port), drafts.midships.port.units)
    and @gives(:draft(:midships_starboard), drafts.midships.starboard.units)
    and @gives(:draft(:aft_port), drafts.aft.port.units)
    and @gives(:draft(:aft_starboard), drafts.aft.starboard.units)
}

pub fn Survey.tilt(self, ship: Ship) -> Tilt {
  claim never panics
  claim if @drafts() is some(drafts) {
    result.trim == waterline.of(ship, drafts).trim
      and result.list == waterline.list_of(ship, drafts.midships)
  }

  midships = @sides(:midships_port, :midships_starboard)
  Tilt { trim: @trim(ship), list: midships.map(sides => waterline.list_of(ship, sides)) }
}

fn Survey.trim(self, ship: Ship) -> Height? {
  forward = try @sides(:forward_port, :forward_starboard)
  waterline.trim_of(ship, forward, try @sides(:aft_port, :aft_starboard))
}

fn Survey.sides(self, port: Mark, starboard: Mark) -> Sides? {
  Sides { port: try @depth(:draft(port)), starboard: try @depth(:draft(starboard)) }
}

// Returns the survey with a first reading or a repeat added.
pub fn Survey.with_reading(self, ship: Ship, point: Point, value: Measure) -> Survey {
  claim if succeeds { is_within_tables(ship, point, value) }
  claim if succeeds { result.readings_at(point) == @readings_at(point) + [value] }
  claim if succeeds { result.differs_only_at(self, point) }
  claim if succeeds and @fits(ship) { result.fits(ship) }
  claim if @fits(ship) and is_welcome(ship, point, value) {
    succeeds
      or (point is :draft(_)
        and (fails Refusal.mean_draft_outside_table(_)
          or fails Refusal.trim_outside_table(_)
          or fails Refusal.list_outside_table(_)))
  }

  claim if @takes_reading(ship, point, value) { succeeds }

  @with_series(ship, point, @readings_at(point) + [admit(ship, point, value)])
}

// Returns the survey with one reading replaced. A point's readings are numbered from 1.
pub fn Survey.with_correction(
  self,
  ship: Ship,
  point: Point,
  number: Int,
  value: Measure,
) -> Survey {
  claim if succeeds { is_within_tables(ship, point, value) }
  claim if succeeds {
    result.readings_at(point) == @readings_at(point).with_item_at(number - 1, value)
  }

  claim if succeeds { result.differs_only_at(self, point) }
  claim if succeeds and @fits(ship) { result.fits(ship) }
  claim if @fits(ship)
      and is_welcome(ship, point, value)
      and 1 <= number <= @readings_at(point).size {
    succeeds
      or (point is :draft(_)
        and (fails Refusal.mean_draft_outside_table(_)
          or fails Refusal.trim_outside_table(_)
          or fails Refusal.list_outside_table(_)))
  }

  claim if @takes_correction(ship, point, number, value) { succeeds }

  var series = copy @readings_at(point)
  if not (1 <= number <= series.size) { fail Refusal.unknown_reading }
  series[number - 1] = admit(ship, point, value)
  @with_series(ship, point, series)
}

// These two say what mustn't be refused: a welcome value that leaves the mean draft and the tilt
// within the tables.
pub spec fn Survey.takes_reading(self, ship: Ship, point: Point, value: Measure) -> Bool {
  opaque
  is_welcome(ship, point, value) and any wanted: Survey {
    wanted.differs_only_at(self, point)
      and wanted.readings_at(point) == @readings_at(point) + [value]
      and wanted.floats_within_tables(ship)
  }
}

pub spec fn Survey.takes_correction(
  self,
  ship: Ship,
  point: Point,
  number: Int,
  value: Measure,
) -> Bool {
  opaque
  is_welcome(ship, point, value)
    and 1 <= number <= @readings_at(point).size
    and any wanted: Survey {
      wanted.differs_only_at(self, point)
        and wanted.readings_at(point) == @readings_at(point).with_item_at(number - 1, value)
        and wanted.floats_within_tables(ship)
    }
}

pub spec fn Survey.differs_only_at(self, other: Survey, changed: Point) -> Bool {
  every point: Point {
    point == changed or @readings_at(point) == other.readings_at(point)
  }
}

// Rule 1, for a whole survey. The calculation's lookups rely on it.
pub spec fn Survey.fits(self, ship: Ship) -> Bool {
  opaque
  @floats_within_tables(ship) and every point: Point {
    every reading in @readings_at(point) { is_within_tables(ship, point, reading) }
  }
}

// The mean of two readings is within the tables too.
pub proof fn figures_fit(ship: Ship, survey: Survey) {
  require survey.fits(ship)
  claim every point: Point {
    if survey.value(point) is some(figure) { is_within_tables(ship, point, figure) }
  }

  claim every tank in ship.tanks {
    if survey.depth(:tank_level(tank.name)) is some(level) { lookup.levels_of(tank).has(level) }
  }

  claim every tank in ship.tanks {
    if survey.value(:tank_density(tank.name)) is some(density) { 0.4 <= density <= 1.5 }
  }

  claim if survey.drafts() is some(drafts) {
    extent = lookup.drafts_of(ship)
    extent.has(drafts.midships.port)
      and extent.has(drafts.midships.starboard)
      and extent.has(waterline.of(ship, drafts).mean_draft)
  }

  prove if survey.value(:draft(:midships_port)) is some(figure) {
    is_within_tables(ship, :draft(:midships_port), figure)
  }

  prove if survey.value(:draft(:midships_starboard)) is some(figure) {
    is_within_tables(ship, :draft(:midships_starboard), figure)
  }

  prove every row in ship.hydrostatics { lookup.drafts_of(ship).has(row.draft) }
}

spec fn Survey.floats_within_tables(self, ship: Ship) -> Bool {
  @has_mean_draft_in_table(ship) and every tank in ship.tanks { reaches(tank, @tilt(ship)) }
}

// The tank's columns reach as much of the tilt as is known.
spec fn reaches(tank: Tank, tilt: Tilt) -> Bool {
  (tilt.trim is none or lookup.is_within_columns(tank.trims, tilt.trim))
    and (tilt.list is none or lookup.is_within_columns(tank.lists, tilt.list))
}

spec fn Survey.has_mean_draft_in_table(self, ship: Ship) -> Bool {
  drafts = @drafts() else return true
  rows = ship.hydrostatics
  rows[0].draft <= waterline.of(ship, drafts).mean_draft <= rows[rows.size - 1].draft
}

// Rule 1, for one reading.
pub spec fn is_within_tables(ship: Ship, point: Point, value: Measure) -> Bool {
  match point {
    :draft(_) => (any row in ship.hydrostatics { row.draft.units <= value.units })
      and (any row in ship.hydrostatics { value.units <= row.draft.units })
    :tank_level(name) => any tank in ship.tanks {
      tank.name == name
        and (any row in tank.rows { row.level.units <= value.units })
        and (any row in tank.rows { value.units <= row.level.units })
    }
    :water_density => 0.99 <= value <= 1.05
    :tank_density(_) => 0.4 <= value <= 1.5
  }
}

// A reading that's within the tables, of something that they don't already give.
spec fn is_welcome(ship: Ship, point: Point, value: Measure) -> Bool {
  is_within_tables(ship, point, value)
    and if point is :tank_density(name) {
      any tank in ship.tanks { tank.name == name and tank.density is none }
    }
}

fn admit(ship: Ship, point: Point, value: Measure) -> Reading {
  claim if succeeds { result == value and is_within_tables(ship, point, value) }
  claim succeeds == is_welcome(ship, point, value)

  match point {
    :draft(_) => check_extent(lookup.drafts_of(ship), value)
    :tank_level(name) => check_extent(lookup.levels_of(tank_named(ship, name)), value)
    :water_density => if WaterDensity.of(as_density(value)) is none {
      fail Refusal.impossible_density
    }
    :tank_density(name) => {
      if tank_named(ship, name).density is not none { fail Refusal.density_in_tables }
      if Density.of(as_density(value)) is none { fail Refusal.impossible_density }
    }
  }

  value
}

pub fn as_density(value: Measure) -> TonnesPerCubicMetre { TonnesPerCubicMetre.units(value.units) }

fn tank_named(ship: Ship, name: Str) -> read Tank {
  ship.tanks.first_where(tank => tank.name == name) else fail Refusal.unknown_tank
}

fn check_extent(extent: Extent, value: Measure) {
  if not extent.has(Metres.units(value.units)) { fail Refusal.outside_table(extent) }
}

// Six drafts that are each in the table can still have a mean outside it, once they've been carried
// to the perpendiculars, or tilt the ship beyond a tank's columns.
fn Survey.with_series(self, ship: Ship, point: Point, take series: List<Reading>) -> Survey {
  claim if succeeds { result.readings_at(point) == series }
  claim if succeeds {
    result.differs_only_at(self, point) and result.floats_within_tables(ship)
  }

  claim if point is not :draft(_) and @floats_within_tables(ship) { succeeds }
  claim if fails {
    fails Refusal.mean_draft_outside_table(_)
      or fails Refusal.trim_outside_table(_)
      or fails Refusal.list_outside_table(_)
  }

  // It's only refused if the mean draft or the tilt really would be outside the tables.
  claim every wanted: Survey {
    if wanted.differs_only_at(self, point)
        and wanted.readings_at(point) == old series
        and wanted.floats_within_tables(ship) {
      succeeds
    }
  }

  var changed = copy self
  changed.readings[point] = series
  prove every other: Survey {
    if every mark: Mark {
      other.readings_at(:draft(mark)) == changed.readings_at(:draft(mark))
    } {
      identical(other.drafts(), changed.drafts())
    }
  } by {
    drafts_follow_marks(other, changed)
  }

  if changed.drafts() is some(drafts) {
    mean_draft = waterline.of(ship, drafts).mean_draft
    if not lookup.drafts_of(ship).has(mean_draft) {
      fail Refusal.mean_draft_outside_table(mean_draft)
    }
  }

  tilt = changed.tilt(ship)
  for tank in ship.tanks {
    if beyond_columns(tank, tank.trims, tilt.trim) is some(it) {
      fail Refusal.trim_outside_table(it)
    }

    if beyond_columns(tank, tank.lists, tilt.list) is some(it) {
      fail Refusal.list_outside_table(it)
    }
  }

  changed
}

fn beyond_columns<D: Decimal>(tank: Tank, columns: [D]?, known: D?) -> BeyondColumns<D>? {
  (headings, value) = (try columns, try known)
  if lookup.covers(headings, value) { return none }
  BeyondColumns { tank: tank.name, value, least: headings[0], most: headings[headings.size - 1] }
}

proof fn drafts_follow_marks(first: Survey, second: Survey) {
  claim if every mark: Mark {
    first.readings_at(:draft(mark)) == second.readings_at(:draft(mark))
  } {
    identical(first.drafts(), second.drafts())
  }

  prove every mark: Mark {
    if first.readings_at(:draft(mark)) == second.readings_at(:draft(mark)) {
      first.depth(:draft(mark)) == second.depth(:draft(mark))
    }
  }
}
