// Reading a ship's tables. A value between two rows lies on the straight line that joins them.
// Beyond the first and last rows there's no value.
import ./rounding { is_nearest }
import ./ship { HydrostaticRow, Ship, Tank, TankRow }
import ./units { CubicMetres, Depth, Metres, Volume }
import ./waterline { Tilt }

// The depths that a table covers, including both ends.
pub data Extent { least: Depth, most: Depth }

pub fn Extent.has(self, depth: Metres) -> Bool { @least <= depth <= @most }

pub fn drafts_of(ship: Ship) -> Extent {
  rows = ship.hydrostatics
  Extent { least: rows[0].draft, most: rows[rows.size - 1].draft }
}

pub fn levels_of(tank: Tank) -> Extent {
  Extent { least: tank.rows[0].level, most: tank.rows[tank.rows.size - 1].level }
}

pub fn hydrostatics_at(ship: Ship, draft: Metres) -> HydrostaticRow? {
  claim never panics
  claim (result is not none)
    == (ship.hydrostatics[0].draft <= draft
      and draft <= ship.hydrostatics[ship.hydrostatics.size - 1].draft)
  claim if result is some(found) { found.draft == draft }
  claim if result is some(found) {
    any i in 1..ship.hydrostatics.size {
      ship.hydrostatics[i - 1].draft <= draft <= ship.hydrostatics[i].draft
        and ship.hydrostatics[i - 1].displacement
          <= found.displacement
          <= ship.hydrostatics[i].displacement
    }
  }

  claim if result is some(found) { is_from_table(ship, draft, found) }

  if not drafts_of(ship).has(draft) { return none }
  rows = ship.hydrostatics
  next = max(rows.partition_point(row => row.draft < draft), 1)
  (below, above) = (rows[next - 1], rows[next])
  share = share_of(draft, below.draft, above.draft)
  HydrostaticRow {
    draft,
    displacement: share.between(below.displacement, above.displacement),
    tpc: share.between(below.tpc, above.tpc),
    lcf: share.between(below.lcf, above.lcf),
    mtc: share.between(below.mtc, above.mtc),
  }
}

// Each of `found`'s figures is on the line between the two rows around `draft`.
pub spec fn is_from_table(ship: Ship, draft: Metres, found: HydrostaticRow) -> Bool {
  found.draft == draft and any i in 1..ship.hydrostatics.size {
    is_between_rows(ship.hydrostatics[i - 1], ship.hydrostatics[i], found)
  }
}

spec fn is_between_rows(
  below: HydrostaticRow,
  above: HydrostaticRow,
  found: HydrostaticRow,
) -> Bool {
  (part, whole) = (found.draft.units - below.draft.units, above.draft.units - below.draft.units)
  is_on_line(
    found.displacement.units, below.displacement.units, above.displacement.units, part, whole,
  )
    and is_on_line(found.tpc.units, below.tpc.units, above.tpc.units, part, whole)
    and is_on_line(found.lcf.units, below.lcf.units, above.lcf.units, part, whole)
    and is_on_line(found.mtc.units, below.mtc.units, above.mtc.units, part, whole)
}

// Whether `value` is within a tank's columns, including the two at the ends.
pub fn covers<D: Decimal>(headings: [D], value: D) -> Bool {
  headings[0] <= value <= headings[headings.size - 1]
}

// Returns none beyond the table's rows or columns, or if it needs a part of `tilt` that's missing.
pub fn volume_at(tank: Tank, level: Metres, tilt: Tilt) -> Volume? {
  claim never panics
  claim (result is not none) == (is_within_rows(tank, level) and is_within_columns(tank, tilt))
  claim if result is some(volume) { is_volume_at(tank, level, tilt, volume) }

  if not levels_of(tank).has(level) { return none }
  trims = tank.trims else return in_column(tank, level, 0)
  trim = try tilt.trim
  if not covers(trims, trim) { return none }
  next = max(trims.partition_point(heading => heading < trim), 1)
  share_of(trim, trims[next - 1], trims[next])
    .between(in_column(tank, level, next - 1), in_column(tank, level, next))
}

spec fn is_within_rows(tank: Tank, level: Metres) -> Bool {
  tank.rows[0].level <= level <= tank.rows[tank.rows.size - 1].level
}

pub spec fn is_within_columns(tank: Tank, tilt: Tilt) -> Bool {
  if tank.trims is some(trims) {
    tilt.trim is some(trim) and trims[0] <= trim <= trims[trims.size - 1]
  }
}

// `volume` is on the line between the table's figures for `level` in the two columns around the
// trim.
pub spec fn is_volume_at(tank: Tank, level: Metres, tilt: Tilt, volume: Volume) -> Bool {
  trims = tank.trims else return is_in_column(tank, level, 0, volume.units)
  tilt.trim is some(trim) and any j in 1..trims.size {
    (part, whole) = (trim.units - trims[j - 1].units, trims[j].units - trims[j - 1].units)
    any first: Int {
      any second: Int {
        is_in_column(tank, level, j - 1, first)
          and is_in_column(tank, level, j, second)
          and is_on_line(volume.units, first, second, part, whole)
      }
    }
  }
}

fn in_column(tank: Tank, level: Metres, column: Int) -> CubicMetres {
  require levels_of(tank).has(level)
  claim is_in_column(tank, level, column, result.units)

  next = max(tank.rows.partition_point(row => row.level < level), 1)
  (below, above) = (tank.rows[next - 1], tank.rows[next])
  share_of(level, below.level, above.level)
    .between(figure_in(below, column), figure_in(above, column))
}

fn figure_in(row: TankRow, column: Int) -> CubicMetres {
  row.volume_in(column) else panic("each row has a figure in each column")
}

// `litres` is on the line between the column's figures in the two rows around `level`.
spec fn is_in_column(tank: Tank, level: Metres, column: Int, litres: Int) -> Bool {
  any i in 1..tank.rows.size {
    (below, above) = (tank.rows[i - 1], tank.rows[i])
    (part, whole) = (level.units - below.level.units, above.level.units - below.level.units)
    below.volume_in(column) is some(first)
      and above.volume_in(column) is some(second)
      and is_on_line(litres, first.units, second.units, part, whole)
  }
}

// `value` is the weighted mean that's `part / whole` of the way from `first` to `second`.
spec fn is_on_line(value: Int, first: Int, second: Int, part: Int, whole: Int) -> Bool {
  0 <= part <= whole and is_nearest(value, first * (whole - part) + second * part, whole)
}

// How far a value is from one row or column toward the next.
data Share { part: Int, whole: Int } where 0 <= part <= whole, whole > 0

fn share_of<D: Decimal>(value: D, first: D, second: D) -> Share {
  Share { part: value.units - first.units, whole: second.units - first.units }
}

fn Share.between<D: Decimal>(self, first: D, second: D) -> D {
  claim min(first, second) <= result <= max(first, second)
  claim if @part == 0 { result == first }
  claim if @part == @whole { result == second }
  claim is_on_line(result.units, first.units, second.units, @part, @whole)

  step = (second.units - first.units).mul_div(@part, @whole, :half_up)
    else panic("a share is no larger than the whole")
  D.units(first.units + step)
}
