// Reading a ship's tables. A value between two rows lies on the straight line that joins them.
// Beyond the first and last rows there's no value.
import ./rounding { is_nearest }
import ./ship { HydrostaticRow, Ship, Tank, TankRow }
import ./units { CubicMetres, Depth, Metres, Volume }
import ./waterline { Angle, Height, Tilt }

// The depths that a table covers, including both ends.
pub data Extent { least: Depth, most: Depth }

pub fn Extent.has(self, depth: Metres) -> Bool { @least <= depth <= @most }

pub fn drafts_of(ship: Ship) -> Extent {
  rows = ship.hydrostatics
  Extent { least: rows[0].draft, most: rows[rows.size - 1].draft }
}

pub fn levels_of(tank: Tank) -> Extent {
  Extent { least: tank.rows[0].level, most: tank.rows[tank.rows.size - 1].level }
}

pub fn hydrostatics_at(ship: Ship, draft: Metres) -> HydrostaticRow? {
  claim never panics
  claim (result is not none)
    == (ship.hydrostatics[0].draft <= draft
      and draft <= ship.hydrostatics[ship.hydrostatics.size - 1].draft)
  claim if result is some(found) {
    any i in 1..ship.hydrostatics.size {
      ship.hydrostatics[i - 1].draft <= draft <= ship.hydrostatics[i].draft
        and ship.hydrostatics[i - 1].displacement
          <= found.displacement
          <= ship.hydrostatics[i].displacement
    }
  }

  claim if result is some(found) { is_from_table(ship, draft, found) }

  if not drafts_of(ship).has(draft) { return none }
  rows = ship.hydrostatics
  next = max(rows.partition_point(row => row.draft < draft), 1)
  (below, above) = (rows[next - 1], rows[next])
  share = share_of(draft, below.draft, above.draft)
  HydrostaticRow {
    draft,
    displacement: share.between(below.displacement, above.displacement),
    tpc: share.between(below.tpc, above.tpc),
    lcf: share.between(below.lcf, above.lcf),
    mtc: share.between(below.mtc, above.mtc),
  }
}

// Each of `found`'s figures is on the line between the two rows around `draft`.
pub spec fn is_from_table(ship: Ship, draft: Metres, found: HydrostaticRow) -> Bool {
  found.draft == draft and any i in 1..ship.hydrostatics.size {
    is_between_rows(ship.hydrostatics[i - 1], ship.hydrostatics[i], found)
  }
}

spec fn is_between_rows(
  below: HydrostaticRow,
  above: HydrostaticRow,
  found: HydrostaticRow,
) -> Bool {
  (part, whole) = (found.draft.units - below.draft.units, above.draft.units - below.draft.units)
  is_on_line(
    found.displacement.units, below.displacement.units, above.displacement.units, part, whole,
  )
    and is_on_line(found.tpc.units, below.tpc.units, above.tpc.units, part, whole)
    and is_on_line(found.lcf.units, below.lcf.units, above.lcf.units, part, whole)
    and is_on_line(found.mtc.units, below.mtc.units, above.mtc.units, part, whole)
}

// Whether `value` is within a tank's columns, including the two at the ends.
pub fn covers<D: Decimal>(headings: [D], value: D) -> Bool {
  headings[0] <= value <= headings[headings.size - 1]
}

// The volume once it's corrected for trim and list. Returns none beyond the table's rows or
// columns, or if it needs a part of `tilt` that's missing.
pub fn volume_at(tank: Tank, level: Metres, tilt: Tilt) -> Volume? {
  claim never panics
  claim (result is not none)
    == (is_within_rows(tank, level)
      and is_within_columns(tank.trims, tilt.trim)
      and is_within_columns(tank.lists, tilt.list))
  claim if result is some(volume) {
    upright_volume_at(tank, level, tilt.trim) is some(upright)
      and is_corrected_for_list(tank, level, tilt.list, upright, volume)
  }

  // Whatever the corrections are, a tank never holds more than its table has room for.
  claim if result is some(volume) { has_room_for(tank, volume) }

  upright = try upright_volume_at(tank, level, tilt.trim)
  lists = tank.lists else return upright
  correction = try between_columns(tank, :correction, level, lists, try tilt.list)
  (upright + correction).clamp(0, largest_volume(tank))
}

// The volume before any correction for list.
pub fn upright_volume_at(tank: Tank, level: Metres, trim: Height?) -> Volume? {
  claim never panics
  claim (result is not none)
    == (is_within_rows(tank, level) and is_within_columns(tank.trims, trim))
  claim if result is some(volume) { is_upright_volume(tank, level, trim, volume) }

  if not levels_of(tank).has(level) { return none }
  trims = tank.trims else return in_column(tank, :volume, level, 0)
  try between_columns(tank, :volume, level, trims, try trim)
}

spec fn is_within_rows(tank: Tank, level: Metres) -> Bool {
  tank.rows[0].level <= level <= tank.rows[tank.rows.size - 1].level
}

// A table that has no such columns doesn't need the value.
pub spec fn is_within_columns<D: Decimal>(columns: [D]?, known: D?) -> Bool {
  headings = columns else return true
  known is some(value) and headings[0] <= value <= headings[headings.size - 1]
}

pub spec fn is_upright_volume(tank: Tank, level: Metres, trim: Height?, volume: Volume) -> Bool {
  trims = tank.trims else return is_in_column(tank, :volume, level, 0, volume.units)
  trim is some(value) and is_between_columns(tank, :volume, level, trims, value, volume.units)
}

// `volume` is `upright` plus the table's correction, cut short at zero and at the largest volume.
pub spec fn is_corrected_for_list(
  tank: Tank,
  level: Metres,
  list: Angle?,
  upright: Volume,
  volume: Volume,
) -> Bool {
  lists = tank.lists else return volume == upright
  list is some(angle) and any correction: Int {
    is_between_columns(tank, :correction, level, lists, angle, correction) and any largest: Volume {
      is_largest(tank, largest)
        and volume.units == min(max(upright.units + correction, 0), largest.units)
    }
  }
}

spec fn is_largest(tank: Tank, volume: Volume) -> Bool {
  has_room_for(tank, volume) and every row in tank.rows {
    every column: Int {
      if row.volume_in(column) is some(other) { other <= volume }
    }
  }
}

pub spec fn has_room_for(tank: Tank, volume: Volume) -> Bool {
  any row in tank.rows {
    any column: Int { row.volume_in(column) is some(room) and volume <= room }
  }
}

// Each column is at its largest in the row where the tank is fullest.
fn largest_volume(tank: Tank) -> Volume {
  claim is_largest(tank, result)

  fullest = tank.rows[if tank.is_by_ullage() { 0 } else { tank.rows.size - 1 }]
  (fullest.volumes?.max() else fullest.volume) else panic("each row has a volume")
}

// A tank's columns of volumes are headed by trims, and its columns of corrections by angles of
// list.
type Figure = volume | correction

fn between_columns<D: Decimal>(
  tank: Tank,
  figure: Figure,
  level: Metres,
  headings: [D],
  value: D,
) -> CubicMetres? {
  proved require is_within_rows(tank, level) and headings.size >= 2
  proved require every heading in headings { -1_000_000 <= heading.units <= 1_000_000 }
  proved require every i in 1..headings.size { headings[i - 1] < headings[i] }
  proved require has_columns(tank, figure, headings.size)
  claim never panics
  claim (result is not none) == (headings[0] <= value <= headings[headings.size - 1])
  claim if result is some(found) {
    is_between_columns(tank, figure, level, headings, value, found.units)
      and is_possible(figure, found)
  }

  if not covers(headings, value) { return none }
  next = max(headings.partition_point(heading => heading < value), 1)
  share_of(value, headings[next - 1], headings[next])
    .between(in_column(tank, figure, level, next - 1), in_column(tank, figure, level, next))
}

// `litres` is on the line between the figures for `level` in the two columns around `value`.
spec fn is_between_columns<D: Decimal>(
  tank: Tank,
  figure: Figure,
  level: Metres,
  headings: [D],
  value: D,
  litres: Int,
) -> Bool {
  any j in 1..headings.size {
    (part, whole) = (value.units - headings[j - 1].units, headings[j].units - headings[j - 1].units)
    any first: Int {
      any second: Int {
        is_in_column(tank, figure, level, j - 1, first)
          and is_in_column(tank, figure, level, j, second)
          and is_on_line(litres, first, second, part, whole)
      }
    }
  }
}

fn in_column(tank: Tank, figure: Figure, level: Metres, column: Int) -> CubicMetres {
  proved require is_within_rows(tank, level)
    and column >= 0
    and has_columns(tank, figure, column + 1)
  claim never panics
  claim is_in_column(tank, figure, level, column, result.units) and is_possible(figure, result)

  next = max(tank.rows.partition_point(row => row.level < level), 1)
  (below, above) = (tank.rows[next - 1], tank.rows[next])
  share_of(level, below.level, above.level)
    .between(figure_in(below, figure, column), figure_in(above, figure, column))
}

spec fn has_columns(tank: Tank, figure: Figure, count: Int) -> Bool {
  every row in tank.rows {
    count <= if figure is :volume { row.column_count() } else { row.corrections?.size else 0 }
  }
}

spec fn is_possible(figure: Figure, found: CubicMetres) -> Bool {
  -100_000 <= found <= 100_000 and (figure is :correction or found >= 0)
}

fn figure_in(row: TankRow, figure: Figure, column: Int) -> CubicMetres {
  match figure {
    :volume => row.volume_in(column) else panic("each row has a volume in each column")
    :correction =>
      row.corrections?.get(column) else panic("each row has a correction for each angle")
  }
}

// `litres` is on the line between the column's figures in the two rows around `level`.
spec fn is_in_column(tank: Tank, figure: Figure, level: Metres, column: Int, litres: Int) -> Bool {
  any i in 1..tank.rows.size {
    (below, above) = (tank.rows[i - 1], tank.rows[i])
    (part, whole) = (level.units - below.level.units, above.level.units - below.level.units)
    cell(below, figure, column) is some(first)
      and cell(above, figure, column) is some(second)
      and is_on_line(litres, first, second, part, whole)
  }
}

// What the clerk loaded in that row and column, in litres.
spec fn cell(row: TankRow, figure: Figure, column: Int) -> Int? {
  match (figure, row.volume) {
    (:volume, some(only)) => if column == 0 { only.units } else { none }
    (:volume, none) => row.volumes?.get(column)?.units
    (:correction, _) => row.corrections?.get(column)?.units
  }
}

// `value` is the weighted mean that's `part / whole` of the way from `first` to `second`.
spec fn is_on_line(value: Int, first: Int, second: Int, part: Int, whole: Int) -> Bool {
  0 <= part <= whole and is_nearest(value, first * (whole - part) + second * part, whole)
}

// How far a value is from one row or column toward the next.
data Share { part: Int, whole: Int } where 0 <= part <= whole, whole > 0

fn share_of<D: Decimal>(value: D, first: D, second: D) -> Share {
  Share { part: value.units - first.units, whole: second.units - first.units }
}

fn Share.between<D: Decimal>(self, first: D, second: D) -> D {
  proved require -1_000_000_000 <= min(first, second).units
    and max(first, second).units <= 1_000_000_000
  claim never panics
  claim min(first, second) <= result <= max(first, second)
  claim if @part == 0 { result == first }
  claim if @part == @whole { result == second }
  claim is_on_line(result.units, first.units, second.units, @part, @whole)

  step = (second.units - first.units).mul_div(@part, @whole, :half_up)
    else panic("a share is no larger than the whole")
  D.units(first.units + step)
}
