// Reading a ship's tables. A value between two rows lies on the straight line that joins them.
// Beyond the first and last rows there's no value.
import ./rounding { is_nearest }
import ./ship { HydrostaticRow, Ship, Tank }
import ./units { Depth, Metres, Volume }

// The depths that a table covers, including both ends.
pub data Extent { least: Depth, most: Depth }

pub fn Extent.has(self, depth: Metres) -> Bool { @least <= depth <= @most }

pub fn drafts_of(ship: Ship) -> Extent {
  rows = ship.hydrostatics
  Extent { least: rows[0].draft, most: rows[rows.size - 1].draft }
}

pub fn levels_of(tank: Tank) -> Extent {
  Extent { least: tank.rows[0].level, most: tank.rows[tank.rows.size - 1].level }
}

pub fn hydrostatics_at(ship: Ship, draft: Metres) -> HydrostaticRow? {
  claim never panics
  claim (result is not none)
    == (ship.hydrostatics[0].draft <= draft
      and draft <= ship.hydrostatics[ship.hydrostatics.size - 1].draft)
  claim if result is some(found) { found.draft == draft }
  claim if result is some(found) {
    any i in 1..ship.hydrostatics.size {
      ship.hydrostatics[i - 1].draft <= draft <= ship.hydrostatics[i].draft
        and ship.hydrostatics[i - 1].displacement
          <= found.displacement
          <= ship.hydrostatics[i].displacement
    }
  }

  claim if result is some(found) { is_from_table(ship, draft, found) }

  if not drafts_of(ship).has(draft) { return none }
  rows = ship.hydrostatics
  next = max(rows.partition_point(row => row.draft < draft), 1)
  (below, above) = (rows[next - 1], rows[next])
  share = Share { part: draft - below.draft, whole: above.draft - below.draft }
  HydrostaticRow {
    draft,
    displacement: share.between(below.displacement, above.displacement),
    tpc: share.between(below.tpc, above.tpc),
    lcf: share.between(below.lcf, above.lcf),
    mtc: share.between(below.mtc, above.mtc),
  }
}

// Each of `found`'s figures is on the line between the two rows around `draft`.
pub spec fn is_from_table(ship: Ship, draft: Metres, found: HydrostaticRow) -> Bool {
  found.draft == draft and any i in 1..ship.hydrostatics.size {
    is_between_rows(ship.hydrostatics[i - 1], ship.hydrostatics[i], found)
  }
}

spec fn is_between_rows(
  below: HydrostaticRow,
  above: HydrostaticRow,
  found: HydrostaticRow,
) -> Bool {
  (part, whole) = (found.draft.units - below.draft.units, above.draft.units - below.draft.units)
  is_on_line(
    found.displacement.units, below.displacement.units, above.displacement.units, part, whole,
  )
    and is_on_line(found.tpc.units, below.tpc.units, above.tpc.units, part, whole)
    and is_on_line(found.lcf.units, below.lcf.units, above.lcf.units, part, whole)
    and is_on_line(found.mtc.units, below.mtc.units, above.mtc.units, part, whole)
}

pub fn volume_at(tank: Tank, level: Metres) -> Volume? {
  claim never panics
  claim (result is not none) == (tank.rows[0].level <= level <= tank.rows[tank.rows.size - 1].level)
  claim if result is some(volume) {
    any i in 1..tank.rows.size {
      tank.rows[i - 1].level <= level <= tank.rows[i].level
        and min(tank.rows[i - 1].volume, tank.rows[i].volume) <= volume
        and volume <= max(tank.rows[i - 1].volume, tank.rows[i].volume)
    }
  }

  claim if result is some(volume) { is_volume_at(tank, level, volume) }

  if not levels_of(tank).has(level) { return none }
  next = max(tank.rows.partition_point(row => row.level < level), 1)
  (below, above) = (tank.rows[next - 1], tank.rows[next])
  share = Share { part: level - below.level, whole: above.level - below.level }
  share.between(below.volume, above.volume)
}

// `volume` is on the line between the two rows around `level`.
pub spec fn is_volume_at(tank: Tank, level: Metres, volume: Volume) -> Bool {
  any i in 1..tank.rows.size {
    (below, above) = (tank.rows[i - 1], tank.rows[i])
    (part, whole) = (level.units - below.level.units, above.level.units - below.level.units)
    is_on_line(volume.units, below.volume.units, above.volume.units, part, whole)
  }
}

// `value` is the weighted mean that's `part / whole` of the way from `first` to `second`.
spec fn is_on_line(value: Int, first: Int, second: Int, part: Int, whole: Int) -> Bool {
  0 <= part <= whole and is_nearest(value, first * (whole - part) + second * part, whole)
}

// How far a depth is from one row toward the next.
data Share { part: Metres, whole: Metres } where 0 <= part <= whole, whole > 0

fn Share.between<D: Decimal>(self, first: D, second: D) -> D {
  claim min(first, second) <= result <= max(first, second)
  claim if @part == 0 { result == first }
  claim if @part == @whole { result == second }
  claim is_on_line(result.units, first.units, second.units, @part.units, @whole.units)

  step = (second.units - first.units).mul_div(@part.units, @whole.units, :half_up)
    else panic("a share is no larger than the whole")
  D.units(first.units + step)
}
