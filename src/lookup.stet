// Reading a ship's tables. A value between two rows lies on the straight line that joins them.
// Beyond the first and last rows there's no value.
import ./ship { HydrostaticRow, Ship, Tank }
import ./units { Depth, Metres, Volume }

// The depths that a table covers, including both ends.
pub data Extent { least: Depth, most: Depth }

pub fn Extent.has(self, depth: Metres) -> Bool { @least <= depth <= @most }

pub fn drafts_of(ship: Ship) -> Extent {
  rows = ship.hydrostatics
  Extent { least: rows[0].draft, most: rows[rows.size - 1].draft }
}

pub fn levels_of(tank: Tank) -> Extent {
  Extent { least: tank.rows[0].level, most: tank.rows[tank.rows.size - 1].level }
}

pub fn hydrostatics_at(ship: Ship, draft: Metres) -> HydrostaticRow? {
  claim (result is not none)
    == (ship.hydrostatics[0].draft <= draft
      and draft <= ship.hydrostatics[ship.hydrostatics.size - 1].draft)
  claim if result is some(found) { found.draft == draft }
  claim if result is some(found) {
    any i in 1..ship.hydrostatics.size {
      ship.hydrostatics[i - 1].draft <= draft <= ship.hydrostatics[i].draft
        and ship.hydrostatics[i - 1].displacement
          <= found.displacement
          <= ship.hydrostatics[i].displacement
    }
  }

  if not drafts_of(ship).has(draft) { return none }
  rows = ship.hydrostatics
  next = max(rows.partition_point(row => row.draft < draft), 1)
  (below, above) = (rows[next - 1], rows[next])
  share = Share { part: draft - below.draft, whole: above.draft - below.draft }
  HydrostaticRow {
    draft,
    displacement: share.between(below.displacement, above.displacement),
    tpc: share.between(below.tpc, above.tpc),
    lcf: share.between(below.lcf, above.lcf),
    mtc: share.between(below.mtc, above.mtc),
  }
}

pub fn volume_at(tank: Tank, level: Metres) -> Volume? {
  claim (result is not none) == (0 <= level <= tank.rows[tank.rows.size - 1].level)
  claim if result is some(volume) {
    any i in 1..tank.rows.size {
      tank.rows[i - 1].level <= level <= tank.rows[i].level
        and tank.rows[i - 1].volume <= volume <= tank.rows[i].volume
    }
  }

  if not levels_of(tank).has(level) { return none }
  next = max(tank.rows.partition_point(row => row.level < level), 1)
  (below, above) = (tank.rows[next - 1], tank.rows[next])
  share = Share { part: level - below.level, whole: above.level - below.level }
  share.between(below.volume, above.volume)
}

// How far a depth is from one row toward the next.
data Share { part: Metres, whole: Metres } where 0 <= part <= whole, whole > 0

fn Share.between<D: Decimal>(self, first: D, second: D) -> D {
  claim min(first, second) <= result <= max(first, second)
  claim if @part == 0 { result == first }
  claim if @part == @whole { result == second }

  step = (second.units - first.units).mul_div(@part.units, @whole.units, :half_up)
    else panic("a share is no larger than the whole")
  D.units(first.units + step)
}
