// A ship's particulars and tables. The conditions here are tested as a ship is read, so a table
// that's out of order never gets in.
import format
import json { Json }
import ./tank_names
import ./units {
  Degrees, Density, Depth, Metres, Name, Offset, TonneMetresPerCentimetre, Tonnes,
  TonnesPerCentimetre, Volume, VolumeCorrection, WaterDensity, is_unpadded,
}

pub type Length = Metres where 10 <= it <= 500
pub type Breadth = Metres where 1 <= it <= 150
pub type Displacement = Tonnes where 0 <= it <= 1_000_000
pub type Immersion = TonnesPerCentimetre where 0 <= it <= 500
pub type TrimMoment = TonneMetresPerCentimetre where 0 <= it <= 20_000

pub data HydrostaticRow {
  draft: Depth,
  displacement: Displacement,
  tpc: Immersion,   // the weight that sinks the ship by one centimetre
  lcf: Offset,      // the centre of flotation, from midships
  mtc: TrimMoment,  // the moment that changes the trim by one centimetre
}

// Whether the displacement rises from the row before as the two rows' TPCs say, give or take 5% and
// 10 t.
pub fn HydrostaticRow.agrees_with_tpc(self, previous: HydrostaticRow) -> Bool {
  // Weights are in tenths of a gram, which is a unit of draft times a unit of TPC times 1%.
  rise = (@displacement - previous.displacement).units * 10_000
  ten_tonnes = 100_000_000
  deeper = (@draft - previous.draft).units
  least = 95 * deeper * min(@tpc, previous.tpc).units - ten_tonnes
  most = 105 * deeper * max(@tpc, previous.tpc).units + ten_tonnes
  least <= rise <= most
}

// The headings of a tank's columns of volumes. They're positive by the stern.
pub type Trims = List<Metres>
  where 2 <= it.size <= 20, "must have 2 to 20 trims",
    every trim in it { -100 <= trim <= 100 }, "must each be -100 to 100",
    every i in 1..it.size { it[i - 1] < it[i] }, "must rise"

// The headings of a tank's columns of corrections. They're positive to starboard.
pub type Lists = List<Degrees>
  where 2 <= it.size <= 20, "must have 2 to 20 angles",
    every angle in it { -3_000 <= angle <= 3_000 }, "must each be -3000 to 3000",
    every i in 1..it.size { it[i - 1] < it[i] }, "must rise",
    it.has(0), "must have an angle of 0"

pub data TankRow {
  level: Depth,
  volume: Volume? = none,
  volumes: List<Volume>? = none,
  corrections: List<VolumeCorrection>? = none,
}

pub fn TankRow.has_volumes_for(self, trims: Trims?) -> Bool {
  (@volume is none) == (trims is not none) and @volumes?.size == trims?.size
}

// There's one for each angle, and an upright ship needs none.
pub fn TankRow.has_corrections_for(self, lists: Lists?) -> Bool {
  angles = lists else return @corrections is none
  @corrections is some(all)
    and all.size == angles.size
    and every i in 0..angles.size { angles[i] != 0 or all[i] == 0 }
}

// A row that has a single `volume` has it in column 0.
pub fn TankRow.volume_in(self, column: Int) -> Volume? {
  if @volumes is some(all) { all.get(column) } else if column == 0 { @volume } else { none }
}

pub fn TankRow.column_count(self) -> Size { @volumes?.size else 1 }

// Whether each volume goes the right way from the row before.
pub fn TankRow.follows(self, previous: TankRow, is_by_ullage: Bool) -> Bool {
  every column in 0..@column_count() {
    @volume_in(column) is some(here)
      and previous.volume_in(column) is some(above)
      and if is_by_ullage { here <= above } else { here >= above }
  }
}

pub data Tank {
  name: Name,
  density: Density? = none,  // If it's left out, the surveyor is asked for it.
  ullage: Bool? = none,      // If it's true, a level is the distance down to the liquid.
  trims: Trims? = none,
  lists: Lists? = none,
  rows: List<TankRow>,
}
  where rows.size >= 2, "needs two rows or more",
    ullage == true or rows[0].level == 0, "needs rows starting at level 0",
    every row in rows { row.has_volumes_for(trims) },
    "needs a volume in each row, or one for each trim",
    every row in rows { row.has_corrections_for(lists) },
    "needs a correction in each row for each angle of list, which is 0 at 0 degrees",
    every i in 1..rows.size { rows[i - 1].level < rows[i].level }, "needs levels that rise",
    every i in 1..rows.size { rows[i].follows(rows[i - 1], ullage == true) },
    "needs volumes that don't fall, or by ullage that don't rise"

pub fn Tank.is_by_ullage(self) -> Bool { @ullage == true }

pub fn Tank.has_columns(self) -> Bool { @trims is not none or @lists is not none }

// Where the draft marks are painted, from the forward perpendicular, midships and the aft
// perpendicular.
pub data MarkOffsets { forward: Offset, midships: Offset, aft: Offset }

pub const max_tanks = 200

pub data Ship {
  name: Name,
  length: Length,  // between perpendiculars
  breadth: Breadth,
  marks: MarkOffsets,
  table_density: WaterDensity,  // of the water that the hydrostatic table assumes
  hydrostatics: List<HydrostaticRow>,
  tanks: List<Tank>,
}
  where marks.forward.abs() * 4 <= length
      and marks.midships.abs() * 4 <= length
      and marks.aft.abs() * 4 <= length,
    "needs each mark within a quarter of its length of that mark's perpendicular",
    hydrostatics.size >= 2
      and hydrostatics[hydrostatics.size - 1].draft - hydrostatics[0].draft >= 1,
    "needs a hydrostatic table that covers a metre or more",
    every i in 1..hydrostatics.size {
      hydrostatics[i - 1].draft < hydrostatics[i].draft
        and hydrostatics[i - 1].displacement < hydrostatics[i].displacement
    }, "needs drafts and displacements that rise from row to row",
    every row in hydrostatics { row.lcf.abs() * 2 <= length },
    "needs each lcf within half of its length from midships",
    tanks.size <= max_tanks, "may have at most 200 tanks",
    every i in 0..tanks.size {
      every j in 0..i { tanks[j].name != tanks[i].name }
    }, "needs a different name for each tank"

pub fn Ship.has_list_columns(self) -> Bool { @tanks.any(tank => tank.lists is not none) }

pub Ship is Json
pub HydrostaticRow is Json
pub Tank is Json
pub TankRow is Json

// A ship that may be loaded. A tank that's listed twice would have its weight taken off twice.
// These aren't conditions of `Ship`, since one that's already stored may not meet them.
pub data NewShip { ship: format.Flat<Ship> }
  where is_unpadded(ship.value.name) and ship.value.tanks.all(tank => is_unpadded(tank.name)),
    "needs names with no spaces around them",
    has_distinct_names(ship.value.tanks), "needs a different name for each tank",
    every i in 1..ship.value.hydrostatics.size {
      ship.value.hydrostatics[i].agrees_with_tpc(ship.value.hydrostatics[i - 1])
    }, "needs displacements that rise as the TPC says"

pub NewShip is Json

fn has_distinct_names(tanks: [Tank]) -> Bool {
  tank_names.first_repeat(tanks.map(tank => tank.name)) is none
}
