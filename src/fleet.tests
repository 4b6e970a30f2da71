// Ships of every shape, and surveys of them, for tests to generate.
import ./job { Job }
import ./lookup { Extent }
import ./point { Measure, Point }
import ./samples { job_as_requested }
import ./ship {
  Breadth, HydrostaticRow, Immersion, Length, MarkOffsets, Ship, Tank, TankRow, TrimMoment,
}
import ./units { CubicMetres, Density, Metres, Name, Tonnes, Volume, WaterDensity }

// A place in some range, in ten-thousandths of the way along it.
pub type Place = Int where 0 <= it <= 10_000

fn between(least: Metres, most: Metres, place: Place) -> Metres {
  least + ((most - least).mul_div(place, 10_000, :down) else panic("it's a share"))
}

pub type Rise = Metres where 0.5 <= it <= 12
pub type Gain = Tonnes where 0.001 <= it <= 250_000
pub type Room = Volume where it <= 50_000

// A row of the hydrostatic table. Its draft and its displacement are added to the row before's.
pub data RowPlan { rise: Rise, gain: Gain, tpc: Immersion, lcf: Place, mtc: TrimMoment }

// A tank's name may be anything, so some look like the sheet's own lines.
pub type TankName = any_name(Name) | like_a_total | like_a_heading | like_a_figure

pub type Shift = CubicMetres where -50_000 <= it <= 50_000

// A tank in two layers, and what each survey finds in it.
pub data TankPlan {
  name: TankName,
  density: Density?,
  layers: [(Rise, Room); 2],
  is_by_ullage: Bool,
  other_trim: [Room; 2]?,    // the layers in a second column
  corrections: [Shift; 2]?,  // for a list to port and to starboard
  before: (Place, Density),
  after: (Place, Density),
}

pub type TankPlans = List<TankPlan> where it.size <= 5

// How the ship floats at one survey.
pub data Afloat { drafts: [Place; 6], water: WaterDensity }

pub data Plan {
  length: Length,
  breadth: Breadth,
  marks: [Place; 3],
  table_density: WaterDensity,
  rows: [RowPlan; 4],
  tanks: TankPlans,
  before: Afloat,
  after: Afloat,
}

pub fn Plan.ship(self) -> Ship {
  quarter = @length.div(4, :down)
  marks = @marks.map(place => between(-quarter, quarter, place))
  var hydrostatics = List<HydrostaticRow>(), draft: Metres = 0, displacement: Tonnes = 0
  for RowPlan { rise, gain, tpc, lcf, mtc } in @rows {
    draft += rise
    displacement += gain
    hydrostatics.push(HydrostaticRow {
      draft,
      displacement,
      tpc,
      lcf: between(-quarter, quarter, lcf) * 2,
      mtc,
    })
  }

  var tanks = List<Tank>()
  for plan in @tanks {
    tank = plan.tank()
    is_taken = tanks.any(other => other.name == tank.name)
    tanks.push(if is_taken { Tank { ..tank, name: "No. {tanks.size} spare tank" } } else { tank })
  }

  Ship {
    name: "Petrel",
    length: @length,
    breadth: @breadth,
    marks: MarkOffsets { forward: marks[0], midships: marks[1], aft: marks[2] },
    table_density: @table_density,
    hydrostatics,
    tanks,
  }
}

// The row that's `i` from the top of the table.
fn TankPlan.row(self, i: Int) -> TankRow {
  filled = if @is_by_ullage { 2 - i } else { i }
  volume: Volume = @layers[..filled].sum(layer => layer.1)
  var row = TankRow {
    level: @layers[..i].sum(layer => layer.0) + if @is_by_ullage { 0.5 } else { 0 },
  }

  if @other_trim is some(rooms) {
    row.volumes = [volume, rooms[..filled].sum(room => room)]
  } else {
    row.volume = volume
  }

  if @corrections is some(shifts) { row.corrections = [shifts[0] * i, 0, shifts[1] * (2 - i)] }
  row
}

// Its columns reach any trim and any list.
fn TankPlan.tank(self) -> Tank {
  Tank {
    name: match @name {
      :any_name(name) => name
      :like_a_total => "= Net weight"
      :like_a_heading => "CARGO (t)"
      :like_a_figure => "-1.000  2.000"
    },
    density: @density,
    ullage: @is_by_ullage,
    trims: if @other_trim is none { none } else { [-100, 100] },
    lists: if @corrections is none { none } else { [-3_000, 0, 3_000] },
    rows: List.filled_by(3, i => @row(i)),
  }
}

// Returns none if the service refuses the drafts because their mean is outside the table, which
// marks that are far from their perpendiculars can cause.
pub fn Plan.surveyed_job(self) -> Job? {
  ship = @ship()
  job_as_requested(
    ship,
    (stage, point) => @reading(ship, stage is :before, point),
  ) catch :mean_draft_outside_table(_) {
    return none
  }
}

fn Plan.reading(self, ship: Ship, is_before: Bool, point: Point) -> Measure {
  afloat = if is_before { @before } else { @after }
  match point {
    :draft(mark) => depth_in(lookup.drafts_of(ship), afloat.drafts[Int(mark)])
    :water_density => Measure.units(afloat.water.units)
    :tank_level(name) | :tank_density(name) => {
      i = ship.tanks.find_where(tank => tank.name == name) else panic("the ship has that tank")
      (level, density) = if is_before { @tanks[i].before } else { @tanks[i].after }
      if point is :tank_level(_) {
        depth_in(lookup.levels_of(ship.tanks[i]), level)
      } else {
        Measure.units(density.units)
      }
    }
  }
}

fn depth_in(extent: Extent, place: Place) -> Measure {
  Measure.units(between(extent.least, extent.most, place).units)
}
