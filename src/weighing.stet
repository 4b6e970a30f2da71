// The worked calculation. Its types can't hold figures that don't add up.
import json { Json }
import server/store
import ./displacement { Displacement }
import ./guide { has_every_doubt }
import ./lookup
import ./point { Point }
import ./rounding { is_nearest }
import ./ship { Ship, Tank }
import ./survey { Survey, as_density, figures_fit }
import ./units { Density, Depth, Name, Tonnes, Volume, VolumeCorrection, WaterDensity }
import ./waterline { Angle, Doubt, Tilt, Waterline }

// The largest volume at the highest density.
pub type Contents = Tonnes where 0 <= it <= 150_000

pub data TankWeight {
  name: Name,
  level: Depth,
  upright_volume: Volume? = none,  // This and the next are only for a tank with list columns.
  list_correction: VolumeCorrection? = none,
  volume: Volume,
  density: Density?,  // none if the tank is empty and the tables give no density
  weight: Contents,
} where if upright_volume is some(upright) { list_correction == volume - upright }

// A repeat that was waived, and the reason that its request would have given.
pub data Unrepeated { point: Point, reason: Text }

// The ship's weight at one survey.
pub type Weighing {
  pub readonly waterline: Waterline,
  pub readonly list: Angle? = none,  // only if a tank has list columns
  pub readonly doubts: List<Doubt>,
  pub readonly unrepeated: List<Unrepeated>,
  pub readonly displacement: Displacement,
  pub readonly tanks: List<TankWeight>,
  pub readonly tanks_total: Tonnes,
  pub readonly net: Tonnes,  // the ship and its cargo, without what's in the tanks
}
  claim @tanks_total == @tanks.sum(tank => tank.weight)
  claim @net == @displacement.total - @tanks_total

// Even an empty ship weighs something, so a table or a reading must be wrong.
pub fn Weighing.is_impossible(self) -> Bool { @net <= 0 }

pub type Calculation {
  pub readonly before: Weighing,
  pub readonly after: Weighing,
  pub readonly cargo: Tonnes,
}
  claim @cargo == @after.net - @before.net

pub Weighing is Json

pub Calculation is Json

// A job keeps the calculation that was answered.
pub Weighing is store.Row
pub Calculation is store.Row

// Returns none until both surveys are complete. The cargo is aboard by then, so the one before
// loading owes no repeats. A doubt that isn't `known` is neither shown nor repeated for.
pub fn calculate(
  ship: Ship,
  before: Survey,
  after: Survey,
  known: [Doubt] = Doubt.all,
) -> Calculation? {
  claim never panics except [guide.needs_density, weigh, weigh_tank, measured_density]
  claim if has_every_doubt(known) {
    (result is not none) == (guide.is_fully_read(ship, before) and guide.is_settled(ship, after))
  }

  claim if result is some(found) {
    accounts_for_every_tank(ship, before, found.before)
      and accounts_for_every_tank(ship, after, found.after)
  }

  claim if has_every_doubt(known) and result is some(found) {
    floats_as_read(ship, before, found.before) and floats_as_read(ship, after, found.after)
  }

  claim if has_every_doubt(known) and result is some(found) {
    shows_waived_repeats(ship, before, found.before) and found.after.unrepeated.is_empty()
  }

  if not guide.missing(ship, before).is_empty() { return none }
  if not guide.requests(ship, after, known).is_empty() { return none }
  (light, loaded) = (weigh(ship, before, known), weigh(ship, after, known))
  Calculation { before: light, after: loaded, cargo: loaded.net - light.net }
}

// The drafts and the water's density are this survey's, and the doubts and the displacement follow
// from those and the ship's table.
pub spec fn floats_as_read(ship: Ship, survey: Survey, weighing: Weighing) -> Bool {
  opaque
  (line, displaced) = (weighing.waterline, weighing.displacement)
  survey.gives_drafts(line.drafts())
    and survey.gives(:water_density, displaced.water_density.units)
    and line.follows_formulas(ship)
    and if any tank in ship.tanks { tank.lists is not none } {
      weighing.list is some(list) and waterline.is_list(ship, line.drafts().midships, list)
    } else {
      weighing.list is none
    }
    and (every doubt: Doubt { weighing.doubts.has(doubt) == line.raises(ship, doubt) })
    and displaced.is_looked_up(ship, line)
    and displaced.follows_formulas(ship, line)
}

// Rule 10. The points that are listed are exactly those that the survey would otherwise owe.
pub spec fn shows_waived_repeats(ship: Ship, survey: Survey, weighing: Weighing) -> Bool {
  opaque
  every point: Point {
    guide.is_owed(ship, survey, point)
      == any waived in weighing.unrepeated { waived.point == point }
  }
}

// Rule 2. Each of the ship's tanks has its own line, at the level that this survey found and the
// tilt that's printed for it.
pub spec fn accounts_for_every_tank(ship: Ship, survey: Survey, weighing: Weighing) -> Bool {
  opaque
  tilt = Tilt { trim: weighing.waterline.trim, list: weighing.list }
  weighing.tanks.size == ship.tanks.size and every i in 0..ship.tanks.size {
    accounts_for(ship.tanks[i], survey, tilt, weighing.tanks[i])
  }
}

// The volume is the table's at that level and tilt, and the density is the table's, or else the one
// that this survey measured. Only an empty tank goes without. The weight is their product.
spec fn accounts_for(tank: Tank, survey: Survey, tilt: Tilt, line: TankWeight) -> Bool {
  line.name == tank.name
    and survey.depth(:tank_level(tank.name)) == line.level
    and survey.gives(:tank_level(tank.name), line.level.units)
    and shows_volume(tank, tilt, line)
    and match line.density {
      some(density) => is_density_of(tank, survey, density)
        and is_nearest(line.weight.units, line.volume.units * density.units, 10_000)
      none => tank.density is none and line.volume == 0 and line.weight == 0
    }
}

// Only a tank with list columns shows its upright volume and its correction, which add up.
spec fn shows_volume(tank: Tank, tilt: Tilt, line: TankWeight) -> Bool {
  upright = line.upright_volume else line.volume
  (line.upright_volume is none) == (tank.lists is none)
    and (line.list_correction is none) == (tank.lists is none)
    and upright + (line.list_correction else 0) == line.volume
    and lookup.is_upright_volume(tank, line.level, tilt.trim, upright)
    and lookup.is_corrected_for_list(tank, line.level, tilt.list, upright, line.volume)
    and lookup.has_room_for(tank, line.volume)
}

spec fn is_density_of(tank: Tank, survey: Survey, density: Density) -> Bool {
  match tank.density {
    some(fixed) => density == fixed
    none => survey.gives(:tank_density(tank.name), density.units)
  }
}

fn weigh(ship: Ship, survey: Survey, known: [Doubt]) -> Weighing {
  proved require guide.is_fully_read(ship, survey)
  claim accounts_for_every_tank(ship, survey, result)
  claim if has_every_doubt(known) { floats_as_read(ship, survey, result) }
  claim if has_every_doubt(known) { shows_waived_repeats(ship, survey, result) }

  line = waterline.of(ship, survey.drafts() else panic("a complete survey has six drafts"))
  water = survey.value(:water_density) else panic("a complete survey has the water's density")
  displaced = displacement.of(ship, line, WaterDensity(as_density(water)))
  tilt = survey.tilt(ship)
  tanks = ship.tanks.map(tank => weigh_tank(tank, survey, tilt))
  tanks_total = tanks.sum(tank => tank.weight)
  unrepeated = guide.requests(ship, survey, known)
    .map(request => Unrepeated { point: request.point, reason: request.reason.code() })
  Weighing {
    waterline: line,
    list: if ship.has_list_columns() { tilt.list } else { none },
    doubts: line.doubts(ship, known),
    unrepeated,
    displacement: displaced,
    tanks,
    tanks_total,
    net: displaced.total - tanks_total,
  }
}

fn weigh_tank(tank: Tank, survey: Survey, tilt: Tilt) -> TankWeight {
  claim accounts_for(tank, survey, tilt, result)
  claim lookup.volume_at(tank, result.level, tilt) == result.volume

  level = survey.depth(:tank_level(tank.name)) else panic("a complete survey has every level")
  volume =
    lookup.volume_at(tank, level, tilt) else panic("a survey's levels and tilt are in the tables")
  var line = TankWeight { name: tank.name, level, volume, density: none, weight: 0 }
  if tank.lists is not none {
    upright = lookup.upright_volume_at(tank, level, tilt.trim) else panic("it has a volume")
    line = TankWeight { ..line, upright_volume: upright, list_correction: volume - upright }
  }

  if tank.density is none and volume == 0 { return line }

  density = tank.density else measured_density(tank, survey)
  kilograms =
    volume.units.mul_div(density.units, 10_000, :half_up) else panic("a tank's volume is limited")
  TankWeight { ..line, density, weight: Tonnes.units(kilograms) }
}

fn measured_density(tank: Tank, survey: Survey) -> Density {
  as_density(
    survey.value(:tank_density(tank.name)) else panic("a complete survey has each density")
  )
}

// Nothing calls the next two. They prove that the panics which `calculate` allows are never reached
// for a survey that's within its ship's tables, as state.stet proves that every stored one is.
pub fn requests_within_tables(ship: Ship, survey: Survey, known: [Doubt]) -> List<guide.Request> {
  proved require survey.fits(ship)
  claim never panics

  proof figures_fit(ship, survey)
  guide.requests(ship, survey, known)
}

pub fn weigh_within_tables(ship: Ship, survey: Survey, known: [Doubt]) -> Weighing {
  proved require survey.fits(ship) and guide.is_fully_read(ship, survey)
  claim never panics

  proof figures_fit(ship, survey)
  proof guide.fully_read_has_every_figure(ship, survey)
  weigh(ship, survey, known)
}
