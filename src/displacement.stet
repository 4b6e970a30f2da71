// The weight of the water that the ship displaces, by the formulas of the UN ECE draught survey
// code. Each figure is rounded once, and the next is worked out from the rounded one. So anyone can
// repeat the calculation from what's printed.
import json { Json }
import server/store
import ./lookup
import ./rounding { is_nearest }
import ./ship { HydrostaticRow, Immersion, Ship, TrimMoment }
import ./units { Depth, Metres, Tonnes, WaterDensity }
import ./waterline { Waterline }

// Absurd tables can give absurd corrections, but not so large that adding them up overflows.
pub type Weight = Tonnes where -2_000_000_000 <= it <= 2_000_000_000

pub type Displacement {
  pub readonly table: HydrostaticRow,  // at the mean draft
  pub readonly mtc_span: MtcSpan,
  pub readonly port_tpc: Immersion,  // at each of the midships drafts
  pub readonly starboard_tpc: Immersion,
  pub readonly water_density: WaterDensity,
  pub readonly first_trim_correction: Tonnes,
  pub readonly second_trim_correction: Tonnes,
  pub readonly list_correction: Tonnes,
  pub readonly density_correction: Tonnes,
  pub readonly total: Weight,
}
  claim @total
    == @table.displacement
      + @first_trim_correction
      + @second_trim_correction
      + @list_correction
      + @density_correction

pub Displacement is Json
pub Displacement is store.Row

// The MTC at two drafts that are a metre apart.
pub data MtcSpan { low_draft: Depth, low_mtc: TrimMoment, high_draft: Depth, high_mtc: TrimMoment }

pub fn of(ship: Ship, line: Waterline, water_density: WaterDensity) -> Displacement {
  require lookup.drafts_of(ship).has(line.mean_draft)
  require lookup.drafts_of(ship).has(line.midships.port)
  require lookup.drafts_of(ship).has(line.midships.starboard)
  claim never panics
  claim result.water_density == water_density
  claim result.is_looked_up(ship, line)
  claim result.follows_formulas(ship, line)

  // Whatever the formulas say, a ship that's level, upright and in the table's water weighs what
  // the table says, and one that sits as deep in lighter water weighs less.
  claim if line.trim == 0 {
    result.first_trim_correction == 0 and result.second_trim_correction == 0
  }

  claim if line.midships.port == line.midships.starboard { result.list_correction == 0 }
  claim if water_density == ship.table_density { result.density_correction == 0 }
  claim if water_density < ship.table_density and result.total > 0 {
    result.density_correction <= 0
  }

  claim if water_density > ship.table_density and result.total > 0 {
    result.density_correction >= 0
  }

  table = row_at(ship, line.mean_draft)
  mtc_span = mtc_span_around(ship, line.mean_draft)
  port_tpc = row_at(ship, line.midships.port).tpc
  starboard_tpc = row_at(ship, line.midships.starboard).tpc

  // A ship trims about its centre of flotation, and not about midships.
  // In tonnes: trim × LCF × TPC × 100 / length.
  first_trim_correction =
    tonnes(line.trim.units * table.tpc.units, table.lcf.units, ship.length.units * 100)

  // That centre itself moves as the ship trims.
  // In tonnes: trim² × the MTC's change in a metre × 50 / length.
  mtc_change = mtc_span.high_mtc - mtc_span.low_mtc
  second_trim_correction =
    tonnes(line.trim.units * line.trim.units, mtc_change.units, ship.length.units * 200)

  // In tonnes: the difference of the midships drafts × the difference of their TPCs × 6.
  list_correction =
    tonnes(line.midships.lean().abs().units * 6, (port_tpc - starboard_tpc).abs().units, 10_000)

  prove first_trim_correction.abs() <= 125_000_000
  prove second_trim_correction.abs() <= 1_000_000_000
  prove list_correction.abs() <= 150_000
  in_table_water =
    table.displacement + first_trim_correction + second_trim_correction + list_correction
  density_correction = correction_for_density(ship, water_density, in_table_water)
  Displacement {
    table,
    mtc_span,
    port_tpc,
    starboard_tpc,
    water_density,
    first_trim_correction,
    second_trim_correction,
    list_correction,
    density_correction,
    total: in_table_water + density_correction,
  }
}

// Each figure that's taken from the ship's table is the table's, at the draft that it's meant for.
pub spec fn Displacement.is_looked_up(self, ship: Ship, line: Waterline) -> Bool {
  MtcSpan { low_draft, low_mtc, high_draft, high_mtc } = @mtc_span
  lookup.is_from_table(ship, line.mean_draft, @table)
    and lookup.hydrostatics_at(ship, line.midships.port)?.tpc == @port_tpc
    and lookup.hydrostatics_at(ship, line.midships.starboard)?.tpc == @starboard_tpc
    and lookup.hydrostatics_at(ship, low_draft)?.mtc == low_mtc
    and lookup.hydrostatics_at(ship, high_draft)?.mtc == high_mtc
    and is_span_for(ship, line.mean_draft, @mtc_span)
}

// The span is a metre that's centred on the draft, unless an end of the table is nearer than that.
spec fn is_span_for(ship: Ship, draft: Metres, span: MtcSpan) -> Bool {
  (first, last) = (ship.hydrostatics[0], ship.hydrostatics[ship.hydrostatics.size - 1])
  span.high_draft - span.low_draft == 1
    and if draft - first.draft < 0.5 {
      span.low_draft == first.draft
    } else if last.draft - draft < 0.5 {
      span.high_draft == last.draft
    } else {
      draft - span.low_draft == 0.5
    }
}

// Each correction is its formula's value, to the nearest kilogram. The code folds the units' scales
// together, and here they're spelled out. A TPC or an MTC is in thousandths, as a weight is.
pub spec fn Displacement.follows_formulas(self, ship: Ship, line: Waterline) -> Bool {
  metre = 10_000
  (trim, length) = (line.trim.units, ship.length.units)
  mtc_change = @mtc_span.high_mtc.units - @mtc_span.low_mtc.units
  draft_gap = (line.midships.port.units - line.midships.starboard.units).abs()
  tpc_gap = (@port_tpc.units - @starboard_tpc.units).abs()
  in_table_water = @total.units - @density_correction.units
  is_nearest(
    @first_trim_correction.units,
    100 * trim * @table.lcf.units * @table.tpc.units,
    length * metre,
  )
    and is_nearest(@second_trim_correction.units, 50 * trim * trim * mtc_change, length * metre)
    and is_nearest(@list_correction.units, 6 * draft_gap * tpc_gap, metre)
    and is_nearest(@total.units, in_table_water * @water_density.units, ship.table_density.units)
}

fn correction_for_density(
  ship: Ship,
  water_density: WaterDensity,
  in_table_water: Weight,
) -> Tonnes {
  claim never panics
  claim result.abs() <= 200_000_000
  claim is_nearest(
    (in_table_water + result).units,
    in_table_water.units * water_density.units,
    ship.table_density.units,
  )

  denser_by = water_density - ship.table_density
  tonnes(in_table_water.units, denser_by.units, ship.table_density.units)
}

// The weight that's a × b / divisor kilograms. Callers fold their units' scales into the divisor.
fn tonnes(a: Int, b: Int, divisor: Int) -> Tonnes {
  Tonnes.units(a.mul_div(b, divisor, :half_up) else panic("the units' ranges keep this small"))
}

fn row_at(ship: Ship, draft: Metres) -> HydrostaticRow {
  lookup.hydrostatics_at(ship, draft) else panic("a survey's drafts are in the table")
}

// The span reaches half a metre each way. Near an end of the table it's the table's last metre, so
// that nothing is guessed, and no draft that's in the table has to be refused.
fn mtc_span_around(ship: Ship, draft: Metres) -> MtcSpan {
  extent = lookup.drafts_of(ship)
  low_draft = (draft - 0.5).clamp(extent.least, extent.most - 1)
  (low, high) = (row_at(ship, low_draft), row_at(ship, low_draft + 1))
  MtcSpan { low_draft: low.draft, low_mtc: low.mtc, high_draft: high.draft, high_mtc: high.mtc }
}
