// The calculation's weights in whole tonnes. Each is rounded by itself, so a total can differ from
// the sum of its parts. The sheet has to add up (rule 3), so it also prints that difference, which
// is called the total's rounding. The claims limit it to half a tonne for each weight involved.
import ./displacement { Displacement }
import ./rounding { is_nearest }
import ./units { Tonnes }
import ./weighing { Calculation, Weighing }

pub fn of(weight: Tonnes) -> Int {
  claim never panics
  claim is_nearest(result, weight.units, 1_000)

  // A half goes away from zero.
  claim if weight >= 0 {
    weight.units - result * 1_000 < 500
  } else {
    result * 1_000 - weight.units < 500
  }

  weight.to_int(:half_up)
}

pub fn displacement_rounding(displaced: Displacement) -> Int {
  claim -3 <= result <= 3

  parts = of(displaced.table.displacement)
    + of(displaced.first_trim_correction)
    + of(displaced.second_trim_correction)
    + of(displaced.list_correction)
    + of(displaced.density_correction)
  of(displaced.total) - parts
}

pub fn net_rounding(weighing: Weighing) -> Int {
  claim 2 * result.abs() <= weighing.tanks.size + 2

  parts = of(weighing.displacement.total) - weighing.tanks.sum(tank => of(tank.weight))
  of(weighing.net) - parts
}

pub fn cargo_rounding(calculation: Calculation) -> Int {
  claim -1 <= result <= 1

  parts = of(calculation.after.net) - of(calculation.before.net)
  of(calculation.cargo) - parts
}
