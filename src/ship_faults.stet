// Tells a clerk where to look in a ship that was refused. Only the conditions in ship.stet decide
// what's refused, but they can't say which row broke them, so this reads the ship's JSON again.
import error { Error }
import json { Json, RawJson }
import ./ship { HydrostaticRow, Lists, Tank, TankRow, Trims }
import ./tank_names { Repeat }
import ./units { Density, Name }

// `e` is the reader's refusal of the ship in `sent`. Returns none if its own message should stand.
//
// Of several faults, the clerk hears of the first of these:
// 1. One in a single field, row or tank, since the reader meets those first, in the order that they
//    were sent. If that's in the hydrostatic table, an earlier row that's out of order or doesn't
//    fit its TPC comes ahead of it. In a tank, so does an earlier row that breaks any rule.
// 2. The first hydrostatic row that's out of order or doesn't fit its TPC.
// 3. The first of the other conditions of `Ship`, and then of `NewShip`. Whichever that is, the
//    message goes on to name any tank that repeats another.
pub fn explain(e: Error, sent: [u8]) -> Text? {
  if e.status != 400 { return none }
  field = error.field_of(e)
  if field.starts_with("tanks[") { return in_tanks(sent) }
  if field.starts_with("hydrostatics[") { return in_hydrostatics(sent) }
  if not field.is_empty() { return none }

  // A condition of the whole ship has no field.
  if in_hydrostatics(sent) is some(message) { return message }
  repeat = try repeated_name(sent)
  "{e.public_message()}, and {repeat}"
}

// Each of these reads one table and skips the rest, so that a fault elsewhere can't stop it.
data SentHydrostatics is Json { hydrostatics: List<RawJson> }
data SentTanks<T> { tanks: List<T> }
SentTanks<T: Json> is Json

data Named is Json { name: Name }

// `number` counts from 1. `field` is the one that couldn't be read, or none if the row was read.
data FaultyRow { number: Int, field: Text?, fault: Text }

FaultyRow is Shown {
  fn text(self) -> Text { "row {@number}: {@fault}" }
}

// Each row is read in its turn, so that a bad figure can't hide an earlier row's fault. `fault_in`
// is given a row, and any row before it.
fn first_faulty_row<Row: Json + Owned>(
  rows: [RawJson],
  fault_in: fn(Row, Row?) -> Text?,
) -> FaultyRow? {
  var previous: Row? = none
  for i, sent_row in rows {
    row = json.decode_strict<Row>(sent_row.text()) catch e {
      return FaultyRow { number: i + 1, field: e.path, fault: e.public_message() }
    }

    if fault_in(row, previous) is some(fault) {
      return FaultyRow { number: i + 1, field: none, fault }
    }

    previous = row
  }

  none
}

// A slip in one of these may put it out of order or out of range, and gets its row's number either
// way. The reader's own message stands for any other field.
const rising_fields: [Str] = ["draft", "displacement"]

fn in_hydrostatics(sent: [u8]) -> Text? {
  SentHydrostatics { hydrostatics } = json.decode<SentHydrostatics>(sent) catch _ { return none }
  row = try first_faulty_row<HydrostaticRow>(hydrostatics, hydrostatic_fault)
  if row.field is some(field) and not rising_fields.has(field) { return none }
  "in the hydrostatic table, {row}"
}

fn hydrostatic_fault(row: HydrostaticRow, previous: HydrostaticRow?) -> Text? {
  above = try previous
  (deeper, heavier) = (row.draft - above.draft, row.displacement - above.displacement)
  if deeper <= 0 or heavier <= 0 {
    return "the drafts and displacements must rise from row to row"
  }

  if row.agrees_with_tpc(above) { return none }
  "the displacement rises by {heavier} t in {deeper} m, which doesn't fit TPCs of {above.tpc} and {row.tpc}"
}

// Returns none unless the first faulty tank has a name to call it by.
fn in_tanks(sent: [u8]) -> Text? {
  SentTanks { tanks } = json.decode<SentTanks<RawJson>>(sent) catch _ { return none }
  for tank in tanks {
    _ = json.decode_strict<Tank>(tank.text()) catch e {
      Named { name } = try json.try_decode<Named>(tank.text())
      return "in the table of the tank {name}, {in_tank(tank) else e.public_message()}"
    }
  }

  none
}

// A tank whose rows haven't been read yet.
data SentTank is Json {
  name: Name,
  density: Density? = none,
  ullage: Bool? = none,
  trims: Trims? = none,
  lists: Lists? = none,
  rows: List<RawJson>,
}

fn in_tank(sent: RawJson) -> Text? {
  tank = json.decode_strict<SentTank>(sent.text()) catch e { return e.public_message() }
  faulty = try first_faulty_row<TankRow>(tank.rows, (row, previous) => tank.fault_in(row, previous))
  faulty.text()
}

fn SentTank.fault_in(self, row: TankRow, previous: TankRow?) -> Text? {
  if not row.has_volumes_for(@trims) {
    if @trims is none {
      return "needs a volume, and no volumes unless the tank has trims"
    }

    return "needs volumes, one for each trim, in place of a volume"
  }

  if not row.has_corrections_for(@lists) {
    if @lists is none { return "may only have corrections if the tank has lists" }
    return "needs corrections, one for each angle, with 0 for the angle 0"
  }

  is_by_ullage = @ullage == true
  above = previous else {
    return if is_by_ullage or row.level == 0 { none } else { "the first level must be 0" }
  }

  if row.level <= above.level { return "the levels must rise" }
  if row.follows(above, is_by_ullage) { return none }
  if is_by_ullage { "the volumes must not rise" } else { "the volumes must not fall" }
}

// The two names may look just alike, so the tanks are numbered too.
fn repeated_name(sent: [u8]) -> Text? {
  SentTanks { tanks } = json.decode<SentTanks<Named>>(sent) catch _ { return none }
  Repeat { later, earlier } = try tank_names.first_repeat(tanks.map(tank => tank.name))
  "tank {later + 1}, {tanks[later].name}, repeats tank {earlier + 1}"
}
