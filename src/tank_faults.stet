// Finds what's wrong with a tank's table, so that the clerk can look it up in the sounding book.
// Only `Tank`'s own conditions decide what's refused, but they can't say which row broke them.
import json { Json, RawJson }
import ./ship { Lists, Tank, TankRow, Trims }
import ./tank_names { Repeat }
import ./units { Density, Name }

data SentShip is Json { tanks: List<RawJson> }
data Named is Json { name: Name }
data NamedTanks is Json { tanks: List<Named> }

// A tank whose rows haven't been read yet.
data SentTank is Json {
  name: Name,
  density: Density? = none,
  ullage: Bool? = none,
  trims: Trims? = none,
  lists: Lists? = none,
  rows: List<RawJson>,
}

// `sent` is a ship's JSON. Returns none unless its first faulty tank has a name to call it by.
pub fn explain(sent: [u8]) -> Text? {
  SentShip { tanks } = json.decode<SentShip>(sent) catch _ { return none }
  for tank in tanks {
    _ = json.decode_strict<Tank>(tank.text()) catch e {
      Named { name } = try json.try_decode<Named>(tank.text())
      return "in the table of the tank {name}, {first_fault(tank) else e.public_message()}"
    }
  }

  none
}

// The two names may look just alike, so the tanks are numbered too.
pub fn explain_repeat(sent: [u8]) -> Text? {
  NamedTanks { tanks } = json.decode<NamedTanks>(sent) catch _ { return none }
  Repeat { later, earlier } = try tank_names.first_repeat(tanks.map(tank => tank.name))
  "tank {later + 1}, {tanks[later].name}, repeats tank {earlier + 1}"
}

// Each row is read in its turn, so that a bad figure can't hide an earlier row that's out of order.
fn first_fault(sent: RawJson) -> Text? {
  tank = json.decode_strict<SentTank>(sent.text()) catch e { return e.public_message() }
  var previous: TankRow? = none
  for i, sent_row in tank.rows {
    row = json.decode_strict<TankRow>(sent_row.text()) catch e {
      return "row {i + 1}: {e.public_message()}"
    }

    if tank.fault_in(row, previous) is some(fault) { return "row {i + 1}: {fault}" }
    previous = row
  }

  none
}

fn SentTank.fault_in(self, row: TankRow, previous: TankRow?) -> Str? {
  if not row.has_volumes_for(@trims) {
    if @trims is none {
      return "needs a volume, and no volumes unless the tank has trims"
    }

    return "needs volumes, one for each trim, in place of a volume"
  }

  if not row.has_corrections_for(@lists) {
    if @lists is none { return "may only have corrections if the tank has lists" }
    return "needs corrections, one for each angle, with 0 for the angle 0"
  }

  is_by_ullage = @ullage == true
  above = previous else {
    return if is_by_ullage or row.level == 0 { none } else { "the first level must be 0" }
  }

  if row.level <= above.level { return "the levels must rise" }
  if row.follows(above, is_by_ullage) { return none }
  if is_by_ullage { "the volumes must not rise" } else { "the volumes must not fall" }
}
