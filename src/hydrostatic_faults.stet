// Finds the row that a hydrostatic table is refused for. Only the conditions of `Ship` and
// `NewShip` decide what's refused, but they can't say which row broke them.
import json { Json, RawJson }
import ./ship { HydrostaticRow }

data SentShip is Json { hydrostatics: List<RawJson> }

// `sent` is a ship's JSON. Each row is read in its turn, so that a bad figure can't hide an earlier
// row's fault.
pub fn explain(sent: [u8]) -> Text? {
  SentShip { hydrostatics } = json.decode<SentShip>(sent) catch _ { return none }
  var previous: HydrostaticRow? = none
  for i, sent_row in hydrostatics {
    row = json.decode_strict<HydrostaticRow>(sent_row.text()) catch e {
      // A slip in either of these can also put it out of range.
      if e.path != "draft" and e.path != "displacement" { return none }
      return in_row(i, e.public_message())
    }

    if previous is some(above) and fault_in(row, above) is some(fault) { return in_row(i, fault) }
    previous = row
  }

  none
}

fn in_row(index: Size, fault: Str) -> Text { "in the hydrostatic table, row {index + 1}: {fault}" }

fn fault_in(row: HydrostaticRow, previous: HydrostaticRow) -> Text? {
  (deeper, heavier) = (row.draft - previous.draft, row.displacement - previous.displacement)
  if deeper <= 0 or heavier <= 0 {
    return "the drafts and displacements must rise from row to row"
  }

  if row.agrees_with_tpc(previous) { return none }
  "the displacement rises by {heavier} t in {deeper} m, which doesn't fit TPCs of {previous.tpc} and {row.tpc}"
}
