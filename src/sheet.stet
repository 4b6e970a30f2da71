// The calculation as a page of text. It only prints figures, and works none out.
import unicode
import ./job { Answer, Job }
import ./ship { Ship }
import ./units { Tonnes }
import ./waterline { Station, Waterline }
import ./weighing { Calculation, Weighing }
import ./whole_tonnes

// How the weights under WEIGHTS and CARGO are printed. Every other figure is always in full.
pub table Precision | title: Str {
  in_full           | "DRAFT SURVEY"
  whole_tonnes      | "DRAFT SURVEY, IN WHOLE TONNES"
}

fn Precision.show(self, weight: Tonnes) -> Text {
  match self {
    :in_full => "{weight}"
    :whole_tonnes => "{whole_tonnes.of(weight)}"
  }
}

// Each party's last answer, to whichever revision.
pub data LastAnswers { surveyor: Answer? = none, officer: Answer? = none }

pub fn text(
  job: Job,
  ship: Ship,
  calculation: Calculation,
  last_answers: LastAnswers,
  precision: Precision,
) -> Text {
  sections = [
    "{precision.title}\n" + particulars(job, ship),
    workings(ship, calculation, precision),
    cargo(calculation, precision),
    impossible_weights(calculation),
    corrected_for_trim(ship),
    doubts(calculation),
    waived_repeats(calculation),
    answers(job, last_answers),
  ]
  sections.filter(section => not section.is_empty()).join("\n")
}

fn particulars(job: Job, ship: Ship) -> Text {
  marks = ship.marks
  rows: List<List<Text>> = [
    ["Ship", ship.name],
    ["Cargo", job.terms.cargo],
    ["Revision", "{job.revision}"],
    ["Length", "{ship.length} m between perpendiculars"],
    ["Marks", "{marks.forward}, {marks.midships} and {marks.aft} m aft of their perpendiculars"],
    ["Tables", "for water of {ship.table_density} t/m3"],
  ]

  unicode.format_table(rows, [])
}

// A table in which each row has a label, and then a figure from each of `sources`.
type Columns<Source> {
  sources: List<read Source>,
  precision: Precision,
  rows: List<List<Text>> = [],
}

fn Columns.add(edit self, label: Str, figure: fn(Source) -> Text) {
  var row: List<Text> = [label]
  for source in @sources { row.push(figure(source)) }
  @rows.push(row)
}

fn Columns.add_weight(edit self, label: Str, weight: fn(Source) -> Tonnes) {
  precision = @precision
  @add(label, it => precision.show(weight(it)))
}

// Rule 3. This line comes before a total in whole tonnes that wouldn't add up without it.
const rounding_label = "+ Rounding to whole tonnes"

fn Columns.add_any_rounding(edit self, rounding: fn(Source) -> Int) {
  if @precision is :whole_tonnes and @sources.any(it => rounding(it) != 0) {
    @add(rounding_label, it => "{rounding(it)}")
  }
}

fn Columns.text(self) -> Text { unicode.format_table(@rows, [:left, :right, :right]) }

// These sections are one table, so that their columns line up.
fn workings(ship: Ship, calculation: Calculation, precision: Precision) -> Text {
  var columns = Columns<Weighing> { sources: [calculation.before, calculation.after], precision }
  add_drafts(edit columns, ship)
  add_hydrostatics(edit columns)
  if not ship.tanks.is_empty() { add_tanks(edit columns, ship) }
  add_weights(edit columns, ship)
  columns.text()
}

fn add_heading(edit columns: Columns<Weighing>, title: Str) {
  if not columns.rows.is_empty() { columns.rows.push([]) }
  columns.rows.push([title, "Before", "After"])
}

fn add_drafts(edit columns: Columns<Weighing>, ship: Ship) {
  add_heading(edit columns, "DRAFTS (m)")
  add_station(edit columns, "Forward", line => line.forward)
  add_station(edit columns, "Midships", line => line.midships)
  add_station(edit columns, "Aft", line => line.aft)
  columns.add("  Trim by the stern", it => "{it.waterline.trim}")
  if ship.has_list_columns() {
    columns.add("  List to starboard (degrees)", it => show_required(it.list))
  }

  columns.add("  Mean draft, (F + 6M + A) / 8", it => "{it.waterline.mean_draft}")
}

fn add_station(edit columns: Columns<Weighing>, name: Str, station: fn(Waterline) -> Station) {
  columns.add("  {name}, port", it => "{station(it.waterline).port}")
  columns.add("  {name}, starboard", it => "{station(it.waterline).starboard}")
  columns.add("  {name}, mean", it => "{station(it.waterline).mean}")
  columns.add("  {name}, to the perpendicular", it => "{station(it.waterline).correction}")
  columns.add("  {name}, corrected", it => "{station(it.waterline).corrected}")
}

fn add_hydrostatics(edit columns: Columns<Weighing>) {
  add_heading(edit columns, "HYDROSTATICS")
  columns.add("  TPC (t/cm)", it => "{it.displacement.table.tpc}")
  columns.add("  LCF (m aft of midships)", it => "{it.displacement.table.lcf}")
  columns.add("  Lower draft for MTC (m)", it => "{it.displacement.mtc_span.low_draft}")
  columns.add("  MTC there (t m/cm)", it => "{it.displacement.mtc_span.low_mtc}")
  columns.add("  MTC a metre deeper (t m/cm)", it => "{it.displacement.mtc_span.high_mtc}")
  columns.add("  TPC at midships, port (t/cm)", it => "{it.displacement.port_tpc}")
  columns.add("  TPC at midships, starboard (t/cm)", it => "{it.displacement.starboard_tpc}")
  columns.add("  Water density (t/m3)", it => "{it.displacement.water_density}")
}

fn add_tanks(edit columns: Columns<Weighing>, ship: Ship) {
  add_heading(edit columns, "TANKS")
  for i, tank in ship.tanks {
    level = if tank.is_by_ullage() { "ullage" } else { "level" }
    columns.add("  {tank.name}, {level} (m)", it => "{it.tanks[i].level}")
    if tank.lists is not none {
      columns.add(
        "  {tank.name}, upright volume (m3)",
        it => show_required(it.tanks[i].upright_volume),
      )
      columns.add(
        "  {tank.name}, list correction (m3)",
        it => show_required(it.tanks[i].list_correction),
      )
    }

    columns.add("  {tank.name}, volume (m3)", it => "{it.tanks[i].volume}")
    columns.add(
      "  {tank.name}, density (t/m3)",
      it => it.tanks[i].density.map(density => "{density}") else "empty",
    )
  }
}

// The figures for list are optional, but must be there if a tank has list columns.
fn show_required<D: Decimal>(figure: D?) -> Text {
  value = figure else panic("a calculation has the figures that its ship's tanks need")
  value.text()
}

fn add_weights(edit columns: Columns<Weighing>, ship: Ship) {
  add_heading(edit columns, "WEIGHTS (t)")
  columns.add_weight("+ Displacement at the mean draft", it => it.displacement.table.displacement)
  columns.add_weight("+ First trim correction", it => it.displacement.first_trim_correction)
  columns.add_weight("+ Second trim correction", it => it.displacement.second_trim_correction)
  columns.add_weight("+ List correction", it => it.displacement.list_correction)
  columns.add_weight("+ Density correction", it => it.displacement.density_correction)
  columns.add_any_rounding(it => whole_tonnes.displacement_rounding(it.displacement))
  columns.add_weight("= Displacement", it => it.displacement.total)
  for i, tank in ship.tanks {
    columns.add_weight("- {tank.name}", it => it.tanks[i].weight)
  }

  columns.add_any_rounding(whole_tonnes.net_rounding)
  columns.add_weight("= Net weight", it => it.net)
}

fn cargo(calculation: Calculation, precision: Precision) -> Text {
  var columns = Columns<Calculation> { sources: [calculation], precision }
  columns.add_weight("+ Net weight after loading", it => it.after.net)
  columns.add_weight("- Net weight before loading", it => it.before.net)
  columns.add_any_rounding(whole_tonnes.cargo_rounding)
  columns.add_weight("= Cargo", it => it.cargo)
  "CARGO (t)\n" + columns.text()
}

fn impossible_weights(calculation: Calculation) -> Text {
  why = "is zero or less, so a reading or one of the ship's tables is wrong."
  var lines = List<Text>()
  if calculation.before.is_impossible() { lines.push("  The net weight before loading {why}\n") }
  if calculation.after.is_impossible() { lines.push("  The net weight after loading {why}\n") }
  section_if_any("AN IMPOSSIBLE WEIGHT, WHICH CAN'T BE CONFIRMED", lines)
}

fn corrected_for_trim(ship: Ship) -> Text {
  lines = ship.tanks.filter_map(tank => tank.trims.map(_ => "  {tank.name}\n"))
  section_if_any("TANKS CORRECTED FOR TRIM", lines)
}

fn doubts(calculation: Calculation) -> Text {
  lines = calculation.before.doubts.map(doubt => "  Before loading: {doubt.explanation}\n")
    + calculation.after.doubts.map(doubt => "  After loading: {doubt.explanation}\n")

  heading = if calculation.before.unrepeated.is_empty() {
    "DOUBTS THAT REMAINED AFTER REPEATS"
  } else {
    "DOUBTS"
  }

  section_if_any(heading, lines)
}

// Only the survey before loading can have any.
fn waived_repeats(calculation: Calculation) -> Text {
  lines = calculation.before.unrepeated.map(it => "  Before loading: {it.point} ({it.reason})\n")
  section_if_any("REPEATS NOT TAKEN, AS THE CARGO WAS ABOARD", lines)
}

fn section_if_any(heading: Str, lines: [Text]) -> Text {
  if lines.is_empty() { "" } else { "{heading}\n" + lines.join("") }
}

fn answers(job: Job, last: LastAnswers) -> Text {
  rows: List<List<Text>> = [
    ["Surveyor", job.terms.surveyor.name, in_words(last.surveyor, job.revision)],
    ["Officer", job.terms.officer.name, in_words(last.officer, job.revision)],
  ]

  "ANSWERS\n" + unicode.format_table(rows, [])
}

// Rule 12. Of the answers to an earlier revision, only a dispute is still printed.
fn in_words(last: Answer?, current_revision: Int) -> Text {
  unanswered = "has not answered"
  answer = last else return unanswered
  match (answer.verdict, answer.revision == current_revision) {
    (:confirmed, true) => "confirmed {answer.cargo} t at {answer.at}"
    (:disputed(reason), true) => "disputed {answer.cargo} t at {answer.at}: {reason}"
    (:confirmed, false) => unanswered
    (:disputed(reason), false) =>
      "{unanswered}, and disputed {answer.cargo} t at revision {answer.revision}: {reason}"
  }
}
