// What the surveyor still has to read, and why.
import ./lookup
import ./point { Mark, Point }
import ./ship { Ship, Tank }
import ./survey { Survey }
import ./waterline { Doubt }

pub type Reason = unread | second_sample | disagreement | doubt(Doubt)

pub data Request { point: Point, reason: Reason }

// The requests are in the order of the work: around the hull, the water, and then each tank. The
// survey is complete when there are none.
pub fn requests(ship: Ship, survey: Survey) -> List<Request> {
  claim if result.is_empty() { is_settled(ship, survey) }

  doubts = doubts_in(ship, survey)
  points(ship, survey)
    .filter_map(point => Request { point, reason: try reason_to_read(survey, doubts, point) })
}

// Rule 4, however the requests are chosen: each mark, the water and each tank's level has been
// read, and its last two readings don't disagree.
pub spec fn is_settled(ship: Ship, survey: Survey) -> Bool {
  is_firm(survey, :water_density)
    and (every mark: Mark { is_firm(survey, :draft(mark)) })
    and (every tank in ship.tanks { is_firm(survey, :tank_level(tank.name)) })
}

spec fn is_firm(survey: Survey, point: Point) -> Bool {
  match survey.readings_at(point) {
    [] => false
    [_] => point is not :water_density
    [.., previous, latest] => -point.tolerance() <= latest - previous <= point.tolerance()
  }
}

// There are none until all six marks have been read.
pub fn doubts_in(ship: Ship, survey: Survey) -> List<Doubt> {
  waterline.of(ship, survey.drafts() else return []).doubts(ship)
}

fn points(ship: Ship, survey: Survey) -> List<Point> {
  claim result.has(:water_density)
  claim every mark: Mark { result.has(:draft(mark)) }
  claim every tank in ship.tanks { result.has(:tank_level(tank.name)) }

  var all = Mark.all.map(mark => Point.draft(mark))
  all.push(:water_density)
  for tank in ship.tanks {
    all.push(:tank_level(tank.name))
    if needs_density(tank, survey) { all.push(:tank_density(tank.name)) }
  }

  all
}

// An empty tank has nothing to sample.
fn needs_density(tank: Tank, survey: Survey) -> Bool {
  level = survey.depth(:tank_level(tank.name)) else return false
  volume = lookup.volume_at(tank, level) else panic("a survey's levels are in the tables")
  tank.density is none and volume > 0
}

// Two readings that agree settle a point, whatever the doubts. Otherwise a ship that really does
// list could never be surveyed.
fn reason_to_read(survey: Survey, doubts: [Doubt], point: Point) -> Reason? {
  claim if result is none { is_firm(survey, point) }

  match survey.readings_at(point).size {
    0 => :unread
    1 if point is :water_density => :second_sample
    1 => :doubt(try doubts.first_where(doubt => casts_on(doubt, point)))
    else => if survey.disagrees(point) { :disagreement } else { none }
  }
}

// Tilt also slopes the surface in each tank, and so changes the level at its sounding pipe.
table casts_on(doubt: Doubt, point: Point) -> Bool {
  :list or :trim                        | :tank_level(_)                     => true
  :bend                                 | :draft(_)                          => true
  :list or :forward_twist or :aft_twist | :draft(:midships_port | :midships_starboard) => true
  :trim or :forward_twist               | :draft(:forward_port | :forward_starboard) => true
  :trim or :aft_twist                   | :draft(:aft_port | :aft_starboard) => true
  _                                     | _                                  => false
}

pub fn Reason.code(self) -> Str {
  match self {
    :unread => "unread"
    :second_sample => "second_sample"
    :disagreement => "disagreement"
    :doubt(doubt) => doubt.name
  }
}

// The request as a sentence or two for the surveyor.
pub fn Request.prompt(self) -> Text {
  task = match @point {
    :draft(mark) => "Read the draft {mark.words}"
    :water_density => "Measure the density of the water alongside"
    :tank_level(tank) => "Sound the tank {tank}"
    :tank_density(tank) => "Measure the density of what's in the tank {tank}"
  }

  match @reason {
    :unread => "{task}."
    :second_sample => "{task} again, with a sample from another depth."
    :disagreement => {
      tolerance = @point.tolerance().text().without_trailing_zeros()
      "{task} again. The last two readings differ by more than {tolerance} {@point.unit()}."
    }
    :doubt(doubt) => "{task} again. {doubt.explanation}"
  }
}
