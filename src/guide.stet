// What the surveyor still has to read, and why.
import ./lookup
import ./point { Mark, Point }
import ./ship { Ship, Tank }
import ./survey { Survey, agree }
import ./units { Metres }
import ./waterline { Doubt, Drafts, Sides, Tilt }

pub type Reason = unread | second_sample | disagreement | doubt(Doubt)

pub data Request { point: Point, reason: Reason }

// The requests are in the order of the work: around the hull, the water, and then each tank. The
// survey is complete when there are none. A doubt that isn't `known` calls for no repeats.
pub fn requests(ship: Ship, survey: Survey, known: [Doubt] = Doubt.all) -> List<Request> {
  claim if has_every_doubt(known) { result.is_empty() == is_settled(ship, survey) }
  claim if result.is_empty() { is_fully_read(ship, survey) }
  claim every request in result { is_owed(ship, survey, request.point) }
  claim every point: Point {
    if is_missing(ship, survey, point)
        or (has_every_doubt(known) and is_owed(ship, survey, point)) {
      any request in result { request.point == point }
    }
  }

  claim every request in result {
    (request.reason is :unread | :second_sample) == is_missing(ship, survey, request.point)
  }

  doubts = doubts_in(ship, survey, known)
  owed = points(ship, survey)
    .filter_map(point => Request { point, reason: try reason_to_read(ship, survey, doubts, point) })
  prove if owed.first() is some(first) { is_owed(ship, survey, first.point) }
  prove every point: Point {
    if has_every_doubt(known) and is_in_doubt(ship, survey, point) {
      any doubt in doubts {
        casts_on(doubt, point) and not is_corrected_for(ship, doubt, point)
      }
    }
  }

  prove if owed.is_empty() and has_every_doubt(known) {
    every point: Point { not is_owed(ship, survey, point) }
  }

  owed
}

// True for every job but those of old_jobs.stet.
pub spec fn has_every_doubt(known: [Doubt]) -> Bool {
  every doubt: Doubt { known.has(doubt) }
}

// Rule 4, however the requests are chosen.
pub spec fn is_settled(ship: Ship, survey: Survey) -> Bool {
  opaque
  every point: Point { not is_owed(ship, survey, point) }
}

// The requests that are left if every repeat is waived.
pub fn missing(ship: Ship, survey: Survey) -> List<Request> {
  claim result.is_empty() == is_fully_read(ship, survey)
  claim every request in result { is_missing(ship, survey, request.point) }
  claim every request in result { request.reason is :unread | :second_sample }
  claim every point: Point {
    if is_missing(ship, survey, point) {
      any request in result { request.point == point }
    }
  }

  requests(ship, survey).filter(request => request.reason is :unread | :second_sample)
}

// The survey can be weighed, though it may still call for repeats.
pub spec fn is_fully_read(ship: Ship, survey: Survey) -> Bool {
  opaque
  every point: Point { not is_missing(ship, survey, point) }
}

pub proof fn fully_read_has_every_figure(ship: Ship, survey: Survey) {
  claim if is_fully_read(ship, survey) {
    survey.drafts() is not none and survey.value(:water_density) is not none
  }

  claim if is_fully_read(ship, survey) {
    every tank in ship.tanks {
      survey.depth(:tank_level(tank.name)) is some(level)
        and (tank.density is not none
          or lookup.volume_at(tank, level, survey.tilt(ship)) is none | some(0)
          or survey.value(:tank_density(tank.name)) is not none)
    }
  }
}

pub spec fn is_owed(ship: Ship, survey: Survey, point: Point) -> Bool {
  is_needed(ship, survey, point) and not is_firm(ship, survey, point)
}

// The point lacks its first reading, or one of the water's two samples.
pub spec fn is_missing(ship: Ship, survey: Survey, point: Point) -> Bool {
  is_needed(ship, survey, point)
    and survey.readings_at(point).size < if point is :water_density { 2 } else { 1 }
}

// Each mark, the water, each tank's level, and the density of whatever a tank holds, unless the
// tables give it.
spec fn is_needed(ship: Ship, survey: Survey, point: Point) -> Bool {
  match point {
    :draft(_) | :water_density => true
    :tank_level(name) => any tank in ship.tanks { tank.name == name }
    :tank_density(name) => any tank in ship.tanks {
      tank.name == name and tank.density is none and holds_something(ship, tank, survey)
    }
  }
}

// If the tank has columns, that isn't decided until all six drafts are in.
spec fn holds_something(ship: Ship, tank: Tank, survey: Survey) -> Bool {
  ((tank.trims is none and tank.lists is none) or survey.drafts() is not none)
    and survey.depth(:tank_level(tank.name)) is some(level)
    and lookup.volume_at(tank, level, survey.tilt(ship)) is some(volume)
    and volume != 0
}

// The last two readings agree, or else there's one, and nothing calls for a second.
spec fn is_firm(ship: Ship, survey: Survey, point: Point) -> Bool {
  match survey.readings_at(point) {
    [] => false
    [_] => point is not :water_density and not is_in_doubt(ship, survey, point)
    [.., previous, latest] => agree(point, previous, latest)
  }
}

// README.md's table of repeats, by point.
spec fn is_in_doubt(ship: Ship, survey: Survey, point: Point) -> Bool {
  drafts = survey.drafts() else return false
  line = waterline.of(ship, drafts)
  (lists, trims, bends) =
    (line.raises(ship, :list), line.raises(ship, :trim), line.raises(ship, :bend))
  (bow_twists, stern_twists) = (line.raises(ship, :forward_twist), line.raises(ship, :aft_twist))
  match point {
    :draft(:forward_port | :forward_starboard) => trims or bends or bow_twists
    :draft(:midships_port | :midships_starboard) =>
      lists or bends or bow_twists or stern_twists or line.raises(ship, :midships_lean)
    :draft(:aft_port | :aft_starboard) => trims or bends or stern_twists
    :tank_level(name) => any tank in ship.tanks {
      tank.name == name and ((lists and tank.lists is none) or (trims and tank.trims is none))
    }
    :water_density | :tank_density(_) => false
  }
}

// Whatever the table of repeats says, one draft of an upright ship can't be misread by more than
// 0.05 m without being asked for again.
pub proof fn misread_draft_is_owed(ship: Ship, survey: Survey, drafts: Drafts, mark: Mark) {
  require survey.drafts() == drafts and survey.readings_at(:draft(mark)).size == 1

  (forward, midships, aft) = (gap(drafts.forward), gap(drafts.midships), gap(drafts.aft))
  stands_out = match mark {
    :forward_port | :forward_starboard => forward > 0.05 and midships == 0 and aft == 0
    :midships_port | :midships_starboard => midships > 0.05 and forward == 0 and aft == 0
    :aft_port | :aft_starboard => aft > 0.05 and forward == 0 and midships == 0
  }

  claim if stands_out { is_owed(ship, survey, :draft(mark)) }
}

spec fn gap(sides: Sides) -> Metres { (sides.port - sides.starboard).abs() }

// There are none until all six marks have been read.
pub fn doubts_in(ship: Ship, survey: Survey, known: [Doubt] = Doubt.all) -> List<Doubt> {
  waterline.of(ship, survey.drafts() else return []).doubts(ship, known)
}

fn points(ship: Ship, survey: Survey) -> List<Point> {
  claim every point: Point { result.has(point) == is_needed(ship, survey, point) }

  var all = Mark.all.map(mark => Point.draft(mark))
  all.push(:water_density)
  (tilt, has_drafts) = (survey.tilt(ship), survey.drafts() is not none)
  for tank in ship.tanks {
    all.push(:tank_level(tank.name))
    if tank.has_columns() and not has_drafts { continue }
    if needs_density(tank, survey, tilt) { all.push(:tank_density(tank.name)) }
  }

  all
}

// An empty tank has nothing to sample.
fn needs_density(tank: Tank, survey: Survey, tilt: Tilt) -> Bool {
  level = survey.depth(:tank_level(tank.name)) else return false
  volume =
    lookup.volume_at(tank, level, tilt) else panic("a survey's levels and tilt are in the tables")
  tank.density is none and volume > 0
}

// Two readings that agree settle a point, whatever the doubts. Otherwise a ship that really does
// list could never be surveyed.
fn reason_to_read(ship: Ship, survey: Survey, doubts: [Doubt], point: Point) -> Reason? {
  match survey.readings_at(point).size {
    0 => :unread
    1 if point is :water_density => :second_sample
    1 => :doubt(
      try doubts.first_where(
        doubt => casts_on(doubt, point) and not is_corrected_for(ship, doubt, point)
      )
    )
    else => if survey.disagrees(point) { :disagreement } else { none }
  }
}

// Tilt also slopes the surface in each tank, and so changes the level at its sounding pipe.
table casts_on(doubt: Doubt, point: Point) -> Bool {
  :list or :trim                        | :tank_level(_)                     => true
  :bend                                 | :draft(_)                          => true
  :list or :forward_twist or :aft_twist | :draft(:midships_port | :midships_starboard) => true
  :midships_lean                        | :draft(:midships_port | :midships_starboard) => true
  :trim or :forward_twist               | :draft(:forward_port | :forward_starboard) => true
  :trim or :aft_twist                   | :draft(:aft_port | :aft_starboard) => true
  _                                     | _                                  => false
}

// A repeat would change nothing if the tank's table already allows for that tilt.
fn is_corrected_for(ship: Ship, doubt: Doubt, point: Point) -> Bool {
  :tank_level(name) = point else return false
  match doubt {
    :trim => ship.tanks.any(tank => tank.trims is not none and tank.name == name)
    :list => ship.tanks.any(tank => tank.lists is not none and tank.name == name)
    :bend | :forward_twist | :aft_twist | :midships_lean => false
  }
}

pub fn Reason.code(self) -> Str {
  match self {
    :unread => "unread"
    :second_sample => "second_sample"
    :disagreement => "disagreement"
    :doubt(doubt) => doubt.name
  }
}

// The request as a sentence or two for the surveyor.
pub fn Request.prompt(self, ship: Ship) -> Text {
  task = match @point {
    :draft(mark) => "Read the draft {mark.words}"
    :water_density =>
      "Sample the water alongside at half the midships draft, and measure its density"
    :tank_level(name) if ship.tanks.any(tank => tank.is_by_ullage() and tank.name == name) =>
      "Measure the ullage of the tank {name}"
    :tank_level(tank) => "Sound the tank {tank}"
    :tank_density(tank) => "Measure the density of what's in the tank {tank}"
  }

  match @reason {
    :unread => "{task}."
    :second_sample => "{task} again. It takes two samples that agree."
    :disagreement => {
      tolerance = @point.tolerance().text().without_trailing_zeros()
      "{task} again. The last two readings differ by more than {tolerance} {@point.unit()}."
    }
    :doubt(doubt) => "{task} again. {doubt.explanation}"
  }
}
