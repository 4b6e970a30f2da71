// How the ship sits in the water, worked out from the drafts at its six marks.
import ./rounding { is_nearest }
import ./ship { Ship }
import ./units { Degrees, Depth, Metres, Offset }

pub data Sides { port: Depth, starboard: Depth }
pub data Drafts { forward: Sides, midships: Sides, aft: Sides }

// A figure that's worked out from drafts of up to 50 m, at marks that are at least half of the
// ship's length apart.
pub type Height = Metres where -100 <= it <= 100

// A list that's worked out from drafts of up to 50 m, across a breadth of a metre or more.
pub type Angle = Degrees where -3_000 <= it <= 3_000

// One pair of marks. `correction` carries their mean from where they're painted to their
// perpendicular.
pub data Station {
  port: Depth,
  starboard: Depth,
  mean: Depth,
  correction: Height,
  corrected: Height,
} where corrected == mean + correction

pub data Waterline {
  forward: Station,
  midships: Station,
  aft: Station,
  trim: Height,        // between the perpendiculars, and positive if the stern is deeper
  mean_draft: Height,  // the "quarter mean", which allows for a hull that hogs or sags
}

pub fn of(ship: Ship, drafts: Drafts) -> Waterline {
  claim never panics
  claim identical(result.drafts(), drafts)
  claim result.follows_formulas(ship)
  claim result.trim == trim_of(ship, drafts.forward, drafts.aft)

  slope = slope_of(ship, drafts.forward, drafts.aft)
  forward = station(drafts.forward, ship.marks.forward, slope)
  midships = station(drafts.midships, ship.marks.midships, slope)
  aft = station(drafts.aft, ship.marks.aft, slope)
  Waterline {
    forward,
    midships,
    aft,
    trim: aft.corrected - forward.corrected,
    mean_draft: (forward.corrected + midships.corrected * 6 + aft.corrected).div(8, :half_up),
  }
}

// What a tank's columns are looked up by. A figure is none until the drafts that give it are in.
pub data Tilt { trim: Height?, list: Angle? }

// The waterline's trim, which doesn't have to wait for the midships drafts.
pub fn trim_of(ship: Ship, forward: Sides, aft: Sides) -> Height {
  claim never panics

  slope = slope_of(ship, forward, aft)
  station(aft, ship.marks.aft, slope).corrected
    - station(forward, ship.marks.forward, slope).corrected
}

const degrees_in_ten_thousand_radians = 572_958

// It's positive to starboard.
pub fn list_of(ship: Ship, midships: Sides) -> Angle {
  claim never panics
  claim is_list(ship, midships, result)
  claim if midships.starboard >= midships.port { result >= 0 }
  claim if midships.starboard <= midships.port { result <= 0 }

  lean = midships.starboard - midships.port
  Degrees.from_ratio(
    lean.units * degrees_in_ten_thousand_radians,
    ship.breadth.units * 10_000,
    :half_up,
  ) else panic("a ship is at least a metre wide")
}

// (starboard − port) ÷ breadth × 57.2958, to the nearest hundredth of a degree.
pub spec fn is_list(ship: Ship, midships: Sides, list: Angle) -> Bool {
  is_nearest(
    list.units,
    (midships.starboard.units - midships.port.units) * 572_958,
    ship.breadth.units * 100,
  )
}

// The six drafts that it was worked out from.
pub spec fn Waterline.drafts(self) -> Drafts {
  Drafts {
    forward: Sides { port: @forward.port, starboard: @forward.starboard },
    midships: Sides { port: @midships.port, starboard: @midships.starboard },
    aft: Sides { port: @aft.port, starboard: @aft.starboard },
  }
}

// Every other figure follows from the six drafts.
pub spec fn Waterline.follows_formulas(self, ship: Ship) -> Bool {
  // Each of these is measured from the forward perpendicular.
  forward_marks = ship.marks.forward.units
  aft_marks = ship.length.units + ship.marks.aft.units

  (rise, run) = (@aft.mean.units - @forward.mean.units, aft_marks - forward_marks)
  eighths = @forward.corrected.units + 6 * @midships.corrected.units + @aft.corrected.units
  is_carried(@forward, ship.marks.forward, rise, run)
    and is_carried(@midships, ship.marks.midships, rise, run)
    and is_carried(@aft, ship.marks.aft, rise, run)
    and @trim == @aft.corrected - @forward.corrected
    and is_nearest(@mean_draft.units, eighths, 8)
}

// If the stern is deeper, marks that are aft of their perpendicular read too deep.
spec fn is_carried(station: Station, offset: Offset, rise: Int, run: Int) -> Bool {
  is_nearest(station.mean.units, station.port.units + station.starboard.units, 2)
    and is_nearest(station.mean.units - station.corrected.units, offset.units * rise, run)
}

// How much deeper the aft marks are than the forward ones, and how far apart they are.
data Slope { rise: Metres, run: Metres } where -50 <= rise <= 50, run > 0

fn slope_of(ship: Ship, forward: Sides, aft: Sides) -> Slope {
  Slope {
    rise: aft.mean() - forward.mean(),
    run: ship.length - ship.marks.forward + ship.marks.aft,
  }
}

fn Sides.mean(self) -> Depth { (@port + @starboard).div(2, :half_up) }

fn station(sides: Sides, offset: Offset, slope: Slope) -> Station {
  require offset.abs() * 2 <= slope.run
  claim never panics
  claim result.correction.abs() <= 25

  mean = sides.mean()
  correction = (-slope.rise).mul_div_decimal(offset, slope.run, :half_up)
    else panic("a mark's offset is less than the distance between the marks")
  Station {
    port: sides.port,
    starboard: sides.starboard,
    mean,
    correction,
    corrected: mean + correction,
  }
}

// Something about the waterline that calls for repeats. A repeat's reason is the first doubt that
// calls for it. AGENTS.md says how to add one.
pub table Doubt | explanation: Str {
  list          | "The ship lists by more than half a degree."
  trim          | "The trim is more than 1% of the ship's length."
  bend          | "The midships draft is out of line with the ends by more than 0.1% of the ship's length."
  forward_twist | "The forward marks disagree with the midships marks about the list."
  aft_twist     | "The aft marks disagree with the midships marks about the list."
  midships_lean | "The midships marks show a lean that neither end shows."
}

// Those of the `known` doubts that it raises, in their order.
pub fn Waterline.doubts(self, ship: Ship, known: [Doubt] = Doubt.all) -> List<Doubt> {
  claim never panics
  claim every doubt: Doubt {
    result.has(doubt) == (known.has(doubt) and @raises(ship, doubt))
  }

  lists = @midships.lean().abs() * 1_000_000 > ship.breadth * tangent_of_half_a_degree_in_millionths
  known.filter(doubt => match doubt {
    :list => lists
    :trim => @trim.abs() * 100 > ship.length
    :bend =>
      (@midships.corrected * 2 - @forward.corrected - @aft.corrected).abs() * 500 > ship.length
    :forward_twist => not leans_with(@forward, @midships)
    :aft_twist => not leans_with(@aft, @midships)
    :midships_lean => not lists and @leans_only_at_midships()
  })
}

// The limits that README.md gives. The tangent of half a degree is 0.008727.
pub spec fn Waterline.raises(self, ship: Ship, doubt: Doubt) -> Bool {
  lean = @midships.port.units - @midships.starboard.units
  twice_the_sag = 2 * @midships.corrected.units - (@forward.corrected.units + @aft.corrected.units)
  lists = exceeds(lean * 1_000_000, ship.breadth.units * 8_727)
  match doubt {
    :list => lists
    :trim => exceeds(@trim.units * 100, ship.length.units)
    :bend => exceeds(twice_the_sag * 1_000, 2 * ship.length.units)
    :forward_twist => is_twisted(@forward, @midships)
    :aft_twist => is_twisted(@aft, @midships)
    :midships_lean =>
      not lists and leans_without(@midships, @forward) and leans_without(@midships, @aft)
  }
}

spec fn exceeds(amount: Int, limit: Int) -> Bool { amount > limit or -amount > limit }

// The end leans to one side by over 0.05 m, and by over 0.05 m more than midships does.
spec fn is_twisted(end: Station, midships: Station) -> Bool {
  (lean, midships_lean) = (end.port - end.starboard, midships.port - midships.starboard)
  (lean > 0.05 and lean - midships_lean > 0.05) or (lean < -0.05 and lean - midships_lean < -0.05)
}

// Midships leans to one side by over 0.05 m, and the end by no more than 0.02 m to that side.
spec fn leans_without(midships: Station, end: Station) -> Bool {
  (midships.port - midships.starboard > 0.05 and end.port - end.starboard <= 0.02)
    or (midships.starboard - midships.port > 0.05 and end.starboard - end.port <= 0.02)
}

// The next two guard against a wrong sign or weight that's in both the code and its formulas.

// A ship that floats level has no trim, and its mean draft is what every mark shows.
pub proof fn level_ship_keeps_its_draft(ship: Ship, draft: Depth) {
  sides = Sides { port: draft, starboard: draft }
  line = of(ship, Drafts { forward: sides, midships: sides, aft: sides })
  claim line.trim == 0 and line.mean_draft == draft
}

// Wherever the marks are painted, carrying the drafts never tips the ship the other way.
pub proof fn trim_is_toward_the_deeper_end(ship: Ship, drafts: Drafts) {
  line = of(ship, drafts)
  claim if line.aft.mean >= line.forward.mean { line.trim >= 0 }
  claim if line.aft.mean <= line.forward.mean { line.trim <= 0 }
}

const tangent_of_half_a_degree_in_millionths = 8_727
const lean_tolerance: Metres = 0.05
const upright_tolerance: Metres = 0.02

// How much deeper the starboard side is.
pub fn Station.lean(self) -> Metres { @starboard - @port }

// The hull is widest at midships, so an end leans the same way as midships, and no further.
fn leans_with(end: Station, midships: Station) -> Bool {
  lean = midships.lean()
  min(lean, 0) - lean_tolerance <= end.lean() <= max(lean, 0) + lean_tolerance
}

// A hull that really leans shows it at an end too.
fn Waterline.leans_only_at_midships(self) -> Bool {
  lean = @midships.lean()
  side = if lean > 0 { 1 } else { -1 }
  lean.abs() > lean_tolerance
    and max(@forward.lean() * side, @aft.lean() * side) <= upright_tolerance
}
