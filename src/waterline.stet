// How the ship sits in the water, worked out from the drafts at its six marks.
import ./ship { Ship }
import ./units { Depth, Metres, Offset }

pub data Sides { port: Depth, starboard: Depth }
pub data Drafts { forward: Sides, midships: Sides, aft: Sides }

// One pair of marks. `correction` carries their mean from where they're painted to their
// perpendicular.
pub data Station {
  port: Depth,
  starboard: Depth,
  mean: Metres,
  correction: Metres,
  corrected: Metres,
} where corrected == mean + correction

pub data Waterline {
  forward: Station,
  midships: Station,
  aft: Station,
  trim: Metres,        // between the perpendiculars, and positive if the stern is deeper
  mean_draft: Metres,  // the "quarter mean", which allows for a hull that hogs or sags
}

pub fn of(ship: Ship, drafts: Drafts) -> Waterline {
  slope = Slope {
    rise: drafts.aft.mean() - drafts.forward.mean(),
    run: ship.length - ship.marks.forward + ship.marks.aft,
  }

  forward = station(drafts.forward, ship.marks.forward, slope)
  midships = station(drafts.midships, ship.marks.midships, slope)
  aft = station(drafts.aft, ship.marks.aft, slope)
  Waterline {
    forward,
    midships,
    aft,
    trim: aft.corrected - forward.corrected,
    mean_draft: (forward.corrected + midships.corrected * 6 + aft.corrected).div(8, :half_up),
  }
}

// How much deeper the aft marks are than the forward ones, and how far apart they are.
data Slope { rise: Metres, run: Metres } where run > 0

fn Sides.mean(self) -> Metres { (@port + @starboard).div(2, :half_up) }

fn station(sides: Sides, offset: Offset, slope: Slope) -> Station {
  mean = sides.mean()
  correction = (-slope.rise).mul_div_decimal(offset, slope.run, :half_up)
    else panic("a mark's offset is less than the distance between the marks")
  Station {
    port: sides.port,
    starboard: sides.starboard,
    mean,
    correction,
    corrected: mean + correction,
  }
}

// Something about the waterline that calls for repeats.
pub table Doubt | explanation: Str {
  list          | "The ship lists by more than half a degree."
  trim          | "The trim is more than 1% of the ship's length."
  bend          | "The midships draft is out of line with the ends by more than 0.1% of the ship's length."
  forward_twist | "The forward marks disagree with the midships marks about the list."
  aft_twist     | "The aft marks disagree with the midships marks about the list."
}

pub fn Waterline.doubts(self, ship: Ship) -> List<Doubt> {
  Doubt.all.filter(doubt => match doubt {
    :list =>
      @midships.lean().abs() * 1_000_000 > ship.breadth * tangent_of_half_a_degree_in_millionths
    :trim => @trim.abs() * 100 > ship.length
    :bend =>
      (@midships.corrected * 2 - @forward.corrected - @aft.corrected).abs() * 500 > ship.length
    :forward_twist => not leans_with(@forward, @midships)
    :aft_twist => not leans_with(@aft, @midships)
  })
}

const tangent_of_half_a_degree_in_millionths = 8_727
const lean_tolerance: Metres = 0.05

// How much deeper the starboard side is.
pub fn Station.lean(self) -> Metres { @starboard - @port }

// The hull is widest at midships, so an end leans the same way as midships, and no further.
fn leans_with(end: Station, midships: Station) -> Bool {
  lean = midships.lean()
  min(lean, 0) - lean_tolerance <= end.lean() <= max(lean, 0) + lean_tolerance
}
