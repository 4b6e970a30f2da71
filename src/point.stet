// The things that a surveyor reads, and their names in the API.
import ./units { Name }

// A reading in its point's unit.
pub type Measure = Decimal(4)

pub table Mark       | words: Str {
  forward_port       | "forward, port side"
  forward_starboard  | "forward, starboard side"
  midships_port      | "midships, port side"
  midships_starboard | "midships, starboard side"
  aft_port           | "aft, port side"
  aft_starboard      | "aft, starboard side"
}

pub type Point = draft(Mark) | water_density | tank_level(Name) | tank_density(Name)

pub Point is Shown, FromText {
  misfit = "must be draft:MARK, water_density, tank_level:TANK or tank_density:TANK"

  fn text(self) -> Text {
    match self {
      :draft(mark) => "draft:{mark.name}"
      :water_density => "water_density"
      :tank_level(tank) => "tank_level:{tank}"
      :tank_density(tank) => "tank_density:{tank}"
    }
  }

  fn read(text: Str) -> Point? {
    match text.cut(':') {
      ("draft", some(mark)) => :draft(try Mark.from_name(mark))
      ("water_density", none) => :water_density
      ("tank_level", some(tank)) => :tank_level(try Name.of(tank))
      ("tank_density", some(tank)) => :tank_density(try Name.of(tank))
      else => none
    }
  }
}

pub table Point.unit(self) -> Str {
  :draft(_) or :tank_level(_)        => "m"
  :water_density or :tank_density(_) => "t/m3"
}

// Two readings agree if they differ by no more than this.
pub table Point.tolerance(self) -> Measure {
  :draft(_) or :tank_level(_)        => 0.02
  :water_density or :tank_density(_) => 0.002
}
