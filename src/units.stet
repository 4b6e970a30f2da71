// The units of a draft survey. All are exact decimals, so nothing is rounded unless the code says
// so. The ranges are well beyond any ship afloat, and keep the arithmetic from overflowing.
import unicode

pub type Metres = Decimal(4)
pub type Tonnes = Decimal(3)
pub type CubicMetres = Decimal(3)
pub type Degrees = Decimal(2)
pub type TonnesPerCubicMetre = Decimal(4)
pub type TonnesPerCentimetre = Decimal(3)
pub type TonneMetresPerCentimetre = Decimal(3)

// A draft or a tank's level.
pub type Depth = Metres where 0 <= it <= 50

// A distance along the ship. It's positive aft, and negative forward.
pub type Offset = Metres where -250 <= it <= 250

pub type Volume = CubicMetres where 0 <= it <= 100_000

pub type VolumeCorrection = CubicMetres where -100_000 <= it <= 100_000

// From the lightest fuel to the heaviest brine.
pub type Density = TonnesPerCubicMetre where 0.4 <= it <= 1.5

// From warm fresh water to the saltiest harbour.
pub type WaterDensity = TonnesPerCubicMetre where 0.99 <= it <= 1.05

// What people call a ship, a tank or a cargo. It's printed on one line of the calculation.
pub type Name = Text
  where 1 <= it.char_count() <= 80, "must have 1 to 80 characters",
    is_one_trimmed_line(it), "must be one line, with no spaces around it"

// Someone's reason for what they did.
pub type Remark = Text
  where 1 <= it.char_count() <= 500, "must have 1 to 500 characters",
    is_one_trimmed_line(it), "must be one line, with no spaces around it"

fn is_one_trimmed_line(text: Str) -> Bool {
  text == text.trim() and not text.char_list().any(c => c.is_unsafe_to_print() or c is '\n' | '\t')
}

// Use these two for what a request sends. `trim` only knows ASCII's spaces, so a name or a remark
// that's already stored may have others around it, and still has to be readable.
pub type NewName = Name where is_unpadded(it), "must have no spaces around it"
pub type NewRemark = Remark where is_unpadded(it), "must have no spaces around it"

pub fn is_unpadded(text: Str) -> Bool { text == unicode.trim(text) }
