// The ship that the tests share.
import json
import ./ship { Ship }

pub const heron_json = `
  {
    "name": "Heron", "length": 180, "breadth": 30, "table_density": 1.025,
    "marks": {"forward": 2, "midships": 0.5, "aft": -8},
    "hydrostatics": [
      {"draft": 3, "displacement": 12500, "tpc": 44, "lcf": -6, "mtc": 440},
      {"draft": 5, "displacement": 21500, "tpc": 46, "lcf": -4.5, "mtc": 480},
      {"draft": 8, "displacement": 35750, "tpc": 49, "lcf": -1, "mtc": 570},
      {"draft": 11, "displacement": 50900, "tpc": 52, "lcf": 2.5, "mtc": 675}],
    "tanks": [
      {"name": "Ballast", "rows": [
        {"level": 0, "volume": 0}, {"level": 2, "volume": 3000}, {"level": 10, "volume": 11000}]},
      {"name": "Fuel", "density": 0.95, "rows": [
        {"level": 0, "volume": 5}, {"level": 6, "volume": 905}]}]
  }
  `

pub fn heron() -> Ship {
  json.try_decode<Ship>(heron_json) else panic("the sample is valid")
}
