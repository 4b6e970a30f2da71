test "a point's name reads back" (point: Point) { expect Point.read("{point}") == point }

test "a tank's name may have a colon in it" {
  expect Point.read("tank_level:No. 1: port") == :tank_level("No. 1: port")
}

test "other names are refused" {
  expect Point.read(each("", "draft", "draft:bow", "water_density:", "tank_level:")) is none
}
