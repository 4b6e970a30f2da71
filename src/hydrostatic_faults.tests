import ./samples { barge_json }

test "the clerk is told the figures that disagree" {
  expect explain(barge_json.replace("4330", "4830"))
    == "in the hydrostatic table, row 2: the displacement rises by 4380.000 t in 4.0000 m, which doesn't fit TPCs of 9.500 and 9.900"
}

test "any other fault is left as the reader put it" {
  (part, replacement) = each(("58", "-1"), ("0.6", "41"), ("hydrostatics", "rows"), ("]", ""))
  expect explain(barge_json.replace(part, replacement)) is none
}
