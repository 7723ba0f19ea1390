fn row(span: Span, depth: Side) -> Lintel {
  Lintel { span, depth, thickness: 45, grade: "LVL", jambs: 1 }
}

test "a row covers openings up to its span, whatever order the table is in" {
  rows = [row(2400, 240), row(900, 90), row(1500, 140)]
  expect lintel_for(rows, 900)?.depth == 90
  expect lintel_for(rows, 901)?.depth == 140
  expect lintel_for(rows, 2400)?.depth == 240
  expect lintel_for(rows, 2401) is none
}

test "of two rows with the same span, the deeper is taken" {
  expect lintel_for([row(900, 90), row(900, 140), row(900, 120)], 800)?.depth == 140
}

expect lintel_for([], 600) is none
