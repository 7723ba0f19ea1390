const plain = Wall { name: "Plain", length: 3600, height: 2400 }

test "sheets are laid both ways from where they start" {
  expect plain.sheet_joins() == [1200, 2400]
  expect Wall { ..plain, sheet_start: 1500 }.sheet_joins() == [300, 1500, 2700]
  expect Wall { ..plain, sheet_start: 5000 }.sheet_joins() == [200, 1400, 2600]
  expect Wall { ..plain, sheet_width: 4800 }.sheet_joins() == []
}

test "both faces' joins are given from left to right, and a shared one once" {
  expect Wall { ..plain, other_sheets: Sheets { width: 900, start: 3300 } }.sheet_joins()
    == [600, 1200, 1500, 2400, 3300]
  expect Wall { ..plain, other_sheets: Sheets { width: 3600, start: 0 } }.sheet_joins()
    == [1200, 2400]
  expect Wall { ..plain, other_sheets: Sheets { width: 3598, start: 1 } }.sheet_joins()
    == [1, 1200, 2400, 3599]
}

test "the studs stop under one top plate or two" {
  expect plain.stud_top() == 2310
  expect Wall { ..plain, sizes: Sizes { plate: 35, has_double_top_plate: false } }.stud_top()
    == 2365
}
