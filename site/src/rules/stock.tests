const lvl = Section { depth: 240, thickness: 45, grade: "LVL" }

test "a size's own lengths replace the job's, for that depth, thickness and grade alone" {
  var stock = Stock { lengths: [2400, 6000] }
  stock.own_lengths[lvl] = [3300]
  expect stock.lengths_for(lvl) == [3300]
  for other in [
    Section { ..lvl, depth: 200 },
    Section { ..lvl, thickness: 63 },
    Section { ..lvl, grade: "F7" },
  ] {
    expect stock.lengths_for(other) == [2400, 6000]
  }
}

fn is_read(lengths: [Int]) -> Bool {
  listed = json.encode(lengths)
  for_job = json.try_decode<Stock>("\{\"lengths\":{listed}}")
  for_size = json.try_decode<Stock>("\{\"own_lengths\":[[{json.encode(lvl)},{listed}]]}")
  expect (for_job is none) == (for_size is none)
  for_job is not none
}

test "1 to 20 lengths of 600 to 20000 are read, and a repeat counts once" {
  twenty = List.filled_by(20, index => 3000 - 100 * index)
  expect is_read([600]) and is_read([20_000]) and is_read(twenty) and is_read(twenty + [3000])
  expect not is_read([599]) and not is_read([20_001]) and not is_read(twenty + [3100])
  expect not is_read([])
}

test "a saw cut of 0 to 10 is read" {
  saw_cut = each(-1, 0, 10, 11)
  expect (json.try_decode<Stock>("\{\"saw_cut\":{saw_cut}}") is none) == (saw_cut is -1 | 11)
}
