fn spans(row: Row) -> List<(Int, Int)> { row.posts.map(post => (post.left, post.right)) }

test "a long gap is divided into equal bays" {
  var row = Row(1845, 45)
  row.fill(600)
  expect spans(row) == [(0, 45), (600, 645), (1200, 1245), (1800, 1845)]
  expect row.widest_centres() == 600
}

test "one millimetre over the spacing takes another stud" {
  var row = Row(646, 45)
  row.fill(600)
  expect spans(row) == [(0, 45), (300, 345), (601, 646)]
  expect row.widest_centres() == 301
}

test "timber that's already there is shared" {
  var row = Row(2000, 45)
  row.back(1000, 1045, 1000, :king)
  row.back(1020, 1040, 1008, :common)
  expect spans(row) == [(0, 45), (1000, 1045), (1955, 2000)]
}

test "a stud that would overlap another stands hard against it" {
  var row = Row(2000, 45)
  row.back(1000, 1045, 1000, :king)
  row.back(1040, 1060, 1028, :common)
  row.back(985, 1005, 973, :common)
  expect spans(row) == [(0, 45), (955, 1000), (1000, 1045), (1045, 1090), (1955, 2000)]
}

test "a gap that's narrower than a stud gets a packer" {
  var row = Row(2000, 45)
  row.back(65, 110, 65, :common)
  row.back(20, 65, 20, :king)
  expect spans(row) == [(0, 45), (45, 65), (65, 110), (1955, 2000)]
}
