const pine = Section { depth: 90, thickness: 45, grade: "MGP10" }
const hardwood = Section { ..pine, grade: "F17" }

fn upright(role: Role, section: Section, left: Int, top: Int) -> Timber {
  Timber { role, section, left, right: left + 45, bottom: 45, top }
}

test "timbers share a line only if their part, size and length all match" {
  lines = cutting_list([
    Timber { role: :lintel, section: none, left: 100, right: 3100, bottom: 2100, top: 2300 },
    upright(:stud, pine, 0, 2045),
    upright(:stud, pine, 600, 2345),
    upright(:stud, hardwood, 1200, 2345),
    upright(:packer, Section { ..pine, thickness: 20 }, 1500, 2345),
    upright(:stud, pine, 1800, 2345),
  ])

  expect lines.map(it => (it.cut.role, it.cut.length, it.quantity)) == [
    (:stud, 2300, 2), (:stud, 2300, 1), (:stud, 2000, 1), (:lintel, 3000, 1), (:packer, 2300, 1),
  ]
  expect totals(lines).map((section, length) => (section, length))
    == [(pine, 6600), (hardwood, 2300)]
}

expect cutting_list([]) == []

test "a piece that's shorter than it's thick is still cut along its grain" {
  lines = cutting_list([
    upright(:jack, pine, 0, 55),
    Timber { role: :nogging, section: pine, left: 45, right: 75, bottom: 1000, top: 1045 },
  ])

  expect lines.map(it => it.cut.length) == [10, 30]
}

expect cut_of(upright(:stud, pine, 0, 5910)).length == 5865
