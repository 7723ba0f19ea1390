import ./cutting { cutting_list }
import ./helpers { crowded_wall, two_lintels }
import ./job { example_job }
import ./lintels { Lintel }
import ./sketches { Sketch }
import ./wall { Length }

fn numbered(wall: Wall, lintels: [Lintel]) -> Numbering {
  frame = Frame(wall, lintels)
  Numbering(wall, frame, cutting_list(frame.timbers), Paper(wall))
}

fn expect_on_own_timbers(wall: Wall, lintels: [Lintel]) {
  timbers = Frame(wall, lintels).timbers
  lines = cutting_list(timbers)
  tags = numbered(wall, lintels).tags
  for tag in tags {
    expect timbers.any(
      it => cut_of(it) == lines[tag.number - 1].cut
        and it.left <= tag.target.x <= it.right
        and it.bottom <= tag.target.y <= it.top
    )
  }

  for index, line in lines {
    expect tags.count(tag => tag.number == index + 1) <= line.quantity
  }
}

test "each tag marks a timber of its own item" (sketch: Sketch) {
  expect_on_own_timbers(sketch.wall(), sketch.lintels())
}

test "that's so when there isn't room for them all" {
  expect numbered(crowded_wall(), two_lintels).unshown != []
  expect_on_own_timbers(crowded_wall(), two_lintels)
}

test "the example's walls have room for every number, however long they're made" (length: Length) {
  job = example_job()
  for wall in job.walls {
    expect numbered(Wall { ..wall, length }, job.lintels).unshown == []
  }
}
