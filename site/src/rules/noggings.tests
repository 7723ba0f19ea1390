import ./frame { Frame }
import ./helpers { two_lintels, wall_with, window }
import ./sketches { Sketch }
import ./wall { Fixture, NoggingSpacing, Rise, Sizes }

// The heights of the clear stretches that a tape finds, run up the wall at `x`.
fn clear_runs(frame: Frame, x: Int) -> List<Int> {
  crossed = frame.timbers.filter(it => it.left <= x < it.right).map(it => (it.bottom, it.top))
  holes = frame.openings.filter(it => it.left <= x < it.right).map(it => (it.sill, Int(it.head)))
  spans = (crossed + holes).sorted()
  var runs = List<Int>(), reached = 0
  for (bottom, top) in spans {
    if bottom > reached { runs.push(bottom - reached) }
    reached = max(reached, top)
  }

  runs
}

test "no bay is clear for more than the nogging spacing, or 900 at an adjoining wall" (
  sketch: Sketch,
) {
  wall = sketch.wall()
  frame = Frame(wall, sketch.lintels())
  posts = frame.row.posts
  for i in 1..posts.size {
    (left, right) = (posts[i - 1].right, posts[i].left)
    if right - left < 30 { continue }
    runs = clear_runs(frame, left)
    expect runs.all(run => run <= wall.sizes.nogging_spacing)
    if frame.junctions.any(it => it.left < right and left < it.left + it.width) {
      expect runs.all(run => run <= 900)
    }
  }
}

fn runs_at_spacing(nogging_spacing: NoggingSpacing) -> List<Int> {
  clear_runs(Frame(Wall { ..wall_with([]), sizes: Sizes { nogging_spacing } }, []), 100)
}

// The studs are 2565 long.
test runs_at_spacing {
  2565 => [2565]
  2564 => [1237, 1283]
  855  => [810, 810, 855]
  854  => [596, 596, 596, 642]
}

test "a gap of 30 gets a nogging, and a gap of 29 gets none" {
  expect clear_runs(Frame(wall_with([window(165, 900)]), two_lintels), 50) == [1237, 1283]
  expect clear_runs(Frame(wall_with([window(164, 900)]), two_lintels), 50) == [2565]
}

// The studs are 2700 long, so one row of noggings is only just enough.
fn runs_through_window(head: Rise, x: Int) -> List<Int> {
  slot = Fixture { ..window(600, 1200), shape: :window(head, 100) }
  clear_runs(Frame(Wall { ..wall_with([slot], length: 2400), height: 2835 }, two_lintels), x)
}

test "wherever a window's sill or lintel comes, its bays are held within the spacing" {
  for head in 200..=2650 {
    runs = runs_through_window(head, 700) + runs_through_window(head, 1700)
    expect (head, runs.filter(run => run > 1350)) == (head, [])
  }
}

test "a nogging that would clip a sill trimmer or a lintel changes sides only if it's needed" {
  expect runs_through_window(1540, 700) == [1350, 1115]
  expect runs_through_window(1541, 700) == [1305, 1, 1114]
  expect runs_through_window(1305, 1700) == [1115, 1350]
  expect runs_through_window(1304, 1700) == [1114, 1, 1305]
}
