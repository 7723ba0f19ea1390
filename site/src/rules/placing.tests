import ./helpers { door, junction, two_lintels, wall_with, window }

fn drag_window(grip: Grip, dx: Int, dy: Int) -> Fixture {
  dragged(wall_with([window(600, 900), door(2503, 800)]), two_lintels, 0, grip, dx, dy)
}

test "a drag moves in tens, and stops where the frame meets the wall's edge" {
  expect drag_window(:whole, 234, 60) == window(830, 900)
  expect drag_window(:whole, -5000, 0).left == 90
  expect drag_window(:whole, 5000, 0).left == 2610
  expect drag_window(:whole, 0, 5000).shape == :window(2520, 1200)
  expect drag_window(:whole, 0, -5000).shape == :window(1290, 1200)
}

test "a drag is drawn to where neighbours share a king stud" {
  expect drag_window(:whole, 880, 0).left == 1468
}

test "dragging one side leaves the opposite one where it was" {
  expect drag_window(:left_side, -200, 0) == window(400, 1100)
  expect drag_window(:left_side, 5000, 0) == window(1300, 200)
  expect drag_window(:right_side, 304, 0) == window(600, 1200)
  expect drag_window(:head, 0, 100).shape == :window(2200, 1300)
  expect drag_window(:sill, 0, 100).shape == :window(2100, 1100)
}

test "any fixture can be dragged anywhere, and stays what it was" (
  wall: Wall,
  fixture: Fixture,
  grip: Grip,
  dx: i16,
  dy: i16,
) {
  after = dragged(Wall { ..wall, fixtures: [fixture] }, two_lintels, 0, grip, dx, dy)
  expect after.name == fixture.name and kind_of(after.shape) == kind_of(fixture.shape)
  if grip is :whole | :head | :sill { expect after.width == fixture.width }
  if grip is :right_side | :head | :sill { expect after.left == fixture.left }
  if grip is :left_side | :right_side { expect after.shape == fixture.shape }
  if grip == :left_side { expect after.right() == fixture.right() }
  if grip == :whole and fixture.shape is :window(_, height) {
    expect after.shape is :window(_, new_height) and new_height == height
  }
}

test "a new fixture goes in the clearest stretch, with the next name" {
  expect new_fixture(wall_with([window(300, 890)]), two_lintels, :window)
    == window(1790, 1210, name: "W2")
  expect new_fixture(wall_with([], length: 1010), two_lintels, :window)?.width == 610
  expect new_fixture(wall_with([], length: 1010), two_lintels, :junction) == junction(460)
  expect new_fixture(wall_with([], length: 600), two_lintels, :door) is none
}

test "a window whose lintel has no size can be moved up again" {
  lowered = Fixture { ..window(300, 2500), shape: :window(2000, 1200) }
  expect moved(wall_with([lowered]), two_lintels, lowered, 0, 100) == window(300, 2500)
}

test "stretching a low vent's head leaves its sill where it was" {
  vent = Fixture { ..window(600, 900), shape: :window(500, 120) }
  expect dragged(wall_with([vent]), two_lintels, 0, :head, 0, 200).shape == :window(700, 320)
}
