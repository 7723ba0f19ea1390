// What a finger, a mouse or a pen does to a fixture, from landing on its handle to lifting.
//
// 1. It lands, and is a tap, which only selects the fixture.
// 2. Once it has moved far enough, it's a drag, which is shown but not saved.
// 3. Anything else that edits or selects abandons it. So does a second finger, and the two are then
//    a pinch.
// 4. It lifts. If it was still a drag, the fixture is dropped there.
//
// views/pointers.stet tells this file what the browser reports.
import ./rules/placing { Drag, Grip }

// A mouse or a pen that moves fewer pixels than this is a click.
const click_slack = 4.0

// A finger is less steady, and is a tap until it's been more than 10 pixels from where it landed.
// The hundredth allows for the browser's rounding.
const tap_slack = 10.01

// A pointer's place, in pixels from the window's top left corner.
pub data Pointer { id: Int, is_finger: Bool, x: F64, y: F64 }

// A drag's `scale` is the millimetres that a pixel stood for when it landed.
type Stage = tap(grip: Grip, scale: F64) | drag(grip: Grip, scale: F64) | abandoned | pinch

// `index` is the place of the handle's fixture in its wall's list.
data Press { index: Int, landed: Pointer, now: Pointer, stage: Stage }

// Each pointer that landed on a handle and hasn't lifted, by its id. At most one is a tap or a
// drag.
var presses = Map<Int, Press>()

pub live drag = @presses.values().filter_map(drag_of).first()

// The fixtures whose handles have a finger on them, whatever stage it's at.
pub live touched = Set.of(@presses.values().filter(it => it.now.is_finger).map(it => it.index))

// It takes over from any other tap or drag.
pub fn land(pointer: Pointer, index: Int, grip: Grip, scale: F64) {
  abandon()
  @presses[pointer.id] = Press { index, landed: pointer, now: pointer, stage: :tap(grip, scale) }
}

// A finger that lands while another is down takes hold of nothing.
pub fn land_in_pinch(finger: Pointer, index: Int) {
  @presses[finger.id] = Press { index, landed: finger, now: finger, stage: :pinch }
}

pub fn move(pointer: Pointer) {
  edit press = @presses.get(pointer.id) else return
  press.now = pointer
  if press.stage is :tap(grip, scale) and not is_within_slack(press) {
    press.stage = :drag(grip, scale)
  }
}

pub fn abandon() {
  for _, edit press in @presses {
    if press.stage != :pinch { press.stage = :abandoned }
  }
}

// A second finger has landed. If the first is on a handle, this gives where it has got to.
pub fn start_pinch() -> Pointer? {
  first = try @presses.values().first_where(it => it.now.is_finger and it.stage != :pinch)
  @presses[first.now.id].stage = :pinch
  first.now
}

// Gives the drag that the pointer has finished, if it has.
pub fn lift(id: Int) -> Drag? {
  lifted = try @presses.swap_remove(id)

  // A handle's part in a pinch is over as soon as one of the fingers on it lifts.
  if lifted.stage == :pinch {
    @presses.retain((_, other) => other.stage != :pinch or other.index != lifted.index)
  }

  drag_of(lifted)
}

// The browser has taken the pointer away, as it does for an incoming call.
pub fn cancel(id: Int) {
  if @presses.swap_remove(id) is not none { abandon() }
}

fn is_within_slack(press: Press) -> Bool {
  (dx, dy) = (press.now.x - press.landed.x, press.now.y - press.landed.y)
  if press.now.is_finger { dx.hypot(dy) <= tap_slack } else { dx.abs() + dy.abs() < click_slack }
}

// The screen's y runs down, and a wall's runs up.
fn drag_of(press: Press) -> Drag? {
  :drag(grip, scale) = press.stage else return none
  Drag {
    index: press.index,
    grip,
    dx: millimetres(press.now.x - press.landed.x, scale),
    dy: millimetres(press.landed.y - press.now.y, scale),
  }
}

fn millimetres(pixels: F64, scale: F64) -> Int {
  (pixels * scale).round().to_int_clamped(-20_000, 20_000)
}
