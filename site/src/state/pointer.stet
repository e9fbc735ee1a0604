// Turns presses on the plan into drags of a grip, or else into panning and zooming.
import extra/gestures
import ../rules/dragging { Grip, dragged, nudged }
import ../rules/segment { Point }
import ../rules/vec { Vec }
import ./camera
import ./document
import ./sketch

// How far an arrow key moves a grip, in meters.
const nudge = 0.1
const nudge_with_shift = 1.0

data Hold { grip: Grip, from: Vec }

var pointers = gestures.Pointers.new()
var hold: Hold? = none

// A grip hears a press first, and leaves itself here for the plan, which knows where the press was.
var offered: Grip? = none

pub fn offer(grip: Grip) { @offered = grip }

pub fn press(event: PointerEvent) {
  grip = @offered.take()
  if event.button != 0 { return }
  @pointers.press(event)

  // A second finger turns a drag into a pinch.
  let_go()
  if @pointers.count() == 1 and grip is some(held) {
    @hold = Hold { grip: held, from: camera.to_field(event.x, event.y) }
    document.begin_draft()
  }
}

pub fn move(event: PointerEvent) {
  if sketch.is_drawing { sketch.aim_at(camera.to_field(event.x, event.y)) }
  motion = @pointers.move(event) else return
  held = @hold else return camera.follow(motion)
  to = camera.to_field(event.x, event.y)
  document.revise_draft(layout => dragged(layout, held.grip, held.from, to))
}

pub fn lift(event: PointerEvent) {
  is_tap = @pointers.lift(event)
  if is_tap and sketch.is_drawing { sketch.click(camera.to_field(event.x, event.y)) }
  if is_tap and @hold is some(held) and held.grip is :fence(_) {
    document.revise_draft(layout => dragged(layout, held.grip, held.from, held.from))
  }

  document.settle_draft()
  @hold = none
}

pub fn cancel(event: PointerEvent) {
  @pointers.cancel(event)
  let_go()
}

fn let_go() {
  document.drop_draft()
  @hold = none
}

// An arrow moves the grip that is at `from`, and Enter or Space adds a fence's new corner.
pub fn press_key(event: KeyEvent, grip: Grip, from: Vec) {
  direction = match grip {
    :fence(_) => if event.key is "Enter" | " " { Vec { x: 0.0, y: 0.0 } } else { return }
    else => arrow(event.key) else return
  }

  event.prevent_default()
  step = Point.nearest(direction * if event.shift { nudge_with_shift } else { nudge })
  document.change(it => it.layout = nudged(it.layout, grip, from, step))
}

table arrow(key: Str) -> Vec? {
  "ArrowLeft"  => Vec { x: -1.0, y: 0.0 }
  "ArrowRight" => Vec { x: 1.0, y: 0.0 }
  "ArrowUp"    => Vec { x: 0.0, y: 1.0 }
  "ArrowDown"  => Vec { x: 0.0, y: -1.0 }
  else         => none
}
