// Stands in for a pointer on the worktable, for someone who uses the keyboard.
import ../geometry/point { Vector }
import ./pointing { Spot }
import ./studio

// An arrow goes 5 mm, and a press is as exact as a pointer's would be if a pixel were 0.5 mm.
// Zooming in makes both finer.
const stride = 50.0
const pixel_size = 5.0

var moved_to: Vector? = none
pub var is_in_use = false

live paper = studio.drawing.paper
live middle = Vector { x: F64(@paper.width), y: F64(@paper.height) } / 2.0
pub live place = @paper.nearest(@moved_to else @middle)
live spot = Spot { place: @place, pixel_size: pixel_size / pointing.placement.scale }

pub fn take_up() {
  @is_in_use = true
  pointing.keep_in_sight(@place)
}

pub fn put_down() {
  @is_in_use = false
  if not pointing.is_pressed { _ = pointing.abandon() }
}

pub fn press() { pointing.press_key(@spot) }

// The arrows would otherwise go on to nudge the selected shape.
pub fn steer(event: KeyEvent) {
  direction = direction_of(event.key) else return
  event.prevent_default()
  event.stop_propagation()

  distance = stride / pointing.placement.scale / if event.shift { 10.0 } else { 1.0 }
  @moved_to = @place + direction * distance
  pointing.keep_in_sight(@place)
  pointing.drag_to(@spot, false)
}

table direction_of(key: Str) -> Vector? {
  "ArrowLeft"  => Vector { x: -1.0 }
  "ArrowRight" => Vector { x: 1.0 }
  "ArrowUp"    => Vector { y: -1.0 }
  "ArrowDown"  => Vector { y: 1.0 }
  else         => none
}
