// Follows the mouse, pen or fingers on the worktable.
import browser
import extra/gestures
import ../geometry/camera { Frame, Viewport }
import ../geometry/curves { oval, simplified }
import ../geometry/point { Vector }
import ../geometry/reshape { Grip, grip_at }
import ../geometry/ring { Ring }
import ../rules/draft { Draft }
import ./reshaping
import ./studio
import ./tracing

// How many pixels a press may miss by.
const slack = 8.0

// A freehand line loses wobbles of up to this many pixels.
const tremor = 0.8

// A pull bends this many pixels of the outline on each side, so zooming in makes it finer.
const pull_softness = 45.0

type Gesture =
  | idle
  | panning
  | sliding(id: Int, from: Vector, to: Vector)
  | stroking(places: List<Vector>)
  | stretching(from: Vector, to: Vector)
  | pulling(held: Draft, grip: Grip, from: Vector, to: Vector, softness: F64)

// Where a press is on the paper, and how much of the paper one pixel of the screen spans there.
pub data Spot { place: Vector, pixel_size: F64 }

// How far the press may miss by, on the paper.
fn Spot.reach(self) -> F64 { slack * @pixel_size }

var pointers = gestures.Pointers.new()
var gesture = Gesture.idle
pub var placement = gestures.Placement {}

pub live is_pressed = @pointers.count() > 0
pub live frame = Frame.around(studio.drawing.paper.width, studio.drawing.paper.height)

// The shape that's being dragged, and how far it has gone. The drawing changes only at the drop.
pub live slide = slide_of(@gesture)

// The line that's being drawn freehand, or as an oval.
pub live sketch: Ring = match @gesture {
  :stroking(places) => places.map(place => place.nearest_point())
  :stretching(from, to) => oval(from, to)
  else => []
}

// The draft outline, with any pull that's under way.
pub live pulled_draft: Draft? = match @gesture {
  :pulling(held, grip, from, to, softness) => Draft {
    ..held,
    rings: grip.pulled(to - from, softness),
  }
  else => reshaping.draft
}

pub data Slide { id: Int, across: Int, down: Int }

fn slide_of(current: Gesture) -> Slide? {
  :sliding(id, from, to) = current else return none
  shape = try studio.drawing.shape(id)
  (across, down) = studio.drawing.paper.allowed_move(
    shape.figure,
    (to.x - from.x).round().to_int_clamped(),
    (to.y - from.y).round().to_int_clamped(),
  )

  Slide { id, across, down }
}

pub fn press(event: PointerEvent) {
  if event.button > 1 { return }
  @pointers.press(event)

  // A finger doesn't take the focus, and a field only reports what was typed once it has lost it.
  document.active_element?.blur()

  // A second finger turns whatever the first was doing into a pinch.
  @gesture = if @pointers.count() > 1 or event.button == 1 {
    :panning
  } else {
    begin(spot_of(event))
  }
}

// A key can't be held as a button is, so one press begins a drag and the next ends it.
pub fn press_key(spot: Spot) {
  if @gesture != :idle { return release(spot, false) }
  @gesture = begin(spot)
  if @gesture == :panning { release(spot, true) }
}

fn begin(spot: Spot) -> Gesture {
  if reshaping.draft is some(draft) { return take_hold(draft, spot) }
  match tracing.tool {
    :move => pick_up(spot)
    :freehand => :stroking([spot.on_paper()])
    :oval => :stretching(spot.on_paper(), spot.on_paper())
    // These wait for a click, so a drag is free to pan.
    :points | :wand => :panning
  }
}

fn pick_up(spot: Spot) -> Gesture {
  id = studio.drawing.shape_at(spot.place, spot.reach())?.id
  select_after_typing(id)
  if id is some(held) { :sliding(held, spot.place, spot.place) } else { :panning }
}

// The selected shape's fields have to stay until they have reported.
action select_after_typing(id: Int?) {
  restart if running

  await next_draw()
  studio.select(id)
}

fn take_hold(held: Draft, spot: Spot) -> Gesture {
  grip = grip_at(held.rings, spot.place - held.shift(), spot.reach() * 1.5) else return :panning
  :pulling(held, grip, spot.place, spot.place, pull_softness * spot.pixel_size)
}

pub fn move(event: PointerEvent) {
  motion = @pointers.move(event) else return
  if @gesture == :panning {
    @frame.follow(edit @placement, viewport_of(event).convert(motion))
  }

  drag_to(spot_of(event), event.shift)
}

pub fn drag_to(spot: Spot, is_square: Bool) {
  confined = spot.on_paper()
  match edit @gesture {
    :idle | :panning => {}
    :sliding(_, _, to) => to = spot.place
    :pulling(_, _, _, to, _) => to = spot.place
    :stroking(places) => places.push(confined)
    :stretching(from, to) => to = if is_square { squared(from, confined) } else { confined }
  }
}

// Shortens the longer side of a box, so that it's a square.
fn squared(from: Vector, to: Vector) -> Vector {
  side = min((to.x - from.x).abs(), (to.y - from.y).abs())
  from + Vector { x: side.copysign(to.x - from.x), y: side.copysign(to.y - from.y) }
}

pub fn lift(event: PointerEvent) {
  is_click = @pointers.lift(event) and event.button == 0
  if @pointers.count() == 0 { release(spot_of(event), is_click) }
}

fn release(spot: Spot, is_click: Bool) {
  dropped = @slide
  match replace(edit @gesture, :idle) {
    :idle => {}
    :panning => if is_click { click(spot) }
    :sliding(..) => if dropped is some(Slide { id, across, down }) {
      studio.change(:move(id, across, down))
    }
    :stroking(places) => tracing.finish_stroke(simplified(places, tremor * spot.pixel_size))
    :stretching(from, to) => tracing.finish(oval(from, to))
    :pulling(held, grip, from, to, softness) => if to != from {
      reshaping.redraw(held.bent(grip.pulled(to - from, softness), studio.drawing.paper))
    }
  }
}

fn click(spot: Spot) {
  if tracing.tool == :points { tracing.add_knot(spot.on_paper(), spot.reach()) }
  if tracing.tool == :wand { tracing.trace_patch(spot.on_paper()) }
}

pub fn cancel(event: PointerEvent) {
  @pointers.cancel(event)
  @gesture = :idle
}

// Returns whether there was a gesture to give up.
pub fn abandon() -> Bool { replace(edit @gesture, :idle) != :idle }

pub fn turn_wheel(event: PointerEvent) {
  motion = gestures.wheel(event)

  // With the whole paper in sight there's nothing to pan, so the page may scroll instead.
  if motion.scale == 1.0 and @placement.scale == 1.0 { return }
  event.prevent_default()
  @frame.follow(edit @placement, viewport_of(event).convert(motion))
}

pub fn zoom(scale: F64) { @frame.zoom_on_middle(edit @placement, scale) }
pub fn keep_in_sight(place: Vector) { @frame.bring_into_sight(edit @placement, place) }

fn viewport_of(event: PointerEvent) -> Viewport {
  Viewport { frame: @frame, width: event.width, height: event.height }
}

fn spot_of(event: PointerEvent) -> Spot {
  viewport = viewport_of(event)
  place = viewport.place_under(@placement, event.x, event.y)

  // This spans the whole slack, since one pixel's rounding would grow when it's multiplied up.
  farthest = viewport.place_under(@placement, event.x + slack, event.y)
  Spot { place, pixel_size: place.distance_to(farthest) / slack }
}

fn Spot.on_paper(self) -> Vector { studio.drawing.paper.nearest(@place) }
