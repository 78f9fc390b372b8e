// The tool that's in hand, and the line that's being traced with it.
import widgets/shortcuts { Keys }
import widgets/toasts
import ../geometry/curves { Knot, curve_through, untangled }
import ../geometry/figure { Figure }
import ../geometry/point { Vector }
import ../geometry/ring { Ring }
import ../rules/ink { Ink }
import ../rules/palette { Palette }
import ../rules/shape { Shape }
import ../rules/wand
import ./approval
import ./backdrop
import ./studio

pub table Tool | label: Str | shortcut: Keys | hint: Str {
  move         | "Move"     | "v"            | "Drag a shape to move it, or pick a tool to trace another."
  freehand     | "Freehand" | "f"            | "Draw round a shape, and let go to close it."
  points       | "Points"   | "p"            | "Click round a shape, and then on the first point."
  oval         | "Oval"     | "o"            | "Drag from corner to corner. Shift makes a circle."
  wand         | "Wand"     | "w"            | "Click a patch of color in the picture to trace it."
}

// Anything smaller than this both ways was a slip of the hand.
const smallest_size = 10

pub var tool = Tool.move
pub var knots = List<Knot>()
pub var makes_corners = false
pub var wand_settings = wand.Settings {}

var palette = Palette()
pub live color = @palette.chosen
pub live inks = @palette.inks(studio.drawing.inks())

// A line of points is slow to trace, so the last one can be had back, however it went.
var last_line = List<Knot>()
pub live can_bring_back = @knots.is_empty() and not @last_line.is_empty()
pub live can_close = @knots.size >= 3

// The shape that the next line is to be a center in, if it isn't to be a new shape.
var host_id: Int? = none
pub live host = studio.drawing.shapes.first_where(shape => shape.id == @host_id)

pub fn choose(next: Tool) {
  if next == @tool { return }
  put_line_away()
  @tool = next
  if next == :move { @host_id = none }
}

pub fn set_color(next: Ink) { @palette.chosen = next }
pub fn set_makes_corners(is_on: Bool) { @makes_corners = is_on }
pub fn set_wand(settings: wand.Settings) { @wand_settings = settings }

pub fn begin_center(id: Int) {
  if @tool == :move { choose(:freehand) }
  put_line_away()
  @host_id = id
}

// A click within `reach` of the first point closes the line.
pub fn add_knot(place: Vector, reach: F64) {
  if @can_close and @knots[0].place.distance_to(place) <= reach { return close_knots() }
  if @knots.last() is some(last) and last.place.distance_to(place) <= reach / 2.0 { return }
  @knots.push(Knot { place, is_corner: @makes_corners })
}

pub fn remove_knot() { _ = @knots.pop() }
pub fn bring_back_line() { @knots = @last_line }

pub fn put_line_away() {
  if @can_close { @last_line = @knots }
  @knots = []
}

pub fn line_through(through: [Knot]) -> Ring {
  studio.drawing.paper.confine(curve_through(through))
}

// The points stay if their line crosses itself, so that the last few can be taken back.
pub fn close_knots() {
  if not @can_close { return }
  figure = Figure.of([line_through(@knots)]) else return toasts.show(
    "That line crosses itself. Undo a point or two, and go on.",
    kind: :warning,
  )

  put_line_away()
  keep(figure)
}

pub fn finish_stroke(stroke: Ring) {
  line = untangled(stroke)
    else return toasts.show("That line crosses itself. Trace each loop on its own.", kind: :warning)

  finish(line)
}

pub fn finish(line: Ring) {
  if Figure.of([line]) is some(figure) and not is_tiny(figure) { return keep(figure) }
  toasts.show("That doesn't go round anything. {@tool.hint}", kind: :warning)
}

pub fn trace_patch(place: Vector) {
  picture = backdrop.picture
    else return toasts.show("The wand needs a picture of the artist's drawing.", kind: :warning)

  drawing = studio.drawing
  traced = wand.trace_at(place, picture.bitmap, backdrop.placing, drawing.paper, @wand_settings)
    else return toasts.show(
      "There's no patch of color there. A higher tolerance may find one.",
      kind: :warning,
    )

  if @host is none
      and drawing.shapes.first_where(shape => shape.figure == traced.figure) is some(twin) {
    return studio.select(twin.id)
  }

  if @wand_settings.matches_ink { @palette.choose_nearest(drawing.inks(), traced.color) }
  keep(traced.figure)
}

fn is_tiny(figure: Figure) -> Bool {
  max(figure.bounds().width(), figure.bounds().height()) < smallest_size
}

fn keep(figure: Figure) {
  if @host is none {
    studio.add(Shape(studio.drawing.unused_name(@color.name), @color, figure))
  } else {
    propose_center(figure)
  }
}

action propose_center(center: Figure) {
  skip if running

  shape = @host else return
  hollowed = shape.figure.with_center(center) else return toasts.show(
    "A center has to lie wholly within the ink of {shape.name}.",
    kind: :warning,
  )

  if await approval.seek([shape.propose(:center_traced, hollowed)]) { choose(:move) }
}
