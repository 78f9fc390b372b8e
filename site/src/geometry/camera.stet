// Converts between the screen's pixels and places on the paper.
import extra/gestures { Motion, Placement }
import ./point { Length, Vector, per_mm }

pub const most_zoom = 24.0

// The part of the table that shows when it's zoomed out, in millimeters. It's an SVG viewBox, so
// it's as large as fits in its element, and is in the middle of that.
pub data Frame { left: F64, top: F64, width: F64, height: F64 }

pub fn Frame.around(paper_width: Length, paper_height: Length) -> Frame {
  (width, height) = (F64(paper_width) / F64(per_mm), F64(paper_height) / F64(per_mm))
  margin = (max(width, height) * 0.03).ceil()
  Frame { left: -margin, top: -margin, width: width + 2.0 * margin, height: height + 2.0 * margin }
}

pub fn Frame.view_box(self) -> Text { "{@left} {@top} {@width} {@height}" }

// A frame as it's shown in an element of this many pixels.
pub data Viewport { frame: Frame, width: F64, height: F64 }

pub fn Viewport.mm_per_pixel(self) -> F64 {
  max(@frame.width / max(@width, 1.0), @frame.height / max(@height, 1.0))
}

// Restates a motion, which is in pixels, in the frame's millimeters.
pub fn Viewport.convert(self, motion: Motion) -> Motion {
  scale = @mm_per_pixel()
  Motion {
    ..motion,
    x: @frame.left + @frame.width / 2.0 + (motion.x - @width / 2.0) * scale,
    y: @frame.top + @frame.height / 2.0 + (motion.y - @height / 2.0) * scale,
    dx: motion.dx * scale,
    dy: motion.dy * scale,
  }
}

pub fn Viewport.place_under(self, placement: Placement, x: F64, y: F64) -> Vector {
  in_frame = @convert(Motion { x, y })
  (across, down) = placement.point_under(in_frame.x, in_frame.y)
  Vector { x: across, y: down } * F64(per_mm)
}

// Pans and zooms, but never so far that the paper is lost.
pub fn Frame.follow(self, edit placement: Placement, motion: Motion) {
  placement.follow(motion, min_scale: 1.0, max_scale: most_zoom)
  spare = 1.0 - placement.scale
  placement.x = placement.x.clamp((@left + @width) * spare, @left * spare)
  placement.y = placement.y.clamp((@top + @height) * spare, @top * spare)
}

pub fn Frame.zoom_on_middle(self, edit placement: Placement, scale: F64) {
  @follow(edit placement, Motion { x: @left + @width / 2.0, y: @top + @height / 2.0, scale })
}

// Pans no farther than it takes to have this place on the paper well inside the frame.
pub fn Frame.bring_into_sight(self, edit placement: Placement, place: Vector) {
  shown = Vector { x: placement.x, y: placement.y } + place / F64(per_mm) * placement.scale
  dx = shown.x.clamp(@left + @width * 0.1, @left + @width * 0.9) - shown.x
  dy = shown.y.clamp(@top + @height * 0.1, @top + @height * 0.9) - shown.y
  @follow(edit placement, Motion { x: shown.x, y: shown.y, dx, dy })
}

test "the place under the pointer stays there through a zoom" {
  viewport = Viewport { frame: Frame.around(4000, 2000), width: 848.0, height: 1000.0 }
  var placement = Placement {}
  expect viewport.place_under(placement, 224.0, 400.0) == Vector { x: 1000.0, y: 500.0 }
  viewport.frame.follow(edit placement, viewport.convert(Motion { x: 224.0, y: 400.0, scale: 4.0 }))
  expect viewport.place_under(placement, 224.0, 400.0) == Vector { x: 1000.0, y: 500.0 }
  expect viewport.place_under(placement, 232.0, 400.0) == Vector { x: 1010.0, y: 500.0 }
  viewport.frame.zoom_on_middle(edit placement, 0.0)
  expect placement == Placement {}
}
