// What's written on a pattern, and where.
import ../geometry/figure { Figure }
import ../geometry/path { in_mm }
import ../geometry/point { Vector, mm }
import ./findings { Finding }
import ./pattern { Opening, Pattern, border }

// Text that's centered on a place. All three numbers are millimeters.
pub data Label { text: Text, x: F64, y: F64, size: F64 }

// The caption, the ruler's length, and the number of each opening.
pub fn labels_for(sheet: Pattern, title: Str, stencil_count: Int) -> List<Label> {
  var labels: List<Label> = [caption(sheet, title, stencil_count), ruler_label(sheet)]
  for Opening { number, shape } in sheet.openings() {
    (place, room) = roomiest_place(shape.figure)
    size = in_mm(room).clamp(3.5, 10.0)
    labels.push(Label { text: "{number}", x: in_mm(place.x), y: in_mm(place.y), size })
  }

  labels
}

fn caption(sheet: Pattern, title: Str, stencil_count: Int) -> Label {
  subject = if sheet.is_base() {
    sheet.name()
  } else {
    "{sheet.name()} of {stencil_count} · {sheet.ink_names()}"
  }

  text = if title.is_empty() { subject } else { "{title} · {subject}" }
  width = in_mm(F64(sheet.paper.width))

  // A letter is about 0.6 of its height wide.
  size = min(7.0, width / 0.6 / F64(text.char_count()))
  Label { text, x: width / 2.0, y: in_mm(F64(-border / 2)), size }
}

// A weak spot's letter goes above it and to the right.
pub fn letter_for(finding: Finding, size: F64) -> Label {
  place = finding.place()
  Label { text: finding.letter(), x: in_mm(place.x) + size * 0.6, y: in_mm(place.y) - size, size }
}

// This goes above the caption.
pub fn warning_for(sheet: Pattern, weak_spots: Int) -> Label {
  Label {
    text: "This stencil still has {weak_spots.with_noun("weak spot", "weak spots")}.",
    x: in_mm(F64(sheet.paper.width)) / 2.0,
    y: in_mm(F64(-border * 4 / 5)),
    size: 5.0,
  }
}

// The ruler shows that a printout is at full size. It's in the bottom border, short of the mark.
fn ruler_length(sheet: Pattern) -> Int { min(1000, sheet.paper.width / 200 * 100) }

pub fn ruler_path(sheet: Pattern) -> Text {
  "M0 {mm(sheet.paper.height + border / 2)}v3h{mm(ruler_length(sheet))}v-3"
}

fn ruler_label(sheet: Pattern) -> Label {
  (length, y) = (ruler_length(sheet), sheet.paper.height + border / 2)
  Label { text: "{mm(length)} mm", x: in_mm(F64(length / 2)), y: in_mm(F64(y)), size: 4.0 }
}

const grid = 15

// The place in a figure that's farthest from its outline, of those on a coarse grid, and how far
// that is. A figure that slips between them all gets a place on its outline.
fn roomiest_place(figure: Figure) -> (Vector, F64) {
  bounds = figure.bounds()
  var best = (figure.rings[0][0].vector(), 0.0)
  for i in 0..grid * grid {
    place = Vector {
      x: F64(bounds.left) + F64(bounds.width()) * (F64(i % grid) + 0.5) / F64(grid),
      y: F64(bounds.top) + F64(bounds.height()) * (F64(i / grid) + 0.5) / F64(grid),
    }

    if not figure.covers(place.nearest_point()) { continue }
    room = figure.distance_to(place)
    if room > best.1 { best = (place, room) }
  }

  best
}
