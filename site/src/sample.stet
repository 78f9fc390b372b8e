// The drawing that a first visit opens. It has loose centers and a fragile strip on purpose, so
// that there's something to mend. Its measurements are in millimeters.
import ./geometry/curves { Knot, curve_through, oval }
import ./geometry/figure { Figure }
import ./geometry/point { Vector, per_mm }
import ./geometry/ring { Ring }
import ./rules/drawing { Drawing }
import ./rules/ink { Ink }
import ./rules/shape { Shape }

pub fn loon_at_sunrise() -> Drawing {
  var drawing = Drawing()
  drawing.title = "Loon at Sunrise"

  add(edit drawing, "Sun", ink.ochre, [circle(309, 92, 40)])
  for i in 0..7 {
    add(edit drawing, "Ray {i + 1}", ink.red, [ray(-118.0 + 28.0 * F64(i))])
  }

  for i, (x, y) in [(40, 62), (92, 36), (128, 74)] {
    add(edit drawing, "Goose {i + 1}", ink.blue, [goose(x, y)])
  }

  add(edit drawing, "Water", ink.ice, [water()])
  add(edit drawing, "Loon", ink.black, [loon(), necklace(), breast()])
  add(edit drawing, "Eye", ink.red, [circle(247, 85, 4)])
  add(edit drawing, "Wing", ink.blue, [wing()])
  for i in 0..4 {
    add(edit drawing, "Feather {i + 1}", ink.ice, [feather(116 + 20 * i, [16, 21, 24, 22][i])])
  }

  for i, (x, y) in [(60, 250), (236, 256)] {
    add(edit drawing, "Char {i + 1}", ink.green, [char(x, y)])
    add(edit drawing, "Belly {i + 1}", ink.red, [belly(x, y)])
    add(edit drawing, "Char's eye {i + 1}", ink.ochre, [circle(x + 108, y - 4, 3)])
  }

  drawing
}

fn add(edit drawing: Drawing, name: Str, color: Ink, rings: [Ring]) {
  figure = Figure.of(rings) else panic("the sample's lines don't cross")
  drawing.apply(:add(Shape(name, color, figure)))
}

fn place(x: Int, y: Int) -> Vector { Vector { x: F64(x * per_mm), y: F64(y * per_mm) } }
fn bend(x: Int, y: Int) -> Knot { Knot { place: place(x, y) } }
fn tip(x: Int, y: Int) -> Knot { Knot { place: place(x, y), is_corner: true } }

fn circle(x: Int, y: Int, radius: Int) -> Ring {
  oval(place(x - radius, y - radius), place(x + radius, y + radius))
}

fn ray(degrees: F64) -> Ring {
  knots = [tip(46, 0), bend(64, -7), bend(74, 0), bend(64, 7)]
  curve_through(knots.map(knot => Knot {
    ..knot,
    place: place(309, 92) + knot.place.turned(degrees),
  }))
}

fn goose(x: Int, y: Int) -> Ring {
  knots = [
    tip(0, 4), bend(13, -2), tip(25, 6), bend(36, -6), tip(52, -5), bend(37, 2), tip(26, 16),
    bend(13, 5),
  ]

  curve_through(knots.map(knot => Knot { ..knot, place: knot.place + place(x, y) }))
}

fn water() -> Ring {
  curve_through([
    tip(24, 196), bend(70, 180), bend(130, 178), bend(210, 178), bend(272, 178), bend(304, 186),
    bend(344, 177), tip(398, 190), bend(356, 198), bend(310, 210), bend(256, 205), bend(200, 215),
    bend(140, 205), bend(84, 211),
  ])
}

fn loon() -> Ring {
  curve_through([
    tip(46, 142), bend(80, 139), bend(125, 126), bend(170, 127), bend(202, 138), bend(214, 130),
    bend(212, 108), bend(216, 86), bend(233, 71), bend(255, 72), bend(272, 81), tip(318, 86),
    tip(272, 91), tip(312, 96), bend(270, 98), bend(252, 103), bend(248, 120), bend(261, 146),
    bend(262, 172), bend(242, 191), bend(160, 195), bend(96, 188), bend(68, 167),
  ])
}

fn necklace() -> Ring {
  curve_through([
    tip(219, 109), bend(231, 112), tip(242, 111), tip(242, 118), bend(231, 121), tip(220, 116),
  ])
}

fn breast() -> Ring {
  curve_through([tip(238, 136), bend(251, 153), bend(247, 169), tip(222, 174), bend(236, 158)])
}

fn wing() -> Ring {
  curve_through([
    tip(78, 150), bend(125, 138), bend(172, 139), bend(205, 154), bend(196, 174), bend(150, 178),
    bend(108, 168),
  ])
}

fn feather(x: Int, length: Int) -> Ring {
  (top, bottom) = (157 - length / 2, 157 + length / 2)
  curve_through([tip(x - 2, top), bend(x + 9, 157), tip(x + 2, bottom), bend(x + 1, 157)])
}

fn char(x: Int, y: Int) -> Ring {
  knots = [
    tip(0, -17), bend(22, -5), tip(52, -14), tip(56, -25), tip(76, -17), bend(102, -14),
    tip(126, 0), bend(102, 12), tip(80, 15), tip(66, 24), tip(64, 15), bend(22, 5), tip(0, 17),
    bend(6, 0),
  ]

  curve_through(knots.map(knot => Knot { ..knot, place: knot.place + place(x, y) }))
}

fn belly(x: Int, y: Int) -> Ring {
  curve_through([tip(x + 30, y), bend(x + 68, y - 2), tip(x + 100, y + 4), bend(x + 70, y + 9)])
}
