// Ways to bend and transform rings. What comes out may cross itself, so it isn't yet a figure.
import math { pi }
import ./bounds { Bounds }
import ./point { Length, Vector }
import ./ring { Ring, edge_at, perimeter }

// A hold on one point of some rings.
pub data Grip { rings: List<Ring>, ring: Int, corner: Int }

// Takes hold of the nearest corner within `reach`, or else makes a corner in the nearest edge.
pub fn grip_at(rings: [Ring], place: Vector, reach: F64) -> Grip? {
  var held = rings.list()
  spots = List.filled_by(rings.size, r => List.filled_by(rings[r].size, i => (r, i))).flatten()
  (number, corner) = try spots.min_by(((r, i)) => rings[r][i].vector().distance_to(place))
  if rings[number][corner].vector().distance_to(place) <= reach {
    return Grip { rings: held, ring: number, corner }
  }

  (line, edge) =
    try spots.min_by(((r, i)) => edge_at(rings[r], i).nearest(place).distance_to(place))
  nearest = edge_at(rings[line], edge).nearest(place)
  if nearest.distance_to(place) > reach { return none }
  held[line].insert(edge + 1, nearest.nearest_point())
  Grip { rings: held, ring: line, corner: edge + 1 }
}

// Moves the held point. Those within `softness` of it along the line follow part of the way.
pub fn Grip.pulled(self, offset: Vector, softness: F64) -> List<Ring> {
  line = @rings[@ring]
  ring_length = perimeter(line)
  var rings = @rings, along = 0.0
  for step in 0..line.size {
    i = (@corner + step) % line.size
    away = min(along, ring_length - along)
    if away < softness {
      share = (1.0 + (pi * away / softness).cos()) / 2.0
      rings[@ring][i] = (line[i].vector() + offset * share).nearest_point()
    }

    along += edge_at(line, i).length()
  }

  rings
}

pub type Transform = turn(degrees: F64) | resize(factor: F64) | flip

// Transforms rings about their middle, shifts them, and then nudges them back onto paper of this
// size. Returns none if they no longer fit on it.
pub fn transformed(
  rings: [Ring],
  transform: Transform,
  width: Length,
  height: Length,
  shift: Vector = Vector {},
) -> List<Ring>? {
  middle = Bounds.around_all(rings).middle()
  lines =
    rings.map(line => line.map(point => shift + middle + transform.apply(point.vector() - middle)))
  nudge = Vector {
    x: try nudge_within(lines.flatten().map(place => place.x), width),
    y: try nudge_within(lines.flatten().map(place => place.y), height),
  }

  lines.map(line => line.map(place => (place + nudge).nearest_point()))
}

fn Transform.apply(self, arm: Vector) -> Vector {
  match self {
    :turn(degrees) => arm.turned(degrees)
    :resize(factor) => arm * factor
    :flip => Vector { x: -arm.x, y: arm.y }
  }
}

fn nudge_within(positions: [F64], room: Length) -> F64? {
  (low, high) = (try positions.min(), try positions.max())
  if high - low > F64(room) { return none }
  max(-low, min(0.0, F64(room) - high))
}
