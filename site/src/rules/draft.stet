// A new outline that's being worked out for a shape. It may cross itself, or hang off the paper.
import ../geometry/bounds { Bounds }
import ../geometry/figure { is_slid }
import ../geometry/point { Point, Vector, longest }
import ../geometry/ring { Ring }
import ./drawing { Drawing }
import ./shape { Paper, Shape, is_same_outline }

// `shape` has the outline that the draft began from. A point can't be off the grid, so a draft that
// would be is held just on it, and really lies `across` and `down` from where its rings are.
pub data Draft { shape: Shape, rings: List<Ring>, across: Int = 0, down: Int = 0 }

// Every point has gone the same distance, so nothing has been trimmed.
spec fn has_slid(before: Draft, after: Draft, across: Int, down: Int) -> Bool {
  after.rings.size == before.rings.size and every i, line in before.rings {
    after.rings[i].size == line.size and every j, point in line {
      after.rings[i][j].x + after.across == point.x + before.across + across
        and after.rings[i][j].y + after.down == point.y + before.down + down
    }
  }
}

// The draft, at the place where its shape is now.
pub fn Draft.following(self, drawing: Drawing) -> Draft {
  // If its shape has only slid, it slides just as far.
  claim every now in drawing.shapes {
    every across: Int, down: Int {
      if now.id == @shape.id and is_slid(@shape.figure, now.figure, across, down) {
        result.shape == now and has_slid(self, result, across, down)
      }
    }
  }

  // It never takes over some other outline, which an approval would then replace.
  claim result == self
    or (result.shape.id == @shape.id and is_same_outline(@shape.figure, result.shape.figure))

  now = drawing.shape(@shape.id) else return self
  if not now.figure.is_slid_from(@shape.figure) { return self }
  (from, to) = (@shape.figure.rings[0][0], now.figure.rings[0][0])
  (across, down) = (@across + to.x - from.x, @down + to.y - from.y)

  bounds = Bounds.around_all(@rings)
  x = across.clamp(-bounds.left, longest - bounds.right)
  y = down.clamp(-bounds.top, longest - bounds.bottom)
  rings = @rings.map(line => line.map(point => Point { x: point.x + x, y: point.y + y }))
  Draft { shape: now, rings, across: across - x, down: down - y }
}

pub fn Draft.shift(self) -> Vector { Vector { x: F64(@across), y: F64(@down) } }

pub fn Draft.fits(self, paper: Paper) -> Bool {
  bounds = Bounds.around_all(@rings)
  @across == 0 and @down == 0 and bounds.right <= paper.width and bounds.bottom <= paper.height
}

// A pull stops at the paper's edge, unless the draft already hangs over, and would be trimmed.
pub fn Draft.bent(self, rings: [Ring], paper: Paper) -> Draft {
  Draft {
    ..self,
    rings: if @fits(paper) { rings.map(line => paper.confine(line)) } else { rings.list() },
  }
}
