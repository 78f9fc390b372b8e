// Measures what two figures both cover. That includes their outlines, and the places between the
// grid's points, so nothing is too thin to count.
import ./figure { Figure }
import ./point { Length }
import ./ring { rings_near }
import ./segment { Segment }
import ./stretch { Stretch, probe_reach, stretch_size }

// Two areas that differ by less than this are taken as equal, so that rounding can't break a tie.
const speck = 0.0001

// An overlap is too deep unless every point that both figures cover is within the seam of both
// outlines.
pub type Overlap = too_deep | within_seam(Meeting)

// The parts of each outline that the other figure covers, once for each side of them that it
// covers. They go round all that both cover, and are just a line or a point where the figures only
// touch.
pub data Meeting { parts: List<Segment> }

// This goes round each outline only once, since finding what's near a stretch is much of the work.
pub fn Overlap.of(a: Figure, b: Figure, seam: Length) -> Overlap {
  outlines = [
    rings_near(a.rings, b.bounds(), probe_reach(seam)),
    rings_near(b.rings, a.bounds(), probe_reach(seam)),
  ]

  var parts = List<Segment>()
  for i, own in outlines {
    for line in own {
      for start in 0..line.size by stretch_size {
        stretch = Stretch(line, start, outlines[1 - i], seam)
        if stretch.is_too_deep(own) { return :too_deep }
        parts.append(stretch.covered_parts())
      }
    }
  }

  :within_seam(Meeting { parts })
}

// Whether what both cover is less than half of the smaller.
pub fn Meeting.is_under_half_of(self, a: Figure, b: Figure) -> Bool {
  @area() + speck < min(a.area(), b.area()) / 2.0
}

// The parts go twice round what's shared. Where figures only touch, they go there and back.
fn Meeting.area(self) -> F64 { @parts.sum(part => part.from.cross(part.course())) / 4.0 }
