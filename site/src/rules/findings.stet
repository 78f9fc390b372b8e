// The weak spots of a whole drawing, and what can be proposed for each.
import ../geometry/figure { Figure }
import ../geometry/point { Vector }
import ./bridges { filled, ways_to_bridge }
import ./drawing { Drawing }
import ./pattern { Pattern }
import ./shape { Alteration, Proposal }
import ./weak_spots { Weakness, narrowest, weaknesses }
import ./widening { widened }

pub data Finding { key index: Int, shape_id: Int, shape_name: Text, weakness: Weakness }

pub fn findings_in(drawing: Drawing) -> List<Finding> {
  var findings = List<Finding>()
  for shape in drawing.shapes {
    for weakness in weaknesses(shape.figure, drawing.limits.strip) {
      findings.push(Finding {
        index: findings.size,
        shape_id: shape.id,
        shape_name: shape.name,
        weakness,
      })
    }
  }

  findings
}

// The weak spots of one stencil, which keep the letters that they have in the whole drawing.
pub fn findings_on(sheet: Pattern, findings: [Finding]) -> List<Finding> {
  findings.filter(finding => sheet.has(finding.shape_id))
}

// Weak spots are lettered A to Z, and then A2 and so on, since stencils and openings have numbers.
pub fn Finding.letter(self) -> Text {
  (letter, round) = (Char(u8('A' + @index % 26)), @index / 26 + 1)
  if round == 1 { "{letter}" } else { "{letter}{round}" }
}

pub fn Finding.place(self) -> Vector {
  match @weakness {
    :loose_center(center) =>
      center.max_by(point => point.x)?.vector() else panic("a ring has points")
    :fragile_strip(narrows) => narrowest(narrows).middle()
  }
}

// The ways to mend this weak spot by one kind of alteration, of which there may be none.
pub fn Finding.remedies(self, alteration: Alteration, drawing: Drawing) -> List<Proposal> {
  shape = drawing.shape(@shape_id) else return []
  strip = drawing.limits.strip
  figures: List<Figure> = match (alteration, @weakness) {
    (:bridged, :loose_center(center)) => ways_to_bridge(shape.figure, center, strip)
    (:filled, :loose_center(center)) => [filled(shape.figure, center) else return []]
    (:widened, :fragile_strip(narrows)) => [widened(shape.figure, narrows, strip) else return []]
    else => []
  }

  figures
    .filter(figure => drawing.paper.holds(figure))
    .map(figure => shape.propose(alteration, figure))
}
