// Explains which shapes keep one from sharing their stencil.
import ../geometry/segment { Segment }
import ./drawing { Drawing }
import ./relation { Relation }
import ./shape { Shape }
import ./side_by_side { are_side_by_side }

pub data Neighbor { key id: Int, name: Text, relation: Relation, lies_on_top: Bool, gap: Segment? }

// `shape` may be somewhere other than where the drawing has it, as it is while it's dragged.
pub fn neighbors_of(shape: Shape, drawing: Drawing) -> List<Neighbor> {
  own_layer = drawing.layer_of(shape.id) else return []
  reach = max(drawing.limits.strip, drawing.limits.brush)
  var neighbors = List<Neighbor>()
  for layer, other in reverse drawing.shapes {
    if layer == own_layer { continue }
    relation = Relation.between(shape, other, drawing.limits)
    gap = match relation {
      :free | :other_ink => continue
      :overlapping => none
      :thin_strip | :within_brush => shape.figure.gap_to(other.figure, reach)
    }

    lies_on_top = layer > own_layer
    neighbors.push(Neighbor { id: other.id, name: other.name, relation, lies_on_top, gap })
  }

  neighbors
}

// This is asked separately, since it's too slow to work out all through a drag.
pub fn Neighbor.is_side_by_side_with(self, shape: Shape, drawing: Drawing) -> Bool {
  @relation == :overlapping
    and drawing.shape(@id) is some(other)
    and are_side_by_side(shape, other, drawing.limits.seam)
}
