// What both searches know about a drawing: which shapes can't share a stencil, and which of those
// have an order. Shapes are known by their layers.
import ./constraint { Constraint }

// Another shape that can't share a stencil with this one.
pub data Rival { layer: Int, constraint: Constraint }

// Whether `layer` may be on stencil `number`, while its rival is on stencil `other`.
pub fn Rival.allows(self, layer: Int, number: Int, other: Int) -> Bool {
  if @layer < layer { @constraint.allows(other, number) } else { @constraint.allows(number, other) }
}

// Each list has an item for each layer.
pub type Rivalry {
  pub readonly rivals: List<List<Rival>>,
  // How many stencils have to come before the layer's, and after it, for the order alone.
  pub readonly before: List<Int>,
  pub readonly after: List<Int>,
}

// Row `upper` has the constraint between each lower layer and that one.
pub fn Rivalry.new(constraints: [List<Constraint>]) -> Rivalry {
  size = constraints.size
  var rivals = List.filled(size, List<Rival>())
  var before = List.filled(size, 0), after = List.filled(size, 0)
  for upper, row in constraints {
    for lower, constraint in row {
      if constraint == :free { continue }
      rivals[upper].push(Rival { layer: lower, constraint })
      rivals[lower].push(Rival { layer: upper, constraint })
      if constraint == :in_order { before[upper] = max(before[upper], before[lower] + 1) }
    }
  }

  for upper, row in reverse constraints {
    for lower, constraint in row {
      if constraint == :in_order { after[lower] = max(after[lower], after[upper] + 1) }
    }
  }

  Rivalry { rivals, before, after }
}

// No answer can have fewer stencils than a pile of shapes in order, or a group of mutual rivals.
pub fn Rivalry.lower_bound(self) -> Int {
  var bound = (@before.max() else -1) + 1
  for rivals in @rivals {
    if rivals.size < bound { continue }
    var group = Set<Int>()
    for rival in rivals {
      if @rivals[rival.layer].count(other => group.has(other.layer)) == group.size {
        group.add(rival.layer)
      }
    }

    bound = max(bound, group.size + 1)
  }

  bound
}
