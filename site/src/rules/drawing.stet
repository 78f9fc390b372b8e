// The drawing is all that the printer has decided. The stencils are worked out from it.
import json { Json }
import ../geometry/figure { Figure }
import ../geometry/point { Length, Point, Vector }
import ./ink { Ink }
import ./shape { Paper, Proposal, Revision, Shape, is_same_outline, shortest_side }

pub const thinnest_strip = 10
pub const widest_strip = 100
pub const widest_brush = 600
pub const widest_seam = 50

pub type Strip = Length where thinnest_strip <= it <= widest_strip
pub type BrushMargin = Length where it <= widest_brush
pub type Seam = Length where it <= widest_seam

// A strip of sheet has to be wider than `strip`, and two colors farther apart than `brush`. Shapes
// that overlap by no more than `seam` may be side by side.
pub data Limits {
  strip: Strip = 30,
  brush: BrushMargin = 150,
  has_one_ink_each: Bool = false,
  seam: Seam = 10,
}

pub Limits is Json

pub type Drawing {
  pub title: Text = "",
  pub limits: Limits = Limits {},
  pub readonly paper: Paper = Paper {},
  // These run from the bottom of the stack to the top.
  pub readonly shapes: List<Shape> = [],
  next_id: Int = 1,
}
  claim every shape in @shapes { @paper.holds(shape.figure) }
  claim every shape in @shapes { shape.id < @next_id }
  // allow(slow-guard): Separating the shapes compares every pair of them anyway.
  claim every j in 0..@shapes.size {
    every i in 0..j { @shapes[i].id != @shapes[j].id }
  }
  // `apply` may remove a shape and `approve` may alter one, but only as their own claims say.
  claim every method except [apply, approve] { keeps_outlines(old @shapes, @shapes) }

pub Drawing is Json

pub fn Drawing.new() -> Drawing { Drawing {} }

// All that can be done to a drawing without asking the artist.
pub type Change =
  | add(Shape)
  | remove(id: Int)
  | move(id: Int, across: Int, down: Int)
  | restack(id: Int, layer: Int)
  | rename(id: Int, name: Text)
  | set_ink(id: Int, ink: Ink)
  | set_keeps_place(id: Int, is_on: Bool)
  | set_second_coat(id: Int, is_on: Bool)
  | set_paper(Paper)
  | set_limits(Limits)
  | set_title(Text)

// Every shape is still there, with the outline that it had, though it may have been moved.
pub spec fn keeps_outlines(before: [Shape], after: [Shape]) -> Bool {
  every was in before { keeps_outline(was, after) }
}

pub spec fn keeps_outline(was: Shape, after: [Shape]) -> Bool {
  (any now in after { now.id == was.id }) and every now in after {
    if now.id == was.id {
      now.figure == was.figure or is_same_outline(was.figure, now.figure)
    }
  }
}

// A shape only goes if it's the one that was to be removed, and only comes as it was given.
pub spec fn spares_outlines(before: [Shape], after: [Shape], change: Change) -> Bool {
  (every was in before { change == :remove(was.id) or keeps_outline(was, after) })
    and every now in after {
      (any was in before { was.id == now.id })
        or (change is :add(given) and now == Shape { ..given, id: now.id, revisions: [] })
    }
}

// A change does nothing if its shape has gone, or if it would leave a shape off the paper.
pub fn Drawing.apply(edit self, take change: Change) {
  claim spares_outlines(old @shapes, @shapes, change)

  match change {
    :add(shape) => @add(shape)
    :remove(id) => if @layer_of(id) is some(layer) { _ = @shapes.remove(layer) }
    :move(id, across, down) => @move(id, across, down)
    :restack(id, layer) => @restack(id, layer)
    :rename(id, name) => if @layer_of(id) is some(layer) { @shapes[layer].name = name }
    :set_ink(id, ink) => if @layer_of(id) is some(layer) { @shapes[layer].ink = ink }
    :set_keeps_place(id, is_on) => if @layer_of(id) is some(layer) {
      @shapes[layer].keeps_place = is_on
    }
    :set_second_coat(id, is_on) => if @layer_of(id) is some(layer) {
      @shapes[layer].has_second_coat = is_on
    }
    :set_paper(paper) => if @shapes.all(shape => paper.holds(shape.figure)) { @paper = paper }
    :set_limits(limits) => @limits = limits
    :set_title(title) => @title = title
  }
}

// A new shape has an id of its own and no approved changes, even if it's a copy.
fn Drawing.add(edit self, take shape: Shape) {
  if not @paper.holds(shape.figure) { return }
  @shapes.push(Shape { ..shape, id: @next_id, revisions: [] })
  @next_id += 1
}

fn Drawing.move(edit self, id: Int, across: Int, down: Int) {
  layer = @layer_of(id) else return
  (allowed_across, allowed_down) = @paper.allowed_move(@shapes[layer].figure, across, down)
  @shapes[layer].figure = @shapes[layer].figure.slid(allowed_across, allowed_down)
}

fn Drawing.restack(edit self, id: Int, layer: Int) {
  from = @layer_of(id) else return
  shape = @shapes.remove(from)
  @shapes.insert(layer.clamp(0, @shapes.size), shape)
}

// The same shapes, each just as it was, are in some order, and nothing else is different.
pub spec fn is_only_restacked(before: Drawing, after: Drawing) -> Bool {
  is_permutation(after.shapes, before.shapes)
    and (after.title, after.limits, after.paper, after.next_id)
      == (before.title, before.limits, before.paper, before.next_id)
}

pub spec fn lies_under(stack: [Shape], lower: Shape, upper: Shape) -> Bool {
  every i, one in stack {
    every j, other in stack {
      if one.id == lower.id and other.id == upper.id { i < j }
    }
  }
}

// Restacks the shapes from the lowest rank to the highest. `ranks` has one for each layer.
pub fn Drawing.sort_stack(edit self, ranks: [Int]) {
  require ranks.size == @shapes.size
  claim is_only_restacked(old self, self)
  claim every i, lower in old @shapes {
    every j, upper in old @shapes {
      if ranks[i] < ranks[j] { lies_under(@shapes, lower, upper) }
    }
  }

  var rank_of = Map<Int, Int>()
  for layer, shape in @shapes { rank_of[shape.id] = ranks[layer] }
  @shapes.sort_by(shape => rank_of.get(shape.id) else panic("every shape has a rank"))
}

// The proposed outline has replaced the one that was shown, and the stack is otherwise as it was.
pub spec fn alters_only(before: [Shape], after: [Shape], proposal: Proposal) -> Bool {
  after.size == before.size and every layer, was in before {
    if was.id == proposal.shape_id {
      was.figure == proposal.before
        and after[layer]
          == Shape { ..was, figure: proposal.after, revisions: after[layer].revisions }
    } else {
      after[layer] == was
    }
  }
}

// No shape that's in both stacks has another outline, but for the change that was approved.
pub spec fn alters_at_most(before: [Shape], after: [Shape], approved: Proposal?) -> Bool {
  every was in before {
    every now in after {
      if now.id == was.id {
        now.figure == was.figure
          or is_same_outline(was.figure, now.figure)
          or (approved is some(proposal)
            and (proposal.shape_id, proposal.before, proposal.after)
              == (was.id, was.figure, now.figure))
      }
    }
  }
}

// What the artist would have to approve, besides `approved`, for one stack to become the other.
pub fn unapproved_change(before: [Shape], after: [Shape], approved: Proposal?) -> Proposal? {
  claim if result is none { alters_at_most(before, after, approved) }

  for was in before {
    for now in after {
      if now.id != was.id or now.figure.is_slid_from(was.figure) { continue }
      needed = was.propose(now.alteration_since(was), now.figure)
      if approved != needed { return needed }
    }
  }

  none
}

// This is the only way to make a new outline. It returns false, and changes nothing, unless the
// shape is still just as the artist was shown it.
pub fn Drawing.approve(edit self, proposal: Proposal) -> Bool {
  claim result
    == (@paper.holds(proposal.after) and any shape in old @shapes {
      shape.id == proposal.shape_id and shape.figure == proposal.before
    })

  claim if result { alters_only(old @shapes, @shapes, proposal) } else { self == old self }

  layer = @layer_of(proposal.shape_id) else return false
  if @shapes[layer].figure != proposal.before or not @paper.holds(proposal.after) { return false }
  record(edit @shapes[layer].revisions, proposal)
  @shapes[layer].figure = proposal.after
  true
}

fn record(edit revisions: List<Revision>, proposal: Proposal) {
  if proposal.alteration == :taken_back {
    _ = revisions.pop()
    return
  }

  bounds = proposal.after.bounds()
  corner = Point { x: bounds.left, y: bounds.top }
  revisions.push(Revision { alteration: proposal.alteration, before: proposal.before, corner })
}

pub fn Drawing.layer_of(self, id: Int) -> Int? { @shapes.find_where(shape => shape.id == id) }
pub fn Drawing.shape(self, id: Int) -> read Shape? { @shapes.first_where(shape => shape.id == id) }

pub fn Drawing.smallest_paper(self) -> Paper {
  var paper = Paper { width: shortest_side, height: shortest_side }
  for shape in @shapes {
    bounds = shape.figure.bounds()
    paper = Paper {
      width: max(paper.width, bounds.right),
      height: max(paper.height, bounds.bottom),
    }
  }

  paper
}

// The inks of the house, and then any others that the drawing uses.
pub fn Drawing.inks(self) -> List<Ink> {
  var inks = ink.house_inks
  for shape in @shapes {
    if not inks.has(shape.ink) { inks.push(shape.ink) }
  }

  inks
}

// The first of "Stem 1", "Stem 2" and so on that no shape is called.
pub fn Drawing.unused_name(self, stem: Str) -> Text {
  var number = 1
  while @shapes.any(shape => shape.name == "{stem} {number}") { number += 1 }
  "{stem} {number}"
}

// The top shape that covers a place. Failing that, it's the top one within `reach`, so that a thin
// shape can be picked up.
pub fn Drawing.shape_at(self, place: Vector, reach: F64) -> read Shape? {
  if @shapes.last_where(shape => shape.figure.covers(place.nearest_point())) is some(shape) {
    return shape
  }

  @shapes.last_where(shape => shape.figure.distance_to(place) <= reach)
}
