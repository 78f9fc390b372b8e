import random
import ../helpers { block_mm, drawing_with, frame }
import ./cards { Card }

fn two_blocks() -> Drawing {
  drawing_with([
    ("Low", ink.red, block_mm(10, 10, 60, 60)),
    ("High", ink.blue, block_mm(100, 10, 20, 20)),
  ])
}

fn names(drawing: Drawing) -> List<Text> { drawing.shapes.map(shape => shape.name) }

test "a move stops at the edge of the paper" {
  var drawing = two_blocks()
  drawing.apply(:move(1, 50, -5000))
  expect drawing.shapes[0].figure == block_mm(15, 0, 60, 60)
  drawing.apply(:move(1, Int.max_value(), Int.max_value()))
  expect drawing.shapes[0].figure == block_mm(360, 240, 60, 60)
}

test "paper that would leave a shape off it is refused, and so is a shape that's off the paper" {
  var drawing = two_blocks()
  drawing.apply(:set_paper(Paper { width: 1199, height: 700 }))
  expect drawing.paper == Paper {}
  drawing.apply(:set_paper(Paper { width: 1200, height: 700 }))
  expect drawing.paper == Paper { width: 1200, height: 700 }
  drawing.apply(:add(Shape("Off", ink.red, block_mm(110, 0, 11, 10))))
  expect names(drawing) == ["Low", "High"]
}

test "shapes are restacked, renamed and removed by their ids" {
  var drawing = two_blocks()
  drawing.apply(:restack(1, 9))
  drawing.apply(:rename(2, "Under"))
  expect names(drawing) == ["Under", "Low"]
  drawing.apply(:remove(2))
  drawing.apply(:remove(2))
  expect names(drawing) == ["Low"]
}

test "a proposal counts once, and not after its shape has moved" {
  var drawing = two_blocks()
  proposal = drawing.shapes[0].propose(:center_traced, frame(10, 10))
  drawing.apply(:move(1, 10, 0))
  expect not drawing.approve(proposal)
  drawing.apply(:move(1, -10, 0))
  expect drawing.approve(proposal)
  expect not drawing.approve(proposal)
  expect drawing.shapes[0].revisions.size == 1
}

test "an outline that's taken back follows the shape to where it has been moved" {
  var drawing = two_blocks()
  expect drawing.approve(drawing.shapes[0].propose(:reshaped, block_mm(20, 20, 30, 30)))
  drawing.apply(:move(1, 1000, 500))
  earlier = drawing.shapes[0].earlier_figure(drawing.paper) else panic("it was reshaped")
  expect earlier == block_mm(110, 60, 60, 60)
  expect drawing.approve(drawing.shapes[0].propose(:taken_back, earlier))
  expect drawing.shapes[0].earlier_figure(drawing.paper) is none
}

test "a saved drawing reads back, unless it breaks a rule" {
  saved = json.encode(two_blocks())
  expect json.try_decode<Drawing>(saved) == two_blocks()
  expect json.try_decode<Drawing>(saved.replace(`"id":2`, `"id":1`)) is none
  expect json.try_decode<Drawing>(saved.replace(`"width":4200`, `"width":600`)) is none
}

// This follows a run of changes with a plain list of cards.
test "each change does what was asked to its own shape, and nothing to the others" (seed: u64) {
  var rng = random.new(seed), drawing = Drawing(), cards = List<Card>(), next_id = 1
  for step in 0..60 {
    // Some of these ids have been removed, and the last is yet to come.
    id = 1 + rng.below(next_id)
    layer = cards.find_where(card => card.id == id)
    color = ink.house_inks[rng.below(3)]
    match rng.below(9) {
      0 => {
        card = Card { x: 10 * step, y: 20 * step, width: 400, height: 300, ink: color }
        drawing.apply(:add(card.shape()))
        cards.push(Card { ..card, id: next_id })
        next_id += 1
      }
      1 => {
        drawing.apply(:remove(id))
        cards.retain(card => card.id != id)
      }
      2 => {
        (across, down) = (10 * rng.below(601) - 3000, 10 * rng.below(401) - 2000)
        drawing.apply(:move(id, across, down))
        for edit card in cards {
          if card.id != id { continue }
          card.x = (card.x + across).clamp(0, 4200 - card.width)
          card.y = (card.y + down).clamp(0, 3000 - card.height)
        }
      }
      3 => {
        wanted = rng.below(cards.size + 2) - 1
        drawing.apply(:restack(id, wanted))
        if layer is some(from) {
          card = cards.remove(from)
          cards.insert(wanted.clamp(0, cards.size), card)
        }
      }
      4 => {
        drawing.apply(:rename(id, "Name {step}"))
        if layer is some(at) { cards[at].name = "Name {step}" }
      }
      5 => {
        drawing.apply(:set_ink(id, color))
        if layer is some(at) { cards[at].ink = color }
      }
      6 => {
        is_on = rng.chance(0.7)
        drawing.apply(:set_keeps_place(id, is_on))
        if layer is some(at) { cards[at].keeps_place = is_on }
      }
      7 => {
        is_on = rng.chance(0.7)
        drawing.apply(:set_second_coat(id, is_on))
        if layer is some(at) { cards[at].has_second_coat = is_on }
      }
      else => {
        edit card = cards[layer else continue]
        before = card.figure()
        card.width = 1 + rng.below(card.width)
        expect drawing.approve(Proposal {
          shape_id: id,
          alteration: :reshaped,
          before,
          after: card.figure(),
        })
      }
    }

    expect drawing.shapes.map(shape => Shape { ..shape, revisions: [] })
      == cards.map(card => card.shape())
  }
}

test "a drawing from before there were seams has one of 1 mm, and no shape keeps its place" {
  older = `{"title":"Old","limits":{"strip":30,"brush":150,"has_one_ink_each":false},`
    + `"paper":{"width":4200,"height":3000},"shapes":[{"id":1,"name":"Fin",`
    + `"ink":{"name":"Red","red":196,"green":58,"blue":42},`
    + `"figure":{"rings":[[{"x":0,"y":0},{"x":90,"y":0},{"x":0,"y":90}]]},"revisions":[]}],`
    + `"next_id":2}`

  drawing = json.decode_strict<Drawing>(older)
  expect drawing.limits.seam == 10 and drawing.shapes.map(shape => shape.keeps_place) == [false]
  expect json.try_decode<Drawing>(older.replace(`"strip"`, `"seam":50,"strip"`)) is not none
  expect json.try_decode<Drawing>(older.replace(`"strip"`, `"seam":51,"strip"`)) is none
}
