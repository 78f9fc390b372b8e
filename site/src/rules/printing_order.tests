import random
import ../helpers { bay, block_mm, drawing_with, frame, stripes, with_second_coats }
import ./cards { Card, drawing_of }
import ./drawing { Limits }
import ./ink { blue, ice, red }

// Each step is written as its stencil's number, "again" for a second coat, and its shapes.
fn order_of(drawing: Drawing, coated: [Str]) -> List<Text> {
  wanted = with_second_coats(drawing, coated)
  steps_for(wanted, separate(wanted)).map(step => {
    names = step.layers.map(layer => wanted.shapes[layer].name).join(" ")
    "{step.turn.stencil + 1}{if step.turn.is_second_coat { " again" } else { "" }}: {names}"
  })
}

expect order_of(Drawing(), []).is_empty()
expect order_of(bay(), []) == ["1: Sea Cloud Mist", "2: Sun Moon"]

test "second coats that nothing lies on come last, in the order of their stencils" {
  expect order_of(bay(), ["Moon", "Mist", "Cloud"])
    == ["1: Sea Cloud Mist", "2: Sun Moon", "1 again: Cloud Mist", "2 again: Moon"]
}

test "a second coat comes before what lies on top of it, and holds back no other" {
  expect order_of(bay(), ["Sea", "Mist"])
    == ["1: Sea Cloud Mist", "1 again: Sea", "2: Sun Moon", "1 again: Mist"]
}

test "a second coat doesn't go between the two coats of a shape that lies on top" {
  expect order_of(bay(), ["Sea", "Sun", "Moon"])
    == ["1: Sea Cloud Mist", "1 again: Sea", "2: Sun Moon", "2 again: Sun Moon"]
}

test "a second coat waits for every stencil but the one that covers it" {
  drawing = drawing_with([
    ("Floe", ice, block_mm(10, 10, 100, 40)),
    ("Sea", blue, block_mm(200, 10, 100, 100)),
    ("Seal", red, block_mm(210, 20, 40, 40)),
    ("Spear", blue, block_mm(100, 30, 120, 5)),
  ])

  expect order_of(drawing, ["Floe"]) == ["1: Floe Sea", "2: Seal", "1 again: Floe", "3: Spear"]
}

test "a shape that only touches is on top, but one that's close by or in a center isn't" {
  expect order_of(stripes(200), ["Stripe 2"])[1..4]
    == ["2: Stripe 2", "2 again: Stripe 2", "3: Stripe 3"]

  ring = drawing_with([("Ring", ice, frame(10, 10)), ("Dot", red, block_mm(31, 31, 18, 18))])
  expect order_of(ring, ["Ring"]) == ["1: Ring", "2: Dot", "1 again: Ring"]
}

// The rest compares the steps with printing by hand.
fn deal(seed: Int) -> List<Card> {
  var rng = random.new(seed)
  cards = List.filled_by(1 + rng.below(12), _ => Card {
    x: 100 * rng.below(10),
    y: 100 * rng.below(6),
    width: 100 + 100 * rng.below(3),
    height: 100 + 100 * rng.below(3),
    has_second_coat: rng.chance(0.5),
  })

  cards.map(card => Card { ..card, ink: [red, blue][rng.below(2)] })
}

// Puts off each second coat until the next stencil would cover it, or there's no next stencil.
fn print_by_hand(cards: [Card], stencils: [List<Int>]) -> List<(Int, Bool, List<Int>)> {
  var steps = List<(Int, Bool, List<Int>)>(), drying = List<Int>()
  for number, own in stencils {
    steps.push((number, false, own))
    drying.extend(own.filter(layer => cards[layer].has_second_coat))
    urgent = drying.filter(layer => {
      next = stencils.get(number + 1) else return true
      next.any(upper => upper > layer and cards[upper].touches(cards[layer]))
    })

    drying.retain(layer => not urgent.has(layer))
    for stencil, layers in stencils {
      again = layers.filter(layer => urgent.has(layer))
      if not again.is_empty() { steps.push((stencil, true, again)) }
    }
  }

  steps
}

test "the steps are those of a printer who puts off each second coat as long as she can" {
  var put_off = 0
  for seed in 0..300 {
    cards = deal(seed)
    drawing = drawing_of(cards)
    separation = separate(drawing)
    steps = steps_for(drawing, separation)
    expect steps.map(step => (step.turn.stencil, step.turn.is_second_coat, step.layers))
      == print_by_hand(cards, separation.stencils)
    put_off += steps.count(
      step => step.turn.stencil < step.turn.latest < separation.stencils.size - 1
    )
  }

  // Otherwise every second coat could have come at once, or at the very end.
  expect put_off >= 50
}

test "a step covers just the openings that it doesn't brush and that the brush could reach" {
  var covered = 0, left_open = 0
  for seed in 0..300 {
    cards = deal(seed)

    // Gaps are often exactly one of these, and can be 50 mm from corner to corner.
    for margin in [0, 100, 150, 200, 500] {
      drawing = drawing_of(cards, limits: Limits { brush: margin })
      separation = separate(drawing)
      for step in steps_for(drawing, separation) {
        idle = separation.stencils[step.turn.stencil].filter(layer => not step.layers.has(layer))
        expect step.covered == idle.filter(layer => {
          step.layers.any(brushed => cards[layer].is_within(margin, cards[brushed]))
        })

        covered += step.covered.size
        left_open += idle.size - step.covered.size
      }
    }
  }

  // Otherwise it would do to cover all of them, or none.
  expect covered >= 200 and left_open >= 200
}
