import random
import ../helpers { block_mm, block_tenths, checkerboard, drawing_with, shore, stripes }
import ./cards { Card, drawing_of, fewest_stencils }
import ./drawing { Limits }
import ./ink { black, blue, red }

fn outcome_for(drawing: Drawing) -> Outcome {
  look_for_saving(drawing, separate(drawing).stencils.size)
}

fn offer_for(drawing: Drawing) -> Offer {
  :saving(offer) = outcome_for(drawing) else panic("no saving was found")
  offer
}

fn counts(drawing: Drawing) -> (Int, Int) {
  offer = offer_for(drawing)
  expect offer.is_fewest
  (offer.count_before, offer.count_after)
}

fn has_no_saving(drawing: Drawing) -> Bool { outcome_for(drawing) is :no_saving(true) }
fn swapped(offer: Offer) -> List<(Int, Int)> { offer.swaps.map(swap => (swap.lower, swap.upper)) }

expect has_no_saving(Drawing())

test "stripes that overlap by no more than the seam take two stencils" {
  expect counts(stripes(200)) == (10, 2) and counts(stripes(210)) == (10, 2)
  expect has_no_saving(offer_for(stripes(200)).after)

  var wider = stripes(211)
  expect has_no_saving(wider)
  wider.limits.seam = 11
  expect counts(wider) == (10, 2)
}

test "a stripe that keeps its place stays between its neighbors" {
  var drawing = stripes(200)
  drawing.apply(:set_keeps_place(2, true))
  expect counts(drawing) == (10, 3)
  expect offer_for(drawing).after.shapes.map(shape => shape.id).filter(id => id <= 3) == [1, 2, 3]
  for id in [4, 6, 8, 10] { drawing.apply(:set_keeps_place(id, true)) }
  expect has_no_saving(drawing)
}

test "shapes of one ink swap however far they overlap, and aren't listed" {
  var drawing =
    drawing_with(List.filled_by(12, i => ("Square", red, block_mm(50 + 20 * i, 100, 30, 30))))
  drawing.limits.seam = 0
  expect counts(drawing) == (12, 2) and offer_for(drawing).swaps.is_empty()
  drawing.limits.strip = 100
  expect counts(drawing) == (12, 3)
}

test "a thin line may go under its neighbor's edge, unless that buries half of it or its end" {
  beside = shore(block_tenths(2498, 1000, 8, 1000))
  expect counts(beside) == (3, 2) and swapped(offer_for(beside)) == [(1, 2)]
  expect has_no_saving(shore(block_tenths(2496, 1000, 8, 1000)))
  expect has_no_saving(shore(block_tenths(2400, 1500, 600, 8)))
}

test "a checkerboard takes four stencils" { expect counts(checkerboard()) == (48, 4) }

fn wall_in_no_order(seed: Int) -> Drawing {
  var rng = random.new(seed)
  var bricks = List.filled_by(300, i => {
    (x, y) = (i % 20, i / 20)
    ("Brick", [red, blue, black][rng.below(3)], block_mm(20 * x + 10 * (y % 2), 20 * y, 20, 20))
  })

  rng.shuffle(edit bricks)
  drawing_with(bricks)
}

test "a wall of 300 bricks takes four stencils, which the brief search can miss" {
  set_time_limit(2m)
  var missed = 0
  for seed in 0..6 {
    wall = wall_in_no_order(seed)
    expect counts(wall).1 == 4
    loosened = loosen(constraints_of(wall.shapes, wall.limits), wall)
    if search.arrange(loosened, wall.shapes.map(shape => shape.ink)).count > 4 { missed += 1 }
  }

  expect missed > 0
}

// The rest compares the offer with trying every way. Some cards have a second coat, which no rule
// here reads.
fn any_card(edit rng: random.Rng) -> Card {
  (x, y) = (100 * rng.below(5) + 10 * rng.below(2), 100 * rng.below(2) + 10 * rng.below(2))
  sizes = [10, 20, 90, 100, 100, 100, 110, 110]
  (width, height) = (sizes[rng.below(8)], sizes[rng.below(8)])
  Card {
    x,
    y,
    width,
    height,
    ink: [red, blue, black][rng.below(3)],
    keeps_place: rng.chance(0.1),
    has_second_coat: rng.chance(0.3),
  }
}

fn must_stay(a: Card, b: Card, seam: Int) -> Bool {
  if not a.touches(b) { return false }
  if a.keeps_place or b.keeps_place { return true }
  if a.ink == b.ink { return false }
  both = a.shared(b)
  for x in both.x..=both.x + both.width by 5 {
    for y in both.y..=both.y + both.height by 5 {
      if max(a.depth_at(x, y), b.depth_at(x, y)) > seam { return true }
    }
  }

  2 * both.area() >= min(a.area(), b.area())
}

fn expect_same_print(before: [Card], after: [Card], seam: Int) {
  for x in 0..=520 by 5 {
    for y in 0..=220 by 5 {
      was = before.last_where(card => card.depth_at(x, y) >= 0) else continue
      now = after.last_where(card => card.depth_at(x, y) >= 0) else panic("a card has gone")
      expect now.ink == was.ink or max(was.depth_at(x, y), now.depth_at(x, y)) <= seam
    }
  }
}

test "a small drawing is offered the fewest that any allowed stack takes, and told what swaps" {
  var offers = 0, listed = 0
  for seed in 0..400 {
    var rng = random.new(seed)
    cards = List.filled_by(7, _ => any_card(edit rng))
    limits = Limits {
      brush: 50 * rng.below(4),
      has_one_ink_each: rng.chance(0.3),
      seam: 5 * rng.below(5),
    }

    drawing = drawing_of(cards, limits: limits)
    fewest = fewest_stencils(cards, limits, (lower, upper) => must_stay(lower, upper, limits.seam))
    if fewest == separate(drawing).stencils.size {
      expect has_no_saving(drawing)
      continue
    }

    offer = offer_for(drawing)
    expect offer.is_fewest and offer.count_after == fewest
    expect_same_print(cards, offer.after.shapes.map(shape => cards[shape.id - 1]), limits.seam)

    var swaps = List<(Int, Int)>()
    for upper, over in cards {
      for lower, under in cards[..upper] {
        layers =
          [lower, upper].map(layer => offer.after.layer_of(layer + 1) else panic("it has gone"))
        if not under.touches(over) or layers[0] < layers[1] { continue }
        expect not must_stay(under, over, limits.seam)
        if under.ink != over.ink { swaps.push((lower, upper)) }
      }
    }

    expect swapped(offer) == swaps
    (offers, listed) = (offers + 1, listed + swaps.size)
  }

  // Otherwise nothing above would have been at stake.
  expect offers >= 50 and listed >= 50
}
