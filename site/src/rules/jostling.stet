// Tries to do with one stencil fewer, by taking one away and letting its shapes push their way onto
// the others. This often finds what trying every way would take too long to, but never rules it
// out.
import random
import ./rivalry { Rivalry }

// How many shapes may be pushed off, for each in the drawing, before starting again from another
// stencil. It grows with each try.
const patience = 4

pub type Jostle { rivalry: read Rivalry, work_left: Int, rng: random.Rng }

// The seed is fixed, so that a drawing always gets the same answer.
pub fn Jostle.new(rivalry: Rivalry, budget: Int) -> Jostle {
  Jostle { rivalry, work_left: budget, rng: random.new(1) }
}

// Moves the layers from `count` stencils onto one fewer, or returns none once the budget has run
// out. The longest pile has to fit on that many.
pub fn Jostle.drop_stencil(edit self, stencil_of: [Int], count: Int) -> List<Int>? {
  var tries = 0
  while @work_left > 0 {
    tries += 1
    dropped = @rng.below(count)
    var placed = stencil_of.map(number => {
      if number == dropped {
        none
      } else {
        some(if number > dropped { number - 1 } else { number })
      }
    })

    if @settle(edit placed, count - 1, tries * patience * placed.size) {
      return placed.filter_map(number => number)
    }
  }

  none
}

// Each layer that's waiting goes where it pushes the least weight off, and those then wait in turn.
// A layer gets heavier each time that it's pushed off, so the same few don't go round and round.
fn Jostle.settle(edit self, edit placed: List<Int?>, count: Int, turns: Int) -> Bool {
  var waiting = Deque<Int>(), weights = List.filled(placed.size, 1)
  for layer, number in placed {
    if number is none { waiting.push_back(layer) }
  }

  for _ in 0..turns {
    layer = waiting.pop_front() else break
    if @work_left <= 0 { return false }
    number = @lightest(layer, placed, weights, count)
    placed[layer] = number
    for rival in @rivalry.rivals[layer] {
      other = placed[rival.layer] else continue
      if rival.allows(layer, number, other) { continue }
      placed[rival.layer] = none
      weights[rival.layer] += 1
      waiting.push_back(rival.layer)
    }
  }

  waiting.is_empty()
}

fn Jostle.lightest(edit self, layer: Int, placed: [Int?], weights: [Int], count: Int) -> Int {
  // Each rival is in the way on a run of stencils, so this has just the changes from one to the
  // next.
  var steps = List.filled(count + 1, 0)
  for rival in @rivalry.rivals[layer] {
    other = placed[rival.layer] else continue
    is_ordered = rival.constraint == :in_order
    steps[if is_ordered and rival.layer < layer { 0 } else { other }] += weights[rival.layer]
    steps[
      if is_ordered and rival.layer > layer { count } else { other + 1 }
    ] -= weights[rival.layer]
  }

  @work_left -= @rivalry.rivals[layer].size + count + 20
  var best = @rivalry.before[layer], least = Int.max_value(), weight = 0
  for number in 0..count - @rivalry.after[layer] {
    weight += steps[number]
    if number >= @rivalry.before[layer] and weight < least { (best, least) = (number, weight) }
  }

  best
}
