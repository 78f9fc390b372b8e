// Compares the search with trying every way, on any relations at all. Those are harder than a few
// rectangles, whose first arrangement is usually the best.
import random
import ./relation { Relation }

const size = 10

fn any_relations(seed: Int) -> List<List<Relation>> {
  var rng = random.new(seed)
  (rivalry, overlap) = (0.3 + 0.3 * rng.float(), 0.3 * rng.float())
  List.filled_by(size, upper => {
    List.filled_by(upper, _ => {
      if not rng.chance(rivalry) { return Relation.free }
      if rng.chance(overlap) { return Relation.overlapping }
      [Relation.thin_strip, :within_brush, :other_ink][rng.below(3)]
    })
  })
}

// Whether the last of the stencils that have been chosen keeps the rules with those before it.
fn may_end(relations: [List<Relation>], chosen: [Int]) -> Bool {
  upper = chosen.size - 1
  for lower, relation in relations[upper] {
    if relation == :overlapping and chosen[lower] >= chosen[upper] { return false }
    if relation != :free and chosen[lower] == chosen[upper] { return false }
  }

  true
}

fn can_finish(relations: [List<Relation>], edit chosen: List<Int>, count: Int) -> Bool {
  if chosen.size == relations.size { return true }
  for number in 0..count {
    chosen.push(number)
    if may_end(relations, chosen) and can_finish(relations, edit chosen, count) { return true }
    _ = chosen.pop()
  }

  false
}

fn fewest_for(relations: [List<Relation>]) -> Int {
  var count = 0, chosen = List<Int>()
  while not can_finish(relations, edit chosen, count) { count += 1 }
  count
}

fn constraints_for(relations: [List<Relation>]) -> List<List<Constraint>> {
  relations.map(row => row.map(relation => relation.constraint()))
}

const inks = List.filled_by(size, i => ink.house_inks[i % 3])

test "whatever the budget, the answer keeps the rules, and is only called the fewest if it is" {
  var cut_short = 0
  for seed in 0..150 {
    relations = any_relations(seed)
    (constraints, fewest) = (constraints_for(relations), fewest_for(relations))
    for budget in [0, 100, 300, 1000, 3000, 10_000] {
      Found { stencil_of, count, is_fewest } = arrange(constraints, inks, budget: budget)
      for layer in 0..size { expect may_end(relations, stencil_of[..=layer]) }
      expect Set.of(stencil_of).size == count and stencil_of.all(number => 0 <= number < count)
      expect count == fewest or not is_fewest
      if count > fewest { cut_short += 1 }
    }
  }

  // Otherwise nothing above would have been at stake.
  expect cut_short >= 50
}

test "with its usual budget, the search finds the fewest for ten shapes, and says so" (seed: Int) {
  relations = any_relations(seed)
  found = arrange(constraints_for(relations), inks)
  expect found.is_fewest and found.count == fewest_for(relations)
}

test "the long search keeps the rules too, and is only called the fewest if it is" {
  var improved = 0, unsure = 0
  for seed in 0..150 {
    relations = any_relations(seed)
    (constraints, fewest) = (constraints_for(relations), fewest_for(relations))
    for budget in [0, 3, 10, 30, 100, 1000] {
      Found { stencil_of, count, is_fewest } = arrange_at_length(constraints, inks, budget: budget)
      for layer in 0..size { expect may_end(relations, stencil_of[..=layer]) }
      expect Set.of(stencil_of).size == count and stencil_of.all(number => 0 <= number < count)
      expect count == fewest or not is_fewest

      brief = arrange(constraints, inks, budget: budget)
      expect count <= brief.count
      if count < brief.count { improved += 1 }
      if count > fewest { unsure += 1 }
    }
  }

  // Otherwise nothing above would have been at stake.
  expect improved >= 50 and unsure >= 50
}
